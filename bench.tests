import ./tests/helpers { attached }
import ./units { degree }

fn in_session(request: Pose) -> Bench {
  var bench = attached()
  expect bench.sense().is_wrist_held and bench.start_up() == :ready
  for _ in 0..200 { _ = bench.tick(request) }
  bench
}

test "a wrist leaves its cannula as a session begins, and stays where it's put after that" {
  var bench = in_session(Pose {})
  expect not bench.sense().is_wrist_held

  bench.hold_wrist()
  expect bench.tick().motion == :followed and bench.sense().is_wrist_held
  bench.free_wrist()
  expect bench.tick().motion == :followed and not bench.sense().is_wrist_held
}

test "straightening a bent wrist turns the limp motors whose cables it draws out" {
  var bench = in_session(Pose { pitch: 30 * degree })
  bench.driver = Driver(1)
  expect not bench.tick().is_powered
  bent = copy bench.disks

  bench.hold_wrist()
  for i, turn in [-22_500, -22_500, 0, 0] {
    expect (bench.disks[i].position - bent[i].position - turn).abs() <= degree / 4
    expect bench.disks[i].cable_travel() == 0 and bench.disks[i].tension() <= 115.0
  }
}

test "straightening a bent wrist against powered motors overloads them" {
  var bench = in_session(Pose { pitch: 30 * degree })
  bench.hold_wrist()
  expect bench.tick(Pose { pitch: 30 * degree }).is_powered  // So far, it could be a spike.
  expect not bench.tick(Pose { pitch: 30 * degree }).is_powered
  expect bench.driver.status() == :failed(:disk(0, :overloaded))
}
