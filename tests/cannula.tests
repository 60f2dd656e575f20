// Start-up only runs while the wrist is held in its cannula.

import wrist { Driver, Pose, Sensors, degree }
import ../bench { Bench, Build, Specimen }
import ../catalog { forceps }
import ./helpers { attached, bench_at, sense_with }

// Runs a forceps' driver until it's ready. Each disk has to carry the proof torque forward, back
// and forward again before it's tensioned.
fn expect_full_start_up(edit bench: Bench) {
  holds = [1, -1, 1]
  var seen = [0; 4]
  while bench.driver.status() is :waiting | :engaging {
    sensors = bench.sense()
    for i, sample in sensors.disks {
      if holds.get(seen[i]) is some(sign) and sign * sample.torque >= 220 { seen[i] += 1 }
    }

    bench.apply(bench.driver.tick(sensors, Pose {}))
    expect bench.driver.status() != :waiting
  }

  expect seen == [3, 3, 3, 3] and bench.driver.status() == :tensioning
  expect bench.start_up() == :ready
  expect bench.disks.all(disk => disk.is_caught and (disk.tension() - 100.0).abs() <= 3.0)
}

fn expect_waiting(edit bench: Bench, sensors: Sensors) {
  output = bench.driver.tick(sensors, Pose { pitch: 30 * degree })
  expect bench.driver.status() == :waiting
  expect not output.is_powered and output.motion == :refused and output.transfer is none
  for i, sample in sensors.disks { expect output.targets[i] == sample.position }
  bench.apply(output)
}

test "a tool waits for its wrist to be held, however its motors are handled" {
  var bench = attached()
  bench.free_wrist()
  while bench.driver.status() is :no_tool | :reading {
    output = bench.tick(Pose { pitch: 30 * degree })
    expect not output.is_powered and output.motion == :refused
  }

  for tick in 0..10_000 {
    if tick >= 3000 { bench.disks[1].drive(50 * degree) }
    sensors = if 3000 <= tick < 4000 {
      sense_with(edit bench, [:torque(1, 500)])
    } else {
      bench.sense()
    }

    expect_waiting(edit bench, sensors)
  }

  expect bench.specimen.chip.memory == Specimen(forceps()).chip.memory
  bench.hold_wrist()
  expect bench.tick().targets == [0, 50 * degree, 0, 0]
  expect_full_start_up(edit bench)
  expect bench.specimen.uses_left() == 9
}

test "a host that doesn't say hasn't said that the wrist is held" {
  var bench = attached()
  for _ in 0..1000 {
    Sensors { disks, reply, .. } = bench.sense()
    bench.apply(bench.driver.tick(Sensors { is_tool_present: true, disks, reply }, Pose {}))
  }

  expect bench.driver.status() == :waiting
}

test "a free wrist isn't swept when the presence signal drops, or the driver is replaced" {
  var bench = bench_at(:ready)
  request = Pose { pitch: 30 * degree }
  for _ in 0..200 { _ = bench.tick(request) }
  if each(true, false) {
    bench.apply(bench.driver.tick(Sensors { ..bench.sense(), is_tool_present: false }, request))
  } else {
    bench.driver = Driver(1)
  }

  for _ in 0..20_000 { expect not bench.tick(request).is_powered }
  expect bench.driver.status() == :waiting and bench.specimen.uses_left() == 9

  bench.hold_wrist()
  expect_full_start_up(edit bench)
  expect bench.specimen.uses_left() == 8
}

test "one tick out of the cannula, anywhere in engaging or tensioning, starts every disk afresh" {
  set_time_limit(120s)
  is_only_the_signal = each(true, false)
  var steady = bench_at(:engaging)
  while steady.driver.status() is :engaging | :tensioning {
    var bench = copy steady
    if not is_only_the_signal { bench.free_wrist() }
    expect_waiting(edit bench, Sensors { ..bench.sense(), is_wrist_held: false })
    bench.hold_wrist()
    expect_full_start_up(edit bench)
    expect bench.specimen.uses_left() == 9
    _ = steady.tick()
  }

  expect steady.driver.status() == :charging
}

test "from the start of the charge, it makes no difference whether the wrist is held" {
  var bench = bench_at(:charging)
  for _ in 0..100 {
    sensors = bench.sense()
    var other = copy bench.driver
    output = bench.driver.tick(Sensors { ..sensors, is_wrist_held: true }, Pose { yaw: degree })
    expect other.tick(Sensors { ..sensors, is_wrist_held: false }, Pose { yaw: degree }) == output
    expect other.status() == bench.driver.status()
    bench.apply(output)
  }

  expect bench.driver.status() == :ready
}

test "a tool that's used up or unreadable is refused without waiting" {
  var specimen = Specimen(forceps(rated_uses: 0))
  is_damaged = each(false, true)
  if is_damaged { specimen.chip.memory[40] ^= 1 }
  var bench = attached(specimen)
  bench.free_wrist()
  expect bench.start_up()
    == :failed(if is_damaged { :description(:bad_checksum) } else { :used_up })
}

test "taking the wrist out and putting it back doesn't clear a failure" {
  var specimen = Specimen(forceps())
  specimen.builds[2] = Build { misses: 99 }
  var bench = attached(specimen)
  expect bench.start_up() == :failed(:disk(2, :not_caught))

  bench.free_wrist()
  for _ in 0..100 { expect not bench.tick().is_powered }
  bench.hold_wrist()
  for _ in 0..1000 { expect not bench.tick().is_powered }
  expect bench.driver.status() == :failed(:disk(2, :not_caught))
}

type Ticks = Int where 0 <= it <= 3000
type AnyAngle = Int where 0 <= it < 360 * degree
type Stiffness = Int where 13 <= it <= 36

// The wrist is held for so many ticks, and is then out of its cannula for so many more.
data Spell { held: Ticks, free: u8 }
type Spells = List<Spell> where it.size <= 20

test "however often a tool waits, its last use gives a session" (
  hole: AnyAngle,
  cable_stiffness: Stiffness,
  spells: Spells,
) {
  specimen = Specimen(forceps(rated_uses: 1), [Build { hole, cable_stiffness }; 4])
  var bench = attached(specimen)
  for spell in spells {
    for _ in 0..spell.held {
      var ahead = copy bench
      _ = ahead.tick()
      if ahead.driver.status() == :charging { break }  // It would be too late to wait.
      _ = bench.tick()
    }

    bench.free_wrist()
    for _ in 0..=spell.free { expect not bench.tick().is_powered }
    expect bench.specimen.chip.memory == specimen.chip.memory
    bench.hold_wrist()
  }

  expect bench.start_up() == :ready and bench.specimen.uses_left() == 0
}
