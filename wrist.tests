import ./bench { Specimen }
import ./catalog { forceps }
import ./tests/helpers { attached, bench_at, sense_with }

test "a sound tool goes through each stage, and loses one use" {
  var bench = attached(), seen: List<Status> = [bench.driver.status()]
  for _ in 0..4000 {
    _ = bench.tick()
    seen.push(bench.driver.status())
  }

  seen.dedup()
  expect seen == [:no_tool, :reading, :engaging, :tensioning, :charging, :ready]
  expect bench.specimen.uses_left() == 9
  expect bench.disks.all(disk => disk.is_caught and (disk.tension() - 100.0).abs() <= 3.0)
}

test "a request is followed, or scaled back" {
  var bench = attached()
  expect bench.tick(Pose { yaw: 10 * degree }).motion == :refused
  expect bench.start_up() == :ready
  expect bench.tick(Pose { yaw: 10 * degree }).motion == :followed
  expect bench.tick(Pose { yaw: 100 * degree }).motion is :scaled_back(_)
}

test "removing the tool stops the motors in the same tick" {
  var bench = bench_at(:ready)
  sensors = Sensors { ..bench.sense(), is_tool_present: false }
  output = bench.driver.tick(sensors, Pose { yaw: 10 * degree })
  expect not output.is_powered and output.motion == :refused
  expect bench.driver.status() == :no_tool
}

test "a ready driver reports the tool, its uses and each cable's stretch" {
  var specimen = Specimen(forceps(serial: 42, rated_uses: 3))
  specimen.builds[2].cable_stiffness = 15
  var bench = attached(specimen)
  expect bench.driver.report() is none
  expect bench.start_up() == :ready

  report = bench.driver.report() else panic("the driver is ready")
  expect report.tool.serial == 42 and report.uses_left == 2
  for i, expected in [6000, 6000, 8000, 6000] {
    expect (report.cables[i].stretch - expected).abs() <= 200
  }
}

// No start-up is quick enough to show this in a charge, so it asks the driver's history.
test "a limp motor's readings count, even from before its tool's overload was known" {
  var bench = attached()
  bench.free_wrist()
  var waiting = copy bench, ticks_to_read = 0
  while waiting.driver.status() is :no_tool | :reading {
    _ = waiting.tick()
    ticks_to_read += 1
  }

  expect waiting.driver.status() == :waiting
  for _ in 1..ticks_to_read + each(-10, 0, 10) { _ = bench.tick() }
  sensors = sense_with(edit bench, [:torque(2, 401)])
  bench.apply(bench.driver.tick(sensors, Pose {}))

  // The same reading comes again `gap` ticks later.
  gap = each(100, 101)
  for _ in 1..gap { _ = bench.tick() }
  counted = bench.driver.history.without_spikes(sensors.disks, forceps())
  expect (counted[2].torque == 401) == (gap == 100)
}
