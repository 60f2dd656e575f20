// Start-up only runs while the wrist is held in its cannula.

import wrist { Driver, Pose, Sensors, degree }
import ./helpers { ready }

test "a free wrist isn't swept when the presence signal drops, or the driver is replaced" {
  var bench = ready()
  request = Pose { pitch: 30 * degree }
  for _ in 0..200 { _ = bench.tick(request) }
  if each(true, false) {
    bench.apply(bench.driver.tick(Sensors { ..bench.sense(), is_tool_present: false }, request))
  } else {
    bench.driver = Driver(1)
  }

  for _ in 0..20_000 { expect not bench.tick(request).is_powered }
  expect bench.specimen.uses_left() == 9
}
