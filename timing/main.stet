// Times the driver's tick, by replaying what the simulated bench's sensors said.

import ../bench { Bench, Specimen }
import ../catalog { forceps }
import ../wrist { Driver, Pose, Sensors, degree }

const hour_of_ticks = 3_600_000

data Tick { sensors: Sensors, request: Pose }

fn record(edit bench: Bench, request: Pose) -> Tick {
  sensors = bench.sense()
  bench.apply(bench.driver.tick(sensors, request))
  Tick { sensors, request }
}

// Replays the ticks from the same start until an hour's worth have run.
fn time(title: Str, start: Driver, ticks: [Tick]) {
  rounds = hour_of_ticks.ceil_div(ticks.size)
  began = Clock.monotonic()
  var checksum = 0
  for _ in 0..rounds {
    var driver = copy start
    for tick in ticks {
      for target in driver.tick(tick.sensors, tick.request).targets { checksum +%= target }
    }

    if driver.status() != :ready { panic("the replay went astray") }
  }

  nanoseconds = (Clock.monotonic() - began).float_seconds() * 1e9 / F64(rounds * ticks.size)
  Console.print("{title}: {nanoseconds.to_fixed(1)} ns a tick (checksum {checksum})")
}

// Times a wrist that swings between two poses, once in each period.
fn time_swings(title: Str, edit bench: Bench, size: i32, period: Int) {
  start = copy bench.driver
  var ticks = List<Tick>()
  for tick in 0..10_000 {
    angle =
      i32((F64(size) * (6.28 * F64(tick) / F64(period)).sin()).to_int() else panic("it's finite"))
    ticks.push(record(edit bench, Pose { pitch: angle, yaw: angle / 2, grip: angle / 4 }))
  }

  time(title, start, ticks)
}

fn main() {
  var bench = Bench(Driver(1), Specimen(forceps())), ticks = List<Tick>()
  bench.attach()
  while bench.driver.status() != :ready { ticks.push(record(edit bench, Pose {})) }
  time("starting up", Driver(1), ticks)
  time_swings("within the limits", edit bench, 30 * degree, 2000)
  time_swings("too far and too fast", edit bench, 900 * degree, 300)
}
