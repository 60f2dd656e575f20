import ./catalog { forceps }
import ./simulation/disk { Build, Disk }

// Returns a disk that a probe has just left. Its back stop is at position 0.
fn engaged_disk(build: Build, seed: Int = 0) -> Disk {
  var disk = Disk(Build { ..build, hole: degree, start: degree }, seed: seed)
  while disk.sense().torque < 210 { disk.drive(disk.position + 40) }
  disk
}

fn tension(edit disk: Disk) -> Calibration fails DiskFault {
  var target = disk.position
  var tensioner = Tensioner(target, BackStop(), 80 * degree)
  loop {
    if tensioner.calibration() is some(calibration) { return calibration }
    target += tensioner.step(disk.sense(), target, forceps())
    disk.drive(target)
  }
}

fn tension_new(build: Build) -> Calibration fails DiskFault {
  var disk = engaged_disk(build)
  tension(edit disk)
}

type Stiffness = Int where 13 <= it <= 36
type Friction = Int where 0 <= it <= 16

test "friction biases neither the stretch nor the pretension" (
  cable_stiffness: Stiffness,
  friction: Friction,
  seed: u8,
) {
  var disk = engaged_disk(Build { cable_stiffness, friction }, seed)
  calibration = tension(edit disk)
  true_stretch = 120 * degree / cable_stiffness
  expect (calibration.stretch - true_stretch).abs() <= true_stretch / 25
  expect (disk.tension() - 100.0).abs() <= 3.0
  expect (disk.position - calibration.home).abs() <= speed
}

test "a cable that's out of its tool's range is diagnosed" {
  expect tension_new(Build { cable_stiffness: 11 }) fails :too_stretchy
  expect tension_new(Build { cable_stiffness: 44 }) fails :too_stiff
  expect tension_new(Build { friction: each(22, 30, 60, 90) }) fails :cable_drags
}

test "a cable that breaks isn't pulled forever" {
  var disk = engaged_disk(Build {})
  disk.build.cable_stiffness = 0
  expect tension(edit disk) fails :tension_lost
}

fn tension_with_stuck_sensor() fails DiskFault {
  var tensioner = Tensioner(0, BackStop(), 80 * degree), position = 0
  while tensioner.calibration() is none {
    position += tensioner.step(Sample { position, torque: 150 }, position, forceps())
  }
}

test "a cable whose torque never falls isn't paid out forever" {
  expect tension_with_stuck_sensor() fails :stays_loaded
}

// Judges a forceps' cable whose gauge found no friction, and whose limit is 80 degrees from home.
fn verdict(rise: Rise, released: Position, back_stop: Position = -90 * degree) -> Calibration
    fails DiskFault {
  var stop = BackStop()
  stop.record(Sample { position: back_stop, torque: 0 }, forceps().torques)
  Tensioner(0, stop, 80 * degree).judge(rise, released, forceps())
}

test "the limits on stretch and friction, worked by hand" {
  // This cable takes 20 mN·m for each degree, so a gap of 2 degrees is 20 mN·m of friction.
  rise = Rise { taut: 1000, peak: 7000 }
  expect verdict(rise, 3000) == Calibration { home: 2000, stretch: 6000 }
  expect verdict(rise, 3001) fails :cable_drags

  expect verdict(Rise { taut: 0, peak: 2999 }, 0) fails :too_stiff
  expect verdict(Rise { taut: 0, peak: each(3000, 10_000) }, 0) succeeds
  expect verdict(Rise { taut: 0, peak: 10_001 }, 0) fails :too_stretchy
}

test "a cable with several faults is refused for the one that could have caused the others" {
  frayed = Rise { taut: 0, peak: 12 * degree }
  expect verdict(frayed, 5 * degree, back_stop: -60 * degree) fails :jammed
  expect verdict(frayed, 5 * degree, back_stop: -76 * degree) fails :cable_drags
  expect verdict(frayed, 0, back_stop: -76 * degree) fails :too_stretchy
  expect verdict(Rise { taut: 0, peak: 6 * degree }, 0, back_stop: -76 * degree) fails :jammed
}

test "a cable is slack below a quarter of its pretension" {
  expect is_slack(Sample { position: 0, torque: 24 }, forceps().torques)
  expect not is_slack(Sample { position: 0, torque: 25 }, forceps().torques)
}
