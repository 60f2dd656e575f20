fn quiet(build: Build = Build {}) -> Disk { Disk(Build { ..build, noise: 0 }) }

// Turns the motor slowly to a position, and returns its torque there.
fn Disk.turn_to(edit self, goal: Position) -> i16 {
  while @position != goal { @drive(goal.clamp(@position - 200, @position + 200)) }
  @sense().torque
}

test "an uncaught peg meets only friction, which opposes either direction" {
  var disk = quiet()
  expect disk.turn_to(89 * degree) == 15
  expect disk.turn_to(-269 * degree) == -15
  expect not disk.is_caught
}

test "a caught disk has its back stop on one side and its cable on the other" {
  var disk = quiet()
  expect disk.turn_to(150 * degree) == 8 and disk.is_caught
  expect disk.turn_to(160 * degree) == 200 + 8
  expect disk.turn_to(155 * degree) == 100 - 8
  expect disk.turn_to(28 * degree) == -120 - 8
}

test "a peg catches on the way back too" {
  var disk = quiet()
  expect disk.turn_to(-332 * degree) == -120 - 8
}

test "a peg may miss its hole" {
  var disk = quiet(Build { misses: 1 })
  expect disk.turn_to(200 * degree) == 15 and not disk.is_caught
  expect disk.turn_to(80 * degree) == -8 and disk.is_caught
}

test "a worn peg lets go under load" {
  var disk = quiet(Build { pops_out_at: 150 })
  expect disk.turn_to(157 * degree) == 140 + 8
  expect disk.turn_to(158 * degree) == 15 and not disk.is_caught
}

test "a face may be rough, or have a bump" {
  var rough =
    quiet(Build { face: :rough(Patch { from: 10 * degree, width: degree, friction: 90 }) })
  expect rough.turn_to(10 * degree) == 90 and rough.turn_to(11 * degree) == 15

  var bumpy = quiet(Build { face: :bump(40 * degree) })
  expect bumpy.turn_to(32 * degree) == 120 + 15
  expect bumpy.turn_to(31 * degree) == 60 - 15
}

test "a free wrist follows the disk, less the cable's stretch" {
  var disk = quiet()
  _ = disk.turn_to(155 * degree)
  disk.free_wrist(100, 400)
  expect disk.cable_travel() == 0
  expect disk.turn_to(206 * degree) == 100 + 20 + 8
  expect disk.cable_travel() == 50 * degree
}
