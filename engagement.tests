import ./catalog { forceps }
import ./simulation/disk { Build, Disk, Face, Patch }

// Probes a simulated disk to the end, and returns how many ticks that took.
fn probe(build: Build, seed: Int = 0) -> Int fails DiskFault {
  tool = forceps()
  var disk = Disk(build, seed: seed), probe = Probe(), target = 0, ticks = 0
  while not probe.is_engaged() {
    sample = disk.sense()
    expect Int(sample.torque).abs() <= tool.torques.overload
    target += probe.step(sample, tool)
    disk.drive(target)
    ticks += 1
  }

  expect disk.is_caught
  ticks
}

type AnyAngle = Int where 0 <= it < full_turn
type AnyStart = Int where 0 <= it <= 120 * degree
type Friction = Int where 0 <= it <= 390

test "a sound disk engages in 2.2 seconds from any angle" (
  hole: AnyAngle,
  start: AnyStart,
  seed: u8,
) {
  expect probe(Build { hole, start }, seed) <= 2200
}

test "a peg that skips its hole gets more tries" {
  expect probe(Build { hole: each(0, 100, 250) * degree, misses: each(1, 2, 3) }) succeeds
}

test "heavy friction below the proof torque only slows it" {
  expect probe(Build { face_friction: 200 }) succeeds
}

test "a rough patch or a bump that blocks the first sweep is left the other way" {
  patch = Patch { from: -40 * degree, width: 5 * degree, friction: 300 }
  expect probe(Build { face: :rough(patch) }) succeeds
  expect probe(Build { face: :bump(-40 * degree) }) succeeds
}

test "friction is never taken for engagement" (
  face_friction: Friction,
  from: AnyAngle,
  width: AnyAngle,
  friction: Friction,
) {
  build = Build { misses: 99, face_friction, face: :rough(Patch { from, width, friction }) }
  expect probe(build) fails :not_caught | :only_friction
}

test "a patch that stops the motor just where the real stops would be is still friction" {
  patch = Patch { from: 70 * degree, width: 225 * degree, friction: 300 }
  expect probe(Build { misses: 99, face: :rough(patch) }) fails :only_friction
}

test "a bump that pushes back from both sides isn't engagement" {
  expect probe(Build { misses: 99, face: :bump(each(20, 180, 340) * degree) }) fails :cable_loose
}

type Degrees = Int where 0 <= it < 360
type AnySlack = Int where 60 <= it <= 200
type Misses = Int where 0 <= it <= 3

test "wherever a bump and a hole are, an engaged peg has carried the proof torque both ways" (
  bump: Degrees,
  slack: AnySlack,
  misses: Misses,
) {
  for hole in 0..full_turn by 30 * degree {
    var disk = Disk(Build { face: :bump(bump * degree), hole, slack: slack * degree, misses })
    var probe = Probe(), target = 0, least = 0, most = 0
    while not probe.is_engaged() {
      sample = disk.sense()
      if disk.is_caught {
        least = min(least, Int(sample.torque))
        most = max(most, Int(sample.torque))
      }

      target += probe.step(sample, forceps()) catch _ { break }
      disk.drive(target)
    }

    // The stop and the cable give by 14 degrees between them, and the travel has to be 110 to 160.
    if probe.is_engaged() { expect least <= -220 and most >= 220 and 95 <= slack <= 147 }
  }
}

// A probe on a simulated disk, which can be copied to try what would happen next.
data Trial { disk: Disk, probe: Probe = Probe(), target: Int = 0 }

fn Trial.tick(edit self) fails DiskFault {
  @target += @probe.step(@disk.sense(), forceps())
  @disk.drive(@target)
}

fn Trial.finish(take self) fails DiskFault {
  while not @probe.is_engaged() { @tick() }
}

type LateMisses = Int where 0 <= it <= 14
type Stiffness = Int where 10 <= it <= 100
type Drag = Int where 0 <= it <= 45

// The disk may be slow to catch, or have its travel wrong, so any retreat can be its last.
test "a cable that snaps in any retreat from its proof torque is said to be broken" (
  hole: AnyAngle,
  misses: LateMisses,
  slack: AnySlack,
  cable_stiffness: Stiffness,
  friction: Drag,
) {
  build = Build { hole, misses, slack: slack * degree, cable_stiffness, friction }
  var trial = Trial { disk: Disk(build) }
  while not trial.probe.is_engaged() {
    if trial.probe.stage is :easing(_) and trial.probe.direction is :forward {
      var snapped = copy trial
      snapped.disk.build.cable_stiffness = 0
      expect snapped.finish() fails :cable_loose | :tension_lost
    }

    trial.tick() catch _ { break }
  }
}

// Returns a trial that's about to make its last sweep.
fn last_sweep(build: Build) -> Trial fails DiskFault {
  var trial = Trial { disk: Disk(build) }
  while trial.probe.round < max_rounds or trial.probe.direction is :back { trial.tick() }
  trial
}

test "a cable that snaps is named even if its peg has only just caught" {
  build = each(
    Build { hole: 0, misses: 5, slack: 60 * degree },  // This catches on the last sweep back.
    Build { hole: 200 * degree, misses: 6 },           // And this on the last sweep of all.
  )

  var trial = last_sweep(build)
  while trial.probe.stage is not :easing(_) { trial.tick() }
  for _ in 0..each(0..28) { trial.tick() }
  trial.disk.build.cable_stiffness = 0
  expect trial.finish() fails :tension_lost
}

test "a speck of friction that only the last sweep meets isn't taken for a cable" {
  var trial = last_sweep(Build { misses: 99 })
  for _ in 0..100 { trial.tick() }
  trial.disk.build.face =
    :rough(Patch { from: trial.disk.position, width: each(1..100), friction: 300 })
  expect trial.finish() fails :only_friction
}

test "a disk that binds at any tick of its last sweep has met friction" {
  var trial = last_sweep(Build { misses: 6 })
  while not trial.probe.is_engaged() {
    var binding = copy trial
    binding.disk.build.friction = 300
    expect binding.finish() fails :only_friction
    trial.tick()
  }
}

test "a rigid cable, or a rough patch where the cable should be, isn't said to have snapped" {
  var rigid = Trial { disk: Disk(Build { cable_stiffness: each(700, 2000, 30_000) }) }
  expect rigid.finish() fails :only_friction

  // A worn peg comes out at 157.5 degrees, and slides onto the patch.
  for from in 160 * degree..161 * degree by 10 {
    face = Face.rough(Patch { from, width: 5 * degree, friction: 300 })
    expect probe(Build { pops_out_at: 150, face }) fails :only_friction
  }
}

test "each failure has its own diagnosis" {
  expect probe(Build { misses: 99 }) fails :not_caught
  expect probe(Build { face_friction: 300 }) fails :only_friction
  expect probe(Build { pops_out_at: 150 }) fails :holds_only(:back)
  expect probe(Build { slack: 70 * degree }) fails :jammed
  expect probe(Build { slack: 170 * degree }) fails :cable_loose
  expect probe(Build { cable_stiffness: 0 }) fails :cable_loose
}

fn probe_with_stuck_sensor(torque: i16) fails DiskFault {
  var probe = Probe(), position = 0
  while not probe.is_engaged() {
    position += probe.step(Sample { position, torque }, forceps())
  }
}

test "a sensor that's stuck at a high torque proves one direction, which isn't enough" {
  expect probe_with_stuck_sensor(250) fails :holds_only(:forward)
  expect probe_with_stuck_sensor(-250) fails :holds_only(:back)
}

test "the travel may be anywhere in the tool's range" {
  expect travel_fault(109_999, forceps()) == :jammed
  expect travel_fault(each(110_000, 160_000), forceps()) is none
  expect travel_fault(160_001, forceps()) == :cable_loose
}
