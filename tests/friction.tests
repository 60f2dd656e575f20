// A tool is refused if it could go on following requests with a snapped cable.

import wrist { Diagnosis, Pose, degree }
import ../bench { Bench, Build, Specimen }
import ../catalog { forceps }
import ../tool { Tool }
import ./helpers { Design, Misreading, attached, refusal, start_up_with, stiff_tool, tick_with }

const request = Pose { pitch: 30 * degree }

fn with_friction(take specimen: Specimen, friction: Int) -> Specimen {
  specimen.builds[0].friction = friction
  specimen
}

// Motor 0's sensor reads this much too high.
fn high_by(offset: Int) -> [Misreading; 1] { [:torque_off_by(0, offset)] }

// The disk has last turned forward, which is when its friction looks most like a cable's load.
fn expect_ready_until_a_snap(take bench: Bench, sensor: [Misreading] = []) {
  expect start_up_with(edit bench, sensor, request) == :ready and bench.specimen.uses_left() == 9
  for _ in 0..200 {
    expect tick_with(edit bench, sensor, request).motion == :followed
  }

  bench.disks[0].build.cable_stiffness = 0
  for _ in 0..10 {
    expect tick_with(edit bench, sensor, request).motion == :followed
  }

  expect not tick_with(edit bench, sensor, request).is_powered
  expect bench.driver.status() == :failed(:disk(0, :tension_lost))
}

test "a stiff cable with too much friction is refused" {
  bench = attached(with_friction(stiff_tool(), each(25, 30, 35, 40)), each(0..100))
  expect refusal(bench) == :disk(0, :cable_drags)
}

test "a cable with less friction is accepted, and its snap stops the tool" {
  specimen = each(
    with_friction(stiff_tool(), 0),
    with_friction(stiff_tool(), 8),
    with_friction(stiff_tool(), 15),
    with_friction(Specimen(forceps()), 17),
  )

  expect_ready_until_a_snap(attached(specimen, each(0..100)))
}

test "a sensor that reads high enough to hide a snap is refused" {
  expect refusal(attached(seed: each(0..100)), high_by(each(20, 30, 40))) == :disk(0, :cable_drags)
}

test "a sensor that reads a little high or low is accepted, and a snap stops the tool" {
  expect_ready_until_a_snap(attached(seed: each(0..100)), high_by(each(10, -10)))
}

test "a noise of 10 is accepted, and one of 20 is at worst put down to friction or the sensor" {
  noise = each(10, 20)
  var bench = attached(Specimen(forceps(), [Build { noise }; 4]), each(0..100))
  if bench.start_up() != :ready {
    expect noise == 20 and bench.driver.status() is :failed(:disk(_, :cable_drags))
    expect bench.specimen.uses_left() == 10
  }
}

test "a cable isn't blamed for what may be its sensor" {
  expect "{Diagnosis.disk(0, :cable_drags)}"
    == "disk 0: its cable has too much friction, or its torque sensor is faulty"
}

type Percent = Int where 0 <= it <= 35
type Offset = Int where -40 <= it <= 110

// Friction and offset are in percent of the pretension. Between a sixth and a quarter, the tool may
// be refused or accepted.
test "on any tool, a quarter's friction is refused, and nothing that's accepted hides a snap" (
  design: Design,
  drawn_friction: Percent,
  drawn_offset: Offset,
  seed: u8,
) {
  specimen = design.specimen()
  pretension = specimen.tool.torques.pretension
  quarter = pretension.ceil_div(4)
  for friction in [pretension * drawn_friction / 100, quarter] {
    for offset in [0, pretension * drawn_offset / 100, quarter - friction] {
      bench = attached(with_friction(specimen, friction), seed)
      sensor = high_by(offset)
      var trial = copy bench
      worst = friction + max(offset, 0)
      if worst >= quarter
          or (6 * worst > pretension and start_up_with(edit trial, sensor) != :ready) {
        expect refusal(bench, sensor) == :disk(0, :cable_drags)
      } else {
        expect_ready_until_a_snap(bench, sensor)
      }
    }
  }
}

type Tenth = Int where -10 <= it <= 10

// Noise blurs the stretch by up to a fifth, so the cable is kept well within its range.
test "a sensor with the noise and offset that README.md allows gets its session" (
  design: Design,
  noise: Tenth,
  offset: Tenth,
  seed: u8,
) {
  specimen = design.specimen()
  tool = Tool { ..specimen.tool, max_stretch: 30 * degree }
  (pretension, rise) = (design.rating.pretension(), design.rating.rise())
  stretch =
    (rise * degree / specimen.builds[0].cable_stiffness).clamp(2 * tool.min_stretch, 22 * degree)
  build = Build {
    cable_stiffness: (rise * degree).ceil_div(stretch),
    friction: pretension / 6 - pretension * max(noise.abs(), offset) / 100,
    noise: pretension * noise.abs() / 100,
  }

  var bench = attached(Specimen(tool, [build; 4]), seed)
  expect start_up_with(edit bench, high_by(pretension * offset / 100), request) == :ready
}
