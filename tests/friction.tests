// A tool is refused if it could go on following requests with a snapped cable.

import wrist { Pose, degree }
import ../bench { Bench, Build, Specimen }
import ../catalog { forceps }
import ../tool { Tool, Torques }
import ./helpers { Design, attached, stiff_tool }

const request = Pose { pitch: 30 * degree }

fn with_friction(take specimen: Specimen, friction: Int) -> Specimen {
  specimen.builds[0].friction = friction
  specimen
}

fn expect_refused(take bench: Bench) {
  expect bench.start_up() == :failed(:disk(0, :cable_drags))
  expect bench.specimen.uses_left() == 10
}

// The disk has last turned forward, which is when its friction looks most like a cable's load.
fn expect_ready_until_a_snap(take bench: Bench) {
  expect bench.start_up() == :ready and bench.specimen.uses_left() == 9
  for _ in 0..200 { expect bench.tick(request).motion == :followed }
  bench.disks[0].build.cable_stiffness = 0
  for _ in 0..10 { expect bench.tick(request).motion == :followed }
  expect not bench.tick(request).is_powered
  expect bench.driver.status() == :failed(:disk(0, :tension_lost))
}

test "a stiff cable with too much friction is refused" {
  expect_refused(attached(with_friction(stiff_tool(), each(25, 30, 35, 40)), each(0..100)))
}

test "a cable with less friction is accepted, and its snap stops the tool" {
  specimen = each(
    with_friction(stiff_tool(), 0),
    with_friction(stiff_tool(), 8),
    with_friction(stiff_tool(), 15),
    with_friction(Specimen(forceps()), 17),
  )

  expect_ready_until_a_snap(attached(specimen, each(0..100)))
}

type Percent = Int where 0 <= it <= 35

test "at any strength and stiffness, a quarter's friction is refused, and a snap is never hidden" (
  design: Design,
  percent: Percent,
  seed: u8,
) {
  specimen = design.specimen()
  pretension = specimen.tool.torques.pretension
  for friction in [pretension * percent / 100, pretension.ceil_div(4)] {
    bench = attached(with_friction(specimen, friction), seed)
    var trial = copy bench
    if 4 * friction >= pretension or (6 * friction > pretension and trial.start_up() != :ready) {
      expect_refused(bench)
    } else {
      expect_ready_until_a_snap(bench)
    }
  }
}

// The softest cable that a description allows has the furthest to go before it's slack.
test "gauging a cable's friction adds under half a second to start-up" {
  soft = Tool {
    ..forceps(),
    torques: Torques { pretension: 148, proof: 296, overload: 450 },
    max_travel: 300 * degree,
    max_stretch: 30 * degree,
  }

  (specimen, ticks_without) = each(
    (Specimen(forceps()), 2859),
    (stiff_tool(), 2967),
    (Specimen(soft, [Build { cable_stiffness: 5, friction: 0, noise: 0 }; 4]), 8544),
  )

  var bench = attached(specimen)
  for _ in 0..ticks_without + 500 { _ = bench.tick() }
  expect bench.driver.status() == :ready
}
