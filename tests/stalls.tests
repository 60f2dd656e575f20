// A motor that sticks in start-up is named, and its cable isn't blamed.

import wrist { degree }
import ../bench { Specimen }
import ../catalog { forceps }
import ../tool { Tool }
import ../units { DiskIndex }
import ./helpers { Design, attached, bench_at, run_until_pulled, stiff_tool }

fn stretching_at_most(degrees: Int) -> Specimen {
  Specimen(Tool { ..forceps(), max_stretch: degrees * degree })
}

test "a motor that sticks as its cable is stretched isn't following its target" {
  var bench = bench_at(:tensioning, stretching_at_most(9))
  run_until_pulled(edit bench, 1, 200.0)
  bench.disks[1].build.is_motor_stuck = true
  expect bench.start_up() == :failed(:disk(1, :motor_stalled))
  expect bench.specimen.uses_left() == 10
}

test "a stuck motor and a snapped cable are told apart at every tick of tensioning" {
  var sound =
    bench_at(:tensioning, each(stretching_at_most(9), stretching_at_most(7), stiff_tool()))
  var late_ticks = 0
  while sound.driver.status() == :tensioning {
    var stuck = copy sound, snapped = copy sound
    stuck.disks[1].build.is_motor_stuck = true
    if stuck.start_up() == :ready {
      late_ticks += 1
    } else {
      expect stuck.driver.status() == :failed(:disk(1, :motor_stalled))
      expect stuck.specimen.uses_left() == 10 and late_ticks < 10
    }

    snapped.disks[1].build.cable_stiffness = 0
    expect snapped.start_up() == :failed(:disk(1, :tension_lost))
    expect snapped.specimen.uses_left() == 10
    _ = sound.tick()
  }

  expect late_ticks <= 40
}

type Phase = Int where 0 <= it < 50

// A motor that's already about where it will stay gives nothing away until the wrist moves.
test "whatever the tool, a motor that sticks in start-up is named, unless it's already home" (
  design: Design,
  index: DiskIndex,
  phase: Phase,
) {
  var sound = attached(design.specimen())
  pretension = F64(sound.specimen.tool.torques.pretension)
  for _ in 0..phase { _ = sound.tick() }
  while sound.driver.status() is not (:ready | :failed(_)) {
    var stuck = copy sound
    stuck.disks[index].build.is_motor_stuck = true
    if stuck.start_up() == :ready {
      expect (stuck.disks[index].tension() / pretension - 1.0).abs() <= 0.2
    } else {
      expect stuck.driver.status() == :failed(:disk(index, :motor_stalled))
      expect stuck.specimen.uses_left() == 10
    }

    for _ in 0..50 { _ = sound.tick() }
  }

  expect sound.driver.status() == :ready
}
