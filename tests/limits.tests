// What the driver does at the edges that README.md warns of. These are limits, and not goals.

import wrist { Pose, degree }
import ../bench { Bench, Build, Specimen }
import ../catalog { forceps }
import ../tool { Tool }
import ./helpers { attached, bench_at, refusal, start_up_with }

fn any_seed() -> Int { each(0..100) }

fn with_first_disk(build: Build, tool: Tool = forceps()) -> Specimen {
  Specimen(tool, [build, Build {}, Build {}, Build {}])
}

// Returns how many ticks of a request are accepted before the tool stops, up to 1,000.
fn accepted_ticks(edit bench: Bench, request: Pose) -> Int {
  for tick in 0..1000 {
    if bench.tick(request).motion == :refused { return tick }
  }

  1000
}

test "a peg that catches in the last round isn't said to slip if its travel is wrong" {
  late = Build { hole: 200 * degree, misses: 5 }
  seed = any_seed()
  short = with_first_disk(Build { ..late, slack: 70 * degree })
  expect refusal(attached(short, seed)) == :disk(0, :jammed)
  long = with_first_disk(Build { ..late, slack: 170 * degree })
  expect refusal(attached(long, seed)) == :disk(0, :cable_loose)
}

test "a sensor that reads low is accepted until it hides the back stop" {
  var bench = attached(seed: any_seed())
  expect refusal(bench, [:torque_off_by(0, -110)]) == :disk(0, :jammed)
  expect refusal(bench, [:torque_off_by(0, -120)]) == :disk(0, :jammed)
  expect start_up_with(edit bench, [:torque_off_by(0, -90)]) == :ready
  expect bench.specimen.uses_left() == 9
}

test "a cable that never pays out still needs some slack to be gauged in" {
  var tool = Tool { ..forceps(), min_travel: 10 * degree }
  for edit cable in tool.cables { cable.max_pay_out = 0 }
  seed = any_seed()
  taut = with_first_disk(Build { start: 0, slack: 0 }, tool)
  expect refusal(attached(taut, seed)) == :disk(0, :cable_drags)
  slack = with_first_disk(Build { start: 0, slack: 5 * degree }, tool)
  expect bench_at(:ready, slack, seed).specimen.uses_left() == 9
}

test "a wrist that's still in its cannula may only be asked to stay straight" {
  var bench = bench_at(:ready, seed: any_seed())
  bench.hold_wrist()
  expect accepted_ticks(edit bench, Pose {}) == 1000
  expect accepted_ticks(edit bench, Pose { pitch: 30 * degree }) < 20
  expect bench.driver.status() is :failed(:disk(2 | 3, :tension_lost))
  expect bench.specimen.uses_left() == 9
}

test "a motor that sticks in the charge costs a use, and is only named once the wrist moves" {
  var bench = bench_at(:charging, seed: any_seed())
  bench.disks[1].build.is_motor_stuck = true
  expect bench.start_up() == :ready and bench.specimen.uses_left() == 9
  expect accepted_ticks(edit bench, Pose {}) == 1000
  expect accepted_ticks(edit bench, Pose { pitch: 30 * degree }) == 21
  expect bench.driver.status() == :failed(:disk(1, :motor_stalled))
}

test "a far stop within a cable's pull is only found when a request meets it" {
  tool = Tool { ..forceps(), max_travel: 300 * degree }
  request = Pose { pitch: 60 * degree, yaw: 60 * degree, grip: 20 * degree }
  seed = any_seed()
  var clear = bench_at(:ready, with_first_disk(Build { slack: 230 * degree }, tool), seed)
  expect accepted_ticks(edit clear, request) == 1000

  var blocked = bench_at(:ready, with_first_disk(Build { slack: 250 * degree }, tool), seed)
  expect blocked.specimen.uses_left() == 9
  expect accepted_ticks(edit blocked, request) < 1000
  expect blocked.driver.status() == :failed(:disk(0, :overloaded))
}
