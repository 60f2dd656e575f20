// Puts a few tools on the simulated bench, and prints what the driver makes of them.

import ../bench { Bench, Build, Specimen }
import ../catalog { forceps }
import ../wrist { Driver, Pose, Status, degree }

fn degrees(angles: [Int]) -> Text {
  angles.map(angle => (F64(angle) / F64(degree)).to_fixed(1)).join(", ")
}

fn describe(status: Status) -> Text {
  if status is :failed(diagnosis) { "failed: {diagnosis}" } else { "{status}" }
}

// Attaches the bench's tool, and prints each change of status until it comes to the given one.
fn run_until(edit bench: Bench, goal: Status) {
  bench.attach()
  var status = bench.driver.status(), ticks = 0
  while status != goal and status is not :failed(_) {
    // This is a host's whole loop. A real one reads its own sensors and drives its own motors.
    output = bench.driver.tick(bench.sense(), Pose {})
    bench.apply(output)

    if bench.driver.status() != status {
      status = bench.driver.status()
      Console.print("  {"{ticks}".pad_start(5)} ms  {describe(status)}")
    }

    ticks += 1
  }

  if bench.driver.report() is some(report) {
    stretches = degrees(report.cables.map(cable => Int(cable.stretch)))
    Console.print("  {report.uses_left} uses left; the cables stretch {stretches} degrees")
  }
}

fn move_to(edit bench: Bench, pitch: i32, yaw: i32) {
  request = Pose { pitch: pitch * degree, yaw: yaw * degree }
  for _ in 0..400 { _ = bench.tick(request) }
  outcome = match bench.tick(request).motion {
    :refused => "refused"
    :followed => "followed"
    :scaled_back(part) => "scaled back to {100 * part.numerator / part.denominator}%"
  }

  travels = bench.disks.map(disk => disk.cable_travel())
  Console.print("  pitch {pitch}, yaw {yaw}: {outcome}; the cables are at {degrees(travels)}")
}

fn main() {
  builds = [
    Build { hole: 20 * degree },
    Build { hole: 200 * degree, cable_stiffness: 15 },
    Build { hole: 310 * degree, misses: 1 },
    Build { hole: 135 * degree, face_friction: 90 },
  ]

  var bench = Bench(Driver(1), Specimen(forceps(serial: 1), builds))
  Console.print("New forceps, with 10 uses:")
  run_until(edit bench, :ready)
  move_to(edit bench, 40, 20)
  move_to(edit bench, 80, 100)
  bench.remove()

  Console.print("The same forceps, pulled out as their use is written:")
  run_until(edit bench, :charging)
  for _ in 0..11 { _ = bench.tick() }
  bench.remove(torn: 0x13)
  Console.print("And put back:")
  run_until(edit bench, :ready)

  Console.print("A cable snaps:")
  bench.disks[2].build.cable_stiffness = 0
  move_to(edit bench, 10, 0)
  Console.print("  {describe(bench.driver.status())}")
  bench.remove()

  Console.print("Forceps with a disk that binds, and never catches:")
  bench.specimen = Specimen(forceps(serial: 2))
  bench.specimen.builds[1] = Build { face_friction: 300 }
  run_until(edit bench, :ready)
}
