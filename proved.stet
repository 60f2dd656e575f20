// Rules about whole runs of the driver. Nothing calls these functions: they're here to be proved.

import ./evidence { Evidence }
import ./units { DiskIndex, Pose }
import ./wrist { Arm, Driver, Sensors }

pub data Tick { sensors: Sensors, request: Pose }

// Whatever a new driver is given, it accepts no request until each disk of the tool that's now
// attached has held both ways.
pub fn moves_only_when_engaged(arm: Arm, ticks: [Tick], disk: DiskIndex) {
  var driver = Driver(arm)
  spec var evidence = Evidence {}
  for tick in ticks {
    invariant driver.is_backed_by(disk, evidence)

    output = driver.tick(tick.sensors, tick.request)
    sample = tick.sensors.disks[disk]

    // Only what's seen since the motors were last limp counts, so no other tool's evidence does.
    spec evidence = if output.is_powered {
      evidence.after(sample)
    } else {
      Evidence { last_position: sample.position }
    }

    holds(
      proof_only(
        if output.motion is not :refused {
          driver.report() is some(report) and evidence.holds_both_ways(report.tool.torques.proof)
        }
      )
    )
  }
}

fn holds(fact: ProofOnly<Bool>) {
  proved require fact
}

// A request that's refused has no effect, either on that tick's output or on any later one.
pub fn refused_request_is_ignored(
  driver: Driver,
  sensors: Sensors,
  a: Pose,
  b: Pose,
) -> ProofOnly<Bool> {
  claim result

  var first = copy driver, second = copy driver
  first_output = first.tick(sensors, a)
  second_output = second.tick(sensors, b)
  proof_only(
    first_output.motion is not :refused
      or (first_output == second_output and identical(first, second))
  )
}
