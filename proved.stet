// Rules about whole runs of the driver. Nothing calls these functions: they're here to be proved.

part laws/counting
part laws/lifetime
part laws/moving
part laws/procedures
part laws/spikes
part laws/starting
part laws/stopping
part laws/waiting

import ./course { Stand, asked_offsets, furthest, follows, remaining, step_of }
import ./eeprom { Eeprom, Event }
import ./evidence { Frame, Milestones, Pull, Round, frame_of, is_held, is_pushed }
import ./ledger { Ledger }
import ./motors { Samples, Targets }
import ./receipt { is_sealed, receipt_at, receipt_in, resumed_address, set }
import ./session { are_within_limits }
import ./stay { Stay, described }
import ./symptoms {
  is_near_pretension, is_overloaded, is_spike, is_stalled, is_under_a_quarter, shows,
  shows_in_charge,
}
import ./tally { Slot, arm_address, is_unused, mark_address, one_slot_is_one_use, uses_left }
import ./tension { Calibrations }
import ./tool { Cable, Memory, Tool }
import ./units { Direction, DiskIndex, Pose, Sample, degree, disk_count }
import ./wrist { Arm, Driver, Fraction, Output, Procedure, Sensors }

pub data Tick { sensors: Sensors, request: Pose }

fn holds(fact: ProofOnly<Bool>) {
  proved require fact
}

// A request that's refused has no effect, either on that tick's output or on any later one.
pub fn refused_request_is_ignored(
  driver: Driver,
  sensors: Sensors,
  a: Pose,
  b: Pose,
) -> ProofOnly<Bool> {
  claim result

  var first = copy driver, second = copy driver
  first_output = first.tick(sensors, a)
  second_output = second.tick(sensors, b)
  proof_only(
    first_output.motion is not :refused
      or (first_output == second_output and identical(first, second))
  )
}
