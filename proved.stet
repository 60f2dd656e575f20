// Rules about whole runs of the driver. Nothing calls these functions: they're here to be proved.

part laws/counting
part laws/lifetime
part laws/moving
part laws/procedures
part laws/spikes
part laws/starting
part laws/stopping
part laws/waiting

import ./bill { Bill }
import ./charge { Charge }
import ./course { Stand, asked_offsets, furthest, follows, remaining, step_of }
import ./eeprom { Eeprom, Event }
import ./evidence { Frame, Milestones, Pull, Round, frame_of, is_held, is_pushed }
import ./ledger { Ledger }
import ./motors { Samples, Targets }
import ./receipt { receipt_at, receipt_in, resumed_address, set }
import ./session { are_within_limits }
import ./stay { Stay, described }
import ./symptoms {
  is_near_pretension, is_overloaded, is_spike, is_stalled, is_under_a_quarter, shows,
  shows_in_charge,
}
import ./tally {
  Slot, arm_address, differ_only_in, is_unused, mark_address, one_slot_is_one_use, uses_left,
}
import ./tension { Calibrations }
import ./tool { Cable, Memory, Tool, Uses }
import ./units { Direction, DiskIndex, Pose, Sample, degree, disk_count }
import ./wrist { Arm, Driver, Fraction, Output, Procedure, Sensors }

pub data Tick { sensors: Sensors, request: Pose }

fn holds(fact: ProofOnly<Bool>) {
  proved require fact
}

// A request that's refused has no effect, either on that tick's output or on any later one.
pub fn refused_request_is_ignored(
  driver: Driver,
  sensors: Sensors,
  a: Pose,
  b: Pose,
) -> ProofOnly<Bool> {
  claim result

  var first = copy driver, second = copy driver
  first_output = first.tick(sensors, a)
  second_output = second.tick(sensors, b)
  proof_only(
    first_output.motion is not :refused
      or (first_output == second_output and identical(first, second))
  )
}

// Runs a charge with no number until the events end, as they do when a tool is pulled out. Returns
// whether it was confirmed. The slot is either unused, or left over from a charge that wasn't
// confirmed.
pub fn charge_spends_one_use(
  edit eeprom: Eeprom,
  rated: Uses,
  slot: Slot,
  arm: Arm,
  events: [Event],
) -> Bool {
  require slot < rated and eeprom.under_way is none

  spec start = old eeprom.bytes
  spec was_unused = is_unused(start, slot)
  spec before = uses_left(start, rated)

  claim differ_only_in(start, eeprom.bytes, slot)
  claim if was_unused { before - 1 <= uses_left(eeprom.bytes, rated) <= before }
  claim if result { uses_left(eeprom.bytes, rated) == before - Int(was_unused) }

  // A use that's gone says which arm took it, so that arm can take it up again.
  claim if uses_left(eeprom.bytes, rated) < before { eeprom.bytes[arm_address(slot)] == arm }

  bill = Bill { procedure: none, slot, first: :signing }
  var charge = Charge(bill, arm), is_confirmed = false
  for event in events {
    invariant charge.bill == bill and charge.agrees_with(eeprom, arm)
    invariant charge.stage is :signing | :marking | :confirmed
    invariant charge.stage is :signing or eeprom.bytes[arm_address(slot)] == arm
    invariant charge.stage is not :confirmed or not is_unused(eeprom.bytes, slot)
    invariant is_confirmed == charge.is_confirmed()
    invariant charge.stage is not :signing
      or eeprom.bytes[mark_address(slot)] == start[mark_address(slot)]

    transfer = charge.step(eeprom.reply(event)) catch _ {
      eeprom = eeprom.after(event, none)
      break
    }

    eeprom = eeprom.after(event, transfer)
    is_confirmed = charge.is_confirmed()
  }

  proof one_slot_is_one_use(start, eeprom.bytes, slot, rated)
  is_confirmed
}
