// How a tool's stay is to be paid for, and which bytes of its memory that changes. It's settled as
// soon as the memory has been read.

import ./ledger { Ledger }
import ./receipt {
  Offset, Procedure, body, body_size, cleared, is_sealed, receipt_at, seal_address, set,
}
import ./tally { Arm, Slot, arm_address, mark_address, used }
import ./tool { Memory, Tool }

// Each step puts one byte right. A removal may tear any of them, so their order matters.
pub type Step =
  // The last receipt is voided first, so that it's never read half rewritten. This is left out if
  // there's no seal, since a torn write could make one.
  | unsealing
  // The arm comes next, so that a mark that's torn or unconfirmed already says whose it is.
  | signing
  | marking
  // A new receipt is only sealed once its use is spent and its other bytes are right.
  | filling(Procedure, Offset)
  | sealing
  | confirmed

pub data Bill {
  procedure: Procedure?,
  slot: Slot,  // The use that pays for the session.
  first: Step,
}

// Returns none if the tool is used up.
pub fn bill_for(tool: Tool, memory: Memory, ledger: Ledger, procedure: Procedure?) -> Bill? {
  slot = try ledger.choose_slot(tool, memory)
  Bill { procedure, slot, first: if is_sealed(memory) { :unsealing } else { :signing } }
}

// Returns the address that a step is about, and the byte that it has to hold.
pub fn Bill.wanted(self, step: Step, arm: Arm) -> (u8, u8)? {
  match step {
    :unsealing => (seal_address, cleared)
    :signing => (arm_address(@slot), arm)
    :marking => (mark_address(@slot), used)
    :filling(procedure, at) => (u8(receipt_at + at), body(procedure, @slot)[at])
    :sealing => (seal_address, set)
    :confirmed => none
  }
}

pub fn Bill.step_after(self, step: Step) -> Step {
  match step {
    :unsealing => :signing
    :signing => :marking
    :marking => if @procedure is some(procedure) { :filling(procedure, 0) } else { :confirmed }
    :filling(procedure, at) => if at + 1 < body_size {
      :filling(procedure, at + 1)
    } else {
      :sealing
    }
    :sealing | :confirmed => :confirmed
  }
}
