// How a tool's stay is to be paid for, and which bytes of its memory that changes. It's settled as
// soon as the memory has been read.

import ./ledger { Ledger }
import ./payment { Payment }
import ./receipt {
  Offset, Procedure, body, body_size, cleared, is_sealed, receipt_at, receipt_in, resumed_address,
  seal_address, set,
}
import ./tally { Arm, Slot, arm_address, mark_address, used }
import ./tool { Memory, Tool }

// Each step puts one byte right. A removal may tear any of them, so their order matters.
pub type Step =
  // A resumption only flags the receipt. If its charge was never confirmed, that stops the arm that
  // began it from taking the same use up for another procedure.
  | resuming
  // A flagged receipt can't go until its slot has lost that arm's number. Tearing that may leave
  // any other arm's there, but the flag still stands.
  | unsigning(Slot)
  // The last receipt is then voided, so that it's never read half rewritten. This is left out if
  // there's no seal, since a torn write could make one.
  | unsealing
  // The arm comes next, so that a mark that's torn or unconfirmed already says whose it is.
  | signing
  | marking
  // A new receipt is only sealed once its use is spent and its other bytes are right.
  | filling(Procedure, Offset)
  | sealing
  | confirmed

pub data Bill {
  procedure: Procedure?,
  slot: Slot,  // The use that pays for the session.
  first: Step,
} where first is not :confirmed  // Every bill takes some ticks, in which the tension is watched.

// Returns none if the tool is used up, and has no session to resume.
pub fn bill_for(tool: Tool, memory: Memory, ledger: Ledger, procedure: Procedure?) -> Bill? {
  claim if result is some(bill) {
    Payment { start: memory, bill, arm: ledger.arm }.is_fitting()
  }

  claim result?.first == :resuming or result?.slot == ledger.choose_slot(tool, memory)

  slot = ledger.choose_slot(tool, memory)
  var first: Step = if is_sealed(memory) { :unsealing } else { :signing }
  if receipt_in(memory) is some(last) {
    // If this arm owes the receipt's use, its session never began, and there's none to resume.
    if last.procedure == procedure and last.slot != slot {
      return Bill { procedure, slot: last.slot, first: :resuming }
    }

    if last.was_resumed { first = :unsigning(last.slot) }
  }

  Bill { procedure, slot: try slot, first }
}

pub fn Bill.is_resumption(self) -> Bool { @first is :resuming }

// Returns the address that a step is about, and the byte that it has to hold.
pub fn Bill.wanted(self, step: Step, arm: Arm) -> (u8, u8)? {
  match step {
    :resuming => (resumed_address, set)
    :unsigning(slot) => (arm_address(slot), cleared)
    :unsealing => (seal_address, cleared)
    :signing => (arm_address(@slot), arm)
    :marking => (mark_address(@slot), used)
    :filling(procedure, at) => (u8(receipt_at + at), body(procedure, @slot)[at])
    :sealing => (seal_address, set)
    :confirmed => none
  }
}

pub fn Bill.step_after(self, step: Step) -> Step {
  match step {
    :unsigning(_) => :unsealing
    :unsealing => :signing
    :signing => :marking
    :marking => if @procedure is some(procedure) { :filling(procedure, 0) } else { :confirmed }
    :filling(procedure, at) => if at + 1 < body_size {
      :filling(procedure, at + 1)
    } else {
      :sealing
    }
    :resuming | :sealing | :confirmed => :confirmed
  }
}
