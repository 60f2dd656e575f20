// What a bill's steps may have done to a tool's memory, however their writes were torn. Only proofs
// use this.

import ./bill { Bill, Step }
import ./receipt {
  body, body_size, cleared, is_sealed, receipt_at, receipt_in, resumed_address, seal_address, set,
  was_resumed,
}
import ./tally { Arm, arm_address, is_free_or_signed, is_unused, mark_address, used }
import ./tool { Memory }

// `start` is the memory as it was when the tool was attached.
pub spec data Payment { start: Memory, bill: Bill, arm: Arm }

// Whether the bill begins with the step that this memory calls for.
pub spec fn Payment.is_fitting(self) -> Bool {
  last = receipt_in(@start)
  is_own = is_free_or_signed(@start, @bill.slot, @arm)
  match @bill.first {
    :resuming => last?.slot == @bill.slot and last?.procedure == @bill.procedure
    :unsigning(slot) => is_own and slot != @bill.slot and was_resumed(@start, slot)
    :unsealing => is_own and is_sealed(@start) and last?.was_resumed != true
    :signing => is_own and not is_sealed(@start)
    else => false
  }
}

// This holds however a write ends. A flag that was set stays set, a spent use bears its arm's
// number, and a seal is on the old receipt or the whole of the new one.
pub spec fn Payment.is_sound(self, bytes: Memory) -> Bool {
  (every at in 0..bytes.size { @may_change(at) or bytes[at] == @start[at] })
    and if @bill.is_resumption() {
      @start[resumed_address] != set or bytes[resumed_address] == set
    } else {
      is_free_or_signed(bytes, @bill.slot, @arm)
        and if is_sealed(bytes) {
          @is_intact(bytes) or (@is_unsigned(bytes) and @is_filled(bytes))
        } else {
          @is_unsigned(bytes)
        }
    }
}

// Whether a sound memory would still be sound with any byte at this address.
pub spec fn Payment.may_tear(self, bytes: Memory, address: u8) -> Bool {
  if @bill.is_resumption() {
    address == resumed_address and @start[resumed_address] != set
  } else if address == seal_address {
    @is_unsigned(bytes) and (@is_intact(bytes) or @is_filled(bytes))
  } else if is_sealed(bytes) {
    @is_intact(bytes) and @bill.first is :unsigning(slot) and address == arm_address(slot)
  } else {
    (address == arm_address(@bill.slot) and is_unused(bytes, @bill.slot))
      or (address == mark_address(@bill.slot) and bytes[arm_address(@bill.slot)] == @arm)
      or (@bill.procedure is not none and receipt_at <= address < seal_address)
  }
}

// Whether the steps before this one have been taken.
pub spec fn Payment.has_reached(self, bytes: Memory, step: Step) -> Bool {
  if @bill.is_resumption() {
    return step is :resuming or (step is :confirmed and bytes[resumed_address] == set)
  }

  match step {
    :resuming => false
    :unsigning(_) => step == @bill.first and is_sealed(bytes) and @is_intact(bytes)
    :unsealing => @is_unsigned(bytes) and @is_intact(bytes)
    :signing => not is_sealed(bytes)
    :marking => not is_sealed(bytes) and bytes[arm_address(@bill.slot)] == @arm
    :filling(procedure, at) => not is_sealed(bytes)
      and procedure == @bill.procedure
      and @is_spent(bytes)
      and @is_filled_to(bytes, at)
    :sealing => @is_unsigned(bytes) and @is_filled(bytes)
    :confirmed => @is_unsigned(bytes)
      and @is_spent(bytes)
      and if @bill.procedure is none {
        not is_sealed(bytes)
      } else {
        is_sealed(bytes) and @is_filled(bytes)
      }
  }
}

spec fn Payment.may_change(self, at: Int) -> Bool {
  if @bill.is_resumption() { return at == resumed_address }
  at == arm_address(@bill.slot)
    or at == mark_address(@bill.slot)
    or (@bill.procedure is not none and receipt_at <= at <= seal_address)
    or (is_sealed(@start) and at == seal_address)
    or (@bill.first is :unsigning(slot) and at == arm_address(slot))
}

// There was a seal, and neither the bytes under it nor the bill's slot have changed.
spec fn Payment.is_intact(self, bytes: Memory) -> Bool {
  is_sealed(@start)
    and bytes[arm_address(@bill.slot)] == @start[arm_address(@bill.slot)]
    and bytes[mark_address(@bill.slot)] == @start[mark_address(@bill.slot)]
    and every at in receipt_at..receipt_at + body_size { bytes[at] == @start[at] }
}

// If the last session was resumed, its slot no longer names an arm.
spec fn Payment.is_unsigned(self, bytes: Memory) -> Bool {
  if @bill.first is :unsigning(slot) { bytes[arm_address(slot)] == cleared }
}

spec fn Payment.is_spent(self, bytes: Memory) -> Bool {
  bytes[arm_address(@bill.slot)] == @arm and bytes[mark_address(@bill.slot)] == used
}

spec fn Payment.is_filled(self, bytes: Memory) -> Bool {
  @is_spent(bytes) and @is_filled_to(bytes, body_size)
}

spec fn Payment.is_filled_to(self, bytes: Memory, end: Int) -> Bool {
  @bill.procedure is some(procedure) and every at, byte in body(procedure, @bill.slot) {
    at >= end or bytes[receipt_at + at] == byte
  }
}
