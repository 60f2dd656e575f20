// What one stay on an arm may have done so far, to a tool's memory and to the arm's ledger. Only
// proofs use this.

import ./bill { Bill, bill_for }
import ./eeprom { Eeprom }
import ./ledger { Ledger }
import ./receipt { Procedure }
import ./tally {
  Slot, arm_address, differ_only_in, is_free_or_signed, is_unused, mark_address, used, uses_left,
}
import ./tool { Memory, Tool, Uses, decode }

// Returns the tool that a memory describes, if it describes one.
pub fn described(memory: Memory) -> Tool? {
  decode(memory) catch _ { return none }
}

// The memory, the ledger and the procedure's number as they were when the tool was attached.
pub spec data Stay { memory: Memory, ledger: Ledger, procedure: Procedure? }

// This is none if the tool is to be refused.
pub spec fn Stay.bill(self) -> Bill? {
  bill_for(try described(@memory), @memory, @ledger, @procedure)
}

pub spec fn Stay.slot(self) -> Slot? { @bill()?.slot }

pub spec fn Stay.uses_once_charged(self, tool: Tool, slot: Slot) -> Int {
  uses_left(@memory, tool.rated_uses) - Int(is_unused(@memory, slot))
}

// Whether this is the tool that was attached, with its bill and the uses that will leave.
pub spec fn Stay.admits(self, tool: Tool, bill: Bill, uses: Uses) -> Bool {
  described(@memory) == tool and @bill() == bill and uses == @uses_once_charged(tool, bill.slot)
}

pub spec fn Stay.is_untouched(self, eeprom: Eeprom, ledger: Ledger) -> Bool {
  eeprom.bytes == @memory
    and identical(ledger, @ledger)
    and eeprom.under_way is not some(:write(_, _))
}

// The ledger remembers the slot, which is unused or signed however the write that's under way ends.
pub spec fn Stay.is_open(self, eeprom: Eeprom, ledger: Ledger, tool: Tool, slot: Slot) -> Bool {
  differ_only_in(@memory, eeprom.bytes, slot)
    and ledger.keeps_others(@ledger, tool.serial)
    and ledger.unconfirmed_slot(tool.serial) == slot
    and is_free_or_signed(eeprom.bytes, slot, ledger.arm)
    and if eeprom.under_way is some(:write(address, _)) {
      (address == arm_address(slot) and is_unused(eeprom.bytes, slot))
        or (address == mark_address(slot) and eeprom.bytes[arm_address(slot)] == ledger.arm)
    }
}

// The slot is spent, and the ledger has forgotten it.
pub spec fn Stay.is_closed(self, eeprom: Eeprom, ledger: Ledger, tool: Tool, slot: Slot) -> Bool {
  differ_only_in(@memory, eeprom.bytes, slot)
    and ledger.keeps_others(@ledger, tool.serial)
    and ledger.unconfirmed_slot(tool.serial) is none
    and eeprom.bytes[arm_address(slot)] == ledger.arm
    and eeprom.bytes[mark_address(slot)] == used
    and eeprom.under_way is none
}

// This holds at every tick, so the tool may fail or be pulled out at any.
pub spec fn Stay.is_accounted(self, eeprom: Eeprom, ledger: Ledger, has_moved: Bool) -> Bool {
  if not has_moved and @is_untouched(eeprom, ledger) { return true }
  tool = described(@memory) else return false
  slot = @slot() else return false
  if has_moved {
    @is_closed(eeprom, ledger, tool, slot)
  } else {
    @is_open(eeprom, ledger, tool, slot)
  }
}
