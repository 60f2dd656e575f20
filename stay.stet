// What one stay on an arm may have done so far, to a tool's memory and to the arm's ledger. Only
// proofs use this.

import ./admission { Admitted }
import ./bill { Bill, bill_for }
import ./eeprom { Eeprom }
import ./ledger { Ledger }
import ./payment { Payment }
import ./receipt { Procedure }
import ./tally { Slot, is_unused, uses_left }
import ./tool { Memory, Tool, decode }

// Returns the tool that a memory describes, if it describes one.
pub fn described(memory: Memory) -> Tool? {
  decode(memory) catch _ { return none }
}

// The memory, the ledger and the procedure's number as they were when the tool was attached.
pub spec data Stay { memory: Memory, ledger: Ledger, procedure: Procedure? }

// This is none if the tool is to be refused.
pub spec fn Stay.bill(self) -> Bill? {
  bill_for(try described(@memory), @memory, @ledger, @procedure)
}

pub spec fn Stay.slot(self) -> Slot? { @bill()?.slot }

pub spec fn Stay.uses_once_charged(self, tool: Tool, slot: Slot) -> Int {
  uses_left(@memory, tool.rated_uses) - Int(is_unused(@memory, slot))
}

// Whether this is the tool that was attached, with its bill and the uses that will leave.
pub spec fn Stay.admits(self, admitted: Admitted) -> Bool {
  described(@memory) == admitted.tool
    and @bill() == admitted.bill
    and admitted.uses_left == @uses_once_charged(admitted.tool, admitted.bill.slot)
}

pub spec fn Stay.is_untouched(self, eeprom: Eeprom, ledger: Ledger) -> Bool {
  eeprom.bytes == @memory
    and identical(ledger, @ledger)
    and eeprom.under_way is not some(:write(_, _))
}

// The tool has been admitted, and its charge hasn't begun.
pub spec fn Stay.awaits_charge(self, admitted: Admitted, eeprom: Eeprom, ledger: Ledger) -> Bool {
  @admits(admitted) and @is_untouched(eeprom, ledger) and eeprom.under_way is none
}

pub spec fn Stay.payment(self, bill: Bill) -> Payment {
  Payment { start: @memory, bill, arm: @ledger.arm }
}

// The ledger remembers a charge's slot, and the memory is sound however the write that's under way
// ends.
pub spec fn Stay.is_open(self, eeprom: Eeprom, ledger: Ledger, tool: Tool, bill: Bill) -> Bool {
  @payment(bill).is_sound(eeprom.bytes)
    and @leaves(ledger, tool, bill, unconfirmed: bill.slot)
    and if eeprom.under_way is some(:write(address, _)) {
      @payment(bill).may_tear(eeprom.bytes, address)
    }
}

// The bill is paid, and the ledger has forgotten any charge.
pub spec fn Stay.is_closed(self, eeprom: Eeprom, ledger: Ledger, tool: Tool, bill: Bill) -> Bool {
  @payment(bill).is_sound(eeprom.bytes)
    and @payment(bill).has_reached(eeprom.bytes, :confirmed)
    and @leaves(ledger, tool, bill, unconfirmed: none)
    and eeprom.under_way is none
}

// A charge changes only this tool's entry in the ledger, and a resumption changes none.
spec fn Stay.leaves(self, ledger: Ledger, tool: Tool, bill: Bill, unconfirmed: Slot?) -> Bool {
  if bill.is_resumption() { return identical(ledger, @ledger) }
  ledger.keeps_others(@ledger, tool.serial) and ledger.unconfirmed_slot(tool.serial) == unconfirmed
}

// This holds at every tick, so the tool may fail or be pulled out at any.
pub spec fn Stay.is_accounted(self, eeprom: Eeprom, ledger: Ledger, has_moved: Bool) -> Bool {
  if not has_moved and @is_untouched(eeprom, ledger) { return true }
  tool = described(@memory) else return false
  bill = @bill() else return false
  if has_moved {
    @is_closed(eeprom, ledger, tool, bill)
  } else {
    @is_open(eeprom, ledger, tool, bill)
  }
}
