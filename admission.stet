// Decides from a tool's memory whether it may have a session, and how that's to be paid for.

import ./bill { Bill, bill_for }
import ./diagnosis { Diagnosis }
import ./ledger { Ledger }
import ./receipt { Procedure }
import ./stay { Stay }
import ./tally
import ./tool { Memory, Tool, Uses, decode }

// A tool whose memory allows a session. This doesn't change for the rest of its stay.
pub data Admitted {
  tool: Tool,
  bill: Bill,
  uses_left: Uses,  // Once the bill has been paid.
}

pub fn admit(memory: Memory, ledger: Ledger, procedure: Procedure?) -> Admitted fails Diagnosis {
  claim if succeeds {
    result.uses_left
      == Stay { memory, ledger, procedure }.uses_once_charged(result.tool, result.bill.slot)
  }

  tool = decode(memory) catch reason { fail :description(reason) }
  bill = bill_for(tool, memory, ledger, procedure) else fail :used_up
  var once_charged = copy memory
  once_charged[tally.mark_address(bill.slot)] = tally.used
  proof tally.one_slot_is_one_use(memory, once_charged, bill.slot, tool.rated_uses)
  Admitted { tool, bill, uses_left: tally.uses_left(once_charged, tool.rated_uses) }
}
