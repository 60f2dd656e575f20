// How a tool's stay is to be paid for. That's settled as soon as its memory has been read.

import ./ledger { Ledger }
import ./receipt { Procedure }
import ./tally { Slot }
import ./tool { Memory, Tool }

pub data Bill {
  procedure: Procedure?,
  slot: Slot,  // The use that pays for the session.
}

// Returns none if the tool is used up.
pub fn bill_for(tool: Tool, memory: Memory, ledger: Ledger, procedure: Procedure?) -> Bill? {
  Bill { procedure, slot: try ledger.choose_slot(tool, memory) }
}
