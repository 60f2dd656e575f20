// Remembers the charges that a driver began and never saw confirmed.
//
// If a tool is pulled out during a charge, its count may have fallen for a session that never
// began. The tool alone can't show that, since its memory would be just the same had the session
// gone ahead. So the driver remembers the slot, and charges the same one when the tool comes back.

import ./tally { Arm, Slot, arm_address, is_unused }
import ./tool { Memory, Tool }

// Some tools never come back, so the oldest entry has to give way in the end. That can cost its
// tool one use, but never gives a free session.
const capacity = 16

data Entry { serial: u32, slot: Slot }

// The newest entry is first.
pub type Ledger { pub readonly arm: Arm, entries: [Entry?; capacity] = [none; capacity] }

pub fn Ledger.new(arm: Arm) -> Ledger { Ledger { arm } }

// Returns the slot that this tool's next session should be charged to, or none if it's used up.
pub fn Ledger.choose_slot(self, tool: Tool, memory: Memory) -> Slot? {
  // If the slot is still unused, or another arm has taken it since, nothing is owed.
  if @unconfirmed_slot(tool.serial) is some(slot) and slot < tool.rated_uses {
    if not is_unused(memory, slot) and memory[arm_address(slot)] == @arm { return slot }
  }

  for slot in 0..tool.rated_uses {
    if is_unused(memory, slot) { return slot }
  }

  none
}

fn Ledger.unconfirmed_slot(self, serial: u32) -> Slot? {
  for place in @entries {
    if place is some(entry) and entry.serial == serial { return entry.slot }
  }

  none
}

// Call this before the charge's first write.
pub fn Ledger.open(edit self, serial: u32, slot: Slot) {
  @close(serial)
  free = @entries.find_where(place => place is none) else capacity - 1
  for at in reverse 0..free { @entries[at + 1] = @entries[at] }
  @entries[0] = Entry { serial, slot }
}

// Call this as the session begins.
pub fn Ledger.close(edit self, serial: u32) {
  for edit place in @entries {
    if place is some(entry) and entry.serial == serial { place = none }
  }
}
