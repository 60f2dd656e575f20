// Remembers the charges that a driver began and never saw confirmed.
//
// If a tool is pulled out during a charge, its count may have fallen for a session that never
// began. The tool alone can't show that, since its memory would be just the same had the session
// gone ahead. So the driver remembers the slot, and charges the same one when the tool comes back.
// That's unless another driver has resumed its session meanwhile, which the tool does show.

import ./receipt { was_resumed }
import ./tally { Arm, Slot, arm_address, is_unused }
import ./tool { Memory, Tool }

// Some tools never come back, so the oldest entry has to give way in the end. That can cost its
// tool one use, but never gives a free session.
const capacity = 16

data Entry { serial: u32, slot: Slot }

// The newest entry is first.
pub type Ledger { pub readonly arm: Arm, entries: [Entry?; capacity] = [none; capacity] }
  // No tool has two entries.
  claim every i, a in @entries {
    every j, b in @entries { i == j or a is none or a?.serial != b?.serial }
  }

pub fn Ledger.new(arm: Arm) -> Ledger { Ledger { arm } }

// Whether this arm spent one of the tool's uses on a session that never began.
pub spec fn Ledger.owes(self, tool: Tool, memory: Memory) -> Bool {
  @unconfirmed_slot(tool.serial) is some(slot)
    and slot < tool.rated_uses
    and not is_unused(memory, slot)
    and memory[arm_address(slot)] == @arm
    and not was_resumed(memory, slot)
}

// Whether there's an entry for sixteen tools other than this one.
pub spec fn Ledger.is_full_without(self, serial: u32) -> Bool {
  @entries.size == 16
    and every place in @entries { place is some(entry) and entry.serial != serial }
}

// Whether the other tools' entries are as they were, apart from any that had to make room.
pub spec fn Ledger.keeps_others(self, before: Ledger, serial: u32) -> Bool {
  @arm == before.arm and every other: u32 {
    other == serial
      or @unconfirmed_slot(other) == before.unconfirmed_slot(other)
      or (@unconfirmed_slot(other) is none and before.is_full_without(serial))
  }
}

// Returns the slot that this tool's next session should be charged to, or none if it's used up.
pub fn Ledger.choose_slot(self, tool: Tool, memory: Memory) -> Slot? {
  claim match result {
    some(slot) if @owes(tool, memory) => slot == @unconfirmed_slot(tool.serial)
    some(slot) => slot < tool.rated_uses and is_unused(memory, slot)
    none => not @owes(tool, memory)
      and every slot in 0..tool.rated_uses { not is_unused(memory, slot) }
  }

  // If the slot is still unused, or another arm has taken or resumed it since, nothing is owed.
  if @unconfirmed_slot(tool.serial) is some(slot) and slot < tool.rated_uses {
    is_signed = not is_unused(memory, slot) and memory[arm_address(slot)] == @arm
    if is_signed and not was_resumed(memory, slot) { return slot }
  }

  for slot in 0..tool.rated_uses {
    if is_unused(memory, slot) { return slot }
  }

  none
}

pub fn Ledger.unconfirmed_slot(self, serial: u32) -> Slot? {
  claim match result {
    some(slot) => @entries.has(Entry { serial, slot })
    none => every place in @entries { place?.serial != serial }
  }

  for place in @entries {
    if place is some(entry) and entry.serial == serial { return entry.slot }
  }

  none
}

// Call this before the charge's first write.
pub fn Ledger.open(edit self, serial: u32, slot: Slot) {
  claim @unconfirmed_slot(serial) == slot and @keeps_others(old self, serial)

  @close(serial)
  free = @entries.find_where(place => place is none) else capacity - 1
  for at in reverse 0..free { @entries[at + 1] = @entries[at] }
  @entries[0] = Entry { serial, slot }
}

// Call this as the session begins.
pub fn Ledger.close(edit self, serial: u32) {
  claim @unconfirmed_slot(serial) is none and @arm == old @arm
  claim every other: u32 {
    other == serial or @unconfirmed_slot(other) == (old self).unconfirmed_slot(other)
  }

  claim every at, place in old @entries {
    @entries[at] == if place?.serial == serial { none } else { place }
  }

  for edit place in @entries {
    if place is some(entry) and entry.serial == serial { place = none }
  }
}
