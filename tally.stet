// A tool's use count, in the second half of its memory.
//
// Each rated use has a slot of two bytes: the arm that took it, and then its mark. The count is how
// many marks are still `unused`, so spending a use changes it through just one byte. However that
// byte is torn by a removal, the count has fallen by one or not at all.

pub module

import ./tool { Memory, Tool, Uses, encode, max_uses }

const tally_at = 128

// Neither is 0 or 0xff, which is how a blank memory or an open contact reads.
pub const unused: u8 = 0xa5
pub const used: u8 = 0x5a

// Names a driver in the slots that it takes. Drivers that share tools need different ones.
pub type Arm = u8 where 1 <= it <= 254
pub type Slot = Int where 0 <= it < max_uses

pub fn arm_address(slot: Slot) -> u8 { u8(tally_at + 2 * slot) }
pub fn mark_address(slot: Slot) -> u8 { u8(tally_at + 2 * slot + 1) }

// Returns the memory of a tool as it leaves the factory.
pub fn new_memory(tool: Tool) -> Memory {
  var memory = encode(tool)
  for slot in 0..tool.rated_uses { memory[mark_address(slot)] = unused }
  memory
}

pub fn is_unused(memory: Memory, slot: Slot) -> Bool { memory[mark_address(slot)] == unused }

pub fn uses_left(memory: Memory, rated_uses: Uses) -> Uses {
  claim result == unused_below(memory, rated_uses)

  var count = 0
  for slot in 0..rated_uses {
    if is_unused(memory, slot) { count += 1 }
  }

  count
}

spec fn unused_below(memory: Memory, end: Uses) -> Int {
  if end == 0 {
    0
  } else {
    unused_below(memory, end - 1) + Int(is_unused(memory, end - 1))
  }
}

internal spec fn is_free_or_signed(memory: Memory, slot: Slot, arm: Arm) -> Bool {
  is_unused(memory, slot) or memory[arm_address(slot)] == arm
}

internal spec fn marks_differ_only_in(a: Memory, b: Memory, slot: Slot) -> Bool {
  every other: Slot { other == slot or is_unused(a, other) == is_unused(b, other) }
}

// Whatever is left in one slot, the count changes only by that slot's use.
internal proof fn one_slot_is_one_use(before: Memory, after: Memory, slot: Slot, end: Uses) {
  require marks_differ_only_in(before, after, slot)
  claim unused_below(before, end) - unused_below(after, end)
    == if slot < end { Int(is_unused(before, slot)) - Int(is_unused(after, slot)) } else { 0 }

  if end > 0 { one_slot_is_one_use(before, after, slot, end - 1) }
}
