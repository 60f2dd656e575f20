// Which procedure a tool's latest use was spent on. It lies between the description and the tally.
//
//   at   bytes
//   96   4      the procedure's number, little-endian
//   100  1      the slot of the tally that paid for it
//   101  1      a flag: its session has been resumed
//   102  1      a flag, the seal: the bytes above are a whole receipt
//
// Those bytes mean nothing without the seal, and a torn flag is still either set or not. So however
// a write is torn, there's a whole receipt or none.

import ./tally { Slot, is_unused, used }
import ./tool { Memory }

pub const receipt_at = 96
pub const slot_address: u8 = 100
pub const resumed_address: u8 = 101
pub const seal_address: u8 = 102

// Only this byte sets a flag. A tool that was written before there were receipts has zeros.
pub const set = used
pub const cleared: u8 = 0

pub type Procedure = u32

// Counts the bytes that come before the seal.
pub const body_size = 6
pub type Offset = Int where 0 <= it < body_size

pub data Receipt { procedure: Procedure, slot: Slot, was_resumed: Bool = false }

pub fn is_sealed(memory: Memory) -> Bool { memory[seal_address] == set }

// A receipt only counts if the use that it names has been spent.
pub fn receipt_in(memory: Memory) -> Receipt? {
  slot = try Slot.of(memory[slot_address])
  if not is_sealed(memory) or is_unused(memory, slot) { return none }
  Receipt {
    procedure: memory.load_le32(receipt_at),
    slot,
    was_resumed: memory[resumed_address] == set,
  }
}

// Whether a slot's use may have paid for a session that the arm which charged it never saw.
pub fn was_resumed(memory: Memory, slot: Slot) -> Bool {
  receipt_in(memory) is some(receipt) and receipt.slot == slot and receipt.was_resumed
}

// Returns the bytes of a new receipt, without its seal.
pub fn body(procedure: Procedure, slot: Slot) -> [u8; body_size] {
  [a, b, c, d] = procedure.le_bytes()
  [a, b, c, d, u8(slot), cleared]
}
