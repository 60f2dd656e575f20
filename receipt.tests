import ./catalog { forceps }
import ./tally { mark_address, new_memory }

fn with_receipt(procedure: Procedure, slot: Slot) -> Memory {
  var memory = new_memory(forceps(rated_uses: 64))
  memory[mark_address(slot)] = used
  memory[receipt_at..receipt_at + body_size].copy_from(body(procedure, slot))
  memory[seal_address] = set
  memory
}

test "a receipt is read as it was written" (procedure: Procedure, slot: Slot) {
  var memory = with_receipt(procedure, slot)
  expect receipt_in(memory) == Receipt { procedure, slot }
  memory[resumed_address] = set
  expect receipt_in(memory) == Receipt { procedure, slot, was_resumed: true }
}

expect with_receipt(0x0403_0201, 63)[96..104] == [1, 2, 3, 4, 63, 0, 0x5a, 0]

test "a new or blank memory has no receipt" {
  expect receipt_in(each(new_memory(forceps()), [0; 256], [0xff; 256])) is none
}

test "a receipt needs its seal, and a slot that's spent" {
  for byte in 0..256 {
    var unsealed = with_receipt(7, 3), misplaced = with_receipt(7, 3)
    unsealed[seal_address] = u8(byte)
    misplaced[slot_address] = u8(byte)
    expect (receipt_in(unsealed) is none) == (byte != 0x5a)
    expect (receipt_in(misplaced) is none) == (byte != 3)
  }
}
