import ./catalog { forceps }
import ./tally { mark_address, new_memory, used }

// Returns the memory of forceps whose first slots were taken by these arms.
fn taken_by(arms: [u8]) -> Memory {
  var memory = new_memory(forceps(rated_uses: 3))
  for slot, arm in arms {
    memory[arm_address(slot)] = arm
    memory[mark_address(slot)] = used
  }

  memory
}

fn Ledger.slot_after(self, arms: [u8], serial: u32 = 1) -> Slot? {
  @choose_slot(forceps(serial, rated_uses: 3), taken_by(arms))
}

test "slots are taken in order, until there are none" {
  expect Ledger(7).slot_after([]) == 0
  expect Ledger(7).slot_after([7, 7]) == 2
  expect Ledger(7).slot_after([7, 7, 7]) is none
}

test "an unconfirmed slot is taken again until its session begins, even if it was the last" {
  var ledger = Ledger(7)
  ledger.open(1, 2)
  expect ledger.slot_after([7, 7]) == 2
  expect ledger.slot_after([7, 7, 7]) == 2
  ledger.close(1)
  expect ledger.slot_after([7, 7, 7]) is none
}

test "a slot isn't reused for another tool, or once another arm has taken it" {
  var ledger = Ledger(7)
  ledger.open(1, 0)
  expect ledger.slot_after([7], serial: 2) == 1
  expect ledger.slot_after([8]) == 1
}

test "only the oldest of seventeen unconfirmed charges is forgotten" {
  var ledger = Ledger(7)
  for serial in 1..=17 {
    ledger.open(u32(serial), 0)

    // Neither a repeat nor a confirmed charge takes up room.
    if serial < 16 {
      ledger.open(u32(serial), 0)
      ledger.open(99, 0)
      ledger.close(99)
    }
  }

  expect ledger.slot_after([7], serial: 1) == 1
  for serial in 2..=17 { expect ledger.slot_after([7], u32(serial)) == 0 }
}
