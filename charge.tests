import ./catalog { forceps }
import ./receipt { Procedure, Receipt, is_sealed, receipt_in }
import ./simulation/chip { Chip, Condition }
import ./tally { new_memory, uses_left }

fn new_chip(condition: Condition = :sound) -> Chip { Chip(new_memory(forceps()), condition) }

// Charges slot 2 for arm 7, for at most so many ticks. Returns whether that was confirmed.
fn run_charge(edit chip: Chip, ticks: Int = 1000, procedure: Procedure? = none) -> Bool
    fails MemoryFault {
  first: Step = if is_sealed(chip.memory) { :unsealing } else { :signing }
  var charge = Charge(Bill { procedure, slot: 2, first }, 7)
  for _ in 0..ticks {
    if charge.step(chip.poll()) is some(transfer) { chip.start(transfer) }
    if charge.is_confirmed() { return true }
  }

  false
}

test "a new tool has its rated uses" {
  rated = each(0, 1, 10, 64)
  expect uses_left(new_memory(forceps(rated_uses: rated)), rated) == rated
  expect uses_left([each(u8(0), 0xff); 256], rated) == 0
}

test "a charge signs and marks its slot, and changes nothing else" {
  var chip = new_chip(each(:sound, :busy(20), :noisy(2)))
  var expected = copy chip.memory
  expected[132] = 7
  expected[133] = 0x5a
  expect run_charge(edit chip)
  expect chip.memory == expected and uses_left(chip.memory, 10) == 9
}

test "a charge that's cut at any tick, leaving any byte, spends one use once it's repeated" {
  for ticks in 0..20 {
    for torn in 0..=256 {
      var chip = new_chip()
      is_confirmed = run_charge(edit chip, ticks)
      chip.disconnect(u8.of(torn))  // 256 leaves the byte as it was.
      left = uses_left(chip.memory, 10)
      expect left == 9 or (left == 10 and not is_confirmed)
      expect left == 10 or chip.memory[132] == 7

      expect run_charge(edit chip)
      expect uses_left(chip.memory, 10) == 9
    }
  }
}

test "a write that's acknowledged but not kept isn't a charge" {
  var chip = new_chip(:write_protected)
  chip.memory[132] = each(0, 7)
  expect run_charge(edit chip) fails :ignores_writes
}

test "three garbled reads are outlasted, and a memory that keeps changing is given up on" {
  var chip = new_chip(:noisy(3))
  expect run_charge(edit chip)
  chip = new_chip(:noisy(4))
  expect run_charge(edit chip) fails :unsteady
  expect chip.memory == new_memory(forceps())
}

test "a charge under a number leaves a receipt, and one under none voids it" {
  var chip = new_chip(each(:sound, :busy(20), :noisy(2)))
  var expected = copy chip.memory
  expected[96..103].copy_from([1, 2, 3, 4, 2, 0, 0x5a])
  expected[132..134].copy_from([7, 0x5a])
  expect run_charge(edit chip, procedure: 0x0403_0201) and chip.memory == expected

  expected[102] = 0
  expect run_charge(edit chip) and chip.memory == expected
}

test "a charge that's cut at any tick, leaving any byte, leaves the old receipt, the new or none" {
  var start = new_chip()
  expect run_charge(edit start, procedure: 0x0101_0101)
  for ticks in 0..100 {
    for torn in 0..=256 {
      var chip = copy start
      is_confirmed = run_charge(edit chip, ticks, 0x0202_0202)
      chip.disconnect(u8.of(torn))
      receipt = receipt_in(chip.memory)
      if receipt == Receipt { procedure: 0x0202_0202, slot: 2 } { continue }
      expect not is_confirmed and (receipt is none or chip.memory == start.memory)
    }
  }
}
