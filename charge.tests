import ./catalog { forceps }
import ./simulation/chip { Chip, Condition }
import ./tally { new_memory, uses_left }

fn new_chip(condition: Condition = :sound) -> Chip { Chip(new_memory(forceps()), condition) }

// Charges slot 2 for arm 7, for at most so many ticks. Returns whether that was confirmed.
fn run_charge(edit chip: Chip, ticks: Int = 1000) -> Bool fails MemoryFault {
  var charge = Charge(2, 7)
  for _ in 0..ticks {
    if charge.step(chip.poll()) is some(transfer) { chip.start(transfer) }
    if charge.is_confirmed() { return true }
  }

  false
}

test "a new tool has its rated uses" {
  rated = each(0, 1, 10, 64)
  expect uses_left(new_memory(forceps(rated_uses: rated)), rated) == rated
  expect uses_left([each(u8(0), 0xff); 256], rated) == 0
}

test "a charge signs and marks its slot, and changes nothing else" {
  var chip = new_chip(each(:sound, :busy(20), :noisy(2)))
  var expected = copy chip.memory
  expected[132] = 7
  expected[133] = 0x5a
  expect run_charge(edit chip)
  expect chip.memory == expected and uses_left(chip.memory, 10) == 9
}

test "a charge that's cut at any tick, leaving any byte, spends one use once it's repeated" {
  for ticks in 0..20 {
    for torn in 0..=256 {
      var chip = new_chip()
      is_confirmed = run_charge(edit chip, ticks)
      chip.disconnect(u8.of(torn))  // 256 leaves the byte as it was.
      left = uses_left(chip.memory, 10)
      expect left == 9 or (left == 10 and not is_confirmed)
      expect left == 10 or chip.memory[132] == 7

      expect run_charge(edit chip)
      expect uses_left(chip.memory, 10) == 9
    }
  }
}

test "a write that's acknowledged but not kept isn't a charge" {
  var chip = new_chip(:write_protected)
  chip.memory[132] = each(0, 7)
  expect run_charge(edit chip) fails :ignores_writes
}

test "three garbled reads are outlasted, and a memory that keeps changing is given up on" {
  var chip = new_chip(:noisy(3))
  expect run_charge(edit chip)
  chip = new_chip(:noisy(4))
  expect run_charge(edit chip) fails :unsteady
  expect chip.memory == new_memory(forceps())
}
