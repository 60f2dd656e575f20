import ./catalog { forceps }
import ./simulation/chip { Chip, Condition }
import ./tool { encode }

fn read_from(take chip: Chip) -> Memory fails MemoryFault {
  var reader = Reader()
  while not reader.is_done {
    if reader.step(chip.poll()) is some(transfer) {
      expect transfer is :read(_)
      chip.start(transfer)
    }
  }

  reader.memory
}

fn read_forceps(condition: Condition) -> Memory fails MemoryFault {
  read_from(Chip(encode(forceps()), condition))
}

test "every byte is read" (memory: Memory) { expect read_from(Chip(memory)) == memory }

test "a failed transfer is tried again" { expect read_forceps(:busy(99)) == encode(forceps()) }

test "garbled reads are outlasted, for up to three passes" {
  expect read_forceps(:noisy(each(1, 256, 257, 768))) == encode(forceps())
  expect read_forceps(:noisy(769)) fails :unsteady
}

test "a memory that never answers, or always fails, is given up on" {
  expect read_forceps(each(:dead, :busy(100))) fails :silent
}

test "a reply that wasn't asked for, or is of the wrong kind, isn't taken for a byte" {
  var reader = Reader()
  expect reader.step(:read(7)) == :read(0)
  expect reader.step(:pending) is none
  expect reader.step(:written) == :read(0)
  expect reader.step(:read(9)) == :read(1)
  expect reader.memory[0] == 9
}
