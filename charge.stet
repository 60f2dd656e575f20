// Spends one slot of a tool's tally. Each byte is read first, and written only until it reads back
// right, so charging the same slot again finishes an interrupted charge and spends nothing more.

import ./bus { Reply, Transfer }
import ./diagnosis { MemoryFault }
import ./link { Link }
import ./tally { Arm, Slot, arm_address, mark_address, used }
import ./tool { Memory }

const max_writes = 3

// The arm comes first, so that a mark that's torn or unconfirmed already says whose it is.
type Stage = signing | marking | confirmed

pub type Charge {
  pub readonly slot: Slot,
  arm: Arm,
  stage: Stage = :signing,
  is_writing: Bool = false,
  writes: Int = 0,
  link: Link = Link(),
} where 0 <= writes <= max_writes
  claim @link.in_flight is none or @link.in_flight == @next_transfer()

pub fn Charge.new(slot: Slot, arm: Arm) -> Charge { Charge { slot, arm } }

pub fn Charge.is_confirmed(self) -> Bool { @stage is :confirmed }

pub spec fn Charge.is_signed(self) -> Bool { @stage is not :signing }

// Whether the memory, and the transfer that the host has under way, are as this charge believes.
pub spec fn Charge.agrees_with(self, memory: Memory, under_way: Transfer?, arm: Arm) -> Bool {
  @arm == arm
    and @link.in_flight == under_way
    and (not @is_signed() or memory[arm_address(@slot)] == arm)
    and (@stage is not :confirmed or memory[mark_address(@slot)] == used)
}

// Takes one tick's reply, and returns the transfer to start.
pub fn Charge.step(edit self, reply: Reply) -> Transfer? fails MemoryFault {
  claim @slot == old @slot
  claim if succeeds and result is some(:write(address, byte)) {
    address == arm_address(@slot) or (address == mark_address(@slot) and byte == used)
  }

  if @link.receive(reply) is some(byte) { @accept(byte) }
  @link.send(try @next_transfer())
}

fn Charge.next_transfer(self) -> Transfer? {
  (address, byte) = try @wanted()
  if @is_writing { :write(address, byte) } else { :read(address) }
}

// Returns the address that this stage is about, and the byte that it has to hold.
fn Charge.wanted(self) -> (u8, u8)? {
  match @stage {
    :signing => (arm_address(@slot), @arm)
    :marking => (mark_address(@slot), used)
    :confirmed => none
  }
}

fn Charge.accept(edit self, byte: u8) fails MemoryFault {
  proved require @link.in_flight is none

  (_, wanted) = @wanted() else return
  if @is_writing {
    @is_writing = false
  } else if byte == wanted {
    @stage = if @stage is :signing { :marking } else { :confirmed }
    @writes = 0
  } else if @writes == max_writes {
    fail :ignores_writes
  } else {
    @is_writing = true
    @writes += 1
  }
}
