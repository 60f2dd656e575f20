// A tool's simulated EEPROM. A read takes a tick, and a write takes five.

import ../bus { Reply, Transfer }
import ../tool { Memory }

const write_ticks = 5

pub type Condition =
  | sound
  | dead
  | write_protected  // It acknowledges writes, and ignores them.
  | busy(Size)       // Its next transfers fail, up to this many.
  | noisy(Size)      // Its next reads are garbled, up to this many.

pub type Chip {
  pub memory: Memory,
  pub condition: Condition = :sound,
  pub readonly in_flight: Transfer? = none,
  age: Int = 0,
}

pub fn Chip.new(memory: Memory, condition: Condition = :sound) -> Chip {
  Chip { memory, condition }
}

pub fn Chip.start(edit self, transfer: Transfer) {
  if @in_flight is not none { panic("the driver started a transfer during another") }
  @in_flight = transfer
  @age = 0
}

// Lets one tick pass.
pub fn Chip.poll(edit self) -> Reply {
  transfer = @in_flight else return :pending
  @age += 1
  if @condition is :dead or (transfer is :write(_, _) and @age < write_ticks) { return :pending }
  @in_flight = none

  match (transfer, @condition) {
    (_, :busy(left)) if left > 0 => {
      @condition = :busy(left - 1)
      :failed
    }
    (:read(address), :noisy(left)) if left > 0 => {
      @condition = :noisy(left - 1)
      :read(@memory[address] ^ u8(1 + left % 255))
    }
    (:read(address), _) => :read(@memory[address])
    (:write(_, _), :write_protected) => :written
    (:write(address, byte), _) => {
      @memory[address] = byte
      :written
    }
  }
}

// Cuts the power. A byte that was being written is left as `torn`, or unchanged if that's none.
pub fn Chip.disconnect(edit self, torn: u8?) {
  if @in_flight is some(:write(address, _)) and torn is some(byte) { @memory[address] = byte }
  @in_flight = none
}
