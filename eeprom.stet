// A tool's memory at its worst. Only proofs use this, and it's all that they assume of a memory.
//
// A transfer may take any time, and end with any reply. A write may leave any byte at its address,
// whatever the reply says. A read may give any byte too, but not the same wrong one twice running
// from one address, since no driver could tell that from the truth.

import ./bus { Reply, Transfer }
import ./tool { Memory, memory_size }

pub data Eeprom {
  bytes: Memory,
  under_way: Transfer? = none,
  // What each address's last read gave, if that was wrong.
  misreads: [u8?; memory_size] = [none; memory_size],
}

// Lets one tick pass, in which the memory tries to give this reply. Returns the one that it does
// give. If that ends a write, the address is left holding `written`.
pub fn Eeprom.serve(edit self, reply: Reply, written: u8) -> Reply {
  if reply is :pending { return reply }
  match (@under_way.take(), reply) {
    (some(:read(address)), :read(byte)) => return :read(@read(address, byte))
    (some(:write(address, _)), _) => @bytes[address] = written
    else => {}
  }

  reply
}

fn Eeprom.read(edit self, address: u8, byte: u8) -> u8 {
  if byte == @bytes[address] or byte == @misreads[address] {
    @misreads[address] = none
    return @bytes[address]
  }

  @misreads[address] = byte
  byte
}

// Whether a byte can be believed if the next read of its address gives it again.
pub spec fn Eeprom.bears_out(self, address: u8, byte: u8) -> Bool {
  @bytes[address] == byte or @misreads[address] == byte
}
