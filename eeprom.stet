// A tool's memory at its worst. Only proofs use this, and it's all that they assume of a memory.
//
// A transfer may take any time, and end with any reply. A write may leave any byte at its address,
// whatever the reply says. A read may give any byte too, but not the same wrong one twice running
// from one address, since no driver could tell that from the truth.

import ./bus { Reply, Transfer }
import ./tool { Memory, memory_size }

pub data Eeprom {
  bytes: Memory,
  under_way: Transfer? = none,
  // What each address's last read gave, if that was wrong.
  misreads: [u8?; memory_size] = [none; memory_size],
}

// What a memory tries to do in one tick. If that ends a write, the address is left with `written`.
pub data Event { reply: Reply, written: u8 }

// Returns the reply that the driver gets.
pub fn Eeprom.reply(self, event: Event) -> Reply {
  match (@under_way, event.reply) {
    (some(:read(address)), :read(byte)) if byte == @misreads[address] => :read(@bytes[address])
    else => event.reply
  }
}

// Returns the memory once it has replied, and the host has started the driver's next transfer.
pub fn Eeprom.after(self, event: Event, next: Transfer?) -> Eeprom {
  var eeprom = copy self
  match (@under_way, @reply(event)) {
    (some(:read(address)), :read(byte)) => eeprom.misreads[address] = if byte == @bytes[address] {
      none
    } else {
      byte
    }
    (some(:write(address, _)), :read(_) | :written | :failed) =>
      eeprom.bytes[address] = event.written
    else => {}
  }

  if next is not none or event.reply is not :pending { eeprom.under_way = next }
  eeprom
}

// Whether a byte can be believed if the next read of its address gives it again.
pub spec fn Eeprom.bears_out(self, address: u8, byte: u8) -> Bool {
  @bytes[address] == byte or @misreads[address] == byte
}

// Whether the driver's next transfer waits for the last one to end.
pub spec fn Eeprom.can_start(self, event: Event, next: Transfer?) -> Bool {
  next is none or @under_way is none or event.reply is not :pending
}
