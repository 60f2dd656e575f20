// Keeps to one transfer at a time, and gives up on a memory that doesn't answer.

import ./bus { Reply, Transfer }
import ./diagnosis { MemoryFault }

// An EEPROM's write takes up to about 10 ms, and it refuses transfers meanwhile.
const patience_ticks = 100

pub type Link { pub readonly in_flight: Transfer? = none, quiet_ticks: Int = 0 }
  where 0 <= quiet_ticks <= patience_ticks

pub fn Link.new() -> Link { Link {} }

// Call this once a tick. Returns the byte that was read or written, if a transfer has just
// succeeded.
pub fn Link.receive(edit self, reply: Reply) -> u8? fails MemoryFault {
  byte: u8? = match (@in_flight, reply) {
    (some(:read(_)), :read(value)) | (some(:write(_, value)), :written) => value
    else => none
  }

  if reply is not :pending { @in_flight = none }
  if byte is none and @quiet_ticks == patience_ticks { fail :silent }
  @quiet_ticks = if byte is none { @quiet_ticks + 1 } else { 0 }
  byte
}

// Returns the transfer for the host to start, or none if one is still in flight. To retry one that
// failed, just send it again.
pub fn Link.send(edit self, transfer: Transfer) -> Transfer? {
  if @in_flight is not none { return none }
  @in_flight = transfer
  transfer
}
