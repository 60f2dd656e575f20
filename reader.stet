// Reads a tool's whole memory, until two passes in a row agree. Contacts bounce as a tool snaps on,
// and the description's checksum doesn't cover the tally of uses.

import ./bus { Reply, Transfer }
import ./diagnosis { MemoryFault }
import ./link { Link }
import ./tool { Memory, memory_size }

const max_passes = 5

pub type Reader {
  pub readonly memory: Memory = [0; memory_size],
  pub readonly is_done: Bool = false,
  link: Link = Link(),
  address: u8 = 0,
  pass: Int = 1,
  has_changed: Bool = true,  // The first pass has nothing to agree with.
} where 1 <= pass <= max_passes

pub fn Reader.new() -> Reader { Reader {} }

// Takes one tick's reply, and returns the transfer to start.
pub fn Reader.step(edit self, reply: Reply) -> Transfer? fails MemoryFault {
  if @link.receive(reply) is some(byte) { @accept(byte) }
  if @is_done { none } else { @link.send(:read(@address)) }
}

fn Reader.accept(edit self, byte: u8) fails MemoryFault {
  if @memory[@address] != byte { @has_changed = true }
  @memory[@address] = byte
  if @address < memory_size - 1 {
    @address += 1
  } else if not @has_changed {
    @is_done = true
  } else if @pass == max_passes {
    fail :unsteady
  } else {
    @pass += 1
    @address = 0
    @has_changed = false
  }
}
