// Reads a tool's whole memory, until two passes in a row agree. Contacts bounce as a tool snaps on,
// and the description's checksum doesn't cover the tally of uses.

import ./bus { Reply, Transfer }
import ./diagnosis { MemoryFault }
import ./eeprom { Eeprom, Event }
import ./link { Link }
import ./tool { Memory, memory_size }

const max_passes = 5

pub type Reader {
  pub readonly memory: Memory = [0; memory_size],
  pub readonly is_done: Bool = false,
  link: Link = Link(),
  address: u8 = 0,
  pass: Int = 1,
  has_changed: Bool = true,  // The first pass has nothing to agree with.
} where 1 <= pass <= max_passes

pub fn Reader.new() -> Reader { Reader {} }

// Whether the memory, and the transfer that it has under way, are as an unfinished reader believes.
pub spec fn Reader.agrees_with(self, eeprom: Eeprom) -> Bool {
  not @is_done
    and @link.in_flight == eeprom.under_way
    and (eeprom.under_way is none or eeprom.under_way == :read(@address))
    and (@pass > 1 or @has_changed)
    and every at, byte in @memory {
      (if at < @address or @pass > 1 { eeprom.bears_out(u8(at), byte) })
        and if at < @address and not @has_changed { eeprom.bytes[at] == byte }
    }
}

// Takes one tick's reply, and returns the transfer to start.
pub fn Reader.step(edit self, reply: Reply) -> Transfer? fails MemoryFault {
  claim if succeeds { result is none | some(:read(_)) }

  // However the reads are garbled, a reader that's done has the memory's true bytes.
  claim every eeprom: Eeprom, event: Event {
    if succeeds and (old self).agrees_with(eeprom) and reply == eeprom.reply(event) {
      after = eeprom.after(event, result)
      if @is_done {
        @memory == eeprom.bytes and after.under_way is none
      } else {
        @agrees_with(after)
      }
    }
  }

  if @link.receive(reply) is some(byte) { @accept(byte) }
  if @is_done { none } else { @link.send(:read(@address)) }
}

fn Reader.accept(edit self, byte: u8) fails MemoryFault {
  if @memory[@address] != byte { @has_changed = true }
  @memory[@address] = byte
  if @address < memory_size - 1 {
    @address += 1
  } else if not @has_changed {
    @is_done = true
  } else if @pass == max_passes {
    fail :unsteady
  } else {
    @pass += 1
    @address = 0
    @has_changed = false
  }
}
