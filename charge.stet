// Takes a bill's steps, which spend one slot of a tool's tally, or resume its session. Charging the
// same slot again finishes an interrupted charge, and spends nothing more.
//
// Contacts bounce, so a byte is only believed once two reads in a row agree. It's only written if
// it's wrong, since tearing the arm on a spent slot would lose that use. But the mark is always
// written, so that no false reading can skip it.

import ./bill { Bill, Step }
import ./bus { Reply, Transfer }
import ./diagnosis { MemoryFault }
import ./eeprom { Eeprom, Event }
import ./link { Link }
import ./payment { Payment }
import ./tally { Arm }
import ./tool { Memory }

const max_writes = 3
const max_reads = 5

pub type Charge {
  bill: Bill,
  arm: Arm,
  stage: Step,
  is_writing: Bool = false,
  writes: Int = 0,
  last_read: u8? = none,  // This is waiting for a second read to agree with it.
  reads: Int = 0,
  link: Link = Link(),
} where 0 <= writes <= max_writes and 0 <= reads < max_reads
  claim @link.in_flight is none or @link.in_flight == @next_transfer()

pub fn Charge.new(bill: Bill, arm: Arm) -> Charge { Charge { bill, arm, stage: bill.first } }

pub fn Charge.is_confirmed(self) -> Bool { @stage is :confirmed }

// Whether the transfer that the memory has under way, and its last read, are as this charge
// believes.
pub spec fn Charge.agrees_with(self, eeprom: Eeprom, arm: Arm) -> Bool {
  @arm == arm
    and @link.in_flight == eeprom.under_way
    and if @last_read is some(byte) and @wanted() is some((address, _)) {
      not @is_writing and eeprom.bears_out(address, byte)
    }
}

// Whether the memory has come as far as this charge believes, and no write of it can do harm.
pub spec fn Charge.keeps_to(self, payment: Payment, bytes: Memory) -> Bool {
  @bill == payment.bill
    and payment.is_fitting()
    and payment.is_sound(bytes)
    and payment.has_reached(bytes, @stage)
    and if @is_writing and @wanted() is some((address, _)) { payment.may_tear(bytes, address) }
}

// Takes one tick's reply, and returns the transfer to start. A confirmed charge does nothing more.
pub fn Charge.step(edit self, reply: Reply) -> Transfer? fails MemoryFault {
  claim if succeeds and result is some(:write(address, byte)) {
    @bill.wanted(@stage, @arm) == (address, byte)
  }

  claim every eeprom: Eeprom, event: Event, payment: Payment {
    was_right =
      (old self).agrees_with(eeprom, payment.arm) and (old self).keeps_to(payment, eeprom.bytes)
    if succeeds and was_right and reply == eeprom.reply(event) {
      after = eeprom.after(event, result)
      @agrees_with(after, payment.arm)
        and @keeps_to(payment, after.bytes)
        and eeprom.can_start(event, result)
    }
  }

  if @is_confirmed() { return none }
  if @link.receive(reply) is some(byte) { @accept(byte) }
  @link.send(try @next_transfer())
}

fn Charge.next_transfer(self) -> Transfer? {
  (address, byte) = try @wanted()
  if @is_writing { :write(address, byte) } else { :read(address) }
}

fn Charge.wanted(self) -> (u8, u8)? { @bill.wanted(@stage, @arm) }

fn Charge.accept(edit self, byte: u8) fails MemoryFault {
  proved require @link.in_flight is none

  (_, wanted) = @wanted() else return
  if @is_writing {
    @is_writing = false
    return
  }

  if @last_read != byte {
    if @reads + 1 == max_reads { fail :unsteady }
    @last_read = byte
    @reads += 1
    return
  }

  @last_read = none
  @reads = 0
  if byte != wanted {
    if @writes == max_writes { fail :ignores_writes }
    @is_writing = true
    @writes += 1
  } else {
    @stage = @bill.step_after(@stage)
    @is_writing = @stage is :marking
    @writes = Int(@is_writing)
  }
}
