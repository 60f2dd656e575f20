// A tool's use count falls exactly once for each new session, however its stay on an arm ends.

part of proved

// One tick in which a tool is attached. Its memory makes the reply.
pub data AttachedTick {
  is_wrist_held: Bool,
  procedure: Procedure? = none,
  disks: Samples,
  request: Pose,
  event: Event,
}

// One stay of a tool on an arm. A write that's under way as it's pulled out leaves `torn`.
pub data Visit { ticks: List<AttachedTick>, torn: u8, last: Tick }

// Whether a visit came as far as the charge's status, and whether a request was accepted in it.
pub data Outcome { has_charged: Bool = false, has_moved: Bool = false }

// The number that the host gives in the tick that the tool is attached.
spec fn Visit.procedure(self) -> Procedure? {
  if @ticks.is_empty() { none } else { @ticks[0].procedure }
}

// The uses that a tool can still have on this arm: those in its tally, and any that it's owed.
spec fn credit(driver: Driver, tool: Tool, memory: Memory) -> Int {
  uses_left(memory, tool.rated_uses) + Int(driver.ledger().owes(tool, memory))
}

// Whether the use on a tool's receipt is one that this arm owes it.
spec fn owes_receipt(ledger: Ledger, tool: Tool, memory: Memory) -> Bool {
  ledger.owes(tool, memory) and ledger.unconfirmed_slot(tool.serial) == receipt_in(memory)?.slot
}

// Whether a tool has come back under its receipt's number, to an arm that doesn't owe it that use.
spec fn is_return(ledger: Ledger, memory: Memory, procedure: Procedure?) -> Bool {
  described(memory) is some(tool)
    and receipt_in(memory) is some(receipt)
    and receipt.procedure == procedure
    and not owes_receipt(ledger, tool, memory)
}

// Whenever a tool fails or is pulled out, and whatever the sensors say, its credit falls by one if
// there was a new session, and otherwise not at all.
pub fn visit_spends_one_use(edit driver: Driver, edit eeprom: Eeprom, visit: Visit) -> Outcome {
  require driver.status() is :no_tool and eeprom.under_way is none

  spec start = old eeprom.bytes
  spec before = (old driver).ledger()
  spec is_back = is_return(before, start, visit.procedure())

  claim driver.status() is :no_tool
    and eeprom.under_way is none
    and driver.ledger().arm == before.arm
  claim described(eeprom.bytes) == described(start)
  claim if described(start) is some(tool) {
    credit(driver, tool, eeprom.bytes)
      == credit(old driver, tool, start) - Int(result.has_moved and not is_back)
  }

  // After a new session, the tally itself is right.
  claim if result.has_moved and not is_back {
    described(start) is some(tool) and not driver.ledger().owes(tool, eeprom.bytes)
  }

  // A new session leaves its own receipt, or none if it has no number. A charge that's cut short
  // leaves the old one, none, or its own for a use that this arm then owes.
  claim if described(start) is some(tool) and not is_back {
    receipt = receipt_in(eeprom.bytes)
    is_own = receipt?.procedure == visit.procedure()
      and if receipt is some(own) { eeprom.bytes[arm_address(own.slot)] == before.arm }
    if result.has_moved {
      is_own
    } else {
      receipt is none
        or (is_own and owes_receipt(driver.ledger(), tool, eeprom.bytes))
        or (receipt == receipt_in(start)
          and owes_receipt(driver.ledger(), tool, eeprom.bytes)
            == owes_receipt(before, tool, start))
    }
  }

  // A stay that ends before its charge changes nothing.
  claim if not result.has_charged {
    not result.has_moved and eeprom.bytes == start and identical(driver.ledger(), before)
  }

  // A return changes nothing but the receipt's flag, which is set before its session begins.
  claim if is_back {
    identical(driver.ledger(), before)
      and (every at, byte in start { at == resumed_address or eeprom.bytes[at] == byte })
      and if result.has_moved or start[resumed_address] == set {
        eeprom.bytes[resumed_address] == set
      }
  }

  // What this arm owes other tools stays as it was. So does what other arms owe this tool, unless
  // it's the use that has just been resumed.
  claim if described(start) is some(tool) {
    driver.ledger().keeps_others(before, tool.serial) and every other: Ledger {
      is_resumed =
        is_back and owes_receipt(other, tool, start) and eeprom.bytes[resumed_address] == set
      other.arm == before.arm
        or other.owes(tool, eeprom.bytes) == (other.owes(tool, start) and not is_resumed)
    }
  }

  claim if described(start) is none { eeprom.bytes == start and identical(driver.ledger(), before) }

  outcome = run_visit(edit driver, edit eeprom, visit)
  proof stay_is_one_use(
    Stay { memory: start, ledger: before, procedure: visit.procedure() },
    eeprom,
    driver.ledger(),
    outcome.has_moved,
  )

  outcome
}

// A visit spends one use at most, and signs it, so that its arm can take it up again. If it has no
// number, and no receipt to void, it changes no byte but that use's two.
pub fn visit_signs_one_slot(edit driver: Driver, edit eeprom: Eeprom, visit: Visit) -> Outcome {
  require driver.status() is :no_tool and eeprom.under_way is none

  spec start = old eeprom.bytes
  spec before = (old driver).ledger()
  spec billed = Stay { memory: start, ledger: before, procedure: visit.procedure() }.slot()

  claim every slot: Slot {
    if is_unused(start, slot) != is_unused(eeprom.bytes, slot) {
      slot == billed and if is_unused(start, slot) { eeprom.bytes[arm_address(slot)] == before.arm }
    }
  }

  claim if visit.procedure() is none and not is_sealed(start) {
    every at, byte in start {
      eeprom.bytes[at] == byte
        or (billed is some(slot) and (at == arm_address(slot) or at == mark_address(slot)))
    }
  }

  run_visit(edit driver, edit eeprom, visit)
}

proof fn stay_is_one_use(stay: Stay, eeprom: Eeprom, ledger: Ledger, has_moved: Bool) {
  require stay.is_accounted(eeprom, ledger, has_moved)
  claim described(eeprom.bytes) == described(stay.memory)
  claim if described(stay.memory) is some(tool) {
    is_new = has_moved and not is_return(stay.ledger, stay.memory, stay.procedure)
    uses_left(eeprom.bytes, tool.rated_uses) + Int(ledger.owes(tool, eeprom.bytes)) + Int(is_new)
      == uses_left(stay.memory, tool.rated_uses) + Int(stay.ledger.owes(tool, stay.memory))
  }

  if described(stay.memory) is some(tool) and stay.slot() is some(slot) {
    one_slot_is_one_use(stay.memory, eeprom.bytes, slot, tool.rated_uses)
    tally_leaves_description(stay.memory, eeprom.bytes)
  }
}

proof fn tally_leaves_description(before: Memory, after: Memory) {
  require every at in 0..receipt_at { before[at] == after[at] }
  claim described(after) == described(before)

  prove after[..92] == before[..92]
}

// Runs a driver from the tick in which a tool is attached to the one in which it's removed.
fn run_visit(edit driver: Driver, edit eeprom: Eeprom, visit: Visit) -> Outcome {
  proved require driver.status() is :no_tool and eeprom.under_way is none

  spec stay = Stay {
    memory: old eeprom.bytes,
    ledger: (old driver).ledger(),
    procedure: visit.procedure(),
  }

  claim driver.status() is :no_tool and eeprom.under_way is none
  claim stay.is_accounted(eeprom, driver.ledger(), result.has_moved)
  claim if not result.has_charged {
    not result.has_moved and stay.is_untouched(eeprom, driver.ledger())
  }

  var has_charged = false, has_moved = false
  for at, tick in visit.ticks {
    invariant (at == 0) == (driver.status() is :no_tool)
    invariant driver.agrees_with(eeprom, stay, has_moved)
    invariant has_charged
      or (not has_moved
        and driver.status() is not :charging
        and stay.is_untouched(eeprom, driver.ledger()))

    sensors = Sensors {
      is_tool_present: true,
      is_wrist_held: tick.is_wrist_held,
      procedure: tick.procedure,
      disks: tick.disks,
      reply: eeprom.reply(tick.event),
    }

    output = driver.tick(sensors, tick.request)

    // One transfer is under way at a time, and a tool that's unreadable or used up isn't powered.
    holds(proof_only(eeprom.can_start(tick.event, output.transfer)))
    holds(proof_only(not output.is_powered or stay.slot() is not none))

    eeprom = eeprom.after(tick.event, output.transfer)
    if driver.status() is :charging { has_charged = true }
    if output.motion is not :refused { has_moved = true }

    // A report is of the tool that the memory describes, and gives its number and its true count.
    proof if driver.report() is some(report) and stay.slot() is some(slot) {
      one_slot_is_one_use(stay.memory, eeprom.bytes, slot, report.tool.rated_uses)
    }

    holds(
      proof_only(
        if driver.report() is some(report) {
          described(stay.memory) == report.tool
            and report.procedure == stay.procedure
            and report.is_resumed == is_return(stay.ledger, stay.memory, stay.procedure)
            and report.uses_left == uses_left(eeprom.bytes, report.tool.rated_uses)
        }
      )
    )
  }

  prove stay.is_accounted(eeprom, driver.ledger(), has_moved)
  eeprom = eeprom.after(Event { reply: :failed, written: visit.torn }, none)
  _ = driver.tick(Sensors { ..visit.last.sensors, is_tool_present: false }, visit.last.request)
  Outcome { has_charged, has_moved }
}
