// The count stays right over a tool's whole life, on any number of arms.

part of proved

// A happening begins with its arm's place in the list of drivers.
pub type Happening = visit(u8, Visit) | other_tool(u8, Memory, Visit) | restart(u8)

// No new session is ever free. Every use that's gone was a session, or is owed by an arm, except
// that one may be lost to a lapse: a driver's restart, another tool's visit to a full ledger, or
// another arm's resumption of it that's cut short.
pub fn every_use_is_accounted_for(memory: Memory, arms: Arm, happenings: [Happening]) {
  tool = described(memory) else return
  var drivers = List.filled_by(arms, at => Driver(u8(at + 1))), eeprom = Eeprom { bytes: memory }
  spec var sessions = 0  // Only the first on each use is counted.
  spec var lapses = 0
  for happening in happenings {
    invariant drivers.size == arms and are_idle(drivers)
    invariant described(eeprom.bytes) == tool and eeprom.under_way is none
    invariant 0 <= lost(memory, eeprom.bytes, tool, sessions, drivers) <= lapses

    spec earlier = drivers
    spec bytes = eeprom.bytes
    (:visit(at, _) | :other_tool(at, _, _) | :restart(at)) = happening
    if at >= arms { continue }
    spec var changed = Int(at)
    match happening {
      :visit(_, visit) => {
        spec is_back = is_return(drivers[at].ledger(), bytes, visit.procedure())
        spec debtor = receipt_debtor(drivers, tool, bytes)
        has_moved = visit_spends_one_use(edit drivers[at], edit eeprom, visit).has_moved
        spec sessions += Int(has_moved and (not is_back or debtor is not none))
        spec lapses += Int(not has_moved and is_back and debtor is not none)
        spec changed = if is_back { debtor else changed } else { changed }
      }
      :other_tool(_, other_memory, visit) => {
        serial = described(other_memory)?.serial
        if serial == tool.serial { continue }  // No two tools have the same one.
        spec lapses += Int(serial is some(other) and drivers[at].ledger().is_full_without(other))
        var other = Eeprom { bytes: other_memory }
        _ = visit_spends_one_use(edit drivers[at], edit other, visit)
      }
      :restart(_) => {
        drivers[at] = Driver(at + 1)
        spec lapses += 1
      }
    }

    proof one_arm_is_one_use(earlier, bytes, drivers, eeprom.bytes, tool, changed, arms)
  }

  holds(proof_only(sessions <= spent(memory, eeprom.bytes, tool)))
  holds(proof_only(0 <= lost(memory, eeprom.bytes, tool, sessions, drivers) <= lapses))
}

spec fn spent(before: Memory, after: Memory, tool: Tool) -> Int {
  uses_left(before, tool.rated_uses) - uses_left(after, tool.rated_uses)
}

// The uses that are gone with no session, and that no arm owes.
spec fn lost(before: Memory, after: Memory, tool: Tool, sessions: Int, drivers: [Driver]) -> Int {
  spent(before, after, tool) - sessions - owed(drivers, tool, after, drivers.size)
}

// No driver has a tool, and each has its own number.
spec fn are_idle(drivers: [Driver]) -> Bool {
  every at, driver in drivers {
    driver.status() is :no_tool and driver.ledger().arm == at + 1
  }
}

// The place of the driver that owes the use on the tool's receipt. Only the one that signed it can.
spec fn receipt_debtor(drivers: [Driver], tool: Tool, memory: Memory) -> Int? {
  at = Int(memory[arm_address((try receipt_in(memory)).slot)]) - 1
  if 0 <= at < drivers.size and owes_receipt(drivers[at].ledger(), tool, memory) {
    at
  } else {
    none
  }
}

// How many of the first drivers owe the tool a use.
spec fn owed(drivers: [Driver], tool: Tool, memory: Memory, end: Int) -> Int {
  claim result >= 0

  if not (0 < end <= drivers.size) { return 0 }
  owed(drivers, tool, memory, end - 1) + Int(drivers[end - 1].ledger().owes(tool, memory))
}

// If only one arm's debt has changed, the total changes by just that.
proof fn one_arm_is_one_use(
  before: [Driver],
  old_memory: Memory,
  after: [Driver],
  memory: Memory,
  tool: Tool,
  changed: Int,
  end: Int,
) {
  require before.size == after.size and 0 <= changed < after.size and 0 <= end <= after.size
  require every at, driver in after {
    at == changed
      or driver.ledger().owes(tool, memory) == before[at].ledger().owes(tool, old_memory)
  }

  spec was_owed = Int(before[changed].ledger().owes(tool, old_memory))
  spec is_owed = Int(after[changed].ledger().owes(tool, memory))

  claim owed(after, tool, memory, end) - owed(before, tool, old_memory, end)
    == if changed < end { is_owed - was_owed } else { 0 }

  if end > 0 {
    one_arm_is_one_use(before, old_memory, after, memory, tool, changed, end - 1)
  }
}
