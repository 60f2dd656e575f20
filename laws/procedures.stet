// One use pays for one whole procedure, on any mix of arms, restarts and removals.

part of proved

// An onlooker counts a procedure for each session that has no number, or another than the last
// session's. The tool has always spent at least that many uses. And a visit under the last
// session's number spends none, unless a charge under another has begun since.
pub fn one_use_is_one_procedure(memory: Memory, arms: Arm, happenings: [Happening]) {
  tool = described(memory) else return
  var drivers = List.filled_by(arms, at => Driver(u8(at + 1))), eeprom = Eeprom { bytes: memory }

  // A tool that's already in use has paid for the procedure on its receipt.
  spec var last = receipt_in(memory)?.procedure
  spec var may_return = last is not none
  spec var procedures = 0
  for happening in happenings {
    invariant drivers.size == arms and are_idle(drivers)
    invariant described(eeprom.bytes) == tool and eeprom.under_way is none
    invariant Int(is_prepaid(drivers, tool, eeprom.bytes, last))
      <= lost(memory, eeprom.bytes, tool, procedures, drivers)
    invariant if may_return {
      receipt_in(eeprom.bytes) is some(receipt)
        and receipt.procedure == last
        and receipt_debtor(drivers, tool, eeprom.bytes) is none
    }

    spec earlier = drivers
    spec bytes = eeprom.bytes
    (:visit(at, _) | :other_tool(at, _, _) | :restart(at)) = happening
    if at >= arms { continue }
    spec var changed = Int(at)
    match happening {
      :visit(_, visit) => {
        spec is_back = is_return(drivers[at].ledger(), bytes, visit.procedure())
        spec changed = if is_back {
          receipt_debtor(drivers, tool, bytes) else changed
        } else {
          changed
        }

        outcome = visit_spends_one_use(edit drivers[at], edit eeprom, visit)

        spec is_same = last is not none and visit.procedure() == last
        proof if is_back { one_slot_is_one_use(bytes, eeprom.bytes, 0, tool.rated_uses) }
        holds(
          proof_only(
            if is_same and may_return { is_back and spent(bytes, eeprom.bytes, tool) == 0 }
          )
        )

        spec procedures += Int(outcome.has_moved and not is_same)
        spec last = if outcome.has_moved { visit.procedure() } else { last }
        spec may_return = if outcome.has_moved {
          last is not none
        } else {
          may_return and (is_same or not outcome.has_charged)
        }
      }
      :other_tool(_, other_memory, visit) => {
        if described(other_memory)?.serial == tool.serial { continue }
        var other = Eeprom { bytes: other_memory }
        _ = visit_spends_one_use(edit drivers[at], edit other, visit)
      }
      :restart(_) => drivers[at] = Driver(at + 1)
    }

    proof one_arm_is_one_use(earlier, bytes, drivers, eeprom.bytes, tool, changed, arms)
  }

  holds(proof_only(procedures <= spent(memory, eeprom.bytes, tool)))
}

// Whether the receipt is for a procedure that has had no session yet, with a use that no arm owes.
spec fn is_prepaid(drivers: [Driver], tool: Tool, memory: Memory, last: Procedure?) -> Bool {
  receipt_in(memory) is some(receipt)
    and receipt.procedure != last
    and receipt_debtor(drivers, tool, memory) is none
}
