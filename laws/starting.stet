// No request counts until every disk has proved engagement and every cable is tensioned, and
// friction can't prove engagement.

part of proved

// Whatever a new driver is given, it accepts no request until each disk of the tool that's now
// attached has held three times in a row, and has then had its cable tensioned and measured.
pub fn moves_only_when_engaged_and_tensioned(arm: Arm, ticks: [Tick], disk: DiskIndex) {
  var driver = Driver(arm), last_target = 0
  spec var trace: [Frame] = []
  spec var seen = Milestones { round: Round {}, pull: Pull {} }
  for tick in ticks {
    invariant if driver.powered() is some(powered) {
      powered.targets[disk] == last_target and driver.is_backed_by(disk, trace, seen)
    }

    // The driver only says where to look in the trace. What's there is the onlooker's own record.
    spec seen = driver.note(disk, seen, trace.size)
    spec may_count = tick.sensors.is_wrist_held or driver.status() is :charging | :ready
    output = driver.tick(tick.sensors, tick.request)

    // Only what's seen since the motors were last limp counts, so no other tool's evidence does.
    // Nor does anything from before a tick of start-up in which the wrist wasn't held.
    spec frame = frame_of(tick.sensors.disks[disk], output.targets[disk] - last_target)
    spec trace = if output.is_powered and may_count { trace + [frame] } else { [] }
    last_target = output.targets[disk]

    holds(
      proof_only(
        if output.motion is not :refused {
          driver.report() is some(report)
            and seen.round.is_in(trace, report.tool)
            and seen.pull.is_in(trace, seen.round, report.cables[disk], report.tool)
        }
      )
    )
  }
}

// Friction acts on the side that its shear is on. That follows the motor's travel, and is at its
// most after `presliding`. The friction may be of any size at each tick, and so may any noise
// that's under a quarter of the proof torque.
spec fn is_friction(trace: [Frame], shears: [Int], presliding: Int, tool: Tool) -> Bool {
  shears.size == trace.size
    and (every at, frame in trace {
      -presliding <= shears[at] <= presliding
        and (4 * frame.torque < tool.torques.proof or shears[at] > 0)
        and (4 * frame.torque > -tool.torques.proof or shears[at] < 0)
    })
    and every at in 1..trace.size {
      travel = trace[at].position - trace[at - 1].position
      shears[at] == max(-presliding, min(shears[at - 1] + travel, presliding))
    }
}

// However the motor moves, friction that builds up within half a degree holds in neither direction.
pub proof fn friction_never_holds(
  trace: [Frame],
  shears: [Int],
  presliding: Int,
  direction: Direction,
  peak: Int,
  end: Int,
  tool: Tool,
) {
  require presliding <= degree / 2 and is_friction(trace, shears, presliding, tool)
  claim not is_held(trace, direction.sign, peak, end, tool)

  // While the push lasts, the shear falls by at least as much as the motor retreats.
  claim if is_pushed(trace, direction.sign, peak, end, tool) {
    direction.sign * (shears[peak] - shears[end])
      >= direction.sign * (trace[peak].position - trace[end].position)
  }

  if 0 <= peak < end {
    friction_never_holds(trace, shears, presliding, direction, peak, end - 1, tool)
  }
}

// A bump that's under 60 degrees wide stops a forward sweep just short of its center, and a sweep
// back just past it.
spec fn is_at_bump(position: Int, direction: Direction, center: Int) -> Bool {
  0 < (direction.sign * (center - position)).floor_mod(360 * degree) < 30 * degree
}

// If all that a peg can hold against until it's caught is a bump, then it was caught before the
// last two holds. So those were at the tool's own stop and cable.
pub proof fn bump_never_engages(
  trace: [Frame],
  round: Round,
  caught: Int,
  center: Int,
  tool: Tool,
) {
  require round.is_in(trace, tool)
  require every direction: Direction, peak: Int, end: Int {
    if peak < caught and is_held(trace, direction.sign, peak, end, tool) {
      is_at_bump(trace[peak].position, direction, center)
    }
  }

  claim caught <= round.stop < round.taut
}
