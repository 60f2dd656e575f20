// The targets that a tick returns go where its request asks, scaled back as a whole.

part of proved

// Driver.tick claims that each accepted request is followed from the last tick's targets. Those
// start at home, and what was measured doesn't change on the way.
pub fn session_starts_from_home(edit driver: Driver, tick: Tick) {
  claim if driver.report() is some(report) {
    if (old driver).report() is some(earlier) {
      earlier == report
    } else {
      (old driver).powered() is some(last)
        and last.places == [0, 0, 0, 0]
        and every i, cable in report.cables { last.targets[i] == cable.home }
    }
  }

  _ = driver.tick(tick.sensors, tick.request)
}

// No disk is ever too fast, and each tick brings the wrist a whole step nearer, so it does arrive.
pub proof fn following_arrives(
  request: Pose,
  part: Fraction,
  from: Stand,
  to: Stand,
  cables: Calibrations,
  tool: Tool,
) {
  require follows(request, part, from, to, cables, tool)

  spec asked = asked_offsets(request, cables, tool)
  spec before = remaining(from.places, asked, part)
  spec stride = tool.max_step * 65_536

  claim every i in 0..disk_count { (to.targets[i] - from.targets[i]).abs() <= tool.max_step }
  claim furthest(remaining(to.places, asked, part)) == max(furthest(before) - stride, 0)

  step_keeps_up(before[0], furthest(before), stride)
  step_keeps_up(before[1], furthest(before), stride)
  step_keeps_up(before[2], furthest(before), stride)
  step_keeps_up(before[3], furthest(before), stride)
}

// Rounding never leaves a disk behind the one that had the furthest to go.
proof fn step_keeps_up(left: Int, most: Int, max_step: Int) {
  require left.abs() <= most and max_step > 0

  spec step = step_of(left, most, max_step)

  claim step.abs() <= max_step and (left - step).abs() <= max(most - max_step, 0)
  claim if left.abs() == most { (left - step).abs() == max(most - max_step, 0) }
}

// On a straight line, a disk has the same share of its way left as the one with the furthest to go.
// This is how far it is from that, times the furthest one's whole way.
spec fn stray(left: Int, most: Int, way: Int, longest: Int) -> Int {
  (left * longest - way * most).abs()
}

// However slow the tool and however long the way, the roundings don't add up: no disk's place is
// ever more than a hundredth of a degree off the line to its goal.
pub proof fn following_is_straight(
  request: Pose,
  part: Fraction,
  stands: [Stand],
  cables: Calibrations,
  tool: Tool,
  disk: DiskIndex,
) {
  require stands.size > 0
  require every at in 1..stands.size {
    follows(request, part, stands[at - 1], stands[at], cables, tool)
  }

  spec asked = asked_offsets(request, cables, tool)
  spec ticks = stands.size - 1
  spec way = remaining(stands[0].places, asked, part)
  spec left = remaining(stands[ticks].places, asked, part)
  spec off = stray(left[disk], furthest(left), way[disk], furthest(way))

  claim off <= 10 * 65_536 * furthest(way)

  // Each tick strays by one part at most, and no way takes more than 600,000 ticks.
  claim off <= ticks * furthest(way)
  claim furthest(left) == 0 or furthest(left) + ticks * 65_536 <= furthest(way)

  if ticks > 0 {
    spec before = remaining(stands[ticks - 1].places, asked, part)
    following_is_straight(request, part, stands[..ticks], cables, tool, disk)
    following_arrives(request, part, stands[ticks - 1], stands[ticks], cables, tool)
    step_keeps_to_line(
      before[disk],
      furthest(before),
      way[disk],
      furthest(way),
      tool.max_step * 65_536,
    )
    goal_is_in_reach(asked[0], part, tool.cables[0])
    goal_is_in_reach(asked[1], part, tool.cables[1])
    goal_is_in_reach(asked[2], part, tool.cables[2])
    goal_is_in_reach(asked[3], part, tool.cables[3])
    prove furthest(way) <= 600 * degree * 65_536
  }
}

proof fn step_keeps_to_line(left: Int, most: Int, way: Int, longest: Int, stride: Int) {
  require left.abs() <= most and longest >= 0 and stride > 0
  claim stray(left - step_of(left, most, stride), max(most - stride, 0), way, longest)
    <= stray(left, most, way, longest) + longest

  // An exact step would shrink the stray in proportion, so only its remainder can add to it.
  if most > stride {
    spec step = left * stride / most
    spec remainder = left * stride - step * most
    spec before = left * longest - way * most
    spec after = (left - step) * longest - way * (most - stride)
    prove remainder.abs() <= most
    prove most * after == (most - stride) * before + remainder * longest
    prove ((most - stride) * before).abs() <= most * before.abs()
    prove (remainder * longest).abs() <= most * longest
    prove most * after.abs() <= most * (before.abs() + longest)
    prove after.abs() <= before.abs() + longest
  }
}

proof fn goal_is_in_reach(asked: Int, part: Fraction, cable: Cable) {
  require -cable.max_pay_out * part.denominator
    <= asked * part.numerator
    <= cable.max_pull * part.denominator
  claim (asked * part.numerator / part.denominator).abs() <= 300 * degree
}
