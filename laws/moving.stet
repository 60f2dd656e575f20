// The targets that a tick returns go where its request asks, scaled back as a whole.

part of proved

// Driver.tick claims that each accepted request is followed from the last tick's targets. Those
// start at home, and what was measured doesn't change on the way.
pub fn session_starts_from_home(edit driver: Driver, tick: Tick) {
  claim if driver.report() is some(report) {
    if (old driver).report() is some(earlier) {
      earlier == report
    } else {
      (old driver).session() is some(last)
        and last.stand().places == [0, 0, 0, 0]
        and every i, cable in report.cables { last.targets[i] == cable.home }
    }
  }

  _ = driver.tick(tick.sensors, tick.request)
}

// No disk is ever too fast, and each tick brings the wrist a whole step nearer, so it does arrive.
pub proof fn following_arrives(
  request: Pose,
  part: Fraction,
  from: Stand,
  to: Stand,
  cables: Calibrations,
  tool: Tool,
) {
  require follows(request, part, from, to, cables, tool)

  spec asked = asked_offsets(request, cables, tool)
  spec before = remaining(from.places, asked, part)
  spec stride = tool.max_step * 65_536

  claim every i in 0..disk_count { (to.targets[i] - from.targets[i]).abs() <= tool.max_step }
  claim furthest(remaining(to.places, asked, part)) == max(furthest(before) - stride, 0)

  step_keeps_up(before[0], furthest(before), stride)
  step_keeps_up(before[1], furthest(before), stride)
  step_keeps_up(before[2], furthest(before), stride)
  step_keeps_up(before[3], furthest(before), stride)
}

// Rounding never leaves a disk behind the one that had the furthest to go.
proof fn step_keeps_up(left: Int, most: Int, max_step: Int) {
  require left.abs() <= most and max_step > 0

  spec step = step_of(left, most, max_step)

  claim step.abs() <= max_step and (left - step).abs() <= max(most - max_step, 0)
  claim if left.abs() == most { (left - step).abs() == max(most - max_step, 0) }
}
