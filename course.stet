// Where a request should send the disks, and by what path. Only proofs use this. It shares no
// constant or helper with motion.stet, so that one slip can't change both.

import ./motion { Fraction, Places }
import ./motors { Targets }
import ./tension { Calibrations }
import ./tool { Stretch, Tool }
import ./units { DiskIndex, Pose, disk_count }

// One entry of the coupling matrix with its cable's stretch allowed for, in 65,536ths.
pub spec fn weight(coupling: i16, stretch: Stretch, tool: Tool) -> Int {
  measured_over = tool.torques.proof - tool.torques.pretension
  coupling * (65_536 + 65_536 * tool.flex * stretch / (measured_over * 1_000_000)) / 4096
}

// How far from home a request asks one disk to go.
spec fn asked_offset(request: Pose, disk: DiskIndex, stretch: Stretch, tool: Tool) -> Int {
  cable = tool.cables[disk]
  pitch = weight(cable.pitch, stretch, tool) * request.pitch
  yaw = weight(cable.yaw, stretch, tool) * request.yaw
  grip = weight(cable.grip, stretch, tool) * request.grip
  (pitch + yaw + grip) / 65_536
}

pub spec fn asked_offsets(request: Pose, cables: Calibrations, tool: Tool) -> [Int] {
  [
    asked_offset(request, 0, cables[0].stretch, tool),
    asked_offset(request, 1, cables[1].stretch, tool),
    asked_offset(request, 2, cables[2].stretch, tool),
    asked_offset(request, 3, cables[3].stretch, tool),
  ]
}

// Whether a fraction is the largest that brings all four offsets within the tool's limits, or 1/1
// if they're within them already.
pub spec fn is_largest_fit(numerator: Int, denominator: Int, offsets: [Int], tool: Tool) -> Bool {
  offsets.size == disk_count
    and 0 <= numerator <= denominator
    and (every i, cable in tool.cables {
      -cable.max_pay_out * denominator <= offsets[i] * numerator <= cable.max_pull * denominator
    })
    and (if numerator == denominator { denominator == 1 })
    and (numerator == denominator or any i, cable in tool.cables {
      (offsets[i] > 0 and offsets[i] * numerator == cable.max_pull * denominator)
        or (offsets[i] < 0 and offsets[i] * numerator == -cable.max_pay_out * denominator)
    })
}

// Where the driver has the disks. A place is measured from home, in 65,536ths of a millidegree.
pub spec data Stand { targets: Targets, places: Places }

// Whether each target is its place, rounded down.
pub spec fn Stand.is_rounded(self, cables: Calibrations) -> Bool {
  every i in 0..disk_count { @targets[i] == cables[i].home + @places[i].floor_div(65_536) }
}

// How far each place is from its goal, which is a fraction of the asked offset.
pub spec fn remaining(places: Places, asked: [Int], part: Fraction) -> [Int] {
  require asked.size == disk_count

  [
    asked[0] * part.numerator / part.denominator * 65_536 - places[0],
    asked[1] * part.numerator / part.denominator * 65_536 - places[1],
    asked[2] * part.numerator / part.denominator * 65_536 - places[2],
    asked[3] * part.numerator / part.denominator * 65_536 - places[3],
  ]
}

// How far the disk that has the furthest to go is from its goal.
pub spec fn furthest(remaining: [Int]) -> Int {
  require remaining.size == disk_count

  max(max(remaining[0].abs(), remaining[1].abs()), max(remaining[2].abs(), remaining[3].abs()))
}

// One tick of a straight line: the furthest disk goes at the top speed, and the rest in proportion.
pub spec fn step_of(remaining: Int, furthest: Int, max_step: Int) -> Int {
  if furthest <= max(max_step, 0) { remaining } else { remaining * max_step / furthest }
}

// One tick of a session. The fraction is as much of the request as fits, and the targets have taken
// one step along the straight line to it.
pub spec fn follows(
  request: Pose,
  part: Fraction,
  from: Stand,
  to: Stand,
  cables: Calibrations,
  tool: Tool,
) -> Bool {
  opaque

  asked = asked_offsets(request, cables, tool)
  left = remaining(from.places, asked, part)
  is_largest_fit(part.numerator, part.denominator, asked, tool)
    and from.is_rounded(cables)
    and to.is_rounded(cables)
    and every i in 0..disk_count {
      to.places[i] - from.places[i] == step_of(left[i], furthest(left), tool.max_step * 65_536)
    }
}
