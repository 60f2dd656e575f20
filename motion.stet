// Turns wrist angles into disk offsets, which are measured from where each disk holds the wrist
// straight. This runs at every tick of a session, and only divides when something has to be scaled.

import ./course { furthest, is_largest_fit, step_of, weight }
import ./tool { Span, Step, Stretch, Tool, coupling_one }
import ./units { DiskIndex, Pose, degree, disk_count }

const weight_one = 1 << 16

type Weight = Int where -(1 << 23) <= it <= 1 << 23
type Offset = Int where -(1 << 41) <= it <= 1 << 41
type Offsets = [Offset; disk_count]

// A place is an offset in finer parts. Each tick's step is rounded, and in whole millidegrees those
// roundings would add up to degrees on a slow tool's way.
const parts = 1 << 16

type Place = Int where -300 * degree * parts <= it <= 300 * degree * parts
pub type Places = [Place; disk_count]

// From one place to another.
type Way = Int where -600 * degree * parts <= it <= 600 * degree * parts
type Ways = [Way; disk_count]

// One row of the coupling matrix, with its cable's stretch allowed for.
data Row { pitch: Weight, yaw: Weight, grip: Weight }
data Limit { back: Span, forward: Span }
type Limits = [Limit; disk_count]

// How much of a request fits within the cables' limits.
pub data Fraction { numerator: Span, denominator: Offset }
  where numerator <= denominator and denominator > 0

pub fn Fraction.is_whole(self) -> Bool { @numerator == @denominator }

pub type Mover {
  rows: [Row; disk_count],
  limits: Limits,
  max_step: Step,
  pub readonly places: Places = [0; disk_count],
}
  claim every i, limit in @limits { -limit.back * parts <= @places[i] <= limit.forward * parts }

pub fn Mover.offsets(self) -> Offsets {
  [a, b, c, d] = @places
  [a.floor_div(parts), b.floor_div(parts), c.floor_div(parts), d.floor_div(parts)]
}

spec fn is_within(offsets: Offsets, limits: Limits) -> Bool {
  every i in 0..disk_count { -limits[i].back <= offsets[i] <= limits[i].forward }
}

// Whether this mover has the tool's limits.
pub spec fn Mover.is_for(self, tool: Tool) -> Bool {
  @max_step == tool.max_step and every i in 0..disk_count {
    @limits[i].back == tool.cables[i].max_pay_out and @limits[i].forward == tool.cables[i].max_pull
  }
}

// Whether one row is that of the tool's matrix, for a cable with this stretch.
pub spec fn Mover.has_row(self, disk: DiskIndex, stretch: Stretch, tool: Tool) -> Bool {
  cable = tool.cables[disk]
  @rows[disk].pitch == weight(cable.pitch, stretch, tool)
    and @rows[disk].yaw == weight(cable.yaw, stretch, tool)
    and @rows[disk].grip == weight(cable.grip, stretch, tool)
}

// Takes the stretch that was measured on each cable.
pub fn Mover.new(tool: Tool, stretches: [Stretch; disk_count]) -> Mover {
  claim result.is_for(tool) and result.places == [0, 0, 0, 0]
  claim every i, stretch in stretches { result.has_row(i, stretch, tool) }

  var rows = [Row { pitch: 0, yaw: 0, grip: 0 }; disk_count]
  var limits = [Limit { back: 0, forward: 0 }; disk_count]
  for i, cable in tool.cables {
    gain = stretch_gain(tool, stretches[i])
    rows[i] = Row {
      pitch: cable.pitch * gain / coupling_one,
      yaw: cable.yaw * gain / coupling_one,
      grip: cable.grip * gain / coupling_one,
    }

    limits[i] = Limit { back: cable.max_pay_out, forward: cable.max_pull }
  }

  Mover { rows, limits, max_step: tool.max_step }
}

type Gain = Int where weight_one <= it <= 16 * weight_one

// Bending the wrist loads a cable, and its stretch swallows part of the disk's turn. This returns
// how much further the disk has to go.
fn stretch_gain(tool: Tool, stretch: Stretch) -> Gain {
  measured_over = tool.torques.proof - tool.torques.pretension
  weight_one + weight_one * tool.flex * stretch / (measured_over * 1000 * degree)
}

// Takes one tick's step toward as much of the request as fits, and returns how much that is.
pub fn Mover.follow(edit self, request: Pose) -> Fraction {
  claim result.is_whole() == is_within(@couple(request), @limits)
  claim every i in 0..disk_count {
    goal = result.scale(@couple(request)[i]) * parts
    min(old @places[i], goal) <= @places[i] <= max(old @places[i], goal)
  }

  claim every tool: Tool {
    if @is_for(tool) {
      is_largest_fit(result.numerator, result.denominator, @couple(request), tool)
    }
  }

  claim every i in 0..disk_count {
    left = (old self).left_to_go(request, result)
    @places[i] - old @places[i] == step_of(left[i], furthest(left), @max_step * parts)
  }

  claim every i in 0..disk_count { (@places[i] - old @places[i]).abs() <= @max_step * parts }
  claim identical(self, Mover { ..old self, places: @places })

  (goal, fraction) = scale_back(@couple(request), @limits)

  var remaining: Ways = [0; disk_count]
  for i in 0..disk_count { remaining[i] = goal[i] * parts - @places[i] }
  step = first_step(remaining, @max_step)
  for i in 0..disk_count { @places[i] += step[i] }
  fraction
}

// The step is scaled as a whole too, or the cables would fight each other on the way.
fn first_step(remaining: Ways, max_step: Step) -> Ways {
  claim every i, step in result {
    step == step_of(remaining[i], furthest(remaining), max_step * parts)
  }

  claim every i, step in result {
    step.abs() <= max_step * parts and min(remaining[i], 0) <= step <= max(remaining[i], 0)
  }

  [a, b, c, d] = remaining
  longest = max(max(a.abs(), b.abs()), max(c.abs(), d.abs()))
  stride = max_step * parts
  if longest <= stride { return remaining }
  var step = remaining
  for i, length in remaining { step[i] = length * stride / longest }
  step
}

spec fn Mover.left_to_go(self, request: Pose, part: Fraction) -> [Int] {
  asked = @couple(request)
  [
    part.scale(asked[0]) * parts - @places[0],
    part.scale(asked[1]) * parts - @places[1],
    part.scale(asked[2]) * parts - @places[2],
    part.scale(asked[3]) * parts - @places[3],
  ]
}

fn Mover.couple(self, pose: Pose) -> Offsets {
  var offsets: Offsets = [0; disk_count]
  for i, row in @rows {
    offsets[i] = (row.pitch * pose.pitch + row.yaw * pose.yaw + row.grip * pose.grip) / weight_one
  }

  offsets
}

// Scales all four offsets by the largest fraction, up to 1, that brings each within its limit.
fn scale_back(offsets: Offsets, limits: Limits) -> (Offsets, Fraction) {
  spec scaled = result.0
  spec fraction = result.1

  claim is_within(scaled, limits)
  claim every i in 0..disk_count {
    scaled[i] == offsets[i] * fraction.numerator / fraction.denominator
  }

  claim every i in 0..disk_count { min(offsets[i], 0) <= scaled[i] <= max(offsets[i], 0) }

  // It scales only when it has to, and only until the tightest cable is at its limit.
  claim fraction.is_whole() == is_within(offsets, limits)
  claim fraction.is_whole() or any i in 0..disk_count {
    (offsets[i] > 0 and scaled[i] == limits[i].forward)
      or (offsets[i] < 0 and scaled[i] == -limits[i].back)
  }

  claim is_tightest(fraction, offsets, limits)

  tightest = tightest_fraction(offsets, limits)
  if tightest.is_whole() { return (offsets, tightest) }
  var smaller = offsets
  for i, offset in offsets { smaller[i] = tightest.scale(offset) }

  // The fraction fits every cable, and rounding doesn't spoil that for any of the four.
  prove is_within(smaller, limits) by {
    scaling_fits(offsets[0], limits[0].room_for(offsets[0]), tightest)
    scaling_fits(offsets[1], limits[1].room_for(offsets[1]), tightest)
    scaling_fits(offsets[2], limits[2].room_for(offsets[2]), tightest)
    scaling_fits(offsets[3], limits[3].room_for(offsets[3]), tightest)
  }

  (smaller, tightest)
}

spec fn fits(offset: Int, room: Int, fraction: Fraction) -> Bool {
  offset.abs() * fraction.numerator <= room * fraction.denominator
}

spec fn is_tightest(fraction: Fraction, offsets: Offsets, limits: Limits) -> Bool {
  (every i in 0..disk_count { fits(offsets[i], limits[i].room_for(offsets[i]), fraction) })
    and (fraction == Fraction { numerator: 1, denominator: 1 }
      or not fraction.is_whole() and any i in 0..disk_count {
        fraction.numerator == limits[i].room_for(offsets[i])
          and fraction.denominator == offsets[i].abs()
      })
}

proof fn scaling_fits(offset: Offset, room: Span, fraction: Fraction) {
  require fits(offset, room, fraction)
  claim fraction.scale(offset).abs() <= room
}

fn tightest_fraction(offsets: Offsets, limits: Limits) -> Fraction {
  claim is_tightest(result, offsets, limits)

  var tightest = Fraction { numerator: 1, denominator: 1 }
  for i, offset in offsets {
    // A smaller fraction still fits the cables that the last one did.
    invariant every done in 0..i {
      fits(offsets[done], limits[done].room_for(offsets[done]), tightest)
    }

    room = limits[i].room_for(offset)
    if room * tightest.denominator < tightest.numerator * offset.abs() {
      tightest = Fraction { numerator: room, denominator: offset.abs() }
    }
  }

  tightest
}

fn Limit.room_for(self, offset: Offset) -> Span {
  if offset < 0 { @back } else { @forward }
}

// This rounds toward 0, which is within every limit.
fn Fraction.scale(self, offset: Offset) -> Offset {
  claim min(offset, 0) <= result <= max(offset, 0)
  claim if offset.abs() == @denominator { result.abs() == @numerator }

  offset * @numerator / @denominator
}
