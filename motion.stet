// Turns wrist angles into disk offsets, which are measured from where each disk holds the wrist
// straight. This runs at every tick of a session, and only divides when something has to be scaled.

import ./tool { Span, Step, Stretch, Tool, coupling_one }
import ./units { Pose, degree, disk_count }

const weight_one = 1 << 16

type Weight = Int where -(1 << 23) <= it <= 1 << 23
type Offset = Int where -(1 << 41) <= it <= 1 << 41
type Offsets = [Offset; disk_count]

// One row of the coupling matrix, with its cable's stretch allowed for.
data Row { pitch: Weight, yaw: Weight, grip: Weight }
data Limit { back: Span, forward: Span }
type Limits = [Limit; disk_count]

// How much of a request fits within the cables' limits.
pub data Fraction { numerator: Span, denominator: Offset }
  where numerator <= denominator and denominator > 0

pub fn Fraction.is_whole(self) -> Bool { @numerator == @denominator }

pub type Mover {
  rows: [Row; disk_count],
  limits: Limits,
  max_step: Step,
  pub readonly offsets: Offsets = [0; disk_count],
}

// Takes the stretch that was measured on each cable.
pub fn Mover.new(tool: Tool, stretches: [Stretch; disk_count]) -> Mover {
  var rows = [Row { pitch: 0, yaw: 0, grip: 0 }; disk_count]
  var limits = [Limit { back: 0, forward: 0 }; disk_count]
  for i, cable in tool.cables {
    gain = stretch_gain(tool, stretches[i])
    rows[i] = Row {
      pitch: cable.pitch * gain / coupling_one,
      yaw: cable.yaw * gain / coupling_one,
      grip: cable.grip * gain / coupling_one,
    }

    limits[i] = Limit { back: cable.max_pay_out, forward: cable.max_pull }
  }

  Mover { rows, limits, max_step: tool.max_step }
}

type Gain = Int where weight_one <= it <= 16 * weight_one

// Bending the wrist loads a cable, and its stretch swallows part of the disk's turn. This returns
// how much further the disk has to go.
fn stretch_gain(tool: Tool, stretch: Stretch) -> Gain {
  measured_over = tool.torques.proof - tool.torques.pretension
  weight_one + weight_one * tool.flex * stretch / (measured_over * 1000 * degree)
}

// Takes one tick's step toward as much of the request as fits, and returns how much that is.
pub fn Mover.follow(edit self, request: Pose) -> Fraction {
  wanted = @couple(request)
  fraction = fraction_within(wanted, @limits)
  goal = scaled(wanted, fraction)

  // The step is scaled as a whole too, or the cables would fight each other on the way.
  var remaining: Offsets = [0; disk_count]
  for i in 0..disk_count { remaining[i] = goal[i] - @offsets[i] }
  speed_limits = [Limit { back: @max_step, forward: @max_step }; disk_count]
  step = scaled(remaining, fraction_within(remaining, speed_limits))
  for i in 0..disk_count { @offsets[i] += step[i] }
  fraction
}

fn Mover.couple(self, pose: Pose) -> Offsets {
  var offsets: Offsets = [0; disk_count]
  for i, row in @rows {
    offsets[i] = (row.pitch * pose.pitch + row.yaw * pose.yaw + row.grip * pose.grip) / weight_one
  }

  offsets
}

// Returns the largest fraction, up to 1, that brings every offset within its limit.
fn fraction_within(offsets: Offsets, limits: Limits) -> Fraction {
  var tightest = Fraction { numerator: 1, denominator: 1 }
  for i, offset in offsets {
    room = if offset < 0 { limits[i].back } else { limits[i].forward }
    if room * tightest.denominator < tightest.numerator * offset.abs() {
      tightest = Fraction { numerator: room, denominator: offset.abs() }
    }
  }

  tightest
}

// Rounds toward 0, which is within every limit.
fn scaled(offsets: Offsets, fraction: Fraction) -> Offsets {
  if fraction.is_whole() { return offsets }
  var smaller = offsets
  for i, offset in offsets {
    smaller[i] = offset * fraction.numerator / fraction.denominator
  }

  smaller
}
