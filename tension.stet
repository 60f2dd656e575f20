// Takes up one engaged cable's slack, and measures its stretch.
//
// The disk slackens the cable and gauges its friction. It then pulls it past the pretension up to
// the proof torque, and releases it to the pretension again. Friction adds to the torque on the way
// up and takes from it on the way down. So it cancels out of the stretch, whose two ends are both
// met on the way up, and out of the home position, which is midway between the two meetings with
// the pretension.

import ./back_stop { BackStop }
import ./diagnosis { DiskFault }
import ./evidence { Frame, Pull, Round, frame_of, rises_to, stays_over, stays_under }
import ./gauge { Gauge, pass_length, top_speed }
import ./motors { Targets }
import ./symptoms { is_under_a_quarter }
import ./tool { Span, Stretch, Tool, Torques }
import ./units { Nudge, Position, Sample, Target, degree, disk_count }

const speed = 20

// On its way back through the slack, the target keeps this many ticks' travel short of the load. A
// motor and its readings may trail it by a few ticks, and have to have slowed down by then too.
const braking_ticks = 8

// A probe leaves the disk a little short of the proof torque.
const overrun = degree

// A disk that has paid its cable out to the limit is at least this far from its back stop.
const clearance = degree / 2

// Home is where the disk holds its cable at the pretension.
pub data Calibration { home: Position, stretch: Stretch }

pub type Calibrations = [Calibration; disk_count]

pub fn homes(calibrations: Calibrations) -> Targets {
  [calibrations[0].home, calibrations[1].home, calibrations[2].home, calibrations[3].home]
}

// Where the torque rose to the pretension, and then to the proof torque.
data Rise { taut: Position, peak: Position }

type Stage =
  | gauging
  // The gauge's passes usually leave the cable slack, and then this takes one tick. But they're
  // placed by an estimate, and kept off the back stop, so they can end with it loaded. The pull has
  // to start from a reading of half of the pretension at most, or it could miss where that's met.
  | confirming_slack
  | taking_up
  | stretching(Position)
  | releasing(Rise)
  | homing(Calibration)
  | tensioned(Calibration)

pub type Tensioner { start: Target, max_pay_out: Span, gauge: Gauge, stage: Stage = :gauging }

// The disk has to start with its cable at about the proof torque, as a probe leaves it.
pub fn Tensioner.new(start: Target, back_stop: BackStop, max_pay_out: Span) -> Tensioner {
  Tensioner { start, max_pay_out, gauge: Gauge(start, back_stop) }
}

pub fn Tensioner.calibration(self) -> Calibration? {
  if @stage is :tensioned(calibration) { calibration } else { none }
}

// Whether the trace bears out all that this tensioner believes, at the ticks that `pull` has so
// far.
pub spec fn Tensioner.is_backed_by(
  self,
  trace: [Frame],
  round: Round,
  pull: Pull,
  tool: Tool,
) -> Bool {
  pretension = tool.torques.pretension
  proof = tool.torques.proof
  was_slack = pull.starts_slack(trace, round, tool)
  was_taut = was_slack and rises_to(trace, pull.slack, pull.taut, pretension)
  match @stage {
    :gauging | :confirming_slack => 0 <= round.off_taut < trace.size
    :taking_up => was_slack and stays_under(trace, pull.slack, trace.size, pretension)
    :stretching(taut) => was_taut
      and trace[pull.taut].position == taut
      and stays_under(trace, pull.taut, trace.size, proof)
    :releasing(rise) => was_taut
      and trace[pull.taut].position == rise.taut
      and rises_to(trace, pull.taut, pull.peak, proof)
      and trace[pull.peak].position == rise.peak
      and stays_over(trace, pull.peak, trace.size, pretension)
    :homing(calibration) | :tensioned(calibration) => pull.is_in(trace, round, calibration, tool)
  }
}

// Notes `now` as the latest tick of this tensioner's stage. A stage's last is the one that counts.
pub spec fn Tensioner.note(self, pull: Pull, now: Int) -> Pull {
  match @stage {
    :confirming_slack => Pull { ..pull, slack: now }
    :taking_up => Pull { ..pull, taut: now }
    :stretching(_) => Pull { ..pull, peak: now }
    :releasing(_) => Pull { ..pull, released: now }
    :gauging | :homing(_) | :tensioned(_) => pull
  }
}

// Takes one tick's sample and the motor's present target, and returns how far to move that.
pub fn Tensioner.step(edit self, sample: Sample, target: Target, tool: Tool) -> Nudge
    fails DiskFault {
  claim every trace: [Frame], round: Round, pull: Pull {
    if succeeds and (old self).is_backed_by(trace, round, pull, tool) {
      noted = (old self).note(pull, trace.size)
      @is_backed_by(trace + [frame_of(sample, result)], round, noted, tool)
    }
  }

  // A cable that has gone slack isn't blamed for how it measures.
  claim if fails fault and is_under_a_quarter(sample, tool) {
    fault is :tension_lost | :stays_loaded
  }

  // A cable is only blamed for how far its motor has really turned. If that's stuck, the target
  // goes on until that's seen as a stall.
  if sample.position < @start - tool.max_travel { fail :stays_loaded }
  if sample.position > @start + tool.max_stretch + overrun { fail :tension_lost }

  torques = tool.torques
  match @stage {
    :gauging => {
      nudge = @gauge.step(sample, target, tool)
      if @gauge.is_done() { @stage = :confirming_slack }
      nudge
    }
    :confirming_slack => {
      if sample.torque <= torques.pretension / 2 { @stage = :taking_up }
      -speed
    }
    :taking_up => {
      if sample.torque >= torques.pretension { @stage = :stretching(sample.position) }

      // The disk hurries through the slack, and has slowed down before the cable is half loaded.
      ((@gauge.half_loaded - target) / braking_ticks).clamp(speed, top_speed)
    }
    :stretching(taut) => {
      if sample.torque >= torques.proof {
        @stage = :releasing(Rise { taut, peak: sample.position })
      }

      speed
    }
    :releasing(rise) => {
      // A sound cable is released a little at a time, so it never falls this far.
      if is_slack(sample, torques) { fail :tension_lost }
      if sample.torque <= torques.pretension {
        @stage = :homing(@judge(rise, sample.position, tool))
      }

      -speed
    }
    :homing(calibration) => {
      if target == calibration.home { @stage = :tensioned(calibration) }
      (calibration.home - target).clamp(-speed, speed)
    }
    :tensioned(_) => 0
  }
}

// Gives the verdict on a cable that has been measured, and names the first fault in this order.
// `released` is where the torque fell to the pretension again. The gauge is only believed now that
// the peg is known to have stayed in.
fn Tensioner.judge(self, rise: Rise, released: Position, tool: Tool) -> Calibration
    fails DiskFault {
  torques = tool.torques
  stretch = rise.peak - rise.taut
  home = (rise.taut + released) / 2

  // A disk with no room even from its peak may have been gauged with its cable still taut.
  if not @has_room(rise.peak, torques) { fail :jammed }

  // Heavy friction spoils the measurements of stretch and home.
  if @gauge.drags_when_slack(torques) or @gauge.would_hide_a_snap(torques) { fail :cable_drags }
  if drags_under_load(released - rise.taut, stretch, torques) { fail :cable_drags }

  if stretch < tool.min_stretch { fail :too_stiff }
  if stretch > tool.max_stretch { fail :too_stretchy }
  if not @has_room(home, torques) { fail :jammed }
  Calibration { home, stretch }
}

// Whether the disk can pay its cable out from a position, and stay clear of its back stop. There
// has to have been room for the gauge's passes too.
fn Tensioner.has_room(self, from: Position, torques: Torques) -> Bool {
  from - max(@max_pay_out, pass_length) >= @gauge.clear_of_stop(torques) + clearance
}

// Whether friction under load is over a fifth of the pretension. The gap between the two meetings
// with the pretension is what the cable stretches under twice the friction. On a stiff cable that's
// only a few steps, and comes out too small, which is why the gauge measures friction too.
fn drags_under_load(gap: Target, stretch: Target, torques: Torques) -> Bool {
  5 * gap * (torques.proof - torques.pretension) > 2 * torques.pretension * stretch
}

// Whether a cable in use has too little load. A sound one keeps half of its pretension at its limit
// (see Tool.contradiction), and friction can hide a fifth. On a broken one, it and the sensor's
// offset show no more than that.
pub fn is_slack(sample: Sample, torques: Torques) -> Bool {
  4 * Int(sample.torque) < torques.pretension
}
