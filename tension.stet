// Takes up one engaged cable's slack, and measures its stretch.
//
// The disk slackens the cable, pulls it past the pretension up to the proof torque, and releases it
// to the pretension again. Friction adds to the torque on the way up and takes from it on the way
// down. So it cancels out of the stretch, whose two ends are both met on the way up, and out of the
// home position, which is midway between the two meetings with the pretension.

import ./diagnosis { DiskFault }
import ./tool { Stretch, Tool, Torques }
import ./units { Nudge, Position, Sample, Target, degree }

const speed = 20

// A probe leaves the disk a little short of the proof torque.
const overrun = degree

// Home is where the disk holds its cable at the pretension.
pub data Calibration { home: Position, stretch: Stretch }

// Where the torque rose to the pretension, and then to the proof torque.
data Rise { taut: Position, peak: Position }

type Stage =
  | slackening
  | taking_up
  | stretching(Position)
  | releasing(Rise)
  | homing(Calibration)
  | tensioned(Calibration)

pub type Tensioner { start: Target, stage: Stage = :slackening }

// The disk has to start with its cable at about the proof torque, as a probe leaves it.
pub fn Tensioner.new(start: Target) -> Tensioner { Tensioner { start } }

pub fn Tensioner.calibration(self) -> Calibration? {
  if @stage is :tensioned(calibration) { calibration } else { none }
}

// Takes one tick's sample and the motor's present target, and returns how far to move that.
pub fn Tensioner.step(edit self, sample: Sample, target: Target, tool: Tool) -> Nudge
    fails DiskFault {
  if target < @start - tool.max_travel { fail :stays_loaded }
  if target > @start + tool.max_stretch + overrun { fail :tension_lost }

  torques = tool.torques
  match @stage {
    :slackening => {
      if sample.torque <= torques.pretension / 2 { @stage = :taking_up }
      -speed
    }
    :taking_up => {
      if sample.torque >= torques.pretension { @stage = :stretching(sample.position) }
      speed
    }
    :stretching(taut) => {
      if sample.torque >= torques.proof {
        @stage = :releasing(Rise { taut, peak: sample.position })
      }

      speed
    }
    :releasing(rise) => {
      if sample.torque <= torques.pretension {
        @stage = :homing(calibrate(rise, sample.position, tool))
      }

      -speed
    }
    :homing(calibration) => {
      if target == calibration.home { @stage = :tensioned(calibration) }
      (calibration.home - target).clamp(-speed, speed)
    }
    :tensioned(_) => 0
  }
}

// `released` is where the torque fell to the pretension again.
fn calibrate(rise: Rise, released: Position, tool: Tool) -> Calibration fails DiskFault {
  stretch = rise.peak - rise.taut

  // This comes first, since heavy friction spoils the measurement of stretch.
  if drags(released - rise.taut, stretch, tool.torques) { fail :cable_drags }
  if stretch < tool.min_stretch { fail :too_stiff }
  if stretch > tool.max_stretch { fail :too_stretchy }
  Calibration { home: (rise.taut + released) / 2, stretch }
}

// Whether friction is over a fifth of the pretension. The gap between the two meetings with the
// pretension is what the cable stretches under twice the friction.
fn drags(gap: Target, stretch: Target, torques: Torques) -> Bool {
  5 * gap * (torques.proof - torques.pretension) > 2 * torques.pretension * stretch
}

// Whether a cable in use has too little load. A sound one keeps half of its pretension at its limit
// (see Tool.contradiction), and friction can hide a fifth, or show that much on a broken one.
pub fn is_slack(sample: Sample, torques: Torques) -> Bool {
  4 * Int(sample.torque) < torques.pretension
}
