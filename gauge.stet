// Measures what a motor reads while its cable is slack, which is what it would read after a snap.
//
// The disk lets its cable down to half of the pretension, and then quickly on until it's slack.
// There it makes one slow pass back and one forward. The readings are averaged over the middle of
// each pass, so neither the cable's stiffness nor the sensor's noise blurs them much.

import ./back_stop { BackStop }
import ./engagement { easing_distance }
import ./tool { Tool, Torques }
import ./units { Extrapolated, Nudge, Sample, Target, degree }

const speed = 20
pub const top_speed = 400

// Each pass leaves out half a degree at either end, where friction may still be changing sides.
const margin_ticks = degree / 2 / speed
const counted_ticks = 50
const pass_ticks = counted_ticks + 2 * margin_ticks
pub const pass_length = pass_ticks * speed

type Stage =
  // Down to half of the pretension. The slack can't be felt, since friction and the sensor's offset
  // aren't known yet, so this shows how stiff the cable is and how much further the slack must be.
  | unloading
  | dropping(Extrapolated)  // To where the passes start.
  | passing

pub type Gauge {
  start: Target,
  back_stop: BackStop,
  stage: Stage = :unloading,
  pub readonly half_loaded: Target,  // Where the torque fell to half of the pretension.
  ticks: Int = 0,
  back_total: Int = 0,
  forward_total: Int = 0,
  back_highest: i16 = -32_768,
}
  where 0 <= ticks <= 2 * pass_ticks
    and -32_768 * ticks <= back_total <= 32_768 * ticks
    and -32_768 * ticks <= forward_total <= 32_768 * ticks

// The disk has to start as a probe leaves it.
pub fn Gauge.new(start: Target, back_stop: BackStop) -> Gauge {
  Gauge { start, back_stop, half_loaded: start }
}

pub fn Gauge.is_done(self) -> Bool { @ticks == 2 * pass_ticks }

// Takes one tick's sample and the motor's present target, and returns how far to move that.
pub fn Gauge.step(edit self, sample: Sample, target: Target, tool: Tool) -> Nudge {
  match @stage {
    :unloading => {
      if sample.torque <= tool.torques.pretension / 2 {
        @half_loaded = target
        @stage = :dropping(@passes_start(target, tool.torques))
      }

      -speed
    }
    :dropping(goal) => {
      if target == goal { @stage = :passing }
      (goal - target).clamp(-top_speed, top_speed)
    }
    :passing => @pass(sample)
  }
}

// The passes start where the cable is slack. But they keep clear of the back stop, which would
// lower the readings, and never pull harder than the probe did.
fn Gauge.passes_start(self, half_loaded: Target, torques: Torques) -> Extrapolated {
  // Going by how far the cable has been let down, it has lost another whole pretension here. That's
  // twice what it seems to carry, since friction hides some.
  let_down = @start + easing_distance - half_loaded
  slack = half_loaded - let_down * torques.pretension / (torques.proof - torques.pretension)

  // The stop begins at what the motor reads with no load, which the passes have yet to measure. On
  // any tool that's accepted, that's under a quarter of the pretension (see would_hide_a_snap).
  highest_unloaded = torques.pretension / 4
  clear = @back_stop.position_at(highest_unloaded, torques) + pass_length
  min(max(slack, clear), @start)
}

fn Gauge.pass(edit self, sample: Sample) -> Nudge {
  if @is_done() { return 0 }
  is_back = @ticks < pass_ticks
  is_counted = margin_ticks <= @ticks % pass_ticks < margin_ticks + counted_ticks
  @ticks += 1
  if is_counted and is_back {
    @back_total += sample.torque
    @back_highest = max(@back_highest, sample.torque)
  } else if is_counted {
    @forward_total += sample.torque
  }

  if is_back { -speed } else { speed }
}

// Whether friction is over a fifth of the pretension. It adds to one pass and takes from the other.
pub fn Gauge.drags_when_slack(self, torques: Torques) -> Bool {
  5 * (@forward_total - @back_total) > 2 * torques.pretension * counted_ticks
}

// Whether a snapped cable could pass for a loaded one. Its disk would read the sensor's offset plus
// the friction, as the pass forward did. A session's limit is a quarter, which leaves room for
// noise.
pub fn Gauge.would_hide_a_snap(self, torques: Torques) -> Bool {
  5 * @forward_total > torques.pretension * counted_ticks
}

// Returns a position that's clear of the back stop. Tracing the stop back from its two points can
// triple the sensor's noise, and one pass may not have shown all of that.
pub fn Gauge.clear_of_stop(self, torques: Torques) -> Extrapolated {
  unloaded = @back_total / counted_ticks
  noise = @back_highest - unloaded
  @back_stop.position_at(unloaded + 5 * noise, torques)
}
