// Gets one disk's peg to catch, and proves that it has.
//
// The motor wiggles: it sweeps forward until it meets the proof torque, and then back. A sweep is
// long enough to pass the hole and carry the tool's disk on to its taut cable or its back stop.
// Friction can reach the same torque, so the motor then eases off. A stop or a cable goes on
// pushing against it as it retreats, whereas friction changes sides.
//
// A bump on the disk's face pushes back too, and the peg may be caught just after meeting it. So it
// takes three holds in a row, each the tool's travel from the last. If the second were a bump, the
// first would have been its other side, nearly a full turn away.
//
// A cable that snaps in a retreat doesn't hold either. The next round finds that its disk turns too
// far, but after the last one it has to be told from friction by how its load fell.

import ./back_stop { BackStop }
import ./diagnosis { DiskFault }
import ./evidence { Frame, Round, frame_of, has_left, is_pushed }
import ./tool { Tool }
import ./units { Direction, Nudge, Position, Sample, degree, full_turn }

// A round is a sweep back and a sweep forward, and round 0 is just the sweep forward that leads in.
// A peg can skip over its hole, or meet something else first, so one round isn't enough.
const max_rounds = 3
const sweep_margin = 10 * degree

const fastest_sweep = 400
const slowest_sweep = 20
const easing_speed = 20

// This is well past the distance over which friction itself feels like a spring.
pub const easing_distance = degree / 2

// What one sweep found.
type Finding = nothing | friction | held(Position) | let_go

// A motor's torque in the direction of its sweep.
type Load = Int where -32_768 <= it <= 32_768

// The peak is where the motor met the proof torque. A disk has let go if it held until its load
// vanished in one tick, and has had none since.
data Retreat { peak: Position, has_held: Bool = true, has_let_go: Bool = false }

type Stage =
  | sweeping(Size)  // How far it has gone.
  | easing(Retreat)
  | engaged

pub type Probe {
  stage: Stage = :sweeping(0),
  direction: Direction = :forward,
  lead_finding: Finding = :nothing,  // That of the sweep forward just before this round.
  back_finding: Finding = :nothing,
  round: Int = 0,
  last_load: Load = 0,  // This skips a peak, so that the end of a one-tick spike isn't a fall.
  pub readonly back_stop: BackStop = BackStop(),  // As this round's sweep back met it.
} where 0 <= round <= max_rounds

pub fn Probe.new() -> Probe { Probe {} }

pub fn Probe.is_engaged(self) -> Bool { @stage is :engaged }

// Whether the trace bears out all that this probe believes, at the ticks that `round` has so far.
pub spec fn Probe.is_backed_by(self, trace: [Frame], round: Round, tool: Tool) -> Bool {
  if @stage is :engaged { return round.is_in(trace, tool) }

  // During a sweep back, the lead is the latest forward hold, which `note` copies from `taut`.
  (lead, off_lead, lead_end) = if @stage is :sweeping(_) and @direction is :back {
    (round.taut, round.off_taut, trace.size)
  } else {
    (round.lead, round.off_lead, round.stop)
  }

  stop_end = if @stage is :easing(_) { round.taut } else { trace.size }
  peak = if @direction is :back { round.stop } else { round.taut }
  (if @lead_finding is :held(position) {
    has_left(trace, 1, lead, off_lead, lead_end, tool) and trace[lead].position == position
  })
    and (if @direction is :forward and @back_finding is :held(position) {
      has_left(trace, -1, round.stop, round.off_stop, stop_end, tool)
        and trace[round.stop].position == position
    })
    and if @stage is :easing(retreat) and retreat.has_held {
      is_pushed(trace, @direction.sign, peak, trace.size - 1, tool)
        and trace[peak].position == retreat.peak
    }
}

// Notes `now` as the latest tick of this probe's stage. A stage's last is the one that counts.
pub spec fn Probe.note(self, round: Round, now: Int) -> Round {
  match (@stage, @direction) {
    (:sweeping(_), :back) => Round {
      ..round,
      lead: round.taut,
      off_lead: round.off_taut,
      stop: now,
    }
    (:easing(_), :back) => Round { ..round, off_stop: now }
    (:sweeping(_), :forward) => Round { ..round, taut: now }
    (:easing(_), :forward) => Round { ..round, off_taut: now }
    (:engaged, _) => round
  }
}

// Takes one tick's sample, and returns how far to move the motor's target.
pub fn Probe.step(edit self, sample: Sample, tool: Tool) -> Nudge fails DiskFault {
  claim every trace: [Frame], round: Round {
    if succeeds and (old self).is_backed_by(trace, round, tool) {
      @is_backed_by(trace + [frame_of(sample, result)], (old self).note(round, trace.size), tool)
    }
  }

  // A disk that still meets resistance, in either direction, isn't said to have lost tension.
  claim if fails :tension_lost { 4 * Int(sample.torque).abs() < tool.torques.proof }

  sign = @direction.sign
  load = sign * sample.torque
  proof = tool.torques.proof
  match @stage {
    :sweeping(swept) => {
      if @direction is :back { @back_stop.record(sample, tool.torques) }
      if load >= proof {
        @stage = :easing(Retreat { peak: sample.position })
      } else if swept >= full_turn + tool.max_travel + sweep_margin {
        @end_sweep(:nothing, tool)
      } else {
        speed = sweep_speed(load, tool)
        @stage = :sweeping(swept + speed)
        @last_load = load
        return sign * speed
      }
    }
    :easing(retreat) => {
      // The retreat is finished even once it has shown friction, to get the peg off a rough patch.
      next = retreat.after(@last_load, load, tool)
      if sign * (retreat.peak - sample.position) < easing_distance {
        @stage = :easing(next)
        @last_load = load
        return -sign * easing_speed
      }

      @end_sweep(next.finding(), tool)
    }
    :engaged => {}
  }

  0
}

fn Retreat.after(self, last_load: Load, load: Load, tool: Tool) -> Retreat {
  proof = tool.torques.proof
  is_sudden_fall = @has_held and 4 * (last_load - load) >= proof
  Retreat {
    peak: @peak,
    has_held: @has_held and 4 * load >= proof,
    has_let_go: (@has_let_go or is_sudden_fall) and 4 * load.abs() < proof,
  }
}

fn Retreat.finding(self) -> Finding {
  if @has_held { :held(@peak) } else if @has_let_go { :let_go } else { :friction }
}

// The motor slows as the load rises, so that it doesn't ram a stiff stop. It can still pass the
// proof torque by two steps, which mustn't be enough to overload the stiffest sound cable.
fn sweep_speed(load: Load, tool: Tool) -> Nudge {
  min(2 * (tool.torques.proof - load), tool.min_stretch / 4).clamp(slowest_sweep, fastest_sweep)
}

fn Probe.end_sweep(edit self, finding: Finding, tool: Tool) fails DiskFault {
  if @direction is :back {
    self = Probe {
      lead_finding: @lead_finding,
      back_finding: finding,
      round: @round,
      back_stop: @back_stop,
    }
  } else if round_fault(@lead_finding, @back_finding, finding, tool) is some(fault) {
    // The holds have to be in a row, since a peg that held earlier may have come out.
    if @round == max_rounds { fail fault }
    self = Probe { direction: :back, lead_finding: finding, round: @round + 1 }
  } else {
    @stage = :engaged
  }
}

fn round_fault(lead: Finding, back: Finding, forward: Finding, tool: Tool) -> DiskFault? {
  // A rigid stop lets go too, but it does so on every sweep, whereas a cable only snaps once.
  if forward is :let_go and lead is :held(_) | :nothing { return :tension_lost }
  pair_fault(back, forward, tool) else pair_fault(back, lead, tool)
}

fn pair_fault(back: Finding, forward: Finding, tool: Tool) -> DiskFault? {
  match (back, forward) {
    (:held(stop), :held(taut)) => travel_fault(taut - stop, tool)
    (:friction | :let_go, _) | (_, :friction | :let_go) => :only_friction
    (:held(_), :nothing) => :holds_only(:back)
    (:nothing, :held(_)) => :holds_only(:forward)
    (:nothing, :nothing) => :not_caught
  }
}

fn travel_fault(travel: Int, tool: Tool) -> DiskFault? {
  if travel < tool.min_travel { return :jammed }
  if travel > tool.max_travel { return :cable_loose }
  none
}
