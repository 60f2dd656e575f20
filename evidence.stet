// What one disk has to have shown before the wrist may move. Only proofs use this. It's stated on
// a trace of what an onlooker would have seen, and shares no constant or helper with the driver.

import ./tension { Calibration }
import ./tool { Tool }
import ./units { Position, Sample, degree }

// One tick of one motor: what its sensors said, and how far the driver then moved its target.
pub spec data Frame { position: Position, torque: i16, step: Int }

pub spec fn frame_of(sample: Sample, step: Int) -> Frame {
  Frame { position: sample.position, torque: sample.torque, step }
}

// The motor met the proof torque at tick `peak`, and was pushed against by a quarter of that at
// every tick up to `end`. The sign is 1 for a forward torque, and -1 for one that's back.
pub spec fn is_pushed(trace: [Frame], sign: Int, peak: Int, end: Int, tool: Tool) -> Bool {
  0 <= peak <= end < trace.size
    and sign * trace[peak].torque >= tool.torques.proof
    and every at in peak..=end { 4 * sign * trace[at].torque >= tool.torques.proof }
}

// The push lasted through a retreat of half a degree.
pub spec fn is_held(trace: [Frame], sign: Int, peak: Int, end: Int, tool: Tool) -> Bool {
  is_pushed(trace, sign, peak, end, tool)
    and sign * (trace[peak].position - trace[end].position) >= degree / 2
}

// The disk held until tick `off`, and the motor was then not sent that way again until tick `end`.
pub spec fn has_left(trace: [Frame], sign: Int, peak: Int, off: Int, end: Int, tool: Tool) -> Bool {
  is_held(trace, sign, peak, off, tool)
    and off < end <= trace.size
    and every at in off..end { sign * trace[at].step <= 0 }
}

// The ticks at which a disk held forward to lead in, then met its back stop and its taut cable, and
// had retreated from each.
pub spec data Round {
  lead: Int = 0,
  off_lead: Int = 0,
  stop: Int = 0,
  off_stop: Int = 0,
  taut: Int = 0,
  off_taut: Int = 0,
}

// The disk held forward, back and forward again, with one sweep of the tool's travel between each.
pub spec fn Round.is_in(self, trace: [Frame], tool: Tool) -> Bool {
  has_left(trace, 1, @lead, @off_lead, @stop, tool)
    and has_left(trace, -1, @stop, @off_stop, @taut, tool)
    and is_held(trace, 1, @taut, @off_taut, tool)
    and tool.min_travel <= trace[@lead].position - trace[@stop].position <= tool.max_travel
    and tool.min_travel <= trace[@taut].position - trace[@stop].position <= tool.max_travel
}

// The torque was under a level at every tick between `start` and `end`.
pub spec fn stays_under(trace: [Frame], start: Int, end: Int, level: Int) -> Bool {
  0 <= start < end <= trace.size and every at in start + 1..end { trace[at].torque < level }
}

pub spec fn stays_over(trace: [Frame], start: Int, end: Int, level: Int) -> Bool {
  0 <= start < end <= trace.size and every at in start + 1..end { trace[at].torque > level }
}

// Tick `end` is the first after `start` at which the torque had risen to a level.
pub spec fn rises_to(trace: [Frame], start: Int, end: Int, level: Int) -> Bool {
  stays_under(trace, start, end, level) and end < trace.size and trace[end].torque >= level
}

spec fn falls_to(trace: [Frame], start: Int, end: Int, level: Int) -> Bool {
  stays_over(trace, start, end, level) and end < trace.size and trace[end].torque <= level
}

// The ticks at which a cable was slack, rose to the pretension and then to the proof torque, and
// fell to the pretension again.
pub spec data Pull { slack: Int = 0, taut: Int = 0, peak: Int = 0, released: Int = 0 }

// The cable was let down to half of its pretension, after the round in which its disk engaged.
pub spec fn Pull.starts_slack(self, trace: [Frame], round: Round, tool: Tool) -> Bool {
  0 <= round.off_taut < @slack < trace.size and 2 * trace[@slack].torque <= tool.torques.pretension
}

// The cable was tensioned, its stretch is in the tool's range, and the calibration is what it
// showed.
pub spec fn Pull.is_in(
  self,
  trace: [Frame],
  round: Round,
  calibration: Calibration,
  tool: Tool,
) -> Bool {
  @starts_slack(trace, round, tool)
    and rises_to(trace, @slack, @taut, tool.torques.pretension)
    and rises_to(trace, @taut, @peak, tool.torques.proof)
    and falls_to(trace, @peak, @released, tool.torques.pretension)
    and calibration.home == (trace[@taut].position + trace[@released].position) / 2
    and calibration.stretch == trace[@peak].position - trace[@taut].position
    and tool.min_stretch <= calibration.stretch <= tool.max_stretch
}

// Where in a trace to look for all that a disk has shown so far.
pub spec data Milestones { round: Round, pull: Pull }
