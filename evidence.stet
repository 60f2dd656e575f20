// What one disk has to have shown before the wrist may move. Only proofs use this. It's stated on
// a trace of what an onlooker would have seen, and shares no constant or helper with the driver.

import ./tool { Tool }
import ./units { Position, Sample, degree }

// One tick of one motor: what its sensors said, and how far the driver then moved its target.
pub spec data Frame { position: Position, torque: i16, step: Int }

pub spec fn frame_of(sample: Sample, step: Int) -> Frame {
  Frame { position: sample.position, torque: sample.torque, step }
}

// The motor met the proof torque at tick `peak`, and was pushed against by a quarter of that at
// every tick up to `end`. The sign is 1 for a forward torque, and -1 for one that's back.
pub spec fn is_pushed(trace: [Frame], sign: Int, peak: Int, end: Int, tool: Tool) -> Bool {
  0 <= peak <= end < trace.size
    and sign * trace[peak].torque >= tool.torques.proof
    and every at in peak..=end { 4 * sign * trace[at].torque >= tool.torques.proof }
}

// The push lasted through a retreat of half a degree.
pub spec fn is_held(trace: [Frame], sign: Int, peak: Int, end: Int, tool: Tool) -> Bool {
  is_pushed(trace, sign, peak, end, tool)
    and sign * (trace[peak].position - trace[end].position) >= degree / 2
}

// The disk held at its back stop, and the motor was then not sent back until tick `end`.
pub spec fn has_left_stop(trace: [Frame], stop: Int, off_stop: Int, end: Int, tool: Tool) -> Bool {
  is_held(trace, -1, stop, off_stop, tool)
    and off_stop < end <= trace.size
    and every at in off_stop..end { trace[at].step >= 0 }
}

// The ticks at which a disk met its back stop and its taut cable, and had retreated from each.
pub spec data Round { stop: Int, off_stop: Int, taut: Int, off_taut: Int }

// The disk held both ways, with one forward sweep between, as long as the tool's travel.
pub spec fn Round.is_in(self, trace: [Frame], tool: Tool) -> Bool {
  has_left_stop(trace, @stop, @off_stop, @taut, tool)
    and is_held(trace, 1, @taut, @off_taut, tool)
    and tool.min_travel <= trace[@taut].position - trace[@stop].position <= tool.max_travel
}
