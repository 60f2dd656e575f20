// Finds where a disk first touches its back stop.
//
// A stop gives under load, by tens of degrees on a strong tool, so the disk meets the proof torque
// well inside it. The stop is taken for a spring, and traced back from two points of a sweep.

import ./tool { Torques }
import ./units { Extrapolated, Position, Sample }

// Where a sweep back was last under half of the proof torque, and where it met all of it.
pub type BackStop { shallow: Position = 0, deep: Position = 0 }

pub fn BackStop.new() -> BackStop { BackStop {} }

// Takes each sample of a sweep back, up to the one that meets the proof torque.
pub fn BackStop.record(edit self, sample: Sample, torques: Torques) {
  if 2 * Int(sample.torque) > -torques.proof { @shallow = sample.position }
  @deep = sample.position
}

// A torque that's worked out from readings.
type Level = Int where -(1 << 20) <= it <= 1 << 20

// Returns where a sweep back would read this torque, if the stop's spring went on that far. The
// stop begins at what the motor reads with no load, so anywhere that's higher is clear of it.
pub fn BackStop.position_at(self, torque: Level, torques: Torques) -> Extrapolated {
  @shallow + (@shallow - @deep) * (2 * torque + torques.proof) / torques.proof
}
