// Tells a spike on a torque sensor, such as cautery causes, from a true overload.
//
// The readings themselves are kept, and not a count since the last overload, because they start
// before the tool's memory has said what its overload is.

import ./session { Samples }
import ./tool { Tool }
import ./units { DiskIndex, disk_count }

// A reading over the overload is a spike if none of this many before it was.
const quiet_ticks = 100

type Row = Int where 0 <= it < quiet_ticks

// The motors' latest torques since a tool was attached. Each tick's row replaces the oldest, and
// one that hasn't been filled yet is 0, which is never an overload.
pub type History {
  rows: [[i16; disk_count]; quiet_ticks] = [[0; disk_count]; quiet_ticks],
  newest: Row = 0,
}

pub fn History.new() -> History { History {} }

pub fn History.record(edit self, samples: Samples) {
  @newest = if @newest == quiet_ticks - 1 { 0 } else { @newest + 1 }
  for i, sample in samples { @rows[@newest][i] = sample.torque }
}

// Takes a tick's samples before they're recorded, and puts a motor's last torque in place of a
// spike.
pub fn History.without_spikes(self, samples: Samples, tool: Tool) -> Samples {
  // Nearly every tick ends here, which is faster than the loop below.
  if not samples.any(sample => is_over(sample.torque, tool)) { return samples }

  var steady = samples
  for i, sample in samples {
    if is_over(sample.torque, tool) and @is_quiet(i, tool) { steady[i].torque = @rows[@newest][i] }
  }

  steady
}

fn History.is_quiet(self, disk: DiskIndex, tool: Tool) -> Bool {
  @rows.all(row => not is_over(row[disk], tool))
}

fn is_over(torque: i16, tool: Tool) -> Bool { Int(torque).abs() > tool.torques.overload }
