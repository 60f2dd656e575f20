// Tells a spike on a torque sensor, such as cautery causes, from a true overload.
//
// The readings themselves are kept, and not a count since the last overload, because they start
// before the tool's memory has said what its overload is.

import ./motors { Samples }
import ./symptoms { with_repeats }
import ./tool { Tool }
import ./units { DiskIndex, disk_count }

// A reading over the overload is a spike if none of this many before it was.
const quiet_ticks = 100

type Row = Int where 0 <= it < quiet_ticks

// The motors' latest torques since a tool was attached. Each tick's row replaces the oldest, and
// one that hasn't been filled yet is 0, which is never an overload.
pub type History {
  rows: [[i16; disk_count]; quiet_ticks] = [[0; disk_count]; quiet_ticks],
  newest: Row = 0,
}

pub fn History.new() -> History { History {} }

// What a motor read so many ticks before the next one, if that's still kept.
pub spec fn History.torque_before(self, disk: DiskIndex, ticks: Int) -> i16 {
  if not (1 <= ticks <= quiet_ticks) { return 0 }
  row = @newest + 1 - ticks
  @rows[if row < 0 { row + quiet_ticks } else { row }][disk]
}

pub fn History.record(edit self, samples: Samples) {
  @newest = if @newest == quiet_ticks - 1 { 0 } else { @newest + 1 }
  for i, sample in samples { @rows[@newest][i] = sample.torque }
}

// Takes a tick's samples before they're recorded, and puts a motor's last torque in place of a
// spike.
pub fn History.without_spikes(self, samples: Samples, tool: Tool) -> Samples {
  claim result == with_repeats(samples, self, tool)

  // Nearly every tick ends here, which is faster than the loop below.
  if not samples.any(sample => is_over(sample.torque, tool)) { return samples }

  var steady = samples
  for i, sample in samples {
    invariant every at in 0..disk_count {
      steady[at] == if at < i { with_repeats(samples, self, tool)[at] } else { samples[at] }
    }

    if is_over(sample.torque, tool) and @is_quiet(i, tool) { steady[i].torque = @rows[@newest][i] }
  }

  steady
}

fn History.is_quiet(self, disk: DiskIndex, tool: Tool) -> Bool {
  claim result == every ticks in 1..=quiet_ticks { not is_over(@torque_before(disk, ticks), tool) }

  prove every at, row in @rows {
    row[disk] == @torque_before(disk, @newest + 1 - at + if at > @newest { quiet_ticks } else { 0 })
  }

  @rows.all(row => not is_over(row[disk], tool))
}

fn is_over(torque: i16, tool: Tool) -> Bool { Int(torque).abs() > tool.torques.overload }
