// The laws would hold of a memory on which no session could ever begin. This shows that one does.

import ./catalog { forceps }
import ./tally { new_memory }
import ./tests/helpers { attached }

// Returns what the bench's sensors and memory did, up to the tick in which the driver was ready.
fn record_start_up() -> List<AttachedTick> {
  var bench = attached(), ticks = List<AttachedTick>()
  while bench.driver.status() is not (:ready | :failed(_)) {
    written = if bench.specimen.chip.in_flight is some(:write(_, byte)) { byte } else { u8(0) }
    sensors = bench.sense()
    event = Event { reply: sensors.reply, written }
    ticks.push(AttachedTick { is_wrist_held: true, disks: sensors.disks, request: Pose {}, event })
    bench.apply(bench.driver.tick(sensors, Pose {}))
  }

  ticks
}

test "the proofs' memory gives a session as the bench's does, and none if it's cut a tick short" {
  is_whole = each(true, false)
  var ticks = record_start_up()
  disks = ticks[0].disks
  if not is_whole { _ = ticks.pop() }

  last = Tick {
    sensors: Sensors { is_tool_present: false, disks, reply: :pending },
    request: Pose {},
  }

  var driver = Driver(1), eeprom = Eeprom { bytes: new_memory(forceps()) }
  outcome = visit_spends_one_use(edit driver, edit eeprom, Visit { ticks, torn: 0, last })
  expect outcome.has_charged and outcome.has_moved == is_whole
  expect uses_left(eeprom.bytes, 10) == 9
}
