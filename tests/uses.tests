// A tool's use count falls exactly once for each successful session.

import wrist { Driver, Output, Pose, degree }
import ../bench { Bench, Specimen }
import ../catalog { forceps }
import ../tally
import ./helpers { attached, bench_at, new_bench, run_until, tick_with }

test "a tool gives exactly its rated sessions" {
  var bench = new_bench(Specimen(forceps(rated_uses: 3)))
  for left in [2, 1, 0] {
    bench.attach()
    expect bench.start_up() == :ready
    for _ in 0..200 { expect bench.tick().transfer is none }
    expect bench.specimen.uses_left() == left and bench.driver.report()?.uses_left == left
    bench.remove()
  }

  bench.attach()
  expect bench.start_up() == :failed(:used_up)
}

test "a tool that's removed before the charge is untouched" {
  var bench = attached()
  while bench.driver.status() != :charging {
    expect bench.tick().transfer is not some(:write(_, _))
    expect bench.driver.status() is not :failed(_)
  }

  bench.remove(torn: 0)
  expect bench.specimen.chip.memory == tally.new_memory(forceps())
}

test "a tool that's pulled out at any tick of the charge, and put back, loses one use" {
  rated = each(1, 10)
  var charging = bench_at(:charging, Specimen(forceps(rated_uses: rated)))

  tears: [u8?; 4] = [none, 0xff, tally.unused, tally.used]
  while charging.driver.status() == :charging {
    for torn in tears {
      var bench = copy charging
      bench.remove(torn)
      bench.attach()
      expect bench.start_up() == :ready
      expect bench.specimen.uses_left() == rated - 1
      expect bench.driver.report()?.uses_left == rated - 1
    }

    _ = charging.tick()
  }
}

test "a driver's restart during the charge costs one use at most, and gives none away" {
  var charging = bench_at(:charging)
  while charging.driver.status() == :charging {
    var bench = copy charging
    bench.remove(torn: 0xff)
    left = bench.specimen.uses_left()
    expect left == 9 or left == 10

    bench.driver = Driver(1)
    bench.attach()
    expect bench.start_up() == :ready and bench.specimen.uses_left() == left - 1
    _ = charging.tick()
  }
}

type Which = Int where 0 <= it <= 1
type ChargeTick = Int where 0 <= it <= 20

// A tool is put on an arm, and pulled off so many ticks into its charge.
data Visit { tool: Which, arm: Which, ticks: ChargeTick, torn: u8? }
type Visits = List<Visit> where it.size <= 8

// Returns whether the visit became a session.
fn visit(edit bench: Bench, edit specimen: Specimen, ticks: Int, torn: u8?) -> Bool {
  bench.specimen = specimen
  bench.attach()
  run_until(edit bench, :charging)
  var has_moved = false
  for _ in 0..ticks { has_moved = bench.tick().motion != :refused or has_moved }
  bench.remove(torn)
  specimen = bench.specimen
  has_moved
}

test "two tools that are passed between two arms lose a use for each session" (visits: Visits) {
  set_time_limit(120s)
  var tools = [Specimen(forceps(1, 12)), Specimen(forceps(2, 12))], sessions = [0, 0]
  var arms = [Bench(Driver(1), tools[0]), Bench(Driver(2), tools[0])]
  for step in visits {
    if visit(edit arms[step.arm], edit tools[step.tool], step.ticks, step.torn) {
      sessions[step.tool] += 1
    }

    // No session is free, and each arm owes the tool one at most.
    expect 0 <= 12 - tools[step.tool].uses_left() - sessions[step.tool] <= 2
  }

  for tool in 0..2 {
    for arm in 0..2 { expect visit(edit arms[arm], edit tools[tool], 100, none) }
    expect tools[tool].uses_left() == 12 - sessions[tool] - 2
  }
}

test "an arm doesn't take another arm's use for its own unconfirmed one" {
  var tool = Specimen(forceps())
  var first = Bench(Driver(1), tool), second = Bench(Driver(2), tool)

  // The first arm signs the slot, and is cut off as it writes the mark.
  expect not visit(edit first, edit tool, 11, none)
  expect tool.chip.memory[tally.arm_address(0)] == 1 and tool.uses_left() == 10

  expect visit(edit second, edit tool, 100, none)
  expect visit(edit first, edit tool, 100, none)
  expect tool.uses_left() == 8
}

// Runs a charge to its end, with some of its reads replaced by one byte. They're counted from 0.
fn charge_with_misreads(edit bench: Bench, reads: [Int], byte: u8) {
  var read = 0
  while bench.driver.status() == :charging {
    var sensors = bench.sense()
    if sensors.reply is :read(_) {
      if reads.has(read) { sensors.reply = :read(byte) }
      read += 1
    }

    bench.apply(bench.driver.tick(sensors, Pose {}))
  }
}

test "whichever read of the charge is garbled, to whatever byte, the session costs one use" {
  charging = bench_at(:charging)
  for read in 0..8 {
    for byte in 0..256 {
      var bench = copy charging
      charge_with_misreads(edit bench, [read], u8(byte))
      expect bench.driver.report()?.uses_left == 9 and bench.specimen.uses_left() == 9
      expect bench.specimen.chip.memory[tally.arm_address(0)] == 1
    }
  }
}

test "a garbled read doesn't hide a mark that wasn't kept" {
  var charging = bench_at(:charging)
  charging.specimen.chip.memory[tally.arm_address(0)] = 1
  charging.specimen.chip.condition = :write_protected
  for read in 0..10 {
    var bench = copy charging
    charge_with_misreads(edit bench, [read], tally.used)
    expect bench.driver.status() == :failed(:memory(:ignores_writes))
  }
}

test "a mark that's misread as used twice running is still written" {
  charging = bench_at(:charging)
  for read in 0..8 {
    var bench = copy charging
    charge_with_misreads(edit bench, [read, read + 1], tally.used)
    expect bench.driver.status() == :ready and bench.specimen.uses_left() == 9
  }
}

type Fault = overload | stall | slack | slipped | tight | silence

fn tick_with_fault(edit bench: Bench, fault: Fault) -> Output {
  match fault {
    :overload => tick_with(edit bench, [:torque(2, 401)])
    :stall => tick_with(edit bench, [:position_off_by(2, 11 * degree)])
    :slack => tick_with(edit bench, [:torque(2, 24)])
    :slipped => tick_with(edit bench, [:torque(2, 49)])
    :tight => tick_with(edit bench, [:torque(2, 151)])
    :silence => tick_with(edit bench, [:no_reply])
  }
}

test "a tool that fails at any tick of the charge, and is put back, loses one use" {
  fault = each(Fault.all)
  var charging = bench_at(:charging, Specimen(forceps(rated_uses: 1))), has_spiked = false
  while charging.driver.status() == :charging {
    var bench = copy charging
    while bench.driver.status() == :charging { _ = tick_with_fault(edit bench, fault) }
    expect bench.driver.status() is :failed(_)
    bench.remove(torn: 0xff)
    bench.attach()
    expect bench.start_up() == :ready and bench.specimen.uses_left() == 0
    bench.remove()
    bench.attach()
    expect bench.start_up() == :failed(:used_up)

    // After one spike, an overload stops the charge at once, even in its last tick.
    is_spiking = fault == :overload and not has_spiked
    _ = if is_spiking { tick_with_fault(edit charging, fault) } else { charging.tick() }
    has_spiked = true
  }
}
