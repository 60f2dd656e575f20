// From the start of the charge on, a spike on a torque sensor is passed over.

import wrist { Diagnosis, Pose, Procedure, Status, degree }
import ../bench { Bench, Specimen }
import ../catalog { forceps }
import ../diagnosis { DiskFault }
import ../units { DiskIndex }
import ./helpers {
  Misreading, attach_under, bench_at, new_bench, run_until, sense_with, session, tick_with,
}

const request = Pose { pitch: 30 * degree }

// A torque that a motor reads in place of the bench's own. Ticks are counted from 1.
data Reading { tick: Int, motor: Int, torque: i16 }

fn readings(motor: Int, torque: i16, ticks: [Int]) -> List<Reading> {
  ticks.map(tick => Reading { tick, motor, torque })
}

// Returns forceps that have been holding the request.
fn holding() -> Bench {
  var bench = bench_at(:ready)
  for _ in 0..199 { _ = bench.tick(request) }
  bench
}

fn due_at(tick: Int, given: [Reading]) -> List<Misreading> {
  given
    .filter(reading => reading.tick == tick)
    .map(reading => Misreading.torque(reading.motor, reading.torque))
}

// Each tick's output has to be that of a run with the bench's own readings.
fn expect_unaffected(edit bench: Bench, given: [Reading], ticks: Int) {
  var plain = copy bench
  for tick in 1..=ticks {
    output = tick_with(edit bench, due_at(tick, given), request)
    expect output == plain.tick(request) and output.is_powered
    expect output.motion == if bench.driver.status() == :ready { :followed } else { :refused }
  }
}

fn expect_goes_on(take bench: Bench, given: [Reading]) {
  expect_unaffected(edit bench, given, 500)
  expect bench.driver.status() == :ready and bench.specimen.uses_left() == 9
}

fn expect_stops(edit bench: Bench, given: [Reading], tick: Int, diagnosis: Diagnosis) {
  expect_unaffected(edit bench, given, tick - 1)
  output = tick_with(edit bench, due_at(tick, given), request)
  expect not output.is_powered and output.motion == :refused and output.transfer is none
  expect bench.driver.status() == :failed(diagnosis)
}

test "a spike of any size changes nothing in a session" {
  expect_goes_on(holding(), readings(2, each(401, -401, 32_767, -32_768), [1]))
}

test "each motor's spike is judged on its own" {
  gap = each(0, 1)
  given = [0, 1, 2, 3].map(motor => Reading { tick: 1 + gap * motor, motor, torque: 401 })
  expect_goes_on(holding(), given)
}

test "a second reading over the overload stops the tool, in either direction" {
  var bench = holding()
  given = readings(2, 401, [1]) + readings(2, each(401, -401), [2])
  expect_stops(edit bench, given, 2, :disk(2, :overloaded))
}

test "a reading at the overload isn't over it" {
  expect_goes_on(holding(), readings(2, 400, [1]) + readings(2, 401, [2]))
}

test "a spike needs 100 readings since the last one" {
  var bench = holding()
  expect_goes_on(bench, readings(0, 401, [1, 102, 203]))
  expect_stops(edit bench, readings(0, 401, [1, 101]), 101, :disk(0, :overloaded))
}

test "a spike doesn't hide a slack cable" {
  var bench = holding()
  spike_at = each(6, 11)
  given = readings(1, 0, [1, 2, 3, 4, 5, 6, 7, 8, 9, 10, 11]) + readings(1, 401, [spike_at])
  expect_stops(edit bench, given, 11, :disk(1, :tension_lost))
}

test "a backward spike isn't taken for slack" {
  given = readings(1, -401, [1]) + readings(1, 0, [2, 3, 4, 5, 6, 7, 8, 9, 10, 11])
  expect_goes_on(holding(), given)
}

test "a spike doesn't hide a stall" {
  var bench = holding()
  output = tick_with(edit bench, [:torque(3, 401), :position_off_by(3, 11 * degree)], request)
  expect not output.is_powered
  expect bench.driver.status() == :failed(:disk(3, :motor_stalled))
}

test "a spike isn't blamed for another motor's overload" {
  var bench = holding()
  given = readings(3, 401, [1, 2]) + readings(0, 401, [2])
  expect_stops(edit bench, given, 2, :disk(3, :overloaded))
}

// This charge takes 17 ticks. A spike in the last holds the session back, which is tested below.
test "a spike earlier in the charge, or just after it, changes nothing" {
  tick = if each(true, false) { each(1..=16) } else { 18 }
  expect_goes_on(bench_at(:charging), readings(0, each(401, -401), [tick]))
}

test "the charge still stops for a true overload, or a cable that's too tight" {
  var overloaded = bench_at(:charging), tight = copy overloaded
  expect_stops(edit overloaded, readings(0, 401, [5, 6]), 6, :disk(0, :overloaded))
  expect_stops(edit tight, readings(0, 151, [5]), 5, :disk(0, :too_tight))
}

// A charge with no number, one under a number, or a resumption of that.
table Kind   | procedure: Procedure? {
  unnumbered | none
  numbered   | 7
  resumed    | 7
}

// Returns forceps that have just been attached for that kind of charge.
fn attached_for(kind: Kind) -> Bench {
  var bench = new_bench()
  if kind == :resumed { _ = session(edit bench, 7) }
  attach_under(edit bench, kind.procedure)
  bench
}

// Ticks until the session would begin in the next tick.
fn run_until_about_to_begin(edit bench: Bench) {
  run_until(edit bench, :charging)
  var ahead = copy bench
  _ = ahead.tick()
  while ahead.driver.status() == :charging {
    _ = bench.tick()
    _ = ahead.tick()
  }

  expect ahead.driver.status() == :ready
}

fn expect_held_back(edit bench: Bench, tick: Int, given: [Reading]) {
  output = tick_with(edit bench, due_at(tick, given), request)
  expect output.is_powered and output.motion == :refused and output.transfer is none
  expect bench.driver.status() == :charging
}

test "a session is held back until a tick with no spike" {
  kind = each(Kind.all)
  spikes = each(1..=4)
  torque: i16 = each(401, -401)
  var bench = attached_for(kind)
  run_until_about_to_begin(edit bench)
  given = [0, 1, 2, 3].map(motor => Reading { tick: 1 + motor, motor, torque })
  for tick in 1..=spikes { expect_held_back(edit bench, tick, given) }
  expect bench.tick(request).motion == :followed and bench.specimen.uses_left() == 9
  expect bench.driver.report() is some(report)
    and report.is_resumed == (kind == :resumed)
    and report.uses_left == 9
}

test "a fault that starts in the charge's last tick gets no session, and costs no use" {
  kind = each(Kind.all)
  (torque, fault) =
    each((401, DiskFault.overloaded), (151, DiskFault.too_tight), (49, DiskFault.tension_lost))
  var bench = attached_for(kind)
  run_until_about_to_begin(edit bench)
  given = readings(0, 401, [1]) + readings(0, i16(torque), [2])
  expect_held_back(edit bench, 1, given)
  output = tick_with(edit bench, due_at(2, given), request)
  expect not output.is_powered and output.motion == :refused
  expect bench.driver.status() == :failed(:disk(0, fault))
  bench.remove()
  expect session(edit bench, kind.procedure).uses_left == 9
}

test "a tool that's pulled out while it's held back is still owed its last use" {
  numbers: [(Procedure?, Procedure?); 3] = [(none, none), (7, 7), (7, 8)]
  (first, next) = numbers[each(0..3)]
  var bench = new_bench(Specimen(forceps(rated_uses: 1)), each(0..100))
  attach_under(edit bench, first)
  run_until_about_to_begin(edit bench)
  expect_held_back(edit bench, 1, readings(0, 401, [1]))
  expect bench.specimen.uses_left() == 0
  bench.remove()

  expect not session(edit bench, next).is_resumed
  attach_under(edit bench, none)
  expect bench.start_up() == :failed(:used_up)
}

test "a spike at any earlier tick of a resumption changes nothing" {
  var bench = attached_for(:resumed)
  run_until(edit bench, :charging)
  expect_unaffected(edit bench, readings(0, 401, [each(1..10)]), 10)
  expect bench.driver.report() is some(report) and report.is_resumed and report.uses_left == 9
  expect bench.specimen.uses_left() == 9
}

test "before the charge, the first reading over the overload stops the tool" {
  var bench = bench_at(each(Status.engaging, Status.tensioning))
  expect_stops(edit bench, readings(1, 401, [200]), 200, :disk(1, :overloaded))
  expect bench.specimen.uses_left() == 10
}

test "an overload in one attachment doesn't count against the next" {
  var bench = holding()
  expect_stops(edit bench, readings(0, 401, [1, 2]), 2, :disk(0, :overloaded))
  bench.remove()
  bench.attach()
  run_until(edit bench, :charging)
  expect_unaffected(edit bench, readings(0, 401, [1]), 200)
}

type Pause = Int where 0 <= it <= 120
type Length = Int where 1 <= it <= 12

// After a pause, one motor reads a torque for some ticks, and then another torque once.
data Upset { pause: Pause, motor: DiskIndex, length: Length, lead: i8, torque: i16 }

test "a driver does what one would whose spikes were taken out for it" (
  upsets: [Upset; 6],
  starts_in_charge: Bool,
  is_last_tick_upset: Bool,
) {
  var given = List<Reading>(), end = 0
  for upset in upsets {
    end += upset.pause + upset.length
    for tick in end - upset.length + 1..=end {
      torque: i16 = if tick == end { upset.torque } else { upset.lead }
      given.push(Reading { tick, motor: upset.motor, torque })
    }
  }

  var bench = if starts_in_charge { bench_at(:charging) } else { holding() }
  if starts_in_charge and is_last_tick_upset {
    // This is the charge's 17th and last tick, since they're counted from 0 here.
    given.push(Reading { tick: 16, motor: upsets[0].motor, torque: upsets[0].torque })
  }

  var plain = copy bench.driver, seen = List.filled(4, List<Int>())

  // Tick 0 has the bench's own readings, so that each motor has a last torque.
  for tick in 0..=end {
    sensors = sense_with(edit bench, due_at(tick, given))
    var steady = copy sensors
    for i, sample in sensors.disks {
      is_spike = Int(sample.torque).abs() > 400
        and seen[i].last_items(100).all(torque => torque.abs() <= 400)
      if is_spike { steady.disks[i].torque = i16(seen[i][seen[i].size - 1]) }
      seen[i].push(sample.torque)
    }

    output = bench.driver.tick(sensors, request)
    if steady.disks.any(sample => Int(sample.torque).abs() > 400) {
      expect not output.is_powered
      return
    }

    was_charging = plain.status() == :charging
    expected = plain.tick(steady, request)
    if was_charging and plain.status() == :ready and steady != sensors {
      expect output.is_powered and output.motion == :refused and bench.driver.status() == :charging
      plain = copy bench.driver
    } else {
      expect output == expected and bench.driver.status() == plain.status()
    }

    bench.apply(output)
  }
}
