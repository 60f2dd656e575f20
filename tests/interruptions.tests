// A procedure costs one use, wherever a charge or a resumption is cut short.

import wrist { Driver, Pose, Procedure }
import ../bench { Bench, Specimen }
import ../catalog { forceps }
import ./helpers { attach_under, new_bench, run_until, session }

// A bench whose tool has just been pulled out, and whether it had accepted a request.
data Cut { bench: Bench, has_moved: Bool }

// Pulls the tool out at each tick of its charge, and of the start of its session, with any write
// torn to each byte. Cuts that leave the same memory and the same driver are only returned once.
fn every_cut(take bench: Bench, procedure: Procedure?, session_ticks: Int) -> List<Cut> {
  attach_under(edit bench, procedure)
  run_until(edit bench, :charging)

  var cuts = List<Cut>(), moves = 0
  while bench.driver.status() == :charging or 0 < moves <= session_ticks {
    is_writing = bench.specimen.chip.in_flight is some(:write(_, _))
    for torn in 0..if is_writing { 256 } else { 1 } {
      var cut = Cut { bench, has_moved: moves > 0 }
      cut.bench.remove(u8(torn))
      if not cuts.any(other => is_same(other, cut)) { cuts.push(cut) }
    }

    if bench.tick().motion != :refused { moves += 1 }
  }

  expect bench.driver.status() == :ready
  cuts
}

fn is_same(a: Cut, b: Cut) -> Bool {
  a.has_moved == b.has_moved
    and a.bench.specimen.chip.memory == b.bench.specimen.chip.memory
    and a.bench.driver == b.bench.driver
}

// Runs sessions, each on an arm and under a number, and returns the uses that are left. The
// bench's driver keeps its arm, and the other arm's is new.
fn left_after(bench: Bench, arm: Int, sessions: [(Int, Procedure?)]) -> Int {
  var specimen = copy bench.specimen
  var benches = [Bench(Driver(1), specimen), Bench(Driver(2), specimen)]
  benches[arm - 1] = bench
  for (on, procedure) in sessions {
    benches[on - 1].specimen = specimen
    _ = session(edit benches[on - 1], procedure)
    specimen = benches[on - 1].specimen
  }

  specimen.uses_left()
}

test "a charge that's cut short is finished by its driver, under any number" {
  set_time_limit(120s)
  next: Procedure? = each(7, 8, none)
  for cut in every_cut(new_bench(), 7, session_ticks: 10) {
    expect left_after(cut.bench, 1, [(1, next)]) == if cut.has_moved and next != 7 { 8 } else { 9 }
  }
}

test "a session that finishes its driver's own charge is new, and leaves nothing owed" {
  set_time_limit(120s)
  for cut in every_cut(new_bench(), 7, session_ticks: 10) {
    var bench = copy cut.bench
    expect session(edit bench, 7).is_resumed == cut.has_moved
    expect session(edit bench, 8).uses_left == 8
  }
}

test "a use that another arm has resumed isn't taken up for a second procedure" {
  set_time_limit(120s)
  for cut in every_cut(new_bench(), 7, session_ticks: 10) {
    expect left_after(cut.bench, 1, [(2, 7), (2, 8), (1, 9)]) == 7
  }
}

test "a resumption leaves an unconfirmed use for its driver to take up later" {
  set_time_limit(120s)
  for cut in every_cut(new_bench(), 7, session_ticks: 10) {
    expect left_after(cut.bench, 1, [(2, 7), (1, 7), (1, 8)]) == 8
  }
}

test "an unconfirmed use that nobody has resumed outlasts another arm's procedure" {
  set_time_limit(120s)
  for cut in every_cut(new_bench(), 7, session_ticks: 0) {
    expect left_after(cut.bench, 1, [(2, 8), (1, 9)]) == 8
  }
}

test "a tool whose resumption is cut short can still resume, on either arm" {
  var first = new_bench()
  _ = session(edit first, 7)
  arm = each(1, 2)
  for cut in every_cut(Bench(Driver(2), first.specimen), 7, session_ticks: 0) {
    var bench = if arm == 1 { copy first } else { copy cut.bench }
    bench.specimen = cut.bench.specimen
    var other = copy bench
    report = session(edit bench, 7)
    expect report.is_resumed and report.uses_left == 9
    expect session(edit other, 8).uses_left == 8
  }
}

// Arm 1 is cut off as it confirms its seal, and arm 2 has a session on that use.
fn resumed_elsewhere() -> (Bench, Bench) {
  var first = new_bench()
  attach_under(edit first, 7)
  run_until(edit first, :charging)
  while first.specimen.chip.memory[102] != 0x5a {
    expect first.tick().motion == :refused and first.driver.status() == :charging
  }

  first.remove()
  var second = Bench(Driver(2), first.specimen)
  expect session(edit second, 7).is_resumed
  (first, second)
}

test "however the next charge is torn, a use that was resumed is never owed again" {
  set_time_limit(120s)
  (first, second) = resumed_elsewhere()
  for cut in every_cut(second, 8, session_ticks: 0) {
    var bench = copy first
    bench.specimen = cut.bench.specimen
    expect session(edit bench, 9).uses_left == cut.bench.specimen.uses_left() - 1
  }
}

test "a cut charge of a tool that has been resumed costs its driver's next session one use in all" {
  set_time_limit(120s)
  (_, second) = resumed_elsewhere()
  for cut in every_cut(second, each(8, none), session_ticks: 0) {
    expect left_after(cut.bench, 2, [(2, 9)]) == 8
  }
}

// Runs a stay under 8 until it's ready, with one read changed. Returns whether it came to that one.
fn run_with_misread(edit bench: Bench, read: Int, change: fn(u8) -> u8) -> Bool {
  var reads = 0
  attach_under(edit bench, 8)
  while bench.driver.status() is not (:ready | :failed(_)) {
    var sensors = bench.sense()
    if sensors.reply is :read(byte) {
      if reads == read { sensors.reply = :read(change(byte)) }
      reads += 1
    }

    bench.apply(bench.driver.tick(sensors, Pose {}))
  }

  read < reads
}

test "whichever read is wrong, another procedure's session is new" {
  set_time_limit(120s)
  var first = new_bench()
  for _ in 0..each(1, 2) { _ = session(edit first, 7) }

  // These are the bytes that could pass for the other number, a flag, a mark or an arm.
  wrong = each(u8(8), 0, 2, 0x5a, 0xa5)
  var read = 0
  loop {
    var bench = Bench(Driver(2), first.specimen)
    if not run_with_misread(edit bench, read, byte => if byte == wrong { ~byte } else { wrong }) {
      break
    }

    expect bench.driver.report() is some(report) and not report.is_resumed and report.uses_left == 8
    bench.remove()
    expect session(edit bench, 8).is_resumed and bench.specimen.uses_left() == 8
    read += 1
  }

  expect read > 512
}

type Place = Int where 0 <= it <= 2
type ChargeTick = Int where 0 <= it <= 120

// The tool is put on one of three arms, under one of two numbers or none, and pulled off so many
// ticks into its charge.
data Visit { arm: Place, number: Place, ticks: ChargeTick, torn: u8?, is_restarted: Bool }
type Visits = List<Visit> where it.size <= 20

test "on any mix of arms, restarts and removals, no procedure is free and every return is" (
  visits: Visits,
) {
  set_time_limit(120s)
  var specimen = Specimen(forceps(rated_uses: 20))
  var benches = List.filled_by(3, at => Bench(Driver(u8(at + 1)), specimen))
  var last: Procedure? = none, may_return = false, procedures = 0
  numbers: [Procedure?; 3] = [0, 0xffff_ffff, none]
  for visit in visits {
    edit bench = benches[visit.arm]
    if visit.is_restarted { bench.driver = Driver(u8(visit.arm + 1)) }
    procedure = numbers[visit.number]
    bench.specimen = specimen
    attach_under(edit bench, procedure)
    run_until(edit bench, :charging)
    for _ in 0..visit.ticks { _ = bench.tick() }
    expect bench.driver.status() is :charging | :ready
    has_moved = bench.driver.status() == :ready
    bench.remove(visit.torn)

    is_same = procedure is not none and procedure == last
    if is_same and may_return { expect bench.specimen.uses_left() == specimen.uses_left() }
    specimen = bench.specimen
    may_return = has_moved or (is_same and may_return)
    if has_moved { last = procedure }
    if has_moved and not is_same { procedures += 1 }
    expect specimen.uses_left() <= 20 - procedures
  }
}
