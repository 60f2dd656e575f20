// One use pays for a whole procedure.

import wrist { Driver, Pose, Procedure, Sensors, Status, Transfer }
import ../bench { Bench, Build, Specimen }
import ../catalog { forceps }
import ../tool { Uses }
import ./helpers { attach_under, bench_at, new_bench, run_until, session, tick_with }

fn expect_new(edit bench: Bench, procedure: Procedure?, left: Uses) {
  report = session(edit bench, procedure)
  expect not report.is_resumed and report.uses_left == left
}

fn expect_resumed(edit bench: Bench, procedure: Procedure, left: Uses) {
  report = session(edit bench, procedure)
  expect report.is_resumed and report.uses_left == left
}

fn expect_used_up(edit bench: Bench, procedure: Procedure?) {
  attach_under(edit bench, procedure)
  for _ in 0..1000 { expect not bench.tick().is_powered }
  expect bench.driver.status() == :failed(:used_up)
  bench.remove()
}

test "a host that doesn't say gives no number" {
  expect bench_at(:ready).driver.report() is some(report) and report.procedure is none
}

test "the number that's given as a tool is attached holds until it's removed, even through a wait" {
  first: Procedure? = each(none, 7)
  var bench = new_bench()
  attach_under(edit bench, first)
  _ = bench.tick()
  bench.procedure = each(none, 8)
  run_until(edit bench, :tensioning)
  bench.free_wrist()
  expect bench.start_up() == :waiting
  bench.hold_wrist()
  expect bench.start_up() == :ready
  expect bench.driver.report() is some(report) and report.procedure == first

  bench.remove()
  expect session(edit bench, 7).uses_left == if first == 7 { 9 } else { 8 }
}

test "six sessions under one number cost one use" {
  var bench = new_bench()
  expect_new(edit bench, 7, 9)
  for _ in 0..5 { expect_resumed(edit bench, 7, 9) }
  expect_new(edit bench, 8, 8)
}

test "a tool resumes on any arm or driver, however many others have come between" {
  var first = new_bench()
  expect_new(edit first, 7, 9)
  var second = Bench(Driver(2), first.specimen)
  for serial in 2..=21 {
    first.specimen = Specimen(forceps(u32(serial)))
    expect_new(edit first, 7, 9)
  }

  expect_resumed(edit second, 7, 9)
  var replaced = Bench(Driver(1), second.specimen)
  expect_resumed(edit replaced, 7, 9)
}

test "after the presence signal drops, a tool waits for its cannula and resumes" {
  var bench = new_bench()
  attach_under(edit bench, 7)
  expect bench.start_up() == :ready and not bench.is_wrist_held
  bench.apply(bench.driver.tick(Sensors { ..bench.sense(), is_tool_present: false }, Pose {}))
  for _ in 0..5000 { expect not bench.tick().is_powered }
  expect bench.driver.status() == :waiting

  bench.hold_wrist()
  expect bench.start_up() == :ready and bench.specimen.uses_left() == 9
  expect bench.driver.report() is some(report) and report.is_resumed
}

test "a tool with no uses left can resume, and is refused under any other number" {
  var bench = new_bench(Specimen(forceps(rated_uses: 1)))
  expect_new(edit bench, 7, 0)
  expect_used_up(edit bench, 8)
  expect_used_up(edit bench, none)
  expect_resumed(edit bench, 7, 0)
}

test "only the latest session can be resumed" {
  var bench = new_bench()
  procedures: [Procedure?; 6] = [7, 8, 7, none, none, 7]
  for at, procedure in procedures { expect_new(edit bench, procedure, 9 - at) }
}

test "every byte of a number counts, and so does the number 0" {
  var bench = new_bench()
  procedures: [Procedure; 7] = [0, 0, 256, 65_536, 16_777_216, 4_294_967_295, 4_294_967_295]
  for at, left in [9, 9, 8, 7, 6, 5, 5] {
    expect session(edit bench, procedures[at]).uses_left == left
  }
}

test "a memory from before there were receipts keeps its count, and has nothing to resume" {
  var bench = new_bench()
  bench.specimen.chip.memory[128..134].copy_from([1, 0x5a, 1, 0x5a, 1, 0x5a])
  expect bench.specimen.uses_left() == 7
  expect_new(edit bench, 0, 6)
}

test "a tool with 64 uses lasts for 64 procedures" {
  var bench = new_bench(Specimen(forceps(rated_uses: 64)))
  for done in 0..64 {
    expect_new(edit bench, u32(done), 63 - done)
    expect_resumed(edit bench, u32(done), 63 - done)
  }

  expect_used_up(edit bench, 64)
}

test "a stay that ends before its charge neither earns a return nor forfeits one" {
  var bench = new_bench()
  bench.specimen.builds[2] = Build { misses: 99 }
  attach_under(edit bench, 7)
  run_until(edit bench, :failed(:disk(2, :not_caught)))
  bench.remove()
  expect bench.specimen.uses_left() == 10
  bench.specimen.builds[2] = Build {}
  expect_new(edit bench, 7, 9)
  memory = bench.specimen.chip.memory

  bench.specimen.builds[2] = Build { cable_stiffness: 0 }
  attach_under(edit bench, 7)
  run_until(edit bench, :failed(:disk(2, :cable_loose)))
  bench.remove()
  bench.specimen.builds[2] = Build {}

  attach_under(edit bench, 7)
  run_until(edit bench, :charging)
  expect tick_with(edit bench, [:torque(0, 151)]).motion == :refused
  expect bench.driver.status() == :failed(:disk(0, :too_tight))
  bench.remove()

  attach_under(edit bench, 7)
  bench.free_wrist()
  run_until(edit bench, :waiting)
  for _ in 0..5000 { expect not bench.tick().is_powered }
  bench.remove()

  attach_under(edit bench, 8)
  run_until(edit bench, :tensioning)
  bench.remove(torn: 0xff)
  expect bench.specimen.chip.memory == memory
  expect_resumed(edit bench, 7, 9)
}

test "every tick of a resumption has the charge's range of torque, even with nothing to write" {
  var steady = new_bench()
  for _ in 0..each(1, 2) { _ = session(edit steady, 7) }
  attach_under(edit steady, 7)
  run_until(edit steady, :charging)
  (torque, status) =
    each((49, Status.failed(:disk(0, :tension_lost))), (151, Status.failed(:disk(0, :too_tight))))
  while steady.driver.status() == :charging {
    var bench = copy steady
    output = tick_with(edit bench, [:torque(0, i16(torque))])
    expect bench.driver.status() == status and not output.is_powered and output.transfer is none
    bench.remove(torn: 0xff)
    expect_resumed(edit bench, 7, 9)
    _ = steady.tick()
  }
}

test "a tool that failed in its session resumes, and is measured afresh" {
  var bench = new_bench()
  attach_under(edit bench, 7)
  expect bench.start_up() == :ready
  bench.disks[2].build.cable_stiffness = 0
  for _ in 0..11 { _ = bench.tick() }
  expect bench.driver.status() == :failed(:disk(2, :tension_lost))
  bench.remove()

  bench.specimen.builds[2].cable_stiffness = 15
  report = session(edit bench, 7)
  expect report.is_resumed and (report.cables[2].stretch - 8000).abs() <= 200
}

// Runs a session, and returns the transfer that each tick of its charge started.
fn charge_transfers(edit bench: Bench, procedure: Procedure?) -> List<Transfer?> {
  attach_under(edit bench, procedure)
  run_until(edit bench, :charging)
  var transfers = List<Transfer?>()
  while bench.driver.status() == :charging { transfers.push(bench.tick().transfer) }
  expect bench.driver.status() == :ready
  bench.remove()
  transfers
}

// These were recorded from the driver before it knew of procedures.
test "a tool that's never given a number is charged in the same 17 ticks as ever" {
  var bench = new_bench()
  for arm in [u8(128), 130, 132] {
    var expected = List<Transfer?>.filled(17, none)
    for at in [0, 1, 7, 8] { expected[at] = :read(arm) }
    for at in [14, 15] { expected[at] = :read(arm + 1) }
    expected[2] = :write(arm, 1)
    expected[9] = :write(arm + 1, 0x5a)
    expect charge_transfers(edit bench, none) == expected
  }
}

// A byte takes 9 ticks to put right, or 2 if it already is.
test "a charge takes at most 200 ticks longer, and only a first resumption writes" {
  var bench = new_bench()
  expect charge_transfers(edit bench, 0x0101_0101).size == 66
  expect charge_transfers(edit bench, 0x0101_0101).size == 10
  expect charge_transfers(edit bench, 0x0101_0101) == [:read(101), :read(101), none]

  // This is the longest, since it has to write at every step.
  expect charge_transfers(edit bench, 0x0202_0202).size == 98
}
