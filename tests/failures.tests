// A tool that fails is stopped, and its diagnosis says which part failed and how.

import wrist { Diagnosis, Pose, degree }
import ../bench { Build, Specimen }
import ../catalog { forceps }
import ../diagnosis { DiskFault }
import ../tally { mark_address, used }
import ../tool { Tool, Torques }
import ./helpers {
  Misreading, attached, bench_at, expect_stopped, refusal, run_until_pulled, tick_with,
}

const bad_disks: List<(Build, DiskFault)> = [
  (Build { misses: 99 }, :not_caught),
  (Build { face_friction: 300 }, :only_friction),
  (Build { face_friction: 260, misses: 99 }, :only_friction),
  (Build { pops_out_at: 150 }, :holds_only(:back)),
  (Build { slack: 70 * degree }, :jammed),
  (Build { cable_stiffness: 0 }, :cable_loose),
  (Build { friction: 30 }, :cable_drags),
  (Build { cable_stiffness: 10 }, :too_stretchy),
  (Build { cable_stiffness: 50 }, :too_stiff),
  (Build { face_friction: 500 }, :overloaded),
  (Build { is_motor_stuck: true }, :motor_stalled),
]

test "one bad disk is named, and costs no use" {
  (build, fault) = bad_disks[each(0..bad_disks.size)]
  index = each(0..4)
  var specimen = Specimen(forceps())
  specimen.builds[index] = build
  expect refusal(attached(specimen)) == :disk(index, fault)
}

// As this friction changes sides, it briefly pushes against the motor's retreat, as a stop would.
test "friction over the proof torque on pegs that never catch isn't engagement" {
  builds = [Build { face_friction: 300, misses: 99 }; 4]
  expect refusal(attached(Specimen(forceps(), builds))) == :disk(0, :only_friction)
}

// The peg meets the bump, and is caught on its way to the cable, a sound disk's travel further on.
test "a bump doesn't stand in for the back stop of a disk that's jammed" {
  var specimen = Specimen(forceps())
  specimen.builds[0] = Build { face: :bump(-40 * degree), hole: 80 * degree, slack: 70 * degree }
  expect refusal(attached(specimen)) == :disk(0, :jammed)
}

test "a bad memory is named" {
  var specimen = Specimen(forceps())
  specimen.chip.condition = :dead
  expect refusal(attached(specimen)) == :memory(:silent)
  specimen.chip.condition = :noisy(9999)
  expect refusal(attached(specimen)) == :memory(:unsteady)
  specimen.chip.condition = :write_protected
  expect refusal(attached(specimen)) == :memory(:ignores_writes)

  specimen.chip.condition = :sound
  specimen.chip.memory[40] ^= 1
  expect refusal(attached(specimen)) == :description(:bad_checksum)
  specimen.chip.memory.fill(0xff)
  expect refusal(attached(specimen)) == :description(:unknown_format)

  expect refusal(attached(Specimen(Tool { ..forceps(), flex: 700 })))
    == :description(:bad_setting(:cable_limits))
  expect refusal(attached(Specimen(forceps(rated_uses: 0)))) == :used_up
}

test "a cable that snaps, or a peg that comes out, stops the wrist within eleven ticks" {
  var bench = bench_at(:ready)
  index = each(0..4)
  bench.disks[index].build = each(Build { cable_stiffness: 0 }, Build { pops_out_at: 10 })
  _ = bench.tick()  // The peg comes out as the motor is next driven.
  for _ in 0..11 { _ = bench.tick(Pose { yaw: 40 * degree }) }
  expect_stopped(edit bench, :disk(index, :tension_lost))
}

test "a cable that snaps at the height of its pull isn't said to drag" {
  var bench = bench_at(:tensioning)
  run_until_pulled(edit bench, 0, 210.0)
  for _ in 0..20 { _ = bench.tick() }
  bench.disks[0].build.cable_stiffness = 0
  expect bench.start_up() == :failed(:disk(0, :tension_lost))
}

test "whenever in start-up a cable snaps or a peg comes out, the diagnosis says so" {
  (broken, before_tensioning) = each(
    (Build { cable_stiffness: 0 }, DiskFault.cable_loose),
    (Build { pops_out_at: 10 }, DiskFault.holds_only(:back)),
  )

  var sound = attached()
  while sound.driver.status() is not (:charging | :ready | :failed(_)) {
    var bench = copy sound
    bench.disks[1].build = broken
    :failed(:disk(1, fault)) = bench.start_up() else panic("it's {bench.driver.status()}")
    expect fault == :tension_lost
      or (sound.driver.status() != :tensioning and fault == before_tensioning)
    expect bench.specimen.uses_left() == 10
    for _ in 0..5 { _ = sound.tick() }
  }

  expect sound.driver.status() == :charging
}

test "a cable that snaps at any tick of engaging is named, even in the last round" {
  set_time_limit(120s)
  var specimen = Specimen(forceps())
  specimen.builds[2] = Build { misses: 6 }
  var sound = bench_at(:engaging, specimen)
  while sound.driver.status() == :engaging {
    var bench = copy sound
    bench.disks[2].build.cable_stiffness = 0
    expect bench.start_up() is :failed(:disk(2, :cable_loose | :tension_lost))
    expect bench.specimen.uses_left() == 10
    _ = sound.tick()
  }

  expect sound.start_up() == :ready
}

test "a cable that snaps during the charge stops the tool at once, and costs it no use" {
  index = each(0..4)
  var charging = bench_at(:charging), is_marking = false
  while charging.driver.status() == :charging {
    var bench = copy charging
    bench.disks[index].build.cable_stiffness = 0
    _ = bench.tick()
    expect_stopped(edit bench, :disk(index, :tension_lost))

    // A write can't be called back. The driver owes that use, and the next session takes it up.
    expect bench.specimen.uses_left() == if is_marking { 9 } else { 10 }
    bench.remove()
    bench.attach()
    expect bench.start_up() == :ready and bench.specimen.uses_left() == 9

    if charging.tick().transfer == :write(mark_address(0), used) { is_marking = true }
  }

  expect is_marking
}

test "a cable that has slipped since it was measured is refused, and costs no use" {
  var bench = bench_at(:charging)
  (slack, fault) = each((123, DiskFault.tension_lost), (116, DiskFault.too_tight))
  bench.disks[2].build.slack = slack * degree
  _ = bench.tick()
  expect_stopped(edit bench, :disk(2, fault))
  expect bench.specimen.uses_left() == 10
}

test "a cable that has only slipped a degree gets its session" {
  var bench = bench_at(:charging)
  bench.disks[2].build.slack = each(121, 119) * degree
  expect bench.start_up() == :ready and bench.specimen.uses_left() == 9
}

test "the charge allows from half to one and a half times the pretension" {
  (pretension, torque) = each((100, 50), (100, 150), (101, 51), (101, 151))
  tool = Tool { ..forceps(), torques: Torques { ..forceps().torques, pretension } }
  var bench = bench_at(:charging, Specimen(tool)), beyond = copy bench
  while bench.driver.status() == :charging { _ = tick_with(edit bench, [:torque(0, i16(torque))]) }
  expect bench.driver.status() == :ready

  is_low = torque < pretension
  _ = tick_with(edit beyond, [:torque(0, i16(if is_low { torque - 1 } else { torque + 1 }))])
  expect_stopped(edit beyond, :disk(0, if is_low { :tension_lost } else { :too_tight }))
}

test "an overload or a stall in the charge is named before any cable's tension" {
  var bench = bench_at(:charging)
  index = each(0, 3)
  _ = tick_with(edit bench, [:torque(index, 401)])  // An overload that follows this isn't a spike.
  fault = each(DiskFault.overloaded, DiskFault.motor_stalled)
  symptom: Misreading = if fault == :overloaded {
    :torque(index, each(401, -401))
  } else {
    :position_off_by(index, 11 * degree)
  }

  _ = tick_with(edit bench, [:torque(0, each(49, 151)), symptom])
  expect_stopped(edit bench, :disk(index, fault))
}

test "in a session, tissue may take a cable's load far from its pretension" {
  var bench = bench_at(:ready)
  torque: i16 = each(30, 390)
  for _ in 0..1000 { _ = tick_with(edit bench, [:torque(0, torque)]) }
  expect bench.driver.status() == :ready
}

test "brief dips in a cable's load don't add up to a failure" {
  var bench = bench_at(:ready)
  for tick in 0..100 {
    output = if tick % 11 > 0 { tick_with(edit bench, [:torque(0, 0)]) } else { bench.tick() }
    expect output.motion == :followed
  }
}

test "an overload stops the wrist in its second tick" {
  var bench = bench_at(:ready)
  expect tick_with(edit bench, [:torque(3, 400)]).is_powered
  overload = Misreading.torque(3, each(401, -401, -32_768))
  expect tick_with(edit bench, [overload]).is_powered
  expect not tick_with(edit bench, [overload]).is_powered
  expect_stopped(edit bench, :disk(3, :overloaded))
}

test "an overload stops the motors at any tick of start-up, even the first that's powered" {
  index = each(0..4)
  var bench = attached()
  while bench.driver.status() != :ready {
    expect bench.driver.status() is not :failed(_)
    var overloaded = copy bench

    // In the charge, the first such reading is a spike.
    if bench.driver.status() == :charging {
      expect tick_with(edit overloaded, [:torque(index, 401)]).is_powered
    }

    expect not tick_with(edit overloaded, [:torque(index, 401)]).is_powered
    if bench.tick().is_powered {
      expect overloaded.driver.status() == :failed(:disk(index, :overloaded))
    }
  }
}

test "a motor that stalls in use is noticed" {
  var bench = bench_at(:ready)
  bench.disks[2].build.is_motor_stuck = true
  for _ in 0..25 { _ = bench.tick(Pose { yaw: 40 * degree }) }
  expect_stopped(edit bench, :disk(2, :motor_stalled))
}

test "a failure is forgotten once its tool is removed" {
  var bench = attached(Specimen(forceps(rated_uses: 0)))
  expect bench.start_up() == :failed(:used_up)
  bench.remove()
  bench.specimen = Specimen(forceps(serial: 2))
  bench.attach()
  expect bench.start_up() == :ready
}

test "a diagnosis reads as a sentence" {
  expect "{Diagnosis.disk(2, :not_caught)}" == "disk 2: its peg never caught"
  expect "{Diagnosis.memory(:silent)}" == "the tool's memory doesn't answer"
}
