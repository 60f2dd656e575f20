// The wrist moves only once it's ready, goes where it's asked, and survives any input.

import wrist { Output, Pose, Sample, Sensors, degree }
import ../bench { Build, Specimen }
import ../catalog { forceps }
import ../simulation/disk { Disk }
import ../tool { Tool, Torques }
import ./helpers { Rating, attached, bench_at, longest_start_up, new_bench, run_until, stiff_tool }

type AnyAngle = Int where 0 <= it < 360 * degree
type AnyStart = Int where 0 <= it <= 120 * degree
type Stiffness = Int where 13 <= it <= 36
type Friction = Int where 0 <= it <= 16
type Misses = Int where 0 <= it <= 2

data SoundDisk {
  hole: AnyAngle,
  start: AnyStart,
  stiffness: Stiffness,
  friction: Friction,
  misses: Misses,
}

fn sound_tool(disks: [SoundDisk; 4]) -> Specimen {
  var specimen = Specimen(forceps())
  for i, disk in disks {
    specimen.builds[i] = Build {
      hole: disk.hole,
      start: disk.start,
      cable_stiffness: disk.stiffness,
      friction: disk.friction,
      misses: disk.misses,
    }
  }

  specimen
}

test "no request has any effect until every disk has been loaded both ways" (
  disks: [SoundDisk; 4],
  request: Pose,
) {
  var asked = attached(sound_tool(disks)), unasked = copy asked
  var least = [0; 4], most = [0; 4]
  loop {
    sensors = asked.sense()
    for i, sample in sensors.disks {
      least[i] = min(least[i], Int(sample.torque))
      most[i] = max(most[i], Int(sample.torque))
    }

    output = asked.driver.tick(sensors, request)
    if output.motion != :refused { break }
    expect asked.driver.status() is not :failed(_)
    expect output == unasked.tick()
    asked.apply(output)
  }

  expect least.all(torque => torque <= -220) and most.all(torque => torque >= 220)
  expect asked.disks.all(disk => disk.is_caught and (disk.tension() - 100.0).abs() <= 3.0)
}

test "the cables' far ends go where the matrix says, whatever they stretch" (
  disks: [SoundDisk; 4],
) {
  var bench = bench_at(:ready, sound_tool(disks))
  for _ in 0..200 {
    _ = bench.tick(Pose { pitch: 40 * degree, yaw: 35 * degree, grip: 10 * degree })
  }

  // Without the allowance for stretch, the first would be short by up to 2 degrees.
  for i, expected in [70, -10, 0, -60] {
    expect (bench.disks[i].cable_travel() - expected * degree).abs() <= degree / 4
  }
}

test "no run of requests strains or slackens a sound tool" (
  disks: [SoundDisk; 4],
  requests: [Pose; 6],
) {
  var bench = bench_at(:ready, sound_tool(disks))
  for request in requests {
    for _ in 0..350 {
      expect bench.tick(request).motion != :refused
      expect bench.disks.all(disk => 60.0 <= disk.tension() <= 140.0)
    }
  }
}

// Each column of the forceps' matrix adds up to 0, so a sum that doesn't is cables fighting.
test "a slow tool's cables don't pull against each other on the way" {
  var bench = bench_at(:ready, Specimen(Tool { ..forceps(), flex: 0, max_step: 20 }))
  at_home = bench.tick().targets.sum()
  for _ in 0..4000 {
    output = bench.tick(Pose { pitch: 34 * degree, yaw: 26 * degree, grip: 50 * degree })
    expect output.motion == :followed and (output.targets.sum() - at_home).abs() <= 4
  }
}

// Returns a sound tool, whose cables stretch what its description says, give or take a tenth.
fn described_truly(rating: Rating, build: Build) -> Specimen {
  stretch = rating.rise() * degree / build.cable_stiffness
  Specimen(rating.tool(stretch * 9 / 10, stretch * 11 / 10), [build; 4])
}

test "a strong tool with stiff cables isn't rammed past its overload" {
  build = Build { cable_stiffness: 2400, slack: 120 * degree + each(0..8) * 50 }
  var bench = attached(described_truly(Rating { proof: 3000, ratio: 5 }, build))
  expect bench.start_up() == :ready
}

type Percent = Int where 0 <= it <= 10

test "a sound tool of any strength is tensioned, unless it's refused as too stiff to test" (
  rating: Rating,
  friction: Percent,
  slack: u8,
) {
  pretension = rating.pretension()
  for stretch in [200, 500, 850, 1200, 3000, 8000, 25_000] {
    build = Build {
      cable_stiffness: (rating.rise() * degree).ceil_div(stretch),
      friction: pretension * friction / 100,
      noise: pretension / 50,
      slack: 120 * degree + 2 * Int(slack),
    }

    var bench = attached(described_truly(rating, build))
    while bench.driver.status() is :no_tool | :reading { _ = bench.tick() }
    if bench.driver.status() == :failed(:description(:bad_setting(:stretch))) {
      expect stretch < 850 or pretension * degree / build.cable_stiffness < degree / 4
    } else {
      run_until(edit bench, :charging)
      expect bench.disks.all(disk => (disk.tension() / F64(pretension) - 1.0).abs() <= 0.1)
      expect bench.start_up() == :ready
    }
  }
}

test "a motor may start far from its encoder's zero" {
  var bench = new_bench()
  bench.disks = [Disk(Build {}, each(-1, 1) * ((1 << 40) - 1000 * degree)); 4]
  bench.attach()
  expect bench.start_up() == :ready
}

// Wild readings soon stop the driver, so this also tries ones that are just within its limits.
test "whatever the sensors say, no target jumps" (
  ticks_in: u16,
  garbage: List<(Sensors, Pose)>,
  is_plausible: Bool,
) {
  var bench = attached(), last = bench.tick()
  for _ in 0..Int(ticks_in) * 37 % 3500 { last = bench.tick() }
  for (wild, request) in garbage {
    sensors = if is_plausible { plausible(wild, last) } else { wild }
    output = bench.driver.tick(sensors, request)
    for i, target in output.targets {
      if output.is_powered and last.is_powered {
        expect (target - last.targets[i]).abs() <= degree / 2
      } else {
        expect target == sensors.disks[i].position
      }
    }

    last = output
  }
}

fn plausible(wild: Sensors, last: Output) -> Sensors {
  var sensors = Sensors { ..wild, is_tool_present: true }
  for i, sample in wild.disks {
    position = last.targets[i] + sample.position % (10 * degree)
    sensors.disks[i] = Sample { position, torque: sample.torque % 400 }
  }

  sensors
}

// A soft cable has further to go at each step of tensioning. This one stretches nearly 30 degrees,
// which is the most that a description allows.
test "a tool is ready in 3.2 seconds, or in 9 with the softest cables" {
  soft = Tool {
    ..forceps(),
    torques: Torques { pretension: 148, proof: 296, overload: 450 },
    max_travel: 300 * degree,
    max_stretch: 30 * degree,
  }

  (specimen, ticks) = each(
    (Specimen(forceps()), 3200),
    (stiff_tool(), 3200),
    (Specimen(soft, [Build { cable_stiffness: 5, friction: 0, noise: 0 }; 4]), 9000),
  )

  var bench = attached(specimen)
  for _ in 0..ticks { _ = bench.tick() }
  expect bench.driver.status() == :ready
}

// The motors follow their targets here, so that the driver keeps going.
test "whatever the torques are, start-up ends within 200 seconds" (
  torques: List<[i8; 4]>,
  hold: u8,
) {
  var bench = attached(), targets = bench.tick().targets
  for tick in 0..longest_start_up {
    var sensors = bench.sense()
    pattern = if torques.is_empty() {
      [i8(0); 4]
    } else {
      torques[tick / (1 + Int(hold)) % torques.size]
    }

    for i in 0..4 {
      sensors.disks[i] = Sample { position: targets[i], torque: 3 * i16(pattern[i]) }
    }

    output = bench.driver.tick(sensors, Pose {})
    if output.transfer is some(transfer) { bench.specimen.chip.start(transfer) }
    if bench.driver.status() is :failed(_) | :ready { break }
    targets = output.targets
  }

  expect bench.driver.status() is :failed(_) | :ready
}

test "friction just under the proof torque is the slowest case, and still ends" {
  var bench = attached(Specimen(forceps(), [Build { face_friction: 215, misses: 99 }; 4]))
  for _ in 0..longest_start_up { _ = bench.tick() }
  expect bench.driver.status() is :failed(:disk(_, :not_caught))
}
