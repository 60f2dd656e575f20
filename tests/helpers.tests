import wrist { Diagnosis, Driver, Output, Pose, Procedure, Report, Sensors, Status, degree }
import ../bench { Bench, Build, Specimen }
import ../catalog { forceps }
import ../tool { Load, Tool, Torques }
import ../units { DiskIndex }

// Its cables stretch one degree, where the forceps' stretch six.
pub fn stiff_tool() -> Specimen {
  tool = Tool {
    ..forceps(),
    torques: Torques { pretension: 100, proof: 400, overload: 800 },
    min_stretch: 750,
    max_stretch: 2 * degree,
  }

  Specimen(tool, [Build { cable_stiffness: 300 }; 4])
}

// The bench's back stop is too stiff for a weaker tool, and gives too far for a stronger one.
type Proof = Int where 100 <= it <= 6000
type Ratio = Int where 2 <= it <= 40

// How strong a tool is: its proof torque, and how many times its pretension that is.
pub data Rating { proof: Proof, ratio: Ratio }

pub fn Rating.pretension(self) -> Load { max(@proof / @ratio, 20) }

// The load that a cable's stretch is measured under.
pub fn Rating.rise(self) -> Int { @proof - @pretension() }

// Describes a tool of this strength, with travel enough for all that its stop and cable give.
pub fn Rating.tool(self, min_stretch: Int, max_stretch: Int) -> Tool {
  Tool {
    ..forceps(),
    torques: Torques {
      pretension: @pretension(),
      proof: @proof,
      overload: (3 * @proof).ceil_div(2),
    },
    flex: 0,
    max_travel: 300 * degree,
    min_stretch,
    max_stretch,
  }
}

type Halvings = Int where 0 <= it <= 5
type Stretch = Int where degree <= it <= 27 * degree
type Leeway = Int where 10 <= it <= 300

// What's drawn for a tool of any strength and stiffness. Halving the stretch favors stiff cables.
pub data Design { rating: Rating, stretch: Stretch, halvings: Halvings, leeway: Leeway }

// Returns a sound tool, whose description allows `leeway` percent more stretch than it has.
pub fn Design.specimen(self) -> Specimen {
  (pretension, rise) = (@rating.pretension(), @rating.rise())
  min_stretch = max(750, (200 * rise).ceil_div(pretension))
  cable_stiffness = (rise * degree).ceil_div(max(@stretch >> @halvings, min_stretch * 9 / 8))
  max_stretch = min(rise * degree / cable_stiffness * (100 + @leeway) / 100, 30 * degree)
  build = Build { cable_stiffness, friction: pretension / 12, noise: pretension / 50 }
  Specimen(@rating.tool(min_stretch, max_stretch), [build; 4])
}

// A bench gives each of its four disks the next seed, so these are spaced to share none.
pub fn new_bench(specimen: Specimen = Specimen(forceps()), seed: Int = 0) -> Bench {
  Bench(Driver(1), specimen, 4 * seed)
}

pub fn attached(specimen: Specimen = Specimen(forceps()), seed: Int = 0) -> Bench {
  var bench = new_bench(specimen, seed)
  bench.attach()
  bench
}

// No start-up takes longer than this, unless it waits for its wrist to be held.
pub const longest_start_up = 200_000

// Ticks until the driver has a status. The test fails if the tool fails in any other way first, if
// the status never comes, or if a request is accepted on the way to an earlier one than `ready`.
pub fn run_until(edit bench: Bench, goal: Status) {
  for _ in 0..longest_start_up {
    if bench.driver.status() == goal or bench.driver.status() is :failed(_) { break }
    if goal == :ready {
      _ = bench.tick()
    } else {
      expect bench.tick(Pose { yaw: degree }).motion == :refused
    }
  }

  expect bench.driver.status() == goal
}

// Returns a bench whose driver has just come to a status.
pub fn bench_at(goal: Status, specimen: Specimen = Specimen(forceps()), seed: Int = 0) -> Bench {
  var bench = attached(specimen, seed)
  run_until(edit bench, goal)
  bench
}

// Ticks through tensioning, until a cable has been let down and then pulled up to a load.
pub fn run_until_pulled(edit bench: Bench, disk: DiskIndex, load: F64) {
  pretension = F64(bench.specimen.tool.torques.pretension)
  var was_let_down = false
  while not was_let_down or bench.disks[disk].tension() < load {
    expect bench.driver.status() == :tensioning
    _ = bench.tick()
    if bench.disks[disk].tension() <= pretension { was_let_down = true }
  }
}

// What the sensors say in place of the bench's own reading.
pub type Misreading =
  | torque(DiskIndex, i16)
  | torque_off_by(DiskIndex, Int)
  | position_off_by(DiskIndex, Int)
  | no_reply

pub fn sense_with(edit bench: Bench, misreadings: [Misreading]) -> Sensors {
  var sensors = bench.sense()
  for misreading in misreadings {
    match misreading {
      :torque(disk, torque) => sensors.disks[disk].torque = torque
      :torque_off_by(disk, offset) => sensors.disks[disk].torque += i16(offset)
      :position_off_by(disk, offset) => sensors.disks[disk].position += offset
      :no_reply => sensors.reply = :pending
    }
  }

  sensors
}

pub fn tick_with(edit bench: Bench, misreadings: [Misreading], request: Pose = Pose {}) -> Output {
  sensors = sense_with(edit bench, misreadings)
  output = bench.driver.tick(sensors, request)
  bench.apply(output)
  output
}

// Ticks until the driver is ready or has failed, with the same misreadings at every tick.
pub fn start_up_with(
  edit bench: Bench,
  misreadings: [Misreading],
  request: Pose = Pose {},
) -> Status {
  for _ in 0..longest_start_up {
    if bench.driver.status() is :ready | :failed(_) { break }
    _ = tick_with(edit bench, misreadings, request)
  }

  bench.driver.status()
}

// The tool has to have failed in this way, and to stay stopped whatever it's asked.
pub fn expect_stopped(edit bench: Bench, diagnosis: Diagnosis) {
  expect bench.driver.status() == :failed(diagnosis)
  for _ in 0..50 {
    output = bench.tick(Pose { pitch: 20 * degree })
    expect output.motion == :refused and not output.is_powered and output.transfer is none
    for i, disk in bench.disks { expect output.targets[i] == disk.position }
  }

  expect bench.driver.status() == :failed(diagnosis)
}

// Returns why start-up refuses the bench's tool. That has to leave its memory, and so its uses, as
// they were.
pub fn refusal(take bench: Bench, misreadings: [Misreading] = []) -> Diagnosis {
  memory = bench.specimen.chip.memory
  status = start_up_with(edit bench, misreadings)
  :failed(diagnosis) = status else panic("the tool isn't refused, and its status is {status}")
  expect_stopped(edit bench, diagnosis)
  expect bench.specimen.chip.memory == memory
  diagnosis
}

pub fn attach_under(edit bench: Bench, procedure: Procedure?) {
  bench.procedure = procedure
  bench.attach()
}

// Attaches the bench's tool, and removes it once it's ready. The report has to be true.
pub fn session(edit bench: Bench, procedure: Procedure?) -> Report {
  attach_under(edit bench, procedure)
  expect bench.start_up() == :ready
  report = bench.driver.report() else panic("the driver is ready")
  bench.remove()
  expect report.procedure == procedure and report.uses_left == bench.specimen.uses_left()
  report
}
