// A simulated bench: four motors, and a tool that can be snapped onto them and pulled off.

pub module

import ./simulation/chip
import ./simulation/disk
import ./tally { new_memory, uses_left }
import ./tool { Tool, Uses }
import ./units { Pose, disk_count }
import ./wrist { Driver, Output, Procedure, Sensors, Status }

pub type Strength = disk.Strength

pub type Angle = disk.Angle

pub type Condition = chip.Condition

pub type Face = disk.Face

pub type Build = disk.Build
pub type Chip = chip.Chip
pub type Disk = disk.Disk
pub type Patch = disk.Patch

// A tool as a physical thing, which may not live up to its description.
pub data Specimen { tool: Tool, builds: [Build; disk_count], chip: Chip }

pub fn Specimen.new(tool: Tool, builds: [Build; disk_count] = [Build {}; disk_count]) -> Specimen {
  Specimen { tool, builds, chip: Chip(new_memory(tool)) }
}

pub fn Specimen.uses_left(self) -> Uses { uses_left(@chip.memory, @tool.rated_uses) }

// What the last tick's output did with the motors.
type Motors = limp | starting_up | in_session

pub type Bench {
  pub driver: Driver,
  pub specimen: Specimen,
  pub disks: [Disk; disk_count],
  pub procedure: Procedure? = none,  // The number that the host gives at each tick.
  pub readonly is_attached: Bool = false,
  pub readonly is_wrist_held: Bool = false,
  motors: Motors = :limp,
  seed: Int,
}

// The tool starts off the motors. The seed decides the sensors' noise.
pub fn Bench.new(driver: Driver, specimen: Specimen, seed: Int = 0) -> Bench {
  Bench { driver, specimen, disks: [Disk(Build {}); disk_count], seed }
}

// Snaps the tool on, with its wrist held straight in a cannula. It comes out as a session begins.
pub fn Bench.attach(edit self) {
  for i, build in @specimen.builds {
    @seed +%= 1
    @disks[i] = Disk(build, @disks[i].position, @seed)
  }

  @is_attached = true
  @is_wrist_held = true
}

// Takes the wrist out of its cannula.
pub fn Bench.free_wrist(edit self) {
  tool = @specimen.tool
  for edit disk in @disks { disk.free_wrist(tool.torques.pretension, tool.flex) }
  @is_wrist_held = false
}

// Puts the wrist back in its cannula. If it was bent, straightening it turns any limp motors.
pub fn Bench.hold_wrist(edit self) {
  for edit disk in @disks { disk.hold_wrist(is_powered: @motors is not :limp) }
  @is_wrist_held = true
}

// Pulls the tool off, for one tick at least. A byte that was being written is left as `torn`, or
// unchanged if that's none.
pub fn Bench.remove(edit self, torn: u8? = none) {
  @specimen.chip.disconnect(torn)
  @is_attached = false
  _ = @tick()
}

pub fn Bench.tick(edit self, request: Pose = Pose {}) -> Output {
  output = @driver.tick(@sense(), request)
  @apply(output)
  output
}

// Ticks until the driver is ready, has failed or is waiting for the wrist, and returns which.
pub fn Bench.start_up(edit self) -> Status {
  require @is_attached

  while @driver.status() is not (:ready | :failed(_)) {
    _ = @tick()
    if @driver.status() is :waiting { break }
  }

  @driver.status()
}

// These are the two halves of a tick, for a program that calls the driver itself.
pub fn Bench.sense(edit self) -> Sensors {
  Sensors {
    is_tool_present: @is_attached,
    is_wrist_held: @is_wrist_held,
    procedure: @procedure,
    disks: [@disks[0].sense(), @disks[1].sense(), @disks[2].sense(), @disks[3].sense()],
    reply: @specimen.chip.poll(),
  }
}

pub fn Bench.apply(edit self, output: Output) {
  if output.transfer is some(transfer) { @specimen.chip.start(transfer) }
  if not output.is_powered {
    @motors = :limp
    return
  }

  if output.motion is not :refused and @motors is not :in_session { @free_wrist() }
  @motors = if output.motion is :refused { :starting_up } else { :in_session }
  for i in 0..disk_count { @disks[i].drive(output.targets[i]) }
}
