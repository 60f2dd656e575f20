// A simulated motor, and the tool's disk and cable that it may catch. The tool's disk turns freely
// from its back stop until its cable goes taut, and with no cable, on to a far stop.

import random
import ../units { Position, Sample, Target, degree, full_turn }

const far_stop = 330 * degree
const stop_stiffness = 60  // In mN·m for each degree, like every stiffness here.

// Friction takes this much movement to build up, so over a short distance it feels like a spring.
const presliding = degree / 20

pub type Angle = Int where -full_turn <= it <= full_turn

// A torque in mN·m, or a stiffness, up to what a sensor could report.
pub type Strength = Int where 0 <= it <= 32_767

// What an uncaught peg meets as it slides over the tool's disk. Angles are from where it starts.
pub type Face =
  | smooth
  | rough(Patch)
  | bump(Angle)  // It pushes back from either side, as a real stop does.

pub data Patch { from: Angle, width: Angle, friction: Strength }

// The defaults are for a sound disk of the catalog's forceps.
pub data Build {
  hole: Angle = 90 * degree,       // How far ahead of the peg its hole starts.
  start: Angle = 60 * degree,      // How far from its back stop the tool's disk starts.
  slack: Angle = 120 * degree,     // From the back stop to where the cable goes taut.
  cable_stiffness: Strength = 20,  // A broken cable has 0.
  friction: Strength = 8,          // The tool's own, once the peg has caught.
  face_friction: Strength = 15,    // Until then.
  face: Face = :smooth,
  misses: Size = 0,               // How many times the peg passes its hole before it drops in.
  pops_out_at: Strength? = none,  // The cable's load at which a worn peg lets go.
  noise: Strength = 2,            // The torque sensor's largest error.
  is_motor_stuck: Bool = false,
}

// Once it's out of its cannula, the wrist yields to a cable like a weak spring.
data FreeWrist { pretension: Strength, flex: Strength }

pub type Disk {
  pub build: Build,  // Change this to break something in the middle of a session.
  pub readonly position: Position,
  pub readonly is_caught: Bool = false,
  origin: Position,
  angle: Int,  // The tool's disk, from its back stop.
  hole: Int,   // The peg and its hole line up at this position, and whole turns from it.
  passes: Int = 0,
  shear: Int = 0,  // How far friction has built up, and in which direction.
  wrist: FreeWrist? = none,
  rng: random.Rng,
}

pub fn Disk.new(build: Build, position: Position = 0, seed: Int = 0) -> Disk {
  Disk {
    build,
    position,
    origin: position,
    angle: build.start,
    hole: position + build.hole,
    rng: random.new(seed),
  }
}

// Runs the motor for one tick. Its servo covers half of the distance that's left.
pub fn Disk.drive(edit self, target: Target) {
  if @build.is_motor_stuck { return }
  from = @position
  @position = target - (target - from) / 2
  @shear = (@shear + @position - from).clamp(-presliding, presliding)

  if not @is_caught and @has_passed_hole(from) {
    @passes += 1
    @is_caught = @passes > @build.misses
    @hole += (max(from, @position) - @hole).floor_div(full_turn) * full_turn
  }

  if not @is_caught { return }
  @angle += @position - @hole
  @hole = @position
  if @build.pops_out_at is some(limit) and @tension() > F64(limit) { @pop_out() }
}

fn Disk.has_passed_hole(self, from: Position) -> Bool {
  (from - @hole).floor_div(full_turn) != (@position - @hole).floor_div(full_turn)
}

// The cable spins the tool's disk back until it's slack.
fn Disk.pop_out(edit self) {
  @is_caught = false
  @hole -= @angle - @build.slack
  @angle = @build.slack
}

pub fn Disk.sense(edit self) -> Sample {
  friction = if @is_caught { @build.friction } else { @face_friction() }
  load = if @is_caught { @caught_load() } else { @bump_load() }
  noise = @rng.between(-@build.noise, @build.noise)
  torque = load + F64(friction * @shear) / F64(presliding) + F64(noise)

  // A real sensor saturates too.
  Sample { position: @position, torque: i16(torque.round().to_int_clamped(-32_768, 32_767)) }
}

fn Disk.face_friction(self) -> Int {
  match @build.face {
    :rough(patch) if (@position - @origin - patch.from).floor_mod(full_turn) < patch.width =>
      patch.friction
    else => @build.face_friction
  }
}

fn Disk.bump_load(self) -> F64 {
  :bump(at) = @build.face else return 0.0
  half_width = 10 * degree
  past_center = (@position - @origin - at + full_turn / 2).floor_mod(full_turn) - full_turn / 2
  spring(stop_stiffness, half_width - past_center.abs()) * F64(-past_center.sign())
}

fn Disk.caught_load(self) -> F64 {
  @tension() + spring(stop_stiffness, @angle - far_stop) - spring(stop_stiffness, -@angle)
}

fn spring(stiffness: Int, depth: Int) -> F64 { F64(stiffness * max(depth, 0)) / F64(degree) }

// The cable's load on the disk, in mN·m.
pub fn Disk.tension(self) -> F64 {
  spring(@build.cable_stiffness, @angle - @build.slack - @cable_travel())
}

// Takes the wrist out of its cannula. Its flex is in µN·m for each degree.
pub fn Disk.free_wrist(edit self, pretension: Strength, flex: Strength) {
  @wrist = FreeWrist { pretension, flex }
}

// Puts the wrist back in its cannula, which straightens it. That draws out a cable that was wound
// in, and a limp motor turns with it. A powered one stays put, and strains its cable.
pub fn Disk.hold_wrist(edit self, is_powered: Bool) {
  drawn = @cable_travel()
  @wrist = none
  if is_powered or not @is_caught or drawn <= 0 { return }
  @position -= drawn
  @angle -= drawn
  @hole = @position
}

// How far the cable's far end has moved from straight, as an angle of the disk.
pub fn Disk.cable_travel(self) -> Int {
  wrist = @wrist else return 0
  stiffness = @build.cable_stiffness
  if stiffness == 0 { return 0 }
  excess_load = stiffness * (@angle - @build.slack) - wrist.pretension * degree
  excess_load * 1000 / (stiffness * 1000 + wrist.flex)
}
