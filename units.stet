// The fixed-point units that the whole package uses. Angles are in millidegrees, and torques in
// millinewton-meters (mN·m). A disk that turns forward, to a larger angle, winds its cable in.

pub module

pub const degree = 1000
pub const full_turn = 360 * degree

pub const disk_count = 4
pub type DiskIndex = Int where 0 <= it < disk_count

// A motor's angle from its encoder's zero, which may be anywhere within three million turns.
pub type Position = Int where -(1 << 40) <= it <= 1 << 40

// Where a motor is told to go. It may be a little past the range of a Position.
pub type Target = Int where -(1 << 41) <= it <= 1 << 41

// An angle that's worked out from readings. Wild ones can put it far out of a motor's range.
internal type Extrapolated = Int where -(1 << 61) <= it <= 1 << 61

// One motor's sensors at one tick. The torque is positive when the motor pushes forward.
pub data Sample { position: Position, torque: i16 }

// A wrist's angles. It's straight when all three are 0.
pub data Pose { pitch: i32 = 0, yaw: i32 = 0, grip: i32 = 0 }

pub table Direction | sign: Sign {
  back              | -1
  forward           | 1
}

type Sign = Int where -1 <= it <= 1

// How far a motor's target moves in one tick while the driver is testing a tool.
pub type Nudge = Int where -degree <= it <= degree
