// What a tool says about itself, in the first half of its 256-byte memory. Numbers are
// little-endian.
//
//   at   bytes
//   0    4      "WRS1"
//   4    4      serial
//   8    2      rated_uses
//   10   2 x 3  pretension, proof and overload
//   16   2      flex
//   18   2      max_step
//   20   4 x 2  the least and the most travel
//   28   4 x 2  the least and the most stretch
//   36   14 x 4 each cable's pitch, yaw and grip (2 each, signed), max_pay_out and max_pull (4 each)
//   92   4      the CRC-32 of all the above

pub module

import crc
import ./units { degree, disk_count }

pub const memory_size = 256
pub const max_uses = 64

const magic = "WRS1"
const cables_at = 36
const cable_size = 14
const checksum_at = 92

pub type Memory = [u8; memory_size]

// A coupling of this much turns a disk one degree for each degree of the wrist.
pub const coupling_one = 4096

pub type Uses = Int where 0 <= it <= max_uses
pub type Flex = Int where 0 <= it <= 10_000

// A disk turns less than a full turn between its stops. That's how a bump on its face, which an
// uncaught peg meets from both sides, is told from two real stops.
pub type Span = Int where 0 <= it <= 300 * degree
pub type Stretch = Int where 1 <= it <= 30 * degree
pub type Step = Int where 1 <= it <= 2 * degree

// A weaker torque would be lost in a sensor's noise.
pub type Load = Int where 20 <= it <= 30_000

pub data Torques {
  pretension: Load,  // What each cable carries when the wrist is straight.
  proof: Load,       // What each disk has to hold, in both directions.
  overload: Load,    // Any more than this stops the tool.
} where are_spaced(pretension, proof, overload)

// One row of the coupling matrix, and how far that cable's disk may turn from straight.
pub data Cable { pitch: i16, yaw: i16, grip: i16, max_pay_out: Span, max_pull: Span }

pub data Tool {
  serial: u32,  // No two tools have the same one.
  rated_uses: Uses,
  torques: Torques,
  // The load that bending the wrist adds to a cable, in µN·m for each degree of its disk.
  flex: Flex,
  max_step: Step,    // The furthest that a disk may turn in one tick as the wrist moves.
  min_travel: Span,  // From a disk's back stop to its taut cable, both at the proof torque.
  max_travel: Span,
  min_stretch: Stretch,  // How far a disk turns between the pretension and the proof torque.
  max_stretch: Stretch,
  cables: [Cable; disk_count],
}

pub type Setting = rated_uses | torques | flex | max_step | travel | stretch | cable_limits
pub type Unreadable = unknown_format | bad_checksum | bad_setting(Setting)

// Stretch is measured between the first two, and a probe overshoots the second a little.
fn are_spaced(pretension: Load, proof: Load, overload: Load) -> Bool {
  2 * pretension <= proof and 3 * proof <= 2 * overload
}

// Returns a setting that contradicts the others, so that even a sound tool would fail in use.
pub fn Tool.contradiction(self) -> Setting? {
  if @min_travel > @max_travel { return :travel }
  if @min_stretch > @max_stretch or @is_too_stiff_to_test() { return :stretch }
  for cable in @cables {
    reaches_back_stop = cable.max_pay_out + @max_stretch > @min_travel
    goes_slack = flex_load(@flex, cable.max_pay_out) > @torques.pretension / 2
    overloads = @torques.pretension + flex_load(@flex, cable.max_pull) > @torques.proof
    if reaches_back_stop or goes_slack or overloads { return :cable_limits }
  }

  none
}

// A cable has to stay loaded through a probe's half-degree retreat from the proof torque, and take
// ten of a tensioner's steps to reach its pretension.
fn Tool.is_too_stiff_to_test(self) -> Bool {
  to_pretension = @min_stretch * @torques.pretension / (@torques.proof - @torques.pretension)
  @min_stretch < 3 * degree / 4 or to_pretension < degree / 5
}

fn flex_load(flex: Flex, angle: Span) -> Int { flex * angle / (1000 * degree) }

// Returns a memory that describes this tool, and is otherwise zero.
pub fn encode(tool: Tool) -> Memory {
  var memory = [u8(0); memory_size]
  memory[..4].copy_from(magic)
  memory.store_le32(4, tool.serial)
  memory.store_le16(8, u16(tool.rated_uses))
  memory.store_le16(10, u16(tool.torques.pretension))
  memory.store_le16(12, u16(tool.torques.proof))
  memory.store_le16(14, u16(tool.torques.overload))
  memory.store_le16(16, u16(tool.flex))
  memory.store_le16(18, u16(tool.max_step))
  memory.store_le32(20, u32(tool.min_travel))
  memory.store_le32(24, u32(tool.max_travel))
  memory.store_le32(28, u32(tool.min_stretch))
  memory.store_le32(32, u32(tool.max_stretch))
  for index, cable in tool.cables {
    at = cables_at + index * cable_size
    memory.store_le16(at, u16.wrap(cable.pitch))
    memory.store_le16(at + 2, u16.wrap(cable.yaw))
    memory.store_le16(at + 4, u16.wrap(cable.grip))
    memory.store_le32(at + 6, u32(cable.max_pay_out))
    memory.store_le32(at + 10, u32(cable.max_pull))
  }

  memory.store_le32(checksum_at, checksum(memory))
  memory
}

pub fn decode(memory: Memory) -> Tool fails Unreadable {
  if not memory.starts_with(magic) { fail :unknown_format }
  if memory.load_le32(checksum_at) != checksum(memory) { fail :bad_checksum }

  tool = Tool {
    serial: memory.load_le32(4),
    rated_uses: Uses.of(memory.load_le16(8)) else fail :bad_setting(:rated_uses),
    torques: decode_torques(memory) else fail :bad_setting(:torques),
    flex: Flex.of(memory.load_le16(16)) else fail :bad_setting(:flex),
    max_step: Step.of(memory.load_le16(18)) else fail :bad_setting(:max_step),
    min_travel: Span.of(memory.load_le32(20)) else fail :bad_setting(:travel),
    max_travel: Span.of(memory.load_le32(24)) else fail :bad_setting(:travel),
    min_stretch: Stretch.of(memory.load_le32(28)) else fail :bad_setting(:stretch),
    max_stretch: Stretch.of(memory.load_le32(32)) else fail :bad_setting(:stretch),
    cables: decode_cables(memory) else fail :bad_setting(:cable_limits),
  }

  if tool.contradiction() is some(setting) { fail :bad_setting(setting) }
  tool
}

fn decode_torques(memory: Memory) -> Torques? {
  pretension = try Load.of(memory.load_le16(10))
  proof = try Load.of(memory.load_le16(12))
  overload = try Load.of(memory.load_le16(14))
  if are_spaced(pretension, proof, overload) {
    Torques { pretension, proof, overload }
  } else {
    none
  }
}

fn decode_cables(memory: Memory) -> [Cable; disk_count]? {
  var cables = [Cable { pitch: 0, yaw: 0, grip: 0, max_pay_out: 0, max_pull: 0 }; disk_count]
  for index in 0..disk_count {
    at = cables_at + index * cable_size
    cables[index] = Cable {
      pitch: i16.wrap(memory.load_le16(at)),
      yaw: i16.wrap(memory.load_le16(at + 2)),
      grip: i16.wrap(memory.load_le16(at + 4)),
      max_pay_out: try Span.of(memory.load_le32(at + 6)),
      max_pull: try Span.of(memory.load_le32(at + 10)),
    }
  }

  cables
}

fn checksum(memory: Memory) -> u32 { crc.crc32(0, memory[..checksum_at]) }
