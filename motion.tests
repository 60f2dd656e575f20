import ./catalog { forceps }
import ./tool { Cable }

// With no flex, stretch plays no part, so the numbers are easy to work by hand.
fn flexless_forceps() -> Mover {
  Mover(Tool { ..forceps(), flex: 0 }, [6 * degree; disk_count])
}

// Follows a request until the disks stop.
fn Mover.settle(edit self, request: Pose) -> Fraction {
  loop {
    before = @offsets()
    fraction = @follow(request)
    if @offsets() == before { return fraction }
  }
}

// A plain version in floats, of where the disks should end up. It leaves out rounding.
fn plain_goal(tool: Tool, stretches: [Stretch; disk_count], request: Pose) -> List<F64> {
  var wanted = List<F64>(), scale = 1.0
  for i, cable in tool.cables {
    pitch = F64(cable.pitch) * F64(request.pitch)
    yaw = F64(cable.yaw) * F64(request.yaw)
    grip = F64(cable.grip) * F64(request.grip)
    travel = (pitch + yaw + grip) / 4096.0
    added_load = F64(tool.flex) / 1000.0 * travel / 1000.0
    stiffness = F64(tool.torques.proof - tool.torques.pretension) / F64(stretches[i])
    offset = travel + added_load / stiffness
    if offset > F64(cable.max_pull) { scale = min(scale, F64(cable.max_pull) / offset) }
    if -offset > F64(cable.max_pay_out) { scale = min(scale, F64(cable.max_pay_out) / -offset) }
    wanted.push(offset)
  }

  wanted.map(offset => offset * scale)
}

test "each angle goes through its column of the matrix" {
  var mover = flexless_forceps()
  expect mover.settle(Pose { pitch: 20_000 }).is_whole()
  expect mover.offsets() == [15_000, 15_000, -15_000, -15_000]
  expect mover.settle(Pose { pitch: 20_000, yaw: -10_000, grip: 4000 }).is_whole()
  expect mover.offsets() == [7000, 23_000, -27_000, -3000]
}

test "a stretchier cable's disk turns further" {
  // At 60 degrees the wrist adds 24 mN·m, which is a fifth of what the stretch was measured over.
  var mover = Mover(forceps(), [3750, 7500, 3750, 7500])
  _ = mover.settle(Pose { yaw: 60_000 })
  expect mover.offsets() == [60_749, -61_499, 60_749, -61_499]
}

test "a request at a limit is followed, and one past it is scaled back as a whole" {
  var mover = flexless_forceps()
  expect mover.settle(Pose { yaw: 80_000 }).is_whole()
  expect not mover.settle(Pose { yaw: 80_001 }).is_whole()
  expect mover.offsets() == [80_000, -80_000, 80_000, -80_000]

  fraction = mover.settle(Pose { pitch: 80_000, yaw: 100_000 })
  expect fraction == Fraction { numerator: 80_000, denominator: 160_000 }
  expect mover.offsets() == [80_000, -20_000, 20_000, -80_000]
}

test "a cable with no room to pull allows none of a request that pulls it" {
  var tool = Tool { ..forceps(), flex: 0 }
  tool.cables[0].max_pull = 0
  var mover = Mover(tool, [6 * degree; disk_count])
  expect mover.settle(Pose { yaw: 1000 }).numerator == 0 and mover.offsets() == [0, 0, 0, 0]
  expect mover.settle(Pose { yaw: -1000 }).is_whole()
}

test "a jump is spread over ticks, with the disks in proportion" {
  var mover = flexless_forceps()
  _ = mover.follow(Pose { pitch: 40_000, yaw: 10_000 })
  expect mover.offsets() == [500, 250, -250, -500]
}

test "the largest request, through the largest matrix, doesn't overflow" {
  weight = each(i16(-32_768), 32_767)
  angle = each(i32(-2_147_483_648), 2_147_483_647)
  cable = Cable {
    pitch: weight,
    yaw: weight,
    grip: weight,
    max_pay_out: 300_000,
    max_pull: 300_000,
  }

  var tool = Tool { ..forceps(), flex: 10_000, cables: [cable; disk_count] }
  tool.torques.pretension = 20
  tool.torques.proof = 40
  var mover = Mover(tool, [30 * degree; disk_count])
  _ = mover.settle(Pose { pitch: angle, yaw: angle, grip: angle })
  expect mover.offsets().all(offset => offset.abs() == 300_000)
}

type Worn = Int where 3 * degree <= it <= 10 * degree

test "the disks end up where a plain version says" (
  stretches: [Worn; disk_count],
  poses: [Pose; 3],
) {
  measured: [Stretch; disk_count] = [stretches[0], stretches[1], stretches[2], stretches[3]]
  var mover = Mover(forceps(), measured)
  for request in poses {
    _ = mover.settle(request)
    for i, expected in plain_goal(forceps(), measured, request) {
      expect (F64(mover.offsets()[i]) - expected).abs() <= 5.0
    }
  }
}

test "no step is too long or passes a limit" (tool: Tool, stretch: Stretch, poses: List<Pose>) {
  var mover = Mover(tool, [stretch; disk_count])
  for request in poses {
    for _ in 0..20 {
      before = mover.offsets()
      _ = mover.follow(request)
      for i, cable in tool.cables {
        expect -cable.max_pay_out <= mover.offsets()[i] <= cable.max_pull
        expect (mover.offsets()[i] - before[i]).abs() <= tool.max_step
      }
    }
  }
}

type Degrees = i32 where -150 <= it <= 150

fn pose_of(angles: [Degrees; 3]) -> Pose {
  Pose { pitch: angles[0] * degree, yaw: angles[1] * degree, grip: angles[2] * degree }
}

// A hand is never quite still, so the request may tremble by a thousandth of a degree.
test "at any top speed, the disks keep to the line between two poses" (
  max_step: Step,
  from: [Degrees; 3],
  to: [Degrees; 3],
  trembles: Bool,
) {
  var mover = Mover(Tool { ..forceps(), max_step }, [6 * degree; disk_count])
  request = pose_of(to)
  var arrived = copy mover
  _ = arrived.settle(request)
  _ = mover.settle(pose_of(from))

  start = mover.offsets()
  way = List.filled_by(disk_count, i => arrived.offsets()[i] - start[i])
  longest = way.map(length => length.abs()).max() else panic("there are four")
  for tick in 1..=longest / max_step {
    _ = mover.follow(Pose { ..request, yaw: request.yaw + i32(Int(trembles) * tick % 2) })
    for i, offset in mover.offsets() {
      expect (offset - start[i] - way[i] * tick * max_step / longest).abs() <= 11
    }
  }
}
