// A tool is refused unless each disk can pay its cable out to the limit, short of its back stop.

import wrist { Pose, degree }
import ../bench { Bench, Build, Specimen }
import ../catalog { forceps }
import ../tool { Tool, Torques }
import ../units { DiskIndex }
import ./helpers { Design, Rating, attached, refusal }

// A default disk is caught at 90 degrees, when it's 60 from its back stop.
const back_stop = 30 * degree

fn specimen_of(tool: Tool, cable_stiffness: Int, slack: Int) -> Specimen {
  Specimen(tool, [Build { cable_stiffness, slack: slack * degree }; 4])
}

// The bench's stop gives 50 degrees under this proof torque, and all of that counts as travel.
fn strong() -> Tool {
  Tool { ..forceps(), torques: Torques { pretension: 600, proof: 3000, overload: 4500 } }
}

fn short() -> Tool { Tool { ..forceps(), min_travel: 90 * degree } }

// Each of these poses is scaled back, until one of the disks has paid out all that it may.
fn expect_reaches_its_limits(take bench: Bench, size: i32, ticks: Int) {
  expect bench.start_up() == :ready and bench.specimen.uses_left() == 9
  for (pitch, yaw) in [(size, size), (size, -size), (-size, size), (-size, -size)] {
    for _ in 0..ticks {
      expect bench.tick(Pose { pitch, yaw }).motion is :scaled_back(_)
      expect bench.disks.all(disk => disk.position >= back_stop)
    }
  }
}

test "a tool with no room to pay a cable out is refused" {
  specimen = each(
    specimen_of(strong(), 400, 60),
    specimen_of(strong(), 400, 70),
    specimen_of(short(), 13, 71),
  )

  expect refusal(attached(specimen, each(0..100))) is :disk(_, :jammed)
}

test "a tool with room to spare reaches its limits" {
  specimen = each(
    specimen_of(strong(), 400, 90),
    specimen_of(short(), 13, 85),
    specimen_of(forceps(), 13, 95),
  )

  expect_reaches_its_limits(attached(specimen, each(0..100)), 60 * degree, 1000)
}

type PayOut = Int where 50 * degree <= it <= 80 * degree
type Room = Int where -20 * degree <= it <= 20 * degree
type Percent = Int where 0 <= it <= 10

// One disk has `room` between its back stop and its cable's limit, and the others have plenty.
fn expect_keeps_off_its_stop(
  design: Design,
  index: DiskIndex,
  max_pay_out: PayOut,
  room: Room,
  noise: Percent,
  seed: u8,
) {
  drawn = design.specimen()
  var tool = Tool { ..drawn.tool, min_travel: max_pay_out + drawn.tool.max_stretch }
  for edit cable in tool.cables { cable.max_pay_out = max_pay_out }

  pretension = tool.torques.pretension
  build = Build { ..drawn.builds[0], hole: back_stop, start: 0, noise: pretension * noise / 100 }
  var specimen = Specimen(tool, [build; 4])
  specimen.builds[index].slack = max_pay_out + room - pretension * degree / build.cable_stiffness

  // This is the room that README.md asks for, from a home that the noise has moved. The travel has
  // to be in range too, and the stop's give and the cable's stretch are part of that.
  (proof, noise_load) = (tool.torques.proof, build.noise * degree)
  stretch = (proof - pretension) * degree / build.cable_stiffness
  give = proof * degree / 60 + stretch
  is_roomy = room >= 2 * degree + 10 * noise_load / 60 + noise_load / build.cable_stiffness
    and room + give / 2 >= tool.max_stretch
  bench = attached(specimen, seed)
  var trial = copy bench
  status = trial.start_up()

  // Noise at both ends of the stretch can take a cable out of its range, whatever room it has.
  blur = 2 * noise_load / build.cable_stiffness + degree / 20
  if status is :failed(:disk(_, :too_stiff)) and stretch - blur < tool.min_stretch { return }
  if status is :failed(:disk(_, :too_stretchy)) and stretch + blur > tool.max_stretch { return }
  if status == :ready or is_roomy {
    expect_reaches_its_limits(bench, 300 * degree, 400)
  } else {
    expect refusal(bench) is :disk(_, :jammed)
  }
}

test "whatever the tool, no accepted request drives a disk into its back stop" (
  design: Design,
  index: DiskIndex,
  max_pay_out: PayOut,
  room: Room,
  noise: Percent,
  seed: u8,
) {
  expect_keeps_off_its_stop(design, index, max_pay_out, room, noise, seed)
}

test "noise that the gauge's pass doesn't all show makes no room where there's none" {
  design = Design {
    rating: Rating { proof: 5773, ratio: 2 },
    stretch: 1000,
    halvings: 1,
    leeway: 12,
  }

  expect_keeps_off_its_stop(design, 0, 65_385, 0, 10, 1)
}
