import ./catalog { forceps }
import ./units { degree }

// This stop begins at 10 degrees, and takes 55 mN·m for each degree. A rough patch comes first.
test "a stop is traced back to where it begins, worked by hand" {
  torques = forceps().torques
  var stop = BackStop()
  for (position, torque) in [
    (40_000, -150),
    (10_000, 0),
    (8000, -109),
    (7000, -165),
    (6000, -220),
  ] {
    stop.record(Sample { position, torque: i16(torque) }, torques)
  }

  expect stop.position_at(0, torques) == 10 * degree
  expect stop.position_at(55, torques) == 11 * degree
  expect stop.position_at(-220, torques) == 6 * degree
}
