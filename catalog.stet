// A tool to try the driver with.

pub module

import ./tool { Cable, Tool, Torques, Uses, coupling_one }
import ./units { degree }

const half = coupling_one / 2
const three_quarters = 3 * coupling_one / 4

// Each jaw has a pair of cables. The pairs pull against each other to pitch the wrist.
pub fn forceps(serial: u32 = 1, rated_uses: Uses = 10) -> Tool {
  Tool {
    serial,
    rated_uses,
    torques: Torques { pretension: 100, proof: 220, overload: 400 },
    flex: 400,
    max_step: degree / 2,
    min_travel: 110 * degree,
    max_travel: 160 * degree,
    min_stretch: 3 * degree,
    max_stretch: 10 * degree,
    cables: [
      cable(three_quarters, coupling_one, half),
      cable(three_quarters, -coupling_one, -half),
      cable(-three_quarters, coupling_one, -half),
      cable(-three_quarters, -coupling_one, half),
    ],
  }
}

fn cable(pitch: i16, yaw: i16, grip: i16) -> Cable {
  Cable { pitch, yaw, grip, max_pay_out: 80 * degree, max_pull: 90 * degree }
}
