// What an onlooker with the same sensors would have seen of one disk. Only proofs use this, to say
// what "proved engagement" means without looking at how the driver goes about it.

import ./units { Position, Sample }

pub data Evidence {
  last_position: Position = 0,
  most_torque: i16 = 0,
  least_torque: i16 = 0,

  // Friction opposes the motion, so it can't move either of these from 0.
  most_while_turning_back: i16 = 0,
  least_while_turning_forward: i16 = 0,
}

pub spec fn Evidence.after(self, sample: Sample) -> Evidence {
  Evidence {
    last_position: sample.position,
    most_torque: max(@most_torque, sample.torque),
    least_torque: min(@least_torque, sample.torque),
    most_while_turning_back: if sample.position < @last_position {
      max(@most_while_turning_back, sample.torque)
    } else {
      @most_while_turning_back
    },
    least_while_turning_forward: if sample.position > @last_position {
      min(@least_while_turning_forward, sample.torque)
    } else {
      @least_while_turning_forward
    },
  }
}

// The disk has carried the proof torque, and a quarter of it pushed the motor back as it retreated.
pub spec fn Evidence.holds_forward(self, proof: Int) -> Bool {
  @most_torque >= proof and 4 * @most_while_turning_back >= proof
}

pub spec fn Evidence.holds_back(self, proof: Int) -> Bool {
  @least_torque <= -proof and 4 * @least_while_turning_forward <= -proof
}

pub spec fn Evidence.holds_both_ways(self, proof: Int) -> Bool {
  @holds_back(proof) and @holds_forward(proof)
}
