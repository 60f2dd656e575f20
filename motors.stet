// The four motors together, and the faults that stop a tool whenever they're powered.

import ./diagnosis { Diagnosis }
import ./tool { Tool }
import ./units { Sample, Target, degree, disk_count }

// This is five ticks' travel at the highest speed that a tool may ask for.
const max_lag = 10 * degree

pub type Samples = [Sample; disk_count]
pub type Targets = [Target; disk_count]

// Returns targets that leave the motors where they are.
pub fn at_rest(samples: Samples) -> Targets {
  [samples[0].position, samples[1].position, samples[2].position, samples[3].position]
}

pub fn check_motors(samples: Samples, targets: Targets, tool: Tool) fails Diagnosis {
  for i, sample in samples {
    if Int(sample.torque).abs() > tool.torques.overload { fail :disk(i, :overloaded) }
    if (targets[i] - sample.position).abs() > max_lag { fail :disk(i, :motor_stalled) }
  }
}
