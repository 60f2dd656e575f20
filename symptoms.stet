// The faults that stop a tool, as NOTES.md gives them. Only proofs use this. It shares no constant
// or helper with the driver, so that one slip can't change both.

import ./diagnosis { DiskFault }
import ./tool { Tool }
import ./units { Sample, Target, degree }

pub spec fn is_under_a_quarter(sample: Sample, tool: Tool) -> Bool {
  4 * sample.torque < tool.torques.pretension
}

// From half to one and a half times the pretension.
pub spec fn is_near_pretension(sample: Sample, tool: Tool) -> Bool {
  2 * (sample.torque - tool.torques.pretension).abs() <= tool.torques.pretension
}

pub spec fn is_overloaded(sample: Sample, tool: Tool) -> Bool {
  sample.torque > tool.torques.overload or sample.torque < -tool.torques.overload
}

pub spec fn is_stalled(sample: Sample, target: Target) -> Bool {
  (sample.position - target).abs() > 10 * degree
}

// Whether a motor shows the fault that it's blamed for.
pub spec fn shows(fault: DiskFault, sample: Sample, target: Target, tool: Tool) -> Bool {
  match fault {
    :overloaded => is_overloaded(sample, tool)
    :motor_stalled => is_stalled(sample, target)
    else => false
  }
}

// The same during the charge, when a cable may also be blamed for its tension.
pub spec fn shows_in_charge(fault: DiskFault, sample: Sample, target: Target, tool: Tool) -> Bool {
  is_far = not is_near_pretension(sample, tool)
  match fault {
    :tension_lost => is_far and sample.torque < tool.torques.pretension
    :too_tight => is_far and sample.torque > tool.torques.pretension
    else => shows(fault, sample, target, tool)
  }
}
