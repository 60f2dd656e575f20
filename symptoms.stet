// The faults that stop a tool, as README.md gives them. Only proofs use this. It shares no constant
// or helper with the driver, so that one slip can't change both.

import ./diagnosis { Diagnosis, DiskFault }
import ./history { History }
import ./motors { Samples, Targets }
import ./tool { Tool }
import ./units { DiskIndex, Sample, Target, degree }

pub spec fn is_under_a_quarter(sample: Sample, tool: Tool) -> Bool {
  4 * sample.torque < tool.torques.pretension
}

// From half to one and a half times the pretension.
pub spec fn is_near_pretension(sample: Sample, tool: Tool) -> Bool {
  2 * (sample.torque - tool.torques.pretension).abs() <= tool.torques.pretension
}

pub spec fn is_overloaded(sample: Sample, tool: Tool) -> Bool {
  sample.torque > tool.torques.overload or sample.torque < -tool.torques.overload
}

pub spec fn is_stalled(sample: Sample, target: Target) -> Bool {
  (sample.position - target).abs() > 10 * degree
}

// Whether a motor shows the fault that it's blamed for.
pub spec fn shows(fault: DiskFault, sample: Sample, target: Target, tool: Tool) -> Bool {
  match fault {
    :overloaded => is_overloaded(sample, tool)
    :motor_stalled => is_stalled(sample, target)
    else => false
  }
}

pub spec fn has_motor_fault(samples: Samples, targets: Targets, tool: Tool) -> Bool {
  any i, sample in samples {
    is_overloaded(sample, tool) or is_stalled(sample, targets[i])
  }
}

pub spec fn names_motor_fault(
  diagnosis: Diagnosis,
  samples: Samples,
  targets: Targets,
  tool: Tool,
) -> Bool {
  diagnosis is :disk(i, fault) and shows(fault, samples[i], targets[i], tool)
}

// Like `shows`, during the charge, when a cable may also be blamed for its tension.
pub spec fn shows_in_charge(fault: DiskFault, sample: Sample, target: Target, tool: Tool) -> Bool {
  is_far = not is_near_pretension(sample, tool)
  match fault {
    :tension_lost => is_far and sample.torque < tool.torques.pretension
    :too_tight => is_far and sample.torque > tool.torques.pretension
    else => shows(fault, sample, target, tool)
  }
}

// Whether a motor is overloaded, and none of its previous 100 readings was.
pub spec fn is_spike(sample: Sample, disk: DiskIndex, history: History, tool: Tool) -> Bool {
  is_overloaded(sample, tool) and every ticks in 1..=100 {
    not is_overloaded(Sample { ..sample, torque: history.torque_before(disk, ticks) }, tool)
  }
}

// A tick's samples, as though each motor with a spike had repeated its last torque.
pub spec fn with_repeats(samples: Samples, history: History, tool: Tool) -> Samples {
  [
    with_repeat(samples[0], 0, history, tool),
    with_repeat(samples[1], 1, history, tool),
    with_repeat(samples[2], 2, history, tool),
    with_repeat(samples[3], 3, history, tool),
  ]
}

spec fn with_repeat(sample: Sample, disk: DiskIndex, history: History, tool: Tool) -> Sample {
  if not is_spike(sample, disk, history, tool) { return sample }
  Sample { ..sample, torque: history.torque_before(disk, 1) }
}
