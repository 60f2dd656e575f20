// The stages of start-up in which the motors are powered: engaging, tensioning and charging. The
// use is charged last, so a tool that fails a check keeps it.

import ./admission { Admitted }
import ./bus { Reply, Transfer }
import ./charge { Charge }
import ./diagnosis { Diagnosis, DiskFault }
import ./eeprom { Eeprom, Event }
import ./engagement { Probe }
import ./evidence { Frame, Pull, Round, frame_of }
import ./ledger { Ledger }
import ./motors { Samples, Targets, at_rest, check_motors }
import ./session { Session }
import ./stay { Stay }
import ./symptoms { has_motor_fault, is_near_pretension, names_motor_fault, shows_in_charge }
import ./tally { used }
import ./tension { Calibrations, Tensioner, homes }
import ./tool { Tool }
import ./units { DiskIndex, Sample, disk_count }

pub type Engaging {
  pub readonly admitted: Admitted,
  pub readonly targets: Targets,
  pub readonly probes: [Probe; disk_count] = [Probe(); disk_count],
}

// The sweeps start from where the motors are.
pub fn Engaging.new(admitted: Admitted, samples: Samples) -> Engaging fails Diagnosis {
  targets = at_rest(samples)
  check_motors(samples, targets, admitted.tool)
  Engaging { admitted, targets }
}

pub fn Engaging.step(edit self, samples: Samples) fails Diagnosis {
  spec tool = (old @admitted).tool

  claim if has_motor_fault(samples, old @targets, tool) {
    fails diagnosis and names_motor_fault(diagnosis, samples, old @targets, tool)
  }

  // Each disk's trace goes on bearing out its probe.
  claim every disk: DiskIndex, trace: [Frame], round: Round {
    probe = (old @probes)[disk]
    if succeeds and probe.is_backed_by(trace, round, tool) {
      frame = frame_of(samples[disk], @targets[disk] - (old @targets)[disk])
      @probes[disk].is_backed_by(trace + [frame], probe.note(round, trace.size), tool)
    }
  }

  check_motors(samples, @targets, @admitted.tool)
  for i in 0..disk_count {
    @targets[i] += @probes[i].step(samples[i], @admitted.tool) catch fault { fail :disk(i, fault) }
  }
}

pub fn Engaging.is_done(self) -> Bool { @probes.all(probe => probe.is_engaged()) }

fn Engaging.tensioner(self, disk: DiskIndex) -> Tensioner {
  Tensioner(@targets[disk], @probes[disk].back_stop, @admitted.tool.cables[disk].max_pay_out)
}

pub type Tensioning {
  pub readonly admitted: Admitted,
  pub readonly targets: Targets,
  pub readonly tensioners: [Tensioner; disk_count],
}
  claim every i, tensioner in @tensioners {
    if tensioner.calibration() is some(calibration) { @targets[i] == calibration.home }
  }

pub fn Tensioning.new(engaged: Engaging) -> Tensioning {
  Tensioning {
    admitted: engaged.admitted,
    targets: engaged.targets,
    tensioners: [
      engaged.tensioner(0),
      engaged.tensioner(1),
      engaged.tensioner(2),
      engaged.tensioner(3),
    ],
  }
}

// Returns the calibrations once all four cables are tensioned.
pub fn Tensioning.step(edit self, samples: Samples) -> Calibrations? fails Diagnosis {
  spec tool = (old @admitted).tool

  claim if has_motor_fault(samples, old @targets, tool) {
    fails diagnosis and names_motor_fault(diagnosis, samples, old @targets, tool)
  }

  // Each disk's trace goes on bearing out its tensioner.
  claim every disk: DiskIndex, trace: [Frame], round: Round, pull: Pull {
    tensioner = (old @tensioners)[disk]
    if succeeds and tensioner.is_backed_by(trace, round, pull, tool) {
      frame = frame_of(samples[disk], @targets[disk] - (old @targets)[disk])
      @tensioners[disk].is_backed_by(trace + [frame], round, tensioner.note(pull, trace.size), tool)
    }
  }

  claim if succeeds and result is some(calibrations) {
    every i, tensioner in @tensioners {
      tensioner.calibration() == calibrations[i] and @targets[i] == calibrations[i].home
    }
  }

  check_motors(samples, @targets, @admitted.tool)
  for i in 0..disk_count {
    @targets[i] += @tensioners[i].step(samples[i], @targets[i], @admitted.tool) catch fault {
      fail :disk(i, fault)
    }
  }

  [a, b, c, d] = @tensioners
  [try a.calibration(), try b.calibration(), try c.calibration(), try d.calibration()]
}

// Each disk stays at its home while the bill is paid.
pub type Charging {
  pub readonly admitted: Admitted,
  pub readonly calibrations: Calibrations,
  charge: Charge,
}

pub fn Charging.new(
  admitted: Admitted,
  calibrations: Calibrations,
  edit ledger: Ledger,
) -> Charging {
  // A resumption spends nothing, and leaves any use that's owed for a later session.
  if not admitted.bill.is_resumption() { ledger.open(admitted.tool.serial, admitted.bill.slot) }
  Charging { admitted, calibrations, charge: Charge(admitted.bill, ledger.arm) }
}

pub fn Charging.targets(self) -> Targets { homes(@calibrations) }

// Whether the charge has read its last byte back.
pub fn Charging.is_paid(self) -> Bool { @charge.is_confirmed() }

// Whether the memory and the ledger are as this stage believes.
pub spec fn Charging.agrees_with(self, eeprom: Eeprom, ledger: Ledger, stay: Stay) -> Bool {
  stay.admits(@admitted)
    and stay.is_open(eeprom, ledger, @admitted.tool, @admitted.bill)
    and @charge.agrees_with(eeprom, ledger.arm)
    and @charge.keeps_to(stay.payment(@admitted.bill), eeprom.bytes)
}

// Takes one tick's samples, with any spikes passed over, and returns the transfer to start.
pub fn Charging.step(edit self, samples: Samples, reply: Reply) -> Transfer? fails Diagnosis {
  spec tool = (old @admitted).tool
  spec are_in_range = every sample in samples { is_near_pretension(sample, tool) }

  claim if has_motor_fault(samples, @targets(), tool) {
    fails diagnosis and names_motor_fault(diagnosis, samples, @targets(), tool)
  }

  claim if succeeds { are_in_range }
  claim if fails diagnosis {
    if diagnosis is :disk(i, fault) {
      shows_in_charge(fault, samples[i], @targets()[i], tool)
    } else {
      are_in_range
    }
  }

  claim if succeeds and @is_paid() {
    result is none and ((old self).is_paid() or reply == :read(used))
  }

  claim every eeprom: Eeprom, event: Event, ledger: Ledger, stay: Stay {
    if succeeds and (old self).agrees_with(eeprom, ledger, stay) and reply == eeprom.reply(event) {
      @agrees_with(eeprom.after(event, result), ledger, stay) and eeprom.can_start(event, result)
    }
  }

  check_motors(samples, @targets(), @admitted.tool)

  // The wrist is still, so a dip isn't excused. Waiting one out could cost a broken tool a use.
  for i, sample in samples {
    if tension_fault(sample, @admitted.tool) is some(fault) { fail :disk(i, fault) }
  }

  @charge.step(reply) catch fault { fail :memory(fault) }
}

// A session begins once it's paid for, in a tick whose real readings are all in range. One that was
// passed over as a spike may be the start of a true overload, so the use stays owed until then.
pub fn Charging.is_done(self, readings: Samples) -> Bool {
  @is_paid() and readings.all(reading => tension_fault(reading, @admitted.tool) is none)
}

pub fn Charging.begin_session(self, edit ledger: Ledger) -> Session {
  if not @admitted.bill.is_resumption() { ledger.close(@admitted.tool.serial) }
  Session(@admitted, @calibrations)
}

// Until a session begins, no tissue loads a cable. So one that's far from its pretension has moved
// since it was measured, and its home is wrong.
fn tension_fault(sample: Sample, tool: Tool) -> DiskFault? {
  if 2 * Int(sample.torque) < tool.torques.pretension { return :tension_lost }
  if 2 * Int(sample.torque) > 3 * tool.torques.pretension { return :too_tight }
  none
}
