// The part of a tool's stay in which the motors are powered: from the first wiggle until it's
// removed, fails or has to wait for its wrist to be held again.

import ./admission { Admitted }
import ./bus { Reply, Transfer }
import ./charge { Charge }
import ./course { Stand, follows }
import ./diagnosis { Diagnosis, DiskFault }
import ./eeprom { Eeprom, Event }
import ./engagement { Probe }
import ./evidence { Frame, Milestones, Pull, Round, frame_of }
import ./ledger { Ledger }
import ./motion { Fraction, Mover }
import ./motors { Samples, Targets, are_near, at_rest, check_motors }
import ./stay { Stay }
import ./symptoms { is_near_pretension, is_overloaded, shows, shows_in_charge }
import ./tally { used }
import ./tension { Calibration, Tensioner, is_slack }
import ./tool { Tool }
import ./units { DiskIndex, Pose, Sample, disk_count }

// A cable's load may dip for a moment as the wrist reverses.
const max_slack_ticks = 10

pub type Calibrations = [Calibration; disk_count]

type SlackTicks = Int where 0 <= it <= max_slack_ticks

// Four tensioned cables.
pub type Cables {
  pub readonly calibrations: Calibrations,
  mover: Mover,
  slack_ticks: [SlackTicks; disk_count] = [0; disk_count],
}

// A session goes through these in order. The use is charged last, so a tool that fails a check
// keeps it.
pub type Stage =
  | engaging([Probe; disk_count])
  | tensioning([Tensioner; disk_count])
  | charging(Cables, Charge)
  | ready(Cables)

pub type Session {
  pub readonly admitted: Admitted,
  pub readonly targets: Targets,
  pub readonly stage: Stage = :engaging([Probe(); disk_count]),
}
  claim if @stage is :tensioning(tensioners) {
    every i, tensioner in tensioners {
      if tensioner.calibration() is some(calibration) { @targets[i] == calibration.home }
    }
  }

  claim if @stage is :charging(cables, _) | :ready(cables) {
    cables.mover.is_for(@admitted.tool) and every i, calibration in cables.calibrations {
      cables.mover.has_row(i, calibration.stretch, @admitted.tool)
        and @targets[i] == calibration.home + cables.mover.offsets()[i]
    }
  }

  claim if @stage is :charging(cables, _) {
    cables.slack_ticks == [0, 0, 0, 0] and cables.mover.places == [0, 0, 0, 0]
  }

pub fn Session.new(admitted: Admitted, samples: Samples) -> Session fails Diagnosis {
  targets = at_rest(samples)
  check_motors(samples, targets, admitted.tool)
  Session { admitted, targets }
}

// Whether one disk's trace bears out how far the session has come.
pub spec fn Session.is_backed_by(self, disk: DiskIndex, trace: [Frame], seen: Milestones) -> Bool {
  is_engaged = seen.round.is_in(trace, @admitted.tool)
  match @stage {
    :engaging(probes) => probes[disk].is_backed_by(trace, seen.round, @admitted.tool)
    :tensioning(tensioners) =>
      is_engaged and tensioners[disk].is_backed_by(trace, seen.round, seen.pull, @admitted.tool)
    :charging(cables, _) | :ready(cables) =>
      is_engaged and seen.pull.is_in(trace, seen.round, cables.calibrations[disk], @admitted.tool)
  }
}

pub spec fn Session.note(self, disk: DiskIndex, seen: Milestones, now: Int) -> Milestones {
  match @stage {
    :engaging(probes) => Milestones { ..seen, round: probes[disk].note(seen.round, now) }
    :tensioning(tensioners) => Milestones { ..seen, pull: tensioners[disk].note(seen.pull, now) }
    :charging(_, _) | :ready(_) => seen
  }
}

// Whether the memory and the ledger are as this session believes.
pub spec fn Session.agrees_with(self, eeprom: Eeprom, ledger: Ledger, stay: Stay) -> Bool {
  stay.admits(@admitted) and match @stage {
    :engaging(_) | :tensioning(_) => stay.is_untouched(eeprom, ledger) and eeprom.under_way is none
    :charging(_, charge) => stay.is_open(eeprom, ledger, @admitted.tool, @admitted.bill)
      and charge.agrees_with(eeprom, ledger.arm)
      and charge.keeps_to(stay.payment(@admitted.bill), eeprom.bytes)
    :ready(_) => stay.is_closed(eeprom, ledger, @admitted.tool, @admitted.bill)
  }
}

// Whether the charge has read its last byte back. A spike may still be holding the session back.
pub spec fn Session.is_paid(self) -> Bool {
  @stage is :ready(_) or (@stage is :charging(_, charge) and charge.is_confirmed())
}

pub spec fn Session.calibrations(self) -> Calibrations? {
  if @stage is :charging(cables, _) | :ready(cables) { cables.calibrations } else { none }
}

pub spec fn Session.stand(self) -> Stand {
  if @stage is :charging(cables, _) | :ready(cables) {
    Stand { targets: @targets, places: cables.mover.places }
  } else {
    Stand { targets: @targets, places: [0; disk_count] }
  }
}

pub spec fn Session.slack_ticks(self, disk: DiskIndex) -> Int {
  if @stage is :ready(cables) { cables.slack_ticks[disk] } else { 0 }
}

// Does all of a tick's work that doesn't depend on the request, and returns the transfer to start.
pub fn Session.advance(edit self, samples: Samples, reply: Reply, edit ledger: Ledger) -> Transfer?
    fails Diagnosis {
  // The disks' traces go on bearing out the session.
  claim every disk: DiskIndex, trace: [Frame], seen: Milestones, step: Int {
    // Once the session is ready, `follow` takes the step.
    is_taken = @stage is :ready(_) or step == @targets[disk] - (old @targets)[disk]
    if succeeds and is_taken and (old self).is_backed_by(disk, trace, seen) {
      noted = (old self).note(disk, seen, trace.size)
      @is_backed_by(disk, trace + [frame_of(samples[disk], step)], noted)
    }
  }

  // Faults are watched for, and nothing else stops a session that's ready.
  claim if succeeds {
    every sample in samples { not is_overloaded(sample, @admitted.tool) }
  }

  claim if succeeds and (old self).stage is :charging(_, _) {
    every sample in samples { is_near_pretension(sample, @admitted.tool) }
  }

  claim if fails diagnosis and (old self).stage is :charging(_, _) {
    if diagnosis is :disk(i, fault) {
      shows_in_charge(fault, samples[i], (old @targets)[i], @admitted.tool)
    } else {
      every sample in samples { is_near_pretension(sample, @admitted.tool) }
    }
  }

  claim if succeeds {
    every disk: DiskIndex {
      is_counted = (old self).stage is :ready(_) and is_slack(samples[disk], @admitted.tool.torques)
      @slack_ticks(disk) == if is_counted { (old self).slack_ticks(disk) + 1 } else { 0 }
    }
  }

  claim ((old self).stage is :ready(_)) == (@stage is :ready(_))
  claim if @stage is :ready(_) {
    @stand() == (old self).stand() and @calibrations() == (old self).calibrations()
  }

  claim if fails diagnosis and (old self).stage is :ready(_) {
    diagnosis is :disk(i, fault)
      and if fault is :tension_lost {
        is_slack(samples[i], @admitted.tool.torques)
          and (old self).slack_ticks(i) == max_slack_ticks
      } else {
        shows(fault, samples[i], @targets[i], @admitted.tool)
      }
  }

  // Only the charge uses the memory, and the count stays accounted for.
  claim if succeeds and result is not none {
    @stage is :charging(_, _) and (old self).stage is :charging(_, _)
  }

  claim if succeeds and @is_paid() and not (old self).is_paid() {
    (old self).stage is :charging(_, _) and reply == :read(used)
  }

  claim if fails or ((old self).stage is not :charging(_, _) and @stage is not :charging(_, _)) {
    identical(ledger, old ledger)
  }

  claim every eeprom: Eeprom, event: Event, stay: Stay {
    if succeeds
        and (old self).agrees_with(eeprom, old ledger, stay)
        and reply == eeprom.reply(event) {
      @agrees_with(eeprom.after(event, result), ledger, stay) and eeprom.can_start(event, result)
    }
  }

  check_motors(samples, @targets, @admitted.tool)
  match edit @stage {
    :engaging(probes) => {
      engage(edit probes, edit @targets, samples, @admitted.tool)
      if probes.all(probe => probe.is_engaged()) {
        @stage = :tensioning(tensioners_after(probes, @targets, @admitted.tool))
      }
    }
    :tensioning(tensioners) => {
      calibrations =
        tension(edit tensioners, edit @targets, samples, @admitted.tool) else return none

      // A resumption spends nothing, and leaves any use that's owed for a later session.
      if not @admitted.bill.is_resumption() {
        ledger.open(@admitted.tool.serial, @admitted.bill.slot)
      }

      @stage = :charging(Cables(@admitted.tool, calibrations), Charge(@admitted.bill, ledger.arm))
    }
    :charging(cables, charge) => {
      // The wrist is still, so a dip isn't excused. Waiting one out could cost a broken tool a use.
      for i, sample in samples {
        if tension_fault(sample, @admitted.tool) is some(fault) { fail :disk(i, fault) }
      }

      return charge.step(reply) catch fault { fail :memory(fault) }
    }
    :ready(cables) => cables.watch(samples, @admitted.tool)
  }

  none
}

// Begins the session once it's paid for, in a tick whose real readings are all in range. One that
// was passed over as a spike may be the start of a true overload, so the use stays owed until then.
pub fn Session.begin_if_due(edit self, readings: Samples, edit ledger: Ledger) {
  :charging(cables, charge) = @stage else return
  Admitted { tool, bill, .. } = @admitted
  if not charge.is_confirmed()
      or readings.any(reading => tension_fault(reading, tool) is not none) {
    return
  }

  if not bill.is_resumption() { ledger.close(tool.serial) }
  @stage = :ready(cables)
}

// Steps the targets toward a request, and returns how much of it fits. Returns none if it's
// refused.
pub fn Session.follow(edit self, request: Pose) -> Fraction? {
  claim (result is not none) == (@stage is :ready(_))
  claim if result is none { identical(self, old self) }
  claim @calibrations() == (old self).calibrations()
  claim every disk: DiskIndex, trace: [Frame], seen: Milestones {
    @is_backed_by(disk, trace, seen) == (old self).is_backed_by(disk, trace, seen)
  }

  claim every eeprom: Eeprom, ledger: Ledger, stay: Stay {
    @agrees_with(eeprom, ledger, stay) == (old self).agrees_with(eeprom, ledger, stay)
  }

  claim every disk: DiskIndex { @slack_ticks(disk) == (old self).slack_ticks(disk) }
  claim if @stage is :ready(cables) {
    are_within_limits(@targets, cables.calibrations, @admitted.tool)
  }

  claim if @stage is :ready(cables) and result is some(part) {
    follows(request, part, (old self).stand(), @stand(), cables.calibrations, @admitted.tool)
  }

  if edit @stage is :ready(cables) {
    fraction = cables.mover.follow(request)
    for i, offset in cables.mover.offsets() { @targets[i] = cables.calibrations[i].home + offset }

    return fraction
  }

  none
}

pub spec fn are_within_limits(targets: Targets, calibrations: Calibrations, tool: Tool) -> Bool {
  every i, cable in tool.cables {
    -cable.max_pay_out <= targets[i] - calibrations[i].home <= cable.max_pull
  }
}

// Until a session begins, no tissue loads a cable. So one that's far from its pretension has moved
// since it was measured, and its home is wrong.
fn tension_fault(sample: Sample, tool: Tool) -> DiskFault? {
  if 2 * Int(sample.torque) < tool.torques.pretension { return :tension_lost }
  if 2 * Int(sample.torque) > 3 * tool.torques.pretension { return :too_tight }
  none
}

fn engage(edit probes: [Probe; disk_count], edit targets: Targets, samples: Samples, tool: Tool)
    fails Diagnosis {
  proved require are_near(targets, samples)

  claim every disk: DiskIndex, trace: [Frame], round: Round {
    probe = (old probes)[disk]
    if succeeds and probe.is_backed_by(trace, round, tool) {
      frame = frame_of(samples[disk], targets[disk] - (old targets)[disk])
      probes[disk].is_backed_by(trace + [frame], probe.note(round, trace.size), tool)
    }
  }

  for i in 0..disk_count {
    targets[i] += probes[i].step(samples[i], tool) catch fault { fail :disk(i, fault) }
  }
}

fn tensioners_after(
  probes: [Probe; disk_count],
  targets: Targets,
  tool: Tool,
) -> [Tensioner; disk_count] {
  [
    Tensioner(targets[0], probes[0].back_stop, tool.cables[0].max_pay_out),
    Tensioner(targets[1], probes[1].back_stop, tool.cables[1].max_pay_out),
    Tensioner(targets[2], probes[2].back_stop, tool.cables[2].max_pay_out),
    Tensioner(targets[3], probes[3].back_stop, tool.cables[3].max_pay_out),
  ]
}

// Returns the calibrations once all four cables are tensioned.
fn tension(
  edit tensioners: [Tensioner; disk_count],
  edit targets: Targets,
  samples: Samples,
  tool: Tool,
) -> Calibrations? fails Diagnosis {
  proved require are_near(targets, samples)
  proved require every i, tensioner in tensioners {
    if tensioner.calibration() is some(calibration) { targets[i] == calibration.home }
  }

  claim every disk: DiskIndex, trace: [Frame], round: Round, pull: Pull {
    tensioner = (old tensioners)[disk]
    if succeeds and tensioner.is_backed_by(trace, round, pull, tool) {
      frame = frame_of(samples[disk], targets[disk] - (old targets)[disk])
      tensioners[disk].is_backed_by(trace + [frame], round, tensioner.note(pull, trace.size), tool)
    }
  }

  claim if succeeds and result is some(calibrations) {
    every i, tensioner in tensioners {
      tensioner.calibration() == calibrations[i] and targets[i] == calibrations[i].home
    }
  }

  for i in 0..disk_count {
    targets[i] += tensioners[i].step(samples[i], targets[i], tool) catch fault {
      fail :disk(i, fault)
    }
  }

  [a, b, c, d] = tensioners
  [try a.calibration(), try b.calibration(), try c.calibration(), try d.calibration()]
}

fn Cables.new(tool: Tool, calibrations: Calibrations) -> Cables {
  claim result.calibrations == calibrations
  claim every offset in result.mover.offsets() { offset == 0 }

  [a, b, c, d] = calibrations
  Cables { calibrations, mover: Mover(tool, [a.stretch, b.stretch, c.stretch, d.stretch]) }
}

fn Cables.watch(edit self, samples: Samples, tool: Tool) fails Diagnosis {
  claim if succeeds {
    every i, sample in samples {
      @slack_ticks[i] == if is_slack(sample, tool.torques) { (old @slack_ticks)[i] + 1 } else { 0 }
    }
  }

  claim if fails diagnosis {
    diagnosis is :disk(i, :tension_lost)
      and is_slack(samples[i], tool.torques)
      and (old @slack_ticks)[i] == max_slack_ticks
  }

  for i, sample in samples {
    if not is_slack(sample, tool.torques) {
      @slack_ticks[i] = 0
    } else if @slack_ticks[i] < max_slack_ticks {
      @slack_ticks[i] += 1
    } else {
      fail :disk(i, :tension_lost)
    }
  }
}
