// A driver that couples four motors to a cable-driven tool, and then moves its wrist.
//
// Call Driver.tick a thousand times a second. It does no input or output of its own: it takes what
// the sensors say, and returns what the motors and the memory's bus should do.

pub module

must not panic

import ./admission { Admitted, admit }
import ./bus
import ./course { Stand, follows }
import ./diagnosis
import ./eeprom { Eeprom, Event }
import ./evidence { Frame, Milestones }
import ./history { History }
import ./ledger { Ledger }
import ./motion
import ./motors { Samples, Targets, at_rest }
import ./reader { Reader }
import ./receipt
import ./session { Session, SlackTicks, are_within_limits }
import ./start_up { Charging, Engaging, Tensioning }
import ./stay { Stay }
import ./symptoms { is_spike, with_repeats }
import ./tally
import ./tension { Calibrations }
import ./tool { Tool, Uses }
import ./units { DiskIndex, Target, disk_count }

pub type Arm = tally.Arm
pub type Calibration = tension.Calibration
pub type Diagnosis = diagnosis.Diagnosis
pub type Fraction = motion.Fraction
pub type Pose = units.Pose
pub type Procedure = receipt.Procedure
pub type Reply = bus.Reply
pub type Sample = units.Sample
pub type Transfer = bus.Transfer

pub const degree = units.degree

pub data Sensors {
  // Between two tools, this has to be false for at least one tick. Abandon any transfer then.
  is_tool_present: Bool,
  // Whether the wrist is in its cannula. Start-up waits for this, and from the charge on it's
  // ignored.
  is_wrist_held: Bool = false,
  // The procedure's number, which a host must never reuse. Only the one that's given in the tick
  // that a tool is attached counts.
  procedure: Procedure? = none,
  disks: [Sample; disk_count],
  reply: Reply,
}

// What became of a tick's request.
pub type Motion = refused | followed | scaled_back(Fraction)

// How much of the request was taken, or none if it was refused.
internal spec fn Motion.part(self) -> Fraction? {
  match self {
    :refused => none
    :followed => Fraction { numerator: 1, denominator: 1 }
    :scaled_back(part) => part
  }
}

pub data Output {
  targets: [Target; disk_count],
  is_powered: Bool,  // If not, let the motors go limp. The targets are then where they already are.
  transfer: Transfer?,  // Start this on the tool's memory.
  motion: Motion,
}

// A failure lasts until the tool is removed.
pub type Status =
  | no_tool
  | reading
  | waiting
  | engaging
  | tensioning
  | charging
  | ready
  | failed(Diagnosis)

// What the driver found out about a tool. The uses left don't include the present one.
pub data Report {
  tool: Tool,
  procedure: Procedure?,
  is_resumed: Bool,  // If so, the tool came back under the number of its last session.
  uses_left: Uses,
  cables: [Calibration; disk_count],
}

type Phase =
  | no_tool
  | reading(Reader, Procedure?)
  | waiting(Admitted)
  | engaging(Engaging)
  | tensioning(Tensioning)
  | charging(Charging)
  | ready(Session)
  | failed(Diagnosis)

pub type Driver { ledger: Ledger, phase: Phase = :no_tool, history: History = History() }

// Keep one driver for as long as the arm runs, since it remembers any use that a removal cut short.
pub fn Driver.new(arm: Arm) -> Driver { Driver { ledger: Ledger(arm) } }

pub fn Driver.status(self) -> Status {
  match @phase {
    :no_tool => :no_tool
    :reading(_, _) => :reading
    :waiting(_) => :waiting
    :engaging(_) => :engaging
    :tensioning(_) => :tensioning
    :charging(_) => :charging
    :ready(_) => :ready
    :failed(diagnosis) => :failed(diagnosis)
  }
}

// Returns none unless the driver is ready.
pub fn Driver.report(self) -> Report? {
  :ready(session) = @phase else return none
  Admitted { tool, bill, uses_left } = session.admitted
  Report {
    tool,
    procedure: bill.procedure,
    is_resumed: bill.is_resumption(),
    uses_left,
    cables: session.calibrations,
  }
}

// Once the driver is ready, the wrist moves toward the request at up to the tool's top speed.
pub fn Driver.tick(edit self, sensors: Sensors, request: Pose) -> Output {
  claim never allocates
  claim terminates
  claim (result.motion is not :refused) == (@status() is :ready)
  claim if @status() is :ready {
    @report() is some(report) and are_within_limits(result.targets, report.cables, report.tool)
  }

  // The targets go on from those of the last tick, toward as much of the request as fits.
  claim if result.is_powered { @powered()?.targets == result.targets }
  claim if result.motion is :scaled_back(part) { part.numerator < part.denominator }
  claim if result.motion.part() is some(part) {
    @report() is some(report)
      and (old self).powered() is some(last)
      and @powered() is some(now)
      and follows(request, part, last.stand(), now.stand(), report.cables, report.tool)
  }

  // The memory is only written while charging, and a session only begins once its mark has been
  // read back, or a flag, which is the same byte.
  claim if result.transfer is some(:write(_, _)) { @status() is :charging }
  claim if @status() is :ready { (old self).status() is :charging | :ready and @is_paid() }
  claim if @is_paid() and not (old self).is_paid() {
    (old self).status() is :charging and sensors.reply == :read(tally.used)
  }

  // The motors go limp in the very tick of a failure or a removal, and a failure lasts until then.
  claim (@status() is :no_tool) == not sensors.is_tool_present
  claim if @status() is :no_tool | :failed(_) { not result.is_powered and result.transfer is none }
  claim if (old self).status() is :failed(_) and sensors.is_tool_present {
    @status() == (old self).status()
  }

  claim if (old self).report() is some(report) and result.is_powered {
    every disk, sample in sensors.disks {
      Int(sample.torque).abs() <= report.tool.torques.overload
        or is_spike(sample, disk, old @history, report.tool)
    }
  }

  // The use count stays accounted for. laws/counting.stet says what follows from that.
  claim if not sensors.is_tool_present
      or ((old self).status() is not :charging and @status() is not :charging) {
    identical(@ledger, old @ledger)
  }

  claim every eeprom: Eeprom, event: Event, stay: Stay, has_moved: Bool {
    is_from_memory = sensors.is_tool_present and sensors.reply == eeprom.reply(event)
    is_same_stay = (old self).status() is not :no_tool or sensors.procedure == stay.procedure
    if is_from_memory and is_same_stay and (old self).agrees_with(eeprom, stay, has_moved) {
      after = eeprom.after(event, result.transfer)
      @agrees_with(after, stay, has_moved or result.motion is not :refused)
        and eeprom.can_start(event, result.transfer)
    }
  }

  transfer = @advance(sensors) catch diagnosis {
    @phase = :failed(diagnosis)
    none
  }

  @history.record(sensors.disks)
  @answer(request, sensors, transfer)
}

// Steps a session toward the request, and says what the motors are to do. As a call, this would
// cost each tick a nanosecond or two.
inline fn Driver.answer(edit self, request: Pose, sensors: Sensors, transfer: Transfer?) -> Output {
  claim (result.motion is not :refused) == ((old self).status() is :ready)
  claim result.transfer == transfer and result.is_powered == (@powered() is not none)
  claim if result.motion is :refused {
    identical(self, old self)
      and result.targets == (@powered()?.targets else at_rest(sensors.disks))
  }

  claim if result.motion.part() is some(part) {
    @report() is some(report)
      and (old self).powered() is some(last)
      and @powered() is some(now)
      and follows(request, part, last.stand(), now.stand(), report.cables, report.tool)
  }

  var motion: Motion = :refused
  targets = match edit @phase {
    :no_tool | :reading(_, _) | :waiting(_) | :failed(_) => return Output {
      targets: at_rest(sensors.disks),
      is_powered: false,
      transfer,
      motion,
    }
    :engaging(engaging) => engaging.targets
    :tensioning(tensioning) => tensioning.targets
    :charging(charging) => charging.targets()
    :ready(session) => {
      fraction = session.follow(request)
      motion = if fraction.is_whole() { :followed } else { :scaled_back(fraction) }
      session.targets
    }
  }

  Output { targets, is_powered: true, transfer, motion }
}

// Does all of a tick's work that doesn't depend on the request, and returns the transfer to start.
fn Driver.advance(edit self, sensors: Sensors) -> Transfer? fails Diagnosis {
  if not sensors.is_tool_present {
    @phase = :no_tool
    return none
  }

  match edit @phase {
    :no_tool => {
      @phase = :reading(Reader(), sensors.procedure)
      @history = History()
    }
    :reading(reader, procedure) => {
      transfer = reader.step(sensors.reply) catch fault { fail :memory(fault) }
      if not reader.is_done { return transfer }
      @phase = start_if_held(admit(reader.memory, @ledger, procedure), sensors)
    }
    :waiting(admitted) => @phase = start_if_held(admitted, sensors)

    // These two drive the disks into their stops, so they need the cannula, and pass no spike over.
    :engaging(engaging) if not sensors.is_wrist_held => @phase = :waiting(engaging.admitted)
    :engaging(engaging) => {
      engaging.step(sensors.disks)
      if engaging.is_done() { @phase = :tensioning(Tensioning(engaging)) }
    }
    :tensioning(tensioning) if not sensors.is_wrist_held => @phase = :waiting(tensioning.admitted)
    :tensioning(tensioning) => if tensioning.step(sensors.disks) is some(calibrations) {
      @phase = :charging(Charging(tensioning.admitted, calibrations, edit @ledger))
    }

    :charging(charging) => {
      samples = @history.without_spikes(sensors.disks, charging.admitted.tool)
      transfer = charging.step(samples, sensors.reply)
      if not charging.is_done(sensors.disks) { return transfer }
      @phase = :ready(charging.begin_session(edit @ledger))
    }
    :ready(session) => session.watch(@history.without_spikes(sensors.disks, session.admitted.tool))
    :failed(_) => {}
  }

  none
}

fn start_if_held(admitted: Admitted, sensors: Sensors) -> Phase fails Diagnosis {
  if not sensors.is_wrist_held { return :waiting(admitted) }
  :engaging(Engaging(admitted, sensors.disks))
}

// The rest of this file is for the proofs in proved.stet.

// A driver whose motors are powered, at whatever stage.
internal spec data Powered {
  tool: Tool,
  targets: Targets,
  calibrations: Calibrations? = none,
  places: motion.Places = [0; disk_count],
  slack_ticks: [SlackTicks; disk_count] = [0; disk_count],
}

internal spec fn Powered.stand(self) -> Stand { Stand { targets: @targets, places: @places } }

internal spec fn Driver.powered(self) -> Powered? {
  match @phase {
    :no_tool | :reading(_, _) | :waiting(_) | :failed(_) => none
    :engaging(stage) => Powered { tool: stage.admitted.tool, targets: stage.targets }
    :tensioning(stage) => Powered { tool: stage.admitted.tool, targets: stage.targets }
    :charging(stage) => Powered {
      tool: stage.admitted.tool,
      targets: stage.targets(),
      calibrations: stage.calibrations,
    }
    :ready(session) => Powered {
      tool: session.admitted.tool,
      targets: session.targets,
      calibrations: session.calibrations,
      places: session.mover.places,
      slack_ticks: session.slack_ticks,
    }
  }
}

internal spec fn Driver.has_phase_of(self, other: Driver) -> Bool { identical(@phase, other.phase) }

// Whether one disk's trace bears out how far a powered driver has come.
internal spec fn Driver.is_backed_by(
  self,
  disk: DiskIndex,
  trace: [Frame],
  seen: Milestones,
) -> Bool {
  Powered { tool, calibrations, .. } = @powered() else return false
  if @phase is :engaging(stage) {
    return stage.probes[disk].is_backed_by(trace, seen.round, tool)
  }

  seen.round.is_in(trace, tool)
    and if @phase is :tensioning(stage) {
      stage.tensioners[disk].is_backed_by(trace, seen.round, seen.pull, tool)
    } else {
      calibrations is some(cables) and seen.pull.is_in(trace, seen.round, cables[disk], tool)
    }
}

// Notes `now` as the latest tick of whatever one disk is doing.
internal spec fn Driver.note(self, disk: DiskIndex, seen: Milestones, now: Int) -> Milestones {
  match @phase {
    :engaging(stage) => Milestones { ..seen, round: stage.probes[disk].note(seen.round, now) }
    :tensioning(stage) => Milestones { ..seen, pull: stage.tensioners[disk].note(seen.pull, now) }
    else => seen
  }
}

// Whether the charge has read its last byte back. A spike may still be holding the session back.
internal spec fn Driver.is_paid(self) -> Bool {
  @phase is :ready(_) or (@phase is :charging(charging) and charging.is_paid())
}

internal spec fn Driver.ledger(self) -> Ledger { @ledger }

internal spec fn Driver.history(self) -> History { @history }

// What the next tick's samples should count as. Spikes are passed over from the start of the
// charge.
internal spec fn Driver.counted(self, samples: Samples) -> Samples {
  if @powered() is some(powered) and @status() is :charging | :ready {
    with_repeats(samples, @history, powered.tool)
  } else {
    samples
  }
}

// Whether the memory and the ledger are as this driver believes, in the middle of a tool's stay.
internal spec fn Driver.agrees_with(self, eeprom: Eeprom, stay: Stay, has_moved: Bool) -> Bool {
  match @phase {
    :no_tool => not has_moved and stay.is_untouched(eeprom, @ledger) and eeprom.under_way is none
    :reading(reader, procedure) => not has_moved
      and procedure == stay.procedure
      and stay.is_untouched(eeprom, @ledger)
      and reader.agrees_with(eeprom)
    :waiting(admitted) => not has_moved and stay.awaits_charge(admitted, eeprom, @ledger)
    :engaging(stage) => not has_moved and stay.awaits_charge(stage.admitted, eeprom, @ledger)
    :tensioning(stage) => not has_moved and stay.awaits_charge(stage.admitted, eeprom, @ledger)
    :charging(stage) => not has_moved and stage.agrees_with(eeprom, @ledger, stay)
    :ready(session) => has_moved
      and stay.admits(session.admitted)
      and stay.is_closed(eeprom, @ledger, session.admitted.tool, session.admitted.bill)
    :failed(_) => stay.is_accounted(eeprom, @ledger, has_moved)
  }
}
