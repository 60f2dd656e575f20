// Start-up only runs in the cannula, and waiting for that costs nothing.

part of proved

// Before the charge, no motor is powered in a tick in which the wrist isn't held.
pub fn free_wrist_is_never_swept(edit driver: Driver, tick: Tick) -> Output {
  claim if not tick.sensors.is_wrist_held and (old driver).status() is not (:charging | :ready) {
    not result.is_powered
  }

  // At whatever stage, a wrist that could be in a patient is never sent past its cables' limits.
  claim if not tick.sensors.is_wrist_held and result.is_powered {
    driver.powered() is some(powered)
      and powered.calibrations is some(cables)
      and are_within_limits(result.targets, cables, powered.tool)
  }

  driver.tick(tick.sensors, tick.request)
}

// While the wrist isn't held, no reading is a fault, and neither the tool nor the arm is charged.
pub fn free_wrist_waits(edit driver: Driver, tick: Tick) -> Output {
  require tick.sensors.is_tool_present and not tick.sensors.is_wrist_held
  require driver.status() is :waiting | :engaging | :tensioning

  claim driver.status() is :waiting and identical(driver.ledger(), (old driver).ledger())
  claim not result.is_powered and result.motion is :refused and result.transfer is none

  driver.tick(tick.sensors, tick.request)
}

// Once the wrist is held, start-up begins where the motors are. Only an overload can prevent that.
pub fn held_wrist_starts_up(edit driver: Driver, tick: Tick) -> Output {
  require tick.sensors.is_tool_present and tick.sensors.is_wrist_held
  require driver.status() is :waiting

  claim driver.status() is :engaging | :failed(:disk(_, :overloaded))
  claim every i, sample in tick.sensors.disks { result.targets[i] == sample.position }

  driver.tick(tick.sensors, tick.request)
}

// From the start of the charge, and after a failure, it makes no difference whether the wrist is
// held.
pub fn cannula_is_ignored_later(driver: Driver, tick: Tick) -> ProofOnly<Bool> {
  require driver.status() is :charging | :ready | :failed(_)
  claim result

  var held = copy driver, free = copy driver
  held_output = held.tick(Sensors { ..tick.sensors, is_wrist_held: true }, tick.request)
  free_output = free.tick(Sensors { ..tick.sensors, is_wrist_held: false }, tick.request)
  proof_only(held_output == free_output and identical(held, free))
}
