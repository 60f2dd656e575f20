// A spike is passed over, and a true overload isn't.

part of proved

// What a motor read so many ticks before the next one, or 0 if its tool wasn't attached yet.
spec fn torque_before(readings: [Sample], ticks: Int) -> i16 {
  if 1 <= ticks <= readings.size { readings[readings.size - ticks].torque } else { 0 }
}

spec fn remembers(driver: Driver, disk: DiskIndex, readings: [Sample]) -> Bool {
  if driver.status() is :no_tool { return readings.is_empty() }
  every ticks in 1..=100 {
    driver.history().torque_before(disk, ticks) == torque_before(readings, ticks)
  }
}

// The history that a spike is judged by is what that motor's sensor said, at every tick since the
// tool was attached and at no other.
pub fn history_is_this_attachments(arm: Arm, ticks: [Tick], disk: DiskIndex) {
  var driver = Driver(arm)
  spec var readings: [Sample] = []
  for tick in ticks {
    invariant remembers(driver, disk, readings)

    _ = driver.tick(tick.sensors, tick.request)
    spec readings = if tick.sensors.is_tool_present {
      readings + [tick.sensors.disks[disk]]
    } else {
      []
    }
  }

  holds(proof_only(remembers(driver, disk, readings)))
}

// From the start of the charge on, a tick with spikes does just what one with repeats would,
// unless that would begin the session. It then stays in the charge, with the same targets.
pub fn spike_is_a_repeat(driver: Driver, tick: Tick, repeats: Samples) -> ProofOnly<Bool> {
  require driver.status() is :charging | :ready
  claim if repeats == driver.counted(tick.sensors.disks) { result }

  var spiked = copy driver, steady = copy driver
  spiked_output = spiked.tick(tick.sensors, tick.request)
  steady_output = steady.tick(Sensors { ..tick.sensors, disks: repeats }, tick.request)
  proof_only(
    if repeats != tick.sensors.disks
        and driver.status() is :charging
        and steady.status() is :ready {
      spiked.status() is :charging
        and spiked.is_paid()
        and spiked_output.is_powered
        and spiked_output.motion is :refused
        and spiked_output.transfer is none
        and driver.powered()?.targets == spiked_output.targets
        and identical(spiked.ledger(), driver.ledger())
    } else {
      spiked_output == steady_output
        and spiked.status() == steady.status()
        and spiked.has_phase_of(steady)
        and identical(spiked.ledger(), steady.ledger())
    }
  )
}

// A session that was held back begins in the first tick whose real readings are all in range.
pub fn held_back_session_begins(edit driver: Driver, tick: Tick) -> Output {
  require driver.status() is :charging and tick.sensors.is_tool_present

  claim if (old driver).is_paid()
      and (old driver).powered() is some(powered)
      and every i, sample in tick.sensors.disks {
        is_near_pretension(sample, powered.tool) and not is_stalled(sample, powered.targets[i])
      } {
    result.motion is not :refused
  }

  driver.tick(tick.sensors, tick.request)
}

// However many motors have a spike, the request is accepted, unless one has another fault: it's
// stalled, or its cable has been slack for the last ten ticks.
pub fn spike_never_ends_a_session(edit driver: Driver, tick: Tick) -> Output {
  require driver.status() is :ready and tick.sensors.is_tool_present

  claim if (old driver).powered() is some(powered) and every i, sample in tick.sensors.disks {
    (is_spike(sample, i, (old driver).history(), powered.tool)
        or not is_overloaded(sample, powered.tool))
      and not is_stalled(sample, powered.targets[i])
      and powered.slack_ticks[i] < 10
  } {
    result.is_powered and result.motion is not :refused
  }

  driver.tick(tick.sensors, tick.request)
}

// This goes by the sensor's own readings, whatever the driver takes for a spike. A motor is never
// powered over the overload before the charge, or in two ticks in a row.
pub fn true_overload_is_stopped(edit driver: Driver, first: Tick, second: Tick, disk: DiskIndex) {
  _ = driver.tick(first.sensors, first.request)
  spec status = driver.status()
  prove driver.history().torque_before(disk, 1) == first.sensors.disks[disk].torque
  output = overload_is_never_powered(edit driver, second)

  holds(
    proof_only(
      if output.is_powered {
        driver.powered() is some(powered)
          and if is_overloaded(second.sensors.disks[disk], powered.tool) {
            status is :charging | :ready
              and not is_overloaded(first.sensors.disks[disk], powered.tool)
          }
      }
    )
  )
}
