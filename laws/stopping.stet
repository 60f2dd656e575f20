// An overload, a stalled motor or a cable at the wrong tension stops the tool, and is named truly.
// From the start of the charge on, a spike counts as its motor's last torque.

part of proved

// No motor is powered in a tick in which any is overloaded, unless that's a spike and the charge
// has started. true_overload_is_stopped says what follows for the sensors' own readings.
pub fn overload_is_never_powered(edit driver: Driver, tick: Tick) -> Output {
  spec samples = (old driver).counted(tick.sensors.disks)

  claim if result.is_powered {
    driver.powered() is some(powered)
      and every sample in samples { not is_overloaded(sample, powered.tool) }
  }

  driver.tick(tick.sensors, tick.request)
}

// A motor that's overloaded, or far from the target that the last tick gave it, stops the tool in
// that tick. The diagnosis names a motor that has the fault.
pub fn motor_fault_is_named(edit driver: Driver, first: Tick, second: Tick, disk: DiskIndex) {
  last = driver.tick(first.sensors, first.request)
  if not last.is_powered or not second.sensors.is_tool_present { return }

  // This tick goes back to waiting instead, as free_wrist_waits says.
  if not second.sensors.is_wrist_held and driver.status() is :engaging | :tensioning { return }
  spec before = driver.powered()
  spec samples = driver.counted(second.sensors.disks)
  output = driver.tick(second.sensors, second.request)

  holds(
    proof_only(
      before is some(powered)
        and if is_overloaded(samples[disk], powered.tool)
            or is_stalled(samples[disk], last.targets[disk]) {
              not output.is_powered
                and driver.status() is :failed(:disk(blamed, fault))
                and shows(fault, samples[blamed], last.targets[blamed], powered.tool)
            }
    )
  )
}

// No write is started, and no session begins, unless every cable is near its pretension.
pub fn slipped_cable_stops_the_charge(edit driver: Driver, tick: Tick) -> Output {
  spec samples = (old driver).counted(tick.sensors.disks)

  claim if result.transfer is some(:write(_, _)) {
    driver.powered() is some(powered)
      and every sample in samples { is_near_pretension(sample, powered.tool) }
  }

  // A session goes by the sensors' own readings, whatever the driver takes for a spike.
  claim if result.motion is not :refused and (old driver).status() is not :ready {
    driver.powered() is some(powered)
      and every sample in tick.sensors.disks { is_near_pretension(sample, powered.tool) }
  }

  driver.tick(tick.sensors, tick.request)
}

// A cable that's far from its pretension stops the charge in that tick. No other is blamed for
// that.
pub fn wrong_tension_is_named(edit driver: Driver, tick: Tick) -> Output {
  require driver.status() is :charging and tick.sensors.is_tool_present

  spec samples = (old driver).counted(tick.sensors.disks)

  claim if (old driver).powered() is some(powered)
      and any sample in samples { not is_near_pretension(sample, powered.tool) } {
    driver.status() is :failed(:disk(_, _)) and not result.is_powered and result.transfer is none
  }

  claim if (old driver).powered() is some(powered)
      and driver.status() is :failed(:disk(blamed, fault)) {
    shows_in_charge(fault, samples[blamed], powered.targets[blamed], powered.tool)
  }

  driver.tick(tick.sensors, tick.request)
}

// A session ends as soon as a cable has been slack for 11 ticks in a row. It only ends by that, a
// motor's fault or a removal.
pub fn session_lasts_until_a_fault(arm: Arm, ticks: [Tick], disk: DiskIndex) {
  var driver = Driver(arm), last: Targets = [0; disk_count]
  spec var slack_ticks = 0
  for tick in ticks {
    invariant if driver.powered() is some(powered) {
      powered.targets == last and powered.slack_ticks[disk] == slack_ticks
    }

    spec samples = driver.counted(tick.sensors.disks)
    report = driver.report()
    output = driver.tick(tick.sensors, tick.request)
    spec is_slack = report is some(ready) and is_under_a_quarter(samples[disk], ready.tool)
    spec slack_ticks = if is_slack { slack_ticks + 1 } else { 0 }

    holds(
      proof_only(
        if report is some(ready) and tick.sensors.is_tool_present {
          match driver.status() {
            :ready => slack_ticks < 11
            :failed(:disk(blamed, :tension_lost)) => blamed != disk or slack_ticks == 11
            :failed(:disk(blamed, fault)) => shows(fault, samples[blamed], last[blamed], ready.tool)
            else => false
          }
        }
      )
    )

    last = output.targets
  }
}
