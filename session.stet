// A session: from the first request that's accepted, until the tool fails or is removed.

import ./admission { Admitted }
import ./course { Stand, follows }
import ./diagnosis { Diagnosis }
import ./motion { Fraction, Mover }
import ./motors { Samples, Targets, check_motors }
import ./symptoms { has_motor_fault, names_motor_fault, shows }
import ./tension { Calibrations, homes, is_slack }
import ./tool { Tool }
import ./units { Pose, disk_count }

// A cable's load may dip for a moment as the wrist reverses.
const max_slack_ticks = 10

pub type SlackTicks = Int where 0 <= it <= max_slack_ticks

pub type Session {
  pub readonly admitted: Admitted,
  pub readonly calibrations: Calibrations,
  pub readonly targets: Targets,
  pub readonly mover: Mover,
  pub readonly slack_ticks: [SlackTicks; disk_count] = [0; disk_count],
}
  claim @mover.is_for(@admitted.tool) and every i, calibration in @calibrations {
    @mover.has_row(i, calibration.stretch, @admitted.tool)
      and @targets[i] == calibration.home + @mover.offsets()[i]
  }

// The wrist starts straight, with each disk at its home.
pub fn Session.new(admitted: Admitted, calibrations: Calibrations) -> Session {
  claim result.admitted == admitted and result.calibrations == calibrations
  claim result.slack_ticks == [0, 0, 0, 0] and result.mover.places == [0, 0, 0, 0]

  [a, b, c, d] = calibrations
  mover = Mover(admitted.tool, [a.stretch, b.stretch, c.stretch, d.stretch])
  Session { admitted, calibrations, targets: homes(calibrations), mover }
}

pub spec fn Session.stand(self) -> Stand { Stand { targets: @targets, places: @mover.places } }

// Takes one tick's samples, with any spikes passed over, and fails if they end the session.
pub fn Session.watch(edit self, samples: Samples) fails Diagnosis {
  spec tool = (old @admitted).tool

  claim @stand() == (old self).stand() and @calibrations == old @calibrations
  claim if has_motor_fault(samples, @targets, tool) {
    fails diagnosis and names_motor_fault(diagnosis, samples, @targets, tool)
  }

  claim if succeeds {
    every i, sample in samples {
      @slack_ticks[i] == if is_slack(sample, tool.torques) { (old @slack_ticks)[i] + 1 } else { 0 }
    }
  }

  claim if fails diagnosis {
    diagnosis is :disk(i, fault)
      and if fault is :tension_lost {
        is_slack(samples[i], tool.torques) and (old @slack_ticks)[i] == max_slack_ticks
      } else {
        shows(fault, samples[i], @targets[i], tool)
      }
  }

  check_motors(samples, @targets, @admitted.tool)
  for i, sample in samples {
    if not is_slack(sample, @admitted.tool.torques) {
      @slack_ticks[i] = 0
    } else if @slack_ticks[i] < max_slack_ticks {
      @slack_ticks[i] += 1
    } else {
      fail :disk(i, :tension_lost)
    }
  }
}

// Steps the targets toward a request, and returns how much of it fits.
pub fn Session.follow(edit self, request: Pose) -> Fraction {
  claim @calibrations == old @calibrations and @slack_ticks == old @slack_ticks
  claim are_within_limits(@targets, @calibrations, @admitted.tool)
  claim follows(request, result, (old self).stand(), @stand(), @calibrations, @admitted.tool)

  fraction = @mover.follow(request)
  for i, offset in @mover.offsets() { @targets[i] = @calibrations[i].home + offset }
  fraction
}

pub spec fn are_within_limits(targets: Targets, calibrations: Calibrations, tool: Tool) -> Bool {
  every i, cable in tool.cables {
    -cable.max_pay_out <= targets[i] - calibrations[i].home <= cable.max_pull
  }
}
