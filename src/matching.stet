// Matches a firing's readings against the steps that it was meant to follow.
import ./firing_log { Firing, Reading }
import ./schedule { Stage, is_schedule, schedule, stages_are_in_order }
import ./steps { Celsius }

// How the kiln did during one step.
pub data Outcome {
  stage: Stage,
  reading_count: Size,
  behind: List<Reading>,  // too cold while heating or holding, or too hot while or after cooling
  ahead: List<Reading>,   // off in any other way
}

pub spec fn is_during(stage: Stage, reading: Reading) -> Bool {
  stage.start < reading.minute <= stage.end
}

spec fn is_too_cold(stage: Stage, reading: Reading, tolerance: Celsius) -> Bool {
  is_during(stage, reading) and reading.celsius < stage.set_point(reading.minute) - tolerance
}

spec fn is_too_hot(stage: Stage, reading: Reading, tolerance: Celsius) -> Bool {
  is_during(stage, reading) and reading.celsius > stage.set_point(reading.minute) + tolerance
}

pub spec fn is_behind(stage: Stage, reading: Reading, tolerance: Celsius) -> Bool {
  (is_too_cold(stage, reading, tolerance) and (stage.step is :hold(_) or not stage.is_cooling))
    or (is_too_hot(stage, reading, tolerance) and stage.is_cooling)
}

pub spec fn is_ahead(stage: Stage, reading: Reading, tolerance: Celsius) -> Bool {
  (is_too_cold(stage, reading, tolerance) or is_too_hot(stage, reading, tolerance))
    and not is_behind(stage, reading, tolerance)
}

// The outcome has every reading that was off by more than the tolerance, and no other. It counts
// all that were taken during its step.
pub spec fn is_fair(outcome: Outcome, readings: [Reading], tolerance: Celsius) -> Bool {
  outcome.behind == readings.filter(reading => is_behind(outcome.stage, reading, tolerance))
    and outcome.ahead == readings.filter(reading => is_ahead(outcome.stage, reading, tolerance))
    and outcome.reading_count == readings.count(reading => is_during(outcome.stage, reading))
}

// A firing, with the outcomes of its own steps at one tolerance. It borrows the firing, which may
// have millions of readings.
pub type MatchedFiring {
  pub readonly firing: read Firing,
  pub readonly tolerance: Celsius,
  pub readonly outcomes: List<Outcome>,
}
  claim @outcomes == match_firing(@firing, @tolerance)

pub fn MatchedFiring.new(firing: Firing, tolerance: Celsius) -> MatchedFiring {
  claim result.firing == firing and result.tolerance == tolerance

  MatchedFiring { firing, tolerance, outcomes: match_firing(firing, tolerance) }
}

// The minute at which the program ends, which is 0 if it has no steps.
pub fn MatchedFiring.end(self) -> Int { @outcomes.last()?.stage.end else 0 }

// Returns an outcome for each of the firing's steps.
pub fn match_firing(firing: Firing, tolerance: Celsius) -> List<Outcome> {
  claim is_schedule(result.map(outcome => outcome.stage), firing.readings[0].celsius, firing.steps)
  claim every outcome in result { is_fair(outcome, firing.readings, tolerance) }

  // No reading slips between two steps, or is judged against two.
  claim every reading in firing.readings {
    if result.last() is some(last) and 0 < reading.minute <= last.stage.end {
      any outcome in result { is_during(outcome.stage, reading) }
    }
  }

  claim every reading in firing.readings, a in 0..result.size, b in 0..a {
    not (is_during(result[a].stage, reading) and is_during(result[b].stage, reading))
  }

  stages = schedule(firing.readings[0].celsius, firing.steps)
  proof stages_are_in_order(stages, firing.readings[0].celsius, firing.steps)
  stages.map(stage => match_stage(stage, firing.readings, tolerance))
}

fn match_stage(stage: Stage, readings: [Reading], tolerance: Celsius) -> Outcome {
  claim result.stage == stage and is_fair(result, readings, tolerance)

  var outcome = Outcome { stage, reading_count: 0, behind: [], ahead: [] }
  for reading in readings {
    if not stage.covers(reading.minute) { continue }
    outcome.reading_count += 1
    shortfall = Int(stage.set_point(reading.minute)) - reading.celsius

    // How many °C behind the kiln is, which is negative if it's ahead.
    lag = match (stage.is_cooling, stage.step) {
      (false, _) => shortfall
      (true, :ramp(_, _)) => -shortfall
      // A hold after cooling is behind either way. If it's too hot, the kiln hasn't finished
      // cooling, and if it's too cold, the kiln has failed to hold its heat.
      (true, :hold(_)) => shortfall.abs()
    }

    if lag > tolerance { outcome.behind.push(reading) }
    if -lag > tolerance { outcome.ahead.push(reading) }
  }

  outcome
}
