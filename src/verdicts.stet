// What a potter is told about a firing, once its readings have been matched against its steps.
import ./firing_log { Firing, Reading, Readings }
import ./matching { Outcome, is_ahead, is_behind, is_during, is_fair, match_firing }
import ./schedule { Stage, Temperature, is_schedule, schedule, stages_are_in_order }
import ./steps { Celsius }

part proofs/verdicts

pub type Direction = behind | ahead

// Steps are numbered from 1.
pub type Verdict = off(Direction, number: Int, minute: u32) | on_track | nothing_to_compare

// The readings of one step that were off in one direction.
pub data Drift {
  count: Size,
  first_minute: u32,
  last_minute: u32,
  worst_minute: u32,
  worst_excess: Int,  // how many °C too hot it was then, which is negative if it was too cold
}

spec fn is_off(direction: Direction, stage: Stage, reading: Reading, tolerance: Celsius) -> Bool {
  match direction {
    :behind => is_behind(stage, reading, tolerance)
    :ahead => is_ahead(stage, reading, tolerance)
  }
}

spec fn was_ever_off(
  direction: Direction,
  stages: [Stage],
  readings: [Reading],
  tolerance: Celsius,
) -> Bool {
  any stage in stages, reading in readings { is_off(direction, stage, reading, tolerance) }
}

// Whether a reading in this step and at this minute was off, and no earlier one was in any step.
spec fn was_first_off(
  direction: Direction,
  number: Int,
  minute: u32,
  stages: [Stage],
  readings: [Reading],
  tolerance: Celsius,
) -> Bool {
  1 <= number <= stages.size
    and (any reading in readings {
      reading.minute == minute and is_off(direction, stages[number - 1], reading, tolerance)
    })
    and every stage in stages, reading in readings {
      if is_off(direction, stage, reading, tolerance) { minute <= reading.minute }
    }
}

spec fn is_true(
  verdict: Verdict,
  stages: [Stage],
  readings: [Reading],
  tolerance: Celsius,
) -> Bool {
  was_behind = was_ever_off(:behind, stages, readings, tolerance)
  was_ahead = was_ever_off(:ahead, stages, readings, tolerance)
  was_read = any stage in stages, reading in readings { is_during(stage, reading) }
  match verdict {
    :off(direction, number, minute) => (direction is :behind) == was_behind
      and was_first_off(direction, number, minute, stages, readings, tolerance)
    :on_track => was_read and not was_behind and not was_ahead
    :nothing_to_compare => not was_read
  }
}

// A firing is said to have fallen behind exactly when it did. The step and the time are those of
// the earliest reading that was behind. If none was, the same goes for running ahead.
pub proof fn verdict_is_true(firing: Firing, tolerance: Celsius) {
  claim is_true(
    verdict(match_firing(firing, tolerance)),
    schedule(firing.readings[0].celsius, firing.steps),
    firing.readings,
    tolerance,
  )

  stages = schedule(firing.readings[0].celsius, firing.steps)
  outcomes = match_firing(firing, tolerance)
  first_off_is_earliest(:behind, outcomes, stages, firing, tolerance)

  // The same argument covers a firing that only ran ahead.
  first_off_is_earliest(:ahead, outcomes, stages, firing, tolerance)
}

// Whatever came before it, a hold that was too cold is never called on track or ahead.
pub proof fn cold_hold_fell_behind(firing: Firing, tolerance: Celsius) {
  claim every stage in schedule(
    firing.readings[0].celsius,
    firing.steps,
  ), reading in firing.readings {
    if stage.step is :hold(_)
        and is_during(stage, reading)
        and reading.celsius < stage.from - tolerance {
      verdict(match_firing(firing, tolerance)) is :off(:behind, _, minute)
        and minute <= reading.minute
    }
  }

  verdict_is_true(firing, tolerance)
}

pub fn verdict(outcomes: [Outcome]) -> Verdict {
  first_off(:behind, outcomes) else first_off(:ahead, outcomes) else {
    if outcomes.any(outcome => outcome.reading_count > 0) { :on_track } else { :nothing_to_compare }
  }
}

fn first_off(direction: Direction, outcomes: [Outcome]) -> Verdict? {
  at = try outcomes.find_where(outcome => not readings_off(direction, outcome).is_empty())
  :off(direction, at + 1, readings_off(direction, outcomes[at])[0].minute)
}

spec fn describes(drift: Drift, stage: Stage, off: [Reading]) -> Bool {
  drift.count == off.size
    and (any reading in off { reading.minute == drift.first_minute })
    and (any reading in off { reading.minute == drift.last_minute })
    and (any reading in off {
      reading.minute == drift.worst_minute
        and reading.celsius == stage.set_point(reading.minute) + drift.worst_excess
    })
    and every reading in off {
      error = (Int(reading.celsius) - stage.set_point(reading.minute)).abs()
      drift.first_minute <= reading.minute <= drift.last_minute
        and error <= drift.worst_excess.abs()
        and if error == drift.worst_excess.abs() { drift.worst_minute <= reading.minute }
    }
}

// A step's drift is reported exactly when some reading was off that way. It has the number of those
// readings, the earliest, the latest and the first that was furthest from its set point.
pub proof fn drift_is_true(
  direction: Direction,
  outcome: Outcome,
  readings: Readings,
  tolerance: Celsius,
) {
  require is_fair(outcome, readings, tolerance)  // `match_firing` claims this of every outcome.

  spec off = readings.filter(reading => is_off(direction, outcome.stage, reading, tolerance))
  claim if drift(direction, outcome) is some(found) {
    describes(found, outcome.stage, off)
  } else {
    off.is_empty()
  }

  fair_outcome_lists_all_off(direction, outcome, readings, tolerance)
  prove readings_off(direction, outcome) == off
}

pub fn drift(direction: Direction, outcome: Outcome) -> Drift? {
  require every reading in readings_off(direction, outcome) {
    outcome.stage.start <= reading.minute
  }

  claim never panics

  off = readings_off(direction, outcome)
  worst = try off.max_by(reading => excess(outcome.stage, reading).abs())
  Drift {
    count: off.size,
    first_minute: off[0].minute,
    last_minute: off[off.size - 1].minute,
    worst_minute: worst.minute,
    worst_excess: excess(outcome.stage, worst),
  }
}

fn excess(stage: Stage, reading: Reading) -> Int {
  Int(reading.celsius) - stage.set_point(reading.minute)
}

fn readings_off(direction: Direction, outcome: Outcome) -> [Reading] {
  match direction {
    :behind => outcome.behind
    :ahead => outcome.ahead
  }
}

// Each of the three caveats to a verdict is decided below, from the readings and the program's end.

// Returns the minute of the last reading, if that's before the program's end.
pub fn stopped_early_at(readings: Readings, end: Int) -> u32? {
  claim (result is none) == any reading in readings { reading.minute >= end }
  claim if result is some(minute) {
    (any reading in readings { reading.minute == minute })
      and every reading in readings { reading.minute <= minute }
  }

  minute = readings[readings.size - 1].minute
  if minute < end { minute } else { none }
}

const max_unmeasured_minutes = 60

// Returns the minute of the last reading up to the program's end, if that's over an hour before it
// and the readings go on afterwards.
pub fn unmeasured_from(readings: Readings, end: Int) -> u32? {
  require end >= 0
  claim (result is not none)
    == ((any reading in readings { reading.minute > end })
      and not any reading in readings { end - 60 <= reading.minute <= end })
  claim if result is some(minute) {
    minute <= end
      and (any reading in readings { reading.minute == minute })
      and not any reading in readings { minute < reading.minute <= end }
  }

  first_after = try readings.find_where(reading => reading.minute > end)
  minute = readings[first_after - 1].minute
  if end - minute > max_unmeasured_minutes { minute } else { none }
}

// The reading came after the program's end, and was too hot for any part of the firing.
pub spec fn is_overheated(reading: Reading, firing: Firing, end: Int, tolerance: Celsius) -> Bool {
  reading.minute > end
    and reading.celsius > firing.readings[0].celsius + tolerance
    and every step in firing.steps {
      if step is :ramp(target, _) { reading.celsius > target + tolerance }
    }
}

// Returns the hottest of the overheated readings, and the earliest if they tie.
pub fn overheating(firing: Firing, end: Int, tolerance: Celsius) -> Reading? {
  claim if result is some(peak) {
    firing.readings.has(peak) and is_overheated(peak, firing, end, tolerance)
  }

  claim every reading in firing.readings {
    if is_overheated(reading, firing, end, tolerance) {
      result is some(peak)
        and reading.celsius <= peak.celsius
        and if reading.celsius == peak.celsius { peak.minute <= reading.minute }
    }
  }

  first_after = try firing.readings.find_where(reading => reading.minute > end)
  peak = try firing.readings[first_after..].max_by(reading => reading.celsius)
  var highest = Int(firing.readings[0].celsius)
  for step in firing.steps {
    if step is :ramp(target, _) { highest = max(highest, target) }
  }

  if peak.celsius > highest + tolerance { peak } else { none }
}
