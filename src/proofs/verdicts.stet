// Lemmas about the outcomes that `match_firing` returns.
part of verdicts

spec fn is_match(outcomes: [Outcome], stages: [Stage], firing: Firing, tolerance: Celsius) -> Bool {
  is_schedule(stages, firing.readings[0].celsius, firing.steps)
    and outcomes.size == stages.size
    and every i, outcome in outcomes {
      outcome.stage == stages[i] and is_fair(outcome, firing.readings, tolerance)
    }
}

spec fn are_in_order(readings: [Reading]) -> Bool {
  every later in 0..readings.size, earlier in 0..later {
    readings[earlier].minute < readings[later].minute
  }
}

proof fn filter_keeps_order(readings: [Reading], keep: fn(Reading) -> Bool) {
  require are_in_order(readings)
  claim are_in_order(readings.filter(keep))
}

spec fn lists_all_off(
  off: [Reading],
  direction: Direction,
  stage: Stage,
  readings: [Reading],
  tolerance: Celsius,
) -> Bool {
  are_in_order(off)
    and (every reading in off {
      readings.has(reading) and is_off(direction, stage, reading, tolerance)
    })
    and every reading in readings {
      if is_off(direction, stage, reading, tolerance) { off.has(reading) }
    }
}

proof fn fair_outcome_lists_all_off(
  direction: Direction,
  outcome: Outcome,
  readings: Readings,
  tolerance: Celsius,
) {
  require is_fair(outcome, readings, tolerance)
  claim lists_all_off(
    readings_off(direction, outcome),
    direction,
    outcome.stage,
    readings,
    tolerance,
  )

  filter_keeps_order(readings, reading => is_behind(outcome.stage, reading, tolerance))
  filter_keeps_order(readings, reading => is_ahead(outcome.stage, reading, tolerance))
}

proof fn first_off_is_earliest(
  direction: Direction,
  outcomes: [Outcome],
  stages: [Stage],
  firing: Firing,
  tolerance: Celsius,
) {
  require is_match(outcomes, stages, firing, tolerance)
  claim if first_off(direction, outcomes) is some(found) {
    found is :off(way, number, minute)
      and way == direction
      and was_first_off(direction, number, minute, stages, firing.readings, tolerance)
  } else {
    not was_ever_off(direction, stages, firing.readings, tolerance)
  }

  stages_are_in_order(stages, firing.readings[0].celsius, firing.steps)
  prove every i in 0..stages.size {
    lists_all_off(
      readings_off(direction, outcomes[i]),
      direction,
      stages[i],
      firing.readings,
      tolerance,
    )
  } by {
    fair_outcome_lists_all_off(direction, outcomes[i], firing.readings, tolerance)
  }

  if outcomes.find_where(outcome => not readings_off(direction, outcome).is_empty()) is some(at) {
    first = readings_off(direction, outcomes[at])[0]
    prove firing.readings.has(first) and is_off(direction, stages[at], first, tolerance)
    prove every i in 0..stages.size, reading in firing.readings {
      if is_off(direction, stages[i], reading, tolerance) { first.minute <= reading.minute }
    } by {
      prove readings_off(direction, outcomes[i]).has(reading)
      prove at <= i
    }
  }
}
