// What the command prints about recorded firings.
import unicode
import ./catalog { Catalog }
import ./firing_log { Firing }
import ./matching { MatchedFiring, Outcome }
import ./steps { Celsius }
import ./verdicts {
  Direction, drift, is_overheated, overheating, stopped_early_at, unmeasured_from, verdict,
}

pub data NoFiring { number: Int, firing_count: Size }

pub NoFiring is Shown {
  fn text(self) -> Text {
    "there's no firing {@number} in a log of {@firing_count.with_noun("readable firing")}"
  }
}

pub fn list(firings: [Firing], tolerance: Celsius) -> Text {
  if firings.is_empty() { return "There are no firings.\n" }
  unicode.format_table(list_rows(firings, tolerance), [:right])
}

fn list_rows(firings: [Firing], tolerance: Celsius) -> List<List<Text>> {
  // Each firing has a row, with its own number and its own result.
  claim result.size == firings.size + 1
  claim every index, firing in firings {
    result[index + 1] is [number, _, _, told]
      and number == "{index + 1}"
      and told == summary(MatchedFiring(firing, tolerance))
  }

  var rows: List<List<Text>> = [["Firing", "Date", "Program", "Result"]]
  for index, firing in firings {
    told = summary(MatchedFiring(firing, tolerance))
    rows.push(["{index + 1}", "{firing.date}", firing.name, told])
  }

  rows
}

// Firings are numbered from 1.
pub fn show(catalog: Catalog, firings: [Firing], number: Int, tolerance: Celsius) -> Text {
  claim succeeds == (1 <= number <= firings.size)

  // The result depends on the firing's own steps, and not on the programs as they are now.
  claim if succeeds {
    asked_for = firings[number - 1]
    result.ends_with("Result: {summary(MatchedFiring(asked_for, tolerance))}\n")
  }

  if not (1 <= number <= firings.size) { fail NoFiring { number, firing_count: firings.size } }
  firing = firings[number - 1]
  matched = MatchedFiring(firing, tolerance)

  var report =
    "Firing {number}: {firing.name} on {firing.date}, from {firing.readings[0].celsius} °C, "
  report.add("with a tolerance of {tolerance} °C\n")
  if catalog.get(catalog.spelling_of(firing.name))?.steps != firing.steps {
    report.add("The program has since been changed or removed. These were its steps on the day.\n")
  }

  var rows: List<List<Text>> = [["Step", "From", "To", "Meant to", "Result"]]
  for index, outcome in matched.outcomes {
    stage = outcome.stage
    for line_index, line in findings(outcome) {
      rows.push(
        if line_index == 0 {
          ["{index + 1}", clock(stage.start), clock(stage.end), stage.step.description(), line]
        } else {
          ["", "", "", "", line]
        }
      )
    }
  }

  report + unicode.format_table(rows, [:right, :right, :right]) + "Result: {summary(matched)}\n"
}

fn findings(outcome: Outcome) -> List<Text> {
  // A step that was behind says so first, and only one with nothing wrong is on track.
  claim if outcome.stage.start < outcome.stage.end and outcome.reading_count > 0 {
    result.first() is some(line)
      and line.starts_with("behind") == not outcome.behind.is_empty()
      and (line == "on track") == (outcome.behind.is_empty() and outcome.ahead.is_empty())
  }

  stage = outcome.stage
  if stage.start == stage.end { return ["takes no time"] }
  if outcome.reading_count == 0 { return ["no readings"] }

  lines = drift_lines(:behind, outcome) + drift_lines(:ahead, outcome)
  if lines.is_empty() { ["on track"] } else { lines }
}

// Describes the readings that were off in one direction, if there were any.
fn drift_lines(direction: Direction, outcome: Outcome) -> List<Text> {
  off = drift(direction, outcome) else return []
  (first, last) = (clock(off.first_minute), clock(off.last_minute))
  times = if off.count == 1 { first } else { "{first} to {last}" }
  feel = if off.worst_excess > 0 { "hot" } else { "cold" }
  [
    "{direction.name} at {off.count} of {outcome.reading_count.with_noun("reading")} ({times})",
    "  at worst {off.worst_excess.abs()} °C too {feel}, at {clock(off.worst_minute)}",
  ]
}

fn summary(matched: MatchedFiring) -> Text {
  spec added = caveats(matched)
  claim if verdict(matched.outcomes) is :off(:behind, number, minute) {
    result == "fell behind in step {number}, at {clock(minute)}{added}"
  } else {
    not result.starts_with("fell behind")
  }

  claim if verdict(matched.outcomes) is :off(:ahead, number, minute) {
    result == "ran ahead in step {number}, at {clock(minute)}{added}"
  } else {
    not result.starts_with("ran ahead")
  }

  claim if verdict(matched.outcomes) is :on_track {
    result == "on track at every reading{added}"
  } else {
    not result.starts_with("on track")
  }

  claim if verdict(matched.outcomes) is :nothing_to_compare {
    result == "no readings to compare{added}"
  }

  words = match verdict(matched.outcomes) {
    :off(:behind, number, minute) => "fell behind in step {number}, at {clock(minute)}"
    :off(:ahead, number, minute) => "ran ahead in step {number}, at {clock(minute)}"
    :on_track => "on track at every reading"
    :nothing_to_compare => "no readings to compare"
  }

  words + caveats(matched)
}

// What to add to any verdict. verdicts.stet decides when each applies, and they're worded below.
fn caveats(matched: MatchedFiring) -> Text {
  // The claims find the end for themselves, so that they check the one that the code uses.
  spec ends_at = matched.outcomes.last()?.stage.end else 0

  // A verdict only stands alone if the last hour was measured, and the kiln didn't overheat after.
  claim if result.is_empty() {
    (any reading in matched.firing.readings { ends_at - 60 <= reading.minute <= ends_at })
      and every reading in matched.firing.readings {
        not is_overheated(reading, matched.firing, ends_at, matched.tolerance)
      }
  }

  claim result
    == early_stop_caveat(matched.firing, ends_at)
      + unmeasured_caveat(matched.firing, ends_at)
      + overheating_caveat(matched.firing, ends_at, matched.tolerance)

  end = matched.end()
  early_stop_caveat(matched.firing, end)
    + unmeasured_caveat(matched.firing, end)
    + overheating_caveat(matched.firing, end, matched.tolerance)
}

fn early_stop_caveat(firing: Firing, end: Int) -> Text {
  claim result.is_empty() == (stopped_early_at(firing.readings, end) is none)
  claim result.is_empty() or result.starts_with("; the readings stop at ")

  minute = stopped_early_at(firing.readings, end) else return ""
  "; the readings stop at {clock(minute)} of {clock(end)}"
}

fn unmeasured_caveat(firing: Firing, end: Int) -> Text {
  claim result.is_empty() == (unmeasured_from(firing.readings, end) is none)

  minute = unmeasured_from(firing.readings, end) else return ""
  "; no readings from {clock(minute)} to the end at {clock(end)}"
}

fn overheating_caveat(firing: Firing, end: Int, tolerance: Celsius) -> Text {
  claim result.is_empty() == (overheating(firing, end, tolerance) is none)

  peak = overheating(firing, end, tolerance) else return ""
  "; overheated after the end, to {peak.celsius} °C at {clock(peak.minute)}"
}

// Hours and minutes since the firing began.
fn clock(minutes: Int) -> Text {
  claim every hours: Size, past: Size {
    if past < 60 and 60 * hours + past == minutes { result == "{hours}:{past.zero_pad(2)}" }
  }

  "{minutes / 60}:{(minutes % 60).zero_pad(2)}"
}
