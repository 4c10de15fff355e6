import ./matching { match_firing }
import ./memory { Limits, Programs, pack }
import ./samples { firing_of, readings_of }
import ./steps { Step }

fn empty_catalog() -> Catalog {
  Catalog(pack(Limits { max_steps: 1, max_celsius: 0 }, Programs()))
}

// From 20 °C, this reaches 120 °C at 1:00 and holds until 1:30.
fn sample(pairs: [(u32, i16)]) -> Firing {
  firing_of([:ramp(120, 100), :hold(0), :hold(30)], readings_of(pairs))
}

fn summary_of(pairs: [(u32, i16)]) -> Text { summary(MatchedFiring(sample(pairs), 15)) }

test "falling behind comes before running ahead" {
  expect summary_of([(0, 20), (30, 90), (70, 90), (90, 80)]) == "fell behind in step 3, at 1:10"
  expect summary_of([(0, 20), (30, 90), (90, 120)]) == "ran ahead in step 1, at 0:30"
  expect summary_of([(0, 20), (30, 70), (90, 120)]) == "on track at every reading"
}

test "a firing whose readings stop early doesn't pass for a finished one" {
  expect summary_of([(0, 20), (89, 120)])
    == "on track at every reading; the readings stop at 1:29 of 1:30"
  expect summary_of([(0, 20)]) == "no readings to compare; the readings stop at 0:00 of 1:30"
  expect summary_of([(0, 20), (91, 120)])
    == "no readings to compare; no readings from 0:00 to the end at 1:30"
  expect summary_of([(0, 20), (30, 70), (91, 120)]) == "on track at every reading"
}

test "overheating is judged by the first reading and every ramp, and is added to any result" {
  (steps, pairs, expected): (List<Step>, List<(u32, i16)>, Text) = each(
    ([], [(0, 20), (1, 35)], "no readings to compare"),
    ([], [(0, 20), (1, 36)], "no readings to compare; overheated after the end, to 36 °C at 0:01"),
    (
      [:hold(1)],
      [(0, -30), (1, 900), (2, -14)],
      "ran ahead in step 1, at 0:01; overheated after the end, to -14 °C at 0:02",
    ),
    ([:ramp(20, 6000)], [(0, 120), (1, 20), (2, 135)], "on track at every reading"),
    (
      [:ramp(120, 6000), :ramp(20, 6000)],
      [(0, 20), (2, 20), (3, 135)],
      "on track at every reading",
    ),
  )
  firing = firing_of(steps, readings_of(pairs))
  expect summary(MatchedFiring(firing, 15)) == expected
}

test "a step may be both behind and ahead, or have nothing to judge" {
  firing = sample([(0, 20), (6, 50), (30, 40), (36, 80), (42, 60), (48, 84)])
  expect show(empty_catalog(), [firing], 1, 15) == """
    Firing 1: a on 2027-01-05, from 20 °C, with a tolerance of 15 °C
    The program has since been changed or removed. These were its steps on the day.
    Step  From    To  Meant to                    Result
       1  0:00  1:00  ramp to 120 °C at 100 °C/h  behind at 3 of 5 readings (0:30 to 0:48)
                                                    at worst 30 °C too cold, at 0:30
                                                  ahead at 1 of 5 readings (0:06)
                                                    at worst 20 °C too hot, at 0:06
       2  1:00  1:00  hold for 0 min              takes no time
       3  1:00  1:30  hold for 30 min             no readings
    Result: fell behind in step 1, at 0:30; the readings stop at 0:48 of 1:30

    """
}

test "the worst reading is the furthest from its own set point, and the earliest if two tie" {
  // These are 20 °C short, 30, 30, 16 and 0. The coldest of them isn't the worst.
  firing = sample([(0, 20), (6, 10), (30, 40), (36, 50), (48, 84), (60, 120), (61, 136)])
  outcomes = match_firing(firing, 15)
  expect findings(outcomes[0])
    == ["behind at 4 of 5 readings (0:06 to 0:48)", "  at worst 30 °C too cold, at 0:30"]
  expect findings(outcomes[2])
    == ["ahead at 1 of 1 reading (1:01)", "  at worst 16 °C too hot, at 1:01"]
}

test "in a hold after cooling, the worst is the furthest either way, and the earliest if two tie" {
  (first, second, worst) = each(
    (-30, 30, "30 °C too cold, at 1:10"),
    (30, -30, "30 °C too hot, at 1:10"),
    (-30, 31, "31 °C too hot, at 1:20"),
    (30, -31, "31 °C too cold, at 1:20"),
  )
  firing = sample([(0, 220), (70, i16(120 + first)), (80, i16(120 + second))])
  expect findings(match_firing(firing, 15)[2])
    == ["behind at 2 of 2 readings (1:10 to 1:20)", "  at worst {worst}"]
}

// How a reading differs from its set point. The tolerance is 15 °C.
table Miss | degrees: i16 {
  missing  | 0
  cold     | -16
  cool     | -15
  warm     | 15
  hot      | 16
}

test "each step's row agrees with its readings and with the result" (errors: [Miss; 5]) {
  set_points: List<(u32, i16)> = [(6, 30), (60, 120), (61, 120), (90, 120), (91, 120)]
  var pairs: List<(u32, i16)> = [(0, 20)]
  for at, (minute, celsius) in set_points {
    if errors[at] != :missing { pairs.push((minute, celsius + errors[at].degrees)) }
  }

  report = show(empty_catalog(), [sample(pairs)], 1, 15)
  for (row, during) in [("ramp to 120 °C at 100 °C/h", 0), ("hold for 30 min", 2)] {
    taken = errors[during..during + 2].filter(error => error != :missing)
    (cold, hot) = (taken.count(error => error == :cold), taken.count(error => error == :hot))
    expected = if taken.is_empty() {
      "no readings"
    } else if cold > 0 {
      "behind at {cold} of {taken.size} "
    } else if hot > 0 {
      "ahead at {hot} of {taken.size} "
    } else {
      "on track"
    }

    expect report.contains("{row.pad_end(26)}  {expected}")
  }

  expect report.contains("behind") == errors[..4].has(:cold)
  expect report.contains("ahead") == errors[..4].has(:hot)
}

test "any firing that a log can hold is reported" (firing: Firing, tolerance: Celsius) {
  expect show(empty_catalog(), [firing], 1, tolerance).lines().size >= 4 + firing.steps.size
  expect list([firing], tolerance).lines().size == 2
}
