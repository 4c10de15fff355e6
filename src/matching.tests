import ./samples { firing_of, readings_of }
import ./steps { Step }

// Returns the minutes at which each step was behind, and those at which it was ahead.
fn judge(pairs: [(u32, i16)]) -> List<(List<u32>, List<u32>)> {
  // This reaches 120 °C at minute 60, holds until 90, is back at 20 °C at 150, and holds until 160.
  steps: List<Step> = [:ramp(120, 100), :hold(30), :ramp(20, 100), :hold(10)]
  match_firing(firing_of(steps, readings_of(pairs)), 15).map(outcome => {
    (outcome.behind.map(reading => reading.minute), outcome.ahead.map(reading => reading.minute))
  })
}

test "a reading that's off by just the tolerance is on track" {
  expect judge([(0, 20), (30, 55), (60, 135), (90, 105), (120, 85), (160, 5)])
    == [([], []), ([], []), ([], []), ([], [])]
}

test "behind means too cold on the way up, and too hot on the way down" {
  expect judge([(0, 20), (30, 54), (60, 136), (61, 104), (120, 86), (150, 4), (160, 36)])
    == [([30], [60]), ([61], []), ([120], [150]), ([160], [])]
}

test "too cold is behind in any hold, and too hot is only behind in one after cooling" {
  expect judge([(0, 20), (61, 104), (62, 136), (151, 4), (152, 36)])
    == [([], []), ([61], [62]), ([], []), ([151, 152], [])]
}

test "readings after the program has ended belong to no step" {
  expect judge([(0, 20), (161, 900), (4_294_967_295, -900)]).all(each => each == ([], []))
}

// Small numbers keep the model's firings short.
type SmallStep = ramp(target: u8, rate: Rate) | hold(minutes: u8)
type Rate = u8 where it >= 10

// Plays the program a minute at a time, as the controller would. For each minute after the start,
// it gives the step's index, the set point and whether the kiln is on its way down.
fn play(first_celsius: Int, steps: [SmallStep]) -> List<(Int, Int, Bool)> {
  var minutes = List<(Int, Int, Bool)>(), celsius = first_celsius, is_falling = false
  for index, step in steps {
    match step {
      :hold(length) => for _ in 0..length { minutes.push((index, celsius, is_falling)) }
      :ramp(target, rate) => {
        var sixtieths = 0
        while celsius != target {
          is_falling = celsius > target
          sixtieths += rate
          while sixtieths >= 60 and celsius != target {
            sixtieths -= 60
            celsius += if is_falling { -1 } else { 1 }
          }

          minutes.push((index, celsius, is_falling))
        }
      }
    }
  }

  minutes
}

test "matches a controller that's played minute by minute" (
  first_celsius: i8,
  small_steps: List<SmallStep>,
  errors: [i8; 7],
  tolerance: u8,
) {
  program = small_steps.first_items(255)
  var readings: List<Reading> = [Reading { minute: 0, celsius: first_celsius }]
  var counts = List.filled(program.size, 0)
  var behind = List.filled(program.size, List<Reading>()), ahead = copy behind
  for at, (index, celsius, is_falling) in play(first_celsius, program) {
    error = Int(errors[at % 7])
    reading = Reading { minute: u32(at + 1), celsius: i16(celsius + error) }
    readings.push(reading)
    counts[index] += 1
    if error.abs() <= tolerance { continue }
    is_lag = (error < 0 and program[index] is :hold(_)) or (error > 0) == is_falling
    if is_lag { behind[index].push(reading) } else { ahead[index].push(reading) }
  }

  steps = program.map(step => match step {
    :ramp(target, rate) => Step.ramp(target, rate)
    :hold(minutes) => Step.hold(minutes)
  })

  outcomes = match_firing(firing_of(steps, readings), tolerance)
  expect outcomes.map(outcome => Int(outcome.reading_count)) == counts
  expect outcomes.map(outcome => outcome.behind) == behind
  expect outcomes.map(outcome => outcome.ahead) == ahead
}
