// The steps that a firing program is made of, and how they're typed and shown.

pub type Celsius = u16
pub type CelsiusPerHour = u16 where it >= 1  // A ramp at a rate of 0 would never finish.

pub type Step =
  | ramp(target: Celsius, rate: CelsiusPerHour)  // heats or cools, depending on where it starts
  | hold(minutes: u16)                           // stays wherever the step before it ended

// A step is typed as ramp:600@100 or hold:30.
pub Step is Shown {
  fn text(self) -> Text {
    match self {
      :ramp(target, rate) => "ramp:{target}@{rate}"
      :hold(minutes) => "hold:{minutes}"
    }
  }
}

pub Step is FromText {
  misfit = "must be ramp:CELSIUS@RATE or hold:MINUTES, in whole numbers to 65535 with RATE above 0"

  fn read(text: Str) -> Step? {
    if text.strip_prefix("hold:") is some(minutes) { return :hold(try parse_u16(minutes)) }
    (target, rate) = (try text.strip_prefix("ramp:")).cut('@')
    :ramp(try parse_u16(target), try CelsiusPerHour.of(try parse_u16(try rate)))
  }
}

// Whether a word was meant as a step, even if the rest of it is wrong.
pub fn begins_like_step(text: Str) -> Bool {
  claim if Step.read(text) is not none { result }

  text.starts_with("ramp:") or text.starts_with("hold:")
}

fn parse_u16(digits: Str) -> u16? { u16.of(try digits.parse_digits(10)) }

pub fn Step.description(self) -> Text {
  match self {
    :ramp(target, rate) => "ramp to {target} °C at {rate} °C/h"
    :hold(minutes) => "hold for {minutes} min"
  }
}

test "a step reads back from its text" (step: Step) { expect Step.read("{step}") == step }

test "steps are typed as ramp:CELSIUS@RATE and hold:MINUTES" {
  expect Step.read("ramp:600@100") == :ramp(600, 100)
  expect Step.read("hold:30") == :hold(30)
  expect Step.ramp(600, 100).description() == "ramp to 600 °C at 100 °C/h"
  expect Step.hold(30).description() == "hold for 30 min"
}

test "anything else isn't a step" {
  text = each(
    "",
    "hold:",
    "hold:-1",
    "hold:1.5",
    "hold:65536",
    "hold:99999999999999999999",
    "30",
    "ramp:600",
    "ramp:600@",
    "ramp:@100",
    "ramp:600@0",
    "ramp:65536@1",
    "ramp:600@100@5",
  )
  expect Step.read(text) is none
}
