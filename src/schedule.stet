// What a program asks of the kiln at each minute. The controller goes by the clock, and doesn't
// wait for a kiln that lags.
import ./steps { Step }

// This covers what the sensor can read, and what a ramp can aim for.
pub type Temperature = Int where -32_768 <= it <= 65_535

// A step in its place in a firing. It covers the minutes after `start`, up to and including `end`.
pub data Stage {
  step: Step,
  start: Int,
  end: Int,
  from: Temperature,
  is_cooling: Bool,  // A step that keeps the temperature has the direction of the one before it.
} where 0 <= start <= end

pub fn Stage.target(self) -> Temperature {
  claim if @step is :ramp(target, _) { result == target } else { result == @from }

  match @step {
    :ramp(target, _) => target
    :hold(_) => @from
  }
}

pub fn Stage.covers(self, minute: Int) -> Bool { @start < minute <= @end }

// A ramp lasts until the first whole minute by which its rate has covered the distance.
spec fn has_right_length(stage: Stage) -> Bool {
  minutes = stage.end - stage.start
  match stage.step {
    :hold(held) => minutes == held
    :ramp(target, rate) => (minutes - 1) * rate < 60 * (target - stage.from).abs() <= minutes * rate
  }
}

spec fn follows(stage: Stage, start: Int, from: Temperature, was_cooling: Bool) -> Bool {
  stage.start == start
    and stage.from == from
    and has_right_length(stage)
    and stage.is_cooling == if stage.target() == from { was_cooling } else { stage.target() < from }
}

// Each step has a stage, which takes over at the time and temperature where the one before ended.
pub spec fn is_schedule(stages: [Stage], first_celsius: Temperature, steps: [Step]) -> Bool {
  stages.size == steps.size and every i in 0..stages.size {
    stages[i].step == steps[i]
      and if i == 0 {
        follows(stages[i], 0, first_celsius, false)
      } else {
        follows(stages[i], stages[i - 1].end, stages[i - 1].target(), stages[i - 1].is_cooling)
      }
  }
}

pub proof fn stages_are_in_order(stages: [Stage], first_celsius: Temperature, steps: [Step]) {
  require is_schedule(stages, first_celsius, steps)
  claim every later in 0..stages.size, earlier in 0..later {
    stages[earlier].end <= stages[later].start
  }
}

pub fn schedule(first_celsius: Temperature, steps: [Step]) -> List<Stage> {
  claim is_schedule(result, first_celsius, steps)

  var stages = List<Stage>()
  for step in steps {
    stages.push(
      if stages.last() is some(last) {
        stage_for(step, last.end, last.target(), last.is_cooling)
      } else {
        stage_for(step, 0, first_celsius, false)
      }
    )
  }

  stages
}

fn stage_for(step: Step, start: Int, from: Temperature, was_cooling: Bool) -> Stage {
  claim result.step == step and follows(result, start, from, was_cooling)

  match step {
    :hold(minutes) => Stage { step, start, end: start + minutes, from, is_cooling: was_cooling }
    :ramp(target, rate) => {
      end = start + (60 * (target - from).abs()).ceil_div(rate)
      is_cooling = if target == from { was_cooling } else { target < from }
      Stage { step, start, end, from, is_cooling }
    }
  }
}

// The temperature that the kiln should be at. A ramp moves in whole degrees, and never early.
pub fn Stage.set_point(self, minute: u32) -> Temperature {
  require @start <= minute

  // It never overshoots, and it has arrived when the stage ends.
  claim min(@from, @target()) <= result <= max(@from, @target())
  claim if has_right_length(self) and minute == @end { result == @target() }

  // On the way, it's less than a degree short of the straight line.
  claim if has_right_length(self) and minute < @end and @step is :ramp(_, rate) {
    0 <= rate * (minute - @start) - 60 * (result - @from).abs() < 60
  }

  :ramp(target, rate) = @step else return @from
  moved = (minute - @start) * rate / 60
  if target < @from { max(@from - moved, target) } else { min(@from + moved, target) }
}
