test "steps follow one another from the kiln's first temperature" {
  stages = schedule(20, [:hold(5), :ramp(600, 100), :hold(30), :ramp(100, 70), :hold(1)])
  expect stages.map(stage => stage.end) == [5, 353, 383, 812, 813]
  expect stages.map(stage => stage.target()) == [20, 600, 600, 100, 100]
  expect stages.map(stage => stage.is_cooling) == [false, false, false, true, true]
  expect [6, 65, 352, 353].map(minute => stages[1].set_point(u32(minute))) == [21, 120, 598, 600]
  expect [384, 443, 811, 812].map(minute => stages[3].set_point(u32(minute)))
    == [599, 530, 101, 100]
}

test "a ramp to where the kiln already is takes no time, and keeps the direction" {
  stages = schedule(500, [:ramp(400, 100), :ramp(400, 1)])
  expect stages[1].start == stages[1].end
  expect stages[1].is_cooling
}

test "the slowest and fastest ramps cross the widest range" {
  stages = schedule(-32_768, [:ramp(65_535, 1), :ramp(0, 65_535)])
  expect stages.map(stage => stage.end) == [5_898_180, 5_898_240]
  expect stages[0].set_point(5_898_179) == 65_534
}
