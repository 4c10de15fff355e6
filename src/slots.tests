// There are only a few kinds of step, so that programs often end the same way.
table Sample | step: Step {
  heat       | :ramp(900, 100)
  faster     | :ramp(900, 101)
  soak       | :hold(10)
}

test "programs read back, and take one slot for each different ending" (
  samples: List<List<Sample>>,
) {
  programs = samples.map(program => program.map(sample => sample.step))
  var slots = List<Slot>(), starts = List<Link>(), endings = List<List<Step>>()
  for program in programs {
    starts.push(store(edit slots, program))
    for at in 0..program.size { endings.push_unique(copy program[at..]) }
  }

  expect starts.map(start => follow(slots, start)) == programs
  expect slots.size == endings.size
}

test "the same step isn't shared if something different follows it" {
  var slots = List<Slot>()
  _ = store(edit slots, [:ramp(600, 100), :hold(10)])
  _ = store(edit slots, [:ramp(600, 100), :hold(11)])
  expect slots.size == 4

  _ = store(edit slots, [:ramp(950, 150), :hold(10)])
  expect slots.size == 5
}

fn linked(links: [Link]) -> List<Slot> { links.map(next => Slot { step: :hold(1), next }) }

test "a program may go through every slot, in any order" {
  expect follow(linked([2, none, 1]), 0).size == 3
}

test "a loop or a jump to a missing slot is refused" {
  expect follow(linked([0]), 0) fails :loops
  expect follow(linked([1, 2, 1, none]), 0) fails :loops
  expect follow(linked([1, 2]), 0) fails :leaves_memory
  expect follow([], 0) fails :leaves_memory
}
