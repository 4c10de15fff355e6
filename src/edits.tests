import ./memory { Limits, Programs, Unfit }
import ./slots { follow }

const bisque: List<Step> = [:ramp(950, 60), :hold(10), :ramp(100, 80)]
const tiles: List<Step> = [:ramp(900, 100), :hold(10), :ramp(100, 80)]

// The two programs share their last two steps, and take 4 slots.
fn shared_memory(max_steps: u8) -> Memory {
  var programs = Programs()
  programs["bisque"] = bisque
  programs["tiles"] = tiles
  pack(Limits { max_steps: Int(max_steps), max_celsius: 1000 }, programs)
}

fn steps_run(memory: Memory, name: Str) -> List<Step> { follow(memory.slots, memory.starts[name]) }

test "each edit changes its own program, and leaves one that shares its ending alone" {
  cases: List<(Edit, List<Step>)> = [
    (:replace([:hold(1)]), [:hold(1)]),
    (:change(2, :hold(45)), [:ramp(950, 60), :hold(45), :ramp(100, 80)]),
    (:change(3, :hold(45)), [:ramp(950, 60), :hold(10), :hold(45)]),
    (:insert(1, :hold(5)), [:hold(5), :ramp(950, 60), :hold(10), :ramp(100, 80)]),
    (:insert(4, :hold(5)), [:ramp(950, 60), :hold(10), :ramp(100, 80), :hold(5)]),
    (:delete(1), [:hold(10), :ramp(100, 80)]),
    (:delete(3), [:ramp(950, 60), :hold(10)]),
  ]

  for (request, expected) in cases {
    after = apply(shared_memory(8), "bisque", request)
    expect steps_run(after, "bisque") == expected
    expect steps_run(after, "tiles") == tiles
    expect after.programs.keys() == ["bisque", "tiles"]
  }
}

test "removing a program keeps the ending that another jumps into" {
  after = apply(shared_memory(4), "bisque", :remove)
  expect after.programs.keys() == ["tiles"]
  expect steps_run(after, "tiles") == tiles
  expect after.slots.size == 3
}

test "a full memory takes a program that's wholly shared, but not an edit that ends the sharing" {
  full = shared_memory(4)
  expect steps_run(apply(full, "cool", :add([:ramp(100, 80)])), "cool") == [:ramp(100, 80)]
  expect apply(full, "bisque", :change(1, :ramp(960, 60))).slots.size == 4
  expect apply(full, "bisque", :delete(3)) fails Unfit.too_many_steps(5, 4)
}

test "an edit needs a program and a step that exist" {
  before = shared_memory(8)
  expect apply(before, "tiles", :add(bisque)) fails BadEdit.name_taken("tiles")
  expect apply(before, "Tiles", :remove) fails BadEdit.no_program("Tiles")
  expect apply(before, "mugs", :replace(bisque)) fails BadEdit.no_program("mugs")
  for number in [Int.min_value(), 0, 5, Int.max_value()] {
    expect apply(before, "tiles", :insert(number, :hold(1))) fails BadEdit.no_step(_, 3)
  }

  for number in [Int.min_value(), 0, 4] {
    expect apply(before, "tiles", :change(number, :hold(1))) fails BadEdit.no_step(_, 3)
    expect apply(before, "tiles", :delete(number)) fails BadEdit.no_step(_, 3)
  }
}
