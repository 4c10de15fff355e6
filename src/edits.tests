import ./catalog { BadShelf }
import ./memory { Limits, Unfit }
import ./slots { follow }

const bisque: List<Step> = [:ramp(950, 60), :hold(10), :ramp(100, 80)]
const tiles: List<Step> = [:ramp(900, 100), :hold(10), :ramp(100, 80)]

// The two programs share their last two steps, and take 4 slots.
fn shared_memory(max_steps: u8) -> Catalog {
  var programs = Programs()
  programs["bisque"] = bisque
  programs["tiles"] = tiles
  Catalog(pack(Limits { max_steps: Int(max_steps), max_celsius: 1000 }, programs))
}

fn steps_run(catalog: Catalog, name: Str) -> List<Step> {
  follow(catalog.memory.slots, catalog.memory.starts[name])
}

test "each edit changes its own program, and leaves one that shares its ending alone" {
  cases: List<(Edit, List<Step>)> = [
    (:replace([:hold(1)]), [:hold(1)]),
    (:change(2, :hold(45)), [:ramp(950, 60), :hold(45), :ramp(100, 80)]),
    (:change(3, :hold(45)), [:ramp(950, 60), :hold(10), :hold(45)]),
    (:insert(1, :hold(5)), [:hold(5), :ramp(950, 60), :hold(10), :ramp(100, 80)]),
    (:insert(4, :hold(5)), [:ramp(950, 60), :hold(10), :ramp(100, 80), :hold(5)]),
    (:delete(1), [:hold(10), :ramp(100, 80)]),
    (:delete(3), [:ramp(950, 60), :hold(10)]),
  ]

  for (request, expected) in cases {
    after = apply(shared_memory(8), "bisque", request)
    expect steps_run(after, "bisque") == expected
    expect steps_run(after, "tiles") == tiles
    expect after.memory.programs.keys() == ["bisque", "tiles"]

    // On the shelf it's edited in the same way, and stays where it is.
    shelved = apply(apply(shared_memory(8), "bisque", :shelve), "mugs", :draft(tiles))
    after_shelved = apply(shelved, "bisque", request)
    expect after_shelved.shelf.keys() == ["bisque", "mugs"]
    expect after_shelved.shelf.values() == [expected, tiles]
    expect after_shelved.memory == shelved.memory
  }
}

test "removing a program keeps the ending that another jumps into" {
  after = apply(shared_memory(4), "bisque", :remove)
  expect after.memory.programs.keys() == ["tiles"]
  expect steps_run(after, "tiles") == tiles
  expect after.memory.slots.size == 3
}

test "a full memory takes a program that's wholly shared, but not an edit that ends the sharing" {
  full = shared_memory(4)
  expect steps_run(apply(full, "cool", :add([:ramp(100, 80)])), "cool") == [:ramp(100, 80)]
  expect apply(full, "bisque", :change(1, :ramp(960, 60))).memory.slots.size == 4
  expect apply(full, "bisque", :delete(3)) fails Unfit.too_many_steps(5, 4)
}

test "an edit needs a program and a step that exist" {
  before = shared_memory(8)
  expect apply(before, "tiles", :add(bisque)) fails BadEdit.name_taken("tiles")
  expect apply(before, "Tiles", :remove) fails BadEdit.no_program("Tiles")
  expect apply(before, "mugs", :replace(bisque)) fails BadEdit.no_program("mugs")
  for number in [Int.min_value(), 0, 5, Int.max_value()] {
    expect apply(before, "tiles", :insert(number, :hold(1))) fails BadEdit.no_step(_, 3)
  }

  for number in [Int.min_value(), 0, 4] {
    expect apply(before, "tiles", :change(number, :hold(1))) fails BadEdit.no_step(_, 3)
    expect apply(before, "tiles", :delete(number)) fails BadEdit.no_step(_, 3)
  }
}

test "shelving frees just a program's own slots, and loading puts it last, as adding would" {
  shelved = apply(shared_memory(4), "bisque", :shelve)
  without = apply(shared_memory(4), "bisque", :remove)
  expect shelved.memory == without.memory and shelved.shelf["bisque"] == bisque

  loaded = apply(shelved, "bisque", :load)
  expect loaded == apply(without, "bisque", :add(bisque))
  expect loaded.memory.programs.keys() == ["tiles", "bisque"]
}

test "a full shelf takes no more, but its programs can be edited and loaded" {
  var full = shared_memory(8)
  for number in 1..=255 { full = apply(full, "{number}", :draft([:hold(1)])) }
  expect apply(full, "mugs", :draft([:hold(1)])) fails BadShelf.shelf_full
  expect apply(full, "tiles", :shelve) fails BadShelf.shelf_full
  expect apply(full, "1", :replace(tiles)).shelf["1"] == tiles
  expect apply(apply(full, "1", :load), "tiles", :shelve).shelf.keys()[253..] == ["255", "tiles"]
}
