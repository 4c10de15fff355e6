import ./memory { Limits, pack }

fn programs_of(take pairs: List<(Name, List<Step>)>) -> Programs { Map.of_pairs(pairs) }

// Both of its slots are in use.
fn full_memory() -> Memory {
  limits = Limits { max_steps: 2, max_celsius: 1000 }
  pack(limits, programs_of([("Çini", [:ramp(900, 100), :hold(10)])]))
}

test "a program is loaded, shelved or missing" {
  catalog = Catalog(full_memory(), programs_of([("Sır", [:hold(5)])]))
  expect catalog.get("Çini") == Program { place: :loaded, steps: [:ramp(900, 100), :hold(10)] }
  expect catalog.get("Sır") == Program { place: :shelved, steps: [:hold(5)] }
  expect catalog.get("Karo") is none
}

test "a shelved program has to fit in the controller alone, however full that is" {
  shelf = programs_of([("Sır", [:ramp(1000, 1), :hold(5)])])
  expect Catalog(full_memory(), shelf).shelf == shelf

  too_hot = programs_of([("Sır", [:hold(5), :ramp(1001, 1)])])
  expect Catalog(full_memory(), too_hot) fails :too_hot("Sır", 1001, 1000)

  too_long = programs_of([("Sır", [:hold(5), :hold(5), :hold(5)])])
  expect Catalog(full_memory(), too_long) fails :too_long("Sır", 3, 2)
}

test "a name can't be both loaded and shelved" {
  expect Catalog(full_memory(), programs_of([("Çini", [])])) fails :loaded_and_shelved("Çini")
}

test "the shelf holds 255 programs" {
  var shelf = Programs()
  for number in 1..=255 { shelf["{number}"] = [:hold(1)] }
  expect Catalog(full_memory(), shelf).shelf.size == 255

  shelf["one more"] = [:hold(1)]
  expect Catalog(full_memory(), shelf) fails :shelf_full
}
