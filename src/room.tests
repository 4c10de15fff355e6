import ./memory { Limits, Unfit }
import ./samples { firing_of, readings_of }

fn catalog_of(max_steps: Int, take pairs: List<(Name, List<Step>)>) -> Catalog {
  Catalog(pack(Limits { max_steps, max_celsius: 1000 }, Map.of_pairs(pairs)))
}

fn log_of(pairs: [(Name, Str)]) -> List<Firing> {
  pairs.map(((name, date)) => firing_of([], readings_of([(0, 20)]), name, date))
}

// Each of these has one of the three slots.
fn three_programs() -> Catalog {
  catalog_of(3, [("a", [:hold(1)]), ("b", [:hold(2)]), ("ç", [:hold(3)])])
}

// What to shelve so that just one of the three stays.
fn shelved_after(pairs: [(Name, Str)]) -> List<Name> {
  to_shelve(three_programs(), log_of(pairs), "new", :add([:hold(8), :hold(9)]))
}

test "the program that was fired last is kept, and the rest are named in the list's order" {
  expect shelved_after([]) == ["b", "ç"]
  expect shelved_after([("b", "0001-01-01")]) == ["a", "ç"]
  expect shelved_after([("ç", "2027-01-05"), ("b", "2027-01-05")]) == ["a", "ç"]
  expect shelved_after([("a", "2026-12-30"), ("b", "2026-12-31"), ("ç", "2027-01-01")])
    == ["a", "b"]
  expect shelved_after([("gone", "2027-01-05"), ("new", "2027-01-05")]) == ["b", "ç"]
}

test "a program's latest date counts, wherever it is in the log and however it's spelled" {
  expect shelved_after([("b", "9999-12-31"), ("a", "2027-01-05"), ("b", "2020-01-01")])
    == ["a", "ç"]
  expect shelved_after([("c\u{327}", "2027-01-06"), ("b", "2027-01-05"), ("ç", "2020-01-01")])
    == ["a", "b"]
}

test "a later program is kept if it fits, even after one that didn't" {
  catalog = catalog_of(3, [("long", [:hold(1), :hold(2), :hold(3)]), ("end", [:hold(3)])])
  expect to_shelve(catalog, [], "new", :add([:hold(9)])) == ["long"]
}

test "room is made for a 256th program, even if it needs no slot" {
  crowded = catalog_of(1, List.filled_by(255, number => (Name("{number}"), [:hold(1)])))
  expect to_shelve(crowded, log_of([("254", "2027-01-05")]), "new", :add([:hold(1)])) == ["253"]
}

test "nothing is named if shelving wouldn't help" {
  expect to_shelve(three_programs(), [], "new", :add([:ramp(1001, 1)])) == []
  expect to_shelve(three_programs(), [], "a", :replace(List.filled(4, Step.hold(1)))) == []
  expect to_shelve(three_programs(), [], "new", :draft([:hold(8), :hold(9)])) == []
}

fn is_accepted(catalog: Catalog, shelved: [Name], name: Name, request: Edit) -> Bool {
  var after = copy catalog
  for other in shelved { after = apply(after, other, :shelve) }
  _ = apply(after, name, request) catch Unfit(_) { return false }
  true
}

// There are only two kinds of step, so that programs often end the same way.
fn steps_of(sample: [Bool]) -> List<Step> {
  sample.first_items(4).map(is_long => Step.hold(if is_long { 60 } else { 10 }))
}

test "shelving all that's named makes room, and shelving all but one doesn't" (
  samples: [List<Bool>; 5],
  wanted: [Bool; 3],
  fired: List<u8>,
) {
  pairs = List.filled_by(5, at => (Name("{at}"), steps_of(samples[at]) + [:hold(0)]))
  full = catalog_of(max(catalog_of(25, pairs).memory.slots.size, 3), pairs)
  catalog = apply(full, "shelved", :draft(steps_of(wanted)))
  firings = log_of(
    fired.map(drawn => (Name("{drawn % 5}"), if drawn < 128 { "2026-01-01" } else { "2027-01-01" }))
  )
  requests: List<(Name, Edit)> = [
    ("new", :add(steps_of(wanted))),
    ("shelved", :load),
    ("2", :replace(steps_of(wanted))),
    ("2", :change(1, :hold(5))),
  ]

  for (name, request) in requests {
    named = to_shelve(catalog, firings, name, request)
    expect not named.has(name) and is_accepted(catalog, named, name, request)
    for left in named {
      expect not is_accepted(catalog, named.filter(other => other != left), name, request)
    }
  }
}
