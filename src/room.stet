// Chooses the programs to shelve when the controller has no room for a request.
import time { Date }
import ./catalog { Catalog }
import ./edits { Edit, apply, has_room, is_as_asked, is_outcome, revised }
import ./firing_log { Firing }
import ./memory { Memory, Name, Programs, is_subset, pack }
import ./slots { each_step_has_own_slot }
import ./steps { Step }

part proofs/room

// Whether `after` is the catalog once just those programs have been shelved.
spec fn has_shelved(before: Catalog, moved: [Name], after: Catalog) -> Bool {
  after.memory.limits == before.memory.limits and every other: Name {
    if moved.has(other) {
      not after.memory.programs.has(other)
    } else {
      after.get(other) == before.get(other)
    }
  }
}

// Returns the loaded programs that are in the request's way, in their order. There are none if it
// fits already, or if shelving wouldn't help.
pub fn to_shelve(catalog: Catalog, firings: [Firing], name: Name, request: Edit) -> List<Name> {
  claim if succeeds {
    every other in result { other != name and catalog.memory.programs.has(other) }
  }

  // Once they're all shelved, the request is accepted.
  claim if succeeds and result.size > 0 {
    every after: Catalog {
      if has_shelved(catalog, result, after) { apply(after, name, request) succeeds }
    }
  }

  // If just some of them are, it isn't.
  claim if succeeds {
    every moved: List<Name>, after: Catalog, outcome: Catalog {
      if has_shelved(catalog, moved, after)
          and every other in moved { result.has(other) }
          and is_outcome(after, name, request, outcome) {
        every other in result { moved.has(other) }
      }
    }
  }

  // None is named only if shelving others can't turn a refusal for lack of room into success.
  claim if succeeds and result.size == 0 {
    every moved: List<Name>, after: Catalog, outcome: Catalog {
      if has_shelved(catalog, moved, after)
          and not moved.has(name)
          and is_outcome(after, name, request, outcome)
          and outcome.memory.programs.has(name) {
        apply(catalog, name, request) succeeds
      }
    }
  }

  requested = revised(name, catalog.get(name), request) else return []
  if requested.place != :loaded { return [] }

  order = latest_fired_first(catalog, firings)
  kept = keep_what_fits(catalog.memory, order, name, requested.steps) else return []
  named = catalog.memory.programs.keys().filter(other => not kept.programs.has(other))
  prove every other: Name {
    named.has(other) == (catalog.memory.programs.has(other) and not kept.programs.has(other))
  }

  prove every after: Catalog {
    if has_shelved(catalog, named, after) {
      after.get(name) == catalog.get(name) and has_room(kept, after.memory, name, requested.steps)
    }
  } by {
    kept_is_room(catalog, kept, name, requested.steps, named, after)
  }

  prove if named.size == 0 { has_room(kept, catalog.memory, name, requested.steps) }
  prove every moved: List<Name>, after: Catalog, outcome: Catalog {
    if has_shelved(catalog, moved, after)
        and every other in moved { named.has(other) }
        and is_outcome(after, name, request, outcome) {
      every other in named { moved.has(other) }
    }
  } by {
    prove is_subset(kept.programs, outcome.memory.programs)
    prove every other in named { is_crowded_out(other, catalog.memory, kept) }
  }

  named
}

// Starts with a program's new steps, and keeps each of the memory's others that fits with those
// kept so far. Returns none if the steps don't fit alone.
fn keep_what_fits(memory: Memory, order: [Name], name: Name, steps: List<Step>) -> Memory? {
  proved require every other in order { memory.programs.has(other) }
  claim every room: Memory {
    if room.limits == memory.limits and room.programs.get(name) == steps { result is not none }
  }

  claim if result is some(kept) { is_selection(kept, memory, name, steps) }
  claim if result is some(kept) {
    every other in order {
      kept.programs.has(other) or is_crowded_out(other, memory, kept)
    }
  }

  // Packing a program of many thousand steps would take seconds.
  prove every room: Memory {
    if room.programs.get(name) == steps { steps.size <= room.slots.size }
  } by {
    each_step_has_own_slot(room.slots, room.starts[name], steps)
  }

  if steps.size > memory.limits.max_steps { return none }

  var alone = Programs()
  alone[name] = steps
  var kept = pack(memory.limits, alone) catch _ { return none }
  for at, other in order {
    invariant every done in order[..at] {
      kept.programs.has(done) or is_crowded_out(done, memory, kept)
    }

    if kept.programs.has(other) { continue }
    var with_other = copy kept.programs
    with_other[other] = memory.programs[other]
    more = pack(memory.limits, with_other) catch _ { continue }
    prove every done: Name {
      if is_crowded_out(done, memory, kept) { is_crowded_out(done, memory, more) }
    } by {
      stays_crowded_out(done, memory, kept, more)
    }

    kept = more
  }

  kept
}

// Returns the loaded programs. Those that were never fired come last, and ties keep their order.
fn latest_fired_first(catalog: Catalog, firings: [Firing]) -> List<Name> {
  claim every name: Name { result.has(name) == catalog.memory.programs.has(name) }

  // Finding a name's spelling is slow, so it's done once for each name, and not for each firing.
  var as_logged = Map<Name, Date>(), latest = Map<Name, Date>()
  for firing in firings { keep_latest(edit as_logged, firing.name, firing.date) }
  for name, date in as_logged { keep_latest(edit latest, catalog.spelling_of(name), date) }

  catalog.memory.programs.keys().sorted_by(name => {
    if latest.get(name) is some(date) { (0, -date.day_number()) } else { (1, 0) }
  })
}

fn keep_latest(edit dates: Map<Name, Date>, name: Name, date: Date) {
  edit latest = dates.get_or_insert(name, date)
  if latest < date { latest = date }
}
