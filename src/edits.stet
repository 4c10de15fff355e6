// Edits are made to a program's own list of steps, and never to the slots that it may share.
import ./catalog { Catalog, Place, Program }
import ./memory { Memory, Name, Programs, is_subset, pack, subset_is_no_larger }
import ./steps { Step }

// Steps are numbered from 1.
pub type Edit =
  | add(List<Step>)
  | draft(List<Step>)
  | replace(List<Step>)
  | remove
  | shelve
  | load
  | insert(number: Int, Step)
  | change(number: Int, Step)
  | delete(number: Int)

pub type BadEdit =
  | name_taken(Name)
  | no_program(Name)
  | already_there(Name, Place)
  | no_step(number: Int, step_count: Size)

pub BadEdit is Shown {
  fn text(self) -> Text {
    match self {
      :name_taken(name) => "there's already a program named \"{name}\""
      :no_program(name) => "there's no program named \"{name}\""
      :already_there(name, :loaded) => "\"{name}\" is already loaded"
      :already_there(name, :shelved) => "\"{name}\" is already on the shelf"
      :no_step(number, step_count) =>
        "there's no step {number} in a program of {step_count.with_noun("step")}"
    }
  }
}

// Whether `after` is what the edit asks for. A program that doesn't exist is none.
pub spec fn is_as_asked(request: Edit, before: Program?, after: Program?) -> Bool {
  now = after else return request is :remove and before is not none
  was = before else return match request {
    :add(steps) => now.place == :loaded and now.steps == steps
    :draft(steps) => now.place == :shelved and now.steps == steps
    else => false
  }

  match request {
    :shelve => was.place == :loaded and now.place == :shelved and now.steps == was.steps
    :load => was.place == :shelved and now.place == :loaded and now.steps == was.steps
    else => now.place == was.place and are_steps_as_asked(request, was.steps, now.steps)
  }
}

spec fn are_steps_as_asked(request: Edit, was: [Step], now: [Step]) -> Bool {
  match request {
    :add(_) | :draft(_) | :remove | :shelve | :load => false
    :replace(steps) => now == steps
    :insert(n, step) => 1 <= n <= was.size + 1 and now == was[..n - 1] + [step] + was[n - 1..]
    :change(n, step) => 1 <= n <= was.size and now == was[..n - 1] + [step] + was[n..]
    :delete(n) => 1 <= n <= was.size and now == was[..n - 1] + was[n..]
  }
}

pub spec fn is_outcome(before: Catalog, name: Name, request: Edit, after: Catalog) -> Bool {
  after.memory.limits == before.memory.limits
    and is_as_asked(request, before.get(name), after.get(name))
    and every other: Name { other == name or after.get(other) == before.get(other) }
}

// Whether `room` has a program's new steps, and all of the memory's other programs.
pub spec fn has_room(room: Memory, memory: Memory, name: Name, steps: List<Step>) -> Bool {
  room.limits == memory.limits
    and room.programs.get(name) == steps
    and every other, kept in memory.programs { other == name or room.programs.get(other) == kept }
}

pub fn apply(catalog: Catalog, name: Name, request: Edit) -> Catalog {
  // Nobody else's program changes, moves, appears or disappears.
  claim if succeeds {
    every other: Name { other == name or result.get(other) == catalog.get(other) }
  }

  claim if succeeds { is_as_asked(request, catalog.get(name), result.get(name)) }
  claim if succeeds { result.memory.limits == catalog.memory.limits }

  // A program comes last in the place that it's moved or added to.
  claim if succeeds and request is :shelve | :draft(_) {
    result.shelf.keys() == catalog.shelf.keys() + [name]
  }

  claim if succeeds and request is :load | :add(_) {
    result.memory.programs.keys() == catalog.memory.programs.keys() + [name]
  }

  // It's accepted if the controller, in any layout, and the shelf could hold the outcome.
  claim every wanted: Catalog {
    if is_outcome(catalog, name, request, wanted) { succeeds }
  }

  // An edit that leaves a program loaded only needs room in the controller.
  claim every after: Program, room: Memory {
    if is_as_asked(request, catalog.get(name), after)
        and after.place == :loaded
        and has_room(room, catalog.memory, name, after.steps) {
      succeeds
    }
  }

  before = catalog.get(name)
  after = revised(name, before, request)
  loaded = updated(catalog.memory.programs, :loaded, name, after)
  shelf = updated(catalog.shelf, :shelved, name, after)
  prove every wanted: Catalog {
    if is_outcome(catalog, name, request, wanted) {
      is_subset(loaded, wanted.memory.programs)
        and is_subset(shelf, wanted.shelf)
        and shelf.size <= wanted.shelf.size
    }
  } by {
    subset_is_no_larger(shelf, wanted.shelf)
  }

  prove if after?.place == :loaded {
    is_subset(shelf, catalog.shelf) and shelf.size <= catalog.shelf.size
  }

  memory = if before?.place == :loaded or after?.place == :loaded {
    pack(catalog.memory.limits, loaded)
  } else {
    catalog.memory
  }

  Catalog(memory, shelf)
}

// Returns the programs that are in one place, once `name` has become `program`.
fn updated(before: Programs, place: Place, name: Name, program: Program?) -> Programs {
  claim result.get(name)
    == if program is some(now) and now.place == place { now.steps } else { none }
  claim every other: Name { other == name or result.get(other) == before.get(other) }

  // The others keep their order, and one that's new to this place comes last.
  claim result.keys()
    == if not result.has(name) {
      before.keys().filter(other => other != name)
    } else if before.has(name) {
      before.keys()
    } else {
      before.keys() + [name]
    }

  var programs = copy before
  if program is some(now) and now.place == place {
    programs[name] = now.steps
  } else {
    programs.retain((other, _) => other != name)
  }

  programs
}

// Returns a program as it would be after an edit, whether or not there's room for it.
pub fn revised(name: Name, before: Program?, request: Edit) -> Program? {
  claim if succeeds { is_as_asked(request, before, result) }
  claim every after: Program? {
    if is_as_asked(request, before, after) { succeeds and result == after }
  }

  was = before else return match request {
    :add(steps) => Program { place: :loaded, steps }
    :draft(steps) => Program { place: :shelved, steps }
    else => fail BadEdit.no_program(name)
  }

  var place = was.place, steps = copy was.steps
  match request {
    :add(_) | :draft(_) => fail BadEdit.name_taken(name)
    :replace(new_steps) => steps = new_steps
    :remove => return none
    :shelve if place == :loaded => place = :shelved
    :load if place == :shelved => place = :loaded
    :shelve | :load => fail BadEdit.already_there(name, place)
    :insert(number, step) if 1 <= number <= steps.size + 1 => steps.insert(number - 1, step)
    :change(number, step) if 1 <= number <= steps.size => steps[number - 1] = step
    :delete(number) if 1 <= number <= steps.size => _ = steps.remove(number - 1)
    :insert(number, _) | :change(number, _) | :delete(number) =>
      fail BadEdit.no_step(number, steps.size)
  }

  Program { place, steps }
}
