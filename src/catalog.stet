// All of a file's programs: those that are loaded in the controller, and those on the shelf.
import unicode
import ./memory {
  Limits, Memory, Name, Programs, Unfit, check_temperature, max_shelved, stay_at_or_below,
}
import ./steps { Step }

pub type Place = loaded | shelved

pub data Program { place: Place, steps: List<Step> }

pub type Catalog { pub readonly memory: Memory, pub readonly shelf: Programs }
  claim can_go_together(@memory, @shelf)

// A name belongs to one program, and the controller could hold any shelved one alone.
pub spec fn can_go_together(memory: Memory, shelf: Programs) -> Bool {
  shelf.size <= max_shelved
    and stay_at_or_below(shelf, memory.limits.max_celsius)
    and every name, steps in shelf {
      not memory.programs.has(name) and steps.size <= memory.limits.max_steps
    }
}

pub fn Catalog.new(take memory: Memory, take shelf: Programs = Programs()) -> Catalog {
  claim succeeds == can_go_together(old memory, old shelf)
  claim if succeeds {
    identical(result.memory, old memory) and identical(result.shelf, old shelf)
  }

  limits = memory.limits
  check_temperature(shelf, limits.max_celsius)
  for name, steps in shelf {
    if memory.programs.has(name) { fail Unfit.loaded_and_shelved(name) }
    if steps.size > limits.max_steps { fail Unfit.too_long(name, steps.size, limits.max_steps) }
  }

  if shelf.size > max_shelved { fail Unfit.shelf_full }
  Catalog { memory, shelf }
}

pub fn Catalog.get(self, name: Name) -> Program? {
  claim (result is some(Program { place: :loaded, .. })) == @memory.programs.has(name)
  claim (result is some(Program { place: :shelved, .. })) == @shelf.has(name)
  claim result?.steps == (@memory.programs.get(name) else @shelf.get(name))

  if @memory.programs.get(name) is some(steps) { return Program { place: :loaded, steps } }
  Program { place: :shelved, steps: try @shelf.get(name) }
}

pub fn Catalog.has(self, name: Name) -> Bool { @memory.programs.has(name) or @shelf.has(name) }

// Returns a name as this catalog spells it, since some keyboards send ş as one character and some
// as two. A name that no program has is returned as it is.
pub fn Catalog.spelling_of(self, typed: Name) -> Name {
  claim if @has(typed) or not @has(result) { result == typed }
  claim unicode.nfc(result) == unicode.nfc(typed)
  claim every name: Name {
    if @has(name) and unicode.nfc(name) == unicode.nfc(typed) { @has(result) }
  }

  if @has(typed) { return typed }
  wanted = unicode.nfc(typed)
  names = @memory.programs.keys() + @shelf.keys()
  names.first_where(name => unicode.nfc(name) == wanted) else typed
}
