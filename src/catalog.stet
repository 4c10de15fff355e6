// All of a file's programs: those that are loaded in the controller, and those on the shelf.
import unicode
import ./memory { Memory, Name, Programs, SlotCount, check_temperature, stay_at_or_below }
import ./steps { Step }

// The file has one byte for this count.
const max_shelved = 255

pub type Place = loaded | shelved

pub data Program { place: Place, steps: List<Step> }

pub type Catalog { pub readonly memory: Memory, pub readonly shelf: Programs }
  claim can_go_together(@memory, @shelf)

// A name belongs to one program, and the controller could hold any shelved one alone.
pub spec fn can_go_together(memory: Memory, shelf: Programs) -> Bool {
  shelf.size <= max_shelved
    and stay_at_or_below(shelf, memory.limits.max_celsius)
    and every name, steps in shelf {
      not memory.programs.has(name) and steps.size <= memory.limits.max_steps
    }
}

// A program that's too hot is Unfit, on the shelf as it is in the controller.
pub type BadShelf =
  | too_long(name: Name, step_count: Size, limit: SlotCount)
  | shelf_full
  | loaded_and_shelved(name: Name)

pub BadShelf is Shown {
  fn text(self) -> Text {
    match self {
      :too_long(name, step_count, limit) =>
        "\"{name}\" needs {step_count} step slots by itself, and the controller has {limit}"
      :shelf_full => "the shelf holds at most {max_shelved} programs"
      :loaded_and_shelved(name) => "\"{name}\" is both loaded and on the shelf"
    }
  }
}

pub fn Catalog.new(take memory: Memory, take shelf: Programs = Programs()) -> Catalog {
  claim succeeds == can_go_together(old memory, old shelf)
  claim if succeeds {
    identical(result.memory, old memory) and identical(result.shelf, old shelf)
  }

  limits = memory.limits
  check_temperature(shelf, limits.max_celsius)
  for name, steps in shelf {
    if memory.programs.has(name) { fail BadShelf.loaded_and_shelved(name) }
    if steps.size > limits.max_steps { fail BadShelf.too_long(name, steps.size, limits.max_steps) }
  }

  if shelf.size > max_shelved { fail BadShelf.shelf_full }
  Catalog { memory, shelf }
}

pub fn Catalog.get(self, name: Name) -> Program? {
  claim (result is some(Program { place: :loaded, .. })) == @memory.programs.has(name)
  claim (result is some(Program { place: :shelved, .. })) == @shelf.has(name)
  claim result?.steps == (@memory.programs.get(name) else @shelf.get(name))

  if @memory.programs.get(name) is some(steps) { return Program { place: :loaded, steps } }
  Program { place: :shelved, steps: try @shelf.get(name) }
}

pub fn Catalog.has(self, name: Name) -> Bool { @memory.programs.has(name) or @shelf.has(name) }

// Returns a name as this catalog spells it, since some keyboards send ş as one character and some
// as two. A name that no program has is returned as it is.
pub fn Catalog.spelling_of(self, typed: Name) -> Name {
  claim if @has(typed) or not @has(result) { result == typed }
  claim unicode.nfc(result) == unicode.nfc(typed)
  claim every name: Name {
    if @has(name) and unicode.nfc(name) == unicode.nfc(typed) { @has(result) }
  }

  if @has(typed) { return typed }
  wanted = unicode.nfc(typed)
  names = @memory.programs.keys() + @shelf.keys()
  names.first_where(name => unicode.nfc(name) == wanted) else typed
}

// How many more slots it would take to load these steps: one for each that comes before the longest
// ending that a loaded program has too.
pub fn Catalog.slots_needed(self, steps: [Step]) -> Size {
  claim result == steps.size
    or any _, other in @memory.programs { ends_alike(steps, other, steps.size - result) }
  claim every _, other in @memory.programs {
    every size in 0..=steps.size {
      if ends_alike(steps, other, size) { result <= steps.size - size }
    }
  }

  var needed = steps.size
  for _, other in @memory.programs {
    needed = min(needed, steps.size - shared_ending(steps, other))
  }

  needed
}

spec fn ends_alike(a: [Step], b: [Step], size: Int) -> Bool {
  0 <= size <= min(a.size, b.size)
    and every back in 1..=size { a[a.size - back] == b[b.size - back] }
}

fn shared_ending(a: [Step], b: [Step]) -> Size {
  claim every size: Int { ends_alike(a, b, size) == (0 <= size <= result) }

  var size = 0
  while size < min(a.size, b.size) and a[a.size - 1 - size] == b[b.size - 1 - size] { size += 1 }
  size
}
