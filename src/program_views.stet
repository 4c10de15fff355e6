// What the command prints about a file's programs.
import unicode
import ./catalog { Catalog }
import ./edits { BadEdit }
import ./memory { Memory, Name }
import ./steps { Step }

pub fn usage(memory: Memory) -> Text {
  limits = memory.limits
  "Slots in use: {memory.slots.size} of {limits.max_steps}. Temperature limit: {limits.max_celsius} °C.\n"
}

pub fn list(memory: Memory) -> Text {
  if memory.programs.is_empty() { return "There are no programs.\n{usage(memory)}" }

  users = users_of_slots(memory)
  var rows: List<List<Text>> = [["Program", "Steps", "Shared"]]
  for name, steps in memory.programs {
    shared_count = slots_of(memory, name).count(at => users[at].size > 1)
    rows.push([name, "{steps.size}", "{shared_count}"])
  }

  unicode.format_table(rows, [:left, :right, :right]) + usage(memory)
}

pub fn shelf(catalog: Catalog) -> Text {
  memory = catalog.memory
  if catalog.shelf.is_empty() { return "The shelf is empty.\n{usage(memory)}" }

  var rows: List<List<Text>> = [["Program", "Steps", "Needs"]]
  for name, steps in catalog.shelf {
    rows.push([name, "{steps.size}", "{catalog.slots_needed(steps)}"])
  }

  unicode.format_table(rows, [:left, :right, :right]) + usage(memory)
}

// Says so if a program is on the shelf, so that nobody looks for it at the kiln.
pub fn shelf_notice(catalog: Catalog, typed: Name) -> Text {
  name = catalog.spelling_of(typed)
  if catalog.shelf.has(name) { "{name} is on the shelf.\n" } else { "" }
}

pub fn show(catalog: Catalog, typed: Name) -> Text {
  name = catalog.spelling_of(typed)
  program = catalog.get(name) else fail BadEdit.no_program(name)
  match program.place {
    :loaded => slots_table(catalog.memory, name)
    :shelved => shelf_notice(catalog, name) + steps_table(program.steps)
  }
}

fn steps_table(steps: [Step]) -> Text {
  var rows: List<List<Text>> = [["Step", "Does"]]
  for index, step in steps { rows.push(["{index + 1}", step.description()]) }
  unicode.format_table(rows, [:right, :left])
}

fn slots_table(memory: Memory, name: Name) -> Text {
  users = users_of_slots(memory)
  var rows: List<List<Text>> = [["Step", "Does", "Slot", "Shared with"]]
  for index, at in slots_of(memory, name) {
    others = users[at].filter(user => user != name).join(", ")
    rows.push(["{index + 1}", memory.slots[at].step.description(), "{at}", others])
  }

  unicode.format_table(rows, [:right, :left, :right, :left])
}

// Returns the slots that a program goes through. A Memory has no loops, so this ends.
fn slots_of(memory: Memory, name: Name) -> List<Size> {
  var positions = List<Size>(), link = memory.starts[name]
  while link is some(at) {
    positions.push(at)
    link = memory.slots[at].next
  }

  positions
}

// Returns, for each slot, the programs that go through it.
fn users_of_slots(memory: Memory) -> List<List<Name>> {
  var users = List.filled(memory.slots.size, List<Name>())
  for name, _ in memory.programs {
    for at in slots_of(memory, name) { users[at].push(name) }
  }

  users
}
