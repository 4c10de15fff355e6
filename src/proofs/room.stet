// Lemmas about which programs are kept, and what happens once the others are shelved.
part of room

spec fn is_selection(kept: Memory, memory: Memory, name: Name, steps: List<Step>) -> Bool {
  kept.limits == memory.limits
    and kept.programs.get(name) == steps
    and every other, its_steps in kept.programs {
      other == name or memory.programs.get(other) == its_steps
    }
}

// Whether no layout has room for one of the memory's programs beside those that were kept.
spec fn is_crowded_out(name: Name, memory: Memory, kept: Memory) -> Bool {
  every room: Memory {
    if room.limits == memory.limits and is_subset(kept.programs, room.programs) {
      room.programs.get(name) != memory.programs.get(name)
    }
  }
}

proof fn stays_crowded_out(name: Name, memory: Memory, fewer: Memory, more: Memory) {
  require is_crowded_out(name, memory, fewer), is_subset(fewer.programs, more.programs)
  claim is_crowded_out(name, memory, more)
}

// What's left once the others are shelved is among those that were kept.
proof fn kept_is_room(
  catalog: Catalog,
  kept: Memory,
  name: Name,
  steps: List<Step>,
  moved: List<Name>,
  after: Catalog,
) {
  require is_selection(kept, catalog.memory, name, steps), has_shelved(catalog, moved, after)
  require every other, _ in catalog.memory.programs { kept.programs.has(other) or moved.has(other) }
  claim has_room(kept, after.memory, name, steps)
}
