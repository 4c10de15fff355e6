// Lemmas about what the controller runs.
part of slots

proof fn adding_keeps_program(slots: [Slot], slot: Slot, link: Link, steps: [Step]) {
  claim if runs(slots, link, steps) { runs(slots + [slot], link, steps) }

  if link is some(at) and runs(slots, link, steps) {
    adding_keeps_program(slots, slot, slots[at].next, steps[1..])
  }
}

// The link that the controller has come to after `count` steps.
spec fn link_after(slots: [Slot], link: Link, count: Int) -> Link {
  decreases max(count, 0)

  if count <= 0 { return link }
  at = link else return none
  slot = slots.get(at) else return none
  link_after(slots, slot.next, count - 1)
}

proof fn runs_each_ending(slots: [Slot], link: Link, steps: [Step], from: Int) {
  require runs(slots, link, steps), 0 <= from <= steps.size
  claim runs(slots, link_after(slots, link, from), steps[from..])

  if from > 0 and link is some(at) {
    runs_each_ending(slots, slots[at].next, steps[1..], from - 1)
  }
}

// A slot's twin is one in another layout from which the controller runs the same steps.
spec fn are_twins(slots: [Slot], at: Int, other: [Slot], other_at: Int) -> Bool {
  0 <= at < slots.size
    and 0 <= other_at < other.size
    and any ending: List<Step> { runs(slots, at, ending) and runs(other, other_at, ending) }
}

pub spec fn has_twin(slots: [Slot], at: Int, other: [Slot]) -> Bool {
  any other_at in 0..other.size { are_twins(slots, at, other, other_at) }
}

// A slot that a program needs has a twin in every layout that runs the program.
pub proof fn needed_slot_has_twin(
  slots: List<Slot>,
  at: Int,
  other: List<Slot>,
  start: Link,
  steps: List<Step>,
) {
  require holds_ending_of(slots, at, steps), runs(other, start, steps)
  claim has_twin(slots, at, other)

  prove every from in 0..steps.size {
    if runs(slots, at, steps[from..]) { has_twin(slots, at, other) }
  } by {
    // The twin is the slot that the other layout comes to after as many steps.
    runs_each_ending(other, start, steps, from)
    prove link_after(other, start, from) is some(twin) and are_twins(slots, at, other, twin)
  }
}

spec fn twin_of(slots: [Slot], at: Int, other: [Slot]) -> Int {
  claim if has_twin(slots, at, other) { are_twins(slots, at, other, result) }

  range_list(0, other.size).find_where(other_at => are_twins(slots, at, other, other_at)) else -1
}

proof fn runs_one_program(slots: [Slot], link: Link, a: [Step], b: [Step]) {
  require runs(slots, link, a), runs(slots, link, b)
  claim a == b

  if link is some(at) { runs_one_program(slots, slots[at].next, a[1..], b[1..]) }
}

proof fn twin_is_not_shared(slots: [Slot], a: Int, b: Int, other: [Slot], twin: Int) {
  require has_no_repeats(slots), are_twins(slots, a, other, twin), are_twins(slots, b, other, twin)
  claim a == b

  prove every first: List<Step>, second: List<Step> {
    if runs(slots, a, first)
        and runs(other, twin, first)
        and runs(slots, b, second)
        and runs(other, twin, second) {
      a == b
    }
  } by {
    runs_one_program(other, twin, first, second)
    endings_are_stored_once(slots, a, b, first)
  }
}

// No two slots have the same twin, so the other layout has at least as many.
pub proof fn twins_need_as_many_slots(slots: [Slot], other: [Slot]) {
  require has_no_repeats(slots), every at in 0..slots.size { has_twin(slots, at, other) }
  claim slots.size <= other.size

  prove every a in 0..slots.size, b in 0..slots.size {
    if twin_of(slots, a, other) == twin_of(slots, b, other) { a == b }
  } by {
    twin_is_not_shared(slots, a, b, other, twin_of(slots, a, other))
  }

  pigeonhole_in_range(range_list(0, slots.size), at => twin_of(slots, at, other), 0, other.size)
}

spec fn slot_after(slots: [Slot], start: Link, count: Int) -> Int {
  link_after(slots, start, count) else -1
}

pub proof fn each_step_has_own_slot(slots: [Slot], start: Link, steps: [Step]) {
  require runs(slots, start, steps)
  claim steps.size <= slots.size

  prove every i in 0..steps.size {
    0 <= slot_after(slots, start, i) < slots.size
      and runs(slots, slot_after(slots, start, i), steps[i..])
  } by {
    runs_each_ending(slots, start, steps, i)
  }

  prove every i in 0..steps.size, j in 0..steps.size {
    if slot_after(slots, start, i) == slot_after(slots, start, j) { i == j }
  } by {
    runs_one_program(slots, slot_after(slots, start, i), steps[i..], steps[j..])
  }

  pigeonhole_in_range(range_list(0, steps.size), i => slot_after(slots, start, i), 0, slots.size)
}
