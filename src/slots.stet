// The controller's slots. Each holds a step and says which slot comes next, so programs that end
// the same way can jump into the same slots.
import ./steps { Step }

part proofs/slots

// The position of a slot, or none for the end of a program.
pub type Link = Size?

pub data Slot { step: Step, next: Link }

pub type BadLink = loops | leaves_memory

// What the controller does: started at `link`, it runs exactly `steps` and then stops.
pub spec fn runs(slots: [Slot], link: Link, steps: [Step]) -> Bool {
  at = link else return steps.size == 0
  at < slots.size
    and steps.size > 0
    and slots[at].step == steps[0]
    and runs(slots, slots[at].next, steps[1..])
}

pub spec fn has_no_repeats(slots: [Slot]) -> Bool {
  every a in 0..slots.size {
    every b in 0..a { slots[a] != slots[b] }
  }
}

pub spec fn links_stay_inside(slots: [Slot]) -> Bool {
  every slot in slots {
    if slot.next is some(at) { at < slots.size }
  }
}

// Whether the slot at `at` begins one of the endings of `steps`, or the whole of it.
pub spec fn holds_ending_of(slots: [Slot], at: Int, steps: [Step]) -> Bool {
  0 <= at < slots.size and any from in 0..steps.size { runs(slots, at, steps[from..]) }
}

// Stores a program and returns where it starts. It's stored from its last step to its first, so a
// slot is reused only if its step and all that follows it are the same.
pub fn store(edit slots: List<Slot>, steps: [Step]) -> Link {
  claim runs(slots, result, steps)
  claim every link: Link, other: List<Step> {
    if runs(old slots, link, other) { runs(slots, link, other) }
  }

  claim if has_no_repeats(old slots) { has_no_repeats(slots) }
  claim if links_stay_inside(old slots) { links_stay_inside(slots) }

  // It adds no slot that the program doesn't need.
  claim (old slots).size <= slots.size
  claim every at in (old slots).size..slots.size { holds_ending_of(slots, at, steps) }

  var next: Link = none
  for at, step in reverse steps {
    // The ending that's been stored so far starts at `next`.
    invariant runs(slots, next, steps[at..])

    slot = Slot { step, next }
    next = slots.find(slot)
    if next is none {
      prove every link: Link, other: List<Step> {
        if runs(slots, link, other) { runs(slots + [slot], link, other) }
      } by {
        adding_keeps_program(slots, slot, link, other)
      }

      next = slots.size
      slots.push(slot)
      prove runs(slots, slots.size - 1, steps[at..])
    }
  }

  next
}

// Where no slot is repeated, no ending is stored in two places.
pub proof fn endings_are_stored_once(slots: [Slot], a: Link, b: Link, ending: [Step]) {
  require has_no_repeats(slots), runs(slots, a, ending), runs(slots, b, ending)
  claim a == b
}

// Returns the steps that the controller runs from `start`.
pub fn follow(slots: [Slot], start: Link) -> List<Step> {
  claim terminates
  claim if succeeds { runs(slots, start, result) }

  // A program that finishes is never taken for one that loops.
  claim every steps: List<Step> {
    if runs(slots, start, steps) { succeeds and result == steps }
  }

  // A program with more steps than there are slots has come to some slot twice.
  prove every steps: List<Step> {
    if runs(slots, start, steps) { steps.size <= slots.size }
  } by {
    each_step_has_own_slot(slots, start, steps)
  }

  follow_at_most(slots.size, slots, start)
}

fn follow_at_most(limit: Size, slots: [Slot], link: Link) -> List<Step> {
  claim if succeeds { runs(slots, link, result) }
  claim every steps: List<Step> {
    if runs(slots, link, steps) and steps.size <= limit { succeeds and result == steps }
  }

  at = link else return []
  slot = slots.get(at) else fail BadLink.leaves_memory
  if limit == 0 { fail BadLink.loops }
  var steps = follow_at_most(limit - 1, slots, slot.next)
  steps.insert(0, slot.step)
  steps
}
