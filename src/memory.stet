// A set of named programs that the controller can hold and run.
import ./slots {
  BadLink, Link, Slot, follow, has_no_repeats, has_twin, holds_ending_of, links_stay_inside,
  needed_slot_has_twin, runs, store, twins_need_as_many_slots,
}
import ./steps { Celsius, Step }

// The file has one byte for each of these counts.
pub type SlotCount = Int where 1 <= it <= 255, "must be from 1 to 255"
const max_programs = 255

pub type Name = Text
  where 1 <= it.size <= 255 and is_printable(it), "must be 1 to 255 bytes of printable text"

fn is_printable(text: Str) -> Bool { not text.chars.any(c => c.is_unsafe_to_print()) }

pub data Limits { max_steps: SlotCount, max_celsius: Celsius }
pub type Programs = Map<Name, List<Step>>

pub type Memory {
  pub readonly limits: Limits,
  pub readonly programs: Programs,
  pub readonly slots: List<Slot>,
  pub readonly starts: Map<Name, Link>,
}
  // The controller runs exactly each program's steps, and then stops.
  claim every name, program in @programs {
    @starts.has(name) and runs(@slots, @starts[name], program)
  }
  // It has no program but those.
  claim every name, _ in @starts { @programs.has(name) }
  claim @slots.size <= @limits.max_steps and @programs.size <= max_programs
  claim stay_at_or_below(@programs, @limits.max_celsius)
  // The file can hold it.
  claim @starts.size == @programs.size and every slot in @slots { fits_in_byte(slot.next) }

// The file keeps 255 for the end of a program.
pub spec fn fits_in_byte(link: Link) -> Bool {
  if link is some(at) { at < 255 }
}

pub spec fn stay_at_or_below(programs: Programs, max_celsius: Celsius) -> Bool {
  every _, program in programs {
    every step in program {
      if step is :ramp(target, _) { target <= max_celsius }
    }
  }
}

pub type Unfit =
  | too_hot(name: Name, target: Celsius, limit: Celsius)
  | too_many_steps(needed: Size, limit: SlotCount)
  | too_many_programs
  | never_finishes(name: Name, BadLink)

pub Unfit is Shown {
  fn text(self) -> Text {
    match self {
      :too_hot(name, target, limit) =>
        "\"{name}\" goes to {target} °C, and the controller's limit is {limit} °C"
      :too_many_steps(needed, limit) =>
        "the programs need {needed} step slots, and the controller has {limit}"
      :too_many_programs => "the controller holds at most {max_programs} programs"
      :never_finishes(name, :loops) => "\"{name}\" loops, and would never finish"
      :never_finishes(name, :leaves_memory) => "\"{name}\" jumps to a step that isn't there"
    }
  }
}

spec fn wastes_no_slot(slots: [Slot], programs: Programs) -> Bool {
  every at in 0..slots.size {
    any _, program in programs { holds_ending_of(slots, at, program) }
  }
}

pub spec fn is_subset(few: Programs, all: Programs) -> Bool {
  every name, steps in few { all.get(name) == steps }
}

pub proof fn subset_is_no_larger(few: Programs, all: Programs) {
  require is_subset(few, all)
  claim few.size <= all.size
}

// Lays the programs out afresh, in as few slots as sharing their endings allows.
pub fn pack(limits: Limits, programs: Programs) -> Memory {
  claim if succeeds {
    result.limits == limits and identical(result.programs, programs)
  }

  claim if succeeds {
    has_no_repeats(result.slots) and wastes_no_slot(result.slots, programs)
  }

  // If there's any way to lay these programs out within the limits, even among others, they're
  // accepted, and they take no more slots than that way does.
  claim every other: Memory {
    if other.limits == limits and is_subset(programs, other.programs) {
      succeeds and result.slots.size <= other.slots.size
    }
  }

  var slots = List<Slot>(), starts = Map<Name, Link>()
  for name, program in programs {
    invariant every done, steps in programs {
      if not _rest.has(done) { starts.has(done) and runs(slots, starts[done], steps) }
    }

    // A slot is only added for a program that needs it.
    invariant wastes_no_slot(slots, programs)
    invariant starts.size + _rest.size() == programs.size
    invariant every done, _ in starts { programs.has(done) and not _rest.has(done) }

    starts[name] = store(edit slots, program)
  }

  prove every other: Memory {
    if is_subset(programs, other.programs) {
      slots.size <= other.slots.size and programs.size <= other.programs.size
    }
  } by {
    no_layout_is_smaller(slots, programs, other)
  }

  check_limits(limits, programs, slots.size)
  Memory { limits, programs, slots, starts }
}

proof fn no_layout_is_smaller(slots: List<Slot>, programs: Programs, other: Memory) {
  require has_no_repeats(slots),
    wastes_no_slot(slots, programs),
    is_subset(programs, other.programs)
  claim slots.size <= other.slots.size

  prove every at in 0..slots.size {
    every name, program in programs {
      if holds_ending_of(slots, at, program) { has_twin(slots, at, other.slots) }
    }
  } by {
    needed_slot_has_twin(slots, at, other.slots, other.starts[name], program)
  }

  twins_need_as_many_slots(slots, other.slots)
}

// Finds the programs in slots that were read from a file, whatever wrote it.
pub fn unpack(limits: Limits, slots: List<Slot>, starts: Map<Name, Link>) -> Memory {
  proved require every slot in slots { fits_in_byte(slot.next) }
  claim if succeeds {
    result.limits == limits and result.slots == slots and identical(result.starts, starts)
  }

  claim if succeeds {
    every name: Name { result.programs.has(name) == starts.has(name) }
  }

  // Slots that keep the rules are accepted.
  claim every memory: Memory {
    if memory.limits == limits and memory.slots == slots and memory.starts == starts {
      succeeds and result == memory
    }
  }

  var programs = Programs()
  for name, start in starts {
    invariant every other: Name {
      programs.has(other) == (starts.has(other) and not _rest.has(other))
    }

    invariant every memory: Memory {
      if memory.slots == slots and memory.starts == starts {
        every done, steps in programs { memory.programs.get(done) == steps }
      }
    }

    programs[name] = follow(slots, start) catch e { fail Unfit.never_finishes(name, e) }
  }

  prove every memory: Memory {
    if memory.slots == slots and memory.starts == starts { programs == memory.programs }
  } by {
    prove every name: Name { programs.get(name) == memory.programs.get(name) }
  }

  check_limits(limits, programs, slots.size)
  Memory { limits, programs, slots, starts }
}

fn check_limits(limits: Limits, programs: Programs, slot_count: Size) {
  claim succeeds
    == (stay_at_or_below(programs, limits.max_celsius)
      and slot_count <= limits.max_steps
      and programs.size <= max_programs)

  check_temperature(programs, limits.max_celsius)
  if slot_count > limits.max_steps { fail Unfit.too_many_steps(slot_count, limits.max_steps) }
  if programs.size > max_programs { fail Unfit.too_many_programs }
}

pub fn check_temperature(programs: Programs, max_celsius: Celsius) {
  claim succeeds == stay_at_or_below(programs, max_celsius)

  for name, program in programs {
    for step in program {
      if step is :ramp(target, _) and target > max_celsius {
        fail Unfit.too_hot(name, target, max_celsius)
      }
    }
  }
}
