// Edits are made to a program's own list of steps, and never to the slots that it may share.
import ./memory { Memory, Name, pack }
import ./steps { Step }

// Steps are numbered from 1.
pub type Edit =
  | add(List<Step>)
  | replace(List<Step>)
  | remove
  | insert(number: Int, Step)
  | change(number: Int, Step)
  | delete(number: Int)

pub type BadEdit = name_taken(Name) | no_program(Name) | no_step(number: Int, step_count: Size)

pub BadEdit is Shown {
  fn text(self) -> Text {
    match self {
      :name_taken(name) => "there's already a program named \"{name}\""
      :no_program(name) => "there's no program named \"{name}\""
      :no_step(number, step_count) =>
        "there's no step {number} in a program of {step_count.with_noun("step")}"
    }
  }
}

// Whether `after` is what the edit asks for. A program that doesn't exist is none.
spec fn is_as_asked(request: Edit, before: List<Step>?, after: List<Step>?) -> Bool {
  was = before else return request is :add(steps) and after == steps
  now = after else return request is :remove
  match request {
    :add(_) | :remove => false
    :replace(steps) => now == steps
    :insert(n, step) => 1 <= n <= was.size + 1 and now == was[..n - 1] + [step] + was[n - 1..]
    :change(n, step) => 1 <= n <= was.size and now == was[..n - 1] + [step] + was[n..]
    :delete(n) => 1 <= n <= was.size and now == was[..n - 1] + was[n..]
  }
}

pub spec fn is_outcome(before: Memory, name: Name, request: Edit, after: Memory) -> Bool {
  after.limits == before.limits
    and is_as_asked(request, before.programs.get(name), after.programs.get(name))
    and every other: Name {
      other == name or after.programs.get(other) == before.programs.get(other)
    }
}

pub fn apply(memory: Memory, name: Name, request: Edit) -> Memory {
  // Nobody else's program changes, appears or disappears.
  claim if succeeds {
    every other: Name {
      other == name or result.programs.get(other) == memory.programs.get(other)
    }
  }

  claim if succeeds {
    is_as_asked(request, memory.programs.get(name), result.programs.get(name))
  }

  claim if succeeds { result.limits == memory.limits }

  // It's accepted if the controller could hold the outcome, in any layout.
  claim every wanted: Memory {
    if is_outcome(memory, name, request, wanted) { succeeds }
  }

  var programs = copy memory.programs
  if revised(name, programs.get(name), request) is some(steps) {
    programs[name] = steps
  } else {
    programs.retain((other, _) => other != name)
  }

  pack(memory.limits, programs)
}

fn revised(name: Name, before: List<Step>?, request: Edit) -> List<Step>? {
  claim if succeeds { is_as_asked(request, before, result) }
  claim every after: List<Step>? {
    if is_as_asked(request, before, after) { succeeds and result == after }
  }

  var steps = before else {
    :add(new_steps) = request else fail BadEdit.no_program(name)
    return new_steps
  }

  match request {
    :add(_) => fail BadEdit.name_taken(name)
    :replace(new_steps) => return new_steps
    :remove => return none
    :insert(number, step) if 1 <= number <= steps.size + 1 => steps.insert(number - 1, step)
    :change(number, step) if 1 <= number <= steps.size => steps[number - 1] = step
    :delete(number) if 1 <= number <= steps.size => _ = steps.remove(number - 1)
    :insert(number, _) | :change(number, _) | :delete(number) =>
      fail BadEdit.no_step(number, steps.size)
  }

  steps
}
