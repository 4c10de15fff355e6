import ./memory { Limits, Programs, pack }

// There are only two kinds of step, so that programs often end the same way.
table Sample | step: Step {
  heat       | :ramp(900, 100)
  soak       | :hold(10)
}

// Splits each row of a table into its cells, and leaves out the heading.
fn rows_of(report: Str) -> List<List<Text>> {
  report.lines()[1..].map(line => {
    line.split_text("  ").filter(cell => not cell.is_blank()).map(cell => copy cell.trim())
  })
}

test "a step is shown as shared with just the programs that have its whole ending" (
  samples: [List<Sample>; 3],
) {
  var programs = Programs()
  for at, program in samples {
    programs["p{at}"] = program.first_items(6).map(each => each.step)
  }

  packed = pack(Limits { max_steps: 18, max_celsius: 900 }, programs)

  for position, name in programs.keys() {
    program = programs[name]
    rows = rows_of(show(Catalog(packed), name))
    expect rows.size == program.size

    var shared_count = 0
    for at, step in program {
      others = programs.keys().filter(other => {
        other != name and programs[other].last_items(program.size - at) == program[at..]
      })

      expect rows[at][..2] == ["{at + 1}", step.description()]
      expect (rows[at].get(3) else "") == others.join(", ")
      if not others.is_empty() { shared_count += 1 }
    }

    expect rows_of(list(packed))[position] == [name, "{program.size}", "{shared_count}"]
  }
}

test "a shelved program needs as many slots as loading it would add" (samples: [List<Sample>; 4]) {
  var programs = Programs()
  for at, program in samples {
    programs["p{at}"] = program.first_items(6).map(each => each.step)
  }

  limits = Limits { max_steps: 24, max_celsius: 900 }
  without = pack(limits, programs.filter((name, _) => name != "p0"))
  catalog = Catalog(without, programs.filter((name, _) => name == "p0"))
  added = pack(limits, programs).slots.size - without.slots.size
  expect rows_of(shelf(catalog))[0] == ["p0", "{programs["p0"].size}", "{added}"]
}
