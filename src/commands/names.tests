// Programs' names: their accents, and those that look like steps.
import unicode
import server/scenarios { CommandResult, run_command, write_file }
import ../file_changes { edited }
import ../main { expect_failure, output_of, saved_bytes, saved_steps, with_kiln }
import ../memory { Name }

test "a name is found however its accents were typed, and ı isn't i" with scenarios {
  with_kiln(() => {
    expect output_of("k show C\u{327}ini") == output_of("k show Çini")
    expect_failure("k add C\u{327}ini hold:1", 1, `there's already a program named "Çini"`)
    expect_failure("k show Çını", 1, `there's no program named "Çını"`)
    expect_failure(
      "k add '' hold:1",
      2,
      "NAME: must be 1 to 255 bytes of printable text (see --help)",
    )

    _ = output_of("k add Is\u{327}ık hold:1")
    _ = output_of("k record Işık 2027-01-05 slow.csv")
    _ = output_of("k change Işık 1 hold:2")
    expect saved_steps("Is\u{327}ık") == "hold:2"
  })
}

table Spelling | typed: Str {
  whole        | "Çömlek"
  apart        | "C\u{327}o\u{308}mlek"
  mixed        | "Ço\u{308}mlek"
}

table Use | arguments: Str {
  list    | "list"
  shelf   | "shelf"
  show    | "show NAME"
  add     | "add NAME hold:1"
  draft   | "draft NAME hold:1"
  shelve  | "shelve NAME"
  load    | "load NAME"
  replace | "replace NAME hold:2"
  remove  | "remove NAME"
  insert  | "insert NAME 1 hold:1"
  change  | "change NAME 1 hold:1"
  delete  | "delete NAME 1"
  record  | "record NAME 2027-01-05 slow.csv"
  firings | "firings"
  firing  | "firing 1"
}

test "no command's outcome depends on how a name's accents are typed" (
  spellings: [Spelling; 3],
  drawn: [(Use, Spelling); 4],
) with scenarios {
  // After these, the log has one spelling and the memory may have another.
  opening: List<(Use, Spelling)> = [
    (:add, spellings[0]),
    (:record, spellings[1]),
    (:remove, spellings[1]),
    (:add, spellings[2]),
  ]
  with_kiln(() => {
    for file in ["steady", "varied"] { _ = output_of("{file} new") }
    for (use, spelling) in opening + drawn {
      steady = run_command("steady {use.arguments.replace("NAME", Spelling.whole.typed)}")
      varied = run_command("varied {use.arguments.replace("NAME", spelling.typed)}")
      expect CommandResult {
        exit_code: varied.exit_code,
        stdout: unicode.nfc(varied.stdout),
        stderr: unicode.nfc(varied.stderr),
      } == steady
    }
  })
}

test "a forgotten name doesn't swallow a step" with scenarios {
  verb = each("add", "draft")
  operands = each(
    "ramp:950@60 hold:10",
    "hold:10 ramp:950@60 hold:5",
    "ramp:950@60",
    "ramp:950@60 Karo",
    "ramp:950 hold:10",
    "hold: hold:10",
  )
  with_kiln(() => {
    expect_failure(
      "k {verb} {operands}",
      2,
      "NAME: looks like a step, but the name comes first (see --help)",
    )
  })
}

test "a wrong step, or a word that could be no name, isn't taken for a forgotten name"
    with scenarios {
  verb = each("add", "draft")
  with_kiln(() => {
    expect_failure(
      "k {verb} Karo ramp:950",
      2,
      "STEPS must be ramp:CELSIUS@RATE or hold:MINUTES, in whole numbers to 65535 with RATE above 0 (see --help)",
    )
    expect_failure(
      "k {verb} hold:{"1".repeat(251)} hold:1",
      2,
      "NAME: must be 1 to 255 bytes of printable text (see --help)",
    )
  })
}

test "a name may be much like a step, and one without steps is told of those" with scenarios {
  verb = each("add", "draft")
  with_kiln(() => {
    for name in ["ramp", "holding:1", "Hold:10", "a-ramp:950@60"] {
      _ = output_of("k {verb} {name} hold:1")
    }

    expect_failure(
      "k {verb} Karo",
      2,
      "too few arguments for NAME STEPS...: expected at least 2 (see --help)",
    )
  })
}

test "a program that's already named like a step works with every other command" with scenarios {
  name: Name = each("ramp:950@60", "hold:10")
  with_kiln(() => {
    write_file("k", edited(saved_bytes(), name, :add([:hold(10)])))
    for command in [
      "show NAME",
      "shelve NAME",
      "load NAME",
      "replace NAME hold:2",
      "insert NAME 1 hold:1",
      "change NAME 2 hold:3",
      "delete NAME 1",
      "record NAME 2027-01-05 slow.csv",
    ] {
      _ = output_of("k {command.replace("NAME", name)}")
    }

    expect saved_steps(name) == "hold:3"
    for report in ["k list", "k firings", "k firing 1"] { expect output_of(report).contains(name) }
    _ = output_of("k remove {name}")
    expect saved_steps(name) == "missing"
  })
}
