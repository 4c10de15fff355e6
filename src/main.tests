// Runs the real main on a simulated machine. The tests here are of the command line and of files
// that can't be used. Those in commands/ take a subject each, and share these helpers.
import sim
import server/scenarios {
  CommandResult, check_all_or_nothing, check_concurrent, read_file_bytes, run_command,
  start_command, write_file,
}
import ./samples { file_of, from_hex, shelf_marker_bytes }

// Çini keeps up to 600 °C, lags on its way to 900 °C, and then cools too slowly.
pub const slow_firing = """
  minute,celsius
  0,20
  180,318
  348,596
  400,712
  440,790
  468,852
  478,880
  778,510
  1078,160
  """

pub fn with_empty_machine(scene: fn()) { scenarios.run(main, autostart: false, scene) }

// Runs a test's commands on a machine whose file k has two programs with the same ending.
pub fn with_kiln(scene: fn()) {
  scenarios.run(main, autostart: false, files: [("slow.csv", slow_firing)], () => {
    _ = output_of("k new --max-steps 8 --max-celsius 1100")
    _ = output_of("k add Bisküvi ramp:950@60 hold:10 ramp:100@80")
    _ = output_of("k add Çini ramp:600@100 ramp:900@150 hold:10 ramp:100@80")
    scene()
  })
}

// Returns what a command prints, and expects it to succeed.
pub fn output_of(arguments: Str) -> Text {
  outcome = run_command(arguments)
  expect outcome.stderr == "" and outcome.exit_code == 0
  outcome.stdout
}

// Expects a command to fail with this message, and to leave k as it was.
pub fn expect_failure(arguments: Str, exit_code: u8, message: Str) {
  before = read_file_bytes("k")
  expect run_command(arguments) == CommandResult { exit_code, stderr: "kiln: {message}\n" }
  expect read_file_bytes("k") == before
}

pub fn saved_bytes() -> List<u8> { read_file_bytes("k") else panic("k exists") }

pub fn saved_steps(name: Str) -> Text {
  saved = decode(saved_bytes()).catalog
  program = saved.get(name) else return "missing"
  program.steps.map(step => "{step}").join(" ")
}

pub fn append_bytes(bytes: [u8]) { write_file("k", concat([saved_bytes(), bytes])) }

// Leaves five bytes of a firing's record, as a power cut might.
pub fn append_torn_record() { append_bytes("FIRE!") }

const shelf_refusal =
  "refused: some of the damaged bytes may be a shelf, and the only copy of its programs"

const shelf_warning =
  "kiln: skipped damaged bytes that may be a shelf, so programs may be missing\n"

test "a damaged shelf is warned of, is kept by every save, and stops nothing else" with scenarios {
  with_kiln(() => {
    memory_size = saved_bytes().size
    _ = output_of("k draft Sır hold:1")
    var damaged = saved_bytes()
    damaged[each(memory_size, memory_size + 14, damaged.size - 1)] ^= 1
    write_file("k", damaged)

    expect_failure("k load Sır", 1, `there's no program named "Sır"`)
    for command in [
      "shelve Çini",
      "record Çini 2027-01-05 slow.csv",
      "load Çini",
      "remove Bisküvi",
      "draft Karo hold:2",
    ] {
      _ = output_of("k {command}")
      expect saved_bytes().contains(damaged[memory_size..])
    }

    expect_failure("k clean", 1, shelf_refusal)
    expect run_command("k shelf") == CommandResult {
      exit_code: 4,
      stdout: """
        Program  Steps  Needs
        Karo         1      1
        Slots in use: 4 of 8. Temperature limit: 1100 °C.

        """,
      stderr: shelf_warning,
    }

    expect run_command("k firing 1").stdout.ends_with("fell behind in step 2, at 6:40\n")
  })
}

test "shelf warns of just the damage that clean is refused for" with scenarios {
  (damage, is_warned_of_first, is_warned_of_later) = each(
    (concat(["F"]), false, false),
    (concat(["FI"]), false, false),
    (concat(["FIR"]), false, false),
    (concat(["FIRE!"]), false, false),
    (concat(["FF"]), true, false),
    (concat(["FIR!"]), true, false),
    (concat(["junk"]), true, false),
    (from_hex("ff"), true, false),
    (concat(["FIRE!", shelf_marker_bytes()]), true, true),
  )
  is_first = each(true, false)
  with_kiln(() => {
    stdout = output_of("k shelf")
    if not is_first { _ = output_of("k record Çini 2027-01-05 slow.csv") }
    whole = saved_bytes()
    append_bytes(damage)
    if (if is_first { is_warned_of_first } else { is_warned_of_later }) {
      expect run_command("k shelf") == CommandResult { exit_code: 4, stdout, stderr: shelf_warning }
      expect_failure("k clean", 1, shelf_refusal)
    } else {
      expect output_of("k shelf") == stdout
      _ = output_of("k clean")
      expect saved_bytes() == whole
    }
  })
}

test "a file that's missing, foreign or in the way is left alone" with scenarios {
  with_kiln(() => {
    expect_failure("k new", 2, "k: it already exists")
    expect_failure("absent list", 2, "absent: no such file or folder")
    expect_failure("absent add a hold:1", 2, "absent: no such file or folder")
    expect_failure("absent clean", 2, "absent: no such file or folder")
    expect read_file_bytes("absent") is none

    write_file("k", "a shopping list")
    expect_failure("k add a hold:1", 2, "k: this isn't a kiln memory file")
  })
}

test "a file that can't be trusted is refused with the reason, and is left alone" with scenarios {
  (hex, reason) = each(
    ("012005140148000100000001016100", `can't be run: "a" loops, and would never finish`),
    ("012005140148000100000101016100", `can't be run: "a" jumps to a step that isn't there`),
    ("01200514015202580000ff01016100", "are damaged or cut short"),
  )
  with_kiln(() => {
    write_file("k", file_of(hex))
    for command in ["list", "remove a", "record a 2027-01-05 slow.csv", "clean"] {
      expect_failure("k {command}", 2, "k: the file's programs {reason}")
    }
  })
}

test "a damaged log is kept by edits, and its whole firings are still reported" with scenarios {
  with_kiln(() => {
    append_torn_record()
    _ = output_of("k remove Bisküvi")
    expect output_of("k record Çini 2027-01-05 slow.csv") == "Recorded firing 1.\n"
    expect run_command("k firings") == CommandResult {
      exit_code: 4,
      stdout: """
        Firing  Date        Program  Result
             1  2027-01-05  Çini     fell behind in step 2, at 6:40

        """,
      stderr: "kiln: skipped 5 damaged bytes in the log, so a firing may be missing\n",
    }
  })
}

test "both reports warn of even one damaged byte" with scenarios {
  arguments = each("k firings", "k firing 1")
  with_kiln(() => {
    _ = output_of("k record Çini 2027-01-05 slow.csv")
    stdout = output_of(arguments)
    append_bytes("F")
    expect run_command(arguments) == CommandResult {
      exit_code: 4,
      stdout,
      stderr: "kiln: skipped 1 damaged byte in the log, so a firing may be missing\n",
    }
  })
}

test "a firing that a torn record would swallow is refused, and not lost" with scenarios {
  // This lacks its third reading and its checksum. The start of Çini's record would supply both.
  torn = from_hex("07eb01040161000000000300000000001d45b649df0014")
  with_kiln(() => {
    append_bytes(concat(["FIRE", torn]))
    expect_failure(
      "k record Çini 2027-01-05 slow.csv",
      1,
      "refused: a damaged record in the log would run into this firing, and hide it",
    )

    // Any other record ends the torn one, and then the firing can be recorded.
    expect output_of("k record Bisküvi 2027-01-05 slow.csv") == "Recorded firing 1.\n"
    expect output_of("k record Çini 2027-01-05 slow.csv") == "Recorded firing 2.\n"
  })
}

// A file with 18 slots, a limit of 1,300 °C and nothing in it.
fn empty_file() -> List<u8> { from_hex("4b494c4e011205140000606a1422") }

test "the warning about a power cut is gone once the log has been cleaned" with scenarios {
  empty = empty_file()
  first = from_hex("464952450800010505c387696e6902520258006448000a0000000000")
    + from_hex("030000000000140000003c007400000166025b457e031e")
  torn = from_hex("4649524508000106044b61726f02520258006448000a000000000003000000")
  second = from_hex("4649524508000107044b61726f02520258006448000a000000000003")
    + from_hex("0000000000140000003c00500000016602570a12642d")
  stdout = """
    Firing  Date        Program  Result
         1  2048-01-05  Çini     on track at every reading
         2  2048-01-07  Karo     fell behind in step 1, at 1:00

    """
  scenarios.run(main, autostart: false, () => {
    write_file("k", empty + first + torn + second)
    expect run_command("k firings") == CommandResult {
      exit_code: 4,
      stdout,
      stderr: "kiln: skipped 31 damaged bytes in the log, so a firing may be missing\n",
    }

    expect output_of("k clean") == "Removed 31 damaged bytes from the log.\n"
    expect output_of("k firings") == stdout
    expect output_of("k clean") == "There's nothing to remove.\n"
    expect saved_bytes() == empty + first + second

    write_file("k", concat([empty, first, "F"]))
    expect output_of("k clean") == "Removed 1 damaged byte from the log.\n"
    write_file("k", concat([empty, first, torn, second, torn[..6]]))
    expect output_of("k clean") == "Removed 37 damaged bytes from the log.\n"
    write_file("k", empty)
    expect output_of("k clean") == "There's nothing to remove.\n"
    expect saved_bytes() == empty
    write_file("k", "minute,celsius\n0,20\n")
    expect_failure("k clean", 2, "k: this isn't a kiln memory file")
  })
}

test "a shelf that has lost both of its ends is warned of, and isn't cleaned away" with scenarios {
  empty = empty_file()
  remains = from_hex("000000000000000453c4b17202520410003c48000e0000")
    + from_hex("044b61726f0252026c006448000a0000050c0b00000000000000")
  firing = from_hex("4649524508000109044b61726f0252026c006448000a000000000003")
    + from_hex("00000000001400000172026c0000021c0578740e5631")
  scenarios.run(main, autostart: false, () => {
    write_file("k", empty + remains + firing)
    expect_failure("k clean", 1, shelf_refusal)
    expect run_command("k shelf") == CommandResult {
      exit_code: 4,
      stdout: "The shelf is empty.\nSlots in use: 0 of 18. Temperature limit: 1300 °C.\n",
      stderr: shelf_warning,
    }

    write_file("k", concat([empty, "FIR", firing, List.filled(9, u8(0))]))
    expect output_of("k shelf").starts_with("The shelf is empty.\n")
    expect output_of("k clean") == "Removed 12 damaged bytes from the log.\n"
    expect saved_bytes() == empty + firing
  })
}

test "cleaning changes no report, and later damage is warned of again" with scenarios {
  reports = ["k list", "k shelf", "k show Çini", "k firings", "k firing 1", "k firing 2"]
  with_kiln(() => {
    _ = output_of("k record Çini 2027-01-05 slow.csv")
    append_torn_record()
    _ = output_of("k record Bisküvi 2027-01-04 slow.csv")
    _ = output_of("k shelve Çini")
    _ = output_of("k delete Bisküvi 1")
    before = reports.map(report => run_command(report).stdout)

    expect output_of("k clean") == "Removed 5 damaged bytes from the log.\n"
    expect reports.map(report => output_of(report)) == before

    append_torn_record()
    expect run_command("k firings").exit_code == 4
  })
}

test "a wrong command line exits with 2" with scenarios {
  arguments = each(
    "k",
    "k add a",
    "k add a ramp:600@0",
    "n new --max-steps 0",
    "n new --max-steps 256",
    "k clean 1",
  )
  with_kiln(() => { expect run_command(arguments).exit_code == 2 })
}

test "a reader that goes away ends the tool with 141" with scenarios {
  with_kiln(() => {
    process = start_command("k list")
    process.close_output()
    expect process.wait_for_exit(1m) == 141
  })
}

table Concurrent | arguments: Str {
  list           | "k list"
  create         | "fresh new"
  add            | "k add Sır ramp:1050@120 hold:10 ramp:100@80"
  change         | "k change Bisküvi 2 hold:45"
  remove         | "k remove Bisküvi"
  shelve         | "k shelve Bisküvi"
  draft          | "k draft Sır hold:1"
  load           | "k load Karo"
  record         | "k record Bisküvi 2027-01-05 slow.csv"
  add_too_many   | "k add Kupa hold:1 hold:2 hold:3"  // This fits, but not as well as `add`.
}

test "two commands at once act as if one ran after the other" (
  first: Concurrent,
  second: Concurrent,
) with scenarios {
  with_kiln(() => {
    _ = output_of("k draft Karo hold:7")
    check_concurrent(first.arguments, second.arguments)
  })
}

test "cleaning takes its turn with other people's commands" with scenarios {
  other = each(
    "k clean",
    Concurrent.change.arguments,
    Concurrent.shelve.arguments,
    Concurrent.record.arguments,
  )
  (first, second) = each(("k clean", other), (other, "k clean"))
  with_kiln(() => {
    append_torn_record()
    check_concurrent(first, second)
  })
}

// The controller takes no lock. What it appends just before the new file takes the old one's place
// is lost, so the card is out of the controller while anyone edits.
test "an edit keeps what the controller appends meanwhile, except in its last instant"
    with scenarios {
  with_kiln(() => {
    before = saved_bytes()
    var operation = 0, lost_count = 0
    loop {
      operation += 1
      write_file("k", before)
      (edit_run, appended) = sim.pause_at_file_operation(
        operation,
        1m,
        () => run_command("k remove Bisküvi"),
        _ => append_bytes("a firing"),
      )

      expect edit_run.exit_code == 0 and saved_steps("Bisküvi") == "missing"
      if appended is none { break }
      log = decode(saved_bytes()).log
      if log.is_empty() { lost_count += 1 } else { expect log == "a firing".bytes }
    }

    // Five operations come between `io.update`'s last look at the file and the end of its rename.
    expect lost_count <= 5 < operation - 1
  })
}

test "whatever fails, the file is the old one or the new one" with scenarios {
  arguments = each(
    "fresh new",
    "k add Sır ramp:1050@120 hold:10 ramp:100@80",
    "k delete Çini 1",
    "k record Çini 2027-01-05 slow.csv",
  )
  with_kiln(() => check_all_or_nothing(arguments))
}

test "whatever fails, a program that's being moved is in just one place" with scenarios {
  arguments = each("k shelve Çini", "k load Karo", "k draft Sır hold:1")
  with_kiln(() => {
    _ = output_of("k draft Karo hold:7")
    _ = output_of("k record Çini 2027-01-05 slow.csv")
    check_all_or_nothing(arguments)
  })
}

test "whatever fails, the log is wholly cleaned or as it was" with scenarios {
  with_kiln(() => {
    append_torn_record()
    _ = output_of("k record Çini 2027-01-05 slow.csv")
    append_torn_record()
    check_all_or_nothing("k clean")
  })
}
