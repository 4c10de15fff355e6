// Runs the real main on a simulated machine. The tests here are of the command line and of files
// that can't be used. Those in commands/ take a subject each, and share these helpers.
import sim
import server/scenarios {
  CommandResult, check_all_or_nothing, check_concurrent, read_file_bytes, run_command,
  start_command, write_file,
}
import ./samples { file_of, from_hex, shelf_marker_bytes }

// Çini keeps up to 600 °C, lags on its way to 900 °C, and then cools too slowly.
pub const slow_firing = """
  minute,celsius
  0,20
  180,318
  348,596
  400,712
  440,790
  468,852
  478,880
  778,510
  1078,160
  """

// Runs a test's commands on a machine whose file k has two programs with the same ending.
pub fn with_kiln(scene: fn()) {
  scenarios.run(main, autostart: false, files: [("slow.csv", slow_firing)], () => {
    _ = output_of("k new --max-steps 8 --max-celsius 1100")
    _ = output_of("k add Bisküvi ramp:950@60 hold:10 ramp:100@80")
    _ = output_of("k add Çini ramp:600@100 ramp:900@150 hold:10 ramp:100@80")
    scene()
  })
}

// Returns what a command prints, and expects it to succeed.
pub fn output_of(arguments: Str) -> Text {
  outcome = run_command(arguments)
  expect outcome.stderr == "" and outcome.exit_code == 0
  outcome.stdout
}

// Expects a command to fail with this message, and to leave k as it was.
pub fn expect_failure(arguments: Str, exit_code: u8, message: Str) {
  before = read_file_bytes("k")
  expect run_command(arguments) == CommandResult { exit_code, stderr: "kiln: {message}\n" }
  expect read_file_bytes("k") == before
}

pub fn saved_bytes() -> List<u8> { read_file_bytes("k") else panic("k exists") }

pub fn saved_steps(name: Str) -> Text {
  saved = decode(saved_bytes()).catalog
  program = saved.get(name) else return "missing"
  program.steps.map(step => "{step}").join(" ")
}

pub fn append_bytes(bytes: [u8]) { write_file("k", concat([saved_bytes(), bytes])) }

// Leaves five bytes of a firing's record, as a power cut might.
pub fn append_torn_record() { append_bytes("FIRE!") }

test "a shelved program is out of the list, and the file is as it was once it's loaded again"
    with scenarios {
  with_kiln(() => {
    _ = output_of("k record Çini 2027-01-05 slow.csv")
    before = saved_bytes()
    usage = "Slots in use: 3 of 8. Temperature limit: 1100 °C.\n"
    expect output_of("k shelve C\u{327}ini") == "Çini is on the shelf.\n{usage}"
    expect output_of("k list") == "Program  Steps  Shared\nBisküvi      3       0\n{usage}"
    expect output_of("k show Çini") == """
      Çini is on the shelf.
      Step  Does
         1  ramp to 600 °C at 100 °C/h
         2  ramp to 900 °C at 150 °C/h
         3  hold for 10 min
         4  ramp to 100 °C at 80 °C/h

      """
    expect output_of("k load Çini") == "Slots in use: 5 of 8. Temperature limit: 1100 °C.\n"
    expect saved_bytes() == before
  })
}

test "the shelf lists its programs in the order that they came, with what each needs"
    with scenarios {
  with_kiln(() => {
    expect output_of("k shelf")
      == "The shelf is empty.\nSlots in use: 5 of 8. Temperature limit: 1100 °C.\n"

    _ = output_of("k draft Sır ramp:1040@60 hold:15 ramp:100@80")
    _ = output_of("k shelve Çini")
    _ = output_of("k draft Soğutma ramp:100@80")
    _ = output_of("k change Sır 3 ramp:100@81")
    expect output_of("k shelf") == """
      Program  Steps  Needs
      Sır          3      3
      Çini         4      2
      Soğutma      1      0
      Slots in use: 3 of 8. Temperature limit: 1100 °C.

      """
  })
}

const shelf_refusal =
  "refused: some of the damaged bytes may be a shelf, and the only copy of its programs"

const shelf_warning =
  "kiln: skipped damaged bytes that may be a shelf, so programs may be missing\n"

test "a damaged shelf is warned of, is kept by every save, and stops nothing else" with scenarios {
  with_kiln(() => {
    memory_size = saved_bytes().size
    _ = output_of("k draft Sır hold:1")
    var damaged = saved_bytes()
    damaged[each(memory_size, memory_size + 14, damaged.size - 1)] ^= 1
    write_file("k", damaged)

    expect_failure("k load Sır", 1, `there's no program named "Sır"`)
    for command in [
      "shelve Çini",
      "record Çini 2027-01-05 slow.csv",
      "load Çini",
      "remove Bisküvi",
      "draft Karo hold:2",
    ] {
      _ = output_of("k {command}")
      expect saved_bytes().contains(damaged[memory_size..])
    }

    expect_failure("k clean", 1, shelf_refusal)
    expect run_command("k shelf") == CommandResult {
      exit_code: 4,
      stdout: """
        Program  Steps  Needs
        Karo         1      1
        Slots in use: 4 of 8. Temperature limit: 1100 °C.

        """,
      stderr: shelf_warning,
    }

    expect run_command("k firing 1").stdout.ends_with("fell behind in step 2, at 6:40\n")
  })
}

test "shelf warns of just the damage that clean is refused for" with scenarios {
  (damage, is_warned_of_first, is_warned_of_later) = each(
    (concat(["F"]), false, false),
    (concat(["FI"]), false, false),
    (concat(["FIR"]), false, false),
    (concat(["FIRE!"]), false, false),
    (concat(["FF"]), true, false),
    (concat(["FIR!"]), true, false),
    (concat(["junk"]), true, false),
    (from_hex("ff"), true, false),
    (concat(["FIRE!", shelf_marker_bytes()]), true, true),
  )
  is_first = each(true, false)
  with_kiln(() => {
    stdout = output_of("k shelf")
    if not is_first { _ = output_of("k record Çini 2027-01-05 slow.csv") }
    whole = saved_bytes()
    append_bytes(damage)
    if (if is_first { is_warned_of_first } else { is_warned_of_later }) {
      expect run_command("k shelf") == CommandResult { exit_code: 4, stdout, stderr: shelf_warning }
      expect_failure("k clean", 1, shelf_refusal)
    } else {
      expect output_of("k shelf") == stdout
      _ = output_of("k clean")
      expect saved_bytes() == whole
    }
  })
}

test "an edit of a shelved program says where it is, and doesn't load it" with scenarios {
  notice = "Sır is on the shelf.\n"
  (arguments, first_line, expected) = each(
    ("replace Sır hold:5", notice, "hold:5"),
    ("insert Sır 2 hold:5", notice, "hold:1 hold:5 hold:2"),
    ("change Sır 2 hold:5", notice, "hold:1 hold:5"),
    ("delete Sır 1", notice, "hold:2"),
    ("remove Sır", "", "missing"),
  )
  with_kiln(() => {
    usage = "Slots in use: 5 of 8. Temperature limit: 1100 °C.\n"
    expect output_of("k draft Sır hold:1 hold:2") == notice + usage
    expect output_of("k {arguments}") == first_line + usage
    expect saved_steps("Sır") == expected
  })
}

test "a name is one program's, and only moves to where it isn't" with scenarios {
  with_kiln(() => {
    _ = output_of("k shelve Çini")
    expect_failure("k shelve Çini", 1, `"Çini" is already on the shelf`)
    expect_failure("k load Bisküvi", 1, `"Bisküvi" is already loaded`)
    for verb in ["shelve", "load"] {
      expect_failure("k {verb} Sır", 1, `there's no program named "Sır"`)
    }

    for verb in ["add", "draft"] {
      expect_failure("k {verb} C\u{327}ini hold:1", 1, `there's already a program named "Çini"`)
      expect_failure("k {verb} Bisküvi hold:1", 1, `there's already a program named "Bisküvi"`)
    }
  })
}

test "the shelf refuses a program that the controller couldn't hold alone" with scenarios {
  too_hot = `refused: "Sır" goes to 1101 °C, and the controller's limit is 1100 °C`
  too_long = `refused: "Sır" needs 9 step slots by itself, and the controller has 8`
  with_kiln(() => {
    expect_failure("k draft Sır ramp:1101@100", 1, too_hot)
    expect_failure("k draft Sır{" hold:1".repeat(9)}", 1, too_long)
    _ = output_of("k draft Sır{" ramp:1100@100".repeat(8)}")
    expect_failure("k change Sır 8 ramp:1101@100", 1, too_hot)
    expect_failure("k insert Sır 1 hold:1", 1, too_long)
  })
}

test "a shelved program can be recorded, and only an edit makes it changed" with scenarios {
  with_kiln(() => {
    _ = output_of("k record Çini 2027-01-05 slow.csv")
    report = output_of("k firing 1")

    _ = output_of("k shelve Çini")
    expect output_of("k firing 1") == report
    expect output_of("k record Çini 2027-01-05 slow.csv") == "Recorded firing 2.\n"
    expect output_of("k firing 2") == report.replace("Firing 1", "Firing 2")
    expect output_of("k show Çini").starts_with("Çini is on the shelf.\n")

    _ = output_of("k delete Çini 1")
    expect output_of("k firing 1").contains("has since been changed or removed")
  })
}

test "a refusal names what to shelve, by the readable firings, and that makes room" with scenarios {
  refusal = "refused: the programs need 10 step slots, and the controller has 8"
  with_kiln(() => {
    _ = output_of("k add Karo hold:7 hold:8 hold:9")
    _ = output_of("k draft Işık hold:1 hold:2")
    expect_failure("k load Is\u{327}ık", 1, "{refusal}\nTo make room, shelve: Karo")

    _ = output_of("k record Karo 2027-01-05 slow.csv")
    expect_failure("k load Işık", 1, "{refusal}\nTo make room, shelve: Çini")

    // Çini's firing lacks its last byte, so it doesn't count.
    _ = output_of("k record Çini 2027-01-06 slow.csv")
    contents = saved_bytes()
    write_file("k", contents[..contents.size - 1])
    expect_failure("k load Işık", 1, "{refusal}\nTo make room, shelve: Çini")

    write_file("k", contents)
    expect_failure("k load Işık", 1, "{refusal}\nTo make room, shelve: Karo")
    expect_failure(
      "k add Sır hold:1 hold:2 hold:3 hold:4 hold:5",
      1,
      "refused: the programs need 13 step slots, and the controller has 8\nTo make room, shelve: Bisküvi, Çini",
    )

    _ = output_of("k shelve Karo")
    expect output_of("k load Işık") == "Slots in use: 7 of 8. Temperature limit: 1100 °C.\n"
  })
}

test "a program that's refused can be drafted, and loaded once another is shelved" with scenarios {
  (three, five) = (
    "Slots in use: 3 of 5. Temperature limit: 1300 °C.\n",
    "Slots in use: 5 of 5. Temperature limit: 1300 °C.\n",
  )
  scenarios.run(main, autostart: false, () => {
    expect output_of("k new --max-steps 5") == "Slots in use: 0 of 5. Temperature limit: 1300 °C.\n"
    expect output_of("k add Bisküvi ramp:950@60 hold:10 ramp:100@80") == three
    expect output_of("k add Çini ramp:600@100 ramp:900@150 hold:10 ramp:100@80") == five
    expect_failure(
      "k add Sır ramp:1040@60 hold:15 ramp:100@80",
      1,
      "refused: the programs need 7 step slots, and the controller has 5\nTo make room, shelve: Çini",
    )
    expect output_of("k draft Sır ramp:1040@60 hold:15 ramp:100@80")
      == "Sır is on the shelf.\n{five}"
    expect output_of("k shelve Çini") == "Çini is on the shelf.\n{three}"
    expect output_of("k shelf")
      == "Program  Steps  Needs\nSır          3      2\nÇini         4      2\n{three}"
    expect output_of("k load Sır") == five
  })
}

test "a file that's missing, foreign or in the way is left alone" with scenarios {
  with_kiln(() => {
    expect_failure("k new", 2, "k: it already exists")
    expect_failure("absent list", 2, "absent: no such file or folder")
    expect_failure("absent add a hold:1", 2, "absent: no such file or folder")
    expect_failure("absent clean", 2, "absent: no such file or folder")
    expect read_file_bytes("absent") is none

    write_file("k", "a shopping list")
    expect_failure("k add a hold:1", 2, "k: this isn't a kiln memory file")
  })
}

test "a file that can't be trusted is refused with the reason, and is left alone" with scenarios {
  (hex, reason) = each(
    ("012005140148000100000001016100", `can't be run: "a" loops, and would never finish`),
    ("012005140148000100000101016100", `can't be run: "a" jumps to a step that isn't there`),
    ("01200514015202580000ff01016100", "are damaged or cut short"),
  )
  with_kiln(() => {
    write_file("k", file_of(hex))
    for command in ["list", "remove a", "record a 2027-01-05 slow.csv", "clean"] {
      expect_failure("k {command}", 2, "k: the file's programs {reason}")
    }
  })
}

test "a firing is appended with its steps, and edits keep it" with scenarios {
  with_kiln(() => {
    before = saved_bytes()
    expect output_of("k record Çini 2027-01-05 slow.csv") == "Recorded firing 1.\n"
    log = decode(saved_bytes()).log
    expect saved_bytes() == before + log

    [firing] = decode_log(log).firings else panic("there's one firing")
    expect firing.steps == decode(before).catalog.memory.programs["Çini"]
    expect firing.readings.size == 9
    expect firing.readings == parse_readings(slow_firing)
    expect "{firing.date} {firing.name}" == "2027-01-05 Çini"

    _ = output_of("k remove Çini")
    expect decode(saved_bytes()).log == log
  })
}

test "a firing needs a program and good readings" with scenarios {
  with_kiln(() => {
    expect_failure("k record Sır 2027-01-05 slow.csv", 1, `there's no program named "Sır"`)
    expect_failure("k record Çini 2027-01-05 absent", 2, "absent: no such file or folder")

    write_file("late.csv", "minute,celsius\n5,20\n")
    expect_failure("k record Çini 2027-01-05 late.csv", 2, "the readings must begin at minute 0")
  })
}

test "ditto marks in a file's notes don't drop a reading" with scenarios {
  notes = "minute,celsius,note\n0,20,shut\n60,120,\"\n120,150,\"\n370,620,end\n"
  with_kiln(() => {
    _ = output_of("k add Karo ramp:620@100 hold:10")
    write_file("notes.csv", notes)
    expect_failure(
      "k record Karo 2027-01-05 notes.csv",
      2,
      "the readings can't be read: a quote isn't closed, on line 3 (a quoted cell can't run over a line break)",
    )

    write_file("notes.csv", notes.replace(`"`, `"shut, as ""before"""`))
    _ = output_of("k record Karo 2027-01-05 notes.csv")
    expect output_of("k firing 1").ends_with("Result: fell behind in step 1, at 2:00\n")
  })
}

test "a report shows where a firing fell behind, even after its program is edited" with scenarios {
  heading = "Firing 1: Çini on 2027-01-05, from 20 °C, with a tolerance of 15 °C\n"
  note = "The program has since been changed or removed. These were its steps on the day.\n"
  body = """
    Step  From     To  Meant to                    Result
       1  0:00   5:48  ramp to 600 °C at 100 °C/h  on track
       2  5:48   7:48  ramp to 900 °C at 150 °C/h  behind at 3 of 3 readings (6:40 to 7:48)
                                                     at worst 48 °C too cold, at 7:48
       3  7:48   7:58  hold for 10 min             behind at 1 of 1 reading (7:58)
                                                     at worst 20 °C too cold, at 7:58
       4  7:58  17:58  ramp to 100 °C at 80 °C/h   behind at 1 of 2 readings (17:58)
                                                     at worst 60 °C too hot, at 17:58
    Result: fell behind in step 2, at 6:40

    """
  with_kiln(() => {
    _ = output_of("k record Çini 2027-01-05 slow.csv")
    _ = output_of("k change Bisküvi 2 hold:45")
    expect output_of("k firing 1") == heading + body

    _ = output_of("k change Çini 2 ramp:900@120")
    expect output_of("k firing 1") == heading + note + body
  })
}

test "a program that's put back with its accents retyped hasn't changed" with scenarios {
  with_kiln(() => {
    _ = output_of("k record Çini 2027-01-05 slow.csv")
    report = output_of("k firing 1")

    _ = output_of("k remove Çini")
    _ = output_of("k add C\u{327}ini ramp:600@100 ramp:900@150 hold:10 ramp:100@80")
    expect output_of("k firing 1") == report
  })
}

test "a report is made at the tolerance that's asked for" with scenarios {
  with_kiln(() => {
    _ = output_of("k record Çini 2027-01-05 slow.csv")
    report = output_of("k firing 1 --tolerance 25")
    expect report.contains("with a tolerance of 25 °C\n")
    expect report.ends_with("Result: fell behind in step 2, at 7:20\n")
  })
}

test "the list of firings has each one's result, at the tolerance that's asked for" with scenarios {
  with_kiln(() => {
    expect output_of("k firings") == "There are no firings.\n"
    _ = output_of("k record Çini 2027-01-05 slow.csv")
    _ = output_of("k record Bisküvi 2027-01-06 slow.csv")
    expect output_of("k firings --tolerance 60") == """
      Firing  Date        Program  Result
           1  2027-01-05  Çini     on track at every reading
           2  2027-01-06  Bisküvi  fell behind in step 1, at 12:58; the readings stop at 17:58 of 26:18

      """
    expect_failure("k firing 0", 1, "there's no firing 0 in a log of 2 readable firings")
    expect_failure("k firing 3", 1, "there's no firing 3 in a log of 2 readable firings")
  })
}

// Writes rows such as "0,20" to the file r.csv, and returns the command that records them.
fn recording(name: Str, date: Str, rows: Str) -> Text {
  write_file("r.csv", "minute,celsius\n{rows.replace(" ", "\n")}\n")
  "k record {name} {date} r.csv"
}

test "readings after the end hide neither a runaway nor hours that went unmeasured" with scenarios {
  with_kiln(() => {
    _ = output_of("k add Karo ramp:620@100 hold:10")
    for (date, rows) in [
      ("2048-01-09", "0,20 370,620 540,1400"),
      ("2048-01-13", "0,20 5,28 371,30"),
      ("2048-01-15", "0,20 310,536 371,635"),
      ("2048-01-16", "0,20 309,535 371,636"),
      ("2048-01-26", "0,20 60,80 371,636 380,800 540,800"),
      ("2048-01-28", "0,20 5,28"),
      ("2048-02-17", "0,20 540,40"),
    ] {
      _ = output_of(recording("Karo", date, rows))
    }

    expect output_of("k firings") == """
      Firing  Date        Program  Result
           1  2048-01-09  Karo     on track at every reading; overheated after the end, to 1400 °C at 9:00
           2  2048-01-13  Karo     on track at every reading; no readings from 0:05 to the end at 6:10
           3  2048-01-15  Karo     on track at every reading
           4  2048-01-16  Karo     on track at every reading; no readings from 5:09 to the end at 6:10; overheated after the end, to 636 °C at 6:11
           5  2048-01-26  Karo     fell behind in step 1, at 1:00; no readings from 1:00 to the end at 6:10; overheated after the end, to 800 °C at 6:20
           6  2048-01-28  Karo     on track at every reading; the readings stop at 0:05 of 6:10
           7  2048-02-17  Karo     no readings to compare; no readings from 0:00 to the end at 6:10

      """
    expect output_of("k firing 4 --tolerance 0").ends_with("to 636 °C at 6:11\n")
    expect output_of("k firing 4 --tolerance 16").ends_with("to the end at 6:10\n")
    expect not output_of("k firings --tolerance 780").contains("overheated")
  })
}

test "a kiln that goes cold in a hold has fallen behind, even after cooling" with scenarios {
  with_kiln(() => {
    _ = output_of("k add Kupa ramp:1020@1000 ramp:920@100 hold:60")
    _ = output_of(recording("Kupa", "2048-03-08", "0,20 60,1020 120,920 180,600"))
    expect output_of("k firing 1").ends_with("Result: fell behind in step 3, at 3:00\n")

    // This kiln is still warm, so its first ramp cools.
    _ = output_of("k remove Kupa")
    _ = output_of("k add Lale ramp:80@60 hold:120 ramp:600@100")
    _ = output_of(recording("Lale", "2048-03-09", "0,85 5,80 35,100 65,80 125,35"))
    _ = output_of("k remove Lale")
    expect output_of("k firing 2") == """
      Firing 2: Lale on 2048-03-09, from 85 °C, with a tolerance of 15 °C
      The program has since been changed or removed. These were its steps on the day.
      Step  From    To  Meant to                    Result
         1  0:00  0:05  ramp to 80 °C at 60 °C/h    on track
         2  0:05  2:05  hold for 120 min            behind at 2 of 3 readings (0:35 to 2:05)
                                                      at worst 45 °C too cold, at 2:05
         3  2:05  7:17  ramp to 600 °C at 100 °C/h  no readings
      Result: fell behind in step 2, at 0:35; the readings stop at 2:05 of 7:17

      """
  })
}

test "a damaged log is kept by edits, and its whole firings are still reported" with scenarios {
  with_kiln(() => {
    append_torn_record()
    _ = output_of("k remove Bisküvi")
    expect output_of("k record Çini 2027-01-05 slow.csv") == "Recorded firing 1.\n"
    expect run_command("k firings") == CommandResult {
      exit_code: 4,
      stdout: """
        Firing  Date        Program  Result
             1  2027-01-05  Çini     fell behind in step 2, at 6:40

        """,
      stderr: "kiln: skipped 5 damaged bytes in the log, so a firing may be missing\n",
    }
  })
}

test "both reports warn of even one damaged byte" with scenarios {
  arguments = each("k firings", "k firing 1")
  with_kiln(() => {
    _ = output_of("k record Çini 2027-01-05 slow.csv")
    stdout = output_of(arguments)
    append_bytes("F")
    expect run_command(arguments) == CommandResult {
      exit_code: 4,
      stdout,
      stderr: "kiln: skipped 1 damaged byte in the log, so a firing may be missing\n",
    }
  })
}

test "a firing that a torn record would swallow is refused, and not lost" with scenarios {
  // This lacks its third reading and its checksum. The start of Çini's record would supply both.
  torn = from_hex("07eb01040161000000000300000000001d45b649df0014")
  with_kiln(() => {
    append_bytes(concat(["FIRE", torn]))
    expect_failure(
      "k record Çini 2027-01-05 slow.csv",
      1,
      "refused: a damaged record in the log would run into this firing, and hide it",
    )

    // Any other record ends the torn one, and then the firing can be recorded.
    expect output_of("k record Bisküvi 2027-01-05 slow.csv") == "Recorded firing 1.\n"
    expect output_of("k record Çini 2027-01-05 slow.csv") == "Recorded firing 2.\n"
  })
}

// A file with 18 slots, a limit of 1,300 °C and nothing in it.
fn empty_file() -> List<u8> { from_hex("4b494c4e011205140000606a1422") }

test "the warning about a power cut is gone once the log has been cleaned" with scenarios {
  empty = empty_file()
  first = from_hex("464952450800010505c387696e6902520258006448000a0000000000")
    + from_hex("030000000000140000003c007400000166025b457e031e")
  torn = from_hex("4649524508000106044b61726f02520258006448000a000000000003000000")
  second = from_hex("4649524508000107044b61726f02520258006448000a000000000003")
    + from_hex("0000000000140000003c00500000016602570a12642d")
  stdout = """
    Firing  Date        Program  Result
         1  2048-01-05  Çini     on track at every reading
         2  2048-01-07  Karo     fell behind in step 1, at 1:00

    """
  scenarios.run(main, autostart: false, () => {
    write_file("k", empty + first + torn + second)
    expect run_command("k firings") == CommandResult {
      exit_code: 4,
      stdout,
      stderr: "kiln: skipped 31 damaged bytes in the log, so a firing may be missing\n",
    }

    expect output_of("k clean") == "Removed 31 damaged bytes from the log.\n"
    expect output_of("k firings") == stdout
    expect output_of("k clean") == "There's nothing to remove.\n"
    expect saved_bytes() == empty + first + second

    write_file("k", concat([empty, first, "F"]))
    expect output_of("k clean") == "Removed 1 damaged byte from the log.\n"
    write_file("k", concat([empty, first, torn, second, torn[..6]]))
    expect output_of("k clean") == "Removed 37 damaged bytes from the log.\n"
    write_file("k", empty)
    expect output_of("k clean") == "There's nothing to remove.\n"
    expect saved_bytes() == empty
    write_file("k", "minute,celsius\n0,20\n")
    expect_failure("k clean", 2, "k: this isn't a kiln memory file")
  })
}

test "a shelf that has lost both of its ends is warned of, and isn't cleaned away" with scenarios {
  empty = empty_file()
  remains = from_hex("000000000000000453c4b17202520410003c48000e0000")
    + from_hex("044b61726f0252026c006448000a0000050c0b00000000000000")
  firing = from_hex("4649524508000109044b61726f0252026c006448000a000000000003")
    + from_hex("00000000001400000172026c0000021c0578740e5631")
  scenarios.run(main, autostart: false, () => {
    write_file("k", empty + remains + firing)
    expect_failure("k clean", 1, shelf_refusal)
    expect run_command("k shelf") == CommandResult {
      exit_code: 4,
      stdout: "The shelf is empty.\nSlots in use: 0 of 18. Temperature limit: 1300 °C.\n",
      stderr: shelf_warning,
    }

    write_file("k", concat([empty, "FIR", firing, List.filled(9, u8(0))]))
    expect output_of("k shelf").starts_with("The shelf is empty.\n")
    expect output_of("k clean") == "Removed 12 damaged bytes from the log.\n"
    expect saved_bytes() == empty + firing
  })
}

test "cleaning changes no report, and later damage is warned of again" with scenarios {
  reports = ["k list", "k shelf", "k show Çini", "k firings", "k firing 1", "k firing 2"]
  with_kiln(() => {
    _ = output_of("k record Çini 2027-01-05 slow.csv")
    append_torn_record()
    _ = output_of("k record Bisküvi 2027-01-04 slow.csv")
    _ = output_of("k shelve Çini")
    _ = output_of("k delete Bisküvi 1")
    before = reports.map(report => run_command(report).stdout)

    expect output_of("k clean") == "Removed 5 damaged bytes from the log.\n"
    expect reports.map(report => output_of(report)) == before

    append_torn_record()
    expect run_command("k firings").exit_code == 4
  })
}

test "a wrong command line exits with 2" with scenarios {
  arguments = each(
    "k",
    "k add a",
    "k add a ramp:600@0",
    "n new --max-steps 0",
    "n new --max-steps 256",
    "k clean 1",
  )
  with_kiln(() => { expect run_command(arguments).exit_code == 2 })
}

test "a reader that goes away ends the tool with 141" with scenarios {
  with_kiln(() => {
    process = start_command("k list")
    process.close_output()
    expect process.wait_for_exit(1m) == 141
  })
}

table Concurrent | arguments: Str {
  list           | "k list"
  create         | "fresh new"
  add            | "k add Sır ramp:1050@120 hold:10 ramp:100@80"
  change         | "k change Bisküvi 2 hold:45"
  remove         | "k remove Bisküvi"
  shelve         | "k shelve Bisküvi"
  draft          | "k draft Sır hold:1"
  load           | "k load Karo"
  record         | "k record Bisküvi 2027-01-05 slow.csv"
  add_too_many   | "k add Kupa hold:1 hold:2 hold:3"  // This fits, but not as well as `add`.
}

test "two commands at once act as if one ran after the other" (
  first: Concurrent,
  second: Concurrent,
) with scenarios {
  with_kiln(() => {
    _ = output_of("k draft Karo hold:7")
    check_concurrent(first.arguments, second.arguments)
  })
}

test "cleaning takes its turn with other people's commands" with scenarios {
  other = each(
    "k clean",
    Concurrent.change.arguments,
    Concurrent.shelve.arguments,
    Concurrent.record.arguments,
  )
  (first, second) = each(("k clean", other), (other, "k clean"))
  with_kiln(() => {
    append_torn_record()
    check_concurrent(first, second)
  })
}

// The controller takes no lock. What it appends just before the new file takes the old one's place
// is lost, so the card is out of the controller while anyone edits.
test "an edit keeps what the controller appends meanwhile, except in its last instant"
    with scenarios {
  with_kiln(() => {
    before = saved_bytes()
    var operation = 0, lost_count = 0
    loop {
      operation += 1
      write_file("k", before)
      (edit_run, appended) = sim.pause_at_file_operation(
        operation,
        1m,
        () => run_command("k remove Bisküvi"),
        _ => append_bytes("a firing"),
      )

      expect edit_run.exit_code == 0 and saved_steps("Bisküvi") == "missing"
      if appended is none { break }
      log = decode(saved_bytes()).log
      if log.is_empty() { lost_count += 1 } else { expect log == "a firing".bytes }
    }

    // Five operations come between `io.update`'s last look at the file and the end of its rename.
    expect lost_count <= 5 < operation - 1
  })
}

test "whatever fails, the file is the old one or the new one" with scenarios {
  arguments = each(
    "fresh new",
    "k add Sır ramp:1050@120 hold:10 ramp:100@80",
    "k delete Çini 1",
    "k record Çini 2027-01-05 slow.csv",
  )
  with_kiln(() => check_all_or_nothing(arguments))
}

test "whatever fails, a program that's being moved is in just one place" with scenarios {
  arguments = each("k shelve Çini", "k load Karo", "k draft Sır hold:1")
  with_kiln(() => {
    _ = output_of("k draft Karo hold:7")
    _ = output_of("k record Çini 2027-01-05 slow.csv")
    check_all_or_nothing(arguments)
  })
}

test "whatever fails, the log is wholly cleaned or as it was" with scenarios {
  with_kiln(() => {
    append_torn_record()
    _ = output_of("k record Çini 2027-01-05 slow.csv")
    append_torn_record()
    check_all_or_nothing("k clean")
  })
}
