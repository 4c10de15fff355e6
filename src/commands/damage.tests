// A damaged log or shelf: what still works, the warnings, and `clean`.
import server/scenarios { CommandResult, run_command, write_file }
import ../main {
  append_bytes, append_torn_record, expect_failure, output_of, saved_bytes, with_empty_machine,
  with_kiln,
}
import ../samples { empty_file, from_hex, shelf_marker_bytes }

const shelf_refusal =
  "refused: some of the damaged bytes may be a shelf, and the only copy of its programs"

const shelf_warning =
  "kiln: skipped damaged bytes that may be a shelf, so programs may be missing\n"

test "a damaged log is kept by edits, and its whole firings are still reported" with scenarios {
  with_kiln(() => {
    append_torn_record()
    _ = output_of("k remove Bisküvi")
    expect output_of("k record Çini 2027-01-05 slow.csv") == "Recorded firing 1.\n"
    expect run_command("k firings") == CommandResult {
      exit_code: 4,
      stdout: """
        Firing  Date        Program  Result
             1  2027-01-05  Çini     fell behind in step 2, at 6:40

        """,
      stderr: "kiln: skipped 5 damaged bytes in the log, so a firing may be missing\n",
    }
  })
}

test "both reports warn of even one damaged byte" with scenarios {
  arguments = each("k firings", "k firing 1")
  with_kiln(() => {
    _ = output_of("k record Çini 2027-01-05 slow.csv")
    stdout = output_of(arguments)
    append_bytes("F")
    expect run_command(arguments) == CommandResult {
      exit_code: 4,
      stdout,
      stderr: "kiln: skipped 1 damaged byte in the log, so a firing may be missing\n",
    }
  })
}

test "a firing that a torn record would swallow is refused, and not lost" with scenarios {
  // This lacks its third reading and its checksum. The start of Çini's record would supply both.
  torn = from_hex("07eb01040161000000000300000000001d45b649df0014")
  with_kiln(() => {
    append_bytes(concat(["FIRE", torn]))
    expect_failure(
      "k record Çini 2027-01-05 slow.csv",
      1,
      "refused: a damaged record in the log would run into this firing, and hide it",
    )

    // Any other record ends the torn one, and then the firing can be recorded.
    expect output_of("k record Bisküvi 2027-01-05 slow.csv") == "Recorded firing 1.\n"
    expect output_of("k record Çini 2027-01-05 slow.csv") == "Recorded firing 2.\n"
  })
}

test "the warning about a power cut is gone once the log has been cleaned" with scenarios {
  empty = empty_file()
  first = from_hex("464952450800010505c387696e6902520258006448000a0000000000")
    + from_hex("030000000000140000003c007400000166025b457e031e")
  torn = from_hex("4649524508000106044b61726f02520258006448000a000000000003000000")
  second = from_hex("4649524508000107044b61726f02520258006448000a000000000003")
    + from_hex("0000000000140000003c00500000016602570a12642d")
  stdout = """
    Firing  Date        Program  Result
         1  2048-01-05  Çini     on track at every reading
         2  2048-01-07  Karo     fell behind in step 1, at 1:00

    """
  with_empty_machine(() => {
    write_file("k", empty + first + torn + second)
    expect run_command("k firings") == CommandResult {
      exit_code: 4,
      stdout,
      stderr: "kiln: skipped 31 damaged bytes in the log, so a firing may be missing\n",
    }

    expect output_of("k clean") == "Removed 31 damaged bytes from the log.\n"
    expect output_of("k firings") == stdout
    expect output_of("k clean") == "There's nothing to remove.\n"
    expect saved_bytes() == empty + first + second

    write_file("k", concat([empty, first, "F"]))
    expect output_of("k clean") == "Removed 1 damaged byte from the log.\n"
    write_file("k", concat([empty, first, torn, second, torn[..6]]))
    expect output_of("k clean") == "Removed 37 damaged bytes from the log.\n"
    write_file("k", empty)
    expect output_of("k clean") == "There's nothing to remove.\n"
    expect saved_bytes() == empty
    write_file("k", "minute,celsius\n0,20\n")
    expect_failure("k clean", 2, "k: this isn't a kiln memory file")
  })
}

test "cleaning changes no report, and later damage is warned of again" with scenarios {
  reports = ["k list", "k shelf", "k show Çini", "k firings", "k firing 1", "k firing 2"]
  with_kiln(() => {
    _ = output_of("k record Çini 2027-01-05 slow.csv")
    append_torn_record()
    _ = output_of("k record Bisküvi 2027-01-04 slow.csv")
    _ = output_of("k shelve Çini")
    _ = output_of("k delete Bisküvi 1")
    before = reports.map(report => run_command(report).stdout)

    expect output_of("k clean") == "Removed 5 damaged bytes from the log.\n"
    expect reports.map(report => output_of(report)) == before

    append_torn_record()
    expect run_command("k firings").exit_code == 4
  })
}

test "a damaged shelf is warned of, is kept by every save, and stops nothing else" with scenarios {
  with_kiln(() => {
    memory_size = saved_bytes().size
    _ = output_of("k draft Sır hold:1")
    var damaged = saved_bytes()
    damaged[each(memory_size, memory_size + 14, damaged.size - 1)] ^= 1
    write_file("k", damaged)

    expect_failure("k load Sır", 1, `there's no program named "Sır"`)
    for command in [
      "shelve Çini",
      "record Çini 2027-01-05 slow.csv",
      "load Çini",
      "remove Bisküvi",
      "draft Karo hold:2",
    ] {
      _ = output_of("k {command}")
      expect saved_bytes().contains(damaged[memory_size..])
    }

    expect_failure("k clean", 1, shelf_refusal)
    expect run_command("k shelf") == CommandResult {
      exit_code: 4,
      stdout: """
        Program  Steps  Needs
        Karo         1      1
        Slots in use: 4 of 8. Temperature limit: 1100 °C.

        """,
      stderr: shelf_warning,
    }

    expect run_command("k firing 1").stdout.ends_with("fell behind in step 2, at 6:40\n")
  })
}

test "shelf warns of just the damage that clean is refused for" with scenarios {
  (damage, is_warned_of_first, is_warned_of_later) = each(
    (concat(["F"]), false, false),
    (concat(["FI"]), false, false),
    (concat(["FIR"]), false, false),
    (concat(["FIRE!"]), false, false),
    (concat(["FF"]), true, false),
    (concat(["FIR!"]), true, false),
    (concat(["junk"]), true, false),
    (from_hex("ff"), true, false),
    (concat(["FIRE!", shelf_marker_bytes()]), true, true),
  )
  is_first = each(true, false)
  with_kiln(() => {
    stdout = output_of("k shelf")
    if not is_first { _ = output_of("k record Çini 2027-01-05 slow.csv") }
    whole = saved_bytes()
    append_bytes(damage)
    if (if is_first { is_warned_of_first } else { is_warned_of_later }) {
      expect run_command("k shelf") == CommandResult { exit_code: 4, stdout, stderr: shelf_warning }
      expect_failure("k clean", 1, shelf_refusal)
    } else {
      expect output_of("k shelf") == stdout
      _ = output_of("k clean")
      expect saved_bytes() == whole
    }
  })
}

test "a shelf that has lost both of its ends is warned of, and isn't cleaned away" with scenarios {
  empty = empty_file()
  remains = from_hex("000000000000000453c4b17202520410003c48000e0000")
    + from_hex("044b61726f0252026c006448000a0000050c0b00000000000000")
  firing = from_hex("4649524508000109044b61726f0252026c006448000a000000000003")
    + from_hex("00000000001400000172026c0000021c0578740e5631")
  with_empty_machine(() => {
    write_file("k", empty + remains + firing)
    expect_failure("k clean", 1, shelf_refusal)
    expect run_command("k shelf") == CommandResult {
      exit_code: 4,
      stdout: "The shelf is empty.\nSlots in use: 0 of 18. Temperature limit: 1300 °C.\n",
      stderr: shelf_warning,
    }

    write_file("k", concat([empty, "FIR", firing, List.filled(9, u8(0))]))
    expect output_of("k shelf").starts_with("The shelf is empty.\n")
    expect output_of("k clean") == "Removed 12 damaged bytes from the log.\n"
    expect saved_bytes() == empty + firing
  })
}
