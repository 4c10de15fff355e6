// Saving while others use the file, and through crashes and failing disks.
import sim
import server/scenarios { check_all_or_nothing, check_concurrent, run_command, write_file }
import ../main { append_bytes, append_torn_record, output_of, saved_bytes, saved_steps, with_kiln }
import ../memory_file { decode }

table Concurrent | arguments: Str {
  list           | "k list"
  create         | "fresh new"
  add            | "k add Sır ramp:1050@120 hold:10 ramp:100@80"
  change         | "k change Bisküvi 2 hold:45"
  remove         | "k remove Bisküvi"
  shelve         | "k shelve Bisküvi"
  draft          | "k draft Sır hold:1"
  load           | "k load Karo"
  record         | "k record Bisküvi 2027-01-05 slow.csv"
  add_too_many   | "k add Kupa hold:1 hold:2 hold:3"  // This fits, but not as well as `add`.
}

test "two commands at once act as if one ran after the other" (
  first: Concurrent,
  second: Concurrent,
) with scenarios {
  with_kiln(() => {
    _ = output_of("k draft Karo hold:7")
    check_concurrent(first.arguments, second.arguments)
  })
}

test "cleaning takes its turn with other people's commands" with scenarios {
  other = each(
    "k clean",
    Concurrent.change.arguments,
    Concurrent.shelve.arguments,
    Concurrent.record.arguments,
  )
  (first, second) = each(("k clean", other), (other, "k clean"))
  with_kiln(() => {
    append_torn_record()
    check_concurrent(first, second)
  })
}

// The controller takes no lock. What it appends just before the new file takes the old one's place
// is lost, so the card is out of the controller while anyone edits.
test "an edit keeps what the controller appends meanwhile, except in its last instant"
    with scenarios {
  with_kiln(() => {
    before = saved_bytes()
    var operation = 0, lost_count = 0
    loop {
      operation += 1
      write_file("k", before)
      (edit_run, appended) = sim.pause_at_file_operation(
        operation,
        1m,
        () => run_command("k remove Bisküvi"),
        _ => append_bytes("a firing"),
      )

      expect edit_run.exit_code == 0 and saved_steps("Bisküvi") == "missing"
      if appended is none { break }
      log = decode(saved_bytes()).log
      if log.is_empty() { lost_count += 1 } else { expect log == "a firing".bytes }
    }

    // Five operations come between `io.update`'s last look at the file and the end of its rename.
    expect lost_count <= 5 < operation - 1
  })
}

test "whatever fails, the file is the old one or the new one" with scenarios {
  arguments = each(
    "fresh new",
    "k add Sır ramp:1050@120 hold:10 ramp:100@80",
    "k delete Çini 1",
    "k record Çini 2027-01-05 slow.csv",
  )
  with_kiln(() => check_all_or_nothing(arguments))
}

test "whatever fails, a program that's being moved is in just one place" with scenarios {
  arguments = each("k shelve Çini", "k load Karo", "k draft Sır hold:1")
  with_kiln(() => {
    _ = output_of("k draft Karo hold:7")
    _ = output_of("k record Çini 2027-01-05 slow.csv")
    check_all_or_nothing(arguments)
  })
}

test "whatever fails, the log is wholly cleaned or as it was" with scenarios {
  with_kiln(() => {
    append_torn_record()
    _ = output_of("k record Çini 2027-01-05 slow.csv")
    append_torn_record()
    check_all_or_nothing("k clean")
  })
}
