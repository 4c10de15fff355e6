// Recording firings, and the reports on them.
import server/scenarios { write_file }
import ../firing_log { decode_log }
import ../main {
  expect_failure, output_of, saved_bytes, slow_firing, with_empty_machine, with_kiln,
}
import ../memory_file { decode }
import ../readings_csv { parse_readings }
import ../samples { empty_file }

// Writes rows such as "0,20" to the file r.csv, and returns the command that records them.
fn recording(name: Str, date: Str, rows: Str) -> Text {
  write_file("r.csv", "minute,celsius\n{rows.replace(" ", "\n")}\n")
  "k record {name} {date} r.csv"
}

test "a firing is appended with its steps, and edits keep it" with scenarios {
  with_kiln(() => {
    before = saved_bytes()
    expect output_of("k record Çini 2027-01-05 slow.csv") == "Recorded firing 1.\n"
    log = decode(saved_bytes()).log
    expect saved_bytes() == before + log

    [firing] = decode_log(log).firings else panic("there's one firing")
    expect firing.steps == decode(before).catalog.memory.programs["Çini"]
    expect firing.readings.size == 9
    expect firing.readings == parse_readings(slow_firing)
    expect "{firing.date} {firing.name}" == "2027-01-05 Çini"

    _ = output_of("k remove Çini")
    expect decode(saved_bytes()).log == log
  })
}

test "a firing needs a program and good readings" with scenarios {
  with_kiln(() => {
    expect_failure("k record Sır 2027-01-05 slow.csv", 1, `there's no program named "Sır"`)
    expect_failure("k record Çini 2027-01-05 absent", 2, "absent: no such file or folder")

    write_file("late.csv", "minute,celsius\n5,20\n")
    expect_failure("k record Çini 2027-01-05 late.csv", 2, "the readings must begin at minute 0")
  })
}

test "ditto marks in a file's notes don't drop a reading" with scenarios {
  notes = "minute,celsius,note\n0,20,shut\n60,120,\"\n120,150,\"\n370,620,end\n"
  with_kiln(() => {
    _ = output_of("k add Karo ramp:620@100 hold:10")
    write_file("notes.csv", notes)
    expect_failure(
      "k record Karo 2027-01-05 notes.csv",
      2,
      "the readings can't be read: a quote isn't closed, on line 3 (a quoted cell can't run over a line break)",
    )

    write_file("notes.csv", notes.replace(`"`, `"shut, as ""before"""`))
    _ = output_of("k record Karo 2027-01-05 notes.csv")
    expect output_of("k firing 1").ends_with("Result: fell behind in step 1, at 2:00\n")
  })
}

test "a report shows where a firing fell behind, even after its program is edited" with scenarios {
  heading = "Firing 1: Çini on 2027-01-05, from 20 °C, with a tolerance of 15 °C\n"
  note = "The program has since been changed or removed. These were its steps on the day.\n"
  body = """
    Step  From     To  Meant to                    Result
       1  0:00   5:48  ramp to 600 °C at 100 °C/h  on track
       2  5:48   7:48  ramp to 900 °C at 150 °C/h  behind at 3 of 3 readings (6:40 to 7:48)
                                                     at worst 48 °C too cold, at 7:48
       3  7:48   7:58  hold for 10 min             behind at 1 of 1 reading (7:58)
                                                     at worst 20 °C too cold, at 7:58
       4  7:58  17:58  ramp to 100 °C at 80 °C/h   behind at 1 of 2 readings (17:58)
                                                     at worst 60 °C too hot, at 17:58
    Result: fell behind in step 2, at 6:40

    """
  with_kiln(() => {
    _ = output_of("k record Çini 2027-01-05 slow.csv")
    _ = output_of("k change Bisküvi 2 hold:45")
    expect output_of("k firing 1") == heading + body

    _ = output_of("k change Çini 2 ramp:900@120")
    expect output_of("k firing 1") == heading + note + body
  })
}

test "a program that's put back with its accents retyped hasn't changed" with scenarios {
  with_kiln(() => {
    _ = output_of("k record Çini 2027-01-05 slow.csv")
    report = output_of("k firing 1")

    _ = output_of("k remove Çini")
    _ = output_of("k add C\u{327}ini ramp:600@100 ramp:900@150 hold:10 ramp:100@80")
    expect output_of("k firing 1") == report
  })
}

test "a report is made at the tolerance that's asked for" with scenarios {
  with_kiln(() => {
    _ = output_of("k record Çini 2027-01-05 slow.csv")
    report = output_of("k firing 1 --tolerance 25")
    expect report.contains("with a tolerance of 25 °C\n")
    expect report.ends_with("Result: fell behind in step 2, at 7:20\n")
  })
}

test "the list of firings has each one's result, at the tolerance that's asked for" with scenarios {
  with_kiln(() => {
    expect output_of("k firings") == "There are no firings.\n"
    _ = output_of("k record Çini 2027-01-05 slow.csv")
    _ = output_of("k record Bisküvi 2027-01-06 slow.csv")
    expect output_of("k firings --tolerance 60") == """
      Firing  Date        Program  Result
           1  2027-01-05  Çini     on track at every reading
           2  2027-01-06  Bisküvi  fell behind in step 1, at 12:58; the readings stop at 17:58 of 26:18

      """
    expect_failure("k firing 0", 1, "there's no firing 0 in a log of 2 readable firings")
    expect_failure("k firing 3", 1, "there's no firing 3 in a log of 2 readable firings")
  })
}

test "readings after the end hide neither a runaway nor hours that went unmeasured" with scenarios {
  with_kiln(() => {
    _ = output_of("k add Karo ramp:620@100 hold:10")
    for (date, rows) in [
      ("2048-01-09", "0,20 370,620 540,1400"),
      ("2048-01-13", "0,20 5,28 371,30"),
      ("2048-01-15", "0,20 310,536 371,635"),
      ("2048-01-16", "0,20 309,535 371,636"),
      ("2048-01-26", "0,20 60,80 371,636 380,800 540,800"),
      ("2048-01-28", "0,20 5,28"),
      ("2048-02-17", "0,20 540,40"),
    ] {
      _ = output_of(recording("Karo", date, rows))
    }

    expect output_of("k firings") == """
      Firing  Date        Program  Result
           1  2048-01-09  Karo     on track at every reading; overheated after the end, to 1400 °C at 9:00
           2  2048-01-13  Karo     on track at every reading; no readings from 0:05 to the end at 6:10
           3  2048-01-15  Karo     on track at every reading
           4  2048-01-16  Karo     on track at every reading; no readings from 5:09 to the end at 6:10; overheated after the end, to 636 °C at 6:11
           5  2048-01-26  Karo     fell behind in step 1, at 1:00; no readings from 1:00 to the end at 6:10; overheated after the end, to 800 °C at 6:20
           6  2048-01-28  Karo     on track at every reading; the readings stop at 0:05 of 6:10
           7  2048-02-17  Karo     no readings to compare; no readings from 0:00 to the end at 6:10

      """
    expect output_of("k firing 4 --tolerance 0").ends_with("to 636 °C at 6:11\n")
    expect output_of("k firing 4 --tolerance 16").ends_with("to the end at 6:10\n")
    expect not output_of("k firings --tolerance 780").contains("overheated")
  })
}

test "a kiln that goes cold in a hold has fallen behind, even after cooling" with scenarios {
  with_kiln(() => {
    _ = output_of("k add Kupa ramp:1020@1000 ramp:920@100 hold:60")
    _ = output_of(recording("Kupa", "2048-03-08", "0,20 60,1020 120,920 180,600"))
    expect output_of("k firing 1").ends_with("Result: fell behind in step 3, at 3:00\n")

    // This kiln is still warm, so its first ramp cools.
    _ = output_of("k remove Kupa")
    _ = output_of("k add Lale ramp:80@60 hold:120 ramp:600@100")
    _ = output_of(recording("Lale", "2048-03-09", "0,85 5,80 35,100 65,80 125,35"))
    _ = output_of("k remove Lale")
    expect output_of("k firing 2") == """
      Firing 2: Lale on 2048-03-09, from 85 °C, with a tolerance of 15 °C
      The program has since been changed or removed. These were its steps on the day.
      Step  From    To  Meant to                    Result
         1  0:00  0:05  ramp to 80 °C at 60 °C/h    on track
         2  0:05  2:05  hold for 120 min            behind at 2 of 3 readings (0:35 to 2:05)
                                                      at worst 45 °C too cold, at 2:05
         3  2:05  7:17  ramp to 600 °C at 100 °C/h  no readings
      Result: fell behind in step 2, at 0:35; the readings stop at 2:05 of 7:17

      """
  })
}

test "a spreadsheet's readings are recorded between edits, and judged by the steps of the day"
    with scenarios {
  readings = "celsius,note,minute\r\n20,\"shut, \"\"tight\"\"\",0\r\n146,,60\r\n295,,180\r\n"
    + "600,,348\r\n704,,400\r\n790,,440\r\n860,,468\r\n526,,778\r\n\r\n,,\r\n"
  limits = "of 18. Temperature limit: 1300 °C.\n"
  with_empty_machine(() => {
    write_file("k", empty_file())
    write_file("readings.csv", readings)
    expect output_of("k add Bisküvi ramp:950@60 hold:10 ramp:100@80") == "Slots in use: 3 {limits}"
    expect output_of("k add Çini ramp:600@100 ramp:900@150 hold:10 ramp:100@80")
      == "Slots in use: 5 {limits}"
    expect output_of("k insert Bisküvi 3 ramp:800@50") == "Slots in use: 7 {limits}"
    expect_failure(
      "k change Çini 2 ramp:1301@150",
      1,
      `refused: "Çini" goes to 1301 °C, and the controller's limit is 1300 °C`,
    )
    expect output_of("k show Çini") == """
      Step  Does                        Slot  Shared with
         1  ramp to 600 °C at 100 °C/h     6
         2  ramp to 900 °C at 150 °C/h     5
         3  hold for 10 min                4
         4  ramp to 100 °C at 80 °C/h      0  Bisküvi

      """

    expect output_of("k record Çini 2027-01-05 readings.csv") == "Recorded firing 1.\n"
    expect output_of("k delete Çini 3") == "Slots in use: 6 {limits}"
    expect output_of("k firing 1 --tolerance 25") == """
      Firing 1: Çini on 2027-01-05, from 20 °C, with a tolerance of 25 °C
      The program has since been changed or removed. These were its steps on the day.
      Step  From     To  Meant to                    Result
         1  0:00   5:48  ramp to 600 °C at 100 °C/h  ahead at 1 of 3 readings (1:00)
                                                       at worst 26 °C too hot, at 1:00
         2  5:48   7:48  ramp to 900 °C at 150 °C/h  behind at 3 of 3 readings (6:40 to 7:48)
                                                       at worst 40 °C too cold, at 7:20
         3  7:48   7:58  hold for 10 min             no readings
         4  7:58  17:58  ramp to 100 °C at 80 °C/h   behind at 1 of 1 reading (12:58)
                                                       at worst 26 °C too hot, at 12:58
      Result: fell behind in step 2, at 6:40; the readings stop at 12:58 of 17:58

      """
  })
}
