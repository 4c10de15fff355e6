// Shelving, drafting and loading, and the advice on what to shelve.
import server/scenarios { write_file }
import ../main {
  expect_failure, output_of, saved_bytes, saved_steps, with_empty_machine, with_kiln,
}

test "a shelved program is out of the list, and the file is as it was once it's loaded again"
    with scenarios {
  with_kiln(() => {
    _ = output_of("k record Çini 2027-01-05 slow.csv")
    before = saved_bytes()
    usage = "Slots in use: 3 of 8. Temperature limit: 1100 °C.\n"
    expect output_of("k shelve C\u{327}ini") == "Çini is on the shelf.\n{usage}"
    expect output_of("k list") == "Program  Steps  Shared\nBisküvi      3       0\n{usage}"
    expect output_of("k show Çini") == """
      Çini is on the shelf.
      Step  Does
         1  ramp to 600 °C at 100 °C/h
         2  ramp to 900 °C at 150 °C/h
         3  hold for 10 min
         4  ramp to 100 °C at 80 °C/h

      """
    expect output_of("k load Çini") == "Slots in use: 5 of 8. Temperature limit: 1100 °C.\n"
    expect saved_bytes() == before
  })
}

test "the shelf lists its programs in the order that they came, with what each needs"
    with scenarios {
  with_kiln(() => {
    expect output_of("k shelf")
      == "The shelf is empty.\nSlots in use: 5 of 8. Temperature limit: 1100 °C.\n"

    _ = output_of("k draft Sır ramp:1040@60 hold:15 ramp:100@80")
    _ = output_of("k shelve Çini")
    _ = output_of("k draft Soğutma ramp:100@80")
    _ = output_of("k change Sır 3 ramp:100@81")
    expect output_of("k shelf") == """
      Program  Steps  Needs
      Sır          3      3
      Çini         4      2
      Soğutma      1      0
      Slots in use: 3 of 8. Temperature limit: 1100 °C.

      """
  })
}

test "an edit of a shelved program says where it is, and doesn't load it" with scenarios {
  notice = "Sır is on the shelf.\n"
  (arguments, first_line, expected) = each(
    ("replace Sır hold:5", notice, "hold:5"),
    ("insert Sır 2 hold:5", notice, "hold:1 hold:5 hold:2"),
    ("change Sır 2 hold:5", notice, "hold:1 hold:5"),
    ("delete Sır 1", notice, "hold:2"),
    ("remove Sır", "", "missing"),
  )
  with_kiln(() => {
    usage = "Slots in use: 5 of 8. Temperature limit: 1100 °C.\n"
    expect output_of("k draft Sır hold:1 hold:2") == notice + usage
    expect output_of("k {arguments}") == first_line + usage
    expect saved_steps("Sır") == expected
  })
}

test "a name is one program's, and only moves to where it isn't" with scenarios {
  with_kiln(() => {
    _ = output_of("k shelve Çini")
    expect_failure("k shelve Çini", 1, `"Çini" is already on the shelf`)
    expect_failure("k load Bisküvi", 1, `"Bisküvi" is already loaded`)
    for verb in ["shelve", "load"] {
      expect_failure("k {verb} Sır", 1, `there's no program named "Sır"`)
    }

    for verb in ["add", "draft"] {
      expect_failure("k {verb} C\u{327}ini hold:1", 1, `there's already a program named "Çini"`)
      expect_failure("k {verb} Bisküvi hold:1", 1, `there's already a program named "Bisküvi"`)
    }
  })
}

test "the shelf refuses a program that the controller couldn't hold alone" with scenarios {
  too_hot = `refused: "Sır" goes to 1101 °C, and the controller's limit is 1100 °C`
  too_long = `refused: "Sır" needs 9 step slots by itself, and the controller has 8`
  with_kiln(() => {
    expect_failure("k draft Sır ramp:1101@100", 1, too_hot)
    expect_failure("k draft Sır{" hold:1".repeat(9)}", 1, too_long)
    _ = output_of("k draft Sır{" ramp:1100@100".repeat(8)}")
    expect_failure("k change Sır 8 ramp:1101@100", 1, too_hot)
    expect_failure("k insert Sır 1 hold:1", 1, too_long)
  })
}

test "a shelved program can be recorded, and only an edit makes it changed" with scenarios {
  with_kiln(() => {
    _ = output_of("k record Çini 2027-01-05 slow.csv")
    report = output_of("k firing 1")

    _ = output_of("k shelve Çini")
    expect output_of("k firing 1") == report
    expect output_of("k record Çini 2027-01-05 slow.csv") == "Recorded firing 2.\n"
    expect output_of("k firing 2") == report.replace("Firing 1", "Firing 2")
    expect output_of("k show Çini").starts_with("Çini is on the shelf.\n")

    _ = output_of("k delete Çini 1")
    expect output_of("k firing 1").contains("has since been changed or removed")
  })
}

test "a refusal names what to shelve, by the readable firings, and that makes room" with scenarios {
  refusal = "refused: the programs need 10 step slots, and the controller has 8"
  with_kiln(() => {
    _ = output_of("k add Karo hold:7 hold:8 hold:9")
    _ = output_of("k draft Işık hold:1 hold:2")
    expect_failure("k load Is\u{327}ık", 1, "{refusal}\nTo make room, shelve: Karo")

    _ = output_of("k record Karo 2027-01-05 slow.csv")
    expect_failure("k load Işık", 1, "{refusal}\nTo make room, shelve: Çini")

    // Çini's firing lacks its last byte, so it doesn't count.
    _ = output_of("k record Çini 2027-01-06 slow.csv")
    contents = saved_bytes()
    write_file("k", contents[..contents.size - 1])
    expect_failure("k load Işık", 1, "{refusal}\nTo make room, shelve: Çini")

    write_file("k", contents)
    expect_failure("k load Işık", 1, "{refusal}\nTo make room, shelve: Karo")
    expect_failure(
      "k add Sır hold:1 hold:2 hold:3 hold:4 hold:5",
      1,
      "refused: the programs need 13 step slots, and the controller has 8\nTo make room, shelve: Bisküvi, Çini",
    )

    _ = output_of("k shelve Karo")
    expect output_of("k load Işık") == "Slots in use: 7 of 8. Temperature limit: 1100 °C.\n"
  })
}

test "a program that's refused can be drafted, and loaded once another is shelved" with scenarios {
  (three, five) = (
    "Slots in use: 3 of 5. Temperature limit: 1300 °C.\n",
    "Slots in use: 5 of 5. Temperature limit: 1300 °C.\n",
  )
  with_empty_machine(() => {
    expect output_of("k new --max-steps 5") == "Slots in use: 0 of 5. Temperature limit: 1300 °C.\n"
    expect output_of("k add Bisküvi ramp:950@60 hold:10 ramp:100@80") == three
    expect output_of("k add Çini ramp:600@100 ramp:900@150 hold:10 ramp:100@80") == five
    expect_failure(
      "k add Sır ramp:1040@60 hold:15 ramp:100@80",
      1,
      "refused: the programs need 7 step slots, and the controller has 5\nTo make room, shelve: Çini",
    )
    expect output_of("k draft Sır ramp:1040@60 hold:15 ramp:100@80")
      == "Sır is on the shelf.\n{five}"
    expect output_of("k shelve Çini") == "Çini is on the shelf.\n{three}"
    expect output_of("k shelf")
      == "Program  Steps  Needs\nSır          3      2\nÇini         4      2\n{three}"
    expect output_of("k load Sır") == five
  })
}
