// Making a memory, and listing, showing and editing its programs.
import server/scenarios
import ../main { expect_failure, output_of, saved_steps, with_kiln }

test "a new memory is empty, and has the usual limits" with scenarios {
  with_kiln(() => {
    usage = "Slots in use: 0 of 32. Temperature limit: 1300 °C.\n"
    expect output_of("fresh new") == usage
    expect output_of("fresh list") == "There are no programs.\n{usage}"
  })
}

test "list and show say what's shared" with scenarios {
  with_kiln(() => {
    expect output_of("k list") == """
      Program  Steps  Shared
      Bisküvi      3       2
      Çini         4       2
      Slots in use: 5 of 8. Temperature limit: 1100 °C.

      """
    expect output_of("k show Çini") == """
      Step  Does                        Slot  Shared with
         1  ramp to 600 °C at 100 °C/h     4
         2  ramp to 900 °C at 150 °C/h     3
         3  hold for 10 min                1  Bisküvi
         4  ramp to 100 °C at 80 °C/h      0  Bisküvi

      """
  })
}

test "each editing command leaves the tiles' steps alone" with scenarios {
  (arguments, expected) = each(
    ("replace Bisküvi ramp:960@60 hold:5", "ramp:960@60 hold:5"),
    ("insert Bisküvi 3 ramp:800@50", "ramp:950@60 hold:10 ramp:800@50 ramp:100@80"),
    ("change Bisküvi 2 hold:45", "ramp:950@60 hold:45 ramp:100@80"),
    ("delete Bisküvi 3", "ramp:950@60 hold:10"),
    ("remove Bisküvi", "missing"),
  )
  with_kiln(() => {
    _ = output_of("k {arguments}")
    expect saved_steps("Bisküvi") == expected
    expect saved_steps("Çini") == "ramp:600@100 ramp:900@150 hold:10 ramp:100@80"
  })
}

test "an edit that can't be made changes nothing" with scenarios {
  with_kiln(() => {
    expect_failure("k remove Sır", 1, `there's no program named "Sır"`)
    expect_failure("k delete Çini 5", 1, "there's no step 5 in a program of 4 steps")
    _ = output_of("k add Sır hold:1 hold:2")
    expect_failure(
      "k insert Çini 5 hold:1",
      1,
      "refused: the programs need 10 step slots, and the controller has 8\nTo make room, shelve: Sır",
    )
  })
}

test "a set that exceeds a limit is refused" with scenarios {
  with_kiln(() => {
    expect_failure(
      "k add Sır ramp:1101@100",
      1,
      `refused: "Sır" goes to 1101 °C, and the controller's limit is 1100 °C`,
    )
    expect_failure(
      "k add Sır hold:1 hold:2 hold:3 hold:4",
      1,
      "refused: the programs need 9 step slots, and the controller has 8\nTo make room, shelve: Çini",
    )
    expect output_of("k add Sır ramp:1100@100 hold:2 hold:3")
      == "Slots in use: 8 of 8. Temperature limit: 1100 °C.\n"
  })
}
