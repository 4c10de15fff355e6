// Runs the real main on a simulated machine. The tests here are of the command line and of files
// that can't be used. Those in commands/ take a subject each, and share these helpers.
import server/scenarios { CommandResult, read_file_bytes, run_command, start_command, write_file }
import ./samples { file_of, sample_memory, shelf_of }

// Çini keeps up to 600 °C, lags on its way to 900 °C, and then cools too slowly.
pub const slow_firing = """
  minute,celsius
  0,20
  180,318
  348,596
  400,712
  440,790
  468,852
  478,880
  778,510
  1078,160
  """

pub fn with_empty_machine(scene: fn()) { scenarios.run(main, autostart: false, scene) }

// Runs a test's commands on a machine whose file k has two programs with the same ending.
pub fn with_kiln(scene: fn()) {
  scenarios.run(main, autostart: false, files: [("slow.csv", slow_firing)], () => {
    _ = output_of("k new --max-steps 8 --max-celsius 1100")
    _ = output_of("k add Bisküvi ramp:950@60 hold:10 ramp:100@80")
    _ = output_of("k add Çini ramp:600@100 ramp:900@150 hold:10 ramp:100@80")
    scene()
  })
}

// Returns what a command prints, and expects it to succeed.
pub fn output_of(arguments: Str) -> Text {
  outcome = run_command(arguments)
  expect outcome.stderr == "" and outcome.exit_code == 0
  outcome.stdout
}

// Expects a command to fail with this message, and to leave k as it was.
pub fn expect_failure(arguments: Str, exit_code: u8, message: Str) {
  before = read_file_bytes("k")
  expect run_command(arguments) == CommandResult { exit_code, stderr: "kiln: {message}\n" }
  expect read_file_bytes("k") == before
}

pub fn saved_bytes() -> List<u8> { read_file_bytes("k") else panic("k exists") }

pub fn saved_steps(name: Str) -> Text {
  saved = decode(saved_bytes()).catalog
  program = saved.get(name) else return "missing"
  program.steps.map(step => "{step}").join(" ")
}

pub fn append_bytes(bytes: [u8]) { write_file("k", concat([saved_bytes(), bytes])) }

// Leaves five bytes of a firing's record, as a power cut might.
pub fn append_torn_record() { append_bytes("FIRE!") }

test "a file that's missing, foreign or in the way is left alone" with scenarios {
  with_kiln(() => {
    expect_failure("k new", 2, "k: it already exists")
    expect_failure("absent list", 2, "absent: no such file or folder")
    expect_failure("absent add a hold:1", 2, "absent: no such file or folder")
    expect_failure("absent clean", 2, "absent: no such file or folder")
    expect read_file_bytes("absent") is none

    write_file("k", "a shopping list")
    expect_failure("k add a hold:1", 2, "k: this isn't a kiln memory file")
  })
}

test "a file that can't be trusted is refused with the reason, and is left alone" with scenarios {
  (hex, reason) = each(
    ("012005140148000100000001016100", `can't be run: "a" loops, and would never finish`),
    ("012005140148000100000101016100", `can't be run: "a" jumps to a step that isn't there`),
    ("01200514015202580000ff01016100", "are damaged or cut short"),
  )
  with_kiln(() => {
    write_file("k", file_of(hex))
    for command in ["list", "remove a", "record a 2027-01-05 slow.csv", "clean"] {
      expect_failure("k {command}", 2, "k: the file's programs {reason}")
    }
  })
}

test "a file whose shelf breaks the rules is refused with the reason" with scenarios {
  with_kiln(() => {
    write_file("k", sample_memory() + shelf_of("01  0161 00"))
    expect_failure(
      "k list",
      2,
      `k: the file's programs can't be run: "a" is both loaded and on the shelf`,
    )
  })
}

test "a wrong command line exits with 2" with scenarios {
  arguments = each(
    "k",
    "k add a",
    "k add a ramp:600@0",
    "n new --max-steps 0",
    "n new --max-steps 256",
    "k clean 1",
  )
  with_kiln(() => { expect run_command(arguments).exit_code == 2 })
}

test "a reader that goes away ends the tool with 141" with scenarios {
  with_kiln(() => {
    process = start_command("k list")
    process.close_output()
    expect process.wait_for_exit(1m) == 141
  })
}
