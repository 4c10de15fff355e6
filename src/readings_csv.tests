// What somebody may write in a column of notes, and whether it's a whole cell.
table Note | typed: Str       | shape: Shape {
  blank    | ""               | :whole
  plain    | "shut"           | :whole
  quoted   | `"shut, ""so"""` | :whole
  empty    | `""`             | :whole
  ditto    | `"`              | :open
  opening  | `"as ""above""`  | :open
  closing  | `said"`          | :stray
}

type Shape = whole | open | stray

table Ending | typed: Str | line_count: Int {
  lf         | "\n"       | 1
  crlf       | "\r\n"     | 1
  blank_line | "\n\n"     | 2
  lone_cr    | "\r"       | 0
}

test "every row gives its reading, or the file is refused" (
  header: (Note, Ending),
  rows: List<(Note, Ending)>,
) {
  readings = List.filled_by(rows.size, at => Reading { minute: u32(at), celsius: 20 })
  starts: List<Text> = ["minute,celsius"] + readings.map(reading => "{reading.minute},20")
  var text = "", line_number = 1, is_sound = true, open_on: Int? = none
  for at, (note, ending) in [header] + rows {
    text.add("{starts[at]},{note.typed}{ending.typed}")
    if is_sound and note.shape == :open { open_on = line_number }
    is_sound = is_sound and note.shape == :whole and ending != :lone_cr
    line_number += ending.line_count
  }

  found = parse_readings(text) catch e {
    expect not is_sound or rows.is_empty()
    if open_on is some(line) { expect "{e}".contains("isn't closed, on line {line}") }
    return
  }

  expect found == readings and is_sound
}

test "a cell that runs on is refused at its first line, even if that was meant" {
  (text, line) = each(
    ("minute,celsius,note\n0,20,\"shut\nthe door\"\n", 2),
    ("minute,celsius,note\n0,20,\"\r60,120,\"\n", 2),
    ("minute,celsius,note\r\n\r\n0,20,\"\r\n60,120,\"shut\"\r\n", 3),
    ("\u{feff}\"a\nnote\",minute,celsius\n,0,20\n", 1),
  )
  expect parse_readings(text) fails :open_quote(found) and found == line
}

test "a blank line, or a spreadsheet's blank row, isn't a row of readings" {
  expect parse_readings("minute,celsius,note\n\n0,20,\n,,\n")
    == [Reading { minute: 0, celsius: 20 }]
  expect parse_readings("minute,celsius,note\n0,20,\n,,shut\n") fails :unreadable(_)
}
