// Reads temperatures that were taken outside the controller, so that they can be added to its log.
import csv
import ./firing_log { Reading, Readings }

data Row { minute: u32, celsius: i16 }
Row is csv.Csv

pub type BadReadings =
  | unreadable(Text)
  | open_quote(line: Int)
  | no_start
  | out_of_order(minute: u32, previous: u32)

pub BadReadings is Shown {
  fn text(self) -> Text {
    match self {
      :unreadable(reason) => "the readings can't be read: {reason}"
      :open_quote(line) => "the readings can't be read: a quote isn't closed, on line {line}"
        + " (a quoted cell can't run over a line break)"
      :no_start => "the readings must begin at minute 0"
      :out_of_order(minute, previous) =>
        "each reading must be later than the last, but minute {minute} follows minute {previous}"
    }
  }
}

pub fn parse_readings(text: Str) -> Readings {
  // CSV lets a quoted cell run on, so two ditto marks would make one note of the rows between them.
  if text.lines().find_where(leaves_quote_open) is some(at) { fail BadReadings.open_quote(at + 1) }

  rows = csv.decode<Row>(text, ',') catch e { fail BadReadings.unreadable("{e}") }
  if rows.is_empty() or rows[0].minute != 0 { fail BadReadings.no_start }
  for i in 1..rows.size {
    (minute, previous) = (rows[i].minute, rows[i - 1].minute)
    if minute <= previous { fail BadReadings.out_of_order(minute, previous) }
  }

  rows.map(row => Reading { minute: row.minute, celsius: row.celsius })
}

// A lone CR breaks a line too. Other mistakes are left for `csv.decode` to report.
fn leaves_quote_open(line: Str) -> Bool {
  (start, _) = line.cut('\r')
  if start.bytes.count(byte => byte == '"') % 2 == 0 { return false }
  _ = csv.rows(start, ',') catch e { return e.kind is :unclosed_quote }
  false
}

test "columns are found by name" {
  expect parse_readings("celsius,note,minute\r\n-3,frost,0\r\n40,,10\r\n")
    == [Reading { minute: 0, celsius: -3 }, Reading { minute: 10, celsius: 40 }]
}

test "any readings come through unchanged" (readings: Readings) {
  lines = readings.map(reading => "{reading.minute},{reading.celsius}\n")
  expect parse_readings("minute,celsius\n" + lines.join("")) == readings
}

test "readings start at minute 0 and go forward" {
  expect parse_readings("minute,celsius\n") fails :no_start
  expect parse_readings("minute,celsius\n1,20\n") fails :no_start
  expect parse_readings("minute,celsius\n0,20\n0,21\n") fails :out_of_order(0, 0)
  expect parse_readings("minute,celsius\n0,20\n9,30\n5,25\n") fails :out_of_order(5, 9)
}

test "a number that the log can't hold is refused" {
  row = each("-1,20", "4294967296,20", "1,32768", "1,20.5", "1,hot", "1")
  expect parse_readings("minute,celsius\n0,20\n{row}\n") fails :unreadable(_)
}
