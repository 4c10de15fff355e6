// The log of firings that follows the program memory, as FORMAT.md describes it.
import cursor { Cursor }
import time { Date }
import ./fields { Malformed, put_checksum, put_name, put_step, read_checksum, read_name, read_step }
import ./memory { Name }
import ./steps { Step }

const marker = "FIRE"

pub data Reading { minute: u32, celsius: i16 }

pub type Readings = List<Reading>
  where it.size > 0
    and it[0].minute == 0
    and every i in 1..it.size { it[i - 1].minute < it[i].minute }

// `steps` is the program as it was on the day.
pub data Firing { date: Date, name: Name, steps: List<Step>, readings: Readings }
  where steps.size <= 255

pub data FiringLog { firings: List<Firing>, damaged_bytes: Size }

pub fn encode_firing(firing: Firing) -> List<u8> {
  var out = copy marker.bytes
  out.put_be16(u16(firing.date.year))
  out.push(u8(firing.date.month))
  out.push(u8(firing.date.day))
  put_name(edit out, firing.name)
  out.push(u8(firing.steps.size))
  for step in firing.steps { put_step(edit out, step) }

  out.put_be32(u32(firing.readings.size))
  for reading in firing.readings {
    out.put_be32(reading.minute)
    out.put_be16(u16.wrap(reading.celsius))  // This is two's complement.
  }

  put_checksum(edit out)
  out
}

// Reads every whole record, and counts the bytes that belong to none.
pub fn decode_log(log: [u8]) -> FiringLog {
  var firings = List<Firing>(), damaged_bytes = 0, read_to = 0, search_from = 0
  while log[search_from..].find_bytes(marker) is some(offset) {
    start = search_from + offset
    search_from = start + marker.size
    (firing, size) = read_record(log[start..]) catch _ { continue }
    firings.push(firing)
    if start > read_to { damaged_bytes += start - read_to }
    read_to = start + size

    // A record that lost the end of its checksum is made whole again if the next record's marker
    // happens to supply it, so that marker may begin inside this record.
    search_from = read_to - marker.size
  }

  FiringLog { firings, damaged_bytes: damaged_bytes + log.size - read_to }
}

// Returns the firing that `bytes` begin with, and the size of its record.
fn read_record(bytes: [u8]) -> (Firing, Size) {
  var input = cursor.new(bytes)
  _ = input.bytes(marker.size)
  date = Date.of(input.be16(), input.u8(), input.u8()) else fail Malformed {}
  name = read_name(edit input)
  step_count = input.u8()
  var steps = List<Step>()
  for _ in 0..step_count { steps.push(read_step(edit input)) }

  readings = read_readings(edit input)
  read_checksum(edit input, bytes)
  (Firing { date, name, steps, readings }, input.position())
}

fn read_readings(edit input: Cursor) -> Readings {
  count = input.be32()
  var readings = List<Reading>()
  for _ in 0..count {
    readings.push(Reading { minute: input.be32(), celsius: i16.wrap(input.be16()) })
  }

  Readings.of(readings) else fail Malformed {}
}
