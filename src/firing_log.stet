// The log of firings that ends the file, as FORMAT.md describes it.
import cursor { Cursor }
import time { Date }
import ./fields {
  Malformed, checksum_bytes, name_bytes, steps_bytes, put_checksum, put_name, put_steps,
  read_checksum, read_name, read_steps,
}
import ./memory { Name }
import ./steps { Step }

part proofs/firing_log

pub const firing_marker = "FIRE"

pub data Reading { minute: u32, celsius: i16 }

pub type Readings = List<Reading>
  where it.size > 0
    and it[0].minute == 0
    and every i in 1..it.size { it[i - 1].minute < it[i].minute }

// `steps` is the program as it was on the day.
pub data Firing { date: Date, name: Name, steps: List<Step>, readings: Readings }
  where steps.size <= 255 and readings.size <= u32.max_value()

// The bytes of a log from `start` up to `end`, which belong to no whole record.
pub data Gap { start: Size, end: Size } where start < end

pub data FiringLog { firings: List<Firing>, gaps: List<Gap> }

pub fn FiringLog.damaged_bytes(self) -> Int { @gaps.sum(gap => gap.end - gap.start) }

pub spec fn record_bytes(firing: Firing) -> List<u8> {
  body = firing_marker.bytes
    + date_bytes(firing.date)
    + name_bytes(firing.name)
    + steps_bytes(firing.steps)
    + readings_bytes(firing.readings)
  body + checksum_bytes(body)
}

pub fn encode_firing(firing: Firing) -> List<u8> {
  claim result == record_bytes(firing)

  var out = copy firing_marker.bytes
  put_date(edit out, firing.date)
  put_name(edit out, firing.name)
  put_steps(edit out, firing.steps)
  put_readings(edit out, firing.readings)
  put_checksum(edit out)
  out
}

// The bytes of a log that has no damage.
pub spec fn log_bytes(firings: [Firing]) -> List<u8> { firings.flat_map(record_bytes) }

spec fn has_record(log: [u8], firing: Firing) -> Bool {
  any at in 0..log.size { appears_at(log, record_bytes(firing), at) }
}

// Where each of a log's records ends.
spec data Layout { ends: List<Int> }

// Where the first `count` records end.
spec fn end_of(layout: Layout, count: Int) -> Int { layout.ends.get(count - 1) else 0 }

// The firing's record runs up to `end`, and starts at `after` or shares some of its marker with the
// bytes before that.
spec fn follows(log: [u8], after: Int, firing: Firing, end: Int) -> Bool {
  start = end - record_bytes(firing).size
  after - firing_marker.size <= start <= after and appears_at(log, record_bytes(firing), start)
}

spec fn is_laid_out(log: [u8], firings: [Firing], layout: Layout) -> Bool {
  layout.ends.size == firings.size
    and end_of(layout, firings.size) == log.size
    and every at in 0..firings.size {
      follows(log, end_of(layout, at), firings[at], layout.ends[at])
    }
}

// The log has these firings' records, in order, and no byte that's outside them.
pub spec fn holds_only(log: [u8], firings: [Firing]) -> Bool {
  any layout: Layout { is_laid_out(log, firings, layout) }
}

// The gaps are in order, and end by `end`.
pub spec fn lie_before(gaps: [Gap], end: Int) -> Bool {
  (every gap in gaps { gap.end <= end })
    and every at in 1..gaps.size { gaps[at - 1].end <= gaps[at].start }
}

pub spec fn outside(log: [u8], gaps: [Gap]) -> List<u8> {
  last = gaps.last() else return log
  if last.end > log.size { return [] }
  outside(log[..last.start], gaps[..gaps.size - 1]) + log[last.end..]
}

// Reads every whole record, and finds the bytes that belong to none.
pub fn decode_log(log: [u8]) -> FiringLog {
  claim terminates

  // A log with no damage gives all of its firings, in order, even if some share a marker's bytes.
  claim every written: List<Firing>, layout: Layout {
    if is_laid_out(log, written, layout) { result.firings == written and result.gaps.is_empty() }
  }

  claim every written: List<Firing> {
    if log == log_bytes(written) { result.firings == written and result.damaged_bytes() == 0 }
  } by {
    undamaged_log_holds_only(written)
  }

  // However damaged a log is, no firing is made up or altered.
  claim every firing in result.firings { has_record(log, firing) }

  // Nor is one left out unnoticed: the firings and the damage account for the whole log.
  claim log_bytes(result.firings).size + result.damaged_bytes() >= log.size

  // What's outside the gaps is just the firings' records.
  claim lie_before(result.gaps, log.size)
  claim holds_only(outside(log, result.gaps), result.firings)
  claim outside(log, result.gaps).size + result.damaged_bytes() == log.size

  var firings = List<Firing>(), gaps = List<Gap>(), read_to = 0, search_from = 0
  while log[search_from..].find_bytes(firing_marker) is some(offset) {
    decreases log.size - search_from
    invariant 0 <= read_to <= log.size and read_to - firing_marker.size <= search_from
    invariant lie_before(gaps, read_to)

    // Outside the gaps, what's been read is just the firings so far.
    invariant holds_only(outside(log[..read_to], gaps), firings)
    invariant read_to == 0
      or (read_to >= firing_marker.size and lie_before(gaps, read_to - firing_marker.size))
    invariant outside(log[..read_to], gaps).size + gaps.sum(gap => gap.end - gap.start) == read_to
    invariant log_bytes(firings).size + gaps.sum(gap => gap.end - gap.start) >= read_to
    invariant every written: List<Firing>, layout: Layout {
      if is_laid_out(log, written, layout) {
        firings.is_prefix_of(written)
          and read_to == end_of(layout, firings.size)
          and gaps.is_empty()
          and search_from <= next_start(log, written, layout, firings.size)
      }
    }

    start = search_from + offset

    // In an undamaged log, this marker begins the next record, or else it's the last one's
    // checksum.
    prove every written: List<Firing>, layout: Layout {
      if is_laid_out(log, written, layout) {
        if start == next_start(log, written, layout, firings.size) {
          firings.size < written.size
            and start <= read_to
            and log[start..].starts_with(record_bytes(written[firings.size]))
        } else {
          start == next_start(log, written, layout, firings.size) - firing_marker.size
            and begins_no_record(log[start..])
        }
      }
    } by {
      next_record_follows(log, written, layout, firings.size)
      if start != next_start(log, written, layout, firings.size) {
        marker_in_checksum_begins_no_record(
          log,
          start,
          next_start(log, written, layout, firings.size),
        )
      }
    }

    search_from = start + firing_marker.size
    (firing, size) = read_record(log[start..]) catch _ { continue }
    proof record_shape(firing)
    proof record_is_kept(log, gaps, firings, read_to, start, firing)
    firings.push(firing)
    if start > read_to { gaps.push(Gap { start: read_to, end: start }) }
    read_to = start + size

    // A record that lost the end of its checksum is made whole again if the next record's marker
    // happens to supply it, so that marker may begin inside this record.
    search_from = read_to - firing_marker.size
  }

  prove every written: List<Firing>, layout: Layout {
    if is_laid_out(log, written, layout) { firings.size == written.size }
  } by {
    next_record_follows(log, written, layout, firings.size)
  }

  if log.size > read_to { gaps.push(Gap { start: read_to, end: log.size }) }
  FiringLog { firings, gaps }
}

// The records are copied and not written anew, since two of them may share a marker's bytes.
pub fn without_gaps(log: [u8], gaps: [Gap]) -> List<u8> {
  proved require lie_before(gaps, log.size)
  claim result == outside(log, gaps)

  var kept = List<u8>(), from = 0
  for gap in gaps {
    kept.extend(log[from..gap.start])
    from = gap.end
  }

  kept.extend(log[from..])
  kept
}

// Returns the firing that `bytes` begin with, and the size of its record.
fn read_record(bytes: [u8]) -> (Firing, Size) {
  claim if succeeds and bytes.starts_with(firing_marker) {
    bytes.starts_with(record_bytes(result.0))
  }

  claim if succeeds { result.1 == record_bytes(result.0).size }
  claim every firing: Firing {
    if bytes.starts_with(record_bytes(firing)) { succeeds and result.0 == firing }
  }

  var input = cursor.new(bytes)
  _ = input.bytes(firing_marker.size)
  date = read_date(edit input)
  name = read_name(edit input)
  steps = read_steps(edit input)
  readings = read_readings(edit input)
  read_checksum(edit input, bytes)
  (Firing { date, name, steps, readings }, bytes.size - input.remaining())
}

spec fn date_bytes(date: Date) -> List<u8> {
  big_endian_bytes(date.year, 2) + [u8(date.month), u8(date.day)]
}

fn put_date(edit out: List<u8>, date: Date) {
  claim out == old out + date_bytes(date)

  out.put_be16(u16(date.year))
  out.push(u8(date.month))
  out.push(u8(date.day))
}

fn read_date(edit input: Cursor) -> Date {
  claim if succeeds { old input.rest == date_bytes(result) + input.rest }
  claim every date: Date {
    if (old input.rest).starts_with(date_bytes(date)) { succeeds and result == date }
  }

  Date.of(input.be16(), input.u8(), input.u8()) else fail Malformed {}
}

// The temperature is in two's complement.
spec fn reading_bytes(reading: Reading) -> List<u8> {
  big_endian_bytes(reading.minute, 4) + big_endian_bytes(Int(reading.celsius).floor_mod(65_536), 2)
}

spec fn readings_bytes(readings: [Reading]) -> List<u8> {
  big_endian_bytes(readings.size, 4) + readings.flat_map(reading_bytes)
}

fn put_readings(edit out: List<u8>, readings: [Reading]) {
  claim out == old out + readings_bytes(readings)

  out.put_be32(u32(readings.size))
  for at, reading in readings {
    invariant out
      == old out + big_endian_bytes(readings.size, 4) + readings[..at].flat_map(reading_bytes)

    out.put_be32(reading.minute)
    out.put_be16(u16.wrap(reading.celsius))
  }
}

fn read_readings(edit input: Cursor) -> Readings {
  claim if succeeds {
    result.size <= u32.max_value() and old input.rest == readings_bytes(result) + input.rest
  }

  claim every readings: Readings {
    if readings.size <= u32.max_value() and (old input.rest).starts_with(readings_bytes(readings)) {
      succeeds and result == readings
    }
  }

  count = input.be32()
  var found = List<Reading>()
  for at in 0..count {
    invariant found.size == at
      and old input.rest == big_endian_bytes(count, 4) + found.flat_map(reading_bytes) + input.rest
    invariant every readings: Readings {
      if readings.size <= u32.max_value()
          and (old input.rest).starts_with(readings_bytes(readings)) {
        count == readings.size and found == readings[..at]
      }
    }

    // A damaged count may cover the rest of the log, so don't read on once the order is broken.
    reading = read_reading(edit input)
    is_in_order = if found.last() is some(last) {
      last.minute < reading.minute
    } else {
      reading.minute == 0
    }

    if not is_in_order { fail Malformed {} }
    found.push(reading)
  }

  Readings.of(found) else fail Malformed {}
}

fn read_reading(edit input: Cursor) -> Reading {
  claim if succeeds { old input.rest == reading_bytes(result) + input.rest }
  claim every reading: Reading {
    if (old input.rest).starts_with(reading_bytes(reading)) { succeeds and result == reading }
  }

  Reading { minute: input.be32(), celsius: i16.wrap(input.be16()) }
}
