// The shelf, which comes between the program memory and the log, as FORMAT.md describes it.
import cursor { Cursor }
import ./fields {
  Malformed, checksum_bytes, name_bytes, steps_bytes, put_checksum, put_name, put_steps,
  read_checksum, read_name, read_steps,
}
import ./firing_log { Gap, decode_log, firing_marker }
import ./memory { Name, Programs }
import ./steps { Step }

// This is at both ends, so that a shelf is still recognized if one is damaged. No name can spell
// it, and the start of a firing can't stand in for its last bytes.
const shelf_marker: List<u8> = [0xFF, 'S', 'H', 'L', 'F', 0xFF]

// An empty shelf takes no bytes.
pub spec fn shelf_bytes(shelf: Programs) -> List<u8> {
  if shelf.size == 0 { return [] }
  body = shelf_marker + entries_bytes(shelf)
  body + checksum_bytes(body) + shelf_marker
}

pub spec fn shelf_fits(shelf: Programs) -> Bool {
  shelf.size <= 255 and every _, steps in shelf { steps.size <= 255 }
}

spec fn begins_with(bytes: [u8], shelf: Programs) -> Bool {
  shelf.size > 0 and shelf_fits(shelf) and bytes.starts_with(shelf_bytes(shelf))
}

pub spec fn begins_no_shelf(bytes: [u8]) -> Bool {
  every shelf: Programs { not begins_with(bytes, shelf) }
}

pub proof fn firing_begins_no_shelf(bytes: [u8]) {
  require bytes.is_empty() or bytes.starts_with(firing_marker)
  claim begins_no_shelf(bytes)
}

pub fn encode_shelf(shelf: Programs) -> List<u8> {
  claim result == shelf_bytes(shelf)

  if shelf.is_empty() { return [] }
  var out = copy shelf_marker
  put_entries(edit out, shelf)
  put_checksum(edit out)
  out.extend(shelf_marker)
  out
}

// Splits what follows the program memory into the shelf and the log. A damaged shelf is left at the
// start of the log, whose bytes every save keeps.
pub fn split_shelf(bytes: [u8]) -> (Programs, [u8]) {
  claim if succeeds {
    bytes == shelf_bytes(result.0) + result.1 and begins_no_shelf(result.1)
  }

  claim every shelf: Programs, log: List<u8> {
    if shelf_fits(shelf) and begins_no_shelf(log) and bytes == shelf_bytes(shelf) + log {
      succeeds and result.0.entry_list() == shelf.entry_list() and result.1 == log
    }
  }

  (shelf, size) = read_shelf(bytes) catch _ { return (Programs(), bytes) }
  log = bytes[size..]

  // A second shelf would come to light as soon as the first was emptied.
  _ = read_shelf(log) catch _ { return (shelf, log) }
  fail Malformed {}
}

// Whether any of a log's damage may be what's left of a shelf.
pub fn log_may_hide_shelf(log: [u8]) -> Bool {
  claim result == any gap in decode_log(log).gaps { gap_may_be_shelf(log, gap) }

  // Most logs needn't be decoded.
  if log.starts_with(firing_marker) and not log.contains(shelf_marker) { return false }
  decode_log(log).gaps.any(gap => gap_may_be_shelf(log, gap))
}

// A damaged shelf stays at the start of the log, and may have lost both of its markers.
fn gap_may_be_shelf(log: [u8], gap: Gap) -> Bool {
  // Damage is only ruled out if it lacks the shelf's marker, and follows a whole firing or begins
  // as one. The claim spells a firing's marker as README.md does, so that it checks the code's.
  spec bytes = log[gap.start..gap.end]
  spec begins_as_firing = bytes.starts_with("FIRE") or "FIR".bytes.starts_with(bytes)
  claim if gap.start > 0 or begins_as_firing {
    result == bytes.contains(shelf_marker)
  } else {
    result
  }

  damage = log[gap.start..gap.end]
  damage.contains(shelf_marker)
    or (gap.start == 0 and not firing_marker.starts_with(damage.first_items(firing_marker.size)))
}

// Returns the shelf that `bytes` begin with, and the size of its record.
fn read_shelf(bytes: [u8]) -> (Programs, Size) {
  claim if succeeds {
    begins_with(bytes, result.0) and result.1 == shelf_bytes(result.0).size
  }

  claim every shelf: Programs {
    if begins_with(bytes, shelf) { succeeds and result.0.entry_list() == shelf.entry_list() }
  }

  var input = cursor.new(bytes)
  if input.bytes(shelf_marker.size) != shelf_marker { fail Malformed {} }
  shelf = read_entries(edit input)
  read_checksum(edit input, bytes)
  if shelf.is_empty() or input.bytes(shelf_marker.size) != shelf_marker { fail Malformed {} }
  (shelf, bytes.size - input.remaining())
}

type Entry = MapEntry<Name, List<Step>>

spec fn entry_bytes(entry: Entry) -> List<u8> { name_bytes(entry.key) + steps_bytes(entry.value) }

spec fn entries_bytes(shelf: Programs) -> List<u8> {
  big_endian_bytes(shelf.size, 1) + shelf.entry_list().flat_map(entry_bytes)
}

fn put_entries(edit out: List<u8>, shelf: Programs) {
  claim out == old out + entries_bytes(shelf)

  out.push(u8(shelf.size))
  for name, steps in shelf {
    put_name(edit out, name)
    put_steps(edit out, steps)
  }
}

fn read_entries(edit input: Cursor) -> Programs {
  claim if succeeds {
    shelf_fits(result) and old input.rest == entries_bytes(result) + input.rest
  }

  claim every shelf: Programs {
    if shelf_fits(shelf) and (old input.rest).starts_with(entries_bytes(shelf)) {
      succeeds and result.entry_list() == shelf.entry_list()
    }
  }

  count = input.u8()
  var found = Programs()
  for at in 0..count {
    invariant found.size == at
      and old input.rest == [count] + found.entry_list().flat_map(entry_bytes) + input.rest
    invariant every shelf: Programs {
      if shelf_fits(shelf) and (old input.rest).starts_with(entries_bytes(shelf)) {
        count == shelf.size and found.entry_list() == shelf.entry_list()[..at]
      }
    }

    entry = read_entry(edit input)
    if found.has(entry.key) { fail Malformed {} }
    found[entry.key] = entry.value
  }

  found
}

fn read_entry(edit input: Cursor) -> Entry {
  claim if succeeds {
    result.value.size <= 255 and old input.rest == entry_bytes(result) + input.rest
  }

  claim every entry: Entry {
    if entry.value.size <= 255 and (old input.rest).starts_with(entry_bytes(entry)) {
      succeeds and result == entry
    }
  }

  Entry { key: read_name(edit input), value: read_steps(edit input) }
}
