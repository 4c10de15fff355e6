// Works out the file's new contents for each command that changes it: an edit, `record` or `clean`.
import time { Date }
import ./catalog { Catalog }
import ./edits { BadEdit, Edit, apply, is_outcome }
import ./firing_log {
  Firing, Readings, decode_log, encode_firing, first_record_begins_log, holds_only, log_bytes,
  log_begins_with_marker, log_with_one_more, record_bytes, without_gaps,
}
import ./memory { Name }
import ./memory_file { MemoryFile, decode, encode, file_bytes }
import ./shelf_record { begins_no_shelf, firing_begins_no_shelf, log_may_hide_shelf }

// Returns the file's new contents after an edit.
pub fn edited(contents: [u8], typed: Name, request: Edit) -> List<u8> {
  claim if succeeds {
    (before, after) = (decode(contents), decode(result))
    after.log == before.log
      and after.catalog == apply(before.catalog, before.catalog.spelling_of(typed), request)
  }

  // In the saved bytes too, nobody else's program changes or moves.
  claim if succeeds {
    (before, after) = (decode(contents).catalog, decode(result).catalog)
    after.memory.limits == before.memory.limits and every other: Name {
      other == before.spelling_of(typed) or after.get(other) == before.get(other)
    }
  }

  // Only `add` and `draft` bring in a name, and it's the one that was typed.
  claim if succeeds {
    every name: Name {
      if decode(result).catalog.has(name) and not decode(contents).catalog.has(name) {
        name == typed and request is :add(_) | :draft(_)
      }
    }
  }

  // It's only refused if the file can't be read, or no layout could hold the outcome.
  claim if decode(contents) returns before {
    every wanted: Catalog {
      if is_outcome(before.catalog, before.catalog.spelling_of(typed), request, wanted) { succeeds }
    }
  }

  file = decode(contents)
  name = file.catalog.spelling_of(typed)
  catalog = apply(file.catalog, name, request)
  prove every other: Name {
    other == name or catalog.has(other) == file.catalog.has(other)
  }

  encode(MemoryFile { catalog, log: file.log })
}

// The file's new contents, and the number that the new firing has in them.
pub data Recorded { contents: List<u8>, number: Size }

pub data LogBlocked {}

pub LogBlocked is Shown {
  fn text(self) -> Text {
    "a damaged record in the log would run into this firing, and hide it"
  }
}

// Logs a firing of the program as it is now.
pub fn with_firing(contents: [u8], date: Date, typed: Name, readings: Readings) -> Recorded {
  claim if succeeds { result.contents.starts_with(contents) }
  claim if succeeds {
    (before, after) = (decode(contents), decode(result.contents))
    after.catalog == before.catalog and after.log.starts_with(before.log)
  }

  // The earlier firings read back as before, and the new one comes last, with the program's steps.
  claim if succeeds {
    catalog = decode(contents).catalog
    name = catalog.spelling_of(typed)
    earlier = decode_log(decode(contents).log).firings
    all = decode_log(decode(result.contents).log).firings
    earlier.is_prefix_of(all)
      and earlier.size < all.size
      and result.number == all.size
      and all.last() is some(added)
      and (added.date, added.name, added.readings) == (date, name, readings)
      and added.steps == catalog.get(name)?.steps
  }

  // If the log has no damage, a firing of any program is accepted, and gets the next number.
  claim if decode(contents) returns file {
    every written: List<Firing> {
      if file.log == log_bytes(written) and file.catalog.has(file.catalog.spelling_of(typed)) {
        succeeds and result.number == written.size + 1
      }
    }
  }

  file = decode(contents)
  name = file.catalog.spelling_of(typed)
  program = file.catalog.get(name) else fail BadEdit.no_program(name)
  firing = Firing { date, name, steps: program.steps, readings }
  record = encode_firing(firing)
  updated = contents + record
  prove updated == file_bytes(file.catalog, file.log + record_bytes(firing))

  // A record or a shelf that was cut short can take the new record's bytes for its own, if its
  // checksum happens to match them.
  prove every written: List<Firing> {
    if file.log == log_bytes(written) { begins_no_shelf(file.log + record) }
  } by {
    log_begins_with_marker(written, firing)
    firing_begins_no_shelf(file.log + record)
  }

  log = decode(updated).log
  if log.size != file.log.size + record.size { fail LogBlocked {} }
  prove log == file.log + record

  earlier = decode_log(file.log).firings
  all = decode_log(log).firings
  prove if file.log == log_bytes(earlier) { all == earlier + [firing] } by {
    log_with_one_more(earlier, firing)
  }

  if not (earlier.size < all.size and all[..earlier.size] == earlier and all.last() == firing) {
    fail LogBlocked {}
  }

  Recorded { contents: updated, number: all.size }
}

// Some of the log's damage may be a shelf. It could also be a firing whose start was damaged.
pub data PossibleShelf {}

pub PossibleShelf is Shown {
  fn text(self) -> Text {
    "some of the damaged bytes may be a shelf, and the only copy of its programs"
  }
}

// Returns the file's contents without the damaged bytes of its log.
pub fn cleaned(contents: [u8]) -> List<u8> {
  // The same firings can be read, in the same order, and there's nothing left to warn about.
  claim if succeeds {
    (before, after) = (decode_log(decode(contents).log), decode_log(decode(result).log))
    after.firings == before.firings and after.damaged_bytes() == 0
  }

  // The programs and the limits keep their very bytes, and only the firings' records follow them.
  claim if succeeds {
    (before, after) = (decode(contents), decode(result))
    after.catalog == before.catalog
      and result == file_bytes(before.catalog, after.log)
      and holds_only(after.log, decode_log(before.log).firings)
  }

  // The file gets shorter by just what the reports skipped, and is the same if that's nothing.
  claim if decode(contents) returns file {
    skipped = decode_log(file.log).damaged_bytes()
    (if succeeds { result.size == contents.size - skipped })
      and (if skipped == 0 { succeeds and result == contents })
  }

  // A file that can be read is refused exactly when its damage may be a shelf.
  claim if decode(contents) returns file { fails == log_may_hide_shelf(file.log) }

  file = decode(contents)
  if log_may_hide_shelf(file.log) { fail PossibleShelf {} }

  found = decode_log(file.log)
  log = without_gaps(file.log, found.gaps)
  proof first_record_begins_log(log, found.firings)
  proof firing_begins_no_shelf(log)
  encode(MemoryFile { catalog: file.catalog, log })
}
