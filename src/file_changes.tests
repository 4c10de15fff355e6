import ./firing_log { FiringLog, Reading }
import ./samples { file_of, firing_of, readings_of, sample_memory, sample_shelf, shelf_of }

test "an edit repacks forward jumps, repeated endings and unused slots, and keeps the log" {
  slots = "04 520258006402 480063000001 48001e0000ff 48001e0000ff"
  untidy = file_of("01 20 0514  {slots}  03 016100 02c59f03 016203")
  expect edited(concat([untidy, "any log"]), "b", :remove) == concat([sample_memory(), "any log"])
}

test "an edit on the shelf leaves even an untidy memory's bytes alone" {
  untidy = file_of("01 20 0514  02 480063000001 48001e0000ff  01 016101")
  expect edited(untidy, "c", :draft([:hold(5)])) == untidy + shelf_of("01  0163 01 4800050000")
  expect edited(untidy + shelf_of("01  0163 00"), "c", :remove) == untidy
}

test "a name's own spelling on the shelf comes before another that's loaded" {
  memory = file_of("01 20 0514  00  01 0373cca7ff")
  expect edited(memory + shelf_of("01  02c59f 00"), "ş", :remove) == memory
}

test "a program is found even if the file spells ş as two characters" {
  expect edited(file_of("01 20 0514  00  01 0373cca7ff"), "ş", :remove)
    == file_of("01 20 0514  00  00")
}

test "a firing is recorded after a power cut at any byte of the one before" (
  earlier: Firing,
  torn: Firing,
  date: Date,
  readings: Readings,
) {
  added = Firing { date, name: "ş", steps: [:hold(30)], readings }
  record = encode_firing(torn)
  for size in 0..record.size {
    contents = concat([sample_memory(), encode_firing(earlier), record[..size]])
    recorded = with_firing(contents, date, "ş", readings)

    // The new record's marker may happen to be all that the torn one lacked.
    expected: List<Firing> = if "FIRE".bytes.starts_with(record[size..]) {
      [earlier, torn, added]
    } else {
      [earlier, added]
    }

    expect decode_log(decode(recorded.contents).log).firings == expected
    expect recorded.number == expected.size
  }
}

fn short_firing(celsius: i16) -> Firing {
  firing_of([:hold(30)], readings_of([(0, celsius)]), "Çini", "2027-01-06")
}

test "cleaning removes damage anywhere, and leaves an untidy memory and the shelf alone" (
  firings: [Firing; 3],
  sizes: [u8; 4],
  filler: u8,
) {
  programs = file_of("01 20 0514  02 480063000001 48001e0000ff  01 016101") + sample_shelf()
  var damaged = concat([programs, "FIRE"]), whole = copy programs
  for at, size in sizes {
    damaged.grow_by(size, filler)
    if firings.get(at) is some(firing) {
      damaged.append(encode_firing(firing))
      whole.append(encode_firing(firing))
    }
  }

  expect cleaned(damaged) == whole and cleaned(whole) == whole

  // Unless the first damage begins as a firing does, it may be a shelf.
  damaged.remove_range(programs.size, programs.size + "FIRE".size)
  if sizes[0] == 0 or (sizes[0], filler) == (1, 'F') {
    expect cleaned(damaged) == whole
  } else {
    expect cleaned(damaged) fails PossibleShelf {}
  }
}

test "cleaning keeps the readable firings, wherever records were cut" (
  pieces: List<(Firing, u8?)>,
) {
  log = pieces.flat_map(((firing, cut)) => {
    var record = encode_firing(firing)
    if cut is some(size) { record.truncate(size) }
    record
  })

  // A record that's cut inside its marker spoils the start of the damage, if more damage follows.
  found = decode_log(log)
  first_size = found.gaps.first_where(gap => gap.start == 0)?.end else 0
  if log.starts_with("FIRE") or "FIR".starts_with(log[..first_size]) {
    expect decode_log(decode(cleaned(sample_memory() + log)).log) == FiringLog { ..found, gaps: [] }
  } else {
    expect cleaned(sample_memory() + log) fails PossibleShelf {}
  }
}

test "a first firing is cleaned away, wherever it was cut or changed, unless its marker changed" {
  record = encode_firing(short_firing(20))
  for at in 0..record.size {
    expect cleaned(concat([sample_memory(), record[..at]])) == sample_memory()
    for flipped in 1..=255 {
      var damaged = copy record
      damaged[at] ^= u8(flipped)
      if at < "FIRE".size {
        expect cleaned(sample_memory() + damaged) fails PossibleShelf {}
      } else {
        expect cleaned(sample_memory() + damaged) == sample_memory()
      }
    }
  }
}

test "cleaning keeps the byte of a marker that completes the record before it" {
  var celsius: i16 = 0
  while not encode_firing(short_firing(celsius)).ends_with("F") { celsius += 1 }
  (first, second) =
    (sample_memory() + encode_firing(short_firing(celsius)), encode_firing(short_firing(-1)))
  joined = concat([first, second[1..]])
  expect cleaned(joined) == joined
  expect cleaned(concat([joined, "FIRE!"])) == joined
  expect cleaned(joined[..joined.size - 1]) == first
}

test "cleaning is refused if a shelf has a changed byte, is cut short or has lost both markers" {
  (shelf, firing) = (sample_shelf(), encode_firing(short_firing(20)))
  var remains: List<List<u8>> = [concat(["??????", shelf[6..shelf.size - 10]])]
  for at in 0..shelf.size {
    var changed = copy shelf
    changed[at] ^= 1
    remains.push(changed)
    if at >= 1 { remains.push(copy shelf[..at]) }
  }

  programs = if each(false, true) {
    sample_memory() + shelf_of("01  0164 00")
  } else {
    sample_memory()
  }

  for damage in remains {
    expect cleaned(programs + damage) fails PossibleShelf {}
    expect cleaned(concat([programs, damage, firing, "FIRE!"])) fails PossibleShelf {}
  }
}

test "whatever is left of a shelf is warned of, and is never cleaned away" (
  blanked: [u8; 2],
  filler: u8,
  changes: List<(u8, u8)>,
  kept: u8,
  firings: List<Firing>,
) {
  var remains = sample_shelf()
  size = remains.size
  for at in 0..size {
    if at < blanked[0] % size or at >= size - blanked[1] % size { remains[at] = filler }
  }

  for (at, byte) in changes { remains[at % size] = byte }
  remains.truncate(size - kept % size)

  // Nothing can tell these from a firing's torn record.
  if remains.starts_with("FIRE") or "FIRE".bytes.starts_with(remains) { return }
  if remains == sample_shelf() { return }

  log = remains + firings.flat_map(firing => encode_firing(firing))
  expect log_may_hide_shelf(log)
  expect cleaned(sample_memory() + log) fails PossibleShelf {}
}

test "a whole firing that spells the shelf's marker doesn't stop the cleaning" {
  readings: List<Reading> = [
    Reading { minute: 0, celsius: -173 },
    Reading { minute: 0x484C_46FF, celsius: 0 },
  ]
  whole = sample_memory() + encode_firing(Firing { ..short_firing(0), readings })
  expect cleaned(concat([whole, "FIRE!"])) == whole
}
