import ./samples { firing_of, readings_of, record_of }

fn sample(celsius: i16) -> Firing {
  firing_of([:ramp(600, 100)], readings_of([(0, -2), (10, celsius)]))
}

fn gap_at(start: Size, size: Size) -> List<Gap> {
  if size == 0 { [] } else { [Gap { start, end: start + size }] }
}

test "the bytes are as FORMAT.md says" {
  expect encode_firing(sample(16))
    == record_of("07eb0105 0161 01 5202580064 00000002 00000000fffe 0000000a0010")
}

test "any firings read back" (firings: List<Firing>) {
  log = firings.flat_map(firing => encode_firing(firing))
  expect decode_log(log) == FiringLog { firings, gaps: [] }
}

test "a program may be named like the marker" {
  firing = Firing { ..sample(0), name: "FIREFIRE" }
  expect decode_log(encode_firing(firing)) == FiringLog { firings: [firing], gaps: [] }
}

test "a changed byte costs only its own firing" (flipped: u8) {
  if flipped == 0 { return }
  first = encode_firing(sample(1))
  for at in 0..encode_firing(sample(2)).size {
    var damaged = encode_firing(sample(2))
    damaged[at] ^= flipped
    expect decode_log(first + damaged + encode_firing(sample(3)))
      == FiringLog { firings: [sample(1), sample(3)], gaps: gap_at(first.size, damaged.size) }
  }
}

test "a record that was cut short costs only its own firing" {
  (whole, cut) = (encode_firing(sample(1)), encode_firing(sample(2)))
  for size in 0..cut.size {
    expect decode_log(concat([whole, cut[..size]]))
      == FiringLog { firings: [sample(1)], gaps: gap_at(whole.size, size) }
    expect decode_log(concat([cut[..size], whole]))
      == FiringLog { firings: [sample(1)], gaps: gap_at(0, size) }
  }
}

test "damage is counted wherever it is" (gaps: [u8; 4]) {
  firings: List<Firing> = [sample(1), sample(2), sample(3)]
  var log = List<u8>()
  for at, gap in gaps {
    log.grow_by(gap, 0)
    if firings.get(at) is some(firing) { log.append(encode_firing(firing)) }
  }

  expect decode_log(log).firings == firings
  expect decode_log(log).damaged_bytes() == gaps.sum(gap => Int(gap))
}

test "a firing is found even if its marker completes the checksum of a record that was cut short" {
  var celsius: i16 = 0
  while not encode_firing(sample(celsius)).ends_with("F") { celsius += 1 }
  cut = encode_firing(sample(celsius))
  expect decode_log(concat([cut[..cut.size - 1], encode_firing(sample(-1))]))
    == FiringLog { firings: [sample(celsius), sample(-1)], gaps: [] }
}

test "a checksum that spells the marker doesn't begin a record" {
  readings: List<Reading> = [sample(0).readings[0], Reading { minute: 2_855_645_870, celsius: 0 }]
  firing = Firing { ..sample(0), readings }
  expect encode_firing(firing).ends_with("FIRE")
  expect decode_log(encode_firing(firing) + encode_firing(firing))
    == FiringLog { firings: [firing, firing], gaps: [] }
}

test "a record that breaks the format's rules is damage, even with a good checksum" {
  record = record_of(
    each(
      "07eb021e 0161 00 00000001 000000000014",               // February 30
      "07eb0105 0161 00 00000000",                            // no readings
      "07eb0105 0161 00 00000001 000000010014",               // none at minute 0
      "07eb0105 0161 00 00000002 000000000014 000000000015",  // two in one minute
      "07eb0105 0161 00 ffffffff 000000000014",               // fewer than it says
    )
  )
  expect decode_log(record) == FiringLog { firings: [], gaps: gap_at(0, record.size) }
}

// A test is limited in its number of steps, so this fails if each header is read to the log's end.
test "a log of headers that promise more readings than it holds is read quickly" {
  header = record_of("07eb0105 0161 00 ffffffff")[..15]
  damage = List.filled(100_000, copy header).join([])
  expect decode_log(damage + encode_firing(sample(1)))
    == FiringLog { firings: [sample(1)], gaps: gap_at(0, damage.size) }
}

// Time that grew with the square of the damage would go past a test's limit on steps.
fn expect_skipped_in_bulk(piece: List<u8>) {
  damage = List.filled(2_000_000 / piece.size, piece).join([])
  expect decode_log(damage + encode_firing(sample(1)))
    == FiringLog { firings: [sample(1)], gaps: gap_at(0, damage.size) }
}

test "megabytes of records are skipped quickly, whichever of their bytes is wrong" {
  var record = encode_firing(sample(2))
  record[each(0..record.size)] ^= 0x80
  expect_skipped_in_bulk(record)
}

test "megabytes of long firings are skipped quickly, wherever their start was cut off" {
  readings = List.filled_by(300_000, minute => Reading { minute: u32(minute), celsius: 20 })
  record = encode_firing(Firing { ..sample(0), readings })
  expect_skipped_in_bulk(copy record[..each(1..=40)])
}
