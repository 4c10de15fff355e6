// Lemmas about where the records of an undamaged log begin.
part of firing_log

// No year is large enough to begin with the marker's first byte.
proof fn record_shape(firing: Firing) {
  claim record_bytes(firing).size > 2 * marker.size
  claim record_bytes(firing).starts_with(marker) and record_bytes(firing)[marker.size] != marker[0]
}

proof fn next_record_follows(log: [u8], written: [Firing], count: Int) {
  require log == log_bytes(written), 0 <= count <= written.size

  spec at = log_bytes(written[..count]).size
  claim if count == written.size {
    at == log.size
  } else {
    at < log.size
      and appears_at(log, marker, at)
      and log[at..].starts_with(record_bytes(written[count]))
  }

  if count < written.size {
    record_shape(written[count])
    prove log
      == log_bytes(written[..count])
        + record_bytes(written[count])
        + log_bytes(written[count + 1..])
  }
}

spec fn begins_no_record(bytes: [u8]) -> Bool {
  every firing: Firing { not bytes.starts_with(record_bytes(firing)) }
}

// The search for the next record starts in the checksum of the last, which may spell the marker.
proof fn marker_in_checksum_begins_no_record(log: [u8], at: Int, end: Int) {
  require end - marker.size <= at < end, appears_at(log, marker, at)
  require end == log.size or appears_at(log, marker, end)
  claim at == end - marker.size and begins_no_record(log[at..])
}

pub proof fn log_with_one_more(firings: [Firing], added: Firing) {
  claim log_bytes(firings + [added]) == log_bytes(firings) + record_bytes(added)
  claim firings.size < log_bytes(firings + [added]).size

  if firings.last() is some(last) { log_with_one_more(firings[..firings.size - 1], last) }
}

pub proof fn log_begins_with_marker(firings: [Firing], added: Firing) {
  claim (log_bytes(firings) + record_bytes(added)).starts_with("FIRE")

  record_shape(added)
  next_record_follows(log_bytes(firings), firings, 0)
}
