// Lemmas about where the records of an undamaged log begin, and what's left without the damage.
part of firing_log

// No year is large enough to begin with the marker's first byte.
proof fn record_shape(firing: Firing) {
  claim record_bytes(firing).size > 2 * firing_marker.size
  claim record_bytes(firing).starts_with(firing_marker)
    and record_bytes(firing)[firing_marker.size] != firing_marker[0]
}

// Where the record after the first `count` begins, or else the log's end.
spec fn next_start(log: [u8], written: [Firing], layout: Layout, count: Int) -> Int {
  next = written.get(count) else return log.size
  end_of(layout, count + 1) - record_bytes(next).size
}

proof fn next_record_follows(log: [u8], written: [Firing], layout: Layout, count: Int) {
  require is_laid_out(log, written, layout), 0 <= count <= written.size

  spec at = next_start(log, written, layout, count)
  claim end_of(layout, count) - firing_marker.size <= at <= end_of(layout, count)
  claim if count == written.size {
    at == log.size
  } else {
    at < log.size
      and appears_at(log, firing_marker, at)
      and log[at..].starts_with(record_bytes(written[count]))
  }
}

spec fn begins_no_record(bytes: [u8]) -> Bool {
  every firing: Firing { not bytes.starts_with(record_bytes(firing)) }
}

// The search for the next record starts in the checksum of the last, which may spell the marker.
proof fn marker_in_checksum_begins_no_record(log: [u8], at: Int, end: Int) {
  require end - firing_marker.size <= at < end, appears_at(log, firing_marker, at)
  require end == log.size or appears_at(log, firing_marker, end)
  claim at == end - firing_marker.size and begins_no_record(log[at..])
}

pub proof fn log_with_one_more(firings: [Firing], added: Firing) {
  claim log_bytes(firings + [added]) == log_bytes(firings) + record_bytes(added)
  claim firings.size < log_bytes(firings + [added]).size

  if firings.last() is some(last) { log_with_one_more(firings[..firings.size - 1], last) }
}

pub proof fn log_begins_with_marker(firings: [Firing], added: Firing) {
  claim (log_bytes(firings) + record_bytes(added)).starts_with(firing_marker)
}

proof fn layout_with_one_more(
  log: [u8],
  firings: [Firing],
  layout: Layout,
  more: [u8],
  added: Firing,
) {
  require is_laid_out(log, firings, layout),
    follows(log + more, log.size, added, log.size + more.size)
  claim is_laid_out(log + more, firings + [added], Layout {
    ends: layout.ends + [log.size + more.size],
  })
}

proof fn holds_one_more(log: [u8], firings: [Firing], more: [u8], added: Firing) {
  require holds_only(log, firings), follows(log + more, log.size, added, log.size + more.size)
  claim holds_only(log + more, firings + [added])

  prove every layout: Layout {
    if is_laid_out(log, firings, layout) { holds_only(log + more, firings + [added]) }
  } by {
    layout_with_one_more(log, firings, layout, more, added)
  }
}

proof fn undamaged_log_holds_only(firings: [Firing]) {
  claim holds_only(log_bytes(firings), firings)

  if firings.last() is some(last) {
    earlier = firings[..firings.size - 1]
    undamaged_log_holds_only(earlier)
    holds_one_more(log_bytes(earlier), earlier, record_bytes(last), last)
  }
}

proof fn record_is_kept(
  log: [u8],
  gaps: [Gap],
  firings: [Firing],
  read_to: Size,
  start: Size,
  added: Firing,
) {
  require read_to <= log.size,
    read_to - firing_marker.size <= start,
    lie_before(gaps, min(start, read_to))
  require holds_only(outside(log[..read_to], gaps), firings)
  require appears_at(log, record_bytes(added), start)

  spec end = start + record_bytes(added).size
  spec before = outside(log[..read_to], gaps)
  spec after = outside(
    log[..end],
    if start > read_to { gaps + [Gap { start: read_to, end: start }] } else { gaps },
  )
  claim holds_only(after, firings + [added])
  claim after.size == before.size + end - max(start, read_to)

  more = log[max(start, read_to)..end]
  holds_one_more(before, firings, more, added)
}

pub proof fn first_record_begins_log(log: [u8], firings: [Firing]) {
  require holds_only(log, firings)
  claim log.is_empty() or log.starts_with(firing_marker)

  prove every layout: Layout {
    if is_laid_out(log, firings, layout) { log.is_empty() or log.starts_with(firing_marker) }
  } by {
    next_record_follows(log, firings, layout, 0)
  }
}
