// Chooses the programs to shelve when the controller has no room for a request.
import time { Date }
import ./catalog { Catalog }
import ./edits { Edit, revised }
import ./firing_log { Firing }
import ./memory { Limits, Name, Programs, pack }

// Returns the loaded programs that are in the request's way, in their order. There are none if it
// fits already, or if shelving wouldn't help.
pub fn to_shelve(catalog: Catalog, firings: [Firing], name: Name, request: Edit) -> List<Name> {
  (limits, loaded) = (catalog.memory.limits, catalog.memory.programs)
  requested = revised(name, catalog.get(name), request) else return []

  // Packing a program of many thousand steps would take seconds.
  if requested.place != :loaded or requested.steps.size > limits.max_steps { return [] }

  var kept = Programs()
  kept[name] = requested.steps
  if not fits(limits, kept) { return [] }

  for other in latest_fired_first(catalog, firings) {
    if kept.has(other) { continue }
    var with_other = copy kept
    with_other[other] = loaded[other]
    if fits(limits, with_other) { kept = with_other }
  }

  loaded.keys().filter(other => not kept.has(other))
}

fn fits(limits: Limits, programs: Programs) -> Bool {
  _ = pack(limits, programs) catch _ { return false }
  true
}

// Returns the loaded programs. Those that were never fired come last, and ties keep their order.
fn latest_fired_first(catalog: Catalog, firings: [Firing]) -> List<Name> {
  // Finding a name's spelling is slow, so it's done once for each name, and not for each firing.
  var as_logged = Map<Name, Date>(), latest = Map<Name, Date>()
  for firing in firings { keep_latest(edit as_logged, firing.name, firing.date) }
  for name, date in as_logged { keep_latest(edit latest, catalog.spelling_of(name), date) }

  catalog.memory.programs.keys().sorted_by(name => {
    if latest.get(name) is some(date) { (0, -date.day_number()) } else { (1, 0) }
  })
}

fn keep_latest(edit dates: Map<Name, Date>, name: Name, date: Date) {
  edit latest = dates.get_or_insert(name, date)
  if latest < date { latest = date }
}
