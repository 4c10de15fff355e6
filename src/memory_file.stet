// Reads and writes the controller's file, as FORMAT.md describes it.
import cursor { Cursor }
import ./catalog { BadShelf, Catalog }
import ./fields {
  Malformed, checksum_bytes, name_bytes, step_bytes, put_checksum, put_name, put_step,
  read_checksum, read_name, read_step,
}
import ./memory { Limits, Memory, Name, SlotCount, Unfit, fits_in_byte, unpack }
import ./shelf_record { begins_no_shelf, encode_shelf, shelf_bytes, split_shelf }
import ./slots { Link, Slot }

const magic = "KILN"
const version: u8 = 1
const end_of_program: u8 = 255

// The log is left as bytes, so that an edit keeps even the parts of it that can't be read. Those
// include a damaged shelf.
pub data MemoryFile { catalog: Catalog, log: List<u8> }

pub type Unreadable =
  | not_a_memory
  | other_version(u8)
  | damaged
  | unfit(Unfit)
  | bad_shelf(BadShelf)

const cannot_run = "the file's programs can't be run"

pub Unreadable is Shown {
  fn text(self) -> Text {
    match self {
      :not_a_memory => "this isn't a kiln memory file"
      :other_version(found) => "the file's format is version {found}, and only {version} is known"
      :damaged => "the file's programs are damaged or cut short"
      :unfit(reason) => "{cannot_run}: {reason}"
      :bad_shelf(reason) => "{cannot_run}: {reason}"
    }
  }
}

spec fn memory_bytes(limits: Limits, slots: [Slot], starts: Map<Name, Link>) -> List<u8> {
  body = magic.bytes + [version] + limits_bytes(limits) + slots_bytes(slots) + starts_bytes(starts)
  body + checksum_bytes(body)
}

pub spec fn file_bytes(catalog: Catalog, log: [u8]) -> List<u8> {
  memory = catalog.memory
  memory_bytes(memory.limits, memory.slots, memory.starts) + shelf_bytes(catalog.shelf) + log
}

pub fn encode(file: MemoryFile) -> List<u8> {
  proved require begins_no_shelf(file.log)
  claim decode(result) == file
  claim result == file_bytes(file.catalog, file.log)

  contents = encode_memory(file.catalog.memory) + encode_shelf(file.catalog.shelf) + file.log

  // The claims only cover calls that return, so this also shows that reading won't panic.
  if not decodes_as(contents, file) { panic("the new file wouldn't read back as it was written") }
  contents
}

fn decodes_as(contents: [u8], file: MemoryFile) -> Bool {
  claim if begins_no_shelf(file.log) and contents == file_bytes(file.catalog, file.log) { result }

  read_back = decode(contents) catch _ { return false }
  read_back == file
}

fn encode_memory(memory: Memory) -> List<u8> {
  claim result == memory_bytes(memory.limits, memory.slots, memory.starts)

  var out = copy magic.bytes
  out.push(version)
  put_limits(edit out, memory.limits)
  put_slots(edit out, memory.slots)
  put_starts(edit out, memory.starts)
  put_checksum(edit out)
  out
}

pub fn decode(contents: [u8]) -> MemoryFile fails Unreadable {
  claim if succeeds {
    contents == file_bytes(result.catalog, result.log) and begins_no_shelf(result.log)
  }

  claim every catalog: Catalog, log: List<u8> {
    if begins_no_shelf(log) and contents == file_bytes(catalog, log) {
      succeeds and result.catalog == catalog and result.log == log
    }
  }

  if not contents.starts_with(magic) { fail :not_a_memory }
  read_file(contents) catch e {
    fail match e {
      Unreadable(reason) => reason
      Unfit(reason) => Unreadable.unfit(reason)
      BadShelf(reason) => Unreadable.bad_shelf(reason)
      Malformed(_) | cursor.Error(_) => Unreadable.damaged
    }
  }
}

fn read_file(contents: [u8]) -> MemoryFile {
  claim if succeeds and contents.starts_with(magic) {
    contents == file_bytes(result.catalog, result.log) and begins_no_shelf(result.log)
  }

  claim every catalog: Catalog, log: List<u8> {
    if begins_no_shelf(log) and contents == file_bytes(catalog, log) {
      succeeds and result.catalog == catalog and result.log == log
    }
  }

  prove every memory: Memory { slots_fit(memory.slots) and starts_fit(memory.starts) }

  var input = cursor.new(contents)
  _ = input.bytes(magic.size)
  found_version = input.u8()
  if found_version != version { fail Unreadable.other_version(found_version) }

  limits = read_limits(edit input)
  slots = read_slots(edit input)
  prove every catalog: Catalog, log: List<u8> {
    if contents == file_bytes(catalog, log) {
      limits == catalog.memory.limits
        and slots == catalog.memory.slots
        and input.rest.starts_with(starts_bytes(catalog.memory.starts))
    }
  }

  starts = read_starts(edit input)
  read_checksum(edit input, contents)
  memory = unpack(limits, slots, starts)
  (shelf, log) = split_shelf(input.rest)
  MemoryFile { catalog: Catalog(memory, shelf), log }
}

spec fn limits_bytes(limits: Limits) -> List<u8> {
  [u8(limits.max_steps)] + big_endian_bytes(limits.max_celsius, 2)
}

fn put_limits(edit out: List<u8>, limits: Limits) {
  claim out == old out + limits_bytes(limits)

  out.push(u8(limits.max_steps))
  out.put_be16(limits.max_celsius)
}

fn read_limits(edit input: Cursor) -> Limits {
  claim if succeeds { old input.rest == limits_bytes(result) + input.rest }
  claim every limits: Limits {
    if (old input.rest).starts_with(limits_bytes(limits)) { succeeds and result == limits }
  }

  max_steps = SlotCount.of(input.u8()) else fail Malformed {}
  Limits { max_steps, max_celsius: input.be16() }
}

spec fn slot_bytes(slot: Slot) -> List<u8> { step_bytes(slot.step) + link_bytes(slot.next) }

spec fn slots_bytes(slots: [Slot]) -> List<u8> {
  big_endian_bytes(slots.size, 1) + slots.flat_map(slot_bytes)
}

spec fn slots_fit(slots: [Slot]) -> Bool {
  slots.size <= 255 and every slot in slots { fits_in_byte(slot.next) }
}

fn put_slots(edit out: List<u8>, slots: [Slot]) {
  claim out == old out + slots_bytes(slots)

  out.push(u8(slots.size))
  for at, slot in slots {
    invariant out == old out + big_endian_bytes(slots.size, 1) + slots[..at].flat_map(slot_bytes)

    put_step(edit out, slot.step)
    put_link(edit out, slot.next)
  }
}

fn read_slots(edit input: Cursor) -> List<Slot> {
  claim if succeeds {
    slots_fit(result) and old input.rest == slots_bytes(result) + input.rest
  }

  claim every slots: List<Slot> {
    if slots_fit(slots) and (old input.rest).starts_with(slots_bytes(slots)) {
      succeeds and result == slots
    }
  }

  count = input.u8()
  var found = List<Slot>()
  for at in 0..count {
    invariant found.size == at
      and old input.rest == [count] + found.flat_map(slot_bytes) + input.rest
    invariant every slots: List<Slot> {
      if slots_fit(slots) and (old input.rest).starts_with(slots_bytes(slots)) {
        count == slots.size and found == slots[..at]
      }
    }

    found.push(read_slot(edit input))
  }

  found
}

fn read_slot(edit input: Cursor) -> Slot {
  claim if succeeds {
    fits_in_byte(result.next) and old input.rest == slot_bytes(result) + input.rest
  }

  claim every slot: Slot {
    if fits_in_byte(slot.next) and (old input.rest).starts_with(slot_bytes(slot)) {
      succeeds and result == slot
    }
  }

  Slot { step: read_step(edit input), next: read_link(edit input) }
}

type Start = MapEntry<Name, Link>

spec fn start_bytes(start: Start) -> List<u8> { name_bytes(start.key) + link_bytes(start.value) }

spec fn starts_bytes(starts: Map<Name, Link>) -> List<u8> {
  big_endian_bytes(starts.size, 1) + starts.entry_list().flat_map(start_bytes)
}

spec fn starts_fit(starts: Map<Name, Link>) -> Bool {
  starts.size <= 255 and every _, start in starts { fits_in_byte(start) }
}

fn put_starts(edit out: List<u8>, starts: Map<Name, Link>) {
  claim out == old out + starts_bytes(starts)

  out.push(u8(starts.size))
  for name, start in starts {
    put_name(edit out, name)
    put_link(edit out, start)
  }
}

fn read_starts(edit input: Cursor) -> Map<Name, Link> {
  claim if succeeds { old input.rest == starts_bytes(result) + input.rest }
  claim every starts: Map<Name, Link> {
    if starts_fit(starts) and (old input.rest).starts_with(starts_bytes(starts)) {
      succeeds and result.entry_list() == starts.entry_list()
    }
  }

  count = input.u8()
  var found = Map<Name, Link>()
  for at in 0..count {
    invariant found.size == at
      and old input.rest == [count] + found.entry_list().flat_map(start_bytes) + input.rest
    invariant every starts: Map<Name, Link> {
      if starts_fit(starts) and (old input.rest).starts_with(starts_bytes(starts)) {
        count == starts.size and found.entry_list() == starts.entry_list()[..at]
      }
    }

    start = read_start(edit input)
    if found.has(start.key) { fail Malformed {} }
    found[start.key] = start.value
  }

  found
}

fn read_start(edit input: Cursor) -> Start {
  claim if succeeds { old input.rest == start_bytes(result) + input.rest }
  claim every start: Start {
    if fits_in_byte(start.value) and (old input.rest).starts_with(start_bytes(start)) {
      succeeds and result == start
    }
  }

  Start { key: read_name(edit input), value: read_link(edit input) }
}

spec fn link_bytes(link: Link) -> List<u8> { big_endian_bytes(link else 255, 1) }

fn put_link(edit out: List<u8>, link: Link) {
  claim out == old out + link_bytes(link)

  out.push(if link is some(at) { u8(at) } else { end_of_program })
}

fn read_link(edit input: Cursor) -> Link {
  claim if succeeds {
    fits_in_byte(result) and old input.rest == link_bytes(result) + input.rest
  }

  claim every link: Link {
    if fits_in_byte(link) and (old input.rest).starts_with(link_bytes(link)) {
      succeeds and result == link
    }
  }

  byte = input.u8()
  if byte == end_of_program { none } else { Int(byte) }
}
