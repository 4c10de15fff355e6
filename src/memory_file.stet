// Reads and writes the controller's file, as FORMAT.md describes it.
import cursor { Cursor }
import time { Date }
import ./edits { BadEdit, Edit, apply }
import ./firing_log { Firing, Readings, encode_firing }
import ./fields { Malformed, put_checksum, put_name, put_step, read_checksum, read_name, read_step }
import ./memory { Limits, Memory, Name, SlotCount, Unfit, unpack }
import ./slots { Link, Slot }

const magic = "KILN"
const version: u8 = 1
const end_of_program: u8 = 255

// The log is left as bytes, so that an edit keeps even the parts of it that can't be read.
pub data MemoryFile { memory: Memory, log: List<u8> }

pub type Unreadable = not_a_memory | other_version(u8) | damaged | unfit(Unfit)

pub Unreadable is Shown {
  fn text(self) -> Text {
    match self {
      :not_a_memory => "this isn't a kiln memory file"
      :other_version(found) => "the file's format is version {found}, and only {version} is known"
      :damaged => "the file's programs are damaged or cut short"
      :unfit(reason) => "the file's programs can't be run: {reason}"
    }
  }
}

// Returns the file's new contents after an edit.
pub fn edited(contents: [u8], typed: Name, request: Edit) -> List<u8> {
  claim if succeeds {
    (before, after) = (decode(contents), decode(result))
    after.log == before.log
      and after.memory == apply(before.memory, before.memory.spelling_of(typed), request)
  }

  file = decode(contents)
  name = file.memory.spelling_of(typed)
  encode(MemoryFile { memory: apply(file.memory, name, request), log: file.log })
}

// Returns the file's new contents after a firing of the program as it is now.
pub fn with_firing(contents: [u8], date: Date, typed: Name, readings: Readings) -> List<u8> {
  claim if succeeds { result.starts_with(contents) }

  memory = decode(contents).memory
  name = memory.spelling_of(typed)
  steps = memory.programs.get(name) else fail BadEdit.no_program(name)
  contents + encode_firing(Firing { date, name, steps, readings })
}

pub fn encode(file: MemoryFile) -> List<u8> {
  claim decode(result) == file

  contents = encode_memory(file.memory) + file.log
  if not decodes_as(contents, file) { panic("the new file wouldn't read back as it was written") }
  contents
}

fn decodes_as(contents: [u8], file: MemoryFile) -> Bool {
  read_back = decode(contents) catch _ { return false }
  read_back == file
}

fn encode_memory(memory: Memory) -> List<u8> {
  var out = copy magic.bytes
  out.push(version)
  out.push(u8(memory.limits.max_steps))
  out.put_be16(memory.limits.max_celsius)
  out.push(u8(memory.slots.size))
  for slot in memory.slots {
    put_step(edit out, slot.step)
    put_link(edit out, slot.next)
  }

  out.push(u8(memory.starts.size))
  for name, start in memory.starts {
    put_name(edit out, name)
    put_link(edit out, start)
  }

  put_checksum(edit out)
  out
}

pub fn decode(contents: [u8]) -> MemoryFile fails Unreadable {
  if not contents.starts_with(magic) { fail :not_a_memory }
  read_file(contents) catch e {
    fail match e {
      Unreadable(reason) => reason
      Unfit(reason) => Unreadable.unfit(reason)
      Malformed(_) | cursor.Error(_) => Unreadable.damaged
    }
  }
}

fn read_file(contents: [u8]) -> MemoryFile {
  var input = cursor.new(contents)
  _ = input.bytes(magic.size)
  found_version = input.u8()
  if found_version != version { fail Unreadable.other_version(found_version) }

  max_steps = SlotCount.of(input.u8()) else fail Malformed {}
  limits = Limits { max_steps, max_celsius: input.be16() }
  slots = read_slots(edit input)
  starts = read_starts(edit input)
  read_checksum(edit input, contents)
  MemoryFile { memory: unpack(limits, slots, starts), log: input.rest }
}

fn read_slots(edit input: Cursor) -> List<Slot> {
  count = input.u8()
  var slots = List<Slot>()
  for _ in 0..count {
    slots.push(Slot { step: read_step(edit input), next: read_link(edit input) })
  }

  slots
}

fn read_starts(edit input: Cursor) -> Map<Name, Link> {
  count = input.u8()
  var starts = Map<Name, Link>()
  for _ in 0..count {
    name = read_name(edit input)
    if starts.has(name) { fail Malformed {} }
    starts[name] = read_link(edit input)
  }

  starts
}

fn put_link(edit out: List<u8>, link: Link) {
  out.push(if link is some(at) { u8(at) } else { end_of_program })
}

fn read_link(edit input: Cursor) -> Link {
  byte = input.u8()
  if byte == end_of_program { none } else { Int(byte) }
}
