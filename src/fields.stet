// The fields that the program memory and the log both use. FORMAT.md describes them.
import crc
import cursor { Cursor }
import ./memory { Name }
import ./steps { CelsiusPerHour, Step }

pub data Malformed {}

pub fn put_step(edit out: List<u8>, step: Step) {
  match step {
    :ramp(target, rate) => {
      out.push('R')
      out.put_be16(target)
      out.put_be16(rate)
    }
    :hold(minutes) => {
      out.push('H')
      out.put_be16(minutes)
      out.put_be16(0)
    }
  }
}

pub fn read_step(edit input: Cursor) -> Step {
  match (input.u8(), input.be16(), input.be16()) {
    ('R', target, rate) => :ramp(target, CelsiusPerHour.of(rate) else fail Malformed {})
    ('H', minutes, 0) => :hold(minutes)
    else => fail Malformed {}
  }
}

pub fn put_name(edit out: List<u8>, name: Name) {
  out.push(u8(name.size))
  out.extend(name)
}

pub fn read_name(edit input: Cursor) -> Name {
  size = input.u8()
  text = input.bytes(size).utf8() else fail Malformed {}
  Name.of(text) else fail Malformed {}
}

pub fn put_checksum(edit out: List<u8>) { out.put_be32(crc.crc32(0, out)) }

// Checks all that `input` has read of `whole` against the checksum that comes next.
pub fn read_checksum(edit input: Cursor, whole: [u8]) {
  expected = crc.crc32(0, whole[..input.position()])
  if input.be32() != expected { fail Malformed {} }
}
