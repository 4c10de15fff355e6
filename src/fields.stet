// The fields that the program memory, the shelf and the log share. FORMAT.md describes them.
//
// Each part of the format has a spec function that gives its bytes, and its writer claims to append
// those. Its reader makes two claims: it reads nothing but such bytes, and it reads all such bytes.
import crc
import cursor { Cursor }
import ./memory { Name }
import ./steps { CelsiusPerHour, Step }

pub data Malformed {}

pub spec fn step_bytes(step: Step) -> List<u8> {
  claim result.size == 5

  match step {
    :ramp(target, rate) => ['R'] + big_endian_bytes(target, 2) + big_endian_bytes(rate, 2)
    :hold(minutes) => ['H'] + big_endian_bytes(minutes, 2) + [0, 0]
  }
}

pub fn put_step(edit out: List<u8>, step: Step) {
  claim out == old out + step_bytes(step)

  match step {
    :ramp(target, rate) => {
      out.push('R')
      out.put_be16(target)
      out.put_be16(rate)
    }
    :hold(minutes) => {
      out.push('H')
      out.put_be16(minutes)
      out.put_be16(0)
    }
  }
}

pub fn read_step(edit input: Cursor) -> Step {
  claim if succeeds { old input.rest == step_bytes(result) + input.rest }
  claim every step: Step {
    if (old input.rest).starts_with(step_bytes(step)) { succeeds and result == step }
  }

  match (input.u8(), input.be16(), input.be16()) {
    ('R', target, rate) => :ramp(target, CelsiusPerHour.of(rate) else fail Malformed {})
    ('H', minutes, 0) => :hold(minutes)
    else => fail Malformed {}
  }
}

pub spec fn steps_bytes(steps: [Step]) -> List<u8> {
  big_endian_bytes(steps.size, 1) + steps.flat_map(step_bytes)
}

pub fn put_steps(edit out: List<u8>, steps: [Step]) {
  claim out == old out + steps_bytes(steps)

  out.push(u8(steps.size))
  for step in steps { put_step(edit out, step) }
}

pub fn read_steps(edit input: Cursor) -> List<Step> {
  claim if succeeds {
    result.size <= 255 and old input.rest == steps_bytes(result) + input.rest
  }

  claim every steps: List<Step> {
    if steps.size <= 255 and (old input.rest).starts_with(steps_bytes(steps)) {
      succeeds and result == steps
    }
  }

  count = input.u8()
  var found = List<Step>()
  for at in 0..count {
    invariant found.size == at
      and old input.rest == [count] + found.flat_map(step_bytes) + input.rest
    invariant every steps: List<Step> {
      if steps.size <= 255 and (old input.rest).starts_with(steps_bytes(steps)) {
        count == steps.size and found == steps[..at]
      }
    }

    found.push(read_step(edit input))
  }

  found
}

pub spec fn name_bytes(name: Name) -> List<u8> { [u8(name.size)] + name.bytes }

pub fn put_name(edit out: List<u8>, name: Name) {
  claim out == old out + name_bytes(name)

  out.push(u8(name.size))
  out.extend(name)
}

pub fn read_name(edit input: Cursor) -> Name {
  claim if succeeds { old input.rest == name_bytes(result) + input.rest }
  claim every name: Name {
    if (old input.rest).starts_with(name_bytes(name)) { succeeds and result == name }
  }

  size = input.u8()
  text = input.bytes(size).utf8() else fail Malformed {}
  Name.of(text) else fail Malformed {}
}

pub spec fn checksum_bytes(body: [u8]) -> List<u8> { big_endian_bytes(crc.crc32_of(0, body), 4) }

pub fn put_checksum(edit out: List<u8>) {
  claim out == old out + checksum_bytes(old out)

  out.put_be32(crc.crc32(0, out))
}

// Checks all that `input` has read of `whole` against the checksum that comes next.
pub fn read_checksum(edit input: Cursor, whole: [u8]) {
  require input.remaining() <= whole.size
  spec checksum = checksum_bytes(whole[..whole.size - (old input).remaining()])
  claim succeeds == (old input.rest).starts_with(checksum)
  claim if succeeds { old input.rest == checksum + input.rest }

  expected = crc.crc32(0, whole[..whole.size - input.remaining()])
  if input.be32() != expected { fail Malformed {} }
}
