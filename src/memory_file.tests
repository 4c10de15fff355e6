import ./memory { Programs, pack }
import ./samples { file_of, sample_memory }

test "the bytes are as FORMAT.md says" {
  var programs = Programs()
  programs["a"] = [:ramp(600, 100), :hold(30)]
  programs["ş"] = [:hold(30)]
  packed = pack(Limits { max_steps: 32, max_celsius: 1300 }, programs)
  expect encode(MemoryFile { catalog: Catalog(packed), log: [1, 2] }) == sample_memory() + [1, 2]
}

test "any memory and log read back" (programs: Programs, log: List<u8>) {
  packed = pack(
    Limits { max_steps: 255, max_celsius: 65535 },
    programs,
  ) catch :too_many_steps(_, _) {
    return
  }

  file = MemoryFile { catalog: Catalog(packed), log }
  expect decode(encode(file)).catalog.memory.programs.keys() == programs.keys()
  expect decode(encode(file)) == file
}

test "a file whose programs break the rules is refused" {
  expect decode(file_of("01 20 0514  02 4800010000 01 4800010000 00  01 016100")) fails :unfit(
    :never_finishes("a", :loops)
  )
  expect decode(file_of("01 20 0514  01 4800010000 01  01 016100")) fails :unfit(
    :never_finishes("a", :leaves_memory)
  )
  expect decode(file_of("01 20 0514  01 5205150064 ff  01 016100")) fails :unfit(
    :too_hot("a", 1301, 1300)
  )
  expect decode(file_of("01 01 0514  02 4800010000 01 4800010000 ff  01 016100")) fails :unfit(
    :too_many_steps(2, 1)
  )
}

test "a malformed field is refused, even with a good checksum" {
  hex = each(
    "01 00 0514  00  00",                // no room for any step
    "01 20 0514  01 5202580000 ff  00",  // a rate of 0
    "01 20 0514  01 5802580001 ff  00",  // an unknown kind of step
    "01 20 0514  01 4800010001 ff  00",  // a hold with a rate
    "01 20 0514  00  02 0161ff 0161ff",  // a repeated name
    "01 20 0514  00  01 00ff",           // an empty name
    "01 20 0514  00  01 01c5ff",         // a name that isn't UTF-8
    "01 20 0514  00  01 011bff",         // a name with a control character
  )
  expect decode(file_of(hex)) fails :damaged
}

test "other files are told apart from damaged ones" {
  expect decode(each("", "KIL", "minute,celsius")) fails :not_a_memory
  expect decode(file_of("02")) fails :other_version(2)
}

test "any changed byte is noticed" {
  for at in 0..sample_memory().size {
    for flipped in 1..=255 {
      var contents = sample_memory()
      contents[at] ^= u8(flipped)
      expect decode(contents) fails _
    }
  }
}

test "a file that's cut short is refused" {
  for size in 4..sample_memory().size { expect decode(sample_memory()[..size]) fails :damaged }
}
