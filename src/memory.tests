const limits = Limits { max_steps: 4, max_celsius: 1000 }

fn two_programs(first: List<Step>, second: List<Step>) -> Programs {
  var programs = Programs()
  programs["Çini"] = first
  programs["Bisküvi"] = second
  programs
}

test "a set that only fits by sharing is accepted, and one more step is refused" {
  tiles: List<Step> = [:ramp(900, 100), :hold(10), :ramp(100, 80)]
  fits = two_programs(tiles, [:ramp(950, 60), :hold(10), :ramp(100, 80)])
  expect pack(limits, fits).slots.size == 4

  too_many = two_programs(tiles, [:ramp(950, 60), :hold(11), :ramp(100, 80)])
  expect pack(limits, too_many) fails :too_many_steps(5, 4)
}

test "a program may reach the temperature limit, but not pass it" {
  expect pack(limits, two_programs([:ramp(1000, 1)], [])).slots.size == 1
  expect pack(limits, two_programs([], [:hold(5), :ramp(1001, 1), :ramp(20, 1)])) fails :too_hot(
    "Bisküvi",
    1001,
    1000,
  )
}

test "a memory holds 255 programs" {
  var programs = Programs()
  for number in 1..=255 { programs["{number}"] = [:hold(1)] }
  expect pack(limits, programs).slots.size == 1

  programs["one more"] = [:hold(1)]
  expect pack(limits, programs) fails :too_many_programs
}

test "unpacking undoes packing" (programs: Programs) {
  widest = Limits { max_steps: 255, max_celsius: 65535 }
  packed = pack(widest, programs) catch :too_many_steps(needed, _) {
    expect 255 < needed <= programs.values().sum(program => program.size)
    return
  }

  expect unpack(widest, packed.slots, packed.starts) == packed
}

test "slots from a file are held to the same rules" {
  var starts = Map<Name, Link>()
  starts["Sır"] = 0
  last = Slot { step: :hold(1), next: none }
  expect unpack(limits, [Slot { ..last, next: 0 }], starts) fails :never_finishes("Sır", :loops)
  expect unpack(limits, [], starts) fails :never_finishes("Sır", :leaves_memory)
  expect unpack(limits, [Slot { ..last, step: :ramp(1001, 1) }], starts) fails :too_hot(_, 1001, _)
  expect unpack(limits, List.filled(5, last), starts) fails :too_many_steps(5, 4)
}

test "a name is printable text that fits in the file" {
  expect Name.of("Ayşe'nin çinisi") is not none
  expect Name.of("ş".repeat(127) + "a") is not none
  expect Name.of(each("", "a\nb", "ş".repeat(128))) is none
}
