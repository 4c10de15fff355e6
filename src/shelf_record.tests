import ./catalog { Catalog }
import ./file_changes { edited }
import ./firing_log { Firing, Reading, encode_firing }
import ./memory { Limits, pack }
import ./memory_file { MemoryFile, decode, encode }
import ./samples { sample_memory, sample_shelf, shelf_of }

test "the shelf's bytes are as FORMAT.md says" {
  var shelf = Programs()
  shelf["c"] = [:ramp(600, 100), :hold(5)]
  shelf["ç"] = []
  file = MemoryFile { catalog: Catalog(decode(sample_memory()).catalog.memory, shelf), log: [1, 2] }
  expect encode(file) == sample_memory() + sample_shelf() + [1, 2]
}

test "any shelf reads back, in order" (shelf: Programs, log: List<u8>) {
  empty = pack(Limits { max_steps: 255, max_celsius: 65535 }, Programs())
  catalog = Catalog(empty, shelf) catch :too_long(_, _, _) | :shelf_full { return }
  file = MemoryFile { catalog, log }
  expect decode(encode(file)).catalog.shelf.keys() == shelf.keys()
  expect decode(encode(file)) == file
}

// Expects bytes that follow the memory to give no program, and an edit to keep them.
fn expect_kept_as_damage(damage: [u8]) {
  contents = concat([sample_memory(), damage])
  expect decode(contents) == MemoryFile { catalog: decode(sample_memory()).catalog, log: damage }
  expect edited(contents, "a", :remove) == concat([edited(sample_memory(), "a", :remove), damage])
}

test "a shelf with any changed byte gives no steps, and is noticed and kept" {
  for at in 0..sample_shelf().size {
    for flipped in 1..=255 {
      var damaged = sample_shelf()
      damaged[at] ^= u8(flipped)
      expect_kept_as_damage(damaged)
      expect log_may_hide_shelf(damaged)
    }
  }
}

test "a shelf that's cut short gives no steps, and hides no firing after it" (firing: Firing) {
  for size in 0..sample_shelf().size {
    log = concat([sample_shelf()[..size], encode_firing(firing)])
    expect_kept_as_damage(log)
    expect decode_log(log).firings == [firing]
  }
}

test "a firing whose readings spell the shelf's marker isn't a damaged shelf" (firing: Firing) {
  readings: List<Reading> = [
    Reading { minute: 0, celsius: -173 },
    Reading { minute: 0x484C_46FF, celsius: 0 },
  ]
  log = encode_firing(Firing { ..firing, readings })
  expect log.contains(sample_shelf()[..6]) and not log_may_hide_shelf(log)
}

test "a malformed shelf is damage, even with a good checksum" {
  hex = each(
    "00",                      // no programs
    "02  0163 00  0163 00",    // a repeated name
    "02  0163 00",             // fewer programs than it says
    "01  0163 01 5202580000",  // a rate of 0
  )
  expect_kept_as_damage(shelf_of(hex))
}

test "a whole shelf that breaks the rules is refused" {
  expect decode(sample_memory() + shelf_of("01  0161 00")) fails :bad_shelf(
    :loaded_and_shelved("a")
  )
  expect decode(sample_memory() + shelf_of("01  0163 01 5205150064")) fails :unfit(
    :too_hot("c", 1301, 1300)
  )
  expect decode(
    sample_memory() + shelf_of("01  0163 21 {"4800010000".repeat(33)}")
  ) fails :bad_shelf(:too_long("c", 33, 32))
  expect decode(sample_memory() + sample_shelf() + shelf_of("01  0164 00")) fails :damaged
}
