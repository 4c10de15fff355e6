// Builds the values and the bytes that several modules' tests need.
import codec
import time { Date }
import ./fields { put_checksum }
import ./firing_log { Firing, Reading }
import ./memory { Name }
import ./steps { Step }

pub fn readings_of(pairs: [(u32, i16)]) -> List<Reading> {
  pairs.map(((minute, celsius)) => Reading { minute, celsius })
}

pub fn firing_of(
  steps: [Step],
  readings: List<Reading>,
  name: Name = "a",
  date: Str = "2027-01-05",
) -> Firing {
  Firing { date: Date.parse(date) else panic("that's a date"), name, steps, readings }
}

// Spaces are ignored, so that they can set the fields apart.
pub fn from_hex(hex: Str) -> List<u8> { codec.from_hex(hex.replace(" ", "")) else panic("bad hex") }

fn with_checksum(marker: [u8], hex: Str) -> List<u8> {
  var bytes = concat([marker, from_hex(hex)])
  put_checksum(edit bytes)
  bytes
}

// These three write the parts of a file by hand, from their fields in hex, and add the markers and
// the checksum. They spell the markers as FORMAT.md does, and don't take them from the code.
pub fn file_of(hex: Str) -> List<u8> { with_checksum("KILN", hex) }

pub fn shelf_of(hex: Str) -> List<u8> {
  with_checksum(shelf_marker_bytes(), hex) + shelf_marker_bytes()
}

pub fn record_of(hex: Str) -> List<u8> { with_checksum("FIRE", hex) }

pub fn shelf_marker_bytes() -> List<u8> { from_hex("ff53484c46ff") }

// A file with 18 slots, a limit of 1,300 °C and nothing in it.
pub fn empty_file() -> List<u8> { from_hex("4b494c4e011205140000606a1422") }

// "a" ramps to 600 °C at 100 °C/h and holds for 30 minutes. "ş" jumps to its hold.
pub fn sample_memory() -> List<u8> {
  file_of("01 20 0514  02 48001e0000ff 520258006400  02 016101 02c59f00")
}

// "c" ramps to 600 °C at 100 °C/h and holds for 5 minutes. "ç" has no steps.
pub fn sample_shelf() -> List<u8> { shelf_of("02  0163 02 5202580064 4800050000  02c3a7 00") }
