// What several files of tests share, apart from modes.

import codec
import mixedmodes { Mode, Scheme }

// Returns a container's bytes in hex, and checks that they read back.
pub fn filled(scheme: Scheme, text: Str, capacity: Size, filler: Str) -> Text {
  bytes = scheme.encode_to_fit(text, [capacity], from_hex(filler)).bytes
  expect scheme.decode(bytes) == text
  bytes.map(byte => byte.hex(2).upper_ascii()).join(" ")
}

// Returns the message that these modes are refused with.
pub fn refusal(modes: [Mode]) -> Text {
  _ = Scheme(modes) catch problem { return "{problem}" }
  "accepted"
}

pub fn every_character() -> Text {
  Text.from_chars(
    List.filled_by(0x11_0000, number => number).filter_map(number => Char.of(u32(number)))
  )
}

// Returns the bytes for some hex, which may have spaces.
pub fn from_hex(hex: Str) -> List<u8> { codec.from_hex(hex.replace(" ", "")) else panic("not hex") }

// Returns the bytes for a text of 0s and 1s, which may have spaces. A last byte that's short is
// filled with zeros.
pub fn bytes_of(digits: Str) -> List<u8> {
  var bytes = List<u8>()
  for i, digit in digits.replace(" ", "").bytes {
    if i % 8 == 0 { bytes.push(0) }
    if digit == '1' { bytes[i / 8] |= u8(0x80 >> (i % 8)) }
  }

  bytes
}
