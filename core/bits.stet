// Lists of bits, and the numbers and bytes that they stand for. The highest bit always comes first.

// The most bits in one number, so that both the number and `1 << width` fit in an Int.
pub const max_width = 62

pub type Width = Int where 0 <= it <= max_width

// Appends a number as exactly `width` bits.
pub fn put(edit out: List<Bool>, value: Int, width: Width) {
  require 0 <= value < 1 << width

  for place in reverse 0..width { out.push((value >> place) % 2 == 1) }
}

pub fn to_number(bits: [Bool]) -> Int {
  require bits.size <= max_width

  var value = 0
  for bit in bits { value = 2 * value + Int(bit) }
  value
}

pub fn to_bytes(bits: [Bool]) -> List<u8> {
  require bits.size % 8 == 0

  List.filled_by(bits.size / 8, i => u8(to_number(bits[8 * i..8 * i + 8])))
}

pub fn from_bytes(bytes: [u8]) -> List<Bool> {
  var bits = List<Bool>()
  for byte in bytes { put(edit bits, byte, 8) }
  bits
}

// Returns the fewest bits that can tell this many values apart.
pub fn width_for(value_count: Int) -> Width {
  require value_count <= 1 << max_width
  claim is_least_width(result, value_count)

  if value_count <= 1 { 0 } else { (value_count - 1).bit_width() }
}

pub spec fn is_least_width(width: Width, value_count: Int) -> Bool {
  value_count <= 1 << width and (width == 0 or value_count > 1 << (width - 1))
}
