// Lists of bits, and the numbers and bytes that they stand for. The highest bit always comes first.

// The most bits in one number, so that both the number and `1 << width` fit in an Int.
pub const max_width = 62

pub type Width = Int where 0 <= it <= max_width

// Appends a number as exactly `width` bits.
pub fn put(edit out: List<Bool>, value: Int, width: Width) {
  require 0 <= value < 1 << width
  claim out == old out + field(value, width)

  for place in reverse 0..width {
    invariant out == old out + field(value >> place, width - place)

    out.push((value >> place) % 2 == 1)
  }
}

pub fn to_number(bits: [Bool]) -> Int {
  require bits.size <= max_width
  claim result == number_of(bits)

  var value = 0
  for bit in bits { value = 2 * value + Int(bit) }
  value
}

pub fn to_bytes(bits: [Bool]) -> List<u8> {
  require bits.size % 8 == 0
  claim bits_of(result) == bits

  var bytes = List<u8>()
  for i in 0..bits.size / 8 {
    eight = bits[8 * i..8 * i + 8]
    proof field_undoes_number(eight)
    bytes.push(u8(to_number(eight)))
  }

  bytes
}

pub fn from_bytes(bytes: [u8]) -> List<Bool> {
  claim result == bits_of(bytes)

  var bits = List<Bool>()
  for byte in bytes { put(edit bits, byte, 8) }
  bits
}

// Returns the fewest bits that can tell this many values apart.
pub fn width_for(value_count: Int) -> Width {
  require value_count <= 1 << max_width
  claim is_least_width(result, value_count)

  if value_count <= 1 { 0 } else { (value_count - 1).bit_width() }
}

// ## What the claims are written in

pub spec fn is_least_width(width: Width, value_count: Int) -> Bool {
  value_count <= 1 << width and (width == 0 or value_count > 1 << (width - 1))
}

// The lowest bits of a number.
pub spec fn field(value: Int, width: Int) -> [Bool] {
  decreases width
  claim result.size == max(width, 0)

  if width <= 0 { [] } else { field(value / 2, width - 1) + [value % 2 == 1] }
}

pub spec fn number_of(bits: [Bool]) -> Int {
  claim 0 <= result < 1 << bits.size

  last = bits.last() else return 0
  2 * number_of(bits[..bits.size - 1]) + Int(last)
}

pub spec fn bits_of(bytes: [u8]) -> [Bool] {
  claim result.size == 8 * bytes.size

  last = bytes.last() else return []
  bits_of(bytes[..bytes.size - 1]) + field(last, 8)
}

// The first bits of a field are its value without the others.
pub proof fn number_undoes_field(value: Int, width: Int, size: Int) {
  require 0 <= size <= width, 0 <= value < 1 << width
  decreases width
  claim number_of(field(value, width)[..size]) == value >> (width - size)

  if width > 0 {
    number_undoes_field(value / 2, width - 1, min(size, width - 1))
  }
}

pub proof fn field_undoes_number(bits: [Bool]) { claim field(number_of(bits), bits.size) == bits }

pub proof fn first_byte(bytes: [u8]) {
  require bytes.size > 0
  claim bits_of(bytes) == field(bytes[0], 8) + bits_of(bytes[1..])

  if bytes.size > 1 { first_byte(bytes[..bytes.size - 1]) }
}

// Replacing some bytes replaces just their bits.
pub proof fn replace_bytes(bytes: [u8], start: Int, others: [u8]) {
  spec end = start + others.size
  claim if 0 <= start and end <= bytes.size {
    bits_of(bytes[..start] + others + bytes[end..])
      == bits_of(bytes)[..8 * start] + bits_of(others) + bits_of(bytes)[8 * end..]
  }
}
