test "the highest bit comes first" {
  var out = List<Bool>()
  put(edit out, 0b101, 3)
  put(edit out, 0, 0)
  put(edit out, 0b1_1000_0001, 13)
  expect to_bytes(out) == [0b1010_0001, 0b1000_0001]
}

test "a number reads back at any width" (seed: u64, width: Width) {
  value = Int(seed % (u64(1) << width))
  var out = List<Bool>()
  put(edit out, value, width)
  expect out.size == width and to_number(out) == value
}

test "bytes read back" (bytes: List<u8>) { expect to_bytes(from_bytes(bytes)) == bytes }

test width_for {
  0       => 0
  1       => 0
  2       => 1
  256     => 8
  257     => 9
  1000    => 10
  1 << 62 => 62
}
