// Writing in UTF-8 modes, and weighing them against the others.

import mixedmodes { Mode, Scheme, Segment, Unencodable, counted, latch, shift, utf8_mode }
import ./helpers { from_hex }
import ./samples { counted_utf8, latched_utf8, lone_utf8 }

test "a count before a UTF-8 mode counts bytes, and positions count characters" {
  scheme = Scheme(counted_utf8())
  euro = scheme.encode("€")
  expect euro.bit_count == 36 and euro.bytes == from_hex("40 3E 28 2A C0")

  label = scheme.encode("Łódź 20270107")
  expect label.bytes == from_hex("40 8C 58 1C 3B 36 4C 5B A2 01 02 0C AA F4 38")
  expect scheme.decode(label.bytes) == "Łódź 20270107"
  expect label.explain() == """
    at  mode    entry    switch bits  text bits  text
     0  bytes   counted           12         64  "Łódź "
     5  digits  counted           14         27  "20270107"
    117 bits + 3 of padding = 120
    """
}

test "a shift carries a whole character, unless another mode has it for less" {
  encoded = Scheme(latched_utf8()).encode("A😀B€")
  expect encoded.bit_count == 54 and encoded.bytes == from_hex("07 7C 27 E6 20 03 EF")
  expect encoded.segments.map(segment => "{segment.entry.name} {segment.mode} {segment.text}")
    == ["current upper A", "shift bytes 😀", "current upper B", "shift signs €"]
}

test "a latch suits several characters" {
  encoded = Scheme(latched_utf8()).encode("ЖУК BOX")
  expect encoded.bit_count == 81
  expect encoded.bytes == from_hex("E6 84 B6 85 1E 84 D7 F6 82 EB FC")
  expect encoded.segments == [
    Segment {
      mode: "bytes",
      entry: :latch,
      text: "ЖУК",
      position: 0,
      switch_bits: 5,
      text_bits: 48,
    },
    Segment {
      mode: "upper",
      entry: :latch,
      text: " BOX",
      position: 3,
      switch_bits: 8,
      text_bits: 20,
    },
  ]
}

test "a message that stops in a UTF-8 mode is padded from there" {
  scheme = Scheme(latched_utf8())
  encoded = scheme.encode_to_fit("ЖУК", [48, 72, 128])
  expect encoded.bit_count == 53 and encoded.capacity == 72
  expect encoded.bytes == from_hex("E6 84 B6 85 1E 84 D7 F8 00")
  for size in 53..=72 { expect scheme.decode_bits(encoded.bytes, size) == "ЖУК" }
}

test "a full count is split between characters, and never inside one" {
  (size, bit_count, segment_count) = each((254, 4088, 2), (255, 4116, 3))
  encoded = Scheme(counted_utf8()).encode("é".repeat(size))
  expect encoded.bit_count == bit_count and encoded.segments.size == segment_count
}

test "a character with more bytes than a count allows has no path" {
  scheme = Scheme(counted_utf8(count_width: 2))
  encoded = scheme.encode("éé")
  expect encoded.bit_count == 44 and encoded.bytes == from_hex("4B 0E A5 2C 3A 90")
  expect scheme.encode("é😀") fails problem
    and problem == Unencodable { character: '😀', position: 1, offset: 2, reason: :no_path }
}

test "a latch, a shift or a count of 3 bits to a UTF-8 mode takes any text" (drawn: Text) {
  switch =
    each(latch(1, to: "bytes"), shift(1, to: "bytes"), counted(1, to: "bytes", count_width: 3))
  scheme = Scheme([
    Mode {
      name: "pairs",
      width: 3,
      alphabet: "ab",
      group_size: 2,
      switches: [switch],
      end_code: 0,
    },
    utf8_mode("bytes", end_code: 255),
  ])

  text = each(drawn, "aba", "Price 5 €", "Łódź", "O’Brien", "😀😀")
  expect scheme.decode(scheme.encode(text).bytes) == text
}

test "a lone UTF-8 mode writes a text's own bytes" (drawn: Text) {
  scheme = Scheme(lone_utf8())
  text = each(drawn, "\u{feff}\0\u{7f}\u{80}\u{7ff}\u{800}\u{fffd}\u{ffff}\u{10000}\u{10ffff}")
  expect scheme.encode(text).bytes == text.bytes and scheme.decode(text.bytes) == text
}
