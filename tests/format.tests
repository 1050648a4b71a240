// The exact bits: from published examples, worked by hand, and as a second reader sees them.

import mixedmodes { Mode, Scheme, latch }
import ./drawn { Scale, draw }
import ./helpers { bytes_of }
import ./layout { digits_of }
import ./samples { labels, qr }

test "the numeric and alphanumeric examples in the QR code standard" {
  numeric = Scheme(qr()).encode("01234567")
  expect numeric.bit_count == 41
  expect numeric.bytes == bytes_of("0001 0000001000 0000001100 0101011001 1000011 0000 000")

  alphanumeric = Scheme(qr()).encode("AC-42")
  expect alphanumeric.bit_count == 41
  expect alphanumeric.bytes == bytes_of("0010 000000101 00111001110 11100111001 000010 0000 000")
}

test "a QR code's well-known HELLO WORLD" {
  expect Scheme(qr()).encode("HELLO WORLD").bytes == [32, 91, 11, 120, 209, 114, 220, 77, 67, 64]
}

test "every kind of switch, worked by hand" {
  // B, a shift and #, a latch and 42, a latch, a count of 2 with / and é, and the end code.
  expect Scheme(labels()).encode("B#42/é").bytes
    == bytes_of("00001 11101 011 11100 0101010 1100100 11110 010 001 101 11")
}

test "characters take the words that the codes leave" {
  switches = [latch(3, to: "gaps"), latch(0, to: "gaps")]
  scheme = Scheme([Mode { name: "gaps", width: 3, alphabet: "abcde", switches, end_code: 4 }])
  expect scheme.encode("abcde").bytes == bytes_of("001 010 101 110 111 1")
}

test "a second reader finds the text, the segments and then the padding" (seed: u64, spare: u8) {
  sample = draw(seed, each(Scale.all))
  scheme = Scheme(sample.modes)
  for text in sample.texts {
    needed = scheme.bits_needed(text) catch _ { continue }
    plain = scheme.encode(text)
    fitted = scheme.encode_to_fit(text, [needed + spare])
    expect fitted.segments == plain.segments
    for encoded in [plain, fitted] {
      digits = digits_of(encoded.bytes)
      reading = layout.read(sample.modes, digits[..needed])
      expect reading.text == text and reading.segments == encoded.segments
      expect reading.segments.sum(segment => segment.switch_bits + segment.text_bits) == needed
      expect digits[needed..] == layout.padding(sample.modes, reading.mode, digits.size - needed)
    }
  }
}
