// Reading bits back, whether they're whole, padded, cut short or made up.

import mixedmodes { Damaged, Mode, Scheme, counted, latch, shift }
import random
import ./drawn { Scale, draw }
import ./helpers { bytes_of, from_hex }
import ./layout { digits_of }
import ./samples { counted_utf8, labels, latched_utf8, lone_utf8, qr, upper }

test "a label with every kind of switch reads back" {
  scheme = Scheme(labels())
  text = "BIN 4217/é😀 fragile Glass 00#"
  expect scheme.decode(scheme.encode(text).bytes) == text
  expect scheme.decode([]) == ""
}

test "a real QR code's data is read, and its pad bytes are ignored" {
  data_codewords: List<u8> = [32, 91, 11, 120, 209, 114, 220, 77, 67, 64, 236, 17, 236]
  expect Scheme(qr()).decode(data_codewords) == "HELLO WORLD"
}

test "a text reads back with all, some or none of its padding" (seed: u64) {
  sample = draw(seed, each(Scale.all))
  scheme = Scheme(sample.modes)
  for text in sample.texts {
    encoded = scheme.encode(text) catch _ { continue }
    expect encoded.bit_count == scheme.bits_needed(text)
    expect encoded.bytes.size == encoded.bit_count.ceil_div(8)
    expect scheme.decode(encoded.bytes) == text
    for size in encoded.bit_count..=8 * encoded.bytes.size {
      expect scheme.decode_bits(encoded.bytes, size) == text
    }
  }
}

test "the widest words and counts, and an alphabet of one" {
  switches = [counted(0, to: "dots", count_width: 62)]
  scheme = Scheme([
    Mode {
      name: "wide",
      width: 62,
      alphabet: "01",
      group_size: 61,
      switches,
      end_code: (1 << 62) - 1,
    },
    Mode { name: "dots", width: 1, alphabet: ".", group_size: 62 },
  ])

  text = "1".repeat(61) + ".".repeat(130)
  expect scheme.encode(text).bit_count == 62 + (62 + 62 + 2)
  expect scheme.decode(scheme.encode(text).bytes) == text

  // This count promises far more than there is.
  expect scheme.decode(bytes_of("0".repeat(62) + "1".repeat(62))) fails Damaged {
    position: 0,
    reason: :truncated,
  }
}

test "bits that stop in a character, a count or a segment are refused" {
  scheme = Scheme(labels())
  cut = each("000", "11101", "11110 01", "11110 010 001")
  digits = "00000 {cut}".replace(" ", "")
  expect scheme.decode_bits(bytes_of(digits), digits.size) fails Damaged {
    position: 5,
    reason: :truncated,
  }
}

test "asking for more bits than there are is refused" {
  expect Scheme(labels()).decode_bits([0], 10) fails Damaged { position: 8, reason: :truncated }
}

test "asking for too many bits is refused, even after an end code or another fault" {
  scheme = Scheme([upper()])
  expect scheme.decode_bits([0xf8], 8) == ""
  expect scheme.decode_bits([0xd8], 8) fails Damaged { position: 0, reason: :unknown_word }
  for hex in ["F8", "D8"] {
    expect scheme.decode_bits(from_hex(hex), 9) fails Damaged { position: 8, reason: :truncated }
  }
}

test "bits that mean nothing are refused" {
  // A header that isn't declared, a group of 1000, and a last digit of 10.
  digits = each("0011 0000", "0001 0000000011 1111101000", "0001 0000000001 1010")
  expect Scheme(qr()).decode(bytes_of(digits)) fails Damaged { position: 0, reason: :unknown_word }

  // A shift is followed by a character, and never by another code.
  expect Scheme(labels()).decode(bytes_of("11011 00000 11011")) fails Damaged {
    position: 5,
    reason: :unknown_word,
  }
}

test "damage is described with its position" {
  expect "{Damaged { position: 5, reason: :truncated }}" == "the message is cut short after bit 5"
  expect "{Damaged { position: 5, reason: :unknown_word }}"
    == "the message has bits that mean nothing after bit 5"
}

test "an empty counted segment has no characters" {
  expect Scheme(labels()).decode(bytes_of("11110 000 00001 111")) == "B"
}

test "a path that isn't the cheapest is read, though it's never written" {
  scheme = Scheme([Mode { ..upper(), switches: [latch(28, to: "upper"), shift(29, to: "upper")] }])
  expect scheme.decode(from_hex("E7 40 1F")) == "AB"
  expect scheme.encode("AB").bytes == from_hex("00 7E")
}

// This takes the decoder as the meaning of the modes, so it shares nothing with the planner.
test "no string of up to 10 bits says a text in fewer bits than the encoder does" (seed: u64) {
  scheme = Scheme(draw(seed, each(Scale.small, Scale.small_utf8)).modes)
  for size in 0..=10 {
    for number in 0..1 << size {
      bytes = u16(number << (16 - size)).be_bytes()
      text = scheme.decode_bits(bytes, size) catch _ { continue }
      expect scheme.bits_needed(text) <= size
    }
  }
}

test "any bytes are either refused, or a text that the modes can write" (
  seed: u64,
  bytes: List<u8>,
) {
  scheme = Scheme(draw(seed, each(Scale.all)).modes)
  text = scheme.decode(bytes) catch damaged {
    expect damaged.position < 8 * bytes.size
    return
  }

  expect scheme.bits_needed(text) <= 8 * bytes.size
}

// The text, or the reason and the position, have to be just what the second reader finds.
fn expect_same_reading(scheme: Scheme, modes: [Mode], digits: Str) {
  // The bits past the end are ones, which the decoder mustn't look at.
  bytes = bytes_of("{digits}11111111")
  reading = layout.read(modes, digits) catch damaged {
    expect scheme.decode_bits(bytes, digits.size) fails problem and problem == damaged
    return
  }

  expect scheme.decode_bits(bytes, digits.size) == reading.text
}

test "every string of up to 8 bits is read or refused as the second reader does it" (seed: u64) {
  set_time_limit(120s)
  modes = draw(seed, each(Scale.small, Scale.small_utf8)).modes
  scheme = Scheme(modes)
  for byte in 0..256 {
    for size in 0..=8 {
      if byte % (1 << (8 - size)) == 0 {
        expect_same_reading(scheme, modes, digits_of([u8(byte)])[..size])
      }
    }
  }
}

type Harm = cut | flip | drop | insert

fn harmed(digits: Str, harm: Harm, at: Int) -> Text {
  (before, bit, after) = (digits[..at], digits[at..at + 1], digits[at + 1..])
  match harm {
    :cut => before
    :flip => "{before}{if bit == "0" { 1 } else { 0 }}{after}"
    :drop => "{before}{after}"
    :insert => "{before}{bit}{bit}{after}"
  }
}

test "a damaged message is read or refused as the second reader does it" (seed: u64) {
  sample = draw(seed, each(Scale.all))
  scheme = Scheme(sample.modes)
  var rng = random.new(seed)
  for text in sample.texts {
    digits = digits_of(scheme.encode(text).bytes) catch _ { continue }
    if digits.is_empty() { continue }
    for harm in Harm.all {
      expect_same_reading(scheme, sample.modes, harmed(digits, harm, rng.below(digits.size)))
    }
  }
}

// These are the bytes at the edges of UTF-8's ranges, and the modes' codes.
const edge_bytes: List<u8> = [
  0x00, 0x7f, 0x80, 0x8f, 0x90, 0x9f, 0xa0, 0xbf, 0xc0, 0xc1, 0xc2, 0xdf, 0xe0, 0xe1, 0xed, 0xef,
  0xf0, 0xf1, 0xf4, 0xf5, 0xfe, 0xff,
]

test "bytes that may not be UTF-8 are read or refused as the second reader does it" (seed: u64) {
  // A message's start, and then a latch, a shift or a count.
  (modes, start) = each(
    (lone_utf8(), ""),
    (latched_utf8(), "0000011100"),
    (latched_utf8(), "0000011101"),
    (counted_utf8(count_width: 3), "0100{(seed % 8).to_radix(2, 3)}"),
  )

  scheme = Scheme(modes)
  var rng = random.new(seed)
  for lead in edge_bytes {
    // Most of the later bytes are continuation bytes, or few would get as far as the fourth.
    later = List.filled_by(4, _ => {
      edge_bytes[if rng.below(4) == 0 { rng.below(edge_bytes.size) } else { 2 + rng.below(6) }]
    })

    digits = start + digits_of([lead] + later)
    for size in start.size..=digits.size by 4 { expect_same_reading(scheme, modes, digits[..size]) }
  }
}
