// Filling a container's spare bytes.

import mixedmodes { Encoded, Mode, Scheme, TooLong, utf8_mode }
import ./drawn { Scale, draw }
import ./helpers { filled, from_hex }
import ./layout { digits_of }
import ./model
import ./samples { labels, letters_and_figures, lone_utf8, qr, upper }

// A QR code's modes, with its bytes in UTF-8.
fn qr_scheme() -> Scheme { Scheme(qr()[..3] + [utf8_mode("byte")]) }

fn capitals() -> Scheme { Scheme([upper()]) }

test "the smallest container is filled, and the explanation counts the filler as padding" {
  encoded = qr_scheme().encode_to_fit("HELLO WORLD", [72, 104, 128], filler: [0xec, 0x11])
  expect encoded.capacity == 104
  expect encoded.bytes == from_hex("20 5B 0B 78 D1 72 DC 4D 43 40 EC 11 EC")
  expect encoded.explain().ends_with("\n74 bits + 30 of padding = 104")
  expect qr_scheme().decode(encoded.bytes) == "HELLO WORLD"
}

test "an empty filler is the same as none" {
  plain = qr_scheme().encode_to_fit("HELLO WORLD", [72, 104, 128])
  expect plain.bytes == from_hex("20 5B 0B 78 D1 72 DC 4D 43 40 00 00 00")
  expect qr_scheme().encode_to_fit("HELLO WORLD", [72, 104, 128], filler: []) == plain
}

test "the first spare byte takes the filler's first, at an even position or an odd one" {
  expect filled(qr_scheme(), "01234567", 128, "EC 11")
    == "10 20 0C 56 61 80 EC 11 EC 11 EC 11 EC 11 EC 11"
  expect filled(qr_scheme(), "€", 64, "EC 11") == "40 3E 28 2A C0 EC 11 EC"
}

test "a last byte that's only partly in the container takes no filler" {
  expect filled(qr_scheme(), "HELLO WORLD", each(97, 100, 103), "EC 11")
    == "20 5B 0B 78 D1 72 DC 4D 43 40 EC 11 00"
}

test "a filler needs no room" {
  expect filled(qr_scheme(), "HELLO WORLD", each(74..=80), "EC 11")
    == "20 5B 0B 78 D1 72 DC 4D 43 40"
  expect qr_scheme().encode_to_fit("HELLO WORLD", [72], filler: [0xec, 0x11]) fails TooLong {
    bits_needed: 74,
  }

  expect filled(capitals(), "", 0, "FF") == ""
}

test "a filler is repeated, or cut off" {
  expect filled(capitals(), "AB", 40, "FF") == "00 7E FF FF FF"
  expect filled(capitals(), "AB", 40, "DE AD BE EF") == "00 7E DE AD BE"
}

test "a filler waits for an end code that crosses into the next byte" {
  expect filled(capitals(), "ABC", 40, "DE AD BE EF") == "00 45 F0 DE AD"
  expect filled(capitals(), "ABC", 40, "FF") == "00 45 F0 FF FF"
  expect filled(capitals(), "ABC", 24, "DE AD BE EF") == "00 45 F0"

  // The text takes 21 bits, so the second zero byte has the last bit of the end code.
  expect filled(qr_scheme(), "00", 48, "EC 11") == "10 08 00 00 EC 11"

  // Without the wait, these would have been the bytes.
  expect capitals().decode(from_hex("00 45 DE AD BE")) fails _
}

test "a filler waits for an end code that has a byte to itself" {
  expect filled(capitals(), "ABCDEFGH", 48, "07") == "00 44 32 14 C7 F8"
  expect filled(capitals(), "ABCDEFGH", 56, "07") == "00 44 32 14 C7 F8 07"
  expect filled(qr_scheme(), "", 32, "EC 11") == "00 EC 11 EC"
  expect filled(Scheme(lone_utf8()), "hi", 40, "21") == "68 69 FF 21 21"

  // Without the wait, these would have been the bytes.
  expect capitals().decode(from_hex("00 44 32 14 C7 07")) == "ABCDEFGHA"
}

test "a filler waits for all of a wide end code, even if it's zeros" {
  scheme = Scheme([Mode { name: "wide", width: 20, alphabet: "a", end_code: 0 }])
  expect filled(scheme, "a", 56, "EC 11") == "00 00 10 00 00 EC 11"
}

test "a filler waits for the latches that lead to an end code" {
  // That's a latch and "a", two more latches, and an end code that finishes at bit 27.
  expect filled(Scheme(labels()), "a", 48, "EC 11") == "D8 7F 93 E0 EC 11"
}

test "padding that's latches all the way leaves no byte spare" {
  scheme = Scheme(letters_and_figures())
  expect filled(scheme, "b", 32, "EC 11") == "75 AD 6B 5A"
}

test "a filler changes just the bytes that the model does" (
  seed: u64,
  spare: u8,
  filler: List<u8>,
) {
  sample = draw(seed, each(Scale.all))
  scheme = Scheme(sample.modes)
  for text in sample.texts {
    needed = scheme.bits_needed(text) catch _ { continue }
    capacity = needed + spare
    plain = scheme.encode_to_fit(text, [capacity + 8, capacity])
    last_mode = layout.read(sample.modes, digits_of(plain.bytes)[..needed]).mode
    bytes = model.with_filler(sample.modes, last_mode, plain.bytes, needed, capacity, filler)
    expect scheme.encode_to_fit(text, [capacity + 8, capacity], filler)
      == Encoded { ..plain, bytes }
  }
}

test "a filler only replaces zeros, and is never read" (seed: u64, spare: u8, filler: List<u8>) {
  sample = draw(seed, each(Scale.all))
  scheme = Scheme(sample.modes)
  for text in sample.texts {
    needed = scheme.bits_needed(text) catch _ { continue }
    plain = scheme.encode_to_fit(text, [needed + spare]).bytes
    bytes = scheme.encode_to_fit(text, [needed + spare], filler).bytes
    for i, byte in plain { expect bytes[i] == byte or byte == 0 }
    expect layout.read(sample.modes, digits_of(bytes)).text == text
    for size in needed..=8 * bytes.size { expect scheme.decode_bits(bytes, size) == text }
  }
}
