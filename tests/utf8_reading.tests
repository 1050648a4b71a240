// Reading a UTF-8 mode's bytes, whether they're valid or not.

import mixedmodes { Damaged, Scheme }
import ./helpers { bytes_of, from_hex }
import ./samples { counted_utf8, latched_utf8, lone_utf8 }

test "characters are read after a count, a shift or a latch" {
  expect Scheme(counted_utf8()).decode(from_hex("40 3E 28 2A C0")) == "€"
  expect Scheme(latched_utf8()).decode(from_hex("07 7C 27 E6 20 03 EF")) == "A😀B€"
  expect Scheme(latched_utf8()).decode(from_hex("E6 84 B6 85 1E 84 D7 F6 82 EB FC")) == "ЖУК BOX"
}

test "a byte that can't come next is an unknown word, at the start of its character" {
  hex = each("41 80", "41 E0 80", "41 ED A0 80", "41 F4 90 80 80", "41 E2 82 FF", "41 C0 80")
  expect Scheme(lone_utf8()).decode(from_hex(hex)) fails Damaged {
    position: 8,
    reason: :unknown_word,
  }
}

test "bits that stop inside a character are truncated, even if they could begin a code" {
  scheme = Scheme(lone_utf8())
  expect scheme.decode(from_hex("41 E2 82")) fails Damaged { position: 8, reason: :truncated }
  expect scheme.decode_bits(from_hex("41 E2 FF"), 20) fails Damaged {
    position: 8,
    reason: :truncated,
  }

  expect scheme.decode_bits(from_hex("41 FF"), 12) == "A"
}

test "no character is replaced or dropped" {
  scheme = Scheme(lone_utf8())
  expect scheme.decode(from_hex("00 EF BF BD FF 80")) == "\0\u{fffd}"
  expect scheme.decode(from_hex("EF BB BF 41")) == "\u{feff}A"
}

test "a count or the bits can run out inside a character, and the first to do so decides" {
  scheme = Scheme(counted_utf8())
  expect scheme.decode(from_hex("40 2E 28 20")) fails Damaged { position: 0, reason: :unknown_word }
  expect scheme.decode(from_hex("40 3E 28")) fails Damaged { position: 0, reason: :truncated }

  // This count of 2 is too small, but its second byte never comes.
  expect scheme.decode(from_hex("40 2E 28")) fails Damaged { position: 0, reason: :truncated }
}

test "after a shift, the mode's own codes are unknown words" {
  digits = "00000 11101 {each("11111110", "11111111")} 11111"
  expect Scheme(latched_utf8()).decode(bytes_of(digits)) fails Damaged {
    position: 5,
    reason: :unknown_word,
  }
}

test "any two bytes and some more are read just if the standard library calls them UTF-8" {
  scheme = Scheme(lone_utf8())
  (first, more) = (u8(each(0..255)), each("", "80", "BF BF", "80 C0", "7F"))
  for second in 0..255 {
    bytes = concat([[first, u8(second)], from_hex(more)])
    if bytes.utf8() is some(text) {
      expect scheme.decode(bytes) == text
    } else {
      expect scheme.decode(bytes) fails Damaged { .. }
    }
  }
}

test "a message has to be read with the width of count that wrote it" {
  bytes = Scheme(counted_utf8(count_width: 16)).encode("hello").bytes
  expect bytes == from_hex("40 00 56 86 56 C6 C6 F0")
  expect Scheme(counted_utf8(count_width: 16)).decode(bytes) == "hello"
  expect Scheme(counted_utf8(count_width: 8)).decode(bytes) == ""
}
