// How many bits a text takes, and which texts are refused.

import mixedmodes { Mode, Scheme, Unencodable, latch, shift }
import ./drawn { Scale, draw }
import ./model
import ./samples { labels, qr, upper }

test "a shift suits one character, and a latch suits several" {
  scheme = Scheme(labels())
  expect scheme.bits_needed("") == 0
  expect scheme.bits_needed("AB") == 10
  expect scheme.bits_needed("aBc") == 5 + 5 + (5 + 5) + 5

  // The way back to upper takes two latches, which only pays from the third capital.
  expect scheme.bits_needed("aBC") == 5 + 5 + 2 * (5 + 5)
  expect scheme.bits_needed("aBCD") == 5 + 5 + (5 + 7) + 3 * 5
}

test "a counted segment suits a run, and is split when its count is full" {
  scheme = Scheme(labels())
  expect scheme.bits_needed("#") == 5 + 3
  expect scheme.bits_needed("##") == 5 + 3 + 2 * 3
  expect scheme.bits_needed("#".repeat(7)) == 5 + 3 + 7 * 3
  expect scheme.bits_needed("#".repeat(8)) == (5 + 3 + 7 * 3) + (5 + 3)
}

test "digits only get a segment of their own when it pays" {
  scheme = Scheme(qr())
  expect scheme.bits_needed("a12345b") == 4 + 8 + 7 * 8
  expect scheme.bits_needed("a123456b") == 2 * (4 + 8 + 8) + (4 + 10 + 2 * 10)
}

test "a shift into a grouped mode takes the bits of one character" {
  scheme = Scheme([
    Mode { name: "text", width: 2, alphabet: "a", switches: [shift(2, to: "digits")], end_code: 3 },
    Mode { name: "digits", width: 10, alphabet: "0123456789", group_size: 3 },
  ])

  expect scheme.bits_needed("7") == 2 + 4
}

test "the first character that no mode has is reported by position" {
  scheme = Scheme(labels())
  missing = Unencodable { character: '?', position: 3, offset: 6, reason: :uncovered }
  expect scheme.bits_needed("A€é?B*") fails problem and problem == missing
  expect "{missing}" == "no mode has '?' (U+003F) at position 3"

  // It's reported even if the paths stop sooner, here at the odd digit.
  expect scheme.bits_needed("1A?") fails Unencodable { position: 2, reason: :uncovered, .. }
}

test "a character that no path gets past is reported by position" {
  odd_digit = Unencodable { character: '3', position: 3, offset: 4, reason: :no_path }
  expect Scheme(labels()).bits_needed("é123A") fails problem and problem == odd_digit
  expect "{odd_digit}" == "no sequence of modes gets past '3' (U+0033) at position 3"

  one_way = Scheme([
    Mode { name: "first", width: 1, alphabet: "a", switches: [latch(1, to: "second")] },
    Mode { name: "second", width: 1, alphabet: "b", end_code: 1 },
  ])

  expect one_way.bits_needed("aabba") fails Unencodable { position: 4, reason: :no_path, .. }
}

test "a mode that no switch leads to is accepted, but no path gets to its characters" {
  scheme = Scheme([upper(), Mode { name: "digits", width: 4, alphabet: "0123456789" }])
  expect scheme.encode("AB7") fails Unencodable { position: 2, reason: :no_path, .. }
  expect scheme.encode("A7?") fails Unencodable { position: 2, reason: :uncovered, .. }
}

test "a character is a code point, so nothing is normalized and case matters" {
  scheme = Scheme([Mode { name: "accents", width: 2, alphabet: "e\u{e9}", end_code: 3 }])
  expect scheme.encode("\u{e9}").bytes == [0x70]
  expect scheme.encode("\u{e9}e\u{301}") fails problem
    and problem == Unencodable { character: '\u{301}', position: 2, offset: 3, reason: :uncovered }
  expect scheme.encode("É") fails Unencodable { position: 0, reason: :uncovered, .. }
}

test "the first mode only takes full groups, unless it has a shift to itself" {
  digits = Mode { name: "digits", width: 10, alphabet: "0123456789", group_size: 3, end_code: 1023 }
  expect Scheme([digits]).bits_needed("123456") == 20
  expect Scheme([digits]).encode("1234") fails Unencodable { position: 3, reason: :no_path, .. }

  scheme = Scheme([Mode { ..digits, switches: [shift(1022, to: "digits")] }])
  (text, bit_count) = each(("1234", 24), ("12345", 38))
  encoded = scheme.encode(text)
  expect encoded.bit_count == bit_count and scheme.decode(encoded.bytes) == text
}

test "it agrees with a slow model, on random modes" (seed: u64) {
  sample = draw(seed, each(Scale.all))
  modes = sample.modes
  scheme = Scheme(modes)
  for text in sample.texts {
    characters = text.char_list()
    costs = model.prefix_costs(modes, characters)
    uncovered = characters.find_where(c => not modes.any(mode => model.has(mode, c)))
    if costs[characters.size] is some(cost) {
      expect scheme.bits_needed(text) == cost
    } else {
      position = uncovered else costs.find_last_where(cost => cost is not none)
      expect scheme.bits_needed(text) fails problem
        and problem.position == position
        and (problem.reason is :uncovered) == (uncovered is not none)
    }
  }
}
