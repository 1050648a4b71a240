// What the padding is, and which latches it takes.

import mixedmodes { Mode, Scheme, Switch, counted, latch, shift, utf8_mode }
import ./drawn { maze }
import ./helpers { bytes_of, filled }
import ./layout { digits_of }
import ./model
import ./samples { labels, letters_and_figures, tags, upper }

// From "a", "b" is a longer way to an end code than "c" or "d".
fn fork(switches: [Switch]) -> List<Mode> {
  [
    Mode { name: "a", width: 4, alphabet: "xy", switches },
    Mode { name: "b", width: 4, alphabet: "12", switches: [latch(9, to: "c")] },
    Mode { name: "c", width: 4, alphabet: "+-", end_code: 14 },
    Mode { name: "d", width: 4, alphabet: "*/", end_code: 15 },
  ]
}

test "padding is the end code and zeros, or latches where there's no end code" {
  scheme = Scheme(labels())
  expect scheme.encode("").bytes == []
  expect scheme.encode("AB").bytes == bytes_of("00000 00001 11111 0")
  expect scheme.encode("a").bytes == bytes_of("11011 00001 11111 1")

  // These fill their bytes, so they have no padding at all.
  expect scheme.encode("#").bytes == bytes_of("11101 011")
}

test "the padding takes an end code before any latch" {
  scheme = Scheme([
    Mode { name: "a", width: 3, switches: [latch(6, to: "b"), latch(1, to: "a")] },
    Mode { name: "b", width: 2, switches: [latch(1, to: "a")], end_code: 2 },
  ])

  expect scheme.encode_to_fit("", [8]).bytes == bytes_of("110 10 000")
}

test "padding latches to a mode that has an end code" {
  expect Scheme(labels()).encode_to_fit("a", [32]).bytes
    == bytes_of("11011 00001 11111 1100100 11111 00000")
}

test "with no end code anywhere, padding is latches all the way" {
  scheme = Scheme(letters_and_figures())
  encoded = scheme.encode_to_fit("b", [13])
  expect encoded.bytes == bytes_of("01 11 010 11 010 11 01")
  expect scheme.decode(encoded.bytes) == "b"
}

test "padding gets to an end code that the first latches never lead to" {
  scheme = Scheme(tags())
  expect scheme.bits_needed("BOX") == 15
  expect filled(scheme, "BOX", 48, "FF") == "0B AF DF FF FF FF"
  expect filled(scheme, "BOX", 48, "") == "0B AF DF 00 00 00"
  expect filled(scheme, "BOX", 16, each("FF", "")) == "0B AF"
  expect filled(scheme, "Box", 56, "DE AD") == "0F 1D 7E F8 DE AD DE"
  expect filled(scheme, "BOX 12", 56, "FF") == "0B AF AE 89 78 FF FF"
}

test "padding takes the fewest latches, and the first declared of those that are equally good" {
  (to_b, to_c, to_d) = (latch(5, to: "b"), latch(6, to: "c"), latch(7, to: "d"))
  expect filled(Scheme(fork([to_b, to_d, to_c])), "y", 32, "AA") == "17 F0 AA AA"
  expect filled(Scheme(fork([to_b, to_c, to_d])), "y", 32, "AA") == "16 E0 AA AA"
}

test "latches are counted, not bits" {
  var modes = fork([latch(5, to: "b"), latch(7, to: "d")])
  modes[3].width = 16
  expect filled(Scheme(modes), "y", 32, "AA") == "17 00 0F AA"
}

test "shifts and counts are never padding" {
  modes = fork([shift(7, to: "d"), counted(6, to: "c", count_width: 4), latch(5, to: "b")])
  expect filled(Scheme(modes), "y", 32, "AA") == "15 9E AA AA"
}

test "padding can latch through a UTF-8 mode, and be cut off there" {
  scheme = Scheme([
    Mode { ..upper(), switches: [latch(28, to: "bytes")], end_code: none },
    utf8_mode("bytes", switches: [latch(254, to: "end")]),
    Mode { name: "end", width: 3, end_code: 5 },
  ])

  expect filled(scheme, "AB", 52, "EC 11") == "00 79 FD 40 EC 11 00"
  expect filled(scheme, "AB", 20, "EC 11") == "00 79 FD"
}

test "where no latches lead to an end code, padding takes each mode's first" {
  var modes = tags()
  modes[2].end_code = none
  expect filled(Scheme(modes), "BOX", 48, "FF") == "0B AF CE 73 9C E7"

  cut_off = fork([shift(7, to: "d"), latch(9, to: "a"), latch(8, to: "a")])
  expect filled(Scheme(cut_off), "y", 32, "AA") == "19 99 99 99"
}

test "if any latches lead to an end code, the fewest are taken, and then comes the filler" (
  seed: u64,
  filler: [u8; 3],
) {
  modes = maze(seed)
  scheme = Scheme(modes)
  for text in modes.map(mode => mode.alphabet.repeat(20)) {
    needed = scheme.bits_needed(text) catch _ { continue }

    // No way to an end code takes more than eight words of 12 bits.
    bytes = scheme.encode_to_fit(text, [needed.round_up(8) + 128], filler).bytes
    digits = digits_of(bytes)
    unpadded = layout.read(modes, digits[..needed])
    way = model.way_to_end(modes, unpadded.mode) else continue

    padded = layout.read(modes, digits)
    expect padded.text == text and padded.mode.end_code is not none
    expect padded.segments.size == unpadded.segments.size + way.size

    used =
      padded.segments.sum(segment => segment.switch_bits + segment.text_bits) + padded.mode.width
    spare = bytes[used.ceil_div(8)..]
    expect spare.size >= 4 and spare.chunks(3).all(chunk => filler.starts_with(chunk))
  }
}

test "padding through a maze is the model's, and can be cut off anywhere" (
  seed: u64,
  spare: u8,
  filler: List<u8>,
) {
  modes = maze(seed)
  scheme = Scheme(modes)
  for text in modes.map(mode => mode.alphabet.repeat(20)) {
    needed = scheme.bits_needed(text) catch _ { continue }
    plain = scheme.encode_to_fit(text, [needed + spare]).bytes
    digits = digits_of(plain)
    last_mode = layout.read(modes, digits[..needed]).mode
    expect digits[needed..] == layout.padding(modes, last_mode, digits.size - needed)

    bytes = scheme.encode_to_fit(text, [needed + spare], filler).bytes
    expect bytes == model.with_filler(modes, last_mode, plain, needed, needed + spare, filler)
    for size in needed..=8 * bytes.size { expect scheme.decode_bits(bytes, size) == text }
  }
}
