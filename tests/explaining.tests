// The segments that are reported, and that they're the ones in the bits.

import json
import mixedmodes { Encoded, Mode, Scheme, Segment }
import ./drawn { Scale, draw }
import ./helpers { every_character }
import ./model
import ./samples { labels, qr }

test "each kind of segment is explained" {
  expect Scheme(labels()).encode_to_fit("BIN#A4217/é😀 ofX", [64, 128]).explain() == """
    at  mode    entry    switch bits  text bits  text
     0  upper   current            0         15  "BIN"
     3  signs   shift              5          3  "#"
     4  upper   current            0          5  "A"
     5  digits  latch              5         14  "4217"
     9  upper   latch              7          0  ""
     9  signs   counted            8          9  "/é😀"
    12  lower   latch              5         15  " of"
    15  upper   shift              5          5  "X"
    101 bits + 27 of padding = 128
    """
}

test "an empty text has no segments" { expect Scheme(labels()).encode("").segments == [] }

test "a character that can't be printed doesn't break the table" {
  expect Scheme(qr()).encode("a\n").explain() == """
    at  mode  entry    switch bits  text bits  text
     0  byte  counted           12         16  "a\\n"
    28 bits + 4 of padding = 32
    """
}

test "a mode's name is exact in a segment, and safe to print in the table" {
  encoded = Scheme([Mode { name: "a\nb", width: 1, alphabet: "x", end_code: 1 }]).encode("x")
  expect encoded.segments.map(segment => segment.mode) == ["a\nb"]

  table = encoded.explain()
  expect table.lines().size == 3 and table.lines()[1].words().get(1) == "a\u{fffd}b"
}

test "the bits up to the end of each segment decode to the text up to there" (seed: u64) {
  sample = draw(seed, each(Scale.all))
  modes = sample.modes
  scheme = Scheme(modes)
  for text in sample.texts {
    encoded = scheme.encode(text) catch _ { continue }
    var so_far = "", bit_count = 0, lasting = modes[0].name
    for segment in encoded.segments {
      expect segment.position == so_far.char_count()
      mode = model.named(modes, segment.mode)
      expect segment.text.char_list().all(character => model.has(mode, character))
      if segment.entry is :latch { lasting = segment.mode }
      if segment.entry is :current { expect segment.mode == lasting and segment.switch_bits == 0 }

      so_far.add(segment.text)
      bit_count += segment.switch_bits + segment.text_bits
      expect scheme.decode_bits(encoded.bytes, bit_count) == so_far
    }

    expect so_far == text and bit_count == encoded.bit_count
  }
}

test "the table has a line with each segment's fields, and then the totals" (seed: u64, spare: u8) {
  sample = draw(seed, each(Scale.all))
  scheme = Scheme(sample.modes)
  for text in sample.texts {
    needed = scheme.bits_needed(text) catch _ { continue }
    encoded = scheme.encode_to_fit(text, [needed + spare])
    table = encoded.explain()
    lines = table.lines()
    expect lines.size == encoded.segments.size + 2
    for i, segment in encoded.segments {
      line = lines[i + 1]
      quote = line.find_or_end('"')
      expect json.decode<Text>(line[quote..]) == segment.text
      expect line[..quote].words().list().join(" ")
        == "{segment.position} {segment.mode} {segment.entry.name} "
          + "{segment.switch_bits} {segment.text_bits}"
    }

    expect lines.last() == "{needed.with_noun("bit")} + {spare} of padding = {needed + spare}"
  }
}

test "a control character or an invisible mark is shown as an escape, and isn't lost" {
  expect Scheme(qr()).encode("\u{7f}\u{9b}").explain().contains(`"\u007f\u009b"`)

  segment = Segment {
    mode: "any",
    entry: :current,
    text: every_character(),
    position: 0,
    switch_bits: 0,
    text_bits: 0,
  }

  table = Encoded { bytes: [], bit_count: 0, capacity: 0, segments: [segment] }.explain()
  line = table.lines()[1]
  expect json.decode<Text>(line[line.find_or_end('"')..]) == segment.text
}
