// Labels as they were written by the first version. Somebody may still have them, so they have to
// read the same for good. Add to them, but don't change them or the modes in samples.stet.
//
// They're only decoded, since the encoder may break a tie between two paths another way.

import mixedmodes { Mode, Scheme }
import ./helpers { from_hex }
import ./samples { labels, qr, tags }

fn read(modes: [Mode], hex: Str) -> Text { Scheme(modes).decode(from_hex(hex)) }

test "stored labels still read" {
  (hex, text) = each(
    ("f8000000", ""),
    ("07c00000", "A"),
    ("dcd0561b", "shelf"),
    ("e143793e", "2027"),
    ("f3687b99776be0000000000000000000", "#.-/€é!😀#."),
    ("d87f90221fc000000000000000000000", "aBCD"),
    ("db1f4dfca1b021f2694423f7b24b3fc9", "lot 20270107 KEEP dry"),
    ("0a1bae2a2393ccdfbd9a413a585d80cc0ce7bf80c9d7f000", "BIN 4217/é😀 fragile Glass 00#"),
  )

  expect read(labels(), hex) == text
}

test "stored QR data still reads" {
  expect read(qr(), "100b18") == "99"
  expect read(qr(), "40352e92010280c566a6920765e3f695d59b0f7002d8") == "Ré 0123456789 ABCDEFGHIJ-42"
}

test "a stored tag that's padded with each mode's first latch still reads" {
  expect read(tags(), "0bafce739ce7") == "BOX"
}
