# mixedmodes
Packs short text into the fewest bits by switching among character modes that you define, as QR
codes and teleprinters do. It weighs lasting switches against one-character shifts and counted
segments, writes the bits, reads them back, explains its choices, and picks the smallest container
that fits.

Add it to a program with `stet add DIR acme/mixedmodes`, where DIR is this folder.

```stet
import acme/mixedmodes { Mode, Scheme, counted, latch, shift }

fn main() {
  scheme = Scheme([
    Mode {
      name: "upper",
      width: 5,
      alphabet: "ABCDEFGHIJKLMNOPQRSTUVWXYZ ",
      switches: [
        latch(28, to: "lower"),
        shift(29, to: "signs"),
        counted(30, to: "digits", count_width: 4),
      ],
      end_code: 31,
    },
    Mode {
      name: "lower",
      width: 5,
      alphabet: "abcdefghijklmnopqrstuvwxyz ",
      switches: [latch(28, to: "upper"), shift(29, to: "upper")],
    },
    Mode { name: "digits", width: 10, alphabet: "0123456789", group_size: 3 },
    Mode { name: "signs", width: 2, alphabet: "-/#€" },
  ])

  encoded = scheme.encode_to_fit("LOT#20270107 keep Dry", [64, 128, 256])
  Console.print(encoded.explain())
  Console.print(scheme.decode(encoded.bytes))
}
```
```text
at  mode    entry    switch bits  text bits  text
 0  upper   current            0         15  "LOT"
 3  signs   shift              5          2  "#"
 4  digits  counted            9         27  "20270107"
12  lower   latch              5         30  " keep "
18  upper   shift              5          5  "D"
19  lower   current            0         10  "ry"
113 bits + 15 of padding = 128
LOT#20270107 keep Dry
```

demo/main.stet packs labels of your own. Build it with `stet build demo/main.stet -o tmp/demo`, and
try `tmp/demo "BIN A-7" "50% OFF"`.

## Modes
A mode is a series of words of `width` bits, and a message starts in the first mode. Each word is
one of the mode's codes, or else a group of `group_size` characters, which is 1 unless you say
otherwise. Groups take the words that the codes leave, from the lowest up, in the alphabet's order,
so "aa" comes before "ab", and that before "ba".

| Code | What follows it |
|-|-|
| `latch(code, to)` | Words of the other mode, until the next latch |
| `shift(code, to)` | One character of the other mode, and then this mode again |
| `counted(code, to, count_width)` | A count, that many characters of the other mode, and then this mode again |
| `end_code` | Only padding |

After a shift or a count, a group can be short, and then takes the fewest bits that hold it. So the
digits above take 10 bits for three, 7 for two and 4 for one. Only the last group is short, and it's
numbered from 0 with no words left for codes. A mode that's latched into only has full groups.
Widths and group sizes go from 1 to 62.

Padding is latches until a mode has an end code, and then that code and zeros, cut off where the
container's last byte ends. Of a mode's latches, it takes the one that's declared first. It needs no
room of its own, so a text of 40 bits fits in 40. For that, the first mode and each mode that a
latch leads to must have an end code or a latch.

## Calls
| Call | What it returns | It fails with |
|-|-|-|
| `Scheme(modes)` | The modes, checked and ready for any number of texts | `SchemeError` |
| `scheme.encode(text)` | An `Encoded`, padded to whole bytes | `Unencodable` |
| `scheme.encode_to_fit(text, capacities)` | An `Encoded` that fills the smallest capacity that holds it. Capacities are in bits | `Unencodable`, `TooLong` |
| `scheme.bits_needed(text)` | The fewest bits, without writing them | `Unencodable` |
| `scheme.decode(bytes)` | The text | `Damaged` |
| `scheme.decode_bits(bytes, bit_count)` | The text in the first `bit_count` bits | `Damaged` |
| `encoded.explain()` | The table above | |

An `Encoded` has its `bytes` (highest bit first), its `bit_count` without padding, the `capacity`
that was chosen, and its `segments`. An `Unencodable` has the `character`, its `position` in
characters from 0, its `offset` in bytes, and a `reason`: `:uncovered` if no mode has it, or
`:no_path` if no sequence of modes gets past it.

Don't pad the bytes yourself, since zeros may be characters: give `encode_to_fit` the size that you
want. If you keep only part of the last byte, read it with `decode_bits`. There's no checksum, so
damaged bits may decode to another text.

Encoding takes time in proportion to the text's length times its longest possible counted segment.
The 7,089 digits of the largest QR code take about 0.6 s, and a million characters with no counted
segments about 0.4 s and 250 MB.

## What's proved
For every scheme and every text:
- No sequence of the declared groups, latches, shifts and counted segments writes the text in fewer
  bits than `bit_count`.
- Decoding what was encoded gives the exact text, from any container, with all, some or none of the
  padding.
- A text is `Unencodable` only if no sequence of the modes writes it. If some character is in no
  mode, the first such character is reported, with its position.
- The container is the smallest of those given that holds the text, and `TooLong` means that none
  does.
- Encoding and decoding always end, and no bytes can make decoding panic, short of running out of
  memory.

## What's only tested
- That encoding doesn't panic. Its indexes and sums are checked at run time.
- That `Scheme` accepts all good modes, and says what's wrong with bad ones.
- That the bits are laid out as described above, by hand and against examples of QR codes.
- That the segments and `explain` describe the bits that were written.
- The `offset` of a refused character, and that a `:no_path` position is one that some path reaches.
- Which damaged bits are refused, and the position that's given for them.

The bit counts are also compared with a slow model on random modes, and with every string of up to
10 bits that the decoder accepts.
