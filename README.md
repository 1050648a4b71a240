# mixedmodes
This package packs a short text, such as a label or a tiny message, into as few bits as it can. Such
texts mix digits, capitals and the odd symbol, and each kind packs best in its own way. So you
define a *mode* for each kind, with codes that switch among them, as QR codes and teleprinters do.
The package finds the cheapest path through your modes, writes the bits and reads them back. It also
explains its choices, and picks the smallest container that fits.

## Packing a text and reading it back
Add the package to a program with `stet add DIR acme/mixedmodes`, where DIR is this folder.

Make a `Scheme` from your modes once, and use it for any number of texts. Its `encode_to_fit` packs
a text into the smallest of the containers that you list, whose sizes are in bits, and its `decode`
gives the text back. If you have no containers, `encode` uses as few whole bytes as it can.

```stet
import acme/mixedmodes { Mode, Scheme, counted, latch, shift }

fn main() {
  scheme = Scheme([
    Mode {
      name: "upper",
      width: 5,
      alphabet: "ABCDEFGHIJKLMNOPQRSTUVWXYZ ",
      switches: [
        latch(28, to: "lower"),
        shift(29, to: "signs"),
        counted(30, to: "digits", count_width: 4),
      ],
      end_code: 31,
    },
    Mode {
      name: "lower",
      width: 5,
      alphabet: "abcdefghijklmnopqrstuvwxyz ",
      switches: [latch(28, to: "upper"), shift(29, to: "upper")],
    },
    Mode { name: "digits", width: 10, alphabet: "0123456789", group_size: 3 },
    Mode { name: "signs", width: 2, alphabet: "-/#€" },
  ])

  encoded = scheme.encode_to_fit("LOT#20270107 keep Dry", [64, 128, 256])
  Console.print(encoded.explain())
  Console.print(scheme.decode(encoded.bytes))
}
```
```text
at  mode    entry    switch bits  text bits  text
 0  upper   current            0         15  "LOT"
 3  signs   shift              5          2  "#"
 4  digits  counted            9         27  "20270107"
12  lower   latch              5         30  " keep "
18  upper   shift              5          5  "D"
19  lower   current            0         10  "ry"
113 bits + 15 of padding = 128
LOT#20270107 keep Dry
```

demo/main.stet packs labels of your own. Build it with `stet build demo/main.stet -o tmp/demo`, and
try `tmp/demo "BIN A-7" "50% OFF"`.

## Warnings and limits
**Read a message with the modes that wrote it.** Its bits don't say which those were, and other
modes may give another text with no warning. A QR code's counts are wider in its larger sizes, so it
needs a scheme for each class of sizes. To write one, try the schemes from the smallest, each with
its own capacities. To read one, let the container's size choose the scheme, and don't try them in
turn: "hello", written with a count of 16 bits, reads as an empty text with a count of 8.

**Don't pad the bytes yourself.** Zeros that you add can read as characters, so give `encode_to_fit`
the size that you want. If you keep only part of the last byte, read it with `decode_bits`.

**A message that's cut short can read as a shorter text.** There's no checksum, so bits that are
damaged in other ways may also decode to another text.

**A number that's out of range panics unless you check it first.** If a number comes from a file or
a user, pass it to the call below, which returns none if it's out of range. `Size` is part of Stet,
and you import the other three from this package.

| The number | Its range | How to check it |
|-|-|-|
| A `width` or a `count_width` | 1 to 62 | `FieldWidth.of(number)` |
| A `group_size` | 1 to 62 | `GroupSize.of(number)` |
| A switch's code or an `end_code` | 0 or more | `Code.of(number)` |
| A capacity or a `bit_count` | 0 to 2^56 | `Size.of(number)` |

**A container is filled however large it is.** So a huge capacity that stands for "no limit" runs
out of memory if it's chosen. Leave it out, and call `encode` when you catch `TooLong`.

**Only a whole `SchemeError` is promised to print safely.** A `ModeProblem` that you take out of one
may hold a name with characters that aren't safe to print.

**`explain` shows an unsafe character in a mode's name as U+FFFD.** The `segments` have the exact
name.

## Modes
A mode is a series of words of `width` bits, and a message starts in the first mode. Each word is
one of the mode's codes, or else a group of `group_size` characters, which is 1 unless you say
otherwise. Groups take the words that the codes leave, from the lowest up, in the alphabet's order,
so "aa" comes before "ab", and that before "ba".

| Code | What follows it |
|-|-|
| `latch(code, to)` | Words of the other mode, until the next latch |
| `shift(code, to)` | One character of the other mode, and then this mode again |
| `counted(code, to, count_width)` | A count, that many characters of the other mode (or bytes, if it's UTF-8), and then this mode again |
| `end_code` | Only padding |

After a shift or a count, a group can be short, and then takes the fewest bits that hold it. So the
digits above take 10 bits for three, 7 for two and 4 for one. Only the last group is short, and it's
numbered from 0 with no words left for codes. Widths and group sizes go from 1 to 62.

The first mode only takes full groups, and so does a mode that's latched into. So a lone mode of
digits in threes takes "123456", but refuses "1234" as `:no_path`. The way out is a shift from the
mode to itself, such as `shift(1022, to: "digits")`, which carries each character that's left over.
With a width of 10, "1234" then takes 24 bits.

## Padding
Padding is latches until a mode has an end code, and then that code and zeros, cut off where the
container's last byte ends. It needs no room of its own, so a text of 40 bits fits in 40. For that,
the first mode and each mode that a latch leads to must have an end code or a latch. Decoding
ignores everything after an end code, so it reads a QR code's pad bytes as padding.

Padding takes the fewest latches that lead to an end code, however many bits they are, and never a
shift or a count. If several of a mode's latches are equally good, it takes the first declared of
those. Where no latches lead to an end code, it takes each mode's first.

## Fillers
A container's spare bytes are zeros, unless you give `encode_to_fit` a filler. A QR code wants EC 11
there, and a tag in flash memory is best left at FF.

```stet
import acme/mixedmodes { Mode, Scheme, counted }

fn main() {
  capitals = "0123456789ABCDEFGHIJKLMNOPQRSTUVWXYZ $%*+-./:"
  qr = Scheme([
    Mode { name: "header", width: 4, switches: [counted(2, "capitals", 9)], end_code: 0 },
    Mode { name: "capitals", width: 11, alphabet: capitals, group_size: 2 },
  ])

  encoded = qr.encode_to_fit("HELLO WORLD", [72, 104, 128], filler: [0xec, 0x11])
  Console.print(encoded.bytes.map(byte => byte.hex(2)).join(" "))
}
```
```text
20 5b 0b 78 d1 72 dc 4d 43 40 ec 11 ec
```

The spare bytes are the container's whole bytes after the one in which the padding's end code
finishes. They take the filler's bytes in order, from its first, repeated and cut off as needed. It
can have any length and any bytes, and an empty one is the same as none. It needs no room, `explain`
counts it as padding, and decoding isn't told it.

Every other byte is as it is with no filler. So a last byte that's only partly in the container
takes none, and nor does a byte that has some of the padding's latches or end code, where it could
be read as characters. That's so even for a filler like FF that would have finished the code itself.
Where no latches lead to an end code, a filler is accepted and none of it is written.

## UTF-8 modes
`utf8_mode(name, switches, end_code)` declares a mode that holds every character. If the first mode
is one, or has a latch, a shift or a count of at least 3 bits to one, then no text is refused for
its characters. A character that another mode also has goes wherever the whole text comes out
shortest.

```stet
import acme/mixedmodes { Mode, Scheme, latch, shift, utf8_mode }

fn main() {
  scheme = Scheme([
    Mode {
      name: "upper",
      width: 5,
      alphabet: "ABCDEFGHIJKLMNOPQRSTUVWXYZ ",
      switches: [latch(28, to: "bytes"), shift(29, to: "bytes"), shift(30, to: "signs")],
      end_code: 31,
    },
    utf8_mode("bytes", switches: [latch(254, to: "upper")], end_code: 255),
    Mode { name: "signs", width: 2, alphabet: "-/#€" },
  ])

  Console.print(scheme.encode("ЖУК BOX 😀 €").explain())
}
```
```text
at  mode   entry    switch bits  text bits  text
 0  bytes  latch              5         48  "ЖУК"
 3  upper  latch              8         25  " BOX "
 8  bytes  shift              5         32  "😀"
 9  upper  current            0          5  " "
10  signs  shift              5          2  "€"
135 bits + 1 of padding = 136
```

Its words are 8 bits wide, and each of a character's one to four bytes is the word of that value.
Its codes can only be the words that UTF-8 never uses: 192, 193, and 245 to 255. It's a `Mode` with
`is_utf8` set, and is refused if it's given an alphabet, another width or a larger group size. The
other rules for modes apply, padding included.

A character's bytes always stay together:
- As the first mode, or after a latch, it writes whole characters until its next code.
- A shift to it carries one whole character, however many bytes that is.
- A count before it counts bytes, as in a QR code. So a count of 8 bits carries 127 "é" at most, and
  a count of 2 bits can't carry an emoji.

Bytes are read one at a time, and the first fault decides. A byte that can't come next in valid
UTF-8 is an `:unknown_word`, and so is a count that runs out inside a character. Bits that stop
inside a character are `:truncated`. The position is that of the character's first byte or, after a
shift or a count, that of the switch. No character is replaced or dropped, so U+0000, U+FEFF and
U+FFFD are ordinary characters.

## Calls
| Call | What it returns | It fails with |
|-|-|-|
| `Scheme(modes)` | The modes, checked and ready for any number of texts | `SchemeError` |
| `scheme.encode(text)` | An `Encoded`, padded to whole bytes | `Unencodable` |
| `scheme.encode_to_fit(text, capacities, filler)` | An `Encoded` that fills the smallest capacity that holds it. Capacities are in bits, and the filler is optional | `Unencodable`, `TooLong` |
| `scheme.bits_needed(text)` | The fewest bits, without writing them | `Unencodable` |
| `scheme.decode(bytes)` | The text | `Damaged` |
| `scheme.decode_bits(bytes, bit_count)` | The text in the first `bit_count` bits | `Damaged` |
| `encoded.explain()` | A table of the segments, as in the examples | |

An `Encoded` has its `bytes` (highest bit first), its `bit_count` without padding, the `capacity`
that was chosen, and its `segments`.

An `Unencodable` has the `character`, its `position` in characters from 0, its `offset` in bytes,
and a `reason`. That's `:uncovered` if no mode has the character, or `:no_path` if no sequence of
modes gets past it. A `TooLong` has the `bits_needed`.

A `Damaged` has a `reason`, which is `:truncated` or `:unknown_word`, and the `position` in bits of
the first word at fault. For a fault in a count, or in the characters after a shift or a count,
that's the switch.

A `SchemeError` prints as one line. It gives each name as `explain` gives a segment's text: as a
JSON string, with escapes for whatever isn't safe to print. The names in the failure itself are
exactly as you declared them.

Encoding takes time and memory in proportion to the text's length, however wide the counts are, and
more of both for more modes. The 7,089 digits of the largest QR code take about 5 ms, and a million
characters in two modes about 0.4 s and 260 MB.

## What's proved
These hold for all modes, texts, fillers and bytes, with or without UTF-8 modes:
- `Scheme` refuses any modes that have a fault that a `SchemeError` can name, and accepts all
  others. The fault that it names is real.
- No sequence of the declared groups, latches, shifts and counted segments writes the text in fewer
  bits than `bit_count`, while keeping each character whole.
- Decoding what was encoded gives the exact text, from any container. Some or all of the padding can
  be cut off, if `decode_bits` is told how many bits are left.
- A text is `Unencodable` only if no sequence of the modes writes it. The first character that's in
  no mode is reported or, if there's none, the one at which the furthest sequence gets stuck. Its
  `position` and `offset` are right.
- The container is the smallest of those given that holds the text, and `TooLong` means that none
  does.
- The `segments` spell the text, and their bits add up to `bit_count`. Each is a true account of its
  part of the bytes. After them comes the padding, with the filler in the spare bytes and nowhere
  else.
- If any latches lead from where the text ends to an end code, the padding takes the fewest that do,
  as far as there's room. Each of the container's whole bytes after that code has the filler. A
  latch is only passed over for one that's declared later if that one is better.
- A filler never changes whether a text fits, or its bit count, segments or container.
- If decoding returns a text, the bits begin with a way to write that text in the declared modes.
  What's left is nothing, part of a latch or an end code, or a whole end code and then anything at
  all. Other bits are refused, with the reason and position of their first fault.
- `Scheme`, encoding and decoding always end. `Scheme` and decoding never panic, and nor does
  encoding, apart from one check at run time: that no path it tries has more than 2^56 bits.

These are also proved of UTF-8 modes:
- If the first mode is one, or has a latch, a shift or a count of at least 3 bits to one, no text is
  `Unencodable`. With one declared anywhere, no character is `:uncovered`.
- A character is written as its bytes in UTF-8, as Stet's standard library defines it. When
  decoding, a byte is accepted as part of a character only if it can come next in valid UTF-8.

## Where the proofs stop
- They don't say that damage is noticed, or cover padding that you add or replace yourself.
- They don't cover running out of memory, or how long a call takes.
- They have their own definition of the bit layout, in core/. It says what a group, a switch, a
  count and the padding are, which bytes are spare, and which fault comes first. That it's the
  layout described above is only tested.
- They begin at the `Mode` records and end at the returned values, so they don't cover `latch`,
  `shift`, `counted` and `utf8_mode`, or anything that's printed.
- They don't cover a number that's out of range, such as a width of 63 or a negative capacity. That
  panics in your code before the package sees it, unless you check it with a call such as
  `FieldWidth.of`.

## What's only tested
These are checked on examples and on drawn, or randomly generated, inputs, and aren't proved:
- The layout is the one described above. A second reader, written from this page, has to find
  the same text, segments and padding in drawn messages, and the same text or fault in damaged ones.
  There are also examples by hand and from QR codes, and stored labels that must go on reading the
  same.
- A filler goes where this page says, and only replaces zeros. Drawn modes and fillers are
  compared with a slow model.
- `explain` prints the segments and their totals, and each failure has the right wording.
- A `SchemeError` prints as one safe line, whatever characters its names have.
- `encode` and `encode_to_fit` choose the same segments for a text.
- Long texts are prompt. A script packs 100,000 characters in each of 60 drawn sets of modes, of
  which 20 have a UTF-8 mode.

The bit counts and the accepted modes are also compared with slow models, and the bit counts with
every string of up to 10 bits that the decoder accepts. Drawn modes have words, groups and counts up
to the limit of 62, and drawn texts have up to several hundred characters. Half of the drawn
sets have UTF-8 modes. The padding's latches are also compared with a slow model, on drawn modes
that have many latches and few end codes.
