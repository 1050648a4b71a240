# Reviews

## 2027-01-07, after fillers were added
**No bug found.**

### What was tried
The package was called from programs that aren't committed, as a user would call it.
- 60,000 drawn sets of modes, against a model in Python. About 40,000 were valid, and each of those
  got six texts and six strings of arbitrary bits. They had up to five modes, widths, groups and
  counts up to 62, empty alphabets, UTF-8 modes, control characters, fillers, and containers within
  a bit of the text's size. Every bit count, container, refusal, byte of padding, decoded text and
  fault agreed, and each explanation spelled its text and added up.
- The ticket's five cases and README.md's three examples, which come out as written.
- The builds from before and after fillers, on 200,000 labels with no filler. Their bytes had the
  same checksum, and their times couldn't be told apart on a noisy machine. A caller that passes
  `Scheme.encode_to_fit` as a function of three arguments still works.
- A million characters, an alphabet of all of Unicode, a container of 16 MB, and explaining 200,000
  combining marks, flags or joiners. Each call took under half a second. With 300 modes that all
  latch to each other, 1,000 characters took 5 s.

### For the owner to decide
These all follow from README.md or NOTES.md, so they aren't counted as bugs, but each could hurt a
user. Scheme U is the ticket's: width 5, A to Z and then space, end code 31.

1. **A message that's cut short can read as a shorter text, with no warning.** In U, the first five
   bytes of "ABCDEFGHIJ" decode to "ABCDEFGH". It happens if the cut falls between words, or inside
   one that begins like an end code or a latch. It's the price of padding needing no room.
2. **Zeros that the package didn't write can read as characters.** In U, "ABCDEFGH" takes five bytes
   and has no end code, so from a ten-byte field that's otherwise zeros it reads as
   "ABCDEFGHAAAAAAAA". In a mode of the digits, with width 4 and end code 15, "123" in 12 bits is
   12 3F. If just those 12 bits are stored, and come back as 12 30, `decode` gives "1230". The user
   has to know to call `encode_to_fit` and `decode_bits`.
3. **A filler can be dropped with no warning, even if the modes have an end code.** This is wider
   than question 2 in NOTES.md suggests, since padding only follows each mode's first latch. Take
   three modes of width 2: "a" has "xy" and the latches 2 to "b" and 3 to "c", "b" has "12" and the
   latch 2 to "a", and "c" has "+-" and the end code 3. In 32 bits with the filler FF, "y" is
   6A AA AA AA, though "y+" is 73 FF FF FF. With a's latches declared the other way round, "y" is
   7C FF FF FF.
4. **The byte after the text doesn't always take the filler** (question 1 in NOTES.md). In U, "ABC"
   in 40 bits with FF is 00 45 F0 FF FF. The ticket can be read as wanting FF in the third byte,
   which would be harmless there. With some other fillers it would change the text.
5. **A number that's out of range stops the program, and isn't a failure that can be caught.** A
   width of 0 or 63 panics where the caller builds the `Mode`, so a program that reads modes from a
   file has to check them first. A capacity of 2^56, meant as "no limit", runs out of memory if it's
   chosen.

## 2027-01-07, a second look
**No bug found.** The five points above are still open.

### What was tried
This looked where the first review didn't, from programs that aren't committed.
- **Real formats.** 6,288 QR messages, with all three classes of count width, runs at the limits of
  the smallest class's counts, and 0 to 5 spare bytes. Each had the fewest bits, and the bytes that
  the QR rules give for its segments, by a model in Python. Aztec's "Code 2D!" came out in its 56
  bits, and teleprinter modes with no end code read back too.
- **Known answers.** 20,000 messages were built by walking through drawn modes, most with many ties.
  Each decoded to its text, and encoding that text never took more bits. Reordering the later modes,
  the switches and the alphabets kept the bit count, and a message used as its own filler read back.
  Cutting 1,500 of them at every bit gave the start of the text or `:truncated`, and nothing else.
- **Old versions.** On 60,000 texts in modes with alphabets, the bytes, explanations and refusals
  were the same as those of the first version (8c0b3a9) and the last one before UTF-8 (2708a42).
- **As a dependency.** After `stet add`, `stet prove deps` passes. A `Scheme` gives the same answers
  as a constant, and when 64 tasks share it. Builds for JavaScript and Python agreed on 2,000 texts,
  with words and counts of 62 bits.
- **Times, changing one thing at a time:** group size, count width, the order of the modes, unused
  modes, 4,096 switches, a million capacities and a million segments. The slowest encoding took
  1.6 s. A ring of 160 latches is 9 times slower if it's declared backward, at 0.4 s for 2,000
  characters.
- Odd mode names, empty texts and lists of capacities, and the demo with invalid UTF-8 and escapes.

### For the owner to decide
These aren't counted as bugs either, since nothing rules them out.

6. **A QR message that's read with the wrong class's scheme can come back empty, with no warning.**
   NOTES.md says to make a scheme for each class of sizes, and try them from the smallest. That's
   safe for writing, but not for reading. Take a header of width 4 with end code 0, whose code 4 is
   counted to a UTF-8 mode. With a count of 16 bits, "hello" is 40 00 56 86 56 C6 C6 F0. With a
   count of 8 bits, those bytes decode to "". The reader has to choose its scheme by the container's
   size, and no page says so.
7. **A lone mode of digits in threes is accepted, but refuses any text whose length isn't a multiple
   of 3.** With width 10 and end code 1023, "1234" is `:no_path` at "4". NOTES.md gives this rule,
   but a user who only tries "123456" finds out later, from a message that doesn't mention groups.
8. **A `SchemeError` prints a mode's name as it is.** If a mode named "a", a newline and ESC `[2J`
   has the alphabet "aa", the message holds that newline and escape, which clears a terminal.
   `explain` replaces them. It only matters if the modes come from someone else's file.
