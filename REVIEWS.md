# Reviews

## 2027-01-07, after fillers were added
**No bug found.**

### What was tried
The package was called from programs that aren't committed, as a user would call it.
- 60,000 drawn sets of modes, against a model in Python. About 40,000 were valid, and each of those
  got six texts and six strings of arbitrary bits. They had up to five modes, widths, groups and
  counts up to 62, empty alphabets, UTF-8 modes, control characters, fillers, and containers within
  a bit of the text's size. Every bit count, container, refusal, byte of padding, decoded text and
  fault agreed, and each explanation spelled its text and added up.
- The ticket's five cases and README.md's three examples, which come out as written.
- The builds from before and after fillers, on 200,000 labels with no filler. Their bytes had the
  same checksum, and their times couldn't be told apart on a noisy machine. A caller that passes
  `Scheme.encode_to_fit` as a function of three arguments still works.
- A million characters, an alphabet of all of Unicode, a container of 16 MB, and explaining 200,000
  combining marks, flags or joiners. Each call took under half a second. With 300 modes that all
  latch to each other, 1,000 characters took 5 s.

### For the owner to decide
These all follow from README.md or NOTES.md, so they aren't counted as bugs, but each could hurt a
user. Scheme U is the ticket's: width 5, A to Z and then space, end code 31.

1. **A message that's cut short can read as a shorter text, with no warning.** In U, the first five
   bytes of "ABCDEFGHIJ" decode to "ABCDEFGH". It happens if the cut falls between words, or inside
   one that begins like an end code or a latch. It's the price of padding needing no room.
2. **Zeros that the package didn't write can read as characters.** In U, "ABCDEFGH" takes five bytes
   and has no end code, so from a ten-byte field that's otherwise zeros it reads as
   "ABCDEFGHAAAAAAAA". In a mode of the digits, with width 4 and end code 15, "123" in 12 bits is
   12 3F. If just those 12 bits are stored, and come back as 12 30, `decode` gives "1230". The user
   has to know to call `encode_to_fit` and `decode_bits`.
3. **A filler can be dropped with no warning, even if the modes have an end code.** This is wider
   than question 2 in NOTES.md suggests, since padding only follows each mode's first latch. Take
   three modes of width 2: "a" has "xy" and the latches 2 to "b" and 3 to "c", "b" has "12" and the
   latch 2 to "a", and "c" has "+-" and the end code 3. In 32 bits with the filler FF, "y" is
   6A AA AA AA, though "y+" is 73 FF FF FF. With a's latches declared the other way round, "y" is
   7C FF FF FF.
4. **The byte after the text doesn't always take the filler** (question 1 in NOTES.md). In U, "ABC"
   in 40 bits with FF is 00 45 F0 FF FF. The ticket can be read as wanting FF in the third byte,
   which would be harmless there. With some other fillers it would change the text.
5. **A number that's out of range stops the program, and isn't a failure that can be caught.** A
   width of 0 or 63 panics where the caller builds the `Mode`, so a program that reads modes from a
   file has to check them first. A capacity of 2^56, meant as "no limit", runs out of memory if it's
   chosen.
