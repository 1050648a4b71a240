# Notes

## Open questions about the spec
None.

## Rules that must always hold
These hold with UTF-8 modes too, and with any filler.

1. No other sequence of my modes encodes my text in fewer bits, while keeping each character whole.
2. Decoding gives me back exactly the text that I encoded. Padding never turns into characters,
   however much or little of it there is.
3. My text is never refused for its characters if my modes can spell it. They can spell any text if
   the first is a UTF-8 mode, or has a latch, a shift or a count of at least 3 bits to one. If no
   mode has one of my characters, I'm told where the first such character is.
4. I get the smallest container that holds my text, and am refused only if none does.
5. The explanation is of the bits that I got: its segments spell my text, and their bits add up.
6. Damaged bits never crash or hang the decoder, and it never gives me a text that they don't spell.
7. No modes or text crash or hang the encoder, and good modes are never refused.
8. Bits that I stored go on reading the same, for the same modes.
9. A filler never changes the bit count, the segments or the container that I get for a text.
10. If any latches lead from where my text ends to an end code, the padding takes the fewest that
    do, and every whole byte of the container after the one in which that code finishes has my
    filler.
11. A refusal of my modes is one line that's safe to print, whatever their names are.

## Other rules
These are the ones that neither SPEC.md nor README.md gives.

### Modes
- A mode that no switch leads to is allowed. A character that only it has is refused as `:no_path`.
- A mode that a latch leads to needs an end code or a latch, even if no message could take the latch
  that leads there.
- If modes have several faults, any one of them may be the one that's reported.
- The refusal of a UTF-8 mode names the mode, and also the code if that's what is wrong.

### Encoding
- A character is a Unicode code point. Nothing is normalized, and case matters.
- Of two paths with the same number of bits, either may be chosen, but always the same one for the
  same modes and text.
- In a UTF-8 mode, a segment's position still counts characters, and its text bits are 8 for each
  byte.
- Filling a container takes about a byte of memory for each of its bits.

### Decoding
- Decoding accepts a count of 0, and paths that aren't the cheapest.
- Bits that stop partway through a word are padding only if they could begin that mode's end code or
  one of its latches. Otherwise they're refused as `:truncated`. Inside a character of UTF-8 they're
  always `:truncated`, even if the last few could begin a code.
- A count of bytes only runs out once its last byte has been read. So if it's too small for a
  character, but the bits stop before it's used up, they're `:truncated`.
- Asking `decode_bits` for more bits than there are is refused as `:truncated` at the end of the
  bytes, even if there's an end code or another fault before that.
- Decoding takes about a byte of memory for each bit that it's given, even if the text ends early.
