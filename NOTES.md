# Notes

## Open questions about the spec
None.

## Rules that must always hold
These hold with UTF-8 modes too, and with any filler.

1. No other sequence of my modes encodes my text in fewer bits, while keeping each character whole.
2. Decoding gives me back exactly the text that I encoded.
3. Padding never turns into characters, however much or little of it there is.
4. If no mode has one of my characters, I'm told where the first such character is. My text is
   never refused if my modes can spell it.
5. I get the smallest container that holds my text, and am refused only if none does.
6. The explanation is of the bits that I got: its segments spell my text, and their bits add up.
7. Damaged bits never crash or hang the decoder, and it never gives me a text that they don't spell.
8. No modes or text crash or hang the encoder, and good modes are never refused.
9. Bits that I stored go on reading the same, for the same modes.
10. If my first mode is a UTF-8 mode, or has a latch, a shift or a count of at least 3 bits to one,
    no text is ever refused for its characters.
11. Modes with alphabets give the same bits, segments and refusals as they did before there were
    UTF-8 modes, and as quickly, except for the latches that rule 14 chooses.
12. A filler never changes the bit count, the segments or the container that I get for a text.
13. With no filler, or an empty one, I get the same bytes as before there were fillers, and as
    quickly, except for the latches that rule 14 chooses.
14. If any latches lead from where my text ends to an end code, the padding takes the fewest that
    do, and every whole byte of the container after the one in which that code finishes has my
    filler.
15. A refusal of my modes is one line that's safe to print, whatever their names are.

## Other rules
- Padding comes from the modes. A scheme is refused if its first mode, or one that any latch leads
  to, has no end code and no latch, even if no message could take that latch.
- A counted segment returns to the mode that opened it.
- A count's width is fixed within a scheme. If it depends on the container, as in a QR code, make a
  scheme for each class of sizes. To write, try them from the smallest, each with its own sizes. To
  read, choose by the container's size, since a message must be read with the modes that wrote it.
- A container is filled however large it is, which takes about a byte of memory for each bit.
  Decoding takes as much for the bytes that it's given, even if the text ends early.
- Of two paths with the same number of bits, either may be chosen, but always the same one for the
  same modes and text.
- If modes have several faults, any one of them may be the one that's reported.
- A character is a Unicode code point. Nothing is normalized, and case matters.
- A mode that no switch leads to is allowed. A character that only it has is refused as `:no_path`.
- Decoding ignores everything after an end code, so it reads a QR code's pad bytes as padding.
- Decoding accepts a count of 0, and paths that aren't the cheapest.
- Bits that stop partway through a word are padding only if they could begin that mode's end code or
  one of its latches. Otherwise they're refused as `:truncated`.
- Asking `decode_bits` for more bits than there are is refused as `:truncated` at the end of the
  bytes, even if there's an end code or another fault before that.
- `explain` gives a segment's text as a JSON string, with escapes for whatever isn't safe to print.

### Fillers
- The spare bytes are the container's whole bytes after the one in which the padding's end code
  finishes. They take the filler's bytes in order, from its first, repeated and cut off as needed.
- A filler always waits for the whole end code, even one like FF that would have finished that code
  itself. Reading isn't told the filler, so one that began any sooner could be read as characters.
- Where no latches lead to an end code, a filler is accepted and none of it is written.
- Every other byte is as it is with no filler: the text, the padding's latches and end code, the
  zeros that finish the end code's byte, and a last byte that's only partly in the container.
- A filler may have any length and any bytes, and needs no room. The explanation counts it as padding.

### UTF-8 modes
- A UTF-8 mode holds every character, so with one declared, none is `:uncovered`. Each of a
  character's bytes is the 8-bit word of that value.
- Its codes can only be 192, 193 and 245 to 255. Any other is refused, naming the mode and the code.
  So is an alphabet, another width or a group size above 1, naming the mode.
- A character's bytes stay together. A shift carries one whole character, and a count counts bytes.
- Segments' positions count characters, and their text bits are 8 for each byte.
- Bytes are read one at a time, and the first fault decides. A byte that can't come next in valid
  UTF-8 is an `:unknown_word`, and so is a count that runs out inside a character. Bits that stop
  inside a character are `:truncated`, even if the last few could begin a code.
- A count only runs out once its last byte has been read. So if it's too small for a character, but
  the bits stop before it's used up, they're `:truncated`.
- A fault's position is that of the character's first byte or, after a shift or a count, the switch.
- Nothing is replaced or dropped: U+0000, U+FEFF and U+FFFD are ordinary characters.
