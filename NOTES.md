# Notes

## Open questions about the spec
SPEC.md is a brief, so these were decided here. The first four could change the bits if they were
decided another way.

- **Who supplies the padding?** The user does, through the modes: padding is an end code, or latches
  that carry no text. It then costs no bits, so a text of 40 bits fits a container of 40. The price
  is that a scheme is refused if its first mode, or one that any latch leads to, has neither. That's
  so even if no message could take that latch.
- **Where does a counted segment lead?** Back to the mode that opened it, as a shift does.
- **Can a count's width depend on the container,** as it does in a QR code? Not within one scheme.
  Make a scheme for each class of sizes, and try them from the smallest.
- **Can a text end in a short group without a shift or a count?** No. So a lone mode of digits in
  threes refuses "1234" as `:no_path`, unless it has a shift to itself. The alternative is a code
  that announces a short last group.
- **Should a huge container be refused?** It's filled, which takes about a byte of memory for each
  bit: 860 MB for a container of 100 MB. So a capacity of 2^56 that stands for "no limit" stops the
  program if it's chosen. The alternative is a limit that the caller can set. Decoding takes as
  much memory for the bytes that it's given, even if the text ends early.

## Rules that must always hold
1. No other sequence of my modes encodes my text in fewer bits.
2. Decoding gives me back exactly the text that I encoded.
3. Padding never turns into characters, however much or little of it there is.
4. If no mode has one of my characters, I'm told where the first such character is. My text is
   never refused if my modes can spell it.
5. I get the smallest container that holds my text, and am refused only if none does.
6. The explanation is of the bits that I got: its segments spell my text, and their bits add up.
7. Damaged bits never crash or hang the decoder, and it never gives me a text that they don't spell.
8. No modes or text crash or hang the encoder, and good modes are never refused.
9. Bits that I stored go on reading the same, for the same modes.

## Other rules
- Of two paths with the same number of bits, either may be chosen, but always the same one for the
  same modes and text.
- If modes have several faults, any one of them may be the one that's reported.
- A character is a Unicode code point. Nothing is normalized, and case matters.
- A mode that no switch leads to is allowed. A character that only it has is refused as `:no_path`.
- Decoding ignores everything after an end code, so it reads a QR code's pad bytes as padding.
- Decoding accepts a count of 0, and paths that aren't the cheapest.
- Bits that stop partway through a word are padding only if they could begin that mode's end code or
  one of its latches. Otherwise they're refused as `:truncated`.
- Asking `decode_bits` for more bits than there are is refused as `:truncated` at the end of the
  bytes, even if there's an end code or another fault before that.
- `explain` gives a segment's text as a JSON string, with escapes for whatever isn't safe to print.
