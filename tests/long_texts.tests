// A long text mustn't hold up its caller. This relies on every test's limit of 30 s, which is ample
// if the work grows with a text's length, and far too little if it grows with its square.

import mixedmodes { Scheme, TooLong }
import ./samples { counted_utf8, qr }

test "a text that's far too long for the largest QR code is refused promptly" {
  text = "hello world ".repeat(8000)

  // A count of 16 bits can't hold all of it, so it takes two segments.
  expect Scheme(qr([14, 13, 16])).encode_to_fit(text, [23_648]) fails TooLong(problem)
    and problem.bits_needed == 2 * (4 + 16) + 8 * 96_000
}

test "a long text after a wide count of bytes is prompt" {
  expect Scheme(counted_utf8(count_width: 16)).encode("é".repeat(100_000)).bit_count == 1_600_080
}
