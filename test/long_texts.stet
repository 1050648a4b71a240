// Packs texts and fills containers that are far longer than a label, and prints how long each
// takes.

import mixedmodes { Mode, Scheme, latch }
import ../tests/samples { counted_utf8, qr }

data Wrong { what: Text }

fn teleprinter() -> Scheme {
  Scheme([
    Mode { name: "letters", width: 3, alphabet: "ABCDEFG", switches: [latch(7, to: "figures")] },
    Mode { name: "figures", width: 3, alphabet: "1234567", switches: [latch(7, to: "letters")] },
  ])
}

fn check(what: Str, scheme: Scheme, text: Str, capacity: Size) {
  start = Clock.monotonic()
  encoded = scheme.encode_to_fit(text, [capacity - 1, capacity, capacity + 1])
  if encoded.capacity != capacity or scheme.decode(encoded.bytes) != text { fail Wrong { what } }
  Console.print("{what}: {Clock.monotonic() - start}")
}

// "hi" and the end code take four bytes, so all the others are spare.
fn check_filler(what: Str, filler: [u8], byte_count: Size) {
  start = Clock.monotonic()
  scheme = Scheme(counted_utf8(8))
  bytes = scheme.encode_to_fit("hi", [8 * byte_count], filler).bytes
  is_filled = bytes[4..].chunks(filler.size).all(chunk => filler.starts_with(chunk))
  if bytes.size != byte_count or not is_filled or scheme.decode(bytes) != "hi" {
    fail Wrong { what }
  }

  Console.print("{what}: {Clock.monotonic() - start}")
}

// Each mode's first latch goes back to the start, and its second leads on toward the only end code.
fn check_chain(what: Str, mode_count: Size) {
  start = Clock.monotonic()
  var modes = List.filled_by(mode_count - 1, i => {
    Mode { name: "{i}", width: 8, switches: [latch(0, to: "0"), latch(1, to: "{i + 1}")] }
  })

  modes.push(Mode { name: "{mode_count - 1}", width: 8, end_code: 2 })

  bytes = Scheme(modes).encode_to_fit("", [8 * (mode_count + 1)], filler: [0xff]).bytes
  if bytes != List.filled(mode_count - 1, u8(1)) + [2, 0xff] { fail Wrong { what } }
  Console.print("{what}: {Clock.monotonic() - start}")
}

fn main() {
  // The standard gives 7,089 digits as the most that fit in the 23,648 bits of version 40.
  check("the fullest QR code", Scheme(qr([14, 13, 16])), "7".repeat(7089), 23_648)
  check("a million characters", teleprinter(), "AB12".repeat(250_000), 3 * (1_500_000 - 1))

  // A count of 20 bits holds 262,143 of these, so they take four segments.
  emoji = "😀".repeat(1_000_000)
  check(
    "a million emoji, in counts that fill",
    Scheme(counted_utf8(20)),
    emoji,
    4 * (4 + 20) + 32_000_000,
  )
  check("a million emoji, in one count", Scheme(counted_utf8(62)), emoji, 4 + 62 + 32_000_000)

  check_filler("ten million bytes of a short filler", [0xec, 0x11], 10_000_000)
  check_filler(
    "ten million bytes of a long filler",
    List.filled_by(3_000_001, i => u8(i % 251)),
    10_000_000,
  )

  check_chain("padding through 300,000 modes", 300_000)
}
