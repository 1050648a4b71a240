// Packs each argument as a shelf label, and shows how. With no arguments, it packs some samples.

import mixedmodes { Mode, Scheme, SchemeError, counted, latch, shift }

// The sizes of the tags that a label can be written to, in bits.
const tag_sizes: List<Size> = [48, 96, 128, 256]

const samples: List<Text> = ["BIN A-7", "LOT 20270107 keep Dry", "Café #12", "50% OFF"]

fn label_scheme() -> Scheme fails SchemeError {
  Scheme([
    Mode {
      name: "upper",
      width: 5,
      alphabet: "ABCDEFGHIJKLMNOPQRSTUVWXYZ ",
      switches: [
        latch(27, to: "lower"),
        shift(28, to: "signs"),
        shift(29, to: "digits"),
        counted(30, to: "digits", count_width: 4),
      ],
      end_code: 31,
    },
    Mode {
      name: "lower",
      width: 5,
      alphabet: "abcdefghijklmnopqrstuvwxyzé ",
      switches: [latch(28, to: "upper"), shift(29, to: "upper"), shift(30, to: "signs")],
      end_code: 31,
    },
    Mode { name: "digits", width: 10, alphabet: "0123456789", group_size: 3 },
    Mode { name: "signs", width: 3, alphabet: "-/.,#+:€" },
  ])
}

fn show(scheme: Scheme, label: Str) {
  Console.print(label)
  encoded = scheme.encode_to_fit(label, tag_sizes) catch problem {
    Console.print("can't be packed: {problem}\n")
    return
  }

  Console.print(encoded.explain())
  Console.print("bytes: {encoded.bytes.map(byte => byte.hex(2)).join(" ")}")
  Console.print("read back: {scheme.decode(encoded.bytes)}\n")
}

fn main() {
  scheme = label_scheme()
  if Env.args().is_empty() {
    for label in samples { show(scheme, label) }
  }

  for argument in Env.args() { show(scheme, argument) }
}
