// Modes for the other tests to use.

import mixedmodes { Mode, Switch, counted, latch, shift }
import random

// The numeric, alphanumeric and byte modes of a QR code, with the counts of versions 1 to 9 unless
// others are given.
pub fn qr(count_widths: [Int; 3] = [10, 9, 8]) -> List<Mode> {
  switches: List<Switch> = [
    counted(1, to: "numeric", count_width: count_widths[0]),
    counted(2, to: "alphanumeric", count_width: count_widths[1]),
    counted(4, to: "byte", count_width: count_widths[2]),
  ]

  capitals = "0123456789ABCDEFGHIJKLMNOPQRSTUVWXYZ $%*+-./:"
  [
    Mode { name: "header", width: 4, switches, end_code: 0 },
    Mode { name: "numeric", width: 10, alphabet: "0123456789", group_size: 3 },
    Mode { name: "alphanumeric", width: 11, alphabet: capitals, group_size: 2 },
    Mode { name: "byte", width: 8, alphabet: Text.from_latin1(List.filled_by(256, i => u8(i))) },
  ]
}

// Has every kind of switch. The way from lower to upper is through digits, and only upper has an
// end code.
pub fn labels() -> List<Mode> {
  [
    Mode {
      name: "upper",
      width: 5,
      alphabet: "ABCDEFGHIJKLMNOPQRSTUVWXYZ ",
      switches: [
        latch(27, to: "lower"),
        latch(28, to: "digits"),
        shift(29, to: "signs"),
        counted(30, to: "signs", count_width: 3),
      ],
      end_code: 31,
    },
    Mode {
      name: "lower",
      width: 5,
      alphabet: "abcdefghijklmnopqrstuvwxyz ",
      switches: [shift(0, to: "upper"), latch(31, to: "digits")],
    },
    Mode {
      name: "digits",
      width: 7,
      alphabet: "0123456789",
      group_size: 2,
      switches: [latch(100, to: "upper")],
    },
    Mode { name: "signs", width: 3, alphabet: "-/.#€é!😀" },
  ]
}

const letters = ['a', 'b', 'c', 'é']

// Returns one to four small modes whose alphabets overlap. Their codes are anywhere among their
// words, and some texts have no path through them.
pub fn random_modes(seed: u64) -> List<Mode> {
  var rng = random.new(seed)
  mode_count = 1 + rng.below(4)
  List.filled_by(mode_count, number => random_mode(edit rng, number, mode_count))
}

fn random_mode(edit rng: random.Rng, number: Int, mode_count: Int) -> Mode {
  var alphabet = letters.filter(_ => rng.below(3) > 0)
  rng.shuffle(edit alphabet)
  group_size = [1, 1, 2, 3][rng.below(4)]
  switch_count = rng.below(5)
  width = max(1, (alphabet.size.pow(group_size) + switch_count).bit_width()) + rng.below(2)

  var codes = List.filled_by(1 << width, code => code)
  rng.shuffle(edit codes)
  switches = List.filled_by(switch_count, i => {
    to = "mode {rng.below(mode_count)}"
    match rng.below(4) {
      0 => shift(codes[i], to)
      1 => counted(codes[i], to, 1 + rng.below(3))
      else => latch(codes[i], to)
    }
  })

  has_end_code = rng.below(2) == 0 or not switches.any(switch => switch.kind is :latch)
  Mode {
    name: "mode {number}",
    width,
    alphabet: Text.from_chars(alphabet),
    group_size,
    switches,
    end_code: if has_end_code { codes[switch_count] } else { none },
  }
}

// Returns up to twelve of the characters that `random_modes` uses, often with runs.
pub fn random_text(seed: u64) -> Text {
  var rng = random.new(~seed), text = "", letter = 'a'
  for _ in 0..rng.below(13) {
    if rng.below(2) == 0 { letter = letters[rng.below(4)] }
    text.push_char(letter)
  }

  text
}

// Returns the bytes for a text of 0s and 1s, which may have spaces. A last byte that's short is
// filled with zeros.
pub fn bytes_of(digits: Str) -> List<u8> {
  var bytes = List<u8>()
  for i, digit in digits.replace(" ", "").bytes {
    if i % 8 == 0 { bytes.push(0) }
    if digit == '1' { bytes[i / 8] |= u8(0x80 >> (i % 8)) }
  }

  bytes
}
