// Modes for the tests to use. It isn't a .tests file, since the scripts in test/ use them too.

import mixedmodes { FieldWidth, Mode, Switch, counted, latch, shift, utf8_mode }

// The numeric, alphanumeric and byte modes of a QR code, with the counts of versions 1 to 9 unless
// others are given.
pub fn qr(count_widths: [FieldWidth; 3] = [10, 9, 8]) -> List<Mode> {
  switches: List<Switch> = [
    counted(1, to: "numeric", count_width: count_widths[0]),
    counted(2, to: "alphanumeric", count_width: count_widths[1]),
    counted(4, to: "byte", count_width: count_widths[2]),
  ]

  capitals = "0123456789ABCDEFGHIJKLMNOPQRSTUVWXYZ $%*+-./:"
  [
    Mode { name: "header", width: 4, switches, end_code: 0 },
    Mode { name: "numeric", width: 10, alphabet: "0123456789", group_size: 3 },
    Mode { name: "alphanumeric", width: 11, alphabet: capitals, group_size: 2 },
    Mode { name: "byte", width: 8, alphabet: Text.from_latin1(List.filled_by(256, i => u8(i))) },
  ]
}

// Capitals and a space, with an end code and no switches.
pub fn upper() -> Mode {
  Mode { name: "upper", width: 5, alphabet: "ABCDEFGHIJKLMNOPQRSTUVWXYZ ", end_code: 31 }
}

// Has every kind of switch. The way from lower to upper is through digits, and only upper has an
// end code.
pub fn labels() -> List<Mode> {
  [
    Mode {
      name: "upper",
      width: 5,
      alphabet: "ABCDEFGHIJKLMNOPQRSTUVWXYZ ",
      switches: [
        latch(27, to: "lower"),
        latch(28, to: "digits"),
        shift(29, to: "signs"),
        counted(30, to: "signs", count_width: 3),
      ],
      end_code: 31,
    },
    Mode {
      name: "lower",
      width: 5,
      alphabet: "abcdefghijklmnopqrstuvwxyz ",
      switches: [shift(0, to: "upper"), latch(31, to: "digits")],
    },
    Mode {
      name: "digits",
      width: 7,
      alphabet: "0123456789",
      group_size: 2,
      switches: [latch(100, to: "upper")],
    },
    Mode { name: "signs", width: 3, alphabet: "-/.#€é!😀" },
  ]
}

// Only digits has an end code, and the other two modes each list their latch to it last.
pub fn tags() -> List<Mode> {
  [
    Mode {
      name: "upper",
      width: 5,
      alphabet: "ABCDEFGHIJKLMNOPQRSTUVWXYZ ",
      switches: [latch(28, to: "lower"), latch(29, to: "digits")],
    },
    Mode {
      name: "lower",
      width: 5,
      alphabet: "abcdefghijklmnopqrstuvwxyz ",
      switches: [latch(28, to: "upper"), latch(29, to: "digits")],
    },
    Mode {
      name: "digits",
      width: 4,
      alphabet: "0123456789",
      switches: [latch(14, to: "upper")],
      end_code: 15,
    },
  ]
}

// Neither has an end code, so padding is latches all the way.
pub fn letters_and_figures() -> List<Mode> {
  [
    Mode { name: "letters", width: 2, alphabet: "abc", switches: [latch(3, to: "figures")] },
    Mode { name: "figures", width: 3, alphabet: "1234567", switches: [latch(2, to: "letters")] },
  ]
}

// Like a QR code's modes, with UTF-8 after a count of this many bits.
pub fn counted_utf8(count_width: FieldWidth = 8) -> List<Mode> {
  switches = [counted(1, to: "digits", count_width: 10), counted(4, to: "bytes", count_width)]
  [
    Mode { name: "header", width: 4, switches, end_code: 0 },
    Mode { name: "digits", width: 10, alphabet: "0123456789", group_size: 3 },
    utf8_mode("bytes"),
  ]
}

// Capitals, with both a latch and a shift to UTF-8.
pub fn latched_utf8() -> List<Mode> {
  [
    Mode {
      name: "upper",
      width: 5,
      alphabet: "ABCDEFGHIJKLMNOPQRSTUVWXYZ ",
      switches: [latch(28, to: "bytes"), shift(29, to: "bytes"), shift(30, to: "signs")],
      end_code: 31,
    },
    utf8_mode("bytes", switches: [latch(254, to: "upper")], end_code: 255),
    Mode { name: "signs", width: 2, alphabet: "-/#€" },
  ]
}

pub fn lone_utf8() -> List<Mode> { [utf8_mode("bytes", end_code: 255)] }
