// Whatever the modes are, a long text has to be packed, explained and read back promptly.

import mixedmodes { Mode, Scheme, counted, latch, shift, utf8_mode }
import random

const text_size = 100_000

// It's ample for work that grows with a text's length, and far too little for its square.
const time_limit = 10s

const letters = "0123456789ab"

data Wrong { what: Text, seed: Int }

// The first mode can always write the whole text, by counted segments of the last.
fn draw_modes(edit rng: random.Rng) -> List<Mode> {
  mode_count = 1 + rng.below(4)
  List.filled_by(mode_count, number => {
    is_last = number == mode_count - 1
    size = if is_last { letters.size } else { [0, 1, 2, 10, 12][rng.below(5)] }
    group_size = [1, 2, 3, if size <= 1 { 62 } else { 16 }][rng.below(4)]
    switches = List.filled_by(4, code => {
      to = "mode {if code == 0 { mode_count - 1 } else { rng.below(mode_count) }}"
      match if code == 0 { 0 } else { rng.below(4) } {
        0 | 1 => counted(code, to, [1, 4, 8, 12, 14, 16, 33, 62][rng.below(8)])
        2 => shift(code, to)
        else => latch(code, to)
      }
    })

    Mode {
      name: "mode {number}",
      width: (size.pow(group_size) + 4).bit_width() + rng.below(3),
      alphabet: letters[..size],
      group_size,
      switches,
      end_code: 4,
    }
  })
}

// Makes the last mode a UTF-8 mode. A count of 1 bit couldn't carry every character, so the first
// mode's is widened.
fn use_utf8(edit modes: List<Mode>) {
  if modes[0].switches[0].kind == :counted(1) { modes[0].switches[0].kind = :counted(3) }
  edit last = modes[modes.size - 1]
  for edit switch in last.switches { switch.code += 245 }
  last = utf8_mode(last.name, last.switches, end_code: 255)
}

// It's made of runs, each from some of the letters. One letter alone makes the most ties.
fn draw_text(edit rng: random.Rng) -> Text {
  var text = ""
  while text.size < text_size {
    letter_count = [1, 2, 10, 12][rng.below(4)]
    run_size = min([10, 1000, text_size][rng.below(3)], text_size - text.size)
    for _ in 0..run_size { text.push(letters[rng.below(letter_count)]) }
  }

  text
}

fn main() {
  for seed in 0..60 {
    var rng = random.new(u64(seed))
    var modes = draw_modes(edit rng), text = draw_text(edit rng)
    if seed >= 40 {
      use_utf8(edit modes)
      text = text.replace("1", "é").replace("a", "€").replace("b", "😀")
    }

    start = Clock.monotonic()
    scheme = Scheme(modes)
    encoded = scheme.encode(text)
    _ = encoded.explain()
    if scheme.decode(encoded.bytes) != text { fail Wrong { what: "it didn't read back", seed } }

    time = Clock.monotonic() - start
    Console.print("seed {seed}: {time}")
    if time > time_limit { fail Wrong { what: "it took {time}", seed } }
  }
}
