// Random modes, and texts to write in them.

import mixedmodes { Mode, Switch, counted, latch, shift, utf8_mode }
import random
import ./model { named }

// Small samples are crowded with ties and dead ends. Large ones reach the limits of words, groups
// and counts. Each comes with alphabets alone, and with at least one UTF-8 mode.
pub type Scale = small | large | small_utf8 | large_utf8

pub data Sample { modes: List<Mode>, texts: List<Text> }

pub fn draw(seed: u64, scale: Scale) -> Sample {
  var rng = random.new(seed)
  match scale {
    :small => Sample {
      modes: small_modes(seed),
      texts: List.filled_by(5, round => short_text(seed +% u64(round))),
    }
    :small_utf8 => Sample {
      modes: with_utf8(edit rng, small_modes(seed)),
      texts: List.filled_by(5, round => {
        short_text(seed +% u64(round)).replace("c", ["c", "€", "😀"][round % 3])
      }),
    }
    :large | :large_utf8 => {
      mode_count = 1 + rng.below(6)
      var modes = List.filled_by(mode_count, number => large_mode(edit rng, number, mode_count))
      if scale is :large_utf8 { modes = with_utf8(edit rng, modes) }
      Sample { texts: [long_text(edit rng, modes, 40), long_text(edit rng, modes, 400)], modes }
    }
  }
}

// Makes one or two of the modes UTF-8 modes. They keep their switches, with new codes.
fn with_utf8(edit rng: random.Rng, take modes: List<Mode>) -> List<Mode> {
  for _ in 0..1 + rng.below(2) {
    var codes = [192, 193] + List.filled_by(11, i => 245 + i)
    rng.shuffle(edit codes)
    edit mode = modes[rng.below(modes.size)]
    for i, edit switch in mode.switches { switch.code = codes[i] }
    mode = utf8_mode(mode.name, mode.switches, mode.end_code.map(_ => codes[12]))
  }

  modes
}

// Half of the modes that have a latch go without an end code. The others need one to pad with.
fn finish_mode(
  edit rng: random.Rng,
  number: Int,
  width: Int,
  alphabet: [Char],
  group_size: Int,
  switches: [Switch],
  spare_code: Int,
) -> Mode {
  has_end_code = rng.below(2) == 0 or not switches.any(switch => switch.kind is :latch)
  Mode {
    name: "mode {number}",
    width,
    alphabet: Text.from_chars(alphabet),
    group_size,
    switches,
    end_code: if has_end_code { spare_code } else { none },
  }
}

// ## Small samples

const letters = ['a', 'b', 'c', 'é']

// Returns one to four small modes whose alphabets overlap. Their codes are anywhere among their
// words, and some texts have no path through them.
fn small_modes(seed: u64) -> List<Mode> {
  var rng = random.new(seed)
  mode_count = 1 + rng.below(4)
  List.filled_by(mode_count, number => small_mode(edit rng, number, mode_count))
}

fn small_mode(edit rng: random.Rng, number: Int, mode_count: Int) -> Mode {
  var alphabet = letters.filter(_ => rng.below(3) > 0)
  rng.shuffle(edit alphabet)
  group_size = [1, 1, 2, 3][rng.below(4)]
  switch_count = rng.below(5)
  width = max(1, (alphabet.size.pow(group_size) + switch_count).bit_width()) + rng.below(2)

  var codes = List.filled_by(1 << width, code => code)
  rng.shuffle(edit codes)
  switches = List.filled_by(switch_count, i => {
    to = "mode {rng.below(mode_count)}"
    match rng.below(4) {
      0 => shift(codes[i], to)
      1 => counted(codes[i], to, 1 + rng.below(3))
      else => latch(codes[i], to)
    }
  })

  finish_mode(edit rng, number, width, alphabet, group_size, switches, codes[switch_count])
}

// Returns up to twelve of the characters that `small_modes` uses, often with runs.
fn short_text(seed: u64) -> Text {
  var rng = random.new(~seed), text = "", letter = 'a'
  for _ in 0..rng.below(13) {
    if rng.below(2) == 0 { letter = letters[rng.below(4)] }
    text.push_char(letter)
  }

  text
}

// ## Large samples

// These take from one to four bytes each.
const many_letters = "abcdefghijklmnopqrstuvwxyz0123456789 \"\n\0éß€語😀"

// The first and last characters of each size in UTF-8, and those around the surrogates.
const edge_letters = "\0\u{7f}\u{80}\u{7ff}\u{800}\u{d7ff}\u{e000}\u{ffff}\u{10000}\u{10ffff}"

fn large_mode(edit rng: random.Rng, number: Int, mode_count: Int) -> Mode {
  var alphabet = many_letters.char_list()
  rng.shuffle(edit alphabet)
  alphabet.truncate([0, 1, 2, 3, 10, 16, 27, 44][rng.below(8)])

  var group_size = [1, 1, 1, 2, 3, 5, 62][rng.below(7)]
  while not (alphabet.size.checked_pow(group_size) is some(count) and count <= 1 << 61) {
    group_size -= 1
  }

  switch_count = 1 + rng.below(5)
  word_count = alphabet.size.pow(group_size) + switch_count + 1
  width = min(62, (word_count - 1).bit_width() + [0, 0, 0, 1, 2, 62][rng.below(6)])

  // A code is one of the lowest words, one of the highest, or among the groups.
  var codes = List<Int>()
  while codes.size <= switch_count {
    offset = rng.below(min(8, word_count))
    _ = codes.push_unique([offset, (1 << width) - 1 - offset, rng.below(word_count)][rng.below(3)])
  }

  switches = List.filled_by(switch_count, i => {
    to = "mode {rng.below(mode_count)}"
    match rng.below(5) {
      0 => shift(codes[i], to)
      1 | 2 => counted(codes[i], to, [1, 2, 3, 4, 5, 6, 7, 8, 16, 33, 62][rng.below(11)])
      else => latch(codes[i], to)
    }
  })

  finish_mode(edit rng, number, width, alphabet, group_size, switches, codes[switch_count])
}

// Wanders through the modes until it has about `size` characters, so that there's a path for most
// texts. Now and then it adds a stray character, which may leave none.
fn long_text(edit rng: random.Rng, modes: [Mode], size: Int) -> Text {
  var text = List<Char>(), mode = modes[0]
  for _ in 0..size {
    if text.size >= size { break }
    add_run(edit rng, edit text, mode, mode.group_size * rng.below(3))

    switch = mode.switches[rng.below(mode.switches.size)]
    target = named(modes, switch.to)
    match switch.kind {
      :latch => mode = target
      :shift => add_run(edit rng, edit text, target, 1)

      // The run just fills its count, just overflows it, or is short.
      :counted(width) => {
        run_size = [(1 << width) - 1, 1 << width, rng.below(20), rng.below(5)][rng.below(4)]
        add_run(edit rng, edit text, target, min(run_size, size))
      }
    }
  }

  if rng.below(5) == 0 {
    strays = many_letters.char_list()
    text.insert(rng.below(text.size + 1), strays[rng.below(strays.size)])
  }

  Text.from_chars(text)
}

// Some runs are all the first or all the last character, which make the lowest and highest groups.
fn add_run(edit rng: random.Rng, edit text: List<Char>, mode: Mode, size: Int) {
  alphabet = (if mode.is_utf8 { many_letters + edge_letters } else { mode.alphabet }).char_list()
  if alphabet.is_empty() { return }
  style = rng.below(6)
  for _ in 0..size {
    text.push(
      alphabet[
        match style {
          0 => 0
          1 => alphabet.size - 1
          else => rng.below(alphabet.size)
        }
      ]
    )
  }
}

// ## Mazes of latches

// Returns up to eight modes, of which few have an end code, so the way to one may be long or
// missing. Each has a letter of its own, and a text can be made to end there.
pub fn maze(seed: u64) -> List<Mode> {
  var rng = random.new(seed)
  mode_count = 2 + rng.below(7)
  List.filled_by(mode_count, number => {
    var codes = List.filled_by(8, code => code)
    rng.shuffle(edit codes)
    var switches =
      List.filled_by(1 + rng.below(3), i => latch(codes[i], "mode {rng.below(mode_count)}"))
    if rng.below(3) == 0 {
      switches.push(shift(codes[3], "mode {rng.below(mode_count)}"))
    }

    if rng.below(3) == 0 {
      switches.push(counted(codes[4], "mode {rng.below(mode_count)}", 1))
    }

    rng.shuffle(edit switches)
    Mode {
      name: "mode {number}",
      width: 3 + rng.below(10),
      alphabet: "abcdefgh"[number..number + 1],
      switches,
      end_code: if rng.below(5) == 0 { codes[5] } else { none },
    }
  })
}
