// A slow and plain account of what a text costs, and how it ends. It calls nothing in the package.

import mixedmodes { Mode, Switch }

// Returns the fewest bits for each prefix of the text, by its number of characters. At each
// position it tries every move from every mode that it has reached, until none is any cheaper.
pub fn prefix_costs(modes: [Mode], text: [Char]) -> List<Int?> {
  var costs = List.filled(text.size + 1, Map<Text, Int>())
  costs[0][modes[0].name] = 0
  for position in 0..=text.size {
    var to_try = costs[position].keys()
    while to_try.pop() is some(name) {
      for move in moves(modes, named(modes, name), text[position..]) {
        cost = costs[position][name] + move.bits
        edit arrivals = costs[position + move.characters]
        if arrivals.get(move.then) is some(known) and known <= cost { continue }
        arrivals[move.then] = cost
        if move.characters == 0 { _ = to_try.push_unique(move.then) }
      }
    }
  }

  costs.map(arrivals => arrivals.values().min())
}

data Move { bits: Int, characters: Int, then: Text }

fn moves(modes: [Mode], mode: Mode, rest: [Char]) -> List<Move> {
  var found = List<Move>()
  if mode.group_size <= writable(mode, rest) {
    bits = run_bits(mode, count_for(mode, rest[..mode.group_size]))
    found.push(Move { bits, characters: mode.group_size, then: mode.name })
  }

  for switch in mode.switches {
    target = named(modes, switch.to)
    match switch.kind {
      :latch => found.push(Move { bits: mode.width, characters: 0, then: target.name })
      :shift => if writable(target, rest) > 0 {
        bits = mode.width + run_bits(target, count_for(target, rest[..1]))
        found.push(Move { bits, characters: 1, then: mode.name })
      }
      :counted(count_width) => for characters in 0..=writable(target, rest) {
        count = count_for(target, rest[..characters])
        if count >= 1 << count_width { break }
        bits = mode.width + count_width + run_bits(target, count)
        found.push(Move { bits, characters, then: mode.name })
      }
    }
  }

  found
}

pub fn named(modes: [Mode], name: Str) -> Mode {
  modes.first_where(mode => mode.name == name) else panic("no mode is named {name}")
}

pub fn has(mode: Mode, character: Char) -> Bool { writable(mode, [character]) == 1 }

// How many characters from the start are all in the mode.
fn writable(mode: Mode, rest: [Char]) -> Int {
  if mode.is_utf8 { return rest.size }
  alphabet = mode.alphabet.char_list()
  rest.find_where(character => not alphabet.has(character)) else rest.size
}

// A UTF-8 mode counts bytes, and the others count characters.
fn count_for(mode: Mode, run: [Char]) -> Int {
  if mode.is_utf8 { run.sum(character => character.utf8_size()) } else { run.size }
}

pub fn run_bits(mode: Mode, count: Int) -> Int {
  if mode.is_utf8 { return 8 * count }
  short_groups = mode.alphabet.char_count().pow(count % mode.group_size)
  var bits = 0
  while 1 << bits < short_groups { bits += 1 }
  count / mode.group_size * mode.width + bits
}

// Returns the fewest latches that lead to an end code, if any do. It tries every sequence of no
// latches, then of one, and so on, each in the order declared.
pub fn way_to_end(modes: [Mode], mode: Mode) -> List<Switch>? {
  for size in 0..modes.size {
    if way_of_size(modes, mode, size) is some(way) { return way }
  }

  none
}

fn way_of_size(modes: [Mode], mode: Mode, size: Int) -> List<Switch>? {
  if size == 0 { return mode.end_code.map(_ => List<Switch>()) }
  for switch in mode.switches {
    if switch.kind is :latch
        and way_of_size(modes, named(modes, switch.to), size - 1) is some(rest) {
      return [switch] + rest
    }
  }

  none
}

// Returns the latch that padding takes from a mode with no end code.
pub fn padding_latch(modes: [Mode], mode: Mode) -> Switch {
  if way_to_end(modes, mode) is some(way) { return way[0] }
  mode.switches.first_where(switch => switch.kind is :latch) else panic("it can't pad")
}

// Returns what a container's bytes become with a filler, given what they are with none. Its text
// takes `bit_count` bits, and leaves the message in `last_mode`.
pub fn with_filler(
  modes: [Mode],
  last_mode: Mode,
  plain: [u8],
  bit_count: Int,
  capacity: Int,
  filler: [u8],
) -> List<u8> {
  // The bits are in use up to the last of the end code, if the padding gets that far.
  var used = bit_count + last_mode.width, mode = last_mode
  while mode.end_code is none and used < capacity {
    mode = named(modes, padding_latch(modes, mode).to)
    used += mode.width
  }

  var bytes = List<u8>(), left = filler
  for i, byte in plain {
    if left.is_empty() { left = filler }
    is_spare = used <= 8 * i and 8 * i + 8 <= capacity
    if is_spare and left.first() is some(next) {
      bytes.push(next)
      left = left[1..]
    } else {
      bytes.push(byte)
    }
  }

  bytes
}
