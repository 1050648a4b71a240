// A slow and plain account of what a text costs. It calls nothing in the package.

import mixedmodes { Mode }

// Returns the fewest bits for each prefix of the text, by its number of characters. It tries every
// move from everywhere that it has reached, until that finds nothing cheaper.
pub fn prefix_costs(modes: [Mode], text: [Char]) -> List<Int?> {
  var costs = Map<(Text, Int), Int>()
  costs[(modes[0].name, 0)] = 0
  loop {
    before = copy costs
    for (name, position), cost in before {
      for move in moves(modes, named(modes, name), text[position..]) {
        place = (move.then, position + move.characters)
        costs[place] = min(cost + move.bits, costs.get(place) else Int.max_value())
      }
    }

    if costs == before { break }
  }

  List.filled_by(text.size + 1, size => {
    costs.filter_map((place, cost) => if place.1 == size { cost } else { none }).min()
  })
}

data Move { bits: Int, characters: Int, then: Text }

fn moves(modes: [Mode], mode: Mode, rest: [Char]) -> List<Move> {
  var found = List<Move>()
  if can_write(mode, rest, mode.group_size) {
    found.push(Move { bits: mode.width, characters: mode.group_size, then: mode.name })
  }

  for switch in mode.switches {
    target = named(modes, switch.to)
    match switch.kind {
      :latch => found.push(Move { bits: mode.width, characters: 0, then: target.name })
      :shift => if can_write(target, rest, 1) {
        found.push(Move { bits: mode.width + run_bits(target, 1), characters: 1, then: mode.name })
      }
      :counted(count_width) => for count in 0..min(1 << count_width, rest.size + 1) {
        bits = mode.width + count_width + run_bits(target, count)
        if can_write(target, rest, count) {
          found.push(Move { bits, characters: count, then: mode.name })
        }
      }
    }
  }

  found
}

fn named(modes: [Mode], name: Str) -> Mode {
  modes.first_where(mode => mode.name == name) else panic("no mode is named {name}")
}

fn can_write(mode: Mode, rest: [Char], count: Int) -> Bool {
  count <= rest.size and rest[..count].all(character => mode.alphabet.char_list().has(character))
}

fn run_bits(mode: Mode, count: Int) -> Int {
  if count >= mode.group_size { return mode.width + run_bits(mode, count - mode.group_size) }
  var bits = 0
  while 1 << bits < mode.alphabet.char_count().pow(count) { bits += 1 }
  bits
}
