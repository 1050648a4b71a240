// Reads bits back as characters.

import ./bits { Width, number_of }
import ./groups
import ./tables { Link, Table, is_sound }

// Bits that aren't a message. The position counts bits from 0, and is where the word at fault
// starts. For a fault after a shift or a count, that's the switch.
pub data Damaged { position: Size, reason: Damage }

pub type Damage =
  // The bits stop partway through something that isn't padding.
  | truncated
  // The bits stand for no characters and no code.
  | unknown_word

Damaged is Shown {
  fn text(self) -> Text {
    match @reason {
      :truncated => "the message is cut short after bit {@position}"
      :unknown_word => "the message has bits that mean nothing after bit {@position}"
    }
  }
}

// The bits that haven't been read yet.
type Input { rest: [Bool] }

pub fn read(tables: [Table], message: [Bool]) -> List<Char> fails Damaged {
  proved require is_sound(tables)
  claim if meaning(tables, 0, message) is some(expected) { succeeds and result == expected }

  var text = List<Char>(), input = Input { rest: message }, mode: Size = 0
  loop {
    invariant if meaning(tables, 0, message) is some(expected) {
      meaning(tables, mode, input.rest) is some(remaining) and text + remaining == expected
    }

    decreases input.rest.size

    position = Size(message.size - input.rest.size)
    next = read_step(tables, mode, edit input, edit text) catch reason {
      fail Damaged { position, reason }
    }

    mode = next else return text
  }
}

// Reads a word, and any count and characters that belong to it. Returns the mode of the next word,
// or none at the end of the message.
fn read_step(tables: [Table], mode: Size, edit input: Input, edit text: List<Char>) -> Size?
    fails Damage {
  proved require is_sound(tables), mode < tables.size
  claim if succeeds and result is some(next) { next < tables.size }
  claim if succeeds and result is not none { input.rest.size < old input.rest.size }
  claim if meaning(tables, mode, old input.rest) is some(expected) {
    succeeds
      and if result is some(next) {
        meaning(tables, next, input.rest) is some(remaining)
          and text + remaining == old text + expected
      } else {
        text == old text + expected
      }
  }

  table = tables[mode]
  if input.rest.size < table.width {
    if not starts_padding(table, input.rest) { fail :truncated }
    return none
  }

  word = input.take_number(table.width)
  if table.end_code == word { return none }
  link = table.links.first_where(each_link => each_link.code == word) else {
    text.append(groups.from_number(table, word, table.group_size) else fail :unknown_word)
    return mode
  }

  count = match link.kind {
    :latch => return link.target
    :shift => 1
    :counted(width) => input.take_number(width)
  }

  read_run(tables[link.target], count, edit input, edit text)
  mode
}

// Whether part of a word could be padding that was cut off. If it can't be, some text was lost.
fn starts_padding(table: Table, part: [Bool]) -> Bool {
  require part.size < table.width
  claim if could_be_padding(table, part) { result }

  missing = table.width - part.size
  value = bits.to_number(part)
  (table.end_code is some(code) and code >> missing == value)
    or table.links.any(link => link.kind is :latch and link.code >> missing == value)
}

// The count comes from the input, so nothing is reserved for it. A false one runs out of bits.
fn read_run(table: Table, count: Int, edit input: Input, edit text: List<Char>) fails Damage {
  claim input.rest.size <= old input.rest.size
  claim if run_meaning(table, old input.rest, count) is some(run) {
    succeeds and text == old text + run and input.rest == (old input.rest)[table.run_bits(count)..]
  }

  var left = count
  while left > 0 {
    invariant if run_meaning(table, old input.rest, count) is some(run) {
      run_meaning(table, input.rest, left) is some(remaining)
        and text + remaining == old text + run
        and input.rest[table.run_bits(left)..] == (old input.rest)[table.run_bits(count)..]
    }

    size = min(left, table.group_size)
    number = input.take_number(table.group_width(size))
    text.append(groups.from_number(table, number, size) else fail :unknown_word)
    left -= size
  }
}

fn Input.take_number(edit self, width: Width) -> Int fails Damage {
  if @rest.size < width { fail :truncated }
  number = bits.to_number(@rest[..width])
  @rest = @rest[width..]
  number
}

// ## What the claims are written in

// The characters that some bits stand for, if they start in this mode.
pub spec fn meaning(tables: [Table], mode: Size, message: [Bool]) -> [Char]? {
  decreases message.size

  table = try tables.get(mode)
  if message.size < table.width {
    return if could_be_padding(table, message) { [] } else { none }
  }

  word = number_of(message[..table.width])
  rest = message[table.width..]
  if table.end_code is some(code) and code == word { return [] }
  link = link_for(table, word)
    else return (try groups.group_for(table, word, table.group_size))
      + (try meaning(tables, mode, rest))

  if link.kind is :latch { return meaning(tables, link.target, rest) }
  target = try tables.get(link.target)
  count_width = if link.kind is :counted(width) { width } else { 0 }
  if rest.size < count_width { return none }
  count = if link.kind is :shift { 1 } else { number_of(rest[..count_width]) }
  run = try run_meaning(target, rest[count_width..], count)
  run + (try meaning(tables, mode, rest[count_width..][target.run_bits(count)..]))
}

pub spec fn link_for(table: Table, word: Int) -> Link? {
  table.links.first_where(link => link.code == word)
}

// The run of `count` characters at the start of some bits.
pub spec fn run_meaning(table: Table, message: [Bool], count: Int) -> [Char]? {
  decreases count
  claim if result is not none { table.run_bits(count) <= message.size }

  if count <= 0 { return [] }
  size = min(count, table.group_size)
  width = table.group_bits(size)
  if message.size < width { return none }
  group = try groups.group_for(table, number_of(message[..width]), size)
  group + (try run_meaning(table, message[width..], count - size))
}

pub spec fn could_be_padding(table: Table, part: [Bool]) -> Bool {
  missing = table.width - part.size
  missing > 0
    and ((table.end_code is some(code) and code >> missing == number_of(part))
      or any link in table.links {
        link.kind is :latch and link.code >> missing == number_of(part)
      })
}
