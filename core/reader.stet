// Reads bits back as characters.

import ./bits { Width }
import ./groups
import ./tables { Table }

// Bits that aren't a message. The position counts bits from 0, and is where the word at fault
// starts. For a fault after a shift or a count, that's the switch.
pub data Damaged { position: Size, reason: Damage }

pub type Damage =
  // The bits stop partway through something that isn't padding.
  | truncated
  // The bits stand for no characters and no code.
  | unknown_word

Damaged is Shown {
  fn text(self) -> Text {
    match @reason {
      :truncated => "the message is cut short after bit {@position}"
      :unknown_word => "the message has bits that mean nothing after bit {@position}"
    }
  }
}

// The bits that haven't been read yet.
type Input { rest: [Bool] }

pub fn read(tables: [Table], message: [Bool]) -> List<Char> fails Damaged {
  var text = List<Char>(), input = Input { rest: message }, mode: Size = 0
  loop {
    position = Size(message.size - input.rest.size)
    next = read_step(tables, mode, edit input, edit text) catch reason {
      fail Damaged { position, reason }
    }

    mode = next else return text
  }
}

// Reads a word, and any count and characters that belong to it. Returns the mode of the next word,
// or none at the end of the message.
fn read_step(tables: [Table], mode: Size, edit input: Input, edit text: List<Char>) -> Size?
    fails Damage {
  table = tables[mode]
  if input.rest.size < table.width {
    if not starts_padding(table, input.rest) { fail :truncated }
    return none
  }

  word = input.take_number(table.width)
  if table.end_code == word { return none }
  link = table.links.first_where(each_link => each_link.code == word) else {
    text.append(groups.from_number(table, word, table.group_size) else fail :unknown_word)
    return mode
  }

  count = match link.kind {
    :latch => return link.target
    :shift => 1
    :counted(width) => input.take_number(width)
  }

  read_run(tables[link.target], count, edit input, edit text)
  mode
}

// Whether part of a word could be padding that was cut off. If it can't be, some text was lost.
fn starts_padding(table: Table, part: [Bool]) -> Bool {
  missing = table.width - part.size
  value = bits.to_number(part)
  (table.end_code is some(code) and code >> missing == value)
    or table.links.any(link => link.kind is :latch and link.code >> missing == value)
}

// The count comes from the input, so nothing is reserved for it. A false one runs out of bits.
fn read_run(table: Table, count: Int, edit input: Input, edit text: List<Char>) fails Damage {
  var left = count
  while left > 0 {
    size = min(left, table.group_size)
    number = input.take_number(table.group_width(size))
    text.append(groups.from_number(table, number, size) else fail :unknown_word)
    left -= size
  }
}

fn Input.take_number(edit self, width: Width) -> Int fails Damage {
  if @rest.size < width { fail :truncated }
  number = bits.to_number(@rest[..width])
  @rest = @rest[width..]
  number
}
