// Reads bits back as characters.

import ./bits { Width, number_of }
import ./groups
import ./runs { group_bits, group_width, room_for, run_bits }
import ./tables { Link, Table, is_sound }
import ./utf8

// Bits that aren't a message. The position counts bits from 0, and is where the word at fault
// starts. For a fault after a shift or a count, that's the switch.
pub data Damaged { position: Size, reason: Damage }

pub type Damage =
  // The bits stop partway through something that isn't padding.
  | truncated
  // The bits stand for no characters and no code. In a UTF-8 mode, that's a byte that can't come
  // next, or a count that runs out inside a character.
  | unknown_word

Damaged is Shown {
  fn text(self) -> Text {
    match @reason {
      :truncated => "the message is cut short after bit {@position}"
      :unknown_word => "the message has bits that mean nothing after bit {@position}"
    }
  }
}

// The bits that haven't been read yet.
type Input { rest: [Bool] }

pub fn read(tables: [Table], message: [Bool]) -> List<Char> fails Damaged {
  proved require is_sound(tables)
  claim succeeds == (meaning(tables, 0, message) is not none)
  claim if succeeds { meaning(tables, 0, message) == result }
  claim if fails damaged {
    is_damaged(tables, 0, message, damaged.position, damaged.reason)
  }

  var text = List<Char>(), input = Input { rest: message }, mode: Size = 0
  loop {
    invariant if meaning(tables, mode, input.rest) is some(remaining) {
      meaning(tables, 0, message) == text + remaining
    } else {
      meaning(tables, 0, message) is none
    }

    invariant every damaged: Damaged {
      done = message.size - input.rest.size
      if is_damaged(tables, mode, input.rest, damaged.position - done, damaged.reason) {
        is_damaged(tables, 0, message, damaged.position, damaged.reason)
      }
    }

    decreases input.rest.size

    position = Size(message.size - input.rest.size)
    next = read_step(tables, mode, edit input, edit text) catch reason {
      fail Damaged { position, reason }
    }

    mode = next else return text
  }
}

// Reads a word, and any count and characters that belong to it. Returns the mode of the next word,
// or none at the end of the message.
fn read_step(tables: [Table], mode: Size, edit input: Input, edit text: List<Char>) -> Size?
    fails Damage {
  proved require is_sound(tables), mode < tables.size
  claim if succeeds and result is some(next) { next < tables.size }
  claim if succeeds and result is not none { input.rest.size < old input.rest.size }
  claim if fails reason {
    first_piece(tables, mode, old input.rest) fails found and found == reason
  }

  claim if succeeds {
    first_piece(tables, mode, old input.rest) returns found
      and if found is some(piece) {
        result == piece.next_mode
          and text == old text + piece.text
          and input.rest == (old input.rest)[piece.size..]
      } else {
        result is none and text == old text
      }
  }

  table = tables[mode]
  if input.rest.size < table.width {
    if not starts_padding(table, input.rest) { fail :truncated }
    return none
  }

  word = input.take_number(table.width)
  if table.end_code == word { return none }
  link = table.links.first_where(each_link => each_link.code == word) else {
    _ = finish_group(table, word, room_for(table, table.group_size), edit input, edit text)
    return mode
  }

  target = tables[link.target]
  match link.kind {
    :latch => return link.target
    :shift => _ = read_group(target, room_for(target, 1), edit input, edit text)
    :counted(width) => read_run(target, input.take_number(width), edit input, edit text)
  }

  mode
}

// Whether part of a word could be padding that was cut off. If it can't be, some text was lost.
fn starts_padding(table: Table, part: [Bool]) -> Bool {
  require part.size < table.width
  claim result == could_be_padding(table, part)

  missing = table.width - part.size
  value = bits.to_number(part)
  (table.end_code is some(code) and code >> missing == value)
    or table.links.any(link => link.kind is :latch and link.code >> missing == value)
}

// The count comes from the input, so nothing is reserved for it. A false one runs out of bits.
fn read_run(table: Table, count: Int, edit input: Input, edit text: List<Char>) fails Damage {
  claim input.rest.size <= old input.rest.size
  claim if fails reason {
    run_meaning(table, old input.rest, count) fails found and found == reason
  }

  claim if succeeds {
    run_meaning(table, old input.rest, count) returns run
      and text == old text + run
      and input.rest == (old input.rest)[run_bits(table, count)..]
  }

  var left = count
  while left > 0 {
    invariant if run_meaning(table, input.rest, left) fails reason {
      run_meaning(table, old input.rest, count) fails found and found == reason
    }

    invariant if run_meaning(table, input.rest, left) returns remaining {
      run_meaning(table, old input.rest, count) returns run
        and text + remaining == old text + run
        and input.rest[run_bits(table, left)..] == (old input.rest)[run_bits(table, count)..]
    }

    left -= read_group(table, left, edit input, edit text)
  }
}

// Reads a group of at most `room` units, and returns how many it had. In a UTF-8 mode, a group is
// one character.
inline fn read_group(table: Table, room: Int, edit input: Input, edit text: List<Char>) -> Size
    fails Damage {
  proved require room > 0

  // A byte is quicker to read when its width is a constant.
  if table.is_utf8 {
    return finish_group(table, input.take_number(8), room, edit input, edit text)
  }

  number = input.take_number(group_width(table, min(room, table.group_size)))
  finish_group(table, number, room, edit input, edit text)
}

// The same, once the group's first number has been read. That's all of a group from an alphabet,
// and the first byte of a character in UTF-8.
inline fn finish_group(
  table: Table,
  number: Int,
  room: Int,
  edit input: Input,
  edit text: List<Char>,
) -> Size fails Damage {
  proved require room > 0, number >= 0, if table.is_utf8 { number < 256 }

  if table.is_utf8 {
    character = input.finish_character(u8(number), room)
    text.push(character)
    return character.utf8_size()
  }

  size = min(room, table.group_size)
  text.append(groups.from_number(table, number, size) else fail :unknown_word)
  size
}

// Reads the rest of a character that can have at most `room` bytes. Each byte is judged before the
// next is looked for, so that the first fault decides.
fn Input.finish_character(edit self, first_byte: u8, room: Int) -> Char fails Damage {
  claim @rest.size <= old @rest.size
  claim if fails reason {
    character_from([first_byte], old @rest, room) fails found and found == reason
  }

  claim if succeeds {
    character_from([first_byte], old @rest, room) returns character
      and result == character
      and @rest == (old @rest)[8 * (result.utf8_size() - 1)..]
  }

  // A character of one byte is quicker without the list.
  if first_byte < 0x80 { return Char(first_byte) }

  var bytes = List<u8>(), byte = first_byte
  loop {
    // The earlier bytes begin a character, and reading on from here ends as reading it all does.
    invariant utf8.is_unfinished(bytes)
    invariant if character_from(bytes + [byte], @rest, room) fails reason {
      character_from([first_byte], old @rest, room) fails found and found == reason
    }

    invariant if character_from(bytes + [byte], @rest, room) returns character {
      character_from([first_byte], old @rest, room) returns found and found == character
    }

    decreases @rest.size

    if not utf8.can_follow(bytes, byte) { fail :unknown_word }
    bytes.push(byte)
    if utf8.finished(bytes) is some(character) { return character }
    if bytes.size >= room { fail :unknown_word }
    byte = u8(@take_number(8))
  }
}

fn Input.take_number(edit self, width: Width) -> Int fails Damage {
  if @rest.size < width { fail :truncated }
  number = bits.to_number(@rest[..width])
  @rest = @rest[width..]
  number
}

// ## What the claims are written in

// The characters that some bits stand for, if they start in this mode.
pub spec fn meaning(tables: [Table], mode: Size, message: [Bool]) -> [Char]? {
  decreases message.size

  first = first_piece(tables, mode, message) catch _ { return none }
  piece = first else return []
  piece.text + (try meaning(tables, piece.next_mode, message[piece.size..]))
}

// The bits before this position are whole pieces, and the next piece has this damage.
pub spec fn is_damaged(
  tables: [Table],
  mode: Size,
  message: [Bool],
  position: Int,
  reason: Damage,
) -> Bool {
  decreases message.size

  first = first_piece(tables, mode, message) catch found {
    return position == 0 and found == reason
  }

  piece = first else return false
  is_damaged(tables, piece.next_mode, message[piece.size..], position - piece.size, reason)
}

// A word, with any count and characters that belong to it. Its size is in bits.
pub spec data Piece { text: List<Char>, size: Int, next_mode: Size }

// It's none at the end of a message.
pub spec fn first_piece(tables: [Table], mode: Size, message: [Bool]) -> Piece? fails Damage {
  claim if succeeds and result is some(piece) { 0 < piece.size <= message.size }

  table = tables.get(mode) else fail :unknown_word
  if message.size < table.width {
    if could_be_padding(table, message) { return none }
    fail :truncated
  }

  word = number_of(message[..table.width])
  if table.end_code is some(code) and code == word { return none }
  link = link_for(table, word) else {
    if table.is_utf8 { return character_piece(0, message, mode) }
    group = groups.group_for(table, word, table.group_size) else fail :unknown_word
    return Piece { text: group, size: table.width, next_mode: mode }
  }

  if link.kind is :latch {
    return Piece { text: [], size: table.width, next_mode: link.target }
  }

  target = tables.get(link.target) else fail :unknown_word
  rest = message[table.width..]
  if link.kind is :shift and target.is_utf8 { return character_piece(table.width, rest, mode) }
  count_width = if link.kind is :counted(width) { width } else { 0 }
  if rest.size < count_width { fail :truncated }
  count = if link.kind is :shift { 1 } else { number_of(rest[..count_width]) }
  Piece {
    text: run_meaning(target, rest[count_width..], count),
    size: table.width + count_width + run_bits(target, count),
    next_mode: mode,
  }
}

// A piece that has one character of UTF-8, which is at the start of `rest`.
spec fn character_piece(switch_bits: Int, rest: [Bool], mode: Size) -> Piece fails Damage {
  character = character_meaning([], rest, utf8.max_bytes)
  Piece { text: [character], size: switch_bits + 8 * character.utf8_size(), next_mode: mode }
}

pub spec fn link_for(table: Table, word: Int) -> Link? {
  table.links.first_where(link => link.code == word)
}

// The run at the start of some bits, which has `count` characters, or that many bytes of UTF-8.
pub spec fn run_meaning(table: Table, message: [Bool], count: Int) -> [Char] fails Damage {
  decreases count
  claim if succeeds { run_bits(table, count) <= message.size }

  if count <= 0 { return [] }
  if table.is_utf8 {
    character = character_meaning([], message, count)
    byte_count = character.utf8_size()
    return [character] + run_meaning(table, message[8 * byte_count..], count - byte_count)
  }

  size = min(count, table.group_size)
  width = group_bits(table, size)
  if message.size < width { fail :truncated }
  group = groups.group_for(table, number_of(message[..width]), size) else fail :unknown_word
  group + run_meaning(table, message[width..], count - size)
}

// The character of at most `room` bytes that begins with `before`, and goes on in these bits.
pub spec fn character_meaning(before: [u8], message: [Bool], room: Int) -> Char fails Damage {
  decreases message.size
  claim if succeeds {
    before.size < result.utf8_size() <= room
      and 8 * (result.utf8_size() - before.size) <= message.size
  }

  if before.size >= room { fail :unknown_word }
  if message.size < 8 { fail :truncated }
  bytes = before + [u8(number_of(message[..8]))]
  if not utf8.begins_character(bytes) { fail :unknown_word }
  utf8.character_for(bytes) else character_meaning(bytes, message[8..], room)
}

// The same, when the last of these bytes has been read but not yet judged.
spec fn character_from(bytes: [u8], message: [Bool], room: Int) -> Char fails Damage {
  if not utf8.begins_character(bytes) { fail :unknown_word }
  utf8.character_for(bytes) else character_meaning(bytes, message, room)
}

pub spec fn could_be_padding(table: Table, part: [Bool]) -> Bool {
  missing = table.width - part.size
  missing > 0
    and ((table.end_code is some(code) and code >> missing == number_of(part))
      or any link in table.links {
        link.kind is :latch and link.code >> missing == number_of(part)
      })
}
