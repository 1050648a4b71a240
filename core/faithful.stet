// The proof that the reader makes nothing up: if some bits mean a text, then they're what the
// writer would write for some path that spells it. Nothing here is compiled.

import ./bits { bits_of, field, number_of }
import ./groups
import ./reader { character_meaning, could_be_padding, first_piece, link_for, meaning, run_meaning }
import ./runs { group_bits, run_bits, units_for }
import ./steps { Step, Walk, is_path, mode_after, position_after, spells }
import ./tables { Table, is_sound }
import ./utf8
import ./writer { path_encoding, run_encoding, step_encoding }

// The message is the bits of some path that spells the text, and then no more text.
pub spec fn is_writing_of(tables: [Table], text: [Char], message: [Bool]) -> Bool {
  any walk: Walk {
    written = path_encoding(tables, text, walk.steps)
    spells(tables, text, walk.steps)
      and written.is_prefix_of(message)
      and tables.get(mode_after(walk.steps, walk.steps.size)) is some(table)
      and has_no_more_text(table, message[written.size..])
  }
}

// What's left is part of a word of padding, or else the end code and then anything.
spec fn has_no_more_text(table: Table, rest: [Bool]) -> Bool {
  could_be_padding(table, rest)
    or (table.end_code is some(code) and field(code, table.width).is_prefix_of(rest))
}

// If `rest` means what's left of the text after some steps, then more steps account for `rest`.
pub proof fn writes_back(tables: [Table], text: [Char], done: [Step], rest: [Bool]) {
  spec mode = mode_after(done, done.size)
  spec start = position_after(done, done.size)

  require is_sound(tables), is_path(tables, text, done), text.size <= 1 << 56
  require meaning(tables, Size(mode), rest) == text[start..]
  decreases rest.size

  claim is_writing_of(tables, text, path_encoding(tables, text, done) + rest)

  if first_piece(tables, Size(mode), rest) returns some(piece) {
    spec link = link_for(tables[mode], number_of(rest[..tables[mode].width]))
    spec step = Step { mode, link, start, end: start + piece.text.size }
    step_writes_back(tables, text, step, rest)
    writes_back(tables, text, done + [step], rest[piece.size..])
    prove path_encoding(tables, text, done + [step]) + rest[piece.size..]
      == path_encoding(tables, text, done) + rest
  } else {
    spec walk = Walk { steps: done }
    if rest.size >= tables[mode].width { bits.field_undoes_number(rest[..tables[mode].width]) }
    prove has_no_more_text(tables[mode], rest)
    prove spells(tables, text, walk.steps)
  }
}

proof fn step_writes_back(tables: [Table], text: [Char], step: Step, message: [Bool]) {
  require is_sound(tables), step.mode < tables.size, step.start <= step.end <= text.size

  spec table = tables[step.mode]

  require first_piece(tables, step.mode, message) returns some(piece)
    and piece.text == text[step.start..step.end]
  require step.link == link_for(table, number_of(message[..table.width]))

  claim step.is_legal(tables, text)
  claim first_piece(tables, step.mode, message) returns some(piece)
    and step_encoding(tables, text, step) == message[..piece.size]
    and step.next_mode() == piece.next_mode

  spec rest = message[table.width..]
  bits.field_undoes_number(message[..table.width])
  utf8.offsets_measure(text, step.start, step.end)
  if step.link is some(link) {
    match link.kind {
      :latch => {}
      :shift if tables[link.target].is_utf8 => character_writes_back([], rest, utf8.max_bytes)
      :shift => run_writes_back(tables[link.target], rest, 1)
      :counted(width) => {
        bits.field_undoes_number(rest[..width])
        run_writes_back(tables[link.target], rest[width..], number_of(rest[..width]))
      }
    }
  } else if table.is_utf8 {
    character_writes_back([], message, utf8.max_bytes)
  } else {
    groups.writes_back(table, number_of(message[..table.width]), table.group_size)
  }
}

proof fn run_writes_back(table: Table, message: [Bool], count: Int) {
  require count >= 0, run_meaning(table, message, count) succeeds
  decreases count

  spec run = run_meaning(table, message, count)
  claim units_for(table, run) == count and table.has_all(run)
  claim run_encoding(table, run) == message[..run_bits(table, count)]

  if count > 0 and table.is_utf8 {
    spec byte_count = character_meaning([], message, count).utf8_size()
    character_writes_back([], message, count)
    run_writes_back(table, message[8 * byte_count..], count - byte_count)
  } else if count > 0 {
    spec size = min(count, table.group_size)
    spec width = group_bits(table, size)
    bits.field_undoes_number(message[..width])
    groups.writes_back(table, number_of(message[..width]), size)
    run_writes_back(table, message[width..], count - size)
  }
}

proof fn character_writes_back(before: [u8], message: [Bool], room: Int) {
  require character_meaning(before, message, room) succeeds
  decreases message.size

  spec bytes = utf8.bytes_of(character_meaning(before, message, room))
  claim bits_of(bytes) == bits_of(before) + message[..8 * (bytes.size - before.size)]

  spec longer = before + [u8(number_of(message[..8]))]
  bits.field_undoes_number(message[..8])
  if utf8.character_for(longer) is none { character_writes_back(longer, message[8..], room) }
}
