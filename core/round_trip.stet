// The proof that what the writer writes means the text to the reader, with any amount of padding.
// Nothing here is compiled.

import ./bits { bits_of, field, number_of }
import ./distances { are_distances }
import ./groups
import ./padding { ending, filled_padding, latch_is_found, next_latch }
import ./reader { character_meaning, link_for, meaning, run_meaning }
import ./runs { group_bits, units_for }
import ./steps { Step, is_path, mode_after, path_bits, position_after, spells }
import ./tables { Link, Table, is_sound }
import ./utf8
import ./writer { path_encoding, run_encoding, step_encoding }

// The bytes mean this text if they're cut off anywhere from `bit_count` bits on.
pub spec fn holds_text(tables: [Table], bytes: [u8], bit_count: Int, text: [Char]) -> Bool {
  0 <= bit_count <= 8 * bytes.size and every size in bit_count..=8 * bytes.size {
    meaning(tables, 0, bits_of(bytes)[..size]) == text
  }
}

pub proof fn reads_back(
  tables: [Table],
  distances: [Size?],
  text: [Char],
  path: [Step],
  capacity: Int,
  filler: [u8],
  bytes: [u8],
) {
  spec unpadded = path_encoding(tables, text, path)
  spec mode = mode_after(path, path.size)
  spec rest = filled_padding(tables, distances, mode, unpadded.size, capacity, filler)

  require is_sound(tables), are_distances(distances, tables)
  require spells(tables, text, path), unpadded.size <= capacity
  require bits_of(bytes) == unpadded + rest

  claim holds_text(tables, bytes, path_bits(tables, text, path), text)

  path_reads_back(tables, text, path, [], [])

  // The reader stops at the end code, so it never gets to the filler.
  filler_comes_last(tables, distances, mode, unpadded.size, capacity, filler)
  prove every size in unpadded.size..=8 * bytes.size {
    meaning(tables, 0, bits_of(bytes)[..size]) == text
  } by {
    spec kept = rest[..size - unpadded.size]
    padding_means_nothing(tables, distances, Size(mode), rest, kept.size)
    path_reads_back(tables, text, path, kept, [])

    // Cutting the bytes short leaves the same message with less padding.
    prove bits_of(bytes)[..size] == unpadded + kept
  }
}

// ## The text's own bits

// If `rest` means `after`, then the path's bits and `rest` mean the path's characters and `after`.
pub proof fn path_reads_back(
  tables: [Table],
  text: [Char],
  path: [Step],
  rest: [Bool],
  after: [Char],
) {
  spec mode = mode_after(path, path.size)

  require is_sound(tables), is_path(tables, text, path)

  claim path_encoding(tables, text, path).size == path_bits(tables, text, path)
  claim 0 <= mode < tables.size and tables[mode].can_pad()
  claim if meaning(tables, Size(mode), rest) == after {
    meaning(tables, 0, path_encoding(tables, text, path) + rest)
      == text[..position_after(path, path.size)] + after
  }

  if path.last() is some(last) {
    step_reads_back(tables, text, last, rest, after)
    spec encoded = step_encoding(tables, text, last)
    path_reads_back(
      tables,
      text,
      path[..path.size - 1],
      encoded + rest,
      text[last.start..last.end] + after,
    )
  }
}

proof fn step_reads_back(tables: [Table], text: [Char], step: Step, rest: [Bool], after: [Char]) {
  require step.is_legal(tables, text)
  claim step_encoding(tables, text, step).size == step.bit_count(tables, text)
  claim if meaning(tables, step.next_mode(), rest) == after {
    meaning(tables, step.mode, step_encoding(tables, text, step) + rest)
      == text[step.start..step.end] + after
  }

  spec table = tables[step.mode]
  spec run = text[step.start..step.end]
  utf8.offsets_measure(text, step.start, step.end)
  if step.link is some(link) {
    spec target = tables[link.target]
    spec characters = run_encoding(target, run)
    link_is_found(table, link)
    run_reads_back(target, run, rest)
    if link.kind is :counted(width) {
      spec count = units_for(target, run)
      field_reads_back(link.code, table.width, field(count, width) + characters + rest)
      field_reads_back(count, width, characters + rest)
    } else {
      field_reads_back(link.code, table.width, characters + rest)
      if link.kind is :shift and target.is_utf8 {
        prove characters == bits_of(utf8.bytes_of(run[0]))
        character_reads_back(run[0], 0, rest, utf8.max_bytes)
      }
    }
  } else if table.is_utf8 {
    spec bytes = utf8.bytes_of(run[0])
    character_reads_back(run[0], 0, rest, utf8.max_bytes)
    bits.first_byte(bytes)
    field_reads_back(bytes[0], 8, bits_of(bytes[1..]) + rest)
    prove link_for(table, bytes[0]) is none
  } else {
    groups.reads_back(table, run)
    field_reads_back(groups.number_for(table, run), table.width, rest)
    prove link_for(table, groups.number_for(table, run)) is none
  }
}

proof fn run_reads_back(table: Table, run: [Char], rest: [Bool]) {
  require table.has_all(run)
  decreases run.size
  claim run_meaning(table, run_encoding(table, run) + rest, units_for(table, run)) == run

  if run.size > 0 and table.is_utf8 {
    character_reads_back(run[0], 0, run_encoding(table, run[1..]) + rest, units_for(table, run))
    run_reads_back(table, run[1..], rest)
  } else if run.size > 0 {
    spec size = min(run.size, table.group_size)
    groups.reads_back(table, run[..size])
    field_reads_back(
      groups.number_for(table, run[..size]),
      group_bits(table, size),
      run_encoding(table, run[size..]) + rest,
    )
    run_reads_back(table, run[size..], rest)
  }
}

// With some of a character's bytes read, the others finish it.
proof fn character_reads_back(character: Char, done: Int, rest: [Bool], room: Int) {
  spec bytes = utf8.bytes_of(character)

  require 0 <= done < bytes.size <= room
  decreases bytes.size - done

  claim character_meaning(bytes[..done], bits_of(bytes[done..]) + rest, room) == character

  bits.first_byte(bytes[done..])
  field_reads_back(bytes[done], 8, bits_of(bytes[done + 1..]) + rest)
  if done + 1 < bytes.size { character_reads_back(character, done + 1, rest, room) }
}

proof fn field_reads_back(value: Int, width: Int, rest: [Bool]) {
  require width >= 0, 0 <= value < 1 << width
  claim number_of((field(value, width) + rest)[..width]) == value
  claim (field(value, width) + rest)[width..] == rest
}

proof fn link_is_found(table: Table, link: Link) {
  require table.links.has(link)
  claim link_for(table, link.code) == link and table.end_code != link.code
  claim link.code < 1 << table.width
}

// ## The padding

// These bits are as much of the ending as fits, and then anything.
spec fn begins_with_ending(tables: [Table], distances: [Size?], mode: Int, rest: [Bool]) -> Bool {
  ending(tables, distances, mode, rest.size).is_prefix_of(rest)
}

proof fn filler_comes_last(
  tables: [Table],
  distances: [Size?],
  mode: Int,
  bit_count: Int,
  capacity: Int,
  filler: [u8],
) {
  require 0 <= bit_count <= capacity
  claim begins_with_ending(
    tables,
    distances,
    mode,
    filled_padding(tables, distances, mode, bit_count, capacity, filler),
  )
}

proof fn padding_means_nothing(
  tables: [Table],
  distances: [Size?],
  mode: Size,
  rest: [Bool],
  kept: Int,
) {
  require is_sound(tables), are_distances(distances, tables)
  require mode < tables.size, tables[mode].can_pad()
  require begins_with_ending(tables, distances, mode, rest), 0 <= kept <= rest.size
  decreases rest.size
  claim meaning(tables, mode, rest[..kept]) == []

  spec table = tables[mode]
  spec size = min(kept, table.width)
  latch_is_found(tables, distances, mode)
  if table.end_code is some(code) {
    bits.number_undoes_field(code, table.width, size)
    prove rest[..size] == field(code, table.width)[..size]
  } else if next_latch(tables, distances, mode) is some(latch) {
    link_is_found(table, latch)
    bits.number_undoes_field(latch.code, table.width, size)
    prove rest[..size] == field(latch.code, table.width)[..size]
    if kept >= table.width {
      padding_means_nothing(
        tables,
        distances,
        latch.target,
        rest[table.width..],
        kept - table.width,
      )
    }
  }
}
