// Writes the bits of a path.

import ./bits { bits_of, field }
import ./groups
import ./runs { group_bits, group_width, run_bits, units_for, units_in }
import ./steps { Step, is_path }
import ./tables { Table }
import ./utf8

pub fn write(tables: [Table], text: [Char], path: [Step]) -> List<Bool> {
  proved require is_path(tables, text, path)
  claim never panics
  claim result == path_encoding(tables, text, path)

  var out = List<Bool>()
  for step in path { put_step(edit out, tables, text, step) }

  out
}

fn put_step(edit out: List<Bool>, tables: [Table], text: [Char], step: Step) {
  proved require step.is_legal(tables, text)
  claim never panics
  claim out == old out + step_encoding(tables, text, step)

  table = tables[step.mode]
  run = text[step.start..step.end]
  link = step.link else return put_group(edit out, table, run)

  bits.put(edit out, link.code, table.width)
  target = tables[link.target]
  if link.kind is :counted(width) { bits.put(edit out, units_in(target, run), width) }
  put_run(edit out, target, run)
}

fn put_run(edit out: List<Bool>, table: Table, run: [Char]) {
  proved require table.has_all(run)
  claim never panics
  claim out == old out + run_encoding(table, run)

  var rest = run
  while not rest.is_empty() {
    // What's written, and then what's left to write, is the whole run.
    invariant out + run_encoding(table, rest) == old out + run_encoding(table, run)

    size = min(rest.size, table.group_size)
    put_group(edit out, table, rest[..size])
    rest = rest[size..]
  }
}

fn put_group(edit out: List<Bool>, table: Table, group: [Char]) {
  proved require 0 < group.size <= table.group_size, table.has_all(group)
  claim never panics
  claim out == old out + group_encoding(table, group)

  if table.is_utf8 {
    for byte in utf8.to_bytes(group[0]) { bits.put(edit out, byte, 8) }
    return
  }

  proof groups.reads_back(table, group)
  bits.put(edit out, groups.to_number(table, group), group_width(table, group.size))
}

// ## What the claims are written in

pub spec fn path_encoding(tables: [Table], text: [Char], path: [Step]) -> [Bool] {
  last = path.last() else return []
  path_encoding(tables, text, path[..path.size - 1]) + step_encoding(tables, text, last)
}

pub spec fn step_encoding(tables: [Table], text: [Char], step: Step) -> [Bool] {
  table = tables.get(step.mode) else return []
  if not (step.start <= step.end <= text.size) { return [] }
  run = text[step.start..step.end]
  link = step.link else return group_encoding(table, run)
  target = tables.get(link.target) else return []
  count = if link.kind is :counted(width) { field(units_for(target, run), width) } else { [] }
  field(link.code, table.width) + count + run_encoding(target, run)
}

pub spec fn run_encoding(table: Table, run: [Char]) -> [Bool] {
  decreases run.size
  claim result.size == run_bits(table, units_for(table, run))

  if run.size == 0 { return [] }
  size = min(run.size, table.group_size)
  group_encoding(table, run[..size]) + run_encoding(table, run[size..])
}

pub spec fn group_encoding(table: Table, group: [Char]) -> [Bool] {
  if table.is_utf8 and group.first() is some(character) { return bits_of(utf8.bytes_of(character)) }
  field(groups.number_for(table, group), group_bits(table, group.size))
}
