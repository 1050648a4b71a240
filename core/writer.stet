// Writes the bits of a path, and pads them.

import ./bits
import ./groups
import ./steps { Step }
import ./tables { Table }

// Returns exactly `byte_count` bytes, which have to have room for the path.
pub fn write(tables: [Table], text: [Char], path: [Step], byte_count: Size) -> List<u8> {
  var out = List<Bool>(), mode: Size = 0
  for step in path {
    put_step(edit out, tables, text, step)
    mode = step.next_mode()
  }

  pad(edit out, tables, mode, 8 * byte_count)
  bits.to_bytes(out)
}

fn put_step(edit out: List<Bool>, tables: [Table], text: [Char], step: Step) {
  table = tables[step.mode]
  run = text[step.start..step.end]
  link = step.link else return put_group(edit out, table, run)

  bits.put(edit out, link.code, table.width)
  if link.kind is :counted(width) { bits.put(edit out, run.size, width) }
  put_run(edit out, tables[link.target], run)
}

fn put_run(edit out: List<Bool>, table: Table, run: [Char]) {
  var rest = run
  while not rest.is_empty() {
    size = min(rest.size, table.group_size)
    put_group(edit out, table, rest[..size])
    rest = rest[size..]
  }
}

fn put_group(edit out: List<Bool>, table: Table, group: [Char]) {
  bits.put(edit out, groups.to_number(table, group), table.group_width(group.size))
}

// Padding is latches until a mode has an end code, then that code, and then zeros. None of those is
// a character, and nor is part of one, so it can be cut off anywhere and needs no room of its own.
fn pad(edit out: List<Bool>, tables: [Table], last_mode: Size, size: Int) {
  require out.size <= size

  var mode = last_mode
  while out.size < size {
    table = tables[mode]
    if table.end_code is some(code) {
      bits.put(edit out, code, table.width)
      out.grow_to(size, false)
      break
    }

    latch = table.first_latch() else panic("a mode that a message stops in has a way to pad")
    bits.put(edit out, latch.code, table.width)
    mode = latch.target
  }

  out.truncate(size)
}
