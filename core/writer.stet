// Writes the bits of a path, and pads them.

import ./bits { bits_of, field }
import ./endings { padding_latch }
import ./groups
import ./steps { Step, is_path, mode_after }
import ./tables { Table, is_sound }
import ./utf8

// Returns the bytes of a container of `capacity` bits, which has to have room for the path.
pub fn write(
  tables: [Table],
  text: [Char],
  path: [Step],
  capacity: Size,
  filler: [u8],
) -> List<u8> {
  spec unpadded = path_encoding(tables, text, path)
  spec last_mode = mode_after(path, path.size)
  proved require is_sound(tables), is_path(tables, text, path), unpadded.size <= capacity
  proved require 0 <= last_mode < tables.size and tables[last_mode].can_pad()
  claim never panics
  claim bits_of(result)
    == unpadded + filled_padding(tables, last_mode, unpadded.size, capacity, filler)

  var out = List<Bool>(), mode: Size = 0
  for i, step in path {
    invariant out == path_encoding(tables, text, path[..i]) and mode == mode_after(path, i)

    put_step(edit out, tables, text, step)
    mode = step.next_mode()
  }

  zeros_start = pad(edit out, tables, mode, capacity.round_up(8))
  var bytes = bits.to_bytes(out)
  spec plain = bytes

  // The reader isn't told the filler, so it can only go in bytes that are wholly after the end
  // code.
  start = zeros_start.ceil_div(8)
  end = capacity / 8
  put_filler(edit bytes, start, end, filler)
  proof bits.replace_bytes(plain, start, repeated(filler, end - start))
  bytes
}

fn put_step(edit out: List<Bool>, tables: [Table], text: [Char], step: Step) {
  proved require step.is_legal(tables, text)
  claim never panics
  claim out == old out + step_encoding(tables, text, step)

  table = tables[step.mode]
  run = text[step.start..step.end]
  link = step.link else return put_group(edit out, table, run)

  bits.put(edit out, link.code, table.width)
  target = tables[link.target]
  if link.kind is :counted(width) { bits.put(edit out, target.count(run), width) }
  put_run(edit out, target, run)
}

fn put_run(edit out: List<Bool>, table: Table, run: [Char]) {
  proved require table.has_all(run)
  claim never panics
  claim out == old out + run_encoding(table, run)

  var rest = run
  while not rest.is_empty() {
    // What's written, and then what's left to write, is the whole run.
    invariant out + run_encoding(table, rest) == old out + run_encoding(table, run)

    size = min(rest.size, table.group_size)
    put_group(edit out, table, rest[..size])
    rest = rest[size..]
  }
}

fn put_group(edit out: List<Bool>, table: Table, group: [Char]) {
  proved require 0 < group.size <= table.group_size, table.has_all(group)
  claim never panics
  claim out == old out + group_encoding(table, group)

  if table.is_utf8 { return out.append(bits.from_bytes(utf8.to_bytes(group[0]))) }

  proof groups.reads_back(table, group)
  bits.put(edit out, groups.to_number(table, group), table.group_width(group.size))
}

// Padding is latches until a mode has an end code, then that code, and then zeros. None of those is
// a character, and nor is part of one, so it can be cut off anywhere and needs no room of its own.
// Returns where the zeros start, which is `size` if it's cut off before them.
fn pad(edit out: List<Bool>, tables: [Table], last_mode: Size, size: Int) -> Int {
  require out.size <= size
  proved require is_sound(tables), last_mode < tables.size, tables[last_mode].can_pad()
  claim never panics
  claim out == old out + padding(tables, last_mode, size - old out.size)
  claim result == old out.size + closing_size(tables, last_mode, size - old out.size)

  var mode = last_mode, zeros_start = size
  while out.size < size {
    invariant (out + padding(tables, mode, size - out.size))[..size]
      == old out + padding(tables, last_mode, size - old out.size)
    invariant mode < tables.size and tables[mode].can_pad()
    invariant zeros_start == size
    invariant min(size, out.size + closing_size(tables, mode, size - out.size))
      == old out.size + closing_size(tables, last_mode, size - old out.size)

    table = tables[mode]
    if table.end_code is some(code) {
      bits.put(edit out, code, table.width)
      zeros_start = min(out.size, size)
      out.grow_to(size, false)
      break
    }

    proof endings.latch_is_found(tables, mode)
    latch =
      padding_latch(tables, table) else panic("a mode that a message stops in has a way to pad")
    bits.put(edit out, latch.code, table.width)
    mode = latch.target
  }

  out.truncate(size)
  zeros_start
}

// Repeats the filler over the bytes in start..end, if there are any.
fn put_filler(edit bytes: [u8], start: Int, end: Int, filler: [u8]) {
  proved require 0 <= start, end <= bytes.size
  claim never panics
  claim bytes
    == if filler.size == 0 or start >= end {
      old bytes
    } else {
      (old bytes)[..start] + repeated(filler, end - start) + (old bytes)[end..]
    }

  if filler.is_empty() { return }
  for i in start..end { bytes[i] = filler[(i - start) % filler.size] }
}

// ## What the claims are written in

pub spec fn path_encoding(tables: [Table], text: [Char], path: [Step]) -> [Bool] {
  last = path.last() else return []
  path_encoding(tables, text, path[..path.size - 1]) + step_encoding(tables, text, last)
}

pub spec fn step_encoding(tables: [Table], text: [Char], step: Step) -> [Bool] {
  table = tables.get(step.mode) else return []
  if not (step.start <= step.end <= text.size) { return [] }
  run = text[step.start..step.end]
  link = step.link else return group_encoding(table, run)
  target = tables.get(link.target) else return []
  count = if link.kind is :counted(width) { field(target.count_for(run), width) } else { [] }
  field(link.code, table.width) + count + run_encoding(target, run)
}

pub spec fn run_encoding(table: Table, run: [Char]) -> [Bool] {
  decreases run.size
  claim result.size == table.run_bits(table.count_for(run))

  if run.size == 0 { return [] }
  size = min(run.size, table.group_size)
  group_encoding(table, run[..size]) + run_encoding(table, run[size..])
}

pub spec fn group_encoding(table: Table, group: [Char]) -> [Bool] {
  if table.is_utf8 and group.first() is some(character) { return bits_of(utf8.bytes_of(character)) }
  field(groups.number_for(table, group), table.group_bits(group.size))
}

// The first `size` bits of the padding that follows a message in this mode.
pub spec fn padding(tables: [Table], mode: Int, size: Int) -> [Bool] {
  decreases size
  claim result.size == max(size, 0)

  if size <= 0 or not (0 <= mode < tables.size) { return zeros(size) }
  table = tables[mode]
  if table.end_code is some(code) {
    return (field(code, table.width) + zeros(size - table.width))[..size]
  }

  latch = padding_latch(tables, table) else return zeros(size)
  (field(latch.code, table.width) + padding(tables, latch.target, size - table.width))[..size]
}

// How many of those bits come before the zeros. They're the latches and the end code.
pub spec fn closing_size(tables: [Table], mode: Int, size: Int) -> Int {
  decreases size
  claim 0 <= result <= max(size, 0)

  if size <= 0 { return 0 }
  table = tables.get(mode) else return size
  if table.end_code is not none { return min(size, table.width) }
  latch = padding_latch(tables, table) else return size
  min(size, table.width + closing_size(tables, latch.target, size - table.width))
}

// All that follows a message of `bit_count` bits in its container. It's the padding, with the
// filler in each of the container's whole bytes after the end code.
pub spec fn filled_padding(
  tables: [Table],
  mode: Int,
  bit_count: Int,
  capacity: Int,
  filler: [u8],
) -> [Bool] {
  size = 8 * ((capacity + 7) / 8) - bit_count
  plain = padding(tables, mode, size)
  start = (bit_count + closing_size(tables, mode, size) + 7) / 8
  end = capacity / 8
  if filler.size == 0 or start >= end { return plain }
  plain[..8 * start - bit_count]
    + bits_of(repeated(filler, end - start))
    + plain[8 * end - bit_count..]
}

pub spec fn repeated(filler: [u8], size: Int) -> [u8] {
  decreases size
  claim if filler.size > 0 {
    result.size == max(size, 0) and every i, byte in result { byte == filler[i % filler.size] }
  }

  if size <= 0 or filler.size == 0 { return [] }
  repeated(filler, size - 1) + [filler[(size - 1) % filler.size]]
}

spec fn zeros(size: Int) -> [Bool] {
  decreases size
  claim result.size == max(size, 0) and every bit in result { not bit }

  if size <= 0 { [] } else { zeros(size - 1) + [false] }
}
