// Pads a message to the end of its container.
//
// Padding is an *ending* and then zeros. The ending is latches until a mode has an end code, and
// then that code. None of those is a character, and nor is part of one, so padding can be cut off
// anywhere and needs no room of its own. A filler takes the place of the zeros in the *spare
// bytes*, which are the container's whole bytes after the ending.

import ./bits { bits_of, field }
import ./distances { are_distances }
import ./tables { Link, Table, is_sound }

// Returns the bytes of a container of `capacity` bits, for a message that stops in `last_mode`.
pub fn pad(
  take message: List<Bool>,
  tables: [Table],
  distances: [Size?],
  last_mode: Size,
  capacity: Size,
  filler: [u8],
) -> List<u8> {
  proved require is_sound(tables), are_distances(distances, tables)
  proved require last_mode < tables.size, tables[last_mode].can_pad()
  proved require message.size <= capacity
  claim never panics
  claim bits_of(result)
    == old message
      + filled_padding(tables, distances, last_mode, old message.size, capacity, filler)

  size = capacity.round_up(8)
  put_ending(edit message, tables, distances, last_mode, size)

  // The reader isn't told the filler, so it can only go in bytes that are wholly after the ending.
  (spare_start, spare_end) = (message.size.ceil_div(8), capacity / 8)

  message.grow_to(size, false)
  var bytes = bits.to_bytes(message)
  proof bits.replace_bytes(bytes, spare_start, repeated(filler, spare_end - spare_start))
  put_filler(edit bytes, spare_start, spare_end, filler)
  bytes
}

// Appends as much of the ending as fits in a message of `size` bits.
fn put_ending(
  edit out: List<Bool>,
  tables: [Table],
  distances: [Size?],
  last_mode: Size,
  size: Int,
) {
  require out.size <= size
  proved require is_sound(tables), are_distances(distances, tables)
  proved require last_mode < tables.size, tables[last_mode].can_pad()
  claim never panics
  claim out == old out + ending(tables, distances, last_mode, size - old out.size)

  var mode = last_mode
  while out.size < size {
    // What's written, and then what's left to write, is the whole ending.
    invariant cut(out + ending(tables, distances, mode, size - out.size), size)
      == old out + ending(tables, distances, last_mode, size - old out.size)
    invariant mode < tables.size and tables[mode].can_pad()

    table = tables[mode]
    if table.end_code is some(code) {
      bits.put(edit out, code, table.width)
      break
    }

    proof latch_is_found(tables, distances, mode)
    latch = next_latch(tables, distances, mode)
      else panic("a mode that a message stops in has a way to pad")
    bits.put(edit out, latch.code, table.width)
    mode = latch.target
  }

  out.truncate(size)
}

// Returns the latch that an ending takes from a mode with no end code. It's the first that gets
// nearer to one or, if no latches lead to one, the first of all.
pub fn next_latch(tables: [Table], distances: [Size?], mode: Int) -> Link? {
  require 0 <= mode < tables.size, distances.size == tables.size

  distance = distances[mode] else return tables[mode].first_latch()
  tables[mode].links.first_where(
    link => link.kind is :latch
      and distances.get(link.target) is some(rest)
      and rest == distance - 1
  )
}

// Repeats the filler over the bytes in start..end, if there are any.
fn put_filler(edit bytes: [u8], start: Int, end: Int, filler: [u8]) {
  proved require 0 <= start, end <= bytes.size
  claim never panics
  claim bytes
    == if filler.size == 0 or start >= end {
      old bytes
    } else {
      (old bytes)[..start] + repeated(filler, end - start) + (old bytes)[end..]
    }

  if filler.is_empty() { return }
  for i in start..end { bytes[i] = filler[(i - start) % filler.size] }
}

// ## What the claims are written in

// All that follows a message of `bit_count` bits in its container. It's the ending and zeros, with
// the filler in the spare bytes.
pub spec fn filled_padding(
  tables: [Table],
  distances: [Size?],
  mode: Int,
  bit_count: Int,
  capacity: Int,
  filler: [u8],
) -> [Bool] {
  room = 8 * ((capacity + 7) / 8) - bit_count
  kept = ending(tables, distances, mode, room)
  plain = kept + zeros(room - kept.size)
  start = (bit_count + kept.size + 7) / 8
  end = capacity / 8
  if filler.size == 0 or start >= end { return plain }
  plain[..8 * start - bit_count]
    + bits_of(repeated(filler, end - start))
    + plain[8 * end - bit_count..]
}

// The ending of a message that stops in this mode, as far as there's room for its bits.
pub spec fn ending(tables: [Table], distances: [Size?], mode: Int, room: Int) -> [Bool] {
  decreases room
  claim result.size <= max(room, 0)

  if room <= 0 or distances.size != tables.size { return [] }
  table = tables.get(mode) else return []
  if table.end_code is some(code) { return cut(field(code, table.width), room) }
  latch = next_latch(tables, distances, mode) else return []
  cut(
    field(latch.code, table.width) + ending(tables, distances, latch.target, room - table.width),
    room,
  )
}

// As many of these bits as there's room for.
pub spec fn cut(whole: [Bool], room: Int) -> [Bool] { whole[..max(0, min(whole.size, room))] }

pub spec fn repeated(filler: [u8], size: Int) -> [u8] {
  decreases size
  claim if filler.size > 0 {
    result.size == max(size, 0) and every i, byte in result { byte == filler[i % filler.size] }
  }

  if size <= 0 or filler.size == 0 { return [] }
  repeated(filler, size - 1) + [filler[(size - 1) % filler.size]]
}

spec fn zeros(size: Int) -> [Bool] {
  decreases size
  claim result.size == max(size, 0) and every bit in result { not bit }

  if size <= 0 { [] } else { zeros(size - 1) + [false] }
}

pub proof fn latch_is_found(tables: [Table], distances: [Size?], mode: Size) {
  require are_distances(distances, tables), mode < tables.size, tables[mode].can_pad()
  claim tables[mode].end_code is not none or next_latch(tables, distances, mode) is not none
}
