// The proof that padding takes the fewest latches to an end code, and that the filler follows. Its
// claims are about every way through the latches, and not the distances that the code goes by.
// Nothing here is compiled.

import ./bits { bits_of, field }
import ./distances { are_distances, latch_adds_one }
import ./padding { cut, ending, filled_padding, next_latch, repeated }
import ./tables { Link, Table, is_sound }

// If any latches lead from this mode to an end code, the text is followed by a way that takes no
// more of them, as far as there's room. Each whole byte of the container after that has the filler.
pub spec fn has_shortest_ending(
  tables: [Table],
  mode: Int,
  message: [Bool],
  bit_count: Int,
  capacity: Int,
  filler: [u8],
) -> Bool {
  opaque
  every other: List<Link> {
    if is_way(tables, mode, other) {
      any way: List<Link> {
        is_way(tables, mode, way)
          and way.size <= other.size
          and has_ending(message, bit_count, way_encoding(tables, mode, way), capacity, filler)
      }
    }
  }
}

// After its text, the message has as much of this ending as fits, and the filler in its spare
// bytes.
spec fn has_ending(
  message: [Bool],
  bit_count: Int,
  whole: [Bool],
  capacity: Int,
  filler: [u8],
) -> Bool {
  kept = min(whole.size, message.size - bit_count)
  start = (bit_count + whole.size + 7) / 8
  end = capacity / 8
  0 <= bit_count <= capacity <= message.size
    and message[bit_count..bit_count + kept] == whole[..kept]
    and if filler.size > 0 and start < end {
      message[8 * start..8 * end] == bits_of(repeated(filler, end - start))
    }
}

// These are latches that lead from this mode to one with an end code.
spec fn is_way(tables: [Table], mode: Int, way: [Link]) -> Bool {
  table = tables.get(mode) else return false
  link = way.first() else return table.end_code is not none
  link.kind is :latch and table.links.has(link) and is_way(tables, link.target, way[1..])
}

// The bits of those latches, and then of the end code.
spec fn way_encoding(tables: [Table], mode: Int, way: [Link]) -> [Bool] {
  table = tables.get(mode) else return []
  if way.first() is some(link) {
    return field(link.code, table.width) + way_encoding(tables, link.target, way[1..])
  }

  if table.end_code is some(code) { field(code, table.width) } else { [] }
}

pub proof fn ending_is_shortest(
  tables: [Table],
  distances: [Size?],
  mode: Int,
  message: [Bool],
  bit_count: Int,
  capacity: Int,
  filler: [u8],
) {
  require is_sound(tables), are_distances(distances, tables)
  require 0 <= mode < tables.size, 0 <= bit_count <= capacity <= message.size
  require message[bit_count..]
    == filled_padding(tables, distances, mode, bit_count, capacity, filler)
  claim has_shortest_ending(tables, mode, message, bit_count, capacity, filler)

  none_is_shorter(tables, distances, mode)
  if distances[mode] is some(distance) {
    way_is_taken(tables, distances, mode, distance, 8 * ((capacity + 7) / 8) - bit_count)
  }
}

// The first `count` latches that padding takes.
spec fn way_taken(tables: [Table], distances: [Size?], mode: Int, count: Int) -> [Link] {
  decreases count

  if count <= 0 or not (0 <= mode < tables.size) or distances.size != tables.size { return [] }
  latch = next_latch(tables, distances, mode) else return []
  [latch] + way_taken(tables, distances, latch.target, count - 1)
}

proof fn way_is_taken(tables: [Table], distances: [Size?], mode: Int, distance: Size, room: Int) {
  spec way = way_taken(tables, distances, mode, distance)

  require are_distances(distances, tables), 0 <= mode < tables.size, distances[mode] == distance
  decreases distance

  claim is_way(tables, mode, way) and way.size == distance
  claim ending(tables, distances, mode, room) == cut(way_encoding(tables, mode, way), room)

  spec table = tables[mode]
  prove (distance == 0) == (table.end_code is not none)
  if distance > 0 and next_latch(tables, distances, mode) is some(latch) {
    way_is_taken(tables, distances, latch.target, distance - 1, room - table.width)
  }
}

proof fn none_is_shorter(tables: [Table], distances: [Size?], mode: Int) {
  require are_distances(distances, tables), 0 <= mode < tables.size
  claim every way: List<Link> {
    if is_way(tables, mode, way) { distances[mode] is some(distance) and distance <= way.size }
  } by {
    is_no_shorter(tables, distances, mode, way)
  }
}

proof fn is_no_shorter(tables: [Table], distances: [Size?], mode: Int, way: [Link]) {
  require are_distances(distances, tables), is_way(tables, mode, way)
  claim distances[mode] is some(distance) and distance <= way.size

  if way.first() is some(link) {
    is_no_shorter(tables, distances, link.target, way[1..])
    latch_adds_one(tables, distances, mode, link)
  }
}

// ## Ties

// Padding only passes over latches that are worse than the one that it takes. So it takes the first
// of the best, and the first of all if none leads to an end code.
pub proof fn ties_go_to_the_first(
  tables: [Table],
  distances: [Size?],
  mode: Size,
  earlier: Size,
  taken: Size,
) {
  require is_sound(tables), are_distances(distances, tables)
  require mode < tables.size, earlier < taken < tables[mode].links.size
  require next_latch(tables, distances, mode) == tables[mode].links[taken]
  require tables[mode].links[earlier].kind is :latch

  spec passed = tables[mode].links[earlier]
  spec target = tables[mode].links[taken].target
  claim any route: Route { is_better(tables, target, route.latches, passed.target) }

  latch_adds_one(tables, distances, mode, passed)
  none_is_shorter(tables, distances, passed.target)

  // The way that beats them all is the one that padding goes on to take.
  if distances[target] is some(distance) {
    spec route = Route { latches: way_taken(tables, distances, target, distance) }
    way_is_taken(tables, distances, target, distance, 0)
    prove is_better(tables, target, route.latches, passed.target)
  }
}

// Latches that are never built, so they needn't be shown to fit in a List.
spec data Route { latches: List<Link> }

// It's a way from this mode, and has fewer latches than any way from the rival has.
spec fn is_better(tables: [Table], mode: Int, way: [Link], rival: Int) -> Bool {
  is_way(tables, mode, way) and every other: List<Link> {
    if is_way(tables, rival, other) { other.size > way.size }
  }
}
