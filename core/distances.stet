// Measures how many latches each mode is from an end code, so that padding can take the fewest.

import ./tables { Link, Table, is_sound }

// A mode's distance is the fewest latches that lead from it to an end code, or none if none do.
// This searches backward from the end codes, so that it only follows each latch once.
pub fn measure(tables: [Table]) -> List<Size?> {
  proved require is_sound(tables)
  claim never panics
  claim are_distances(result, tables)

  sources = latch_sources(tables)
  var distances = List<Size?>.filled(tables.size, none), frontier = List<Size>()
  for mode, table in tables {
    invariant are_all_at(frontier, 0, tables[..mode], distances)

    if table.end_code is not none { frontier.push(mode) }
  }

  var distance: Size = 0
  while not frontier.is_empty() {
    // Every nearer mode is measured, and the frontier has each mode with a way of this size.
    invariant are_real(distances, tables) and are_below(distances, distance)
    invariant every k in 0..distance { has_all_at(distances, k, tables) }
    invariant are_all_at(frontier, distance, tables, distances)
    decreases unmeasured(distances) + Int(not frontier.is_empty())

    spec before = distances
    var next = List<Size>()
    for i, mode in frontier {
      invariant every m, found in distances {
        found == if before[m] is none and frontier[..i].has(Size(m)) { distance } else { before[m] }
      }

      invariant are_all_at(next, distance + 1, tables, distances)
      invariant unmeasured(distances) + Int(not next.is_empty()) <= unmeasured(before)

      if distances[mode] is not none { continue }
      distances[mode] = distance
      next.extend(sources[mode])
    }

    prove every table in tables {
      every k in 0..=distance { has_way(table, k, distances) == has_way(table, k, before) }
    }

    frontier = next
    distance += 1
  }

  distances
}

// Returns, for each mode, the modes that have a latch to it.
fn latch_sources(tables: [Table]) -> List<List<Size>> {
  proved require is_sound(tables)
  claim never panics
  claim result.size == tables.size
  claim every target, found in result {
    every source: Size {
      found.has(source) == (source < tables.size and has_latch_to(tables[source].links, target))
    }
  }

  var sources = List.filled(tables.size, List<Size>())
  for mode, table in tables {
    invariant every target, found in sources {
      every source: Size {
        found.has(source) == (source < mode and has_latch_to(tables[source].links, target))
      }
    }

    spec before = sources
    for i, link in table.links {
      invariant every target, found in sources {
        every source: Size {
          found.has(source)
            == (before[target].has(source)
              or (source == mode and has_latch_to(table.links[..i], target)))
        }
      }

      if link.kind is :latch { sources[link.target].push(mode) }
    }
  }

  sources
}

// ## What the claims are written in

// Each mode has the least distance that its end code or one of its latches gives it, if any do.
pub spec fn are_distances(distances: [Size?], tables: [Table]) -> Bool {
  are_real(distances, tables) and every k: Int { has_all_at(distances, k, tables) }
}

// Going by these distances, the mode has a way to an end code that takes this many latches.
spec fn has_way(table: Table, size: Int, distances: [Size?]) -> Bool {
  if size == 0 { return table.end_code is not none }
  any link in table.links { starts_way(link, size, distances) }
}

spec fn starts_way(link: Link, size: Int, distances: [Size?]) -> Bool {
  link.kind is :latch
    and link.target < distances.size
    and distances[link.target] is some(rest)
    and rest + 1 == size
}

spec fn are_real(distances: [Size?], tables: [Table]) -> Bool {
  distances.size == tables.size and every mode, table in tables {
    if distances[mode] is some(distance) { has_way(table, distance, distances) }
  }
}

// No mode that has a way of this size is said to be any further.
spec fn has_all_at(distances: [Size?], size: Int, tables: [Table]) -> Bool {
  distances.size == tables.size and every mode, table in tables {
    if has_way(table, size, distances) { distances[mode] is some(distance) and distance <= size }
  }
}

// These are just the modes that have a way of this size.
spec fn are_all_at(modes: [Size], size: Int, tables: [Table], distances: [Size?]) -> Bool {
  (every mode in modes {
    mode < tables.size and has_way(tables[mode], size, distances)
  })
    and every mode, table in tables {
      if has_way(table, size, distances) {
        any found in modes { found == mode }
      }
    }
}

spec fn are_below(distances: [Size?], limit: Int) -> Bool {
  every found in distances {
    if found is some(distance) { distance < limit }
  }
}

spec fn unmeasured(distances: [Size?]) -> Int { distances.count(distance => distance is none) }

spec fn has_latch_to(links: [Link], target: Int) -> Bool {
  any link in links { link.kind is :latch and link.target == target }
}

pub proof fn latch_adds_one(tables: [Table], distances: [Size?], mode: Int, link: Link) {
  require are_distances(distances, tables), 0 <= mode < tables.size, tables[mode].links.has(link)
  require link.kind is :latch, link.target < tables.size
  claim if distances[link.target] is some(rest) {
    distances[mode] is some(distance) and distance <= rest + 1
  }

  if distances[link.target] is some(rest) { prove has_way(tables[mode], rest + 1, distances) }
}
