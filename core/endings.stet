// Finds the fewest latches from each mode to an end code, which are the ones that padding takes.

import ./tables { Link, Table }

// A mode's distance is the fewest latches that lead from it to an end code, or none if none do.
// This searches backward from the end codes, so that it only follows each latch once.
pub fn measure(tables: [Table]) -> List<Size?> {
  sources = latch_sources(tables)
  var distances = List<Size?>.filled(tables.size, none), frontier = List<Size>()
  for mode, table in tables {
    if table.end_code is not none { frontier.push(mode) }
  }

  var distance: Size = 0
  while not frontier.is_empty() {
    var next = List<Size>()
    for mode in frontier {
      if distances[mode] is not none { continue }
      distances[mode] = distance
      next.extend(sources[mode])
    }

    frontier = next
    distance += 1
  }

  distances
}

// Returns, for each mode, the modes that have a latch to it.
fn latch_sources(tables: [Table]) -> List<List<Size>> {
  var sources = List.filled(tables.size, List<Size>())
  for mode, table in tables {
    for link in table.links {
      if link.kind is :latch { sources[link.target].push(mode) }
    }
  }

  sources
}

// Returns the latch that padding takes from a mode with no end code. It's the first that gets
// nearer to one or, if no latches lead to one, the first of all.
pub fn padding_latch(tables: [Table], mode: Size) -> Link? {
  table = tables[mode]
  distance = table.distance else return table.first_latch()
  table.links.first_where(
    link => link.kind is :latch and tables[link.target].distance == distance - 1
  )
}
