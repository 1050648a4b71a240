// Why the planner's path is the cheapest.
//
// Two things hold of the rows. Each arrival is *real*: its last step is legal, and comes from
// another arrival. And they're *settled*: no legal step from one arrival leads to a cheaper way to
// another. So tracing back gives a path, and by induction on its steps no other path is cheaper.

part of planner

spec fn cell(rows: [Row], position: Int, mode: Int) -> Arrival? {
  if 0 <= position < rows.size { in_row(rows[position], mode) } else { none }
}

spec fn in_row(row: [Arrival?], mode: Int) -> Arrival? {
  if 0 <= mode < row.size { row[mode] } else { none }
}

spec fn arrives_within(arrival: Arrival?, limit: Int) -> Bool {
  arrival is some(found) and found.cost <= limit
}

// Arriving by `best` costs no more than arriving by `before` and then paying `extra`.
spec fn is_no_worse(best: Arrival?, before: Arrival?, extra: Int) -> Bool {
  if before is some(found) { arrives_within(best, found.cost + extra) } else { true }
}

spec fn has_only_improved(row: [Arrival?], before: [Arrival?]) -> Bool {
  row.size == before.size and every mode in 0..row.size { is_no_worse(row[mode], before[mode], 0) }
}

// A row can only get better so many times, which is why following latches ends.
spec fn is_better(row: [Arrival?], before: [Arrival?]) -> Bool {
  unreached(row) < unreached(before)
    or (unreached(row) == unreached(before) and total_cost(row) < total_cost(before))
}

spec fn unreached(row: [Arrival?]) -> Int { row.count(arrival => arrival is none) }

spec fn total_cost(row: [Arrival?]) -> Int {
  claim result >= 0

  row.sum(arrival => arrival?.cost else 0)
}

// This is about an arrival in `row`, which comes after `rows`.
spec fn is_real(
  tables: [Table],
  text: [Char],
  rows: [Row],
  row: [Arrival?],
  mode: Int,
  arrival: Arrival?,
) -> Bool {
  found = arrival else return true
  step = found.step else return rows.size == 0 and mode == 0 and found.cost == 0
  before = if step.start == rows.size {
    in_row(row, step.mode)
  } else {
    cell(rows, step.start, step.mode)
  }

  step.is_legal(tables, text)
    and step.end == rows.size
    and step.next_mode() == mode
    and arrives_within(before, found.cost - step.bit_count(tables, text))
}

spec fn is_real_row(tables: [Table], text: [Char], rows: [Row], row: [Arrival?]) -> Bool {
  row.size == tables.size
    and every mode, arrival in row { is_real(tables, text, rows, row, mode, arrival) }
}

spec fn follows_latches(row: [Arrival?], mode: Int, width: Int, links: [Link]) -> Bool {
  every link in links {
    if link.kind is :latch {
      is_no_worse(in_row(row, link.target), in_row(row, mode), width)
    }
  }
}

spec fn has_followed_latches(row: [Arrival?], tables: [Table]) -> Bool {
  every mode, table in tables { follows_latches(row, mode, table.width, table.links) }
}

spec fn Search.is_real_next_row(self, row: Row) -> Bool { is_real_row(@tables, @text, @rows, row) }

// This is about an arrival for the next row, which comes from an earlier one.
spec fn Search.is_real_arrival(self, arrival: Arrival?, mode: Size) -> Bool {
  is_real(@tables, @text, @rows, [], mode, arrival)
}

spec fn Search.beats(self, best: Arrival?, step: Step) -> Bool {
  is_no_worse(best, cell(@rows, step.start, step.mode), step.bit_count(@tables, @text))
}

// No group, and no run after one of these links, is a better way to the next row than `best` is.
spec fn Search.has_tried(self, best: Arrival?, mode: Size, links: [Link]) -> Bool {
  every step: Step {
    is_listed = if step.link is some(link) { links.has(link) } else { true }
    is_next = step.mode == mode and step.start < step.end == @rows.size
    if is_listed and is_next and step.is_legal(@tables, @text) { @beats(best, step) }
  }
}

// The same for one link, and the runs that start in from..to.
spec fn Search.has_tried_starts(
  self,
  best: Arrival?,
  mode: Size,
  link: Link,
  from: Int,
  to: Int,
) -> Bool {
  every step: Step {
    if step.mode == mode
        and step.link == link
        and from <= step.start < to
        and step.end == @rows.size {
      @beats(best, step)
    }
  }
}

// For each mode, `covered` has the length of the longest run of its characters that stops at `end`.
spec fn Search.counts_covered(self, covered: [Size], end: Int) -> Bool {
  covered.size == @tables.size and every mode, size in covered {
    covers(@tables[mode], @text, end - size, end)
      and (size == end or not @tables[mode].has(@text[end - size - 1]))
  }
}

spec fn are_new(tables: [Table], text: [Char], starts: [Starts], links: [Link]) -> Bool {
  starts.size == links.size
    and every i, link in links { tracks(tables, text, [], starts[i], 0, link) }
}

// The starts are for this link's runs that stop just after these rows, and have the rows' costs.
spec fn tracks(
  tables: [Table],
  text: [Char],
  rows: [Row],
  starts: Starts,
  mode: Int,
  link: Link,
) -> Bool {
  link.target < tables.size
    and identical(starts.table, tables[link.target])
    and starts.ruler.text == text
    and starts.end == rows.size
    and every position, cost in starts.costs { cost == cell(rows, position, mode)?.cost }
}

// Each of a mode's links has its starts, which go back just as far as a run can.
spec fn tracks_links(
  tables: [Table],
  text: [Char],
  rows: [Row],
  starts: [Starts],
  mode: Int,
) -> Bool {
  table = tables.get(mode) else return false
  starts.size == table.links.size and every i, link in table.links {
    tracks(tables, text, rows, starts[i], mode, link)
      and is_earliest(tables, text, link, starts[i].earliest, rows.size)
  }
}

spec fn tracks_modes(tables: [Table], text: [Char], rows: [Row], starts: [List<Starts>]) -> Bool {
  starts.size == tables.size
    and every mode in 0..tables.size { tracks_links(tables, text, rows, starts[mode], mode) }
}

// A run after this link that stops at `end` can start anywhere from `earliest`, and nowhere before.
spec fn is_earliest(tables: [Table], text: [Char], link: Link, earliest: Int, end: Int) -> Bool {
  target = tables.get(link.target) else return false
  0 <= earliest <= end and every start in 0..end {
    (start >= earliest)
      == (covers(target, text, start, end) and allows(link.kind, target, text, start, end))
  }
}

spec fn is_filled(tables: [Table], text: [Char], rows: [Row]) -> Bool {
  arrives_within(cell(rows, 0, 0), 0)
    and (every position, row in rows { is_real_row(tables, text, rows[..position], row) })
    and every step: Step {
      if step.is_legal(tables, text) and step.end < rows.size {
        is_no_worse(
          cell(rows, step.end, step.next_mode()),
          cell(rows, step.start, step.mode),
          step.bit_count(tables, text),
        )
      }
    }
}

proof fn add_row(tables: [Table], text: [Char], rows: [Row], row: Row) {
  require is_filled(tables, text, rows), is_real_row(tables, text, rows, row)
  require has_followed_latches(row, tables)
  require every step: Step {
    if step.is_legal(tables, text) and step.start < step.end == rows.size {
      is_no_worse(
        in_row(row, step.mode),
        cell(rows, step.start, step.mode),
        step.bit_count(tables, text),
      )
    }
  }

  claim is_filled(tables, text, rows + [row])
}

spec fn is_matched(tables: [Table], text: [Char], rows: [Row], path: [Step]) -> Bool {
  arrival = cell(rows, position_after(path, path.size), mode_after(path, path.size))
  arrives_within(arrival, path_bits(tables, text, path))
}

proof fn no_path_is_cheaper(tables: [Table], text: [Char], rows: [Row]) {
  require is_filled(tables, text, rows), rows.size == text.size + 1
  claim every path: List<Step> {
    if is_path(tables, text, path) { is_matched(tables, text, rows, path) }
  } by {
    path_is_matched(tables, text, rows, path)
  }
}

proof fn path_is_matched(tables: [Table], text: [Char], rows: [Row], path: [Step]) {
  require is_filled(tables, text, rows), rows.size == text.size + 1, is_path(tables, text, path)
  claim is_matched(tables, text, rows, path)

  if path.size > 0 { path_is_matched(tables, text, rows, path[..path.size - 1]) }
}

spec fn is_reached(row: [Arrival?]) -> Bool {
  any arrival in row { arrival is not none }
}

proof fn paths_stop_at_last_reached(tables: [Table], text: [Char], rows: [Row], position: Size) {
  require is_filled(tables, text, rows), rows.size == text.size + 1
  require position < rows.size, is_reached(rows[position])
  require every later in position + 1..rows.size { not is_reached(rows[later]) }
  claim paths_stop_at(tables, text, position)

  no_path_is_cheaper(tables, text, rows)
  if rows[position].find_where(arrival => arrival is not none) is some(mode) {
    prove is_path(tables, text, walk_to(tables, text, rows, position, mode).steps)
  }
}

// The path that an arrival is the end of.
spec fn walk_to(tables: [Table], text: [Char], rows: [Row], position: Int, mode: Int) -> Walk {
  require is_filled(tables, text, rows), cell(rows, position, mode) is not none
  decreases cell(rows, position, mode)?.cost else 0
  claim is_path(tables, text, result.steps)
  claim position_after(result.steps, result.steps.size) == position
  claim mode_after(result.steps, result.steps.size) == mode

  step = cell(rows, position, mode)?.step else return Walk { steps: [] }
  Walk { steps: walk_to(tables, text, rows, step.start, step.mode).steps + [step] }
}

// These are the last steps of a path, with the last one first. They start at this position and
// mode.
spec fn leads_back_to(
  tables: [Table],
  text: [Char],
  steps: [Step],
  position: Int,
  mode: Int,
) -> Bool {
  earliest = steps.last() else return position == text.size
  earliest.start == position
    and earliest.mode == mode
    and steps[0].end == text.size
    and (every step in steps { step.is_legal(tables, text) })
    and every i in 1..steps.size {
      steps[i].end == steps[i - 1].start and steps[i].next_mode() == steps[i - 1].mode
    }
}

proof fn any_text_has_a_path(tables: [Table], text: [Char], rows: [Row]) {
  require is_filled(tables, text, rows), rows.size == text.size + 1, text.size <= 1 << 56
  claim if have_fallback(tables) { is_reached(rows[text.size]) }

  if have_fallback(tables) and tables[0].is_utf8 {
    goes_on(tables, text, rows, 0, none, text.size)
  } else if have_fallback(tables)
      and tables[0].links.first_where(link => link.is_fallback(tables)) is some(link) {
    if link.kind is :latch {
      prove Step { mode: 0, link, start: 0, end: 0 }.is_legal(tables, text)
      goes_on(tables, text, rows, link.target, none, text.size)
    } else {
      goes_on(tables, text, rows, 0, link, text.size)
    }
  }
}

// A mode that can write any one character, itself or after this link, gets to every position.
proof fn goes_on(tables: [Table], text: [Char], rows: [Row], mode: Size, link: Link?, end: Size) {
  require is_filled(tables, text, rows), rows.size == text.size + 1, end <= text.size
  require mode < tables.size, cell(rows, 0, mode) is not none
  require if link is some(switch) {
    tables[mode].links.has(switch) and switch.kind is not :latch and switch.is_fallback(tables)
  } else {
    tables[mode].is_utf8
  }

  decreases end
  claim cell(rows, end, mode) is not none

  if end > 0 {
    goes_on(tables, text, rows, mode, link, end - 1)
    prove Step { mode, link, start: end - 1, end }.is_legal(tables, text)
  }
}
