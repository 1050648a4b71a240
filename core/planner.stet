// Finds the cheapest path through the modes for a text.
//
// It fills in a row for each position in the text, which has the cheapest way to arrive there in
// each mode. Only a latch changes the mode, and only a latch stays at the same position. So a row
// is first filled from earlier rows, one mode at a time, and then its latches are followed.

part planner_proof

import ./runs { Ruler }
import ./starts { Starts }
import ./steps {
  Step, Walk, allows, covers, is_path, mode_after, most_characters, most_units, path_bits,
  paths_stop_at, position_after, spells,
}
import ./tables { Link, Table, have_fallback, is_sound }

pub data Path { steps: List<Step>, cost: Size }

// No path gets past the character at this position.
pub data Stuck { position: Size }

// The cost of a path, and its last step. Only the empty path has none.
data Arrival { cost: Size, step: Step? }

// An item for each mode, which is none if no path arrives in it.
type Row = List<Arrival?>

// It has the rows that are finished, so the next row's position is `rows.size`.
type Search { tables: [Table], text: [Char], ruler: read Ruler, rows: List<Row> }
  claim @ruler.text == @text

pub fn cheapest_path(tables: [Table], text: [Char]) -> Path fails Stuck {
  proved require is_sound(tables)
  claim never panics except [too_many_bits]
  claim if succeeds {
    spells(tables, text, result.steps) and result.cost == path_bits(tables, text, result.steps)
  }

  // If there's any path then one is found, and no other has fewer bits.
  claim every other: List<Step> {
    if spells(tables, text, other) { succeeds and result.cost <= path_bits(tables, text, other) }
  }

  claim if fails stuck {
    stuck.position < text.size and paths_stop_at(tables, text, stuck.position)
  }

  claim if have_fallback(tables) { succeeds }

  ruler = Ruler(text)
  var search = Search { tables, text, ruler, rows: [] }
  search.fill_rows()
  proof no_path_is_cheaper(tables, text, search.rows)
  mode = cheapest_mode(search.rows[text.size]) else {
    position = search.last_reached()
    proof paths_stop_at_last_reached(tables, text, search.rows, position)
    proof any_text_has_a_path(tables, text, search.rows)
    fail Stuck { position }
  }

  search.trace_back(mode)
}

fn Search.fill_rows(edit self) {
  proved require is_sound(@tables), @rows.is_empty()
  claim never panics except [too_many_bits]
  claim @rows.size == @text.size + 1 and is_filled(@tables, @text, @rows)

  var first: Row = List.filled(@tables.size, none)
  first[0] = Arrival { cost: 0, step: none }
  @follow_latches(edit first)
  @rows.push(first)

  // For each mode, how many of the latest characters are all in it.
  var covered = List.filled(@tables.size, Size(0))
  var starts = new_starts(@tables, @ruler)
  for position in 0..@text.size {
    invariant @rows.size == position + 1 and is_filled(@tables, @text, @rows)
    invariant @counts_covered(covered, position)
    invariant tracks_modes(@tables, @text, @rows[..position], starts)

    @advance(edit covered, edit starts)
    var row = List.filled_by(@tables.size, mode => @cheapest_arrival(mode, covered, starts[mode]))
    @follow_latches(edit row)
    proof add_row(@tables, @text, @rows, row)
    spec earlier = @rows
    @rows.push(row)
    prove @rows[..position + 1] == earlier
  }
}

// For each mode and each of its links, these are where the run after that link could start.
fn new_starts(tables: [Table], ruler: read Ruler) -> List<List<Starts>> {
  proved require is_sound(tables)
  claim never panics
  claim result.size == tables.size
  claim every mode, table in tables { are_new(tables, ruler.text, result[mode], table.links) }

  tables.map(table => new_starts_for(table.links, tables, ruler))
}

fn new_starts_for(links: [Link], tables: [Table], ruler: read Ruler) -> List<Starts> {
  proved require every link in links { link.target < tables.size }
  claim never panics
  claim are_new(tables, ruler.text, result, links)

  links.map(link => Starts(tables[link.target], ruler))
}

// Takes in the character that comes just before the next row.
fn Search.advance(self, edit covered: List<Size>, edit starts: [List<Starts>]) {
  proved require is_sound(@tables), 0 < @rows.size <= @text.size
  proved require every row in @rows { row.size == @tables.size }
  proved require @counts_covered(covered, @rows.size - 1)
  proved require tracks_modes(@tables, @text, @rows[..@rows.size - 1], starts)
  claim never panics
  claim @counts_covered(covered, @rows.size) and tracks_modes(@tables, @text, @rows, starts)

  character = @text[@rows.size - 1]
  covered = List.filled_by(@tables.size, mode => {
    if @tables[mode].has(character) { covered[mode] + 1 } else { 0 }
  })

  for mode in 0..@tables.size { @advance_starts(edit starts[mode], mode, covered) }
}

fn Search.advance_starts(self, edit starts: [Starts], mode: Size, covered: [Size]) {
  proved require is_sound(@tables), mode < @tables.size, @counts_covered(covered, @rows.size)
  proved require @rows.size > 0, every row in @rows { row.size == @tables.size }
  proved require starts.size == @tables[mode].links.size,
    every i, link in @tables[mode].links {
      tracks(@tables, @text, @rows[..@rows.size - 1], starts[i], mode, link)
        and is_earliest(@tables, @text, link, starts[i].earliest, @rows.size - 1)
    }

  claim never panics
  claim tracks_links(@tables, @text, @rows, starts, mode)

  end = @rows.size
  for i, link in @tables[mode].links {
    invariant every j in i..starts.size { identical(starts[j], (old starts)[j]) }
    invariant every j, done in @tables[mode].links[..i] {
      tracks(@tables, @text, @rows, starts[j], mode, done)
        and is_earliest(@tables, @text, done, starts[j].earliest, end)
    }

    starts[i].advance(@rows[end - 1][mode]?.cost)
    starts[i].drop_before(@earliest_start(link, covered, starts[i].earliest))
  }
}

// Returns the first place where a run after this link can start, if it's to stop at the next row.
// `previous` is the answer for the row before.
fn Search.earliest_start(self, link: Link, covered: [Size], previous: Size) -> Size {
  proved require link.target < @tables.size, @rows.size > 0, @counts_covered(covered, @rows.size)
  proved require is_earliest(@tables, @text, link, previous, @rows.size - 1)
  claim never panics
  claim previous <= result and is_earliest(@tables, @text, link, result, @rows.size)

  target = @tables[link.target]
  end = @rows.size
  if target.is_utf8 and link.kind is :counted(width) {
    // Carrying on from the previous answer passes each character once, however wide the count is.
    var start = previous
    while @ruler.units(target, start, end) > most_units(width) { start += 1 }
    return start
  }

  // Here each character counts as one.
  end - min(covered[link.target], most_characters(link.kind))
}

// Finds the best step that has characters, and that ends in this mode at the next row's position.
fn Search.cheapest_arrival(self, mode: Size, covered: [Size], starts: [Starts]) -> Arrival? {
  proved require is_sound(@tables), mode < @tables.size, @counts_covered(covered, @rows.size)
  proved require every row in @rows { row.size == @tables.size }
  proved require tracks_links(@tables, @text, @rows, starts, mode)
  claim never panics except [too_many_bits]
  claim @is_real_arrival(result, mode) and @has_tried(result, mode, @tables[mode].links)

  table = @tables[mode]
  end = @rows.size
  var best: Arrival? = none
  if covered[mode] >= table.group_size {
    step = Step { mode, link: none, start: end - table.group_size, end }
    _ = @improve(edit best, @rows[step.start][mode], step)
  }

  for i, link in table.links {
    invariant @is_real_arrival(best, mode) and @has_tried(best, mode, table.links[..i])

    spec earlier = best
    if starts[i].cheapest() is some(start) {
      _ = @improve(edit best, @rows[start][mode], Step { mode, link, start, end })
    }

    prove is_no_worse(best, earlier, 0)
    prove @has_tried_starts(best, mode, link, starts[i].earliest, end)
  }

  best
}

// A mode may be cheapest to reach by several latches in a row, so this repeats until none helps.
fn Search.follow_latches(self, edit row: Row) {
  proved require is_sound(@tables), @rows.size <= @text.size, @is_real_next_row(row)
  claim @is_real_next_row(row) and has_only_improved(row, old row)
  claim has_followed_latches(row, @tables)

  var has_improved = true
  while has_improved {
    invariant @is_real_next_row(row) and has_only_improved(row, old row)

    // A pass that improves nothing shows that no latch can.
    invariant has_improved or has_followed_latches(row, @tables)
    decreases (unreached(row), total_cost(row), Int(has_improved))

    spec earlier = row
    has_improved = false
    for mode in 0..@tables.size {
      invariant if has_improved { is_better(row, earlier) } else { row == earlier }
      invariant has_improved or has_followed_latches(row, @tables[..mode])

      if @follow_latches_from(edit row, mode) { has_improved = true }
    }
  }
}

// Says whether any of this mode's latches improved the row.
fn Search.follow_latches_from(self, edit row: Row, mode: Size) -> Bool {
  proved require is_sound(@tables), @rows.size <= @text.size, @is_real_next_row(row)
  claim @is_real_next_row(row) and has_only_improved(row, old row)
  claim if result { is_better(row, old row) }
  claim result
    or (row == old row and follows_latches(row, mode, @tables[mode].width, @tables[mode].links))

  table = @tables[mode]
  var has_improved = false
  for i, link in table.links {
    invariant @is_real_next_row(row) and has_only_improved(row, old row)
    invariant has_improved
      or (row == old row and follows_latches(row, mode, table.width, table.links[..i]))

    if link.kind is not :latch { continue }
    step = Step { mode, link, start: @rows.size, end: @rows.size }
    before = row[mode]
    if @improve(edit row[link.target], before, step) { has_improved = true }
  }

  has_improved
}

// Replaces `best` if it's cheaper to take `step` after `before`, and says whether it was.
fn Search.improve(self, edit best: Arrival?, before: Arrival?, step: Step) -> Bool {
  proved require step.is_declared(@tables, @text), step.end <= @text.size

  so_far = before else return false
  cost = Size.of(so_far.cost + step.cost(@tables, @ruler)) else too_many_bits()
  if best is some(rival) and rival.cost <= cost { return false }
  best = Arrival { cost, step }
  true
}

// This is the only panic that encoding isn't proved to avoid. A path's steps would fill any memory
// long before it had 2^56 bits.
pub fn too_many_bits() -> never { panic("a path has more than 2^56 bits") }

fn cheapest_mode(row: Row) -> Size? {
  claim if result is some(mode) { in_row(row, mode) is not none }
  claim every arrival in row {
    if arrival is some(other) {
      result is some(mode) and arrives_within(row[mode], other.cost)
    }
  }

  var best: Size? = none, lowest = 0
  for mode, arrival in row {
    invariant if best is some(at) { in_row(row, at) is some(found) and found.cost == lowest }

    if arrival is some(found) and (best is none or found.cost < lowest) {
      (best, lowest) = (mode, found.cost)
    }
  }

  best
}

fn Search.last_reached(self) -> Size {
  proved require @rows.size > 0 and is_reached(@rows[0])
  claim never panics
  claim result < @rows.size and is_reached(@rows[result])
  claim every later in result + 1..@rows.size { not is_reached(@rows[later]) }

  @rows.find_last_where(row => row.any(arrival => arrival is not none))
    else panic("the empty path arrives in the first row")
}

fn Search.trace_back(self, last_mode: Size) -> Path {
  proved require is_filled(@tables, @text, @rows), @rows.size == @text.size + 1
  proved require cell(@rows, @text.size, last_mode) is not none
  claim never panics
  claim spells(@tables, @text, result.steps)
    and path_bits(@tables, @text, result.steps) <= result.cost
  claim cell(@rows, @text.size, last_mode) is some(found) and found.cost == result.cost

  var steps = List<Step>(), position = @text.size, mode = last_mode
  cost = @arrival_at(position, mode).cost
  while @arrival_at(position, mode).step is some(step) {
    invariant arrives_within(cell(@rows, position, mode), cost - path_bits(@tables, @text, steps))
    invariant leads_back_to(@tables, @text, steps, position, mode)
    decreases cell(@rows, position, mode)?.cost else 0

    prove step.is_legal(@tables, @text)
    prove step.bit_count(@tables, @text) > 0
    steps.push(step)
    (position, mode) = (step.start, step.mode)
  }

  steps.reverse()
  Path { steps, cost }
}

fn Search.arrival_at(self, position: Size, mode: Size) -> Arrival {
  @rows[position][mode] else panic("a step only starts where a path has arrived")
}
