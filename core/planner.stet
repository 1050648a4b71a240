// Finds the cheapest path through the modes for a text.
//
// It fills in a row for each position in the text, which has the cheapest way to arrive there in
// each mode. Only a latch changes the mode, and only a latch stays at the same position. So a row
// is first filled from earlier rows, one mode at a time, and then its latches are followed.

import ./steps { Step, longest_run }
import ./tables { Table }

pub data Path { steps: List<Step>, cost: Int }

// No path gets past the character at this position.
pub data Stuck { position: Size }

// The cost of a path, and its last step. Only the empty path has none.
data Arrival { cost: Int, step: Step? }

// An item for each mode, which is none if no path arrives in it.
type Row = List<Arrival?>

pub fn cheapest_path(tables: [Table], text: [Char]) -> Path fails Stuck {
  rows = fill_rows(tables, text)
  mode = cheapest_mode(rows[text.size]) else fail Stuck { position: last_reached(rows) }
  trace_back(rows, mode)
}

fn fill_rows(tables: [Table], text: [Char]) -> List<Row> {
  var first: Row = List.filled(tables.size, none)
  first[0] = Arrival { cost: 0, step: none }
  follow_latches(tables, edit first, 0)

  // For each mode, how many of the latest characters are all in its alphabet.
  var covered = List.filled(tables.size, Size(0))
  var rows: List<Row> = [first]
  for character in text {
    covered = List.filled_by(tables.size, mode => {
      if tables[mode].digits.has(character) { covered[mode] + 1 } else { 0 }
    })

    var row = List.filled_by(tables.size, mode => cheapest_arrival(tables, rows, covered, mode))
    follow_latches(tables, edit row, rows.size)
    rows.push(row)
  }

  rows
}

// Tries each step that has characters, and that ends in this mode at the next row's position.
fn cheapest_arrival(tables: [Table], rows: [Row], covered: [Size], mode: Size) -> Arrival? {
  table = tables[mode]
  end = rows.size
  var best: Arrival? = none
  if covered[mode] >= table.group_size {
    step = Step { mode, link: none, start: end - table.group_size, end }
    _ = improve(edit best, rows[step.start][mode], step, tables)
  }

  for link in table.links {
    longest = min(covered[link.target], longest_run(link.kind))
    for start in end - longest..end {
      _ = improve(edit best, rows[start][mode], Step { mode, link, start, end }, tables)
    }
  }

  best
}

// A mode may be cheapest to reach by several latches in a row, so this repeats until none helps.
fn follow_latches(tables: [Table], edit row: Row, position: Size) {
  var has_improved = true
  while has_improved {
    has_improved = false
    for mode, table in tables {
      for link in table.links {
        if link.kind is not :latch { continue }
        step = Step { mode, link, start: position, end: position }
        before = row[mode]
        if improve(edit row[link.target], before, step, tables) { has_improved = true }
      }
    }
  }
}

// Replaces `best` if it's cheaper to take `step` after `before`, and says whether it was.
fn improve(edit best: Arrival?, before: Arrival?, step: Step, tables: [Table]) -> Bool {
  so_far = before else return false
  cost = so_far.cost + step.cost(tables)
  if best is some(rival) and rival.cost <= cost { return false }
  best = Arrival { cost, step }
  true
}

fn cheapest_mode(row: Row) -> Size? {
  var best: Size? = none, lowest = 0
  for mode, arrival in row {
    if arrival is some(found) and (best is none or found.cost < lowest) {
      (best, lowest) = (mode, found.cost)
    }
  }

  best
}

fn last_reached(rows: [Row]) -> Size {
  rows.find_last_where(row => row.any(arrival => arrival is not none))
    else panic("the empty path arrives in the first row")
}

fn trace_back(rows: [Row], mode: Size) -> Path {
  last = arrival_at(rows, rows.size - 1, mode)
  var steps = List<Step>(), arrival = last
  while arrival.step is some(step) {
    steps.push(step)
    arrival = arrival_at(rows, step.start, step.mode)
  }

  steps.reverse()
  Path { steps, cost: last.cost }
}

fn arrival_at(rows: [Row], position: Size, mode: Size) -> Arrival {
  rows[position][mode] else panic("a step only starts where a path has arrived")
}
