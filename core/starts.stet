// Finds the cheapest place to start a run, without going back over every place where it could.
//
// A run is the characters after a shift or a count. Take two starts that are a whole number of
// groups apart. Wherever their runs end, they have the same short group, so the one that's cheaper
// now always will be. Such starts share a lane, which only keeps those that could still be its
// cheapest, and only the first in each lane has to be tried. A UTF-8 mode has no short groups, so
// it has one lane.

import ./runs { Ruler, run_bits, run_width, units_between }
import ./tables { Table }

// A run of this table's characters is to stop at `end`, and can start anywhere from `earliest`.
pub type Starts {
  pub readonly table: read Table,
  pub readonly ruler: read Ruler,
  pub readonly earliest: Size = 0,
  pub readonly end: Size = 0,
  // The cost of getting to each position before the end, which is none if no path does.
  pub readonly costs: ProofOnly<List<Size?>> = proof_only([]),
  // There's one for each remainder of a position by the group size.
  lanes: List<Lane>,
}
  claim @earliest <= @end <= @ruler.text.size
    and @costs.size == @end
    and @lanes.size == @table.group_size
  claim every number, lane in @lanes {
    lane.stands_for(@table, @ruler.text, number, @costs, @earliest)
  }

// The level is the cost, less the bits of the full groups that would fit before this position. That
// makes the starts in a lane comparable.
data Start { position: Size, cost: Size, level: Int }

// The first start is the cheapest, and the others wait for it to be too far back.
type Lane { queue: Deque<Start> }
  claim every j in 0..@queue.size {
    every i in 0..j {
      @queue[i].position < @queue[j].position and @queue[i].level <= @queue[j].level
    }
  }

pub fn Starts.new(table: read Table, ruler: read Ruler) -> Starts {
  claim identical(result.table, table) and result.ruler.text == ruler.text and result.end == 0

  Starts { table, ruler, lanes: List.filled_by(table.group_size, _ => Lane { queue: Deque() }) }
}

// Moves the end on by a character. `cost` is that of getting to the old end.
pub fn Starts.advance(edit self, cost: Size?) {
  proved require @end < @ruler.text.size
  claim never panics
  claim @costs == old @costs + [cost]
  claim identical(@table, old @table)
    and @ruler.text == old @ruler.text
    and @earliest == old @earliest

  if cost is some(bits) {
    level = bits - @ruler.units(@table, 0, @end) / @table.group_size * @table.width
    @lanes[@end % @table.group_size].add(Start { position: @end, cost: bits, level })
  }

  @costs = proof_only(@costs + [cost])
  @end += 1
}

pub fn Starts.drop_before(edit self, position: Size) {
  proved require @earliest <= position <= @end
  claim never panics
  claim @earliest == position
  claim identical(@table, old @table) and @ruler.text == old @ruler.text and @costs == old @costs

  if position == @earliest { return }

  for number in 0..@lanes.size {
    invariant every i, lane in @lanes {
      lane.stands_for(@table, @ruler.text, i, @costs, if i < number { position } else { @earliest })
    }

    @lanes[number].drop_before(position)
  }

  @earliest = position
}

// Returns the start that reaches the end in the fewest bits, and the earliest if several do.
pub fn Starts.cheapest(self) -> Size? {
  claim never panics
  claim if result is some(best) { @earliest <= best < @end }
  claim every position in @earliest..@end { @is_no_worse(result, position) }

  if @earliest == @end { return none }

  var best: Size? = none, lowest = 0
  for number, lane in @lanes {
    invariant if best is some(at) { @earliest <= at < @end and @total(at) == lowest }
    invariant every position in @earliest..@end {
      if position % @table.group_size < number { @is_no_worse(best, position) }
    }

    proof first_is_cheapest(self, number)
    start = lane.queue.first() else continue
    total = start.cost + run_width(@table, @ruler.units(@table, start.position, @end))
    if best is some(rival) and (lowest, rival) < (total, start.position) { continue }
    (best, lowest) = (start.position, total)
  }

  best
}

// A start that's dearer than a later one will never be the cheapest, since it's also dropped first.
fn Lane.add(edit self, start: Start) {
  proved require every earlier in @queue { earlier.position < start.position }
  claim never panics
  claim every kept in @queue {
    kept == start or any earlier in old @queue { earlier == kept }
  }

  claim @matches(start.position, start.level)
  claim every earlier in old @queue { @matches(earlier.position, earlier.level) }

  while @queue.last() is some(last) and last.level > start.level {
    invariant @queue.size <= old @queue.size
    invariant every i, earlier in old @queue {
      if i < @queue.size { @queue[i] == earlier } else { earlier.level > start.level }
    }

    @queue.pop_back()
  }

  @queue.push_back(start)
}

fn Lane.drop_before(edit self, position: Size) {
  claim never panics
  claim every kept in @queue {
    kept.position >= position and any earlier in old @queue { earlier == kept }
  }

  claim every earlier in old @queue {
    earlier.position < position or any kept in @queue { kept == earlier }
  }

  while @queue.first() is some(first) and first.position < position {
    spec dropped = old @queue.size - @queue.size

    invariant dropped >= 0 and every i in 0..dropped { (old @queue)[i].position < position }
    invariant every i, kept in @queue { kept == (old @queue)[dropped + i] }

    @queue.pop_front()
  }
}

// ## What the claims are written in

// The bits of getting to this position, and then of the run from there to the end.
pub spec fn Starts.total(self, position: Int) -> Int? {
  if not (0 <= position < @costs.size) { return none }
  (try @costs[position]) + run_bits(@table, units_between(@table, @ruler.text, position, @end))
}

pub spec fn Starts.is_no_worse(self, best: Size?, position: Int) -> Bool {
  other = @total(position) else return true
  best is some(at) and @total(at) is some(total) and total <= other
}

// The lane only has real starts, and any that it leaves out is matched by one that it has.
spec fn Lane.stands_for(
  self,
  table: Table,
  text: [Char],
  number: Int,
  costs: [Size?],
  earliest: Int,
) -> Bool {
  (every start in @queue {
    earliest <= start.position < costs.size
      and start.position % table.group_size == number
      and costs[start.position] == start.cost
      and start.level == level_of(table, text, start.position, start.cost)
  })
    and every position, arrival in costs {
      if position >= earliest and position % table.group_size == number and arrival is some(cost) {
        @matches(position, level_of(table, text, position, cost))
      }
    }
}

// The lane has a start that lasts as long as this one, and is no dearer.
spec fn Lane.matches(self, position: Int, level: Int) -> Bool {
  any start in @queue { start.position >= position and start.level <= level }
}

spec fn level_of(table: Table, text: [Char], position: Int, cost: Int) -> Int {
  cost - units_between(table, text, 0, position) / table.group_size * table.width
}

proof fn first_is_cheapest(starts: Starts, number: Int) {
  require 0 <= number < starts.lanes.size

  spec first = starts.lanes[number].queue.first()
  claim every position in starts.earliest..starts.end {
    if position % starts.table.group_size == number {
      starts.is_no_worse(first?.position, position)
    }
  } by {
    if first is some(start) {
      levels_compare(starts.table, starts.ruler.text, start.position, position, starts.end)
    }
  }
}

// Two starts in one lane differ by the same full groups, wherever their runs end.
proof fn levels_compare(table: Table, text: [Char], a: Int, b: Int, end: Int) {
  require 0 <= a <= end,
    0 <= b <= end,
    end <= text.size,
    a % table.group_size == b % table.group_size
  claim run_bits(table, units_between(table, text, a, end)) - level_of(table, text, a, 0)
    == run_bits(table, units_between(table, text, b, end)) - level_of(table, text, b, 0)

  spec size = table.group_size
  division_is_unique(end - a, size, (end - b) / size + b / size - a / size, (end - b) % size)
}
