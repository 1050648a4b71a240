import random
import ./checker
import ./modes { Mode }

// Which of several cheapest starts is chosen isn't proved, and it decides the bits that are
// written.
test "the cheapest start is the first that trying them all would find" (seed: u64) {
  var rng = random.new(seed)
  mode = Mode { name: "bits", width: 4, alphabet: "01", group_size: each(1, 2, 3), end_code: 15 }
  tables = checker.check([mode])
  table = tables[0]

  text = List.filled(40, '0')
  ruler = Ruler(text)
  var starts = Starts(table, ruler), costs = List<Size?>()
  for end in 1..=40 {
    // These rise about as fast as a run's bits do, so many are tied.
    cost: Size? = if rng.below(5) == 0 { none } else { run_width(table, end - 1) + rng.below(3) }
    costs.push(cost)
    starts.advance(cost)
    starts.drop_before(min(end, starts.earliest + [0, 0, 0, 1, 3][rng.below(5)]))

    var totals = List<(Int, Size)>()
    for start in starts.earliest..end {
      if costs[start] is some(bits) { totals.push((bits + run_width(table, end - start), start)) }
    }

    expect starts.cheapest() == totals.min().map(total => total.1)
  }
}
