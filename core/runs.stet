// Measures runs of characters, and the bits that they take.
//
// A mode counts a run in *units*, which are characters if it has an alphabet, and bytes if it's a
// UTF-8 mode. A count is a number of units, and each full group of units takes a word. The *size*
// of a run or a group is always its number of characters.

import ./bits { Width }
import ./tables { Table }
import ./utf8

// This goes over the run, so it suits code that visits each run once. To measure runs that overlap,
// as planning does, use a Ruler.
pub fn units_in(table: Table, run: [Char]) -> Size {
  claim never panics
  claim result == units_for(table, run)

  if table.is_utf8 { run.sum(character => character.utf8_size()) } else { run.size }
}

// Goes over a whole text, and can then measure any run in it without going over that again.
pub type Ruler {
  pub readonly text: [Char],
  // The bytes of UTF-8 before each position, up to the end of the text.
  offsets: List<Size>,
}
  claim @offsets.size == @text.size + 1
  claim every position, offset in @offsets { offset == utf8.offset(@text, position) }

pub fn Ruler.new(text: [Char]) -> Ruler {
  claim never panics
  claim result.text == text

  var offsets = List.filled(text.size + 1, Size(0))
  for position, character in text {
    offsets[position + 1] = offsets[position] + character.utf8_size()
  }

  Ruler { text, offsets }
}

// Returns the units of the characters in start..end.
pub fn Ruler.units(self, table: Table, start: Size, end: Size) -> Size {
  proved require start <= end <= @text.size
  claim never panics
  claim result == units_between(table, @text, start, end)

  if table.is_utf8 { @offsets[end] - @offsets[start] } else { end - start }
}

// Returns the most units that this many characters can have.
pub fn room_for(table: Table, size: Size) -> Int {
  if table.is_utf8 { size * utf8.max_bytes } else { size }
}

// Returns the bits of a group. A full one takes a word, and a short one takes the fewest bits that
// can hold it.
pub fn group_width(table: Table, units: Size) -> Width {
  require units <= table.group_size
  claim result == group_bits(table, units)

  if units == table.group_size { table.width } else { table.short_widths[units] }
}

// Returns the bits of a run: as many full groups as its units make, and then a short one.
pub fn run_width(table: Table, units: Int) -> Int {
  require units >= 0
  claim result == run_bits(table, units)

  // The planner asks about these for every character, so they're spared the division.
  if table.group_size == 1 { return units * table.width }
  if units == table.group_size { return table.width }

  units / table.group_size * table.width + table.short_widths[units % table.group_size]
}

// ## What the claims are written in

pub spec fn units_for(table: Table, run: [Char]) -> Int {
  if table.is_utf8 { utf8.byte_count(run) } else { run.size }
}

// The same for the characters in start..end.
pub spec fn units_between(table: Table, text: [Char], start: Int, end: Int) -> Int {
  if table.is_utf8 { utf8.offset(text, end) - utf8.offset(text, start) } else { end - start }
}

pub spec fn group_bits(table: Table, units: Int) -> Int {
  claim 0 <= result <= bits.max_width

  if 0 <= units < table.group_size { table.short_widths[units] } else { table.width }
}

// The bits of a run of this many characters, or bytes in a UTF-8 mode, counted a group at a time.
pub spec fn run_bits(table: Table, units: Int) -> Int {
  decreases units
  claim result >= 0
  claim if units >= 0 {
    result == units / table.group_size * table.width + group_bits(table, units % table.group_size)
  }

  if units <= 0 { return 0 }
  if units < table.group_size { return group_bits(table, units) }
  table.width + run_bits(table, units - table.group_size)
}
