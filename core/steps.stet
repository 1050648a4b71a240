// A path through the modes is a list of steps. This says what a step is, and what it costs.

import ./bits { Width }
import ./modes { SwitchKind }
import ./runs { Ruler, run_bits, run_width, units_between }
import ./tables { Link, Table }

// Writes the characters in start..end, beginning in the mode `mode`. With no link, they're one full
// group of that mode, which in a UTF-8 mode is one character. A latch has no characters.
pub data Step { mode: Size, link: Link?, start: Size, end: Size }

// The mode that the next step begins in.
pub fn Step.next_mode(self) -> Size {
  if @link is some(link) and link.kind is :latch { link.target } else { @mode }
}

// The mode that a message stops in, and so is padded from.
pub fn last_mode(path: [Step]) -> Size {
  claim result == mode_after(path, path.size)

  if path.last() is some(step) { step.next_mode() } else { 0 }
}

// The table that the step's characters are written in.
pub fn Step.text_table(self, tables: [Table]) -> read Table {
  proved require @text_mode() < tables.size

  if @link is some(link) { tables[link.target] } else { tables[@mode] }
}

// The bits that come before the step's characters: a switch's code, and any count.
pub fn Step.switch_width(self, tables: [Table]) -> Int {
  proved require @mode < tables.size

  link = @link else return 0
  tables[@mode].width + count_width(link.kind)
}

// A step's bits are those of its switch, and then those of its run.
pub fn Step.cost(self, tables: [Table], ruler: Ruler) -> Int {
  proved require @is_declared(tables, ruler.text), @end <= ruler.text.size
  claim never panics
  claim result == @bit_count(tables, ruler.text) and result <= 1 << 62

  table = @text_table(tables)
  @switch_width(tables) + run_width(table, ruler.units(table, @start, @end))
}

fn count_width(kind: SwitchKind) -> Width {
  match kind {
    :latch | :shift => 0
    :counted(width) => width
  }
}

// No more characters than this can follow a switch before the next word.
pub fn most_characters(kind: SwitchKind) -> Int {
  match kind {
    :latch => 0
    :shift => 1
    :counted(width) => most_units(width)
  }
}

// The highest number that a count of this width can hold.
pub fn most_units(count_bits: Width) -> Int { (1 << count_bits) - 1 }

// ## What the claims are written in

// The steps are a way to write the whole text.
pub spec fn spells(tables: [Table], text: [Char], path: [Step]) -> Bool {
  is_path(tables, text, path) and position_after(path, path.size) == text.size
}

// The steps begin at the start of the text in the first mode, and follow on from each other.
pub spec fn is_path(tables: [Table], text: [Char], path: [Step]) -> Bool {
  every i, step in path {
    step.is_legal(tables, text)
      and step.start == position_after(path, i)
      and step.mode == mode_after(path, i)
  }
}

// Some path gets as far as this position, and none gets further.
pub spec fn paths_stop_at(tables: [Table], text: [Char], position: Int) -> Bool {
  (any walk: Walk {
    is_path(tables, text, walk.steps) and position_after(walk.steps, walk.steps.size) == position
  })
    and every path: List<Step> {
      if is_path(tables, text, path) { position_after(path, path.size) <= position }
    }
}

// A path that's never built, so it needn't be shown to fit in a List.
pub spec data Walk { steps: List<Step> }

pub spec fn position_after(path: [Step], count: Int) -> Int {
  if 0 < count <= path.size { path[count - 1].end } else { 0 }
}

pub spec fn mode_after(path: [Step], count: Int) -> Int {
  if 0 < count <= path.size { path[count - 1].next_mode() } else { 0 }
}

pub spec fn path_bits(tables: [Table], text: [Char], path: [Step]) -> Int {
  path.sum(step => step.bit_count(tables, text))
}

pub spec fn Step.is_legal(self, tables: [Table], text: [Char]) -> Bool {
  @is_declared(tables, text) and covers(tables[@text_mode()], text, @start, @end)
}

// The step's mode has such a word, and it allows this many characters.
pub spec fn Step.is_declared(self, tables: [Table], text: [Char]) -> Bool {
  if @mode >= tables.size { return false }
  link = @link else return @end - @start == tables[@mode].group_size
  tables[@mode].links.has(link)
    and link.target < tables.size
    and allows(link.kind, tables[link.target], text, @start, @end)
}

// A switch of this kind to this mode has room for the characters in start..end.
pub spec fn allows(kind: SwitchKind, target: Table, text: [Char], start: Int, end: Int) -> Bool {
  match kind {
    :latch => end == start
    :shift => end == start + 1
    :counted(width) => start <= end and units_between(target, text, start, end) < 1 << width
  }
}

// The mode that the step's characters are written in, by its alphabet or in UTF-8.
pub spec fn Step.text_mode(self) -> Size {
  if @link is some(link) { link.target } else { @mode }
}

pub spec fn covers(table: Table, text: [Char], start: Int, end: Int) -> Bool {
  0 <= start <= end <= text.size and every i in start..end { table.has(text[i]) }
}

pub spec fn Step.bit_count(self, tables: [Table], text: [Char]) -> Int {
  claim result >= 0

  if @mode >= tables.size or @text_mode() >= tables.size { return 0 }
  word = tables[@mode].width
  table = tables[@text_mode()]
  text_bits = run_bits(table, units_between(table, text, @start, @end))
  link = @link else return if table.is_utf8 { text_bits } else { word }
  match link.kind {
    :latch => word
    :shift => word + text_bits
    :counted(width) => word + width + text_bits
  }
}

pub proof fn no_path_spells(tables: [Table], text: [Char], position: Size) {
  require position < text.size, every table in tables { not table.has(text[position]) }
  claim every path: List<Step> { not spells(tables, text, path) } by {
    if is_path(tables, text, path) { stops_before(tables, text, position, path, path.size) }
  }
}

proof fn stops_before(tables: [Table], text: [Char], position: Size, path: [Step], count: Int) {
  require position < text.size, every table in tables { not table.has(text[position]) }
  require is_path(tables, text, path), 0 <= count <= path.size
  claim position_after(path, count) <= position

  if count > 0 { stops_before(tables, text, position, path, count - 1) }
}
