// A path through the modes is a list of steps. This says what a step is, and what it costs.

import ./bits { Width }
import ./modes { SwitchKind }
import ./tables { Link, Table }

// Writes the characters in start..end, beginning in the mode `mode`. With no link, they're one full
// group of that mode. A latch has no characters.
pub data Step { mode: Size, link: Link?, start: Size, end: Size }

// The mode that the next step begins in.
pub fn Step.next_mode(self) -> Size {
  if @link is some(link) and link.kind is :latch { link.target } else { @mode }
}

pub fn Step.cost(self, tables: [Table]) -> Int {
  proved require @is_declared(tables)
  claim never panics
  claim result == @bit_count(tables) and result <= 1 << 62

  word = tables[@mode].width
  link = @link else return word
  word + count_width(link.kind) + tables[link.target].run_width(@end - @start)
}

// The bits that a switch spends on saying how many characters follow.
pub fn count_width(kind: SwitchKind) -> Width {
  match kind {
    :latch | :shift => 0
    :counted(width) => width
  }
}

// The most characters that can follow a switch before the next word.
pub fn longest_run(kind: SwitchKind) -> Int {
  match kind {
    :latch => 0
    :shift => 1
    :counted(width) => (1 << width) - 1
  }
}

// ## What the claims are written in

// The steps are a way to write the whole text.
pub spec fn spells(tables: [Table], text: [Char], path: [Step]) -> Bool {
  is_path(tables, text, path) and position_after(path, path.size) == text.size
}

// The steps begin at the start of the text in the first mode, and follow on from each other.
pub spec fn is_path(tables: [Table], text: [Char], path: [Step]) -> Bool {
  every i, step in path {
    step.is_legal(tables, text)
      and step.start == position_after(path, i)
      and step.mode == mode_after(path, i)
  }
}

// Some path gets as far as this position, and none gets further.
pub spec fn paths_stop_at(tables: [Table], text: [Char], position: Int) -> Bool {
  (any walk: Walk {
    is_path(tables, text, walk.steps) and position_after(walk.steps, walk.steps.size) == position
  })
    and every path: List<Step> {
      if is_path(tables, text, path) { position_after(path, path.size) <= position }
    }
}

// A path that's never built, so it needn't be shown to fit in a List.
pub spec data Walk { steps: List<Step> }

pub spec fn position_after(path: [Step], count: Int) -> Int {
  if 0 < count <= path.size { path[count - 1].end } else { 0 }
}

pub spec fn mode_after(path: [Step], count: Int) -> Int {
  if 0 < count <= path.size { path[count - 1].next_mode() } else { 0 }
}

pub spec fn path_bits(tables: [Table], path: [Step]) -> Int {
  path.sum(step => step.bit_count(tables))
}

pub spec fn Step.is_legal(self, tables: [Table], text: [Char]) -> Bool {
  @is_declared(tables) and covers(tables[@text_mode()], text, @start, @end)
}

// The step's mode has such a word, and it allows this many characters.
pub spec fn Step.is_declared(self, tables: [Table]) -> Bool {
  if @mode >= tables.size { return false }
  size = @end - @start
  link = @link else return size == tables[@mode].group_size
  tables[@mode].links.has(link) and link.target < tables.size and match link.kind {
    :latch => size == 0
    :shift => size == 1
    :counted(width) => 0 <= size < 1 << width
  }
}

// The mode whose alphabet the step's characters come from.
pub spec fn Step.text_mode(self) -> Size {
  if @link is some(link) { link.target } else { @mode }
}

pub spec fn covers(table: Table, text: [Char], start: Int, end: Int) -> Bool {
  0 <= start <= end <= text.size and every i in start..end { table.digits.has(text[i]) }
}

pub spec fn Step.bit_count(self, tables: [Table]) -> Int {
  claim result >= 0

  if @mode >= tables.size or @text_mode() >= tables.size { return 0 }
  word = tables[@mode].width
  link = @link else return word
  match link.kind {
    :latch => word
    :shift => word + tables[link.target].run_bits(1)
    :counted(width) => word + width + tables[link.target].run_bits(@end - @start)
  }
}

pub proof fn no_path_spells(tables: [Table], text: [Char], position: Size) {
  require position < text.size, every table in tables { not table.digits.has(text[position]) }
  claim every path: List<Step> { not spells(tables, text, path) } by {
    if is_path(tables, text, path) { stops_before(tables, text, position, path, path.size) }
  }
}

proof fn stops_before(tables: [Table], text: [Char], position: Size, path: [Step], count: Int) {
  require position < text.size, every table in tables { not table.digits.has(text[position]) }
  require is_path(tables, text, path), 0 <= count <= path.size
  claim position_after(path, count) <= position

  if count > 0 { stops_before(tables, text, position, path, count - 1) }
}
