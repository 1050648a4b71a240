// A path through the modes is a list of steps. This says what a step is, and what it costs.

import ./bits { Width }
import ./modes { SwitchKind }
import ./tables { Link, Table }

// Writes the characters in start..end, beginning in the mode `mode`. With no link, they're one full
// group of that mode. A latch has no characters.
pub data Step { mode: Size, link: Link?, start: Size, end: Size }

// The mode that the next step begins in.
pub fn Step.next_mode(self) -> Size {
  if @link is some(link) and link.kind is :latch { link.target } else { @mode }
}

pub fn Step.cost(self, tables: [Table]) -> Int {
  word = tables[@mode].width
  link = @link else return word
  word + count_width(link.kind) + tables[link.target].run_width(@end - @start)
}

// The bits that a switch spends on saying how many characters follow.
pub fn count_width(kind: SwitchKind) -> Width {
  match kind {
    :latch | :shift => 0
    :counted(width) => width
  }
}

// The most characters that can follow a switch before the next word.
pub fn longest_run(kind: SwitchKind) -> Int {
  match kind {
    :latch => 0
    :shift => 1
    :counted(width) => (1 << width) - 1
  }
}
