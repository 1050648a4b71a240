// Measures any stretch of a text at once, so that planning doesn't go over a long run again.

import ./tables { Table }
import ./utf8

pub type Ruler {
  pub readonly text: [Char],
  // The bytes of UTF-8 before each position, up to the end of the text.
  offsets: List<Size>,
}
  claim @offsets.size == @text.size + 1
  claim every position, offset in @offsets { offset == utf8.offset(@text, position) }

pub fn Ruler.new(text: [Char]) -> Ruler {
  claim never panics
  claim result.text == text

  var offsets = List.filled(text.size + 1, Size(0))
  for position, character in text {
    offsets[position + 1] = offsets[position] + character.utf8_size()
  }

  Ruler { text, offsets }
}

// Returns what the characters in start..end count as in this mode.
pub fn Ruler.count(self, table: Table, start: Size, end: Size) -> Size {
  proved require start <= end <= @text.size
  claim never panics
  claim result == table.count_between(@text, start, end)

  if table.is_utf8 { @offsets[end] - @offsets[start] } else { end - start }
}
