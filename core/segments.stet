// Describes a path in the user's terms, as stretches of text in named modes.

import json
import unicode
import ./steps { Step, count_width }
import ./tables { Table }

// Some characters in one mode, with the switch that led there.
pub data Segment {
  mode: Text,
  entry: Entry,
  // This is empty for a latch that only leads to another switch.
  text: Text,
  // The position in the whole text, in characters from 0.
  position: Size,
  // The bits of the switch, with its count.
  switch_bits: Int,
  text_bits: Int,
}

// How a segment got into its mode. It's `current` if that took no switch, which is so at the start
// of the text, and after a shift or a counted segment.
pub type Entry = current | latch | shift | counted

pub fn of_path(tables: [Table], text: [Char], path: [Step]) -> List<Segment> {
  var segments = List<Segment>()
  for step in path {
    segment = of_step(tables, text, step)
    if step.link is none and edit segments.last() is some(last) and is_lasting(last.entry) {
      last.text.add(segment.text)
      last.text_bits += segment.text_bits
    } else {
      segments.push(segment)
    }
  }

  segments
}

fn is_lasting(entry: Entry) -> Bool { entry is :current | :latch }

fn of_step(tables: [Table], text: [Char], step: Step) -> Segment {
  table = tables[step.mode]
  group = Segment {
    mode: table.name,
    entry: :current,
    text: Text.from_chars(text[step.start..step.end]),
    position: step.start,
    switch_bits: 0,
    text_bits: table.width,
  }

  link = step.link else return group
  target = tables[link.target]
  Segment {
    ..group,
    mode: target.name,
    entry: match link.kind {
      :latch => :latch
      :shift => :shift
      :counted(_) => :counted
    },
    switch_bits: table.width + count_width(link.kind),
    text_bits: target.run_width(step.end - step.start),
  }
}

// Returns a table with a heading, and a line for each segment.
pub fn format(segments: [Segment]) -> Text {
  var rows: List<List<Text>> = [["at", "mode", "entry", "switch bits", "text bits", "text"]]
  for segment in segments {
    rows.push([
      "{segment.position}",
      segment.mode,
      segment.entry.name,
      "{segment.switch_bits}",
      "{segment.text_bits}",
      json.quote(segment.text),
    ])
  }

  unicode.format_table(rows, [:right, :left, :left, :right, :right])
}
