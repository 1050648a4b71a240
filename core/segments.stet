// Describes a path in the user's terms, as stretches of text in named modes.

part segments_proof

import unicode
import ./bits { field }
import ./code_points { has_characters }
import ./quoting { quote }
import ./runs { run_bits, run_width, units_for, units_in }
import ./steps { Step, is_path, mode_after, position_after, spells }
import ./tables { Table }
import ./utf8
import ./writer { path_encoding, run_encoding, step_encoding }

// Some characters in one mode, with the switch that led there.
pub data Segment {
  mode: Text,
  entry: Entry,
  // This is empty for a latch that only leads to another switch.
  text: Text,
  // The position in the whole text, in characters from 0.
  position: Size,
  // The bits of the switch, with its count.
  switch_bits: Int,
  text_bits: Int,
}

// How a segment got into its mode. It's `current` if that took no switch, which is so at the start
// of the text, and after a shift or a counted segment.
pub type Entry = current | latch | shift | counted

pub fn of_path(tables: [Table], text: [Char], path: [Step]) -> List<Segment> {
  proved require spells(tables, text, path), path_encoding(tables, text, path).size <= 1 << 56
  claim never panics
  claim account_for(
    tables,
    result,
    text,
    path_encoding(tables, text, path),
    mode_after(path, path.size),
  )

  var segments = List<Segment>()
  for i, step in path {
    spec message = path_encoding(tables, text, path[..i])

    invariant account_for(
      tables,
      segments,
      text[..position_after(path, i)],
      message,
      mode_after(path, i),
    )

    spec before = segments
    segment = of_step(tables, text, step)
    proof prefix_is_no_longer(tables, text, path, i + 1)
    if step.link is none and edit segments.last() is some(last) and is_lasting(last.entry) {
      last.text.add(segment.text)
      last.text_bits += segment.text_bits
      proof add_group(tables, before, text, message, step, segment, last)
    } else {
      proof add_segment(tables, segments, text, message, step, segment)
      segments.push(segment)
    }
  }

  segments
}

fn is_lasting(entry: Entry) -> Bool { entry is :current | :latch }

fn of_step(tables: [Table], text: [Char], step: Step) -> Segment {
  proved require step.is_legal(tables, text)
  claim never panics
  claim result.is_step(tables, text, step)

  table = step.text_table(tables)
  run = text[step.start..step.end]
  segment = Segment {
    mode: table.name,
    entry: entry_of(step),
    text: Text.from_chars(run),
    position: step.start,
    switch_bits: step.switch_width(tables),
    text_bits: run_width(table, units_in(table, run)),
  }

  proof describes_step(tables, text, step, segment)
  segment
}

fn entry_of(step: Step) -> Entry {
  link = step.link else return :current
  match link.kind {
    :latch => :latch
    :shift => :shift
    :counted(_) => :counted
  }
}

// Returns a table with a heading, and a line for each segment.
pub fn format(segments: [Segment]) -> Text {
  var rows: List<List<Text>> = [["at", "mode", "entry", "switch bits", "text bits", "text"]]
  for segment in segments {
    rows.push([
      "{segment.position}",
      segment.mode,
      segment.entry.name,
      "{segment.switch_bits}",
      "{segment.text_bits}",
      quote(segment.text),
    ])
  }

  unicode.format_table(rows, [:right, :left, :left, :right, :right])
}

// ## What the claims are written in

// One after another, the segments' texts have just these characters.
pub spec fn spell(segments: [Segment], text: [Char]) -> Bool {
  segments.flat_map(segment => code_points.of_text(segment.text)) == code_points.of_characters(text)
}

// The segments account for every character of the text and every bit of the message, in order, and
// leave the message in this mode.
pub spec fn account_for(
  tables: [Table],
  segments: [Segment],
  text: [Char],
  message: [Bool],
  mode: Int,
) -> Bool {
  decreases segments.size

  last = segments.last() else return text.size == 0 and message.size == 0 and mode == 0
  earlier = segments[..segments.size - 1]
  start = message.size - last.switch_bits - last.text_bits
  if last.position > text.size or not (0 <= start <= message.size) { return false }

  // A stretch of groups is never split in two.
  if last.entry is :current and earlier.last()?.entry is some(:current | :latch) { return false }

  any before in 0..tables.size {
    last.describes(tables, text[last.position..], message[start..], before, mode)
      and account_for(tables, earlier, text[..last.position], message[..start], before)
  }
}

// The segment is these characters and these bits, which go from the mode `before` to `after`.
spec fn Segment.describes(
  self,
  tables: [Table],
  run: [Char],
  message: [Bool],
  before: Int,
  after: Int,
) -> Bool {
  table = tables.get(before) else return false
  if not (0 <= @switch_bits <= message.size) { return false }
  switch = message[..@switch_bits]
  body = message[@switch_bits..]
  if @entry is :current {
    return switch.size == 0 and after == before and run.size > 0 and @is_run(table, run, body)
  }

  any link in table.links {
    code = field(link.code, table.width)
    tables.get(link.target) is some(target) and @is_run(target, run, body) and match link.kind {
      :latch => @entry is :latch and switch == code and after == link.target
      :shift => @entry is :shift and switch == code and after == before and run.size == 1
      :counted(width) => @entry is :counted
        and switch == code + field(units_for(target, run), width)
        and after == before
        and units_for(target, run) < 1 << width
    }
  }
}

// The segment is these characters in this mode, and `body` is their groups.
spec fn Segment.is_run(self, table: Table, run: [Char], body: [Bool]) -> Bool {
  @mode == table.name
    and has_characters(@text, run)
    and table.has_all(run)
    and body == run_encoding(table, run)
    and @text_bits == body.size
    and (@entry is :shift | :counted or run.size % table.group_size == 0)
}
