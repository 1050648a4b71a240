// Why the segments account for the bits. Each step either starts a segment, or adds a group to the
// last one.

part of segments

spec fn Segment.is_step(self, tables: [Table], text: [Char], step: Step) -> Bool {
  step.is_legal(tables, text)
    and @position == step.start
    and (@entry is :current) == (step.link is none)
    and @switch_bits + @text_bits == step_encoding(tables, text, step).size
    and @describes(
      tables,
      text[step.start..step.end],
      step_encoding(tables, text, step),
      step.mode,
      step.next_mode(),
    )
}

proof fn describes_step(tables: [Table], text: [Char], step: Step, segment: Segment) {
  require step.is_legal(tables, text)

  spec table = tables[step.text_mode()]
  spec run = text[step.start..step.end]

  require segment.mode == table.name and segment.entry == entry_of(step)
  require has_characters(segment.text, run) and segment.position == step.start
  require segment.switch_bits == step.switch_width(tables)
  require segment.text_bits == run_bits(table, units_for(table, run))

  claim segment.is_step(tables, text, step)

  spec message = step_encoding(tables, text, step)
  utf8.offsets_measure(text, step.start, step.end)
  prove message[segment.switch_bits..] == run_encoding(table, run)
  prove segment.is_run(table, run, message[segment.switch_bits..])
}

proof fn prefix_is_no_longer(tables: [Table], text: [Char], path: [Step], count: Int) {
  require 0 <= count <= path.size
  claim path_encoding(tables, text, path[..count]).size <= path_encoding(tables, text, path).size

  if count < path.size {
    prefix_is_no_longer(tables, text, path[..path.size - 1], count)
  }
}

proof fn add_segment(
  tables: [Table],
  segments: [Segment],
  text: [Char],
  message: [Bool],
  step: Step,
  segment: Segment,
) {
  require segment.is_step(tables, text, step)
  require account_for(tables, segments, text[..step.start], message, step.mode)
  require not (segment.entry is :current and segments.last()?.entry is some(:current | :latch))
  claim account_for(
    tables,
    segments + [segment],
    text[..step.end],
    message + step_encoding(tables, text, step),
    step.next_mode(),
  )
}

proof fn add_group(
  tables: [Table],
  segments: [Segment],
  text: [Char],
  message: [Bool],
  step: Step,
  group: Segment,
  joined: Segment,
) {
  require group.is_step(tables, text, step), step.link is none, segments.size > 0
  require account_for(tables, segments, text[..step.start], message, step.mode)

  spec last = segments[segments.size - 1]
  spec earlier = segments[..segments.size - 1]

  require last.entry is :current | :latch
  require joined.mode == last.mode and joined.entry == last.entry
  require joined.position == last.position and joined.switch_bits == last.switch_bits
  require joined.text == last.text + group.text,
    joined.text_bits == last.text_bits + group.text_bits

  spec longer = message + step_encoding(tables, text, step)
  claim account_for(tables, earlier + [joined], text[..step.end], longer, step.mode)

  spec start = message.size - last.switch_bits - last.text_bits
  spec run = text[last.position..step.start]
  spec more = text[step.start..step.end]
  utf8_chars_join(last.text, group.text)
  prove every before in 0..tables.size {
    if last.describes(tables, run, message[start..], before, step.mode) {
      joined.describes(tables, run + more, longer[start..], before, step.mode)
    }
  } by {
    prove last.is_run(tables[step.mode], run, message[start..][last.switch_bits..])
    runs_join(tables[step.mode], run, more)
    prove joined.is_run(tables[step.mode], run + more, longer[start..][last.switch_bits..])
  }
}

proof fn runs_join(table: Table, run: [Char], more: [Char]) {
  require run.size % table.group_size == 0
  decreases run.size
  claim run_encoding(table, run + more) == run_encoding(table, run) + run_encoding(table, more)

  if run.size > 0 { runs_join(table, run[table.group_size..], more) }
}

pub proof fn add_up(
  tables: [Table],
  segments: [Segment],
  text: [Char],
  message: [Bool],
  mode: Int,
) {
  require account_for(tables, segments, text, message, mode)
  decreases segments.size
  claim segments.sum(segment => segment.switch_bits + segment.text_bits) == message.size
  claim spell(segments, text)

  if segments.last() is some(last) {
    spec earlier = segments[..segments.size - 1]
    spec start = message.size - last.switch_bits - last.text_bits
    prove every before in 0..tables.size {
      if account_for(tables, earlier, text[..last.position], message[..start], before) {
        earlier.sum(segment => segment.switch_bits + segment.text_bits) == start
          and spell(earlier, text[..last.position])
      }
    } by {
      add_up(tables, earlier, text[..last.position], message[..start], before)
    }
  }
}
