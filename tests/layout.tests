// A second reader of the bits, written from README.md and NOTES.md. It calls nothing in the
// package, and works on texts of 0s and 1s.
//
// It's what keeps stored labels readable. If a change to the package disagrees with it, then the
// format has changed, so don't edit it to match.

import mixedmodes { Damage, Damaged, Entry, Mode, Segment }
import ./model { named, padding_latch, run_bits }

// What some bits say, and the mode that they leave the message in.
pub data Reading { segments: List<Segment> = [], text: Text = "", mode: Mode }

pub fn read(modes: [Mode], digits: Str) -> Reading fails Damaged {
  var reading = Reading { mode: modes[0] }, position = 0
  loop {
    segment = next_segment(modes, reading.mode, digits[position..]) catch reason {
      fail Damaged { position, reason }
    }

    found = segment else return reading
    position += found.switch_bits + found.text_bits
    reading.add(found)
    if found.entry is :latch { reading.mode = named(modes, found.mode) }
  }
}

// A group belongs to the segment before it, unless that was a shift or was counted.
fn Reading.add(edit self, segment: Segment) {
  if segment.entry is :current
      and edit @segments.last() is some(last)
      and last.entry is :current | :latch {
    last.text += segment.text
    last.text_bits += segment.text_bits
  } else {
    @segments.push(Segment { ..segment, position: @text.char_count() })
  }

  @text += segment.text
}

// Returns the first group, or the first switch with its characters. It's none if the message has
// ended.
fn next_segment(modes: [Mode], mode: Mode, digits: Str) -> Segment? fails Damage {
  if digits.size < mode.width {
    if padding_codes(mode).any(code => binary(code, mode.width).starts_with(digits)) { return none }
    fail :truncated
  }

  word = number(digits, 0, mode.width)
  if mode.end_code == word { return none }
  switch = mode.switches.first_where(declared => declared.code == word)
    else return run(mode, :current, digits, 0, mode.group_size)

  target = named(modes, switch.to)
  match switch.kind {
    :latch => run(target, :latch, digits, mode.width, 0)
    :shift => run(target, :shift, digits, mode.width, 1)
    :counted(width) => {
      run(target, :counted, digits, mode.width + width, number(digits, mode.width, width))
    }
  }
}

// Reads the `count` characters that follow a switch: full groups, and then maybe a short one.
fn run(mode: Mode, entry: Entry, digits: Str, switch_bits: Int, count: Int) -> Segment
    fails Damage {
  if mode.is_utf8 {
    found = utf8_run(digits[switch_bits..], count, is_in_bytes: entry is :counted)
    return Segment {
      mode: mode.name,
      entry,
      text: found,
      position: 0,
      switch_bits,
      text_bits: 8 * found.size,
    }
  }

  var text = "", text_bits = 0
  for done in 0..count by mode.group_size {
    size = min(mode.group_size, count - done)
    width = run_bits(mode, size)
    text += group(mode, number(digits, switch_bits + text_bits, width), size)
    text_bits += width
  }

  Segment { mode: mode.name, entry, text, position: 0, switch_bits, text_bits }
}

// Reads bytes one at a time, until it has `count` of them or `count` whole characters.
fn utf8_run(digits: Str, count: Int, is_in_bytes: Bool) -> Text fails Damage {
  var text = "", unfinished = List<u8>()
  while (if is_in_bytes { text.size + unfinished.size } else { text.char_count() }) < count {
    unfinished.push(u8(number(digits, 8 * (text.size + unfinished.size), 8)))
    if not can_be_finished(unfinished) { fail :unknown_word }
    if unfinished.utf8() is some(character) {
      text += character
      unfinished.clear()
    }
  }

  if not unfinished.is_empty() { fail :unknown_word }
  text
}

// If any bytes can finish a character, then the lowest or the highest continuation bytes can.
fn can_be_finished(bytes: [u8]) -> Bool {
  for filler in [0x80, 0xbf] {
    for size in 0..4 {
      if concat([bytes, List.filled(size, u8(filler))]).utf8() is not none { return true }
    }
  }

  false
}

// Groups are numbered in the alphabet's order. Full ones only have the words that the codes leave.
fn group(mode: Mode, word: Int, size: Int) -> Text fails Damage {
  taken = if size == mode.group_size { codes(mode) } else { [] }
  rank = word - taken.count(code => code < word)
  alphabet = mode.alphabet.char_list()
  if taken.has(word) or rank >= alphabet.size.pow(size) { fail :unknown_word }

  var text = ""
  for place in reverse 0..size {
    text.push_char(alphabet[rank / alphabet.size.pow(place) % alphabet.size])
  }

  text
}

// Returns the first `size` bits of the padding for a message that stops in this mode.
pub fn padding(modes: [Mode], last_mode: Mode, size: Int) -> Text {
  var digits = "", mode = last_mode
  while digits.size < size {
    if mode.end_code is some(code) {
      digits += binary(code, mode.width) + "0".repeat(size)
    } else {
      latch = padding_latch(modes, mode)
      digits += binary(latch.code, mode.width)
      mode = named(modes, latch.to)
    }
  }

  digits[..size]
}

pub fn codes(mode: Mode) -> List<Int> {
  var all: List<Int> = mode.switches.map(switch => switch.code)
  if mode.end_code is some(code) { all.push(code) }
  all
}

fn padding_codes(mode: Mode) -> List<Int> {
  codes(mode).filter(code => {
    mode.switches.all(switch => switch.code != code or switch.kind is :latch)
  })
}

fn number(digits: Str, start: Int, width: Int) -> Int fails Damage {
  if start + width > digits.size { fail :truncated }
  Int("0{digits[start..start + width]}".parse_digits(2) else panic("not binary"))
}

fn binary(value: Int, width: Int) -> Text { value.to_radix(2, width) }

pub fn digits_of(bytes: [u8]) -> Text { bytes.map(byte => binary(byte, 8)).join("") }
