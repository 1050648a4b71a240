// The bytes of a character in UTF-8.

import ./code_points

// The most bytes in one character.
pub const max_bytes = 4

pub fn to_bytes(character: Char) -> List<u8> {
  claim result == bytes_of(character)

  "{character}".into_bytes()
}

// Whether a byte can come after these, which are the start of a character but not all of it.
pub fn can_follow(before: [u8], byte: u8) -> Bool {
  proved require is_unfinished(before)
  claim result == begins_character(before + [byte])

  proof can_be_finished(before + [byte])
  match before {
    [] => byte is 0x00..=0x7f | 0xc2..=0xf4
    // Lower bytes would make overlong forms.
    [0xe0] => byte is 0xa0..=0xbf
    [0xf0] => byte is 0x90..=0xbf
    // Higher bytes would make surrogates, or go above U+10FFFF.
    [0xed] => byte is 0x80..=0x9f
    [0xf4] => byte is 0x80..=0x8f
    else => byte is 0x80..=0xbf
  }
}

// Returns the character that these bytes begin, or none if it has more to come.
pub fn finished(bytes: [u8]) -> Char? {
  proved require begins_character(bytes)
  claim result == character_for(bytes)

  bytes.decode_char(0)?.0
}

// ## What the claims are written in

// This takes UTF-8 from the standard library's definition.
pub spec fn bytes_of(character: Char) -> [u8] {
  claim result.size == character.utf8_size()

  utf8_of(code_points.of_character(character))
}

pub spec fn byte_count(characters: [Char]) -> Int {
  claim characters.size <= result <= max_bytes * characters.size

  characters.sum(character => character.utf8_size())
}

// The bytes that come before this position in a text.
pub spec fn offset(text: [Char], position: Int) -> Int {
  decreases position

  if not (0 < position <= text.size) { return 0 }
  offset(text, position - 1) + text[position - 1].utf8_size()
}

pub spec fn begins_character(bytes: [u8]) -> Bool {
  any character: Char { bytes.is_prefix_of(bytes_of(character)) }
}

pub spec fn is_unfinished(bytes: [u8]) -> Bool {
  begins_character(bytes) and character_for(bytes) is none
}

// The character that has just these bytes.
pub spec fn character_for(bytes: [u8]) -> Char? {
  claim every character: Char { (result == character) == (bytes == bytes_of(character)) }

  if bytes.size == 0 or bytes.size != utf8_width(bytes[0]) or not utf8_whole(bytes, 0) {
    return none
  }

  Char.of(u32(utf8_point(bytes, 0)))
}

// The bytes, and then as many as they need to be a character, if they can be one.
spec fn completed(bytes: [u8]) -> [u8] {
  lead = bytes.first() else return [0]
  next: u8 = if lead is 0xe0 | 0xf0 { 0xbf } else { 0x80 }
  (bytes + [next, next, next])[..max(bytes.size, utf8_width(lead))]
}

proof fn can_be_finished(bytes: [u8]) {
  claim if character_for(completed(bytes)) is not none { begins_character(bytes) }
}

pub proof fn offsets_measure(text: [Char], start: Int, end: Int) {
  require 0 <= start <= end <= text.size
  decreases end
  claim offset(text, end) - offset(text, start) == byte_count(text[start..end])

  if start < end { offsets_measure(text, start, end - 1) }
}
