// Quotes a user's text or a mode's name, so that it can be printed with nothing lost.

import json

// Returns a JSON string that also escapes what's unsafe to print.
pub fn quote(text: Str) -> Text {
  var quoted = ""
  for character in json.quote(text).chars {
    if character.is_unsafe_to_print() {
      quoted.add(escape(character))
    } else {
      quoted.push_char(character)
    }
  }

  quoted
}

// JSON writes a character above U+FFFF as a surrogate pair.
fn escape(character: Char) -> Text {
  number = Int(character)
  if number <= 0xffff { return "\\u{number.hex(4)}" }
  above = number - 0x1_0000
  "\\u{(0xd800 + above / 0x400).hex(4)}\\u{(0xdc00 + above % 0x400).hex(4)}"
}
