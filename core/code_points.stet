// How claims say that a text has some characters. Nothing here is compiled.
//
// A Text is bytes, and the code works on lists of Char. The standard library's claims about
// `char_list` and `Text.from_chars` relate the two by their code points, as lists of Int, so proofs
// have to compare those. A spec can't just call `from_chars`, since that's ordinary code, which
// isn't known to return for a list of any size.

// The text is just these characters, in order.
pub spec fn has_characters(text: Str, characters: [Char]) -> Bool {
  of_text(text) == of_characters(characters)
}

pub spec fn of_text(text: Str) -> [Int] { utf8_chars(text) }

pub spec fn of_characters(characters: [Char]) -> [Int] {
  characters.map(character => of_character(character))
}

pub spec fn of_character(character: Char) -> Int { Int(u32(character)) }

// No two texts have the same characters.
pub proof fn text_is_unique(text: Str, characters: [Char]) {
  require has_characters(text, characters)
  claim every other: Text {
    if has_characters(other, characters) { other == text }
  } by {
    utf8_back(text, other)
  }
}
