// What a user declares: modes, the switches between them, and what can be wrong with those.

import ./bits

pub type FieldWidth = Int where 1 <= it <= bits.max_width

// Even with an alphabet of two characters, a larger group wouldn't fit in the widest word.
pub type GroupSize = Int where 1 <= it <= bits.max_width

pub type Code = Int where it >= 0

// One way to write characters. A mode is a series of words of `width` bits. Its switches and its
// end code each take the word that they name, and its groups of characters take the remaining
// words, from the lowest up and in the alphabet's order.
pub data Mode {
  name: Text,
  width: FieldWidth,
  alphabet: Text = "",
  // How many characters share one word.
  group_size: GroupSize = 1,
  switches: List<Switch> = [],
  // The word after which everything is padding.
  end_code: Code? = none,
}

// A word that leads to the mode named `to`.
pub data Switch { code: Code, kind: SwitchKind, to: Text }

// A counted switch holds the width of its count.
pub type SwitchKind = latch | shift | counted(FieldWidth)

pub type SchemeError = no_modes | repeated_name(Text) | in_mode(Text, ModeProblem)

pub type ModeProblem =
  | repeated_character(Char)
  | unknown_mode(Text)
  | repeated_code(Int)
  | code_too_wide(Int)
  | too_narrow
  | no_padding

SchemeError is Shown {
  fn text(self) -> Text {
    match self {
      :no_modes => "a scheme needs at least one mode"
      :repeated_name(name) => "two modes are named \"{name}\""
      :in_mode(name, problem) => "mode \"{name}\" {describe(problem)}"
    }
  }
}

fn describe(problem: ModeProblem) -> Text {
  match problem {
    :repeated_character(character) => "has {show_character(character)} twice in its alphabet"
    :unknown_mode(name) => "switches to \"{name}\", which isn't a mode"
    :repeated_code(code) => "uses the code {code} twice"
    :code_too_wide(code) => "is too narrow for the code {code}"
    :too_narrow => "is too narrow to give each group and each code a word of its own"
    :no_padding => "needs an end code or a latch, or its padding would be read as characters"
  }
}

// Names a character for a message, even if it's invisible.
pub fn show_character(character: Char) -> Text {
  number = "U+{Int(character).hex(4).upper_ascii()}"
  if character.is_unsafe_to_print() { number } else { "'{character}' ({number})" }
}
