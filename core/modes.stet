// What a user declares: modes, the switches between them, and what can be wrong with those.

import ./bits
import ./code_points
import ./quoting { quote }

pub type FieldWidth = Int where 1 <= it <= bits.max_width

// Even with an alphabet of two characters, a larger group wouldn't fit in the widest word.
pub type GroupSize = Int where 1 <= it <= bits.max_width

pub type Code = Int where it >= 0

// One way to write characters. A mode is a series of words of `width` bits. Its switches and its
// end code each take the word that they name, and its groups of characters take the remaining
// words, from the lowest up and in the alphabet's order.
pub data Mode {
  name: Text,
  width: FieldWidth,
  alphabet: Text = "",
  // How many characters share one word.
  group_size: GroupSize = 1,
  switches: List<Switch> = [],
  // The word after which everything is padding.
  end_code: Code? = none,
  // Whether it holds every character, with a word for each of its bytes in UTF-8. Such a mode has a
  // width of 8, no alphabet and no larger groups.
  is_utf8: Bool = false,
}

// A word that leads to the mode named `to`.
pub data Switch { code: Code, kind: SwitchKind, to: Text }

// A counted switch holds the width of its count.
pub type SwitchKind = latch | shift | counted(FieldWidth)

pub type SchemeError = no_modes | repeated_name(Text) | in_mode(Text, ModeProblem)

pub type ModeProblem =
  | repeated_character(Char)
  | unknown_mode(Text)
  | repeated_code(Int)
  | code_too_wide(Int)
  | too_narrow
  | no_padding
  // A UTF-8 mode has an alphabet, a width other than 8, or a group size above 1.
  | not_utf8_shape
  // A UTF-8 mode has a code that's a byte of some character.
  | code_in_utf8(Int)

SchemeError is Shown {
  fn text(self) -> Text {
    match self {
      :no_modes => "a scheme needs at least one mode"
      :repeated_name(name) => "two modes are named {quote(name)}"
      :in_mode(name, problem) => "mode {quote(name)} {describe(problem)}"
    }
  }
}

fn describe(problem: ModeProblem) -> Text {
  match problem {
    :repeated_character(character) => "has {show_character(character)} twice in its alphabet"
    :unknown_mode(name) => "switches to {quote(name)}, which isn't a mode"
    :repeated_code(code) => "uses the code {code} twice"
    :code_too_wide(code) => "is too narrow for the code {code}"
    :too_narrow => "is too narrow to give each group and each code a word of its own"
    :no_padding => "needs an end code or a latch, or its padding would be read as characters"
    :not_utf8_shape => "is UTF-8, so it needs a width of 8, no alphabet and a group size of 1"
    :code_in_utf8(code) => "can't use the code {code}: UTF-8 only leaves 192, 193 and 245 to 255"
  }
}

// Names a character for a message, even if it's invisible.
pub fn show_character(character: Char) -> Text {
  number = "U+{Int(character).hex(4).upper_ascii()}"
  if character.is_unsafe_to_print() { number } else { "'{character}' ({number})" }
}

// ## What the claims are written in

// The modes really have this fault.
pub spec fn have_fault(modes: [Mode], fault: SchemeError) -> Bool {
  match fault {
    :no_modes => modes.size == 0
    :repeated_name(name) => any j, mode in modes {
      mode.name == name and any i in 0..j { modes[i].name == name }
    }
    :in_mode(name, problem) => any position, mode in modes {
      mode.name == name and has_problem(modes, position, problem)
    }
  }
}

pub spec fn has_problem(modes: [Mode], position: Int, problem: ModeProblem) -> Bool {
  mode = modes.get(position) else return false
  match problem {
    :unknown_mode(name) => mode.switches_to(name) and every other in modes { other.name != name }
    :no_padding =>
      not mode.can_pad() and (position == 0 or any other in modes { other.latches_to(mode.name) })
    else => mode.has_own_problem(problem)
  }
}

// These are the problems that don't depend on the other modes.
pub spec fn Mode.has_own_problem(self, problem: ModeProblem) -> Bool {
  characters = code_points.of_text(@alphabet)
  match problem {
    :repeated_character(character) => has_twice(characters, code_points.of_character(character))
    :repeated_code(code) => @codes().count_of(code) > 1
    :code_too_wide(code) => @codes().has(code) and code >= 1 << @width
    :too_narrow => characters.size.power(@group_size) + @codes().size > 1 << @width
    :not_utf8_shape => @is_utf8 and (@width != 8 or characters.size > 0 or @group_size > 1)
    :code_in_utf8(code) => @is_utf8 and @codes().has(code) and is_used_by_utf8(code)
    :unknown_mode(_) | :no_padding => false
  }
}

pub spec fn is_used_by_utf8(word: Int) -> Bool { word < 245 and word != 192 and word != 193 }

spec fn has_twice(items: [Int], item: Int) -> Bool {
  any j in 0..items.size {
    items[j] == item and any i in 0..j { items[i] == item }
  }
}

pub spec fn Mode.codes(self) -> [Int] {
  @switches.map(switch => Int(switch.code)) + if @end_code is some(code) { [Int(code)] } else { [] }
}

pub spec fn Mode.switches_to(self, name: Str) -> Bool {
  any switch in @switches { switch.to == name }
}

spec fn Mode.latches_to(self, name: Str) -> Bool {
  any switch in @switches { switch.kind is :latch and switch.to == name }
}

spec fn Mode.can_pad(self) -> Bool {
  @end_code is not none or any switch in @switches { switch.kind is :latch }
}

// A *fallback* is a way to write any character at all. The first mode is a UTF-8 mode, or else it
// has a switch to one that the longest characters fit through.
pub spec fn declare_fallback(modes: [Mode]) -> Bool {
  first = modes.first() else return false
  first.is_utf8 or any switch in first.switches {
    carries_four_bytes(switch.kind)
      and any mode in modes { mode.is_utf8 and mode.name == switch.to }
  }
}

pub spec fn carries_four_bytes(kind: SwitchKind) -> Bool {
  if kind is :counted(width) { width >= 3 } else { true }
}
