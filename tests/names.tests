// How a refusal of some modes gives their names.

import json
import mixedmodes { Mode, Scheme, SchemeError }
import ./helpers { every_character, refusal }
import ./samples { tags }

test "a switch's target is given as a JSON string" {
  var modes = tags()
  modes[0].switches[0].to = "lower\r"
  expect Scheme(modes) fails :in_mode("upper", :unknown_mode("lower\r"))
  expect refusal(modes) == `mode "upper" switches to "lower\r", which isn't a mode`
}

test "a repeated name is given as a JSON string" {
  mode = Mode { name: "a\n\u{1b}[2J", width: 1, end_code: 0 }
  expect Scheme([mode, mode]) fails :repeated_name("a\n\u{1b}[2J")
  expect refusal([mode, mode]) == `two modes are named "a\n\u001b[2J"`
}

test "the name of a mode with a problem is given as a JSON string" {
  expect refusal([Mode { name: `é"b`, width: 2, alphabet: "aa", end_code: 3 }])
    == `mode "é\"b" has 'a' (U+0061) twice in its alphabet`
}

// A line ending is among the characters that aren't safe.
fn is_one_safe_line(message: Str) -> Bool {
  not message.char_list().any(character => character.is_unsafe_to_print())
}

test "any refusal is one line that's safe to print" (fault: SchemeError, modes: List<Mode>) {
  expect is_one_safe_line("{fault}")
  expect is_one_safe_line(refusal(modes))
}

test "wherever a name is given, it's safe to print and none of its characters is lost" {
  name = every_character()
  (fault, before, after) = each(
    (SchemeError.repeated_name(name), "two modes are named ", ""),
    (SchemeError.in_mode(name, :repeated_code(1)), "mode ", " uses the code 1 twice"),
    (
      SchemeError.in_mode("a", :unknown_mode(name)),
      `mode "a" switches to `,
      ", which isn't a mode",
    ),
  )

  message = "{fault}"
  expect is_one_safe_line(message)
  expect json.decode<Text>(message.trim_prefix(before).trim_suffix(after)) == name
}
