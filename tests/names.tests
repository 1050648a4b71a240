// How a refusal of some modes gives their names.

import mixedmodes { Mode, Scheme }
import ./samples { tags }
import ./schemes { refusal }

test "a switch's target is given as a JSON string" {
  var modes = tags()
  modes[0].switches[0].to = "lower\r"
  expect Scheme(modes) fails :in_mode("upper", :unknown_mode("lower\r"))
  expect refusal(modes) == `mode "upper" switches to "lower\r", which isn't a mode`
}

test "a repeated name is given as a JSON string" {
  mode = Mode { name: "a\n\u{1b}[2J", width: 1, end_code: 0 }
  expect Scheme([mode, mode]) fails :repeated_name("a\n\u{1b}[2J")
  expect refusal([mode, mode]) == `two modes are named "a\n\u001b[2J"`
}

test "the name of a mode with a problem is given as a JSON string" {
  expect refusal([Mode { name: `é"b`, width: 2, alphabet: "aa", end_code: 3 }])
    == `mode "é\"b" has 'a' (U+0061) twice in its alphabet`
}
