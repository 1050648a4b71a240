// Which sets of modes are accepted, and what's said of those that aren't.

import mixedmodes { Mode, Scheme, SchemeError, counted, latch, shift }

fn digits() -> Mode {
  Mode { name: "digits", width: 4, alphabet: "0123456789", end_code: 15 }
}

fn refusal(modes: [Mode]) -> Text {
  _ = Scheme(modes) catch problem { return "{problem}" }
  "accepted"
}

test "a scheme needs modes, with different names" {
  expect Scheme([]) fails :no_modes
  expect refusal([]) == "a scheme needs at least one mode"
  expect refusal([digits(), digits()]) == `two modes are named "digits"`
}

test "a character can't be in an alphabet twice" {
  expect Scheme([Mode { ..digits(), alphabet: "0120" }]) fails :in_mode(
    "digits",
    :repeated_character('0'),
  )
  expect refusal([Mode { ..digits(), alphabet: "éé" }])
    == `mode "digits" has 'é' (U+00E9) twice in its alphabet`
  expect refusal([Mode { ..digits(), alphabet: "\n\n" }])
    == `mode "digits" has U+000A twice in its alphabet`
}

test "a switch has to lead to a mode" {
  expect refusal([Mode { ..digits(), switches: [shift(14, to: "signs")] }])
    == `mode "digits" switches to "signs", which isn't a mode`
}

test "a code has one meaning, and fits in a word" {
  twice = [shift(14, to: "digits"), latch(3, to: "digits"), latch(14, to: "digits")]
  expect refusal([Mode { ..digits(), switches: twice }]) == `mode "digits" uses the code 14 twice`
  expect Scheme([Mode { ..digits(), switches: [latch(15, to: "digits")] }]) fails :in_mode(
    "digits",
    :repeated_code(15),
  )
  expect refusal([Mode { ..digits(), end_code: 16 }])
    == `mode "digits" is too narrow for the code 16`
}

test "each group and each code needs a word of its own" {
  expect Scheme([Mode { ..digits(), alphabet: "0123456789ABCDE" }]) succeeds
  expect refusal([Mode { ..digits(), alphabet: "0123456789ABCDEF" }])
    == `mode "digits" is too narrow to give each group and each code a word of its own`

  expect Scheme([Mode { ..digits(), width: 60, group_size: 18 }]) succeeds
  expect Scheme([Mode { ..digits(), width: 62, group_size: each(19, 62) }]) fails :in_mode(
    "digits",
    :too_narrow,
  )
}

test "a mode that a message can stop in needs a way to pad" {
  bare = Mode { name: "bare", width: 1, alphabet: "ab" }
  expect refusal([bare])
    == `mode "bare" needs an end code or a latch, or its padding would be read as characters`
  expect Scheme([Mode { ..digits(), switches: [latch(14, to: "bare")] }, bare]) fails :in_mode(
    "bare",
    :no_padding,
  )

  // A message can't stop in a mode that it only visits.
  visits = [shift(13, to: "bare"), counted(14, to: "bare", count_width: 3)]
  expect Scheme([Mode { ..digits(), switches: visits }, bare]) succeeds

  // A latch pads as well as an end code does.
  expect Scheme([Mode { ..digits(), end_code: none, switches: [latch(15, to: "digits")] }]) succeeds
}
