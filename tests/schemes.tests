// Which sets of modes are accepted, and what's said of those that aren't.

import mixedmodes {
  Code, FieldWidth, GroupSize, Mode, ModeProblem, Scheme, SchemeError, counted, latch, shift,
  utf8_mode,
}
import random
import ./drawn { Scale, draw }
import ./helpers { refusal }
import ./layout { codes }
import ./samples { upper }

fn digits() -> Mode {
  Mode { name: "digits", width: 4, alphabet: "0123456789", end_code: 15 }
}

test "a scheme needs modes, with different names" {
  expect Scheme([]) fails :no_modes
  expect refusal([]) == "a scheme needs at least one mode"
  expect refusal([digits(), digits()]) == `two modes are named "digits"`
}

test "a character can't be in an alphabet twice" {
  expect Scheme([Mode { ..digits(), alphabet: "0120" }]) fails :in_mode(
    "digits",
    :repeated_character('0'),
  )
  expect refusal([Mode { ..digits(), alphabet: "éé" }])
    == `mode "digits" has 'é' (U+00E9) twice in its alphabet`
  expect refusal([Mode { ..digits(), alphabet: "\n\n" }])
    == `mode "digits" has U+000A twice in its alphabet`
}

test "a switch has to lead to a mode" {
  expect refusal([Mode { ..digits(), switches: [shift(14, to: "signs")] }])
    == `mode "digits" switches to "signs", which isn't a mode`
}

test "a code has one meaning, and fits in a word" {
  twice = [shift(14, to: "digits"), latch(3, to: "digits"), latch(14, to: "digits")]
  expect refusal([Mode { ..digits(), switches: twice }]) == `mode "digits" uses the code 14 twice`
  expect Scheme([Mode { ..digits(), switches: [latch(15, to: "digits")] }]) fails :in_mode(
    "digits",
    :repeated_code(15),
  )
  expect refusal([Mode { ..digits(), end_code: 16 }])
    == `mode "digits" is too narrow for the code 16`
}

test "each group and each code needs a word of its own" {
  expect Scheme([Mode { ..digits(), alphabet: "0123456789ABCDE" }]) succeeds
  expect refusal([Mode { ..digits(), alphabet: "0123456789ABCDEF" }])
    == `mode "digits" is too narrow to give each group and each code a word of its own`

  expect Scheme([Mode { ..digits(), width: 60, group_size: 18 }]) succeeds
  expect Scheme([Mode { ..digits(), width: 62, group_size: each(19, 62) }]) fails :in_mode(
    "digits",
    :too_narrow,
  )
}

test "a mode that a message can stop in needs a way to pad" {
  bare = Mode { name: "bare", width: 1, alphabet: "ab" }
  expect refusal([bare])
    == `mode "bare" needs an end code or a latch, or its padding would be read as characters`
  expect Scheme([Mode { ..digits(), switches: [latch(14, to: "bare")] }, bare]) fails :in_mode(
    "bare",
    :no_padding,
  )

  // A message can't stop in a mode that it only visits.
  visits = [shift(13, to: "bare"), counted(14, to: "bare", count_width: 3)]
  expect Scheme([Mode { ..digits(), switches: visits }, bare]) succeeds

  // A latch pads as well as an end code does.
  expect Scheme([Mode { ..digits(), end_code: none, switches: [latch(15, to: "digits")] }]) succeeds
}

test "a latch's target needs a way to pad, even if no message could take that latch" {
  island = Mode { name: "island", width: 1, switches: [latch(0, to: "digits")] }
  expect refusal([upper(), Mode { ..digits(), end_code: none }, island])
    == `mode "digits" needs an end code or a latch, or its padding would be read as characters`
}

test "a UTF-8 mode's codes can only be the bytes that UTF-8 never uses" {
  code = each(0..256)
  mode = each(
    utf8_mode("bytes", end_code: code),
    utf8_mode("bytes", switches: [latch(code, to: "bytes")]),
    utf8_mode("bytes", switches: [shift(code, to: "digits")]),
    utf8_mode("bytes", switches: [counted(code, to: "digits", count_width: 4)]),
  )

  if code is 192 | 193 | 245..=255 {
    expect Scheme([digits(), mode]) succeeds
  } else {
    expect Scheme([digits(), mode]) fails problem
      and problem == :in_mode("bytes", :code_in_utf8(code))
  }
}

test "a UTF-8 mode can be the first, and keeps the other rules for modes" {
  expect refusal([utf8_mode("bytes", end_code: 192)]) == "accepted"
  expect refusal([utf8_mode("bytes", end_code: 65)])
    == `mode "bytes" can't use the code 65: UTF-8 only leaves 192, 193 and 245 to 255`
  expect refusal([utf8_mode("bytes", end_code: 256)])
    == `mode "bytes" is too narrow for the code 256`
  expect Scheme([utf8_mode("bytes")]) fails :in_mode("bytes", :no_padding)
  expect refusal([utf8_mode("bytes", switches: [latch(255, to: "bytes")], end_code: 255)])
    == `mode "bytes" uses the code 255 twice`
}

test "a UTF-8 mode has no alphabet, no other width and no larger groups" {
  bytes = utf8_mode("bytes", end_code: 255)
  mode = each(
    Mode { ..bytes, alphabet: "a" },
    Mode { ..bytes, width: 7 },
    Mode { ..bytes, width: 9 },
    Mode { ..bytes, group_size: 2 },
  )

  expect refusal([mode])
    == `mode "bytes" is UTF-8, so it needs a width of 8, no alphabet and a group size of 1`
}

test "a number can be checked before it's put in a mode or used as a capacity" {
  for refused in [0, 63] {
    expect FieldWidth.of(refused) is none and GroupSize.of(refused) is none
  }

  for good in [1, 62] {
    expect FieldWidth.of(good) == good and GroupSize.of(good) == good
  }

  expect Code.of(-1) is none and Size.of(-1) is none
  expect Code.of(0) == 0 and Size.of(0) == 0
}

// ## Drawn modes, good and bad

// Returns all that's wrong with some modes, by the rules in README.md. It calls nothing in the
// package.
fn faults(modes: [Mode]) -> List<SchemeError> {
  if modes.is_empty() { return [:no_modes] }

  var found = List<SchemeError>()
  for position, mode in modes {
    if modes.count(other => other.name == mode.name) > 1 { found.push(:repeated_name(mode.name)) }
    for problem in problems(modes, mode, position == 0) { found.push(:in_mode(mode.name, problem)) }
  }

  found
}

fn problems(modes: [Mode], mode: Mode, is_first: Bool) -> List<ModeProblem> {
  var found = List<ModeProblem>()
  alphabet = mode.alphabet.char_list()
  for character in alphabet {
    if alphabet.count(other => other == character) > 1 {
      found.push(:repeated_character(character))
    }
  }

  for switch in mode.switches {
    if modes.all(other => other.name != switch.to) { found.push(:unknown_mode(switch.to)) }
  }

  taken = codes(mode)
  for code in taken {
    if taken.count(other => other == code) > 1 { found.push(:repeated_code(code)) }
    if code.bit_width() > mode.width { found.push(:code_too_wide(code)) }
    if mode.is_utf8 and code <= 255 and code is not 192 | 193 | 245..=255 {
      found.push(:code_in_utf8(code))
    }
  }

  if mode.is_utf8 and (mode.alphabet, mode.width, mode.group_size) != ("", 8, 1) {
    found.push(:not_utf8_shape)
  }

  var groups: i128 = 1
  for _ in 0..mode.group_size { groups = min(groups * alphabet.size, 1 << 64) }
  if groups + taken.size > 1 << mode.width { found.push(:too_narrow) }

  latches = modes.flat_map(other => other.switches.filter(switch => switch.kind is :latch))
  can_pad = mode.end_code is not none or mode.switches.any(switch => switch.kind is :latch)
  if not can_pad and (is_first or latches.any(switch => switch.to == mode.name)) {
    found.push(:no_padding)
  }

  found
}

// An edit that may spoil a mode, or may leave it only just good.
type Edit =
  | narrow
  | fill_alphabet
  | add_character
  | grow_group
  | drop_end_code
  | drop_latches
  | highest_end_code
  | too_high_end_code
  | copy_code
  | misname_switch
  | make_utf8
  | rename
  | remove

fn apply(edit rng: random.Rng, edit modes: List<Mode>, change: Edit) {
  if modes.is_empty() { return }
  (position, other_name) = (rng.below(modes.size), "mode {rng.below(modes.size + 1)}")
  edit mode = modes[position]
  match change {
    :narrow => mode.width = max(1, mode.width - 1)
    :fill_alphabet => if mode.width <= 8 {
      size = max(0, (1 << mode.width) - codes(mode).size + rng.below(2))
      mode.alphabet = Text.from_chars(List.filled_by(size, i => Char(u8(i % 256))))
      mode.group_size = 1
    }
    :add_character => mode.alphabet += ["a", "é", "!"][rng.below(3)]
    :grow_group => mode.group_size = min(62, mode.group_size + [1, 61][rng.below(2)])
    :drop_end_code => mode.end_code = none
    :drop_latches => {
      mode.switches.retain(switch => switch.kind is not :latch)
      mode.end_code = none
    }
    :highest_end_code => mode.end_code = (1 << mode.width) - 1
    :too_high_end_code => mode.end_code = [1 << mode.width, Int.max_value()][rng.below(2)]
    :copy_code => if rng.choice(codes(mode)) is some(code) {
      mode.switches.push(shift(code, to: mode.name))
    }
    :misname_switch => if not mode.switches.is_empty() {
      mode.switches[rng.below(mode.switches.size)].to = other_name
    }
    :make_utf8 => mode = utf8_mode(mode.name, mode.switches, mode.end_code)
    :rename => mode.name = other_name
    :remove => _ = modes.remove(position)
  }
}

fn expect_fair_verdict(modes: [Mode]) {
  found = faults(modes)
  if found.is_empty() {
    expect Scheme(modes) succeeds
  } else {
    expect Scheme(modes) fails problem and found.has(problem)
  }
}

test "modes are accepted just if nothing's wrong, and else a real fault is named" (seed: u64) {
  modes = draw(seed, each(Scale.all)).modes
  expect faults(modes) == [] and Scheme(modes) succeeds

  var rng = random.new(seed)
  for change in Edit.all {
    var changed = copy modes
    apply(edit rng, edit changed, change)
    expect_fair_verdict(changed)

    // A second edit may add a fault, or mend the first.
    apply(edit rng, edit changed, Edit.all[rng.below(Edit.all.size)])
    expect_fair_verdict(changed)
  }
}

test "any modes at all get a fair verdict" (modes: List<Mode>) { expect_fair_verdict(modes) }
