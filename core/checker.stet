// Checks a user's modes, and returns either their tables or a fault.

import ./modes { Code, FieldWidth, Mode, ModeProblem, SchemeError, declare_fallback, have_fault }
import ./tables {
  Link, Table, are_distinct, codes_of, have_fallback, is_ascending, is_numbering, is_sound,
  lists_codes, stand_for,
}

// Returns a table for each mode, in the same order. A message starts in the first.
pub fn check(modes: [Mode]) -> List<Table> fails SchemeError {
  claim if succeeds { is_sound(result) and stand_for(result, modes) }
  claim if succeeds and declare_fallback(modes) { have_fallback(result) }
  claim if fails fault { have_fault(modes, fault) }
  claim if succeeds {
    every fault: SchemeError { not have_fault(modes, fault) }
  }

  if modes.is_empty() { fail :no_modes }

  var positions = Map<Text, Size>()
  for position, mode in modes {
    invariant every name, at in positions { at < position and modes[at].name == name }
    invariant every i in 0..position { positions.get(modes[i].name) == i }

    if positions.put(mode.name, position) is not none { fail :repeated_name(mode.name) }
  }

  var tables = List<Table>()
  for position, mode in modes {
    invariant tables.size == position
    invariant every i, table in tables { table.stands_for(modes[i], modes) }
    invariant every i in 0..position { is_good_alone(modes[i]) }

    tables.push(check_mode(mode, positions) catch problem { fail :in_mode(mode.name, problem) })
  }

  proof padding_is_as_declared(tables, modes)
  require_padding(tables[0])
  for table in tables { require_padding_after_latches(table, tables) }

  proof sound_tables_have_no_fault(tables, modes)
  tables
}

// A message can only stop in the first mode, or in one that a latch leads to.
fn require_padding_after_latches(table: Table, tables: [Table]) fails SchemeError {
  proved require every link in table.links { link.target < tables.size }
  claim if succeeds { table.latches_can_pad(tables) }
  claim if fails fault {
    any link in table.links {
      link.kind is :latch
        and not tables[link.target].can_pad()
        and fault == :in_mode(tables[link.target].name, :no_padding)
    }
  }

  for link in table.links {
    if link.kind is :latch { require_padding(tables[link.target]) }
  }
}

fn require_padding(table: Table) fails SchemeError {
  claim succeeds == table.can_pad()
  claim if fails fault { fault == :in_mode(table.name, :no_padding) }

  if table.end_code is none and table.first_latch() is none {
    fail :in_mode(table.name, :no_padding)
  }
}

// Looks for the faults that a mode can have by itself, and for a switch that leads nowhere.
fn check_mode(mode: Mode, positions: Map<Text, Size>) -> Table fails ModeProblem {
  claim if succeeds {
    result.has_shape_of(mode) and are_resolved(result.links, mode, positions)
  }

  claim if succeeds { is_good_alone(mode) }
  claim if fails problem {
    mode.has_own_problem(problem) or is_unknown(problem, mode, positions)
  }

  alphabet = mode.alphabet.char_list()
  if mode.is_utf8 and (mode.width != 8 or not alphabet.is_empty() or mode.group_size > 1) {
    fail :not_utf8_shape
  }

  digits = number_characters(alphabet)
  links = resolve_switches(mode, positions)
  prove mode.codes() == codes_of(links, mode.end_code)
  codes = sorted_codes(links, mode.end_code, mode.width)
  if mode.is_utf8 and codes.first_where(code => code is 0..=191 | 194..=244) is some(code) {
    fail :code_in_utf8(code)
  }

  group_count = alphabet.size.checked_pow(mode.group_size) else fail :too_narrow
  if group_count > (1 << mode.width) - codes.size { fail :too_narrow }
  Table(mode, alphabet, digits, links, codes)
}

fn number_characters(alphabet: [Char]) -> Map<Char, Size> fails ModeProblem {
  claim if succeeds { is_numbering(result, alphabet) }
  claim if fails problem {
    problem is :repeated_character(character) and any j in 0..alphabet.size {
      alphabet[j] == character and any i in 0..j { alphabet[i] == character }
    }
  }

  var digits = Map<Char, Size>()
  for digit, character in alphabet {
    if digits.put(character, digit) is not none { fail :repeated_character(character) }
  }

  digits
}

fn resolve_switches(mode: Mode, positions: Map<Text, Size>) -> List<Link> fails ModeProblem {
  claim if succeeds { are_resolved(result, mode, positions) }
  claim if fails problem { is_unknown(problem, mode, positions) }

  var links = List<Link>()
  for switch in mode.switches {
    target = positions.get(switch.to) else fail :unknown_mode(switch.to)
    links.push(Link { code: switch.code, kind: switch.kind, target })
  }

  links
}

fn sorted_codes(links: [Link], end_code: Code?, width: FieldWidth) -> List<Code> fails ModeProblem {
  claim if succeeds {
    is_ascending(result) and every code in result { code < 1 << width }
  }

  claim if succeeds {
    are_distinct(links, end_code) and lists_codes(result, links, end_code)
  }

  claim if fails problem {
    (problem is :repeated_code(code) and codes_of(links, end_code).count_of(code) > 1)
      or (problem is :code_too_wide(code)
        and codes_of(links, end_code).has(code)
        and code >= 1 << width)
  }

  claim if succeeds {
    every code: Int { codes_of(links, end_code).count_of(code) <= 1 }
  }

  var codes: List<Code> = links.map(link => link.code)
  if end_code is some(code) { codes.push(code) }
  codes.sort()

  for i, code in codes {
    if code >= 1 << width { fail :code_too_wide(code) }
    if i > 0 and codes[i - 1] == code { fail :repeated_code(code) }
  }

  codes
}

// ## What the claims are written in

spec fn are_resolved(links: [Link], mode: Mode, positions: Map<Text, Size>) -> Bool {
  links.size == mode.switches.size and every i, switch in mode.switches {
    links[i].code == switch.code
      and links[i].kind == switch.kind
      and positions.get(switch.to) == links[i].target
  }
}

spec fn is_good_alone(mode: Mode) -> Bool {
  every problem: ModeProblem { not mode.has_own_problem(problem) }
}

spec fn is_unknown(problem: ModeProblem, mode: Mode, positions: Map<Text, Size>) -> Bool {
  problem is :unknown_mode(name) and mode.switches_to(name) and not positions.has(name)
}

// A table that can't pad where it has to is a fault in the modes.
proof fn padding_is_as_declared(tables: [Table], modes: [Mode]) {
  require stand_for(tables, modes), tables.size > 0
  claim tables[0].can_pad() or have_fault(modes, :in_mode(tables[0].name, :no_padding))
  claim every table in tables {
    every link in table.links {
      if link.kind is :latch and not tables[link.target].can_pad() {
        have_fault(modes, :in_mode(tables[link.target].name, :no_padding))
      }
    }
  }
}

proof fn sound_tables_have_no_fault(tables: [Table], modes: [Mode]) {
  require is_sound(tables), stand_for(tables, modes), every mode in modes { is_good_alone(mode) }
  require every j, mode in modes {
    every i in 0..j { modes[i].name != mode.name }
  }

  claim every fault: SchemeError { not have_fault(modes, fault) }
}
