// Checks a user's modes, and turns them into tables that are ready for use.

import ./bits { Width }
import ./modes { Code, FieldWidth, GroupSize, Mode, ModeProblem, SchemeError, SwitchKind }

// A switch whose target is a position in the list of tables.
pub data Link { code: Code, kind: SwitchKind, target: Size }

pub type Table {
  pub readonly name: Text,
  pub readonly width: FieldWidth,
  pub readonly alphabet: List<Char>,
  pub readonly group_size: GroupSize,
  pub readonly links: List<Link>,
  pub readonly end_code: Code?,
  // Each character's position in the alphabet.
  pub readonly digits: Map<Char, Size>,
  // The words that the links and the end code take, in ascending order.
  pub readonly codes: List<Code>,
  // The width of a group that's short, for each number of characters below `group_size`.
  short_widths: List<Width>,
}

// Returns a table for each mode, in the same order. A message starts in the first.
pub fn compile(modes: [Mode]) -> List<Table> fails SchemeError {
  if modes.is_empty() { fail :no_modes }

  var positions = Map<Text, Size>()
  for position, mode in modes {
    if positions.put(mode.name, position) is not none { fail :repeated_name(mode.name) }
  }

  var tables = List<Table>()
  for mode in modes {
    tables.push(Table.new(mode, positions) catch problem { fail :in_mode(mode.name, problem) })
  }

  // A message can only stop in the first mode, or in one that a latch leads to.
  require_padding(tables[0])
  for table in tables {
    for link in table.links {
      if link.kind is :latch { require_padding(tables[link.target]) }
    }
  }

  tables
}

fn require_padding(table: Table) fails SchemeError {
  if table.end_code is none and table.first_latch() is none {
    fail :in_mode(table.name, :no_padding)
  }
}

fn Table.new(mode: Mode, positions: Map<Text, Size>) -> Table fails ModeProblem {
  alphabet = mode.alphabet.char_list()
  digits = number_characters(alphabet)
  links = resolve_switches(mode, positions)
  codes = sorted_codes(links, mode.end_code, mode.width)

  group_count = alphabet.size.checked_pow(mode.group_size) else fail :too_narrow
  if group_count > (1 << mode.width) - codes.size { fail :too_narrow }

  Table {
    name: mode.name,
    width: mode.width,
    alphabet,
    group_size: mode.group_size,
    links,
    end_code: mode.end_code,
    digits,
    codes,
    short_widths: List.filled_by(mode.group_size, size => bits.width_for(alphabet.size.pow(size))),
  }
}

fn number_characters(alphabet: [Char]) -> Map<Char, Size> fails ModeProblem {
  var digits = Map<Char, Size>()
  for digit, character in alphabet {
    if digits.put(character, digit) is not none { fail :repeated_character(character) }
  }

  digits
}

fn resolve_switches(mode: Mode, positions: Map<Text, Size>) -> List<Link> fails ModeProblem {
  var links = List<Link>()
  for switch in mode.switches {
    target = positions.get(switch.to) else fail :unknown_mode(switch.to)
    links.push(Link { code: switch.code, kind: switch.kind, target })
  }

  links
}

fn sorted_codes(links: [Link], end_code: Code?, width: FieldWidth) -> List<Code> fails ModeProblem {
  var codes: List<Code> = links.map(link => link.code)
  if end_code is some(code) { codes.push(code) }
  codes.sort()

  for i, code in codes {
    if code >= 1 << width { fail :code_too_wide(code) }
    if i > 0 and codes[i - 1] == code { fail :repeated_code(code) }
  }

  codes
}

pub fn Table.first_latch(self) -> Link? { @links.first_where(link => link.kind is :latch) }

// Returns the bits that a group of this many characters takes. A full one takes a word, and a short
// one takes the fewest bits that can hold it.
pub fn Table.group_width(self, size: Size) -> Width {
  require size <= @group_size

  if size == @group_size { @width } else { @short_widths[size] }
}

// Returns the bits that this many characters take after a shift or a count: as many full groups as
// they make, and then a short one.
pub fn Table.run_width(self, size: Int) -> Int {
  require size >= 0

  size / @group_size * @width + @short_widths[size % @group_size]
}
