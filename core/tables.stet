// Checks a user's modes, and turns them into tables that are ready for use.

import ./bits { Width }
import ./modes {
  Code, FieldWidth, GroupSize, Mode, ModeProblem, SchemeError, SwitchKind, fits_any_character,
  have_fault, is_used_by_utf8, reach_utf8,
}
import ./utf8

// A switch whose target is a position in the list of tables.
pub data Link { code: Code, kind: SwitchKind, target: Size }

pub type Table {
  pub readonly name: Text,
  pub readonly width: FieldWidth,
  pub readonly alphabet: List<Char>,
  pub readonly group_size: GroupSize,
  pub readonly links: List<Link>,
  pub readonly end_code: Code?,
  pub readonly is_utf8: Bool,
  // Each character's position in the alphabet.
  pub readonly digits: Map<Char, Size>,
  // The words that the links and the end code take, in ascending order.
  pub readonly codes: List<Code>,
  // The width of a group that's short, for each number of characters below `group_size`.
  short_widths: List<Width>,
}
  claim is_numbering(@digits, @alphabet)
  claim @short_widths.size == @group_size
  // A short group has the fewest bits that give each possible group a number.
  claim every size, width in @short_widths {
    bits.is_least_width(width, @alphabet.size.power(size))
  }
  // No word has two meanings, and there are enough of them.
  claim is_ascending(@codes) and every code in @codes { code < 1 << @width }
  claim are_distinct(@links, @end_code) and lists_codes(@codes, @links, @end_code)
  claim @alphabet.size.power(@group_size) + @codes.size <= 1 << @width
  // A UTF-8 mode's words are bytes, and no character has one that's a code.
  claim if @is_utf8 { @width == 8 and @group_size == 1 and @alphabet.size == 0 }
  claim if @is_utf8 {
    every code in @codes { not is_used_by_utf8(code) }
  }

// Returns a table for each mode, in the same order. A message starts in the first.
pub fn compile(modes: [Mode]) -> List<Table> fails SchemeError {
  claim if succeeds { is_sound(result) and stand_for(result, modes) }
  claim if succeeds and reach_utf8(modes) { take_any_text(result) }
  claim if fails fault { have_fault(modes, fault) }
  claim if succeeds {
    every fault: SchemeError { not have_fault(modes, fault) }
  }

  if modes.is_empty() { fail :no_modes }

  var positions = Map<Text, Size>()
  for position, mode in modes {
    invariant every name, at in positions { at < position and modes[at].name == name }
    invariant every i in 0..position { positions.get(modes[i].name) == i }

    if positions.put(mode.name, position) is not none { fail :repeated_name(mode.name) }
  }

  var tables = List<Table>()
  for position, mode in modes {
    invariant tables.size == position
    invariant every i, table in tables { table.stands_for(modes[i], modes) }
    invariant every i in 0..position { is_good_alone(modes[i]) }

    tables.push(Table.new(mode, positions) catch problem { fail :in_mode(mode.name, problem) })
  }

  proof padding_is_as_declared(tables, modes)
  require_padding(tables[0])
  for table in tables { require_padding_after_latches(table, tables) }

  proof sound_tables_have_no_fault(tables, modes)
  tables
}

// A message can only stop in the first mode, or in one that a latch leads to.
fn require_padding_after_latches(table: Table, tables: [Table]) fails SchemeError {
  proved require every link in table.links { link.target < tables.size }
  claim if succeeds { table.latches_can_pad(tables) }
  claim if fails fault {
    any link in table.links {
      link.kind is :latch
        and not tables[link.target].can_pad()
        and fault == :in_mode(tables[link.target].name, :no_padding)
    }
  }

  for link in table.links {
    if link.kind is :latch { require_padding(tables[link.target]) }
  }
}

fn require_padding(table: Table) fails SchemeError {
  claim succeeds == table.can_pad()
  claim if fails fault { fault == :in_mode(table.name, :no_padding) }

  if table.end_code is none and table.first_latch() is none {
    fail :in_mode(table.name, :no_padding)
  }
}

fn Table.new(mode: Mode, positions: Map<Text, Size>) -> Table fails ModeProblem {
  claim if succeeds {
    result.has_shape_of(mode) and are_resolved(result.links, mode, positions)
  }

  claim if succeeds { is_good_alone(mode) }
  claim if fails problem {
    mode.has_own_problem(problem) or is_unknown(problem, mode, positions)
  }

  alphabet = mode.alphabet.char_list()
  if mode.is_utf8 and (mode.width != 8 or not alphabet.is_empty() or mode.group_size > 1) {
    fail :not_utf8_shape
  }

  digits = number_characters(alphabet)
  links = resolve_switches(mode, positions)
  prove mode.codes() == codes_of(links, mode.end_code)
  codes = sorted_codes(links, mode.end_code, mode.width)
  if mode.is_utf8 and codes.first_where(code => code is 0..=191 | 194..=244) is some(code) {
    fail :code_in_utf8(code)
  }

  group_count = alphabet.size.checked_pow(mode.group_size) else fail :too_narrow
  if group_count > (1 << mode.width) - codes.size { fail :too_narrow }
  proof short_groups_fit(alphabet.size, mode.group_size)

  Table {
    name: mode.name,
    width: mode.width,
    alphabet,
    group_size: mode.group_size,
    links,
    end_code: mode.end_code,
    is_utf8: mode.is_utf8,
    digits,
    codes,
    short_widths: List.filled_by(mode.group_size, size => bits.width_for(alphabet.size.pow(size))),
  }
}

fn number_characters(alphabet: [Char]) -> Map<Char, Size> fails ModeProblem {
  claim if succeeds { is_numbering(result, alphabet) }
  claim if fails problem {
    problem is :repeated_character(character) and any j in 0..alphabet.size {
      alphabet[j] == character and any i in 0..j { alphabet[i] == character }
    }
  }

  var digits = Map<Char, Size>()
  for digit, character in alphabet {
    if digits.put(character, digit) is not none { fail :repeated_character(character) }
  }

  digits
}

fn resolve_switches(mode: Mode, positions: Map<Text, Size>) -> List<Link> fails ModeProblem {
  claim if succeeds { are_resolved(result, mode, positions) }
  claim if fails problem { is_unknown(problem, mode, positions) }

  var links = List<Link>()
  for switch in mode.switches {
    target = positions.get(switch.to) else fail :unknown_mode(switch.to)
    links.push(Link { code: switch.code, kind: switch.kind, target })
  }

  links
}

fn sorted_codes(links: [Link], end_code: Code?, width: FieldWidth) -> List<Code> fails ModeProblem {
  claim if succeeds {
    is_ascending(result) and every code in result { code < 1 << width }
  }

  claim if succeeds {
    are_distinct(links, end_code) and lists_codes(result, links, end_code)
  }

  claim if fails problem {
    (problem is :repeated_code(code) and codes_of(links, end_code).count_of(code) > 1)
      or (problem is :code_too_wide(code)
        and codes_of(links, end_code).has(code)
        and code >= 1 << width)
  }

  claim if succeeds {
    every code: Int { codes_of(links, end_code).count_of(code) <= 1 }
  }

  var codes: List<Code> = links.map(link => link.code)
  if end_code is some(code) { codes.push(code) }
  codes.sort()

  for i, code in codes {
    if code >= 1 << width { fail :code_too_wide(code) }
    if i > 0 and codes[i - 1] == code { fail :repeated_code(code) }
  }

  codes
}

pub inline fn Table.has(self, character: Char) -> Bool { @is_utf8 or @digits.has(character) }

// Returns the count for a run of characters. A UTF-8 mode counts their bytes.
pub fn Table.count(self, run: [Char]) -> Size {
  claim never panics
  claim result == @count_for(run)

  if @is_utf8 { run.sum(character => character.utf8_size()) } else { run.size }
}

pub fn Table.first_latch(self) -> Link? {
  claim every j, link in @links {
    if link.kind is :latch and every i in 0..j { @links[i].kind is not :latch } { result == link }
  }

  @links.first_where(link => link.kind is :latch)
}

// Returns the bits that a group of this many characters takes. A full one takes a word, and a short
// one takes the fewest bits that can hold it.
pub fn Table.group_width(self, size: Size) -> Width {
  require size <= @group_size
  claim result == @group_bits(size)

  if size == @group_size { @width } else { @short_widths[size] }
}

// Returns the bits that this many characters take after a shift or a count: as many full groups as
// they make, and then a short one. In a UTF-8 mode, the size is in bytes, which take a word each.
pub fn Table.run_width(self, size: Int) -> Int {
  require size >= 0
  claim result == @run_bits(size)

  size / @group_size * @width + @short_widths[size % @group_size]
}

// ## What the claims are written in

// There's a mode to start in, every switch leads to a mode, and a message can be padded wherever it
// stops.
pub spec fn is_sound(tables: [Table]) -> Bool {
  tables.size > 0 and tables[0].can_pad() and every table in tables {
    table.latches_can_pad(tables) and every link in table.links { link.target < tables.size }
  }
}

spec fn Table.latches_can_pad(self, tables: [Table]) -> Bool {
  every link in @links {
    if link.kind is :latch { link.target < tables.size and tables[link.target].can_pad() }
  }
}

pub spec fn Table.can_pad(self) -> Bool {
  @end_code is not none or any link in @links { link.kind is :latch }
}

// Every character can be written from the first mode, in UTF-8.
pub spec fn take_any_text(tables: [Table]) -> Bool {
  first = tables.first() else return false
  first.is_utf8 or any link in first.links { link.takes_any_character(tables) }
}

pub spec fn Link.takes_any_character(self, tables: [Table]) -> Bool {
  fits_any_character(@kind) and @target < tables.size and tables[@target].is_utf8
}

// The tables say just what the user declared.
pub spec fn stand_for(tables: [Table], modes: [Mode]) -> Bool {
  tables.size == modes.size and every i, table in tables { table.stands_for(modes[i], modes) }
}

spec fn Table.stands_for(self, mode: Mode, modes: [Mode]) -> Bool {
  @has_shape_of(mode) and every i, link in @links {
    link.target < modes.size and modes[link.target].name == mode.switches[i].to
  }
}

spec fn Table.has_shape_of(self, mode: Mode) -> Bool {
  @name == mode.name
    and @width == mode.width
    and @alphabet.map(character => Int(u32(character))) == utf8_chars(mode.alphabet)
    and @group_size == mode.group_size
    and @end_code == mode.end_code
    and @is_utf8 == mode.is_utf8
    and @links.size == mode.switches.size
    and every i, link in @links {
      link.code == mode.switches[i].code and link.kind == mode.switches[i].kind
    }
}

spec fn are_resolved(links: [Link], mode: Mode, positions: Map<Text, Size>) -> Bool {
  links.size == mode.switches.size and every i, switch in mode.switches {
    links[i].code == switch.code
      and links[i].kind == switch.kind
      and positions.get(switch.to) == links[i].target
  }
}

spec fn is_numbering(digits: Map<Char, Size>, alphabet: [Char]) -> Bool {
  (every digit, character in alphabet { digits.get(character) == digit })
    and every character, digit in digits { alphabet.get(digit) == character }
}

pub spec fn is_ascending(codes: [Code]) -> Bool {
  every j in 0..codes.size {
    every i in 0..j { codes[i] < codes[j] }
  }
}

spec fn are_distinct(links: [Link], end_code: Code?) -> Bool {
  every j, link in links {
    end_code != link.code and every i in 0..j { links[i].code != link.code }
  }
}

spec fn lists_codes(codes: [Code], links: [Link], end_code: Code?) -> Bool {
  codes.size == codes_of(links, end_code).size
    and (every code in codes { codes_of(links, end_code).has(code) })
    and (every link in links { codes.has(link.code) })
    and if end_code is some(code) { codes.has(code) }
}

spec fn codes_of(links: [Link], end_code: Code?) -> [Int] {
  links.map(link => Int(link.code)) + if end_code is some(code) { [Int(code)] } else { [] }
}

spec fn is_good_alone(mode: Mode) -> Bool {
  every problem: ModeProblem { not mode.has_own_problem(problem) }
}

spec fn is_unknown(problem: ModeProblem, mode: Mode, positions: Map<Text, Size>) -> Bool {
  problem is :unknown_mode(name) and mode.switches_to(name) and not positions.has(name)
}

pub spec fn Table.has_all(self, characters: [Char]) -> Bool {
  every character in characters { @has(character) }
}

pub spec fn Table.count_for(self, run: [Char]) -> Int {
  if @is_utf8 { utf8.size_of(run) } else { run.size }
}

// The same for the characters in start..end.
pub spec fn Table.count_between(self, text: [Char], start: Int, end: Int) -> Int {
  if @is_utf8 { utf8.offset(text, end) - utf8.offset(text, start) } else { end - start }
}

pub spec fn Table.group_bits(self, size: Int) -> Int {
  claim 0 <= result <= bits.max_width

  if 0 <= size < @group_size { @short_widths[size] } else { @width }
}

// The bits of a run of characters, counted a group at a time.
pub spec fn Table.run_bits(self, size: Int) -> Int {
  decreases size
  claim result >= 0
  claim if size >= 0 {
    result == size / @group_size * @width + @group_bits(size % @group_size)
  }

  if size <= 0 { return 0 }
  if size < @group_size { @group_bits(size) } else { @width + @run_bits(size - @group_size) }
}

// There are no more short groups than full ones, apart from the one with no characters.
pub proof fn short_groups_fit(base: Size, group_size: GroupSize) {
  claim every size in 0..group_size { 0 <= base.power(size) <= max(1, base.power(group_size)) }
}

// A table that can't pad where it has to is a fault in the modes.
proof fn padding_is_as_declared(tables: [Table], modes: [Mode]) {
  require stand_for(tables, modes), tables.size > 0
  claim tables[0].can_pad() or have_fault(modes, :in_mode(tables[0].name, :no_padding))
  claim every table in tables {
    every link in table.links {
      if link.kind is :latch and not tables[link.target].can_pad() {
        have_fault(modes, :in_mode(tables[link.target].name, :no_padding))
      }
    }
  }
}

proof fn sound_tables_have_no_fault(tables: [Table], modes: [Mode]) {
  require is_sound(tables), stand_for(tables, modes), every mode in modes { is_good_alone(mode) }
  require every j, mode in modes {
    every i in 0..j { modes[i].name != mode.name }
  }

  claim every fault: SchemeError { not have_fault(modes, fault) }
}
