// A table is a mode that has been checked, in the form that writing and reading use.

import ./bits { Width }
import ./code_points { has_characters }
import ./modes {
  Code, FieldWidth, GroupSize, Mode, SwitchKind, carries_four_bytes, is_used_by_utf8,
}

// A switch whose target is a position in the list of tables.
pub data Link { code: Code, kind: SwitchKind, target: Size }

pub type Table {
  pub readonly name: Text,
  pub readonly width: FieldWidth,
  pub readonly alphabet: List<Char>,
  pub readonly group_size: GroupSize,
  pub readonly links: List<Link>,
  pub readonly end_code: Code?,
  pub readonly is_utf8: Bool,
  // Each character's position in the alphabet.
  pub readonly digits: Map<Char, Size>,
  // The words that the links and the end code take, in ascending order.
  pub readonly codes: List<Code>,
  // The width of a group that's short, for each number of characters below `group_size`.
  pub readonly short_widths: List<Width>,
}
  claim is_numbering(@digits, @alphabet)
  claim @short_widths.size == @group_size
  // A short group has the fewest bits that give each possible group a number.
  claim every size, width in @short_widths {
    bits.is_least_width(width, @alphabet.size.power(size))
  }
  // No word has two meanings, and there are enough of them.
  claim is_ascending(@codes) and every code in @codes { code < 1 << @width }
  claim are_distinct(@links, @end_code) and lists_codes(@codes, @links, @end_code)
  claim @alphabet.size.power(@group_size) + @codes.size <= 1 << @width
  // A UTF-8 mode's words are bytes, and no character has one that's a code.
  claim if @is_utf8 { @width == 8 and @group_size == 1 and @alphabet.size == 0 }
  claim if @is_utf8 {
    every code in @codes { not is_used_by_utf8(code) }
  }

// Builds the table for a mode that has been checked, from the parts that the checks worked out.
pub fn Table.new(
  mode: Mode,
  take alphabet: List<Char>,
  take digits: Map<Char, Size>,
  take links: List<Link>,
  take codes: List<Code>,
) -> Table {
  proved require is_numbering(digits, alphabet)
  proved require is_ascending(codes), every code in codes { code < 1 << mode.width }
  proved require are_distinct(links, mode.end_code), lists_codes(codes, links, mode.end_code)
  proved require alphabet.size.power(mode.group_size) + codes.size <= 1 << mode.width
  proved require if mode.is_utf8 {
    mode.width == 8
      and mode.group_size == 1
      and alphabet.size == 0
      and every code in codes { not is_used_by_utf8(code) }
  }

  proof short_groups_fit(alphabet.size, mode.group_size)
  Table {
    name: mode.name,
    width: mode.width,
    group_size: mode.group_size,
    end_code: mode.end_code,
    is_utf8: mode.is_utf8,
    short_widths: List.filled_by(mode.group_size, size => bits.width_for(alphabet.size.pow(size))),
    alphabet,
    links,
    digits,
    codes,
  }
}

pub inline fn Table.has(self, character: Char) -> Bool { @is_utf8 or @digits.has(character) }

pub fn Table.first_latch(self) -> Link? {
  claim every j, link in @links {
    if link.kind is :latch and every i in 0..j { @links[i].kind is not :latch } { result == link }
  }

  @links.first_where(link => link.kind is :latch)
}

// ## What the claims are written in

// There's a mode to start in, every switch leads to a mode, and a message can be padded wherever it
// stops.
pub spec fn is_sound(tables: [Table]) -> Bool {
  tables.size > 0 and tables[0].can_pad() and every table in tables {
    table.latches_can_pad(tables) and every link in table.links { link.target < tables.size }
  }
}

pub spec fn Table.latches_can_pad(self, tables: [Table]) -> Bool {
  every link in @links {
    if link.kind is :latch { link.target < tables.size and tables[link.target].can_pad() }
  }
}

pub spec fn Table.can_pad(self) -> Bool {
  @end_code is not none or any link in @links { link.kind is :latch }
}

// The tables have a way to write any character, as `modes.declare_fallback` says of the modes.
pub spec fn have_fallback(tables: [Table]) -> Bool {
  first = tables.first() else return false
  first.is_utf8 or any link in first.links { link.is_fallback(tables) }
}

pub spec fn Link.is_fallback(self, tables: [Table]) -> Bool {
  carries_four_bytes(@kind) and @target < tables.size and tables[@target].is_utf8
}

// The tables say just what the user declared.
pub spec fn stand_for(tables: [Table], modes: [Mode]) -> Bool {
  tables.size == modes.size and every i, table in tables { table.stands_for(modes[i], modes) }
}

pub spec fn Table.stands_for(self, mode: Mode, modes: [Mode]) -> Bool {
  @has_shape_of(mode) and every i, link in @links {
    link.target < modes.size and modes[link.target].name == mode.switches[i].to
  }
}

pub spec fn Table.has_shape_of(self, mode: Mode) -> Bool {
  @name == mode.name
    and @width == mode.width
    and has_characters(mode.alphabet, @alphabet)
    and @group_size == mode.group_size
    and @end_code == mode.end_code
    and @is_utf8 == mode.is_utf8
    and @links.size == mode.switches.size
    and every i, link in @links {
      link.code == mode.switches[i].code and link.kind == mode.switches[i].kind
    }
}

pub spec fn is_numbering(digits: Map<Char, Size>, alphabet: [Char]) -> Bool {
  (every digit, character in alphabet { digits.get(character) == digit })
    and every character, digit in digits { alphabet.get(digit) == character }
}

pub spec fn is_ascending(codes: [Code]) -> Bool {
  every j in 0..codes.size {
    every i in 0..j { codes[i] < codes[j] }
  }
}

pub spec fn are_distinct(links: [Link], end_code: Code?) -> Bool {
  every j, link in links {
    end_code != link.code and every i in 0..j { links[i].code != link.code }
  }
}

pub spec fn lists_codes(codes: [Code], links: [Link], end_code: Code?) -> Bool {
  codes.size == codes_of(links, end_code).size
    and (every code in codes { codes_of(links, end_code).has(code) })
    and (every link in links { codes.has(link.code) })
    and if end_code is some(code) { codes.has(code) }
}

pub spec fn codes_of(links: [Link], end_code: Code?) -> [Int] {
  links.map(link => Int(link.code)) + if end_code is some(code) { [Int(code)] } else { [] }
}

pub spec fn Table.has_all(self, characters: [Char]) -> Bool {
  every character in characters { @has(character) }
}

// There are no more short groups than full ones, apart from the one with no characters.
pub proof fn short_groups_fit(base: Size, group_size: GroupSize) {
  claim every size in 0..group_size { 0 <= base.power(size) <= max(1, base.power(group_size)) }
}
