// Turns a group of characters into the number that's written for it, and back.
//
// A group's value has its characters as digits, in the base of the alphabet's size. A short group
// is written as that value. A full one is written as a word, which steps over the mode's codes.

import ./modes { Code }
import ./runs { group_bits }
import ./tables { Table, is_ascending }

pub fn to_number(table: Table, group: [Char]) -> Int {
  proved require not table.is_utf8, group.size <= table.group_size, table.has_all(group)
  claim never panics
  claim result == number_for(table, group)

  var value = 0
  for i, character in group {
    invariant value == value_of(table, group[..i])

    proof value_reads_back(table, group[..i + 1])
    proof tables.short_groups_fit(table.alphabet.size, table.group_size)
    value = value * table.alphabet.size + table.digits[character]
  }

  if group.size == table.group_size { step_over(table.codes, value) } else { value }
}

// Returns the word that has `value` free words below it. The codes are in ascending order.
fn step_over(codes: [Code], value: Int) -> Int {
  proved require 0 <= value and value + codes.size <= 1 << 62
  claim never panics
  claim result == free_word(codes, value)

  var word = value
  for code in codes {
    if code <= word { word += 1 }
  }

  word
}

// Returns the group of this size that a number stands for, or none if it stands for no group.
pub fn from_number(table: Table, number: Int, size: Size) -> List<Char>? {
  require number >= 0, size > 0
  claim if group_for(table, number, size) is some(group) { result == group } else { result is none }

  var value = number
  if size == table.group_size {
    if table.codes.has(number) { return none }
    proof few_codes_are_below(table.codes, number)
    value -= table.codes.count(code => code < number)
  }

  base = table.alphabet.size
  if base == 0 { return none }

  var group = List<Char>()
  spec whole = value
  for i in 0..size {
    invariant value >= 0 and fits(table, whole, size) == fits(table, value, size - i)
    invariant characters_of(table, whole, size)
      == characters_of(table, value, size - i) + group.reversed()

    group.push(table.alphabet[value % base])
    value /= base
  }

  if value != 0 { return none }
  group.reverse()
  group
}

// ## What the claims are written in

pub spec fn number_for(table: Table, group: [Char]) -> Int {
  value = value_of(table, group)
  if group.size == table.group_size { free_word(table.codes, value) } else { value }
}

pub spec fn group_for(table: Table, number: Int, size: Int) -> [Char]? {
  is_full = size == table.group_size
  if size <= 0 or (is_full and table.codes.any(code => code == number)) { return none }
  value = if is_full { number - table.codes.count(code => code < number) } else { number }
  if fits(table, value, size) { characters_of(table, value, size) } else { none }
}

spec fn value_of(table: Table, group: [Char]) -> Int {
  claim result >= 0

  last = group.last() else return 0
  value_of(table, group[..group.size - 1]) * table.alphabet.size + (table.digits.get(last) else 0)
}

// Whether this many digits can hold a value.
spec fn fits(table: Table, value: Int, size: Int) -> Bool {
  decreases size

  if size <= 0 { return value == 0 }
  value >= 0 and table.alphabet.size > 0 and fits(table, value / table.alphabet.size, size - 1)
}

spec fn characters_of(table: Table, value: Int, size: Int) -> [Char] {
  decreases size

  base = table.alphabet.size
  if size <= 0 or value < 0 or base == 0 { return [] }
  characters_of(table, value / base, size - 1) + [table.alphabet[value % base]]
}

spec fn free_word(codes: [Code], value: Int) -> Int {
  claim value <= result <= value + codes.size

  last = codes.last() else return value
  word = free_word(codes[..codes.size - 1], value)
  if last <= word { word + 1 } else { word }
}

// ## A group reads back

pub proof fn reads_back(table: Table, group: [Char]) {
  require not table.is_utf8, 0 < group.size <= table.group_size, table.has_all(group)
  claim 0 <= number_for(table, group) < 1 << group_bits(table, group.size)
  claim group_for(table, number_for(table, group), group.size) == group

  value_reads_back(table, group)
  word_reads_back(table.codes, value_of(table, group))
}

proof fn value_reads_back(table: Table, group: [Char]) {
  require not table.is_utf8, table.has_all(group)
  claim value_of(table, group) < table.alphabet.size.power(group.size)
  claim fits(table, value_of(table, group), group.size)
  claim characters_of(table, value_of(table, group), group.size) == group

  if group.size > 0 { value_reads_back(table, group[..group.size - 1]) }
}

proof fn word_reads_back(codes: [Code], value: Int) {
  require is_ascending(codes)

  spec word = free_word(codes, value)
  claim every code in codes { code != word }
  claim word - codes.count(code => code < word) == value

  if codes.size > 0 { word_reads_back(codes[..codes.size - 1], value) }
}

proof fn few_codes_are_below(codes: [Code], number: Int) {
  require is_ascending(codes), number >= 0
  claim codes.count(code => code < number) <= number

  if codes.last() is some(last) {
    few_codes_are_below(codes[..codes.size - 1], min(last, number))
  }
}

// ## No two numbers stand for the same group

pub proof fn writes_back(table: Table, number: Int, size: Int) {
  require number >= 0, group_for(table, number, size) is not none
  claim group_for(table, number, size) is some(group)
    and group.size == size
    and table.has_all(group)
    and number_for(table, group) == number

  if size == table.group_size {
    value_writes_back(table, number - table.codes.count(code => code < number), size)
    word_writes_back(table.codes, number)
  } else {
    // A short group steps over no codes, so its number is its value.
    value_writes_back(table, number, size)
  }
}

proof fn value_writes_back(table: Table, value: Int, size: Int) {
  require size >= 0, fits(table, value, size)
  decreases size

  spec group = characters_of(table, value, size)
  claim group.size == size and table.has_all(group) and value_of(table, group) == value

  if size > 0 {
    value_writes_back(table, value / table.alphabet.size, size - 1)
  }
}

proof fn word_writes_back(codes: [Code], word: Int) {
  require is_ascending(codes), every code in codes { code != word }
  claim free_word(codes, word - codes.count(code => code < word)) == word

  spec value = word - codes.count(code => code < word)
  if codes.last() is some(last) {
    spec earlier = codes[..codes.size - 1]
    if last < word { word_writes_back(earlier, word - 1) } else { word_writes_back(earlier, word) }
  }
}
