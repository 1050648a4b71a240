// Turns a group of characters into the number that's written for it, and back.
//
// A group's value has its characters as digits, in the base of the alphabet's size. A short group
// is written as that value. A full one is written as a word, which steps over the mode's codes.

import ./modes { Code }
import ./tables { Table }

pub fn to_number(table: Table, group: [Char]) -> Int {
  var value = 0
  for character in group {
    value = value * table.alphabet.size + table.digits[character]
  }

  if group.size == table.group_size { step_over(table.codes, value) } else { value }
}

// Returns the word that has `value` free words below it. The codes are in ascending order.
fn step_over(codes: [Code], value: Int) -> Int {
  var word = value
  for code in codes {
    if code <= word { word += 1 }
  }

  word
}

// Returns the group of this size that a number stands for, or none if it stands for no group.
pub fn from_number(table: Table, number: Int, size: Size) -> List<Char>? {
  require number >= 0

  var value = number
  if size == table.group_size {
    if table.codes.has(number) { return none }
    value -= table.codes.count(code => code < number)
  }

  base = table.alphabet.size
  if base == 0 { return none }

  var group = List<Char>()
  for _ in 0..size {
    group.push(table.alphabet[value % base])
    value /= base
  }

  if value != 0 { return none }
  group.reverse()
  group
}
