// Packs short text into the fewest bits, by switching among character modes that you define.

pub module

import ./core/bits
import ./core/checker
import ./core/code_points { has_characters }
import ./core/distances
import ./core/faithful
import ./core/fewest_latches
import ./core/modes
import ./core/padding
import ./core/planner { Path }
import ./core/reader
import ./core/round_trip
import ./core/segments
import ./core/steps { Step, path_bits, spells }
import ./core/tables { Table }
import ./core/writer

pub type Mode = modes.Mode
pub type Switch = modes.Switch
pub type SwitchKind = modes.SwitchKind
pub type Code = modes.Code
pub type FieldWidth = modes.FieldWidth
pub type GroupSize = modes.GroupSize
pub type SchemeError = modes.SchemeError
pub type ModeProblem = modes.ModeProblem
pub type Segment = segments.Segment
pub type Entry = segments.Entry
pub type Damaged = reader.Damaged
pub type Damage = reader.Damage

// A mode that holds every character, as its one to four bytes of UTF-8. Its codes can only be the
// bytes that UTF-8 never uses, which are 192, 193 and 245 to 255.
pub fn utf8_mode(name: Str, switches: [Switch] = [], end_code: Code? = none) -> Mode {
  Mode { name, width: 8, switches, end_code, is_utf8: true }
}

// A lasting switch: the words that follow belong to the mode `to`.
pub fn latch(code: Code, to: Str) -> Switch { Switch { code, kind: :latch, to } }

// A switch for one character of the mode `to`, after which the mode that it left carries on.
pub fn shift(code: Code, to: Str) -> Switch { Switch { code, kind: :shift, to } }

// A switch that's followed by a count of `count_width` bits, and then by that many characters of
// the mode `to`, or that many bytes if it's a UTF-8 mode. The mode that it left then carries on.
pub fn counted(code: Code, to: Str, count_width: FieldWidth) -> Switch {
  Switch { code, kind: :counted(count_width), to }
}

// A set of modes that has been checked. Make it once, and use it for any number of texts.
pub type Scheme {
  tables: List<Table>,
  // For each mode, the fewest latches that lead to an end code, or none if no latches do.
  distances: List<Size?>,
}
  claim tables.is_sound(@tables) and distances.are_distances(@distances, @tables)

// A message starts in the first of the modes. This fails if they could be read in two ways, or
// leave no way to pad a message.
pub fn Scheme.new(declared: [Mode]) -> Scheme fails SchemeError {
  claim never panics
  claim terminates

  // Modes are refused just if they have a fault, and the one that's named is real.
  claim if fails fault { modes.have_fault(declared, fault) }
  claim if succeeds {
    every fault: SchemeError { not modes.have_fault(declared, fault) }
  }

  // What's proved of the tables is true of the modes that were declared.
  claim if succeeds { tables.stand_for(result.tables, declared) }
  claim if succeeds and modes.declare_fallback(declared) { tables.have_fallback(result.tables) }

  checked = checker.check(declared)
  Scheme { distances: distances.measure(checked), tables: checked }
}

// A character that the modes can't write. Its position counts characters, and its offset counts the
// bytes of the text. Both start from 0.
pub data Unencodable { character: Char, position: Size, offset: Size, reason: Reason }

pub type Reason =
  // It's the first character that's in no mode's alphabet, and there's no UTF-8 mode.
  | uncovered
  // Every character is in some mode, but no path gets past this one. It may be left over from a
  // group, have too many bytes for a count, or have no switch that leads to its mode from there.
  | no_path

Unencodable is Shown {
  fn text(self) -> Text {
    place = "{modes.show_character(@character)} at position {@position}"
    match @reason {
      :uncovered => "no mode has {place}"
      :no_path => "no sequence of modes gets past {place}"
    }
  }
}

// Returns the fewest bits that the modes can write a text in, without writing them.
pub fn Scheme.bits_needed(self, text: Str) -> Int fails Unencodable {
  claim never panics except [planner.too_many_bits]
  claim terminates
  claim if succeeds { @is_fewest(text.char_list(), result) }
  claim if fails problem { @is_fair_refusal(text.char_list(), problem) }

  @cheapest_path(text.char_list()).cost
}

// A text as bits, with the highest bit of each byte first.
pub data Encoded {
  // The text's bits, and then padding to the end of the container and of its last byte.
  bytes: List<u8>,
  // How many bits the text takes, without any padding.
  bit_count: Int,
  // The container's size in bits.
  capacity: Int,
  // The path that was chosen, in order.
  segments: List<Segment>,
}

// Returns a table of the segments for a person to read, and then a line of totals.
pub fn Encoded.explain(self) -> Text {
  totals = "{@bit_count.with_noun("bit")} + {@capacity - @bit_count} of padding = {@capacity}"
  segments.format(@segments) + totals
}

// Writes a text in the fewest bits, and pads those to a whole number of bytes.
pub fn Scheme.encode(self, text: Str) -> Encoded fails Unencodable {
  claim never panics except [planner.too_many_bits]
  claim terminates
  claim if succeeds { @holds_text(result, text) }
  claim if succeeds { @is_explained(result, text.char_list()) }
  claim if succeeds { @is_padded(result, text.char_list(), filler: []) }
  claim if succeeds { @is_fewest(text.char_list(), result.bit_count) }
  claim if fails problem { @is_fair_refusal(text.char_list(), problem) }
  claim if succeeds { result.bytes.size == result.bit_count.ceil_div(8) }
  claim if succeeds { result.capacity == 8 * result.bytes.size }

  characters = text.char_list()
  path = @cheapest_path(characters)
  @write_message(characters, path, path.cost.round_up(8), filler: [])
}

// The text takes more bits than any of the containers has.
pub data TooLong { bits_needed: Int }

TooLong is Shown {
  fn text(self) -> Text {
    "the text needs {@bits_needed.with_noun("bit")}, and no container is that large"
  }
}

// Writes a text in the fewest bits, and pads those to fill the smallest container that holds them.
// The capacities are in bits, and can be in any order. The filler is repeated over the container's
// whole bytes after the padding's end code, which are otherwise zeros.
pub fn Scheme.encode_to_fit(self, text: Str, capacities: [Size], filler: [u8] = []) -> Encoded
    fails Unencodable | TooLong {
  claim never panics except [planner.too_many_bits]
  claim terminates
  claim if succeeds { @holds_text(result, text) }
  claim if succeeds { @is_explained(result, text.char_list()) }
  claim if succeeds { @is_padded(result, text.char_list(), filler) }
  claim if succeeds { @is_fewest(text.char_list(), result.bit_count) }
  claim if fails Unencodable(problem) { @is_fair_refusal(text.char_list(), problem) }

  // The container is one of those given, it holds the text, and no smaller one does.
  claim if succeeds {
    (any size in capacities { size == result.capacity })
      and result.bit_count <= result.capacity
      and result.bytes.size == result.capacity.ceil_div(8)
      and every size in capacities { size < result.bit_count or size >= result.capacity }
  }

  // A text is only too long if no way of writing it fits in any container.
  claim if fails TooLong(problem) {
    @is_fewest(text.char_list(), problem.bits_needed)
      and every size in capacities { size < problem.bits_needed }
  }

  characters = text.char_list()
  path = @cheapest_path(characters)
  capacity = capacities.filter(size => size >= path.cost).min()
    else fail TooLong { bits_needed: path.cost }
  @write_message(characters, path, capacity, filler)
}

// Writes a path, pads it to the capacity and describes its segments.
fn Scheme.write_message(self, text: [Char], path: Path, capacity: Size, filler: [u8]) -> Encoded {
  proved require path.cost <= capacity
  proved require spells(@tables, text, path.steps),
    path.cost == path_bits(@tables, text, path.steps)
  claim never panics
  claim round_trip.holds_text(@tables, result.bytes, result.bit_count, text)
  claim @is_explained(result, text) and @is_padded(result, text, filler)
  claim result.bit_count == path.cost and result.capacity == capacity
  claim result.bytes.size == capacity.ceil_div(8)

  proof round_trip.path_reads_back(@tables, text, path.steps, [], [])
  last_mode = steps.last_mode(path.steps)
  unpadded = writer.write(@tables, text, path.steps)
  bytes = padding.pad(unpadded, @tables, @distances, last_mode, capacity, filler)
  proof round_trip.reads_back(@tables, @distances, text, path.steps, capacity, filler, bytes)
  described = segments.of_path(@tables, text, path.steps)
  proof segments.add_up(@tables, described, text, bits.bits_of(bytes)[..path.cost], last_mode)
  proof fewest_latches.ending_is_shortest(
    @tables,
    @distances,
    last_mode,
    bits.bits_of(bytes),
    path.cost,
    capacity,
    filler,
  )
  Encoded { bytes, bit_count: path.cost, capacity, segments: described }
}

// Returns the text that was encoded. There's no checksum, so damaged bits may give another text.
pub fn Scheme.decode(self, bytes: [u8]) -> Text fails Damaged {
  claim never panics
  claim terminates
  claim every text: Text {
    if @means(bytes, 8 * bytes.size, text) { succeeds and result == text }
  }

  claim if succeeds { @means(bytes, 8 * bytes.size, result) }
  claim if succeeds { @is_writing_of(bytes, 8 * bytes.size, result) }
  claim if fails damaged { @has_damage(bytes, 8 * bytes.size, damaged) }

  @decode_bits(bytes, 8 * bytes.size)
}

// Decodes just the first `bit_count` bits. Use it if you didn't keep all of the last byte, since
// whatever has replaced its padding could be read as characters.
pub fn Scheme.decode_bits(self, bytes: [u8], bit_count: Size) -> Text fails Damaged {
  claim never panics
  claim terminates
  claim every text: Text {
    if @means(bytes, bit_count, text) { succeeds and result == text }
  }

  claim if succeeds { @means(bytes, bit_count, result) }
  claim if succeeds { @is_writing_of(bytes, bit_count, result) }
  claim if fails damaged { @has_damage(bytes, bit_count, damaged) }

  input = bits.from_bytes(bytes)
  if bit_count > input.size { fail Damaged { position: input.size, reason: :truncated } }
  characters = reader.read(@tables, input[..bit_count])
  proof faithful.writes_back(@tables, characters, [], input[..bit_count])
  decoded = Text.from_chars(characters)
  proof code_points.text_is_unique(decoded, characters)
  decoded
}

fn Scheme.cheapest_path(self, text: [Char]) -> Path fails Unencodable {
  claim never panics except [planner.too_many_bits]
  claim if succeeds {
    spells(@tables, text, result.steps) and result.cost == path_bits(@tables, text, result.steps)
  }

  claim if succeeds { @is_fewest(text, result.cost) }
  claim if fails problem { @is_fair_refusal(text, problem) }

  uncovered = text.find_where(character => not @tables.any(table => table.has(character)))
  if uncovered is some(position) {
    proof steps.no_path_spells(@tables, text, position)
    fail Unencodable.at(text, position, :uncovered)
  }

  planner.cheapest_path(@tables, text) catch stuck {
    fail Unencodable.at(text, stuck.position, :no_path)
  }
}

fn Unencodable.at(text: [Char], position: Size, reason: Reason) -> Unencodable {
  proved require position < text.size
  claim never panics
  claim result.position == position
    and result.character == text[position]
    and result.reason == reason
  claim is_size_in_bytes(result.offset, text[..position])

  offset = Text.from_chars(text[..position]).size
  Unencodable { character: text[position], position, offset, reason }
}

// ## What the claims are written in

// The first bits of these bytes stand for this text.
spec fn Scheme.means(self, bytes: [u8], bit_count: Int, text: Str) -> Bool {
  0 <= bit_count <= 8 * bytes.size
    and reader.meaning(@tables, 0, bits.bits_of(bytes)[..bit_count]) is some(characters)
    and has_characters(text, characters)
}

// Those bits are one of the ways to write this text, though maybe not the cheapest.
spec fn Scheme.is_writing_of(self, bytes: [u8], bit_count: Size, text: Str) -> Bool {
  bit_count <= 8 * bytes.size and any characters: List<Char> {
    has_characters(text, characters)
      and faithful.is_writing_of(@tables, characters, bits.bits_of(bytes)[..bit_count])
  }
}

// The report is of the first damage in those bits, or else says that there aren't that many.
spec fn Scheme.has_damage(self, bytes: [u8], bit_count: Size, damaged: Damaged) -> Bool {
  message = bits.bits_of(bytes)
  if bit_count > message.size {
    return damaged.position == message.size and damaged.reason is :truncated
  }

  reader.is_damaged(@tables, 0, message[..bit_count], damaged.position, damaged.reason)
}

// The bytes stand for this text with all, some or none of their padding.
spec fn Scheme.holds_text(self, encoded: Encoded, text: Str) -> Bool {
  encoded.bit_count <= 8 * encoded.bytes.size
    and @means(encoded.bytes, 8 * encoded.bytes.size, text)
    and every size in encoded.bit_count..=8 * encoded.bytes.size {
      @means(encoded.bytes, size, text)
    }
}

// The segments are a true account of the bits before the padding, and they add up.
spec fn Scheme.is_explained(self, encoded: Encoded, text: [Char]) -> Bool {
  encoded.adds_up(text) and any mode in 0..@tables.size { @stops_in(encoded, text, mode) }
}

// After the text comes the padding for the mode that it stops in, with the filler in the spare
// bytes. That padding takes the fewest latches to an end code.
spec fn Scheme.is_padded(self, encoded: Encoded, text: [Char], filler: [u8]) -> Bool {
  message = bits.bits_of(encoded.bytes)
  any mode in 0..@tables.size {
    @stops_in(encoded, text, mode)
      and message[encoded.bit_count..] == padding.filled_padding(
        @tables, @distances, mode, encoded.bit_count, encoded.capacity, filler,
      )
      and fewest_latches.has_shortest_ending(
        @tables, mode, message, encoded.bit_count, encoded.capacity, filler,
      )
  }
}

// The segments describe the bits before the padding, and leave the message in this mode.
spec fn Scheme.stops_in(self, encoded: Encoded, text: [Char], mode: Int) -> Bool {
  message = bits.bits_of(encoded.bytes)
  0 <= encoded.bit_count <= message.size
    and segments.account_for(@tables, encoded.segments, text, message[..encoded.bit_count], mode)
}

// The segments spell the text, and their bits come to the total.
spec fn Encoded.adds_up(self, text: [Char]) -> Bool {
  @segments.sum(segment => segment.switch_bits + segment.text_bits) == @bit_count
    and segments.spell(@segments, text)
}

// Some path through the modes writes the text in this many bits, and none does in fewer.
spec fn Scheme.is_fewest(self, text: [Char], bit_count: Int) -> Bool {
  (any path: List<Step> {
    spells(@tables, text, path) and path_bits(@tables, text, path) == bit_count
  })
    and every path: List<Step> {
      if spells(@tables, text, path) { path_bits(@tables, text, path) >= bit_count }
    }
}

// No path writes the text, and the report is true.
spec fn Scheme.is_fair_refusal(self, text: [Char], problem: Unencodable) -> Bool {
  (every path: List<Step> { not spells(@tables, text, path) })
    and not tables.have_fallback(@tables)
    and text.get(problem.position) == problem.character
    and is_size_in_bytes(problem.offset, text[..problem.position])
    and match problem.reason {
      :uncovered => not @has(problem.character) and every i in 0..problem.position { @has(text[i]) }
      :no_path => (every character in text { @has(character) })
        and steps.paths_stop_at(@tables, text, problem.position)
    }
}

spec fn Scheme.has(self, character: Char) -> Bool {
  any table in @tables { table.is_utf8 or table.alphabet.has(character) }
}

spec fn is_size_in_bytes(size: Int, characters: [Char]) -> Bool {
  any text: Text { has_characters(text, characters) and text.size == size }
}
