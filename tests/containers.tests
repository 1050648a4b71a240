// Choosing a container, and filling it.

import mixedmodes { Scheme, TooLong, Unencodable }
import ./drawn { Scale, draw }
import ./helpers { bytes_of }
import ./samples { labels, qr }

test "the smallest container that fits is chosen, in whatever order they're given" {
  encoded = Scheme(labels()).encode_to_fit("ABC", [64, 8, 32, 14, 32])
  expect encoded.bit_count == 15 and encoded.capacity == 32
  expect encoded.bytes == bytes_of("00000 00001 00010 11111 000000000000")
}

test "a text can fill its container exactly, with no room for an end code" {
  scheme = Scheme(labels())
  encoded = scheme.encode_to_fit("ABCDEFGH", [39, 40, 41])
  expect encoded.capacity == 40 and scheme.decode(encoded.bytes) == "ABCDEFGH"
  expect scheme.encode_to_fit("", [8, 0]).bytes == []
}

test "a text that fits nowhere is refused, with the size that it needs" {
  scheme = Scheme(labels())
  expect scheme.encode_to_fit("ABC", [8, 14]) fails TooLong { bits_needed: 15 }
  expect scheme.encode_to_fit("", []) fails TooLong { bits_needed: 0 }
  expect "{TooLong { bits_needed: 15 }}" == "the text needs 15 bits, and no container is that large"
  expect scheme.encode_to_fit("AB?", [8]) fails Unencodable { position: 2, .. }
}

test "a text that ends in the character whose word is all zeros isn't lengthened or cut" {
  scheme = Scheme(labels())
  text = "A".repeat(each(0..10))
  expect scheme.decode(scheme.encode_to_fit(text, [48]).bytes) == text
}

test "the capacities of a version 1 QR code, at its lowest error correction" {
  (character, most) = each(("7", 41), ("Q", 25), ("q", 17))
  scheme = Scheme(qr())
  expect scheme.encode_to_fit(character.repeat(most), [152, 272]).capacity == 152
  expect scheme.encode_to_fit(character.repeat(most + 1), [152, 272]).capacity == 272
}

test "any container gives back the text, and no smaller one would do" (seed: u64, sizes: List<u8>) {
  scale = each(Scale.all)
  sample = draw(seed, scale)
  scheme = Scheme(sample.modes)
  for text in sample.texts {
    needed = scheme.bits_needed(text) catch _ { continue }

    // A long text gets containers near its own size, since it would fit in none of the others.
    smallest = if scale is :large | :large_utf8 { max(0, needed - 16) } else { 0 }
    capacities = sizes.map(size => Size(smallest + size))
    if capacities.all(size => size < needed) {
      expect scheme.encode_to_fit(text, capacities) fails TooLong(problem)
        and problem.bits_needed == needed
      continue
    }

    encoded = scheme.encode_to_fit(text, capacities)
    expect encoded.bit_count == needed and needed <= encoded.capacity
    expect capacities.has(encoded.capacity)
    expect not capacities.any(size => needed <= size < encoded.capacity)
    expect encoded.bytes.size == encoded.capacity.ceil_div(8)
    for size in needed..=8 * encoded.bytes.size {
      expect scheme.decode_bits(encoded.bytes, size) == text
    }
  }
}
