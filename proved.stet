// The laws that are about more than one call. The package's users can't import this file.

import ./core/modes { declare_fallback }
import ./mixedmodes { Mode, Scheme, Unencodable }

// Decoding returns the exact text.
pub proof fn decoding_undoes_encoding(scheme: Scheme, text: Str) {
  claim if scheme.encode(text) returns encoded { scheme.decode(encoded.bytes) == text }
}

// It does so from any container and with any filler, so the padding is never read as characters.
pub proof fn decoding_undoes_fitting(scheme: Scheme, text: Str, capacities: [Size], filler: [u8]) {
  claim if scheme.encode_to_fit(text, capacities, filler) returns encoded {
    scheme.decode(encoded.bytes) == text
  }
}

// It doesn't matter how much of the padding is kept.
pub proof fn padding_can_be_dropped(
  scheme: Scheme,
  text: Str,
  capacities: [Size],
  filler: [u8],
  kept: Size,
) {
  claim if scheme.encode_to_fit(text, capacities, filler) returns encoded {
    if encoded.bit_count <= kept <= 8 * encoded.bytes.size {
      scheme.decode_bits(encoded.bytes, kept) == text
    }
  }
}

// A filler never changes whether a text fits, or its bit count, segments or container.
pub proof fn filler_keeps_choices(scheme: Scheme, text: Str, capacities: [Size], filler: [u8]) {
  claim not (scheme.encode_to_fit(text, capacities) returns _
    and scheme.encode_to_fit(text, capacities, filler) fails _)
  claim not (scheme.encode_to_fit(text, capacities) fails _
    and scheme.encode_to_fit(text, capacities, filler) returns _)
  claim if scheme.encode_to_fit(text, capacities) returns plain
      and scheme.encode_to_fit(text, capacities, filler) returns filled {
    filled.bit_count == plain.bit_count
      and filled.capacity == plain.capacity
      and filled.segments == plain.segments
  }
}

// If the first mode is a UTF-8 mode, or has a latch, a shift or a count of at least 3 bits to one,
// no text is refused for its characters.
pub proof fn utf8_takes_any_text(modes: [Mode], text: Str, capacities: [Size], filler: [u8]) {
  claim if Scheme(modes) returns scheme {
    if scheme.bits_needed(text) fails Unencodable(_) { not declare_fallback(modes) }
  }

  claim if Scheme(modes) returns scheme {
    if scheme.encode(text) fails Unencodable(_) { not declare_fallback(modes) }
  }

  claim if Scheme(modes) returns scheme {
    if scheme.encode_to_fit(text, capacities, filler) fails Unencodable(_) {
      not declare_fallback(modes)
    }
  }
}
