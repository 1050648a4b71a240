// The laws that are about more than one call. The package's users can't import this file.

import ./mixedmodes { Scheme }

// Decoding returns the exact text.
pub proof fn decoding_undoes_encoding(scheme: Scheme, text: Str) {
  claim if scheme.encode(text) returns encoded { scheme.decode(encoded.bytes) == text }
}

// It does so from any container, so the padding is never read as characters.
pub proof fn decoding_undoes_fitting(scheme: Scheme, text: Str, capacities: [Size]) {
  claim if scheme.encode_to_fit(text, capacities) returns encoded {
    scheme.decode(encoded.bytes) == text
  }
}

// It doesn't matter how much of the padding is kept.
pub proof fn padding_can_be_dropped(scheme: Scheme, text: Str, capacities: [Size], kept: Size) {
  claim if scheme.encode_to_fit(text, capacities) returns encoded {
    if encoded.bit_count <= kept <= 8 * encoded.bytes.size {
      scheme.decode_bits(encoded.bytes, kept) == text
    }
  }
}
