// A set of byte values, which can be looked for with vector instructions.

import ./letter_case { folded }

// There's one bit for each value, so that the set fits in a vector register.
pub type ByteSet { bits: [u8; 32] }

// Returns the set of all the bytes that match a byte of any of the strings.
pub fn ByteSet.of(strings: [[u8]], ignore_case: Bool) -> ByteSet {
  claim every byte: u8 {
    result.has(byte) == any string in strings { letter_case.has_match(string, byte, ignore_case) }
  }

  var set = ByteSet { bits: [0; 32] }
  for string in strings {
    for byte in string { set.add_matches(byte, ignore_case) }
  }

  set
}

fn ByteSet.add_matches(edit self, byte: u8, ignore_case: Bool) {
  claim every other: u8 {
    @has(other)
      == (folded(other, ignore_case) == folded(byte, ignore_case) or (old self).has(other))
  }

  if ignore_case {
    @add(byte.lower_ascii())
    @add(byte.upper_ascii())
  } else {
    @add(byte)
  }
}

fn ByteSet.add(edit self, byte: u8) {
  claim every other: u8 { @has(other) == (other == byte or (old self).has(other)) }

  @bits[byte >> 3] |= bit_for(byte)
}

pub inline fn ByteSet.has(self, byte: u8) -> Bool { @bits[byte >> 3] & bit_for(byte) != 0 }

// A table is quicker than a shift, since vectors can't shift each byte by its own count.
inline fn bit_for(byte: u8) -> u8 {
  bit: [u8; 8] = [1, 2, 4, 8, 16, 32, 64, 128]
  bit[byte & 7]
}

pub simd fn ByteSet.occurs_in(self, bytes: [u8]) -> Bool { bytes.any(byte => @has(byte)) }
