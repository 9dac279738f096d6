// A set of byte values, which can be looked for with vector instructions.

const block_size = 256

// There's one bit for each value, so that the set fits in a vector register.
pub type ByteSet { bits: [u8; 32] }

// Returns the set of all the bytes that any of the strings has.
pub fn ByteSet.of(strings: [[u8]]) -> ByteSet {
  var bits = [u8(0); 32]
  for string in strings {
    for byte in string { bits[byte >> 3] |= bit_for(byte) }
  }

  ByteSet { bits }
}

pub inline fn ByteSet.has(self, byte: u8) -> Bool { @bits[byte >> 3] & bit_for(byte) != 0 }

// A table is quicker than a shift, since vectors can't shift each byte by its own count.
inline fn bit_for(byte: u8) -> u8 {
  bit: [u8; 8] = [1, 2, 4, 8, 16, 32, 64, 128]
  bit[byte & 7]
}

pub simd fn ByteSet.occurs_in(self, bytes: [u8]) -> Bool {
  set = copy self
  var at: Size = 0
  while at + block_size <= bytes.size {
    var seen = u8(0)
    for byte in bytes[at..at + block_size] { seen |= u8(set.has(byte)) }
    if seen != 0 { return true }
    at += block_size
  }

  bytes[at..].any(byte => set.has(byte))
}
