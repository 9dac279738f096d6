// Says which bytes match. With `ignore_case`, a letter from A to Z matches itself in either case.
// Every other byte matches only itself.

// Returns bytes that are equal for two strings exactly when the strings match.
pub fn key(bytes: [u8], ignore_case: Bool) -> List<u8> {
  claim result == key_of(bytes, ignore_case)

  if ignore_case { bytes.lower_ascii() } else { copy bytes }
}

// The rule again, for claims. It has its own arithmetic, so that a slip in the code's shows. The
// search library's claims only carry over if that's written with `|`.
pub spec fn folded(byte: u8, ignore_case: Bool) -> u8 {
  if ignore_case and 'A' <= byte <= 'Z' { byte | 0x20 } else { byte }
}

pub spec fn key_of(bytes: [u8], ignore_case: Bool) -> List<u8> {
  bytes.map(byte => folded(byte, ignore_case))
}

pub spec fn matches_at(bytes: [u8], marker: [u8], at: Int, ignore_case: Bool) -> Bool {
  0 <= at and at + marker.size <= bytes.size and every i in 0..marker.size {
    folded(bytes[at + i], ignore_case) == folded(marker[i], ignore_case)
  }
}

// Whether the byte matches any of the marker's.
pub spec fn has_match(marker: [u8], byte: u8, ignore_case: Bool) -> Bool {
  any own in marker { folded(own, ignore_case) == folded(byte, ignore_case) }
}

// Whether they differ only in the case of the letters from A to Z.
pub spec fn are_alike(bytes: [u8], retyped: [u8]) -> Bool {
  key_of(bytes, true) == key_of(retyped, true)
}

pub spec fn are_all_alike(strings: [[u8]], retyped: [[u8]]) -> Bool {
  strings.size == retyped.size and every i in 0..strings.size { are_alike(strings[i], retyped[i]) }
}
