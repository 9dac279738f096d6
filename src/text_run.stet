// Finds the text at either end of some bytes. Text is tabs, printable ASCII, and whole valid UTF-8
// characters from U+00A0 up.

const max_char_size = 4

// Returns the size of the text character that the bytes start with.
pub fn first_char_size(bytes: [u8]) -> Size? {
  claim if result is some(size) { 1 <= size <= bytes.size and is_char(bytes[..size]) }
  claim every size in 1..=bytes.size {
    if is_char(bytes[..size]) { result == size }
  }

  (char, size) = try bytes.decode_char(0)
  if char is '\t' | ' '..='~' or Int(char) >= 0xa0 { size } else { none }
}

// Returns the size of the text character that the bytes end with.
pub fn last_char_size(bytes: [u8]) -> Size? {
  claim if result is some(size) {
    1 <= size <= bytes.size and is_char(bytes[bytes.size - size..])
  }

  claim (result is not none) == ends_with_char(bytes)

  for size in 1..=min(max_char_size, bytes.size) {
    if first_char_size(bytes[bytes.size - size..]) == size { return size }
  }

  none
}

// Returns how many bytes of unbroken text there are at the start.
pub fn leading_size(bytes: [u8]) -> Size {
  claim result <= bytes.size and is_text(bytes[..result]) and not starts_with_char(bytes[result..])

  var end: Size = 0
  while first_char_size(bytes[end..]) is some(size) {
    proof text_then_char(bytes[..end + size], end)
    end += size
  }

  end
}

// Returns how many bytes of unbroken text there are at the end.
pub fn trailing_size(bytes: [u8]) -> Size {
  claim result <= bytes.size and is_text(bytes[bytes.size - result..])
  claim not ends_with_char(bytes[..bytes.size - result])

  var start = bytes.size
  while last_char_size(bytes[..start]) is some(size) { start -= size }
  bytes.size - start
}

// Text again, for claims, in terms of bytes. This is true of exactly one character.
pub spec fn is_char(bytes: [u8]) -> Bool {
  bytes.size > 0
    and utf8_whole(bytes, 0)
    and utf8_width(bytes[0]) == bytes.size
    and (bytes[0] is 0x09 | 0x20..=0x7e | 0xc3..=0xff or (bytes[0] == 0xc2 and bytes[1] >= 0xa0))
}

pub spec fn starts_with_char(bytes: [u8]) -> Bool {
  any size in 1..=bytes.size { is_char(bytes[..size]) }
}

pub spec fn ends_with_char(bytes: [u8]) -> Bool {
  any size in 1..=bytes.size { is_char(bytes[bytes.size - size..]) }
}

pub spec fn is_text(bytes: [u8]) -> Bool {
  decreases bytes.size

  if bytes.size == 0 { return true }
  size = utf8_width(bytes[0])
  size <= bytes.size and is_char(bytes[..size]) and is_text(bytes[size..])
}

proof fn text_then_char(bytes: [u8], at: Int) {
  require 0 <= at <= bytes.size, is_text(bytes[..at]), is_char(bytes[at..])
  claim is_text(bytes)
  decreases at

  if at > 0 {
    size = utf8_width(bytes[0])
    text_then_char(bytes[size..], at - size)
  }
}
