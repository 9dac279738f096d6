// Finds the text at either end of some bytes. Text is tabs, printable ASCII, and whole valid UTF-8
// characters from U+00A0 up.

const max_char_size = 4

// Returns the size of the text character that the bytes start with.
pub fn first_char_size(bytes: [u8]) -> Size? {
  (char, size) = try bytes.decode_char(0)
  if char is '\t' | ' '..='~' or Int(char) >= 0xa0 { size } else { none }
}

// Returns the size of the text character that the bytes end with.
pub fn last_char_size(bytes: [u8]) -> Size? {
  for size in 1..=min(max_char_size, bytes.size) {
    if first_char_size(bytes[bytes.size - size..]) == size { return size }
  }

  none
}

// Returns how many bytes of unbroken text there are at the start.
pub fn leading_size(bytes: [u8]) -> Size {
  var end: Size = 0
  while first_char_size(bytes[end..]) is some(size) { end += size }
  end
}

// Returns how many bytes of unbroken text there are at the end.
pub fn trailing_size(bytes: [u8]) -> Size {
  var start = bytes.size
  while last_char_size(bytes[..start]) is some(size) { start -= size }
  bytes.size - start
}
