// Builds images for the other tests.

// Returns an image whose table has exactly these (offset, length, component) entries.
pub fn with_table(entries: [(Int, Int, Int)], body: [u8]) -> List<u8> {
  var image = copy "FWIM".bytes
  image.put_le32(1)
  image.put_le32(u32(entries.size))
  for (offset, length, component) in entries {
    for field in [offset, length, component] { image.put_le32(u32(field)) }
  }

  image.extend(body)
  image
}
