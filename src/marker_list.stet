// Reads the list of markers, which has one on each line.

pub table BadList | message: LogLine {
  no_markers      | "it has no markers"
  utf16           | "it's in UTF-16, so save it as UTF-8"
  stray_cr        | "a marker has a CR in it, so save it with LF or CR LF line endings"
  stray_mark      | "a marker has a byte order mark in it, as happens when files are joined"
}

const utf8_byte_order_mark: [u8] = [0xef, 0xbb, 0xbf]

// Returns each marker once, in the order of the list. A marker is its line's exact bytes, spaces
// included, and blank lines are left out.
pub fn read(list: [u8]) -> List<[u8]> {
  // These lists would find nothing, and so pass for an image that has no notices.
  if list.starts_with([0xff, 0xfe]) or list.starts_with([0xfe, 0xff]) { fail BadList.utf16 }

  var markers = List<[u8]>(), seen = Set<List<u8>>()
  for line in (list.strip_prefix(utf8_byte_order_mark) else list).lines() {
    if line.trim().is_empty() or seen.has(line) { continue }

    // An editor doesn't show these, so the marker would look right and find nothing.
    if line.has('\r') { fail BadList.stray_cr }
    if line.contains(utf8_byte_order_mark) { fail BadList.stray_mark }

    seen.add(line)
    markers.push(line)
  }

  if markers.is_empty() { fail BadList.no_markers }
  markers
}
