// Reads the list of markers, which has one on each line.

part proofs/marker_list

import ./letter_case { are_alike, are_all_alike, key_of }

pub table BadList | message: LogLine {
  no_markers      | "it has no markers"
  utf16           | "it's in UTF-16, so save it as UTF-8"
  stray_cr        | "a marker has a CR in it, so save it with LF or CR LF line endings"
  stray_mark      | "a marker has a byte order mark in it, as happens when files are joined"
  stray_ctrl_z    | "a marker has a Ctrl-Z in it, as happens when files are joined without copy /b"
  outer_nul       | "a marker begins or ends with a NUL, so save it as UTF-8, or leave that NUL off"
  single_byte     | "a marker is a single byte, so save it as UTF-8, or make that marker longer"
}

const utf8_byte_order_mark: [u8] = [0xef, 0xbb, 0xbf]
const utf16_le_byte_order_mark: [u8] = [0xff, 0xfe]
const utf16_be_byte_order_mark: [u8] = [0xfe, 0xff]
const ctrl_z: u8 = 0x1a

// In UTF-8. Text that's pasted from a web page often has these.
const no_break_space: [u8] = [0xc2, 0xa0]
const zero_width_space: [u8] = [0xe2, 0x80, 0x8b]

// Returns each marker once, in the order of the list. A marker is its line's exact bytes, spaces
// included. Blank lines are left out, and so is a line that matches an earlier one. A list with
// several faults is refused for the first that's tested here.
pub fn read(list: [u8], ignore_case: Bool) -> List<[u8]> {
  // Of the lines that match each other, the first is kept, with its spelling and its place.
  claim if succeeds { result == markers_of(list, ignore_case) }

  // No marker is lost, made up or searched for twice.
  claim if succeeds {
    every line in lines_of(list) { is_blank(line) or is_repeat(line, result, ignore_case) }
  }

  claim if succeeds {
    every marker in result { lines_of(list).has(marker) and not is_blank(marker) }
  }

  claim if succeeds { are_distinct(result, ignore_case) }

  // One byte would be found in nearly every component.
  claim if succeeds {
    every marker in result { marker.size >= 2 }
  }

  // A list is refused only for a reason that's true of it, and accepted only if none is.
  claim if fails BadList(reason) { applies(reason, list) }
  claim if succeeds {
    every reason: BadList { not applies(reason, list) }
  }

  claim if fails BadList(reason) and reason == :single_byte {
    every other: BadList { other == reason or not applies(other, list) }
  }

  if is_marked_as_utf16(list) { fail BadList.utf16 }

  // In UTF-16 every line ending has a NUL beside it, which shows even with no byte order mark. This
  // comes before the test for a CR, whose advice wouldn't mend such a list.
  lines = split_lines(list)
  if lines.any(line => line.first() == 0 or line.last() == 0) { fail BadList.outer_nul }

  // A repeat has the same faults as its marker, so it would only waste time to test every line.
  markers = distinct_markers(lines, ignore_case)
  proof markers_show_faults(list, markers, ignore_case)
  if markers.is_empty() { fail BadList.no_markers }
  if first_stray(markers) is some(reason) { fail reason }

  // This comes last, since the other reasons say better how to mend a badly saved list.
  if markers.any(marker => marker.size == 1) { fail BadList.single_byte }

  markers
}

// Such a list would find nothing, and so pass for an image that has no notices.
fn is_marked_as_utf16(list: [u8]) -> Bool {
  list.starts_with(utf16_le_byte_order_mark) or list.starts_with(utf16_be_byte_order_mark)
}

fn split_lines(list: [u8]) -> List<[u8]> {
  claim result == lines_of(list)

  (list.strip_prefix(utf8_byte_order_mark) else list).lines()
}

// Leaves out each line that's blank or matches an earlier one.
fn distinct_markers(lines: [[u8]], ignore_case: Bool) -> List<[u8]> {
  claim result == without_repeats(lines, ignore_case)
  claim every line in lines { is_blank(line) or is_repeat(line, result, ignore_case) }
  claim every marker in result { lines.has(marker) and not is_blank(marker) }
  claim are_distinct(result, ignore_case)

  var markers = List<[u8]>(), seen = Set<List<u8>>()
  for number, line in lines {
    invariant markers == without_repeats(lines[..number], ignore_case)
    invariant every key: List<u8> {
      seen.has(key) == any marker in markers { key_of(marker, ignore_case) == key }
    }

    if has_only_spaces(line) { continue }
    key = letter_case.key(line, ignore_case)
    if seen.has(key) { continue }
    seen.add(key)
    markers.push(line)
  }

  markers
}

// An editor doesn't show these characters, so their marker would look right and find nothing. The
// first marker that has any decides.
fn first_stray(markers: [[u8]]) -> BadList? {
  for marker in markers {
    if marker.has('\r') { return :stray_cr }
    if has_byte_order_mark(marker) { return :stray_mark }
    if marker.has(ctrl_z) { return :stray_ctrl_z }
  }

  none
}

// A space that's searched for like any other byte, though the list's author may not have seen it.
pub table UnseenSpace | words: Str {
  leading_space       | "begins with a space"
  leading_tab         | "begins with a tab"
  trailing_space      | "ends with a space"
  trailing_tab        | "ends with a tab"
  no_break            | "has a no-break space"
  zero_width          | "has a zero-width space"
}

pub fn unseen_spaces(marker: [u8]) -> List<UnseenSpace> {
  UnseenSpace.all.filter(kind => match kind {
    :leading_space => marker.first() == ' '
    :leading_tab => marker.first() == '\t'
    :trailing_space => marker.last() == ' '
    :trailing_tab => marker.last() == '\t'
    :no_break => marker.contains(no_break_space)
    :zero_width => marker.contains(zero_width_space)
  })
}

fn has_only_spaces(line: [u8]) -> Bool {
  claim result == is_blank(line)

  var at: Size = 0
  while at < line.size {
    // The bytes so far are whole spaces, so the next can't be the rest of one.
    invariant at <= line.size and every i in 0..at { is_in_space(line, i) }
    invariant at == 0 or line[at - 1] is not 0xc2 | 0xe2 | 0x80

    if line[at].is_space() {
      at += 1
    } else if line[at..].starts_with(no_break_space) {
      at += no_break_space.size
    } else if line[at..].starts_with(zero_width_space) {
      at += zero_width_space.size
    } else {
      return false
    }
  }

  true
}

fn has_byte_order_mark(line: [u8]) -> Bool {
  line.contains(utf8_byte_order_mark)
    or line.contains(utf16_le_byte_order_mark)
    or line.contains(utf16_be_byte_order_mark)
}

// The format again, for claims. It has its own bytes, so that a slip in the code's shows.
spec fn lines_of(list: [u8]) -> List<List<u8>> {
  (if appears_at(list, [0xef, 0xbb, 0xbf], 0) { list[3..] } else { list }).line_list()
}

spec fn is_blank(line: [u8]) -> Bool {
  every at in 0..line.size { is_in_space(line, at) }
}

// Whether this byte is white space, or any part of a no-break or a zero-width space.
spec fn is_in_space(line: [u8], at: Int) -> Bool {
  line.get(at) is some(' ' | '\t' | '\r' | '\n' | 12)
    or appears_at(line, [0xc2, 0xa0], at)
    or appears_at(line, [0xc2, 0xa0], at - 1)
    or appears_at(line, [0xe2, 0x80, 0x8b], at)
    or appears_at(line, [0xe2, 0x80, 0x8b], at - 1)
    or appears_at(line, [0xe2, 0x80, 0x8b], at - 2)
}

spec fn is_repeat(line: [u8], markers: [[u8]], ignore_case: Bool) -> Bool {
  any marker in markers { key_of(marker, ignore_case) == key_of(line, ignore_case) }
}

spec fn are_distinct(markers: [[u8]], ignore_case: Bool) -> Bool {
  every j in 0..markers.size {
    every i in 0..j {
      key_of(markers[i], ignore_case) != key_of(markers[j], ignore_case)
    }
  }
}

pub spec fn markers_of(list: [u8], ignore_case: Bool) -> List<List<u8>> {
  without_repeats(lines_of(list), ignore_case)
}

spec fn without_repeats(lines: [[u8]], ignore_case: Bool) -> List<List<u8>> {
  line = lines.last() else return []
  earlier = without_repeats(lines[..lines.size - 1], ignore_case)
  if is_blank(line) or is_repeat(line, earlier, ignore_case) { earlier } else { earlier + [line] }
}

spec fn has_mark(line: [u8]) -> Bool {
  line.contains([0xef, 0xbb, 0xbf]) or line.contains([0xff, 0xfe]) or line.contains([0xfe, 0xff])
}

spec fn applies(reason: BadList, list: [u8]) -> Bool {
  match reason {
    :no_markers => every line in lines_of(list) { is_blank(line) }
    :utf16 => appears_at(list, [0xff, 0xfe], 0) or appears_at(list, [0xfe, 0xff], 0)
    :stray_cr => any line in lines_of(list) { not is_blank(line) and line.has('\r') }
    :stray_mark => any line in lines_of(list) { has_mark(line) }
    :stray_ctrl_z => any line in lines_of(list) { line.has(0x1a) }
    :outer_nul => any line in lines_of(list) {
      line.size > 0 and (line[0] == 0 or line[line.size - 1] == 0)
    }
    :single_byte => any line in lines_of(list) { line.size == 1 and not is_blank(line) }
  }
}
