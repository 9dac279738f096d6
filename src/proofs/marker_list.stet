// The lemmas about lines that differ only in the case of their letters, whether one repeats another
// or the whole list was retyped.

part of marker_list

// Leaving out the blank lines and the repeats hides no reason to refuse the list, and adds none.
proof fn markers_show_faults(list: [u8], markers: [[u8]], ignore_case: Bool) {
  require every line in lines_of(list) { is_blank(line) or is_repeat(line, markers, ignore_case) }
  require every marker in markers { lines_of(list).has(marker) and not is_blank(marker) }
  claim applies(:no_markers, list) == (markers.size == 0)
  claim applies(:stray_cr, list) == any marker in markers { marker.has('\r') }
  claim applies(:stray_mark, list) == any marker in markers { has_mark(marker) }
  claim applies(:stray_ctrl_z, list) == any marker in markers { marker.has(0x1a) }
  claim applies(:single_byte, list) == any marker in markers { marker.size == 1 }

  prove every line in lines_of(list) {
    every marker in markers {
      if key_of(marker, ignore_case) == key_of(line, ignore_case) { have_same_faults(marker, line) }
    }
  } by {
    if key_of(marker, ignore_case) == key_of(line, ignore_case) {
      retyping_keeps_line(marker, line)
    }
  }

  prove every line in lines_of(list) {
    if is_blank(line) { not has_mark(line) and not line.has(0x1a) }
  }
}

// When case is ignored, a retyped list is refused for the same reasons, or else has the same
// markers, in the same order.
pub proof fn retyping_keeps_markers(list: [u8], retyped: [u8]) {
  require are_alike(list, retyped)
  claim every reason: BadList { applies(reason, list) == applies(reason, retyped) }
  claim are_all_alike(markers_of(list, true), markers_of(retyped, true))

  // Line endings and byte order marks have no letters, so both lists are split at the same places.
  start = if appears_at(list, [0xef, 0xbb, 0xbf], 0) { 3 } else { 0 }
  retyping_keeps_lines(list[start..], retyped[start..])

  retyping_keeps_repeats(lines_of(list), lines_of(retyped))
  retyping_keeps_reasons(list, retyped)
  retyping_keeps_reasons(retyped, list)
}

proof fn retyping_keeps_lines(list: [u8], retyped: [u8]) {
  require are_alike(list, retyped)
  claim are_all_alike(list.line_list(), retyped.line_list())
  decreases list.size

  end = list.find_or_end('\n')
  prove end == retyped.find_or_end('\n')
  if end < list.size { retyping_keeps_lines(list[end + 1..], retyped[end + 1..]) }
}

proof fn retyping_keeps_repeats(lines: [[u8]], retyped: [[u8]]) {
  require are_all_alike(lines, retyped)
  claim are_all_alike(without_repeats(lines, true), without_repeats(retyped, true))
  decreases lines.size

  if lines.size > 0 {
    last = lines.size - 1
    retyping_keeps_repeats(lines[..last], retyped[..last])
    retyping_keeps_line(lines[last], retyped[last])
  }
}

proof fn retyping_keeps_reasons(list: [u8], retyped: [u8]) {
  require are_alike(list, retyped), are_all_alike(lines_of(list), lines_of(retyped))
  claim every reason: BadList {
    if applies(reason, list) { applies(reason, retyped) }
  }

  lines = lines_of(list)
  others = lines_of(retyped)
  prove every i in 0..lines.size { have_same_faults(lines[i], others[i]) } by {
    retyping_keeps_line(lines[i], others[i])
  }

  prove if applies(:no_markers, list) { applies(:no_markers, retyped) }
  prove if applies(:utf16, list) { applies(:utf16, retyped) }
  prove if applies(:stray_cr, list) { applies(:stray_cr, retyped) }
  prove if applies(:stray_mark, list) { applies(:stray_mark, retyped) }
  prove if applies(:stray_ctrl_z, list) { applies(:stray_ctrl_z, retyped) }
  prove if applies(:outer_nul, list) { applies(:outer_nul, retyped) }
  prove if applies(:single_byte, list) { applies(:single_byte, retyped) }
}

proof fn retyping_keeps_line(line: [u8], retyped: [u8]) {
  require are_alike(line, retyped)
  claim have_same_faults(line, retyped)
}

spec fn have_same_faults(line: [u8], other: [u8]) -> Bool {
  is_blank(line) == is_blank(other)
    and line.has('\r') == other.has('\r')
    and has_mark(line) == has_mark(other)
    and line.has(0x1a) == other.has(0x1a)
}
