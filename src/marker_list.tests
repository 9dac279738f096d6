fn read_texts(list: [u8]) -> List<Text> { read(list).map(marker => marker.utf8_lossy()) }

test "each line is a marker, spaces and all" {
  expect read_texts("Copyright\n (c) \n# ©") == ["Copyright", " (c) ", "# ©"]
}

test "blank lines and repeats are left out" {
  expect read_texts("\nGPL\n \t\nMIT\nGPL\ngpl\n") == ["GPL", "MIT", "gpl"]
}

test "a list that was saved on Windows has the same markers" {
  expect read_texts(concat([utf8_byte_order_mark, "GPL\r\n\r\nMIT\r\n"])) == ["GPL", "MIT"]
}

test "a marker needn't be UTF-8" { expect read([0xa9, '\n'])[0] == [0xa9] }

test "a list that could find nothing is refused" {
  expect read(each("", "\n \n")) fails :no_markers
  expect read([0xff, 0xfe, 'G', 0]) fails :utf16
  expect read([0xfe, 0xff, 0, 'G']) fails :utf16
}

test "a CR that isn't part of a CR LF is refused, and not searched for" {
  expect read(each("GPL\rMIT\r", "GPL\r\nMIT\r", "GPL\r\r\nMIT\r\r\n")) fails :stray_cr
}

test "two joined lists are refused if the second has a byte order mark" {
  expect read(concat([each("GPL\r\n", "GPL"), utf8_byte_order_mark, "MIT"])) fails :stray_mark
}

test "a list in UTF-16 is refused even if it has no byte order mark" {
  expect read(each("G\0P\0L\0\n\0", "\0G\0P\0L\0\n")) fails BadList(_)
}

test "two joined lists are refused if the second is in UTF-16" {
  expect read(concat([each("MIT\n", "MIT"), [0xff, 0xfe], "G\0P\0L\0"])) fails BadList(_)
  expect read(concat([each("MIT\n", "MIT"), [0xfe, 0xff], "\0G\0P\0L\0\n"])) fails BadList(_)
}

test "the Ctrl-Z that `copy a+b` leaves on Windows is refused, and not searched for" {
  expect read(concat([each("GPL\r\n", "GPL"), [0x1a]])) fails BadList(_)
}
