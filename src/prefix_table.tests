test "markers come in the list's order, whatever their sizes, and a repeat comes twice" {
  markers = ["GPL-2".bytes, "G".bytes, "LGPL".bytes, "GPL".bytes, "GPL-2.0".bytes, "G".bytes]
  prefix_table = PrefixTable.of(markers, ignore_case: each(false, true))
  expect prefix_table.markers_starting("GPL-2") == [0, 1, 3, 5]
  expect prefix_table.markers_starting("MIT").is_empty()
}

test "a marker in another case is found only when case is ignored" {
  markers = ["gplV3".bytes, "GPL".bytes, "gP".bytes]
  expect PrefixTable.of(markers, ignore_case: false).markers_starting("GPLv3") == [1]
  expect PrefixTable.of(markers, ignore_case: true).markers_starting("GPLv3") == [0, 1, 2]
}
