test "markers come in the list's order, whatever their sizes, and a repeat comes twice" {
  markers = ["GPL-2".bytes, "G".bytes, "LGPL".bytes, "GPL".bytes, "GPL-2.0".bytes, "G".bytes]
  expect PrefixTable.of(markers).markers_starting("GPL-2") == [0, 1, 3, 5]
  expect PrefixTable.of(markers).markers_starting("MIT").is_empty()
}
