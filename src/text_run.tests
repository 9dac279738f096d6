fn expect_stop(stopper: [u8]) {
  bytes = concat(["aé", stopper, "€b"])
  expect leading_size(bytes) == 3 and trailing_size(bytes) == 4
}

test "tabs, printable ASCII and the characters from U+00A0 up are text" {
  text =
    each("", "\t", " ", "~", "\u{a0}", "\u{7ff}", "\u{2028}", "\u{ffff}", "\u{10ffff}", "a\té€😀")
  expect leading_size(text) == text.size and trailing_size(text) == text.size
}

test "a control character stops the text" {
  expect_stop(each("\0", "\u{8}", "\n", "\r", "\u{1f}", "\u{7f}", "\u{80}", "\u{85}", "\u{9f}"))
}

test "so do bytes that aren't valid UTF-8" {
  expect_stop([0xa9])                    // a Latin-1 ©
  expect_stop([0xff])                    // erased flash
  expect_stop([0xe2, 0x82])              // a character that's cut short
  expect_stop([0xc1, 0x81])              // an overlong A
  expect_stop([0xe0, 0x82, 0xa9])        // an overlong ©
  expect_stop([0xed, 0xa0, 0x80])        // a surrogate
  expect_stop([0xf4, 0x90, 0x80, 0x80])  // past U+10FFFF
}

test "part of a character at the far end is left out" {
  cut = each(1..4)
  expect leading_size("ab😀".bytes[..2 + cut]) == 2
  expect trailing_size("😀ab".bytes[cut..]) == 2
}

test "part of a character at the near end leaves no text" {
  cut = each(1..4)
  expect leading_size("😀ab".bytes[cut..]) == 0
  expect trailing_size("ab😀".bytes[..2 + cut]) == 0
}
