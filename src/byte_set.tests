test "a set has its strings' bytes and no others" (a: List<u8>, b: List<u8>) {
  set = ByteSet.of([a[..], b[..]], ignore_case: false)
  for byte in 0..256 { expect set.has(u8(byte)) == (a + b).has(u8(byte)) }
}

test "when case is ignored, it has both cases of the letters from A to Z" {
  set = ByteSet.of(["Az@[".bytes, "É".bytes], ignore_case: true)
  for byte in 0..256 { expect set.has(u8(byte)) == "AaZz@[É".bytes.has(u8(byte)) }
}

test "one byte is found wherever it is" {
  set = ByteSet.of(["©".bytes], ignore_case: false)
  var bytes = List.filled(521, u8(0xff))
  expect not set.occurs_in(bytes)
  bytes[each(0, 255, 256, 511, 512, 520)] = 0xa9
  expect set.occurs_in(bytes)
}
