test "a set has its strings' bytes and no others" (a: List<u8>, b: List<u8>) {
  set = ByteSet.of([a[..], b[..]])
  for byte in 0..256 { expect set.has(u8(byte)) == (a + b).has(u8(byte)) }
}

test "one byte is found wherever it is" {
  set = ByteSet.of(["©".bytes])
  var bytes = List.filled(521, u8(0xff))
  expect not set.occurs_in(bytes)
  bytes[each(0, 255, 256, 511, 512, 520)] = 0xa9
  expect set.occurs_in(bytes)
}
