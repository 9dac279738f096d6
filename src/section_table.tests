import ./images

test "the format, worked by hand" {
  header: List<u8> = ['F', 'W', 'I', 'M', 1, 0, 0, 0, 1, 0, 0, 0]
  entry: List<u8> = [24, 0, 0, 0, 2, 1, 0, 0, 7, 0, 0, 1]
  expect read(header + entry)
    == [Section { number: 0, start: 24, end: 282, component: 0x0100_0007 }]
}

test "a table may be empty" { expect read(images.with_table([], "")).is_empty() }

test "an offset and a length don't wrap around" {
  image = images.with_table([(0xffff_ffff, 0xffff_ffff, 1)], "")
  expect read(image)[0].end == 0x1_ffff_fffe
}

test "another kind of file is refused" {
  expect read("") fails :wrong_magic
  expect read("PK and more than a header's worth") fails :wrong_magic
  var image = images.with_table([], "")
  image[4] = 2
  expect read(image) fails :unknown_version(2)
}

test "an image that ends inside its header or its table is refused" {
  image = images.with_table([(36, 0, 1), (36, 0, 2)], "")
  for size in 4..image.size { expect read(image[..size]) fails :cut_short }
}

test "a huge count is refused before anything is allocated for it" {
  var image = images.with_table([], "")
  image.store_le32(8, 0xffff_ffff)
  expect read(image) fails :cut_short
}
