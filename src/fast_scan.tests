// With so few bytes to choose from, markers often overlap, nest and repeat.
type Letter = u8 where 'a' <= it <= 'c'
type Marker = List<Letter> where 1 <= it.size <= 4

fn bytes_of(letters: [Letter]) -> List<u8> { letters.map(letter => u8(letter)) }

fn expect_same_hits(image: [u8], markers: [[u8]]) {
  searcher = Searcher.of(markers) else panic("the markers are small and not empty")
  expect scan(image, markers, searcher) == plain_scan.scan(image, markers)
}

test "it finds what the plain scan does" (image: List<Letter>, markers: List<Marker>) {
  owned = markers.map(marker => bytes_of(marker))
  expect_same_hits(bytes_of(image), owned.map(marker => marker[..]))
}

// The library searches in other ways once the text is long, or there are many needles.
test "a long image, with few markers or many" {
  names = List.filled_by(each(1, 8, 64, 65, 150), i => "(c) {i}")
  image = List.filled_by(60, i => "{"-".repeat(i)}(c) {i * 3}").join("")
  expect_same_hits(image, names.map(name => name.bytes))
}
