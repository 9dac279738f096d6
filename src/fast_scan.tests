// With so few bytes to choose from, markers often overlap, nest and repeat.
table Letter | byte: u8 {
  a          | 'a'
  b          | 'b'
  c          | 'c'
  capital_a  | 'A'
  capital_b  | 'B'
}

type Marker = List<Letter> where 1 <= it.size <= 4

// No marker has an 'x', so a piece that's all filler can be skipped.
data Piece { letters: List<Letter>, filler: Few, is_padding: Bool }
type Few = Int where 0 <= it <= 3

fn section(start: Size, end: Size) -> Section { Section { number: 0, start, end, component: 0 } }

fn bytes_of(letters: [Letter]) -> List<u8> { letters.map(letter => letter.byte) }

fn expect_same_hits(image: [u8], markers: [[u8]], sections: [Section] = []) {
  for ignore_case in [false, true] {
    searcher = Searcher.of(markers, ignore_case) else panic("the markers are small and not empty")
    expect scan(image, markers, ignore_case, searcher, sections)
      == plain_scan.scan(image, markers, ignore_case)
  }
}

test "it finds what the plain scan does" (image: List<Letter>, markers: List<Marker>) {
  owned = markers.map(marker => bytes_of(marker))
  expect_same_hits(bytes_of(image), owned.map(marker => marker[..]))
}

// The library searches in other ways once the text is long, or there are many needles.
test "a long image, with few markers or many" {
  names = List.filled_by(each(1, 8, 64, 65, 150), i => "(c) {i}")
  image = List.filled_by(60, i => "{"-".repeat(i)}(c) {i * 3}, (C) {i}").join("")
  expect_same_hits(image, names.map(name => name.bytes))
}

test "skipping changes no hit" (pieces: List<Piece>, markers: List<Marker>) {
  var image = List<u8>(), sections = List<Section>()
  for piece in pieces {
    start = image.size
    image.grow_by(piece.filler, 'x')
    image.extend(bytes_of(piece.letters))
    if not piece.is_padding { sections.push(section(start, image.size)) }
  }

  owned = markers.map(marker => bytes_of(marker))
  expect_same_hits(image, owned.map(marker => marker[..]), sections)
}

test "an empty marker is refused" {
  expect Searcher.of(["GPL".bytes, "".bytes], ignore_case: each(false, true)) is none
}

test "an empty section doesn't cut a hit in two" {
  expect_same_hits("GPL", ["GPL".bytes], [section(1, 1)])
}

test "a section is skipped unless it has a marker's byte, even from the middle of one" {
  sections = [section(0, 2), section(2, 3), section(3, 6), section(6, 9)]
  expect skips("-GPL-----", ["GPL".bytes], sections, ignore_case: false)
    == [Skip { start: 6, end: 9 }, Skip { start: 9, end: 9 }]
  expect_same_hits("-GPL-----", ["GPL".bytes], sections)
}

test "when case is ignored, a section with a marker's letter in the other case isn't skipped" {
  sections = [section(0, 3), section(3, 6)]
  expect skips("gPl---", ["GpL".bytes], sections, ignore_case: true)
    == [Skip { start: 3, end: 6 }, Skip { start: 6, end: 6 }]
  expect_same_hits("gPl---", ["GpL".bytes], sections)
}

test "it pairs the same bytes as the plain scan, of all 256" {
  bytes = List.filled_by(256, byte => u8(byte))
  sections = List.filled_by(256, at => section(at, at + 1))
  expect_same_hits(bytes, List.filled_by(256, at => bytes[at..at + 1]), sections)
  for byte in bytes { expect_same_hits(bytes, [[byte][..]], sections) }
}
