import ./findings { Findings }
import ./images
import ./layout { Layout }
import ./plain_scan

// Returns each passage's start, end and hits, in an image that has these sections of one component,
// with text as padding on either side. Offsets count from the first section.
fn spans(sections: [[u8]], markers: [[u8]]) -> List<(Int, Int, Int)> {
  first = 12 + 12 * sections.size + 3
  var entries = List<(Int, Int, Int)>(), body = copy "pad".bytes
  for section in sections {
    entries.push((first - 3 + body.size, section.size, 7))
    body.extend(section)
  }

  image = images.with_table(entries, concat([body, "pad"]))
  found = Findings.of(plain_scan.scan(image, markers, ignore_case: false), Layout.of(image))
  around_all(found.credited, image)
    .map(passage => (passage.start - first, passage.end - first, Int(passage.hits)))
}

fn filler(size: Size) -> Text { "x".repeat(size) }

test "a passage stops at a line ending, a NUL or its section's edge" {
  expect spans(["a\nb GPL c\0d"], ["GPL"]) == [(2, 9, 1)]
  expect spans(["a GPL", "GPL b"], ["GPL"]) == [(0, 5, 1), (5, 10, 1)]
}

test "it has the hit's own bytes, whatever they are" {
  expect spans(["a G\0P\0L b"], ["G\0P\0L"]) == [(0, 9, 1)]
}

test "it takes 100 bytes before the hit and 200 after, in whole characters" {
  expect spans(["{filler(101)}GPL{filler(201)}"], ["GPL"]) == [(1, 304, 1)]
  expect spans(["é{filler(98)}GPL{filler(198)}é"], ["GPL"]) == [(0, 303, 1)]
  expect spans(["é{filler(99)}GPL{filler(199)}é"], ["GPL"]) == [(2, 303, 1)]
}

test "passages that share a byte become one, and those that touch don't" {
  expect spans(["GPL{filler(299)}GPL"], ["GPL"]) == [(0, 305, 2)]
  expect spans(["GPL{filler(300)}GPL"], ["GPL"]) == [(0, 203, 1), (203, 306, 1)]
}

test "a straddling hit has no passage, and isn't counted in another's" {
  expect spans(["GPL G", "PL"], ["GPL"]) == [(0, 5, 1)]
}

test "a hit that's part of a character has no text on that side" {
  expect spans(["a©b"], [[0xa9]]) == [(2, 4, 1)]
  expect spans(["a©b"], [[0xc2]]) == [(0, 2, 1)]
}

test "a later hit's text joins all the passages that it reaches" {
  expect spans(["a€b€c"], [[0x82]]) == [(2, 3, 1), (6, 7, 1)]
  expect spans(["a€b€c"], [[0x82], "c"]) == [(0, 9, 3)]
}

test "a later hit doesn't shorten the passage that it joins" {
  expect spans(["a€b€c"], [[0x82], "a"]) == [(0, 9, 3)]
}
