import ./section_table { Section }

// Returns a passage of a section that's the whole of a 20-byte image.
fn passage_at(start: Size, end: Size, component: u32 = 7, hits: Size = 1) -> Passage {
  Passage { section: Section { number: 0, start: 0, end: 20, component }, start, end, hits }
}

fn summary(lines: [Line]) -> List<(Int, Int, Int)> {
  lines.map(line => (Int(line.excerpt.component), Int(line.offset), Int(line.hits)))
}

test "passages that are alike share a line, unless their components or their cuts differ" {
  image = "GPL\0GPL\0GPL\0GPL GPL\0"
  found = [
    passage_at(0, 3),
    passage_at(4, 7, component: 2),
    passage_at(8, 11, hits: 2),
    passage_at(12, 15),
    passage_at(16, 19),
  ]
  lines = Listing.of(found, image, 1).notices
  expect summary(lines) == [(2, 4, 1), (7, 0, 3), (7, 12, 1), (7, 16, 1)]
  expect lines.map(line => line.also_at) == [[], [8], [], []]
}

test "an excerpt is cut only beside a whole character of its own section" {
  (start, end, is_cut) = each((0, 7, true), (1, 6, false), (2, 5, false))
  section = Section { number: 0, start, end, component: 7 }
  excerpt = excerpt_of(Passage { section, start: 2, end: 5, hits: 1 }, "éGPLé")
  expect excerpt.is_cut_before == is_cut and excerpt.is_cut_after == is_cut
}

test "a short passage is a fragment, and a component may have only those" {
  image = "abc\0abcd\0ab\0abc\0a\0\0\0"
  found = [
    passage_at(0, 3, component: 9),
    passage_at(4, 8),
    passage_at(9, 11),
    passage_at(12, 15, component: 2),
    passage_at(16, 17, component: 9),
  ]
  listing = Listing.of(found, image, 4)
  expect summary(listing.notices) == [(7, 4, 1)]
  expect summary(listing.fragments) == [(2, 12, 1), (7, 9, 1), (9, 0, 1), (9, 16, 1)]
  expect listing.with_only_fragments == [2, 9]
}
