// Gathers each component's passages into the lines of the report, as notices or as fragments.

part proofs/notices

import ./passages { Passage }
import ./text_run

// What a line shows of a passage. It's cut on a side where its section's text goes on.
pub data Excerpt { component: u32, is_cut_before: Bool, bytes: [u8], is_cut_after: Bool }

// The passages that have this excerpt, with their lowest offset, the others in order, and the sum
// of their hits. The lowest is kept apart for speed: most lines have no other, and an empty list
// allocates nothing. Claims see them all as one list, `offsets()`.
pub data Line { excerpt: Excerpt, offset: Size, also_at: List<Size>, hits: Size }

// Each list is in order of component, and lines are then in order of offset.
pub data Listing { notices: List<Line>, fragments: List<Line>, with_only_fragments: List<u32> }

// The passages have to be in order of offset. One of under `shortest` bytes is a fragment.
pub fn Listing.of(found: [Passage], image: [u8], shortest: Int) -> Listing {
  proved require can_list(found, image)

  // Each passage is on a line, and no line is made up.
  claim every passage in found {
    if passage.end - passage.start < shortest {
      any line in result.fragments { shows(line.excerpt, passage, image) }
    } else {
      any line in result.notices { shows(line.excerpt, passage, image) }
    }
  }

  claim every line in result.notices {
    is_real(line, found, image) and line.excerpt.bytes.size >= shortest
  }

  claim every line in result.fragments {
    is_real(line, found, image) and line.excerpt.bytes.size < shortest
  }

  // No hit is lost, counted twice or moved to another component.
  claim every id: u32 {
    hits_of(id, result.notices) + hits_of(id, result.fragments) == passages.hits_of(id, found)
  }

  // Each passage's offset is given once on its component's lines, and no other offset is.
  claim every id: u32 {
    every at: Size {
      times_given(id, at, result.notices) + times_given(id, at, result.fragments)
        == times_owed(id, at, found)
    }
  }

  claim every id: u32 {
    result.with_only_fragments.has(id)
      == ((any passage in found { passage.section.component == id }) and every passage in found {
        if passage.section.component == id { passage.end - passage.start < shortest }
      })
  }

  var lines = gathered(found, image)
  lines.sort_by_int(line => line.excerpt.component)

  // Most lines are notices, so those aren't copied.
  fragments = lines.filter(line => line.excerpt.bytes.size < shortest)
  var notices = lines
  notices.retain(line => line.excerpt.bytes.size >= shortest)

  Listing { with_only_fragments: components_only_in(fragments, notices), notices, fragments }
}

// Returns a line for each different excerpt, in the order of their first passages.
fn gathered(found: [Passage], image: [u8]) -> List<Line> {
  proved require can_list(found, image)
  claim every passage in found {
    any line in result { shows(line.excerpt, passage, image) }
  }

  claim every line in result { is_real(line, found, image) }
  claim every id: u32 { hits_of(id, result) == passages.hits_of(id, found) }
  claim every id: u32 {
    every at: Size { times_given(id, at, result) == times_owed(id, at, found) }
  }

  var lines = Map<Excerpt, Line>()
  for index, passage in found {
    invariant every key, line in lines { line.excerpt == key and is_real(line, found, image) }
    invariant every _, line in lines {
      every i in index..found.size { line.offset < found[i].start }
    }

    invariant every i in 0..index { lines.has(excerpt_of(found[i], image)) }
    invariant lines.values().sum(line => line.hits) == found[..index].sum(passage => passage.hits)
    invariant every id: u32 {
      hits_of(id, lines.values()) == passages.hits_of(id, found[..index])
    }

    invariant every id: u32 {
      every at: Size {
        times_given(id, at, lines.values()) == count_at(id, at, found[..index])
      }
    }

    excerpt = excerpt_of(passage, image)
    edit line =
      lines.get_or_insert(excerpt, Line { excerpt, offset: passage.start, also_at: [], hits: 0 })

    // No two passages start together, so only a line that was just made has this one's offset.
    // Asking the map whether the line is new would take a second lookup.
    if passage.start != line.offset { line.also_at.push(passage.start) }
    line.hits += passage.hits
  }

  proof each_begins_once(found, image)
  lines.values()
}

fn excerpt_of(passage: Passage, image: [u8]) -> Excerpt {
  proved require passages.is_in_section(passage, image)
  claim shows(result, passage, image)

  Passage { section, start, end, .. } = passage
  Excerpt {
    component: section.component,
    is_cut_before: text_run.last_char_size(image[section.start..start]) is not none,
    bytes: image[start..end],
    is_cut_after: text_run.first_char_size(image[end..section.end]) is not none,
  }
}

fn components_only_in(fragments: [Line], notices: [Line]) -> List<u32> {
  claim every id: u32 {
    result.has(id)
      == (fragments.any(line => line.excerpt.component == id)
        and not notices.any(line => line.excerpt.component == id))
  }

  with_notice = Set.of(notices.map(line => line.excerpt.component))
  with_fragment = Set.of(fragments.map(line => line.excerpt.component))
  with_fragment.keys().filter(id => not with_notice.has(id))
}

pub spec fn can_list(found: [Passage], image: [u8]) -> Bool {
  (every passage in found { passages.is_in_section(passage, image) })
    and passages.are_apart(found)
    and found.sum(passage => passage.hits) <= 1 << 56
}

spec fn shows(excerpt: Excerpt, passage: Passage, image: [u8]) -> Bool {
  Passage { section, start, end, .. } = passage
  passages.is_in_section(passage, image)
    and excerpt.component == section.component
    and excerpt.bytes == image[start..end]
    and excerpt.is_cut_before == text_run.ends_with_char(image[section.start..start])
    and excerpt.is_cut_after == text_run.starts_with_char(image[end..section.end])
}

spec fn Line.offsets(self) -> List<Size> { [@offset] + @also_at }

spec fn is_real(line: Line, found: [Passage], image: [u8]) -> Bool {
  // A line has at least one offset, so it shows some passage.
  claim if result { is_at(line.offset, line.excerpt, found, image) }

  every offset in line.offsets() { is_at(offset, line.excerpt, found, image) }
}

spec fn is_at(offset: Size, excerpt: Excerpt, found: [Passage], image: [u8]) -> Bool {
  any passage in found { passage.start == offset and shows(excerpt, passage, image) }
}

pub spec fn hits_of(component: u32, lines: [Line]) -> Int {
  lines.sum(line => if line.excerpt.component == component { Int(line.hits) } else { 0 })
}

spec fn begins_at(passage: Passage, component: u32, at: Size) -> Bool {
  passage.section.component == component and passage.start == at
}

spec fn times_owed(component: u32, at: Size, found: [Passage]) -> Int {
  opaque

  if found.any(passage => begins_at(passage, component, at)) { 1 } else { 0 }
}

spec fn times_given(component: u32, at: Size, lines: [Line]) -> Int {
  lines.sum(line => if line.excerpt.component == component {
    line.offsets().count_of(at)
  } else {
    0
  })
}
