// Widens each credited hit to the text around it.

part proofs/passages

import ./findings { Credit }
import ./section_table { Section }
import ./text_run

const max_before = 100
const max_after = 200

// The bytes of the image from `start` up to but not including `end`, and the number of credited
// hits in them.
pub data Passage { section: Section, start: Size, end: Size, hits: Size }

// Returns the passages of hits that are in order of offset, in that order too.
pub fn around_all(credited: [Credit], image: [u8]) -> List<Passage> {
  proved require can_widen(credited, image)

  // The passages are those of the single hits, joined where they share a byte and nowhere else.
  claim are_unions(result, credited.map(credit => around(credit, image)), credited.size)

  // A passage is within a section that was credited with a hit, and shares no byte with another.
  claim every passage in result {
    is_in_section(passage, image) and any credit in credited { holds(passage, credit) }
  }

  claim are_apart(result)

  // Every hit is in a passage of its own section, and is counted there and nowhere else.
  claim every credit in credited {
    any passage in result { holds(passage, credit) }
  }

  claim every passage in result {
    passage.hits == credited.count(credit => holds(passage, credit))
  }

  claim result.sum(passage => passage.hits) == credited.size
  claim every id: u32 {
    hits_of(id, result) == credited.count(credit => credit.section.component == id)
  }

  alone = credited.map(credit => around(credit, image))
  found = joined_up(alone)
  proof counts_each_hit_once(found, alone, credited, credited.size)
  prove every id: u32 {
    hits_of(id, found) == credited.count(credit => credit.section.component == id)
  } by {
    adds_up(id, found, alone, credited, credited.size)
  }

  found
}

// Makes one passage of those that share a byte.
fn joined_up(alone: [Passage]) -> List<Passage> {
  proved require can_join(alone)
  claim are_apart(result) and are_unions(result, alone, alone.size)

  var found = List<Passage>()
  for index, next in alone {
    // The passages so far are the answer for the hits so far.
    invariant are_apart(found) and are_unions(found, alone, index)

    // A hit that begins or ends inside a character has no text on that side. So a later hit's text
    // can reach back over several passages, and an earlier one's can reach further on.
    var passage = next
    while found.last() is some(earlier) and earlier.end > passage.start {
      invariant are_apart(found) and are_unions(found, alone, index + 1 - passage.hits)

      // The passage in hand stands for the run of hits that ends with this one.
      invariant is_union(passage, alone, index + 1)

      passage = joined(earlier, passage)
      _ = found.pop()
    }

    found.push(passage)
  }

  found
}

// Returns the passage that a hit would have by itself.
fn around(credit: Credit, image: [u8]) -> Passage {
  proved require is_inside(credit, image)
  claim is_passage_of(credit, result, image)

  Credit { hit, section } = credit
  before = image[max(section.start, hit.start - max_before)..hit.start]
  after = image[hit.end..min(section.end, hit.end + max_after)]
  Passage {
    section,
    start: hit.start - text_run.trailing_size(before),
    end: hit.end + text_run.leading_size(after),
    hits: 1,
  }
}

fn joined(a: Passage, b: Passage) -> Passage {
  proved require a.hits + b.hits <= 1 << 56

  Passage { ..a, start: min(a.start, b.start), end: max(a.end, b.end), hits: a.hits + b.hits }
}

pub spec fn is_inside(credit: Credit, image: [u8]) -> Bool {
  credit.section.start <= credit.hit.start < credit.hit.end <= credit.section.end <= image.size
}

// The rule for one hit again, with its own numbers, so that a slip in the constants shows.
spec fn is_passage_of(credit: Credit, passage: Passage, image: [u8]) -> Bool {
  Credit { hit, section } = credit
  first = max(section.start, hit.start - 100)
  last = min(section.end, hit.end + 200)
  is_inside(credit, image)
    and passage.section == section
    and passage.hits == 1
    and first <= passage.start <= hit.start
    and hit.end <= passage.end <= last
    and text_run.is_text(image[passage.start..hit.start])
    and text_run.is_text(image[hit.end..passage.end])
    and not text_run.ends_with_char(image[first..passage.start])
    and not text_run.starts_with_char(image[passage.end..last])
}

// The hits are in order, and each is inside a section that no other overlaps.
pub spec fn can_widen(credited: [Credit], image: [u8]) -> Bool {
  (every credit in credited { is_inside(credit, image) }) and every j in 0..credited.size {
    every i in 0..j {
      credited[i].hit.start <= credited[j].hit.start
        and (credited[i].section == credited[j].section
          or credited[i].section.end <= credited[j].section.start)
    }
  }
}

pub spec fn is_in_section(passage: Passage, image: [u8]) -> Bool {
  passage.section.start <= passage.start < passage.end <= passage.section.end <= image.size
}

pub spec fn holds(passage: Passage, credit: Credit) -> Bool {
  passage.section == credit.section
    and passage.start <= credit.hit.start
    and credit.hit.end <= passage.end
}

pub spec fn are_apart(found: [Passage]) -> Bool {
  every j in 0..found.size {
    every i in 0..j { found[i].end <= found[j].start }
  }
}

pub spec fn hits_of(component: u32, found: [Passage]) -> Int {
  found.sum(passage => if passage.section.component == component { Int(passage.hits) } else { 0 })
}

spec fn can_join(alone: [Passage]) -> Bool {
  (every one in alone {
    one.hits == 1 and one.section.start <= one.start < one.end <= one.section.end
  })
    and every j in 0..alone.size {
      every i in 0..j {
        alone[i].start < alone[j].end
          and (alone[i].section == alone[j].section
            or alone[i].section.end <= alone[j].section.start)
      }
    }
}

// Whether the passage is the union of the `passage.hits` passages before `alone[to]`: it has all
// their bytes, and any two neighboring bytes of it are together in one of them.
spec fn is_union(passage: Passage, alone: [Passage], to: Int) -> Bool {
  from = to - passage.hits
  0 <= from < to <= alone.size
    and (every i in from..to {
      alone[i].section == passage.section
        and passage.start <= alone[i].start
        and alone[i].end <= passage.end
    })
    and (any i in from..to { alone[i].start == passage.start })
    and (any i in from..to { alone[i].end == passage.end })
    and every cut in passage.start + 1..passage.end { is_bridged(cut, alone) }
}

spec fn is_bridged(cut: Int, alone: [Passage]) -> Bool {
  any one in alone { one.start < cut < one.end }
}

// Whether `alone[..to]` divides into runs that have these passages as their unions.
spec fn are_unions(found: [Passage], alone: [Passage], to: Int) -> Bool {
  decreases found.size

  last = found.last() else return to == 0
  is_union(last, alone, to) and are_unions(found[..found.size - 1], alone, to - last.hits)
}
