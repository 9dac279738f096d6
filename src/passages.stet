// Widens each credited hit to the text around it.

import ./findings { Credit }
import ./section_table { Section }
import ./text_run

const max_before = 100
const max_after = 200

// The bytes of the image from `start` up to but not including `end`, and the number of credited
// hits in them.
pub data Passage { section: Section, start: Size, end: Size, hits: Size }

// Returns the passages of hits that are in order of offset, in that order too.
pub fn around_all(credited: [Credit], image: [u8]) -> List<Passage> {
  var found = List<Passage>()
  for credit in credited {
    var passage = around(credit, image)

    // A hit that begins or ends inside a character has no text on that side. So a later hit's text
    // can reach back over several passages, and an earlier one's can reach further on.
    while found.last() is some(earlier) and earlier.end > passage.start {
      passage = joined(earlier, passage)
      _ = found.pop()
    }

    found.push(passage)
  }

  found
}

// Returns the passage that a hit would have by itself.
fn around(credit: Credit, image: [u8]) -> Passage {
  Credit { hit, section } = credit
  before = image[max(section.start, hit.start - max_before)..hit.start]
  after = image[hit.end..min(section.end, hit.end + max_after)]
  Passage {
    section,
    start: hit.start - text_run.trailing_size(before),
    end: hit.end + text_run.leading_size(after),
    hits: 1,
  }
}

fn joined(a: Passage, b: Passage) -> Passage {
  Passage { ..a, start: min(a.start, b.start), end: max(a.end, b.end), hits: a.hits + b.hits }
}
