// Gathers each component's passages into the lines of the report, as notices or as fragments.

import ./passages { Passage }
import ./text_run

// What a line shows of a passage. It's cut on a side where its section's text goes on.
pub data Excerpt { component: u32, is_cut_before: Bool, bytes: [u8], is_cut_after: Bool }

// The passages that have this excerpt, with their lowest offset and the sum of their hits.
pub data Line { excerpt: Excerpt, offset: Size, hits: Size }

// Each list is in order of component, and lines are then in order of offset.
pub data Listing { notices: List<Line>, fragments: List<Line>, with_only_fragments: List<u32> }

// The passages have to be in order of offset. One of under `shortest` bytes is a fragment.
pub fn Listing.of(found: [Passage], image: [u8], shortest: Int) -> Listing {
  var lines = gathered(found, image)
  lines.sort_by_int(line => line.excerpt.component)

  notices = lines.filter(line => line.excerpt.bytes.size >= shortest)
  fragments = lines.filter(line => line.excerpt.bytes.size < shortest)
  Listing { with_only_fragments: components_only_in(fragments, notices), notices, fragments }
}

// Returns a line for each different excerpt, in the order of their first passages.
fn gathered(found: [Passage], image: [u8]) -> List<Line> {
  var lines = Map<Excerpt, Line>()
  for passage in found {
    excerpt = excerpt_of(passage, image)
    edit line = lines.get_or_insert(excerpt, Line { excerpt, offset: passage.start, hits: 0 })
    line.hits += passage.hits
  }

  lines.values()
}

fn excerpt_of(passage: Passage, image: [u8]) -> Excerpt {
  Passage { section, start, end, .. } = passage
  Excerpt {
    component: section.component,
    is_cut_before: text_run.last_char_size(image[section.start..start]) is not none,
    bytes: image[start..end],
    is_cut_after: text_run.first_char_size(image[end..section.end]) is not none,
  }
}

fn components_only_in(fragments: [Line], notices: [Line]) -> List<u32> {
  with_notice = Set.of(notices.map(line => line.excerpt.component))
  with_fragment = Set.of(fragments.map(line => line.excerpt.component))
  with_fragment.keys().filter(id => not with_notice.has(id))
}
