// Finds the same hits as plain_scan, with all the markers in one pass, and skips the sections that
// have none of the markers' bytes, such as erased flash.

import extra/multi_search
import ./byte_set { ByteSet }
import ./plain_scan { Hit }
import ./section_table { Section }

// The markers, prepared for searching.
pub type Searcher { pub readonly markers: [[u8]], automaton: multi_search.Searcher }

// Returns none if a marker is empty, or if the automaton would take more than 4 GB.
pub fn Searcher.of(markers: [[u8]]) -> Searcher? {
  automaton = try multi_search.compile(markers, :longest, ignore_case: false)
  Searcher { markers, automaton }
}

// `sections` only says what may be skipped, so the hits are the same whatever it holds.
pub fn scan(image: [u8], markers: [[u8]], searcher: Searcher, sections: [Section]) -> List<Hit> {
  require searcher.markers == markers
  tested claim same as plain_scan.scan

  var hits = List<Hit>(), at: Size = 0

  // The markers at an offset are those that the longest one there starts with. This has them for
  // each marker that's been found so far.
  var prefixes = List.filled(markers.size, List<Size>())

  for skip in skips(image, markers, sections) {
    // No hit has a byte in the skipped part, so none is cut off by stopping there.
    while searcher.automaton.find(image[..skip.start], at) is some(longest) {
      if prefixes[longest.index].is_empty() {
        prefixes[longest.index] = plain_scan.markers_starting(markers[longest.index], markers)
      }

      plain_scan.add_hits(longest.start, prefixes[longest.index], markers, edit hits)
      at = longest.start + 1
    }

    at = skip.end
  }

  hits
}

data Skip { start: Size, end: Size }

// Returns the parts of the image to pass over, in order. The last is an empty one at its end, so
// that every byte to be searched comes before one of them.
fn skips(image: [u8], markers: [[u8]], sections: [Section]) -> List<Skip> {
  marker_bytes = ByteSet.of(markers)
  var found = List<Skip>(), at: Size = 0
  for section in sections {
    // Stopping at an empty section would lose a hit that passes over it.
    if not (at <= section.start < section.end <= image.size) { continue }
    if marker_bytes.occurs_in(image[section.start..section.end]) { continue }
    found.push(Skip { start: section.start, end: section.end })
    at = section.end
  }

  found.push(Skip { start: image.size, end: image.size })
  found
}
