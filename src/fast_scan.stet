// Finds the same hits as plain_scan, with all the markers in one pass.

import extra/multi_search
import ./plain_scan { Hit }

// The markers, prepared for searching.
pub type Searcher { pub readonly markers: [[u8]], automaton: multi_search.Searcher }

// Returns none if a marker is empty, or if the automaton would take more than 4 GB.
pub fn Searcher.of(markers: [[u8]]) -> Searcher? {
  automaton = try multi_search.compile(markers, :longest, ignore_case: false)
  Searcher { markers, automaton }
}

pub fn scan(image: [u8], markers: [[u8]], searcher: Searcher) -> List<Hit> {
  require searcher.markers == markers
  tested claim same as plain_scan.scan

  var hits = List<Hit>(), at: Size = 0
  var prefixes = List.filled(markers.size, List<Hit>())
  while searcher.automaton.find(image, at) is some(longest) {
    add_hits(markers, longest.index, longest.start, edit prefixes, edit hits)
    at = longest.start + 1
  }

  hits
}

// Adds all the hits at `start`, given the longest one. The others are the markers that it begins
// with, which `prefixes` remembers from the first time that it's found.
fn add_hits(
  markers: [[u8]],
  longest: Size,
  start: Size,
  edit prefixes: [List<Hit>],
  edit hits: List<Hit>,
) {
  if prefixes[longest].is_empty() {
    prefixes[longest] = plain_scan.hits_at(markers[longest], markers, 0)
  }

  for prefix in prefixes[longest] {
    hits.push(Hit { start, end: start + prefix.end, marker: prefix.marker })
  }
}
