// Finds the same hits as plain_scan, with all the markers in one pass, and skips the sections that
// have none of the markers' bytes, such as erased flash.

part proofs/fast_scan

import extra/multi_search
import ./byte_set { ByteSet }
import ./letter_case { matches_at }
import ./plain_scan { Hit }
import ./prefix_table { PrefixTable }
import ./section_table { Section }

// The markers, prepared for searching.
pub type Searcher {
  pub readonly markers: [[u8]],
  pub readonly ignore_case: Bool,
  automaton: multi_search.Searcher,
}
  claim every marker in @markers { marker.size > 0 }
  claim multi_search.compile(@markers, :longest, @ignore_case) is some(compiled)
    and identical(compiled, @automaton)

// Returns none if a marker is empty, or if the automaton would take more than 4 GB.
pub fn Searcher.of(markers: [[u8]], ignore_case: Bool) -> Searcher? {
  claim if result is some(searcher) {
    searcher.markers == markers and searcher.ignore_case == ignore_case
  }

  claim if result is none {
    markers.any(marker => marker.size == 0)
      or multi_search.compile(markers, :longest, ignore_case) is none
  }

  if markers.any(marker => marker.is_empty()) { return none }
  automaton = try multi_search.compile(markers, :longest, ignore_case)
  Searcher { markers, ignore_case, automaton }
}

// Returns the longest marker at the first offset from `from` that has any.
inline fn Searcher.find(self, text: [u8], from: Size) -> multi_search.Match? {
  proved require from <= text.size
  claim if result is some(found) {
    from <= found.start and is_longest(text, @markers, found.start, found.index, @ignore_case)
  }

  claim if result is some(found) { has_no_hits(text, @markers, from, found.start, @ignore_case) }
  claim if result is none { has_no_hits(text, @markers, from, text.size, @ignore_case) }

  @automaton.find(text, from)
}

// `sections` only says what may be skipped, so the hits are the same whatever it holds.
//
// The searcher holds `markers` and `ignore_case` too. They're passed beside it because a function
// can only claim to be the `same as` plain_scan.scan, and name that one's loop in its invariants,
// if it begins with the same parameters.
pub fn scan(
  image: [u8],
  markers: [[u8]],
  ignore_case: Bool,
  searcher: Searcher,
  sections: [Section],
) -> List<Hit> {
  proved require searcher.markers == markers and searcher.ignore_case == ignore_case
  claim same as plain_scan.scan
  claim every hit in result { plain_scan.is_real(hit, image, markers, ignore_case) }
  claim plain_scan.are_by_offset(result)

  var hits = List<Hit>(), at: Size = 0

  // The markers at an offset are those that the longest one there starts with. This has them for
  // each marker that's been found so far.
  var prefixes = List.filled(markers.size, List<Size>())
  prefix_table = PrefixTable.of(markers, ignore_case)

  all_skips = skips(image, markers, sections, ignore_case)
  for index, skip in all_skips {
    invariant at == if index == 0 { 0 } else { all_skips[index - 1].end }
    invariant hits == plain_scan.scan.after(at).hits
    invariant are_prefixes(prefixes, markers, ignore_case)
    invariant plain_scan.are_by_offset(hits) and every hit in hits { hit.start < at }

    // No hit has a byte in the skipped part, so none is cut off by stopping there.
    while searcher.find(image[..skip.start], at) is some(longest) {
      // The search never enters the skipped part.
      invariant at <= skip.start
      invariant hits == plain_scan.scan.after(at).hits
      invariant are_prefixes(prefixes, markers, ignore_case)
      invariant plain_scan.are_by_offset(hits) and every hit in hits { hit.start < at }

      proof cut_loses_nothing(image, markers, skip, ignore_case)
      prove has_no_hits(image, markers, at, longest.start, ignore_case)
      prove is_longest(image, markers, longest.start, longest.index, ignore_case)
      proof no_hits_no_markers(image, markers, at, longest.start, ignore_case)

      // The plain scan adds nothing at the offsets that the search passed over.
      prove every start in at..=longest.start { plain_scan.scan.after(start).hits == hits }

      if prefixes[longest.index].is_empty() {
        prefixes[longest.index] = prefix_table.markers_starting(markers[longest.index])
      }

      proof longest_decides(image, markers, longest.start, longest.index, ignore_case)
      prove prefixes[longest.index]
        == plain_scan.markers_starting(image[longest.start..], markers, ignore_case)
      plain_scan.add_hits(longest.start, prefixes[longest.index], markers, edit hits)
      at = longest.start + 1
    }

    proof cut_loses_nothing(image, markers, skip, ignore_case)
    prove has_no_hits(image, markers, at, skip.end, ignore_case)
    proof no_hits_no_markers(image, markers, at, skip.end, ignore_case)

    // Nor does it add anything from the last hit to the end of the skipped part.
    prove every start in at..=skip.end { plain_scan.scan.after(start).hits == hits }
    at = skip.end
  }

  hits
}

data Skip { start: Size, end: Size }

// Returns the parts of the image to pass over, in order. The last is an empty one at its end, so
// that every byte to be searched comes before one of them.
fn skips(image: [u8], markers: [[u8]], sections: [Section], ignore_case: Bool) -> List<Skip> {
  claim result.size > 0 and result[result.size - 1].end == image.size
  claim every skip in result { can_skip(skip, image, markers, ignore_case) }
  claim every i in 1..result.size { result[i - 1].end <= result[i].start }

  marker_bytes = ByteSet.of(markers, ignore_case)
  var found = List<Skip>(), at: Size = 0
  for section in sections {
    invariant at <= image.size and every skip in found { skip.end <= at }

    // Stopping at an empty section would lose a hit that passes over it.
    if not (at <= section.start < section.end <= image.size) { continue }
    if marker_bytes.occurs_in(image[section.start..section.end]) { continue }
    found.push(Skip { start: section.start, end: section.end })
    at = section.end
  }

  found.push(Skip { start: image.size, end: image.size })
  found
}

spec fn can_skip(skip: Skip, image: [u8], markers: [[u8]], ignore_case: Bool) -> Bool {
  skip.start <= skip.end <= image.size
    and (skip.start < skip.end or skip.start == image.size)
    and every at in skip.start..skip.end {
      every marker in markers { not letter_case.has_match(marker, image[at], ignore_case) }
    }
}

spec fn has_no_hits(image: [u8], markers: [[u8]], from: Int, to: Int, ignore_case: Bool) -> Bool {
  every start in from..to {
    every index in 0..markers.size { not matches_at(image, markers[index], start, ignore_case) }
  }
}

spec fn is_longest(
  image: [u8],
  markers: [[u8]],
  start: Int,
  longest: Int,
  ignore_case: Bool,
) -> Bool {
  0 <= longest < markers.size
    and matches_at(image, markers[longest], start, ignore_case)
    and every index in 0..markers.size {
      if matches_at(image, markers[index], start, ignore_case) {
        markers[index].size <= markers[longest].size
      }
    }
}

spec fn are_prefixes(prefixes: [List<Size>], markers: [[u8]], ignore_case: Bool) -> Bool {
  prefixes.size == markers.size and every index in 0..markers.size {
    prefixes[index].is_empty()
      or prefixes[index] == plain_scan.markers_starting(markers[index], markers, ignore_case)
  }
}
