// The scan of every byte, which defines what the hits are.

import ./letter_case { matches_at }

// The marker with this index in the list is at the bytes from `start` up to but not including
// `end`.
pub data Hit { start: Size, end: Size, marker: Size }

// Returns every hit, even those that overlap, by offset and then in the order of the list.
pub fn scan(image: [u8], markers: [[u8]], ignore_case: Bool) -> List<Hit> {
  claim every hit in result {
    is_real(hit, image, markers, ignore_case) and hit.start < image.size
  }

  claim has_all(result, image, markers, ignore_case)
  claim are_in_order(result)

  var hits = List<Hit>()
  for start in 0..image.size {
    invariant every hit in hits {
      is_real(hit, image, markers, ignore_case) and hit.start < start
    }

    add_hits(start, markers_starting(image[start..], markers, ignore_case), markers, edit hits)
  }

  hits
}

// Returns the index of each marker that the bytes start with.
pub fn markers_starting(bytes: [u8], markers: [[u8]], ignore_case: Bool) -> List<Size> {
  claim every index in result {
    index < markers.size and matches_at(bytes, markers[index], 0, ignore_case)
  }

  claim every index in 0..markers.size {
    if matches_at(bytes, markers[index], 0, ignore_case) { result.has(index) }
  }

  claim every j in 0..result.size {
    every i in 0..j { result[i] < result[j] }
  }

  var indexes = List<Size>()
  for index, marker in markers {
    is_match = if ignore_case {
      bytes.starts_with_no_case_ascii(marker)
    } else {
      bytes.starts_with(marker)
    }

    if is_match { indexes.push(index) }
  }

  indexes
}

pub fn add_hits(start: Size, indexes: [Size], markers: [[u8]], edit hits: List<Hit>) {
  proved require every index in indexes {
    index < markers.size and start + markers[index].size <= 1 << 56
  }

  for index in indexes {
    hits.push(Hit { start, end: start + markers[index].size, marker: index })
  }
}

pub spec fn is_real(hit: Hit, image: [u8], markers: [[u8]], ignore_case: Bool) -> Bool {
  hit.marker < markers.size
    and matches_at(image, markers[hit.marker], hit.start, ignore_case)
    and hit.end == hit.start + markers[hit.marker].size
}

spec fn has_all(hits: [Hit], image: [u8], markers: [[u8]], ignore_case: Bool) -> Bool {
  every start in 0..image.size {
    every index in 0..markers.size {
      if matches_at(image, markers[index], start, ignore_case) {
        any hit in hits { hit.start == start and hit.marker == index }
      }
    }
  }
}

// The order is strict, so no hit is there twice.
spec fn are_in_order(hits: [Hit]) -> Bool {
  every j in 0..hits.size {
    every i in 0..j { comes_before(hits[i], hits[j]) }
  }
}

spec fn comes_before(a: Hit, b: Hit) -> Bool {
  a.start < b.start or (a.start == b.start and a.marker < b.marker)
}

pub spec fn are_by_offset(hits: [Hit]) -> Bool {
  every j in 0..hits.size {
    every i in 0..j { hits[i].start <= hits[j].start }
  }
}

// When case is ignored, the hits don't depend on the case of the markers' letters.
pub proof fn retyping_keeps_hits(image: [u8], markers: [[u8]], retyped: [[u8]]) {
  require letter_case.are_all_alike(markers, retyped)
  claim scan(image, markers, true) == scan(image, retyped, true)

  hits = scan(image, markers, true)
  others = scan(image, retyped, true)
  same_members_sorted(hits, others, (a, b) => comes_before(a, b))
}
