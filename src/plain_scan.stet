// The scan of every byte, which defines what the hits are.

// The marker with this index in the list is at the bytes from `start` up to but not including
// `end`.
pub data Hit { start: Size, end: Size, marker: Size }

// Returns every hit, even those that overlap, by offset and then in the order of the list.
pub fn scan(image: [u8], markers: [[u8]]) -> List<Hit> {
  claim every hit in result { is_real(hit, image, markers) }
  claim has_all_before(image.size, result, image, markers)
  claim are_in_order(result)

  var hits = List<Hit>()
  for start in 0..image.size {
    invariant every hit in hits { is_real(hit, image, markers) and hit.start < start }

    add_hits(start, markers_starting(image[start..], markers), markers, edit hits)
  }

  hits
}

// Returns the index of each marker that the bytes start with.
pub fn markers_starting(bytes: [u8], markers: [[u8]]) -> List<Size> {
  claim every index in result {
    index < markers.size and appears_at(bytes, markers[index], 0)
  }

  claim every index in 0..markers.size {
    if appears_at(bytes, markers[index], 0) { result.has(index) }
  }

  claim every j in 0..result.size {
    every i in 0..j { result[i] < result[j] }
  }

  var indexes = List<Size>()
  for index, marker in markers {
    if bytes.starts_with(marker) { indexes.push(index) }
  }

  indexes
}

pub fn add_hits(start: Size, indexes: [Size], markers: [[u8]], edit hits: List<Hit>) {
  proved require every index in indexes {
    index < markers.size and start + markers[index].size <= 1 << 56
  }

  for index in indexes {
    hits.push(Hit { start, end: start + markers[index].size, marker: index })
  }
}

pub spec fn is_real(hit: Hit, image: [u8], markers: [[u8]]) -> Bool {
  hit.marker < markers.size
    and appears_at(image, markers[hit.marker], hit.start)
    and hit.end == hit.start + markers[hit.marker].size
}

pub spec fn has_all_before(end: Int, hits: [Hit], image: [u8], markers: [[u8]]) -> Bool {
  every start in 0..end {
    every index in 0..markers.size {
      if appears_at(image, markers[index], start) {
        any hit in hits { hit.start == start and hit.marker == index }
      }
    }
  }
}

// The order is strict, so no hit is there twice.
pub spec fn are_in_order(hits: [Hit]) -> Bool {
  every j in 0..hits.size {
    every i in 0..j {
      hits[i].start < hits[j].start
        or (hits[i].start == hits[j].start and hits[i].marker < hits[j].marker)
    }
  }
}

pub spec fn are_by_offset(hits: [Hit]) -> Bool {
  every j in 0..hits.size {
    every i in 0..j { hits[i].start <= hits[j].start }
  }
}
