// The scan of every byte, which defines what the hits are.

// The marker with this index in the list is at the bytes from `start` up to but not including
// `end`.
pub data Hit { start: Size, end: Size, marker: Size }

// Returns every hit, even those that overlap, by offset and then in the order of the list.
pub fn scan(image: [u8], markers: [[u8]]) -> List<Hit> {
  var hits = List<Hit>()
  for start in 0..image.size { hits.extend(hits_at(image, markers, start)) }
  hits
}

pub fn hits_at(image: [u8], markers: [[u8]], start: Size) -> List<Hit> {
  require start <= image.size

  var hits = List<Hit>()
  for index, marker in markers {
    if image[start..].starts_with(marker) {
      hits.push(Hit { start, end: start + marker.size, marker: index })
    }
  }

  hits
}
