// The lemmas that tie the fast scan to the plain one.

part of fast_scan

// No hit starts in a skipped part, and one that starts before it also ends before it.
proof fn cut_loses_nothing(image: [u8], markers: [[u8]], skip: Skip) {
  require can_skip(skip, image, markers), every marker in markers { marker.size > 0 }
  claim has_no_hits(image, markers, skip.start, skip.end)
  claim every start in 0..skip.start {
    every index in 0..markers.size {
      appears_at(image, markers[index], start)
        == appears_at(image[..skip.start], markers[index], start)
    }
  }

  prove every start in 0..skip.end {
    every index in 0..markers.size {
      if appears_at(image, markers[index], start) { start + markers[index].size <= skip.start }
    }
  } by {
    hit_ends_before(image, markers, skip, start, index)
  }
}

proof fn hit_ends_before(image: [u8], markers: [[u8]], skip: Skip, start: Int, index: Int) {
  require can_skip(skip, image, markers), start < skip.end
  require 0 <= index < markers.size,
    markers[index].size > 0,
    appears_at(image, markers[index], start)
  claim start + markers[index].size <= skip.start

  at = max(start, skip.start)
  if at < start + markers[index].size { prove markers[index][at - start] == image[at] }
}

proof fn no_hits_no_markers(image: [u8], markers: [[u8]], from: Size, to: Size) {
  require to <= image.size, has_no_hits(image, markers, from, to)
  claim every start in from..to {
    plain_scan.markers_starting(image[start..], markers).is_empty()
  }
}

// The markers at an offset are those that the longest one there starts with.
proof fn longest_decides(image: [u8], markers: [[u8]], start: Size, longest: Size) {
  require is_longest(image, markers, start, longest)
  claim plain_scan.markers_starting(markers[longest], markers)
    == plain_scan.markers_starting(image[start..], markers)

  prove every index in 0..markers.size {
    appears_at(markers[longest], markers[index], 0) == appears_at(image[start..], markers[index], 0)
  }

  same_members_sorted(
    plain_scan.markers_starting(markers[longest], markers),
    plain_scan.markers_starting(image[start..], markers),
    (a, b) => a < b,
  )
}
