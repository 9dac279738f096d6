// The lemmas that tie the fast scan to the plain one.

part of fast_scan

// No hit starts in a skipped part, and one that starts before it also ends before it.
proof fn cut_loses_nothing(image: [u8], markers: [[u8]], skip: Skip, ignore_case: Bool) {
  require can_skip(skip, image, markers, ignore_case), every marker in markers { marker.size > 0 }
  claim has_no_hits(image, markers, skip.start, skip.end, ignore_case)
  claim every start in 0..skip.start {
    every index in 0..markers.size {
      matches_at(image, markers[index], start, ignore_case)
        == matches_at(image[..skip.start], markers[index], start, ignore_case)
    }
  }
}

proof fn no_hits_no_markers(image: [u8], markers: [[u8]], from: Size, to: Size, ignore_case: Bool) {
  require to <= image.size, has_no_hits(image, markers, from, to, ignore_case)
  claim every start in from..to {
    plain_scan.markers_starting(image[start..], markers, ignore_case).is_empty()
  }
}

// The markers at an offset are those that the longest one there starts with.
proof fn longest_decides(
  image: [u8],
  markers: [[u8]],
  start: Size,
  longest: Size,
  ignore_case: Bool,
) {
  require is_longest(image, markers, start, longest, ignore_case)
  claim plain_scan.markers_starting(markers[longest], markers, ignore_case)
    == plain_scan.markers_starting(image[start..], markers, ignore_case)
}
