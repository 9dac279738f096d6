fn found(image: Str, markers: [Str], ignore_case: Bool = false) -> List<(Int, Int, Int)> {
  hits = scan(image, markers.map(marker => marker.bytes), ignore_case)
  hits.map(hit => (Int(hit.start), Int(hit.end), Int(hit.marker)))
}

test "hits at both ends are found, and a marker that's cut off isn't" {
  expect found("GPL or MIT", ["MIT", "GPL", "MIT0"]) == [(0, 3, 1), (7, 10, 0)]
}

test "markers that overlap, nest or start together are all hits" {
  expect found("aaa", ["aa"]) == [(0, 2, 0), (1, 3, 0)]
  expect found("LGPLv2", ["LGPLv2", "GPL", "LGPL"]) == [(0, 6, 0), (0, 4, 2), (1, 4, 1)]
}

test "case matters" { expect found("gpl", ["GPL"]).is_empty() }

test "when case is ignored, only the letters from A to Z have another" {
  expect found("gpl Gpl", ["GPl"], ignore_case: true) == [(0, 3, 0), (4, 7, 0)]
  expect found("aZ", ["Az"], ignore_case: true) == [(0, 2, 0)]
  expect found("é \{ `", ["É", "[", "@"], ignore_case: true).is_empty()
}
