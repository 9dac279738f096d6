import ./images

// The faults of a 100-byte image that has these (offset, length) entries, as short phrases.
fn faults_of(spans: [(Int, Int)]) -> List<Text> {
  var image = images.with_table(spans.map(((offset, length)) => (offset, length, 1)), "")
  image.grow_to(100, 0)
  _ = Layout.of(image) catch BadTable(bad) {
    return bad.faults.map(fault => match fault {
      :past_end(section) => "{section.number} past end"
      :inside_table(section) => "{section.number} in table"
      :overlap(a, b) => "{a.number} overlaps {b.number}"
    })
  }

  []
}

test "sections may touch, leave gaps and come in any order" {
  expect faults_of([(90, 10), (48, 12), (60, 20)]).is_empty()
}

test "one byte too far is rejected" {
  expect faults_of([(90, 11)]) == ["0 past end"]
  expect faults_of([(23, 5)]) == ["0 in table"]
  expect faults_of([(60, 10), (50, 11)]) == ["1 overlaps 0"]
}

test "a length that would wrap around in 32 bits is rejected" {
  expect faults_of([(50, 0xffff_ffff)]) == ["0 past end"]
}

test "equal sections overlap, and so do nested ones that aren't neighbors" {
  expect faults_of([(50, 10), (50, 10)]) == ["0 overlaps 1"]
  expect faults_of([(50, 50), (60, 5), (70, 5)]) == ["0 overlaps 1", "0 overlaps 2"]
}

test "an empty section overlaps nothing, but can't be past the end" {
  expect faults_of([(60, 20), (70, 0), (0, 0), (100, 0)]).is_empty()
  expect faults_of([(101, 0)]) == ["0 past end"]
}

test "every kind of fault is reported at once" {
  expect faults_of([(0, 4), (70, 10), (75, 40), (60, 10)])
    == ["2 past end", "0 in table", "1 overlaps 2"]
}

type Offset = Int where 80 <= it <= 102
type Length = Int where 0 <= it <= 8
type Spans = List<(Offset, Length)> where it.size <= 6

test "exactly the entries that share a byte, or have one too many, are named" (spans: Spans) {
  var owners = List.filled(110, 0)
  for (offset, length) in spans {
    for at in offset..offset + length { owners[at] += 1 }
  }

  faults = faults_of(spans.map(((offset, length)) => (Int(offset), Int(length))))
  for number, (offset, length) in spans {
    is_named = faults.any(fault => fault.contains("overlaps") and fault.words().has("{number}"))
    expect is_named == owners[offset..offset + length].any(count => count > 1)
    expect faults.has("{number} past end") == (offset + length > 100)
  }
}
