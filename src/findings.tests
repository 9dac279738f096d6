import ./images

// Component 7 has 100..110 and 110..120, and component 3 has 120..130. After some padding,
// component 5 has 140..142. Component 9 has only an empty section, at 105.
fn sample() -> Layout {
  var image =
    images.with_table([(120, 10, 3), (100, 10, 7), (110, 10, 7), (140, 2, 5), (105, 0, 9)], "")
  image.grow_to(150, 0)
  Layout.of(image)
}

fn hit_at(start: Size, end: Size) -> Hit { Hit { start, end, marker: 0 } }
fn place_at(start: Size, end: Size) -> Place { place_of(hit_at(start, end), sample()) }

test "a hit may fill its section, and an empty section doesn't split it" {
  expect place_at(100, 110) is :inside(Section { number: 1, .. })
  expect place_at(129, 130) is :inside(Section { number: 0, .. })
}

test "one byte over a boundary straddles it" {
  expect place_at(115, 121) == :straddling  // two components
  expect place_at(109, 115) == :straddling  // the same component
  expect place_at(99, 105) == :straddling   // from padding
  expect place_at(125, 131) == :straddling  // into padding
  expect place_at(139, 143) == :straddling  // over a whole section
}

test "a hit in the header or in padding is outside" {
  expect place_at(0, 4) == :outside
  expect place_at(130, 140) == :outside
  expect place_at(142, 150) == :outside
}

test "a component's sections add up, and a straddling hit isn't a notice" {
  sections = sample()
  hits = [hit_at(101, 104), hit_at(111, 114), hit_at(118, 122), hit_at(131, 134), hit_at(140, 142)]
  found = Findings.of(hits, sections)
  expect found.straddling == [hit_at(118, 122)] and found.outside == [hit_at(131, 134)]

  counts = count_by_component(found.credited, sections.table)
  expect counts.keys() == [3, 5, 7, 9] and counts.values() == [0, 1, 2, 0]
  expect without_notice(counts) == [3, 9]
}
