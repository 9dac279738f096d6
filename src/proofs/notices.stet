// The lemmas that take the lines from giving an offset for each passage to giving it just once.

part of notices

spec fn count_at(component: u32, at: Size, found: [Passage]) -> Int {
  found.count(passage => begins_at(passage, component, at))
}

// Passages have bytes and share none, so no two begin at the same offset.
proof fn each_begins_once(found: [Passage], image: [u8]) {
  require can_list(found, image)
  claim every id: u32 {
    every at: Size { count_at(id, at, found) == times_owed(id, at, found) }
  } by {
    begins_once(id, at, found, image)
  }
}

proof fn begins_once(component: u32, at: Size, found: [Passage], image: [u8]) {
  require passages.are_apart(found),
    every passage in found { passages.is_in_section(passage, image) }
  claim count_at(component, at, found) == times_owed(component, at, found)
  decreases found.size

  if found.size > 0 { begins_once(component, at, found[..found.size - 1], image) }
}
