// The lemmas that take the lines from giving an offset for each passage to giving it just once.

part of notices

spec fn count_at(component: u32, at: Size, found: [Passage]) -> Int {
  found.count(passage => begins_at(passage, component, at))
}

// Passages have bytes and share none, so no two begin at the same offset.
proof fn each_begins_once(found: [Passage], image: [u8]) {
  require can_list(found, image)
  claim every id: u32 {
    every at: Size { count_at(id, at, found) == times_owed(id, at, found) }
  }
}
