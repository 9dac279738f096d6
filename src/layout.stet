// Checks a section table against its image. A Layout is a table that has passed.

import ./section_table { Section }

// What's wrong with an entry of the table, or with two of them.
pub type Fault = past_end(Section) | inside_table(Section) | overlap(Section, Section)

pub data BadTable { faults: List<Fault> }

pub type Layout {
  pub readonly table: List<Section>,
  pub readonly by_offset: List<Section>,  // This leaves out the empty sections.
}
  claim are_apart(@by_offset)
  claim every section in @by_offset { @table.has(section) and section.start < section.end }
  claim every section in @table { section.start == section.end or @by_offset.has(section) }

// Each section ends before any later one starts.
pub spec fn are_apart(sections: [Section]) -> Bool {
  every j in 0..sections.size {
    every i in 0..j { sections[i].end <= sections[j].start }
  }
}

spec fn share_a_byte(a: Section, b: Section) -> Bool { max(a.start, b.start) < min(a.end, b.end) }

// Whether the fault is one that this image's table really has.
pub spec fn is_real(fault: Fault, table: [Section], image_size: Int) -> Bool {
  match fault {
    :past_end(section) => table.has(section) and section.end > image_size
    :inside_table(section) =>
      table.has(section) and section.start < min(section.end, 12 + 12 * table.size)
    :overlap(_, _) => is_overlap_in(table, fault)
  }
}

spec fn is_overlap_in(table: [Section], fault: Fault) -> Bool {
  fault is :overlap(a, b)
    and table.has(a)
    and table.has(b)
    and a.number != b.number
    and share_a_byte(a, b)
}

spec fn names_overlap(faults: [Fault], section: Section) -> Bool {
  any fault in faults { fault is :overlap(a, b) and (a == section or b == section) }
}

// Whether each entry that's at fault is named, for each way in which it's at fault.
pub spec fn names_all(faults: [Fault], table: [Section], image_size: Int) -> Bool {
  every section in table {
    (section.end <= image_size or faults.has(:past_end(section)))
      and (section.start >= min(section.end, 12 + 12 * table.size)
        or faults.has(:inside_table(section)))
      and every other in table {
        if other.number != section.number and share_a_byte(section, other) {
          names_overlap(faults, section)
        }
      }
  }
}

pub fn Layout.of(image: [u8]) -> Layout {
  claim if succeeds { section_table.is_table_of(image, result.table) }

  // An image is accepted only if there's no entry to name.
  claim if succeeds { names_all([], result.table, image.size) }

  // It's rejected only for a bad header or a real fault, and then every offending entry is named.
  claim if section_table.read(image) returns table {
    succeeds
      or (fails BadTable { faults }
        and faults.size > 0
        and (every fault in faults { is_real(fault, table, image.size) })
        and names_all(faults, table, image.size))
  }

  table = section_table.read(image)
  var by_offset = table.filter(section => section.start < section.end)
  by_offset.sort_by_int(section => section.start)

  faults = out_of_bounds(table, image.size) + overlaps(by_offset)
  if not faults.is_empty() { fail BadTable { faults } }
  Layout { table, by_offset }
}

// Returns the sections that have any of the bytes from `start` up to `end`, in order of offset.
pub fn Layout.touching(self, start: Size, end: Size) -> [Section] {
  require start < end
  claim every section in result { @table.has(section) and touches(section, start, end) }
  claim every section in @table {
    if touches(section, start, end) { result.has(section) }
  }

  claim are_apart(result)

  first = @by_offset.partition_point(section => section.end <= start)
  rest = @by_offset[first..]

  // A hit touches few sections, so walking to the last is quicker than another binary search.
  rest[..rest.find_where(section => section.start >= end) else rest.size]
}

pub spec fn touches(section: Section, start: Int, end: Int) -> Bool {
  max(section.start, start) < min(section.end, end)
}

fn out_of_bounds(table: [Section], image_size: Size) -> List<Fault> {
  require table.size <= u32.max_value()

  table_end = section_table.table_end(table.size)
  past_end = table.filter(section => section.end > image_size)
  inside_table = table.filter(section => section.start < min(section.end, table_end))
  past_end.map(section => Fault.past_end(section))
    + inside_table.map(section => Fault.inside_table(section))
}

// Pairs each section with the earlier one that reaches furthest, if they overlap. That names every
// section that overlaps any other, without listing all the pairs, which could number billions.
fn overlaps(by_offset: [Section]) -> List<Fault> {
  proved require every section in by_offset { section.start < section.end }
  proved require every j in 0..by_offset.size {
    every i in 0..j {
      by_offset[i].start <= by_offset[j].start and by_offset[i].number != by_offset[j].number
    }
  }

  claim every fault in result { is_overlap_in(by_offset, fault) }
  claim names_overlaps_before(by_offset.size, by_offset, result)

  if by_offset.is_empty() { return [] }
  var faults = List<Fault>(), furthest: Size = 0
  for index in 1..by_offset.size {
    invariant furthest < index
    invariant every i in 0..index { by_offset[i].end <= by_offset[furthest].end }

    // Any other section that could overlap a later one has been named already.
    invariant every i in 0..index {
      i == furthest
        or by_offset[i].end <= by_offset[index - 1].start
        or names_overlap(faults, by_offset[i])
    }

    section = by_offset[index]
    if section.start < by_offset[furthest].end {
      faults.push(:overlap(by_offset[furthest], section))
    }

    if section.end > by_offset[furthest].end { furthest = index }
  }

  faults
}

spec fn names_overlaps_before(end: Int, by_offset: [Section], faults: [Fault]) -> Bool {
  every j in 0..min(end, by_offset.size) {
    every i in 0..j {
      if by_offset[i].end > by_offset[j].start {
        names_overlap(faults, by_offset[i]) and names_overlap(faults, by_offset[j])
      }
    }
  }
}
