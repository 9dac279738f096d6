// Credits each hit to a component, or to none.

import ./layout { Layout }
import ./plain_scan { Hit }
import ./section_table { Section }

pub data Credit { hit: Hit, section: Section }

pub data Findings {
  credited: List<Credit>,
  straddling: List<Hit>,
  outside: List<Hit>,  // These are wholly in the header, the table or padding.
}

type Place = inside(Section) | straddling | outside

spec fn lies_inside(hit: Hit, section: Section) -> Bool {
  section.start <= hit.start and hit.end <= section.end
}

spec fn is_inside_one(hit: Hit, table: [Section]) -> Bool {
  any section in table { lies_inside(hit, section) }
}

// Whether a section that has any bytes starts or ends between two of the hit's.
spec fn straddles(hit: Hit, table: [Section]) -> Bool {
  any section in table {
    section.start < section.end
      and (hit.start < section.start < hit.end or hit.start < section.end < hit.end)
  }
}

fn place_of(hit: Hit, sections: Layout) -> Place {
  require hit.start < hit.end
  claim (result is :inside(_)) == is_inside_one(hit, sections.table)
  claim (result is :straddling) == straddles(hit, sections.table)
  claim if result is :inside(section) { sections.table.has(section) and lies_inside(hit, section) }

  match sections.touching(hit.start, hit.end) {
    [] => :outside
    [section] if section.start <= hit.start and hit.end <= section.end => :inside(section)
    else => :straddling
  }
}

pub fn Findings.of(hits: [Hit], sections: Layout) -> Findings {
  proved require every hit in hits { hit.start < hit.end }
  claim result.credited.map(credit => credit.hit)
    == hits.filter(hit => is_inside_one(hit, sections.table))
  claim result.straddling == hits.filter(hit => straddles(hit, sections.table))
  claim result.outside == hits.filter(
    hit => not is_inside_one(hit, sections.table) and not straddles(hit, sections.table)
  )

  // No component is credited with bytes that aren't its own.
  claim every credit in result.credited {
    sections.table.has(credit.section)
      and lies_inside(credit.hit, credit.section)
      and not straddles(credit.hit, sections.table)
  }

  // The credited hits stay in order.
  claim if plain_scan.are_by_offset(hits) {
    every j in 0..result.credited.size {
      every i in 0..j { result.credited[i].hit.start <= result.credited[j].hit.start }
    }
  }

  // No hit is dropped or listed twice.
  claim result.credited.size + result.straddling.size + result.outside.size == hits.size

  var credited = List<Credit>(), straddling = List<Hit>(), outside = List<Hit>()
  for hit in hits {
    match place_of(hit, sections) {
      :inside(section) => credited.push(Credit { hit, section })
      :straddling => straddling.push(hit)
      :outside => outside.push(hit)
    }
  }

  Findings { credited, straddling, outside }
}

// Returns the number of hits for each component of the table, in order of id.
pub fn count_by_component(credited: [Credit], table: [Section]) -> Map<u32, Int> {
  proved require every credit in credited { table.has(credit.section) }
  claim every id: u32 {
    result.has(id) == table.any(section => section.component == id)
  }

  claim every id, count in result {
    count == credited.count(credit => credit.section.component == id)
  }

  var counts = Map<u32, Int>()
  for id in table.map(section => section.component).sorted() { counts[id] = 0 }
  for credit in credited { counts.increment(credit.section.component) }
  counts
}

pub fn without_notice(counts: Map<u32, Int>) -> List<u32> {
  claim every id: u32 { result.has(id) == (counts.get(id) == 0) }

  var ids = List<u32>()
  for id, count in counts {
    if count == 0 { ids.push(id) }
  }

  ids
}
