// Works out all that the report says, from the hits. report.stet puts it into words.

import ./findings { Findings }
import ./layout { Layout }
import ./notices { Listing }
import ./passages
import ./plain_scan { Hit }

// How the credited hits are shown: each by itself, or in the passages of text around them.
pub type Form = hits | notices(shortest: Int)

pub data Summary {
  found: Findings,
  listing: Listing?,      // This is none unless the form asks for notices.
  counts: Map<u32, Int>,  // Each component's hits, in order of id.
  without_notice: List<u32>,
}

pub fn Summary.of(hits: [Hit], sections: Layout, image: [u8], form: Form) -> Summary {
  proved require every hit in hits { hit.start < hit.end }
  proved require plain_scan.are_by_offset(hits)
  proved require every section in sections.table { section.end <= image.size }

  // Every hit is classed, and the counts are of all the credited ones, for the whole table.
  claim before Findings.of(classed, within) { classed == hits and identical(within, sections) }
  claim before findings.count_by_component(credited, table) {
    table == sections.table and any Findings.of(_, _) returned all { credited == all.credited }
  }

  claim before findings.without_notice(judged) {
    any findings.count_by_component(_, _) returned counted { identical(judged, counted) }
  }

  claim findings.without_notice called

  // Passages are listed just when they're asked for, and are those of all the credited hits.
  claim (Listing.of called) == (form is :notices(_))
  claim before passages.around_all(credited, bytes) {
    bytes == image and any Findings.of(_, _) returned all { credited == all.credited }
  }

  claim before Listing.of(listed, bytes, shortest) {
    bytes == image
      and form == :notices(shortest)
      and any passages.around_all(_, _) returned all { listed == all }
  }

  // A component's hits under notices and fragments add up to its count.
  claim after findings.count_by_component(_, _) returned counted {
    every Listing.of(_, _, _) returned listed {
      every id, count in counted {
        notices.hits_of(id, listed.notices) + notices.hits_of(id, listed.fragments) == count
      }
    }
  }

  // The summary holds just what those calls returned.
  claim any Findings.of(_, _) returned all { result.found == all }
  claim every Listing.of(_, _, _) returned listed { result.listing == listed }
  claim (result.listing is none) == (form is :hits)
  claim any findings.count_by_component(_, _) returned counted { identical(result.counts, counted) }
  claim any findings.without_notice(_) returned ids { result.without_notice == ids }

  found = Findings.of(hits, sections)
  listing: Listing? = match form {
    :hits => none
    :notices(shortest) => Listing.of(passages.around_all(found.credited, image), image, shortest)
  }

  counts = findings.count_by_component(found.credited, sections.table)
  Summary { found, listing, without_notice: findings.without_notice(counts), counts }
}
