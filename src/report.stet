// Words the report, its warnings, and the reasons for rejecting a table.

import io
import ./findings { Findings }
import ./layout { Fault, Layout }
import ./marker_list
import ./notices { Line, Listing }
import ./passages
import ./plain_scan { Hit }
import ./section_table { Section }

// How the credited hits are shown: each by itself, or in the passages of text around them.
pub type Form = hits | notices(shortest: Int)

// Passes the report to `add`, a line at a time.
pub fn write(
  hits: [Hit],
  sections: Layout,
  markers: [[u8]],
  image: [u8],
  form: Form,
  add: fn([u8]) fails io.Error,
) {
  proved require every hit in hits { hit.start < hit.end and hit.marker < markers.size }
  proved require plain_scan.are_by_offset(hits)
  proved require every section in sections.table { section.end <= image.size }

  // Every hit is classed, and the counts are of all the credited ones, for the whole table.
  claim before Findings.of(classed, within) { classed == hits and identical(within, sections) }
  claim before findings.count_by_component(credited, table) {
    table == sections.table and any Findings.of(_, _) returned all { credited == all.credited }
  }

  claim before findings.without_notice(judged) {
    any findings.count_by_component(_, _) returned counted { identical(judged, counted) }
  }

  claim if succeeds { findings.without_notice called }

  // Passages are listed just when they're asked for, and are those of all the credited hits.
  claim (Listing.of called) == (form is :notices(_))
  claim before passages.around_all(credited, bytes) {
    bytes == image and any Findings.of(_, _) returned all { credited == all.credited }
  }

  claim before Listing.of(listed, bytes, shortest) {
    bytes == image
      and form == :notices(shortest)
      and any passages.around_all(_, _) returned all { listed == all }
  }

  // A component's hits under notices and fragments add up to its count.
  claim after findings.count_by_component(_, _) returned counted {
    every Listing.of(_, _, _) returned listed {
      every id, count in counted {
        notices.hits_of(id, listed.notices) + notices.hits_of(id, listed.fragments) == count
      }
    }
  }

  found = Findings.of(hits, sections)
  names = markers.map(marker => quoted(marker))
  listing: Listing? = match form {
    :hits => none
    :notices(shortest) => Listing.of(passages.around_all(found.credited, image), image, shortest)
  }

  if listing is some(listed) {
    add("Notices: {listed.notices.size}\n")
    for line in listed.notices { add(passage_line(line)) }
    add("\nFragments, too short to trust: {listed.fragments.size}\n")
    for line in listed.fragments { add(passage_line(line)) }
  } else {
    add("Hits: {found.credited.size}\n")
    for credit in found.credited {
      add("  {address(credit.hit.start)}  {names[credit.hit.marker]}  {label(credit.section)}\n")
    }
  }

  add("\nStraddling a section boundary, counted for no component: {found.straddling.size}\n")
  for hit in found.straddling {
    touched = sections.touching(hit.start, hit.end).map(section => label(section)).join(", ")
    add("  {address(hit.start)}  {names[hit.marker]}  {touched}\n")
  }

  add("\nOutside every section, counted for no component: {found.outside.size}\n")
  for hit in found.outside { add("  {address(hit.start)}  {names[hit.marker]}\n") }

  counts = findings.count_by_component(found.credited, sections.table)
  add("\nComponents: {counts.size}\n")
  for id, count in counts { add("  component {id}: {hit_count(count)}\n") }

  missing = findings.without_notice(counts)
  add("\nComponents with no notice: {missing.size}\n")
  for id in missing { add("  component {id}\n") }

  if listing is some(listed) {
    add("\nComponents with only fragments: {listed.with_only_fragments.size}\n")
    for id in listed.with_only_fragments { add("  component {id}\n") }
  }
}

fn passage_line(line: Line) -> Text {
  Line { excerpt, offset, also_at, hits } = line
  words = "{dots(excerpt.is_cut_before)}{quoted(excerpt.bytes)}{dots(excerpt.is_cut_after)}"
  others = other_offsets(also_at)
  "  component {excerpt.component}  {address(offset)}  {hit_count(hits)}  {words}{others}\n"
}

fn other_offsets(offsets: [Size]) -> Text {
  if offsets.is_empty() { return "" }
  "  also at {offsets.map(offset => address(offset)).join(", ")}"
}

fn dots(is_cut: Bool) -> Str {
  if is_cut { "..." } else { "" }
}

fn hit_count(count: Int) -> Text { "{count} {if count == 1 { "hit" } else { "hits" }}" }

// Returns none unless the marker has a space that can't be seen.
pub fn warning(marker: [u8]) -> Text? {
  spaces = marker_list.unseen_spaces(marker)
  if spaces.is_empty() { return none }
  "the marker {quoted(marker)} {spaces.map(space => space.words).join(" and ")}"
}

pub fn describe(fault: Fault, image_size: Size) -> Text {
  match fault {
    :past_end(section) => "{extent(section)} runs past the image's end at {address(image_size)}"
    :inside_table(section) => "{extent(section)} overlaps the header or the section table"
    :overlap(a, b) => "{extent(a)} overlaps {extent(b)}"
  }
}

fn address(offset: Size) -> Text { "0x{offset.hex(8)}" }

fn label(section: Section) -> Text { "section {section.number} (component {section.component})" }

fn extent(section: Section) -> Text {
  "{label(section)} at {address(section.start)}..{address(section.end)}"
}

// Puts the bytes in quotes, with \xNN for each byte that isn't UTF-8 or could upset a terminal.
fn quoted(bytes: [u8]) -> Text {
  var text = "\"", at = 0
  while at < bytes.size {
    if bytes.decode_char(at) is some((char, size)) and not char.is_unsafe_to_print() {
      if char is '"' | '\\' { text.push('\\') }
      text.push_char(char)
      at += size
    } else {
      text.add("\\x{bytes[at].hex(2)}")
      at += 1
    }
  }

  text + "\""
}

expect quoted("© 2027") == `"© 2027"`
expect quoted(`"a\b"`) == `"\"a\\b\""`
expect quoted([0xa9, 0x1b, '\t', 'c', 0, 0xc2]) == `"\xa9\x1b\x09c\x00\xc2"`
