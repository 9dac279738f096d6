// Words the report, its warnings, and the reasons for rejecting a table.

import io
import ./findings { Findings }
import ./layout { Fault, Layout }
import ./marker_list
import ./notices { Line }
import ./section_table { Section }
import ./summary { Summary }

// Passes the report to `add`, a line at a time. The sections and the markers are only there to be
// named.
pub fn write(contents: Summary, sections: Layout, markers: [[u8]], add: fn([u8]) fails io.Error) {
  proved require can_name(contents.found, markers.size)

  names = markers.map(marker => quoted(marker))
  var page = Page {}
  if contents.listing is some(listing) {
    page.block("Notices", listing.notices, add, line => passage_line(line))
    page.block("Fragments, too short to trust", listing.fragments, add, line => passage_line(line))
    page.common_blocks(contents, sections, names, add)
    page.block(
      "Components with only fragments",
      listing.with_only_fragments,
      add,
      id => id_line(id),
    )
  } else {
    page.block("Hits", contents.found.credited, add, credit => {
      "  {address(credit.hit.start)}  {names[credit.hit.marker]}  {label(credit.section)}\n"
    })

    page.common_blocks(contents, sections, names, add)
  }
}

// A report that's being written.
type Page { has_blocks: Bool = false }

// Writes a heading with the number of items, and then a line for each. A blank line goes between
// two blocks.
fn Page.block<T>(
  edit self,
  heading: Str,
  items: [T],
  add: fn([u8]) fails io.Error,
  line_for: fn(T) -> Text,
) {
  if @has_blocks { add("\n") }
  @has_blocks = true
  add("{heading}: {items.size}\n")
  for item in items { add(line_for(item)) }
}

// Writes the four blocks that both forms of the report have.
fn Page.common_blocks(
  edit self,
  contents: Summary,
  sections: Layout,
  names: [Text],
  add: fn([u8]) fails io.Error,
) {
  proved require can_name(contents.found, names.size)

  Summary { found, counts, without_notice, .. } = contents
  @block("Straddling a section boundary, counted for no component", found.straddling, add, hit => {
    touched = sections.touching(hit.start, hit.end).map(section => label(section)).join(", ")
    "  {address(hit.start)}  {names[hit.marker]}  {touched}\n"
  })

  @block("Outside every section, counted for no component", found.outside, add, hit => {
    "  {address(hit.start)}  {names[hit.marker]}\n"
  })

  @block("Components", counts.entry_list(), add, count => {
    "  component {count.key}: {hit_count(count.value)}\n"
  })

  @block("Components with no notice", without_notice, add, id => id_line(id))
}

// Whether each hit's marker is in the list, and a straddling hit has bytes to find its sections by.
pub spec fn can_name(found: Findings, marker_count: Int) -> Bool {
  (every credit in found.credited { credit.hit.marker < marker_count })
    and (every hit in found.straddling { hit.marker < marker_count and hit.start < hit.end })
    and every hit in found.outside { hit.marker < marker_count }
}

fn id_line(id: u32) -> Text { "  component {id}\n" }

fn passage_line(line: Line) -> Text {
  Line { excerpt, offset, also_at, hits } = line
  words = "{dots(excerpt.is_cut_before)}{quoted(excerpt.bytes)}{dots(excerpt.is_cut_after)}"
  others = other_offsets(also_at)
  "  component {excerpt.component}  {address(offset)}  {hit_count(hits)}  {words}{others}\n"
}

fn other_offsets(offsets: [Size]) -> Text {
  if offsets.is_empty() { return "" }
  "  also at {offsets.map(offset => address(offset)).join(", ")}"
}

fn dots(is_cut: Bool) -> Str {
  if is_cut { "..." } else { "" }
}

fn hit_count(count: Int) -> Text { "{count} {if count == 1 { "hit" } else { "hits" }}" }

// Returns none unless the marker has a space that can't be seen.
pub fn warning(marker: [u8]) -> Text? {
  spaces = marker_list.unseen_spaces(marker)
  if spaces.is_empty() { return none }
  "the marker {quoted(marker)} {spaces.map(space => space.words).join(" and ")}"
}

pub fn describe(fault: Fault, image_size: Size) -> Text {
  match fault {
    :past_end(section) => "{extent(section)} runs past the image's end at {address(image_size)}"
    :inside_table(section) => "{extent(section)} overlaps the header or the section table"
    :overlap(a, b) => "{extent(a)} overlaps {extent(b)}"
  }
}

fn address(offset: Size) -> Text { "0x{offset.hex(8)}" }

fn label(section: Section) -> Text { "section {section.number} (component {section.component})" }

fn extent(section: Section) -> Text {
  "{label(section)} at {address(section.start)}..{address(section.end)}"
}

// Puts the bytes in quotes, with \xNN for each byte that isn't UTF-8 or could upset a terminal.
fn quoted(bytes: [u8]) -> Text {
  var text = "\"", at = 0
  while at < bytes.size {
    if bytes.decode_char(at) is some((char, size)) and not char.is_unsafe_to_print() {
      if char is '"' | '\\' { text.push('\\') }
      text.push_char(char)
      at += size
    } else {
      text.add("\\x{bytes[at].hex(2)}")
      at += 1
    }
  }

  text + "\""
}

expect quoted("© 2027") == `"© 2027"`
expect quoted(`"a\b"`) == `"\"a\\b\""`
expect quoted([0xa9, 0x1b, '\t', 'c', 0, 0xc2]) == `"\xa9\x1b\x09c\x00\xc2"`
