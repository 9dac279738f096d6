// A slow, plain model of the blocks that --notices adds. It shares no code with the program.

import server/scenarios { CommandResult, run_command }
import ../images
import ./helpers { block, hit_count, with_files }

// What sections are made of. The long ones add up to just under and over a passage's limits.
pub table Piece | bytes: List<u8> {
  gpl           | copy "GPL".bytes
  mixed_gpl     | copy "gPl".bytes
  g             | copy "G".bytes
  pl            | copy "PL".bytes
  x             | copy "x".bytes
  tab           | copy "\t".bytes
  nul           | [0]
  newline       | copy "\n".bytes
  control       | copy "\u{9f}".bytes
  copyright     | copy "©".bytes
  euro          | copy "€".bytes
  smile         | copy "😀".bytes
  lead          | [0xc2]
  trail         | [0xa9]
  ascii_98      | copy "x".repeat(98).bytes
  ascii_199     | copy "x".repeat(199).bytes
  euros_99      | copy "€".repeat(33).bytes
}

// Some markers overlap others, some aren't text, and some begin or end inside a character.
pub table Marker | bytes: [u8] {
  gpl            | "GPL"
  pl             | "PL"
  wide           | "L\0G"
  copyright      | "©"
  then_lead      | ['L', 0xc2]
  trail_then     | [0xa9, 'G']
  euro_start     | [0xe2, 0x82]
  euro_end       | [0x82, 0xac]
  middle         | [0x9f, 0x98]
}

pub type Owner = u32 where it <= 2
pub type Pieces = List<Piece> where it.size <= 10
pub data Part { pieces: Pieces, owner: Owner? }  // A part with no owner is padding.
pub type Parts = List<Part> where it.size <= 5
pub type Shortest = Int where 1 <= it <= 12

// Whether the bytes are exactly one text character.
fn is_char(bytes: [u8]) -> Bool {
  text = bytes.utf8() else return false
  text.char_list()[..] is [char] and (Int(char) is 9 | 32..=126 or Int(char) >= 160)
}

fn has_char(section: [u8], start: Int, end: Int) -> Bool {
  section.slice(start, end) is some(bytes) and is_char(bytes)
}

// Returns each passage's start, end and hits. It marks the bytes that any hit reaches, and which
// of them the same hit joins to the byte before.
fn model_passages(section: [u8], markers: [Marker], ignore_case: Bool) -> List<(Int, Int, Int)> {
  var hits_at = List.filled(section.size, 0)
  var is_reached = List.filled(section.size, false), is_joined = List.filled(section.size, false)

  // The markers have no small letters.
  searched = if ignore_case { section.upper_ascii() } else { copy section }
  for at in 0..section.size {
    for marker in markers {
      if not searched[at..].starts_with(marker.bytes) { continue }
      hits_at[at] += 1
      hit_end = at + marker.bytes.size
      var start = at, end = hit_end
      for back in 1..=100 {
        if has_char(section, at - back, start) { start = at - back }
      }

      for ahead in 1..=200 {
        if has_char(section, end, hit_end + ahead) { end = hit_end + ahead }
      }

      for i in start..end { is_reached[i] = true }
      for i in start + 1..end { is_joined[i] = true }
    }
  }

  var found = List<(Int, Int, Int)>(), start = 0
  for end in 1..=section.size {
    if is_joined.get(end) == true { continue }
    if is_reached[start] { found.push((start, end, hits_at[start..end].sum())) }
    start = end
  }

  found
}

// Of the pieces' characters, just the controls are escaped.
fn model_words(section: [u8], start: Int, end: Int) -> Text {
  var words = "\"", at = start
  while at < end {
    size = [1, 2, 3, 4].first_where(n => at + n <= end and is_char(section[at..at + n]))
    if size is some(n) and section[at] != '\t' {
      words.add(section[at..at + n].utf8_lossy())
      at += n
    } else {
      words.add("\\x{section[at].hex(2)}")
      at += 1
    }
  }

  before = if [1, 2, 3, 4].any(n => has_char(section, start - n, start)) { "..." } else { "" }
  after = if [1, 2, 3, 4].any(n => has_char(section, end, end + n)) { "..." } else { "" }
  "{before}{words}\"{after}"
}

data Seen { component: Int, offset: Int, hits: Int, words: Text, is_notice: Bool }

fn model_lines(seen: [Seen]) -> List<Text> {
  var lines = List<Text>()
  for one in seen.sorted_by(one => (one.component, one.offset)) {
    alike = seen.filter(other => other.component == one.component and other.words == one.words)
    if alike.any(other => other.offset < one.offset) { continue }
    count = hit_count(alike.sum(other => other.hits))
    others = alike.map(other => other.offset).sorted()[1..].map(offset => "0x{offset.hex(8)}")
    also = if others.is_empty() { "" } else { "  also at {others.join(", ")}" }
    lines.push("component {one.component}  0x{one.offset.hex(8)}  {count}  {one.words}{also}")
  }

  lines
}

pub fn expect_model_report(parts: [Part], markers: [Marker], shortest: Int) {
  ignore_case = each(false, true)
  inputs = if ignore_case { "--ignore-case fw markers" } else { "fw markers" }
  body_start = 12 + 12 * parts.count(part => part.owner is not none)
  var body = List<u8>(), entries = List<(Int, Int, Int)>(), seen = List<Seen>()
  for part in parts {
    section = part.pieces.flat_map(piece => copy piece.bytes)
    offset = body_start + body.size
    body.extend(section)
    owner = part.owner else continue
    entries.insert(0, (offset, section.size, Int(owner)))
    for (start, end, hits) in model_passages(section, markers, ignore_case) {
      words = model_words(section, start, end)
      is_notice = end - start >= shortest
      seen.push(Seen { component: owner, offset: offset + start, hits, words, is_notice })
    }
  }

  only_fragments = [0, 1, 2].filter(id => {
    own = seen.filter(one => one.component == id)
    not own.is_empty() and own.all(one => not one.is_notice)
  })

  list = markers.flat_map(marker => concat([marker.bytes, "\n"]))
  with_files(images.with_table(entries, body), list, () => {
    // The four blocks in the middle are those of the plain report, which has its own model.
    (_, rest) = run_command(inputs).stdout.cut_text("\n\n")
    blocks = [
      block("Notices", model_lines(seen.filter(one => one.is_notice))),
      block("Fragments, too short to trust", model_lines(seen.filter(one => not one.is_notice))),
      Text(rest else panic("the plain report has five blocks")),
      block("Components with only fragments", only_fragments.map(id => "component {id}")),
    ]
    expect run_command("--notices --shortest {shortest} {inputs}")
      == CommandResult { stdout: blocks.join("\n") }
  })
}
