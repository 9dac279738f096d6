// A slow, plain model of the report without --notices. It shares no code with the program.

import ../images
import ./helpers { block, hit_count }

// With so few choices, hits often straddle, overlap and share a component. A part can be skipped if
// no marker has its bytes, which is often so for dots and for erased flash.
pub table Content | bytes: [u8] {
  nothing         | ""
  dots            | ".."
  a               | "a"
  b               | "b"
  both            | "ab.a"
  words           | "b a©A"
  capitals        | "BA"
  wide            | "a\0b"
  pasted          | "a\u{a0}\u{200b}\t"
  erased          | [0xff, 0xff]
}

pub type Owner = u32 where it <= 2
pub type Rank = Int where 0 <= it <= 3

// A part with no owner is padding. The table lists the others by rank, and then backward.
pub data Part { content: Content, owner: Owner?, rank: Rank }

// What markers are made of. A 1 and NULs are in every header, and often end the table.
pub table Symbol | bytes: [u8]  | shown: Str {
  a              | "a"          | "a"
  b              | "b"          | "b"
  capital_a      | "A"          | "A"
  capital_b      | "B"          | "B"
  space          | " "          | " "
  tab            | "\t"         | `\x09`
  no_break       | "\u{a0}"     | "\u{a0}"
  zero_width     | "\u{200b}"   | "\u{200b}"
  dot            | "."          | "."
  copyright      | "©"          | "©"
  erased         | [0xff]       | `\xff`
  nul            | [0]          | `\x00`
  one            | [1]          | `\x01`
  one_as_u32     | [1, 0, 0, 0] | `\x01\x00\x00\x00`
}

pub type Marker = List<Symbol> where it.size <= 3

pub fn bytes_of(marker: Marker) -> List<u8> { marker.flat_map(symbol => copy symbol.bytes) }

pub fn shown(marker: Marker) -> Text { marker.map(symbol => symbol.shown).join("") }

// Whether they're the same, but for the case of the letters from A to Z if that's ignored.
pub fn are_alike(bytes: [u8], others: [u8], ignore_case: Bool) -> Bool {
  alphabets = "ABCDEFGHIJKLMNOPQRSTUVWXYZabcdefghijklmnopqrstuvwxyz".bytes
  if bytes.size != others.size { return false }
  for at, byte in bytes {
    other_case = alphabets.find(byte).map(place => alphabets[(place + 26) % 52])
    if others[at] != byte and not (ignore_case and other_case == others[at]) { return false }
  }

  true
}

// Works out the image and its report, by noting which section has each byte.
pub fn model(parts: [Part], markers: [Marker], ignore_case: Bool = false) -> (List<u8>, Text) {
  listed = List
    .filled_by(parts.size, index => index)
    .filter(index => parts[index].owner is not none)
    .sorted_by(index => (Int(parts[index].rank), -index))
  body_start = 12 + 12 * listed.size
  var body = List<u8>(), entries = List.filled(listed.size, (0, 0, 0)), byte_sections = List<Int?>()
  byte_sections.grow_to(body_start, none)
  for index, part in parts {
    number: Int? = listed.find(index)
    if number is some(n) and part.owner is some(owner) {
      entries[n] = (body_start + body.size, part.content.bytes.size, Int(owner))
    }

    body.extend(part.content.bytes)
    byte_sections.grow_to(body_start + body.size, number)
  }

  image = images.with_table(entries, body)
  var inside = List<Text>(), straddling = List<Text>(), outside = List<Text>(), counts = [0; 3]
  for at in 0..image.size {
    for marker in markers {
      bytes = bytes_of(marker)
      if not are_alike(image[at..].first_items(bytes.size), bytes, ignore_case) { continue }
      var numbers = copy byte_sections[at..at + bytes.size]
      numbers.dedup()
      labels =
        numbers.filter_map(number => number.map(n => "section {n} (component {entries[n].2})"))
      line = "0x{at.hex(8)}  \"{shown(marker)}\"  {labels.join(", ")}"
      match numbers[..] {
        [none] => outside.push(line.trim())
        [some(number)] => {
          inside.push(line)
          counts[entries[number].2] += 1
        }
        else => straddling.push(line)
      }
    }
  }

  ids = [0, 1, 2].filter(id => entries.any(entry => entry.2 == id))
  blocks = [
    block("Hits", inside),
    block("Straddling a section boundary, counted for no component", straddling),
    block("Outside every section, counted for no component", outside),
    block("Components", ids.map(id => "component {id}: {hit_count(counts[id])}")),
    block(
      "Components with no notice",
      ids.filter(id => counts[id] == 0).map(id => "component {id}"),
    ),
  ]
  (image, blocks.join("\n"))
}
