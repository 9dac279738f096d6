// These tests run the real main on a simulated machine.

import server/scenarios { CommandResult, run_command, start_command }
import ./command/helpers { block, hit_count, list_refusal, refusal, with_files }
import ./images
import ./marker_list { BadList }

const sample_markers = "Copyright\nGPL\nMIT License\n"

// The table ends at 0x3c. Section 3 is erased flash, and the last four bytes are padding.
fn sample_image() -> List<u8> {
  images.with_table([(0x3c, 20, 7), (0x50, 10, 3), (0x5a, 11, 12), (0x65, 4, 9)], concat([
    "Copyright A, GPL Cop",
    "yright B  ",
    "MIT License",
    [0xff, 0xff, 0xff, 0xff],
    " GPL",
  ]))
}

test "a report with every part" with scenarios {
  stdout = """
    Hits: 3
      0x0000003c  "Copyright"  section 0 (component 7)
      0x00000049  "GPL"  section 0 (component 7)
      0x0000005a  "MIT License"  section 2 (component 12)

    Straddling a section boundary, counted for no component: 1
      0x0000004d  "Copyright"  section 0 (component 7), section 1 (component 3)

    Outside every section, counted for no component: 1
      0x0000006a  "GPL"

    Components: 4
      component 3: 0 hits
      component 7: 2 hits
      component 9: 0 hits
      component 12: 1 hit

    Components with no notice: 2
      component 3
      component 9

    """
  with_files(sample_image(), sample_markers, () => {
    expect run_command("fw markers") == CommandResult { stdout }
  })
}

test "a bad table gets no report, and its entries are named" with scenarios {
  image = images.with_table([(0x3c, 8, 1), (0x40, 2, 2), (0x44, 9, 3), (8, 4, 4)], "Copyright GPL")
  with_files(image, sample_markers, () => {
    expect run_command("fw markers") == refusal(1, [
      "image rejected: section 2 (component 3) at 0x00000044..0x0000004d runs past the image's end at 0x00000049",
      "image rejected: section 3 (component 4) at 0x00000008..0x0000000c overlaps the header or the section table",
      "image rejected: section 0 (component 1) at 0x0000003c..0x00000044 overlaps section 1 (component 2) at 0x00000040..0x00000042",
    ])
  })
}

test "each other refusal has its message and its exit code" with scenarios {
  with_files(sample_image(), sample_markers, () => {
    scenarios.write_file("blank", "\n")
    scenarios.write_file("short", sample_image()[..20])
    expect run_command("markers markers")
      == refusal(1, ["image rejected: it doesn't begin with FWIM"])
    expect run_command("short markers")
      == refusal(1, ["image rejected: it ends inside its header or its section table"])
    expect run_command("fw blank") == refusal(2, ["can't use blank: it has no markers"])
    expect run_command(each("x markers", "fw x")) == refusal(2, ["\"x\": no such file or folder"])
    expect run_command("fw").exit_code == 2
  })
}

test "an unknown version is named, even if the table doesn't fit this one" with scenarios {
  version: u32 = each(0, 2, 0x101, 0x0100_0000, 0xffff_ffff)
  var image = sample_image()
  image.store_le32(4, version)
  image.truncate(each(12, image.size))
  with_files(image, sample_markers, () => {
    expect run_command("fw markers")
      == refusal(1, ["image rejected: its layout is version {version}, and only 1 is known"])
  })
}

test "a list whose markers couldn't match says how to mend it" with scenarios {
  (list, reason) = each(
    (concat([[0xff, 0xfe], "G", [0]]), BadList.utf16),
    (concat(["GPL\rMIT"]), BadList.stray_cr),
    (concat(["GPL\n", [0xef, 0xbb, 0xbf], "MIT"]), BadList.stray_mark),
    (concat(["GPL\r\n", [0x1a]]), BadList.stray_ctrl_z),
    (concat(["G\0P\0L\0\n\0"]), BadList.outer_nul),
  )
  with_files(sample_image(), list, () => {
    expect run_command("fw markers") == list_refusal(reason)
  })
}

test "a reader that goes away ends the tool with 141" with scenarios {
  with_files(sample_image(), sample_markers, () => {
    process = start_command("fw markers")
    process.close_output()
    expect process.wait_for_exit(1m) == 141
  })
}

// With so few choices, hits often straddle, overlap and share a component. A part can be skipped if
// no marker has its bytes, which is often so for dots and for erased flash.
table Content | bytes: [u8] {
  nothing     | ""
  dots        | ".."
  a           | "a"
  b           | "b"
  both        | "ab.a"
  words       | "b a©A"
  capitals    | "BA"
  wide        | "a\0b"
  pasted      | "a\u{a0}\u{200b}\t"
  erased      | [0xff, 0xff]
}

type Owner = u32 where it <= 2
type Rank = Int where 0 <= it <= 3

// A part with no owner is padding. The table lists the others by rank, and then backward.
data Part { content: Content, owner: Owner?, rank: Rank }

// What markers are made of. A 1 and NULs are in every header, and often end the table.
table Symbol | bytes: [u8]  | shown: Str {
  a          | "a"          | "a"
  b          | "b"          | "b"
  capital_a  | "A"          | "A"
  capital_b  | "B"          | "B"
  space      | " "          | " "
  tab        | "\t"         | `\x09`
  no_break   | "\u{a0}"     | "\u{a0}"
  zero_width | "\u{200b}"   | "\u{200b}"
  dot        | "."          | "."
  copyright  | "©"          | "©"
  erased     | [0xff]       | `\xff`
  nul        | [0]          | `\x00`
  one        | [1]          | `\x01`
  one_as_u32 | [1, 0, 0, 0] | `\x01\x00\x00\x00`
}

type Marker = List<Symbol> where it.size <= 3

fn bytes_of(marker: Marker) -> List<u8> { marker.flat_map(symbol => copy symbol.bytes) }

fn shown(marker: Marker) -> Text { marker.map(symbol => symbol.shown).join("") }

fn is_blank(marker: Marker) -> Bool {
  marker.all(symbol => symbol is :space | :tab | :no_break | :zero_width)
}

// Whether they're the same, but for the case of the letters from A to Z if that's ignored.
fn are_alike(bytes: [u8], others: [u8], ignore_case: Bool) -> Bool {
  alphabets = "ABCDEFGHIJKLMNOPQRSTUVWXYZabcdefghijklmnopqrstuvwxyz".bytes
  if bytes.size != others.size { return false }
  for at, byte in bytes {
    other_case = alphabets.find(byte).map(place => alphabets[(place + 26) % 52])
    if others[at] != byte and not (ignore_case and other_case == others[at]) { return false }
  }

  true
}

// Works out the image and its report, by noting which section has each byte.
fn model(parts: [Part], markers: [Marker], ignore_case: Bool = false) -> (List<u8>, Text) {
  listed = List
    .filled_by(parts.size, index => index)
    .filter(index => parts[index].owner is not none)
    .sorted_by(index => (Int(parts[index].rank), -index))
  body_start = 12 + 12 * listed.size
  var body = List<u8>(), entries = List.filled(listed.size, (0, 0, 0)), byte_sections = List<Int?>()
  byte_sections.grow_to(body_start, none)
  for index, part in parts {
    number: Int? = listed.find(index)
    if number is some(n) and part.owner is some(owner) {
      entries[n] = (body_start + body.size, part.content.bytes.size, Int(owner))
    }

    body.extend(part.content.bytes)
    byte_sections.grow_to(body_start + body.size, number)
  }

  image = images.with_table(entries, body)
  var inside = List<Text>(), straddling = List<Text>(), outside = List<Text>(), counts = [0; 3]
  for at in 0..image.size {
    for marker in markers {
      bytes = bytes_of(marker)
      if not are_alike(image[at..].first_items(bytes.size), bytes, ignore_case) { continue }
      var numbers = copy byte_sections[at..at + bytes.size]
      numbers.dedup()
      labels =
        numbers.filter_map(number => number.map(n => "section {n} (component {entries[n].2})"))
      line = "0x{at.hex(8)}  \"{shown(marker)}\"  {labels.join(", ")}"
      match numbers[..] {
        [none] => outside.push(line.trim())
        [some(number)] => {
          inside.push(line)
          counts[entries[number].2] += 1
        }
        else => straddling.push(line)
      }
    }
  }

  ids = [0, 1, 2].filter(id => entries.any(entry => entry.2 == id))
  blocks = [
    block("Hits", inside),
    block("Straddling a section boundary, counted for no component", straddling),
    block("Outside every section, counted for no component", outside),
    block("Components", ids.map(id => "component {id}: {hit_count(counts[id])}")),
    block(
      "Components with no notice",
      ids.filter(id => counts[id] == 0).map(id => "component {id}"),
    ),
  ]
  (image, blocks.join("\n"))
}

test "the whole report matches a simple model" (parts: List<Part>) with scenarios {
  (image, stdout) = model(parts, [[:a, :b, :a], [:a, :b], [:b, :a], [:b, :dot]])
  with_files(image, "aba\nab\nba\nb.", () => {
    expect run_command("fw markers") == CommandResult { stdout }
  })
}

test "a count of a thousand has no comma, like the report's other numbers" with scenarios {
  parts = List.filled(200, Part { content: :both, owner: some(1), rank: 0 })
  markers: List<Marker> = [[:b, :dot], [:a, :b], [:dot, :a], [:a, :b, :dot], [:b, :dot, :a]]
  (image, stdout) = model(parts, markers)
  expect stdout.contains("component 1: 1000 hits")
  with_files(image, "b.\nab\n.a\nab.\nb.a", () => {
    expect run_command("fw markers") == CommandResult { stdout }
  })
}

data Line { marker: Marker, ends_with_cr_lf: Bool }
data ListFile { has_byte_order_mark: Bool, lines: List<Line>, unended_line: Marker }

// Returns the file's bytes, and the markers that its author meant.
fn write_list(file: ListFile, ignore_case: Bool) -> (List<u8>, List<Marker>) {
  var bytes: List<u8> = if file.has_byte_order_mark { [0xef, 0xbb, 0xbf] } else { [] }
  for line in file.lines {
    bytes.extend(bytes_of(line.marker))
    bytes.extend(if line.ends_with_cr_lf { "\r\n" } else { "\n" })
  }

  bytes.extend(bytes_of(file.unended_line))

  var markers = List<Marker>()
  for marker in file.lines.map(line => line.marker) + [file.unended_line] {
    is_repeat = markers.any(earlier => are_alike(bytes_of(earlier), bytes_of(marker), ignore_case))
    if not is_blank(marker) and not is_repeat { markers.push(marker) }
  }

  (bytes, markers)
}

fn has_outer_nul(marker: Marker) -> Bool {
  bytes = bytes_of(marker)
  bytes.starts_with([0]) or bytes.ends_with([0])
}

fn is_single_byte(marker: Marker) -> Bool { bytes_of(marker).size == 1 and not is_blank(marker) }

fn is_refused(marker: Marker) -> Bool { has_outer_nul(marker) or is_single_byte(marker) }

fn model_warnings(markers: [Marker]) -> Text {
  var lines = ""
  for marker in markers {
    var faults = List<Text>()
    for (verb, edge) in [("begins", marker[0]), ("ends", marker[marker.size - 1])] {
      if edge is :space | :tab { faults.push("{verb} with a {edge.name}") }
    }

    if marker.has(:no_break) { faults.push("has a no-break space") }
    if marker.has(:zero_width) { faults.push("has a zero-width space") }
    if faults.is_empty() { continue }
    lines.add("fw-notices: warning: the marker \"{shown(marker)}\" {faults.join(" and ")}\n")
  }

  lines
}

fn expect_right_report(parts: [Part], file: ListFile, ignore_case: Bool) {
  (list, markers) = write_list(file, ignore_case)
  (image, stdout) = model(parts, markers, ignore_case)
  with_files(image, list, () => {
    outcome = run_command(if ignore_case { "--ignore-case fw markers" } else { "fw markers" })
    if markers.is_empty() {
      expect outcome == list_refusal(:no_markers)
    } else if markers.any(marker => has_outer_nul(marker)) {
      expect outcome == list_refusal(:outer_nul)
    } else if markers.any(marker => is_single_byte(marker)) {
      expect outcome == list_refusal(:single_byte)
    } else {
      expect outcome == CommandResult { stdout, stderr: model_warnings(markers) }
    }
  })
}

test "it matches for any list of markers" (parts: List<Part>, file: ListFile) with scenarios {
  // A long list nearly always has a line that's refused, so it's also tried without those.
  usable = ListFile {
    ..file,
    lines: file.lines.filter(line => not is_refused(line.marker)),
    unended_line: if is_refused(file.unended_line) { [] } else { file.unended_line },
  }

  expect_right_report(parts, each(file, usable), ignore_case: each(false, true))
}

test "a marker is warned of wherever its spaces are, and its repeats aren't" with scenarios {
  symbols: List<Symbol> = [:a, :capital_a, :space, :tab, :no_break, :zero_width]
  first = each(symbols)
  var lines = List<Line>()
  for middle in symbols {
    for last in symbols {
      lines.push(Line { marker: [first, middle, last], ends_with_cr_lf: true })
    }
  }

  file = ListFile { has_byte_order_mark: false, lines: lines + lines, unended_line: [:b, :b] }
  expect_right_report([], file, ignore_case: each(false, true))
}

// A letter of the list as it was first typed, and whether it's then retyped in the other case.
data Typed { is_a: Bool, is_capital: Bool, is_retyped: Bool }
type TypedLine = List<Typed> where 2 <= it.size <= 3

fn typed_list(lines: [TypedLine], is_after: Bool) -> Text {
  var list = ""
  for line in lines {
    for letter in line {
      cases = if letter.is_a { "aA" } else { "bB" }
      list.push(cases[if letter.is_capital == (is_after and letter.is_retyped) { 0 } else { 1 }])
    }

    list.add("\n")
  }

  list
}

test "with --ignore-case, retyping the list changes only the report's spelling" (
  parts: List<Part>,
  lines: List<TypedLine>,
) with scenarios {
  (image, _) = model(parts, [])
  with_files(image, typed_list(lines, is_after: false), () => {
    first = run_command("--ignore-case fw markers")
    scenarios.write_file("markers", typed_list(lines, is_after: true))
    second = run_command("--ignore-case fw markers")
    expect first.exit_code == second.exit_code and (first.exit_code == 0) == not lines.is_empty()
    expect first.stdout.lower_ascii() == second.stdout.lower_ascii()
  })
}

// An entry's offset is counted from the end of the table, so that it's often near a boundary.
type Shift = Int where -2 <= it <= 12
type Length = Int where 0 <= it <= 5
type Field = near(Shift, Length) | at_zero(Length) | endless(Shift) | last_offset(Length)
data Entry { field: Field, owner: Owner }
type Entries = List<Entry> where it.size <= 6
type BodySize = Int where 0 <= it <= 14

const largest = 0xffff_ffff

// Returns each entry's offset, length and component.
fn place(entries: [Entry]) -> List<(Int, Int, Int)> {
  table_end = 12 + 12 * entries.size
  entries.map(entry => match entry.field {
    :near(shift, length) => (table_end + shift, Int(length), Int(entry.owner))
    :at_zero(length) => (0, Int(length), Int(entry.owner))
    :endless(shift) => (table_end + shift, largest, Int(entry.owner))
    :last_offset(length) => (largest, Int(length), Int(entry.owner))
  })
}

fn has_byte(entry: (Int, Int, Int), at: Int) -> Bool { entry.0 <= at < entry.0 + entry.1 }

// Returns what a rejection has to say, as groups of lines. It needs a line from each group, and may
// have no other. There's a choice only for an entry that overlaps several.
fn owed_lines(entries: [(Int, Int, Int)], image_size: Int) -> List<List<Text>> {
  names = List.filled_by(entries.size, number => {
    (offset, length, component) = entries[number]
    "section {number} (component {component}) at 0x{offset.hex(8)}..0x{(offset + length).hex(8)}"
  })

  table_bytes = List.filled_by(12 + 12 * entries.size, at => at)

  var groups = List<List<Text>>()
  for number, entry in entries {
    name = names[number]
    if entry.0 + entry.1 > image_size {
      groups.push(["{name} runs past the image's end at 0x{image_size.hex(8)}"])
    }

    if table_bytes.any(at => has_byte(entry, at)) {
      groups.push(["{name} overlaps the header or the section table"])
    }

    // If two entries share any byte, they share the first byte of one of them.
    var pairings = List<Text>()
    for other_number, other in entries {
      shares_a_byte = [entry.0, other.0].any(at => has_byte(entry, at) and has_byte(other, at))
      if other_number != number and shares_a_byte {
        pairings.push("{name} overlaps {names[other_number]}")
        pairings.push("{names[other_number]} overlaps {name}")
      }
    }

    if not pairings.is_empty() { groups.push(pairings) }
  }

  groups.map(group => group.map(line => "fw-notices: image rejected: {line}"))
}

fn expect_right_verdict(entries: [(Int, Int, Int)], body_size: Size) {
  image = images.with_table(entries, "G".repeat(body_size))
  groups = owed_lines(entries, image.size)
  with_files(image, "GG", () => {
    outcome = run_command("fw markers")
    lines = outcome.stderr.lines().map(line => Text(line))
    expect outcome.exit_code == if groups.is_empty() { 0 } else { 1 }
    expect outcome.stdout.is_empty() == not groups.is_empty()
    for group in groups { expect group.any(line => lines.has(line)) }
    for line in lines {
      expect groups.any(group => group.has(line)) and lines.count(other => other == line) == 1
    }
  })
}

test "a rejection names every offending entry and no other" (entries: Entries, body_size: BodySize)
    with scenarios {
  expect_right_verdict(place(entries), body_size)
}

// Most of those tables have several faults. These have few or none, and those only by overlapping.
type Spans = List<(BodySize, Length)> where it.size <= 8

test "overlaps are named when they're the only fault" (spans: Spans) with scenarios {
  table_end = 12 + 12 * spans.size
  expect_right_verdict(spans.map(((shift, length)) => (table_end + shift, Int(length), 1)), 19)
}
