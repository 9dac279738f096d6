// These tests run the real main on a simulated machine.

import server/scenarios { CommandResult, run_command }
import ./command/helpers {
  block, hit_count, list_refusal, refusal, sample_image, sample_markers, with_files,
}
import ./images
import ./marker_list { BadList }

test "a report with every part" with scenarios {
  stdout = """
    Hits: 3
      0x0000003c  "Copyright"  section 0 (component 7)
      0x00000049  "GPL"  section 0 (component 7)
      0x0000005a  "MIT License"  section 2 (component 12)

    Straddling a section boundary, counted for no component: 1
      0x0000004d  "Copyright"  section 0 (component 7), section 1 (component 3)

    Outside every section, counted for no component: 1
      0x0000006a  "GPL"

    Components: 4
      component 3: 0 hits
      component 7: 2 hits
      component 9: 0 hits
      component 12: 1 hit

    Components with no notice: 2
      component 3
      component 9

    """
  with_files(sample_image(), sample_markers, () => {
    expect run_command("fw markers") == CommandResult { stdout }
  })
}

test "a blank list is refused by its name" with scenarios {
  with_files(sample_image(), sample_markers, () => {
    scenarios.write_file("blank", "\n")
    expect run_command("fw blank") == refusal(2, ["can't use blank: it has no markers"])
  })
}

test "a list whose markers couldn't match says how to mend it" with scenarios {
  (list, reason) = each(
    (concat([[0xff, 0xfe], "G", [0]]), BadList.utf16),
    (concat(["GPL\rMIT"]), BadList.stray_cr),
    (concat(["GPL\n", [0xef, 0xbb, 0xbf], "MIT"]), BadList.stray_mark),
    (concat(["GPL\r\n", [0x1a]]), BadList.stray_ctrl_z),
    (concat(["G\0P\0L\0\n\0"]), BadList.outer_nul),
  )
  with_files(sample_image(), list, () => {
    expect run_command("fw markers") == list_refusal(reason)
  })
}

// With so few choices, hits often straddle, overlap and share a component. A part can be skipped if
// no marker has its bytes, which is often so for dots and for erased flash.
table Content | bytes: [u8] {
  nothing     | ""
  dots        | ".."
  a           | "a"
  b           | "b"
  both        | "ab.a"
  words       | "b a©A"
  capitals    | "BA"
  wide        | "a\0b"
  pasted      | "a\u{a0}\u{200b}\t"
  erased      | [0xff, 0xff]
}

type Owner = u32 where it <= 2
type Rank = Int where 0 <= it <= 3

// A part with no owner is padding. The table lists the others by rank, and then backward.
data Part { content: Content, owner: Owner?, rank: Rank }

// What markers are made of. A 1 and NULs are in every header, and often end the table.
table Symbol | bytes: [u8]  | shown: Str {
  a          | "a"          | "a"
  b          | "b"          | "b"
  capital_a  | "A"          | "A"
  capital_b  | "B"          | "B"
  space      | " "          | " "
  tab        | "\t"         | `\x09`
  no_break   | "\u{a0}"     | "\u{a0}"
  zero_width | "\u{200b}"   | "\u{200b}"
  dot        | "."          | "."
  copyright  | "©"          | "©"
  erased     | [0xff]       | `\xff`
  nul        | [0]          | `\x00`
  one        | [1]          | `\x01`
  one_as_u32 | [1, 0, 0, 0] | `\x01\x00\x00\x00`
}

type Marker = List<Symbol> where it.size <= 3

fn bytes_of(marker: Marker) -> List<u8> { marker.flat_map(symbol => copy symbol.bytes) }

fn shown(marker: Marker) -> Text { marker.map(symbol => symbol.shown).join("") }

fn is_blank(marker: Marker) -> Bool {
  marker.all(symbol => symbol is :space | :tab | :no_break | :zero_width)
}

// Whether they're the same, but for the case of the letters from A to Z if that's ignored.
fn are_alike(bytes: [u8], others: [u8], ignore_case: Bool) -> Bool {
  alphabets = "ABCDEFGHIJKLMNOPQRSTUVWXYZabcdefghijklmnopqrstuvwxyz".bytes
  if bytes.size != others.size { return false }
  for at, byte in bytes {
    other_case = alphabets.find(byte).map(place => alphabets[(place + 26) % 52])
    if others[at] != byte and not (ignore_case and other_case == others[at]) { return false }
  }

  true
}

// Works out the image and its report, by noting which section has each byte.
fn model(parts: [Part], markers: [Marker], ignore_case: Bool = false) -> (List<u8>, Text) {
  listed = List
    .filled_by(parts.size, index => index)
    .filter(index => parts[index].owner is not none)
    .sorted_by(index => (Int(parts[index].rank), -index))
  body_start = 12 + 12 * listed.size
  var body = List<u8>(), entries = List.filled(listed.size, (0, 0, 0)), byte_sections = List<Int?>()
  byte_sections.grow_to(body_start, none)
  for index, part in parts {
    number: Int? = listed.find(index)
    if number is some(n) and part.owner is some(owner) {
      entries[n] = (body_start + body.size, part.content.bytes.size, Int(owner))
    }

    body.extend(part.content.bytes)
    byte_sections.grow_to(body_start + body.size, number)
  }

  image = images.with_table(entries, body)
  var inside = List<Text>(), straddling = List<Text>(), outside = List<Text>(), counts = [0; 3]
  for at in 0..image.size {
    for marker in markers {
      bytes = bytes_of(marker)
      if not are_alike(image[at..].first_items(bytes.size), bytes, ignore_case) { continue }
      var numbers = copy byte_sections[at..at + bytes.size]
      numbers.dedup()
      labels =
        numbers.filter_map(number => number.map(n => "section {n} (component {entries[n].2})"))
      line = "0x{at.hex(8)}  \"{shown(marker)}\"  {labels.join(", ")}"
      match numbers[..] {
        [none] => outside.push(line.trim())
        [some(number)] => {
          inside.push(line)
          counts[entries[number].2] += 1
        }
        else => straddling.push(line)
      }
    }
  }

  ids = [0, 1, 2].filter(id => entries.any(entry => entry.2 == id))
  blocks = [
    block("Hits", inside),
    block("Straddling a section boundary, counted for no component", straddling),
    block("Outside every section, counted for no component", outside),
    block("Components", ids.map(id => "component {id}: {hit_count(counts[id])}")),
    block(
      "Components with no notice",
      ids.filter(id => counts[id] == 0).map(id => "component {id}"),
    ),
  ]
  (image, blocks.join("\n"))
}

test "the whole report matches a simple model" (parts: List<Part>) with scenarios {
  (image, stdout) = model(parts, [[:a, :b, :a], [:a, :b], [:b, :a], [:b, :dot]])
  with_files(image, "aba\nab\nba\nb.", () => {
    expect run_command("fw markers") == CommandResult { stdout }
  })
}

test "a count of a thousand has no comma, like the report's other numbers" with scenarios {
  parts = List.filled(200, Part { content: :both, owner: some(1), rank: 0 })
  markers: List<Marker> = [[:b, :dot], [:a, :b], [:dot, :a], [:a, :b, :dot], [:b, :dot, :a]]
  (image, stdout) = model(parts, markers)
  expect stdout.contains("component 1: 1000 hits")
  with_files(image, "b.\nab\n.a\nab.\nb.a", () => {
    expect run_command("fw markers") == CommandResult { stdout }
  })
}

data Line { marker: Marker, ends_with_cr_lf: Bool }
data ListFile { has_byte_order_mark: Bool, lines: List<Line>, unended_line: Marker }

// Returns the file's bytes, and the markers that its author meant.
fn write_list(file: ListFile, ignore_case: Bool) -> (List<u8>, List<Marker>) {
  var bytes: List<u8> = if file.has_byte_order_mark { [0xef, 0xbb, 0xbf] } else { [] }
  for line in file.lines {
    bytes.extend(bytes_of(line.marker))
    bytes.extend(if line.ends_with_cr_lf { "\r\n" } else { "\n" })
  }

  bytes.extend(bytes_of(file.unended_line))

  var markers = List<Marker>()
  for marker in file.lines.map(line => line.marker) + [file.unended_line] {
    is_repeat = markers.any(earlier => are_alike(bytes_of(earlier), bytes_of(marker), ignore_case))
    if not is_blank(marker) and not is_repeat { markers.push(marker) }
  }

  (bytes, markers)
}

fn has_outer_nul(marker: Marker) -> Bool {
  bytes = bytes_of(marker)
  bytes.starts_with([0]) or bytes.ends_with([0])
}

fn is_single_byte(marker: Marker) -> Bool { bytes_of(marker).size == 1 and not is_blank(marker) }

fn is_refused(marker: Marker) -> Bool { has_outer_nul(marker) or is_single_byte(marker) }

fn model_warnings(markers: [Marker]) -> Text {
  var lines = ""
  for marker in markers {
    var faults = List<Text>()
    for (verb, edge) in [("begins", marker[0]), ("ends", marker[marker.size - 1])] {
      if edge is :space | :tab { faults.push("{verb} with a {edge.name}") }
    }

    if marker.has(:no_break) { faults.push("has a no-break space") }
    if marker.has(:zero_width) { faults.push("has a zero-width space") }
    if faults.is_empty() { continue }
    lines.add("fw-notices: warning: the marker \"{shown(marker)}\" {faults.join(" and ")}\n")
  }

  lines
}

fn expect_right_report(parts: [Part], file: ListFile, ignore_case: Bool) {
  (list, markers) = write_list(file, ignore_case)
  (image, stdout) = model(parts, markers, ignore_case)
  with_files(image, list, () => {
    outcome = run_command(if ignore_case { "--ignore-case fw markers" } else { "fw markers" })
    if markers.is_empty() {
      expect outcome == list_refusal(:no_markers)
    } else if markers.any(marker => has_outer_nul(marker)) {
      expect outcome == list_refusal(:outer_nul)
    } else if markers.any(marker => is_single_byte(marker)) {
      expect outcome == list_refusal(:single_byte)
    } else {
      expect outcome == CommandResult { stdout, stderr: model_warnings(markers) }
    }
  })
}

test "it matches for any list of markers" (parts: List<Part>, file: ListFile) with scenarios {
  // A long list nearly always has a line that's refused, so it's also tried without those.
  usable = ListFile {
    ..file,
    lines: file.lines.filter(line => not is_refused(line.marker)),
    unended_line: if is_refused(file.unended_line) { [] } else { file.unended_line },
  }

  expect_right_report(parts, each(file, usable), ignore_case: each(false, true))
}

test "a marker is warned of wherever its spaces are, and its repeats aren't" with scenarios {
  symbols: List<Symbol> = [:a, :capital_a, :space, :tab, :no_break, :zero_width]
  first = each(symbols)
  var lines = List<Line>()
  for middle in symbols {
    for last in symbols {
      lines.push(Line { marker: [first, middle, last], ends_with_cr_lf: true })
    }
  }

  file = ListFile { has_byte_order_mark: false, lines: lines + lines, unended_line: [:b, :b] }
  expect_right_report([], file, ignore_case: each(false, true))
}

// A letter of the list as it was first typed, and whether it's then retyped in the other case.
data Typed { is_a: Bool, is_capital: Bool, is_retyped: Bool }
type TypedLine = List<Typed> where 2 <= it.size <= 3

fn typed_list(lines: [TypedLine], is_after: Bool) -> Text {
  var list = ""
  for line in lines {
    for letter in line {
      cases = if letter.is_a { "aA" } else { "bB" }
      list.push(cases[if letter.is_capital == (is_after and letter.is_retyped) { 0 } else { 1 }])
    }

    list.add("\n")
  }

  list
}

test "with --ignore-case, retyping the list changes only the report's spelling" (
  parts: List<Part>,
  lines: List<TypedLine>,
) with scenarios {
  (image, _) = model(parts, [])
  with_files(image, typed_list(lines, is_after: false), () => {
    first = run_command("--ignore-case fw markers")
    scenarios.write_file("markers", typed_list(lines, is_after: true))
    second = run_command("--ignore-case fw markers")
    expect first.exit_code == second.exit_code and (first.exit_code == 0) == not lines.is_empty()
    expect first.stdout.lower_ascii() == second.stdout.lower_ascii()
  })
}
