// These tests run the real main with --notices, on a simulated machine.

import server/scenarios { CommandResult, run_command }
import ./command/helpers { block, expect_report, hit_count, with_files }
import ./images

// The lines of each block.
data Blocks {
  notices: List<Text> = [],
  fragments: List<Text> = [],
  straddling: List<Text> = [],
  outside: List<Text> = [],
  counts: List<Text>,
  no_notice: List<Text> = [],
  only_fragments: List<Text> = [],
}

fn expect_blocks(options: Str, image: [u8], markers: [u8], lines: Blocks) {
  blocks = [
    block("Notices", lines.notices),
    block("Fragments, too short to trust", lines.fragments),
    block("Straddling a section boundary, counted for no component", lines.straddling),
    block("Outside every section, counted for no component", lines.outside),
    block("Components", lines.counts),
    block("Components with no notice", lines.no_notice),
    block("Components with only fragments", lines.only_fragments),
  ]
  expect_report(options, image, markers, blocks.join("\n"))
}

test "notices are shown in their own words" with scenarios {
  image = images.with_table(
    [(0x3c, 32, 7), (0x5c, 16, 3), (0x6c, 16, 12), (0x7c, 8, 9)],
    "Copyright 2026 Acme. GPL-2.0\0Copyright 2025 BoltMIT License" + "\0".repeat(13),
  )
  stdout = """
    Notices: 2
      component 7  0x0000003c  2 hits  "Copyright 2026 Acme. GPL-2.0"
      component 12  0x0000006c  1 hit  "MIT License"

    Fragments, too short to trust: 0

    Straddling a section boundary, counted for no component: 1
      0x00000059  "Copyright"  section 0 (component 7), section 1 (component 3)

    Outside every section, counted for no component: 0

    Components: 4
      component 3: 0 hits
      component 7: 2 hits
      component 9: 0 hits
      component 12: 1 hit

    Components with no notice: 2
      component 3
      component 9

    Components with only fragments: 0

    """
  expect_report("--notices", image, "Copyright\nGPL\nMIT License\n", stdout)
}

test "a component's repeats share a line, even across its sections" with scenarios {
  image = images.with_table(
    [(0x58, 15, 10), (0x4b, 13, 2), (0x30, 27, 10)],
    "GPL-2.0-only\0LGPL-2.1-only\nGPL-2.0-only\0\0GPL-2.0-only\r\n",
  )
  expect_blocks("--notices", image, "GPL\nLGPL\n", Blocks {
    notices: [
      `component 2  0x0000004b  1 hit  "GPL-2.0-only"`,
      `component 10  0x00000030  2 hits  "GPL-2.0-only"  also at 0x00000059`,
      `component 10  0x0000003d  2 hits  "LGPL-2.1-only"`,
    ],
    counts: ["component 2: 1 hit", "component 10: 4 hits"],
  })
}

test "passages that share a line each have their offset on it" with scenarios {
  holders = ["Acme Inc.", "Bolt Ltd.", "Cord plc"]
  body = holders.map(holder => "Copyright (c) 2020\n  {holder}\0").join("")
  expect_blocks("--notices", images.with_table([(0x18, 92, 1)], body), "Copyright\n", Blocks {
    notices: [
      `component 1  0x00000018  3 hits  "Copyright (c) 2020"  also at 0x00000037, 0x00000056`,
    ],
    counts: ["component 1: 3 hits"],
  })
}

test "so do fragments, and a passage of several hits has just one offset" with scenarios {
  image = images.with_table(
    [(0x43, 23, 4), (0x5a, 16, 9), (0x30, 19, 4)],
    "GPL\0GPL-2 or GPL-3\0GPL\0GPL-2 or GPL-3\0GPL\0GPL\0LGPL or GPL\0",
  )
  expect_blocks("--notices", image, "GPL\n", Blocks {
    notices: [
      `component 4  0x00000034  4 hits  "GPL-2 or GPL-3"  also at 0x00000047`,
      `component 9  0x0000005e  2 hits  "LGPL or GPL"`,
    ],
    fragments: [
      `component 4  0x00000030  3 hits  "GPL"  also at 0x00000043, 0x00000056`,
      `component 9  0x0000005a  1 hit  "GPL"`,
    ],
    counts: ["component 4: 7 hits", "component 9: 3 hits"],
  })
}

test "the other offsets come after the dots" with scenarios {
  words = "GPL{"x".repeat(200)}"
  image = images.with_table([(0x18, 410, 1)], "{words}x\0".repeat(2))
  expect_blocks("--notices", image, "GPL\n", Blocks {
    notices: ["component 1  0x00000018  2 hits  \"{words}\"...  also at 0x000000e5"],
    counts: ["component 1: 2 hits"],
  })
}

fn short_passages() -> List<u8> {
  images.with_table(
    [(0x30, 16, 1), (0x40, 15, 2), (0x4f, 2, 3)],
    "\u{1}k©7\u{2}GPL 3 or+\0© Zoë Li\0GPL\u{7f}\0\0",
  )
}

test "a passage of under 10 bytes is a fragment" with scenarios {
  expect_blocks("--notices", short_passages(), "©\nGPL\n", Blocks {
    notices: [`component 2  0x00000040  1 hit  "© Zoë Li"`],
    fragments: [
      `component 1  0x00000031  1 hit  "k©7"`,
      `component 1  0x00000036  1 hit  "GPL 3 or+"`,
      `component 2  0x0000004b  1 hit  "GPL"`,
    ],
    counts: ["component 1: 2 hits", "component 2: 2 hits", "component 3: 0 hits"],
    no_notice: ["component 3"],
    only_fragments: ["component 1"],
  })
}

test "--shortest replaces the 10" with scenarios {
  expect_blocks("--notices --shortest 9", short_passages(), "©\nGPL\n", Blocks {
    notices: [
      `component 1  0x00000036  1 hit  "GPL 3 or+"`,
      `component 2  0x00000040  1 hit  "© Zoë Li"`,
    ],
    fragments: [`component 1  0x00000031  1 hit  "k©7"`, `component 2  0x0000004b  1 hit  "GPL"`],
    counts: ["component 1: 2 hits", "component 2: 2 hits", "component 3: 0 hits"],
    no_notice: ["component 3"],
  })
}

test "--shortest needs --notices, and a whole number from 1 to 1000" with scenarios {
  with_files(short_passages(), "©\nGPL\n", () => {
    for options in ["--shortest 9", "--shortest 10", "--notices --shortest"] {
      expect run_command("{options} fw markers") is CommandResult { exit_code: 2, stdout: "", .. }
    }

    for bad in ["0", "1001", "-1", "9.5", "ten", "", "18446744073709551617"] {
      expect run_command("--notices --shortest={bad} fw markers")
        is CommandResult { exit_code: 2, stdout: "", .. }
    }

    expect run_command("--notices --shortest 1 fw markers").stdout.starts_with("Notices: 4\n")
    expect run_command("--shortest 1000 --notices fw markers").stdout.starts_with("Notices: 0\n")
  })
}

test "a passage is quoted as markers are, and stops at its section's edge" with scenarios {
  image = images.with_table(
    [(0x30, 15, 5), (0x3f, 12, 5), (0x53, 16, 6)],
    "by\t\"Ann\" GPL GPL and GPL v3 or GPL \u{85}see G\0P\0L v2\\x",
  )
  expect_blocks("--notices", image, "GPL\nG\0P\0L\n", Blocks {
    notices: [
      `component 5  0x00000030  1 hit  "by\x09\"Ann\" GPL GP"`,
      `component 5  0x0000003f  1 hit  "L and GPL v3"`,
      `component 6  0x00000055  1 hit  "see G\x00P\x00L v2\\x"`,
    ],
    straddling: [`0x0000003d  "GPL"  section 0 (component 5), section 1 (component 5)`],
    outside: [`0x0000004f  "GPL"`],
    counts: ["component 5: 2 hits", "component 6: 1 hit"],
  })
}

test "dots show where the text goes on" with scenarios {
  first = "{"a".repeat(99)}GPL{"b".repeat(200)}"
  second = "{"d".repeat(100)}GPL{"e".repeat(199)}"
  image = images.with_table([(0x24, 320, 1), (0x164, 304, 2)], "é{first}{"c".repeat(16)}{second}é")
  expect_blocks("--notices", image, "GPL\n", Blocks {
    notices: [
      "component 1  0x00000026  1 hit  ...\"{first}\"...",
      "component 2  0x00000164  1 hit  \"{second}\"...",
    ],
    counts: ["component 1: 1 hit", "component 2: 1 hit"],
  })
}

test "passages that share a byte are one line, and those that touch are two" with scenarios {
  sharing = "GPL{"x".repeat(299)}GPL"
  touching = "GPL{"y".repeat(300)}GPL"
  image = images.with_table([(0x24, 320, 1), (0x164, 306, 2)], sharing + "\0".repeat(15) + touching)
  expect_blocks("--notices", image, "GPL\n", Blocks {
    notices: [
      "component 1  0x00000024  2 hits  \"{sharing}\"",
      "component 2  0x00000164  1 hit  \"GPL{"y".repeat(200)}\"...",
      "component 2  0x0000022f  1 hit  ...\"{"y".repeat(100)}GPL\"",
    ],
    counts: ["component 1: 2 hits", "component 2: 2 hits"],
  })
}

test "--notices changes no refusal" with scenarios {
  with_files(short_passages()[..0x40], "GPL\n", () => {
    (files, exit_code) =
      each(("fw markers", 1), ("markers markers", 1), ("fw fw", 2), ("x markers", 2))
    plain = run_command(files)
    expect plain.exit_code == exit_code and run_command("--notices {files}") == plain
  })
}

// What sections are made of. The long ones add up to just under and over a passage's limits.
table Piece | bytes: List<u8> {
  gpl       | copy "GPL".bytes
  mixed_gpl | copy "gPl".bytes
  g         | copy "G".bytes
  pl        | copy "PL".bytes
  x         | copy "x".bytes
  tab       | copy "\t".bytes
  nul       | [0]
  newline   | copy "\n".bytes
  control   | copy "\u{9f}".bytes
  copyright | copy "©".bytes
  euro      | copy "€".bytes
  smile     | copy "😀".bytes
  lead      | [0xc2]
  trail     | [0xa9]
  ascii_98  | copy "x".repeat(98).bytes
  ascii_199 | copy "x".repeat(199).bytes
  euros_99  | copy "€".repeat(33).bytes
}

// Some markers overlap others, some aren't text, and some begin or end inside a character.
table Marker | bytes: [u8] {
  gpl        | "GPL"
  pl         | "PL"
  wide       | "L\0G"
  copyright  | "©"
  then_lead  | ['L', 0xc2]
  trail_then | [0xa9, 'G']
  euro_start | [0xe2, 0x82]
  euro_end   | [0x82, 0xac]
  middle     | [0x9f, 0x98]
}

type Owner = u32 where it <= 2
type Pieces = List<Piece> where it.size <= 10
data Part { pieces: Pieces, owner: Owner? }  // A part with no owner is padding.
type Parts = List<Part> where it.size <= 5
type Shortest = Int where 1 <= it <= 12

// Whether the bytes are exactly one text character.
fn is_char(bytes: [u8]) -> Bool {
  text = bytes.utf8() else return false
  text.char_list()[..] is [char] and (Int(char) is 9 | 32..=126 or Int(char) >= 160)
}

fn has_char(section: [u8], start: Int, end: Int) -> Bool {
  section.slice(start, end) is some(bytes) and is_char(bytes)
}

// Returns each passage's start, end and hits. It marks the bytes that any hit reaches, and which
// of them the same hit joins to the byte before.
fn model_passages(section: [u8], markers: [Marker], ignore_case: Bool) -> List<(Int, Int, Int)> {
  var hits_at = List.filled(section.size, 0)
  var is_reached = List.filled(section.size, false), is_joined = List.filled(section.size, false)

  // The markers have no small letters.
  searched = if ignore_case { section.upper_ascii() } else { copy section }
  for at in 0..section.size {
    for marker in markers {
      if not searched[at..].starts_with(marker.bytes) { continue }
      hits_at[at] += 1
      hit_end = at + marker.bytes.size
      var start = at, end = hit_end
      for back in 1..=100 {
        if has_char(section, at - back, start) { start = at - back }
      }

      for ahead in 1..=200 {
        if has_char(section, end, hit_end + ahead) { end = hit_end + ahead }
      }

      for i in start..end { is_reached[i] = true }
      for i in start + 1..end { is_joined[i] = true }
    }
  }

  var found = List<(Int, Int, Int)>(), start = 0
  for end in 1..=section.size {
    if is_joined.get(end) == true { continue }
    if is_reached[start] { found.push((start, end, hits_at[start..end].sum())) }
    start = end
  }

  found
}

// Of the pieces' characters, just the controls are escaped.
fn model_words(section: [u8], start: Int, end: Int) -> Text {
  var words = "\"", at = start
  while at < end {
    size = [1, 2, 3, 4].first_where(n => at + n <= end and is_char(section[at..at + n]))
    if size is some(n) and section[at] != '\t' {
      words.add(section[at..at + n].utf8_lossy())
      at += n
    } else {
      words.add("\\x{section[at].hex(2)}")
      at += 1
    }
  }

  before = if [1, 2, 3, 4].any(n => has_char(section, start - n, start)) { "..." } else { "" }
  after = if [1, 2, 3, 4].any(n => has_char(section, end, end + n)) { "..." } else { "" }
  "{before}{words}\"{after}"
}

data Seen { component: Int, offset: Int, hits: Int, words: Text, is_notice: Bool }

fn model_lines(seen: [Seen]) -> List<Text> {
  var lines = List<Text>()
  for one in seen.sorted_by(one => (one.component, one.offset)) {
    alike = seen.filter(other => other.component == one.component and other.words == one.words)
    if alike.any(other => other.offset < one.offset) { continue }
    count = hit_count(alike.sum(other => other.hits))
    others = alike.map(other => other.offset).sorted()[1..].map(offset => "0x{offset.hex(8)}")
    also = if others.is_empty() { "" } else { "  also at {others.join(", ")}" }
    lines.push("component {one.component}  0x{one.offset.hex(8)}  {count}  {one.words}{also}")
  }

  lines
}

fn expect_model_report(parts: [Part], markers: [Marker], shortest: Int) {
  ignore_case = each(false, true)
  inputs = if ignore_case { "--ignore-case fw markers" } else { "fw markers" }
  body_start = 12 + 12 * parts.count(part => part.owner is not none)
  var body = List<u8>(), entries = List<(Int, Int, Int)>(), seen = List<Seen>()
  for part in parts {
    section = part.pieces.flat_map(piece => copy piece.bytes)
    offset = body_start + body.size
    body.extend(section)
    owner = part.owner else continue
    entries.insert(0, (offset, section.size, Int(owner)))
    for (start, end, hits) in model_passages(section, markers, ignore_case) {
      words = model_words(section, start, end)
      is_notice = end - start >= shortest
      seen.push(Seen { component: owner, offset: offset + start, hits, words, is_notice })
    }
  }

  only_fragments = [0, 1, 2].filter(id => {
    own = seen.filter(one => one.component == id)
    not own.is_empty() and own.all(one => not one.is_notice)
  })

  list = markers.flat_map(marker => concat([marker.bytes, "\n"]))
  with_files(images.with_table(entries, body), list, () => {
    // The four blocks in the middle are those of the plain report, which has its own model.
    (_, rest) = run_command(inputs).stdout.cut_text("\n\n")
    blocks = [
      block("Notices", model_lines(seen.filter(one => one.is_notice))),
      block("Fragments, too short to trust", model_lines(seen.filter(one => not one.is_notice))),
      Text(rest else panic("the plain report has five blocks")),
      block("Components with only fragments", only_fragments.map(id => "component {id}")),
    ]
    expect run_command("--notices --shortest {shortest} {inputs}")
      == CommandResult { stdout: blocks.join("\n") }
  })
}

test "the whole report matches a simple model" (parts: Parts, unused: [Marker], shortest: Shortest)
    with scenarios {
  markers = Marker.all.filter(marker => marker == :gpl or not unused.has(marker))
  expect_model_report(parts, each(markers, copy Marker.all), shortest)
}

test "it matches with any two pieces on each side of a hit" with scenarios {
  near = each(Piece.all)
  parts = Piece.all.map(far => Part { pieces: [far, near, :gpl, near, far], owner: some(1) })
  expect_model_report(parts, each([Marker.gpl][..], Marker.all), 10)
}
