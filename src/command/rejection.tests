// Which images are rejected, and what's said of them.

import server/scenarios { run_command }
import ../images
import ./helpers { expect_outcome, refusal, sample_image, sample_markers, with_files }

test "a bad table gets no report, and its entries are named" with scenarios {
  image = images.with_table([(0x3c, 8, 1), (0x40, 2, 2), (0x44, 9, 3), (8, 4, 4)], "Copyright GPL")
  with_files(image, sample_markers, () => {
    expect run_command("fw markers") == refusal(1, [
      "image rejected: section 2 (component 3) at 0x00000044..0x0000004d runs past the image's end at 0x00000049",
      "image rejected: section 3 (component 4) at 0x00000008..0x0000000c overlaps the header or the section table",
      "image rejected: section 0 (component 1) at 0x0000003c..0x00000044 overlaps section 1 (component 2) at 0x00000040..0x00000042",
    ])
  })
}

test "a section that's one byte past the end is rejected" with scenarios {
  image = images.with_table([(0x24, 4, 1), (0x28, 5, 2)], "GPL GPL ")
  expect_outcome("", image, "GPL\n", refusal(1, [
    "image rejected: section 1 (component 2) at 0x00000028..0x0000002d runs past the image's end at 0x0000002c",
  ]))
}

test "so is one that has the table's last byte" with scenarios {
  expect_outcome("--notices", images.with_table([(0x17, 4, 1)], "GPL "), "GPL\n", refusal(1, [
    "image rejected: section 0 (component 1) at 0x00000017..0x0000001b overlaps the header or the section table",
  ]))
}

test "a bad header gets no report, and says what's wrong with it" with scenarios {
  with_files(sample_image(), sample_markers, () => {
    scenarios.write_file("short", sample_image()[..20])
    expect run_command("markers markers")
      == refusal(1, ["image rejected: it doesn't begin with FWIM"])
    expect run_command("short markers")
      == refusal(1, ["image rejected: it ends inside its header or its section table"])
  })
}

test "an unknown version is named, even if the table doesn't fit this one" with scenarios {
  version: u32 = each(0, 2, 0x101, 0x0100_0000, 0xffff_ffff)
  var image = sample_image()
  image.store_le32(4, version)
  image.truncate(each(12, image.size))
  with_files(image, sample_markers, () => {
    expect run_command("fw markers")
      == refusal(1, ["image rejected: its layout is version {version}, and only 1 is known"])
  })
}

test "an image whose sections overlap is rejected with --ignore-case too" with scenarios {
  with_files(images.with_table([(0x24, 6, 1), (0x28, 4, 2)], "GPL gpl "), "gpl\n", () => {
    outcome = run_command("--ignore-case fw markers")
    expect outcome.exit_code == 1 and outcome.stdout == "" and outcome.stderr.contains("overlaps")
    expect outcome == run_command("fw markers")
  })
}

// The rest compares rejections with a model, on generated tables.

// An entry's offset is counted from the end of the table, so that it's often near a boundary.
type Shift = Int where -2 <= it <= 12
type Length = Int where 0 <= it <= 5
type Field = near(Shift, Length) | at_zero(Length) | endless(Shift) | last_offset(Length)
type Owner = u32 where it <= 2
data Entry { field: Field, owner: Owner }
type Entries = List<Entry> where it.size <= 6
type BodySize = Int where 0 <= it <= 14

const largest = 0xffff_ffff

// Returns each entry's offset, length and component.
fn place(entries: [Entry]) -> List<(Int, Int, Int)> {
  table_end = 12 + 12 * entries.size
  entries.map(entry => match entry.field {
    :near(shift, length) => (table_end + shift, Int(length), Int(entry.owner))
    :at_zero(length) => (0, Int(length), Int(entry.owner))
    :endless(shift) => (table_end + shift, largest, Int(entry.owner))
    :last_offset(length) => (largest, Int(length), Int(entry.owner))
  })
}

fn has_byte(entry: (Int, Int, Int), at: Int) -> Bool { entry.0 <= at < entry.0 + entry.1 }

// Returns what a rejection has to say, as groups of lines. It needs a line from each group, and may
// have no other. There's a choice only for an entry that overlaps several.
fn owed_lines(entries: [(Int, Int, Int)], image_size: Int) -> List<List<Text>> {
  names = List.filled_by(entries.size, number => {
    (offset, length, component) = entries[number]
    "section {number} (component {component}) at 0x{offset.hex(8)}..0x{(offset + length).hex(8)}"
  })

  table_bytes = List.filled_by(12 + 12 * entries.size, at => at)

  var groups = List<List<Text>>()
  for number, entry in entries {
    name = names[number]
    if entry.0 + entry.1 > image_size {
      groups.push(["{name} runs past the image's end at 0x{image_size.hex(8)}"])
    }

    if table_bytes.any(at => has_byte(entry, at)) {
      groups.push(["{name} overlaps the header or the section table"])
    }

    // If two entries share any byte, they share the first byte of one of them.
    var pairings = List<Text>()
    for other_number, other in entries {
      shares_a_byte = [entry.0, other.0].any(at => has_byte(entry, at) and has_byte(other, at))
      if other_number != number and shares_a_byte {
        pairings.push("{name} overlaps {names[other_number]}")
        pairings.push("{names[other_number]} overlaps {name}")
      }
    }

    if not pairings.is_empty() { groups.push(pairings) }
  }

  groups.map(group => group.map(line => "fw-notices: image rejected: {line}"))
}

fn expect_right_verdict(entries: [(Int, Int, Int)], body_size: Size) {
  image = images.with_table(entries, "G".repeat(body_size))
  groups = owed_lines(entries, image.size)
  with_files(image, "GG", () => {
    outcome = run_command("fw markers")
    lines = outcome.stderr.lines().map(line => Text(line))
    expect outcome.exit_code == if groups.is_empty() { 0 } else { 1 }
    expect outcome.stdout.is_empty() == not groups.is_empty()
    for group in groups { expect group.any(line => lines.has(line)) }
    for line in lines {
      expect groups.any(group => group.has(line)) and lines.count(other => other == line) == 1
    }
  })
}

test "a rejection names every offending entry and no other" (entries: Entries, body_size: BodySize)
    with scenarios {
  expect_right_verdict(place(entries), body_size)
}

// Most of those tables have several faults. These have few or none, and those only by overlapping.
type Spans = List<(BodySize, Length)> where it.size <= 8

test "overlaps are named when they're the only fault" (spans: Spans) with scenarios {
  table_end = 12 + 12 * spans.size
  expect_right_verdict(spans.map(((shift, length)) => (table_end + shift, Int(length), 1)), 19)
}
