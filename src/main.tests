// These tests run the real main on a simulated machine.

import server/scenarios { CommandResult, run_command, start_command }
import ./images

const sample_markers = "Copyright\nGPL\nMIT License\n"

// The table ends at 0x3c. Section 3 is erased flash, and the last four bytes are padding.
fn sample_image() -> List<u8> {
  images.with_table([(0x3c, 20, 7), (0x50, 10, 3), (0x5a, 11, 12), (0x65, 4, 9)], concat([
    "Copyright A, GPL Cop",
    "yright B  ",
    "MIT License",
    [0xff, 0xff, 0xff, 0xff],
    " GPL",
  ]))
}

fn with_files(image: [u8], markers: [u8], scene: fn()) {
  scenarios.run(main, autostart: false, files: [("fw", image), ("markers", markers)], scene)
}

fn refusal(exit_code: u8, lines: [Str]) -> CommandResult {
  CommandResult { exit_code, stderr: lines.map(line => "fw-notices: {line}\n").join("") }
}

test "a report with every part" with scenarios {
  stdout = """
    Hits: 3
      0x0000003c  "Copyright"  section 0 (component 7)
      0x00000049  "GPL"  section 0 (component 7)
      0x0000005a  "MIT License"  section 2 (component 12)

    Straddling a section boundary, counted for no component: 1
      0x0000004d  "Copyright"  section 0 (component 7), section 1 (component 3)

    Outside every section, counted for no component: 1
      0x0000006a  "GPL"

    Components: 4
      component 3: 0 hits
      component 7: 2 hits
      component 9: 0 hits
      component 12: 1 hit

    Components with no notice: 2
      component 3
      component 9

    """
  with_files(sample_image(), sample_markers, () => {
    expect run_command("fw markers") == CommandResult { stdout }
  })
}

test "a bad table gets no report, and its entries are named" with scenarios {
  image = images.with_table([(0x3c, 8, 1), (0x40, 2, 2), (0x44, 9, 3), (8, 4, 4)], "Copyright GPL")
  with_files(image, sample_markers, () => {
    expect run_command("fw markers") == refusal(1, [
      "image rejected: section 2 (component 3) at 0x00000044..0x0000004d runs past the image's end at 0x00000049",
      "image rejected: section 3 (component 4) at 0x00000008..0x0000000c overlaps the header or the section table",
      "image rejected: section 0 (component 1) at 0x0000003c..0x00000044 overlaps section 1 (component 2) at 0x00000040..0x00000042",
    ])
  })
}

test "each other refusal has its message and its exit code" with scenarios {
  with_files(sample_image(), sample_markers, () => {
    scenarios.write_file("blank", "\n")
    scenarios.write_file("short", sample_image()[..20])
    expect run_command("markers markers")
      == refusal(1, ["image rejected: it doesn't begin with FWIM"])
    expect run_command("short markers")
      == refusal(1, ["image rejected: it ends inside its header or its section table"])
    expect run_command("fw blank") == refusal(2, ["can't use blank: it has no markers"])
    expect run_command(each("x markers", "fw x")) == refusal(2, ["\"x\": no such file or folder"])
    expect run_command("fw").exit_code == 2
  })
}

test "a reader that goes away ends the tool with 141" with scenarios {
  with_files(sample_image(), sample_markers, () => {
    process = start_command("fw markers")
    process.close_output()
    expect process.wait_for_exit(1m) == 141
  })
}

// With so few choices, hits often straddle, overlap and share a component. No marker has a dot, so
// a part that's all dots can be skipped.
table Content | text: Str {
  nothing     | ""
  dots        | ".."
  a           | "a"
  b           | "b"
  both        | "ab.a"
}

type Owner = u32 where it <= 2
data Part { content: Content, owner: Owner? }  // A part with no owner is padding.

const model_markers: List<Text> = ["aba", "ab", "b"]

// Works out the report by noting which section has each byte. The table lists the parts backward.
fn model(parts: [Part]) -> (List<u8>, Text) {
  count = parts.count(part => part.owner is not none)
  body_start = 12 + 12 * count
  var body = "", entries = List<(Int, Int, Int)>(), byte_sections = List<Int?>()
  byte_sections.grow_to(body_start, none)
  for part in parts {
    var number: Int? = none
    if part.owner is some(owner) {
      entries.insert(0, (body_start + body.size, part.content.text.size, Int(owner)))
      number = count - entries.size
    }

    body.add(part.content.text)
    byte_sections.grow_to(body_start + body.size, number)
  }

  image = images.with_table(entries, body)
  var inside = List<Text>(), straddling = List<Text>(), outside = List<Text>(), counts = [0; 3]
  for at in 0..image.size {
    for marker in model_markers {
      if not image[at..].starts_with(marker) { continue }
      var numbers = copy byte_sections[at..at + marker.size]
      numbers.dedup()
      labels =
        numbers.filter_map(number => number.map(n => "section {n} (component {entries[n].2})"))
      line = "0x{at.hex(8)}  \"{marker}\"  {labels.join(", ")}"
      match numbers[..] {
        [none] => outside.push(line.trim())
        [some(number)] => {
          inside.push(line)
          counts[entries[number].2] += 1
        }
        else => straddling.push(line)
      }
    }
  }

  ids = [0, 1, 2].filter(id => entries.any(entry => entry.2 == id))
  blocks = [
    block("Hits", inside),
    block("Straddling a section boundary, counted for no component", straddling),
    block("Outside every section, counted for no component", outside),
    block("Components", ids.map(id => "component {id}: {counts[id].with_noun("hit", "hits")}")),
    block(
      "Components with no notice",
      ids.filter(id => counts[id] == 0).map(id => "component {id}"),
    ),
  ]
  (image, blocks.join("\n"))
}

fn block(heading: Str, lines: [Text]) -> Text {
  "{heading}: {lines.size}\n" + lines.map(line => "  {line}\n").join("")
}

test "the whole report matches a simple model" (parts: List<Part>) with scenarios {
  (image, stdout) = model(parts)
  with_files(image, model_markers.join("\n"), () => {
    expect run_command("fw markers") == CommandResult { stdout }
  })
}
