// How the marker list is read, why it's refused, and which of its markers get a warning.

import server/scenarios { CommandResult, run_command }
import ../images
import ../marker_list { BadList }
import ./helpers {
  expect_outcome, expect_report, list_refusal, refusal, sample_image, sample_markers, with_files,
}
import ./report_model { Marker, Part, Symbol, are_alike, bytes_of, model, shown }

// An image of components 1 and 2. The first starts at 0x24.
fn two_components(first: [u8], second: [u8]) -> List<u8> {
  entries = [(0x24, first.size, 1), (0x24 + first.size, second.size, 2)]
  images.with_table(entries, concat([first, second]))
}

test "a blank list is refused by its name" with scenarios {
  with_files(sample_image(), sample_markers, () => {
    scenarios.write_file("blank", "\n")
    expect run_command("fw blank") == refusal(2, ["can't use blank: it has no markers"])
  })
}

test "a list whose markers couldn't match says how to mend it" with scenarios {
  (list, reason) = each(
    (concat([[0xff, 0xfe], "G", [0]]), BadList.utf16),
    (concat(["GPL\rMIT"]), BadList.stray_cr),
    (concat(["GPL\n", [0xef, 0xbb, 0xbf], "MIT"]), BadList.stray_mark),
    (concat(["GPL\r\n", [0x1a]]), BadList.stray_ctrl_z),
    (concat(["G\0P\0L\0\n\0"]), BadList.outer_nul),
  )
  with_files(sample_image(), list, () => {
    expect run_command("fw markers") == list_refusal(reason)
  })
}

test "a list that has a marker of one byte is refused" with scenarios {
  expect_outcome(
    each("", "--ignore-case --notices"),
    two_components("Copyright Acme\0", "Main #2\0"),
    each(
      concat(["Copyright\nM"]),
      concat(["Copyright\r\n#\r\nMIT License\r\n"]),
      concat(["Copyright\r\n", [0xa9], "\r\n"]),
    ),
    list_refusal(:single_byte),
  )
}

test "of a list's several faults just one is given, and before any of the image's" with scenarios {
  var unknown_version = images.with_table([], "")
  unknown_version.store_le32(4, 2)
  expect_outcome("", unknown_version, "M\nGPL\u{1a}\nMIT\rBSD\n", list_refusal(:stray_ctrl_z))

  image = images.with_table([(0x18, 3, 1)], "GPL")
  expect_outcome("", image, "MIT\rBSD\nGPL\0\n", list_refusal(:outer_nul))
}

test "a list may be saved on Windows, and has no comments" with scenarios {
  stdout = """
    Hits: 3
      0x00000024  "#1"  section 0 (component 1)
      0x00000027  "--"  section 0 (component 1)
      0x00000028  "--"  section 0 (component 1)

    Straddling a section boundary, counted for no component: 0

    Outside every section, counted for no component: 0

    Components: 2
      component 1: 3 hits
      component 2: 0 hits

    Components with no notice: 1
      component 2

    """
  expect_report("", two_components("#1 ---", "plain"), "\u{feff}#1\r\n\r\n--\r\n#1\r\n", stdout)
}

test "a line of no-break or zero-width spaces is blank" with scenarios {
  image = two_components("© Acme\0", "10\u{a0}kB \u{200b}\u{a0}\t\0")
  stdout = """
    Hits: 1
      0x00000024  "©"  section 0 (component 1)

    Straddling a section boundary, counted for no component: 0

    Outside every section, counted for no component: 0

    Components: 2
      component 1: 1 hit
      component 2: 0 hits

    Components with no notice: 1
      component 2

    """
  expect_report("", image, "\u{a0}\n©\n \u{200b}\u{a0}\t\r\n\u{200b}", stdout)
}

test "a list of only such lines has no markers" with scenarios {
  image = two_components("Copyright Acme\0", "Main #2\0")
  expect_outcome("", image, "\u{a0}\n\u{200b}\n", list_refusal(:no_markers))
}

// The report when only component 2 has a hit, at 0x30.
fn report_of_second(marker: Str) -> Text {
  """
    Hits: 1
      0x00000030  "{marker}"  section 1 (component 2)

    Straddling a section boundary, counted for no component: 0

    Outside every section, counted for no component: 0

    Components: 2
      component 1: 0 hits
      component 2: 1 hit

    Components with no notice: 1
      component 1

    """
}

test "a marker that ends with a space is searched for as it is, with a warning" with scenarios {
  image = two_components("MIT License\n", "MIT License v2\n")
  expect_outcome("", image, "MIT License \n", CommandResult {
    stdout: report_of_second("MIT License "),
    stderr: "fw-notices: warning: the marker \"MIT License \" ends with a space\n",
  })
}

test "so is one that has a no-break space" with scenarios {
  image = two_components("MIT License\n", "mit\u{a0}license\n")
  expect_outcome("--ignore-case", image, "MIT\u{a0}License\n", CommandResult {
    stdout: report_of_second("MIT\u{a0}License"),
    stderr: "fw-notices: warning: the marker \"MIT\u{a0}License\" has a no-break space\n",
  })
}

test "a warning quotes its marker as the report does, however long or odd" with scenarios {
  marker = concat(["\t\"\\", [0x1b, 0xa9, 0], "\u{200b}\u{202e}\u{a0}", "x".repeat(5000), " "])
  name = "\"\\x09\\\"\\\\\\x1b\\xa9\\x00\u{200b}\\xe2\\x80\\xae\u{a0}{"x".repeat(5000)} \""
  faults = [
    "begins with a tab",
    "ends with a space",
    "has a no-break space",
    "has a zero-width space",
  ]
  with_files(two_components(marker, ""), marker, () => {
    outcome = run_command(each("fw markers", "--notices fw markers"))
    expect outcome.exit_code == 0 and outcome.stdout.contains(name)
    expect outcome.stderr == "fw-notices: warning: the marker {name} {faults.join(" and ")}\n"
  })
}

test "there's no warning without a report" with scenarios {
  with_files(two_components("GPL ", ""), "GPL \n", () => {
    scenarios.write_file("short", two_components("GPL ", "")[..0x26])
    scenarios.write_file("refused", "GPL \nM\n")
    (files, exit_code) = each(("short markers", 1), ("x markers", 2), ("fw refused", 2))
    outcome = run_command(files)
    expect outcome.exit_code == exit_code and not outcome.stderr.contains("warning")
  })
}

// The rest compares whole outcomes with a model, on generated lists.

data Line { marker: Marker, ends_with_cr_lf: Bool }
data ListFile { has_byte_order_mark: Bool, lines: List<Line>, unended_line: Marker }

// Returns the file's bytes, and the markers that its author meant.
fn write_list(file: ListFile, ignore_case: Bool) -> (List<u8>, List<Marker>) {
  var bytes: List<u8> = if file.has_byte_order_mark { [0xef, 0xbb, 0xbf] } else { [] }
  for line in file.lines {
    bytes.extend(bytes_of(line.marker))
    bytes.extend(if line.ends_with_cr_lf { "\r\n" } else { "\n" })
  }

  bytes.extend(bytes_of(file.unended_line))

  var markers = List<Marker>()
  for marker in file.lines.map(line => line.marker) + [file.unended_line] {
    is_repeat = markers.any(earlier => are_alike(bytes_of(earlier), bytes_of(marker), ignore_case))
    if not is_blank(marker) and not is_repeat { markers.push(marker) }
  }

  (bytes, markers)
}

fn is_blank(marker: Marker) -> Bool {
  marker.all(symbol => symbol is :space | :tab | :no_break | :zero_width)
}

fn has_outer_nul(marker: Marker) -> Bool {
  bytes = bytes_of(marker)
  bytes.starts_with([0]) or bytes.ends_with([0])
}

fn is_single_byte(marker: Marker) -> Bool { bytes_of(marker).size == 1 and not is_blank(marker) }

fn is_refused(marker: Marker) -> Bool { has_outer_nul(marker) or is_single_byte(marker) }

fn model_warnings(markers: [Marker]) -> Text {
  var lines = ""
  for marker in markers {
    var faults = List<Text>()
    for (verb, edge) in [("begins", marker[0]), ("ends", marker[marker.size - 1])] {
      if edge is :space | :tab { faults.push("{verb} with a {edge.name}") }
    }

    if marker.has(:no_break) { faults.push("has a no-break space") }
    if marker.has(:zero_width) { faults.push("has a zero-width space") }
    if faults.is_empty() { continue }
    lines.add("fw-notices: warning: the marker \"{shown(marker)}\" {faults.join(" and ")}\n")
  }

  lines
}

fn expect_right_report(parts: [Part], file: ListFile, ignore_case: Bool) {
  (list, markers) = write_list(file, ignore_case)
  (image, stdout) = model(parts, markers, ignore_case)
  with_files(image, list, () => {
    outcome = run_command(if ignore_case { "--ignore-case fw markers" } else { "fw markers" })
    if markers.is_empty() {
      expect outcome == list_refusal(:no_markers)
    } else if markers.any(marker => has_outer_nul(marker)) {
      expect outcome == list_refusal(:outer_nul)
    } else if markers.any(marker => is_single_byte(marker)) {
      expect outcome == list_refusal(:single_byte)
    } else {
      expect outcome == CommandResult { stdout, stderr: model_warnings(markers) }
    }
  })
}

test "the outcome matches a model for any list" (parts: List<Part>, file: ListFile) with scenarios {
  // A long list nearly always has a line that's refused, so it's also tried without those.
  usable = ListFile {
    ..file,
    lines: file.lines.filter(line => not is_refused(line.marker)),
    unended_line: if is_refused(file.unended_line) { [] } else { file.unended_line },
  }

  expect_right_report(parts, each(file, usable), ignore_case: each(false, true))
}

test "a marker is warned of wherever its spaces are, and its repeats aren't" with scenarios {
  symbols: List<Symbol> = [:a, :capital_a, :space, :tab, :no_break, :zero_width]
  first = each(symbols)
  var lines = List<Line>()
  for middle in symbols {
    for last in symbols {
      lines.push(Line { marker: [first, middle, last], ends_with_cr_lf: true })
    }
  }

  file = ListFile { has_byte_order_mark: false, lines: lines + lines, unended_line: [:b, :b] }
  expect_right_report([], file, ignore_case: each(false, true))
}
