// These tests run the real main on lists that would give a misleading report, on a simulated
// machine.

import server/scenarios { CommandResult, run_command }
import ./command/helpers { expect_outcome, expect_report, list_refusal, with_files }
import ./images

// An image of components 1 and 2. The first starts at 0x24.
fn two_components(first: [u8], second: [u8]) -> List<u8> {
  entries = [(0x24, first.size, 1), (0x24 + first.size, second.size, 2)]
  images.with_table(entries, concat([first, second]))
}

test "a list that has a marker of one byte is refused" with scenarios {
  expect_outcome(
    each("", "--ignore-case --notices"),
    two_components("Copyright Acme\0", "Main #2\0"),
    each(
      concat(["Copyright\nM"]),
      concat(["Copyright\r\n#\r\nMIT License\r\n"]),
      concat(["Copyright\r\n", [0xa9], "\r\n"]),
    ),
    list_refusal(:single_byte),
  )
}

test "a line of no-break or zero-width spaces is blank" with scenarios {
  image = two_components("© Acme\0", "10\u{a0}kB \u{200b}\u{a0}\t\0")
  stdout = """
    Hits: 1
      0x00000024  "©"  section 0 (component 1)

    Straddling a section boundary, counted for no component: 0

    Outside every section, counted for no component: 0

    Components: 2
      component 1: 1 hit
      component 2: 0 hits

    Components with no notice: 1
      component 2

    """
  expect_report("", image, "\u{a0}\n©\n \u{200b}\u{a0}\t\r\n\u{200b}", stdout)
}

test "a list of only such lines has no markers" with scenarios {
  image = two_components("Copyright Acme\0", "Main #2\0")
  expect_outcome("", image, "\u{a0}\n\u{200b}\n", list_refusal(:no_markers))
}

// The report when only component 2 has a hit, at 0x30.
fn report_of_second(marker: Str) -> Text {
  """
    Hits: 1
      0x00000030  "{marker}"  section 1 (component 2)

    Straddling a section boundary, counted for no component: 0

    Outside every section, counted for no component: 0

    Components: 2
      component 1: 0 hits
      component 2: 1 hit

    Components with no notice: 1
      component 1

    """
}

test "a marker that ends with a space is searched for as it is, with a warning" with scenarios {
  image = two_components("MIT License\n", "MIT License v2\n")
  expect_outcome("", image, "MIT License \n", CommandResult {
    stdout: report_of_second("MIT License "),
    stderr: "fw-notices: warning: the marker \"MIT License \" ends with a space\n",
  })
}

test "so is one that has a no-break space" with scenarios {
  image = two_components("MIT License\n", "mit\u{a0}license\n")
  expect_outcome("--ignore-case", image, "MIT\u{a0}License\n", CommandResult {
    stdout: report_of_second("MIT\u{a0}License"),
    stderr: "fw-notices: warning: the marker \"MIT\u{a0}License\" has a no-break space\n",
  })
}

test "a warning quotes its marker as the report does, however long or odd" with scenarios {
  marker = concat(["\t\"\\", [0x1b, 0xa9, 0], "\u{200b}\u{202e}\u{a0}", "x".repeat(5000), " "])
  name = "\"\\x09\\\"\\\\\\x1b\\xa9\\x00\u{200b}\\xe2\\x80\\xae\u{a0}{"x".repeat(5000)} \""
  faults = [
    "begins with a tab",
    "ends with a space",
    "has a no-break space",
    "has a zero-width space",
  ]
  with_files(two_components(marker, ""), marker, () => {
    outcome = run_command(each("fw markers", "--notices fw markers"))
    expect outcome.exit_code == 0 and outcome.stdout.contains(name)
    expect outcome.stderr == "fw-notices: warning: the marker {name} {faults.join(" and ")}\n"
  })
}

test "there's no warning without a report" with scenarios {
  with_files(two_components("GPL ", ""), "GPL \n", () => {
    scenarios.write_file("short", two_components("GPL ", "")[..0x26])
    scenarios.write_file("refused", "GPL \nM\n")
    (files, exit_code) = each(("short markers", 1), ("x markers", 2), ("fw refused", 2))
    outcome = run_command(files)
    expect outcome.exit_code == exit_code and not outcome.stderr.contains("warning")
  })
}
