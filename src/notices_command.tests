// These tests run the real main with --notices, on a simulated machine.

import server/scenarios { CommandResult, run_command }
import ./images
import ./main as command

fn with_files(image: [u8], markers: [u8], scene: fn()) {
  scenarios.run(command.main, autostart: false, files: [("fw", image), ("markers", markers)], scene)
}

fn block(heading: Str, lines: [Text]) -> Text {
  "{heading}: {lines.size}\n" + lines.map(line => "  {line}\n").join("")
}

// The lines of each block.
data Report {
  notices: List<Text> = [],
  fragments: List<Text> = [],
  straddling: List<Text> = [],
  outside: List<Text> = [],
  counts: List<Text>,
  no_notice: List<Text> = [],
  only_fragments: List<Text> = [],
}

fn expect_report(options: Str, image: [u8], markers: [u8], report: Report) {
  blocks = [
    block("Notices", report.notices),
    block("Fragments, too short to trust", report.fragments),
    block("Straddling a section boundary, counted for no component", report.straddling),
    block("Outside every section, counted for no component", report.outside),
    block("Components", report.counts),
    block("Components with no notice", report.no_notice),
    block("Components with only fragments", report.only_fragments),
  ]
  with_files(image, markers, () => {
    expect run_command("{options} fw markers") == CommandResult { stdout: blocks.join("\n") }
  })
}

test "notices are shown in their own words" with scenarios {
  image = images.with_table(
    [(0x3c, 32, 7), (0x5c, 16, 3), (0x6c, 16, 12), (0x7c, 8, 9)],
    "Copyright 2026 Acme. GPL-2.0\0Copyright 2025 BoltMIT License" + "\0".repeat(13),
  )
  stdout = """
    Notices: 2
      component 7  0x0000003c  2 hits  "Copyright 2026 Acme. GPL-2.0"
      component 12  0x0000006c  1 hit  "MIT License"

    Fragments, too short to trust: 0

    Straddling a section boundary, counted for no component: 1
      0x00000059  "Copyright"  section 0 (component 7), section 1 (component 3)

    Outside every section, counted for no component: 0

    Components: 4
      component 3: 0 hits
      component 7: 2 hits
      component 9: 0 hits
      component 12: 1 hit

    Components with no notice: 2
      component 3
      component 9

    Components with only fragments: 0

    """
  with_files(image, "Copyright\nGPL\nMIT License\n", () => {
    expect run_command("--notices fw markers") == CommandResult { stdout }
  })
}

test "a component's repeats share a line, even across its sections" with scenarios {
  image = images.with_table(
    [(0x58, 15, 10), (0x4b, 13, 2), (0x30, 27, 10)],
    "GPL-2.0-only\0LGPL-2.1-only\nGPL-2.0-only\0\0GPL-2.0-only\r\n",
  )
  expect_report("--notices", image, "GPL\nLGPL\n", Report {
    notices: [
      `component 2  0x0000004b  1 hit  "GPL-2.0-only"`,
      `component 10  0x00000030  2 hits  "GPL-2.0-only"`,
      `component 10  0x0000003d  2 hits  "LGPL-2.1-only"`,
    ],
    counts: ["component 2: 1 hit", "component 10: 4 hits"],
  })
}

fn short_passages() -> List<u8> {
  images.with_table(
    [(0x30, 16, 1), (0x40, 15, 2), (0x4f, 2, 3)],
    "\u{1}k©7\u{2}GPL 3 or+\0© Zoë Li\0GPL\u{7f}\0\0",
  )
}

test "a passage of under 10 bytes is a fragment" with scenarios {
  expect_report("--notices", short_passages(), "©\nGPL\n", Report {
    notices: [`component 2  0x00000040  1 hit  "© Zoë Li"`],
    fragments: [
      `component 1  0x00000031  1 hit  "k©7"`,
      `component 1  0x00000036  1 hit  "GPL 3 or+"`,
      `component 2  0x0000004b  1 hit  "GPL"`,
    ],
    counts: ["component 1: 2 hits", "component 2: 2 hits", "component 3: 0 hits"],
    no_notice: ["component 3"],
    only_fragments: ["component 1"],
  })
}

test "--shortest replaces the 10" with scenarios {
  expect_report("--notices --shortest 9", short_passages(), "©\nGPL\n", Report {
    notices: [
      `component 1  0x00000036  1 hit  "GPL 3 or+"`,
      `component 2  0x00000040  1 hit  "© Zoë Li"`,
    ],
    fragments: [`component 1  0x00000031  1 hit  "k©7"`, `component 2  0x0000004b  1 hit  "GPL"`],
    counts: ["component 1: 2 hits", "component 2: 2 hits", "component 3: 0 hits"],
    no_notice: ["component 3"],
  })
}

test "--shortest needs --notices, and a whole number from 1 to 1000" with scenarios {
  with_files(short_passages(), "©\nGPL\n", () => {
    for options in ["--shortest 9", "--shortest 10", "--notices --shortest"] {
      expect run_command("{options} fw markers") is CommandResult { exit_code: 2, stdout: "", .. }
    }

    for bad in ["0", "1001", "-1", "9.5", "ten", "", "18446744073709551617"] {
      expect run_command("--notices --shortest={bad} fw markers")
        is CommandResult { exit_code: 2, stdout: "", .. }
    }

    expect run_command("--notices --shortest 1 fw markers").stdout.starts_with("Notices: 4\n")
    expect run_command("--shortest 1000 --notices fw markers").stdout.starts_with("Notices: 0\n")
  })
}

test "a passage is quoted as markers are, and stops at its section's edge" with scenarios {
  image = images.with_table(
    [(0x30, 15, 5), (0x3f, 12, 5), (0x53, 16, 6)],
    "by\t\"Ann\" GPL GPL and GPL v3 or GPL \u{85}see G\0P\0L v2\\x",
  )
  expect_report("--notices", image, "GPL\nG\0P\0L\n", Report {
    notices: [
      `component 5  0x00000030  1 hit  "by\x09\"Ann\" GPL GP"`,
      `component 5  0x0000003f  1 hit  "L and GPL v3"`,
      `component 6  0x00000055  1 hit  "see G\x00P\x00L v2\\x"`,
    ],
    straddling: [`0x0000003d  "GPL"  section 0 (component 5), section 1 (component 5)`],
    outside: [`0x0000004f  "GPL"`],
    counts: ["component 5: 2 hits", "component 6: 1 hit"],
  })
}

test "dots show where the text goes on" with scenarios {
  first = "{"a".repeat(99)}GPL{"b".repeat(200)}"
  second = "{"d".repeat(100)}GPL{"e".repeat(199)}"
  image = images.with_table([(0x24, 320, 1), (0x164, 304, 2)], "é{first}{"c".repeat(16)}{second}é")
  expect_report("--notices", image, "GPL\n", Report {
    notices: [
      "component 1  0x00000026  1 hit  ...\"{first}\"...",
      "component 2  0x00000164  1 hit  \"{second}\"...",
    ],
    counts: ["component 1: 1 hit", "component 2: 1 hit"],
  })
}

test "passages that share a byte are one line, and those that touch are two" with scenarios {
  sharing = "GPL{"x".repeat(299)}GPL"
  touching = "GPL{"y".repeat(300)}GPL"
  image = images.with_table([(0x24, 320, 1), (0x164, 306, 2)], sharing + "\0".repeat(15) + touching)
  expect_report("--notices", image, "GPL\n", Report {
    notices: [
      "component 1  0x00000024  2 hits  \"{sharing}\"",
      "component 2  0x00000164  1 hit  \"GPL{"y".repeat(200)}\"...",
      "component 2  0x0000022f  1 hit  ...\"{"y".repeat(100)}GPL\"",
    ],
    counts: ["component 1: 2 hits", "component 2: 2 hits"],
  })
}

test "--notices changes no refusal" with scenarios {
  with_files(short_passages()[..0x40], "GPL\n", () => {
    (files, exit_code) =
      each(("fw markers", 1), ("markers markers", 1), ("fw fw", 2), ("x markers", 2))
    plain = run_command(files)
    expect plain.exit_code == exit_code and run_command("--notices {files}") == plain
  })
}
