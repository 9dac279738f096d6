// The report with --notices and --shortest: its passages, and the lines that show them.

import server/scenarios { CommandResult, run_command }
import ../images
import ./helpers { block, expect_report, with_files }
import ./notices_model { Marker, Part, Parts, Piece, Shortest, expect_model_report }

// The lines of each block.
data Blocks {
  notices: List<Text> = [],
  fragments: List<Text> = [],
  straddling: List<Text> = [],
  outside: List<Text> = [],
  counts: List<Text>,
  no_notice: List<Text> = [],
  only_fragments: List<Text> = [],
}

fn expect_blocks(options: Str, image: [u8], markers: [u8], lines: Blocks) {
  blocks = [
    block("Notices", lines.notices),
    block("Fragments, too short to trust", lines.fragments),
    block("Straddling a section boundary, counted for no component", lines.straddling),
    block("Outside every section, counted for no component", lines.outside),
    block("Components", lines.counts),
    block("Components with no notice", lines.no_notice),
    block("Components with only fragments", lines.only_fragments),
  ]
  expect_report(options, image, markers, blocks.join("\n"))
}

test "notices are shown in their own words" with scenarios {
  image = images.with_table(
    [(0x3c, 32, 7), (0x5c, 16, 3), (0x6c, 16, 12), (0x7c, 8, 9)],
    "Copyright 2026 Acme. GPL-2.0\0Copyright 2025 BoltMIT License" + "\0".repeat(13),
  )
  stdout = """
    Notices: 2
      component 7  0x0000003c  2 hits  "Copyright 2026 Acme. GPL-2.0"
      component 12  0x0000006c  1 hit  "MIT License"

    Fragments, too short to trust: 0

    Straddling a section boundary, counted for no component: 1
      0x00000059  "Copyright"  section 0 (component 7), section 1 (component 3)

    Outside every section, counted for no component: 0

    Components: 4
      component 3: 0 hits
      component 7: 2 hits
      component 9: 0 hits
      component 12: 1 hit

    Components with no notice: 2
      component 3
      component 9

    Components with only fragments: 0

    """
  expect_report("--notices", image, "Copyright\nGPL\nMIT License\n", stdout)
}

test "a component's repeats share a line, even across its sections" with scenarios {
  image = images.with_table(
    [(0x58, 15, 10), (0x4b, 13, 2), (0x30, 27, 10)],
    "GPL-2.0-only\0LGPL-2.1-only\nGPL-2.0-only\0\0GPL-2.0-only\r\n",
  )
  expect_blocks("--notices", image, "GPL\nLGPL\n", Blocks {
    notices: [
      `component 2  0x0000004b  1 hit  "GPL-2.0-only"`,
      `component 10  0x00000030  2 hits  "GPL-2.0-only"  also at 0x00000059`,
      `component 10  0x0000003d  2 hits  "LGPL-2.1-only"`,
    ],
    counts: ["component 2: 1 hit", "component 10: 4 hits"],
  })
}

test "passages that share a line each have their offset on it" with scenarios {
  holders = ["Acme Inc.", "Bolt Ltd.", "Cord plc"]
  body = holders.map(holder => "Copyright (c) 2020\n  {holder}\0").join("")
  expect_blocks("--notices", images.with_table([(0x18, 92, 1)], body), "Copyright\n", Blocks {
    notices: [
      `component 1  0x00000018  3 hits  "Copyright (c) 2020"  also at 0x00000037, 0x00000056`,
    ],
    counts: ["component 1: 3 hits"],
  })
}

test "so do fragments, and a passage of several hits has just one offset" with scenarios {
  image = images.with_table(
    [(0x43, 23, 4), (0x5a, 16, 9), (0x30, 19, 4)],
    "GPL\0GPL-2 or GPL-3\0GPL\0GPL-2 or GPL-3\0GPL\0GPL\0LGPL or GPL\0",
  )
  expect_blocks("--notices", image, "GPL\n", Blocks {
    notices: [
      `component 4  0x00000034  4 hits  "GPL-2 or GPL-3"  also at 0x00000047`,
      `component 9  0x0000005e  2 hits  "LGPL or GPL"`,
    ],
    fragments: [
      `component 4  0x00000030  3 hits  "GPL"  also at 0x00000043, 0x00000056`,
      `component 9  0x0000005a  1 hit  "GPL"`,
    ],
    counts: ["component 4: 7 hits", "component 9: 3 hits"],
  })
}

test "the other offsets come after the dots" with scenarios {
  words = "GPL{"x".repeat(200)}"
  image = images.with_table([(0x18, 410, 1)], "{words}x\0".repeat(2))
  expect_blocks("--notices", image, "GPL\n", Blocks {
    notices: ["component 1  0x00000018  2 hits  \"{words}\"...  also at 0x000000e5"],
    counts: ["component 1: 2 hits"],
  })
}

fn short_passages() -> List<u8> {
  images.with_table(
    [(0x30, 16, 1), (0x40, 15, 2), (0x4f, 2, 3)],
    "\u{1}k©7\u{2}GPL 3 or+\0© Zoë Li\0GPL\u{7f}\0\0",
  )
}

test "a passage of under 10 bytes is a fragment" with scenarios {
  expect_blocks("--notices", short_passages(), "©\nGPL\n", Blocks {
    notices: [`component 2  0x00000040  1 hit  "© Zoë Li"`],
    fragments: [
      `component 1  0x00000031  1 hit  "k©7"`,
      `component 1  0x00000036  1 hit  "GPL 3 or+"`,
      `component 2  0x0000004b  1 hit  "GPL"`,
    ],
    counts: ["component 1: 2 hits", "component 2: 2 hits", "component 3: 0 hits"],
    no_notice: ["component 3"],
    only_fragments: ["component 1"],
  })
}

test "--shortest replaces the 10" with scenarios {
  expect_blocks("--notices --shortest 9", short_passages(), "©\nGPL\n", Blocks {
    notices: [
      `component 1  0x00000036  1 hit  "GPL 3 or+"`,
      `component 2  0x00000040  1 hit  "© Zoë Li"`,
    ],
    fragments: [`component 1  0x00000031  1 hit  "k©7"`, `component 2  0x0000004b  1 hit  "GPL"`],
    counts: ["component 1: 2 hits", "component 2: 2 hits", "component 3: 0 hits"],
    no_notice: ["component 3"],
  })
}

test "--shortest needs --notices, and a whole number from 1 to 1000" with scenarios {
  with_files(short_passages(), "©\nGPL\n", () => {
    for options in ["--shortest 9", "--shortest 10", "--notices --shortest"] {
      expect run_command("{options} fw markers") is CommandResult { exit_code: 2, stdout: "", .. }
    }

    for bad in ["0", "1001", "-1", "9.5", "ten", "", "18446744073709551617"] {
      expect run_command("--notices --shortest={bad} fw markers")
        is CommandResult { exit_code: 2, stdout: "", .. }
    }

    expect run_command("--notices --shortest 1 fw markers").stdout.starts_with("Notices: 4\n")
    expect run_command("--shortest 1000 --notices fw markers").stdout.starts_with("Notices: 0\n")
  })
}

test "the last --shortest counts, and a marker is found in other words but not across lines"
    with scenarios {
  image = images.with_table(
    [(0x30, 14, 1), (0x3e, 16, 2), (0x4e, 26, 3)],
    "LoggingPlugin\0the MIT\nLicense\0Please submit license key\0",
  )
  options = "--ignore-case --notices --shortest 3 --shortest 14"
  expect_blocks(options, image, "GPL\nMIT License\n", Blocks {
    notices: [`component 3  0x0000004e  1 hit  "Please submit license key"`],
    fragments: [`component 1  0x00000030  1 hit  "LoggingPlugin"`],
    counts: ["component 1: 1 hit", "component 2: 0 hits", "component 3: 1 hit"],
    no_notice: ["component 2"],
    only_fragments: ["component 1"],
  })
}

test "a passage is quoted as markers are, and stops at its section's edge" with scenarios {
  image = images.with_table(
    [(0x30, 15, 5), (0x3f, 12, 5), (0x53, 16, 6)],
    "by\t\"Ann\" GPL GPL and GPL v3 or GPL \u{85}see G\0P\0L v2\\x",
  )
  expect_blocks("--notices", image, "GPL\nG\0P\0L\n", Blocks {
    notices: [
      `component 5  0x00000030  1 hit  "by\x09\"Ann\" GPL GP"`,
      `component 5  0x0000003f  1 hit  "L and GPL v3"`,
      `component 6  0x00000055  1 hit  "see G\x00P\x00L v2\\x"`,
    ],
    straddling: [`0x0000003d  "GPL"  section 0 (component 5), section 1 (component 5)`],
    outside: [`0x0000004f  "GPL"`],
    counts: ["component 5: 2 hits", "component 6: 1 hit"],
  })
}

test "dots show where the text goes on" with scenarios {
  first = "{"a".repeat(99)}GPL{"b".repeat(200)}"
  second = "{"d".repeat(100)}GPL{"e".repeat(199)}"
  image = images.with_table([(0x24, 320, 1), (0x164, 304, 2)], "é{first}{"c".repeat(16)}{second}é")
  expect_blocks("--notices", image, "GPL\n", Blocks {
    notices: [
      "component 1  0x00000026  1 hit  ...\"{first}\"...",
      "component 2  0x00000164  1 hit  \"{second}\"...",
    ],
    counts: ["component 1: 1 hit", "component 2: 1 hit"],
  })
}

test "passages that share a byte are one line, and those that touch are two" with scenarios {
  sharing = "GPL{"x".repeat(299)}GPL"
  touching = "GPL{"y".repeat(300)}GPL"
  image = images.with_table([(0x24, 320, 1), (0x164, 306, 2)], sharing + "\0".repeat(15) + touching)
  expect_blocks("--notices", image, "GPL\n", Blocks {
    notices: [
      "component 1  0x00000024  2 hits  \"{sharing}\"",
      "component 2  0x00000164  1 hit  \"GPL{"y".repeat(200)}\"...",
      "component 2  0x0000022f  1 hit  ...\"{"y".repeat(100)}GPL\"",
    ],
    counts: ["component 1: 2 hits", "component 2: 2 hits"],
  })
}

test "the whole report matches a simple model" (parts: Parts, unused: [Marker], shortest: Shortest)
    with scenarios {
  markers = Marker.all.filter(marker => marker == :gpl or not unused.has(marker))
  expect_model_report(parts, each(markers, copy Marker.all), shortest)
}

test "it matches with any two pieces on each side of a hit" with scenarios {
  near = each(Piece.all)
  parts = Piece.all.map(far => Part { pieces: [far, near, :gpl, near, far], owner: some(1) })
  expect_model_report(parts, each([Marker.gpl][..], Marker.all), 10)
}
