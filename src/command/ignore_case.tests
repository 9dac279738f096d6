// What --ignore-case matches, and how the report spells it.

import server/scenarios { run_command }
import ../images
import ./helpers { expect_report, with_files }
import ./report_model { Part, model }

fn three_spellings() -> List<u8> {
  images.with_table(
    [(0x30, 20, 7), (0x44, 27, 3), (0x5f, 10, 9)],
    "COPYRIGHT 2026 Acme\0copyright Bo, CopyRight Cy\0plain code",
  )
}

test "a marker is found in any case, and spelled as the list does" with scenarios {
  expect_report(
    "--ignore-case",
    three_spellings(),
    "Copyright\n",
    """
      Hits: 3
        0x00000030  "Copyright"  section 0 (component 7)
        0x00000044  "Copyright"  section 1 (component 3)
        0x00000052  "Copyright"  section 1 (component 3)

      Straddling a section boundary, counted for no component: 0

      Outside every section, counted for no component: 0

      Components: 3
        component 3: 2 hits
        component 7: 1 hit
        component 9: 0 hits

      Components with no notice: 1
        component 9

      """,
  )
}

test "without the option, case still matters" with scenarios {
  expect_report(
    "",
    three_spellings(),
    "Copyright\ncopyright\n",
    """
      Hits: 1
        0x00000044  "copyright"  section 1 (component 3)

      Straddling a section boundary, counted for no component: 0

      Outside every section, counted for no component: 0

      Components: 3
        component 3: 1 hit
        component 7: 0 hits
        component 9: 0 hits

      Components with no notice: 2
        component 7
        component 9

      """,
  )
}

test "other spellings are repeats, and markers that overlap are each a hit" with scenarios {
  image = images.with_table([(0x24, 13, 1), (0x31, 5, 2)], "Lgpl-2.1 GPL\0GPLv3")
  expect_report(
    "--ignore-case",
    image,
    "gplV3\nLGPL\ngpl\nGPL\nGPLv3\nGpl\n",
    """
      Hits: 5
        0x00000024  "LGPL"  section 0 (component 1)
        0x00000025  "gpl"  section 0 (component 1)
        0x0000002d  "gpl"  section 0 (component 1)
        0x00000031  "gplV3"  section 1 (component 2)
        0x00000031  "gpl"  section 1 (component 2)

      Straddling a section boundary, counted for no component: 0

      Outside every section, counted for no component: 0

      Components: 2
        component 1: 3 hits
        component 2: 2 hits

      Components with no notice: 0

      """,
  )
}

test "every byte but a letter from A to Z matches only itself" with scenarios {
  image = images.with_table(
    [(0x24, 25, 1), (0x3d, 25, 2)],
    "école \{c} mit\0license `zÉCOLE [c] mit LICENSE @Z",
  )
  expect_report(
    "--ignore-case",
    image,
    "École\n[C]\nMIT License\n@z\n",
    """
      Hits: 4
        0x0000003d  "École"  section 1 (component 2)
        0x00000044  "[C]"  section 1 (component 2)
        0x00000048  "MIT License"  section 1 (component 2)
        0x00000054  "@z"  section 1 (component 2)

      Straddling a section boundary, counted for no component: 0

      Outside every section, counted for no component: 0

      Components: 2
        component 1: 0 hits
        component 2: 4 hits

      Components with no notice: 1
        component 1

      """,
  )
}

test "straddling and outside hits are spelled as the list does too" with scenarios {
  image = images.with_table(
    [(0x30, 9, 1), (0x39, 10, 2), (0x4c, 9, 1)],
    "Code COPYRIGHT textcopyRIGHTcoPyright",
  )
  expect_report(
    "--ignore-case",
    image,
    "Copyright\n",
    """
      Hits: 1
        0x0000004c  "Copyright"  section 2 (component 1)

      Straddling a section boundary, counted for no component: 1
        0x00000035  "Copyright"  section 0 (component 1), section 1 (component 2)

      Outside every section, counted for no component: 1
        0x00000043  "Copyright"

      Components: 2
        component 1: 1 hit
        component 2: 0 hits

      Components with no notice: 1
        component 2

      """,
  )
}

test "it can be given with --notices and --shortest" with scenarios {
  image =
    images.with_table([(0x24, 20, 4), (0x38, 13, 5)], "Copyright 2026 Acme\0\u{1}MIT License\u{1}")
  expect_report(
    "--ignore-case --notices --shortest 12",
    image,
    "Copyright\nCOPYRIGHT\nMIT License\nmit license\n",
    """
      Notices: 1
        component 4  0x00000024  1 hit  "Copyright 2026 Acme"

      Fragments, too short to trust: 1
        component 5  0x00000039  1 hit  "MIT License"

      Straddling a section boundary, counted for no component: 0

      Outside every section, counted for no component: 0

      Components: 2
        component 4: 1 hit
        component 5: 1 hit

      Components with no notice: 0

      Components with only fragments: 1
        component 5

      """,
  )
}

test "a passage keeps the image's own case, and only a listed hit is respelled" with scenarios {
  image = images.with_table([(0x18, 34, 4)], "COPYRIGHT Acme\0copyright Acme\0COPYRIGHT cOPYRIGHT")
  expect_report(
    "--ignore-case --notices",
    image,
    "Copyright\n",
    """
      Notices: 2
        component 4  0x00000018  1 hit  "COPYRIGHT Acme"
        component 4  0x00000027  1 hit  "copyright Acme"

      Fragments, too short to trust: 0

      Straddling a section boundary, counted for no component: 1
        0x00000036  "Copyright"  section 0 (component 4)

      Outside every section, counted for no component: 1
        0x00000040  "Copyright"

      Components: 1
        component 4: 2 hits

      Components with no notice: 0

      Components with only fragments: 0

      """,
  )
}

// A letter of the list as it was first typed, and whether it's then retyped in the other case.
data Typed { is_a: Bool, is_capital: Bool, is_retyped: Bool }
type TypedLine = List<Typed> where 2 <= it.size <= 3

fn typed_list(lines: [TypedLine], is_after: Bool) -> Text {
  var list = ""
  for line in lines {
    for letter in line {
      cases = if letter.is_a { "aA" } else { "bB" }
      list.push(cases[if letter.is_capital == (is_after and letter.is_retyped) { 0 } else { 1 }])
    }

    list.add("\n")
  }

  list
}

test "with --ignore-case, retyping the list changes only the report's spelling" (
  parts: List<Part>,
  lines: List<TypedLine>,
) with scenarios {
  (image, _) = model(parts, [])
  with_files(image, typed_list(lines, is_after: false), () => {
    first = run_command("--ignore-case fw markers")
    scenarios.write_file("markers", typed_list(lines, is_after: true))
    second = run_command("--ignore-case fw markers")
    expect first.exit_code == second.exit_code and (first.exit_code == 0) == not lines.is_empty()
    expect first.stdout.lower_ascii() == second.stdout.lower_ascii()
  })
}
