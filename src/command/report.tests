// The report without --notices: its hits, where each is credited, and its counts.

import server/scenarios
import ../images
import ./helpers { expect_report, sample_image, sample_markers }
import ./report_model { Marker, Part, model }

test "a report with every part" with scenarios {
  stdout = """
    Hits: 3
      0x0000003c  "Copyright"  section 0 (component 7)
      0x00000049  "GPL"  section 0 (component 7)
      0x0000005a  "MIT License"  section 2 (component 12)

    Straddling a section boundary, counted for no component: 1
      0x0000004d  "Copyright"  section 0 (component 7), section 1 (component 3)

    Outside every section, counted for no component: 1
      0x0000006a  "GPL"

    Components: 4
      component 3: 0 hits
      component 7: 2 hits
      component 9: 0 hits
      component 12: 1 hit

    Components with no notice: 2
      component 3
      component 9

    """
  expect_report("", sample_image(), sample_markers, stdout)
}

test "with no sections, every hit is outside, even one in the header" with scenarios {
  stdout = """
    Hits: 0

    Straddling a section boundary, counted for no component: 0

    Outside every section, counted for no component: 2
      0x00000000  "FWIM"
      0x0000000c  "GPL"

    Components: 0

    Components with no notice: 0

    """
  expect_report("", images.with_table([], "GPL"), "GPL\nFWIM\n", stdout)
}

test "a hit can straddle one component's sections, and an empty section is no boundary"
    with scenarios {
  image = images.with_table(
    [(0x45, 12, 5), (0x3e, 0, 8), (0x3c, 9, 5), (0x53, 0, 2)],
    "GPL, Copyright Bo, GPL ",
  )
  stdout = """
    Hits: 1
      0x0000003c  "GPL"  section 2 (component 5)

    Straddling a section boundary, counted for no component: 2
      0x00000041  "Copyright"  section 2 (component 5), section 0 (component 5)
      0x0000004f  "GPL"  section 0 (component 5)

    Outside every section, counted for no component: 0

    Components: 3
      component 2: 0 hits
      component 5: 1 hit
      component 8: 0 hits

    Components with no notice: 2
      component 2
      component 8

    """
  expect_report("", image, "Copyright\nGPL\n", stdout)
}

test "the whole report matches a simple model" (parts: List<Part>) with scenarios {
  (image, stdout) = model(parts, [[:a, :b, :a], [:a, :b], [:b, :a], [:b, :dot]])
  expect_report("", image, "aba\nab\nba\nb.", stdout)
}

test "a count of a thousand has no comma, like the report's other numbers" with scenarios {
  parts = List.filled(200, Part { content: :both, owner: some(1), rank: 0 })
  markers: List<Marker> = [[:b, :dot], [:a, :b], [:dot, :a], [:a, :b, :dot], [:b, :dot, :a]]
  (image, stdout) = model(parts, markers)
  expect stdout.contains("component 1: 1000 hits")
  expect_report("", image, "b.\nab\n.a\nab.\nb.a", stdout)
}
