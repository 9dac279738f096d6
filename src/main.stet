// fw-notices IMAGE MARKERS

// This covers every module that the tool uses, so no image or list can crash it.
must not panic

import cli
import io
import system
import ./fast_scan
import ./layout { Layout }
import ./marker_list
import ./report
import ./section_table

const exit_rejected = 1
const exit_bad_input = 2
const exit_output_lost = 3

// Reports the copyright and license markers in a firmware image, by component.
data Options {
  image: cli.File,    // the firmware image
  markers: cli.File,  // a file with one marker on each line
}

Options is cli.Cli { image as "IMAGE", markers as "MARKERS" }

// Prints the message on standard error, with any control characters escaped, and returns the code.
fn complain(exit_code: u8, message: Str) -> u8 {
  io.report(exit_code, "fw-notices: {system.unquoted_line(message)}")
}

fn main() -> u8 {
  options = cli.read<Options>("fw-notices") catch e { return cli.report(e) }

  list = io.read(options.markers.path()) catch e { return complain(exit_bad_input, "{e}") }
  markers = marker_list.read(list) catch e {
    return complain(exit_bad_input, "can't use {options.markers.text()}: {e.message}")
  }

  searcher = fast_scan.Searcher.of(markers)
    else return complain(exit_bad_input, "can't use {options.markers.text()}: it's too large")

  image = io.read(options.image.path()) catch e { return complain(exit_bad_input, "{e}") }
  sections = Layout.of(image) catch e {
    reasons: List<Text> = match e {
      section_table.BadHeader(header) => ["{header}"]
      layout.BadTable(bad) => bad.faults.map(fault => report.describe(fault, image.size))
    }

    for reason in reasons { io.print_error("fw-notices: image rejected: {reason}") }
    return exit_rejected
  }

  hits = fast_scan.scan(image, markers, searcher, sections.by_offset)
  io.with_stdout(add => report.write(hits, sections, markers, add)) catch e {
    return complain(exit_output_lost, "the report is incomplete: {e.text()}")
  }

  0
}
