// fw-notices [--ignore-case] [--notices [--shortest N]] IMAGE MARKERS

// This covers every module that the tool uses, so no image or list can crash it.
must not panic

import cli
import io
import system
import ./fast_scan
import ./input_file
import ./layout { Layout }
import ./letter_case
import ./marker_list
import ./plain_scan { Hit }
import ./report
import ./section_table
import ./summary { Summary }

const exit_rejected = 1
const exit_bad_input = 2
const exit_output_lost = 3

const default_shortest = 10

type Shortest = Int where 1 <= it <= 1000

// Reports the copyright and license markers in a firmware image, by component.
data Options {
  image: cli.File,      // the firmware image
  markers: cli.File,    // a file with one marker on each line
  ignore_case: Bool,    // match the letters from A to Z in either case
  notices: Bool,        // show the text around the hits, by component
  shortest: Shortest?,  // with --notices, the fewest bytes in a notice, in place of 10
} where notices or shortest is none, "--shortest needs --notices"

Options is cli.Cli {
  image as "IMAGE", markers as "MARKERS", shortest as "--shortest N"
}

fn Options.form(self) -> summary.Form {
  if @notices { :notices(@shortest else default_shortest) } else { :hits }
}

// Prints the message on standard error, with any control characters escaped, and returns the code.
fn complain(exit_code: u8, message: Str) -> u8 {
  io.report(exit_code, "fw-notices: {system.unquoted_line(message)}")
}

fn rejection(reason: Str) -> Text { "fw-notices: image rejected: {reason}" }

fn print_report(hits: [Hit], sections: Layout, markers: [[u8]], image: [u8], form: summary.Form) {
  proved require every hit in hits { hit.start < hit.end and hit.marker < markers.size }
  proved require plain_scan.are_by_offset(hits)
  proved require every section in sections.table { section.end <= image.size }

  contents = Summary.of(hits, sections, image, form)
  io.with_stdout(add => report.write(contents, sections, markers, add))
}

fn print_warnings(markers: [[u8]]) {
  for marker in markers {
    if report.warning(marker) is some(warning) { io.print_error("fw-notices: warning: {warning}") }
  }
}

// Whether these are the bytes that were read from the file that the command line gives as IMAGE.
spec fn is_named_image(image: [u8]) -> Bool {
  any cli.read<Options>(_, _, _, _, _) returned options {
    any input_file.read(path) returned bytes { path == options.image.path() and bytes == image }
  }
}

// The same for MARKERS.
spec fn is_named_list(list: [u8]) -> Bool {
  any cli.read<Options>(_, _, _, _, _) returned options {
    any input_file.read(path) returned bytes { path == options.markers.path() and bytes == list }
  }
}

spec fn is_as_asked(ignore_case: Bool) -> Bool {
  any cli.read<Options>(_, _, _, _, _) returned options { ignore_case == options.ignore_case }
}

fn main() -> u8 {
  // The whole of each file is used, and no file is read without looking for a change.
  claim never uses files except [input_file.read]
  claim before marker_list.read(list, _) { is_named_list(list) }
  claim before Layout.of(image) { is_named_image(image) }

  // The report is of an image that passed, with the hits of scanning all of it for every marker.
  claim before Summary.of(hits, sections, shown, _) {
    any fast_scan.scan(image, sought, _, _, _) returned found {
      found == hits
        and image == shown
        and (any marker_list.read(_, _) returned listed { listed == sought })
        and any Layout.of(checked) returned passed {
          checked == image and identical(passed, sections)
        }
    }
  }

  // What's written is that summary, with the sections and the markers that its hits came from.
  claim before report.write(contents, sections, markers, _) {
    any Summary.of(hits, within, _, _) returned made {
      identical(made, contents)
        and identical(within, sections)
        and any fast_scan.scan(_, sought, _, _, _) returned found {
          found == hits and sought == markers
        }
    }
  }

  // Case is ignored just when the command line says so, both for repeats and in the scan.
  claim before marker_list.read(_, ignore_case) { is_as_asked(ignore_case) }
  claim before fast_scan.scan(_, _, ignore_case, _, _) { is_as_asked(ignore_case) }

  // The report is in the form that the command line asks for.
  claim before Summary.of(_, _, _, form) {
    any cli.read<Options>(_, _, _, _, _) returned options {
      form == if options.notices { :notices(options.shortest else 10) } else { :hits }
    }
  }

  // A rejected image gets no report, and a line for each of its faults and no other.
  claim if Layout.of failed { result == 1 and io.printed() == "".bytes }
  claim after Layout.of(image) failed problem {
    if problem is layout.BadTable(bad) {
      every fault in bad.faults {
        io.print_error(rejection(report.describe(fault, image.size))) called
      }
    }
  }

  claim before io.print_error(line) {
    every Layout.of(image) failed problem {
      if problem is layout.BadTable(bad) {
        any fault in bad.faults { line == rejection(report.describe(fault, image.size)) }
      }
    }
  }

  // Nothing else stops a report, and the exit code says whether it was written.
  claim Layout.of called
    or cli.read<Options> failed
    or (result == 2
      and (input_file.read failed
        or marker_list.read failed
        or fast_scan.Searcher.of returned none))
  claim after Layout.of(_) returned _ {
    report.write called and result == if print_report failed { 3 } else { 0 }
  }

  // Warnings come with every whole report and at no other time, and are about its markers.
  claim (print_warnings called) == (print_report returned _)
  claim before print_warnings(markers) {
    any marker_list.read(_, _) returned listed { listed == markers }
  }

  options = cli.read<Options>("fw-notices") catch e { return cli.report(e) }

  list = input_file.read(options.markers.path()) catch e { return complain(exit_bad_input, "{e}") }
  markers = marker_list.read(list, options.ignore_case) catch e {
    return complain(exit_bad_input, "can't use {options.markers.text()}: {e.message}")
  }

  searcher = fast_scan.Searcher.of(markers, options.ignore_case)
    else return complain(exit_bad_input, "can't use {options.markers.text()}: it's too large")

  image = input_file.read(options.image.path()) catch e { return complain(exit_bad_input, "{e}") }
  sections = Layout.of(image) catch e {
    reasons: List<Text> = match e {
      section_table.BadHeader(header) => ["{header}"]
      layout.BadTable(bad) => bad.faults.map(fault => report.describe(fault, image.size))
    }

    for number, reason in reasons {
      invariant every i in 0..number { io.print_error(rejection(reasons[i])) called }

      io.print_error(rejection(reason))
    }

    return exit_rejected
  }

  hits = fast_scan.scan(image, markers, options.ignore_case, searcher, sections.by_offset)
  print_report(hits, sections, markers, image, options.form()) catch e {
    return complain(exit_output_lost, "the report is incomplete: {e.text()}")
  }

  print_warnings(markers)
  0
}

// With --ignore-case, retyping the list's letters changes no hit, and so no offset and no count.
pub proof fn retyping_changes_no_hit(
  image: [u8],
  list: [u8],
  retyped: [u8],
  markers: [[u8]],
  others: [[u8]],
) {
  require letter_case.are_alike(list, retyped)
  require markers == marker_list.markers_of(list, true)
    and others == marker_list.markers_of(retyped, true)
  claim plain_scan.scan(image, markers, true) == plain_scan.scan(image, others, true)

  marker_list.retyping_keeps_markers(list, retyped)
  plain_scan.retyping_keeps_hits(image, markers, others)
}
