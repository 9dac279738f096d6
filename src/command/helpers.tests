// The tests in this folder run the real main on a simulated machine. This file has what they share.

import server/scenarios { CommandResult, run_command }
import ../images
import ../main as command
import ../marker_list { BadList }

pub const sample_markers = "Copyright\nGPL\nMIT License\n"

// The table ends at 0x3c. Section 3 is erased flash, and the last four bytes are padding.
pub fn sample_image() -> List<u8> {
  images.with_table([(0x3c, 20, 7), (0x50, 10, 3), (0x5a, 11, 12), (0x65, 4, 9)], concat([
    "Copyright A, GPL Cop",
    "yright B  ",
    "MIT License",
    [0xff, 0xff, 0xff, 0xff],
    " GPL",
  ]))
}

// Plays the scene on a machine that has the image as `fw` and the list as `markers`.
pub fn with_files(image: [u8], markers: [u8], scene: fn()) {
  scenarios.run(command.main, autostart: false, files: [("fw", image), ("markers", markers)], scene)
}

pub fn expect_outcome(options: Str, image: [u8], markers: [u8], outcome: CommandResult) {
  with_files(image, markers, () => { expect run_command("{options} fw markers".trim()) == outcome })
}

// Expects exactly this report, with exit code 0 and no warning.
pub fn expect_report(options: Str, image: [u8], markers: [u8], stdout: Str) {
  expect_outcome(options, image, markers, CommandResult { stdout })
}

pub fn refusal(exit_code: u8, lines: [Str]) -> CommandResult {
  CommandResult { exit_code, stderr: lines.map(line => "fw-notices: {line}\n").join("") }
}

// The words are typed out here, and not taken from BadList, so that a slip in its own shows.
pub fn list_refusal(reason: BadList) -> CommandResult {
  words = match reason {
    :no_markers => "it has no markers"
    :utf16 => "it's in UTF-16, so save it as UTF-8"
    :stray_cr => "a marker has a CR in it, so save it with LF or CR LF line endings"
    :stray_mark => "a marker has a byte order mark in it, as happens when files are joined"
    :stray_ctrl_z => "a marker has a Ctrl-Z in it, as happens when files are joined without copy /b"
    :outer_nul => "a marker begins or ends with a NUL, so save it as UTF-8, or leave that NUL off"
    :single_byte => "a marker is a single byte, so save it as UTF-8, or make that marker longer"
  }

  refusal(2, ["can't use markers: {words}"])
}

// A block of the report, as the tests and their models word it.
pub fn block(heading: Str, lines: [Text]) -> Text {
  "{heading}: {lines.size}\n" + lines.map(line => "  {line}\n").join("")
}

pub fn hit_count(count: Int) -> Text {
  if count == 1 { "1 hit" } else { "{count} hits" }
}
