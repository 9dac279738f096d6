// These tests run the real main on lists that would give a misleading report, on a simulated
// machine.

import server/scenarios { CommandResult, run_command }
import ./images
import ./main as command

fn expect_outcome(options: Str, image: [u8], markers: [u8], outcome: CommandResult) {
  scenarios.run(
    command.main,
    autostart: false,
    files: [("fw", image), ("markers", markers)],
    () => { expect run_command("{options} fw markers".trim()) == outcome },
  )
}

fn refusal(reason: Str) -> CommandResult {
  CommandResult { exit_code: 2, stderr: "fw-notices: can't use markers: {reason}\n" }
}

// An image of components 1 and 2. The first starts at 0x24.
fn two_components(first: [u8], second: [u8]) -> List<u8> {
  entries = [(0x24, first.size, 1), (0x24 + first.size, second.size, 2)]
  images.with_table(entries, concat([first, second]))
}

test "a list that has a marker of one byte is refused" with scenarios {
  expect_outcome(
    each("", "--ignore-case --notices"),
    two_components("Copyright Acme\0", "Main #2\0"),
    each(
      concat(["Copyright\nM"]),
      concat(["Copyright\r\n#\r\nMIT License\r\n"]),
      concat(["Copyright\r\n", [0xa9], "\r\n"]),
    ),
    refusal("a marker is a single byte, so save it as UTF-8, or make that marker longer"),
  )
}
