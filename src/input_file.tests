// test/changed.py changes real files in the middle of a read. This also reaches the moments between
// the calls that look for a change.

import sim
import server/scenarios

// The old version of the file is all `a`, and the new one is all `b`.
fn summarize() -> u8 {
  bytes = read("file") catch e {
    return if e.reason is :changed { 2 } else { 1 }
  }

  Console.print("{bytes.count(byte => byte == 'a')} old, {bytes.count(byte => byte == 'b')} new")
  0
}

test "whenever a file is overwritten, it's read as one version or said to have changed"
    with scenarios {
  // It's large enough to be read in several pieces.
  old_size = 300_000
  new_size = each(10, old_size, old_size + 1)
  last_operation = 20
  operation = each(1..=last_operation)
  scenarios.run(summarize, autostart: false, files: [("file", "a".repeat(old_size).bytes)], () => {
    (outcome, overwrite) = sim.pause_at_file_operation(
      operation,
      1m,
      () => scenarios.run_command(""),
      _ => scenarios.write_file("file", "b".repeat(new_size)),
    )

    if operation == last_operation { expect overwrite is none }  // So none was left out.
    if overwrite is none { expect outcome.exit_code == 0 }
    allowed = [(0, "{old_size} old, 0 new\n"), (0, "0 old, {new_size} new\n"), (2, "")]
    expect allowed.has((outcome.exit_code, outcome.stdout))
  })
}
