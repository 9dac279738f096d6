// The command line, the files that it names, and the exit codes that go with them.

import server/scenarios { CommandResult, run_command, start_command }
import ./helpers { refusal, sample_image, sample_markers, with_files }

test "a file that's missing or isn't named gets exit code 2" with scenarios {
  with_files(sample_image(), sample_markers, () => {
    expect run_command(each("x markers", "fw x")) == refusal(2, ["\"x\": no such file or folder"])
    expect run_command("fw").exit_code == 2
  })
}

test "a reader that goes away ends the tool with 141" with scenarios {
  with_files(sample_image(), sample_markers, () => {
    process = start_command("fw markers")
    process.close_output()
    expect process.wait_for_exit(1m) == 141
  })
}
