// The command line, the files that it names, and the exit codes that go with them.

import server/scenarios { CommandResult, run_command, start_command }
import ./helpers { refusal, sample_image, sample_markers, with_files }

test "a file that's missing or isn't named gets exit code 2" with scenarios {
  with_files(sample_image(), sample_markers, () => {
    expect run_command(each("x markers", "fw x")) == refusal(2, ["\"x\": no such file or folder"])
    expect run_command("fw").exit_code == 2
  })
}

test "no option changes a refusal, and the header's case always matters" with scenarios {
  with_files(sample_image(), sample_markers, () => {
    scenarios.write_file("short", sample_image()[..0x50])
    scenarios.write_file("lower", concat(["fwim", sample_image()[4..]]))
    scenarios.write_file("stray", "GPL\ngpl\r\r\n")
    (files, exit_code) = each(
      ("short markers", 1),
      ("lower markers", 1),
      ("markers markers", 1),
      ("fw fw", 2),
      ("fw stray", 2),
      ("x markers", 2),
    )
    plain = run_command(files)
    expect plain.exit_code == exit_code
    expect run_command("{each("--notices", "--ignore-case")} {files}") == plain
  })
}

test "a reader that goes away ends the tool with 141" with scenarios {
  with_files(sample_image(), sample_markers, () => {
    process = start_command("fw markers")
    process.close_output()
    expect process.wait_for_exit(1m) == 141
  })
}
