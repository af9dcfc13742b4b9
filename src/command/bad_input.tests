// Input that's refused, and output that nobody reads. test/run.sh has output that can't be written.
import server/scenarios { run_command, start_command, write_file }
import ../main { refusal, with_tool }

test "bad input exits with 2" with scenarios {
  with_tool(() => {
    expect run_command("missing") == refusal(2, "missing: no such file or folder")
    expect run_command("-", input: "\nground:") == refusal(2, "line 2: width is missing")
    expect run_command("-", input: "walk: frames 2, stride 1")
      == refusal(2, "the scene needs a line such as `ground path: width 960`")
    expect run_command(
      "-",
      input: "# A slow walk.\nground path: width 960\nwalk: frames 25, stride 120\n",
    ) == refusal(2, "line 3: 25 frames can't be split into 2 equal steps")
    write_file("binary", [u8(255)])
    expect run_command("binary") == refusal(2, "the scene isn't UTF-8 text")
    expect run_command("tiny --loops 0").exit_code == 2
  })
}

test "a reader that goes away ends the tool with 141" with scenarios {
  with_tool(() => {
    process = start_command("tiny")
    process.close_output()
    expect process.wait_for_exit(1m) == 141
  })
}
