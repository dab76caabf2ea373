// These tests run the real main on a simulated machine.
import server/scenarios { CommandResult, run_command, start_command }

const office = "cores 1\nduration 10ms\nguest ashford\n  tasks 1: compute 1ms, sleep 1ms\n"

fn with_tool(scene: fn()) {
  scenarios.run(main, autostart: false, files: [("office", office)], scene)
}

test "it reads a file or standard input" with scenarios {
  with_tool(() => {
    expect run_command("office") == CommandResult { stdout: "1 guest\n" }
    expect run_command("", input: office) == run_command("office")
    expect run_command("-", input: office) == run_command("office")
  })
}

test "a bad workload exits with 1, and a bad command line with 2" with scenarios {
  with_tool(() => {
    expect run_command("", input: "cores 0") == CommandResult {
      exit_code: 1,
      stderr: "vcredit: line 1: expected a number from 1 to 65536, but found '0'\n",
    }

    expect run_command("", input: "")
      == CommandResult { exit_code: 1, stderr: "vcredit: the workload has no cores line\n" }
    expect run_command("x")
      == CommandResult { exit_code: 2, stderr: "vcredit: \"x\": no such file or folder\n" }
    expect run_command("--fast").exit_code == 2
  })
}

test "a reader that goes away ends the tool with 141" with scenarios {
  with_tool(() => {
    process = start_command("office")
    process.close_output()
    expect process.wait_for_exit(1m) == 141
  })
}
