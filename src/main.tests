// These tests run the real main on a simulated machine, to try its options, input and exit codes.
// Whole runs that show a rule are in tests/, with the other tests of that rule's subject.
import server/scenarios { CommandResult, run_command, start_command, write_file }

const office = """
  cores 1
  duration 25us
  slice 10us
  guest ashford weight 200
    tasks 1: compute 5us
  guest Åre vcpus 2
    tasks 1: sleep 3us, compute 2us, sleep 1s
  """

const locks = """
  cores 1
  duration 300us
  slice 100us
  guest a vcpus 2
    tasks 1: compute 90us, lock x 60us, compute 1s
    tasks 1: compute 10us, lock x 5us, compute 1s
  """

fn with_tool(scene: fn()) {
  scenarios.run(main, autostart: false, files: [("office", office), ("locks", locks)], scene)
}

// Runs the command on a workload, and compares all that it prints.
pub fn expect_report(arguments: Str, workload: Str, expected: Str) {
  with_tool(() => {
    expect run_command(arguments, input: workload) == CommandResult { stdout: "{expected}\n" }
  })
}

pub fn expect_refusal(workload: Str, message: Str) {
  with_tool(() => {
    expect run_command("", input: workload)
      == CommandResult { exit_code: 1, stderr: "vcredit: {message}\n" }
  })
}

test "the report has a row for each guest, and can have one for each processor" with scenarios {
  summary = """
    1 core for 0.025 ms, 100.0% busy. Times are in ms.

    guest    weight  vcpus  share  charged  running  stolen  halted  rounds
    ashford     200      1  92.0%    0.023    0.023   0.002   0.000       4
    Åre         100      2   8.0%    0.002    0.002   0.007   0.041       0

    guest     spun  wasted  stalled  exits  donations  hits
    ashford  0.000    0.0%    0.000      0          0     0
    Åre      0.000    0.0%    0.000      0          0     0
    """
  processors = """
    guest    vcpu  running  stolen  halted  lifetime   spun
    ashford     0    0.023   0.002   0.000     0.025  0.000
    Åre         0    0.002   0.007   0.016     0.025  0.000
    Åre         1    0.000   0.000   0.025     0.025  0.000
    """
  with_tool(() => {
    expect run_command("office") == CommandResult { stdout: "{summary}\n" }
    expect run_command("office --vcpus") == CommandResult { stdout: "{summary}\n\n{processors}\n" }
  })
}

test "the table of wakes comes after the one on spinning, in every kind of run" with scenarios {
  wakes = """
    guest    wakes   mean    p99  longest  boosts  interrupted
    ashford      0      -      -        -       0            0
    Åre          1  0.007  0.007    0.007       0            0
    """
  option = each("", "--vcpus", "--trace", "--compare", "--compare --no-donations")
  with_tool(() => {
    expect run_command("office --wakes {option}").stdout
      .contains("{run_command("office").stdout}\n{wakes}\n")
  })
}

test "turns are donated unless that's turned off" with scenarios {
  with_tool(() => {
    expect run_command("locks").stdout
      .ends_with("a      0.020    6.7%    0.020      1          1     1\n")
    expect run_command("locks --no-donations").stdout
      .ends_with("a      0.090   30.0%    0.090      0          0     0\n")
  })
}

test "a comparison comes after the report, whichever way that was run" with scenarios {
  comparison = """
    Without and with donated turns:

    guest  spun without  spun with  rounds without  rounds with  change
    a             0.090      0.020               0            0       -
    """
  arguments = each("locks", "locks --no-donations")
  with_tool(() => {
    expect run_command("{arguments} --compare").stdout
      == "{run_command(arguments).stdout}\n{comparison}\n"
  })
}

test "a trace comes before the same report" with scenarios {
  lines = """
    0.000 core 0 a/0 starts
    0.100 core 0 a/0 is preempted
    0.100 core 0 a/1 starts
    0.130 core 0 a/1 donates to a/0: hit
    0.200 core 0 a/0 is preempted
    0.200 core 0 a/0 starts
    0.300 core 0 a/0 is preempted
    """
  with_tool(() => {
    expect run_command("locks --trace").stdout == "{lines}\n\n{run_command("locks").stdout}"
    expect run_command("office --trace").stdout.contains("\n0.012 core 0 Åre/0 halts\n")
  })
}

test "it reads a file or standard input" with scenarios {
  with_tool(() => {
    expect run_command("office").exit_code == 0
    expect run_command("", input: office) == run_command("office")
    expect run_command("-", input: office) == run_command("office")
  })
}

test "it reads a file from Windows, with a byte order mark, CR LF and tabs" with scenarios {
  workload = "\u{feff}cores 2\r\nduration 100ms\r\n# Two towns\r\n"
    + "guest Åre vcpus 2 weight 300\r\n\ttasks 2: compute 5ms\t# batch\r\n"
    + "guest hall vcpus 2\r\n\ttasks 2: compute 4ms, sleep 1ms\r\n"
  expected = """
    2 cores for 100.000 ms, 100.0% busy. Times are in ms.

    guest  weight  vcpus  share  charged  running   stolen  halted  rounds
    Åre       300      2  74.0%  148.000  148.000   52.000   0.000      29
    hall      100      2  26.0%   52.000   52.000  136.000  12.000      12

    guest   spun  wasted  stalled  exits  donations  hits
    Åre    0.000    0.0%    0.000      0          0     0
    hall   0.000    0.0%    0.000      0          0     0
    """
  with_tool(() => {
    write_file("office.txt", workload)
    expect run_command("office.txt") == CommandResult { stdout: "{expected}\n" }
  })
}

test "a missing file exits with 2, and is named" with scenarios {
  name = each("x", "missing.txt")
  with_tool(() => {
    expect run_command(name)
      == CommandResult { exit_code: 2, stderr: "vcredit: \"{name}\": no such file or folder\n" }
  })
}

test "a bad workload exits with 1, and a bad command line with 2" with scenarios {
  with_tool(() => {
    expect run_command("", input: "cores 0") == CommandResult {
      exit_code: 1,
      stderr: "vcredit: line 1: expected a number from 1 to 65536, but found '0'\n",
    }

    expect run_command("", input: "")
      == CommandResult { exit_code: 1, stderr: "vcredit: the workload has no cores line\n" }
    expect run_command("--fast").exit_code == 2
  })
}

test "a reader that goes away ends the tool with 141" with scenarios {
  with_tool(() => {
    process = start_command("office")
    process.close_output()
    expect process.wait_for_exit(1m) == 141
  })
}
