// These tests run the real main on a simulated machine.
import server/scenarios { CommandResult, run_command, start_command }

const office = """
  cores 1
  duration 25us
  slice 10us
  guest ashford weight 200
    tasks 1: compute 5us
  guest Åre vcpus 2
    tasks 1: sleep 3us, compute 2us, sleep 1s
  """

const locks = """
  cores 1
  duration 300us
  slice 100us
  guest a vcpus 2
    tasks 1: compute 90us, lock x 60us, compute 1s
    tasks 1: compute 10us, lock x 5us, compute 1s
  """

fn with_tool(scene: fn()) {
  scenarios.run(main, autostart: false, files: [("office", office), ("locks", locks)], scene)
}

test "the report has a row for each guest, and can have one for each processor" with scenarios {
  summary = """
    1 core for 0.025 ms, 100.0% busy. Times are in ms.

    guest    weight  vcpus  share  charged  running  stolen  halted  rounds
    ashford     200      1  92.0%    0.023    0.023   0.002   0.000       4
    Åre         100      2   8.0%    0.002    0.002   0.007   0.041       0

    guest     spun  wasted  stalled  exits  donations  hits
    ashford  0.000    0.0%    0.000      0          0     0
    Åre      0.000    0.0%    0.000      0          0     0
    """
  processors = """
    guest    vcpu  running  stolen  halted  lifetime   spun
    ashford     0    0.023   0.002   0.000     0.025  0.000
    Åre         0    0.002   0.007   0.016     0.025  0.000
    Åre         1    0.000   0.000   0.025     0.025  0.000
    """
  with_tool(() => {
    expect run_command("office") == CommandResult { stdout: "{summary}\n" }
    expect run_command("office --vcpus") == CommandResult { stdout: "{summary}\n\n{processors}\n" }
  })
}

test "the table of wakes comes after the one on spinning, in every kind of run" with scenarios {
  wakes = """
    guest    wakes   mean    p99  longest  boosts  interrupted
    ashford      0      -      -        -       0            0
    Åre          1  0.007  0.007    0.007       0            0
    """
  option = each("", "--vcpus", "--trace", "--compare", "--compare --no-donations")
  with_tool(() => {
    expect run_command("office --wakes {option}").stdout
      .contains("{run_command("office").stdout}\n{wakes}\n")
  })
}

test "turns are donated unless that's turned off" with scenarios {
  with_tool(() => {
    expect run_command("locks").stdout
      .ends_with("a      0.020    6.7%    0.020      1          1     1\n")
    expect run_command("locks --no-donations").stdout
      .ends_with("a      0.090   30.0%    0.090      0          0     0\n")
  })
}

test "a comparison comes after the report, whichever way that was run" with scenarios {
  comparison = """
    Without and with donated turns:

    guest  spun without  spun with  rounds without  rounds with  change
    a             0.090      0.020               0            0       -
    """
  arguments = each("locks", "locks --no-donations")
  with_tool(() => {
    expect run_command("{arguments} --compare").stdout
      == "{run_command(arguments).stdout}\n{comparison}\n"
  })
}

test "a trace comes before the same report" with scenarios {
  lines = """
    0.000 core 0 a/0 starts
    0.100 core 0 a/0 is preempted
    0.100 core 0 a/1 starts
    0.130 core 0 a/1 donates to a/0: hit
    0.200 core 0 a/0 is preempted
    0.200 core 0 a/0 starts
    0.300 core 0 a/0 is preempted
    """
  with_tool(() => {
    expect run_command("locks --trace").stdout == "{lines}\n\n{run_command("locks").stdout}"
    expect run_command("office --trace").stdout.contains("\n0.012 core 0 Åre/0 halts\n")
  })
}

test "it reads a file or standard input" with scenarios {
  with_tool(() => {
    expect run_command("office").exit_code == 0
    expect run_command("", input: office) == run_command("office")
    expect run_command("-", input: office) == run_command("office")
  })
}

test "a bad workload exits with 1, and a bad command line with 2" with scenarios {
  with_tool(() => {
    expect run_command("", input: "cores 0") == CommandResult {
      exit_code: 1,
      stderr: "vcredit: line 1: expected a number from 1 to 65536, but found '0'\n",
    }

    expect run_command("", input: "")
      == CommandResult { exit_code: 1, stderr: "vcredit: the workload has no cores line\n" }
    expect run_command("x")
      == CommandResult { exit_code: 2, stderr: "vcredit: \"x\": no such file or folder\n" }
    expect run_command("--fast").exit_code == 2
  })
}

test "a reader that goes away ends the tool with 141" with scenarios {
  with_tool(() => {
    process = start_command("office")
    process.close_output()
    expect process.wait_for_exit(1m) == 141
  })
}

// The rest are whole runs that show which guest the host chooses.
fn expect_report(arguments: Str, workload: Str, expected: Str) {
  with_tool(() => {
    expect run_command(arguments, input: workload) == CommandResult { stdout: "{expected}\n" }
  })
}

test "beside a sleeper, the report shows the heavier twin with all the time" with scenarios {
  workload = """
    cores 3
    duration 60s
    guest background vcpus 2
      tasks 2: compute 1s
    guest light weight 400
      tasks 1: compute 1s
    guest heavy weight 1000
      tasks 1: compute 1s
    guest sleeper vcpus 2 weight 1000
      tasks 2: sleep 50ms, compute 20ms
    """
  expected = """
    3 cores for 60000.000 ms, 100.0% busy. Times are in ms.

    guest       weight  vcpus  share    charged    running     stolen     halted  rounds
    background     100      2  23.8%  42860.000  42860.000  77140.000      0.000      42
    light          400      1  23.8%  42860.000  42860.000  17140.000      0.000      42
    heavy         1000      1  33.3%  60000.000  60000.000      0.000      0.000      60
    sleeper       1000      2  19.0%  34280.000  34280.000      0.000  85720.000    1714

    guest        spun  wasted  stalled  exits  donations  hits
    background  0.000    0.0%    0.000      0          0     0
    light       0.000    0.0%    0.000      0          0     0
    heavy       0.000    0.0%    0.000      0          0     0
    sleeper     0.000    0.0%    0.000      0          0     0
    """
  expect_report("", workload, expected)
}

test "the heavier guest goes first at the start of a run" with scenarios {
  workload = """
    cores 1
    duration 80ms
    guest hamlet
      tasks 1: compute 10ms
    guest city weight 300
      tasks 1: compute 10ms
    """
  expected = """
    0.000 core 0 city/0 starts
    10.000 core 0 city/0 is preempted
    10.000 core 0 hamlet/0 starts
    20.000 core 0 hamlet/0 is preempted
    20.000 core 0 city/0 starts
    30.000 core 0 city/0 is preempted
    30.000 core 0 city/0 starts
    40.000 core 0 city/0 is preempted
    40.000 core 0 city/0 starts
    50.000 core 0 city/0 is preempted
    50.000 core 0 hamlet/0 starts
    60.000 core 0 hamlet/0 is preempted
    60.000 core 0 city/0 starts
    70.000 core 0 city/0 is preempted
    70.000 core 0 city/0 starts
    80.000 core 0 city/0 is preempted

    1 core for 80.000 ms, 100.0% busy. Times are in ms.

    guest   weight  vcpus  share  charged  running  stolen  halted  rounds
    hamlet     100      1  25.0%   20.000   20.000  60.000   0.000       2
    city       300      1  75.0%   60.000   60.000  20.000   0.000       6

    guest    spun  wasted  stalled  exits  donations  hits
    hamlet  0.000    0.0%    0.000      0          0     0
    city    0.000    0.0%    0.000      0          0     0
    """
  expect_report("--trace", workload, expected)
}

test "a light guest spends its savings ahead of a heavy one with no credit" with scenarios {
  workload = """
    cores 1
    duration 200ms
    guest payroll weight 200
      tasks 1: compute 10ms
    guest hamlet
      tasks 1: sleep 100ms, compute 100ms
    guest city weight 400
      tasks 1: sleep 100ms, compute 100ms
    """
  expected = """
    0.000 core 0 payroll/0 starts
    10.000 core 0 payroll/0 is preempted
    10.000 core 0 payroll/0 starts
    20.000 core 0 payroll/0 is preempted
    20.000 core 0 payroll/0 starts
    30.000 core 0 payroll/0 is preempted
    30.000 core 0 payroll/0 starts
    40.000 core 0 payroll/0 is preempted
    40.000 core 0 payroll/0 starts
    50.000 core 0 payroll/0 is preempted
    50.000 core 0 payroll/0 starts
    60.000 core 0 payroll/0 is preempted
    60.000 core 0 payroll/0 starts
    70.000 core 0 payroll/0 is preempted
    70.000 core 0 payroll/0 starts
    80.000 core 0 payroll/0 is preempted
    80.000 core 0 payroll/0 starts
    90.000 core 0 payroll/0 is preempted
    90.000 core 0 payroll/0 starts
    100.000 core 0 payroll/0 is preempted
    100.000 core 0 city/0 starts
    110.000 core 0 city/0 is preempted
    110.000 core 0 city/0 starts
    120.000 core 0 city/0 is preempted
    120.000 core 0 city/0 starts
    130.000 core 0 city/0 is preempted
    130.000 core 0 hamlet/0 starts
    140.000 core 0 hamlet/0 is preempted
    140.000 core 0 hamlet/0 starts
    150.000 core 0 hamlet/0 is preempted
    150.000 core 0 city/0 starts
    160.000 core 0 city/0 is preempted
    160.000 core 0 hamlet/0 starts
    170.000 core 0 hamlet/0 is preempted
    170.000 core 0 city/0 starts
    180.000 core 0 city/0 is preempted
    180.000 core 0 payroll/0 starts
    190.000 core 0 payroll/0 is preempted
    190.000 core 0 city/0 starts
    200.000 core 0 city/0 is preempted

    1 core for 200.000 ms, 100.0% busy. Times are in ms.

    guest    weight  vcpus  share  charged  running  stolen   halted  rounds
    payroll     200      1  55.0%  110.000  110.000  90.000    0.000      11
    hamlet      100      1  15.0%   30.000   30.000  70.000  100.000       0
    city        400      1  30.0%   60.000   60.000  40.000  100.000       0

    guest     spun  wasted  stalled  exits  donations  hits
    payroll  0.000    0.0%    0.000      0          0     0
    hamlet   0.000    0.0%    0.000      0          0     0
    city     0.000    0.0%    0.000      0          0     0
    """
  expect_report("--trace", workload, expected)
}

test "a sleeper saves up no more than the price of its turns" with scenarios {
  workload = """
    cores 1
    duration 100ms
    guest payroll weight 400
      tasks 1: compute 10ms
    guest clerk weight 300
      tasks 1: sleep 50ms, compute 50ms
    """
  expected = """
    0.000 core 0 payroll/0 starts
    10.000 core 0 payroll/0 is preempted
    10.000 core 0 payroll/0 starts
    20.000 core 0 payroll/0 is preempted
    20.000 core 0 payroll/0 starts
    30.000 core 0 payroll/0 is preempted
    30.000 core 0 payroll/0 starts
    40.000 core 0 payroll/0 is preempted
    40.000 core 0 payroll/0 starts
    50.000 core 0 payroll/0 is preempted
    50.000 core 0 clerk/0 starts
    60.000 core 0 clerk/0 is preempted
    60.000 core 0 clerk/0 starts
    70.000 core 0 clerk/0 is preempted
    70.000 core 0 clerk/0 starts
    80.000 core 0 clerk/0 is preempted
    80.000 core 0 payroll/0 starts
    90.000 core 0 payroll/0 is preempted
    90.000 core 0 clerk/0 starts
    100.000 core 0 clerk/0 is preempted

    1 core for 100.000 ms, 100.0% busy. Times are in ms.

    guest    weight  vcpus  share  charged  running  stolen  halted  rounds
    payroll     400      1  60.0%   60.000   60.000  40.000   0.000       6
    clerk       300      1  40.0%   40.000   40.000  10.000  50.000       0

    guest     spun  wasted  stalled  exits  donations  hits
    payroll  0.000    0.0%    0.000      0          0     0
    clerk    0.000    0.0%    0.000      0          0     0
    """
  expect_report("--trace", workload, expected)
}

test "among equal weights, the guest with the most credit goes first" with scenarios {
  workload = """
    cores 1
    duration 70ms
    guest payroll
      tasks 1: compute 10ms
    guest clerk
      tasks 1: sleep 25ms, compute 50ms
    """
  expected = """
    0.000 core 0 payroll/0 starts
    10.000 core 0 payroll/0 is preempted
    10.000 core 0 payroll/0 starts
    20.000 core 0 payroll/0 is preempted
    20.000 core 0 payroll/0 starts
    30.000 core 0 payroll/0 is preempted
    30.000 core 0 clerk/0 starts
    40.000 core 0 clerk/0 is preempted
    40.000 core 0 clerk/0 starts
    50.000 core 0 clerk/0 is preempted
    50.000 core 0 clerk/0 starts
    60.000 core 0 clerk/0 is preempted
    60.000 core 0 payroll/0 starts
    70.000 core 0 payroll/0 is preempted

    1 core for 70.000 ms, 100.0% busy. Times are in ms.

    guest    weight  vcpus  share  charged  running  stolen  halted  rounds
    payroll     100      1  57.1%   40.000   40.000  30.000   0.000       4
    clerk       100      1  42.9%   30.000   30.000  15.000  25.000       0

    guest     spun  wasted  stalled  exits  donations  hits
    payroll  0.000    0.0%    0.000      0          0     0
    clerk    0.000    0.0%    0.000      0          0     0
    """
  expect_report("--trace", workload, expected)
}

test "a heavier guest that goes first donates its turns as usual" with scenarios {
  workload = """
    cores 1
    duration 60ms
    spin-window 1ms
    guest hamlet
      tasks 1: compute 5ms
    guest city vcpus 2 weight 200
      tasks 2: compute 2ms, lock ledger 4ms
    """
  expected = """
    0.000 core 0 city/0 starts
    10.000 core 0 city/0 is preempted
    10.000 core 0 hamlet/0 starts
    20.000 core 0 hamlet/0 is preempted
    20.000 core 0 city/1 starts
    23.000 core 0 city/1 donates to city/0: hit
    30.000 core 0 city/0 is preempted
    30.000 core 0 city/0 starts
    40.000 core 0 city/0 is preempted
    40.000 core 0 hamlet/0 starts
    50.000 core 0 hamlet/0 is preempted
    50.000 core 0 city/1 starts
    51.000 core 0 city/1 donates to city/0: hit
    60.000 core 0 city/0 is preempted

    1 core for 60.000 ms, 100.0% busy. Times are in ms.

    guest   weight  vcpus  share  charged  running  stolen  halted  rounds
    hamlet     100      1  33.3%   20.000   20.000  40.000   0.000       4
    city       200      2  66.7%   40.000   40.000  80.000   0.000       6

    guest    spun  wasted  stalled  exits  donations  hits
    hamlet  0.000    0.0%    0.000      0          0     0
    city    2.000    5.0%    2.000      2          2     2

    Without and with donated turns:

    guest   spun without  spun with  rounds without  rounds with   change
    hamlet         0.000      0.000               4            4     0.0%
    city          18.000      2.000               3            6  +100.0%
    """
  expect_report("--trace --compare", workload, expected)
}

test "a sliver of savings doesn't put a lighter guest ahead of its twin" with scenarios {
  workload = """
    cores 3
    duration 10s
    guest light weight 300
      tasks 1: compute 1s
    guest heavy weight 1000
      tasks 1: compute 1s
    guest background vcpus 4 weight 50
      tasks 4: compute 1s
    guest sleeper vcpus 2 weight 200
      tasks 2: sleep 200ms, compute 100ms
    """
  expected = """
    3 cores for 10000.000 ms, 100.0% busy. Times are in ms.

    guest       weight  vcpus  share    charged    running     stolen    halted  rounds
    light          300      1  32.5%   9760.000   9760.000    240.000     0.000       9
    heavy         1000      1  33.3%  10000.000  10000.000      0.000     0.000      10
    background      50      4  18.1%   5440.000   5440.000  34560.000     0.000       4
    sleeper        200      2  16.0%   4800.000   4800.000   5290.000  9910.000      48

    guest        spun  wasted  stalled  exits  donations  hits
    light       0.000    0.0%    0.000      0          0     0
    heavy       0.000    0.0%    0.000      0          0     0
    background  0.000    0.0%    0.000      0          0     0
    sleeper     0.000    0.0%    0.000      0          0     0
    """
  expect_report("", workload, expected)
}
