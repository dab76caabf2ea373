// These tests run the real main on a simulated machine.
import server/scenarios { CommandResult, run_command, start_command }

const office = """
  cores 1
  duration 25us
  slice 10us
  guest ashford weight 200
    tasks 1: compute 5us
  guest Åre vcpus 2
    tasks 1: sleep 3us, compute 2us, sleep 1s
  """

const locks = """
  cores 1
  duration 300us
  slice 100us
  guest a vcpus 2
    tasks 1: compute 90us, lock x 60us, compute 1s
    tasks 1: compute 10us, lock x 5us, compute 1s
  """

fn with_tool(scene: fn()) {
  scenarios.run(main, autostart: false, files: [("office", office), ("locks", locks)], scene)
}

test "the report has a row for each guest, and can have one for each processor" with scenarios {
  summary = """
    1 core for 0.025 ms, 100.0% busy. Times are in ms.

    guest    weight  vcpus  share  charged  running  stolen  halted  rounds
    ashford     200      1  92.0%    0.023    0.023   0.002   0.000       4
    Åre         100      2   8.0%    0.002    0.002   0.007   0.041       0

    guest     spun  wasted  stalled  exits  donations  hits
    ashford  0.000    0.0%    0.000      0          0     0
    Åre      0.000    0.0%    0.000      0          0     0
    """
  processors = """
    guest    vcpu  running  stolen  halted  lifetime   spun
    ashford     0    0.023   0.002   0.000     0.025  0.000
    Åre         0    0.002   0.007   0.016     0.025  0.000
    Åre         1    0.000   0.000   0.025     0.025  0.000
    """
  with_tool(() => {
    expect run_command("office") == CommandResult { stdout: "{summary}\n" }
    expect run_command("office --vcpus") == CommandResult { stdout: "{summary}\n\n{processors}\n" }
  })
}

test "the table of wakes comes after the one on spinning, in every kind of run" with scenarios {
  wakes = """
    guest    wakes   mean    p99  longest  boosts  interrupted
    ashford      0      -      -        -       0            0
    Åre          1  0.007  0.007    0.007       0            0
    """
  option = each("", "--vcpus", "--trace", "--compare", "--compare --no-donations")
  with_tool(() => {
    expect run_command("office --wakes {option}").stdout
      .contains("{run_command("office").stdout}\n{wakes}\n")
  })
}

test "turns are donated unless that's turned off" with scenarios {
  with_tool(() => {
    expect run_command("locks").stdout
      .ends_with("a      0.020    6.7%    0.020      1          1     1\n")
    expect run_command("locks --no-donations").stdout
      .ends_with("a      0.090   30.0%    0.090      0          0     0\n")
  })
}

test "a comparison comes after the report, whichever way that was run" with scenarios {
  comparison = """
    Without and with donated turns:

    guest  spun without  spun with  rounds without  rounds with  change
    a             0.090      0.020               0            0       -
    """
  arguments = each("locks", "locks --no-donations")
  with_tool(() => {
    expect run_command("{arguments} --compare").stdout
      == "{run_command(arguments).stdout}\n{comparison}\n"
  })
}

test "a trace comes before the same report" with scenarios {
  lines = """
    0.000 core 0 a/0 starts
    0.100 core 0 a/0 is preempted
    0.100 core 0 a/1 starts
    0.130 core 0 a/1 donates to a/0: hit
    0.200 core 0 a/0 is preempted
    0.200 core 0 a/0 starts
    0.300 core 0 a/0 is preempted
    """
  with_tool(() => {
    expect run_command("locks --trace").stdout == "{lines}\n\n{run_command("locks").stdout}"
    expect run_command("office --trace").stdout.contains("\n0.012 core 0 Åre/0 halts\n")
  })
}

test "it reads a file or standard input" with scenarios {
  with_tool(() => {
    expect run_command("office").exit_code == 0
    expect run_command("", input: office) == run_command("office")
    expect run_command("-", input: office) == run_command("office")
  })
}

test "a bad workload exits with 1, and a bad command line with 2" with scenarios {
  with_tool(() => {
    expect run_command("", input: "cores 0") == CommandResult {
      exit_code: 1,
      stderr: "vcredit: line 1: expected a number from 1 to 65536, but found '0'\n",
    }

    expect run_command("", input: "")
      == CommandResult { exit_code: 1, stderr: "vcredit: the workload has no cores line\n" }
    expect run_command("x")
      == CommandResult { exit_code: 2, stderr: "vcredit: \"x\": no such file or folder\n" }
    expect run_command("--fast").exit_code == 2
  })
}

test "a reader that goes away ends the tool with 141" with scenarios {
  with_tool(() => {
    process = start_command("office")
    process.close_output()
    expect process.wait_for_exit(1m) == 141
  })
}

// The rest are whole runs that show which guest the host chooses.
fn expect_report(arguments: Str, workload: Str, expected: Str) {
  with_tool(() => {
    expect run_command(arguments, input: workload) == CommandResult { stdout: "{expected}\n" }
  })
}

test "beside a sleeper, the report shows the heavier twin with all the time" with scenarios {
  workload = """
    cores 3
    duration 60s
    guest background vcpus 2
      tasks 2: compute 1s
    guest light weight 400
      tasks 1: compute 1s
    guest heavy weight 1000
      tasks 1: compute 1s
    guest sleeper vcpus 2 weight 1000
      tasks 2: sleep 50ms, compute 20ms
    """
  expected = """
    3 cores for 60000.000 ms, 100.0% busy. Times are in ms.

    guest       weight  vcpus  share    charged    running     stolen     halted  rounds
    background     100      2  23.8%  42860.000  42860.000  77140.000      0.000      42
    light          400      1  23.8%  42860.000  42860.000  17140.000      0.000      42
    heavy         1000      1  33.3%  60000.000  60000.000      0.000      0.000      60
    sleeper       1000      2  19.0%  34280.000  34280.000      0.000  85720.000    1714

    guest        spun  wasted  stalled  exits  donations  hits
    background  0.000    0.0%    0.000      0          0     0
    light       0.000    0.0%    0.000      0          0     0
    heavy       0.000    0.0%    0.000      0          0     0
    sleeper     0.000    0.0%    0.000      0          0     0
    """
  expect_report("", workload, expected)
}

test "the heavier guest goes first at the start of a run" with scenarios {
  workload = """
    cores 1
    duration 80ms
    guest hamlet
      tasks 1: compute 10ms
    guest city weight 300
      tasks 1: compute 10ms
    """
  expected = """
    0.000 core 0 city/0 starts
    10.000 core 0 city/0 is preempted
    10.000 core 0 hamlet/0 starts
    20.000 core 0 hamlet/0 is preempted
    20.000 core 0 city/0 starts
    30.000 core 0 city/0 is preempted
    30.000 core 0 city/0 starts
    40.000 core 0 city/0 is preempted
    40.000 core 0 city/0 starts
    50.000 core 0 city/0 is preempted
    50.000 core 0 hamlet/0 starts
    60.000 core 0 hamlet/0 is preempted
    60.000 core 0 city/0 starts
    70.000 core 0 city/0 is preempted
    70.000 core 0 city/0 starts
    80.000 core 0 city/0 is preempted

    1 core for 80.000 ms, 100.0% busy. Times are in ms.

    guest   weight  vcpus  share  charged  running  stolen  halted  rounds
    hamlet     100      1  25.0%   20.000   20.000  60.000   0.000       2
    city       300      1  75.0%   60.000   60.000  20.000   0.000       6

    guest    spun  wasted  stalled  exits  donations  hits
    hamlet  0.000    0.0%    0.000      0          0     0
    city    0.000    0.0%    0.000      0          0     0
    """
  expect_report("--trace", workload, expected)
}

test "a light guest spends its savings ahead of a heavy one with no credit" with scenarios {
  workload = """
    cores 1
    duration 200ms
    guest payroll weight 200
      tasks 1: compute 10ms
    guest hamlet
      tasks 1: sleep 100ms, compute 100ms
    guest city weight 400
      tasks 1: sleep 100ms, compute 100ms
    """
  expected = """
    0.000 core 0 payroll/0 starts
    10.000 core 0 payroll/0 is preempted
    10.000 core 0 payroll/0 starts
    20.000 core 0 payroll/0 is preempted
    20.000 core 0 payroll/0 starts
    30.000 core 0 payroll/0 is preempted
    30.000 core 0 payroll/0 starts
    40.000 core 0 payroll/0 is preempted
    40.000 core 0 payroll/0 starts
    50.000 core 0 payroll/0 is preempted
    50.000 core 0 payroll/0 starts
    60.000 core 0 payroll/0 is preempted
    60.000 core 0 payroll/0 starts
    70.000 core 0 payroll/0 is preempted
    70.000 core 0 payroll/0 starts
    80.000 core 0 payroll/0 is preempted
    80.000 core 0 payroll/0 starts
    90.000 core 0 payroll/0 is preempted
    90.000 core 0 payroll/0 starts
    100.000 core 0 payroll/0 is preempted
    100.000 core 0 city/0 starts
    110.000 core 0 city/0 is preempted
    110.000 core 0 city/0 starts
    120.000 core 0 city/0 is preempted
    120.000 core 0 city/0 starts
    130.000 core 0 city/0 is preempted
    130.000 core 0 hamlet/0 starts
    140.000 core 0 hamlet/0 is preempted
    140.000 core 0 hamlet/0 starts
    150.000 core 0 hamlet/0 is preempted
    150.000 core 0 city/0 starts
    160.000 core 0 city/0 is preempted
    160.000 core 0 hamlet/0 starts
    170.000 core 0 hamlet/0 is preempted
    170.000 core 0 city/0 starts
    180.000 core 0 city/0 is preempted
    180.000 core 0 payroll/0 starts
    190.000 core 0 payroll/0 is preempted
    190.000 core 0 city/0 starts
    200.000 core 0 city/0 is preempted

    1 core for 200.000 ms, 100.0% busy. Times are in ms.

    guest    weight  vcpus  share  charged  running  stolen   halted  rounds
    payroll     200      1  55.0%  110.000  110.000  90.000    0.000      11
    hamlet      100      1  15.0%   30.000   30.000  70.000  100.000       0
    city        400      1  30.0%   60.000   60.000  40.000  100.000       0

    guest     spun  wasted  stalled  exits  donations  hits
    payroll  0.000    0.0%    0.000      0          0     0
    hamlet   0.000    0.0%    0.000      0          0     0
    city     0.000    0.0%    0.000      0          0     0
    """
  expect_report("--trace", workload, expected)
}

test "a sleeper saves up no more than the price of its turns" with scenarios {
  workload = """
    cores 1
    duration 100ms
    guest payroll weight 400
      tasks 1: compute 10ms
    guest clerk weight 300
      tasks 1: sleep 50ms, compute 50ms
    """
  expected = """
    0.000 core 0 payroll/0 starts
    10.000 core 0 payroll/0 is preempted
    10.000 core 0 payroll/0 starts
    20.000 core 0 payroll/0 is preempted
    20.000 core 0 payroll/0 starts
    30.000 core 0 payroll/0 is preempted
    30.000 core 0 payroll/0 starts
    40.000 core 0 payroll/0 is preempted
    40.000 core 0 payroll/0 starts
    50.000 core 0 payroll/0 is preempted
    50.000 core 0 clerk/0 starts
    60.000 core 0 clerk/0 is preempted
    60.000 core 0 clerk/0 starts
    70.000 core 0 clerk/0 is preempted
    70.000 core 0 clerk/0 starts
    80.000 core 0 clerk/0 is preempted
    80.000 core 0 payroll/0 starts
    90.000 core 0 payroll/0 is preempted
    90.000 core 0 clerk/0 starts
    100.000 core 0 clerk/0 is preempted

    1 core for 100.000 ms, 100.0% busy. Times are in ms.

    guest    weight  vcpus  share  charged  running  stolen  halted  rounds
    payroll     400      1  60.0%   60.000   60.000  40.000   0.000       6
    clerk       300      1  40.0%   40.000   40.000  10.000  50.000       0

    guest     spun  wasted  stalled  exits  donations  hits
    payroll  0.000    0.0%    0.000      0          0     0
    clerk    0.000    0.0%    0.000      0          0     0
    """
  expect_report("--trace", workload, expected)
}

test "among equal weights, the guest with the most credit goes first" with scenarios {
  workload = """
    cores 1
    duration 70ms
    guest payroll
      tasks 1: compute 10ms
    guest clerk
      tasks 1: sleep 25ms, compute 50ms
    """
  expected = """
    0.000 core 0 payroll/0 starts
    10.000 core 0 payroll/0 is preempted
    10.000 core 0 payroll/0 starts
    20.000 core 0 payroll/0 is preempted
    20.000 core 0 payroll/0 starts
    30.000 core 0 payroll/0 is preempted
    30.000 core 0 clerk/0 starts
    40.000 core 0 clerk/0 is preempted
    40.000 core 0 clerk/0 starts
    50.000 core 0 clerk/0 is preempted
    50.000 core 0 clerk/0 starts
    60.000 core 0 clerk/0 is preempted
    60.000 core 0 payroll/0 starts
    70.000 core 0 payroll/0 is preempted

    1 core for 70.000 ms, 100.0% busy. Times are in ms.

    guest    weight  vcpus  share  charged  running  stolen  halted  rounds
    payroll     100      1  57.1%   40.000   40.000  30.000   0.000       4
    clerk       100      1  42.9%   30.000   30.000  15.000  25.000       0

    guest     spun  wasted  stalled  exits  donations  hits
    payroll  0.000    0.0%    0.000      0          0     0
    clerk    0.000    0.0%    0.000      0          0     0
    """
  expect_report("--trace", workload, expected)
}

test "a heavier guest that goes first donates its turns as usual" with scenarios {
  workload = """
    cores 1
    duration 60ms
    spin-window 1ms
    guest hamlet
      tasks 1: compute 5ms
    guest city vcpus 2 weight 200
      tasks 2: compute 2ms, lock ledger 4ms
    """
  expected = """
    0.000 core 0 city/0 starts
    10.000 core 0 city/0 is preempted
    10.000 core 0 hamlet/0 starts
    20.000 core 0 hamlet/0 is preempted
    20.000 core 0 city/1 starts
    23.000 core 0 city/1 donates to city/0: hit
    30.000 core 0 city/0 is preempted
    30.000 core 0 city/0 starts
    40.000 core 0 city/0 is preempted
    40.000 core 0 hamlet/0 starts
    50.000 core 0 hamlet/0 is preempted
    50.000 core 0 city/1 starts
    51.000 core 0 city/1 donates to city/0: hit
    60.000 core 0 city/0 is preempted

    1 core for 60.000 ms, 100.0% busy. Times are in ms.

    guest   weight  vcpus  share  charged  running  stolen  halted  rounds
    hamlet     100      1  33.3%   20.000   20.000  40.000   0.000       4
    city       200      2  66.7%   40.000   40.000  80.000   0.000       6

    guest    spun  wasted  stalled  exits  donations  hits
    hamlet  0.000    0.0%    0.000      0          0     0
    city    2.000    5.0%    2.000      2          2     2

    Without and with donated turns:

    guest   spun without  spun with  rounds without  rounds with   change
    hamlet         0.000      0.000               4            4     0.0%
    city          18.000      2.000               3            6  +100.0%
    """
  expect_report("--trace --compare", workload, expected)
}

test "a sliver of savings doesn't put a lighter guest ahead of its twin" with scenarios {
  workload = """
    cores 3
    duration 10s
    guest light weight 300
      tasks 1: compute 1s
    guest heavy weight 1000
      tasks 1: compute 1s
    guest background vcpus 4 weight 50
      tasks 4: compute 1s
    guest sleeper vcpus 2 weight 200
      tasks 2: sleep 200ms, compute 100ms
    """
  expected = """
    3 cores for 10000.000 ms, 100.0% busy. Times are in ms.

    guest       weight  vcpus  share    charged    running     stolen    halted  rounds
    light          300      1  32.5%   9760.000   9760.000    240.000     0.000       9
    heavy         1000      1  33.3%  10000.000  10000.000      0.000     0.000      10
    background      50      4  18.1%   5440.000   5440.000  34560.000     0.000       4
    sleeper        200      2  16.0%   4800.000   4800.000   5290.000  9910.000      48

    guest        spun  wasted  stalled  exits  donations  hits
    light       0.000    0.0%    0.000      0          0     0
    heavy       0.000    0.0%    0.000      0          0     0
    background  0.000    0.0%    0.000      0          0     0
    sleeper     0.000    0.0%    0.000      0          0     0
    """
  expect_report("", workload, expected)
}

test "without a boost, a counter waits behind batch work at every request" with scenarios {
  workload = """
    cores 2
    duration 10s
    slice 30ms
    guest payroll vcpus 4
      tasks 4: compute 5ms
    guest counter weight 1000
      tasks 1: sleep 2ms, compute 100us
    """
  expected = """
    2 cores for 10000.000 ms, 100.0% busy. Times are in ms.

    guest    weight  vcpus  share    charged    running     stolen   halted  rounds
    payroll     100      4  99.8%  19966.800  19966.800  20033.200    0.000    3992
    counter    1000      1   0.2%     33.200     33.200   9300.800  666.000     332

    guest     spun  wasted  stalled  exits  donations  hits
    payroll  0.000    0.0%    0.000      0          0     0
    counter  0.000    0.0%    0.000      0          0     0

    guest    wakes    mean     p99  longest  boosts  interrupted
    payroll      0       -       -        -       0            0
    counter    333  27.930  28.000   28.000       0            0
    """
  expect_report("--wakes", workload, expected)
}

test "with a boost, it finishes as many rounds as it would alone" with scenarios {
  workload = """
    cores 2
    duration 10s
    slice 30ms
    guest payroll vcpus 4
      tasks 4: compute 5ms
    guest counter weight 1000 boost 1ms
      tasks 1: sleep 2ms, compute 100us
    """
  expected = """
    2 cores for 10000.000 ms, 100.0% busy. Times are in ms.

    guest    weight  vcpus  share    charged    running     stolen    halted  rounds
    payroll     100      4  97.6%  19523.900  19523.900  20476.100     0.000    3902
    counter    1000      1   2.4%    476.100    476.100      0.000  9523.900    4761

    guest     spun  wasted  stalled  exits  donations  hits
    payroll  0.000    0.0%    0.000      0          0     0
    counter  0.000    0.0%    0.000      0          0     0

    guest    wakes   mean    p99  longest  boosts  interrupted
    payroll      0      -      -        -       0         4729
    counter   4761  0.000  0.000    0.000    4729            0
    """
  expect_report("--wakes", workload, expected)
}

test "a boost is paid for, so a guest that has used up its credit waits" with scenarios {
  workload = """
    cores 1
    duration 31ms
    guest payroll weight 200
      tasks 1: compute 5ms
    guest counter boost 2ms
      tasks 1: sleep 2ms, compute 1ms, sleep 2ms, compute 1ms, sleep 2ms, compute 3ms
    """
  expected = """
    0.000 core 0 payroll/0 starts
    2.000 core 0 payroll/0 is interrupted
    2.000 core 0 counter/0 is boosted
    3.000 core 0 counter/0 halts
    3.000 core 0 payroll/0 resumes
    11.000 core 0 payroll/0 is preempted
    11.000 core 0 counter/0 starts
    12.000 core 0 counter/0 halts
    12.000 core 0 payroll/0 starts
    14.000 core 0 payroll/0 is interrupted
    14.000 core 0 counter/0 is boosted
    16.000 core 0 counter/0 is preempted
    16.000 core 0 payroll/0 resumes
    24.000 core 0 payroll/0 is preempted
    24.000 core 0 counter/0 starts
    25.000 core 0 counter/0 halts
    25.000 core 0 payroll/0 starts
    27.000 core 0 payroll/0 is interrupted
    27.000 core 0 counter/0 is boosted
    28.000 core 0 counter/0 halts
    28.000 core 0 payroll/0 resumes
    30.000 core 0 payroll/0 is interrupted
    30.000 core 0 counter/0 is boosted
    31.000 core 0 counter/0 halts

    1 core for 31.000 ms, 100.0% busy. Times are in ms.

    guest    weight  vcpus  share  charged  running  stolen  halted  rounds
    payroll     200      1  77.4%   24.000   24.000   7.000   0.000       4
    counter     100      1  22.6%    7.000    7.000  14.000  10.000       1

    guest     spun  wasted  stalled  exits  donations  hits
    payroll  0.000    0.0%    0.000      0          0     0
    counter  0.000    0.0%    0.000      0          0     0

    guest    wakes   mean    p99  longest  boosts  interrupted
    payroll      0      -      -        -       0            4
    counter      5  1.200  6.000    6.000       4            0
    """
  expect_report("--trace --wakes", workload, expected)
}

test "a guest keeps one turn at most, and its next waiting processor resumes it" with scenarios {
  workload = """
    cores 4
    duration 13ms
    guest heavy weight 300
      tasks 1: compute 5ms
    guest light vcpus 3
      tasks 2: compute 5ms
      tasks 1: sleep 2ms, compute 50ms
    guest counter vcpus 3 weight 400 boost 4ms
      tasks 3: sleep 8ms, compute 3ms
    """
  expected = """
    0.000 core 0 heavy/0 starts
    0.000 core 1 light/0 starts
    0.000 core 2 light/1 starts
    2.000 core 3 light/2 starts
    8.000 core 3 light/2 is interrupted
    8.000 core 3 counter/0 is boosted
    10.000 core 0 heavy/0 is preempted
    10.000 core 1 light/0 is preempted
    10.000 core 2 light/1 is preempted
    10.000 core 0 light/0 resumes
    10.000 core 1 counter/1 starts
    10.000 core 2 counter/2 starts
    11.000 core 3 counter/0 halts
    11.000 core 3 heavy/0 starts
    13.000 core 1 counter/1 halts
    13.000 core 2 counter/2 halts

    4 cores for 13.000 ms, 96.2% busy. Times are in ms.

    guest    weight  vcpus  share  charged  running  stolen  halted  rounds
    heavy       300      1  23.1%   12.000   12.000   1.000   0.000       2
    light       100      3  55.8%   29.000   29.000   8.000   2.000       4
    counter     400      3  17.3%    9.000    9.000   4.000  26.000       3

    guest     spun  wasted  stalled  exits  donations  hits
    heavy    0.000    0.0%    0.000      0          0     0
    light    0.000    0.0%    0.000      0          0     0
    counter  0.000    0.0%    0.000      0          0     0

    guest    wakes   mean    p99  longest  boosts  interrupted
    heavy        0      -      -        -       0            0
    light        1  0.000  0.000    0.000       0            1
    counter      3  1.333  2.000    2.000       1            0
    """
  expect_report("--trace --wakes", workload, expected)
}

test "an interrupted lock holder can be donated a turn" with scenarios {
  workload = """
    cores 2
    duration 12ms
    spin-window 100us
    guest ledger vcpus 2
      tasks 1: lock book 3ms, compute 20ms
      tasks 1: compute 2500us, lock book 1ms, compute 20ms
    guest counter boost 5ms
      tasks 1: sleep 2ms, compute 4ms, sleep 1s
    """
  expected = """
    0.000 core 0 ledger/0 starts
    0.000 core 1 ledger/1 starts
    2.000 core 0 ledger/0 is interrupted
    2.000 core 0 counter/0 is boosted
    2.600 core 1 ledger/1 donates to ledger/0: hit
    6.000 core 0 counter/0 halts
    6.000 core 0 ledger/1 resumes
    10.000 core 1 ledger/0 is preempted
    10.000 core 1 ledger/0 starts

    2 cores for 12.000 ms, 100.0% busy. Times are in ms.

    guest    weight  vcpus  share  charged  running  stolen  halted  rounds
    ledger      100      2  83.3%   20.000   20.000   4.000   0.000       0
    counter     100      1  16.7%    4.000    4.000   0.000   8.000       0

    guest     spun  wasted  stalled  exits  donations  hits
    ledger   0.100    0.5%    0.100      1          1     1
    counter  0.000    0.0%    0.000      0          0     0

    guest    wakes   mean    p99  longest  boosts  interrupted
    ledger       0      -      -        -       0            1
    counter      1  0.000  0.000    0.000       1            0

    Without and with donated turns:

    guest    spun without  spun with  rounds without  rounds with  change
    ledger          4.500      0.100               0            0       -
    counter         0.000      0.000               0            0       -
    """
  expect_report("--trace --wakes --compare", workload, expected)
}

test "the heaviest is boosted and resumed first, and the lightest is interrupted first"
    with scenarios {
  workload = """
    cores 2
    duration 6ms
    guest light
      tasks 1: compute 5ms
    guest heavy weight 200
      tasks 1: compute 5ms
    guest desk boost 3ms
      tasks 1: sleep 2ms, compute 1ms, sleep 1s
    guest phone weight 300 boost 10ms
      tasks 1: sleep 2ms, compute 8ms
    guest kiosk boost 3ms
      tasks 1: sleep 2500us, compute 1ms, sleep 1s
    """
  expected = """
    0.000 core 0 heavy/0 starts
    0.000 core 1 light/0 starts
    2.000 core 1 light/0 is interrupted
    2.000 core 1 phone/0 is boosted
    2.000 core 0 heavy/0 is interrupted
    2.000 core 0 desk/0 is boosted
    3.000 core 0 desk/0 halts
    3.000 core 0 heavy/0 resumes
    3.000 core 0 heavy/0 is interrupted
    3.000 core 0 kiosk/0 is boosted
    4.000 core 0 kiosk/0 halts
    4.000 core 0 heavy/0 resumes

    2 cores for 6.000 ms, 100.0% busy. Times are in ms.

    guest  weight  vcpus  share  charged  running  stolen  halted  rounds
    light     100      1  16.7%    2.000    2.000   4.000   0.000       0
    heavy     200      1  33.3%    4.000    4.000   2.000   0.000       0
    desk      100      1   8.3%    1.000    1.000   0.000   5.000       0
    phone     300      1  33.3%    4.000    4.000   0.000   2.000       0
    kiosk     100      1   8.3%    1.000    1.000   0.500   4.500       0

    guest   spun  wasted  stalled  exits  donations  hits
    light  0.000    0.0%    0.000      0          0     0
    heavy  0.000    0.0%    0.000      0          0     0
    desk   0.000    0.0%    0.000      0          0     0
    phone  0.000    0.0%    0.000      0          0     0
    kiosk  0.000    0.0%    0.000      0          0     0

    guest  wakes   mean    p99  longest  boosts  interrupted
    light      0      -      -        -       0            1
    heavy      0      -      -        -       0            2
    desk       1  0.000  0.000    0.000       1            0
    phone      1  0.000  0.000    0.000       1            0
    kiosk      1  0.500  0.500    0.500       1            0
    """
  expect_report("--trace --wakes", workload, expected)
}

test "both runs of a comparison use boosts" with scenarios {
  workload = """
    cores 4
    duration 2s
    guest ashford vcpus 4 weight 300
      tasks 2: compute 200us, lock ledger 30us
      tasks 2: compute 270us, lock ledger 20us
    guest carlow vcpus 2 boost 1ms
      tasks 2: compute 5ms
    guest dunmore vcpus 2 boost 3ms
      tasks 1: sleep 17ms, compute 2ms, lock catalog 50us
      tasks 1: sleep 7ms, compute 400us, lock catalog 50us
    guest elmwood
      tasks 1: sleep 7ms, compute 450us
    """
  expected = """
    4 cores for 2000.000 ms, 100.0% busy. Times are in ms.

    guest    weight  vcpus  share   charged   running    stolen    halted  rounds
    ashford     300      4  71.1%  5685.550  5685.550  2314.450     0.000   22080
    carlow      100      2  23.7%  1893.800  1893.800  2106.200     0.000     378
    dunmore     100      2   4.2%   335.600   335.600     1.000  3663.400     372
    elmwood     100      1   1.1%    85.050    85.050   585.750  1329.200     189

    guest      spun  wasted  stalled  exits  donations  hits
    ashford  30.930    0.5%    1.150    311         56    56
    carlow    0.000    0.0%    0.000      0          0     0
    dunmore   0.000    0.0%    0.000      0          0     0
    elmwood   0.000    0.0%    0.000      0          0     0

    guest    wakes   mean    p99  longest  boosts  interrupted
    ashford      0      -      -        -       0           39
    carlow       0      -      -        -       0          330
    dunmore    373  0.003  0.000    0.500     369            0
    elmwood    189  3.099  4.650    4.750       0            0

    guest    vcpu   running    stolen    halted  lifetime    spun
    ashford     0  1454.100   545.900     0.000  2000.000  10.290
    ashford     1  1436.770   563.230     0.000  2000.000  10.040
    ashford     2  1399.890   600.110     0.000  2000.000   4.630
    ashford     3  1394.790   605.210     0.000  2000.000   5.970
    carlow      0   906.350  1093.650     0.000  2000.000   0.000
    carlow      1   987.450  1012.550     0.000  2000.000   0.000
    dunmore     0   159.100     1.000  1839.900  2000.000   0.000
    dunmore     1   176.500     0.000  1823.500  2000.000   0.000
    elmwood     0    85.050   585.750  1329.200  2000.000   0.000

    Without and with donated turns:

    guest    spun without  spun with  rounds without  rounds with  change
    ashford       503.130     30.930           20184        22080   +9.4%
    carlow          0.000      0.000             378          378    0.0%
    dunmore         0.000      0.000             372          372    0.0%
    elmwood         0.000      0.000             189          189    0.0%
    """
  expect_report("--wakes --vcpus --compare", workload, expected)
}

test "a boost that's longer than a later slice is a mistake on its own line" with scenarios {
  workload = """
    cores 1
    duration 1s
    guest counter boost 6ms
      tasks 1: sleep 2ms, compute 1ms
    slice 5ms
    """
  with_tool(() => {
    expect run_command("", input: workload) == CommandResult {
      exit_code: 1,
      stderr: "vcredit: line 3: a boost can't be longer than the slice\n",
    }
  })
}

test "a grace cuts the payroll's interruptions, and lengthens the counter's delays" with scenarios {
  workload = """
    cores 2
    duration 1s
    grace 1ms
    guest payroll vcpus 2
      tasks 2: compute 5ms
    guest counter vcpus 3 weight 1000 boost 1ms
      tasks 1: sleep 300us, compute 100us
      tasks 1: sleep 600us, compute 100us
      tasks 1: sleep 1ms, compute 100us
    """
  expected = """
    2 cores for 1000.000 ms, 100.0% busy. Times are in ms.

    guest    weight  vcpus  share   charged   running    stolen    halted  rounds
    payroll     100      2  90.5%  1810.100  1810.100   189.900     0.000     362
    counter    1000      3   9.5%   189.900   189.900  1759.800  1050.300    1899

    guest     spun  wasted  stalled  exits  donations  hits
    payroll  0.000    0.0%    0.000      0          0     0
    counter  0.000    0.0%    0.000      0          0     0

    guest    wakes   mean    p99  longest  boosts  interrupted
    payroll      0      -      -        -       0         1629
    counter   1901  0.926  1.500    1.500    1629            0
    """
  expect_report("--wakes", workload, expected)
}

test "a woken processor waits for a grace to end, and a resumed turn has a fresh one"
    with scenarios {
  workload = """
    cores 1
    duration 20ms
    grace 3ms
    guest payroll
      tasks 1: compute 50ms
    guest counter boost 2ms
      tasks 1: sleep 1ms, compute 1ms
    """
  expected = """
    0.000 core 0 payroll/0 starts
    3.000 core 0 payroll/0 is interrupted
    3.000 core 0 counter/0 is boosted
    4.000 core 0 counter/0 halts
    4.000 core 0 payroll/0 resumes
    11.000 core 0 payroll/0 is preempted
    11.000 core 0 counter/0 starts
    12.000 core 0 counter/0 halts
    12.000 core 0 payroll/0 starts
    15.000 core 0 payroll/0 is interrupted
    15.000 core 0 counter/0 is boosted
    16.000 core 0 counter/0 halts
    16.000 core 0 payroll/0 resumes
    19.000 core 0 payroll/0 is interrupted
    19.000 core 0 counter/0 is boosted
    20.000 core 0 counter/0 halts

    1 core for 20.000 ms, 100.0% busy. Times are in ms.

    guest    weight  vcpus  share  charged  running  stolen  halted  rounds
    payroll     100      1  80.0%   16.000   16.000   4.000   0.000       0
    counter     100      1  20.0%    4.000    4.000  12.000   4.000       4

    guest     spun  wasted  stalled  exits  donations  hits
    payroll  0.000    0.0%    0.000      0          0     0
    counter  0.000    0.0%    0.000      0          0     0

    guest    wakes   mean    p99  longest  boosts  interrupted
    payroll      0      -      -        -       0            3
    counter      4  3.000  6.000    6.000       3            0
    """
  expect_report("--trace --wakes", workload, expected)
}

test "a grace is over after exactly its time, but nobody is boosted as the run ends"
    with scenarios {
  workload = """
    cores 1
    duration 15ms
    guest payroll
      tasks 1: compute 50ms
    guest counter boost 2ms
      tasks 1: sleep 12ms, compute 1ms, sleep 1ms, compute 1ms
    grace 2ms
    """
  expected = """
    0.000 core 0 payroll/0 starts
    10.000 core 0 payroll/0 is preempted
    10.000 core 0 payroll/0 starts
    12.000 core 0 payroll/0 is interrupted
    12.000 core 0 counter/0 is boosted
    13.000 core 0 counter/0 halts
    13.000 core 0 payroll/0 resumes

    1 core for 15.000 ms, 100.0% busy. Times are in ms.

    guest    weight  vcpus  share  charged  running  stolen  halted  rounds
    payroll     100      1  93.3%   14.000   14.000   1.000   0.000       0
    counter     100      1   6.7%    1.000    1.000   1.000  13.000       0

    guest     spun  wasted  stalled  exits  donations  hits
    payroll  0.000    0.0%    0.000      0          0     0
    counter  0.000    0.0%    0.000      0          0     0

    guest    wakes   mean    p99  longest  boosts  interrupted
    payroll      0      -      -        -       0            1
    counter      2  0.500  1.000    1.000       1            0
    """
  expect_report("--trace --wakes", workload, expected)
}

test "a turn in its grace is passed over for the next in order" with scenarios {
  workload = """
    cores 3
    duration 12ms
    grace 3ms
    guest archive
      tasks 1: compute 50ms
    guest payroll vcpus 2 weight 200
      tasks 2: compute 50ms
    guest counter vcpus 3 weight 1000 boost 1ms
      tasks 1: sleep 1ms, compute 500us
    """
  expected = """
    0.000 core 0 payroll/0 starts
    0.000 core 1 archive/0 starts
    0.000 core 2 payroll/1 starts
    3.000 core 1 archive/0 is interrupted
    3.000 core 1 counter/0 is boosted
    3.500 core 1 counter/0 halts
    3.500 core 1 archive/0 resumes
    4.500 core 0 payroll/0 is interrupted
    4.500 core 0 counter/1 is boosted
    5.000 core 0 counter/1 halts
    5.000 core 0 payroll/0 resumes
    6.000 core 2 payroll/1 is interrupted
    6.000 core 2 counter/2 is boosted
    6.500 core 2 counter/2 halts
    6.500 core 2 payroll/1 resumes
    7.500 core 1 archive/0 is interrupted
    7.500 core 1 counter/0 is boosted
    8.000 core 1 counter/0 halts
    8.000 core 1 archive/0 resumes
    9.000 core 0 payroll/0 is interrupted
    9.000 core 0 counter/1 is boosted
    9.500 core 0 counter/1 halts
    9.500 core 0 payroll/0 resumes
    10.500 core 2 payroll/1 is preempted
    10.500 core 2 counter/2 starts
    11.000 core 0 payroll/0 is preempted
    11.000 core 1 archive/0 is preempted
    11.000 core 2 counter/2 halts
    11.000 core 0 payroll/1 starts
    11.000 core 1 archive/0 starts
    11.000 core 2 payroll/0 starts

    3 cores for 12.000 ms, 100.0% busy. Times are in ms.

    guest    weight  vcpus  share  charged  running  stolen  halted  rounds
    archive     100      1  30.6%   11.000   11.000   1.000   0.000       0
    payroll     200      2  61.1%   22.000   22.000   2.000   0.000       0
    counter    1000      3   8.3%    3.000    3.000   2.000  31.000       6

    guest     spun  wasted  stalled  exits  donations  hits
    archive  0.000    0.0%    0.000      0          0     0
    payroll  0.000    0.0%    0.000      0          0     0
    counter  0.000    0.0%    0.000      0          0     0

    guest    wakes   mean    p99  longest  boosts  interrupted
    archive      0      -      -        -       0            2
    payroll      0      -      -        -       0            3
    counter      6  0.333  2.000    2.000       5            0
    """
  expect_report("--trace --wakes", workload, expected)
}

test "a donation doesn't restart a grace" with scenarios {
  workload = """
    cores 1
    duration 30ms
    spin-window 1ms
    grace 3ms
    guest ashford vcpus 2
      tasks 2: lock ledger 15ms, compute 20ms
    guest counter boost 2ms
      tasks 1: sleep 12ms, compute 1ms
    """
  expected = """
    0.000 core 0 ashford/0 starts
    10.000 core 0 ashford/0 is preempted
    10.000 core 0 ashford/1 starts
    11.000 core 0 ashford/1 donates to ashford/0: hit
    13.000 core 0 ashford/0 is interrupted
    13.000 core 0 counter/0 is boosted
    14.000 core 0 counter/0 halts
    14.000 core 0 ashford/0 resumes
    21.000 core 0 ashford/0 is preempted
    21.000 core 0 ashford/1 starts
    26.000 core 0 ashford/1 is interrupted
    26.000 core 0 counter/0 is boosted
    27.000 core 0 counter/0 halts
    27.000 core 0 ashford/0 resumes

    1 core for 30.000 ms, 100.0% busy. Times are in ms.

    guest    weight  vcpus  share  charged  running  stolen  halted  rounds
    ashford     100      2  93.3%   28.000   28.000  32.000   0.000       0
    counter     100      1   6.7%    2.000    2.000   1.000  27.000       2

    guest     spun  wasted  stalled  exits  donations  hits
    ashford  1.000    3.6%    1.000      1          1     1
    counter  0.000    0.0%    0.000      0          0     0

    guest    wakes   mean    p99  longest  boosts  interrupted
    ashford      0      -      -        -       0            2
    counter      2  0.500  1.000    1.000       2            0
    """
  expect_report("--trace --wakes", workload, expected)
}

test "with a grace of a whole slice, nothing is interrupted" with scenarios {
  workload = """
    cores 2
    duration 1s
    grace 20ms
    guest payroll vcpus 2
      tasks 2: compute 5ms
    guest counter vcpus 3 weight 1000 boost 1ms
      tasks 1: sleep 300us, compute 100us
      tasks 1: sleep 600us, compute 100us
      tasks 1: sleep 1ms, compute 100us
    slice 20ms
    """
  expected = """
    2 cores for 1000.000 ms, 100.0% busy. Times are in ms.

    guest    weight  vcpus  share   charged   running    stolen  halted  rounds
    payroll     100      2  99.3%  1985.300  1985.300    14.700   0.000     396
    counter    1000      3   0.7%    14.700    14.700  2890.300  95.000     147

    guest     spun  wasted  stalled  exits  donations  hits
    payroll  0.000    0.0%    0.000      0          0     0
    counter  0.000    0.0%    0.000      0          0     0

    guest    wakes    mean     p99  longest  boosts  interrupted
    payroll      0       -       -        -       0            0
    counter    150  19.269  19.800   19.800       0            0
    """
  expect_report("--wakes", workload, expected)
}

test "both runs of a comparison have the grace" with scenarios {
  workload = """
    cores 4
    duration 2s
    grace 2ms
    guest ashford vcpus 4 weight 300
      tasks 2: compute 200us, lock ledger 30us
      tasks 2: compute 270us, lock ledger 20us
    guest carlow vcpus 2
      tasks 2: compute 5ms
    guest dunmore vcpus 3 weight 200 boost 3ms
      tasks 1: sleep 17ms, compute 2ms, lock catalog 50us
      tasks 1: sleep 7ms, compute 400us, lock catalog 50us
      tasks 1: sleep 900us, compute 100us
    """
  expected = """
    4 cores for 2000.000 ms, 100.0% busy. Times are in ms.

    guest    weight  vcpus  share   charged   running    stolen    halted  rounds
    ashford     300      4  70.2%  5612.600  5612.600  2387.400     0.000   21725
    carlow      100      2  23.4%  1872.450  1872.450  2127.550     0.000     374
    dunmore     200      3   6.4%   514.950   514.950   216.300  5268.750    2201

    guest      spun  wasted  stalled  exits  donations  hits
    ashford  42.930    0.8%    3.970    874        191   185
    carlow    0.000    0.0%    0.000      0          0     0
    dunmore   0.000    0.0%    0.000      0          0     0

    guest    wakes   mean    p99  longest  boosts  interrupted
    ashford      0      -      -        -       0         1675
    carlow       0      -      -        -       0          452
    dunmore   2201  0.098  1.250    2.550    2127            0

    guest    vcpu   running    stolen    halted  lifetime    spun
    ashford     0  1401.010   598.990     0.000  2000.000   9.900
    ashford     1  1419.730   580.270     0.000  2000.000   8.300
    ashford     2  1417.930   582.070     0.000  2000.000  12.300
    ashford     3  1373.930   626.070     0.000  2000.000  12.430
    carlow      0   916.750  1083.250     0.000  2000.000   0.000
    carlow      1   955.700  1044.300     0.000  2000.000   0.000
    dunmore     0   167.250    69.450  1763.300  2000.000   0.000
    dunmore     1   186.650    74.950  1738.400  2000.000   0.000
    dunmore     2   161.050    71.900  1767.050  2000.000   0.000

    Without and with donated turns:

    guest    spun without  spun with  rounds without  rounds with  change
    ashford       590.590     42.930           19594        21725  +10.9%
    carlow          0.000      0.000             374          374    0.0%
    dunmore         0.000      0.000            2201         2201    0.0%
    """
  expect_report("--wakes --vcpus --compare", workload, expected)
}

test "a grace that's longer than a later slice is a mistake on its own line" with scenarios {
  workload = """
    cores 1
    duration 1s
    grace 6ms
    guest payroll
      tasks 1: compute 5ms
    slice 5ms
    """
  with_tool(() => {
    expect run_command("", input: workload) == CommandResult {
      exit_code: 1,
      stderr: "vcredit: line 3: a grace can't be longer than the slice\n",
    }
  })
}

test "a town with no tasks doesn't let a sleeper save up more" with scenarios {
  workload = """
    cores 1
    duration 60s
    guest payroll
      tasks 1: compute 50ms
    guest clerks vcpus 2 weight 300
      tasks 2: sleep 200ms, compute 100ms
    guest archive
      tasks 1: compute 100ms
    guest spare
    """
  expected = """
    1 core for 60000.000 ms, 100.0% busy. Times are in ms.

    guest    weight  vcpus  share    charged    running     stolen     halted  rounds
    payroll     100      1  30.0%  18000.000  18000.000  42000.000      0.000     360
    clerks      300      2  40.0%  24000.000  24000.000  47990.000  48010.000     240
    archive     100      1  30.0%  18000.000  18000.000  42000.000      0.000     180
    spare       100      1   0.0%      0.000      0.000      0.000  60000.000       0

    guest     spun  wasted  stalled  exits  donations  hits
    payroll  0.000    0.0%    0.000      0          0     0
    clerks   0.000    0.0%    0.000      0          0     0
    archive  0.000    0.0%    0.000      0          0     0
    spare    0.000       -    0.000      0          0     0
    """
  expect_report("", workload, expected)
}

test "nor does a light one at the top of the file, and it keeps its rows" with scenarios {
  workload = """
    cores 2
    duration 10s
    grace 1ms
    guest spare vcpus 2 weight 1
    guest counter weight 200 boost 1ms
      tasks 1: sleep 2ms, compute 5ms
    guest clerks vcpus 4 weight 300
      tasks 4: sleep 200ms, compute 100ms
    guest payroll
      tasks 1: compute 30ms
    """
  expected = """
    2 cores for 10000.000 ms, 98.4% busy. Times are in ms.

    guest    weight  vcpus  share    charged    running    stolen     halted  rounds
    spare         1      2   0.0%      0.000      0.000     0.000  20000.000       0
    counter     200      1  20.6%   4116.000   4116.000  4236.000   1648.000     823
    clerks      300      4  53.2%  10646.000  10646.000  7662.000  21692.000     106
    payroll     100      1  24.6%   4914.000   4914.000  5086.000      0.000     163

    guest     spun  wasted  stalled  exits  donations  hits
    spare    0.000       -    0.000      0          0     0
    counter  0.000    0.0%    0.000      0          0     0
    clerks   0.000    0.0%    0.000      0          0     0
    payroll  0.000    0.0%    0.000      0          0     0

    guest    wakes   mean     p99  longest  boosts  interrupted
    spare        0      -       -        -       0            0
    counter    824  0.157   8.000   15.000     614            0
    clerks     107  3.907  18.000   21.000       0          200
    payroll      0      -       -        -       0          414

    guest    vcpu   running    stolen     halted   lifetime   spun
    spare       0     0.000     0.000  10000.000  10000.000  0.000
    spare       1     0.000     0.000  10000.000  10000.000  0.000
    counter     0  4116.000  4236.000   1648.000  10000.000  0.000
    clerks      0  2700.000  1682.000   5618.000  10000.000  0.000
    clerks      1  2700.000  1913.000   5387.000  10000.000  0.000
    clerks      2  2646.000  2078.000   5276.000  10000.000  0.000
    clerks      3  2600.000  1989.000   5411.000  10000.000  0.000
    payroll     0  4914.000  5086.000      0.000  10000.000  0.000

    Without and with donated turns:

    guest    spun without  spun with  rounds without  rounds with  change
    spare           0.000      0.000               0            0       -
    counter         0.000      0.000             823          823    0.0%
    clerks          0.000      0.000             106          106    0.0%
    payroll         0.000      0.000             163          163    0.0%
    """
  expect_report("--wakes --vcpus --compare", workload, expected)
}

test "a workload with no tasks at all still runs" with scenarios {
  workload = """
    cores 2
    duration 1s
    guest spare vcpus 2
    guest unused weight 1 boost 1ms
    """
  expected = """
    2 cores for 1000.000 ms, 0.0% busy. Times are in ms.

    guest   weight  vcpus  share  charged  running  stolen    halted  rounds
    spare      100      2   0.0%    0.000    0.000   0.000  2000.000       0
    unused       1      1   0.0%    0.000    0.000   0.000  1000.000       0

    guest    spun  wasted  stalled  exits  donations  hits
    spare   0.000       -    0.000      0          0     0
    unused  0.000       -    0.000      0          0     0

    guest   wakes  mean  p99  longest  boosts  interrupted
    spare       0     -    -        -       0            0
    unused      0     -    -        -       0            0
    """
  expect_report("--wakes", workload, expected)
}

test "a # in a guest's name doesn't hide its settings" with scenarios {
  workload = """
    cores 2
    duration 1s
    guest ward#1 vcpus 2 weight 300
      tasks 2: compute 5ms
    guest hall vcpus 2
      tasks 2: compute 5ms
    """
  expected = """
    2 cores for 1000.000 ms, 100.0% busy. Times are in ms.

    guest   weight  vcpus  share   charged   running    stolen  halted  rounds
    ward#1     300      2  75.0%  1500.000  1500.000   500.000   0.000     300
    hall       100      2  25.0%   500.000   500.000  1500.000   0.000     100

    guest    spun  wasted  stalled  exits  donations  hits
    ward#1  0.000    0.0%    0.000      0          0     0
    hall    0.000    0.0%    0.000      0          0     0
    """
  expect_report("", workload, expected)
}

test "a # starts a comment only where it starts a word" with scenarios {
  workload = """
    #Two wards
    cores 4 #all of them
    duration 1s\t# one second
    guest ward#1 vcpus 2 # weight 300
      tasks 1: compute 1ms, lock book#1 3ms
      tasks 1: compute 1ms, lock book#2 3ms
    guest ward#2 vcpus 2
      #tasks 1: compute 1s
      tasks 2: compute 1ms, lock book#1 3ms #, sleep 1s
    """
  expected = """
    4 cores for 1000.000 ms, 100.0% busy. Times are in ms.

    guest   weight  vcpus  share   charged   running  stolen  halted  rounds
    ward#1     100      2  50.0%  2000.000  2000.000   0.000   0.000     500
    ward#2     100      2  50.0%  2000.000  2000.000   0.000   0.000     333

    guest      spun  wasted  stalled  exits  donations  hits
    ward#1    0.000    0.0%    0.000      0          0     0
    ward#2  667.000   33.4%    0.000  33150          0     0
    """
  expect_report("", workload, expected)
}

test "a # straight after a number is a mistake" with scenarios {
  workload = """
    cores 2
    duration 1s
    guest ward vcpus 2#two
      tasks 2: compute 5ms
    """
  with_tool(() => {
    expect run_command("", input: workload) == CommandResult {
      exit_code: 1,
      stderr: "vcredit: line 3: expected a number from 1 to 65536, but found '2#two'\n",
    }
  })
}

test "a counter is boosted all through turns of a whole second" with scenarios {
  workload = """
    cores 2
    duration 10s
    slice 1s
    guest payroll vcpus 4
      tasks 4: compute 10us, syscall 2us
    guest counter weight 1000 boost 1ms
      tasks 1: sleep 200us, compute 10us
    """
  expected = """
    2 cores for 10000.000 ms, 100.0% busy. Times are in ms.

    guest    weight  vcpus  share    charged    running     stolen    halted   rounds
    payroll     100      4  97.6%  19523.810  19523.810  20476.190     0.000  1626983
    counter    1000      1   2.4%    476.190    476.190      0.000  9523.810    47619

    guest     spun  wasted  stalled  exits  donations  hits
    payroll  0.000    0.0%    0.000      0          0     0
    counter  0.000    0.0%    0.000      0          0     0

    guest    wakes   mean    p99  longest  boosts  interrupted
    payroll      0      -      -        -       0        47618
    counter  47619  0.000  0.000    0.000   47618            0
    """
  expect_report("--wakes", workload, expected)
}
