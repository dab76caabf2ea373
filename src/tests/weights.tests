// How guests share the cores by weight, and that a heavier twin never falls behind.
import server/scenarios
import ../main { expect_report }

test "the heavier guest goes first at the start of a run" with scenarios {
  workload = """
    cores 1
    duration 80ms
    guest hamlet
      tasks 1: compute 10ms
    guest city weight 300
      tasks 1: compute 10ms
    """
  expected = """
    0.000 core 0 city/0 starts
    10.000 core 0 city/0 is preempted
    10.000 core 0 hamlet/0 starts
    20.000 core 0 hamlet/0 is preempted
    20.000 core 0 city/0 starts
    30.000 core 0 city/0 is preempted
    30.000 core 0 city/0 starts
    40.000 core 0 city/0 is preempted
    40.000 core 0 city/0 starts
    50.000 core 0 city/0 is preempted
    50.000 core 0 hamlet/0 starts
    60.000 core 0 hamlet/0 is preempted
    60.000 core 0 city/0 starts
    70.000 core 0 city/0 is preempted
    70.000 core 0 city/0 starts
    80.000 core 0 city/0 is preempted

    1 core for 80.000 ms, 100.0% busy. Times are in ms.

    guest   weight  vcpus  share  charged  running  stolen  halted  rounds
    hamlet     100      1  25.0%   20.000   20.000  60.000   0.000       2
    city       300      1  75.0%   60.000   60.000  20.000   0.000       6

    guest    spun  wasted  stalled  exits  donations  hits
    hamlet  0.000    0.0%    0.000      0          0     0
    city    0.000    0.0%    0.000      0          0     0
    """
  expect_report("--trace", workload, expected)
}

test "among equal weights, the guest with the most credit goes first" with scenarios {
  workload = """
    cores 1
    duration 70ms
    guest payroll
      tasks 1: compute 10ms
    guest clerk
      tasks 1: sleep 25ms, compute 50ms
    """
  expected = """
    0.000 core 0 payroll/0 starts
    10.000 core 0 payroll/0 is preempted
    10.000 core 0 payroll/0 starts
    20.000 core 0 payroll/0 is preempted
    20.000 core 0 payroll/0 starts
    30.000 core 0 payroll/0 is preempted
    30.000 core 0 clerk/0 starts
    40.000 core 0 clerk/0 is preempted
    40.000 core 0 clerk/0 starts
    50.000 core 0 clerk/0 is preempted
    50.000 core 0 clerk/0 starts
    60.000 core 0 clerk/0 is preempted
    60.000 core 0 payroll/0 starts
    70.000 core 0 payroll/0 is preempted

    1 core for 70.000 ms, 100.0% busy. Times are in ms.

    guest    weight  vcpus  share  charged  running  stolen  halted  rounds
    payroll     100      1  57.1%   40.000   40.000  30.000   0.000       4
    clerk       100      1  42.9%   30.000   30.000  15.000  25.000       0

    guest     spun  wasted  stalled  exits  donations  hits
    payroll  0.000    0.0%    0.000      0          0     0
    clerk    0.000    0.0%    0.000      0          0     0
    """
  expect_report("--trace", workload, expected)
}

test "beside a sleeper, the report shows the heavier twin with all the time" with scenarios {
  workload = """
    cores 3
    duration 60s
    guest background vcpus 2
      tasks 2: compute 1s
    guest light weight 400
      tasks 1: compute 1s
    guest heavy weight 1000
      tasks 1: compute 1s
    guest sleeper vcpus 2 weight 1000
      tasks 2: sleep 50ms, compute 20ms
    """
  expected = """
    3 cores for 60000.000 ms, 100.0% busy. Times are in ms.

    guest       weight  vcpus  share    charged    running     stolen     halted  rounds
    background     100      2  23.8%  42860.000  42860.000  77140.000      0.000      42
    light          400      1  23.8%  42860.000  42860.000  17140.000      0.000      42
    heavy         1000      1  33.3%  60000.000  60000.000      0.000      0.000      60
    sleeper       1000      2  19.0%  34280.000  34280.000      0.000  85720.000    1714

    guest        spun  wasted  stalled  exits  donations  hits
    background  0.000    0.0%    0.000      0          0     0
    light       0.000    0.0%    0.000      0          0     0
    heavy       0.000    0.0%    0.000      0          0     0
    sleeper     0.000    0.0%    0.000      0          0     0
    """
  expect_report("", workload, expected)
}
