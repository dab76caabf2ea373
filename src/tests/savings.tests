// How much credit a guest can save up, and how it spends that.
import server/scenarios
import ../main { expect_report }
import ./runs { run }

test "the most that a guest can save is within range" {
  results = run("""
    cores {each(1, 65_536)}
    duration 1000000s
    slice 1000000s
    guest heavy vcpus 65536 weight 65536 quantum 1000000s
      tasks 1: compute 1000000s
    guest light weight 1
      tasks 1: sleep 1000000s
    """)
  expect results[0].charged == 1_000_000_000_000 and results[0].rounds == 1
}

test "a town whose tasks only sleep still counts in the limit on savings" {
  results = run("""
    cores 1
    duration 60s
    guest payroll
      tasks 1: compute 50ms
    guest clerks vcpus 2 weight 300
      tasks 2: sleep 200ms, compute 100ms
    guest archive
      tasks 1: compute 100ms
    guest dozing
      tasks 1: sleep 1s
    """)
  expect results[0].running() == 12_170_000
}

// From here on, each test runs the command, and compares all that it prints.

test "a light guest spends its savings ahead of a heavy one with no credit" with scenarios {
  workload = """
    cores 1
    duration 200ms
    guest payroll weight 200
      tasks 1: compute 10ms
    guest hamlet
      tasks 1: sleep 100ms, compute 100ms
    guest city weight 400
      tasks 1: sleep 100ms, compute 100ms
    """
  expected = """
    0.000 core 0 payroll/0 starts
    10.000 core 0 payroll/0 is preempted
    10.000 core 0 payroll/0 starts
    20.000 core 0 payroll/0 is preempted
    20.000 core 0 payroll/0 starts
    30.000 core 0 payroll/0 is preempted
    30.000 core 0 payroll/0 starts
    40.000 core 0 payroll/0 is preempted
    40.000 core 0 payroll/0 starts
    50.000 core 0 payroll/0 is preempted
    50.000 core 0 payroll/0 starts
    60.000 core 0 payroll/0 is preempted
    60.000 core 0 payroll/0 starts
    70.000 core 0 payroll/0 is preempted
    70.000 core 0 payroll/0 starts
    80.000 core 0 payroll/0 is preempted
    80.000 core 0 payroll/0 starts
    90.000 core 0 payroll/0 is preempted
    90.000 core 0 payroll/0 starts
    100.000 core 0 payroll/0 is preempted
    100.000 core 0 city/0 starts
    110.000 core 0 city/0 is preempted
    110.000 core 0 city/0 starts
    120.000 core 0 city/0 is preempted
    120.000 core 0 city/0 starts
    130.000 core 0 city/0 is preempted
    130.000 core 0 hamlet/0 starts
    140.000 core 0 hamlet/0 is preempted
    140.000 core 0 hamlet/0 starts
    150.000 core 0 hamlet/0 is preempted
    150.000 core 0 city/0 starts
    160.000 core 0 city/0 is preempted
    160.000 core 0 hamlet/0 starts
    170.000 core 0 hamlet/0 is preempted
    170.000 core 0 city/0 starts
    180.000 core 0 city/0 is preempted
    180.000 core 0 payroll/0 starts
    190.000 core 0 payroll/0 is preempted
    190.000 core 0 city/0 starts
    200.000 core 0 city/0 is preempted

    1 core for 200.000 ms, 100.0% busy. Times are in ms.

    guest    weight  vcpus  share  charged  running  stolen   halted  rounds
    payroll     200      1  55.0%  110.000  110.000  90.000    0.000      11
    hamlet      100      1  15.0%   30.000   30.000  70.000  100.000       0
    city        400      1  30.0%   60.000   60.000  40.000  100.000       0

    guest     spun  wasted  stalled  exits  donations  hits
    payroll  0.000    0.0%    0.000      0          0     0
    hamlet   0.000    0.0%    0.000      0          0     0
    city     0.000    0.0%    0.000      0          0     0
    """
  expect_report("--trace", workload, expected)
}

test "a sleeper saves up no more than the price of its turns" with scenarios {
  workload = """
    cores 1
    duration 100ms
    guest payroll weight 400
      tasks 1: compute 10ms
    guest clerk weight 300
      tasks 1: sleep 50ms, compute 50ms
    """
  expected = """
    0.000 core 0 payroll/0 starts
    10.000 core 0 payroll/0 is preempted
    10.000 core 0 payroll/0 starts
    20.000 core 0 payroll/0 is preempted
    20.000 core 0 payroll/0 starts
    30.000 core 0 payroll/0 is preempted
    30.000 core 0 payroll/0 starts
    40.000 core 0 payroll/0 is preempted
    40.000 core 0 payroll/0 starts
    50.000 core 0 payroll/0 is preempted
    50.000 core 0 clerk/0 starts
    60.000 core 0 clerk/0 is preempted
    60.000 core 0 clerk/0 starts
    70.000 core 0 clerk/0 is preempted
    70.000 core 0 clerk/0 starts
    80.000 core 0 clerk/0 is preempted
    80.000 core 0 payroll/0 starts
    90.000 core 0 payroll/0 is preempted
    90.000 core 0 clerk/0 starts
    100.000 core 0 clerk/0 is preempted

    1 core for 100.000 ms, 100.0% busy. Times are in ms.

    guest    weight  vcpus  share  charged  running  stolen  halted  rounds
    payroll     400      1  60.0%   60.000   60.000  40.000   0.000       6
    clerk       300      1  40.0%   40.000   40.000  10.000  50.000       0

    guest     spun  wasted  stalled  exits  donations  hits
    payroll  0.000    0.0%    0.000      0          0     0
    clerk    0.000    0.0%    0.000      0          0     0
    """
  expect_report("--trace", workload, expected)
}

test "a sliver of savings doesn't put a lighter guest ahead of its twin" with scenarios {
  workload = """
    cores 3
    duration 10s
    guest light weight 300
      tasks 1: compute 1s
    guest heavy weight 1000
      tasks 1: compute 1s
    guest background vcpus 4 weight 50
      tasks 4: compute 1s
    guest sleeper vcpus 2 weight 200
      tasks 2: sleep 200ms, compute 100ms
    """
  expected = """
    3 cores for 10000.000 ms, 100.0% busy. Times are in ms.

    guest       weight  vcpus  share    charged    running     stolen    halted  rounds
    light          300      1  32.5%   9760.000   9760.000    240.000     0.000       9
    heavy         1000      1  33.3%  10000.000  10000.000      0.000     0.000      10
    background      50      4  18.1%   5440.000   5440.000  34560.000     0.000       4
    sleeper        200      2  16.0%   4800.000   4800.000   5290.000  9910.000      48

    guest        spun  wasted  stalled  exits  donations  hits
    light       0.000    0.0%    0.000      0          0     0
    heavy       0.000    0.0%    0.000      0          0     0
    background  0.000    0.0%    0.000      0          0     0
    sleeper     0.000    0.0%    0.000      0          0     0
    """
  expect_report("", workload, expected)
}
