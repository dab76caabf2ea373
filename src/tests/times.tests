// Where a processor's time goes, and how its guest's tasks share it.
import server/scenarios
import ../main { expect_report }
import ./runs { run, times_of }

test "a guest that's alone loses no time, and a spare processor stays halted" {
  results = run("cores 1\nduration 100us\nguest a vcpus 2\ntasks 1: compute 10us")
  expect times_of(results[0]) == [(100, 0, 0), (0, 0, 100)]
  expect results[0].rounds == 10 and results[0].charged == 100
}

test "time on a shared core is stolen from the guest that waits" {
  results = run("""
    cores 1
    duration 4s
    guest heavy weight 300
      tasks 1: compute 1ms
    guest light weight 100
      tasks 1: compute 1ms
    """)
  expect times_of(results[0]) == [(3_000_000, 1_000_000, 0)] and results[0].rounds == 3000
  expect times_of(results[1]) == [(1_000_000, 3_000_000, 0)] and results[1].rounds == 1000
}

test "a processor that wakes waits for the turn in progress to end" {
  results = run("""
    cores 1
    duration 25us
    slice 10us
    guest busy
      tasks 1: compute 1s
    guest sleepy
      tasks 1: sleep 3us, compute 2us, sleep 1s
    """)
  expect times_of(results[0]) == [(23, 2, 0)]
  expect times_of(results[1]) == [(2, 7, 16)] and results[1].charged == 2
}

// From here on, each test runs the command, and compares all that it prints.

test "tasks share a processor by the quantum, and one that wakes joins the queue" with scenarios {
  workload = """
    cores 1
    duration 30ms
    guest office quantum 3ms
      tasks 1: lock ledger 7ms, compute 1ms
      tasks 1: compute 2ms
      tasks 1: sleep 5ms, syscall 1ms
    """
  expected = """
    1 core for 30.000 ms, 100.0% busy. Times are in ms.

    guest   weight  vcpus   share  charged  running  stolen  halted  rounds
    office     100      1  100.0%   30.000   30.000   0.000   0.000       7

    guest    spun  wasted  stalled  exits  donations  hits
    office  0.000    0.0%    0.000      0          0     0

    guest   wakes  mean  p99  longest  boosts  interrupted
    office      0     -    -        -       0            0
    """
  expect_report("--wakes", workload, expected)
}
