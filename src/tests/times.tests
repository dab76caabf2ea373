// Where a processor's time goes, and how its guest's tasks share it.
import server/scenarios
import ../main { expect_report }

test "tasks share a processor by the quantum, and one that wakes joins the queue" with scenarios {
  workload = """
    cores 1
    duration 30ms
    guest office quantum 3ms
      tasks 1: lock ledger 7ms, compute 1ms
      tasks 1: compute 2ms
      tasks 1: sleep 5ms, syscall 1ms
    """
  expected = """
    1 core for 30.000 ms, 100.0% busy. Times are in ms.

    guest   weight  vcpus   share  charged  running  stolen  halted  rounds
    office     100      1  100.0%   30.000   30.000   0.000   0.000       7

    guest    spun  wasted  stalled  exits  donations  hits
    office  0.000    0.0%    0.000      0          0     0

    guest   wakes  mean  p99  longest  boosts  interrupted
    office      0     -    -        -       0            0
    """
  expect_report("--wakes", workload, expected)
}
