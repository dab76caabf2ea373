// Spinning, and the turns that the host donates to end it.
import server/scenarios
import ../main { expect_report }

test "a heavier guest that goes first donates its turns as usual" with scenarios {
  workload = """
    cores 1
    duration 60ms
    spin-window 1ms
    guest hamlet
      tasks 1: compute 5ms
    guest city vcpus 2 weight 200
      tasks 2: compute 2ms, lock ledger 4ms
    """
  expected = """
    0.000 core 0 city/0 starts
    10.000 core 0 city/0 is preempted
    10.000 core 0 hamlet/0 starts
    20.000 core 0 hamlet/0 is preempted
    20.000 core 0 city/1 starts
    23.000 core 0 city/1 donates to city/0: hit
    30.000 core 0 city/0 is preempted
    30.000 core 0 city/0 starts
    40.000 core 0 city/0 is preempted
    40.000 core 0 hamlet/0 starts
    50.000 core 0 hamlet/0 is preempted
    50.000 core 0 city/1 starts
    51.000 core 0 city/1 donates to city/0: hit
    60.000 core 0 city/0 is preempted

    1 core for 60.000 ms, 100.0% busy. Times are in ms.

    guest   weight  vcpus  share  charged  running  stolen  halted  rounds
    hamlet     100      1  33.3%   20.000   20.000  40.000   0.000       4
    city       200      2  66.7%   40.000   40.000  80.000   0.000       6

    guest    spun  wasted  stalled  exits  donations  hits
    hamlet  0.000    0.0%    0.000      0          0     0
    city    2.000    5.0%    2.000      2          2     2

    Without and with donated turns:

    guest   spun without  spun with  rounds without  rounds with   change
    hamlet         0.000      0.000               4            4     0.0%
    city          18.000      2.000               3            6  +100.0%
    """
  expect_report("--trace --compare", workload, expected)
}
