// Spinning, and the turns that the host donates to end it.
import server/scenarios
import ../main { expect_report }

test "a heavier guest that goes first donates its turns as usual" with scenarios {
  workload = """
    cores 1
    duration 60ms
    spin-window 1ms
    guest hamlet
      tasks 1: compute 5ms
    guest city vcpus 2 weight 200
      tasks 2: compute 2ms, lock ledger 4ms
    """
  expected = """
    0.000 core 0 city/0 starts
    10.000 core 0 city/0 is preempted
    10.000 core 0 hamlet/0 starts
    20.000 core 0 hamlet/0 is preempted
    20.000 core 0 city/1 starts
    23.000 core 0 city/1 donates to city/0: hit
    30.000 core 0 city/0 is preempted
    30.000 core 0 city/0 starts
    40.000 core 0 city/0 is preempted
    40.000 core 0 hamlet/0 starts
    50.000 core 0 hamlet/0 is preempted
    50.000 core 0 city/1 starts
    51.000 core 0 city/1 donates to city/0: hit
    60.000 core 0 city/0 is preempted

    1 core for 60.000 ms, 100.0% busy. Times are in ms.

    guest   weight  vcpus  share  charged  running  stolen  halted  rounds
    hamlet     100      1  33.3%   20.000   20.000  40.000   0.000       4
    city       200      2  66.7%   40.000   40.000  80.000   0.000       6

    guest    spun  wasted  stalled  exits  donations  hits
    hamlet  0.000    0.0%    0.000      0          0     0
    city    2.000    5.0%    2.000      2          2     2

    Without and with donated turns:

    guest   spun without  spun with  rounds without  rounds with   change
    hamlet         0.000      0.000               4            4     0.0%
    city          18.000      2.000               3            6  +100.0%
    """
  expect_report("--trace --compare", workload, expected)
}

// The first processor is paused in a system call, and the third with the lock that the last wants.
const misleading_syscall = """
  cores 1
  duration 40ms
  spin-window 1ms
  guest ashford vcpus 4
    tasks 1: syscall 8ms, syscall 3ms, lock ledger 1ms
    tasks 1: compute 50ms
    tasks 1: compute 8ms, lock ledger 4ms
    tasks 1: compute 1ms, lock ledger 1ms
  """

test "after a missed guess, the next spinner's turn goes to the next candidate" with scenarios {
  expected = """
    0.000 core 0 ashford/0 starts
    10.000 core 0 ashford/0 is preempted
    10.000 core 0 ashford/1 starts
    20.000 core 0 ashford/1 is preempted
    20.000 core 0 ashford/2 starts
    30.000 core 0 ashford/2 is preempted
    30.000 core 0 ashford/3 starts
    32.000 core 0 ashford/3 donates to ashford/0: miss
    34.000 core 0 ashford/0 donates to ashford/2: hit
    40.000 core 0 ashford/2 is preempted

    1 core for 40.000 ms, 100.0% busy. Times are in ms.

    guest    weight  vcpus   share  charged  running   stolen  halted  rounds
    ashford     100      4  100.0%   40.000   40.000  120.000   0.000       1

    guest     spun  wasted  stalled  exits  donations  hits
    ashford  2.000    5.0%    2.000      2          2     1

    guest    vcpu  running  stolen  halted  lifetime   spun
    ashford     0   12.000  28.000   0.000    40.000  1.000
    ashford     1   10.000  30.000   0.000    40.000  0.000
    ashford     2   16.000  24.000   0.000    40.000  0.000
    ashford     3    2.000  38.000   0.000    40.000  1.000
    """
  expect_report("--trace --vcpus", misleading_syscall, expected)
}

test "with --no-donations, only the comparison shows a donated turn" with scenarios {
  expected = """
    0.000 core 0 ashford/0 starts
    10.000 core 0 ashford/0 is preempted
    10.000 core 0 ashford/1 starts
    20.000 core 0 ashford/1 is preempted
    20.000 core 0 ashford/2 starts
    30.000 core 0 ashford/2 is preempted
    30.000 core 0 ashford/3 starts
    40.000 core 0 ashford/3 is preempted

    1 core for 40.000 ms, 100.0% busy. Times are in ms.

    guest    weight  vcpus   share  charged  running   stolen  halted  rounds
    ashford     100      4  100.0%   40.000   40.000  120.000   0.000       0

    guest     spun  wasted  stalled  exits  donations  hits
    ashford  9.000   22.5%    9.000      0          0     0

    Without and with donated turns:

    guest    spun without  spun with  rounds without  rounds with  change
    ashford         9.000      2.000               0            1       -
    """
  expect_report("--trace --no-donations --compare", misleading_syscall, expected)
}

test "a donation frees the core sooner for a neighbor" with scenarios {
  workload = """
    cores 1
    duration 100ms
    spin-window 1ms
    guest clerks vcpus 2
      tasks 1: sleep 20ms, compute 9ms, lock ledger 6ms, sleep 1s
      tasks 1: sleep 20ms, compute 1ms, lock ledger 1ms, sleep 1s
    guest payroll
      tasks 1: compute 1ms
    """
  expected = """
    1 core for 100.000 ms, 100.0% busy. Times are in ms.

    guest    weight  vcpus  share  charged  running  stolen   halted  rounds
    clerks      100      2  18.0%   18.000   18.000  17.000  165.000       0
    payroll     100      1  82.0%   82.000   82.000  18.000    0.000      82

    guest     spun  wasted  stalled  exits  donations  hits
    clerks   1.000    5.6%    1.000      1          1     1
    payroll  0.000    0.0%    0.000      0          0     0

    Without and with donated turns:

    guest    spun without  spun with  rounds without  rounds with  change
    clerks          9.000      1.000               0            0       -
    payroll         0.000      0.000              74           82  +10.8%
    """
  expect_report("--compare", workload, expected)
}

test "turns are donated among more than 64 processors" with scenarios {
  workload = """
    cores 66
    duration 40ms
    spin-window 1ms
    guest county vcpus 70
      tasks 64: compute 5ms
      tasks 6: compute 3ms, lock ledger 4ms
    """
  expected = """
    66 cores for 40.000 ms, 100.0% busy. Times are in ms.

    guest   weight  vcpus   share   charged   running   stolen  halted  rounds
    county     100     70  100.0%  2640.000  2640.000  160.000   0.000     500

    guest      spun  wasted  stalled  exits  donations  hits
    county  107.000    4.1%    4.000     90          2     1

    Without and with donated turns:

    guest   spun without  spun with  rounds without  rounds with  change
    county       117.000    107.000             498          500   +0.4%
    """
  expect_report("--compare", workload, expected)
}
