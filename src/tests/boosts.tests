// Boosts, and the turns that they interrupt.
import server/scenarios
import ../main { expect_refusal, expect_report }

test "without a boost, a counter waits behind batch work at every request" with scenarios {
  workload = """
    cores 2
    duration 10s
    slice 30ms
    guest payroll vcpus 4
      tasks 4: compute 5ms
    guest counter weight 1000
      tasks 1: sleep 2ms, compute 100us
    """
  expected = """
    2 cores for 10000.000 ms, 100.0% busy. Times are in ms.

    guest    weight  vcpus  share    charged    running     stolen   halted  rounds
    payroll     100      4  99.8%  19966.800  19966.800  20033.200    0.000    3992
    counter    1000      1   0.2%     33.200     33.200   9300.800  666.000     332

    guest     spun  wasted  stalled  exits  donations  hits
    payroll  0.000    0.0%    0.000      0          0     0
    counter  0.000    0.0%    0.000      0          0     0

    guest    wakes    mean     p99  longest  boosts  interrupted
    payroll      0       -       -        -       0            0
    counter    333  27.930  28.000   28.000       0            0
    """
  expect_report("--wakes", workload, expected)
}

test "with a boost, a counter finishes as many rounds as it would alone" with scenarios {
  workload = """
    cores 2
    duration 10s
    slice 30ms
    guest payroll vcpus 4
      tasks 4: compute 5ms
    guest counter weight 1000 boost 1ms
      tasks 1: sleep 2ms, compute 100us
    """
  expected = """
    2 cores for 10000.000 ms, 100.0% busy. Times are in ms.

    guest    weight  vcpus  share    charged    running     stolen    halted  rounds
    payroll     100      4  97.6%  19523.900  19523.900  20476.100     0.000    3902
    counter    1000      1   2.4%    476.100    476.100      0.000  9523.900    4761

    guest     spun  wasted  stalled  exits  donations  hits
    payroll  0.000    0.0%    0.000      0          0     0
    counter  0.000    0.0%    0.000      0          0     0

    guest    wakes   mean    p99  longest  boosts  interrupted
    payroll      0      -      -        -       0         4729
    counter   4761  0.000  0.000    0.000    4729            0
    """
  expect_report("--wakes", workload, expected)
}

test "a boost is paid for, so a guest that has used up its credit waits" with scenarios {
  workload = """
    cores 1
    duration 31ms
    guest payroll weight 200
      tasks 1: compute 5ms
    guest counter boost 2ms
      tasks 1: sleep 2ms, compute 1ms, sleep 2ms, compute 1ms, sleep 2ms, compute 3ms
    """
  expected = """
    0.000 core 0 payroll/0 starts
    2.000 core 0 payroll/0 is interrupted
    2.000 core 0 counter/0 is boosted
    3.000 core 0 counter/0 halts
    3.000 core 0 payroll/0 resumes
    11.000 core 0 payroll/0 is preempted
    11.000 core 0 counter/0 starts
    12.000 core 0 counter/0 halts
    12.000 core 0 payroll/0 starts
    14.000 core 0 payroll/0 is interrupted
    14.000 core 0 counter/0 is boosted
    16.000 core 0 counter/0 is preempted
    16.000 core 0 payroll/0 resumes
    24.000 core 0 payroll/0 is preempted
    24.000 core 0 counter/0 starts
    25.000 core 0 counter/0 halts
    25.000 core 0 payroll/0 starts
    27.000 core 0 payroll/0 is interrupted
    27.000 core 0 counter/0 is boosted
    28.000 core 0 counter/0 halts
    28.000 core 0 payroll/0 resumes
    30.000 core 0 payroll/0 is interrupted
    30.000 core 0 counter/0 is boosted
    31.000 core 0 counter/0 halts

    1 core for 31.000 ms, 100.0% busy. Times are in ms.

    guest    weight  vcpus  share  charged  running  stolen  halted  rounds
    payroll     200      1  77.4%   24.000   24.000   7.000   0.000       4
    counter     100      1  22.6%    7.000    7.000  14.000  10.000       1

    guest     spun  wasted  stalled  exits  donations  hits
    payroll  0.000    0.0%    0.000      0          0     0
    counter  0.000    0.0%    0.000      0          0     0

    guest    wakes   mean    p99  longest  boosts  interrupted
    payroll      0      -      -        -       0            4
    counter      5  1.200  6.000    6.000       4            0
    """
  expect_report("--trace --wakes", workload, expected)
}

test "a guest keeps one turn at most, and its next waiting processor resumes it" with scenarios {
  workload = """
    cores 4
    duration 13ms
    guest heavy weight 300
      tasks 1: compute 5ms
    guest light vcpus 3
      tasks 2: compute 5ms
      tasks 1: sleep 2ms, compute 50ms
    guest counter vcpus 3 weight 400 boost 4ms
      tasks 3: sleep 8ms, compute 3ms
    """
  expected = """
    0.000 core 0 heavy/0 starts
    0.000 core 1 light/0 starts
    0.000 core 2 light/1 starts
    2.000 core 3 light/2 starts
    8.000 core 3 light/2 is interrupted
    8.000 core 3 counter/0 is boosted
    10.000 core 0 heavy/0 is preempted
    10.000 core 1 light/0 is preempted
    10.000 core 2 light/1 is preempted
    10.000 core 0 light/0 resumes
    10.000 core 1 counter/1 starts
    10.000 core 2 counter/2 starts
    11.000 core 3 counter/0 halts
    11.000 core 3 heavy/0 starts
    13.000 core 1 counter/1 halts
    13.000 core 2 counter/2 halts

    4 cores for 13.000 ms, 96.2% busy. Times are in ms.

    guest    weight  vcpus  share  charged  running  stolen  halted  rounds
    heavy       300      1  23.1%   12.000   12.000   1.000   0.000       2
    light       100      3  55.8%   29.000   29.000   8.000   2.000       4
    counter     400      3  17.3%    9.000    9.000   4.000  26.000       3

    guest     spun  wasted  stalled  exits  donations  hits
    heavy    0.000    0.0%    0.000      0          0     0
    light    0.000    0.0%    0.000      0          0     0
    counter  0.000    0.0%    0.000      0          0     0

    guest    wakes   mean    p99  longest  boosts  interrupted
    heavy        0      -      -        -       0            0
    light        1  0.000  0.000    0.000       0            1
    counter      3  1.333  2.000    2.000       1            0
    """
  expect_report("--trace --wakes", workload, expected)
}

test "an interrupted lock holder can be donated a turn" with scenarios {
  workload = """
    cores 2
    duration 12ms
    spin-window 100us
    guest ledger vcpus 2
      tasks 1: lock book 3ms, compute 20ms
      tasks 1: compute 2500us, lock book 1ms, compute 20ms
    guest counter boost 5ms
      tasks 1: sleep 2ms, compute 4ms, sleep 1s
    """
  expected = """
    0.000 core 0 ledger/0 starts
    0.000 core 1 ledger/1 starts
    2.000 core 0 ledger/0 is interrupted
    2.000 core 0 counter/0 is boosted
    2.600 core 1 ledger/1 donates to ledger/0: hit
    6.000 core 0 counter/0 halts
    6.000 core 0 ledger/1 resumes
    10.000 core 1 ledger/0 is preempted
    10.000 core 1 ledger/0 starts

    2 cores for 12.000 ms, 100.0% busy. Times are in ms.

    guest    weight  vcpus  share  charged  running  stolen  halted  rounds
    ledger      100      2  83.3%   20.000   20.000   4.000   0.000       0
    counter     100      1  16.7%    4.000    4.000   0.000   8.000       0

    guest     spun  wasted  stalled  exits  donations  hits
    ledger   0.100    0.5%    0.100      1          1     1
    counter  0.000    0.0%    0.000      0          0     0

    guest    wakes   mean    p99  longest  boosts  interrupted
    ledger       0      -      -        -       0            1
    counter      1  0.000  0.000    0.000       1            0

    Without and with donated turns:

    guest    spun without  spun with  rounds without  rounds with  change
    ledger          4.500      0.100               0            0       -
    counter         0.000      0.000               0            0       -
    """
  expect_report("--trace --wakes --compare", workload, expected)
}

test "the heaviest is boosted and resumed first, and the lightest is interrupted first"
    with scenarios {
  workload = """
    cores 2
    duration 6ms
    guest light
      tasks 1: compute 5ms
    guest heavy weight 200
      tasks 1: compute 5ms
    guest desk boost 3ms
      tasks 1: sleep 2ms, compute 1ms, sleep 1s
    guest phone weight 300 boost 10ms
      tasks 1: sleep 2ms, compute 8ms
    guest kiosk boost 3ms
      tasks 1: sleep 2500us, compute 1ms, sleep 1s
    """
  expected = """
    0.000 core 0 heavy/0 starts
    0.000 core 1 light/0 starts
    2.000 core 1 light/0 is interrupted
    2.000 core 1 phone/0 is boosted
    2.000 core 0 heavy/0 is interrupted
    2.000 core 0 desk/0 is boosted
    3.000 core 0 desk/0 halts
    3.000 core 0 heavy/0 resumes
    3.000 core 0 heavy/0 is interrupted
    3.000 core 0 kiosk/0 is boosted
    4.000 core 0 kiosk/0 halts
    4.000 core 0 heavy/0 resumes

    2 cores for 6.000 ms, 100.0% busy. Times are in ms.

    guest  weight  vcpus  share  charged  running  stolen  halted  rounds
    light     100      1  16.7%    2.000    2.000   4.000   0.000       0
    heavy     200      1  33.3%    4.000    4.000   2.000   0.000       0
    desk      100      1   8.3%    1.000    1.000   0.000   5.000       0
    phone     300      1  33.3%    4.000    4.000   0.000   2.000       0
    kiosk     100      1   8.3%    1.000    1.000   0.500   4.500       0

    guest   spun  wasted  stalled  exits  donations  hits
    light  0.000    0.0%    0.000      0          0     0
    heavy  0.000    0.0%    0.000      0          0     0
    desk   0.000    0.0%    0.000      0          0     0
    phone  0.000    0.0%    0.000      0          0     0
    kiosk  0.000    0.0%    0.000      0          0     0

    guest  wakes   mean    p99  longest  boosts  interrupted
    light      0      -      -        -       0            1
    heavy      0      -      -        -       0            2
    desk       1  0.000  0.000    0.000       1            0
    phone      1  0.000  0.000    0.000       1            0
    kiosk      1  0.500  0.500    0.500       1            0
    """
  expect_report("--trace --wakes", workload, expected)
}

test "a counter is boosted all through turns of a whole second" with scenarios {
  workload = """
    cores 2
    duration 10s
    slice 1s
    guest payroll vcpus 4
      tasks 4: compute 10us, syscall 2us
    guest counter weight 1000 boost 1ms
      tasks 1: sleep 200us, compute 10us
    """
  expected = """
    2 cores for 10000.000 ms, 100.0% busy. Times are in ms.

    guest    weight  vcpus  share    charged    running     stolen    halted   rounds
    payroll     100      4  97.6%  19523.810  19523.810  20476.190     0.000  1626983
    counter    1000      1   2.4%    476.190    476.190      0.000  9523.810    47619

    guest     spun  wasted  stalled  exits  donations  hits
    payroll  0.000    0.0%    0.000      0          0     0
    counter  0.000    0.0%    0.000      0          0     0

    guest    wakes   mean    p99  longest  boosts  interrupted
    payroll      0      -      -        -       0        47618
    counter  47619  0.000  0.000    0.000   47618            0
    """
  expect_report("--wakes", workload, expected)
}

test "both runs of a comparison use boosts" with scenarios {
  workload = """
    cores 4
    duration 2s
    guest ashford vcpus 4 weight 300
      tasks 2: compute 200us, lock ledger 30us
      tasks 2: compute 270us, lock ledger 20us
    guest carlow vcpus 2 boost 1ms
      tasks 2: compute 5ms
    guest dunmore vcpus 2 boost 3ms
      tasks 1: sleep 17ms, compute 2ms, lock catalog 50us
      tasks 1: sleep 7ms, compute 400us, lock catalog 50us
    guest elmwood
      tasks 1: sleep 7ms, compute 450us
    """
  expected = """
    4 cores for 2000.000 ms, 100.0% busy. Times are in ms.

    guest    weight  vcpus  share   charged   running    stolen    halted  rounds
    ashford     300      4  71.1%  5685.550  5685.550  2314.450     0.000   22080
    carlow      100      2  23.7%  1893.800  1893.800  2106.200     0.000     378
    dunmore     100      2   4.2%   335.600   335.600     1.000  3663.400     372
    elmwood     100      1   1.1%    85.050    85.050   585.750  1329.200     189

    guest      spun  wasted  stalled  exits  donations  hits
    ashford  30.930    0.5%    1.150    311         56    56
    carlow    0.000    0.0%    0.000      0          0     0
    dunmore   0.000    0.0%    0.000      0          0     0
    elmwood   0.000    0.0%    0.000      0          0     0

    guest    wakes   mean    p99  longest  boosts  interrupted
    ashford      0      -      -        -       0           39
    carlow       0      -      -        -       0          330
    dunmore    373  0.003  0.000    0.500     369            0
    elmwood    189  3.099  4.650    4.750       0            0

    guest    vcpu   running    stolen    halted  lifetime    spun
    ashford     0  1454.100   545.900     0.000  2000.000  10.290
    ashford     1  1436.770   563.230     0.000  2000.000  10.040
    ashford     2  1399.890   600.110     0.000  2000.000   4.630
    ashford     3  1394.790   605.210     0.000  2000.000   5.970
    carlow      0   906.350  1093.650     0.000  2000.000   0.000
    carlow      1   987.450  1012.550     0.000  2000.000   0.000
    dunmore     0   159.100     1.000  1839.900  2000.000   0.000
    dunmore     1   176.500     0.000  1823.500  2000.000   0.000
    elmwood     0    85.050   585.750  1329.200  2000.000   0.000

    Without and with donated turns:

    guest    spun without  spun with  rounds without  rounds with  change
    ashford       503.130     30.930           20184        22080   +9.4%
    carlow          0.000      0.000             378          378    0.0%
    dunmore         0.000      0.000             372          372    0.0%
    elmwood         0.000      0.000             189          189    0.0%
    """
  expect_report("--wakes --vcpus --compare", workload, expected)
}

test "a boost that's longer than a later slice is a mistake on its own line" with scenarios {
  workload = """
    cores 1
    duration 1s
    guest counter boost 6ms
      tasks 1: sleep 2ms, compute 1ms
    slice 5ms
    """
  expect_refusal(workload, "line 3: a boost can't be longer than the slice")
}
