// Graces, and the shields that keep a grace from putting a heavier twin behind.
import server/scenarios
import ../main { expect_refusal, expect_report }
import ../parser
import ../simulation { compare }
import ../workload { Workload }
import ./generators { crowded_workload, with_boosts, with_counters, with_grace }
import ./runs { events_of }

test "no turn is interrupted before its grace is over" (seed: u64) {
  workload = with_grace(with_boosts(with_counters(crowded_workload(seed))))
  var began = List.filled(workload.cores, 0)
  for event in events_of(workload) {
    if event.change is :starts | :resumes | :is_boosted { began[event.core] = event.time }
    if event.change is :is_interrupted { expect event.time - began[event.core] >= workload.grace }
  }
}

test "a grace changes nothing without boosts, and one of a whole slice undoes them" (seed: u64) {
  plain = Workload { ..crowded_workload(seed), measures_delays: true }
  boosted = Workload { ..with_boosts(plain), grace: plain.slice }
  for workload in [with_grace(plain), boosted] {
    expect events_of(workload) == events_of(plain) and compare(workload) == compare(plain)
  }
}

// The light guest is interrupted at 30, and resumes at 40. So it's in its grace until 70, and the
// phone wakes at 50. Returns when the phone is boosted, and which guest that interrupts.
fn second_interruption(heavy: Str) -> (Int, Int) {
  events = events_of(parser.parse("""
    cores 2
    duration 100us
    slice 100us
    grace 30us
    guest light
      tasks 1: compute 1s
    guest heavy {heavy}
    guest desk boost 10us
      tasks 1: sleep 30us, compute 10us, sleep 1s
    guest phone boost 40us
      tasks 1: sleep 50us, compute 1s
    """))
  event = events.filter(each => each.change is :is_interrupted)[1]
  (event.time, event.guest)
}

test "a boost waits for a guest's grace to end, rather than put its heavier twin behind" {
  steps = each("compute 1s", "compute 1s, sleep 1s")
  expect second_interruption("weight 200\ntasks 1: {steps}") == (70, 0)
}

test "a guest isn't shielded if it has the same weight or another size, or has halted" {
  heavy = each(
    "weight 100\ntasks 1: compute 1s",
    "weight 200 vcpus 2\ntasks 2: compute 1s",
    "weight 200\ntasks 1: sleep 1us, compute 1s",
    "weight 200\ntasks 1: compute 1us, sleep 1us, compute 1s",
  )
  expect second_interruption(heavy) == (50, 1)
}

// From here on, each test runs the command, and compares all that it prints.

test "a grace cuts the payroll's interruptions, and lengthens the counter's delays" with scenarios {
  workload = """
    cores 2
    duration 1s
    grace 1ms
    guest payroll vcpus 2
      tasks 2: compute 5ms
    guest counter vcpus 3 weight 1000 boost 1ms
      tasks 1: sleep 300us, compute 100us
      tasks 1: sleep 600us, compute 100us
      tasks 1: sleep 1ms, compute 100us
    """
  expected = """
    2 cores for 1000.000 ms, 100.0% busy. Times are in ms.

    guest    weight  vcpus  share   charged   running    stolen    halted  rounds
    payroll     100      2  90.5%  1810.100  1810.100   189.900     0.000     362
    counter    1000      3   9.5%   189.900   189.900  1759.800  1050.300    1899

    guest     spun  wasted  stalled  exits  donations  hits
    payroll  0.000    0.0%    0.000      0          0     0
    counter  0.000    0.0%    0.000      0          0     0

    guest    wakes   mean    p99  longest  boosts  interrupted
    payroll      0      -      -        -       0         1629
    counter   1901  0.926  1.500    1.500    1629            0
    """
  expect_report("--wakes", workload, expected)
}

test "a woken processor waits for a grace to end, and a resumed turn has a fresh one"
    with scenarios {
  workload = """
    cores 1
    duration 20ms
    grace 3ms
    guest payroll
      tasks 1: compute 50ms
    guest counter boost 2ms
      tasks 1: sleep 1ms, compute 1ms
    """
  expected = """
    0.000 core 0 payroll/0 starts
    3.000 core 0 payroll/0 is interrupted
    3.000 core 0 counter/0 is boosted
    4.000 core 0 counter/0 halts
    4.000 core 0 payroll/0 resumes
    11.000 core 0 payroll/0 is preempted
    11.000 core 0 counter/0 starts
    12.000 core 0 counter/0 halts
    12.000 core 0 payroll/0 starts
    15.000 core 0 payroll/0 is interrupted
    15.000 core 0 counter/0 is boosted
    16.000 core 0 counter/0 halts
    16.000 core 0 payroll/0 resumes
    19.000 core 0 payroll/0 is interrupted
    19.000 core 0 counter/0 is boosted
    20.000 core 0 counter/0 halts

    1 core for 20.000 ms, 100.0% busy. Times are in ms.

    guest    weight  vcpus  share  charged  running  stolen  halted  rounds
    payroll     100      1  80.0%   16.000   16.000   4.000   0.000       0
    counter     100      1  20.0%    4.000    4.000  12.000   4.000       4

    guest     spun  wasted  stalled  exits  donations  hits
    payroll  0.000    0.0%    0.000      0          0     0
    counter  0.000    0.0%    0.000      0          0     0

    guest    wakes   mean    p99  longest  boosts  interrupted
    payroll      0      -      -        -       0            3
    counter      4  3.000  6.000    6.000       3            0
    """
  expect_report("--trace --wakes", workload, expected)
}

test "a grace is over after exactly its time, but nobody is boosted as the run ends"
    with scenarios {
  workload = """
    cores 1
    duration 15ms
    guest payroll
      tasks 1: compute 50ms
    guest counter boost 2ms
      tasks 1: sleep 12ms, compute 1ms, sleep 1ms, compute 1ms
    grace 2ms
    """
  expected = """
    0.000 core 0 payroll/0 starts
    10.000 core 0 payroll/0 is preempted
    10.000 core 0 payroll/0 starts
    12.000 core 0 payroll/0 is interrupted
    12.000 core 0 counter/0 is boosted
    13.000 core 0 counter/0 halts
    13.000 core 0 payroll/0 resumes

    1 core for 15.000 ms, 100.0% busy. Times are in ms.

    guest    weight  vcpus  share  charged  running  stolen  halted  rounds
    payroll     100      1  93.3%   14.000   14.000   1.000   0.000       0
    counter     100      1   6.7%    1.000    1.000   1.000  13.000       0

    guest     spun  wasted  stalled  exits  donations  hits
    payroll  0.000    0.0%    0.000      0          0     0
    counter  0.000    0.0%    0.000      0          0     0

    guest    wakes   mean    p99  longest  boosts  interrupted
    payroll      0      -      -        -       0            1
    counter      2  0.500  1.000    1.000       1            0
    """
  expect_report("--trace --wakes", workload, expected)
}

test "a turn in its grace is passed over for the next in order" with scenarios {
  workload = """
    cores 3
    duration 12ms
    grace 3ms
    guest archive
      tasks 1: compute 50ms
    guest payroll vcpus 2 weight 200
      tasks 2: compute 50ms
    guest counter vcpus 3 weight 1000 boost 1ms
      tasks 1: sleep 1ms, compute 500us
    """
  expected = """
    0.000 core 0 payroll/0 starts
    0.000 core 1 archive/0 starts
    0.000 core 2 payroll/1 starts
    3.000 core 1 archive/0 is interrupted
    3.000 core 1 counter/0 is boosted
    3.500 core 1 counter/0 halts
    3.500 core 1 archive/0 resumes
    4.500 core 0 payroll/0 is interrupted
    4.500 core 0 counter/1 is boosted
    5.000 core 0 counter/1 halts
    5.000 core 0 payroll/0 resumes
    6.000 core 2 payroll/1 is interrupted
    6.000 core 2 counter/2 is boosted
    6.500 core 2 counter/2 halts
    6.500 core 2 payroll/1 resumes
    7.500 core 1 archive/0 is interrupted
    7.500 core 1 counter/0 is boosted
    8.000 core 1 counter/0 halts
    8.000 core 1 archive/0 resumes
    9.000 core 0 payroll/0 is interrupted
    9.000 core 0 counter/1 is boosted
    9.500 core 0 counter/1 halts
    9.500 core 0 payroll/0 resumes
    10.500 core 2 payroll/1 is preempted
    10.500 core 2 counter/2 starts
    11.000 core 0 payroll/0 is preempted
    11.000 core 1 archive/0 is preempted
    11.000 core 2 counter/2 halts
    11.000 core 0 payroll/1 starts
    11.000 core 1 archive/0 starts
    11.000 core 2 payroll/0 starts

    3 cores for 12.000 ms, 100.0% busy. Times are in ms.

    guest    weight  vcpus  share  charged  running  stolen  halted  rounds
    archive     100      1  30.6%   11.000   11.000   1.000   0.000       0
    payroll     200      2  61.1%   22.000   22.000   2.000   0.000       0
    counter    1000      3   8.3%    3.000    3.000   2.000  31.000       6

    guest     spun  wasted  stalled  exits  donations  hits
    archive  0.000    0.0%    0.000      0          0     0
    payroll  0.000    0.0%    0.000      0          0     0
    counter  0.000    0.0%    0.000      0          0     0

    guest    wakes   mean    p99  longest  boosts  interrupted
    archive      0      -      -        -       0            2
    payroll      0      -      -        -       0            3
    counter      6  0.333  2.000    2.000       5            0
    """
  expect_report("--trace --wakes", workload, expected)
}

test "a donation doesn't restart a grace" with scenarios {
  workload = """
    cores 1
    duration 30ms
    spin-window 1ms
    grace 3ms
    guest ashford vcpus 2
      tasks 2: lock ledger 15ms, compute 20ms
    guest counter boost 2ms
      tasks 1: sleep 12ms, compute 1ms
    """
  expected = """
    0.000 core 0 ashford/0 starts
    10.000 core 0 ashford/0 is preempted
    10.000 core 0 ashford/1 starts
    11.000 core 0 ashford/1 donates to ashford/0: hit
    13.000 core 0 ashford/0 is interrupted
    13.000 core 0 counter/0 is boosted
    14.000 core 0 counter/0 halts
    14.000 core 0 ashford/0 resumes
    21.000 core 0 ashford/0 is preempted
    21.000 core 0 ashford/1 starts
    26.000 core 0 ashford/1 is interrupted
    26.000 core 0 counter/0 is boosted
    27.000 core 0 counter/0 halts
    27.000 core 0 ashford/0 resumes

    1 core for 30.000 ms, 100.0% busy. Times are in ms.

    guest    weight  vcpus  share  charged  running  stolen  halted  rounds
    ashford     100      2  93.3%   28.000   28.000  32.000   0.000       0
    counter     100      1   6.7%    2.000    2.000   1.000  27.000       2

    guest     spun  wasted  stalled  exits  donations  hits
    ashford  1.000    3.6%    1.000      1          1     1
    counter  0.000    0.0%    0.000      0          0     0

    guest    wakes   mean    p99  longest  boosts  interrupted
    ashford      0      -      -        -       0            2
    counter      2  0.500  1.000    1.000       2            0
    """
  expect_report("--trace --wakes", workload, expected)
}

test "with a grace of a whole slice, nothing is interrupted" with scenarios {
  workload = """
    cores 2
    duration 1s
    grace 20ms
    guest payroll vcpus 2
      tasks 2: compute 5ms
    guest counter vcpus 3 weight 1000 boost 1ms
      tasks 1: sleep 300us, compute 100us
      tasks 1: sleep 600us, compute 100us
      tasks 1: sleep 1ms, compute 100us
    slice 20ms
    """
  expected = """
    2 cores for 1000.000 ms, 100.0% busy. Times are in ms.

    guest    weight  vcpus  share   charged   running    stolen  halted  rounds
    payroll     100      2  99.3%  1985.300  1985.300    14.700   0.000     396
    counter    1000      3   0.7%    14.700    14.700  2890.300  95.000     147

    guest     spun  wasted  stalled  exits  donations  hits
    payroll  0.000    0.0%    0.000      0          0     0
    counter  0.000    0.0%    0.000      0          0     0

    guest    wakes    mean     p99  longest  boosts  interrupted
    payroll      0       -       -        -       0            0
    counter    150  19.269  19.800   19.800       0            0
    """
  expect_report("--wakes", workload, expected)
}

test "both runs of a comparison have the grace" with scenarios {
  workload = """
    cores 4
    duration 2s
    grace 2ms
    guest ashford vcpus 4 weight 300
      tasks 2: compute 200us, lock ledger 30us
      tasks 2: compute 270us, lock ledger 20us
    guest carlow vcpus 2
      tasks 2: compute 5ms
    guest dunmore vcpus 3 weight 200 boost 3ms
      tasks 1: sleep 17ms, compute 2ms, lock catalog 50us
      tasks 1: sleep 7ms, compute 400us, lock catalog 50us
      tasks 1: sleep 900us, compute 100us
    """
  expected = """
    4 cores for 2000.000 ms, 100.0% busy. Times are in ms.

    guest    weight  vcpus  share   charged   running    stolen    halted  rounds
    ashford     300      4  70.2%  5612.600  5612.600  2387.400     0.000   21725
    carlow      100      2  23.4%  1872.450  1872.450  2127.550     0.000     374
    dunmore     200      3   6.4%   514.950   514.950   216.300  5268.750    2201

    guest      spun  wasted  stalled  exits  donations  hits
    ashford  42.930    0.8%    3.970    874        191   185
    carlow    0.000    0.0%    0.000      0          0     0
    dunmore   0.000    0.0%    0.000      0          0     0

    guest    wakes   mean    p99  longest  boosts  interrupted
    ashford      0      -      -        -       0         1675
    carlow       0      -      -        -       0          452
    dunmore   2201  0.098  1.250    2.550    2127            0

    guest    vcpu   running    stolen    halted  lifetime    spun
    ashford     0  1401.010   598.990     0.000  2000.000   9.900
    ashford     1  1419.730   580.270     0.000  2000.000   8.300
    ashford     2  1417.930   582.070     0.000  2000.000  12.300
    ashford     3  1373.930   626.070     0.000  2000.000  12.430
    carlow      0   916.750  1083.250     0.000  2000.000   0.000
    carlow      1   955.700  1044.300     0.000  2000.000   0.000
    dunmore     0   167.250    69.450  1763.300  2000.000   0.000
    dunmore     1   186.650    74.950  1738.400  2000.000   0.000
    dunmore     2   161.050    71.900  1767.050  2000.000   0.000

    Without and with donated turns:

    guest    spun without  spun with  rounds without  rounds with  change
    ashford       590.590     42.930           19594        21725  +10.9%
    carlow          0.000      0.000             374          374    0.0%
    dunmore         0.000      0.000            2201         2201    0.0%
    """
  expect_report("--wakes --vcpus --compare", workload, expected)
}

test "a grace that's longer than a later slice is a mistake on its own line" with scenarios {
  workload = """
    cores 1
    duration 1s
    grace 6ms
    guest payroll
      tasks 1: compute 5ms
    slice 5ms
    """
  expect_refusal(workload, "line 3: a grace can't be longer than the slice")
}

test "a shield holds a boost back until the lighter twin's grace is over" with scenarios {
  workload = """
    cores 2
    duration 10ms
    grace 3ms

    guest light weight 100
      tasks 1: compute 1s

    guest heavy weight 200
      tasks 1: compute 1s

    guest desk boost 1ms
      tasks 1: sleep 3ms, compute 1ms, sleep 1s

    guest phone boost 4ms
      tasks 1: sleep 5ms, compute 4ms, sleep 1s
    """
  expected = """
    0.000 core 0 heavy/0 starts
    0.000 core 1 light/0 starts
    3.000 core 1 light/0 is interrupted
    3.000 core 1 desk/0 is boosted
    4.000 core 1 desk/0 halts
    4.000 core 1 light/0 resumes
    7.000 core 1 light/0 is interrupted
    7.000 core 1 phone/0 is boosted
    10.000 core 0 heavy/0 is preempted

    2 cores for 10.000 ms, 100.0% busy. Times are in ms.

    guest  weight  vcpus  share  charged  running  stolen  halted  rounds
    light     100      1  30.0%    6.000    6.000   4.000   0.000       0
    heavy     200      1  50.0%   10.000   10.000   0.000   0.000       0
    desk      100      1   5.0%    1.000    1.000   0.000   9.000       0
    phone     100      1  15.0%    3.000    3.000   2.000   5.000       0

    guest   spun  wasted  stalled  exits  donations  hits
    light  0.000    0.0%    0.000      0          0     0
    heavy  0.000    0.0%    0.000      0          0     0
    desk   0.000    0.0%    0.000      0          0     0
    phone  0.000    0.0%    0.000      0          0     0

    guest  wakes   mean    p99  longest  boosts  interrupted
    light      0      -      -        -       0            2
    heavy      0      -      -        -       0            0
    desk       1  0.000  0.000    0.000       1            0
    phone      1  2.000  2.000    2.000       1            0
    """
  expect_report("--trace --wakes", workload, expected)
}
