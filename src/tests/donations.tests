// Spinning, and the turns that the host donates to end it.
import random
import server/scenarios
import ../main { expect_report }
import ../parser
import ../results { Event, Guesses, Results }
import ../simulation { simulate, simulate_with }
import ./runs { office, run, times_of }

// The first processor is paused at 100, with 50 to go in its lock. The second wants that lock at
// 110, and is the only one on a core until 200.
const paused_holder = """
  cores 1
  duration 300us
  slice 100us
  guest a vcpus 2
    tasks 1: compute 90us, lock x 60us, compute 1s
    tasks 1: compute 10us, lock x 5us, compute 1s
  """

test "without donations, a processor spins out its turn on a lock whose holder is paused" {
  result = run(paused_holder, donates: false)[0]
  expect result.spun == [0, 90] and result.stalled == 90
  expect times_of(result) == [(200, 100, 0), (100, 200, 0)]
}

test "a paused holder gets the rest of a spinner's turn after one window" {
  result = run(paused_holder)[0]
  expect result.spun == [0, 20] and result.stalled == 20
  expect result.guesses == Guesses { exits: 1, donations: 1, hits: 1 }
  expect times_of(result) == [(270, 30, 0), (30, 270, 0)] and result.charged == 300
}

test "a turn isn't donated to another guest's processor" {
  // The first guest is paused in kernel mode at 100, and the second then has both cores.
  results = run("""
    cores 2
    duration 190us
    slice 100us
    guest a weight 1
      tasks 1: lock x 1s
    guest b vcpus 2
      tasks 2: lock x 1s
    """)
  expect times_of(results[0]) == [(100, 90, 0)]
  expect results[1].spun == [0, 90] and results[1].guesses == Guesses { exits: 4 }
}

test "spinning behind a holder that's running isn't a stall" {
  result = run("cores 2\nduration 100us\nguest a vcpus 2\ntasks 2: lock x 30us")[0]
  expect result.spun == [40, 60] and result.stalled == 0 and result.rounds == 3
  expect result.guesses == Guesses { exits: 3 }
}

test "a spinner's windows keep their rhythm when its holder is paused later" {
  // The second task spins from 33, so its first exit after the holder's turn ends is at 113.
  result = run("""
    cores 2
    duration 130us
    slice 100us
    guest a vcpus 2 weight 1
      tasks 1: lock x 1s
      tasks 1: sleep 33us, lock x 1s
    guest b
      tasks 1: sleep 50us, compute 1s
    """)[0]
  expect result.spun == [0, 80] and result.stalled == 13
  expect result.guesses == Guesses { exits: 4, donations: 1, hits: 1 }
}

test "a guest can't win time from its neighbor by spinning" {
  neighbor = "cores 3\nduration 1s\nslice 1ms\nguest a vcpus 3\ntasks 3: compute 1ms"
  results = run("{neighbor}\nguest b vcpus 8\ntasks 8: compute 1us..50us, lock x 300us")
  expect results[1].guesses.donations > 100
  expect results.map(result => result.running()) == [1_500_000, 1_500_000]
}

test "in the example office, donations end nearly all stalls, and cost the other towns nothing" {
  workload = parser.parse(office)
  plain = simulate(workload, donates: false)
  donated = simulate(workload, donates: true)
  for town in [0, 1] {
    expect donated[town].stalled * 100 < plain[town].stalled
    expect donated[town].rounds > plain[town].rounds
  }

  for town in [2, 3] { expect times_of(donated[town]) == times_of(plain[town]) }
}

// The first two processors are paused in kernel mode, and the third wants lock x at 210.
fn guesses_with(first: Str, second: Str) -> Results {
  run("""
    cores 1
    duration 290us
    slice 100us
    guest a vcpus 3
      tasks 1: {first} 1s
      tasks 1: {second} 1s
      tasks 1: compute 10us, lock x 1us
    """)[0]
}

test "the host makes the same guess whichever sibling holds the lock" {
  other = each("lock y", "syscall")
  right = guesses_with("lock x", other)
  wrong = guesses_with(other, "lock x")
  expect times_of(right) == times_of(wrong) and times_of(right)[0] == (160, 130, 0)
  expect right.guesses == Guesses { exits: 1, donations: 1, hits: 1 }
  expect wrong.guesses == Guesses { exits: 1, donations: 1, hits: 0 }
}

// All of the siblings but the last two stay in kernel mode, and one of them holds the lock that
// those two want. Returns the events without their scores, and the guesses with them.
fn run_with_holder(seed: u64, siblings: Int, holder: Int) -> (List<Event>, Guesses) {
  var rng = random.new(seed)
  var text = "cores {rng.between(1, 2)}\nduration {400 * siblings}us\nslice 100us\nseed {seed}\n"
  text += "spin-window {rng.between(1, 30)}us\nguest a vcpus {siblings}\n"
  for sibling in 0..siblings - 2 {
    other = ["syscall", "lock own{sibling}"][rng.below(2)]
    text += "tasks 1: {if sibling == holder { "lock x" } else { other }} 1s\n"
  }

  var events = List<Event>()
  workload = parser.parse("{text}tasks 2: compute 1us..50us, lock x 1us")
  results = simulate_with(workload, true, event => events.push(match event.change {
    :donates(sibling, _) => Event { ..event, change: :donates(sibling, false) }
    else => event
  }))

  (events, results[0].guesses)
}

type Siblings = Int where 4 <= it <= 140

test "moving a lock changes none of the host's choices" (seed: u64, siblings: Siblings, moved: u8) {
  (events, guesses) = run_with_holder(seed, siblings, 0)
  expect guesses.donations > 0
  expect run_with_holder(seed, siblings, 1 + Int(moved) % (siblings - 3)).0 == events
}

// From here on, each test runs the command, and compares all that it prints.

test "a heavier guest that goes first donates its turns as usual" with scenarios {
  workload = """
    cores 1
    duration 60ms
    spin-window 1ms
    guest hamlet
      tasks 1: compute 5ms
    guest city vcpus 2 weight 200
      tasks 2: compute 2ms, lock ledger 4ms
    """
  expected = """
    0.000 core 0 city/0 starts
    10.000 core 0 city/0 is preempted
    10.000 core 0 hamlet/0 starts
    20.000 core 0 hamlet/0 is preempted
    20.000 core 0 city/1 starts
    23.000 core 0 city/1 donates to city/0: hit
    30.000 core 0 city/0 is preempted
    30.000 core 0 city/0 starts
    40.000 core 0 city/0 is preempted
    40.000 core 0 hamlet/0 starts
    50.000 core 0 hamlet/0 is preempted
    50.000 core 0 city/1 starts
    51.000 core 0 city/1 donates to city/0: hit
    60.000 core 0 city/0 is preempted

    1 core for 60.000 ms, 100.0% busy. Times are in ms.

    guest   weight  vcpus  share  charged  running  stolen  halted  rounds
    hamlet     100      1  33.3%   20.000   20.000  40.000   0.000       4
    city       200      2  66.7%   40.000   40.000  80.000   0.000       6

    guest    spun  wasted  stalled  exits  donations  hits
    hamlet  0.000    0.0%    0.000      0          0     0
    city    2.000    5.0%    2.000      2          2     2

    Without and with donated turns:

    guest   spun without  spun with  rounds without  rounds with   change
    hamlet         0.000      0.000               4            4     0.0%
    city          18.000      2.000               3            6  +100.0%
    """
  expect_report("--trace --compare", workload, expected)
}

// The first processor is paused in a system call, and the third with the lock that the last wants.
const misleading_syscall = """
  cores 1
  duration 40ms
  spin-window 1ms
  guest ashford vcpus 4
    tasks 1: syscall 8ms, syscall 3ms, lock ledger 1ms
    tasks 1: compute 50ms
    tasks 1: compute 8ms, lock ledger 4ms
    tasks 1: compute 1ms, lock ledger 1ms
  """

test "after a missed guess, the next spinner's turn goes to the next candidate" with scenarios {
  expected = """
    0.000 core 0 ashford/0 starts
    10.000 core 0 ashford/0 is preempted
    10.000 core 0 ashford/1 starts
    20.000 core 0 ashford/1 is preempted
    20.000 core 0 ashford/2 starts
    30.000 core 0 ashford/2 is preempted
    30.000 core 0 ashford/3 starts
    32.000 core 0 ashford/3 donates to ashford/0: miss
    34.000 core 0 ashford/0 donates to ashford/2: hit
    40.000 core 0 ashford/2 is preempted

    1 core for 40.000 ms, 100.0% busy. Times are in ms.

    guest    weight  vcpus   share  charged  running   stolen  halted  rounds
    ashford     100      4  100.0%   40.000   40.000  120.000   0.000       1

    guest     spun  wasted  stalled  exits  donations  hits
    ashford  2.000    5.0%    2.000      2          2     1

    guest    vcpu  running  stolen  halted  lifetime   spun
    ashford     0   12.000  28.000   0.000    40.000  1.000
    ashford     1   10.000  30.000   0.000    40.000  0.000
    ashford     2   16.000  24.000   0.000    40.000  0.000
    ashford     3    2.000  38.000   0.000    40.000  1.000
    """
  expect_report("--trace --vcpus", misleading_syscall, expected)
}

test "with --no-donations, only the comparison shows a donated turn" with scenarios {
  expected = """
    0.000 core 0 ashford/0 starts
    10.000 core 0 ashford/0 is preempted
    10.000 core 0 ashford/1 starts
    20.000 core 0 ashford/1 is preempted
    20.000 core 0 ashford/2 starts
    30.000 core 0 ashford/2 is preempted
    30.000 core 0 ashford/3 starts
    40.000 core 0 ashford/3 is preempted

    1 core for 40.000 ms, 100.0% busy. Times are in ms.

    guest    weight  vcpus   share  charged  running   stolen  halted  rounds
    ashford     100      4  100.0%   40.000   40.000  120.000   0.000       0

    guest     spun  wasted  stalled  exits  donations  hits
    ashford  9.000   22.5%    9.000      0          0     0

    Without and with donated turns:

    guest    spun without  spun with  rounds without  rounds with  change
    ashford         9.000      2.000               0            1       -
    """
  expect_report("--trace --no-donations --compare", misleading_syscall, expected)
}

test "a donation frees the core sooner for a neighbor" with scenarios {
  workload = """
    cores 1
    duration 100ms
    spin-window 1ms
    guest clerks vcpus 2
      tasks 1: sleep 20ms, compute 9ms, lock ledger 6ms, sleep 1s
      tasks 1: sleep 20ms, compute 1ms, lock ledger 1ms, sleep 1s
    guest payroll
      tasks 1: compute 1ms
    """
  expected = """
    1 core for 100.000 ms, 100.0% busy. Times are in ms.

    guest    weight  vcpus  share  charged  running  stolen   halted  rounds
    clerks      100      2  18.0%   18.000   18.000  17.000  165.000       0
    payroll     100      1  82.0%   82.000   82.000  18.000    0.000      82

    guest     spun  wasted  stalled  exits  donations  hits
    clerks   1.000    5.6%    1.000      1          1     1
    payroll  0.000    0.0%    0.000      0          0     0

    Without and with donated turns:

    guest    spun without  spun with  rounds without  rounds with  change
    clerks          9.000      1.000               0            0       -
    payroll         0.000      0.000              74           82  +10.8%
    """
  expect_report("--compare", workload, expected)
}

test "turns are donated among more than 64 processors" with scenarios {
  workload = """
    cores 66
    duration 40ms
    spin-window 1ms
    guest county vcpus 70
      tasks 64: compute 5ms
      tasks 6: compute 3ms, lock ledger 4ms
    """
  expected = """
    66 cores for 40.000 ms, 100.0% busy. Times are in ms.

    guest   weight  vcpus   share   charged   running   stolen  halted  rounds
    county     100     70  100.0%  2640.000  2640.000  160.000   0.000     500

    guest      spun  wasted  stalled  exits  donations  hits
    county  107.000    4.1%    4.000     90          2     1

    Without and with donated turns:

    guest   spun without  spun with  rounds without  rounds with  change
    county       117.000    107.000             498          500   +0.4%
    """
  expect_report("--compare", workload, expected)
}

test "the first example in README.md prints the report that it shows" with scenarios {
  workload = """
    cores 4
    duration 10s

    guest ashford vcpus 6 weight 300
      tasks 6: compute 100us..300us, lock ledger 30us

    guest carlow vcpus 2 weight 100
      tasks 2: compute 5ms, sleep 1ms
    """
  expected = """
    4 cores for 10000.000 ms, 100.0% busy. Times are in ms.

    guest    weight  vcpus  share    charged    running     stolen    halted  rounds
    ashford     300      6  75.0%  30000.000  30000.000  30000.000     0.000  127982
    carlow      100      2  25.0%  10000.000  10000.000   8001.000  1999.000    1999

    guest       spun  wasted  stalled  exits  donations  hits
    ashford  560.972    1.9%    7.832  14040        371   315
    carlow     0.000    0.0%    0.000      0          0     0

    Without and with donated turns:

    guest    spun without  spun with  rounds without  rounds with  change
    ashford      8493.374    560.972           93497       127982  +36.9%
    carlow          0.000      0.000            1999         1999    0.0%
    """
  expect_report("--compare", workload, expected)
}
