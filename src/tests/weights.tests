// How guests share the cores by weight, and that a heavier twin never falls behind.
import server/scenarios
import ../main { expect_report }
import ../simulation { simulate, simulate_with }
import ../workload { Workload }
import ./generators { twins_workload, with_boosts, with_counters, with_grace }
import ./runs { cores_gained, run }

test "a guest that halts all the time gets its share, and no more" {
  results = run("""
    cores 2
    duration 2s
    guest steady vcpus 2 weight 100
      tasks 2: compute 1s
    guest restless vcpus 4 weight 200
      tasks 4: compute 50us..150us, sleep 1us
    """)
  two_turns = 20_000
  expect (results[0].running() - 4_000_000 / 3).abs() <= two_turns
}

test "when a sleeper spends its savings, the heavier of two busy guests keeps its core" {
  results = run("""
    cores 3
    duration 60s
    guest background vcpus 2
      tasks 2: compute 1s
    guest light weight 400
      tasks 1: compute 1s
    guest heavy weight 1000
      tasks 1: compute 1s
    guest sleeper vcpus 2 weight 1000
      tasks 2: sleep 50ms, compute 20ms
    """)
  expect (results[1].running(), results[2].running()) == (42_860_000, 60_000_000)
}

// README.md warns of this.
test "beside sleepers, doubling a guest's weight can cut its time" {
  (weight, seconds) = each((50, 80), (100, 60))
  results = run("""
    cores 2
    duration 60s
    guest batch vcpus 4 weight {weight}
      tasks 4: compute 5ms
    guest clerk weight 500
      tasks 1: compute 5ms, sleep 2ms
    guest desk weight 100
      tasks 1: compute 5ms, sleep 2ms
    """)
  expect results[0].running() == seconds * 1_000_000
}

// Their times change at a steady rate between events, so this covers every moment of the run.
fn check_twins(workload: Workload) {
  guests = workload.guests[..]
  twins = List.filled_by(guests.size, at => at).filter(at => guests[at].name.starts_with("twin"))
  pairs = twins
    .flat_map(heavy => twins.map(light => (heavy, light)))
    .filter(((heavy, light)) => guests[heavy].weight > guests[light].weight)

  var ran = List.filled(guests.size, 0), cores_held = List.filled(guests.size, 0), since = 0
  _ = simulate_with(workload, true, event => {
    for guest in twins { ran[guest] += cores_held[guest] * (event.time - since) }
    for (heavy, light) in pairs { expect ran[heavy] >= ran[light] }
    since = event.time
    cores_held[event.guest] += cores_gained(event.change)
  })

  results = simulate(workload, true)
  for (heavy, light) in pairs { expect results[heavy].running() >= results[light].running() }
}

test "a heavier guest has never run for less time than its lighter twin" (seed: u64) {
  set_time_limit(120s)
  check_twins(twins_workload(seed))
}

test "boosts never put a heavier guest behind its lighter twin" (seed: u64) {
  set_time_limit(120s)
  check_twins(with_boosts(with_counters(twins_workload(seed))))
}

test "a grace never puts a heavier guest behind its lighter twin" (seed: u64) {
  set_time_limit(120s)
  check_twins(with_grace(with_boosts(with_counters(twins_workload(seed)))))
}

// From here on, each test runs the command, and compares all that it prints.

test "the heavier guest goes first at the start of a run" with scenarios {
  workload = """
    cores 1
    duration 80ms
    guest hamlet
      tasks 1: compute 10ms
    guest city weight 300
      tasks 1: compute 10ms
    """
  expected = """
    0.000 core 0 city/0 starts
    10.000 core 0 city/0 is preempted
    10.000 core 0 hamlet/0 starts
    20.000 core 0 hamlet/0 is preempted
    20.000 core 0 city/0 starts
    30.000 core 0 city/0 is preempted
    30.000 core 0 city/0 starts
    40.000 core 0 city/0 is preempted
    40.000 core 0 city/0 starts
    50.000 core 0 city/0 is preempted
    50.000 core 0 hamlet/0 starts
    60.000 core 0 hamlet/0 is preempted
    60.000 core 0 city/0 starts
    70.000 core 0 city/0 is preempted
    70.000 core 0 city/0 starts
    80.000 core 0 city/0 is preempted

    1 core for 80.000 ms, 100.0% busy. Times are in ms.

    guest   weight  vcpus  share  charged  running  stolen  halted  rounds
    hamlet     100      1  25.0%   20.000   20.000  60.000   0.000       2
    city       300      1  75.0%   60.000   60.000  20.000   0.000       6

    guest    spun  wasted  stalled  exits  donations  hits
    hamlet  0.000    0.0%    0.000      0          0     0
    city    0.000    0.0%    0.000      0          0     0
    """
  expect_report("--trace", workload, expected)
}

test "among equal weights, the guest with the most credit goes first" with scenarios {
  workload = """
    cores 1
    duration 70ms
    guest payroll
      tasks 1: compute 10ms
    guest clerk
      tasks 1: sleep 25ms, compute 50ms
    """
  expected = """
    0.000 core 0 payroll/0 starts
    10.000 core 0 payroll/0 is preempted
    10.000 core 0 payroll/0 starts
    20.000 core 0 payroll/0 is preempted
    20.000 core 0 payroll/0 starts
    30.000 core 0 payroll/0 is preempted
    30.000 core 0 clerk/0 starts
    40.000 core 0 clerk/0 is preempted
    40.000 core 0 clerk/0 starts
    50.000 core 0 clerk/0 is preempted
    50.000 core 0 clerk/0 starts
    60.000 core 0 clerk/0 is preempted
    60.000 core 0 payroll/0 starts
    70.000 core 0 payroll/0 is preempted

    1 core for 70.000 ms, 100.0% busy. Times are in ms.

    guest    weight  vcpus  share  charged  running  stolen  halted  rounds
    payroll     100      1  57.1%   40.000   40.000  30.000   0.000       4
    clerk       100      1  42.9%   30.000   30.000  15.000  25.000       0

    guest     spun  wasted  stalled  exits  donations  hits
    payroll  0.000    0.0%    0.000      0          0     0
    clerk    0.000    0.0%    0.000      0          0     0
    """
  expect_report("--trace", workload, expected)
}

test "beside a sleeper, the report shows the heavier twin with all the time" with scenarios {
  workload = """
    cores 3
    duration 60s
    guest background vcpus 2
      tasks 2: compute 1s
    guest light weight 400
      tasks 1: compute 1s
    guest heavy weight 1000
      tasks 1: compute 1s
    guest sleeper vcpus 2 weight 1000
      tasks 2: sleep 50ms, compute 20ms
    """
  expected = """
    3 cores for 60000.000 ms, 100.0% busy. Times are in ms.

    guest       weight  vcpus  share    charged    running     stolen     halted  rounds
    background     100      2  23.8%  42860.000  42860.000  77140.000      0.000      42
    light          400      1  23.8%  42860.000  42860.000  17140.000      0.000      42
    heavy         1000      1  33.3%  60000.000  60000.000      0.000      0.000      60
    sleeper       1000      2  19.0%  34280.000  34280.000      0.000  85720.000    1714

    guest        spun  wasted  stalled  exits  donations  hits
    background  0.000    0.0%    0.000      0          0     0
    light       0.000    0.0%    0.000      0          0     0
    heavy       0.000    0.0%    0.000      0          0     0
    sleeper     0.000    0.0%    0.000      0          0     0
    """
  expect_report("", workload, expected)
}
