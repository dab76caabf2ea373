// Guests that have no tasks.
import server/scenarios
import ../main { expect_report }
import ../simulation { compare }
import ../units { Count }
import ../workload { Guest, Workload }
import ./generators { close_twins_workload, crowded_workload, savers_workload }
import ./runs { events_of, run, times_of }

test "a guest with no tasks is halted all its life" {
  expect times_of(run("cores 1\nduration 1000000s\nguest a")[0]) == [(0, 0, 1_000_000_000_000)]
}

data IdleTown { vcpus: Few, weight: Count, has_boost: Bool }
type Few = Int where 1 <= it <= 4

test "towns with no tasks at the end of a workload change no event, and no other's results" (
  seed: u64,
  idle_towns: [IdleTown; 2],
) {
  set_time_limit(120s)
  for workload in [crowded_workload(seed), savers_workload(seed), close_twins_workload(seed)] {
    var longer = Workload { ..workload, measures_delays: true }
    (plain, donated) = compare(longer)
    for IdleTown { vcpus, weight, has_boost } in idle_towns {
      boost: Int? = if has_boost { workload.slice } else { none }
      longer.guests.push(Guest { name: "idle", vcpus, weight, boost })
    }

    expect events_of(longer) == events_of(workload)
    (plain_with, donated_with) = compare(longer)
    expect plain_with[..plain.size] == plain and donated_with[..donated.size] == donated
  }
}

// From here on, each test runs the command, and compares all that it prints.

test "a town with no tasks doesn't let a sleeper save up more" with scenarios {
  workload = """
    cores 1
    duration 60s
    guest payroll
      tasks 1: compute 50ms
    guest clerks vcpus 2 weight 300
      tasks 2: sleep 200ms, compute 100ms
    guest archive
      tasks 1: compute 100ms
    guest spare
    """
  expected = """
    1 core for 60000.000 ms, 100.0% busy. Times are in ms.

    guest    weight  vcpus  share    charged    running     stolen     halted  rounds
    payroll     100      1  30.0%  18000.000  18000.000  42000.000      0.000     360
    clerks      300      2  40.0%  24000.000  24000.000  47990.000  48010.000     240
    archive     100      1  30.0%  18000.000  18000.000  42000.000      0.000     180
    spare       100      1   0.0%      0.000      0.000      0.000  60000.000       0

    guest     spun  wasted  stalled  exits  donations  hits
    payroll  0.000    0.0%    0.000      0          0     0
    clerks   0.000    0.0%    0.000      0          0     0
    archive  0.000    0.0%    0.000      0          0     0
    spare    0.000       -    0.000      0          0     0
    """
  expect_report("", workload, expected)
}

test "a light first town with no tasks raises no savings, and keeps its rows" with scenarios {
  workload = """
    cores 2
    duration 10s
    grace 1ms
    guest spare vcpus 2 weight 1
    guest counter weight 200 boost 1ms
      tasks 1: sleep 2ms, compute 5ms
    guest clerks vcpus 4 weight 300
      tasks 4: sleep 200ms, compute 100ms
    guest payroll
      tasks 1: compute 30ms
    """
  expected = """
    2 cores for 10000.000 ms, 98.4% busy. Times are in ms.

    guest    weight  vcpus  share    charged    running    stolen     halted  rounds
    spare         1      2   0.0%      0.000      0.000     0.000  20000.000       0
    counter     200      1  20.6%   4116.000   4116.000  4236.000   1648.000     823
    clerks      300      4  53.2%  10646.000  10646.000  7662.000  21692.000     106
    payroll     100      1  24.6%   4914.000   4914.000  5086.000      0.000     163

    guest     spun  wasted  stalled  exits  donations  hits
    spare    0.000       -    0.000      0          0     0
    counter  0.000    0.0%    0.000      0          0     0
    clerks   0.000    0.0%    0.000      0          0     0
    payroll  0.000    0.0%    0.000      0          0     0

    guest    wakes   mean     p99  longest  boosts  interrupted
    spare        0      -       -        -       0            0
    counter    824  0.157   8.000   15.000     614            0
    clerks     107  3.907  18.000   21.000       0          200
    payroll      0      -       -        -       0          414

    guest    vcpu   running    stolen     halted   lifetime   spun
    spare       0     0.000     0.000  10000.000  10000.000  0.000
    spare       1     0.000     0.000  10000.000  10000.000  0.000
    counter     0  4116.000  4236.000   1648.000  10000.000  0.000
    clerks      0  2700.000  1682.000   5618.000  10000.000  0.000
    clerks      1  2700.000  1913.000   5387.000  10000.000  0.000
    clerks      2  2646.000  2078.000   5276.000  10000.000  0.000
    clerks      3  2600.000  1989.000   5411.000  10000.000  0.000
    payroll     0  4914.000  5086.000      0.000  10000.000  0.000

    Without and with donated turns:

    guest    spun without  spun with  rounds without  rounds with  change
    spare           0.000      0.000               0            0       -
    counter         0.000      0.000             823          823    0.0%
    clerks          0.000      0.000             106          106    0.0%
    payroll         0.000      0.000             163          163    0.0%
    """
  expect_report("--wakes --vcpus --compare", workload, expected)
}

test "a workload with no tasks at all still runs" with scenarios {
  workload = """
    cores 2
    duration 1s
    guest spare vcpus 2
    guest unused weight 1 boost 1ms
    """
  expected = """
    2 cores for 1000.000 ms, 0.0% busy. Times are in ms.

    guest   weight  vcpus  share  charged  running  stolen    halted  rounds
    spare      100      2   0.0%    0.000    0.000   0.000  2000.000       0
    unused       1      1   0.0%    0.000    0.000   0.000  1000.000       0

    guest    spun  wasted  stalled  exits  donations  hits
    spare   0.000       -    0.000      0          0     0
    unused  0.000       -    0.000      0          0     0

    guest   wakes  mean  p99  longest  boosts  interrupted
    spare       0     -    -        -       0            0
    unused      0     -    -        -       0            0
    """
  expect_report("--wakes", workload, expected)
}
