// Every way of running a workload has to agree with the others, and event for event with the plain
// model. The tests of each rule are in tests/, by subject.
import ./delays { Summary }
import ./model { Totals }
import ./parser
import ./tests/generators {
  close_twins_workload, crowded_workload, hurried_workload, long_turns_workload,
  many_cores_workload, with_boosts, with_counters, with_grace,
}
import ./tests/runs { office }
import ./tests/waits { wait_limit }
import ./timesheet { Timesheet }

type Batch = Int where 1 <= it <= 20

fn check_against_model(given: Workload, donates: Bool, batch: Batch) {
  workload = Workload { ..given, measures_delays: true }
  var events = List<Event>()
  results = simulate_with(workload, donates, event => events.push(event))
  expected = model.run(workload, donates)
  expect events == expected.events
  expect simulate(workload, donates, batch) == results
  for guest, town in expected.towns {
    result = results[guest]
    for vcpu, totals in town.totals() {
      Timesheet { running, waiting, halted, .. } = result.sheets[vcpu]
      expect Totals { running, waiting, halted, spun: result.spun[vcpu] } == totals
    }

    expect result.charged == town.totals().sum(totals => totals.running)
    expect result.rounds == town.rounds() and result.stalled == town.stalled
    expect result.delays == summarize(town.delays())
    expect town.longest_wait <= wait_limit(workload, guest)

    changes = expected.events.filter(event => event.guest == guest).map(event => event.change)
    expect result.boosts == changes.count(change => change is :is_boosted)
    expect result.interruptions == changes.count(change => change is :is_interrupted)
    expect result.guesses == Guesses {
      exits: town.exits,
      donations: changes.count(change => change is :donates(_, _)),
      hits: changes.count(change => change is :donates(_, true)),
    }
  }
}

fn summarize(delays: [Int]) -> Summary? {
  sorted = delays.sorted()
  longest = try sorted.last()
  wakes = delays.size
  mean = (2 * delays.sum() + wakes) / (2 * wakes)
  Summary { wakes, mean, p99: sorted[(99 * wakes).ceil_div(100) - 1], longest }
}

test "the start of the example office agrees with the model" {
  set_time_limit(120s)
  check_against_model(Workload { ..parser.parse(office), duration: 60_000 }, each(false, true), 8)
}

test "crowded runs agree with the model" (seed: u64, donates: Bool, batch: Batch) {
  set_time_limit(120s)
  check_against_model(crowded_workload(seed), donates, batch)
}

test "runs on many cores agree with the model" (seed: u64, donates: Bool, batch: Batch) {
  set_time_limit(120s)
  check_against_model(many_cores_workload(seed), donates, batch)
}

test "boosts agree with the model" (seed: u64, donates: Bool, batch: Batch) {
  set_time_limit(120s)
  check_against_model(with_boosts(with_counters(crowded_workload(seed))), donates, batch)
  check_against_model(with_boosts(with_counters(hurried_workload(seed))), donates, batch)
}

test "boosts on many cores agree with the model" (seed: u64, donates: Bool, batch: Batch) {
  set_time_limit(120s)
  check_against_model(with_boosts(with_counters(many_cores_workload(seed))), donates, batch)
}

test "interrupted long turns agree with the model" (seed: u64, donates: Bool, batch: Batch) {
  set_time_limit(120s)
  check_against_model(long_turns_workload(seed), donates, batch)
}

test "graces agree with the model" (seed: u64, donates: Bool, batch: Batch) {
  set_time_limit(120s)
  check_against_model(
    with_grace(with_boosts(with_counters(crowded_workload(seed)))),
    donates,
    batch,
  )
  check_against_model(
    with_grace(with_boosts(with_counters(hurried_workload(seed)))),
    donates,
    batch,
  )
}

test "graces on many cores agree with the model" (seed: u64, donates: Bool, batch: Batch) {
  set_time_limit(120s)
  check_against_model(
    with_grace(with_boosts(with_counters(many_cores_workload(seed)))),
    donates,
    batch,
  )
}

test "shielded turns agree with the model" (seed: u64, donates: Bool, batch: Batch) {
  set_time_limit(120s)
  check_against_model(close_twins_workload(seed), donates, batch)
}

// Few workloads have such a shield, and this is one.
test "the host looks again when a shield ends between events" {
  check_against_model(close_twins_workload(7986), donates: true, batch: 8)
}

fn check_comparison(workload: Workload, batch: Batch) {
  expect compare(workload, batch)
    == (simulate_with(workload, false, _ => {}), simulate_with(workload, true, _ => {}))
}

test "a comparison gives the results of two separate runs" (seed: u64, batch: Batch) {
  set_time_limit(120s)
  check_comparison(crowded_workload(seed), batch)
  boosted = Workload { ..with_boosts(with_counters(crowded_workload(seed))), measures_delays: true }
  check_comparison(boosted, batch)
  check_comparison(with_grace(boosted), batch)
}

test "a comparison matches two runs when a donation frees the core sooner for a steady guest" {
  workload = parser.parse("""
    cores 1
    duration 2ms
    slice 100us
    guest a vcpus 2
      tasks 1: sleep 500us, compute 90us, lock x 60us, sleep 1s
      tasks 1: sleep 500us, compute 10us, lock x 5us, sleep 1s
    guest b
      tasks 1: compute 10us
    """)
  (plain, donated) = compare(workload, each(1, 1000))
  expect plain == simulate(workload, false) and donated == simulate(workload, true)
  expect donated[1].running() - plain[1].running() == 70
}
