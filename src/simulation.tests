import random
import ./delays { Summary }
import ./model { Totals }
import ./parser
import ./results { Change }
import ./tests/generators {
  close_twins_workload, crowded_workload, hurried_workload, long_turns_workload,
  many_cores_workload, savers_workload, twins_workload, with_boosts, with_counters, with_grace,
}
import ./timesheet { Timesheet }
import ./units { Count }
import ./workload { Guest }

fn run(text: Str, donates: Bool = true) -> List<Results> { simulate(parser.parse(text), donates) }

// Each processor's running, waiting and halted times.
fn Results.times(self) -> List<(Int, Int, Int)> {
  @sheets.map(sheet => (Int(sheet.running), Int(sheet.waiting), Int(sheet.halted)))
}

test "a guest that's alone loses no time, and a spare processor stays halted" {
  results = run("cores 1\nduration 100us\nguest a vcpus 2\ntasks 1: compute 10us")
  expect results[0].times() == [(100, 0, 0), (0, 0, 100)]
  expect results[0].rounds == 10 and results[0].charged == 100
}

test "time on a shared core is stolen from the guest that waits" {
  results = run("""
    cores 1
    duration 4s
    guest heavy weight 300
      tasks 1: compute 1ms
    guest light weight 100
      tasks 1: compute 1ms
    """)
  expect results[0].times() == [(3_000_000, 1_000_000, 0)] and results[0].rounds == 3000
  expect results[1].times() == [(1_000_000, 3_000_000, 0)] and results[1].rounds == 1000
}

test "a processor that wakes waits for the turn in progress to end" {
  results = run("""
    cores 1
    duration 25us
    slice 10us
    guest busy
      tasks 1: compute 1s
    guest sleepy
      tasks 1: sleep 3us, compute 2us, sleep 1s
    """)
  expect results[0].times() == [(23, 2, 0)]
  expect results[1].times() == [(2, 7, 16)] and results[1].charged == 2
}

// The first processor is paused at 100, with 50 to go in its lock. The second wants that lock at
// 110, and is the only one on a core until 200.
const paused_holder = """
  cores 1
  duration 300us
  slice 100us
  guest a vcpus 2
    tasks 1: compute 90us, lock x 60us, compute 1s
    tasks 1: compute 10us, lock x 5us, compute 1s
  """

test "without donations, a processor spins out its turn on a lock whose holder is paused" {
  result = run(paused_holder, donates: false)[0]
  expect result.spun == [0, 90] and result.stalled == 90
  expect result.times() == [(200, 100, 0), (100, 200, 0)]
}

test "a paused holder gets the rest of a spinner's turn after one window" {
  result = run(paused_holder)[0]
  expect result.spun == [0, 20] and result.stalled == 20
  expect result.guesses == Guesses { exits: 1, donations: 1, hits: 1 }
  expect result.times() == [(270, 30, 0), (30, 270, 0)] and result.charged == 300
}

// The first two processors are paused in kernel mode, and the third wants lock x at 210.
fn guesses_with(first: Str, second: Str) -> Results {
  run("""
    cores 1
    duration 290us
    slice 100us
    guest a vcpus 3
      tasks 1: {first} 1s
      tasks 1: {second} 1s
      tasks 1: compute 10us, lock x 1us
    """)[0]
}

test "the host makes the same guess whichever sibling holds the lock" {
  other = each("lock y", "syscall")
  right = guesses_with("lock x", other)
  wrong = guesses_with(other, "lock x")
  expect right.times() == wrong.times() and right.times()[0] == (160, 130, 0)
  expect right.guesses == Guesses { exits: 1, donations: 1, hits: 1 }
  expect wrong.guesses == Guesses { exits: 1, donations: 1, hits: 0 }
}

// All of the siblings but the last two stay in kernel mode, and one of them holds the lock that
// those two want. Returns the events without their scores, and the guesses with them.
fn run_with_holder(seed: u64, siblings: Int, holder: Int) -> (List<Event>, Guesses) {
  var rng = random.new(seed)
  var text = "cores {rng.between(1, 2)}\nduration {400 * siblings}us\nslice 100us\nseed {seed}\n"
  text += "spin-window {rng.between(1, 30)}us\nguest a vcpus {siblings}\n"
  for sibling in 0..siblings - 2 {
    other = ["syscall", "lock own{sibling}"][rng.below(2)]
    text += "tasks 1: {if sibling == holder { "lock x" } else { other }} 1s\n"
  }

  var events = List<Event>()
  workload = parser.parse("{text}tasks 2: compute 1us..50us, lock x 1us")
  results = simulate_with(workload, true, event => events.push(match event.change {
    :donates(sibling, _) => Event { ..event, change: :donates(sibling, false) }
    else => event
  }))

  (events, results[0].guesses)
}

type Siblings = Int where 4 <= it <= 140

test "moving a lock changes none of the host's choices" (seed: u64, siblings: Siblings, moved: u8) {
  (events, guesses) = run_with_holder(seed, siblings, 0)
  expect guesses.donations > 0
  expect run_with_holder(seed, siblings, 1 + Int(moved) % (siblings - 3)).0 == events
}

test "a turn isn't donated to another guest's processor" {
  // The first guest is paused in kernel mode at 100, and the second then has both cores.
  results = run("""
    cores 2
    duration 190us
    slice 100us
    guest a weight 1
      tasks 1: lock x 1s
    guest b vcpus 2
      tasks 2: lock x 1s
    """)
  expect results[0].times() == [(100, 90, 0)]
  expect results[1].spun == [0, 90] and results[1].guesses == Guesses { exits: 4 }
}

test "spinning behind a holder that's running isn't a stall" {
  result = run("cores 2\nduration 100us\nguest a vcpus 2\ntasks 2: lock x 30us")[0]
  expect result.spun == [40, 60] and result.stalled == 0 and result.rounds == 3
  expect result.guesses == Guesses { exits: 3 }
}

test "a spinner's windows keep their rhythm when its holder is paused later" {
  // The second task spins from 33, so its first exit after the holder's turn ends is at 113.
  result = run("""
    cores 2
    duration 130us
    slice 100us
    guest a vcpus 2 weight 1
      tasks 1: lock x 1s
      tasks 1: sleep 33us, lock x 1s
    guest b
      tasks 1: sleep 50us, compute 1s
    """)[0]
  expect result.spun == [0, 80] and result.stalled == 13
  expect result.guesses == Guesses { exits: 4, donations: 1, hits: 1 }
}

test "a guest with no tasks is halted all its life" {
  expect run("cores 1\nduration 1000000s\nguest a")[0].times() == [(0, 0, 1_000_000_000_000)]
}

test "the most that a guest can save is within range" {
  results = run("""
    cores {each(1, 65_536)}
    duration 1000000s
    slice 1000000s
    guest heavy vcpus 65536 weight 65536 quantum 1000000s
      tasks 1: compute 1000000s
    guest light weight 1
      tasks 1: sleep 1000000s
    """)
  expect results[0].charged == 1_000_000_000_000 and results[0].rounds == 1
}

type Batch = Int where 1 <= it <= 20

test "crowded runs agree with the model" (seed: u64, donates: Bool, batch: Batch) {
  set_time_limit(120s)
  check_against_model(crowded_workload(seed), donates, batch)
}

test "runs on many cores agree with the model" (seed: u64, donates: Bool, batch: Batch) {
  set_time_limit(120s)
  check_against_model(many_cores_workload(seed), donates, batch)
}

test "boosts agree with the model" (seed: u64, donates: Bool, batch: Batch) {
  set_time_limit(120s)
  check_against_model(with_boosts(with_counters(crowded_workload(seed))), donates, batch)
  check_against_model(with_boosts(with_counters(hurried_workload(seed))), donates, batch)
}

test "boosts on many cores agree with the model" (seed: u64, donates: Bool, batch: Batch) {
  set_time_limit(120s)
  check_against_model(with_boosts(with_counters(many_cores_workload(seed))), donates, batch)
}

test "interrupted long turns agree with the model" (seed: u64, donates: Bool, batch: Batch) {
  set_time_limit(120s)
  check_against_model(long_turns_workload(seed), donates, batch)
}

test "graces agree with the model" (seed: u64, donates: Bool, batch: Batch) {
  set_time_limit(120s)
  check_against_model(
    with_grace(with_boosts(with_counters(crowded_workload(seed)))),
    donates,
    batch,
  )
  check_against_model(
    with_grace(with_boosts(with_counters(hurried_workload(seed)))),
    donates,
    batch,
  )
}

test "graces on many cores agree with the model" (seed: u64, donates: Bool, batch: Batch) {
  set_time_limit(120s)
  check_against_model(
    with_grace(with_boosts(with_counters(many_cores_workload(seed)))),
    donates,
    batch,
  )
}

fn events_of(workload: Workload, donates: Bool = true) -> List<Event> {
  var events = List<Event>()
  _ = simulate_with(workload, donates, event => events.push(event))
  events
}

test "no turn is interrupted before its grace is over" (seed: u64) {
  workload = with_grace(with_boosts(with_counters(crowded_workload(seed))))
  var began = List.filled(workload.cores, 0)
  for event in events_of(workload) {
    if event.change is :starts | :resumes | :is_boosted { began[event.core] = event.time }
    if event.change is :is_interrupted { expect event.time - began[event.core] >= workload.grace }
  }
}

test "a grace changes nothing without boosts, and one of a whole slice undoes them" (seed: u64) {
  plain = Workload { ..crowded_workload(seed), measures_delays: true }
  boosted = Workload { ..with_boosts(plain), grace: plain.slice }
  for workload in [with_grace(plain), boosted] {
    expect events_of(workload) == events_of(plain) and compare(workload) == compare(plain)
  }
}

test "hurried workloads interrupt all kinds of guest, even at once, and donate boosted turns" {
  var steady = 0, halting = 0, new = 0, resumed = 0, donated = 0
  for seed in 0..100 {
    workload = with_boosts(with_counters(hurried_workload(u64(seed))))
    var last_on_core = Map<Size, Event>()
    _ = simulate_with(
      workload,
      true,
      event => if last_on_core.put(event.core, event) is some(last) {
        if event.change is :donates(_, _) and last.change is :is_boosted { donated += 1 }
        if event.change is :is_interrupted {
          if workload.guests[event.guest].is_steady() { steady += 1 } else { halting += 1 }
          if last.time == event.time and last.change is :starts { new += 1 }
          if last.time == event.time and last.change is :resumes { resumed += 1 }
        }
      },
    )
  }

  expect [steady, halting, new, resumed, donated].all(count => count >= 30)
}

test "large hosts have donations and halts past a mask's first word, and are full or not" {
  var donations = 0, halts = 0, full = 0
  for seed in 0..30 {
    workload = many_cores_workload(u64(seed))
    results = simulate_with(workload, true, event => {
      if event.change is :donates(sibling, _) and sibling >= 64 { donations += 1 }
      if event.change is :halts and event.core >= 64 { halts += 1 }
    })

    if results.sum(result => result.running()) == workload.cores * workload.duration { full += 1 }
  }

  expect donations >= 100 and halts >= 100 and 5 <= full <= 25
}

test "a comparison gives the results of two separate runs" (seed: u64, batch: Batch) {
  set_time_limit(120s)
  check_comparison(crowded_workload(seed), batch)
  boosted = Workload { ..with_boosts(with_counters(crowded_workload(seed))), measures_delays: true }
  check_comparison(boosted, batch)
  check_comparison(with_grace(boosted), batch)
}

fn check_comparison(workload: Workload, batch: Batch) {
  expect compare(workload, batch)
    == (simulate_with(workload, false, _ => {}), simulate_with(workload, true, _ => {}))
}

test "a comparison matches two runs when a donation frees the core sooner for a steady guest" {
  workload = parser.parse("""
    cores 1
    duration 2ms
    slice 100us
    guest a vcpus 2
      tasks 1: sleep 500us, compute 90us, lock x 60us, sleep 1s
      tasks 1: sleep 500us, compute 10us, lock x 5us, sleep 1s
    guest b
      tasks 1: compute 10us
    """)
  (plain, donated) = compare(workload, each(1, 1000))
  expect plain == simulate(workload, false) and donated == simulate(workload, true)
  expect donated[1].running() - plain[1].running() == 70
}

test "the start of the example office agrees with the model" {
  set_time_limit(120s)
  check_against_model(Workload { ..parser.parse(office), duration: 60_000 }, each(false, true), 8)
}

fn summarize(delays: [Int]) -> Summary? {
  sorted = delays.sorted()
  longest = try sorted.last()
  wakes = delays.size
  mean = (2 * delays.sum() + wakes) / (2 * wakes)
  Summary { wakes, mean, p99: sorted[(99 * wakes).ceil_div(100) - 1], longest }
}

fn check_against_model(given: Workload, donates: Bool, batch: Batch) {
  workload = Workload { ..given, measures_delays: true }
  var events = List<Event>()
  results = simulate_with(workload, donates, event => events.push(event))
  expected = model.run(workload, donates)
  expect events == expected.events
  expect simulate(workload, donates, batch) == results
  for guest, town in expected.towns {
    result = results[guest]
    for vcpu, totals in town.totals() {
      Timesheet { running, waiting, halted, .. } = result.sheets[vcpu]
      expect Totals { running, waiting, halted, spun: result.spun[vcpu] } == totals
    }

    expect result.charged == town.totals().sum(totals => totals.running)
    expect result.rounds == town.rounds() and result.stalled == town.stalled
    expect result.delays == summarize(town.delays())
    expect town.longest_wait <= wait_limit(workload, guest)

    changes = expected.events.filter(event => event.guest == guest).map(event => event.change)
    expect result.boosts == changes.count(change => change is :is_boosted)
    expect result.interruptions == changes.count(change => change is :is_interrupted)
    expect result.guesses == Guesses {
      exits: town.exits,
      donations: changes.count(change => change is :donates(_, _)),
      hits: changes.count(change => change is :donates(_, true)),
    }
  }
}

test "crowded workloads are full of hits, misses and exits with no candidate" {
  guesses = List
    .filled_by(100, seed => simulate(crowded_workload(u64(seed)), true))
    .flat_map(results => results.map(result => result.guesses))
  expect guesses.count(guest => guest.hits > 0) >= 30
  expect guesses.count(guest => guest.donations > guest.hits) >= 30
  expect guesses.count(guest => guest.exits > guest.donations) >= 30
}

test "crowded workloads have guests that halt, and steady ones with and without tasks that sleep" {
  guests =
    List.filled_by(100, seed => crowded_workload(u64(seed))).flat_map(workload => workload.guests)
  steady = guests.filter(guest => guest.is_steady() and not guest.programs.is_empty())
  sleepy = steady.count(guest => guest.programs.any(program => program.sleeps()))
  expect guests.count(guest => not guest.is_steady()) >= 30
  expect sleepy >= 15 and steady.size - sleepy >= 30
}

test "a guest can't win time from its neighbor by spinning" {
  neighbor = "cores 3\nduration 1s\nslice 1ms\nguest a vcpus 3\ntasks 3: compute 1ms"
  results = run("{neighbor}\nguest b vcpus 8\ntasks 8: compute 1us..50us, lock x 300us")
  expect results[1].guesses.donations > 100
  expect results.map(result => result.running()) == [1_500_000, 1_500_000]
}

test "a guest that halts all the time gets its share, and no more" {
  results = run("""
    cores 2
    duration 2s
    guest steady vcpus 2 weight 100
      tasks 2: compute 1s
    guest restless vcpus 4 weight 200
      tasks 4: compute 50us..150us, sleep 1us
    """)
  two_turns = 20_000
  expect (results[0].running() - 4_000_000 / 3).abs() <= two_turns
}

test "when a sleeper spends its savings, the heavier of two busy guests keeps its core" {
  results = run("""
    cores 3
    duration 60s
    guest background vcpus 2
      tasks 2: compute 1s
    guest light weight 400
      tasks 1: compute 1s
    guest heavy weight 1000
      tasks 1: compute 1s
    guest sleeper vcpus 2 weight 1000
      tasks 2: sleep 50ms, compute 20ms
    """)
  expect (results[1].running(), results[2].running()) == (42_860_000, 60_000_000)
}

// README.md warns of this.
test "beside sleepers, doubling a guest's weight can cut its time" {
  (weight, seconds) = each((50, 80), (100, 60))
  results = run("""
    cores 2
    duration 60s
    guest batch vcpus 4 weight {weight}
      tasks 4: compute 5ms
    guest clerk weight 500
      tasks 1: compute 5ms, sleep 2ms
    guest desk weight 100
      tasks 1: compute 5ms, sleep 2ms
    """)
  expect results[0].running() == seconds * 1_000_000
}

// How many more cores the event's guest is on.
table cores_gained(change: Change) -> Int {
  :starts or :resumes or :is_boosted         => 1
  :is_preempted or :is_interrupted or :halts => -1
  :donates(_, _)                             => 0
}

test "a heavier guest has never run for less time than its lighter twin" (seed: u64) {
  set_time_limit(120s)
  check_twins(twins_workload(seed))
}

test "boosts never put a heavier guest behind its lighter twin" (seed: u64) {
  set_time_limit(120s)
  check_twins(with_boosts(with_counters(twins_workload(seed))))
}

test "a grace never puts a heavier guest behind its lighter twin" (seed: u64) {
  set_time_limit(120s)
  check_twins(with_grace(with_boosts(with_counters(twins_workload(seed)))))
}

test "shielded turns agree with the model" (seed: u64, donates: Bool, batch: Batch) {
  set_time_limit(120s)
  check_against_model(close_twins_workload(seed), donates, batch)
}

// Few workloads have such a shield, and this is one.
test "the host looks again when a shield ends between events" {
  check_against_model(close_twins_workload(7986), donates: true, batch: 8)
}

// The light guest is interrupted at 30, and resumes at 40. So it's in its grace until 70, and the
// phone wakes at 50. Returns when the phone is boosted, and which guest that interrupts.
fn second_interruption(heavy: Str) -> (Int, Int) {
  events = events_of(parser.parse("""
    cores 2
    duration 100us
    slice 100us
    grace 30us
    guest light
      tasks 1: compute 1s
    guest heavy {heavy}
    guest desk boost 10us
      tasks 1: sleep 30us, compute 10us, sleep 1s
    guest phone boost 40us
      tasks 1: sleep 50us, compute 1s
    """))
  event = events.filter(each => each.change is :is_interrupted)[1]
  (event.time, event.guest)
}

test "a boost waits for a guest's grace to end, rather than put its heavier twin behind" {
  steps = each("compute 1s", "compute 1s, sleep 1s")
  expect second_interruption("weight 200\ntasks 1: {steps}") == (70, 0)
}

test "a guest isn't shielded if it has the same weight or another size, or has halted" {
  heavy = each(
    "weight 100\ntasks 1: compute 1s",
    "weight 200 vcpus 2\ntasks 2: compute 1s",
    "weight 200\ntasks 1: sleep 1us, compute 1s",
    "weight 200\ntasks 1: compute 1us, sleep 1us, compute 1s",
  )
  expect second_interruption(heavy) == (50, 1)
}

// Their times change at a steady rate between events, so this covers every moment of the run.
fn check_twins(workload: Workload) {
  guests = workload.guests[..]
  twins = List.filled_by(guests.size, at => at).filter(at => guests[at].name.starts_with("twin"))
  pairs = twins
    .flat_map(heavy => twins.map(light => (heavy, light)))
    .filter(((heavy, light)) => guests[heavy].weight > guests[light].weight)

  var ran = List.filled(guests.size, 0), cores_held = List.filled(guests.size, 0), since = 0
  _ = simulate_with(workload, true, event => {
    for guest in twins { ran[guest] += cores_held[guest] * (event.time - since) }
    for (heavy, light) in pairs { expect ran[heavy] >= ran[light] }
    since = event.time
    cores_held[event.guest] += cores_gained(event.change)
  })

  results = simulate(workload, true)
  for (heavy, light) in pairs { expect results[heavy].running() >= results[light].running() }
}

// The limit in rule 5 of NOTES.md: how long a guest can wait for a core without starting a turn.
fn wait_limit(workload: Workload, waiter: Size) -> Int {
  guests = workload.guests[..]
  weights = guests.filter(guest => guest.programs.size > 0).map(guest => guest.weight).sorted()
  var leads = 0
  for number, other in guests {
    if number == waiter or other.programs.is_empty() { continue }
    prepaid = min(other.vcpus, workload.cores)
    saved = min(prepaid + other.weight.ceil_div(weights[0]), prepaid * weights.size)
    earned = other.weight.ceil_div(guests[waiter].weight)
    leads += (saved + prepaid + earned + 1) * workload.slice + 2
  }

  workload.slice + leads / workload.cores
}

// The longest that a guest had a processor waiting, without starting a turn. All of its processors
// have to have work for the whole run.
fn longest_wait(workload: Workload, events: [Event], guest: Size) -> Int {
  var longest = 0, waiting = Int(workload.guests[guest].vcpus), since = 0
  for event in events.filter(event => event.guest == guest) {
    if waiting > 0 { longest = max(longest, event.time - since) }
    if waiting == 0 or cores_gained(event.change) > 0 { since = event.time }
    waiting -= cores_gained(event.change)
  }

  if waiting > 0 { max(longest, workload.duration - since) } else { longest }
}

test "a sleeper's processors beyond the cores don't lengthen its neighbor's wait" {
  vcpus = each(2, 64, 1024, 65_536)
  workload = parser.parse("""
    cores 2
    duration 40s
    guest small
      tasks 1: compute 1s
    guest big vcpus {vcpus}
      tasks {vcpus}: sleep 20s, compute 20s
    """)
  expect longest_wait(workload, events_of(workload), 0) == 20_000
    and wait_limit(workload, 0) == 45_001
}

test "whatever the others have saved, no guest waits for longer than its limit" (seed: u64) {
  set_time_limit(120s)
  plain = savers_workload(seed)
  for workload in [plain, with_boosts(plain), with_grace(with_boosts(plain))] {
    expect longest_wait(workload, events_of(workload), 0) <= wait_limit(workload, 0)
  }
}

// Here the waiter may be anywhere in the file.
test "heavier guests that go first don't keep a busy one waiting past its limit" (seed: u64) {
  set_time_limit(120s)
  check_busy_waits(twins_workload(seed))
}

test "boosted guests don't keep a busy one waiting past its limit" (seed: u64) {
  set_time_limit(120s)
  workload = with_boosts(twins_workload(seed))
  check_busy_waits(workload)
  check_busy_waits(with_grace(workload))
}

fn check_busy_waits(workload: Workload) {
  events = events_of(workload, donates: false)
  for number, guest in workload.guests {
    if guest.name.starts_with("sleeper") { continue }
    expect longest_wait(workload, events, number) <= wait_limit(workload, number)
  }
}

// Savings last for a turn on each core for each guest, at most. A neighbor's refunds, its debt and
// its rounding add a little to that. Only its weight can add more, and its size can't.
test "however large the others are, a guest's wait is limited by the weights" (seed: u64) {
  set_time_limit(120s)
  workload = savers_workload(seed)
  guests = workload.guests[..]
  turns = guests[1..].sum(other => guests.size + 2 + other.weight.ceil_div(guests[0].weight))
  expect longest_wait(workload, events_of(workload), 0)
    <= (turns + 1) * workload.slice + 2 * guests.size
}

test "a town whose tasks only sleep still counts in the limit on savings" {
  results = run("""
    cores 1
    duration 60s
    guest payroll
      tasks 1: compute 50ms
    guest clerks vcpus 2 weight 300
      tasks 2: sleep 200ms, compute 100ms
    guest archive
      tasks 1: compute 100ms
    guest dozing
      tasks 1: sleep 1s
    """)
  expect results[0].running() == 12_170_000
}

data IdleTown { vcpus: Few, weight: Count, has_boost: Bool }
type Few = Int where 1 <= it <= 4

test "towns with no tasks at the end of a workload change no event, and no other's results" (
  seed: u64,
  idle_towns: [IdleTown; 2],
) {
  set_time_limit(120s)
  for workload in [crowded_workload(seed), savers_workload(seed), close_twins_workload(seed)] {
    var longer = Workload { ..workload, measures_delays: true }
    (plain, donated) = compare(longer)
    for IdleTown { vcpus, weight, has_boost } in idle_towns {
      boost: Int? = if has_boost { workload.slice } else { none }
      longer.guests.push(Guest { name: "idle", vcpus, weight, boost })
    }

    expect events_of(longer) == events_of(workload)
    (plain_with, donated_with) = compare(longer)
    expect plain_with[..plain.size] == plain and donated_with[..donated.size] == donated
  }
}

const office: [u8] = embed "../examples/office.txt"

test "in the example office, donations end nearly all stalls, and cost the other towns nothing" {
  workload = parser.parse(office)
  plain = simulate(workload, donates: false)
  donated = simulate(workload, donates: true)
  for town in [0, 1] {
    expect donated[town].stalled * 100 < plain[town].stalled
    expect donated[town].rounds > plain[town].rounds
  }

  for town in [2, 3] { expect donated[town].times() == plain[town].times() }
}
