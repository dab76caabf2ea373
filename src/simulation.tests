import random
import ./delays { Summary }
import ./model { Totals }
import ./parser
import ./results { Change }
import ./timesheet { Timesheet }
import ./units { Count }
import ./workload { Guest }

fn run(text: Str, donates: Bool = true) -> List<Results> { simulate(parser.parse(text), donates) }

// Each processor's running, waiting and halted times.
fn Results.times(self) -> List<(Int, Int, Int)> {
  @sheets.map(sheet => (Int(sheet.running), Int(sheet.waiting), Int(sheet.halted)))
}

test "a guest that's alone loses no time, and a spare processor stays halted" {
  results = run("cores 1\nduration 100us\nguest a vcpus 2\ntasks 1: compute 10us")
  expect results[0].times() == [(100, 0, 0), (0, 0, 100)]
  expect results[0].rounds == 10 and results[0].charged == 100
}

test "time on a shared core is stolen from the guest that waits" {
  results = run("""
    cores 1
    duration 4s
    guest heavy weight 300
      tasks 1: compute 1ms
    guest light weight 100
      tasks 1: compute 1ms
    """)
  expect results[0].times() == [(3_000_000, 1_000_000, 0)] and results[0].rounds == 3000
  expect results[1].times() == [(1_000_000, 3_000_000, 0)] and results[1].rounds == 1000
}

test "a processor that wakes waits for the turn in progress to end" {
  results = run("""
    cores 1
    duration 25us
    slice 10us
    guest busy
      tasks 1: compute 1s
    guest sleepy
      tasks 1: sleep 3us, compute 2us, sleep 1s
    """)
  expect results[0].times() == [(23, 2, 0)]
  expect results[1].times() == [(2, 7, 16)] and results[1].charged == 2
}

// The first processor is paused at 100, with 50 to go in its lock. The second wants that lock at
// 110, and is the only one on a core until 200.
const paused_holder = """
  cores 1
  duration 300us
  slice 100us
  guest a vcpus 2
    tasks 1: compute 90us, lock x 60us, compute 1s
    tasks 1: compute 10us, lock x 5us, compute 1s
  """

test "without donations, a processor spins out its turn on a lock whose holder is paused" {
  result = run(paused_holder, donates: false)[0]
  expect result.spun == [0, 90] and result.stalled == 90
  expect result.times() == [(200, 100, 0), (100, 200, 0)]
}

test "with them, the holder gets the rest of that turn after one window" {
  result = run(paused_holder)[0]
  expect result.spun == [0, 20] and result.stalled == 20
  expect result.guesses == Guesses { exits: 1, donations: 1, hits: 1 }
  expect result.times() == [(270, 30, 0), (30, 270, 0)] and result.charged == 300
}

// The first two processors are paused in kernel mode, and the third wants lock x at 210.
fn guesses_with(first: Str, second: Str) -> Results {
  run("""
    cores 1
    duration 290us
    slice 100us
    guest a vcpus 3
      tasks 1: {first} 1s
      tasks 1: {second} 1s
      tasks 1: compute 10us, lock x 1us
    """)[0]
}

test "the host makes the same guess whichever sibling holds the lock" {
  other = each("lock y", "syscall")
  right = guesses_with("lock x", other)
  wrong = guesses_with(other, "lock x")
  expect right.times() == wrong.times() and right.times()[0] == (160, 130, 0)
  expect right.guesses == Guesses { exits: 1, donations: 1, hits: 1 }
  expect wrong.guesses == Guesses { exits: 1, donations: 1, hits: 0 }
}

// All of the siblings but the last two stay in kernel mode, and one of them holds the lock that
// those two want. Returns the events without their scores, and the guesses with them.
fn run_with_holder(seed: u64, siblings: Int, holder: Int) -> (List<Event>, Guesses) {
  var rng = random.new(seed)
  var text = "cores {rng.between(1, 2)}\nduration {400 * siblings}us\nslice 100us\nseed {seed}\n"
  text += "spin-window {rng.between(1, 30)}us\nguest a vcpus {siblings}\n"
  for sibling in 0..siblings - 2 {
    other = ["syscall", "lock own{sibling}"][rng.below(2)]
    text += "tasks 1: {if sibling == holder { "lock x" } else { other }} 1s\n"
  }

  var events = List<Event>()
  workload = parser.parse("{text}tasks 2: compute 1us..50us, lock x 1us")
  results = simulate_with(workload, true, event => events.push(match event.change {
    :donates(sibling, _) => Event { ..event, change: :donates(sibling, false) }
    else => event
  }))

  (events, results[0].guesses)
}

type Siblings = Int where 4 <= it <= 140

test "moving a lock changes none of the host's choices" (seed: u64, siblings: Siblings, moved: u8) {
  (events, guesses) = run_with_holder(seed, siblings, 0)
  expect guesses.donations > 0
  expect run_with_holder(seed, siblings, 1 + Int(moved) % (siblings - 3)).0 == events
}

test "a turn isn't donated to another guest's processor" {
  // The first guest is paused in kernel mode at 100, and the second then has both cores.
  results = run("""
    cores 2
    duration 190us
    slice 100us
    guest a weight 1
      tasks 1: lock x 1s
    guest b vcpus 2
      tasks 2: lock x 1s
    """)
  expect results[0].times() == [(100, 90, 0)]
  expect results[1].spun == [0, 90] and results[1].guesses == Guesses { exits: 4 }
}

test "spinning behind a holder that's running isn't a stall" {
  result = run("cores 2\nduration 100us\nguest a vcpus 2\ntasks 2: lock x 30us")[0]
  expect result.spun == [40, 60] and result.stalled == 0 and result.rounds == 3
  expect result.guesses == Guesses { exits: 3 }
}

test "a spinner's windows keep their rhythm when its holder is paused later" {
  // The second task spins from 33, so its first exit after the holder's turn ends is at 113.
  result = run("""
    cores 2
    duration 130us
    slice 100us
    guest a vcpus 2 weight 1
      tasks 1: lock x 1s
      tasks 1: sleep 33us, lock x 1s
    guest b
      tasks 1: sleep 50us, compute 1s
    """)[0]
  expect result.spun == [0, 80] and result.stalled == 13
  expect result.guesses == Guesses { exits: 4, donations: 1, hits: 1 }
}

test "a guest with no tasks is halted all its life" {
  expect run("cores 1\nduration 1000000s\nguest a")[0].times() == [(0, 0, 1_000_000_000_000)]
}

test "the most that a guest can save is within range" {
  results = run("""
    cores {each(1, 65_536)}
    duration 1000000s
    slice 1000000s
    guest heavy vcpus 65536 weight 65536 quantum 1000000s
      tasks 1: compute 1000000s
    guest light weight 1
      tasks 1: sleep 1000000s
    """)
  expect results[0].charged == 1_000_000_000_000 and results[0].rounds == 1
}

// A workload whose times are so short that events often fall in the same microsecond. Now and then
// a guest has more processors than one word of a mask holds.
fn crowded_workload(seed: u64) -> Text {
  var rng = random.new(seed)
  var text = "cores {rng.between(1, 5)}\nduration {rng.between(1, 800)}us\nseed {seed}\n"
  text += "slice {rng.between(1, 50)}us\nspin-window {rng.between(1, 6)}us\n"
  for guest in 0..rng.between(1, 3) {
    is_wide = rng.below(30) == 0
    vcpus = if is_wide { 70 } else { rng.between(1, 7) }
    weight = if rng.below(8) == 0 { [1, 65_536][rng.below(2)] } else { rng.between(100, 300) }
    text += "guest g{guest} vcpus {vcpus} weight {weight} quantum {rng.between(1, 40)}us\n"
    for _ in 0..rng.between(0, 4) {
      steps = short_steps(edit rng)
      text += "tasks {if is_wide { 35 } else { rng.between(1, 3) }}: {steps}\n"
    }
  }

  text
}

fn short_steps(edit rng: random.Rng) -> Text {
  var steps = List<Text>()
  for _ in 0..rng.between(1, 4) {
    action = ["compute", "syscall", "lock x", "lock x", "lock y", "sleep"][rng.below(6)]
    shortest = rng.between(1, 12)
    steps.push("{action} {shortest}us..{shortest * rng.between(1, 3)}us")
  }

  steps.join(", ")
}

// A few turns on a large host, whose cores often fill more than one word of a mask. Its guests have
// somewhat more processors, so that some wait, and at other times cores are left free.
fn many_cores_workload(seed: u64) -> Text {
  var rng = random.new(seed)
  cores = [rng.between(6, 40), rng.between(63, 66), rng.between(127, 130)][rng.below(3)]
  guests = [1, 2, 4, 12][rng.below(4)]
  var text = "cores {cores}\nduration {rng.between(60, 120)}us\nseed {seed}\n"
  text += "slice {rng.between(3, 20)}us\nspin-window {rng.between(1, 4)}us\n"
  for guest in 0..guests {
    vcpus = if guest == 0 { rng.between(cores / 2, cores + 20) } else { rng.between(1, cores / 4) }
    text += "guest g{guest} vcpus {vcpus} weight {rng.between(1, 300)} quantum 15us\n"
    for _ in 0..2 {
      text += "tasks {vcpus / 2 + rng.between(1, 3)}: {short_steps(edit rng)}\n"
    }
  }

  text
}

type Batch = Int where 1 <= it <= 20

test "it agrees with the plain model, event for event" (seed: u64, donates: Bool, batch: Batch) {
  set_time_limit(120s)
  check_against_model(parser.parse(crowded_workload(seed)), donates, batch)
}

test "it agrees with the model on many cores too" (seed: u64, donates: Bool, batch: Batch) {
  set_time_limit(120s)
  check_against_model(parser.parse(many_cores_workload(seed)), donates, batch)
}

// Gives about two thirds of the guests a boost, which is often a whole slice.
fn with_boosts(text: Str) -> Workload {
  var workload = parser.parse(text)
  var rng = random.stream(workload.seed, 1 << 60)
  for edit guest in workload.guests {
    if rng.below(3) > 0 {
      guest.boost = min(rng.between(1, 2 * workload.slice), workload.slice)
    }
  }

  workload
}

// Adds guests that sleep enough to have credit when they wake, and then boosts.
fn with_counters(text: Str) -> Workload {
  var rng = random.stream(parser.parse(text).seed, 1 << 61), counters = ""
  for counter in 0..rng.between(1, 3) {
    counters += "guest counter{counter} vcpus {rng.between(1, 4)} weight {100 * rng.between(1, 4)}\n"
    counters += "tasks {rng.between(1, 4)}: sleep 1us..{rng.between(1, 100)}us, {short_steps(edit rng)}\n"
  }

  with_boosts(text + counters)
}

// Turns are so short that a counter often wakes just as one ends, and its locks outlast its boosts.
fn hurried_workload(seed: u64) -> Text {
  var rng = random.new(seed)
  var text = "cores {rng.between(2, 4)}\nduration 600us\nseed {seed}\n"
  text += "slice {rng.between(2, 4)}us\nspin-window 1us\n"
  text += "guest batch vcpus 4 weight 500 quantum 7us\ntasks 6: {short_steps(edit rng)}\n"
  text + "guest desk vcpus 3 weight 400\ntasks 3: sleep 1us..40us, lock x 1us..8us\n"
}

test "it agrees with the model when guests are boosted" (seed: u64, donates: Bool, batch: Batch) {
  set_time_limit(120s)
  check_against_model(with_counters(crowded_workload(seed)), donates, batch)
  check_against_model(with_counters(hurried_workload(seed)), donates, batch)
}

test "boosts on many cores agree with the model too" (seed: u64, donates: Bool, batch: Batch) {
  set_time_limit(120s)
  check_against_model(with_counters(many_cores_workload(seed)), donates, batch)
}

// Turns have hundreds of steps, so processors are run ahead in several strides. The batch guest may
// be steady or not, and may be alone with its lock.
fn long_turns_workload(seed: u64) -> Text {
  var rng = random.new(seed)
  var text =
    "cores {rng.between(1, 2)}\nduration 2ms\nslice {rng.between(30, 500)}us\nseed {seed}\n"
  text += "guest batch vcpus {rng.between(1, 3)} quantum {rng.between(30, 500)}us\n"
  for _ in 0..2 {
    work = "compute 1us, syscall 1us..2us, ".repeat([1, 16, 40][rng.below(3)])
    text += "tasks {rng.between(1, 2)}: {work}{short_steps(edit rng)}\n"
  }

  text + "guest desk weight 1000 boost 20us\ntasks 1: sleep 1us..300us, compute 5us\n"
}

test "so do turns of many steps that are interrupted" (seed: u64, donates: Bool, batch: Batch) {
  set_time_limit(120s)
  check_against_model(parser.parse(long_turns_workload(seed)), donates, batch)
}

// The grace is usually a small part of the slice, but may be all of it.
fn with_grace(workload: Workload) -> Workload {
  var rng = random.stream(workload.seed, 1 << 59)
  longest = rng.between(1, workload.slice)
  Workload { ..workload, grace: rng.between(1, longest) }
}

test "it agrees with the model when turns have a grace" (seed: u64, donates: Bool, batch: Batch) {
  set_time_limit(120s)
  check_against_model(with_grace(with_counters(crowded_workload(seed))), donates, batch)
  check_against_model(with_grace(with_counters(hurried_workload(seed))), donates, batch)
}

test "graces on many cores agree with the model too" (seed: u64, donates: Bool, batch: Batch) {
  set_time_limit(120s)
  check_against_model(with_grace(with_counters(many_cores_workload(seed))), donates, batch)
}

fn events_of(workload: Workload) -> List<Event> {
  var events = List<Event>()
  _ = simulate_with(workload, true, event => events.push(event))
  events
}

test "no turn is interrupted before its grace is over" (seed: u64) {
  workload = with_grace(with_counters(crowded_workload(seed)))
  var began = List.filled(workload.cores, 0)
  for event in events_of(workload) {
    if event.change is :starts | :resumes | :is_boosted { began[event.core] = event.time }
    if event.change is :is_interrupted { expect event.time - began[event.core] >= workload.grace }
  }
}

test "a grace changes nothing without boosts, and one of a whole slice undoes them" (seed: u64) {
  text = crowded_workload(seed)
  plain = Workload { ..parser.parse(text), measures_delays: true }
  boosted = Workload { ..with_boosts(text), grace: plain.slice, measures_delays: true }
  for workload in [with_grace(plain), boosted] {
    expect events_of(workload) == events_of(plain) and compare(workload) == compare(plain)
  }
}

test "hurried workloads interrupt all kinds of guest, even at once, and donate boosted turns" {
  var steady = 0, halting = 0, new = 0, resumed = 0, donated = 0
  for seed in 0..100 {
    workload = with_counters(hurried_workload(u64(seed)))
    var last_on_core = Map<Size, Event>()
    _ = simulate_with(
      workload,
      true,
      event => if last_on_core.put(event.core, event) is some(last) {
        if event.change is :donates(_, _) and last.change is :is_boosted { donated += 1 }
        if event.change is :is_interrupted {
          if workload.guests[event.guest].is_steady() { steady += 1 } else { halting += 1 }
          if last.time == event.time and last.change is :starts { new += 1 }
          if last.time == event.time and last.change is :resumes { resumed += 1 }
        }
      },
    )
  }

  expect [steady, halting, new, resumed, donated].all(count => count >= 30)
}

test "large hosts have donations and halts past a mask's first word, and are full or not" {
  var donations = 0, halts = 0, full = 0
  for seed in 0..30 {
    workload = parser.parse(many_cores_workload(u64(seed)))
    results = simulate_with(workload, true, event => {
      if event.change is :donates(sibling, _) and sibling >= 64 { donations += 1 }
      if event.change is :halts and event.core >= 64 { halts += 1 }
    })

    if results.sum(result => result.running()) == workload.cores * workload.duration { full += 1 }
  }

  expect donations >= 100 and halts >= 100 and 5 <= full <= 25
}

test "a comparison gives the results of two separate runs" (seed: u64, batch: Batch) {
  set_time_limit(120s)
  check_comparison(parser.parse(crowded_workload(seed)), batch)
  boosted = Workload { ..with_counters(crowded_workload(seed)), measures_delays: true }
  check_comparison(boosted, batch)
  check_comparison(with_grace(boosted), batch)
}

fn check_comparison(workload: Workload, batch: Batch) {
  expect compare(workload, batch)
    == (simulate_with(workload, false, _ => {}), simulate_with(workload, true, _ => {}))
}

test "that holds when a donation lets a guest halt sooner, and leave the core to a steady one" {
  workload = parser.parse("""
    cores 1
    duration 2ms
    slice 100us
    guest a vcpus 2
      tasks 1: sleep 500us, compute 90us, lock x 60us, sleep 1s
      tasks 1: sleep 500us, compute 10us, lock x 5us, sleep 1s
    guest b
      tasks 1: compute 10us
    """)
  (plain, donated) = compare(workload, each(1, 1000))
  expect plain == simulate(workload, false) and donated == simulate(workload, true)
  expect donated[1].running() - plain[1].running() == 70
}

test "the start of the example agrees with the plain model" {
  set_time_limit(120s)
  check_against_model(Workload { ..parser.parse(office), duration: 60_000 }, each(false, true), 8)
}

fn summarize(delays: [Int]) -> Summary? {
  sorted = delays.sorted()
  longest = try sorted.last()
  wakes = delays.size
  mean = (2 * delays.sum() + wakes) / (2 * wakes)
  Summary { wakes, mean, p99: sorted[(99 * wakes).ceil_div(100) - 1], longest }
}

fn check_against_model(given: Workload, donates: Bool, batch: Batch) {
  workload = Workload { ..given, measures_delays: true }
  var events = List<Event>()
  results = simulate_with(workload, donates, event => events.push(event))
  expected = model.run(workload, donates)
  expect events == expected.events
  expect simulate(workload, donates, batch) == results
  for guest, town in expected.towns {
    result = results[guest]
    for vcpu, totals in town.totals() {
      Timesheet { running, waiting, halted, .. } = result.sheets[vcpu]
      expect Totals { running, waiting, halted, spun: result.spun[vcpu] } == totals
    }

    expect result.charged == town.totals().sum(totals => totals.running)
    expect result.rounds == town.rounds() and result.stalled == town.stalled
    expect result.delays == summarize(town.delays())
    expect town.longest_wait <= wait_limit(workload, guest)

    changes = expected.events.filter(event => event.guest == guest).map(event => event.change)
    expect result.boosts == changes.count(change => change is :is_boosted)
    expect result.interruptions == changes.count(change => change is :is_interrupted)
    expect result.guesses == Guesses {
      exits: town.exits,
      donations: changes.count(change => change is :donates(_, _)),
      hits: changes.count(change => change is :donates(_, true)),
    }
  }
}

test "those workloads are full of hits, misses and exits with no candidate" {
  guesses = List
    .filled_by(100, seed => run(crowded_workload(u64(seed))))
    .flat_map(results => results.map(result => result.guesses))
  expect guesses.count(guest => guest.hits > 0) >= 30
  expect guesses.count(guest => guest.donations > guest.hits) >= 30
  expect guesses.count(guest => guest.exits > guest.donations) >= 30
}

test "they have guests that halt, and steady ones with and without tasks that sleep" {
  guests = List
    .filled_by(100, seed => parser.parse(crowded_workload(u64(seed))))
    .flat_map(workload => workload.guests)
  steady = guests.filter(guest => guest.is_steady() and not guest.programs.is_empty())
  sleepy = steady.count(guest => guest.programs.any(program => program.sleeps()))
  expect guests.count(guest => not guest.is_steady()) >= 30
  expect sleepy >= 15 and steady.size - sleepy >= 30
}

test "a guest can't win time from its neighbor by spinning" {
  neighbor = "cores 3\nduration 1s\nslice 1ms\nguest a vcpus 3\ntasks 3: compute 1ms"
  results = run("{neighbor}\nguest b vcpus 8\ntasks 8: compute 1us..50us, lock x 300us")
  expect results[1].guesses.donations > 100
  expect results.map(result => result.running()) == [1_500_000, 1_500_000]
}

test "a guest that halts all the time gets its share, and no more" {
  results = run("""
    cores 2
    duration 2s
    guest steady vcpus 2 weight 100
      tasks 2: compute 1s
    guest restless vcpus 4 weight 200
      tasks 4: compute 50us..150us, sleep 1us
    """)
  two_turns = 20_000
  expect (results[0].running() - 4_000_000 / 3).abs() <= two_turns
}

test "when a sleeper spends its savings, the heavier of two busy guests keeps its core" {
  results = run("""
    cores 3
    duration 60s
    guest background vcpus 2
      tasks 2: compute 1s
    guest light weight 400
      tasks 1: compute 1s
    guest heavy weight 1000
      tasks 1: compute 1s
    guest sleeper vcpus 2 weight 1000
      tasks 2: sleep 50ms, compute 20ms
    """)
  expect (results[1].running(), results[2].running()) == (42_860_000, 60_000_000)
}

// README.md warns of this.
test "beside sleepers, doubling a guest's weight can cut its time" {
  (weight, seconds) = each((50, 80), (100, 60))
  results = run("""
    cores 2
    duration 60s
    guest batch vcpus 4 weight {weight}
      tasks 4: compute 5ms
    guest clerk weight 500
      tasks 1: compute 5ms, sleep 2ms
    guest desk weight 100
      tasks 1: compute 5ms, sleep 2ms
    """)
  expect results[0].running() == seconds * 1_000_000
}

// Some twins, which have the same number of processors and never halt, among guests that keep
// sleeping and waking and one that takes any spare core, in any order. The twins nearly fill the
// cores, so they often earn more than they can spend.
fn twins_workload(seed: u64) -> Text {
  var rng = random.new(seed), guests = List<Text>()
  (slice, twins, vcpus) = (rng.between(1, 10), rng.between(2, 4), rng.between(1, 3))

  // The last kind isn't steady, but the run is over before it would sleep.
  kinds = ["compute 1s", "compute 1us..9us, lock x 1us..9us", "compute 1s, sleep 1s"]
  for twin in 0..twins {
    steps = kinds[rng.below(3)]
    guests.push(drawn_guest(edit rng, "twin{twin}", vcpus, steps))
  }

  for sleeper in 0..rng.between(1, 3) {
    steps = "sleep 1us..{rng.between(1, 40 * slice)}us, compute 1us..{rng.between(1, 20 * slice)}us"
    size = rng.between(1, 6)
    guests.push(drawn_guest(edit rng, "sleeper{sleeper}", size, steps))
  }

  guests.push("guest background vcpus 6 weight {rng.between(1, 100)}\ntasks 6: compute 1s\n")
  rng.shuffle(edit guests)
  cores = if rng.below(4) == 0 { rng.between(1, 4) } else { twins * vcpus + rng.between(-1, 3) }
  "cores {cores}\nduration {rng.between(1, 300 * slice)}us\nslice {slice}us\nspin-window 2us\n"
    + "seed {seed}\n{guests.join("")}"
}

fn drawn_guest(edit rng: random.Rng, name: Str, vcpus: Int, steps: Str) -> Text {
  weight = if rng.below(8) == 0 { [1, 65_535, 65_536][rng.below(3)] } else { rng.between(1, 1000) }
  "guest {name} vcpus {vcpus} weight {weight}\ntasks {vcpus}: {steps}\n"
}

// How many more cores the event's guest is on.
table cores_gained(change: Change) -> Int {
  :starts or :resumes or :is_boosted         => 1
  :is_preempted or :is_interrupted or :halts => -1
  :donates(_, _)                             => 0
}

test "a heavier guest has never run for less time than its lighter twin" (seed: u64) {
  set_time_limit(120s)
  check_twins(parser.parse(twins_workload(seed)))
}

test "nor has it when boosts interrupt them" (seed: u64) {
  set_time_limit(120s)
  check_twins(with_counters(twins_workload(seed)))
}

test "nor when the lighter is passed over in its grace" (seed: u64) {
  set_time_limit(120s)
  check_twins(with_grace(with_counters(twins_workload(seed))))
}

// Twins are closest early in a run.
fn close_twins(seed: u64) -> Workload {
  workload = with_grace(with_counters(twins_workload(seed)))
  Workload { ..workload, duration: 30 * workload.slice }
}

test "the turns that are shielded for that are the model's" (
  seed: u64,
  donates: Bool,
  batch: Batch,
) {
  set_time_limit(120s)
  check_against_model(close_twins(seed), donates, batch)
}

// Few workloads have such a shield, and this is one.
test "the host looks again when a shield ends between events" {
  check_against_model(close_twins(7986), donates: true, batch: 8)
}

// The light guest is interrupted at 30, and resumes at 40. So it's in its grace until 70, and the
// phone wakes at 50. Returns when the phone is boosted, and which guest that interrupts.
fn second_interruption(heavy: Str) -> (Int, Int) {
  events = events_of(parser.parse("""
    cores 2
    duration 100us
    slice 100us
    grace 30us
    guest light
      tasks 1: compute 1s
    guest heavy {heavy}
    guest desk boost 10us
      tasks 1: sleep 30us, compute 10us, sleep 1s
    guest phone boost 40us
      tasks 1: sleep 50us, compute 1s
    """))
  event = events.filter(each => each.change is :is_interrupted)[1]
  (event.time, event.guest)
}

test "a boost waits for a guest's grace to end, rather than put its heavier twin behind" {
  steps = each("compute 1s", "compute 1s, sleep 1s")
  expect second_interruption("weight 200\ntasks 1: {steps}") == (70, 0)
}

test "a guest isn't shielded if it has the same weight or another size, or has halted" {
  heavy = each(
    "weight 100\ntasks 1: compute 1s",
    "weight 200 vcpus 2\ntasks 2: compute 1s",
    "weight 200\ntasks 1: sleep 1us, compute 1s",
    "weight 200\ntasks 1: compute 1us, sleep 1us, compute 1s",
  )
  expect second_interruption(heavy) == (50, 1)
}

// Their times change at a steady rate between events, so this covers every moment of the run.
fn check_twins(workload: Workload) {
  guests = workload.guests[..]
  twins = List.filled_by(guests.size, at => at).filter(at => guests[at].name.starts_with("twin"))
  pairs = twins
    .flat_map(heavy => twins.map(light => (heavy, light)))
    .filter(((heavy, light)) => guests[heavy].weight > guests[light].weight)

  var ran = List.filled(guests.size, 0), cores_held = List.filled(guests.size, 0), since = 0
  _ = simulate_with(workload, true, event => {
    for guest in twins { ran[guest] += cores_held[guest] * (event.time - since) }
    for (heavy, light) in pairs { expect ran[heavy] >= ran[light] }
    since = event.time
    cores_held[event.guest] += cores_gained(event.change)
  })

  results = simulate(workload, true)
  for (heavy, light) in pairs { expect results[heavy].running() >= results[light].running() }
}

// The limit in rule 5 of NOTES.md: how long a guest can wait for a core without starting a turn.
fn wait_limit(workload: Workload, waiter: Size) -> Int {
  guests = workload.guests[..]
  weights = guests.filter(guest => guest.programs.size > 0).map(guest => guest.weight).sorted()
  var leads = 0
  for number, other in guests {
    if number == waiter or other.programs.is_empty() { continue }
    prepaid = min(other.vcpus, workload.cores)
    saved = min(prepaid + other.weight.ceil_div(weights[0]), prepaid * weights.size)
    earned = other.weight.ceil_div(guests[waiter].weight)
    leads += (saved + prepaid + earned + 1) * workload.slice + 2
  }

  workload.slice + leads / workload.cores
}

// The longest that the first guest, which always has work, went with no processor on a core.
fn longest_wait(workload: Workload) -> Int {
  var longest = 0, running = 0, since = 0
  _ = simulate_with(workload, true, event => if event.guest == 0 {
    if running == 0 { longest = max(longest, event.time - since) }
    running += cores_gained(event.change)
    since = event.time
  })

  if running == 0 { max(longest, workload.duration - since) } else { longest }
}

test "a sleeper's processors beyond the cores don't lengthen its neighbor's wait" {
  vcpus = each(2, 64, 1024, 65_536)
  workload = parser.parse("""
    cores 2
    duration 40s
    guest small
      tasks 1: compute 1s
    guest big vcpus {vcpus}
      tasks {vcpus}: sleep 20s, compute 20s
    """)
  expect longest_wait(workload) == 20_000 and wait_limit(workload, 0) == 45_001
}

// A busy guest, and others that save up while they sleep, and then wake at about the same time.
// Some go on to halt in each turn, for the refunds.
fn savers_workload(seed: u64) -> Text {
  var rng = random.new(seed)
  weights = [1, 3, 100, 100, 100, 250, 65_536]
  slice = rng.between(1, 10)
  var text = "cores {rng.between(1, 8)}\nduration {800 * slice}us\nslice {slice}us\nseed {seed}\n"
  text += "guest busy vcpus {rng.between(1, 3)} weight {weights[rng.below(7)]}\n"
  text += "tasks 3: compute 1s\n"
  for guest in 0..rng.between(1, 4) {
    vcpus = [1, 2, 8, 64, 150][rng.below(5)]
    nap = ["", ", sleep 1us, compute 1us..9us".repeat(20), ", lock x 1s"][rng.below(3)]
    text += "guest g{guest} vcpus {vcpus} weight {weights[rng.below(7)]}\n"
    asleep = "{300 * slice}us..{300 * slice + rng.below(20)}us"
    text += "tasks {vcpus}: sleep {asleep}{nap}, compute 1s\n"
  }

  text
}

test "whatever the others have saved, no guest waits for longer than its limit" (seed: u64) {
  set_time_limit(120s)
  text = savers_workload(seed)
  for workload in [parser.parse(text), with_boosts(text), with_grace(with_boosts(text))] {
    expect longest_wait(workload) <= wait_limit(workload, 0)
  }
}

// Here the waiter may be anywhere in the file, and may have other processors on cores.
test "heavier guests that go first don't keep a busy one waiting past its limit" (seed: u64) {
  set_time_limit(120s)
  check_busy_waits(parser.parse(twins_workload(seed)))
}

test "nor do boosted ones" (seed: u64) {
  set_time_limit(120s)
  workload = with_boosts(twins_workload(seed))
  check_busy_waits(workload)
  check_busy_waits(with_grace(workload))
}

fn check_busy_waits(workload: Workload) {
  var events = List<Event>()
  _ = simulate_with(workload, false, event => events.push(event))
  for number, guest in workload.guests {
    if guest.name.starts_with("sleeper") { continue }
    limit = wait_limit(workload, number)
    var waiting = Int(guest.vcpus), since = 0
    for event in events.filter(event => event.guest == number) {
      if waiting > 0 { expect event.time - since <= limit }
      if waiting == 0 or cores_gained(event.change) > 0 { since = event.time }
      waiting -= cores_gained(event.change)
    }

    if waiting > 0 { expect workload.duration - since <= limit }
  }
}

// Savings last for a turn on each core for each guest, at most. A neighbor's refunds, its debt and
// its rounding add a little to that. Only its weight can add more, and its size can't.
test "however large the others are, a guest's wait is limited by the weights" (seed: u64) {
  set_time_limit(120s)
  workload = parser.parse(savers_workload(seed))
  guests = workload.guests[..]
  turns = guests[1..].sum(other => guests.size + 2 + other.weight.ceil_div(guests[0].weight))
  expect longest_wait(workload) <= (turns + 1) * workload.slice + 2 * guests.size
}

test "a town whose tasks only sleep still counts in the limit on savings" {
  results = run("""
    cores 1
    duration 60s
    guest payroll
      tasks 1: compute 50ms
    guest clerks vcpus 2 weight 300
      tasks 2: sleep 200ms, compute 100ms
    guest archive
      tasks 1: compute 100ms
    guest dozing
      tasks 1: sleep 1s
    """)
  expect results[0].running() == 12_170_000
}

data IdleTown { vcpus: Few, weight: Count, has_boost: Bool }
type Few = Int where 1 <= it <= 4

test "towns with no tasks at the end of a workload change no event, and no other's results" (
  seed: u64,
  idle_towns: [IdleTown; 2],
) {
  set_time_limit(120s)
  for workload in [
    parser.parse(crowded_workload(seed)),
    parser.parse(savers_workload(seed)),
    close_twins(seed),
  ] {
    var longer = Workload { ..workload, measures_delays: true }
    (plain, donated) = compare(longer)
    for IdleTown { vcpus, weight, has_boost } in idle_towns {
      boost: Int? = if has_boost { workload.slice } else { none }
      longer.guests.push(Guest { name: "idle", vcpus, weight, boost })
    }

    expect events_of(longer) == events_of(workload)
    (plain_with, donated_with) = compare(longer)
    expect plain_with[..plain.size] == plain and donated_with[..donated.size] == donated
  }
}

const office: [u8] = embed "../examples/office.txt"

test "in the example, donations end nearly all stalls, and cost the other towns nothing" {
  workload = parser.parse(office)
  plain = simulate(workload, donates: false)
  donated = simulate(workload, donates: true)
  for town in [0, 1] {
    expect donated[town].stalled * 100 < plain[town].stalled
    expect donated[town].rounds > plain[town].rounds
  }

  for town in [2, 3] { expect donated[town].times() == plain[town].times() }
}
