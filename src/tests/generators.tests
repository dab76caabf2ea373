// Workloads that are drawn from a seed. Each `with_` function adds one thing to a workload, and
// draws it from that workload's own seed.
import random
import ../parser
import ../results { Event }
import ../simulation { simulate, simulate_with }
import ../workload { Workload }

// A workload whose times are so short that events often fall in the same microsecond. Now and then
// a guest has more processors than one word of a mask holds.
pub fn crowded_workload(seed: u64) -> Workload {
  var rng = random.new(seed)
  var text = "cores {rng.between(1, 5)}\nduration {rng.between(1, 800)}us\nseed {seed}\n"
  text += "slice {rng.between(1, 50)}us\nspin-window {rng.between(1, 6)}us\n"
  for guest in 0..rng.between(1, 3) {
    is_wide = rng.below(30) == 0
    vcpus = if is_wide { 70 } else { rng.between(1, 7) }
    weight = if rng.below(8) == 0 { [1, 65_536][rng.below(2)] } else { rng.between(100, 300) }
    text += "guest g{guest} vcpus {vcpus} weight {weight} quantum {rng.between(1, 40)}us\n"
    for _ in 0..rng.between(0, 4) {
      steps = short_steps(edit rng)
      text += "tasks {if is_wide { 35 } else { rng.between(1, 3) }}: {steps}\n"
    }
  }

  parser.parse(text)
}

// A few turns on a large host, whose cores often fill more than one word of a mask. Its guests have
// somewhat more processors, so that some wait, and at other times cores are left free.
pub fn many_cores_workload(seed: u64) -> Workload {
  var rng = random.new(seed)
  cores = [rng.between(6, 40), rng.between(63, 66), rng.between(127, 130)][rng.below(3)]
  guests = [1, 2, 4, 12][rng.below(4)]
  var text = "cores {cores}\nduration {rng.between(60, 120)}us\nseed {seed}\n"
  text += "slice {rng.between(3, 20)}us\nspin-window {rng.between(1, 4)}us\n"
  for guest in 0..guests {
    vcpus = if guest == 0 { rng.between(cores / 2, cores + 20) } else { rng.between(1, cores / 4) }
    text += "guest g{guest} vcpus {vcpus} weight {rng.between(1, 300)} quantum 15us\n"
    for _ in 0..2 {
      text += "tasks {vcpus / 2 + rng.between(1, 3)}: {short_steps(edit rng)}\n"
    }
  }

  parser.parse(text)
}

// Turns are so short that a counter often wakes just as one ends, and its locks outlast its boosts.
pub fn hurried_workload(seed: u64) -> Workload {
  var rng = random.new(seed)
  var text = "cores {rng.between(2, 4)}\nduration 600us\nseed {seed}\n"
  text += "slice {rng.between(2, 4)}us\nspin-window 1us\n"
  text += "guest batch vcpus 4 weight 500 quantum 7us\ntasks 6: {short_steps(edit rng)}\n"
  text += "guest desk vcpus 3 weight 400\ntasks 3: sleep 1us..40us, lock x 1us..8us\n"
  parser.parse(text)
}

// Turns have hundreds of steps, so processors are run ahead in several strides. The batch guest may
// be steady or not, and may be alone with its lock.
pub fn long_turns_workload(seed: u64) -> Workload {
  var rng = random.new(seed)
  var text =
    "cores {rng.between(1, 2)}\nduration 2ms\nslice {rng.between(30, 500)}us\nseed {seed}\n"
  text += "guest batch vcpus {rng.between(1, 3)} quantum {rng.between(30, 500)}us\n"
  for _ in 0..2 {
    work = "compute 1us, syscall 1us..2us, ".repeat([1, 16, 40][rng.below(3)])
    text += "tasks {rng.between(1, 2)}: {work}{short_steps(edit rng)}\n"
  }

  text += "guest desk weight 1000 boost 20us\ntasks 1: sleep 1us..300us, compute 5us\n"
  parser.parse(text)
}

// A busy guest, and others that save up while they sleep, and then wake at about the same time.
// Some go on to halt in each turn, for the refunds.
pub fn savers_workload(seed: u64) -> Workload {
  var rng = random.new(seed)
  weights = [1, 3, 100, 100, 100, 250, 65_536]
  slice = rng.between(1, 10)
  var text = "cores {rng.between(1, 8)}\nduration {800 * slice}us\nslice {slice}us\nseed {seed}\n"
  text += "guest busy vcpus {rng.between(1, 3)} weight {weights[rng.below(7)]}\n"
  text += "tasks 3: compute 1s\n"
  for guest in 0..rng.between(1, 4) {
    vcpus = [1, 2, 8, 64, 150][rng.below(5)]
    nap = ["", ", sleep 1us, compute 1us..9us".repeat(20), ", lock x 1s"][rng.below(3)]
    text += "guest g{guest} vcpus {vcpus} weight {weights[rng.below(7)]}\n"
    asleep = "{300 * slice}us..{300 * slice + rng.below(20)}us"
    text += "tasks {vcpus}: sleep {asleep}{nap}, compute 1s\n"
  }

  parser.parse(text)
}

// Some twins, which have the same number of processors and never halt, among guests that keep
// sleeping and waking and one that takes any spare core, in any order. The twins nearly fill the
// cores, so they often earn more than they can spend.
pub fn twins_workload(seed: u64) -> Workload {
  var rng = random.new(seed), guests = List<Text>()
  (slice, twins, vcpus) = (rng.between(1, 10), rng.between(2, 4), rng.between(1, 3))

  // The last kind isn't steady, but the run is over before it would sleep.
  kinds = ["compute 1s", "compute 1us..9us, lock x 1us..9us", "compute 1s, sleep 1s"]
  for twin in 0..twins {
    steps = kinds[rng.below(3)]
    guests.push(drawn_guest(edit rng, "twin{twin}", vcpus, steps))
  }

  for sleeper in 0..rng.between(1, 3) {
    steps = "sleep 1us..{rng.between(1, 40 * slice)}us, compute 1us..{rng.between(1, 20 * slice)}us"
    size = rng.between(1, 6)
    guests.push(drawn_guest(edit rng, "sleeper{sleeper}", size, steps))
  }

  guests.push("guest background vcpus 6 weight {rng.between(1, 100)}\ntasks 6: compute 1s\n")
  rng.shuffle(edit guests)
  cores = if rng.below(4) == 0 { rng.between(1, 4) } else { twins * vcpus + rng.between(-1, 3) }
  var text = "cores {cores}\nduration {rng.between(1, 300 * slice)}us\nslice {slice}us\n"
  text += "spin-window 2us\nseed {seed}\n{guests.join("")}"
  parser.parse(text)
}

// Twins are closest early in a run.
pub fn close_twins_workload(seed: u64) -> Workload {
  workload = with_grace(with_boosts(with_counters(twins_workload(seed))))
  Workload { ..workload, duration: 30 * workload.slice }
}

// Adds guests that sleep enough to have credit when they wake.
pub fn with_counters(take workload: Workload) -> Workload {
  var rng = random.stream(workload.seed, 1 << 61), counters = ""
  for counter in 0..rng.between(1, 3) {
    counters += "guest counter{counter} vcpus {rng.between(1, 4)} weight {100 * rng.between(1, 4)}\n"
    counters += "tasks {rng.between(1, 4)}: sleep 1us..{rng.between(1, 100)}us, {short_steps(edit rng)}\n"
  }

  workload.guests += parser.parse("cores 1\nduration 1s\n{counters}").guests
  workload
}

// Gives about two thirds of the guests a boost, which is often a whole slice.
pub fn with_boosts(take workload: Workload) -> Workload {
  var rng = random.stream(workload.seed, 1 << 60)
  for edit guest in workload.guests {
    if rng.below(3) > 0 {
      guest.boost = min(rng.between(1, 2 * workload.slice), workload.slice)
    }
  }

  workload
}

// The grace is usually a small part of the slice, but may be all of it.
pub fn with_grace(workload: Workload) -> Workload {
  var rng = random.stream(workload.seed, 1 << 59)
  longest = rng.between(1, workload.slice)
  Workload { ..workload, grace: rng.between(1, longest) }
}

fn short_steps(edit rng: random.Rng) -> Text {
  var steps = List<Text>()
  for _ in 0..rng.between(1, 4) {
    action = ["compute", "syscall", "lock x", "lock x", "lock y", "sleep"][rng.below(6)]
    shortest = rng.between(1, 12)
    steps.push("{action} {shortest}us..{shortest * rng.between(1, 3)}us")
  }

  steps.join(", ")
}

fn drawn_guest(edit rng: random.Rng, name: Str, vcpus: Int, steps: Str) -> Text {
  weight = if rng.below(8) == 0 { [1, 65_535, 65_536][rng.below(3)] } else { rng.between(1, 1000) }
  "guest {name} vcpus {vcpus} weight {weight}\ntasks {vcpus}: {steps}\n"
}

// These tests check that the workloads reach the cases that they were written for.

test "crowded workloads are full of hits, misses and exits with no candidate" {
  guesses = List
    .filled_by(100, seed => simulate(crowded_workload(u64(seed)), true))
    .flat_map(results => results.map(result => result.guesses))
  expect guesses.count(guest => guest.hits > 0) >= 30
  expect guesses.count(guest => guest.donations > guest.hits) >= 30
  expect guesses.count(guest => guest.exits > guest.donations) >= 30
}

test "crowded workloads have guests that halt, and steady ones with and without tasks that sleep" {
  guests =
    List.filled_by(100, seed => crowded_workload(u64(seed))).flat_map(workload => workload.guests)
  steady = guests.filter(guest => guest.is_steady() and not guest.programs.is_empty())
  sleepy = steady.count(guest => guest.programs.any(program => program.sleeps()))
  expect guests.count(guest => not guest.is_steady()) >= 30
  expect sleepy >= 15 and steady.size - sleepy >= 30
}

test "large hosts have donations and halts past a mask's first word, and are full or not" {
  var donations = 0, halts = 0, full = 0
  for seed in 0..30 {
    workload = many_cores_workload(u64(seed))
    results = simulate_with(workload, true, event => {
      if event.change is :donates(sibling, _) and sibling >= 64 { donations += 1 }
      if event.change is :halts and event.core >= 64 { halts += 1 }
    })

    if results.sum(result => result.running()) == workload.cores * workload.duration { full += 1 }
  }

  expect donations >= 100 and halts >= 100 and 5 <= full <= 25
}

test "hurried workloads interrupt all kinds of guest, even at once, and donate boosted turns" {
  var steady = 0, halting = 0, new = 0, resumed = 0, donated = 0
  for seed in 0..100 {
    workload = with_boosts(with_counters(hurried_workload(u64(seed))))
    var last_on_core = Map<Size, Event>()
    _ = simulate_with(
      workload,
      true,
      event => if last_on_core.put(event.core, event) is some(last) {
        if event.change is :donates(_, _) and last.change is :is_boosted { donated += 1 }
        if event.change is :is_interrupted {
          if workload.guests[event.guest].is_steady() { steady += 1 } else { halting += 1 }
          if last.time == event.time and last.change is :starts { new += 1 }
          if last.time == event.time and last.change is :resumes { resumed += 1 }
        }
      },
    )
  }

  expect [steady, halting, new, resumed, donated].all(count => count >= 30)
}
