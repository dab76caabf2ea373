// How long the others can keep a guest waiting for a core.
import ../parser
import ../results { Event }
import ../workload { Workload }
import ./generators { savers_workload, twins_workload, with_boosts, with_grace }
import ./runs { cores_gained, events_of }

// The limit in rule 5 of NOTES.md: how long a guest can wait for a core without starting a turn.
pub fn wait_limit(workload: Workload, waiter: Size) -> Int {
  guests = workload.guests[..]
  weights = guests.filter(guest => guest.programs.size > 0).map(guest => guest.weight).sorted()
  var leads = 0
  for number, other in guests {
    if number == waiter or other.programs.is_empty() { continue }
    prepaid = min(other.vcpus, workload.cores)
    saved = min(prepaid + other.weight.ceil_div(weights[0]), prepaid * weights.size)
    earned = other.weight.ceil_div(guests[waiter].weight)
    leads += (saved + prepaid + earned + 1) * workload.slice + 2
  }

  workload.slice + leads / workload.cores
}

// The longest that a guest had a processor waiting, without starting a turn. All of its processors
// have to have work for the whole run.
fn longest_wait(workload: Workload, events: [Event], guest: Size) -> Int {
  var longest = 0, waiting = Int(workload.guests[guest].vcpus), since = 0
  for event in events.filter(event => event.guest == guest) {
    if waiting > 0 { longest = max(longest, event.time - since) }
    if waiting == 0 or cores_gained(event.change) > 0 { since = event.time }
    waiting -= cores_gained(event.change)
  }

  if waiting > 0 { max(longest, workload.duration - since) } else { longest }
}

test "a sleeper's processors beyond the cores don't lengthen its neighbor's wait" {
  vcpus = each(2, 64, 1024, 65_536)
  workload = parser.parse("""
    cores 2
    duration 40s
    guest small
      tasks 1: compute 1s
    guest big vcpus {vcpus}
      tasks {vcpus}: sleep 20s, compute 20s
    """)
  expect longest_wait(workload, events_of(workload), 0) == 20_000
    and wait_limit(workload, 0) == 45_001
}

test "whatever the others have saved, no guest waits for longer than its limit" (seed: u64) {
  set_time_limit(120s)
  plain = savers_workload(seed)
  for workload in [plain, with_boosts(plain), with_grace(with_boosts(plain))] {
    expect longest_wait(workload, events_of(workload), 0) <= wait_limit(workload, 0)
  }
}

// Savings last for a turn on each core for each guest, at most. A neighbor's refunds, its debt and
// its rounding add a little to that. Only its weight can add more, and its size can't.
test "however large the others are, a guest's wait is limited by the weights" (seed: u64) {
  set_time_limit(120s)
  workload = savers_workload(seed)
  guests = workload.guests[..]
  turns = guests[1..].sum(other => guests.size + 2 + other.weight.ceil_div(guests[0].weight))
  expect longest_wait(workload, events_of(workload), 0)
    <= (turns + 1) * workload.slice + 2 * guests.size
}

fn check_busy_waits(workload: Workload) {
  events = events_of(workload, donates: false)
  for number, guest in workload.guests {
    if guest.name.starts_with("sleeper") { continue }
    expect longest_wait(workload, events, number) <= wait_limit(workload, number)
  }
}

// Here the waiter may be anywhere in the file.
test "heavier guests that go first don't keep a busy one waiting past its limit" (seed: u64) {
  set_time_limit(120s)
  check_busy_waits(twins_workload(seed))
}

test "boosted guests don't keep a busy one waiting past its limit" (seed: u64) {
  set_time_limit(120s)
  workload = with_boosts(twins_workload(seed))
  check_busy_waits(workload)
  check_busy_waits(with_grace(workload))
}
