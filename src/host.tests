const slice = 1000

// Runs processors that never halt, between two times that are counted in slices. Returns how many
// turns each guest got.
fn Host.run_flat_out(edit self, from: Size, to: Size) -> List<Int> {
  var turns = List.filled(@customers.size, 0)
  for round in from..to {
    var busy = List<Size>()
    while @start_turn(round * slice) is some(core) { busy.push(core) }
    for core in busy {
      turns[@turn_on(core).guest] += 1
      @preempt(core)
    }
  }

  turns
}

test "a turn is paid for at its start, and what's unused is refunded" {
  var host = Host.new(1, slice, [Lease { vcpus: 2, weight: 7 }])
  expect host.start_turn(0) is none
  host.wake_all(0, 2)
  expect host.start_turn(5) == 0 and host.start_turn(5) is none
  expect host.turns[0] == Turn { guest: 0, began: 5, ends: 1005 }
  expect host.customers[0].account.charged == 1000
  host.halt(0, 105)
  expect host.customers[0].account.charged == 100

  expect host.start_turn(105) == 0
  expect host.bills(300) == [295]
}

// Shares the cores by weight, but gives no guest more than it has processors, by a binary search
// for what one unit of weight gets.
fn fair_cores(cores: Int, leases: [Lease]) -> List<F64> {
  var low = 0.0, high = 1000.0
  for _ in 0..60 {
    level = (low + high) / 2.0
    used = leases.sum(lease => min(level * F64(lease.weight), F64(lease.vcpus)))
    if used < F64(cores) { low = level } else { high = level }
  }

  leases.map(lease => min(low * F64(lease.weight), F64(lease.vcpus)))
}

type Few = Int where 1 <= it <= 6
type Weight = Int where 1 <= it <= 1000

test "busy guests share the cores by weight" (cores: Few, drawn: [(Few, Weight); 5], guests: Few) {
  leases = drawn.first_items(guests).map(((vcpus, weight)) => Lease { vcpus, weight })
  var host = Host.new(cores, slice, leases)
  for guest in 0..leases.size { host.wake_all(guest, leases[guest].vcpus) }
  turns = host.run_flat_out(0, 1000)
  for guest, share in fair_cores(cores, leases) {
    expect (F64(turns[guest]) - 1000.0 * share).abs() <= 4.0
  }
}

test "a heavy guest with one processor keeps a core among many light ones" {
  var leases = List.filled(20, Lease { vcpus: 1, weight: 1 })
  leases.push(Lease { vcpus: 1, weight: 100 })
  var host = Host.new(2, slice, leases)
  for guest in 0..leases.size { host.wake_all(guest, leases[guest].vcpus) }
  _ = host.run_flat_out(0, 20)  // They all start with no credit, so each light one gets a turn.
  expect host.run_flat_out(20, 1020)[20] == 1000
}

test "a guest that was idle can't shut the others out, whatever the weights" {
  lease = Lease { vcpus: 1, weight: 60_000 }
  var host = Host.new(1, slice, [lease, lease, Lease { vcpus: 1, weight: 1 }])
  host.wake(0)
  _ = host.run_flat_out(0, 10_000)
  host.wake(1)

  // It has saved up for three turns, and after those they alternate.
  expect host.run_flat_out(10_000, 10_005) == [1, 4, 0]
  expect host.run_flat_out(10_005, 10_205) == [100, 100, 0]
}

test "a guest saves up for the same number of turns, whether or not its weight divides their price" {
  lease = Lease { vcpus: 1, weight: each(100, 300, 65_535) }
  var host = Host.new(1, slice, [lease, lease])
  host.wake(0)
  _ = host.run_flat_out(0, 100)
  host.wake(1)
  expect host.run_flat_out(100, 102) == [0, 2]
  expect host.customers[1].account.awards_used == host.awards  // It has no credit left.
}

test "a guest that had more credit than it could spend doesn't keep the rest for later" {
  leases = [
    Lease { vcpus: 2, weight: 300 },
    Lease { vcpus: 4, weight: 100 },
    Lease { vcpus: 4, weight: 400 },
  ]
  var host = Host.new(4, slice, leases)
  host.wake_all(0, 2)
  host.wake_all(1, 4)
  expect host.run_flat_out(0, 1000) == [2000, 2000, 0]
  host.wake_all(2, 4)
  turns = host.run_flat_out(1000, 2000)
  for guest, share in [1500, 500, 2000] { expect (turns[guest] - share).abs() <= 10 }
}

// The last guest has credit and a woken processor. Each of the others starts a turn on a core of
// its own, a microsecond after the one before, and so has no credit.
fn with_one_woken(weights: [Count], grace: Size = 0) -> Host {
  busy = weights.size - 1
  var host = Host.new(
    busy,
    slice,
    weights.map(weight => Lease { vcpus: 2, weight }),
    has_boosts: true,
    grace: grace,
  )
  for guest in 0..busy {
    host.wake(guest)
    expect host.start_turn(guest) == guest
  }

  host.wake(busy)
  host.want_boost(busy, 100)
  host
}

test "a boost interrupts the lightest guest's turn, and then the one with the most time left" {
  var one_lightest = with_one_woken([2, 1, 2, 1]), two_lightest = with_one_woken([1, 2, 1, 1])
  expect one_lightest.next_boost(300) == :due(3, 1)
  expect two_lightest.next_boost(300) == :due(3, 2)
}

test "a turn is passed over until the very moment that its grace ends" {
  var host = with_one_woken([3, 2, 1, 1], grace: 50)
  expect host.next_boost(49) == :not_before(50)
  for core in 0..3 { expect host.next_boost(50 + core) == :due(3, core) }
}

test "the rest of an interrupted turn is kept, and is only billed once it has run" {
  var host = with_one_woken([1, 1])
  host.interrupt(0, 300)
  host.boost(1, 0, 300, 100)
  expect host.resume_turn(300) is none and host.bills(320) == [300, 20]
  host.halt(0, 340)
  expect host.resume_turn(340) == 0 and host.turns[0] == Turn { guest: 0, began: 340, ends: 1040 }
  expect host.bills(2000) == [1000, 40] and host.awards == 1
}

test "a guest with no credit isn't boosted" {
  var host = with_one_woken([1, 1, 1])
  host.wake(2)
  host.interrupt(1, 300)
  host.boost(2, 1, 300, 100)
  expect host.next_boost(300) == :not_before(no_event)
}
