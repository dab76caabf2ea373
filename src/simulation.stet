// Runs a workload, on all of this computer's cores.
//
// A guest is steady if none of its processors ever halts once it has woken. Nothing that happens
// inside such a guest can change which guest gets or loses a core, since a donation only swaps two
// of its processors. So steady guests are detached from the Machine, except in a trace. It works
// out their turns without them, a batch at a time, and each of them runs its own part of one batch
// while the next is being made.
import parallel
import ./machine { Machine, Schedule }
import ./results { Event, Guesses, Results, are_settled, follow_weights }
import ./units { Span }
import ./vm { Vm }
import ./workload { Workload }

// A smaller batch saves memory, but the threads have to meet after each one.
const turns_per_batch = 12_000

// Every guest is visited in each batch, so with more guests than this the batches are longer.
const guests_per_batch = 1000

// How far apart the largest detached guests are placed.
const spacing = 5

// A steady guest's position, and which run of a comparison it's in.
data Role { guest: Size, donates: Bool }

type DetachedGuest { role: Role, vm: Box<Vm> }

type Simulation {
  machine: Machine,
  detached_guests: List<DetachedGuest>,
  ready: Schedule,  // The detached guests' next batch.
  draft: Schedule,  // The one after that, which the machine fills meanwhile.
  batch: Size,
  duration: Span,
  is_over: Bool = false,
}
  claim @duration == @machine.workload.duration and @ready.fits(@machine.workload)
  claim @ready.until <= @machine.next_time
  claim every number, guest in @machine.workload.guests {
    if guest.never_halts() { @machine.is_detached(number) }
  }
  claim if @is_over { @ready.until == @duration and @ready.is_empty() }
  claim every detached in @detached_guests {
    detached.keeps_up(@machine, @ready) and (not @is_over or detached.vm.is_finished())
  }

// Its account has been charged what it will owe when it has run this schedule.
spec fn DetachedGuest.keeps_up(self, machine: Machine, schedule: Schedule) -> Bool {
  guest = @role.guest
  @vm.runs(machine.workload, guest)
    and @vm.is_steady()
    and machine.is_detached(guest)
    and machine.bill(guest) == @vm.bill() + schedule.cost(guest, machine.workload)
}

pub fn simulate(workload: Workload, donates: Bool, batch: Size = turns_per_batch) -> List<Results> {
  claim are_settled(result, workload) and follow_weights(result, workload)

  Simulation.new(workload, [donates], batch).finish()
}

// Returns the results without donations, and with them.
//
// The two runs have the same schedule until a guest that isn't steady donates a turn, which guests
// that mostly sleep seldom do. So they share one Machine, and the plain run only starts again with
// its own if that happens.
pub fn compare(
  workload: Workload,
  batch: Size = turns_per_batch,
) -> (List<Results>, List<Results>) {
  claim are_settled(result.0, workload) and are_settled(result.1, workload)
  claim follow_weights(result.0, workload) and follow_weights(result.1, workload)

  var both = Simulation.new(workload, [true, false], batch)
  while not both.is_over and not both.machine.has_donated { both.run_batch() }

  if both.machine.has_donated {
    both.detached_guests.retain(detached => detached.role.donates)
    (plain, _) =
      parallel.both_complete(() => simulate(workload, false, batch), () => both.run_to_end())
    return (plain, both.finish())
  }

  // The guests that aren't steady did the same both ways, except that the host heard of their
  // exits.
  both.detached_guests.sort_by(detached => not detached.role.donates)
  var plain_guests = both.detached_guests.split_off(both.detached_guests.size / 2)
  donated = both.finish()
  var plain = donated.map(result => Results { ..result, guesses: Guesses {} })
  for edit detached in plain_guests {
    invariant plain.size == donated.size
      and every guest, settled in plain { settled.charged == donated[guest].charged }

    plain[detached.role.guest] = detached.vm.shut_down(donated[detached.role.guest].charged)
  }

  (plain, donated)
}

// Passes each event to `observe` as it happens, so all the guests run together on one thread.
pub fn simulate_with<E>(
  workload: Workload,
  donates: Bool,
  observe: fn(Event) fails E,
) -> List<Results> {
  claim if succeeds { are_settled(result, workload) }

  var machine = Machine.new(workload, donates, workload.guests.map(_ => false))
  var schedule = Schedule.new(0)
  while schedule.until < workload.duration { machine.run(edit schedule, turns_per_batch, observe) }
  machine.shut_down([])
}

// `runs` says whether each run donates turns. The machine makes the first.
fn Simulation.new(workload: Workload, runs: [Bool], batch: Size) -> Simulation {
  claim identical(result.machine.workload, workload)

  var machine = Machine.new(workload, runs[0], workload.guests.map(guest => guest.is_steady()))
  has_boosts = workload.has_boosts()
  var detached_guests = List<DetachedGuest>()
  for role in deal_roles(workload, runs) {
    vm = Vm.new(workload, role.guest, role.donates, has_boosts)
    detached_guests.push(DetachedGuest { role, vm: Box.of(vm) })
  }

  var ready = Schedule.new(workload.guests.size)
  turns = batch * workload.guests.size.ceil_div(guests_per_batch)
  machine.run(edit ready, turns, _ => {})
  draft = Schedule.new(workload.guests.size)
  Simulation { machine, detached_guests, ready, draft, batch: turns, duration: workload.duration }
}

// Deals the guests to detach into piles, largest first. So the longest jobs start early, and short
// ones lie between them in memory, which keeps two threads from fighting over a cache line for
// long.
fn deal_roles(workload: Workload, runs: [Bool]) -> List<Role> {
  claim every role in result {
    workload.guests.get(role.guest) is some(guest) and guest.is_steady()
  }

  var roles = List<Role>()
  for number, guest in workload.guests {
    if guest.is_steady() {
      roles += runs.map(donates => Role { guest: number, donates })
    }
  }

  roles.sort_by(role => {
    guest = workload.guests[role.guest]
    (guest.locks == 0, -guest.most_busy_vcpus())
  })

  piles = roles.size.ceil_div(spacing)
  ranks = List.filled_by(roles.size, rank => rank).sorted_by(rank => rank % piles)
  ranks.map(rank => roles[rank])
}

fn Simulation.run_batch(edit self) {
  edit machine = @machine
  edit detached_guests = @detached_guests[..]
  edit draft = @draft
  ready = @ready
  batch = @batch
  _ = parallel.both_complete(
    () => machine.run(edit draft, batch, _ => {}),
    () => detached_guests.parallel_each((_, edit detached) => {
      detached.vm.run_detached(ready.decisions[detached.role.guest], ready.until)
    }),
  )

  @is_over = @ready.until == @duration
  swap(edit @ready, edit @draft)
}

fn Simulation.run_to_end(edit self) {
  claim @is_over and if old @is_over { identical(self, old self) }

  while not @is_over { @run_batch() }
}

fn Simulation.finish(take self) -> List<Results> {
  claim are_settled(result, old @machine.workload) and follow_weights(result, old @machine.workload)
  claim if old @is_over {
    every guest, settled in result { settled.charged == (old @machine).bill(guest) }
  }

  @run_to_end()
  Simulation { machine, detached_guests, .. } = take self
  var vms = List<(Size, Box<Vm>)>()
  for detached in take detached_guests { vms.push((detached.role.guest, detached.vm)) }
  machine.shut_down(vms)
}
