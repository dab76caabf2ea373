// Runs a workload, on all of this computer's cores.
//
// A guest is steady if none of its processors ever halts once it has woken. Nothing that happens
// inside such a guest can change which guest gets a core, since a donation only swaps two of its
// processors. So the Machine works out the steady guests' turns without them, a batch at a time,
// and each of them follows its own part of one batch while the next is being made.
import parallel
import ./machine { Machine, Schedule }
import ./results { Event, Results }
import ./tenant
import ./vm { Vm }
import ./workload { Workload }

// A smaller batch saves memory, but the threads have to meet after each one.
const turns_per_batch = 16_384

// A steady guest, and its position.
type Follower { guest: Size, vm: Vm }

pub fn simulate(workload: Workload, donates: Bool, batch: Size = turns_per_batch) -> List<Results> {
  tested claim every guest in result {
    tenant.is_settled(guest.sheets, guest.charged, workload.duration)
  }

  is_steady = workload.guests.map(guest => guest.is_steady())
  var machine = Machine.new(workload, donates, is_steady), followers = List<Follower>()
  for guest in 0..is_steady.size {
    if is_steady[guest] {
      followers.push(Follower { guest, vm: Vm.new(workload, guest, donates) })
    }
  }

  var ready = Schedule.new(is_steady.size), next = Schedule.new(is_steady.size)
  machine.run(edit ready, batch, _ => {})
  loop {
    _ = parallel.both_complete(
      () => machine.run(edit next, batch, _ => {}),
      () => followers.parallel_each((_, edit follower) => {
        follower.vm.follow(ready.starts[follower.guest], ready.until)
      }),
    )

    if ready.until == workload.duration { break }
    swap(edit ready, edit next)
  }

  for follower in take followers { machine.attach(follower.guest, take follower.vm) }
  machine.shut_down(workload.duration)
}

// Passes each event to `observe` as it happens, so all the guests run together on one thread.
pub fn simulate_with<E>(
  workload: Workload,
  donates: Bool,
  observe: fn(Event) fails E,
) -> List<Results> {
  tested claim if succeeds {
    every guest in result {
      tenant.is_settled(guest.sheets, guest.charged, workload.duration)
    }
  }

  var machine = Machine.new(workload, donates, workload.guests.map(_ => false))
  var unused = Schedule.new(0)
  machine.run(edit unused, turns_per_batch, observe)
  machine.shut_down(workload.duration)
}
