// The host's scheduler. A free core goes to the waiting guest that has the most credit for its
// weight. If even that one has none, every guest is awarded more.
//
// The host is told only what real hardware would tell it: that a processor woke, halted or has been
// spinning, and its mode when it's paused. package.stet keeps it from calling the guests' kernels.
import ./mask { Mask }
import ./tenant { Tenant }
import ./tournament { Tournament }
import ./units { Count, Span }

// What the host is told about a guest.
pub data Lease { vcpus: Count, weight: Count }

// What a core is running.
pub data Turn { guest: Size, vcpu: Size, ends: Size }

pub type Host {
  slice: Span,
  pub readonly tenants: List<Tenant>,
  pub readonly turns: List<Turn?>,  // one for each core
  free_cores: Mask,
  ranking: Tournament,  // Each tenant's rank.
  awards: i128 = 0,     // How many there have been.
}

pub fn Host.new(cores: Count, slice: Span, leases: [Lease]) -> Host {
  var free_cores = Mask.new()
  for core in 0..cores { free_cores.add(core) }
  lightest = leases.map(lease => lease.weight).min() else panic("a workload has a guest")
  tenants = leases.map(lease => {
    Tenant.new(lease.vcpus, lease.weight, turns_to_save(lease, lightest, leases.size) * slice)
  })

  Host {
    slice,
    tenants,
    turns: List.filled_by(cores, _ => none),
    free_cores,
    ranking: Tournament.new(leases.size),
  }
}

// How many turns a guest may save up for. Without a limit, one that had been idle could shut the
// others out. But awards come in bursts, of up to a turn for the lightest guest, and a heavy guest
// needs its share of a burst to keep its cores while each of the others takes a turn.
fn turns_to_save(lease: Lease, lightest: Count, guests: Size) -> Size {
  min(lease.vcpus + lease.weight.ceil_div(lightest), lease.vcpus * guests)
}

pub fn Host.turn_on(self, core: Size) -> Turn { @turns[core] else panic("the core is free") }

// A guest has work for one of its halted processors.
pub fn Host.wake(edit self, guest: Size, vcpu: Size, now: Size) {
  @tenants[guest].wake(vcpu, now, @awards)
  @rerank(guest)
}

// Starts a turn and returns its core, if a core is free and a processor is waiting.
pub fn Host.start_turn(edit self, now: Size) -> Size? {
  (guest, awards_used) = try @ranking.least()
  core = try @free_cores.take_next()
  @awards = max(@awards, awards_used + 1)  // Just enough awards to give this guest some credit.
  vcpu = @tenants[guest].start_turn(now, @slice)
  @turns[core] = Turn { guest, vcpu, ends: now + @slice }
  @rerank(guest)
  core
}

// The turn on this core is over.
pub fn Host.preempt(edit self, core: Size, is_in_kernel_mode: Bool) {
  turn = @turn_on(core)
  @tenants[turn.guest].preempt(turn.vcpu, is_in_kernel_mode, turn.ends, @awards)
  @free(core, turn.guest)
}

// The processor on this core has spun too long. If a paused sibling may hold the lock, that one
// takes over the turn, and is returned. Otherwise the holder must be running, and nothing changes.
pub fn Host.donate(edit self, core: Size, now: Size) -> Size? {
  // The turn stays with its guest and ends when it would have, and no other core is touched.
  claim if result is some(sibling) {
    (old @turns)[core] is some(turn)
      and @turns == (old @turns).with_item_at(core, Turn { ..turn, vcpu: sibling })
  }

  claim if result is none { @turns == old @turns }

  // It goes to one of that guest's own candidates, and is refused only if there are none.
  claim if (old @turns)[core] is some(turn) {
    match result {
      some(sibling) => (old @tenants)[turn.guest].candidates.has(sibling)
        and @tenants[turn.guest].sheets[sibling].state is :running(_)
      none => every vcpu: Int { not (old @tenants)[turn.guest].candidates.has(vcpu) }
    }
  }

  // Nobody's credits change, and no other guest is affected at all.
  claim every guest, before in old @tenants {
    @tenants[guest].account == before.account
      and ((old @turns)[core]?.guest == guest or identical(@tenants[guest], before))
  }

  turn = @turn_on(core)
  sibling = try @tenants[turn.guest].donate(turn.vcpu, now)
  @turns[core] = Turn { ..turn, vcpu: sibling }
  sibling
}

// The processor on this core has no more work.
pub fn Host.halt(edit self, core: Size, now: Size) {
  turn = @turn_on(core)
  @tenants[turn.guest].halt(turn.vcpu, now)
  @free(core, turn.guest)
}

// Ends the run, and returns the final books.
pub fn Host.shut_down(take self, now: Size) -> List<Tenant> {
  claim every books in result { tenant.is_settled(books.sheets, books.account.charged, now) }

  var tenants = take @tenants
  for edit books in tenants { books.shut_down(now) }
  tenants
}

fn Host.free(edit self, core: Size, guest: Size) {
  @turns[core] = none
  @free_cores.add(core)
  @rerank(guest)
}

fn Host.rerank(edit self, guest: Size) { @ranking.set(guest, @tenants[guest].rank()) }
