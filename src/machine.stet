// The simulated server, which joins the host's scheduler to the guests' virtual machines. It jumps
// from each event to the next. Within one microsecond, the guests' alarms ring, then the cores are
// served in order, then the free cores are filled, and then woken processors are boosted.
//
// A steady guest may be detached. Its turns are then only written in a schedule, and run to
// their ends unless the host interrupts them.
part proofs/machine

import ./agenda { Agenda }
import ./host { Boost, Host, Lease, Turn, ends_ahead, starts_ahead, stays_ahead }
import ./instant { Instant, no_event }
import ./results { Event, Results, are_settled }
import ./units { Span }
import ./vm { Decision, Effect, Vm, cost_of }
import ./workload { Workload }

pub type Machine {
  host: Host,
  vms: List<Box<Vm>?>,  // It's none for a guest that's detached.
  agenda: Agenda,       // When each attached guest's next event is.
  turn_ends: Agenda,    // When each core's turn ends, if it's a detached guest's.
  slice: Span,
  duration: Span,
  pub readonly next_time: Size = 0,        // The next microsecond in which anything happens.
  pub readonly has_donated: Bool = false,  // Whether any attached guest has.
  pub readonly workload: ProofOnly<Workload>,
  // Each core's last processor.
  occupants: ProofOnly<SpecMap<Int, Int>> = proof_only(SpecMap<Int, Int>()),
}
  claim @slice == @workload.slice
    and @host.slice == @slice
    and @host.grace == @workload.grace
    and @next_time <= @duration
    and @duration == @workload.duration
  claim @vms.size == @workload.guests.size
    and @host.guests() == @vms.size
    and @host.turns.size == @workload.cores
  claim every guest, slot in @vms {
    if slot is some(vm) {
      vm.runs(@workload, guest) and @agenda.due(guest) == vm.next_event()
    }
  }

  // The host goes by the weights in the workload.
  claim every number, guest in @workload.guests { @host.weight(number) == guest.weight }

  // A detached guest is never behind a lighter twin.
  claim every heavy: Int, light: Int {
    if @workload.always_favors(heavy, light) and @is_detached(heavy) and @is_detached(light) {
      @host.is_ahead(heavy, light, @next_time)
    }
  }

  // An attached guest has been charged what it owes, and its waiting processors are all in line.
  claim every guest, slot in @vms {
    if slot is some(vm) { @bill(guest) == vm.bill() }
  }
  claim every guest, slot in @vms {
    if slot is some(vm) { @host.waiting(guest) == vm.tenant.waiting_count() }
  }

  // The host knows which attached guests have a boost and a woken processor.
  claim every guest, slot in @vms {
    if slot is some(vm) { @host.wanted_boost(guest) == vm.wanted_boost() }
  }

  // The host's turns are those that the guests are running.
  claim every guest, slot in @vms {
    if slot is some(vm) { @seats(guest, vm) }
  }
  claim every core, slot in @host.turns {
    if slot is some(turn) {
      @is_using(core, turn.guest) and @next_time <= turn.ends <= @next_time + @slice
    }
  }

  // The end of a detached guest's turn won't be missed.
  claim every core: Int { @turn_ends.due(core) == @detached_turn_end(core) }

// The detached guests' turns and interruptions in a stretch of time.
pub data Schedule {
  decisions: List<List<Decision>>,  // Each guest's, in order.
  until: Size = 0,                  // The stretch's last microsecond.
}

pub fn Schedule.new(guests: Size) -> Schedule {
  Schedule { decisions: List.filled_by(guests, _ => List<Decision>()) }
}

inline fn Schedule.add(edit self, guest: Size, core: Size, now: Size, effect: Effect) {
  claim every workload: Workload {
    if (old self).fits(workload) and now <= workload.duration and core < workload.cores {
      @fits(workload) and every other: Int {
        @cost(other, workload) - (old self).cost(other, workload)
          == if other == guest { effect.cost(workload.duration - now) } else { 0 }
      }
    }
  }

  @decisions[guest].push(Decision { at: instant.on_core(now, core), effect })
}

pub fn Machine.new(workload: Workload, donates: Bool, is_detached: [Bool]) -> Machine {
  claim identical(result.workload, workload)
  claim every guest in 0..workload.guests.size {
    result.is_detached(guest) == is_detached[guest] and result.bill(guest) == 0
  }

  leases = workload.guests.map(guest => Lease {
    vcpus: guest.vcpus,
    weight: guest.weight,
    has_tasks: not guest.programs.is_empty(),
    starts_busy: guest.starts_busy(),
  })

  has_boosts = workload.has_boosts()
  var host = Host.new(workload.cores, workload.slice, leases, has_boosts, workload.grace)
  var agenda = Agenda.new(leases.size)
  var vms = List<Box<Vm>?>()
  vms.reserve_exact(leases.size)
  for number, guest in workload.guests {
    invariant vms.size == number and host.guests() == leases.size
    invariant every later in number..leases.size {
      host.waiting(later) == 0 and agenda.due(later) is none
    }

    invariant every heavy: Int, light: Int {
      if workload.always_favors(heavy, light) { host.earns_more(heavy, light) }
    }

    invariant every done in 0..number {
      if is_detached[done] and workload.guests[done].never_halts() {
        host.waiting(done) == workload.guests[done].vcpus
      }
    }

    invariant every done, slot in vms {
      is_detached.get(done) == (slot is none)
        and if slot is some(vm) {
          vm.runs(workload, done)
            and vm.is_new()
            and host.waiting(done) == 0
            and agenda.due(done) == vm.next_event()
        }
    }

    if is_detached[number] {
      host.wake_all(number, guest.most_busy_vcpus())
      vms.push(none)
    } else {
      vm = Vm.new(workload, number, donates, has_boosts)
      agenda.add(number)
      agenda.set(number, vm.next_event())
      vms.push(Box.of(vm))
    }
  }

  proof starts_ahead(host)

  Machine {
    host,
    vms,
    agenda,
    turn_ends: Agenda.full(workload.cores),
    slice: workload.slice,
    duration: workload.duration,
    workload: proof_only(workload),
  }
}

// Carries on until the run is over or about this many turns have started, and fills the schedule
// afresh. It passes the attached guests' events to `observe`.
pub fn Machine.run<E>(edit self, edit schedule: Schedule, turns: Size, observe: fn(Event) fails E) {
  require turns > 0
  claim if succeeds {
    @has_scheduled(old self, schedule) and schedule.until <= @next_time
  }

  claim if succeeds and old @next_time == @duration {
    schedule.is_empty() and schedule.until == @duration
  }

  for edit decisions in schedule.decisions { decisions.clear() }
  schedule.until = @next_time
  var started = 0
  while started < turns {
    // Each turn that a detached guest pays for goes in the schedule, and nothing else changes its
    // bill.
    invariant @has_scheduled(old self, schedule) and old @next_time <= schedule.until <= @next_time

    now = @next_time
    schedule.until = now
    while @agenda.first().due < instant.end_of(now) {
      if @step() is some(event) { observe(event) }
    }

    while @next_turn_end() < instant.end_of(now) { @end_detached_turn() }

    if now == @duration { return }
    loop {
      match @fill_core(edit schedule) {
        :nothing => break
        :scheduled => {}
        :made(event) => observe(event)
      }

      started += 1
    }

    loop {
      match @next_boost() {
        :due(guest, core) => {
          if @interrupt(edit schedule, core) is some(event) { observe(event) }
          observe(@boost(guest, core))
          started += 1
        }
        :not_before(later) => {
          @advance(later)
          break
        }
      }
    }
  }
}

fn Machine.next_turn_end(self) -> Instant { @turn_ends.first().due }

// Moves on to the next microsecond in which anything happens, or to `limit` if that's sooner.
inline fn Machine.advance(edit self, limit: Int) {
  // Time never passes while a core is idle and a processor is waiting.
  proved require not @host.wastes_a_core()

  // Nor while a woken processor could be boosted.
  proved require limit > @next_time
    and every time in @next_time..limit { not @host.could_boost(time) }
  claim old @next_time <= @next_time <= limit

  time = min(instant.time(min(@agenda.first().due, @next_turn_end())), min(limit, @duration))
  if time < @next_time { panic("an event was missed") }
  proof stays_ahead(@host, @next_time, time)
  @next_time = time
}

type Fill = nothing | scheduled | made(Event)

// Resumes a kept turn on a free core, or else starts a new one, if a processor is waiting. That's
// an event if its guest is attached.
inline fn Machine.fill_core(edit self, edit schedule: Schedule) -> Fill {
  // The turns that are over have been ended, so their processors compete for this one.
  proved require @next_turn_end() >= instant.end_of(@next_time)
  proved require schedule.fits(@workload)
  claim @next_turn_end() >= instant.end_of(@next_time)
  claim @has_added(old self, old schedule, schedule)
  claim if result is :nothing { not @host.wastes_a_core() }

  now = @next_time
  prove every guest: Int {
    if @is_detached(guest) { @host.is_mid_turn(guest, now) }
  }

  resumed = @host.resume_turn(now)
  core = resumed else @host.start_turn(now) else return :nothing
  Turn { guest, ends, .. } = @host.turn_on(core)
  prove now < ends <= now + @slice and @host.has_billed(old @host, guest, now, ends)
  edit vm = @vms[guest] else {
    schedule.add(guest, core, now, :gives_turn(ends - now))
    @turn_ends.set(core, instant.on_core(ends, core))
    return :scheduled
  }

  vcpu = vm.start_turn(core, now, ends - now)
  vm.run_unnoticed()
  @host.want_boost(guest, vm.wanted_boost())
  @agenda.set(guest, vm.next_event())
  @occupants = proof_only(@occupants.with_entry(core, vcpu))
  :made(Event {
    time: now,
    core,
    guest,
    vcpu,
    change: if resumed is none { :starts } else { :resumes },
  })
}

inline fn Machine.next_boost(edit self) -> Boost {
  claim @keeps_detached_bills(old self) and @host.wastes_a_core() == (old @host).wastes_a_core()
  claim if result is :not_before(later) {
    later > @next_time and every time in @next_time..later { not @host.could_boost(time) }
  }

  claim if result is :due(guest, core) {
    @host.deserves_boost(guest) and @host.is_next_to_interrupt(core, @next_time)
  }

  @host.next_boost(@next_time)
}

// Frees a core for a boost. That's an event if the guest that was on it is attached.
fn Machine.interrupt(edit self, edit schedule: Schedule, core: Size) -> Event? {
  // No turn is interrupted before its grace is over.
  proved require @host.turns.get(core) is some(some(turn))
    and @next_time - turn.began >= @workload.grace
  proved require @host.is_next_to_interrupt(core, @next_time) and schedule.fits(@workload)
  claim @has_added(old self, old schedule, schedule)
  claim @host.turns == (old @host.turns).with_item_at(core, none)
  claim every guest: Int {
    if (old @host).deserves_boost(guest) { @host.deserves_boost(guest) }
  }

  now = @next_time
  Turn { guest, ends, .. } = @host.turn_on(core)
  @host.interrupt(core, now)
  edit vm = @vms[guest] else {
    schedule.add(guest, core, now, :interrupts(ends - now))
    @turn_ends.set(core, no_event)
    return none
  }

  vcpu = vm.interrupt(core, now, ends - now)
  @agenda.set(guest, vm.next_event())
  Event { time: now, core, guest, vcpu, change: :is_interrupted }
}

fn Machine.boost(edit self, guest: Size, core: Size) -> Event {
  proved require @host.deserves_boost(guest) and @host.turns.get(core) is some(none)
  claim @keeps_detached_bills(old self)
  claim @host.turns[core] is some(turn)
    and @host.turns == (old @host.turns).with_item_at(core, turn)

  now = @next_time
  edit vm = @vms[guest] else panic("a detached guest never wakes")
  length = vm.wanted_boost() else panic("the guest doesn't want a boost")
  @host.boost(guest, core, now, length)
  vcpu = vm.boost(core, now, length)
  @host.want_boost(guest, vm.wanted_boost())
  @agenda.set(guest, vm.next_event())
  @occupants = proof_only(@occupants.with_entry(core, vcpu))
  Event { time: now, core, guest, vcpu, change: :is_boosted }
}

inline fn Machine.end_detached_turn(edit self) {
  proved require @next_turn_end() < instant.end_of(@next_time)
  claim @keeps_detached_bills(old self)

  core = @turn_ends.first().member
  @turn_ends.set(core, no_event)
  @host.preempt(core)
}

// Handles the attached guests' next event.
fn Machine.step(edit self) -> Event? {
  proved require @agenda.first().due < instant.end_of(@next_time)
  claim @keeps_detached_bills(old self)

  // A donation stays on a core that's the guest's already. It changes nobody's credits or place in
  // the line, no other guest and no other core.
  claim if result is some(Event { core, guest, vcpu, change: :donates(sibling, _), .. }) {
    identical(@host, old @host)
      and @host.turns[core]?.guest == guest
      and (every other, slot in @vms { other == guest or identical(slot, (old @vms)[other]) })
      and @vms[guest] is some(after)
      and (old @vms)[guest] is some(before)
      and after.has_donated(before, vcpu, sibling)
  }

  first = @agenda.first()
  (guest, time) = (first.member, instant.time(first.due))
  edit vm = @vms[guest] else panic("a detached guest has no events here")
  notice = vm.step()
  @agenda.set(guest, vm.next_event())
  :changes(vcpu, change) = (try notice) else {
    @host.wake(guest)
    @host.want_boost(guest, vm.wanted_boost())
    return none
  }

  core = vm.core_of(vcpu)
  if change is :halts { @host.halt(core, time) }
  if change is :is_preempted { @host.preempt(core) }
  if change is :donates(sibling, _) {
    @has_donated = true
    @occupants = proof_only(@occupants.with_entry(core, sibling))
  }

  // Without these steps, the proof takes a long search.
  prove @host.bill(guest, @duration) == vm.bill()
  prove every other in 0..@host.guests() {
    other == guest or @host.bill(other, @duration) == (old self).bill(other)
  }

  Event { time, core, guest, vcpu, change }
}

// The detached guests come back when the run is over, to be shut down with the rest.
pub fn Machine.shut_down(take self, take detached: List<(Size, Box<Vm>)>) -> List<Results> {
  proved require @next_time == @duration
  proved require every (guest, vm) in detached { @is_square_with(guest, vm.value) }
  claim are_settled(result, old @workload)
  claim every guest, settled in result { settled.charged == (old self).bill(guest) }
  claim every heavy in 0..result.size, light in 0..result.size {
    if (old @workload).always_favors(heavy, light)
        and (old self).is_detached(heavy)
        and (old self).is_detached(light) {
      result[heavy].charged >= result[light].charged
    }
  }

  prove every heavy: Int, light: Int {
    if @host.is_ahead(heavy, light, @duration) { @bill(heavy) >= @bill(light) }
  } by {
    ends_ahead(@host, heavy, light, @duration)
  }

  spec workload = @workload
  charges = @host.bills(@duration)
  var vms = take @vms, results = List<Results>()
  for (guest, vm) in take detached {
    invariant vms.size == workload.guests.size and every number, slot in vms {
      if slot is some(each) { (old self).is_square_with(number, each.value) }
    }

    vms[guest] = vm
  }

  for guest, charged in charges {
    invariant results.size == guest and every number, done in results {
      done.is_settled(workload.guests[number].vcpus, workload.duration)
    }

    var vm = vms[guest].take() else panic("a guest is still detached")
    results.push(vm.shut_down(charged))
  }

  results
}

// The rest of this file has the terms that the claims use.

pub spec fn Machine.is_detached(self, guest: Int) -> Bool { @vms.get(guest) is some(none) }

// What has been taken from a guest's account, leaving out any time after the run's end.
pub spec fn Machine.bill(self, guest: Int) -> Int { @host.bill(guest, @duration) }

// Whether this guest's run is over, and it owes just what it has been charged.
pub spec fn Machine.is_square_with(self, guest: Int, vm: Vm) -> Bool {
  vm.runs(@workload, guest) and vm.is_finished() and vm.bill() == @bill(guest)
}

// The detached guests have been charged for just the turns in this schedule.
pub spec fn Machine.has_scheduled(self, before: Machine, schedule: Schedule) -> Bool {
  @detaches_like(before) and schedule.fits(@workload) and every guest: Int {
    if @is_detached(guest) {
      @bill(guest) == before.bill(guest) + schedule.cost(guest, @workload)
    }
  }
}

// Their bills have changed by just what has been added to the schedule.
spec fn Machine.has_added(self, before: Machine, earlier: Schedule, schedule: Schedule) -> Bool {
  schedule.fits(@workload) and @detaches_like(before) and every guest: Int {
    if @is_detached(guest) {
      @bill(guest) - before.bill(guest)
        == schedule.cost(guest, @workload) - earlier.cost(guest, @workload)
    }
  }
}

spec fn Machine.keeps_detached_bills(self, before: Machine) -> Bool {
  @detaches_like(before) and every guest: Int {
    if @is_detached(guest) { @bill(guest) == before.bill(guest) }
  }
}

pub spec fn Machine.detaches_like(self, before: Machine) -> Bool {
  every guest: Int { @is_detached(guest) == before.is_detached(guest) }
}

pub spec fn Schedule.fits(self, workload: Workload) -> Bool {
  @until <= workload.duration and every decisions in @decisions {
    every decision in decisions {
      instant.time(decision.at) <= workload.duration and instant.core(decision.at) < workload.cores
    }
  }
}

pub spec fn Schedule.cost(self, guest: Int, workload: Workload) -> Int {
  if @decisions.get(guest) is some(decisions) { cost_of(decisions, workload.duration) } else { 0 }
}

pub spec fn Schedule.is_empty(self) -> Bool {
  every decisions in @decisions { decisions.is_empty() }
}
