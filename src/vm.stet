// One guest's virtual machine: the simulated hardware that joins its kernel to the host's record of
// its processors. It needs to know nothing about the other guests but when its own turns start, and
// when they're interrupted.
part proofs/vm

import ./agenda { Agenda, Entry }
import ./instant { Instant, microsecond }
import ./kernel { Kernel, Outcome }
import ./mask { Mask }
import ./results { Change, Guesses, Results }
import ./tenant { Tenant }
import ./units { Span }
import ./workload { Workload }

// The hardware's side of a processor.
type Cpu { turn_ends: Instant = 0, spinning_since: Instant? = none, spun: Int = 0 }

pub type Vm {
  kernel: Kernel,
  pub readonly tenant: Tenant,
  deadlines: Agenda,  // When each processor that's on a core next needs attention.
  cpus: List<Cpu>,
  pub readonly duration: Span,
  spin_window: Int?,  // It's none if the host isn't told about spinning.
  // The spinners whose exits aren't events, since the host has no candidate to give their turns to.
  // Those exits are just counted, when the spinning stops.
  unwatched: Mask = Mask.new(),
  guesses: Guesses = Guesses {},
  tracks_wakes: Bool,
  boost_length: Span?,
  // Which processor is on each of the guest's cores, if turns can be interrupted.
  seats: Map<Int, Size>?,
  boosts: Int = 0,
  interruptions: Int = 0,
}
  claim every method { @spin_window == old @spin_window }

// What the host hears of an event.
pub type Notice = wakes | changes(vcpu: Size, change: Change)

// The rules that a sound Vm keeps. A new one is sound, and every event and turn leaves it so.
pub proof fn keeps_the_rules(vm: Vm, vcpu: Size) {
  require vm.is_sound(), vcpu < vm.tenant.sheets.size

  // A timesheet says halted just when there's no task, and waiting when there's one but no core.
  claim (vm.tenant.sheets[vcpu].state is :halted) == (vm.kernel.status(vcpu) is :halted)
  claim (vm.tenant.sheets[vcpu].state is :waiting) == (vm.kernel.status(vcpu) is :paused(_))

  // A paused lock holder is a candidate, and while there's one, no spinner is unwatched.
  claim if vm.donates() and vm.kernel.status(vcpu) is :paused(true) {
    vm.tenant.candidates.has(vcpu)
  }

  claim if vm.tenant.candidates.has(vcpu) { vm.unwatched.is_empty() }
}

// `number` is the guest's position.
pub fn Vm.new(workload: Workload, number: Size, donates: Bool, may_be_interrupted: Bool) -> Vm {
  claim result.runs(workload, number) and result.is_new() and result.donates() == donates
  claim result.is_steady() == workload.guests[number].is_steady()

  guest = workload.guests[number]
  Vm {
    kernel: Kernel.new(workload, number),
    tenant: Tenant.new(guest.vcpus),
    deadlines: Agenda.new(guest.vcpus),
    cpus: List.filled(guest.vcpus, Cpu {}),
    duration: workload.duration,
    spin_window: if donates { workload.spin_window * microsecond } else { none },
    tracks_wakes: workload.measures_delays or guest.boost is not none,
    boost_length: guest.boost,
    seats: if may_be_interrupted { Map() } else { none },
  }
}

pub fn Vm.next_event(self) -> Instant {
  // No turn is overrun.
  claim if @is_sound() {
    every vcpu: Int {
      if @turn(vcpu) is some(ends) { result <= ends }
    }
  }

  min(@kernel.next_event, @deadlines.first().due)
}

// The core that the processor is on, or has just left.
pub fn Vm.core_of(self, vcpu: Size) -> Int {
  claim if @turn(vcpu) is some(ends) { result == instant.core(ends) }

  instant.core(@cpus[vcpu].turn_ends)
}

// Handles the next event.
pub inline fn Vm.step(edit self) -> Notice? {
  proved require @is_sound() and @next_event() <= instant.end_of(@duration)
  claim @is_sound()
    and @keeps_turn_ends(
      old self,
      if result is some(:changes(_, :donates(sibling, _))) { sibling } else { none },
    )
  claim @has_done(old self, result, (old self).next_event())
  claim @bill() == (old self).bill() - (old self).refund(result, (old self).next_event())
  claim @has_guessed_blindly(old self, result)
  claim @tenant.continues(old @tenant, instant.time((old self).next_event()))
  claim result is some(:wakes) or @wanted_boost() == (old self).wanted_boost()

  first = @deadlines.first()
  (vcpu, now) = (first.member, first.due)

  // A lock is handed over before its holder does anything else at that instant.
  if @kernel.next_event <= now {
    if instant.is_alarm(@kernel.next_event) { return @ring_alarm(@kernel.next_event) }
    @hand_over(@kernel.next_event)
  } else {
    outcome = @kernel.try_lock(vcpu, now) else return @serve(vcpu, now)
    @carry_out(vcpu, now, outcome)
  }

  none
}

// The host has given the guest this core. Returns the processor that's put on it. Only the host
// tells a resumed turn from a new one, and here it's just shorter.
pub fn Vm.start_turn(edit self, core: Size, now: Size, length: Span) -> Size {
  proved require @is_sound() and core < units.max_count and now <= @duration
  claim @is_sound() and (old self).turn(result) is none
  claim @has_changed(old self, result, instant.on_core(now + length, core), -1)
  claim @bill() == (old self).bill() + min(length, @duration - now)
  claim (old @tenant).waiting.is_next(result) and @tenant.has_marked(old @tenant, result, false)
  claim @tenant.continues(old @tenant, now)

  vcpu = @tenant.start_turn(now, length)
  @resume(vcpu, instant.end_of(now), instant.on_core(now + length, core))
  vcpu
}

// The guest's boost, if it has one and a processor is woken.
pub fn Vm.wanted_boost(self) -> Span? {
  if @tenant.wakes.is_empty() { none } else { @boost_length }
}

// The host has given the guest this core for a boost. Returns the processor that's put on it.
pub fn Vm.boost(edit self, core: Size, now: Size, length: Span) -> Size {
  proved require @is_sound() and core < units.max_count and now <= @duration
  proved require @wanted_boost() is not none
  claim @is_sound() and (old self).turn(result) is none
  claim @has_changed(old self, result, instant.on_core(now + length, core), -1)
  claim @bill() == (old self).bill() + min(length, @duration - now)
  claim (old @tenant).wakes.has(result) and identical(@tenant.candidates, old @tenant.candidates)
  claim @tenant.continues(old @tenant, now)

  @boosts += 1
  vcpu = @tenant.boost(now, length)
  @resume(vcpu, instant.end_of(now), instant.on_core(now + length, core))
  vcpu
}

// The host has taken back this core, with this much of its turn left. Returns the processor that
// was on it.
pub fn Vm.interrupt(edit self, core: Size, now: Size, left: Span) -> Size {
  proved require @is_sound() and core < units.max_count and now <= @duration
  claim @is_sound() and (old self).turn(result) == instant.on_core(now + left, core)
  claim @has_changed(old self, result, none, 1)
  claim @bill() == (old self).bill() - min(left, @duration - now)
  claim @tenant.continues(old @tenant, now)

  // It becomes a candidate just as if its turn had run out.
  claim @has_guessed_blindly(old self, :changes(result, :is_preempted))

  seats = @seats else panic("no guest has a boost")
  vcpu = seats.get(core) else panic("the guest isn't on that core")
  if @tenant.sheets[vcpu].state != :running(now + left)
      or @cpus[vcpu].turn_ends != instant.on_core(now + left, core) {
    panic("the guest isn't running that turn")
  }

  @interruptions += 1
  @cpus[vcpu].turn_ends = instant.on_core(now, core)
  @kernel.cut_turn(vcpu, @cpus[vcpu].turn_ends)
  @tenant.cut_turn(vcpu, now)
  @preempt(vcpu, instant.end_of(now))
  vcpu
}

// Handles the next event early, if it's just a request for a lock, and no turn can start before it
// because no processor is waiting. If turns can be interrupted, the request may never be made.
pub fn Vm.run_unnoticed(edit self) {
  proved require @is_sound()
  claim @is_sound() and @looks_like(old self)

  first = @deadlines.first()
  if @seats is not none or not @tenant.waiting.is_empty() or @kernel.next_event <= first.due {
    return
  }

  if @kernel.try_lock(first.member, first.due) is some(outcome) {
    @carry_out(first.member, first.due, outcome)
  }
}

// What the host has decided for a detached guest, at this instant and on its core.
pub data Decision { at: Instant, effect: Effect }

pub type Effect = gives_turn(length: Span) | interrupts(left: Span)

// Runs a detached guest to the end of the given microsecond, with the turns that start by then.
// It's steady, so its notices would tell the host nothing new.
pub fn Vm.run_detached(edit self, decisions: [Decision], until: Size) {
  proved require @is_sound() and @is_steady() and until <= @duration
  proved require every decision in decisions {
    instant.time(decision.at) <= @duration and instant.core(decision.at) < units.max_count
  }

  claim @is_sound() and @next_event() >= instant.end_of(until)
  claim @bill() == (old self).bill() + cost_of(decisions, @duration)

  @kernel.expect_turn(next_stop(decisions, 0, until))
  @run_until(next_stop(decisions, 0, until))
  for at, decision in decisions {
    invariant @is_sound() and @next_event() >= next_stop(decisions, at, until)
    invariant @bill() == (old self).bill() + cost_of(decisions[..at], @duration)

    // A processor is run ahead as its turn starts, so the kernel first has to know how long it can
    // count on no other turn starting.
    stop = next_stop(decisions, at + 1, until)
    @kernel.expect_turn(stop)
    (core, now) = (instant.core(decision.at), instant.time(decision.at))
    _ = match decision.effect {
      :gives_turn(length) => @start_turn(core, now, length)
      :interrupts(left) => @interrupt(core, now, left)
    }

    @run_until(stop)
  }
}

// How far a detached guest can run once it has carried out this many decisions.
inline fn next_stop(decisions: [Decision], done: Int, until: Size) -> Instant {
  instant.end_of(if decisions.get(done) is some(next) { instant.time(next.at) } else { until })
}

// This is `step` in a loop, with the next deadline kept in registers. It has no vectors, but `simd`
// gives it a version that uses newer instructions for bits.
simd fn Vm.run_until(edit self, end: Instant) {
  proved require @is_sound() and @is_steady() and end <= instant.end_of(@duration)
  claim @is_sound() and @next_event() >= end and @bill() == (old self).bill()

  var first = @deadlines.first()
  loop {
    invariant @is_sound() and first == @deadlines.first() and @bill() == (old self).bill()

    if @kernel.next_event <= first.due {
      if @kernel.next_event >= end { return }
      if instant.is_alarm(@kernel.next_event) {
        _ = @ring_alarm(@kernel.next_event)
      } else {
        first = @hand_over(@kernel.next_event)
      }
    } else if first.due >= end {
      return
    } else if @kernel.try_lock(first.member, first.due) is some(outcome) {
      first = @carry_out(first.member, first.due, outcome)
    } else {
      _ = @serve(first.member, first.due)
      first = @deadlines.first()
    }
  }
}

fn Vm.ring_alarm(edit self, now: Instant) -> Notice? {
  proved require @is_sound()
  claim @is_sound() and result is none | some(:wakes) and @bill() == (old self).bill()
  claim @has_done(old self, result, now) and @has_guessed_blindly(old self, result)
  claim if result is none { identical(@tenant, old @tenant) }
  claim @tenant.continues(old @tenant, instant.time(now))

  time = instant.time(now)
  @tenant.wake(try @kernel.ring_alarm(), time, counts: @tracks_wakes and 0 < time < @duration)
  :wakes
}

inline fn Vm.hand_over(edit self, now: Instant) -> ignorable Entry {
  proved require @is_sound()
  claim @is_sound() and @looks_like(old self) and result == @deadlines.first()

  (vcpu, deadline) = @kernel.hand_over()
  @stop_spinning(vcpu, now)
  @deadlines.set(vcpu, deadline)
}

// A processor has reached its kernel's deadline, or the end of its turn or of a window of spinning.
fn Vm.serve(edit self, vcpu: Size, now: Instant) -> Notice? {
  proved require @is_sound() and @deadlines.due(vcpu) == now
  proved require now < @kernel.next_event and now <= instant.end_of(@duration)
  claim @is_sound()
    and @keeps_turn_ends(
      old self,
      if result is some(:changes(_, :donates(sibling, _))) { sibling } else { none },
    )
  claim @has_done(old self, result, now)
  claim @bill() == (old self).bill() - (old self).refund(result, now)
  claim if @is_steady() { result is not some(:changes(_, :halts)) }
  claim @has_guessed_blindly(old self, result)
  claim @tenant.continues(old @tenant, instant.time(now))

  turn_ends = @cpus[vcpu].turn_ends
  if @cpus[vcpu].spinning_since is none {
    outcome = @kernel.run(vcpu, now)
    if now < turn_ends or outcome is :halts {
      @carry_out(vcpu, now, outcome)
      return if outcome is :halts { :changes(vcpu, :halts) } else { none }
    }
  } else if now < turn_ends {
    return :changes(vcpu, try @exit_on_spin(vcpu, now))
  }

  @preempt(vcpu, now)
  :changes(vcpu, :is_preempted)
}

inline fn Vm.preempt(edit self, vcpu: Size, now: Instant) {
  proved require @is_sound_except(vcpu) and @misses_no_exit() and @is_on_core(vcpu)
  proved require @kernel.status(vcpu).turn_ends() is not none
  proved require @cpus[vcpu].spinning_since is not none or @is_still(vcpu)
  claim @is_sound() and @keeps_turn_ends(old self, none) and @has_changed(old self, vcpu, none, 1)
  claim @has_guessed_blindly(old self, :changes(vcpu, :is_preempted))
  claim if instant.time(now) <= @duration { @bill() == (old self).bill() }
  claim @tenant.continues(old @tenant, instant.time(now))

  @pause(vcpu, now)

  // A host that makes no donations has no use for the mode.
  may_hold_lock = @spin_window is not none and @kernel.is_in_kernel_mode(vcpu)
  @tenant.preempt(vcpu, may_hold_lock, instant.time(now))
  if may_hold_lock { @watch_all(now) }
}

inline fn Vm.carry_out(edit self, vcpu: Size, now: Instant, outcome: Outcome) -> ignorable Entry {
  proved require @is_sound_except(vcpu)
    and @misses_no_exit()
    and @is_on_core(vcpu)
    and @is_still(vcpu)
  proved require now <= @cpus[vcpu].turn_ends
    and @kernel.status(vcpu).fits(outcome, now, @cpus[vcpu].turn_ends)
  claim @is_sound() and @keeps_turn_ends(old self, none) and result == @deadlines.first()
  claim outcome is :halts or @looks_like(old self)
  claim if outcome is :halts and instant.time(now) <= @duration {
    @bill() == (old self).bill() - (old self).refund(:changes(vcpu, :halts), now)
  }

  claim if outcome is :halts {
    @has_changed(old self, vcpu, none, 0)
      and @tenant.has_marked(old @tenant, vcpu, false)
      and @tenant.continues(old @tenant, instant.time(now))
  }

  match outcome {
    :works(deadline) => @deadlines.set(vcpu, deadline)
    :spins => {
      @cpus[vcpu].spinning_since = now
      @watch(vcpu, now)
    }
    :halts => {
      @deadlines.remove(vcpu)
      @tenant.halt(vcpu, instant.time(now))
      @deadlines.first()
    }
  }
}

// Sets a spinner's deadline, which is its first exit after now if that could lead to a donation.
inline fn Vm.watch(edit self, vcpu: Size, now: Instant) -> ignorable Entry {
  proved require @is_sound_except(vcpu) and @is_on_core(vcpu)
  proved require @cpus[vcpu].spinning_since is some(since)
    and since <= @cpus[vcpu].turn_ends
    and @kernel.status(vcpu).fits(:spins, since, @cpus[vcpu].turn_ends)
  claim @is_sound_except(none) and result == @deadlines.first()
  claim @tenant.candidates.is_empty() or identical(@unwatched, old @unwatched)
  claim @is_watched(vcpu, now) and @deadlines.has_set(old @deadlines, vcpu, @deadlines.due(vcpu))

  var due = @cpus[vcpu].turn_ends
  if @spin_window is some(window) {
    if @tenant.candidates.is_empty() {
      @unwatched.add(vcpu)
    } else {
      since = @cpus[vcpu].spinning_since else panic("only a spinner is watched")
      due = min(due, next_exit(since, now, window))
    }
  }

  @deadlines.set(vcpu, due)
}

// There's now a candidate, so every spinner's exits matter.
inline fn Vm.watch_all(edit self, now: Instant) {
  proved require @is_sound_except(none) and not @tenant.candidates.is_empty()
  claim @is_sound()
  claim every vcpu: Int {
    if (old @unwatched).has(vcpu) { @is_watched(vcpu, now) }
  }

  while @unwatched.take_next() is some(spinner) {
    invariant @is_sound_except(none)
    invariant every vcpu: Int {
      if (old @unwatched).has(vcpu) { @unwatched.has(vcpu) or @is_watched(vcpu, now) }
    }

    @watch(spinner, now)
  }
}

inline fn next_exit(since: Instant, now: Instant, window: Int) -> Instant {
  require since <= now, window > 0
  claim now < result <= now + window and (result - since) % window == 0

  now + window - (now - since) % window
}

fn Vm.exit_on_spin(edit self, vcpu: Size, now: Instant) -> Change? {
  proved require @is_sound() and @kernel.status(vcpu) is :spins(turn_ends, _) and now < turn_ends
  claim @is_sound() and @tenant.continues(old @tenant, instant.time(now))
  claim @bill() == (old self).bill()

  // The turn goes to this guest's next candidate, and is refused only if there are none.
  claim match result {
    some(change) => change is :donates(sibling, _)
      and @tenant.has_donated(old @tenant, vcpu, sibling)
      and @has_donated(old self, vcpu, sibling)
      and @keeps_turn_ends(old self, sibling)
    none => (old @tenant).candidates.is_empty() and @looks_like(old self)
  }

  sibling = @tenant.donate(vcpu, instant.time(now)) else {
    @watch(vcpu, now)
    return none
  }

  is_hit = score_guess(edit @guesses, @kernel, vcpu, sibling)
  @pause(vcpu, now)
  prove @agrees_on(vcpu)
  prove every other in 0..@cpus.size { other == vcpu or other == sibling or @agrees_on(other) }
  @resume(sibling, now, @cpus[vcpu].turn_ends)
  :donates(sibling, is_hit)
}

// Returns whether the sibling holds the spinner's lock. That's for the report, and the host never
// learns it. Nothing else may ask a kernel who holds a lock (see src/main.stet).
inline fn score_guess(edit guesses: Guesses, kernel: Kernel, spinner: Size, sibling: Size) -> Bool {
  is_hit = kernel.paused_holder(spinner) == sibling
  guesses.exits += 1
  guesses.donations += 1
  guesses.hits += Int(is_hit)
  is_hit
}

// If the processor was spinning, this counts that time, and its exits before now.
inline fn Vm.stop_spinning(edit self, vcpu: Size, now: Instant) {
  edit cpu = @cpus[vcpu]
  since = cpu.spinning_since.take() else return
  cpu.spun += instant.time(now) - instant.time(since)
  if @spin_window is some(window) {
    if now > since { @guesses.exits += (now - since - 1) / window }
    @unwatched.remove(vcpu)
  }
}

inline fn Vm.pause(edit self, vcpu: Size, now: Instant) {
  proved require @kernel.is_sound()
    and @kernel.status(vcpu).turn_ends() is not none
    and @deadlines.due(vcpu) is not none
  claim @kernel.is_sound() and @kernel.has_changed_only(old @kernel, vcpu)
  claim @kernel.status(vcpu) is :paused(holds)
    and not (holds and (old @kernel).status(vcpu) is :spins(_, _))
  claim @deadlines.has_set(old @deadlines, vcpu, none) and @keeps_turn_ends(old self, none)
  claim every other, cpu in @cpus {
    cpu.spinning_since == if other == vcpu { none } else { (old @cpus)[other].spinning_since }
  }

  claim every other: Int {
    if @unwatched.has(other) { (old @unwatched).has(other) }
  }

  claim if @donates() and (old @cpus)[vcpu].spinning_since is not none { @is_still(vcpu) }

  @stop_spinning(vcpu, now)
  @kernel.pause(vcpu, now)
  @deadlines.remove(vcpu)
}

// Puts the processor on the core of `turn_ends`.
inline fn Vm.resume(edit self, vcpu: Size, loaded: Instant, turn_ends: Instant) {
  proved require @is_sound_except(vcpu) and @misses_no_exit() and @kernel.status(vcpu) is :paused(_)
  proved require @is_still(vcpu) and @deadlines.due(vcpu) is none
  proved require @tenant.sheets[vcpu].state is :running(ends)
    and instant.time(loaded) <= ends
    and ends == instant.time(turn_ends)
  claim @is_sound() and identical(@tenant, old @tenant)
  claim @keeps_turn_ends(old self, vcpu) and @cpus[vcpu].turn_ends == turn_ends

  if edit @seats is some(seats) {
    move_seat(edit seats, vcpu, instant.core(@cpus[vcpu].turn_ends), instant.core(turn_ends))
  }

  @cpus[vcpu].turn_ends = turn_ends
  @deadlines.add(vcpu)
  outcome = @kernel.resume(vcpu, loaded, turn_ends)
  @carry_out(vcpu, instant.on_core_of(loaded, turn_ends), outcome)
}

// A processor's seat is left in the map until it takes another.
fn move_seat(edit seats: Map<Int, Size>, vcpu: Size, from: Int, to: Int) {
  if seats.get(from) == vcpu { _ = seats.swap_remove(from) }
  seats[to] = vcpu
}

// Every turn that was due to end during the run has ended.
pub spec fn Vm.is_finished(self) -> Bool {
  every vcpu: Int {
    if @turn(vcpu) is some(ends) { instant.time(ends) >= @duration }
  }
}

// Ends the run. `charged` is what the host took from the guest's account.
pub fn Vm.shut_down(edit self, charged: Int) -> Results {
  proved require @is_sound() and @is_finished() and charged == @bill()
  claim result.is_settled(old @tenant.sheets.size, @duration) and result.charged == charged
  claim every vcpu, sheet in result.sheets {
    sheet.totals_at(@duration) == (old @tenant).sheets[vcpu].totals_at(@duration)
  }

  for vcpu in 0..@cpus.size {
    invariant every other, cpu in @cpus {
      cpu.spinning_since is none
        or (@kernel.status(other) is :spins(_, _) and @deadlines.due(other) is not none)
    }

    if @cpus[vcpu].spinning_since is not none { @pause(vcpu, instant.end_of(@duration)) }
  }

  @tenant.shut_down(@duration)
  Results {
    sheets: @tenant.sheets,
    spun: @cpus.map(cpu => Size(cpu.spun)),
    stalled: @kernel.stalled(),
    charged,
    rounds: @kernel.rounds(),
    guesses: @guesses,
    delays: @tenant.wakes.delays.summary(),
    boosts: @boosts,
    interruptions: @interruptions,
  }
}

// The rest of this file has the terms that the claims use.

pub spec fn Vm.runs(self, workload: Workload, guest: Int) -> Bool {
  @is_sound()
    and @duration == workload.duration
    and workload.guests.get(guest) is some(own)
    and own.vcpus == @tenant.sheets.size
}

pub spec fn Vm.donates(self) -> Bool { @spin_window is not none }

pub spec fn Vm.is_steady(self) -> Bool { @kernel.is_steady() }

// What the guest owes for the turns that it has started.
pub spec fn Vm.bill(self) -> Int { @tenant.bill(@duration) }

// What some decisions add to a bill, if each turn lasts until it's interrupted, or else to its own
// end or the run's.
pub spec fn cost_of(decisions: [Decision], duration: Int) -> Int {
  decisions.sum(decision => decision.effect.cost(duration - instant.time(decision.at)))
}

pub spec fn Effect.cost(self, rest_of_run: Int) -> Int {
  match self {
    :gives_turn(length) => min(length, rest_of_run)
    :interrupts(left) => -min(left, rest_of_run)
  }
}

pub spec fn Vm.is_new(self) -> Bool {
  @bill() == 0
    and @tenant.waiting_count() == 0
    and @wanted_boost() is none
    and every vcpu: Int { @turn(vcpu) is none }
}

// When the processor's turn ends, and on which core. It's none if the processor isn't running.
pub spec fn Vm.turn(self, vcpu: Int) -> Instant? {
  if (try @tenant.sheets.get(vcpu)).state is :running(_) {
    @cpus.get(vcpu)?.turn_ends
  } else {
    none
  }
}

// Only this processor's turn has changed, and this many more processors are waiting.
pub spec fn Vm.has_changed(
  self,
  before: Vm,
  vcpu: Int?,
  turn: Instant?,
  more_waiting: Int,
) -> Bool {
  @tenant.waiting_count() == before.tenant.waiting_count() + more_waiting and every other: Int {
    @turn(other) == if other == vcpu { turn } else { before.turn(other) }
  }
}

// The notice tells all that has happened to the guest's turns.
pub spec fn Vm.has_done(self, before: Vm, notice: Notice?, now: Instant) -> Bool {
  match notice {
    none => @has_changed(before, none, none, 0)
    some(:wakes) => @has_changed(before, none, none, 1)
    some(:changes(_, :starts | :resumes | :is_boosted | :is_interrupted)) => false
    some(:changes(vcpu, :halts)) =>
      before.turn(vcpu) is not none and @has_changed(before, vcpu, none, 0)
    some(:changes(vcpu, :is_preempted)) =>
      before.turn(vcpu) == now and @has_changed(before, vcpu, none, 1)
    some(:changes(vcpu, :donates(sibling, _))) => @has_donated(before, vcpu, sibling)
  }
}

// Only a halt changes the bill, by the rest of that processor's turn.
pub spec fn Vm.refund(self, notice: Notice?, now: Instant) -> Int {
  some(:changes(vcpu, :halts)) = notice else return 0
  ends = @turn(vcpu) else return 0
  min(instant.time(ends), @duration) - instant.time(now)
}

// The sibling is on the spinner's core until the same time, and every other core is left alone.
pub spec fn Vm.has_donated(self, before: Vm, spinner: Int, sibling: Int) -> Bool {
  before.turn(spinner) is not none
    and before.turn(sibling) is none
    and @turn(sibling) == before.turn(spinner)
    and @turn(spinner) is none
    and @tenant.waiting_count() == before.tenant.waiting_count()
    and every other: Int {
      other == spinner or other == sibling or @turn(other) == before.turn(other)
    }
}

// The candidates, and so each guess, follow from the notices and the processors' modes alone.
spec fn Vm.has_guessed_blindly(self, before: Vm, notice: Notice?) -> Bool {
  match notice {
    some(:changes(vcpu, :donates(sibling, _))) => @tenant.has_donated(before.tenant, vcpu, sibling)
    some(:changes(vcpu, :is_preempted)) => @tenant.has_marked(
      before.tenant,
      vcpu,
      @spin_window is not none and @kernel.is_in_kernel_mode(vcpu),
    )
    some(:changes(vcpu, _)) => @tenant.has_marked(before.tenant, vcpu, false)
    else => identical(@tenant.candidates, before.tenant.candidates)
  }
}
