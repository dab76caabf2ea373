// One guest's virtual machine: the simulated hardware that joins its kernel to the host's record of
// its processors. It needs to know nothing about the other guests but when its own turns start.
import ./agenda { Agenda, Entry }
import ./instant { Instant, microsecond }
import ./kernel { Kernel, Outcome }
import ./mask { Mask }
import ./results { Change, Guesses, Results }
import ./tenant { Tenant }
import ./units { Span }
import ./workload { Workload }

// The hardware's side of a processor.
type Cpu { turn_ends: Instant = 0, spinning_since: Instant? = none, spun: Int = 0 }

pub type Vm {
  kernel: Kernel,
  tenant: Tenant,
  deadlines: Agenda,  // When each processor that's on a core next needs attention.
  cpus: List<Cpu>,
  slice: Span,
  spin_window: Int?,  // It's none if the host isn't told about spinning.
  // The spinners whose exits aren't events, since the host has no candidate to give their turns to.
  // Those exits are just counted, when the spinning stops.
  unwatched: Mask = Mask.new(),
  guesses: Guesses = Guesses {},
}

// What the host hears of an event.
pub type Notice = wakes | changes(vcpu: Size, change: Change)

// `number` is the guest's position.
pub fn Vm.new(workload: Workload, number: Size, donates: Bool) -> Vm {
  guest = workload.guests[number]
  Vm {
    kernel: Kernel.new(workload, number),
    tenant: Tenant.new(guest.vcpus),
    deadlines: Agenda.new(guest.vcpus),
    cpus: List.filled(guest.vcpus, Cpu {}),
    slice: workload.slice,
    spin_window: if donates { workload.spin_window * microsecond } else { none },
  }
}

pub fn Vm.next_event(self) -> Instant { min(@kernel.next_event, @deadlines.first().due) }

// Handles the next event.
pub inline fn Vm.step(edit self) -> Notice? {
  first = @deadlines.first()
  (vcpu, now) = (first.member, first.due)

  // A lock is handed over before its holder does anything else at that instant.
  if @kernel.next_event <= now {
    if instant.is_alarm(@kernel.next_event) { return @ring_alarm(@kernel.next_event) }
    @hand_over(@kernel.next_event)
  } else {
    outcome = @kernel.try_lock(vcpu, now) else return :changes(vcpu, try @serve(vcpu, now))
    @carry_out(vcpu, now, outcome)
  }

  none
}

// The host has given the guest this core. Returns the processor that's put on it.
pub fn Vm.start_turn(edit self, core: Size, now: Size) -> Size {
  vcpu = @tenant.start_turn(now, @slice)
  @resume(vcpu, instant.end_of(now), instant.on_core(now + @slice, core))
  vcpu
}

// Handles the next event early, if it's just a request for a lock, and no turn can start before it
// because no processor is waiting.
pub fn Vm.run_unnoticed(edit self) {
  first = @deadlines.first()
  if not @tenant.waiting.is_empty() or @kernel.next_event <= first.due { return }
  if @kernel.try_lock(first.member, first.due) is some(outcome) {
    @carry_out(first.member, first.due, outcome)
  }
}

// Runs a steady guest to the end of the given microsecond, with the turns that start by then. Its
// notices would tell the host nothing new.
pub fn Vm.follow(edit self, starts: [Instant], until: Int) {
  for at in 0..=starts.size {
    end = instant.end_of(if at < starts.size { instant.time(starts[at]) } else { until })
    @kernel.expect_turn(end)
    if at > 0 {
      _ = @start_turn(instant.core(starts[at - 1]), instant.time(starts[at - 1]))
    }

    @run_until(end)
  }
}

// This is `step` in a loop, with the next deadline kept in registers. It has no vectors, but `simd`
// gives it a version that uses newer instructions for bits.
simd fn Vm.run_until(edit self, end: Instant) {
  var first = @deadlines.first()
  loop {
    if @kernel.next_event <= first.due {
      if @kernel.next_event >= end { return }
      if instant.is_alarm(@kernel.next_event) {
        _ = @ring_alarm(@kernel.next_event)
      } else {
        first = @hand_over(@kernel.next_event)
      }
    } else if first.due >= end {
      return
    } else if @kernel.try_lock(first.member, first.due) is some(outcome) {
      first = @carry_out(first.member, first.due, outcome)
    } else {
      _ = @serve(first.member, first.due)
      first = @deadlines.first()
    }
  }
}

fn Vm.ring_alarm(edit self, now: Instant) -> Notice? {
  @tenant.wake(try @kernel.ring_alarm(), instant.time(now))
  :wakes
}

inline fn Vm.hand_over(edit self, now: Instant) -> ignorable Entry {
  (vcpu, deadline) = @kernel.hand_over()
  @stop_spinning(vcpu, now)
  @deadlines.set(vcpu, deadline)
}

// A processor has reached its kernel's deadline, or the end of its turn or of a window of spinning.
fn Vm.serve(edit self, vcpu: Size, now: Instant) -> Change? {
  turn_ends = @cpus[vcpu].turn_ends
  if @cpus[vcpu].spinning_since is none {
    outcome = @kernel.run(vcpu, now)
    if now < turn_ends or outcome is :halts {
      @carry_out(vcpu, now, outcome)
      return if outcome is :halts { :halts } else { none }
    }
  } else if now < turn_ends {
    return @exit_on_spin(vcpu, now)
  }

  @pause(vcpu, now)

  // A host that makes no donations has no use for the mode.
  may_hold_lock = @spin_window is not none and @kernel.is_in_kernel_mode(vcpu)
  @tenant.preempt(vcpu, may_hold_lock, instant.time(now))
  while may_hold_lock and @unwatched.take_next() is some(spinner) { @watch(spinner, now) }

  :is_preempted
}

inline fn Vm.carry_out(edit self, vcpu: Size, now: Instant, outcome: Outcome) -> ignorable Entry {
  match outcome {
    :works(deadline) => @deadlines.set(vcpu, deadline)
    :spins => {
      @cpus[vcpu].spinning_since = now
      @watch(vcpu, now)
    }
    :halts => {
      @deadlines.remove(vcpu)
      @tenant.halt(vcpu, instant.time(now))
      @deadlines.first()
    }
  }
}

// Sets a spinner's deadline, which is its first exit after now if that could lead to a donation.
inline fn Vm.watch(edit self, vcpu: Size, now: Instant) -> ignorable Entry {
  var due = @cpus[vcpu].turn_ends
  if @spin_window is some(window) {
    if @tenant.candidates.is_empty() {
      @unwatched.add(vcpu)
    } else {
      since = @cpus[vcpu].spinning_since else panic("only a spinner is watched")
      due = min(due, now + window - (now - since) % window)
    }
  }

  @deadlines.set(vcpu, due)
}

fn Vm.exit_on_spin(edit self, vcpu: Size, now: Instant) -> Change? {
  // The sibling's turn is on the spinner's core and ends when that would have, at no further cost.
  claim if result is some(:donates(sibling, _)) {
    @cpus[sibling].turn_ends == (old @cpus)[vcpu].turn_ends
  }

  claim @tenant.paid == old @tenant.paid

  // It goes to one of this guest's candidates, and is refused only if there are none.
  claim match result {
    some(change) => change is :donates(sibling, _) and (old @tenant).candidates.has(sibling)
    none => every sibling: Int { not (old @tenant).candidates.has(sibling) }
  }

  sibling = @tenant.donate(vcpu, instant.time(now)) else {
    @watch(vcpu, now)
    return none
  }

  // The choice has been made. The score goes to the report, and the host never learns it.
  is_hit = @kernel.paused_holder(vcpu) == sibling
  @guesses.exits += 1
  @guesses.donations += 1
  @guesses.hits += Int(is_hit)
  @pause(vcpu, now)
  @resume(sibling, now, @cpus[vcpu].turn_ends)
  :donates(sibling, is_hit)
}

// If the processor was spinning, this counts that time, and its exits before now.
inline fn Vm.stop_spinning(edit self, vcpu: Size, now: Instant) {
  edit cpu = @cpus[vcpu]
  since = cpu.spinning_since.take() else return
  cpu.spun += instant.time(now) - instant.time(since)
  if @spin_window is some(window) {
    if now > since { @guesses.exits += (now - since - 1) / window }
    @unwatched.remove(vcpu)
  }
}

inline fn Vm.pause(edit self, vcpu: Size, now: Instant) {
  @stop_spinning(vcpu, now)
  @kernel.pause(vcpu, now)
  @deadlines.remove(vcpu)
}

// Puts the processor on the core of `turn_ends`.
inline fn Vm.resume(edit self, vcpu: Size, loaded: Instant, turn_ends: Instant) {
  @cpus[vcpu].turn_ends = turn_ends
  @deadlines.add(vcpu)
  outcome = @kernel.resume(vcpu, loaded, turn_ends)
  @carry_out(vcpu, instant.on_core_of(loaded, turn_ends), outcome)
}

// Ends the run. `charged` is what the host took from the guest's account.
pub fn Vm.shut_down(edit self, end: Size, charged: Int) -> Results {
  claim tenant.is_settled(result.sheets, result.charged, end)

  for vcpu in 0..@cpus.size {
    if @cpus[vcpu].spinning_since is not none { @pause(vcpu, instant.end_of(end)) }
  }

  @tenant.shut_down(end)
  if charged != @tenant.paid {
    panic("a guest's account doesn't match its processors' turns")
  }

  Results {
    sheets: @tenant.sheets,
    spun: @cpus.map(cpu => Size(cpu.spun)),
    stalled: @kernel.stalled(),
    charged,
    rounds: @kernel.rounds(),
    guesses: @guesses,
  }
}
