// The simulated hardware, which joins the host to the guests' kernels. It jumps from each event to
// the next. Within one microsecond, the guests' alarms ring in order, then the cores are served in
// order, and then the free cores are filled.
import ./host { Host, Lease, Turn }
import ./kernel { Kernel, Outcome }
import ./tenant
import ./timesheet { Timesheet }
import ./tournament { Tournament }
import ./units { Span }
import ./workload { Workload }

// How one guest fared.
pub data Results {
  sheets: List<Timesheet>,  // one for each processor
  spun: List<Size>,         // The part of each processor's running time that it spent spinning.
  stalled: Int,             // The part of that spinning in which the lock's holder was paused.
  charged: Int,
  rounds: Int,
  guesses: Guesses,
}

pub data Guesses {
  exits: Size = 0,      // How often the host heard that a processor had spun for a whole window.
  donations: Size = 0,  // How many of those turns it gave to a sibling.
  hits: Size = 0,       // How many of those siblings held the lock.
}

pub fn Results.running(self) -> Int { @sheets.sum(sheet => sheet.running) }

// A change in what a core is running.
pub data Event { time: Size, core: Size, guest: Size, vcpu: Size, change: Change }

pub type Change = starts | is_preempted | halts | donates(sibling: Size, is_hit: Bool)

type Machine {
  host: Host,
  kernels: List<Kernel>,
  alarms: Tournament,            // When each guest's next task wakes.
  deadlines: Tournament,         // When each busy core next needs attention.
  last_cores: List<List<Size>>,  // Where each processor of each guest last ran.
  spin_window: Span?,            // It's none if the host isn't told about spinning.
  guesses: List<Guesses>,        // for each guest
  now: Size = 0,
}

pub fn simulate(workload: Workload, donates: Bool) -> List<Results> {
  claim every guest in result {
    tenant.is_settled(guest.sheets, guest.charged, workload.duration)
  }

  simulate_with(workload, donates, _ => {})
}

// Also passes each event to `observe`, as it happens.
pub fn simulate_with<E>(
  workload: Workload,
  donates: Bool,
  observe: fn(Event) fails E,
) -> List<Results> {
  claim if succeeds {
    every guest in result {
      tenant.is_settled(guest.sheets, guest.charged, workload.duration)
    }
  }

  var machine = Machine.new(workload, donates)
  while machine.next_event() is some(time) and time <= workload.duration {
    machine.now = Size(time)
    while machine.alarms.least() is some((guest, due)) and due == time { machine.ring_alarm(guest) }
    while machine.deadlines.least() is some((core, due)) and due == time {
      if machine.serve(core) is some(event) { observe(event) }
    }

    if time == workload.duration { break }
    while machine.fill_core() is some(event) { observe(event) }
  }

  machine.shut_down(workload.duration)
}

fn Machine.new(workload: Workload, donates: Bool) -> Machine {
  guests = workload.guests[..]
  leases = guests.map(guest => Lease { vcpus: guest.vcpus, weight: guest.weight })
  kernels = List.filled_by(guests.size, number => Kernel.new(guests[number], number, workload.seed))
  var alarms = Tournament.new(guests.size)
  for guest, kernel in kernels { alarms.set(guest, kernel.alarm()) }
  Machine {
    host: Host.new(workload.cores, workload.slice, leases),
    kernels,
    alarms,
    last_cores: guests.map(guest => List.filled(guest.vcpus, Size(0))),
    deadlines: Tournament.new(workload.cores),
    spin_window: if donates { workload.spin_window } else { none },
    guesses: List.filled(guests.size, Guesses {}),
  }
}

fn Machine.next_event(self) -> i128? {
  (_, alarm) = @alarms.least() else return @deadlines.least()?.1
  (_, deadline) = @deadlines.least() else return alarm
  min(alarm, deadline)
}

fn Machine.ring_alarm(edit self, guest: Size) {
  if @kernels[guest].ring_alarm() is some(vcpu) { @host.wake(guest, vcpu, @now) }
  @alarms.set(guest, @kernels[guest].alarm())
}

// A core's deadline has come: its processor has reached the end of a step, a quantum, its turn or a
// window of spinning.
fn Machine.serve(edit self, core: Size) -> Event? {
  turn = @host.turn_on(core)
  deadline = @kernels[turn.guest].deadline(turn.vcpu)
  var change: Change? = none
  if deadline == @now and @run_guest(turn).halts {
    @host.halt(core, @now)
    change = :halts
  } else if turn.ends == @now {
    @kernels[turn.guest].pause(turn.vcpu, @now)
    @host.preempt(core, @kernels[turn.guest].is_in_kernel_mode(turn.vcpu))
    change = :is_preempted
  } else if deadline is none {
    change = @exit_on_spin(core, turn)
  }

  @set_deadline(core)
  @event(core, turn, try change)
}

fn Machine.exit_on_spin(edit self, core: Size, turn: Turn) -> Change? {
  @guesses[turn.guest].exits += 1
  sibling = try @host.donate(core, @now)

  // The choice has been made. The score goes to the report, and the host never learns it.
  is_hit = @kernels[turn.guest].lock_holder(turn.vcpu) == sibling
  @guesses[turn.guest].donations += 1
  @guesses[turn.guest].hits += Int(is_hit)
  @kernels[turn.guest].pause(turn.vcpu, @now)
  @resume(core)
  :donates(sibling, is_hit)
}

fn Machine.run_guest(edit self, turn: Turn) -> Outcome {
  edit kernel = @kernels[turn.guest]
  alarm = kernel.alarm()
  outcome = kernel.run(turn.vcpu, @now)
  if kernel.alarm() != alarm { @alarms.set(turn.guest, kernel.alarm()) }
  if outcome.unblocked is some(sibling) { @set_deadline(@last_cores[turn.guest][sibling]) }
  outcome
}

// Starts one turn, if a core is free and a processor is waiting.
fn Machine.fill_core(edit self) -> Event? {
  core = try @host.start_turn(@now)
  @resume(core)
  @set_deadline(core)
  @event(core, @host.turn_on(core), :starts)
}

fn Machine.event(self, core: Size, turn: Turn, change: Change) -> Event {
  Event { time: @now, core, guest: turn.guest, vcpu: turn.vcpu, change }
}

// Loads the processor that the host has put on this core.
fn Machine.resume(edit self, core: Size) {
  turn = @host.turn_on(core)
  @last_cores[turn.guest][turn.vcpu] = core
  @kernels[turn.guest].resume(turn.vcpu, @now)
}

fn Machine.set_deadline(edit self, core: Size) { @deadlines.set(core, @deadline(core)) }

// This is only asked when the core's processor has just changed what it's doing or been through an
// exit, so if it's spinning, its window starts now.
fn Machine.deadline(self, core: Size) -> Size? {
  turn = try @host.turns[core]
  if @kernels[turn.guest].deadline(turn.vcpu) is some(due) { return min(due, turn.ends) }
  if @spin_window is some(window) { min(@now + window, turn.ends) } else { turn.ends }
}

fn Machine.shut_down(take self, end: Size) -> List<Results> {
  claim every guest in result { tenant.is_settled(guest.sheets, guest.charged, end) }

  var kernels = take @kernels, results = List<Results>()
  for turn in @host.turns {
    if turn is some(last) { kernels[last.guest].pause(last.vcpu, end) }
  }

  for guest, books in @host.shut_down(end) {
    results.push(Results {
      sheets: books.sheets,
      spun: kernels[guest].spun(),
      stalled: kernels[guest].stalled(),
      charged: books.account.charged,
      rounds: kernels[guest].rounds(),
      guesses: @guesses[guest],
    })
  }

  results
}
