// The simulated hardware, which joins the host to the guests' kernels. It jumps from each event to
// the next. Within one microsecond, the guests' alarms ring in order, then the cores are served in
// order, and then the free cores are filled.
import ./host { Host, Lease }
import ./kernel { Kernel }
import ./timesheet { Timesheet }
import ./tournament { Tournament }
import ./workload { Workload }

// How one guest fared.
pub data Results {
  sheets: List<Timesheet>,  // one for each processor
  charged: Int,
  rounds: Int,
}

pub fn Results.running(self) -> Int { @sheets.sum(sheet => sheet.running) }

type Machine {
  host: Host,
  kernels: List<Kernel>,
  alarms: Tournament,     // When each guest's next task wakes.
  deadlines: Tournament,  // When each busy core next needs attention.
  now: Size = 0,
}

pub fn simulate(workload: Workload) -> List<Results> {
  var machine = Machine.new(workload)
  while machine.next_event() is some(time) and time <= workload.duration {
    machine.now = Size(time)
    while machine.alarms.least() is some((guest, due)) and due == time { machine.ring_alarm(guest) }
    while machine.deadlines.least() is some((core, due)) and due == time { machine.serve(core) }
    if time < workload.duration { machine.fill_cores() }
  }

  machine.shut_down(workload.duration)
}

fn Machine.new(workload: Workload) -> Machine {
  guests = workload.guests[..]
  leases = guests.map(guest => Lease { vcpus: guest.vcpus, weight: guest.weight })
  kernels = List.filled_by(guests.size, number => Kernel.new(guests[number], number, workload.seed))
  var alarms = Tournament.new(guests.size)
  for guest, kernel in kernels { alarms.set(guest, kernel.alarm()) }
  Machine {
    host: Host.new(workload.cores, workload.slice, leases),
    kernels,
    alarms,
    deadlines: Tournament.new(workload.cores),
  }
}

fn Machine.next_event(self) -> i128? {
  (_, alarm) = @alarms.least() else return @deadlines.least()?.1
  (_, deadline) = @deadlines.least() else return alarm
  min(alarm, deadline)
}

fn Machine.ring_alarm(edit self, guest: Size) {
  if @kernels[guest].ring_alarm() is some(vcpu) { @host.wake(guest, vcpu, @now) }
  @alarms.set(guest, @kernels[guest].alarm())
}

// A core's deadline has come: its processor has reached the end of a step, a quantum or its turn.
fn Machine.serve(edit self, core: Size) {
  turn = @host.turn_on(core)
  edit kernel = @kernels[turn.guest]
  alarm = kernel.alarm()
  outcome = if kernel.deadline(turn.vcpu) == @now {
    kernel.run(turn.vcpu, @now)
  } else {
    :continues
  }

  if kernel.alarm() != alarm { @alarms.set(turn.guest, kernel.alarm()) }

  if outcome is :halts {
    @host.halt(core, @now)
  } else if turn.ends == @now {
    kernel.pause(turn.vcpu, @now)
    @host.preempt(core)
  }

  @set_deadline(core)
}

fn Machine.fill_cores(edit self) {
  while @host.start_turn(@now) is some(core) {
    turn = @host.turn_on(core)
    @kernels[turn.guest].resume(turn.vcpu, @now)
    @set_deadline(core)
  }
}

fn Machine.set_deadline(edit self, core: Size) {
  deadline = @host.turns[core].map(turn => min(turn.ends, @kernels[turn.guest].deadline(turn.vcpu)))
  @deadlines.set(core, deadline)
}

fn Machine.shut_down(take self, end: Size) -> List<Results> {
  Machine { host, kernels, .. } = take self
  var results = List<Results>()
  for guest, tenant in host.shut_down(end) {
    results.push(Results {
      sheets: tenant.sheets,
      charged: tenant.account.charged,
      rounds: kernels[guest].rounds(),
    })
  }

  results
}
