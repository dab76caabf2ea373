// The simulated server, which joins the host's scheduler to the guests' virtual machines. It jumps
// from each event to the next. Within one microsecond, the guests' alarms ring, then the cores are
// served in order, and then the free cores are filled.
import ./agenda { Agenda }
import ./host { Host, Lease }
import ./instant
import ./results { Event, Results }
import ./tenant
import ./vm { Vm }
import ./workload { Workload }

type Machine {
  host: Host,
  vms: List<Vm>,
  agenda: Agenda,  // When each guest's next event is.
}

pub fn simulate(workload: Workload, donates: Bool) -> List<Results> {
  tested claim every guest in result {
    tenant.is_settled(guest.sheets, guest.charged, workload.duration)
  }

  simulate_with(workload, donates, _ => {})
}

// Also passes each event to `observe`, as it happens.
pub fn simulate_with<E>(
  workload: Workload,
  donates: Bool,
  observe: fn(Event) fails E,
) -> List<Results> {
  tested claim if succeeds {
    every guest in result {
      tenant.is_settled(guest.sheets, guest.charged, workload.duration)
    }
  }

  var machine = Machine.new(workload, donates)
  loop {
    now = instant.time(machine.agenda.first().due)
    if now > workload.duration { break }
    while machine.agenda.first().due < instant.end_of(now) {
      if machine.step() is some(event) { observe(event) }
    }

    if now == workload.duration { break }
    while machine.fill_core(now) is some(event) { observe(event) }
  }

  machine.shut_down(workload.duration)
}

fn Machine.new(workload: Workload, donates: Bool) -> Machine {
  leases = workload.guests.map(guest => Lease { vcpus: guest.vcpus, weight: guest.weight })
  vms = List.filled_by(leases.size, number => Vm.new(workload, number, donates))
  var agenda = Agenda.new(vms.size)
  for guest, vm in vms {
    agenda.add(guest)
    agenda.set(guest, vm.next_event())
  }

  Machine { host: Host.new(workload.cores, workload.slice, leases), vms, agenda }
}

// Handles the next event.
fn Machine.step(edit self) -> Event? {
  first = @agenda.first()
  (guest, time, core) = (first.member, instant.time(first.due), instant.core(first.due))
  notice = @vms[guest].step()
  @agenda.set(guest, @vms[guest].next_event())
  :changes(vcpu, change) = (try notice) else {
    @host.wake(guest)
    return none
  }

  if change is :halts { @host.halt(core, time) }
  if change is :is_preempted { @host.preempt(core) }
  Event { time, core, guest, vcpu, change }
}

// Starts one turn, if a core is free and a processor is waiting.
fn Machine.fill_core(edit self, now: Size) -> Event? {
  core = try @host.start_turn(now)
  guest = @host.turn_on(core).guest
  vcpu = @vms[guest].start_turn(core, now)
  @agenda.set(guest, @vms[guest].next_event())
  Event { time: now, core, guest, vcpu, change: :starts }
}

fn Machine.shut_down(take self, end: Size) -> List<Results> {
  tested claim every guest in result { tenant.is_settled(guest.sheets, guest.charged, end) }

  charges = @host.shut_down(end)
  var results = List<Results>()
  for guest, vm in take @vms { results.push(vm.shut_down(end, charges[guest])) }
  results
}
