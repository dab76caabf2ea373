// The simulated server, which joins the host's scheduler to the guests' virtual machines. It jumps
// from each event to the next. Within one microsecond, the guests' alarms ring, then the cores are
// served in order, and then the free cores are filled.
//
// A steady guest may be detached. Its turns are then only written in a schedule, and always run to
// their ends.
import ./agenda { Agenda }
import ./host { Host, Lease }
import ./instant { Instant, no_event }
import ./results { Event, Results, are_settled }
import ./units { Span }
import ./vm { Vm }
import ./workload { Workload }

pub type Machine {
  host: Host,
  vms: List<Box<Vm>?>,  // It's none for a guest that's detached.
  agenda: Agenda,       // When each attached guest's next event is.
  // When the detached guests' turns end. All turns are equally long, so the times are in order.
  turn_ends: Deque<Instant> = Deque(),
  slice: Span,
  duration: Span,
  next_time: Size = 0,                     // The next microsecond in which anything happens.
  pub readonly has_donated: Bool = false,  // Whether any attached guest has.
}

// The turns that detached guests start in a stretch of time.
pub data Schedule {
  starts: List<List<Instant>>,  // For each guest, the times and the cores, in order.
  until: Int = 0,               // The stretch's last microsecond.
}

pub fn Schedule.new(guests: Size) -> Schedule {
  Schedule { starts: List.filled_by(guests, _ => List<Instant>()) }
}

pub fn Machine.new(workload: Workload, donates: Bool, is_detached: [Bool]) -> Machine {
  leases = workload.guests.map(guest => Lease { vcpus: guest.vcpus, weight: guest.weight })
  var machine = Machine {
    host: Host.new(workload.cores, workload.slice, leases),
    vms: List.filled_by(leases.size, _ => none),
    agenda: Agenda.new(leases.size),
    slice: workload.slice,
    duration: workload.duration,
  }

  for number, guest in workload.guests {
    if is_detached[number] {
      for _ in 0..guest.most_busy_vcpus() { machine.host.wake(number) }
    } else {
      vm = Vm.new(workload, number, donates)
      machine.agenda.add(number)
      machine.agenda.set(number, vm.next_event())
      machine.attach(number, Box.of(vm))
    }
  }

  machine
}

// A detached guest has to come back when the run is over, to be shut down.
pub fn Machine.attach(edit self, guest: Size, take vm: Box<Vm>) { @vms[guest] = vm }

// Carries on until the run is over or about this many turns have started, and fills the schedule
// afresh. It passes the attached guests' events to `observe`.
pub fn Machine.run<E>(edit self, edit schedule: Schedule, turns: Size, observe: fn(Event) fails E) {
  require turns > 0

  for edit starts in schedule.starts { starts.clear() }
  var started = 0
  while started < turns {
    now = @next_time
    schedule.until = now
    while @agenda.first().due < instant.end_of(now) {
      if @step() is some(event) { observe(event) }
    }

    while @next_turn_end() < instant.end_of(now) {
      @host.preempt(instant.core(@next_turn_end()))
      @turn_ends.pop_front()
    }

    if now == @duration { return }
    while @host.start_turn(now) is some(core) {
      guest = @host.turn_on(core).guest
      if edit @vms[guest] is some(vm) {
        vcpu = vm.start_turn(core, now)
        vm.run_unnoticed()
        @agenda.set(guest, vm.next_event())
        observe(Event { time: now, core, guest, vcpu, change: :starts })
      } else {
        schedule.starts[guest].push(instant.on_core(now, core))
        @turn_ends.push_back(instant.on_core(now + @slice, core))
      }

      started += 1
    }

    @next_time = min(instant.time(min(@agenda.first().due, @next_turn_end())), @duration)
  }
}

fn Machine.next_turn_end(self) -> Instant { @turn_ends.first() else no_event }

// Handles the attached guests' next event.
fn Machine.step(edit self) -> Event? {
  first = @agenda.first()
  (guest, time, core) = (first.member, instant.time(first.due), instant.core(first.due))
  edit vm = @vms[guest] else panic("a detached guest has no events here")
  notice = vm.step()
  @agenda.set(guest, vm.next_event())
  :changes(vcpu, change) = (try notice) else {
    @host.wake(guest)
    return none
  }

  if change is :halts { @host.halt(core, time) }
  if change is :is_preempted { @host.preempt(core) }
  if change is :donates(_, _) { @has_donated = true }
  Event { time, core, guest, vcpu, change }
}

pub fn Machine.shut_down(edit self, end: Size) -> List<Results> {
  claim are_settled(result, end)

  var results = List<Results>()
  for guest, charged in @host.shut_down(end) {
    var vm = @vms[guest].take() else panic("a guest is still detached")
    results.push(vm.shut_down(end, charged))
  }

  results
}
