// One guest's virtual machine: the simulated hardware that joins its kernel to the host's record of
// its processors. It needs to know nothing about the other guests but when its own turns start.
import ./agenda { Agenda }
import ./instant { Instant, no_event }
import ./kernel { Kernel }
import ./results { Change, Guesses, Results }
import ./tenant { Tenant }
import ./units { Span }
import ./workload { Workload }

pub type Vm {
  kernel: Kernel,
  tenant: Tenant,
  deadlines: Agenda,  // When each processor that's on a core next needs attention.
  cores: List<Size>,  // Where each processor last ran.
  slice: Span,
  spin_window: Span?,  // It's none if the host isn't told about spinning.
  guesses: Guesses = Guesses {},
}

// What the host hears of an event.
pub type Notice = wakes | changes(vcpu: Size, change: Change)

// `number` is the guest's position.
pub fn Vm.new(workload: Workload, number: Size, donates: Bool) -> Vm {
  guest = workload.guests[number]
  Vm {
    kernel: Kernel.new(guest, number, workload.seed),
    tenant: Tenant.new(guest.vcpus),
    deadlines: Agenda.new(guest.vcpus),
    cores: List.filled(guest.vcpus, Size(0)),
    slice: workload.slice,
    spin_window: if donates { workload.spin_window } else { none },
  }
}

pub fn Vm.next_event(self) -> Instant { min(@alarm(), @deadlines.first().due) }

fn Vm.alarm(self) -> Instant {
  if @kernel.alarm() is some(time) { instant.of_alarm(time) } else { no_event }
}

// Handles the next event.
pub fn Vm.step(edit self) -> Notice? {
  first = @deadlines.first()
  if @alarm() < first.due {
    now = instant.time(@alarm())
    @tenant.wake(try @kernel.ring_alarm(), now)
    return :wakes
  }

  :changes(first.member, try @serve(first.member, instant.time(first.due)))
}

// The host has given the guest this core. Returns the processor that's put on it.
pub fn Vm.start_turn(edit self, core: Size, now: Size) -> Size {
  vcpu = @tenant.start_turn(now, @slice)
  @resume(vcpu, core, now)
  vcpu
}

// A processor has reached the end of a step, a quantum, its turn or a window of spinning.
fn Vm.serve(edit self, vcpu: Size, now: Size) -> Change? {
  deadline = @kernel.deadline(vcpu)
  if deadline == now {
    outcome = @kernel.run(vcpu, now)
    if outcome.unblocked is some(sibling) { @set_deadline(sibling, now) }
    if outcome.halts {
      @deadlines.remove(vcpu)
      @tenant.halt(vcpu, now)
      return :halts
    }
  }

  if @tenant.turn_ends(vcpu) == now {
    @pause(vcpu, now)
    @tenant.preempt(vcpu, @kernel.is_in_kernel_mode(vcpu), now)
    return :is_preempted
  }

  @set_deadline(vcpu, now)
  if deadline is none { @exit_on_spin(vcpu, now) } else { none }
}

fn Vm.exit_on_spin(edit self, vcpu: Size, now: Size) -> Change? {
  @guesses.exits += 1
  sibling = try @tenant.donate(vcpu, now)

  // The choice has been made. The score goes to the report, and the host never learns it.
  is_hit = @kernel.lock_holder(vcpu) == sibling
  @guesses.donations += 1
  @guesses.hits += Int(is_hit)
  @pause(vcpu, now)
  @resume(sibling, @cores[vcpu], now)
  :donates(sibling, is_hit)
}

fn Vm.pause(edit self, vcpu: Size, now: Size) {
  @kernel.pause(vcpu, now)
  @deadlines.remove(vcpu)
}

fn Vm.resume(edit self, vcpu: Size, core: Size, now: Size) {
  @cores[vcpu] = core
  @kernel.resume(vcpu, now)
  @deadlines.add(vcpu)
  @set_deadline(vcpu, now)
}

// The processor has just changed what it's doing or been through an exit, so if it's spinning, its
// window starts now.
fn Vm.set_deadline(edit self, vcpu: Size, now: Size) {
  turn_ends = @tenant.turn_ends(vcpu)
  due = @kernel.deadline(vcpu) else @spin_window.map(window => Size(now + window)) else turn_ends
  @deadlines.set(vcpu, instant.on_core(min(due, turn_ends), @cores[vcpu]))
}

// Ends the run. `charged` is what the host took from the guest's account.
pub fn Vm.shut_down(take self, end: Size, charged: Int) -> Results {
  tested claim tenant.is_settled(result.sheets, result.charged, end)

  var kernel = take @kernel, books = take @tenant
  for vcpu, sheet in books.sheets {
    if sheet.state is :running(_) { kernel.pause(vcpu, end) }
  }

  books.shut_down(end)
  if charged != books.paid {
    panic("a guest's account doesn't match its processors' turns")
  }

  Results {
    sheets: books.sheets,
    spun: kernel.spun(),
    stalled: kernel.stalled(),
    charged,
    rounds: kernel.rounds(),
    guesses: @guesses,
  }
}
