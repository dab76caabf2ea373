// A guest's kernel, which runs its tasks on its processors from one queue, a quantum at a time. It
// doesn't choose when its processors are on cores: it's told when each is paused and resumed.
//
// A task keeps its processor while it spins on a lock or holds one, even past its quantum.
//
// Nothing disturbs a processor that isn't spinning until its task's leg, its quantum or its turn
// ends. That's its deadline.
import ./agenda { Agenda }
import ./instant { Instant, microsecond, no_event }
import ./mask { Mask }
import ./spinlock { Spinlock }
import ./task { Place, Tasks }
import ./workload { Workload }

// Its instants are on its last core, and are moved on when it's resumed.
type Processor {
  place: Place = Place.unused(),  // Its task's, unless it's halted.
  leg_ends: Instant = 0,          // This is in the past while it spins.
  release: Instant = 0,           // It holds a lock until then.
  held_lock: Size = 0,
  quantum_ends: Instant = 0,
  turn_ends: Instant = 0,  // or when it was paused
}

// A task that isn't on a processor, and how much of its leg is left.
data Parked { place: Place, work_left: Int = 0 }

data Sleeper { wakes: Instant, task: Size }

pub type Kernel {
  // When a task next wakes or a lock is next handed over.
  pub readonly next_event: Instant,
  quantum: Int,
  tasks: Tasks,
  parked: List<Parked>,  // It's out of date for a task that's on a processor.
  processors: List<Processor>,
  locks: List<Spinlock>,
  handovers: Agenda,  // of the locks
  halted: Mask,
  ready: Deque<Size> = Deque(),  // It's empty whenever a processor is halted.
  sleepers: Heap<Sleeper>,
}

// What a processor that's on a core does next.
pub type Outcome = works(deadline: Instant) | spins | halts

// Every processor starts halted, and every task wakes at time 0. `number` is the guest's position.
pub fn Kernel.new(workload: Workload, number: Size) -> Kernel {
  guest = workload.guests[number]
  (tasks, places) = Tasks.boot(workload, number)
  var halted = Mask.new(), handovers = Agenda.new(guest.locks)
  for vcpu in 0..guest.vcpus { halted.add(vcpu) }
  for lock in 0..guest.locks { handovers.add(lock) }

  // With a processor for each task, none is ever in the queue, so a quantum's end changes nothing.
  quantum = if places.size > guest.vcpus { guest.quantum } else { workload.duration + 1 }
  sleepers = Heap.of(List.filled_by(places.size, task => Sleeper { wakes: 0, task }), wakes_earlier)
  Kernel {
    next_event: if places.is_empty() { no_event } else { 0 },
    quantum: quantum * microsecond,
    tasks,
    parked: places.map(place => Parked { place }),
    processors: List.filled(guest.vcpus, Processor {}),
    locks: List.filled(guest.locks, Spinlock.new()),
    handovers,
    halted,
    sleepers,
  }
}

// How many times the tasks have finished their programs. No processor may be on a core.
pub fn Kernel.rounds(self) -> Int {
  var tasks = copy @parked
  for sleeper in @sleepers.unordered() { tasks[sleeper.task].work_left = microsecond }
  for vcpu, processor in @processors {
    if not @halted.has(vcpu) {
      tasks[processor.place.task] = processor.park(processor.turn_ends)
    }
  }

  tasks.sum(task => @tasks.rounds(task.place, task.work_left))
}

// The time that processors have spent spinning on a lock whose holder was paused.
pub fn Kernel.stalled(self) -> Int { @locks.sum(lock => lock.stalled) }

// Whether a paused processor is in kernel mode, which the hardware can see.
pub fn Kernel.is_in_kernel_mode(self, vcpu: Size) -> Bool {
  processor = @processors[vcpu]
  now = processor.turn_ends
  processor.is_spinning(now)
    or processor.holds_lock(now)
    or @tasks.is_in_syscall(processor.place, processor.leg_ends - now)
}

// The paused sibling that holds a spinner's lock. This is for scoring the host's guesses.
pub fn Kernel.paused_holder(self, vcpu: Size) -> Size? { @locks[@wanted_lock(vcpu)].paused_holder }

// Wakes the task whose alarm is next. Returns the halted processor that was given it, if any was.
pub fn Kernel.ring_alarm(edit self) -> Size? {
  Sleeper { wakes, task } = @sleepers.pop(wakes_earlier) else panic("no alarm is set")
  @find_next_event()
  if @tasks.next_action(@parked[task].place) is :sleep {
    @sleep(task, wakes)
  } else if @halted.take_next() is some(vcpu) {
    @processors[vcpu] = Processor { place: @parked[task].place, quantum_ends: @quantum }
    return vcpu
  } else {
    @ready.push_back(task)
  }

  none
}

// Makes the next handover. Returns the spinner that got the lock, and its deadline.
pub inline fn Kernel.hand_over(edit self) -> (Size, Instant) {
  first = @handovers.first()
  edit lock = @locks[first.member]
  vcpu = lock.hand_over()
  edit processor = @processors[vcpu]
  now = instant.on_core_of(first.due, processor.turn_ends)
  lock.hold_until(processor.take_lock(edit @tasks, first.member, now))
  deadline = processor.deadline()
  @plan_handover(first.member)
  (vcpu, deadline)
}

// The processor has been put on a core at the instant `loaded`, and will be there until its turn
// ends, unless it halts or spins.
pub inline fn Kernel.resume(edit self, vcpu: Size, loaded: Instant, turn_ends: Instant) -> Outcome {
  now = instant.on_core_of(loaded, turn_ends)
  edit processor = @processors[vcpu]
  delay = now - processor.turn_ends
  processor.leg_ends += delay
  processor.release += delay
  processor.turn_ends = turn_ends
  processor.quantum_ends += delay
  if processor.holds_lock(now) {
    lock = processor.held_lock
    @locks[lock].resume_holder(now)
    @locks[lock].hold_until(processor.release)
    @plan_handover(lock)
  }

  @continue_task(vcpu, now, loaded)
}

// The processor has been taken off its core. If its deadline is now, it has been run first.
pub inline fn Kernel.pause(edit self, vcpu: Size, now: Instant) {
  edit processor = @processors[vcpu]
  processor.turn_ends = now
  if processor.holds_lock(now) {
    lock = processor.held_lock
    @locks[lock].pause_holder(vcpu, now)
    @plan_handover(lock)
  } else if processor.is_spinning(now) {
    lock = @wanted_lock(vcpu)
    @locks[lock].pause_spinner(vcpu, now)
    @plan_handover(lock)
  }
}

// A short cut for `run`, in the commonest case: the processor has just come to a lock, with time to
// spare. In any other, it does nothing.
pub inline fn Kernel.try_lock(edit self, vcpu: Size, now: Instant) -> Outcome? {
  processor = @processors[vcpu]
  if now != processor.leg_ends or now >= processor.quantum_ends or now >= processor.turn_ends {
    return none
  }

  :lock(lock) = @tasks.next_action(processor.place) else return none
  @request_lock(vcpu, lock, now, now)
}

// Handles a running processor's deadline, which is now.
pub inline fn Kernel.run(edit self, vcpu: Size, now: Instant) -> Outcome {
  processor = @processors[vcpu]
  task = processor.place.task
  sleeps = now == processor.leg_ends and @tasks.next_action(processor.place) is :sleep
  if sleeps or now >= processor.quantum_ends {
    @parked[task] = processor.park(now)
    if sleeps { @sleep(task, now) } else { @ready.push_back(task) }
    if not @switch_task(vcpu, now) { return :halts }
  }

  @continue_task(vcpu, now, now)
}

// Returns false if no task was ready, and the processor has halted.
inline fn Kernel.switch_task(edit self, vcpu: Size, now: Instant) -> Bool {
  task = @ready.pop_front() else {
    @halted.add(vcpu)
    return false
  }

  edit processor = @processors[vcpu]
  processor.place = @parked[task].place
  processor.leg_ends = now + @parked[task].work_left
  processor.quantum_ends = now + @quantum
  true
}

// Begins the task's next leg if it has finished the last. It finds a lock as it is at the instant
// `asked`, which is in the same microsecond as `now`.
inline fn Kernel.continue_task(edit self, vcpu: Size, now: Instant, asked: Instant) -> Outcome {
  edit processor = @processors[vcpu]
  if processor.leg_ends <= now {
    if @tasks.next_action(processor.place) is :lock(lock) {
      return @request_lock(vcpu, lock, now, asked)
    }

    processor.leg_ends = now + @tasks.begin_leg(edit processor.place).1
  }

  :works(processor.deadline())
}

inline fn Kernel.request_lock(
  edit self,
  vcpu: Size,
  number: Size,
  now: Instant,
  asked: Instant,
) -> Outcome {
  edit lock = @locks[number]
  if lock.is_free(asked) {
    edit processor = @processors[vcpu]
    lock.hold_until(processor.take_lock(edit @tasks, number, now))
    return :works(processor.deadline())
  }

  lock.add_spinner(vcpu, now)
  @plan_handover(number)
  :spins
}

// Begins a parked task's next leg, which is a sleep.
fn Kernel.sleep(edit self, task: Size, now: Instant) {
  wakes = instant.of_alarm(instant.time(now)) + @tasks.begin_leg(edit @parked[task].place).1
  @sleepers.push(Sleeper { wakes, task }, wakes_earlier)
  @next_event = min(@next_event, wakes)
}

inline fn Kernel.plan_handover(edit self, lock: Size) {
  @handovers.set(lock, @locks[lock].next_handover())
  @find_next_event()
}

inline fn Kernel.find_next_event(edit self) {
  @next_event = min(@handovers.first().due, @sleepers.peek()?.wakes else no_event)
}

fn Kernel.wanted_lock(self, vcpu: Size) -> Size {
  :lock(lock) =
    @tasks.next_action(@processors[vcpu].place) else panic("the processor isn't spinning")
  lock
}

// Begins a leg that starts with this lock, and returns when it will be released.
inline fn Processor.take_lock(edit self, edit tasks: Tasks, lock: Size, now: Instant) -> Instant {
  (hold, length) = tasks.begin_leg(edit @place)
  (@held_lock, @release, @leg_ends) = (lock, now + hold, now + length)
  @quantum_ends = max(@quantum_ends, @release)  // The task can't be switched while it's held.
  @release
}

fn Processor.deadline(self) -> Instant { min(@leg_ends, min(@quantum_ends, @turn_ends)) }

fn Processor.holds_lock(self, now: Instant) -> Bool { now < @release }

// Once a processor has been run, only a lock can have kept it from beginning another leg.
fn Processor.is_spinning(self, now: Instant) -> Bool { @leg_ends <= now }

fn Processor.park(self, now: Instant) -> Parked {
  Parked { place: @place, work_left: max(@leg_ends - now, 0) }
}

fn wakes_earlier(a: Sleeper, b: Sleeper) -> Bool { (a.wakes, a.task) < (b.wakes, b.task) }
