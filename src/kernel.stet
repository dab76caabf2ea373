// A guest's kernel, which runs its tasks on its processors from one queue, a quantum at a time. It
// doesn't choose when its processors are on cores: it's told when each is paused and resumed.
//
// A task keeps its processor while it spins on a lock or holds one, even past its quantum.
import random
import ./mask { Mask }
import ./spinlock { Spinlock }
import ./task { Task }
import ./units { Span }
import ./workload { Action, Guest, Program }

type Processor {
  task: Size? = none,  // It's halted if it has none.
  quantum_left: Int = 0,
  is_spinning: Bool = false,
  spun: Size = 0,
  counted_to: Size = 0,  // While it runs, its task's work and quantum are as of this time.
}

data Sleeper { wakes: Size, task: Size }

pub type Kernel {
  programs: List<Program>,
  quantum: Span,
  tasks: List<Task>,
  processors: List<Processor>,
  halted: Mask,
  ready: Deque<Size> = Deque(),  // It's empty whenever a processor is halted.
  sleepers: Heap<Sleeper>,
  locks: List<Spinlock>,
}

// What came of running a processor up to its deadline.
pub data Outcome {
  halts: Bool = false,
  unblocked: Size? = none,  // A sibling that it passed a lock to, whose deadline has changed.
}

// Every processor starts halted, and every task wakes at time 0. `number` is the guest's position.
pub fn Kernel.new(guest: Guest, number: Size, seed: u64) -> Kernel {
  var tasks = List<Task>(), halted = Mask.new()
  for index, program in guest.programs {
    for _ in 0..program.tasks {
      tasks.push(Task.new(index, random.stream(seed, (number << 32) + tasks.size)))
    }
  }

  for vcpu in 0..guest.vcpus { halted.add(vcpu) }
  sleepers = Heap.of(List.filled_by(tasks.size, task => Sleeper { wakes: 0, task }), wakes_earlier)
  Kernel {
    programs: guest.programs,
    quantum: guest.quantum,
    tasks,
    processors: List.filled(guest.vcpus, Processor {}),
    halted,
    sleepers,
    locks: List.filled(guest.locks, Spinlock.new()),
  }
}

// How many times the tasks have finished their programs.
pub fn Kernel.rounds(self) -> Int { @tasks.sum(task => task.rounds) }

// The time that each processor has spent spinning, up to its last deadline or pause.
pub fn Kernel.spun(self) -> List<Size> { @processors.map(processor => processor.spun) }

// The part of all that spinning that was on a lock whose holder was paused.
pub fn Kernel.stalled(self) -> Int { @locks.sum(lock => lock.stalled) }

// When the next sleeping task wakes.
pub fn Kernel.alarm(self) -> Size? { @sleepers.peek()?.wakes }

// Wakes the task whose alarm is next. Returns the halted processor that was given it, if any was.
pub fn Kernel.ring_alarm(edit self) -> Size? {
  sleeper = @sleepers.pop(wakes_earlier) else panic("no alarm is set")
  if not @begin_next_step(sleeper.task, sleeper.wakes) { return none }
  if @halted.take_next() is some(vcpu) {
    @assign(vcpu, sleeper.task)
    return vcpu
  }

  @ready.push_back(sleeper.task)
  none
}

// The processor has been put on a core.
pub fn Kernel.resume(edit self, vcpu: Size, now: Size) {
  @processors[vcpu].counted_to = now
  @request_lock(vcpu, now)
}

// The processor has been taken off its core, at or before its deadline.
pub fn Kernel.pause(edit self, vcpu: Size, now: Size) {
  @count_time(vcpu, now)
  if @action(vcpu) is :lock(lock) { @locks[lock].pause(vcpu, now) }
}

// Whether a processor that has a task is in kernel mode, which the hardware can see.
pub fn Kernel.is_in_kernel_mode(self, vcpu: Size) -> Bool { @action(vcpu) is :syscall | :lock(_) }

// Who holds the lock that a processor's step needs. This is for scoring the host's guesses.
pub fn Kernel.lock_holder(self, vcpu: Size) -> Size? {
  if @action(vcpu) is :lock(lock) { @locks[lock].holder } else { none }
}

// When a running processor's step or quantum will end, if it stays on its core. It has no deadline
// while it spins.
pub fn Kernel.deadline(self, vcpu: Size) -> Size? {
  processor = @processors[vcpu]
  if processor.is_spinning { return none }
  task = @tasks[processor.current()]
  if task.action is :lock(_) { return processor.counted_to + task.work_left }
  processor.counted_to + min(task.work_left, processor.quantum_left)
}

// Handles a running processor's deadline, which is now.
pub fn Kernel.run(edit self, vcpu: Size, now: Size) -> Outcome {
  @count_time(vcpu, now)
  task = @processors[vcpu].current()
  var outcome = Outcome {}, is_awake = true
  if @tasks[task].work_left == 0 {
    outcome.unblocked = @release_lock(vcpu, now)
    is_awake = @begin_next_step(task, now)
  }

  if not is_awake or @processors[vcpu].quantum_left <= 0 {
    if is_awake { @ready.push_back(task) }
    outcome.halts = not @switch_task(vcpu)
  }

  if not outcome.halts { @request_lock(vcpu, now) }
  outcome
}

// If a running processor's step needs a lock, it takes that lock or starts to spin.
fn Kernel.request_lock(edit self, vcpu: Size, now: Size) {
  :lock(lock) = @action(vcpu) else return
  @processors[vcpu].is_spinning = not @locks[lock].request(vcpu, now)
}

// If the step that's ending held a lock, this releases it, and returns the spinner that got it.
fn Kernel.release_lock(edit self, vcpu: Size, now: Size) -> Size? {
  :lock(lock) = @action(vcpu) else return none
  sibling = try @locks[lock].release(vcpu)
  @count_time(sibling, now)
  @processors[sibling].is_spinning = false
  sibling
}

// Returns false if that step is a sleep, which the task has then begun.
fn Kernel.begin_next_step(edit self, task: Size, now: Size) -> Bool {
  @tasks[task].advance(@programs)
  if @tasks[task].action is not :sleep { return true }
  @sleepers.push(Sleeper { wakes: now + @tasks[task].work_left, task }, wakes_earlier)
  false
}

// Returns false if no task was ready, and the processor has halted.
fn Kernel.switch_task(edit self, vcpu: Size) -> Bool {
  if @ready.pop_front() is some(task) {
    @assign(vcpu, task)
    return true
  }

  @processors[vcpu].task = none
  @halted.add(vcpu)
  false
}

fn Kernel.assign(edit self, vcpu: Size, task: Size) {
  @processors[vcpu].task = task
  @processors[vcpu].quantum_left = @quantum
}

fn Kernel.count_time(edit self, vcpu: Size, now: Size) {
  edit processor = @processors[vcpu]
  elapsed = now - processor.counted_to
  processor.counted_to = now
  processor.quantum_left -= elapsed
  if processor.is_spinning {
    processor.spun += elapsed
  } else {
    @tasks[processor.current()].work_left -= elapsed
  }
}

fn Kernel.action(self, vcpu: Size) -> Action { @tasks[@processors[vcpu].current()].action }

fn Processor.current(self) -> Size { @task else panic("a halted processor doesn't run") }

fn wakes_earlier(a: Sleeper, b: Sleeper) -> Bool { (a.wakes, a.task) < (b.wakes, b.task) }
