// A guest's kernel, which runs its tasks on its processors from one queue, a quantum at a time. It
// doesn't choose when its processors are on cores: it's told when each is paused and resumed.
import random
import ./mask { Mask }
import ./task { Task }
import ./units { Span }
import ./workload { Guest, Program }

type Processor {
  task: Size? = none,  // It's halted if it has none.
  quantum_left: Int = 0,
  counted_to: Size = 0,  // While it runs, its task's work and quantum are as of this time.
}

data Sleeper { wakes: Size, task: Size }

pub type Kernel {
  programs: List<Program>,
  quantum: Span,
  tasks: List<Task>,
  processors: List<Processor>,
  halted: Mask,
  ready: Deque<Size> = Deque(),  // It's empty whenever a processor is halted.
  sleepers: Heap<Sleeper>,
}

// What came of running a processor up to its deadline.
pub type Outcome = continues | halts

// Every processor starts halted, and every task wakes at time 0. `number` is the guest's position.
pub fn Kernel.new(guest: Guest, number: Size, seed: u64) -> Kernel {
  var tasks = List<Task>(), halted = Mask.new()
  for index, program in guest.programs {
    for _ in 0..program.tasks {
      tasks.push(Task.new(index, random.stream(seed, (number << 32) + tasks.size)))
    }
  }

  for vcpu in 0..guest.vcpus { halted.add(vcpu) }
  sleepers = Heap.of(List.filled_by(tasks.size, task => Sleeper { wakes: 0, task }), wakes_earlier)
  Kernel {
    programs: guest.programs,
    quantum: guest.quantum,
    tasks,
    processors: List.filled(guest.vcpus, Processor {}),
    halted,
    sleepers,
  }
}

// How many times the tasks have finished their programs.
pub fn Kernel.rounds(self) -> Int { @tasks.sum(task => task.rounds) }

// When the next sleeping task wakes.
pub fn Kernel.alarm(self) -> Size? { @sleepers.peek()?.wakes }

// Wakes the task whose alarm is next. Returns the halted processor that was given it, if any was.
pub fn Kernel.ring_alarm(edit self) -> Size? {
  sleeper = @sleepers.pop(wakes_earlier) else panic("no alarm is set")
  if not @begin_next_step(sleeper.task, sleeper.wakes) { return none }
  if @halted.take_next() is some(vcpu) {
    @assign(vcpu, sleeper.task)
    return vcpu
  }

  @ready.push_back(sleeper.task)
  none
}

// The processor has been put on a core.
pub fn Kernel.resume(edit self, vcpu: Size, now: Size) { @processors[vcpu].counted_to = now }

// The processor has been taken off its core, at or before its deadline.
pub fn Kernel.pause(edit self, vcpu: Size, now: Size) { @count_time(vcpu, now) }

// When a running processor's step or quantum will end, if it stays on its core.
pub fn Kernel.deadline(self, vcpu: Size) -> Size {
  processor = @processors[vcpu]
  processor.counted_to + min(@tasks[processor.current()].work_left, processor.quantum_left)
}

// Handles a running processor's deadline, which is now.
pub fn Kernel.run(edit self, vcpu: Size, now: Size) -> Outcome {
  @count_time(vcpu, now)
  task = @processors[vcpu].current()
  if @tasks[task].work_left == 0 and not @begin_next_step(task, now) { return @switch_task(vcpu) }

  if @processors[vcpu].quantum_left > 0 { return :continues }
  @ready.push_back(task)
  @switch_task(vcpu)
}

// Returns false if that step is a sleep, which the task has then begun.
fn Kernel.begin_next_step(edit self, task: Size, now: Size) -> Bool {
  @tasks[task].advance(@programs)
  if @tasks[task].action is not :sleep { return true }
  @sleepers.push(Sleeper { wakes: now + @tasks[task].work_left, task }, wakes_earlier)
  false
}

fn Kernel.switch_task(edit self, vcpu: Size) -> Outcome {
  if @ready.pop_front() is some(task) {
    @assign(vcpu, task)
    return :continues
  }

  @processors[vcpu].task = none
  @halted.add(vcpu)
  :halts
}

fn Kernel.assign(edit self, vcpu: Size, task: Size) {
  @processors[vcpu].task = task
  @processors[vcpu].quantum_left = @quantum
}

fn Kernel.count_time(edit self, vcpu: Size, now: Size) {
  edit processor = @processors[vcpu]
  elapsed = now - processor.counted_to
  processor.counted_to = now
  processor.quantum_left -= elapsed
  @tasks[processor.current()].work_left -= elapsed
}

fn Processor.current(self) -> Size { @task else panic("a halted processor doesn't run") }

fn wakes_earlier(a: Sleeper, b: Sleeper) -> Bool { (a.wakes, a.task) < (b.wakes, b.task) }
