import ./parser

// In these tests, each processor runs on the core with its own number.
fn at(time: Int, vcpu: Int = 0) -> Instant { instant.on_core(time, vcpu) }

// Boots a guest, from its lines in a workload, and leaves its processors paused.
fn boot(lines: Str) -> Kernel {
  var kernel = Kernel.new(parser.parse("cores 2\nduration 1s\nguest a {lines}"), 0)
  while kernel.next_event == 0 { _ = kernel.ring_alarm() }
  kernel
}

fn Kernel.start(edit self, vcpu: Size, now: Int = 0, until: Int = 1000) -> Outcome {
  @resume(vcpu, instant.end_of(now), at(until, vcpu))
}

test "tasks take turns on a processor, a quantum at a time" {
  var kernel = boot("quantum 10us\ntasks 2: compute 15us")
  expect kernel.start(0) == :works(at(10)) and kernel.processors[0].task_number == 0
  for (now, task, rounds) in [(10, 1, 0), (20, 0, 1), (30, 1, 2)] {
    expect kernel.run(0, at(now)) == :works(at(now + 10))
    expect kernel.processors[0].task_number == task and kernel.rounds() == rounds
  }
}

test "a paused processor makes no progress, and uses none of its quantum" {
  var kernel = boot("quantum 10us\ntasks 1: compute 15us, sleep 1s\ntasks 1: sleep 1s")
  expect kernel.start(0, until: 4) == :works(at(4)) and kernel.run(0, at(4)) == :works(at(4))
  kernel.pause(0, at(4))
  expect kernel.start(0, 100) == :works(at(106))
  expect kernel.run(0, at(106)) == :works(at(111))
}

test "a processor halts when its task sleeps, until the task wakes" {
  var kernel = boot("\ntasks 1: syscall 5us, sleep 20us, sleep 3us")
  expect kernel.start(0) == :works(at(5)) and kernel.run(0, at(5)) == :halts
  expect kernel.next_event == instant.of_alarm(25) and kernel.rounds() == 0
  expect kernel.ring_alarm() is none and kernel.next_event == instant.of_alarm(28)
  expect kernel.ring_alarm() == 0 and kernel.next_event == no_event and kernel.rounds() == 1
}

test "a lock's holder and its spinner keep their processors past the quantum" {
  var kernel = boot("vcpus 2 quantum 5us\ntasks 3: lock x 20us")
  expect kernel.start(0) == :works(at(20)) and kernel.start(1) == :spins
  expect kernel.next_event == at(20) and kernel.hand_over() == (1, at(40, 1))
  expect kernel.run(0, at(20)) == :spins
  expect kernel.processors.map(processor => processor.task_number) == [2, 1]
}

test "a processor that's alone runs through its locks, until it might hold one as a turn starts" {
  var kernel = boot("vcpus 2\ntasks 2: compute 10us, lock x 5us")
  kernel.expect_turn(instant.end_of(44))
  expect kernel.start(0) == :works(at(40)) and kernel.rounds() == 2
}

test "a processor isn't alone while a paused sibling holds a lock" {
  var kernel = boot("vcpus 2\ntasks 2: compute 10us, lock x 5us")
  kernel.expect_turn(instant.end_of(20))
  expect kernel.start(0, until: 12) == :works(at(10)) and kernel.run(0, at(10)) == :works(at(12))
  kernel.pause(0, at(12))
  kernel.expect_turn(instant.end_of(500))
  expect kernel.start(1, 20) == :works(at(30, 1)) and kernel.run(1, at(30, 1)) == :spins
}

fn Kernel.interrupt(edit self, vcpu: Size, now: Int) {
  @cut_turn(vcpu, at(now, vcpu))
  @pause(vcpu, instant.end_of(now))
}

// Runs the first processor from one time to another, with a turn that would last until `until`.
fn Kernel.work(edit self, from: Int, to: Int, until: Int) {
  var outcome = @start(0, from, until)
  while outcome is :works(deadline) and deadline <= at(to) {
    outcome = @run(0, deadline)
    if deadline == at(until) { return }
  }
}

type Cut = Int where 1 <= it <= 999

test "a turn that's cut short leaves its task just as a shorter turn would" (cut: Cut) {
  program = "\ntasks 1: compute 1us..30us, syscall 1us..9us"
  var interrupted = boot(program), preempted = boot(program)
  interrupted.work(0, cut, until: 1000)
  interrupted.interrupt(0, cut)
  preempted.work(0, cut, until: cut)
  preempted.pause(0, at(cut))
  expect interrupted.rounds() == preempted.rounds()
  expect interrupted.is_in_kernel_mode(0) == preempted.is_in_kernel_mode(0)
  interrupted.work(2000, 9000, until: 9000)
  preempted.work(2000, 9000, until: 9000)
  expect interrupted.rounds() == preempted.rounds()
  expect interrupted.is_in_kernel_mode(0) == preempted.is_in_kernel_mode(0)
}

type Stint = Int where 0 <= it <= 5000

test "an interruption undoes little more work than it keeps, however long the turn" (
  stints: [Stint; 4],
  is_alone: Bool,
) {
  steps = each("compute 1us", "compute 1us..9us, syscall 2us", "syscall 1us, lock x 1us..3us")
  var kernel = boot("quantum 1s\ntasks {each(1, 2)}: {steps}"), now = 0
  if is_alone { kernel.expect_turn(instant.end_of(1_000_000)) }
  for stint in stints {
    before = kernel.rounds()
    kernel.work(now, now + stint, until: 1_000_000)
    planned = kernel.rounds()
    now += stint
    kernel.interrupt(0, now)
    expect planned - kernel.rounds() <= kernel.rounds() - before + 100
  }
}

test "a holder that's interrupted, even at once, keeps its lock for the rest of its step" {
  cut = each(0, 19)
  var kernel = boot("vcpus 2\ntasks 2: lock x 20us, compute 1s")
  _ = kernel.start(0)
  expect kernel.start(1) == :spins and kernel.next_event == at(20)
  kernel.interrupt(0, cut)
  expect kernel.next_event == no_event and kernel.is_in_kernel_mode(0)
  _ = kernel.start(0, 100)
  expect kernel.next_event == at(120 - cut) and kernel.stalled() == 100 - cut
}

test "a processor isn't run ahead past the end of the run" {
  var kernel = boot("\ntasks 1: compute 250ms")
  _ = kernel.start(0, until: 5_000_000)
  expect kernel.rounds() == 4
}

test "a step's length can be either end of its range, and nothing outside it" {
  var kernel = boot("\ntasks 1: lock x 3us..5us"), now = 0, lengths = Set<Int>()
  var outcome = kernel.start(0)
  for _ in 0..100 {
    :works(deadline) = outcome else panic("nobody else wants the lock")
    lengths.add(instant.time(deadline) - now)
    now = instant.time(deadline)
    outcome = kernel.run(0, deadline)
  }

  expect lengths == Set.of([3, 4, 5])
}

test "each task of each guest draws its own lengths" {
  guests = ["a", "b", "c"].map(name => "guest {name}\ntasks 2: compute 1us..1000s\n").join("")
  workload = parser.parse("cores 1\nduration 1s\n{guests}")
  var lengths = Set<Int>()
  for number in 0..3 {
    var kernel = Kernel.new(workload, number)
    for task in 0..2 { lengths.add(kernel.tasks[task].begin_step(kernel.lines)) }
  }

  expect lengths.size == 6
}
