import ./parser

// Boots a guest, from its lines in a workload, and resumes each processor that gets a task.
fn boot(lines: Str) -> Kernel {
  var kernel = Kernel.new(parser.parse("cores 1\nduration 1s\nguest a {lines}").guests[0], 0, 1)
  while kernel.alarm() == 0 {
    if kernel.ring_alarm() is some(vcpu) { kernel.resume(vcpu, 0) }
  }

  kernel
}

test "tasks take turns on a processor, a quantum at a time" {
  var kernel = boot("quantum 10us\ntasks 2: compute 15us")
  for (task, deadline) in [(0, 10), (1, 20), (0, 25), (0, 30), (1, 35)] {
    expect kernel.processors[0].task == task and kernel.deadline(0) == deadline
    expect kernel.run(0, deadline) == Outcome {}
  }

  expect kernel.rounds() == 2
}

test "a paused processor makes no progress, and uses none of its quantum" {
  var kernel = boot("quantum 10us\ntasks 1: compute 15us")
  kernel.pause(0, 4)
  kernel.resume(0, 100)
  expect kernel.deadline(0) == 106
  expect kernel.run(0, 106) == Outcome {} and kernel.deadline(0) == 111
}

test "a processor halts when its task sleeps, until the task wakes" {
  var kernel = boot("\ntasks 1: syscall 5us, sleep 20us, sleep 3us")
  expect kernel.run(0, 5) == Outcome { halts: true } and kernel.alarm() == 25
  expect kernel.ring_alarm() is none and kernel.alarm() == 28 and kernel.rounds() == 0
  expect kernel.ring_alarm() == 0 and kernel.alarm() is none and kernel.rounds() == 1
}

test "a lock's holder and its spinner keep their processors past the quantum" {
  var kernel = boot("vcpus 2 quantum 5us\ntasks 3: lock x 20us")
  expect kernel.deadline(0) == 20 and kernel.deadline(1) is none
  expect kernel.run(0, 20) == Outcome { unblocked: 1 }
  expect kernel.processors.map(processor => processor.current()) == [2, 1]
  expect kernel.deadline(0) is none and kernel.deadline(1) == 40 and kernel.spun() == [0, 20]
}

test "a step's length can be either end of its range, and nothing outside it" {
  var kernel = boot("quantum 1s\ntasks 1: compute 3us..5us"), now = 0, lengths = Set<Int>()
  for _ in 0..100 {
    deadline = kernel.deadline(0) else panic("it has no lock to spin on")
    lengths.add(deadline - now)
    now = deadline
    _ = kernel.run(0, now)
  }

  expect lengths == Set.of([3, 4, 5])
}

test "each task of each guest draws its own lengths" {
  guest = parser.parse("cores 1\nduration 1s\nguest a\ntasks 2: compute 1us..1000s").guests[0]
  var lengths = Set<Int>()
  for number in 0..3 {
    var kernel = Kernel.new(guest, number, 1)
    for _ in 0..2 { _ = kernel.ring_alarm() }
    for task in kernel.tasks { lengths.add(task.work_left) }
  }

  expect lengths.size == 6
}
