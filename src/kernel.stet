// A guest's kernel, which runs its tasks on its processors from one queue, a quantum at a time. It
// doesn't choose when its processors are on cores: it's told when each is paused and resumed.
//
// A task keeps its processor while it spins on a lock or holds one, even past its quantum.
//
// No sibling disturbs a processor that isn't spinning. So it's run ahead to the next thing that one
// could see: a request for a lock, a sleep, or the end of its quantum or its turn. That's its
// deadline. If its turn is cut short before then, it goes back and is run just as far as the cut.
//
// So that little is thrown away, it's only run ahead by a stride of so many steps at a time. That's
// short after a cut, and doubles each time that it's used up.
part proofs/kernel, proofs/roster

import random
import ./agenda { Agenda }
import ./alarms { Alarms, Sleeper }
import ./instant { Instant, microsecond, no_event }
import ./mask { Mask }
import ./spinlock { Spinlock }
import ./task { Line, Task, add_lines, never_sleep }
import ./workload { Action, Guest, Program, Workload }

// In steps. Working through this many takes about as long as handling one more deadline.
const first_stride = 32

// While it's on a core, these instants are that core's.
type Processor {
  task: Task,  // unless it's halted
  task_number: Size,
  turn_ends: Instant = 0,
  quantum_ends: Instant = 0,  // While it's off its core, this is the length that's left.
  horizon: Instant = 0,  // The earliest of those two and the run's end, or when it began to spin.
  checkpoint: Checkpoint,
  stride: Int = first_stride,
}

// A task as it was when its processor was last run ahead.
data Checkpoint { task: Task, at: Instant = 0 }

pub type Kernel {
  // When a task next wakes or a lock is next handed over.
  pub readonly next_event: Instant,
  // The processors that are on cores or hold locks. If there's just one, it finds every lock free
  // and nobody sees it hold one, up to `alone_until`.
  contenders: Int = 0,
  next_turn: Instant = 0,  // No turn starts before this.
  alone_until: Instant = 0,
  lines: List<Line>,
  quantum: Int,
  pub readonly run_ends: Instant,
  tasks: List<Task>,  // One that's on a processor is out of date here.
  processors: List<Processor>,
  locks: List<Spinlock>,
  handovers: Agenda,  // of the locks
  halted: Mask,
  ready: Deque<Size>,  // It's empty whenever a processor is halted.
  alarms: Alarms,
  roster: ProofOnly<Roster>,
  on_cores: ProofOnly<SpecSet<Int>> = proof_only(SpecSet<Int>()),
}

// What a processor that's on a core does next.
pub type Outcome = works(deadline: Instant) | spins | halts

// Every processor starts halted, and every task wakes at time 0. `number` is the guest's position.
pub fn Kernel.new(workload: Workload, number: Size) -> Kernel {
  claim result.is_sound() and result.vcpus() == workload.guests[number].vcpus
  claim result.is_steady() == workload.guests[number].is_steady()
  claim result.run_ends == instant.end_of(workload.duration)
  claim every vcpu in 0..result.vcpus() { result.status(vcpu) is :halted }

  guest = workload.guests[number]
  (lines, tasks, roster) = load_programs(guest, workload.seed, number)

  // With a processor for each task, none is ever in the queue, so a quantum's end changes nothing.
  quantum = if tasks.size > guest.vcpus { guest.quantum } else { workload.duration + 1 }
  alarms = Alarms.new(tasks.size)
  var ready = Deque<Size>()
  if tasks.size > guest.vcpus { ready.reserve(tasks.size - guest.vcpus + 1) }
  (no_task, blank) = (tasks.size, Task.new(0, random.new(0)))
  proof all_are_asleep(roster, alarms.sleepers())
  Kernel {
    next_event: alarms.next,
    lines,
    quantum: quantum * microsecond,
    run_ends: instant.end_of(workload.duration),
    tasks,
    processors: List.filled(guest.vcpus, Processor {
      task: blank,
      task_number: no_task,
      checkpoint: Checkpoint { task: blank },
    }),
    locks: List.filled(guest.locks, Spinlock.new()),
    handovers: Agenda.full(guest.locks),
    halted: Mask.full(guest.vcpus),
    ready,
    alarms,
    roster,
  }
}

fn load_programs(
  guest: Guest,
  seed: u64,
  number: Size,
) -> (List<Line>, List<Task>, ProofOnly<Roster>) {
  claim result.2.is_loaded(guest.programs, result.0, result.1)

  var lines = List<Line>(), tasks = List<Task>()
  spec var tireless_lines = List<Bool>()
  spec var tireless_tasks = List<Bool>()
  lines.reserve_exact(guest.programs.sum(program => program.steps.size))
  tasks.reserve_exact(guest.programs.sum(program => program.tasks))
  for at, program in guest.programs {
    invariant Roster { lines: tireless_lines, tasks: tireless_tasks }.is_loaded(
      guest.programs[..at],
      lines,
      tasks,
    )

    spec earlier = tasks
    for added in 0..program.tasks {
      invariant earlier.is_prefix_of(tasks) and tasks.size == earlier.size + added
      invariant every new in earlier.size..tasks.size {
        tasks[new].line == lines.size and not tasks[new].is_interrupted()
      }

      tasks.push(Task.new(lines.size, random.stream(seed, (number << 32) + tasks.size)))
    }

    add_lines(edit lines, program)
    spec tireless_lines = tireless_lines + flags(program.steps.size, not program.sleeps())
    spec tireless_tasks = tireless_tasks + flags(program.tasks, not program.sleeps())
  }

  (lines, tasks, proof_only(Roster { lines: tireless_lines, tasks: tireless_tasks }))
}

// How many times the tasks have finished their programs.
pub fn Kernel.rounds(self) -> Int {
  var rounds = @tasks.map(task => task.rounds)
  for vcpu, processor in @processors {
    if not @halted.has(vcpu) { rounds[processor.task_number] = processor.task.rounds }
  }

  rounds.sum()
}

// The time that processors have spent spinning on a lock whose holder was paused.
pub fn Kernel.stalled(self) -> Int { @locks.sum(lock => lock.stalled) }

// Whether a processor that has a task is in kernel mode, which the hardware can see.
pub fn Kernel.is_in_kernel_mode(self, vcpu: Size) -> Bool {
  claim if @status(vcpu) is :paused(true) { result }

  // A holder looks just like a spinner, or a processor that's in a system call.
  claim result != (@action(vcpu) is :compute | :sleep)

  @action(vcpu) is :syscall | :lock(_)
}

// The paused sibling that holds a spinner's lock. This is for scoring the host's guesses.
pub fn Kernel.paused_holder(self, vcpu: Size) -> Size? {
  if @action(vcpu) is :lock(lock) { @locks[lock].paused_holder } else { none }
}

// Wakes the task whose alarm is next. Returns the halted processor that was given it, if any was.
pub fn Kernel.ring_alarm(edit self) -> Size? {
  proved require @is_sound()
  claim @is_sound() and @has_changed_only(old self, result)
  claim if result is some(vcpu) {
    vcpu < @vcpus() and (old self).status(vcpu) is :halted and @status(vcpu) is :paused(false)
  }

  Sleeper { wakes, task } = @alarms.ring()
  @find_next_event()
  if @lines[@tasks[task].line].action is :sleep {
    @sleep(task, wakes)
  } else if @halted.take_next() is some(vcpu) {
    edit processor = @processors[vcpu]
    processor.task = @tasks[task]
    processor.task_number = task
    processor.quantum_ends = @quantum
    return vcpu
  } else {
    @ready.push_back(task)
  }

  none
}

// Makes the next handover. Returns the spinner that got the lock, and its deadline.
pub inline fn Kernel.hand_over(edit self) -> (Size, Instant) {
  proved require @is_sound()
  claim @is_sound() and @has_changed_only(old self, result.0)
  claim (old self).status(result.0) is :spins(turn_ends, since)
    and @status(result.0).fits(:works(result.1), since, turn_ends)

  first = @handovers.first()
  vcpu = @locks[first.member].hand_over()
  @processors[vcpu].set_horizon(@run_ends)
  (release, deadline) = @run_ahead(vcpu, instant.on_core_of(first.due, @processors[vcpu].turn_ends))
  @locks[first.member].hold_until(release)
  @plan_handover(first.member)
  (vcpu, deadline)
}

// No turn will start before this instant, apart from one that's about to.
pub fn Kernel.expect_turn(edit self, starts: Instant) {
  proved require @is_sound()
  claim @is_sound() and @has_changed_only(old self, none)

  @next_turn = starts
  @refresh_alone_until()
}

inline fn Kernel.add_contenders(edit self, change: Int) {
  @contenders += change
  @refresh_alone_until()
}

inline fn Kernel.refresh_alone_until(edit self) {
  @alone_until = if @contenders == 1 { @next_turn } else { 0 }
}

// The processor has been put on a core at the instant `loaded`, and will be there until its turn
// ends, unless it halts or spins.
pub inline fn Kernel.resume(edit self, vcpu: Size, loaded: Instant, turn_ends: Instant) -> Outcome {
  proved require @is_sound() and @status(vcpu) is :paused(_)
  claim @is_sound() and @has_changed_only(old self, vcpu)
  claim result is not :halts
    and @status(vcpu).fits(result, instant.on_core_of(loaded, turn_ends), turn_ends)

  now = instant.on_core_of(loaded, turn_ends)
  @on_cores = proof_only(@on_cores.with_key(vcpu))
  edit processor = @processors[vcpu]
  processor.turn_ends = turn_ends
  processor.quantum_ends += now
  if processor.task.is_interrupted() and @action(vcpu) is :lock(lock) {
    @locks[lock].resume_holder(now)
  } else {
    @add_contenders(1)
  }

  @continue_task(vcpu, now, loaded)
}

// The processor's turn ends at this instant of its core, which is before its deadline.
pub fn Kernel.cut_turn(edit self, vcpu: Size, now: Instant) {
  proved require @is_sound() and @status(vcpu).turn_ends() is not none
  claim @is_sound() and @has_changed_only(old self, vcpu) and @status(vcpu).turn_ends() == now

  is_spinning = @action(vcpu) is :lock(lock) and @locks[lock].spinners.has(vcpu)
  edit processor = @processors[vcpu]
  processor.turn_ends = now
  if is_spinning { return }
  processor.task = processor.checkpoint.task
  processor.set_horizon(@run_ends)

  // If it comes to a lock before now, it was alone when it went through that the first time.
  _ = processor.run_ahead(@lines, processor.checkpoint.at, alone_until: now, run_ends: @run_ends)
  processor.stride = first_stride
}

// The processor has been taken off its core, while spinning or after running to the end of its
// turn.
pub inline fn Kernel.pause(edit self, vcpu: Size, now: Instant) {
  proved require @is_sound() and @status(vcpu).turn_ends() is not none
  claim @is_sound() and @has_changed_only(old self, vcpu)
  claim @status(vcpu) is :paused(holds) and not (holds and (old self).status(vcpu) is :spins(_, _))

  @on_cores = proof_only(@on_cores.without(vcpu))
  @processors[vcpu].quantum_ends -= instant.on_core_of(now, @processors[vcpu].turn_ends)
  :lock(lock) = @action(vcpu) else return @add_contenders(-1)
  if @processors[vcpu].task.is_interrupted() {
    @locks[lock].pause_holder(vcpu, now)
  } else {
    @locks[lock].pause_spinner(vcpu, now)
    @add_contenders(-1)
  }

  @plan_handover(lock)
}

// A short cut for `run`, in the commonest case: the processor has come to a lock, with time to
// spare. In any other, it does nothing.
pub inline fn Kernel.try_lock(edit self, vcpu: Size, now: Instant) -> Outcome? {
  proved require @is_sound() and @status(vcpu).may_be_due(now)
  claim @is_sound() and @has_changed_only(old self, vcpu)
  claim match result {
    some(outcome) => outcome is not :halts
      and (old self).status(vcpu) is :works(turn_ends, _)
      and @status(vcpu).fits(outcome, now, turn_ends)
    none => identical(self, old self)
  }

  if now >= @processors[vcpu].horizon { return none }
  :lock(lock) = @action(vcpu) else return none
  if not @locks[lock].is_free(now) { return @spin(vcpu, lock, now) }
  (release, deadline) = @run_ahead(vcpu, now)
  @locks[lock].hold_until(release)
  :works(deadline)
}

// Handles a running processor's deadline, which is now.
pub inline fn Kernel.run(edit self, vcpu: Size, now: Instant) -> Outcome {
  proved require @is_sound() and now <= @run_ends
  proved require @status(vcpu) is :works(_, _) and @status(vcpu).may_be_due(now)
  claim @is_sound() and @has_changed_only(old self, vcpu)
  claim @status(vcpu).fits(result, now, (old self).status(vcpu).turn_ends())

  // A steady guest never halts, once its tasks have woken at time 0.
  claim if @is_steady() and old @next_event > 0 { result is not :halts }

  sleeps = @action(vcpu) is :sleep
  if sleeps or now >= @processors[vcpu].quantum_ends {
    task = @processors[vcpu].task_number
    prove if sleeps and @is_steady() and @next_event > 0 {
      @ready.size > 0 or task >= @tasks.size
    } by {
      has_a_task_in_hand(self, vcpu)
    }

    @tasks[task] = @processors[vcpu].task
    if sleeps { @sleep(task, now) } else { @ready.push_back(task) }
    if not @switch_task(vcpu, now) { return :halts }
  } else if @processors[vcpu].task.is_interrupted() {
    return :works(now)  // That can only have been by the end of its turn.
  }

  @continue_task(vcpu, now, now)
}

// Returns false if no task was ready, and the processor has halted.
inline fn Kernel.switch_task(edit self, vcpu: Size, now: Instant) -> Bool {
  proved require @is_sound() and @status(vcpu) is :works(_, _)
  proved require if @roster.has_task(@processors[vcpu].task_number) {
    @ready.size > 0 and @head_count() > @roster.size()
  }

  claim result == (old @ready.size > 0) and @has_changed_only(old self, vcpu)
  claim if result {
    @is_sound_except(vcpu)
      and @status(vcpu) is :works(turn_ends, _)
      and turn_ends == (old self).status(vcpu).turn_ends()
  } else {
    @is_sound() and @status(vcpu) is :halted
  }

  task = @ready.pop_front() else {
    @halted.add(vcpu)
    @on_cores = proof_only(@on_cores.without(vcpu))
    @add_contenders(-1)
    return false
  }

  edit processor = @processors[vcpu]
  processor.task = @tasks[task]
  processor.task_number = task
  processor.quantum_ends = now + @quantum
  true
}

// It finds a lock as it is at the instant `asked`, which is in the same microsecond as `now`.
inline fn Kernel.continue_task(edit self, vcpu: Size, now: Instant, asked: Instant) -> Outcome {
  proved require @is_sound_except(vcpu) and @status(vcpu) is :works(_, _)
  claim @is_sound() and @has_changed_only(old self, vcpu)
  claim result is not :halts
    and @status(vcpu).fits(result, now, (old self).status(vcpu).turn_ends())

  @processors[vcpu].set_horizon(@run_ends)
  action = @action(vcpu)
  if not @processors[vcpu].task.is_interrupted()
      and action is :lock(lock)
      and not @locks[lock].is_free(asked) {
    return @spin(vcpu, lock, now)
  }

  (step_ends, deadline) = @run_ahead(vcpu, now)
  if action is :lock(lock) {
    @locks[lock].hold_until(step_ends)
    @plan_handover(lock)
  }

  :works(deadline)
}

// Returns when the task's current step ends, and the processor's deadline.
inline fn Kernel.run_ahead(edit self, vcpu: Size, now: Instant) -> (Instant, Instant) {
  proved require @is_sound_except(vcpu) and @status(vcpu) is :works(_, _)
  proved require @processors[vcpu].has_horizon(@run_ends)
  claim @is_sound() and @has_changed_only(old self, vcpu)
  claim @status(vcpu).fits(:works(result.1), now, (old self).status(vcpu).turn_ends())

  @processors[vcpu].run_ahead(@lines, now, @alone_until, @run_ends)
}

inline fn Processor.run_ahead(
  edit self,
  lines: [Line],
  now: Instant,
  alone_until: Instant,
  run_ends: Instant,
) -> (Instant, Instant) {
  proved require @has_horizon(run_ends)
  claim @is_planned(lines, run_ends) and result.1 <= @turn_ends
  claim if @is_busy(run_ends) { @horizon <= result.1 }
  claim @task.is_as_tireless(old @task, lines) and @checkpoint.task.line == old @task.line

  @checkpoint = Checkpoint { task: @task, at: now }
  (first_ends, ends) =
    @task.run_ahead(lines, now, @horizon, min(alone_until, @horizon), edit @stride)
  if ends <= @horizon { return (first_ends, ends) }

  // A quantum that would end while a lock is held ends with the release instead.
  if lines[@task.line].action is :lock(_) {
    @quantum_ends = max(@quantum_ends, ends)
    if ends <= min(@turn_ends, run_ends) { @task.finish_step(lines) }
  }

  interruption = min(@quantum_ends, @turn_ends)
  @task.interrupt_step(ends - interruption)
  (first_ends, interruption)
}

inline fn Kernel.spin(edit self, vcpu: Size, lock: Size, now: Instant) -> Outcome {
  @processors[vcpu].horizon = now
  @locks[lock].add_spinner(vcpu, now)
  @plan_handover(lock)
  :spins
}

fn Kernel.sleep(edit self, task: Size, now: Instant) {
  proved require @is_sound() and not @roster.has_task(task)
  claim @is_sound() and @has_changed_only(old self, none)

  wakes = instant.of_alarm(instant.time(now)) + @tasks[task].begin_step(@lines)
  if wakes > @run_ends { return }
  @tasks[task].finish_step(@lines)
  @alarms.set(Sleeper { wakes, task })
  @find_next_event()
}

inline fn Kernel.plan_handover(edit self, lock: Size) {
  @next_event = min(@handovers.set(lock, @locks[lock].next_handover()).due, @alarms.next)
}

inline fn Kernel.find_next_event(edit self) {
  @next_event = min(@handovers.first().due, @alarms.next)
}

inline fn Kernel.action(self, vcpu: Size) -> Action { @lines[@processors[vcpu].task.line].action }

fn Processor.set_horizon(edit self, run_ends: Instant) {
  @horizon = min(min(@quantum_ends, @turn_ends), run_ends)
}

// The rest of this file has the terms that the claims use.

// What a processor is doing. One that has been run ahead to its horizon is busy until
// then.
pub spec type Status =
  | halted
  | paused(holds_lock: Bool)
  | works(turn_ends: Instant, busy_until: Instant?)
  | spins(turn_ends: Instant, since: Instant)

pub spec fn Status.turn_ends(self) -> Instant? {
  match self {
    :works(ends, _) | :spins(ends, _) => ends
    :halted | :paused(_) => none
  }
}

// Whether the processor is on a core at this instant, and has got that far.
pub spec fn Status.may_be_due(self, at: Instant) -> Bool {
  match self {
    :works(ends, busy_until) => (busy_until else at) <= at <= ends
    :spins(ends, since) => since <= at <= ends
    :halted | :paused(_) => false
  }
}

pub spec fn Status.fits(self, outcome: Outcome, now: Instant, turn_ends: Instant?) -> Bool {
  match outcome {
    :works(deadline) => self is :works(ends, _) and ends == turn_ends and @may_be_due(deadline)
    :spins => self is :spins(ends, since) and ends == turn_ends and since == now
    :halts => self is :halted
  }
}

pub spec fn Kernel.vcpus(self) -> Int { @processors.size }

pub spec fn Kernel.status(self, vcpu: Int) -> Status {
  processor = @processors.get(vcpu) else return :halted
  if @halted.has(vcpu) { return :halted }
  if not @on_cores.has(vcpu) { return :paused(holds_lock(processor.task, @lines)) }
  if lock_of(processor.task, @lines) is some(number)
      and @locks.get(number) is some(lock)
      and lock.spinners.has(vcpu) {
    return :spins(processor.turn_ends, processor.horizon)
  }

  :works(processor.turn_ends, if processor.is_busy(@run_ends) { processor.horizon } else { none })
}

pub spec fn Kernel.has_changed_only(self, before: Kernel, vcpu: Int?) -> Bool {
  @vcpus() == before.vcpus()
    and every other in 0..@vcpus() { other == vcpu or @status(other) == before.status(other) }
}

// The lock that the task's current step needs.
spec fn lock_of(task: Task, lines: [Line]) -> Int? {
  if (try lines.get(task.line)).action is :lock(lock) { lock } else { none }
}

spec fn holds_lock(task: Task, lines: [Line]) -> Bool {
  task.is_interrupted() and lock_of(task, lines) is not none
}
