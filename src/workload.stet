// What to simulate: one host, and the guests that share it.
import ./units { Count, Span }

pub data Workload {
  cores: Count,
  duration: Span,
  slice: Span = 10_000,    // The length of a processor's turn on a core.
  spin_window: Span = 20,  // How long a processor spins before the host hears of it.
  grace: Size = 0,         // How long a turn has its core before it can be interrupted.
  seed: u64 = 1,
  guests: List<Guest>,
  // That takes time, so it's only done for a report that shows them.
  measures_delays: Bool = false,
}

pub fn Workload.has_boosts(self) -> Bool { @guests.any(guest => guest.boost is not none) }

// Whether the first is the heavier of two guests that are twins for the whole run. They have as
// many processors, which never halt.
pub spec fn Workload.always_favors(self, heavy: Int, light: Int) -> Bool {
  opaque
  heavier = @guests.get(heavy) else return false
  lighter = @guests.get(light) else return false
  heavier.weight > lighter.weight
    and heavier.vcpus == lighter.vcpus
    and heavier.never_halts()
    and lighter.never_halts()
}

pub data Guest {
  name: Text,
  vcpus: Count = 1,
  weight: Count = 100,
  quantum: Span = 4000,  // The length of a task's turn on a processor.
  boost: Span? = none,   // The length of the turn that a woken processor may interrupt another for.
  programs: List<Program> = [],
  locks: Size = 0,  // How many different ones its programs name.
}

// The most processors that its tasks can keep busy.
pub fn Guest.most_busy_vcpus(self) -> Int {
  claim if @never_halts() { result == @vcpus }

  min(@vcpus, @programs.sum(program => program.tasks))
}

// Whether it keeps that many busy from start to end, because it has as many tasks that never sleep.
pub fn Guest.is_steady(self) -> Bool {
  claim if @never_halts() { result }

  @programs.sum(program => if program.sleeps() { 0 } else { Int(program.tasks) })
    >= @most_busy_vcpus()
}

// Whether every one of its processors has a task as the run starts.
pub fn Guest.starts_busy(self) -> Bool {
  claim if @never_halts() { result }

  @programs.sum(program => if program.steps[0].action is :sleep { 0 } else { Int(program.tasks) })
    >= @vcpus
}

// Whether it has a task that never sleeps for every one of its processors.
pub spec fn Guest.never_halts(self) -> Bool {
  @programs.sum(program => if program.sleeps() { 0 } else { Int(program.tasks) }) >= @vcpus
}

// Some identical tasks, each of which repeats the steps for the whole run.
pub data Program { tasks: Count, steps: List<Step> } where steps.size > 0

pub fn Program.sleeps(self) -> Bool { @steps.any(step => step.action is :sleep) }

// Each time that a task takes a step, its length is drawn from this range.
pub data Step { action: Action, shortest: Span, longest: Span } where shortest <= longest

pub type Action =
  | compute     // Work in user mode.
  | syscall     // Work in kernel mode.
  | lock(Size)  // Work in kernel mode, while holding one of the guest's spinlocks.
  | sleep       // Leave the processor to other tasks.
