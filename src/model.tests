// A slow and plain version of the whole simulation, which shares no code with the real one. It
// steps through every microsecond, stores real balances, and finds everything by scanning. It also
// checks the rules in NOTES.md at each step.
import random
import ./results { Change, Event }
import ./workload { Guest, Step, Workload }

const credits_per_microsecond = 65_536

pub data Totals { running: Int = 0, waiting: Int = 0, halted: Int = 0, spun: Int = 0 }

type Job { steps: List<Step>, lengths: random.Rng, begun: Int = 0, left: Int = 0 }

type Cpu {
  job: Int? = none,
  is_on_core: Bool = false,
  holds_lock: Bool = false,
  is_candidate: Bool = false,
  delay: Int? = none,  // How long it has been woken.
  quantum_left: Int = 0,
  window_used: Int = 0,
  totals: Totals = Totals {},
}

pub type Town {
  guest: Guest,
  jobs: List<Job>,
  cpus: List<Cpu>,
  queue: List<Int> = [],
  last_picks: Map<Text, Int> = Map(),
  balance: Int = 0,
  kept: Int? = none,
  finished: Int = 0,  // How many of its turns have run out.
  past_delays: List<Int> = [],
  wait: Int = 0,  // How long it has had a waiting processor without starting a turn.
  pub readonly longest_wait: Int = 0,
  pub readonly stalled: Int = 0,
  pub readonly exits: Int = 0,
}

data Core { town: Int, cpu: Int, ends: Int, is_boosted: Bool = false, time_on_core: Int = 0 }

pub type Model {
  workload: Workload,
  cores: List<Core?>,
  last_core: Int = -1,
  pub readonly towns: List<Town>,
  pub readonly events: List<Event> = [],
}

pub fn run(workload: Workload, donates: Bool) -> Model {
  towns = List.filled_by(workload.guests.size, number => Town.new(workload, number))
  var model = Model { workload, towns, cores: List.filled_by(workload.cores, _ => none) }
  for now in 0..=workload.duration {
    for town in 0..model.towns.size { model.wake_jobs(town, now) }
    for core in 0..workload.cores { model.serve(core, now, donates) }
    if now == workload.duration { break }
    while model.resume(now) or model.fill_core(now) {}
    while model.boost(now) {}
    model.check_rules()
    for edit town in model.towns { town.tick() }
    for edit slot in model.cores {
      if edit slot is some(turn) { turn.time_on_core += 1 }
    }
  }

  model
}

pub fn Town.totals(self) -> List<Totals> { @cpus.map(cpu => cpu.totals) }

pub fn Town.delays(self) -> List<Int> { @past_delays + @cpus.filter_map(cpu => cpu.delay) }

pub fn Town.rounds(self) -> Int { @jobs.sum(job => (job.begun - 1) / job.steps.size) }

fn Town.new(workload: Workload, number: Int) -> Town {
  guest = workload.guests[number]
  var jobs = List<Job>()
  for program in guest.programs {
    for _ in 0..program.tasks {
      lengths = random.stream(workload.seed, number * (1 << 32) + jobs.size)
      jobs.push(Job { steps: program.steps, lengths })
    }
  }

  Town { guest, jobs, cpus: List.filled(guest.vcpus, Cpu {}) }
}

fn Job.step(self) -> Step { @steps[(@begun - 1) % @steps.size] }

fn Job.is_asleep(self) -> Bool { @begun == 0 or @step().action is :sleep }

fn Job.begin_step(edit self) {
  @begun += 1
  step = @step()
  @left = step.shortest
  if step.shortest < step.longest { @left = @lengths.between(step.shortest, step.longest) }
}

// The first index after `last` whose flag is set, going round.
fn next_after(last: Int, flags: [Bool]) -> Int? {
  List.filled_by(flags.size, step => (last + 1 + step) % flags.size).first_where(at => flags[at])
}

// Each kind of choice among processors goes round on its own.
fn Town.pick(edit self, kind: Str, flags: [Bool]) -> Int? {
  cpu = try next_after(@last_picks.get(kind) else -1, flags)
  @last_picks[kind] = cpu
  cpu
}

fn Cpu.is_waiting(self) -> Bool { @job is not none and not @is_on_core }

fn Town.lock_of(self, cpu: Cpu) -> Int? {
  if @jobs[try cpu.job].step().action is :lock(lock) { lock } else { none }
}

// Who holds the lock that this processor's step needs.
fn Town.holder_for(self, cpu: Cpu) -> Int? {
  lock = try @lock_of(cpu)
  @cpus.find_where(other => other.holds_lock and @lock_of(other) == lock)
}

fn Town.is_spinning(self, cpu: Cpu) -> Bool {
  cpu.is_on_core and @lock_of(cpu) is not none and not cpu.holds_lock
}

fn Town.try_lock(edit self, cpu: Int) {
  @cpus[cpu].window_used = 0
  if @is_spinning(@cpus[cpu]) and @holder_for(@cpus[cpu]) is none { @cpus[cpu].holds_lock = true }
}

fn Town.put_on_core(edit self, cpu: Int) {
  @cpus[cpu].is_on_core = true
  @cpus[cpu].is_candidate = false
  if @cpus[cpu].delay.take() is some(delay) { @past_delays.push(delay) }
  @try_lock(cpu)
}

fn Town.give(edit self, cpu: Int, job: Int?) {
  @cpus[cpu].job = job
  @cpus[cpu].quantum_left = @guest.quantum
}

// Does what the guest's kernel would do now on a processor that's on a core.
fn Town.schedule(edit self, cpu: Int) {
  job = @cpus[cpu].job else panic("a halted processor is on a core")
  is_finished = @jobs[job].left == 0
  is_expired = @cpus[cpu].quantum_left <= 0
  if not is_finished and (not is_expired or @lock_of(@cpus[cpu]) is not none) { return }

  if @lock_of(@cpus[cpu]) is some(lock) {
    spinners = @cpus.map(other => @is_spinning(other) and @lock_of(other) == lock)
    @cpus[cpu].holds_lock = false
    if @pick("lock {lock}", spinners) is some(heir) { @cpus[heir].holds_lock = true }
  }

  if is_finished { @jobs[job].begin_step() }
  if is_expired and not @jobs[job].is_asleep() { @queue.push(job) }
  if is_expired or @jobs[job].is_asleep() {
    next: Int? = if @queue.is_empty() { none } else { @queue.remove(0) }
    @give(cpu, next)
  }

  @try_lock(cpu)
}

fn Town.tick(edit self) {
  if @cpus.any(cpu => cpu.is_waiting()) { @wait += 1 }
  @longest_wait = max(@longest_wait, @wait)
  for edit job in @jobs {
    if job.is_asleep() { job.left -= 1 }
  }

  for at in 0..@cpus.size {
    cpu = @cpus[at]
    if cpu.job is not some(_) {
      @cpus[at].totals.halted += 1
    } else if not cpu.is_on_core {
      @cpus[at].totals.waiting += 1
      @cpus[at].delay = cpu.delay.map(delay => delay + 1)
    } else {
      @cpus[at].totals.running += 1
      @cpus[at].quantum_left -= 1
      if @is_spinning(cpu) {
        holder = @holder_for(cpu) else panic("a processor spins on a free lock")
        if not @cpus[holder].is_on_core { @stalled += 1 }
        @cpus[at].totals.spun += 1
        @cpus[at].window_used += 1
      } else if cpu.job is some(job) {
        @jobs[job].left -= 1
      }
    }
  }
}

fn Model.wake_jobs(edit self, number: Int, now: Int) {
  for job in 0..@towns[number].jobs.size {
    edit town = @towns[number]
    if not town.jobs[job].is_asleep() or town.jobs[job].left > 0 { continue }
    town.jobs[job].begin_step()
    if town.jobs[job].is_asleep() { continue }
    if town.pick("halted", town.cpus.map(cpu => cpu.job is none)) is some(cpu) {
      town.give(cpu, job)
      if now != 0 and now != @workload.duration { town.cpus[cpu].delay = 0 }
      @limit_savings(number)
    } else {
      town.queue.push(job)
    }
  }
}

fn Model.limit_savings(edit self, town: Int) {
  guests = @workload.guests.filter(guest => guest.programs.size > 0)
  Guest { vcpus, weight, .. } = @workload.guests[town]
  lightest = guests.map(guest => guest.weight).sorted()[0]
  cores = min(vcpus, @workload.cores)
  turns = min(cores + weight.ceil_div(lightest), cores * guests.size)
  limit = turns * @workload.slice * credits_per_microsecond
  @towns[town].balance = min(@towns[town].balance, limit)
}

fn Model.line_up(edit self, turn: Core) {
  edit town = @towns[turn.town]
  job = town.cpus[turn.cpu].job else panic("a halted processor doesn't wait")
  town.cpus[turn.cpu].is_candidate = town.jobs[job].step().action is not :compute
  @limit_savings(turn.town)
}

fn Model.serve(edit self, core: Int, now: Int, donates: Bool) {
  turn = @cores[core] else return
  edit town = @towns[turn.town]
  town.schedule(turn.cpu)
  cpu = town.cpus[turn.cpu]
  if cpu.job is none or now == turn.ends {
    town.cpus[turn.cpu].is_on_core = false
    town.balance += (turn.ends - now) * credits_per_microsecond
    @cores[core] = none
    if cpu.job is none { return @log(now, core, turn, :halts) }
    town.finished += 1
    @line_up(turn)
    @log(now, core, turn, :is_preempted)
  } else if donates and town.is_spinning(cpu) and cpu.window_used == @workload.spin_window {
    town.exits += 1
    town.cpus[turn.cpu].window_used = 0
    sibling = town.pick("candidate", town.cpus.map(other => other.is_candidate)) else return
    is_hit = town.holder_for(cpu) == sibling
    town.cpus[turn.cpu].is_on_core = false
    town.put_on_core(sibling)
    @cores[core] = Core { ..turn, cpu: sibling }
    @log(now, core, turn, :donates(sibling, is_hit))
  }
}

fn Town.awards_in_hand(self) -> Int { -((-@balance).floor_div(@guest.weight)) }

fn Model.towns_where(self, is_wanted: fn(Town) -> Bool) -> List<Int> {
  List.filled_by(@towns.size, town => Int(town)).filter(town => is_wanted(@towns[town]))
}

fn Model.free_core(self) -> Int? { next_after(@last_core, @cores.map(turn => turn is none)) }

fn Model.first_with_credit(self, towns: [Int]) -> Int? {
  try towns
    .filter(town => @towns[town].balance > 0)
    .min_by(town => (-@towns[town].guest.weight, -@towns[town].awards_in_hand(), town))
}

fn Model.resume(edit self, now: Int) -> Bool {
  core = @free_core() else return false
  keepers = @towns_where(town => town.kept is not none)
  chosen = keepers.min_by(town => (-@towns[town].guest.weight, town)) else return false
  left = @towns[chosen].kept.take() else panic("it has kept no turn")
  @seat_next(chosen, core, now, left, :resumes)
  true
}

fn Model.fill_core(edit self, now: Int) -> Bool {
  core = @free_core() else return false
  wanting = @towns_where(town => town.cpus.any(cpu => cpu.is_waiting()))
  richest = wanting.min_by(town => (-@towns[town].awards_in_hand(), town)) else return false
  awards = max(0, 1 - @towns[richest].awards_in_hand())
  for edit town in @towns { town.balance += awards * town.guest.weight }

  chosen = @first_with_credit(wanting) else panic("the awards gave nobody credit")
  @towns[chosen].balance -= @workload.slice * credits_per_microsecond
  @seat_next(chosen, core, now, @workload.slice, :starts)
  true
}

fn Model.seat_next(edit self, chosen: Int, core: Int, now: Int, length: Int, change: Change) {
  edit town = @towns[chosen]
  cpu = town.pick("waiting", town.cpus.map(cpu => cpu.is_waiting())) else panic("none is waiting")
  town.put_on_core(cpu)
  turn = Core { town: chosen, cpu, ends: now + length }
  @cores[core] = turn
  @last_core = core
  @log(now, core, turn, change)
}

fn Model.boost(edit self, now: Int) -> Bool {
  woken = @towns_where(
    town => town.guest.boost is not none and town.cpus.any(cpu => cpu.delay is not none)
  )
  chosen = @first_with_credit(woken) else return false
  var victims = List<(Int, Core)>()
  for core, slot in @cores {
    turn = slot else continue
    if turn.time_on_core < @workload.grace { continue }
    owner = @towns[turn.town]
    if not turn.is_boosted
        and owner.balance <= 0
        and owner.kept is none
        and not @is_shielded(core, turn, now) {
      victims.push((core, turn))
    }
  }

  (core, cut) = victims.min_by(
    ((at, turn)) => (@towns[turn.town].guest.weight, now - turn.ends, at)
  ) else return false
  @towns[cut.town].cpus[cut.cpu].is_on_core = false
  @towns[cut.town].kept = cut.ends - now
  @line_up(cut)
  @log(now, core, cut, :is_interrupted)

  edit town = @towns[chosen]
  length = town.guest.boost else panic("it has no boost")
  cpu = town.cpus.find_min_by(cpu => -(cpu.delay else -1)) else panic("it has no processors")
  town.put_on_core(cpu)
  town.balance -= length * credits_per_microsecond
  turn = Core { town: chosen, cpu, ends: now + length, is_boosted: true }
  @cores[core] = turn
  @log(now, core, turn, :is_boosted)
  true
}

fn Town.has_halted(self) -> Bool { @cpus.any(cpu => cpu.job is none or cpu.totals.halted > 0) }

// Whether keeping this turn for some time would let a lighter twin finish more turns than its town.
fn Model.is_shielded(self, core: Int, turn: Core, now: Int) -> Bool {
  heavy = @towns[turn.town]
  for number, light in @towns {
    if light.guest.vcpus != heavy.guest.vcpus or light.guest.weight >= heavy.guest.weight {
      continue
    }

    if heavy.has_halted() or light.has_halted() { continue }
    var others = copy @cores
    others[core] = none

    // At worst, the lighter town's kept turn resumes together with this one.
    for wait in 0..=@workload.slice {
      ours = turn_ends(others, turn.town, turn.ends + wait)
      theirs = turn_ends(others, number, light.kept.map(left => now + wait + left))
      for at, time in theirs {
        if light.finished + at + 1 > heavy.finished + ours.count(ends => ends <= time) {
          return true
        }
      }
    }
  }

  false
}

fn turn_ends(cores: [Core?], town: Int, kept_ends: Int?) -> List<Int> {
  var times =
    cores.filter_map(slot => slot).filter(turn => turn.town == town).map(turn => turn.ends)
  if kept_ends is some(time) { times.push(time) }
  times.sorted()
}

fn Model.log(edit self, time: Int, core: Int, turn: Core, change: Change) {
  if change is :starts | :resumes | :is_boosted { @towns[turn.town].wait = 0 }
  @events.push(Event { time, core, guest: turn.town, vcpu: turn.cpu, change })
}

fn Model.check_rules(self) {
  busy = @cores.count(turn => turn is not none)
  expect busy == @towns.sum(town => town.cpus.count(cpu => cpu.is_on_core))
  for town in @towns {
    expect town.queue.is_empty() or town.cpus.all(cpu => cpu.job is not none)
    for at, cpu in town.cpus {
      if cpu.is_waiting() { expect busy == @workload.cores }
      if cpu.holds_lock { expect town.holder_for(cpu) == at }
      if cpu.holds_lock and not cpu.is_on_core { expect cpu.is_candidate }
    }
  }
}
