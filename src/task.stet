// One task of a guest, and how far it has got through its program. Lengths are in an Instant's
// units.
import random
import ./instant { Instant, microsecond, no_event }
import ./units { Span }
import ./workload { Action, Program }

// A step of a program, linked to the one that follows it. A guest's are all in one list.
pub data Line {
  action: Action,
  shortest: Span,
  choices: Span,  // How many different lengths it can have.
  next: Size,
  ends_round: Bool,
  // How long the task has to be alone for the next step to need no kernel. That's the longest hold
  // for a lock, forever for a sleep, and less than nothing for work that no sibling can see.
  solitude_needed: Int where -no_event <= it <= no_event,
}

// A task at one of the marked lines stays among them, and none of them is a sleep.
pub spec fn never_sleep(lines: [Line], marked: [Bool]) -> Bool {
  marked.size == lines.size and every at, line in lines {
    if marked[at] { line.action is not :sleep and marked.get(line.next) == true }
  }
}

pub fn add_lines(edit lines: List<Line>, program: Program) {
  claim (old lines).is_prefix_of(lines) and lines.size == old lines.size + program.steps.size
  claim every at in old lines.size..lines.size {
    lines[at].action == program.steps[at - old lines.size].action
      and old lines.size <= lines[at].next < lines.size
  }

  first = lines.size
  for at, step in program.steps {
    invariant (old lines).is_prefix_of(lines) and lines.size == first + at
    invariant every done in first..lines.size {
      lines[done].action == program.steps[done - first].action
        and first <= lines[done].next < first + program.steps.size
    }

    next = (at + 1) % program.steps.size
    lines.push(Line {
      action: step.action,
      shortest: step.shortest,
      choices: step.longest - step.shortest + 1,
      next: first + next,
      ends_round: next == 0,
      solitude_needed: match program.steps[next].action {
        :lock(_) => program.steps[next].longest * microsecond
        :sleep => no_event
        :compute | :syscall => -no_event
      },
    })
  }
}

pub type Task {
  pub readonly line: Size,
  // Each task has its own generator, so its steps' lengths don't depend on how it's scheduled.
  lengths: random.Rng,
  work_left: Int = 0,            // in a step that was interrupted, or 0 if it hasn't begun
  pub readonly rounds: Int = 0,  // How many times it has finished its program.
}

pub fn Task.new(line: Size, lengths: random.Rng) -> Task { Task { line, lengths } }

pub fn Task.is_interrupted(self) -> Bool { @work_left != 0 }

// If it was among some lines that never sleep, it still is.
pub spec fn Task.is_as_tireless(self, before: Task, lines: [Line]) -> Bool {
  every marked: List<Bool> {
    if never_sleep(lines, marked) and marked.get(before.line) == true { marked.get(@line) == true }
  }
}

// Begins the current step, and returns its length.
pub inline fn Task.begin_step(edit self, lines: [Line]) -> Int {
  draw_length(edit @lengths, lines[@line])
}

inline fn draw_length(edit rng: random.Rng, line: Line) -> Int {
  extra = if line.choices == 1 { 0 } else { rng.below(line.choices) }
  (line.shortest + extra) * microsecond
}

pub fn Task.interrupt_step(edit self, work_left: Int) { @work_left = work_left }

pub fn Task.finish_step(edit self, lines: [Line]) {
  line = lines[@line]
  @rounds += Int(line.ends_round)
  @line = line.next
  @work_left = 0
}

// Works from now until the task needs its kernel, or is in a step that ends after the horizon. It
// also stops once it has finished `stride` steps, and then doubles that. Returns when its first
// step ends, and when its last does.
pub inline fn Task.run_ahead(
  edit self,
  lines: [Line],
  now: Instant,
  horizon: Instant,
  alone_until: Instant,
  edit stride: Int,
) -> (Instant, Instant) {
  claim not @is_interrupted()
  claim @is_as_tireless(old self, lines)

  var rng = @lengths, at = @line, rounds = @rounds, steps = 0
  first_ends = now
    + if @is_interrupted() { replace(edit @work_left, 0) } else { draw_length(edit rng, lines[at]) }
  var ends = first_ends
  while ends <= horizon {
    line = lines[at]
    rounds += Int(line.ends_round)
    at = line.next
    if alone_until - ends < line.solitude_needed { break }
    steps += 1
    if steps >= stride {
      stride *= 2
      break
    }

    ends += draw_length(edit rng, lines[at])
  }

  (@lengths, @line, @rounds) = (rng, at, rounds)
  (first_ends, ends)
}
