// One task of a guest, and how far it has got through its program. Lengths are in an Instant's
// units.
import random
import ./instant { Instant, microsecond }
import ./units { Span }
import ./workload { Action, Program }

// A step of a program, linked to the one that follows it. A guest's are all in one list.
pub data Line { action: Action, shortest: Span, longest: Span, next: Size, ends_round: Bool }

pub fn add_lines(edit lines: List<Line>, program: Program) {
  first = lines.size
  for at, step in program.steps {
    ends_round = at == program.steps.size - 1
    next = if ends_round { first } else { first + at + 1 }
    lines.push(Line {
      action: step.action,
      shortest: step.shortest,
      longest: step.longest,
      next,
      ends_round,
    })
  }
}

pub type Task {
  pub readonly line: Size,
  // Each task has its own generator, so its steps' lengths don't depend on how it's scheduled.
  lengths: random.Rng,
  work_left: Int = 0,            // in a step that was interrupted, or 0 if it hasn't begun
  pub readonly rounds: Int = 0,  // How many times it has finished its program.
}

pub fn Task.new(line: Size, lengths: random.Rng) -> Task { Task { line, lengths } }

pub fn Task.is_interrupted(self) -> Bool { @work_left != 0 }

// Begins the current step, and returns its length.
pub inline fn Task.begin_step(edit self, lines: [Line]) -> Int {
  line = lines[@line]
  if line.shortest >= line.longest { return line.shortest * microsecond }
  @lengths.between(line.shortest, line.longest) * microsecond
}

// Returns the length of what's left of the current step, which may not have begun.
pub inline fn Task.continue_step(edit self, lines: [Line]) -> Int {
  if @is_interrupted() { replace(edit @work_left, 0) } else { @begin_step(lines) }
}

pub fn Task.interrupt_step(edit self, work_left: Int) { @work_left = work_left }

pub inline fn Task.finish_step(edit self, lines: [Line]) {
  line = lines[@line]
  @rounds += Int(line.ends_round)
  @line = line.next
}

// Finishes the current step, which ends at the given instant, and those after it that no other task
// can see. Returns when the task reaches a lock or a sleep, or else when it's interrupted. No step
// is finished after the horizon, which is the interruption unless the run ends before that.
pub inline fn Task.run_ahead(
  edit self,
  lines: [Line],
  step_ends: Instant,
  horizon: Instant,
  interruption: Instant,
) -> Instant {
  var ends = step_ends
  while ends <= horizon {
    @finish_step(lines)
    if lines[@line].action is :lock(_) | :sleep { return ends }
    ends += @begin_step(lines)
  }

  @interrupt_step(ends - interruption)
  interruption
}
