// One task of a guest, and how far it has got through its program. Lengths are in an Instant's
// units.
import hint
import random
import ./instant { microsecond }
import ./units { Span }
import ./workload { Action, Program }

// A step of a program, linked to the one that follows it. A guest's are all in one list.
pub data Line {
  action: Action,
  shortest: Span,
  choices: Span,  // How many different lengths it can have.
  next: Size,
  ends_round: Bool,
  stops_after: Bool,  // Whether the next step needs the kernel.
}

pub fn add_lines(edit lines: List<Line>, program: Program) {
  first = lines.size
  for at, step in program.steps {
    next = (at + 1) % program.steps.size
    lines.push(Line {
      action: step.action,
      shortest: step.shortest,
      choices: step.longest - step.shortest + 1,
      next: first + next,
      ends_round: next == 0,
      stops_after: program.steps[next].action is :lock(_) | :sleep,
    })
  }
}

pub type Task {
  pub readonly line: Size,
  // Each task has its own generator, so its steps' lengths don't depend on how it's scheduled.
  lengths: random.Rng,
  work_left: Int = 0,            // in a step that was interrupted, or 0 if it hasn't begun
  pub readonly rounds: Int = 0,  // How many times it has finished its program.
}

pub fn Task.new(line: Size, lengths: random.Rng) -> Task { Task { line, lengths } }

pub fn Task.is_interrupted(self) -> Bool { @work_left != 0 }

// Begins the current step, and returns its length.
pub inline fn Task.begin_step(edit self, lines: [Line]) -> Int {
  line = lines[@line]
  extra = if line.choices == 1 { 0 } else { draw(edit @lengths, line.choices) }
  (line.shortest + extra) * microsecond
}

// Gives what `Rng.below` does, but has its rare second try out of line, to spare registers.
inline fn draw(edit rng: random.Rng, choices: Span) -> Int {
  word = rng.next()
  if word *% u64(choices) < u64(choices) {
    hint.cold_path()
    return redraw_if_biased(edit rng, word, choices)
  }

  Int(word.mul_high(u64(choices)))
}

fn redraw_if_biased(edit rng: random.Rng, word: u64, choices: Span) -> Int {
  claim 0 <= result <= choices

  hint.no_inline()
  is_biased = word *% u64(choices) < u64((i128(1) << 64) % choices)
  if is_biased { rng.below(choices) } else { Int(word.mul_high(u64(choices))) }
}

// Returns the length of what's left of the current step, which may not have begun.
pub inline fn Task.continue_step(edit self, lines: [Line]) -> Int {
  if @is_interrupted() { replace(edit @work_left, 0) } else { @begin_step(lines) }
}

pub fn Task.interrupt_step(edit self, work_left: Int) { @work_left = work_left }

// Returns whether the next step needs the kernel.
pub inline fn Task.finish_step(edit self, lines: [Line]) -> ignorable Bool {
  line = lines[@line]
  @rounds += Int(line.ends_round)
  @line = line.next
  line.stops_after
}
