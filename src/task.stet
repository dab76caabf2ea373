// One task of a guest, and how far it has got through its program.
import random
import ./workload { Action, Program }

pub type Task {
  program: Size,
  next_step: Size = 0,
  // Each task has its own generator, so its steps' lengths don't depend on how it's scheduled.
  lengths: random.Rng,
  pub readonly action: Action = :sleep,
  pub work_left: Size = 0,        // in this step
  pub readonly rounds: Size = 0,  // How many times it has finished its program.
}

// A new task is at the end of a sleep that comes before its first step.
pub fn Task.new(program: Size, lengths: random.Rng) -> Task { Task { program, lengths } }

// Finishes the current step, and begins the next.
pub fn Task.advance(edit self, programs: [Program]) {
  steps = programs[@program].steps[..]
  if @next_step == steps.size {
    @next_step = 0
    @rounds += 1
  }

  step = steps[@next_step]
  @next_step += 1
  @action = step.action
  @work_left = if step.shortest == step.longest {
    step.shortest
  } else {
    @lengths.between(step.shortest, step.longest)
  }
}
