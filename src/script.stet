// A guest's programs, cut into legs. A leg is a sleep, or else a step and those that follow it up
// to the next lock or sleep. Once a task has begun one, it needs nothing from its kernel until the
// next.
//
// A task draws the lengths of several legs at a time, which is a page.
import ./units { Span }
import ./workload { Action, Program }

// A step, linked to its neighbors round its program.
pub data Line { shortest: Span, choices: Span, next: Size, previous: Size, is_syscall: Bool }

pub data Leg {
  action: Action,  // of its first step
  first_line: Size,
  steps: PageSize,
  page_steps: PageSize,  // How many steps are in a page that starts here.
  next: Size,
}

const max_page_size = 32

pub type PageSize = Int where 1 <= it <= max_page_size

// A page has a few turns' steps, so memory only goes to the tasks that get through many.
pub fn page_size(program: Program, slice: Span) -> PageSize {
  average = program.steps.sum(step => i128(step.shortest)) / program.steps.size
  min(max(4 * slice / Int(average), program.steps.size), max_page_size)
}

pub type Script { pub readonly lines: List<Line> = [], pub readonly legs: List<Leg> = [] }

pub fn Script.new() -> Script { Script {} }

// Returns the leg that the program's tasks start with.
pub fn Script.add(edit self, program: Program, page: PageSize) -> Size {
  (count, first_line, entry) = (program.steps.size, @lines.size, @legs.size)
  for at, step in program.steps {
    @lines.push(Line {
      shortest: step.shortest,
      choices: step.longest - step.shortest + 1,
      next: first_line + (at + 1) % count,
      previous: first_line + (at + count - 1) % count,
      is_syscall: step.action is :syscall,
    })
  }

  // The loop starts at the first lock or sleep, so that a leg can run from one round into the next.
  // If there's none, it has as many rounds as fit on a page.
  first_stop = program.steps.find_where(step => step.action is :lock(_) | :sleep)
  start = first_stop else 0
  length = if first_stop is none { count * max(page / count, 1) } else { count }
  @add_legs(program, first_line, 0, start, page)
  loop_start = @legs.size
  @add_legs(program, first_line, start, start + length, page)
  @legs[@legs.size - 1].next = loop_start

  for leg in entry..@legs.size {
    var next = @legs[leg].next
    while @legs[leg].page_steps + @legs[next].steps <= page {
      @legs[leg].page_steps += @legs[next].steps
      next = @legs[next].next
    }
  }

  entry
}

// Cuts up the steps in this range, which may go round the program. Each leg leads to the one after.
fn Script.add_legs(
  edit self,
  program: Program,
  first_line: Size,
  from: Size,
  to: Size,
  page: PageSize,
) {
  for position in from..to {
    at = position % program.steps.size
    action = program.steps[at].action
    if position > from and action is :compute | :syscall {
      edit leg = @legs[@legs.size - 1]
      if leg.action is not :sleep and leg.steps < page {
        leg.steps += 1
        leg.page_steps = leg.steps
        continue
      }
    }

    @legs.push(Leg {
      action,
      first_line: first_line + at,
      steps: 1,
      page_steps: 1,
      next: @legs.size + 1,
    })
  }
}
