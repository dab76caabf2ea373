// A guest's tasks, and how far each has got through its program. Lengths are in an Instant's units.
import hint
import random
import ./instant { microsecond }
import ./script { Line, Script }
import ./workload { Action, Workload }

// A task's bookmark, which is at the end of the last leg that it began.
pub type Place {
  pub readonly task: Size,
  next_leg: Size,
  cursor: Int,       // Where that leg starts in `ends`.
  page_end: Int,     // If the cursor is here, the leg hasn't been drawn yet.
  elapsed: Int = 0,  // The length of the page up to the cursor.
}

type Task {
  // Each task has its own generator, so its steps' lengths don't depend on how it's scheduled.
  lengths: random.Rng,
  page_start: Size,
  steps_per_round: Size,
  steps_drawn: Int = 0,
}

pub type Tasks {
  script: Script = Script.new(),
  tasks: List<Task> = [],
  // A page for each task, with the length up to the end of each of its steps.
  ends: List<Int> = [],
}

// Returns the tasks of the guest in this position, and where each starts.
pub fn Tasks.boot(workload: Workload, number: Size) -> (Tasks, List<Place>) {
  programs = workload.guests[number].programs[..]
  var all = Tasks {}, places = List<Place>(), page_start = 0
  count = programs.sum(program => program.tasks)
  all.tasks.reserve(count)
  places.reserve(count)
  for program in programs {
    page = script.page_size(program, workload.slice)
    next_leg = all.script.add(program, page)
    for _ in 0..program.tasks {
      lengths = random.stream(workload.seed, (number << 32) + places.size)
      all.tasks.push(Task { lengths, page_start, steps_per_round: program.steps.size })
      places.push(Place { task: places.size, next_leg, cursor: page_start, page_end: page_start })
      page_start += page
    }
  }

  all.ends = List.filled(page_start, 0)
  (all, places)
}

// What a halted processor has in place of a task.
pub fn Place.unused() -> Place { Place { task: 0, next_leg: 0, cursor: 0, page_end: 0 } }

pub inline fn Tasks.next_action(self, place: Place) -> Action {
  @script.legs[place.next_leg].action
}

// Returns the lengths of the leg's first step, and of the whole leg.
pub inline fn Tasks.begin_leg(edit self, edit place: Place) -> (Int, Int) {
  if place.cursor == place.page_end { @turn_page(edit place) }
  leg = @script.legs[place.next_leg]
  first_step = @ends[place.cursor] - place.elapsed
  cursor = place.cursor + leg.steps
  elapsed = @ends[cursor - 1]
  length = elapsed - place.elapsed
  (place.next_leg, place.cursor, place.elapsed) = (leg.next, cursor, elapsed)
  (first_step, length)
}

fn Tasks.turn_page(edit self, edit place: Place) {
  hint.no_inline()
  leg = @script.legs[place.next_leg]
  edit task = @tasks[place.task]
  (place.cursor, place.page_end) = (task.page_start, task.page_start + leg.page_steps)
  place.elapsed = 0
  task.steps_drawn += leg.page_steps
  draw(edit task.lengths, @script.lines, leg.first_line, edit @ends[place.cursor..place.page_end])
}

fn draw(edit lengths: random.Rng, lines: [Line], first_line: Size, edit page: [Int]) {
  var rng = lengths, at = first_line, elapsed = 0
  for edit end in page {
    line = lines[at]
    extra = if line.choices == 1 { 0 } else { rng.below(line.choices) }
    elapsed += (line.shortest + extra) * microsecond
    end = elapsed
    at = line.next
  }

  lengths = rng
}

// Whether a task that has this much of its leg left is in a syscall.
pub fn Tasks.is_in_syscall(self, place: Place, work_left: Int) -> Bool {
  var line = @script.legs[place.next_leg].first_line
  for _ in 0..@unfinished_steps(place, work_left) { line = @script.lines[line].previous }
  @script.lines[line].is_syscall
}

// How many times a task that has this much of its leg left has finished its program.
pub fn Tasks.rounds(self, place: Place, work_left: Int) -> Int {
  task = @tasks[place.task]
  begun = task.steps_drawn - (place.page_end - place.cursor)
  (begun - @unfinished_steps(place, work_left)) / task.steps_per_round
}

fn Tasks.unfinished_steps(self, place: Place, work_left: Int) -> Int {
  begun = @ends[@tasks[place.task].page_start..place.cursor]
  last_finished = begun.find_last_where(end => end <= place.elapsed - work_left) else -1
  begun.size - 1 - last_finished
}
