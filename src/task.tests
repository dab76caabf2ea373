import ./workload { Guest, Program, Step }

// The slice decides the size of a page, and the programs may be longer than the largest.
test "legs and pages agree with drawing one step at a time" (seed: u64) {
  var rng = random.new(seed)
  actions: [Action; 5] = [:compute, :syscall, :lock(0), :lock(1), :sleep]
  stop_chance = [0.0, 0.03, 0.5][rng.below(3)]
  steps = List.filled_by(rng.between(1, [4, 80][rng.below(2)]), _ => {
    action = actions[if rng.chance(stop_chance) { rng.between(2, 4) } else { rng.below(2) }]
    Step { action, shortest: 2, longest: rng.between(2, 4) }
  })

  guests: List<Guest> = [Guest { name: "a", programs: [Program { tasks: 2, steps }], locks: 2 }]
  workload = Workload { cores: 1, duration: 1, slice: rng.between(1, 20), seed, guests }
  (booted, places) = Tasks.boot(workload, 0)
  var tasks = booted, place = copy places[1], lengths = random.stream(seed, 1), left = 0
  for begun in 0..200 {
    step = steps[begun % steps.size]
    length = microsecond * if step.longest == 2 { 2 } else { lengths.between(2, step.longest) }
    if step.action is :lock(_) | :sleep { expect left == 0 }
    if left == 0 {
      expect tasks.next_action(place) == step.action
        and tasks.rounds(place, 0) == begun / steps.size
      (first_step, leg) = tasks.begin_leg(edit place)
      expect first_step == length and (step.action is not :sleep or leg == length)
      left = leg
    }

    for work_left in [left, left - length + microsecond] {
      expect tasks.is_in_syscall(place, work_left) == (step.action is :syscall)
      expect tasks.rounds(place, work_left) == begun / steps.size
    }

    left -= length
  }
}
