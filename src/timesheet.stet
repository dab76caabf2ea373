// How one virtual processor has spent its life, in microseconds.

pub type State =
  | running(turn_ends: Size)  // It's on a core, and its guest has paid up to this time.
  | waiting                   // It has work but no core. This is stolen time.
  | halted                    // It has no work.

pub type Timesheet {
  pub readonly state: State = :halted,
  pub readonly age: Size = 0,  // The totals go up to this time, which is when the state began.
  pub readonly running: Size = 0,
  pub readonly waiting: Size = 0,
  pub readonly halted: Size = 0,
}
  claim @running + @waiting + @halted == @age

pub fn Timesheet.new() -> Timesheet { Timesheet {} }

// The running, waiting and halted times that it will have at this time, if its state doesn't
// change.
pub spec fn Timesheet.totals_at(self, time: Int) -> (Int, Int, Int) {
  match @state {
    :running(_) => (time - @waiting - @halted, @waiting, @halted)
    :waiting => (@running, time - @running - @halted, @halted)
    :halted => (@running, @waiting, time - @running - @waiting)
  }
}

// Books the time since the last change to the state that's ending.
pub fn Timesheet.enter(edit self, state: State, now: Size) {
  require now >= @age
  claim @state == state and @age == now and @totals_at(now) == (old self).totals_at(now)

  elapsed = now - @age
  match @state {
    :running(_) => @running += elapsed
    :waiting => @waiting += elapsed
    :halted => @halted += elapsed
  }

  @state = state
  @age = now
}

test "each stretch of time goes to the state that it was spent in" {
  var sheet = Timesheet.new()
  sheet.enter(:waiting, 1)
  sheet.enter(:running(100), 21)
  sheet.enter(:waiting, 100)
  sheet.enter(:halted, 105)
  expect (sheet.running, sheet.waiting, sheet.halted, sheet.age) == (79, 25, 1, 105)
}
