// All that the host knows about one guest's processors. It chooses which of them gets each of the
// guest's turns.
import ./mask { Mask }
import ./timesheet { Timesheet }
import ./units { Count, Span }
import ./wakes { Wakes }

pub type Tenant {
  pub readonly sheets: List<Timesheet>,  // one for each processor
  pub readonly waiting: Mask = Mask.new(),
  // The waiting processors that may hold a lock: those whose turns ran out or were interrupted in
  // kernel mode. One that was woken from a halt, paused in user mode or caught spinning can't hold
  // one.
  pub readonly candidates: Mask = Mask.new(),
  pub readonly wakes: Wakes,
}
  // The masks are never stale.
  claim every vcpu: Int {
    @waiting.has(vcpu) == (0 <= vcpu < @sheets.size and @sheets[vcpu].state is :waiting)
  }
  claim every vcpu: Int {
    if @candidates.has(vcpu) { @waiting.has(vcpu) }
  }
  claim every vcpu: Int {
    if @wakes.has(vcpu) { @waiting.has(vcpu) and not @candidates.has(vcpu) }
  }

pub fn Tenant.new(vcpus: Count) -> Tenant {
  claim every end: Size { result.bill(end) == 0 }

  Tenant { sheets: List.filled(vcpus, Timesheet.new()), wakes: Wakes.new(vcpus) }
}

// A halted processor has work again. If that counts as a wake, its delay begins.
pub fn Tenant.wake(edit self, vcpu: Size, now: Size, counts: Bool) {
  require @sheets[vcpu].state is :halted
  claim @has_billed(old self, 0, 0)
  claim @has_moved(old self, vcpu, now) and @sheets[vcpu].state is :waiting
  claim @waiting_count() == (old self).waiting_count() + 1

  @line_up(vcpu, now)
  if counts { @wakes.add(vcpu, now) }
}

// Starts a turn for the next waiting processor, and returns that processor.
pub fn Tenant.start_turn(edit self, now: Size, length: Span) -> Size {
  claim @has_billed(old self, now, now + length)
  claim (old @waiting).is_next(result) and @has_marked(old self, result, false)
  claim @has_moved(old self, result, now)
    and @sheets[result].state is :running(ends)
    and ends == now + length
  claim @waiting_count() == (old self).waiting_count() - 1

  vcpu = @waiting.take_next() else panic("only a guest with a waiting processor has a rank")
  @candidates.remove(vcpu)
  if @wakes.has(vcpu) { @wakes.remove(vcpu, now - @sheets[vcpu].age) }
  @sheets[vcpu].enter(:running(now + length), now)
  vcpu
}

// Starts a turn for the processor that woke first, and returns that processor.
pub fn Tenant.boost(edit self, now: Size, length: Span) -> Size {
  proved require not @wakes.is_empty()
  claim @has_billed(old self, now, now + length)
  claim (old @wakes).has(result) and @waiting.cursor == old @waiting.cursor
  claim @has_moved(old self, result, now)
    and @sheets[result].state is :running(ends)
    and ends == now + length
  claim @waiting_count() == (old self).waiting_count() - 1

  vcpu = @wakes.earliest()
  @wakes.remove(vcpu, now - @sheets[vcpu].age)
  @waiting.remove(vcpu)
  @sheets[vcpu].enter(:running(now + length), now)
  vcpu
}

// A processor's turn ends now, ahead of time. The guest doesn't owe for the rest until that's
// resumed.
pub fn Tenant.cut_turn(edit self, vcpu: Size, now: Size) {
  require @sheets[vcpu].state is :running(ends) and now <= ends
  claim (old @sheets)[vcpu].state is :running(ends) and @has_billed(old self, ends, now)
  claim @has_moved(old self, vcpu, now) and @sheets[vcpu].state == :running(now)
  claim @waiting_count() == (old self).waiting_count()

  @sheets[vcpu].enter(:running(now), now)
}

// A processor has used all of its turn, and still has work.
pub fn Tenant.preempt(edit self, vcpu: Size, is_in_kernel_mode: Bool, now: Size) {
  require @sheets[vcpu].state == :running(now)
  claim @has_billed(old self, now, now)
  claim @has_marked(old self, vcpu, is_in_kernel_mode)
  claim @has_moved(old self, vcpu, now) and @sheets[vcpu].state is :waiting
  claim @waiting_count() == (old self).waiting_count() + 1

  @line_up(vcpu, now)
  if is_in_kernel_mode { @candidates.add(vcpu) }
}

// Gives the rest of a spinner's turn to the next candidate and returns that one, if there is one.
// The guest has already paid for the turn.
pub fn Tenant.donate(edit self, spinner: Size, now: Size) -> Size? {
  require @sheets[spinner].state is :running(_)
  claim @has_billed(old self, 0, 0)
  claim (result is none) == every vcpu: Int { not (old @candidates).has(vcpu) }
  claim match result {
    some(sibling) =>
      (old @sheets)[sibling].state is :waiting and @has_donated(old self, spinner, sibling)
    none => identical(self, old self)
  }

  claim @continues(old self, now) and @waiting_count() == (old self).waiting_count()

  sibling = try @candidates.take_next()
  turn = @sheets[spinner].state
  @sheets[spinner].enter(:waiting, now)
  @waiting.add(spinner)
  @sheets[sibling].enter(turn, now)
  @waiting.remove(sibling)
  sibling
}

// A processor has no more work. The rest of its turn is refunded.
pub fn Tenant.halt(edit self, vcpu: Size, now: Size) {
  proved require not @wakes.has(vcpu)
  claim if (old @sheets)[vcpu].state is :running(ends) and now <= ends {
    @has_billed(old self, ends, now)
  }

  claim @has_moved(old self, vcpu, now) and @sheets[vcpu].state is :halted
  claim @has_marked(old self, vcpu, false)
  claim (old @waiting).has(vcpu) or @waiting_count() == (old self).waiting_count()

  @sheets[vcpu].enter(:halted, now)
  @waiting.remove(vcpu)
  @candidates.remove(vcpu)
}

// Ends every processor's life.
pub fn Tenant.shut_down(edit self, now: Size) {
  proved require @has_no_turn_ending_before(now)
  claim is_settled(@sheets, (old self).bill(now), now) and @continues(old self, now)

  for vcpu in 0..@sheets.size {
    invariant every sheet in @sheets[..vcpu] { sheet.state is :halted and sheet.age == now }
    invariant @continues(old self, now)
    invariant @has_no_turn_ending_before(now) and @bill(now) == (old self).bill(now)

    if @wakes.has(vcpu) { @wakes.remove(vcpu, now - @sheets[vcpu].age) }
    @halt(vcpu, now)
  }
}

fn Tenant.line_up(edit self, vcpu: Size, now: Size) {
  proved require @sheets.get(vcpu) is some(sheet)
    and (sheet.state is :halted or sheet.state == :running(now))

  @sheets[vcpu].enter(:waiting, now)
  @waiting.add(vcpu)
}

// The rest of this file has the terms that the claims use.

// What the guest owes for the time up to `end`: all that its processors have run, and the rest of
// their turns.
pub spec fn Tenant.bill(self, end: Int) -> Int { @sheets.sum(sheet => paid_time(sheet, end)) }

spec fn paid_time(sheet: Timesheet, end: Int) -> Int {
  sheet.running
    + if sheet.state is :running(turn_ends) { min(turn_ends, end) - sheet.age } else { 0 }
}

// The guest had a core until `from`, and now has it until `to`.
pub spec fn Tenant.has_billed(self, before: Tenant, from: Int, to: Int) -> Bool {
  every end: Size {
    if end >= min(from, to) {
      @bill(end) == before.bill(end) + min(to, end) - min(from, end)
    }
  }
}

// The books of a guest whose processors have all lived for this long.
pub spec fn is_settled(sheets: [Timesheet], charged: Int, lifetime: Int) -> Bool {
  charged == sheets.sum(sheet => sheet.running)
    and every sheet in sheets { sheet.running + sheet.waiting + sheet.halted == lifetime }
}

pub spec fn Tenant.waiting_count(self) -> Int { @sheets.count(sheet => sheet.state is :waiting) }

// One processor has changed its state at this time, and the others carry on as they were.
pub spec fn Tenant.has_moved(self, before: Tenant, vcpu: Int, now: Int) -> Bool {
  @continues(before, now)
    and every other in 0..@sheets.size { other == vcpu or @sheets[other] == before.sheets[other] }
}

// All of the time up to now is booked as it would have been with no change.
pub spec fn Tenant.continues(self, before: Tenant, now: Int) -> Bool {
  @sheets.size == before.sheets.size
    and every vcpu, sheet in @sheets { sheet.totals_at(now) == before.sheets[vcpu].totals_at(now) }
}

// The other candidates are as they were, and so is their order.
pub spec fn Tenant.has_marked(self, before: Tenant, vcpu: Int, is_candidate: Bool) -> Bool {
  @candidates.cursor == before.candidates.cursor and every other: Int {
    @candidates.has(other)
      == if other == vcpu { is_candidate } else { before.candidates.has(other) }
  }
}

// The next candidate has taken over the spinner's turn, and no other processor is affected.
pub spec fn Tenant.has_donated(self, before: Tenant, spinner: Int, sibling: Int) -> Bool {
  before.candidates.is_next(sibling)
    and @candidates.cursor == sibling + 1
    and (every vcpu: Int {
      @candidates.has(vcpu) == (vcpu != sibling and before.candidates.has(vcpu))
    })
    and 0 <= spinner < @sheets.size
    and @sheets.size == before.sheets.size
    and every vcpu, sheet in @sheets {
      if vcpu == spinner {
        sheet.state is :waiting
      } else if vcpu == sibling {
        sheet.state == before.sheets[spinner].state
      } else {
        sheet == before.sheets[vcpu]
      }
    }
}

spec fn Tenant.has_no_turn_ending_before(self, now: Int) -> Bool {
  every sheet in @sheets {
    if sheet.state is :running(ends) { now <= ends }
  }
}
