// All that the host knows about one guest: its processors' states, and its credits.
import ./account { Account }
import ./mask { Mask }
import ./timesheet { Timesheet }
import ./units { Count, Span }

pub type Tenant {
  pub readonly sheets: List<Timesheet>,  // one for each processor
  pub readonly account: Account,
  pub readonly waiting: Mask = Mask.new(),
  // The waiting processors that may hold a lock: those whose turns ran out in kernel mode. One that
  // was woken from a halt, paused in user mode or caught spinning can't hold one.
  pub readonly candidates: Mask = Mask.new(),
}

pub fn Tenant.new(vcpus: Count, weight: Count, most_saved: Int) -> Tenant {
  Tenant { sheets: List.filled(vcpus, Timesheet.new()), account: Account.new(weight, most_saved) }
}

// The guest's place in the line for a core, where less is earlier, or none if it doesn't want one.
pub fn Tenant.rank(self) -> i128? {
  if @waiting.size > 0 { @account.awards_used } else { none }
}

// A halted processor has work again.
pub fn Tenant.wake(edit self, vcpu: Size, now: Size, awards: i128) {
  require @sheets[vcpu].state is :halted

  @line_up(vcpu, now, awards)
}

// Starts a turn for the next waiting processor, and returns that processor. The whole turn is paid
// for now, so that a guest can't spend the same credits on several cores at once.
pub fn Tenant.start_turn(edit self, now: Size, slice: Span) -> Size {
  vcpu = @waiting.take_next() else panic("only a guest with a waiting processor has a rank")
  @candidates.remove(vcpu)
  @sheets[vcpu].enter(:running(now + slice), now)
  @account.charge(slice)
  vcpu
}

// A processor has used all of its turn, and still has work.
pub fn Tenant.preempt(edit self, vcpu: Size, is_in_kernel_mode: Bool, now: Size, awards: i128) {
  require @sheets[vcpu].state == :running(now)

  @line_up(vcpu, now, awards)
  if is_in_kernel_mode { @candidates.add(vcpu) }
}

// Gives the rest of a spinner's turn to the next candidate and returns that one, if there is one.
// The guest has already paid for the turn.
pub fn Tenant.donate(edit self, spinner: Size, now: Size) -> Size? {
  require @sheets[spinner].state is :running(_)

  sibling = try @candidates.take_next()
  turn = @sheets[spinner].state
  @sheets[spinner].enter(:waiting, now)
  @waiting.add(spinner)
  @sheets[sibling].enter(turn, now)
  @waiting.remove(sibling)
  sibling
}

// A processor has no more work. The rest of its turn is refunded.
pub fn Tenant.halt(edit self, vcpu: Size, now: Size) {
  if @sheets[vcpu].state is :running(turn_ends) { @account.charge(now - turn_ends) }
  @sheets[vcpu].enter(:halted, now)
  @waiting.remove(vcpu)
  @candidates.remove(vcpu)
}

// Ends every processor's life.
pub fn Tenant.shut_down(edit self, now: Size) {
  for vcpu in 0..@sheets.size { @halt(vcpu, now) }
}

fn Tenant.line_up(edit self, vcpu: Size, now: Size, awards: i128) {
  @sheets[vcpu].enter(:waiting, now)
  @waiting.add(vcpu)
  @account.limit_savings(awards)
}
