// A guest's woken processors: those that have woken, and haven't been on a core since.
import ./agenda { Agenda, Due }
import ./delays { Delays }
import ./instant { no_event }
import ./mask { Mask }
import ./units { Count, Span }

pub type Wakes {
  woken: Mask = Mask.new(),
  order: Agenda,  // Each is due at its `wake_rank`.
  pub readonly delays: Delays = Delays.new(),
}
  claim every vcpu: Int {
    @woken.has(vcpu) == (@order.due(vcpu) is not none) and @order.due(vcpu) != no_event
  }

pub fn Wakes.new(vcpus: Count) -> Wakes {
  claim every vcpu: Int { not result.has(vcpu) }

  Wakes { order: Agenda.new(vcpus) }
}

pub fn Wakes.has(self, vcpu: Int) -> Bool { @woken.has(vcpu) }

pub fn Wakes.is_empty(self) -> Bool {
  claim result == every vcpu: Int { not @has(vcpu) }

  @woken.is_empty()
}

pub fn Wakes.earliest(self) -> Size {
  proved require not @is_empty()
  claim @has(result)

  @order.first().member
}

pub fn Wakes.add(edit self, vcpu: Size, now: Span) {
  proved require not @has(vcpu)
  claim every other: Int { @has(other) == (other == vcpu or (old self).has(other)) }

  @woken.add(vcpu)
  @order.add(vcpu)
  @order.set(vcpu, wake_rank(now, vcpu))
}

// Orders processors by when they woke, and then by their numbers. Both go in one number because an
// Agenda doesn't break ties, which keeps it to one comparison for each level of its tree.
inline fn wake_rank(woke: Span, vcpu: Size) -> Due { woke * units.max_count + vcpu }

// The processor has been put on a core after this delay, or the run has ended.
pub fn Wakes.remove(edit self, vcpu: Size, delay: Size) {
  proved require @has(vcpu)
  claim every other: Int { @has(other) == (other != vcpu and (old self).has(other)) }

  @woken.remove(vcpu)
  @order.remove(vcpu)
  @delays.add(delay)
}
