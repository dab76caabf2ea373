// A guest's woken processors: those that have woken, and haven't been on a core since.
import ./delays { Delays }
import ./mask { Mask }

pub type Wakes { woken: Mask = Mask.new(), pub readonly delays: Delays = Delays.new() }

pub fn Wakes.new() -> Wakes {
  claim every vcpu: Int { not result.has(vcpu) }

  Wakes {}
}

pub fn Wakes.has(self, vcpu: Int) -> Bool { @woken.has(vcpu) }

pub fn Wakes.add(edit self, vcpu: Size) {
  proved require not @has(vcpu)
  claim every other: Int { @has(other) == (other == vcpu or (old self).has(other)) }

  @woken.add(vcpu)
}

// The processor has been put on a core after this delay, or the run has ended.
pub fn Wakes.remove(edit self, vcpu: Size, delay: Size) {
  proved require @has(vcpu)
  claim every other: Int { @has(other) == (other != vcpu and (old self).has(other)) }

  @woken.remove(vcpu)
  @delays.add(delay)
}
