// Running turns, in the order that they'd be interrupted: the lightest guest's, then the one that
// ends last, then the one on the lowest core. All of a guest's turns can be set aside in one step.
import sorted { SortedMap }
import ./tournament { Rank, Tournament }
import ./units { Count }

pub data Target { guest: Size, core: Size, ends: Size }

type Owner {
  weight: Count,
  // Each one's end, negated, and its core.
  turns: SortedMap<(Negative, Size), ()> = SortedMap.new(),
  is_spared: Bool = false,
}

type Negative = Int where -time_span < it <= 0

// This is more than any Size.
const time_span = 1 << 57

pub type Targets { owners: List<Owner>, ranking: Tournament }
  claim every owner in @owners { owner.turns.is_valid() }
  claim every guest: Int {
    @ranking.key(guest) == if @owners.get(guest) is some(owner) { owner.rank() } else { none }
  }

fn Owner.rank(self) -> Rank? {
  if @is_spared { return none }
  (minus_end, core) = (try @turns.first()).key
  (i128(@weight) * time_span + minus_end, core)
}

pub spec fn Targets.has(self, guest: Int, core: Size, ends: Size) -> Bool {
  @owners.get(guest) is some(owner) and owner.turns.has((-ends, core))
}

pub spec fn Targets.weight(self, guest: Int) -> Int { @owners.get(guest)?.weight else 0 }

pub spec fn Targets.is_spared(self, guest: Int) -> Bool { @owners.get(guest)?.is_spared else false }

pub fn Targets.new(weights: [Count]) -> Targets {
  claim every guest: Int, core: Size, ends: Size { not result.has(guest, core, ends) }
  claim every guest: Int {
    result.weight(guest) == (weights.get(guest) else 0) and not result.is_spared(guest)
  }

  Targets { owners: weights.map(weight => Owner { weight }), ranking: Tournament.new(weights.size) }
}

// Adds a turn, or takes it out.
pub fn Targets.set_turn(edit self, guest: Size, core: Size, ends: Size, is_target: Bool) {
  claim every owner: Int, at: Size, end: Size {
    @has(owner, at, end)
      == if owner == guest and at == core and end == ends {
        is_target
      } else {
        (old self).has(owner, at, end)
      }
  }

  claim every other: Int {
    @weight(other) == (old self).weight(other) and @is_spared(other) == (old self).is_spared(other)
  }

  edit owner = @owners[guest]
  _ = if is_target { owner.turns.put((-ends, core), ()) } else { owner.turns.remove((-ends, core)) }

  @ranking.set(guest, owner.rank())
}

pub fn Targets.set_spared(edit self, guest: Size, is_spared: Bool) {
  claim every owner: Int, core: Size, ends: Size {
    @has(owner, core, ends) == (old self).has(owner, core, ends)
  }

  claim every other: Int {
    @weight(other) == (old self).weight(other)
      and @is_spared(other) == if other == guest { is_spared } else { (old self).is_spared(other) }
  }

  edit owner = @owners[guest]
  if owner.is_spared == is_spared { return }
  owner.is_spared = is_spared
  @ranking.set(guest, owner.rank())
}

// The first turn that isn't spared.
pub fn Targets.first(self) -> Target? {
  claim if result is some(first) {
    @has(first.guest, first.core, first.ends) and not @is_spared(first.guest)
  }

  claim every guest: Int, core: Size, ends: Size {
    if @has(guest, core, ends) and not @is_spared(guest) {
      result is some(first)
        and (@weight(first.guest), -first.ends, first.core) <= (@weight(guest), -ends, core)
    }
  }

  (guest, _) = try @ranking.least()
  (minus_end, core) = (try @owners[guest].turns.first()).key
  Target { guest, core, ends: -minus_end }
}
