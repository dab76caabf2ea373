// Running turns, in the order that they'd be interrupted: the lightest guest's, then the one that
// ends last, then the one on the lowest core. A guest can be marked as exempt, which leaves out all
// of its turns in one step.
import sorted { SortedMap }
import ./tournament { Rank, Tournament }
import ./units { Count }

pub data Target { guest: Size, core: Size, ends: Size }

type Owner {
  weight: Count,
  // Each one's end, negated, and its core.
  turns: SortedMap<(Negative, Size), ()> = SortedMap.new(),
  is_exempt: Bool = false,
}

type Negative = Int where -time_span < it <= 0

// This is more than any Size.
const time_span = 1 << 57

pub type Targets { owners: List<Owner>, ranking: Tournament }
  claim every owner in @owners { owner.turns.is_valid() }
  claim every guest: Int {
    @ranking.key(guest) == if @owners.get(guest) is some(owner) { owner.rank() } else { none }
  }

fn Owner.rank(self) -> Rank? {
  if @is_exempt { return none }
  (minus_end, core) = (try @turns.first()).key
  (i128(@weight) * time_span + minus_end, core)
}

pub spec fn Targets.has(self, guest: Int, core: Size, ends: Size) -> Bool {
  @owners.get(guest) is some(owner) and owner.turns.has((-ends, core))
}

pub spec fn Targets.weight(self, guest: Int) -> Int { @owners.get(guest)?.weight else 0 }

pub spec fn Targets.is_exempt(self, guest: Int) -> Bool { @owners.get(guest)?.is_exempt else false }

pub fn Targets.new(weights: [Count]) -> Targets {
  claim every guest: Int, core: Size, ends: Size { not result.has(guest, core, ends) }
  claim every guest: Int {
    result.weight(guest) == (weights.get(guest) else 0) and not result.is_exempt(guest)
  }

  Targets { owners: weights.map(weight => Owner { weight }), ranking: Tournament.new(weights.size) }
}

// Adds a turn, or takes it out.
pub fn Targets.set_turn(edit self, guest: Size, core: Size, ends: Size, is_target: Bool) {
  claim every owner: Int, at: Size, end: Size {
    @has(owner, at, end)
      == if owner == guest and at == core and end == ends {
        is_target
      } else {
        (old self).has(owner, at, end)
      }
  }

  claim every other: Int {
    @weight(other) == (old self).weight(other) and @is_exempt(other) == (old self).is_exempt(other)
  }

  edit owner = @owners[guest]
  _ = if is_target { owner.turns.put((-ends, core), ()) } else { owner.turns.remove((-ends, core)) }

  @ranking.set(guest, owner.rank())
}

pub fn Targets.set_exempt(edit self, guest: Size, is_exempt: Bool) {
  claim every owner: Int, core: Size, ends: Size {
    @has(owner, core, ends) == (old self).has(owner, core, ends)
  }

  claim every other: Int {
    @weight(other) == (old self).weight(other)
      and @is_exempt(other) == if other == guest { is_exempt } else { (old self).is_exempt(other) }
  }

  edit owner = @owners[guest]
  if owner.is_exempt == is_exempt { return }
  owner.is_exempt = is_exempt
  @ranking.set(guest, owner.rank())
}

// The first turn whose guest isn't exempt.
pub fn Targets.first(self) -> Target? {
  claim if result is some(first) {
    @has(first.guest, first.core, first.ends) and not @is_exempt(first.guest)
  }

  claim every guest: Int, core: Size, ends: Size {
    if @has(guest, core, ends) and not @is_exempt(guest) {
      result is some(first)
        and (@weight(first.guest), -first.ends, first.core) <= (@weight(guest), -ends, core)
    }
  }

  (guest, _) = try @ranking.least()
  (minus_end, core) = (try @owners[guest].turns.first()).key
  Target { guest, core, ends: -minus_end }
}
