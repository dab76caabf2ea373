// Which guests are twins, and when their running turns end. Twins have the same number of
// processors, none of which has halted so far.
//
// A shield depends on two twins alone. So its core watches them, and needs no other look until
// either of them changes, which puts it in doubt.
import ./units { Count }

pub data Kind { vcpus: Count, weight: Count }

type Member {
  kind: Kind?,            // It's none once a processor has halted.
  ends: List<Size> = [],  // When its turns end, latest first.
  // The cores whose shields have depended on it since it last changed.
  watchers: Set<Size> = Set(),
}

pub data Twin { kind: Kind, guest: Size }

// Why a turn is shielded: its guest doesn't stay within this margin of a lighter twin, from its end
// on.
pub spec data Shield { heavy: Size, light: Size, from: Int, margin: Int }

pub type Twins {
  members: List<Member>,  // one for each guest
  order: List<Twin>,      // Those that started busy, by size and then weight.
  doubted: List<Size> = [],
  shields: ProofOnly<SpecMap<Int, Shield>> = proof_only(SpecMap<Int, Shield>()),
}
  claim every member in @members { is_descending(member.ends) }
  claim every later in 0..@order.size, at in 0..later {
    @order[at].kind.rank() <= @order[later].kind.rank()
  }
  claim every guest, member in @members {
    if member.kind is some(kind) { @order.has(Twin { kind, guest }) }
  }
  claim every twin in @order { @kind(twin.guest) is none or @kind(twin.guest) == twin.kind }

  // A shield that isn't in doubt still holds, and its core is watching both twins.
  claim every core: Size {
    if @shield(core) is some(shield) and not @is_doubted(core) {
      @holds(shield)
        and @members[shield.heavy].watchers.has(core)
        and @members[shield.light].watchers.has(core)
    }
  }

spec fn is_descending(ends: [Size]) -> Bool {
  every later in 0..ends.size, at in 0..later { ends[at] >= ends[later] }
}

fn Kind.rank(self) -> Int { @vcpus * units.max_count + @weight }

// It's none for a guest that has halted.
pub fn Twins.kind(self, guest: Int) -> Kind? { (try @members.get(guest)).kind }

// Whether the first is the heavier of two guests of one size, neither of which has halted yet. The
// host can't tell whether they will, so this covers more pairs than `Workload.always_favors`.
pub spec fn Twins.favors_so_far(self, heavy: Int, light: Int) -> Bool {
  @kind(heavy) is some(heavier) and @kind(light) is some(lighter) and lighter.is_below(heavier)
}

spec fn Kind.is_below(self, other: Kind) -> Bool {
  @vcpus == other.vcpus and @weight < other.weight
}

// How many of a guest's turns end after this time.
pub spec fn Twins.turns_past(self, guest: Int, time: Int) -> Int {
  if @members.get(guest) is some(member) { number_past(member.ends, time) } else { 0 }
}

spec fn number_past(ends: [Size], time: Int) -> Int { ends.count(end => end > time) }

// Unless it has halted, this guest has this many more turns that end at this time.
pub spec fn Twins.has_added(self, before: Twins, guest: Int, ends: Int, more: Int) -> Bool {
  (every other: Int { @kind(other) == before.kind(other) }) and every other: Int, time: Int {
    if @kind(other) is not none {
      @turns_past(other, time)
        == before.turns_past(other, time) + if other == guest and ends > time { more } else { 0 }
    }
  }
}

// The last that was noted for this core, whose turn may have ended since.
pub spec fn Twins.shield(self, core: Size) -> Shield? { @shields.get(core) }

pub spec fn Twins.is_doubted(self, core: Size) -> Bool { @doubted.has(core) }

pub spec fn Twins.holds(self, shield: Shield) -> Bool {
  Shield { heavy, light, from, margin } = shield
  @favors_so_far(heavy, light)
    and not is_within(@members[heavy].ends, @members[light].ends, from, margin)
}

spec fn is_within(heavier: [Size], lighter: [Size], from: Int, margin: Int) -> Bool {
  every time: Int {
    if time >= from {
      number_past(heavier, time) - number_past(lighter, time) <= margin
    }
  }
}

// Every shield that depends on this guest is in doubt, along with those that were already.
pub spec fn Twins.has_alerted(self, before: Twins, guest: Int) -> Bool {
  every core: Size {
    @shield(core) == before.shield(core)
      and if @shield(core) is some(shield) {
        @is_doubted(core)
          or not (before.is_doubted(core) or shield.heavy == guest or shield.light == guest)
      }
  }
}

// A guest has no kind if it starts with a processor halted.
pub fn Twins.new(kinds: [Kind?]) -> Twins {
  claim every guest: Int {
    result.kind(guest) == if 0 <= guest < kinds.size { kinds[guest] } else { none }
  }

  claim every guest: Int, time: Int { result.turns_past(guest, time) == 0 }

  var order = List<Twin>()
  for guest, slot in kinds {
    if slot is some(kind) { order.push(Twin { kind, guest }) }
  }

  order.sort_by(twin => twin.kind.rank())
  Twins { members: kinds.map(kind => Member { kind }), order }
}

pub fn Twins.add_turn(edit self, guest: Size, ends: Size) {
  claim @has_added(old self, guest, ends, 1) and @has_alerted(old self, guest)

  edit member = @members[guest]
  alert(edit member.watchers, edit @doubted)
  if member.kind is not none { member.ends.insert(count_past(member.ends, ends - 1), ends) }
}

pub fn Twins.remove_turn(edit self, guest: Size, ends: Size) {
  proved require @kind(guest) is none or @turns_past(guest, ends - 1) > @turns_past(guest, ends)
  claim @has_added(old self, guest, ends, -1) and @has_alerted(old self, guest)

  edit member = @members[guest]
  alert(edit member.watchers, edit @doubted)
  if member.kind is not none { member.ends.remove(count_past(member.ends, ends - 1) - 1) }
}

pub fn Twins.note_halt(edit self, guest: Size) {
  claim every other: Int {
    @kind(other) == if other == guest { none } else { (old self).kind(other) }
  }

  claim every other: Int, time: Int {
    other == guest or @turns_past(other, time) == (old self).turns_past(other, time)
  }

  claim @has_alerted(old self, guest)

  alert(edit @members[guest].watchers, edit @doubted)
  @members[guest] = Member { kind: none }
}

inline fn alert(edit watchers: Set<Size>, edit doubted: List<Size>) {
  claim every core: Size {
    doubted.has(core) == ((old doubted).has(core) or (old watchers).has(core))
  }

  if watchers.is_empty() { return }
  for core in watchers { doubted.push(core) }
  watchers.clear()
}

pub fn Twins.watch(edit self, core: Size, heavy: Size, light: Size, shield: ProofOnly<Shield>) {
  proved require shield.heavy == heavy and shield.light == light and @holds(shield)
  claim @has_same_turns(old self) and every other: Size {
    @is_doubted(other) == (old self).is_doubted(other)
      and @shield(other) == if other == core { shield } else { (old self).shield(other) }
  }

  @members[heavy].watchers.add(core)
  @members[light].watchers.add(core)
  @shields = proof_only(@shields.with_entry(core, shield))
}

// Returns a core whose shield is in doubt, and forgets that shield.
pub fn Twins.take_doubted(edit self) -> Size? {
  claim @has_same_turns(old self) and every core: Size {
    (result is not none or not @is_doubted(core))
      and (result == core
        or (@shield(core) == (old self).shield(core)
          and @is_doubted(core) == (old self).is_doubted(core)))
  }

  core = try @doubted.pop()
  @shields = proof_only(@shields.without(core))
  core
}

pub spec fn Twins.has_same_turns(self, before: Twins) -> Bool {
  (every guest: Int { @kind(guest) == before.kind(guest) }) and every guest: Int, time: Int {
    if @kind(guest) is not none { @turns_past(guest, time) == before.turns_past(guest, time) }
  }
}

// A guest's lighter twins, among which may be some that have halted since they started.
pub fn Twins.lighter(self, guest: Size) -> [Twin] {
  claim every twin in result {
    @kind(twin.guest) is none or @favors_so_far(guest, twin.guest)
  }

  claim every light: Int {
    if @favors_so_far(guest, light) {
      any twin in result { twin.guest == light }
    }
  }

  kind = @kind(guest) else return []
  from = @order.partition_point(twin => twin.kind.vcpus < kind.vcpus)
  @order[from..@order.partition_point(twin => twin.kind.rank() < kind.rank())]
}

// Whether, from this time on, the heavier guest's running turns never outnumber the lighter's by
// more than the margin.
pub fn Twins.stays_within(self, heavy: Size, light: Size, from: Size, margin: Int) -> Bool {
  claim result == every time: Int {
    if time >= from {
      @turns_past(heavy, time) - @turns_past(light, time) <= margin
    }
  }

  // In the end, neither has any.
  prove @turns_past(heavy, Int.max_value()) == 0 and @turns_past(light, Int.max_value()) == 0
  if margin < 0 { return false }

  heavier = @members[heavy].ends
  lighter = @members[light].ends
  for at in margin..count_past(heavier, from) {
    if lighter.get(at - margin) is some(ends) and ends >= heavier[at] { continue }

    spec time = heavier[at] - 1
    proof later_ends_come_first(heavier, time)  // So more than `at` of its turns end later.
    proof later_ends_come_first(lighter, time)

    // Just before this turn ends, the margin is exceeded.
    prove time >= from and @turns_past(heavy, time) - @turns_past(light, time) > margin
    return false
  }

  prove every time: Int {
    if time >= from {
      number_past(heavier, time) - number_past(lighter, time) <= margin
    }
  } by {
    later_ends_come_first(heavier, time)
    later_ends_come_first(lighter, time)
    spec last = number_past(heavier, time) - 1
    prove if last >= margin {
      heavier[last] > time and last - margin < lighter.size and lighter[last - margin] > time
    }
  }

  true
}

fn count_past(ends: [Size], time: Int) -> Int {
  proved require is_descending(ends)
  claim result == number_past(ends, time)
  claim every at, end in ends { (end > time) == (at < result) }

  ends.partition_point(end => end > time)
}

proof fn later_ends_come_first(ends: [Size], time: Int) {
  require is_descending(ends)
  claim every at, end in ends { (end > time) == (at < number_past(ends, time)) }

  if ends.size > 0 { later_ends_come_first(ends[..ends.size - 1], time) }
}
