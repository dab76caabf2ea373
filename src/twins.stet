// Which guests are twins, and when their running turns end. Twins have the same number of
// processors, none of which has halted so far.
import ./units { Count }

pub data Kind { vcpus: Count, weight: Count }

type Member {
  kind: Kind?,            // It's none once a processor has halted.
  ends: List<Size> = [],  // When its turns end, latest first.
}

pub data Twin { kind: Kind, guest: Size }

pub type Twins {
  members: List<Member>,  // one for each guest
  order: List<Twin>,      // Those that started busy, by size and then weight.
}
  claim every member in @members { is_descending(member.ends) }
  claim every later in 0..@order.size, at in 0..later {
    @order[at].kind.rank() <= @order[later].kind.rank()
  }
  claim every guest, member in @members {
    if member.kind is some(kind) { @order.has(Twin { kind, guest }) }
  }
  claim every twin in @order { @kind(twin.guest) is none or @kind(twin.guest) == twin.kind }

spec fn is_descending(ends: [Size]) -> Bool {
  every later in 0..ends.size, at in 0..later { ends[at] >= ends[later] }
}

fn Kind.rank(self) -> Int { @vcpus * units.max_count + @weight }

// It's none for a guest that has halted.
pub fn Twins.kind(self, guest: Int) -> Kind? { (try @members.get(guest)).kind }

// Whether the first is the heavier of two twins.
pub spec fn Twins.favors(self, heavy: Int, light: Int) -> Bool {
  @kind(heavy) is some(heavier) and @kind(light) is some(lighter) and lighter.is_below(heavier)
}

spec fn Kind.is_below(self, other: Kind) -> Bool {
  @vcpus == other.vcpus and @weight < other.weight
}

// How many of a guest's turns end after this time.
pub spec fn Twins.turns_past(self, guest: Int, time: Int) -> Int {
  if @members.get(guest) is some(member) { number_past(member.ends, time) } else { 0 }
}

spec fn number_past(ends: [Size], time: Int) -> Int { ends.count(end => end > time) }

// Unless it has halted, this guest has this many more turns that end at this time.
pub spec fn Twins.has_added(self, before: Twins, guest: Int, ends: Int, more: Int) -> Bool {
  (every other: Int { @kind(other) == before.kind(other) }) and every other: Int, time: Int {
    if @kind(other) is not none {
      @turns_past(other, time)
        == before.turns_past(other, time) + if other == guest and ends > time { more } else { 0 }
    }
  }
}

// A guest has no kind if it starts with a processor halted.
pub fn Twins.new(kinds: [Kind?]) -> Twins {
  claim every guest: Int {
    result.kind(guest) == if 0 <= guest < kinds.size { kinds[guest] } else { none }
  }

  claim every guest: Int, time: Int { result.turns_past(guest, time) == 0 }

  var order = List<Twin>()
  for guest, slot in kinds {
    if slot is some(kind) { order.push(Twin { kind, guest }) }
  }

  order.sort_by(twin => twin.kind.rank())
  Twins { members: kinds.map(kind => Member { kind }), order }
}

pub fn Twins.add_turn(edit self, guest: Size, ends: Size) {
  claim @has_added(old self, guest, ends, 1)

  edit member = @members[guest]
  if member.kind is not none { member.ends.insert(count_past(member.ends, ends - 1), ends) }
}

pub fn Twins.remove_turn(edit self, guest: Size, ends: Size) {
  proved require @kind(guest) is none or @turns_past(guest, ends - 1) > @turns_past(guest, ends)
  claim @has_added(old self, guest, ends, -1)

  edit member = @members[guest]
  if member.kind is not none { member.ends.remove(count_past(member.ends, ends - 1) - 1) }
}

pub fn Twins.note_halt(edit self, guest: Size) {
  claim every other: Int {
    @kind(other) == if other == guest { none } else { (old self).kind(other) }
  }

  claim every other: Int, time: Int {
    other == guest or @turns_past(other, time) == (old self).turns_past(other, time)
  }

  @members[guest] = Member { kind: none }
}

// A guest's lighter twins, among which may be some that have halted since they started.
pub fn Twins.lighter(self, guest: Size) -> [Twin] {
  claim every twin in result { @kind(twin.guest) is none or @favors(guest, twin.guest) }
  claim every light: Int {
    if @favors(guest, light) {
      any twin in result { twin.guest == light }
    }
  }

  kind = @kind(guest) else return []
  from = @order.partition_point(twin => twin.kind.vcpus < kind.vcpus)
  @order[from..@order.partition_point(twin => twin.kind.rank() < kind.rank())]
}

// Whether, from this time on, the heavier guest's running turns never outnumber the lighter's by
// more than the margin.
pub fn Twins.stays_within(self, heavy: Size, light: Size, from: Size, margin: Int) -> Bool {
  claim result == every time: Int {
    if time >= from {
      @turns_past(heavy, time) - @turns_past(light, time) <= margin
    }
  }

  // In the end, neither has any.
  prove @turns_past(heavy, Int.max_value()) == 0 and @turns_past(light, Int.max_value()) == 0
  if margin < 0 { return false }

  heavier = @members[heavy].ends
  lighter = @members[light].ends
  for at in margin..count_past(heavier, from) {
    if lighter.get(at - margin) is some(ends) and ends >= heavier[at] { continue }

    spec time = heavier[at] - 1
    proof later_ends_come_first(heavier, time)
    proof later_ends_come_first(lighter, time)
    prove time >= from and @turns_past(heavy, time) - @turns_past(light, time) > margin
    return false
  }

  prove every time: Int {
    if time >= from {
      number_past(heavier, time) - number_past(lighter, time) <= margin
    }
  } by {
    later_ends_come_first(heavier, time)
    later_ends_come_first(lighter, time)
    spec last = number_past(heavier, time) - 1
    prove if last >= margin {
      heavier[last] > time and last - margin < lighter.size and lighter[last - margin] > time
    }
  }

  true
}

fn count_past(ends: [Size], time: Int) -> Int {
  proved require is_descending(ends)
  claim result == number_past(ends, time)
  claim every at, end in ends { (end > time) == (at < result) }

  ends.partition_point(end => end > time)
}

proof fn later_ends_come_first(ends: [Size], time: Int) {
  require is_descending(ends)
  claim every at, end in ends { (end > time) == (at < number_past(ends, time)) }

  if ends.size > 0 { later_ends_come_first(ends[..ends.size - 1], time) }
}
