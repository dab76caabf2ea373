// Which guests are twins, and when their running turns end. Twins have the same number of
// processors, none of which has halted so far.
import ./units { Count }

pub data Kind { vcpus: Count, weight: Count }

type Member {
  kind: Kind?,            // It's none once a processor has halted.
  ends: List<Size> = [],  // When its turns end, latest first.
}

pub data Twin { kind: Kind, guest: Size }

pub type Twins {
  members: List<Member>,  // one for each guest
  order: List<Twin>,      // Those that started busy, by size and then weight.
}

fn Kind.rank(self) -> Int { @vcpus * units.max_count + @weight }

// It's none for a guest that has halted.
pub fn Twins.kind(self, guest: Int) -> Kind? { (try @members.get(guest)).kind }

// Whether the first is the heavier of two twins.
pub spec fn Twins.favors(self, heavy: Int, light: Int) -> Bool {
  @kind(heavy) is some(heavier) and @kind(light) is some(lighter) and lighter.is_below(heavier)
}

spec fn Kind.is_below(self, other: Kind) -> Bool {
  @vcpus == other.vcpus and @weight < other.weight
}

// A guest has no kind if it starts with a processor halted.
pub fn Twins.new(kinds: [Kind?]) -> Twins {
  var order = List<Twin>()
  for guest, slot in kinds {
    if slot is some(kind) { order.push(Twin { kind, guest }) }
  }

  order.sort_by(twin => twin.kind.rank())
  Twins { members: kinds.map(kind => Member { kind }), order }
}

pub fn Twins.add_turn(edit self, guest: Size, ends: Size) {
  edit member = @members[guest]
  if member.kind is not none { member.ends.insert(count_past(member.ends, ends - 1), ends) }
}

pub fn Twins.remove_turn(edit self, guest: Size, ends: Size) {
  edit member = @members[guest]
  if member.kind is not none { member.ends.remove(count_past(member.ends, ends - 1) - 1) }
}

pub fn Twins.note_halt(edit self, guest: Size) { @members[guest] = Member { kind: none } }

// A guest's lighter twins, among which may be some that have halted since they started.
pub fn Twins.lighter(self, guest: Size) -> [Twin] {
  kind = @kind(guest) else return []
  from = @order.partition_point(twin => twin.kind.vcpus < kind.vcpus)
  @order[from..@order.partition_point(twin => twin.kind.rank() < kind.rank())]
}

// Whether, from this time on, the heavier guest's running turns never outnumber the lighter's by
// more than the margin.
pub fn Twins.stays_within(self, heavy: Size, light: Size, from: Size, margin: Int) -> Bool {
  if margin < 0 { return false }
  heavier = @members[heavy].ends
  lighter = @members[light].ends
  for at in margin..count_past(heavier, from) {
    if not (lighter.get(at - margin) is some(ends) and ends >= heavier[at]) { return false }
  }

  true
}

fn count_past(ends: [Size], time: Int) -> Int { ends.partition_point(end => end > time) }
