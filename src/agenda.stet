// Finds whose event comes first. Like a Tournament, it's a complete binary tree in which each node
// has the least entry below it. But only its current members have leaves, so a guest with many
// processors and few of them on cores has a shallow one.
import ./instant { Instant, no_event }

pub data Entry { due: Instant = no_event, member: Size = 0 }

pub type Agenda {
  // Node 1 is the root, node n's children are 2n and 2n + 1, and the leaves are the second half.
  nodes: List<Entry> = [Entry {}, Entry {}],
  leaves: List<u32>,     // Each member's node.
  first_free: Size = 1,  // Each free leaf has the next in place of a member, and the last has 0.
} where nodes.size >= 2

// It starts empty, and any number below `members` may join it.
pub fn Agenda.new(members: Size) -> Agenda { Agenda { leaves: List.filled(members, u32(0)) } }

// Either of two members that are due together may be first.
pub fn Agenda.first(self) -> Entry { @nodes[1] }

// The new member has no event yet.
pub inline fn Agenda.add(edit self, member: Size) {
  if @first_free == 0 { @grow() }
  @leaves[member] = u32(@first_free)
  @first_free = replace(edit @nodes[@first_free].member, member)
}

pub inline fn Agenda.remove(edit self, member: Size) {
  @set(member, no_event)
  leaf = @leaves[member]
  @nodes[leaf].member = replace(edit @first_free, leaf)
}

// Returns the entry that's now first.
pub inline fn Agenda.set(edit self, member: Size, due: Instant) -> ignorable Entry {
  edit nodes = @nodes[..]
  var node = Int(@leaves[member]), least = due, owner = member
  nodes[node] = Entry { due, member }
  while node > 1 {
    other = nodes[node ^ 1]
    owner = if other.due < least { other.member } else { owner }
    least = min(least, other.due)
    node >>= 1
    nodes[node] = Entry { due: least, member: owner }
  }

  Entry { due: least, member: owner }
}

// Doubles the leaves, all of which are in use.
fn Agenda.grow(edit self) {
  size = @nodes.size
  before = replace(edit @nodes, List.filled(2 * size, Entry {}))
  for at, entry in before[size / 2..] {
    @leaves[entry.member] = u32(size + at)
    @set(entry.member, entry.due)
  }

  for leaf in size + size / 2..2 * size { @nodes[leaf].member = replace(edit @first_free, leaf) }
}
