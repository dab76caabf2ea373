// Finds whose event comes first. Like a Tournament, it's a complete binary tree in which each node
// has the least entry below it. But only its current members have leaves, so a guest with many
// processors and few of them on cores has a shallow one.
import ./instant { no_event }

// When an event is due, or `no_event`. An agenda only compares these, so its owner chooses their
// unit. That's an Instant unless the owner says otherwise.
pub type Due = Int

pub data Entry { due: Due = no_event, member: Size = 0 }

pub type Agenda {
  // Node 1 is the root, node n's children are 2n and 2n + 1, and the leaves are the second half.
  nodes: List<Entry> = [Entry {}, Entry {}],
  leaves: List<u32>,     // Each member's node.
  first_free: Size = 1,  // Each free leaf has the next in place of a member, and the last has 0.
  members: ProofOnly<SpecSet<Int>> = proof_only(SpecSet<Int>()),
  free: ProofOnly<List<Int>> = proof_only([1]),  // The free leaves, ending with the first.
} where nodes.size >= 2
  claim is_tree(@nodes)

  // Each member has a leaf of its own, and the other leaves are free.
  claim every member: Int {
    if @members.has(member) {
      0 <= member < @leaves.size
        and is_leaf(@nodes, @leaves[member])
        and @nodes[@leaves[member]].member == member
        and not @free.has(@leaves[member])
    }
  }
  claim every leaf in @nodes.size / 2..@nodes.size {
    @free.has(leaf)
      or (@members.has(@nodes[leaf].member)
        and @leaves.get(@nodes[leaf].member) is some(own)
        and own == leaf)
  }
  claim are_linked(@nodes, @free, @first_free)

spec fn is_leaf(nodes: [Entry], node: Int) -> Bool { nodes.size / 2 <= node < nodes.size }

spec fn is_tree(nodes: [Entry]) -> Bool {
  nodes.size >= 2
    and nodes.size % 2 == 0
    and every node in 1..nodes.size / 2 { has_least_child(nodes, node) }
}

spec fn has_least_child(nodes: [Entry], node: Int) -> Bool {
  (entry, left, right) = (nodes[node], nodes[2 * node], nodes[2 * node + 1])
  entry.due == min(left.due, right.due)
    and (entry.due == no_event or entry == left or entry == right)
}

spec fn are_linked(nodes: [Entry], free: [Int], first: Int) -> Bool {
  first == (free.last() else 0)
    and (every at, leaf in free {
      is_leaf(nodes, leaf)
        and nodes[leaf].due == no_event
        and nodes[leaf].member == (free.get(at - 1) else 0)
    })
    and every later in 0..free.size {
      every at in 0..later { free[at] != free[later] }
    }
}

// It's none for a number that isn't a member.
pub spec fn Agenda.due(self, member: Int) -> Due? {
  if 0 <= member < @leaves.size and @members.has(member) {
    @nodes.get(@leaves[member])?.due
  } else {
    none
  }
}

// Only this member's event has changed.
pub spec fn Agenda.has_set(self, before: Agenda, member: Int, due: Due?) -> Bool {
  @due(member) == due and every other: Int { other == member or @due(other) == before.due(other) }
}

// It starts empty, and any number below `members` may join it.
pub fn Agenda.new(members: Size) -> Agenda {
  claim every member: Int { result.due(member) is none }

  Agenda { leaves: List.filled(members, u32(0)) }
}

// Every number below `members` has joined it, and has no event yet.
pub fn Agenda.full(members: Size) -> Agenda {
  claim every member: Int {
    result.due(member) == if 0 <= member < members { no_event } else { none }
  }

  var agenda = Agenda.new(members)
  for member in 0..members {
    invariant every other: Int {
      agenda.due(other) == if 0 <= other < member { no_event } else { none }
    }

    agenda.add(member)
  }

  agenda
}

// Either of two members that are due together may be first.
pub fn Agenda.first(self) -> Entry {
  claim result.due == no_event or @due(result.member) == result.due by { is_a_member(self, 1) }
  claim every member: Int {
    if @due(member) is some(due) { result.due <= due }
  } by {
    root_is_least(@nodes, @leaves[member])
  }

  @nodes[1]
}

// The new member has no event yet.
pub inline fn Agenda.add(edit self, member: Size) {
  proved require @due(member) is none
  claim @has_set(old self, member, no_event)

  if @first_free == 0 { @grow() }
  @leaves[member] = u32(@first_free)
  @first_free = replace(edit @nodes[@first_free].member, member)
  @members = proof_only(@members.with_key(member))
  @free = proof_only(@free[..@free.size - 1])
}

pub inline fn Agenda.remove(edit self, member: Size) {
  proved require @due(member) is not none
  claim @has_set(old self, member, none)

  @set(member, no_event)
  leaf = @leaves[member]
  @nodes[leaf].member = replace(edit @first_free, leaf)
  @members = proof_only(@members.without(member))
  @free = proof_only(@free + [Int(leaf)])
}

// Returns the entry that's now first.
pub inline fn Agenda.set(edit self, member: Size, due: Due) -> ignorable Entry {
  proved require @due(member) is not none
  claim @has_set(old self, member, due) and result == @first()

  set_leaf(edit @nodes, @leaves[member], Entry { due, member })
}

// Returns the new root.
inline fn set_leaf(edit nodes: [Entry], leaf: Int, entry: Entry) -> ignorable Entry {
  proved require is_tree(nodes) and is_leaf(nodes, leaf)
  claim is_tree(nodes) and result == nodes[1]
  claim every at in nodes.size / 2..nodes.size {
    nodes[at] == if at == leaf { entry } else { (old nodes)[at] }
  }

  var node = leaf, least = entry.due, owner = entry.member
  nodes[node] = entry
  while node > 1 {
    invariant 1 <= node < nodes.size and nodes[node] == Entry { due: least, member: owner }
    invariant every at in 1..nodes.size / 2 { at == node / 2 or has_least_child(nodes, at) }

    other = nodes[node ^ 1]
    owner = if other.due < least { other.member } else { owner }
    least = min(least, other.due)
    node >>= 1
    nodes[node] = Entry { due: least, member: owner }
  }

  Entry { due: least, member: owner }
}

// Doubles the leaves, all of which are in use.
fn Agenda.grow(edit self) {
  proved require @first_free == 0
  claim @first_free != 0 and every member: Int { @due(member) == (old self).due(member) }

  size = @nodes.size
  before = replace(edit @nodes, List.filled(2 * size, Entry {}))
  half = size / 2
  for leaf in half..size {
    invariant every at in size..2 * size {
      @nodes[at] == if at < leaf + half { before[at - half] } else { Entry {} }
    }

    invariant every member, was in old @leaves {
      if @members.has(member) {
        @leaves[member] == if was < leaf { Int(was) + half } else { Int(was) }
      }
    }

    @leaves[before[leaf].member] = u32(leaf + half)
    set_leaf(edit @nodes, leaf + half, before[leaf])
  }

  for leaf in size + half..2 * size {
    invariant @free.size == leaf - size - half
      and every at, free in @free { free == size + half + at }

    @nodes[leaf].member = replace(edit @first_free, leaf)
    @free = proof_only(@free + [leaf])
  }
}

proof fn root_is_least(nodes: [Entry], node: Int) {
  require is_tree(nodes), 1 <= node < nodes.size
  claim nodes[1].due <= nodes[node].due

  if node > 1 { root_is_least(nodes, node / 2) }
}

proof fn is_a_member(agenda: Agenda, node: Int) {
  require 1 <= node < agenda.nodes.size
  decreases agenda.nodes.size - node
  claim agenda.nodes[node].due == no_event
    or agenda.due(agenda.nodes[node].member) == agenda.nodes[node].due

  if not is_leaf(agenda.nodes, node) {
    is_a_member(agenda, 2 * node)
    is_a_member(agenda, 2 * node + 1)
  }
}
