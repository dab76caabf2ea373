// Finds the least of a fixed number of keys, such as the rank of the guest that's first in line.
// It's a complete binary tree with a leaf for each slot, in which each node has the least entry
// below it.

// A key. The first number decides, and the second breaks a tie.
pub type Rank = (Part, Part)

type Part = i128 where -max_part - 1 <= it <= max_part

// An entry is a key with its slot in the second number's low bits, so it's ordered by both.
type Entry = (Part, i128)

const slot_bits = 32
const max_part = i128.max_value() >> slot_bits

// The key of a slot that has none.
const absent: Rank = (max_part, max_part)

// Node 1 is the root, node n's children are 2n and 2n + 1, and the leaves are the second half.
pub type Tournament { nodes: List<Entry> } where nodes.size >= 2
  claim @nodes.size % 2 == 0
  claim every node in 1..@nodes.size / 2 { has_least_child(@nodes, node) }
  claim every leaf in @nodes.size / 2..@nodes.size {
    key_in(@nodes[leaf]) == absent or slot_in(@nodes[leaf]) == leaf - @nodes.size / 2
  }

spec fn has_least_child(nodes: [Entry], node: Int) -> Bool {
  nodes[node] == min(nodes[2 * node], nodes[2 * node + 1])
}

pub spec fn Tournament.slots(self) -> Int { @nodes.size / 2 }

pub spec fn Tournament.key(self, slot: Int) -> Rank? {
  if not 0 <= slot < @slots() { return none }
  key = key_in(@nodes[@slots() + slot])
  if key == absent { none } else { key }
}

// Every slot starts with no key.
pub fn Tournament.new(slots: Size) -> Tournament {
  claim every slot: Int { result.key(slot) is none }

  var leaves = 1
  while leaves < slots { leaves *= 2 }
  Tournament { nodes: List.filled(2 * leaves, entry(absent, 0)) }
}

pub fn Tournament.set(edit self, slot: Size, key: Rank?) {
  require key != absent
  claim @key(slot) == key
  claim every other: Int { other == slot or @key(other) == (old self).key(other) }

  var node = @nodes.size / 2 + slot, least = entry(key else absent, slot)
  @nodes[node] = least
  while node > 1 {
    invariant @nodes.size == old @nodes.size and 1 <= node < @nodes.size and @nodes[node] == least
    invariant every other in 1..@nodes.size / 2 {
      other == node / 2 or has_least_child(@nodes, other)
    }

    least = lesser(least, @nodes[node ^ 1])
    node /= 2
    @nodes[node] = least
  }
}

// Returns the slot with the least key, and that key. The lowest slot wins a tie.
pub fn Tournament.least(self) -> (Size, Rank)? {
  claim if result is some((slot, key)) { @key(slot) == key }
  claim every other: Int {
    if @key(other) is some(rival) {
      result is some((slot, key)) and (key < rival or (key == rival and slot <= other))
    }
  }

  prove every node in 1..@nodes.size { @nodes[1] <= @nodes[node] } by { root_is_least(self, node) }
  proof is_a_leaf(self, 1)

  key = key_in(@nodes[1])
  if key == absent { none } else { (slot_in(@nodes[1]), key) }
}

// It's `min` with no branch to predict, which is quicker when a change climbs the tree.
inline fn lesser(a: Entry, b: Entry) -> Entry {
  claim result == min(a, b)

  is_first = a.0 < b.0 + (if a.1 < b.1 { 1 } else { 0 })
  (if is_first { a.0 } else { b.0 }, if is_first { a.1 } else { b.1 })
}

fn entry(key: Rank, slot: Size) -> Entry {
  claim key_in(result) == key and slot_in(result) == slot

  (key.0, (key.1 << slot_bits) | u32(slot))
}

fn key_in(entry: Entry) -> Rank { (entry.0, entry.1 >> slot_bits) }

fn slot_in(entry: Entry) -> Size { u32.wrap(entry.1) }

proof fn root_is_least(tournament: Tournament, node: Int) {
  require 1 <= node < tournament.nodes.size
  claim tournament.nodes[1] <= tournament.nodes[node]

  if node > 1 { root_is_least(tournament, node / 2) }
}

proof fn is_a_leaf(tournament: Tournament, node: Int) {
  require 1 <= node < tournament.nodes.size
  decreases tournament.nodes.size - node
  claim key_in(tournament.nodes[node]) == absent
    or tournament.key(slot_in(tournament.nodes[node])) == key_in(tournament.nodes[node])

  if node < tournament.slots() {
    is_a_leaf(tournament, 2 * node)
    is_a_leaf(tournament, 2 * node + 1)
  }
}
