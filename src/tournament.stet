// Finds the least of a fixed number of keys, such as the core whose next event comes first. It's a
// complete binary tree with a leaf for each slot, in which each node has the least entry below it.

// An entry is a key and its slot in one number, so that one comparison orders by both, and a change
// climbs the tree without a branch to predict.
type Entry = i128

const slot_bits = 32

// The key of a slot that has none.
const absent = i128.max_value() >> slot_bits

// Node 1 is the root, node n's children are 2n and 2n + 1, and the leaves are the second half.
pub type Tournament { nodes: List<Entry> } where nodes.size >= 2

// Every slot starts with no key.
pub fn Tournament.new(slots: Size) -> Tournament {
  var leaves = 1
  while leaves < slots { leaves *= 2 }
  Tournament { nodes: List.filled(2 * leaves, entry(absent, 0)) }
}

pub fn Tournament.set(edit self, slot: Size, key: i128?) {
  var node = @nodes.size / 2 + slot, least = entry(key else absent, slot)
  @nodes[node] = least
  while node > 1 {
    least = min(least, @nodes[node ^ 1])
    node /= 2
    @nodes[node] = least
  }
}

// Returns the slot with the least key, and that key. The lowest slot wins a tie.
pub fn Tournament.least(self) -> (Size, i128)? {
  key = @nodes[1] >> slot_bits
  if key == absent { none } else { (Size(u32.wrap(@nodes[1])), key) }
}

fn entry(key: i128, slot: Size) -> Entry { (key << slot_bits) | u32(slot) }
