// A set of processors, one bit for each, whose members are chosen in turn. A choice tests 64
// processors at a time, and takes no search at all if the set is empty.
import bitset { BitSet }

pub type Mask {
  members: BitSet = BitSet.new(),
  pub readonly size: Int = 0,
  pub readonly cursor: Size = 0,  // Where the next search starts: just after the last choice.
  counted: ProofOnly<SpecSet<Int>> = proof_only(SpecSet<Int>()),  // Ties the size to the bits.
}
  claim @size == @counted.size()
  claim every n: Int { @members.has(n) == @counted.has(n) }

pub fn Mask.new() -> Mask {
  claim every n: Int { not result.has(n) }

  Mask {}
}

pub fn Mask.has(self, member: Int) -> Bool { @members.has(member) }

pub fn Mask.add(edit self, member: Size) {
  claim every n: Int { @has(n) == (n == member or (old self).has(n)) }

  if @members.add(member) { @size += 1 }
  @counted = proof_only(@counted.with_key(member))
}

pub fn Mask.remove(edit self, member: Size) {
  claim every n: Int { @has(n) == (n != member and (old self).has(n)) }

  if @members.remove(member) { @size -= 1 }
  @counted = proof_only(@counted.without(member))
}

// Removes and returns the first member after the one that was taken last, going round to the start
// if there's none.
pub fn Mask.take_next(edit self) -> Size? {
  claim if result is some(taken) { (old self).has(taken) and @cursor == taken + 1 }
  claim every n: Int { @has(n) == (result != n and (old self).has(n)) }

  // No member is overlooked, or passed over for one that's further round from the cursor.
  claim every n: Int {
    if (old self).has(n) {
      result is some(taken) and not is_earlier(n, taken, old @cursor)
    }
  }

  if @size == 0 { return none }
  member = @members.first_from(@cursor) else @members.first_from(0) else panic("the size is wrong")
  @remove(member)
  @cursor = member + 1
  member
}

// Whether a search that starts at the cursor and goes round reaches a before b.
pub spec fn is_earlier(a: Int, b: Int, cursor: Int) -> Bool {
  if (a >= cursor) == (b >= cursor) { a < b } else { a >= cursor }
}
