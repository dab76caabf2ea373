// A set of processors, one bit for each, whose members are chosen in turn. A choice tests 64
// processors at a time, and takes no search at all if the set is empty.
import bitset { BitSet }

pub type Mask {
  first_word: u64 = 0,            // Most masks need no more, and then allocate nothing.
  others: BitSet = BitSet.new(),  // The members from 64 up.
  others_size: Int = 0,
  pub readonly cursor: Size = 0,  // Where the next search starts: just after the last choice.
  counted: ProofOnly<SpecSet<Int>> = proof_only(SpecSet<Int>()),  // Ties that size to the bits.
}
  claim @others_size == @counted.size()
  claim every n: Int { @others.has(n) == @counted.has(n) }
  claim every n: Int {
    if @others.has(n) { n >= 64 }
  }

pub fn Mask.new() -> Mask {
  claim every n: Int { not result.has(n) }

  Mask {}
}

pub fn Mask.full(size: Size) -> Mask {
  claim every n: Int { result.has(n) == (0 <= n < size) }

  var mask = Mask.new()
  for member in 0..size { mask.add(member) }

  mask
}

pub fn Mask.has(self, member: Int) -> Bool { has_bit(@first_word, member) or @others.has(member) }

pub fn Mask.is_empty(self) -> Bool {
  claim result == every n: Int { not @has(n) }

  @others_size == 0 and @first_word == 0
}

pub inline fn Mask.add(edit self, member: Size) {
  claim every n: Int { @has(n) == (n == member or (old self).has(n)) }

  if member < 64 { @first_word |= u64(1) << member } else { @add_other(member) }
}

fn Mask.add_other(edit self, member: Size) {
  require member >= 64

  if @others.add(member) { @others_size += 1 }
  @counted = proof_only(@counted.with_key(member))
}

pub inline fn Mask.remove(edit self, member: Size) {
  claim every n: Int { @has(n) == (n != member and (old self).has(n)) }

  if member < 64 {
    @first_word &= ~(u64(1) << member)
  } else {
    if @others.remove(member) { @others_size -= 1 }
    @counted = proof_only(@counted.without(member))
  }
}

// Returns the first member after the one that was chosen last, going round to the start if there's
// none.
pub inline fn Mask.choose_next(edit self) -> Size? {
  claim if result is some(chosen) { @has(chosen) and @cursor == chosen + 1 }
  claim if result is none { identical(self, old self) }
  claim every n: Int { @has(n) == (old self).has(n) }
  claim every n: Int {
    if @has(n) {
      result is some(chosen) and not is_earlier(n, chosen, old @cursor)
    }
  }

  if @is_empty() { return none }
  member = if @others_size == 0 { next_in_word(@first_word, @cursor) } else { @next_in_all() }
  @cursor = member + 1
  member
}

// Chooses the next member, and removes it.
pub inline fn Mask.take_next(edit self) -> Size? {
  claim if result is some(taken) { (old self).has(taken) and @cursor == taken + 1 }
  claim if result is none { identical(self, old self) }
  claim every n: Int { @has(n) == (result != n and (old self).has(n)) }

  // No member is overlooked, or passed over for one that's further round from the cursor.
  claim every n: Int {
    if (old self).has(n) {
      result is some(taken) and not is_earlier(n, taken, old @cursor)
    }
  }

  member = try @choose_next()
  @remove(member)
  member
}

fn Mask.next_in_all(self) -> Size {
  ahead = bits_from(@first_word, @cursor)
  if ahead != 0 { return ahead.trailing_zeros() }
  if @others.first_from(@cursor) is some(member) { return member }
  if @first_word != 0 { return @first_word.trailing_zeros() }
  @others.first_from(0) else panic("the size is wrong")
}

inline fn next_in_word(word: u64, cursor: Size) -> Size {
  ahead = bits_from(word, cursor)
  (if ahead != 0 { ahead } else { word }).trailing_zeros()
}

inline fn bits_from(word: u64, first: Size) -> u64 {
  if first < 64 { (word >> first) <<% first } else { 0 }
}

fn has_bit(word: u64, n: Int) -> Bool { 0 <= n < 64 and ((word >> n) & 1) == 1 }

// Whether this is the member whose turn it is.
pub spec fn Mask.is_next(self, member: Int) -> Bool {
  @has(member) and every n: Int {
    if @has(n) { not is_earlier(n, member, @cursor) }
  }
}

// Whether a search that starts at the cursor and goes round reaches a before b.
pub spec fn is_earlier(a: Int, b: Int, cursor: Int) -> Bool {
  if (a >= cursor) == (b >= cursor) { a < b } else { a >= cursor }
}
