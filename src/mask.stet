// A set of processors, one bit for each, whose members are chosen in turn. A choice tests 64
// processors at a time, and takes no search at all if the set is empty.
import bitset { BitSet }

pub type Mask {
  members: BitSet = BitSet.new(),
  pub readonly size: Int = 0,
  pub readonly cursor: Size = 0,  // Where the next search starts: just after the last choice.
}

pub fn Mask.new() -> Mask { Mask {} }

pub fn Mask.has(self, member: Int) -> Bool { @members.has(member) }

pub fn Mask.add(edit self, member: Size) {
  if @members.add(member) { @size += 1 }
}

pub fn Mask.remove(edit self, member: Size) {
  if @members.remove(member) { @size -= 1 }
}

// Removes and returns the first member after the one that was taken last, going round to the start
// if there's none.
pub fn Mask.take_next(edit self) -> Size? {
  if @size == 0 { return none }
  member = @members.first_from(@cursor) else @members.first_from(0) else panic("the size is wrong")
  @remove(member)
  @cursor = member + 1
  member
}
