// How long a guest's woken processors waited for a core, in microseconds. It counts the delays of
// each length, so a long run needs little memory.

pub type Delays { counts: Map<Size, Size> = Map() }

pub fn Delays.new() -> Delays { Delays {} }

pub fn Delays.add(edit self, delay: Size) { @counts.get_or_insert(delay, 0) += 1 }

pub data Summary {
  wakes: Size,
  mean: Size,  // to the nearest microsecond, with halves rounded up
  p99: Size,   // The least delay that at least 99% of them don't exceed.
  longest: Size,
}

// It's none if there were no wakes.
pub fn Delays.summary(self) -> Summary? {
  entries = @counts.entry_list().sorted_by(entry => entry.key)
  longest = (try entries.last()).key
  wakes = entries.sum(entry => entry.value)
  total = entries.sum(entry => entry.key * entry.value)

  var p99: Size = 0, covered = 0
  for entry in entries {
    if 100 * covered >= 99 * wakes { break }
    p99 = entry.key
    covered += entry.value
  }

  Summary { wakes, mean: (total + wakes / 2) / wakes, p99, longest }
}
