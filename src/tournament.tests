type Slots = Int where 1 <= it <= 9

test "it agrees with a scan of the keys" (slots: Slots, changes: List<(u8, i8?)>) {
  var tournament = Tournament.new(slots), keys: List<i128?> = List.filled_by(slots, _ => none)
  expect tournament.least() is none
  for (number, small_key) in changes {
    slot = Int(number) % slots
    keys[slot] = small_key.map(key => i128(key))
    tournament.set(slot, keys[slot])

    var expected: (Size, i128)? = none
    for at, held in keys {
      key = held else continue
      if expected is some((_, least)) and least <= key { continue }
      expected = (at, key)
    }

    expect tournament.least() == expected
  }
}

test "large keys and slots don't run into each other" {
  var tournament = Tournament.new(100_000)
  tournament.set(99_999, 1 << 90)
  expect tournament.least() == (99_999, 1 << 90)
  tournament.set(70_000, -(1 << 90))
  expect tournament.least() == (70_000, -(1 << 90))
}
