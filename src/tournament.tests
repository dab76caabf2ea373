type Slots = Int where 1 <= it <= 9
type Small = i128 where -2 <= it <= 2  // There are so few that the first numbers often tie.

test "it agrees with a scan of the keys" (slots: Slots, changes: List<(u8, (Small, i8)?)>) {
  var tournament = Tournament.new(slots), keys: List<Rank?> = List.filled_by(slots, _ => none)
  expect tournament.least() is none
  for (number, small_key) in changes {
    slot = Int(number) % slots
    keys[slot] = if small_key is some((first, second)) { (first, i128(second)) } else { none }
    tournament.set(slot, keys[slot])

    var expected: (Size, Rank)? = none
    for at, held in keys {
      key = held else continue
      if expected is some((_, least)) and least <= key { continue }
      expected = (at, key)
    }

    expect tournament.least() == expected
  }
}

test "large keys and slots don't run into each other" {
  var tournament = Tournament.new(100_000)
  large: i128 = 1 << 90
  tournament.set(99_999, (large, large))
  expect tournament.least() == (99_999, (large, large))
  tournament.set(70_000, (large, -large))
  expect tournament.least() == (70_000, (large, -large))
  tournament.set(80_000, (-large, large))
  expect tournament.least() == (80_000, (-large, large))
}
