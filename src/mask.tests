test "a member that comes straight back waits for the others" {
  var mask = Mask.new()
  for member in [200, 3, 64, 63] { mask.add(member) }
  for expected in [3, 63, 64, 200, 3, 63] {
    expect mask.take_next() == expected
    mask.add(expected)
  }
}

test "members that are chosen and not taken come round again" {
  var mask = Mask.new()
  expect mask.choose_next() is none
  for member in [70, 3] { mask.add(member) }
  for expected in [3, 70, 3] { expect mask.choose_next() == expected }
}

// These are on both sides of the boundaries between words.
const places = [0, 1, 63, 64, 65, 127, 128, 300]

type Place = Int where 0 <= it < 8
type Change = add(Place) | remove(Place) | take_next

test "it agrees with a scan of a list of flags" (changes: List<Change>) {
  var mask = Mask.new(), flags = [false; 301], last = -1
  for change in changes {
    match change {
      :add(place) => {
        mask.add(places[place])
        flags[places[place]] = true
      }
      :remove(place) => {
        mask.remove(places[place])
        flags[places[place]] = false
      }
      :take_next => {
        order = List.filled_by(flags.size, step => (last + 1 + step) % flags.size)
        expected = order.filter(member => flags[member]).first()
        expect mask.take_next() == expected
        if expected is some(member) {
          flags[member] = false
          last = member
        }
      }
    }

    expect mask.is_empty() != flags.has(true)
    expect places.all(member => mask.has(member) == flags[member])
  }
}
