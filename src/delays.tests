fn summarize(lengths: [Size]) -> Summary? {
  var delays = Delays.new()
  for length in lengths { delays.add(length) }
  delays.summary()
}

expect summarize([]) is none

expect summarize([9, 0, 3, 0]) == Summary { wakes: 4, mean: 3, p99: 9, longest: 9 }

test "the mean goes to the nearest microsecond, and a half goes up" {
  expect summarize([0, 0, 1])?.mean == 0 and summarize([0, 1, 1])?.mean == 1
  expect summarize([0, 1])?.mean == 1 and summarize([2, 3])?.mean == 3
}

test "the 99th percentile leaves out one delay for each whole hundred" {
  (wakes, p99) = each((1, 1), (99, 99), (100, 99), (101, 100), (199, 198), (200, 198))
  expect summarize(List.filled_by(wakes, at => wakes - at))?.p99 == p99
}
