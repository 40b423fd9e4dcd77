fn bursts_at(milliseconds: [Int], gap: Duration) -> List<Int> {
  number(milliseconds.map(ms => Moment.from_ms(ms)), gap)
}

expect bursts_at([], 2s) == []

test "a burst goes on for as long as each shot is within the gap of the last" {
  expect bursts_at([0, 2_000, 4_000, 6_001, 6_001, 60_000], 2s) == [1, 1, 1, 2, 2, 3]
}

test "with no gap, only shots of the same instant share a burst" {
  expect bursts_at([0, 0, 1], 0s) == [1, 1, 2]
}

test "a camera whose clock is thousands of years off gets its own burst" {
  expect bursts_at([-60_000_000_000_000, 0, 250_000_000_000_000], 2s) == [1, 2, 3]
}
