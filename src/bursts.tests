import server/scenarios
import ./lettered { with_party }

fn bursts_at(milliseconds: [Int], gap: Duration) -> List<Int> {
  number(milliseconds.map(ms => Moment.from_ms(ms)), gap)
}

expect bursts_at([], 2s) == []

test "a burst goes on for as long as each shot is within the gap of the last" {
  expect bursts_at([0, 2_000, 4_000, 6_001, 6_001, 60_000], 2s) == [1, 1, 1, 2, 2, 3]
}

test "with no gap, only shots of the same instant share a burst" {
  expect bursts_at([0, 0, 1], 0s) == [1, 1, 2]
}

test "a camera whose clock is thousands of years off gets its own burst" {
  expect bursts_at([-60_000_000_000_000, 0, 250_000_000_000_000], 2s) == [1, 2, 3]
}

test "deleting the shot that joins two others parts their burst, and hiding it doesn't"
    with scenarios {
  with_party(party => {
    party.set_count(6)
    party.send("B")
    party.hide("F")
    expect party.kim.gets() == "AGDEH" and party.unmet() == ["count 5/6 same_burst"]
    party.delete("F")
    expect party.kim.gets() == "ABGDEH" and party.unmet() == []
  })
}
