import server/scenarios
import ./lettered { with_party }
import ./scenes { burst_numbers, list_photos, sign_up, upload, with_server }

fn bursts_at(milliseconds: [Int], gap: Duration) -> List<Int> {
  number(milliseconds.map(ms => Moment.from_ms(ms)), gap)
}

expect bursts_at([], 2s) == []

test "a burst goes on for as long as each shot is within the gap of the last" {
  expect bursts_at([0, 2_000, 4_000, 6_001, 6_001, 60_000], 2s) == [1, 1, 1, 2, 2, 3]
}

test "with no gap, only shots of the same instant share a burst" {
  expect bursts_at([0, 0, 1], 0s) == [1, 1, 2]
}

test "a camera whose clock is thousands of years off gets its own burst" {
  expect bursts_at([-60_000_000_000_000, 0, 250_000_000_000_000], 2s) == [1, 2, 3]
}

test "a late upload joins two bursts, and hiding it doesn't part them" with scenarios {
  with_server(() => {
    parents = sign_up("ann")
    for seconds in [30, 4, 0] { _ = upload(parents, "shot {seconds}", seconds) }
    expect burst_numbers(parents) == [1, 2, 3]
    middle = upload(parents, "late", seconds: 2).text_at("id")
    expect burst_numbers(parents) == [1, 1, 1, 2]
    expect parents.put("/photos/{middle}/hidden", "").status() == 204
    expect burst_numbers(parents) == [1, 1, 1, 2]
    expect list_photos(parents).map(picture => picture.is_hidden) == [false, true, false, false]
  })
}

test "deleting the shot that joins two others parts their burst, and hiding it doesn't"
    with scenarios {
  with_party(party => {
    party.set_count(6)
    party.send("B")
    party.hide("F")
    expect party.kim.gets() == "AGDEH" and party.unmet() == ["count 5/6 same_burst"]
    party.delete("F")
    expect party.kim.gets() == "ABGDEH" and party.unmet() == []
  })
}
