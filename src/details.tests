fn report(sender: Str, seconds: u16, stars: Stars, households: [Text] = []) -> Report {
  Report { sender, taken_at: Moment.from_seconds(seconds), stars, households }
}

test "copies keep the earliest time, everyone who was seen, and the average rating" {
  var details = Details(report("kim", 900, 5, ["kim"]))
  details.merge(report("lee", 10, 4, ["lee", "kim"]))
  details.merge(report("park", 500, 4))
  expect details.taken_at == Moment.from_seconds(10)
  expect details.households.keys() == ["kim", "lee"]
  expect details.rating() == 4.33
}

test "a sender has one vote, which is their latest" {
  var details = Details(report("kim", 0, 1))
  details.merge(report("lee", 0, 2))
  for _ in 0..9 { details.merge(report("lee", 0, 5)) }
  expect details.rating() == 3.00
}

test "it doesn't matter whose copy arrives first" (first: Report, second: Report) {
  if first.sender == second.sender { return }
  var forward = Details(first), backward = Details(second)
  forward.merge(second)
  backward.merge(first)
  expect forward == backward
}
