import tasks
import time
import server/scenarios
import ./lettered { add_family, with_empty_party, with_party }
import ./scenes { list_selections, only_photo, upload_dated }

fn report(sender: Str, seconds: u16, stars: Stars, households: [Text] = []) -> Report {
  Report { sender, taken_at: Moment.from_seconds(seconds), stars, households }
}

test "copies keep the earliest time, everyone who was seen, and the average rating" {
  var details = Details(report("kim", 900, 5, ["kim"]))
  details.merge(report("lee", 10, 4, ["lee", "kim"]))
  details.merge(report("park", 500, 4))
  expect details.taken_at == Moment.from_seconds(10)
  expect details.households.keys() == ["kim", "lee"]
  expect details.rating() == 4.33
}

test "a sender has one vote, which is their latest" {
  var details = Details(report("kim", 0, 1))
  details.merge(report("lee", 0, 2))
  for _ in 0..9 { details.merge(report("lee", 0, 5)) }
  expect details.rating() == 3.00
}

test "it doesn't matter whose copy arrives first" (first: Report, second: Report) {
  if first.sender == second.sender { return }
  var forward = Details(first), backward = Details(second)
  forward.merge(second)
  backward.merge(first)
  expect forward == backward
}

fn at(text: Str) -> Moment { time.parse(text) else panic("a test's time is RFC 3339") }

test "a copy with no real date leaves a photo in its key moment, whichever comes first"
    with scenarios {
  order = each([0, 1], [1, 0])
  with_empty_party(party => {
    doljabi = party.add_doljabi()
    statuses = order.map(sender => if sender == 0 {
      upload_dated(party.kim.client, "cake", "2027-01-02T03:35:00Z", stars: 5).status()
    } else {
      upload_dated(
        party.lee.client,
        "cake",
        "1970-01-01T00:00:00Z",
        more_query: "&household={party.lee.id}",
      ).status()
    })

    expect statuses == [201, 200]

    photo = only_photo(party.parents)
    expect photo.taken_at == at("2027-01-02T03:35:00Z") and photo.moment == doljabi
    expect photo.households.keys() == [party.lee.id] and photo.rating == 4.00 and photo.senders == 2

    selections = list_selections(party.parents)
    expect selections.size == 2
    for thanks in selections {
      expect thanks.unmet is some(wishes) and not wishes.any(unmet => unmet.wish is :moment)
    }
  })
}

test "a photo has its earliest time from 2010 on, or else the earliest of all" with scenarios {
  with_empty_party(party => {
    for (sent, listed) in [
      ("2009-12-31T23:59:59Z", "2009-12-31T23:59:59Z"),
      ("1970-01-01T00:00:00Z", "1970-01-01T00:00:00Z"),
      ("2027-01-02T03:05:00Z", "2027-01-02T03:05:00Z"),
      ("2010-01-01T08:59:59+09:00", "2027-01-02T03:05:00Z"),
      ("2010-01-01T00:00:00Z", "2010-01-01T00:00:00Z"),
    ] {
      expect upload_dated(party.kim.client, "cake", sent).status() is 200 | 201
      expect only_photo(party.parents).taken_at == at(listed)
    }
  })
}

test "copies that arrive at once give the same time, whichever is saved first" with scenarios {
  with_empty_party(party => {
    times = ["1970-01-01T00:00:00Z", "2027-01-02T03:35:00Z", "2027-01-02T04:00:00Z"]
    families = [party.kim, party.lee]
    _ = simulate(
      only: [],
      () => tasks.map_index(3, i => upload_dated(families[i % 2].client, "cake", times[i])),
    )
    expect only_photo(party.parents).taken_at == at("2027-01-02T03:35:00Z")
  })
}

test "a correction outweighs every sender, whatever its year" with scenarios {
  with_empty_party(party => {
    doljabi = party.add_doljabi()
    path = "/photos/{upload_dated(party.kim.client, "cake", "1970-01-01T00:00:00Z").text_at("id")}/correction"
    expect party.parents.put(path, `{"taken_at":"1992-05-01T00:00:00Z"}`).status() == 204
    expect upload_dated(party.lee.client, "cake", "2027-01-02T03:35:00Z").status() == 200
    expect only_photo(party.parents).taken_at == at("1992-05-01T00:00:00Z")

    expect party.parents.put(path, `{}`).status() == 204
    photo = only_photo(party.parents)
    expect photo.taken_at == at("2027-01-02T03:35:00Z") and photo.moment == doljabi
  })
}

test "an average rating that's halfway between two hundredths goes to the even one" with scenarios {
  with_party(party => {
    senders = List.filled_by(7, i => add_family(party.parents, "Park{i}").client)
    taken_at = "2027-01-02T03:05:01Z"
    for i, sender in senders {
      _ = upload_dated(sender, "F", taken_at, if i == 0 { 4 } else { 3 })
    }

    expect party.listed("F").senders == 8 and party.listed("F").rating == 3.12

    for sender in senders[1..3] { _ = upload_dated(sender, "F", taken_at, 4) }
    expect party.listed("F").senders == 8 and party.listed("F").rating == 3.38
  })
}
