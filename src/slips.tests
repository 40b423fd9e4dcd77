// One guest's slip mustn't spoil the pool. Each scene is a party with the Kims and the Lees.
import tasks
import time
import server/scenarios { Reply }
import ./lettered { with_empty_party }
import ./scenes { list_photos, list_selections, only_photo, sign_up, upload_dated }

with scenarios

fn at(text: Str) -> Moment { time.parse(text) else panic("a test's time is RFC 3339") }

test "a copy with no real date leaves a photo in its key moment, whichever comes first" {
  order = each([0, 1], [1, 0])
  with_empty_party(party => {
    doljabi = party.add_doljabi()
    statuses = order.map(sender => if sender == 0 {
      upload_dated(party.kim.client, "cake", "2027-01-02T03:35:00Z", stars: 5).status()
    } else {
      upload_dated(
        party.lee.client,
        "cake",
        "1970-01-01T00:00:00Z",
        more_query: "&household={party.lee.id}",
      ).status()
    })

    expect statuses == [201, 200]

    photo = only_photo(party.parents)
    expect photo.taken_at == at("2027-01-02T03:35:00Z") and photo.moment == doljabi
    expect photo.households.keys() == [party.lee.id] and photo.rating == 4.00 and photo.senders == 2

    selections = list_selections(party.parents)
    expect selections.size == 2
    for thanks in selections {
      expect thanks.unmet is some(wishes) and not wishes.any(unmet => unmet.wish is :moment)
    }
  })
}

test "a photo has its earliest time from 2010 on, or else the earliest of all" {
  with_empty_party(party => {
    for (sent, listed) in [
      ("2009-12-31T23:59:59Z", "2009-12-31T23:59:59Z"),
      ("1970-01-01T00:00:00Z", "1970-01-01T00:00:00Z"),
      ("2027-01-02T03:05:00Z", "2027-01-02T03:05:00Z"),
      ("2010-01-01T08:59:59+09:00", "2027-01-02T03:05:00Z"),
      ("2010-01-01T00:00:00Z", "2010-01-01T00:00:00Z"),
    ] {
      expect upload_dated(party.kim.client, "cake", sent).status() is 200 | 201
      expect only_photo(party.parents).taken_at == at(listed)
    }
  })
}

test "copies that arrive at once give the same time, whichever is saved first" {
  with_empty_party(party => {
    times = ["1970-01-01T00:00:00Z", "2027-01-02T03:35:00Z", "2027-01-02T04:00:00Z"]
    families = [party.kim, party.lee]
    _ = simulate(
      only: [],
      () => tasks.map_index(3, i => upload_dated(families[i % 2].client, "cake", times[i])),
    )
    expect only_photo(party.parents).taken_at == at("2027-01-02T03:35:00Z")
  })
}

test "a correction outweighs every sender, whatever its year" {
  with_empty_party(party => {
    doljabi = party.add_doljabi()
    path = "/photos/{upload_dated(party.kim.client, "cake", "1970-01-01T00:00:00Z").text_at("id")}/correction"
    expect party.parents.put(path, `{"taken_at":"1992-05-01T00:00:00Z"}`).status() == 204
    expect upload_dated(party.lee.client, "cake", "2027-01-02T03:35:00Z").status() == 200
    expect only_photo(party.parents).taken_at == at("1992-05-01T00:00:00Z")

    expect party.parents.put(path, `{}`).status() == 204
    photo = only_photo(party.parents)
    expect photo.taken_at == at("2027-01-02T03:35:00Z") and photo.moment == doljabi
  })
}

fn is_unknown_name(reply: Reply, field: Str) -> Bool {
  reply.status() == 400
    and reply.text_at("error") == "unknown_name"
    and reply.text_at("field") == field
}

test "an upload with a misspelt field is refused, and works once it's spelt right" {
  with_empty_party(party => {
    misspelt = upload_dated(
      party.kim.client,
      "cake",
      "2027-01-02T03:05:00Z",
      more_query: "&households={party.kim.id}",
    )
    expect is_unknown_name(misspelt, "households")
    expect list_photos(party.parents).is_empty()

    mended = upload_dated(
      party.kim.client,
      "cake",
      "2027-01-02T03:05:00Z",
      more_query: "&household={party.kim.id}",
    )
    expect mended.status() == 201
    expect only_photo(party.parents).households.keys() == [party.kim.id]
  })
}

test "a copy with an unknown field leaves its photo as it was" {
  with_empty_party(party => {
    expect upload_dated(party.kim.client, "cake", "2027-01-02T03:35:00Z", stars: 5).status() == 201
    more = "&household={party.lee.id}&caption=hi"
    expect is_unknown_name(
      upload_dated(party.lee.client, "cake", "2027-01-02T03:05:00Z", 1, more_query: more),
      "caption",
    )

    photo = only_photo(party.parents)
    expect photo.taken_at == at("2027-01-02T03:35:00Z") and photo.households.is_empty()
    expect photo.rating == 5.00 and photo.senders == 1
  })
}

type Field = taken_at | rating | household
type Spelling = any_other(Text) | lengthened(Field, Text) | cut_short(Field) | capitals(Field)

fn Spelling.written(self) -> Text {
  match self {
    :any_other(name) => name
    :lengthened(field, ending) => "{field.name}{ending}"
    :cut_short(field) => field.name.first_bytes(field.name.size - 1)
    :capitals(field) => field.name.upper_ascii()
  }
}

// The stray field comes before `next`, or else last, and may be there in place of a real one.
data Stray { spelling: Spelling, value: Text?, next: Field?, replaces: Field? }

fn Stray.in_upload(self, household: Str) -> Text {
  var pairs: List<Text> = ["taken_at=2027-01-02T03:05:00Z", "rating=3", "household={household}"]
  if @replaces is some(field) { pairs[Int(field)] = "" }
  value = @value.map(text => "={text.percent_encode()}") else ""
  place = @next.map(field => Int(field)) else pairs.size
  pairs.insert(place, "{@spelling.written().percent_encode()}{value}")
  pairs.filter(pair => not pair.is_empty()).join("&")
}

test "no field of an upload is passed over in silence" (strays: List<Stray>) {
  with_empty_party(party => {
    for stray in strays {
      name = stray.spelling.written()
      if name.is_empty() or Field.from_name(name) is not none { continue }
      path = "/photos?{stray.in_upload(party.kim.id)}"
      expect is_unknown_name(party.kim.client.call_with_bytes("POST", path, "cake"), name)
    }

    expect list_photos(party.parents).is_empty()
  })
}

test "a value with no name is refused, but not an escaped name or a spare &" {
  with_empty_party(party => {
    nameless =
      upload_dated(party.kim.client, "cake", "2027-01-02T03:05:00Z", more_query: "&={party.kim.id}")
    expect nameless.status() == 400 and nameless.text_at("error") == "unknown_name"
    escaped = upload_dated(
      party.kim.client,
      "cake",
      "2027-01-02T03:05:00Z",
      more_query: "&&h%6Fusehold={party.kim.id}&",
    )
    expect escaped.status() == 201
    expect only_photo(party.parents).households.keys() == [party.kim.id]
  })
}

test "the parents see what one household sent, even if it's hidden or they're removed" {
  with_empty_party(party => {
    a = upload_dated(party.kim.client, "cake", "2027-01-02T03:00:00Z").text_at("id")
    b = upload_dated(party.lee.client, "thread", "2027-01-02T03:00:10Z").text_at("id")
    c = upload_dated(party.kim.client, "bow", "2027-01-02T03:00:20Z").text_at("id")
    expect upload_dated(party.lee.client, "bow", "2027-01-02T03:00:20Z").status() == 200
    expect party.parents.put("/photos/{b}/hidden", "").status() == 204

    whole = list_photos(party.parents)
    expect whole.map(photo => (photo.id, photo.burst, photo.is_hidden, photo.senders))
      == [(a, 1, false, 1), (b, 2, true, 1), (c, 3, false, 2)]
    expect list_photos(party.parents, sender: party.lee.id) == [whole[1], whole[2]]
    expect list_photos(party.parents, sender: party.kim.id) == [whole[0], whole[2]]

    expect party.parents.delete("/households/{party.lee.id}").status() == 204
    expect list_photos(party.parents, sender: party.lee.id) == [whole[1], whole[2]]
  })
}

test "a slip in asking what a household sent never lists the whole pool" {
  with_empty_party(party => {
    expect upload_dated(party.kim.client, "cake", "2027-01-02T03:00:00Z").status() == 201
    for id in ["nobody", ""] { expect list_photos(party.parents, sender: id).is_empty() }
    expect is_unknown_name(party.parents.get("/photos?senders={party.kim.id}"), "senders")
    expect party.parents.get("/photos?sender={party.kim.id}&sender={party.lee.id}").status() == 400
  })
}

test "only a party's own parents can list what a household sent" {
  with_empty_party(party => {
    expect upload_dated(party.kim.client, "cake", "2027-01-02T03:00:00Z").status() == 201
    expect party.kim.client.get("/photos?sender={party.kim.id}").status() == 401

    others = sign_up("bo")
    expect list_photos(others, sender: party.kim.id).is_empty()
    expect scenes.upload(others, "cake").status() == 201
    expect list_photos(others, sender: party.kim.id).is_empty()
  })
}
