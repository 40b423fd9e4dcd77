import server/scenarios { Reply }
import ./lettered { with_empty_party, with_party }
import ./scenes { list_photos, only_photo, party_time, upload }

with scenarios

fn is_unknown_name(reply: Reply, field: Str) -> Bool {
  reply.status() == 400
    and reply.text_at("error") == "unknown_name"
    and reply.text_at("field") == field
}

test "an upload with a misspelt field is refused, and works once it's spelt right" {
  with_empty_party(party => {
    misspelt = upload(party.kim.client, "cake", more_query: "&households={party.kim.id}")
    expect is_unknown_name(misspelt, "households")
    expect list_photos(party.parents).is_empty()

    mended = upload(party.kim.client, "cake", more_query: "&household={party.kim.id}")
    expect mended.status() == 201
    expect only_photo(party.parents).households.keys() == [party.kim.id]
  })
}

test "a copy with an unknown field leaves its photo as it was" {
  with_empty_party(party => {
    expect upload(party.kim.client, "cake", seconds: 900, stars: 5).status() == 201
    earlier = upload(party.lee.client, "cake", 0, 1, [party.lee.id], more_query: "&caption=hi")
    expect is_unknown_name(earlier, "caption")

    photo = only_photo(party.parents)
    expect photo.taken_at == party_time(900) and photo.households.is_empty()
    expect photo.rating == 5.00 and photo.senders == 1
  })
}

type Field = taken_at | rating | household
type Spelling = any_other(Text) | lengthened(Field, Text) | cut_short(Field) | capitals(Field)

fn Spelling.written(self) -> Text {
  match self {
    :any_other(name) => name
    :lengthened(field, ending) => "{field.name}{ending}"
    :cut_short(field) => field.name.first_bytes(field.name.size - 1)
    :capitals(field) => field.name.upper_ascii()
  }
}

// The stray field comes before `next`, or else last, and may be there in place of a real one.
data Stray { spelling: Spelling, value: Text?, next: Field?, replaces: Field? }

fn Stray.in_upload(self, household: Str) -> Text {
  var pairs: List<Text> = ["taken_at=2027-01-02T03:05:00Z", "rating=3", "household={household}"]
  if @replaces is some(field) { pairs[Int(field)] = "" }
  value = @value.map(text => "={text.percent_encode()}") else ""
  place = @next.map(field => Int(field)) else pairs.size
  pairs.insert(place, "{@spelling.written().percent_encode()}{value}")
  pairs.filter(pair => not pair.is_empty()).join("&")
}

test "no field of an upload is passed over in silence" (strays: List<Stray>) {
  with_empty_party(party => {
    for stray in strays {
      name = stray.spelling.written()
      if name.is_empty() or Field.from_name(name) is not none { continue }
      path = "/photos?{stray.in_upload(party.kim.id)}"
      expect is_unknown_name(party.kim.client.call_with_bytes("POST", path, "cake"), name)
    }

    expect list_photos(party.parents).is_empty()
  })
}

test "a value with no name is refused, but not an escaped name or a spare &" {
  with_empty_party(party => {
    nameless = upload(party.kim.client, "cake", more_query: "&={party.kim.id}")
    expect nameless.status() == 400 and nameless.text_at("error") == "unknown_name"
    escaped = upload(party.kim.client, "cake", more_query: "&&h%6Fusehold={party.kim.id}&")
    expect escaped.status() == 201
    expect only_photo(party.parents).households.keys() == [party.kim.id]
  })
}

test "a misspelt sender is refused, and doesn't list the whole pool" {
  with_empty_party(party => {
    expect upload(party.kim.client, "cake").status() == 201
    expect is_unknown_name(party.parents.get("/photos?senders={party.kim.id}"), "senders")
  })
}

test "a route that reads no query ignores one" {
  with_party(party => {
    reply = party.parents.get("/selections?x=1")
    expect reply.status() == 200 and reply.body == party.parents.get("/selections").body
  })
}
