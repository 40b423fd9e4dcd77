// One guest's slip mustn't spoil the pool. Each scene is a party with the Kims, the Lees and the
// doljabi.
import json { Json }
import tasks
import time
import server/scenarios { Reply, TestClient }
import ./pool { Picture }
import ./scenes { add_household, invite, sign_up, with_server }
import ./thanks { ThankYou }

with scenarios

data Family { id: Text, client: TestClient }
data Party { parents: TestClient, kim: Family, lee: Family, doljabi: Text }

fn at(text: Str) -> Moment { time.parse(text) else panic("a test's time is RFC 3339") }

fn add_family(parents: TestClient, name: Str) -> Family {
  id = add_household(parents, name)
  Family { id, client: invite(parents, id, name) }
}

fn with_party(scene: fn(Party)) {
  with_server(() => {
    parents = sign_up("ann")
    (kim, lee) = (add_family(parents, "Kim"), add_family(parents, "Lee"))
    form = `{"name":"the doljabi","starts":"2027-01-02T03:30:00Z","ends":"2027-01-02T03:40:00Z"}`
    scene(Party { parents, kim, lee, doljabi: parents.post("/moments", form).text_at("id") })
  })
}

// `more` is the rest of the query.
fn Family.send(self, file: Str, taken_at: Str, rating: Int = 3, more: Str = "") -> Reply {
  query = "taken_at={taken_at.percent_encode()}&rating={rating}{more}"
  @client.call_with_bytes("POST", "/photos?{query}", file)
}

data Pool is Json { photos: List<Picture> }
data Selections is Json { selections: List<ThankYou> }

fn list(parents: TestClient, path: Str) -> List<Picture> {
  reply = parents.get(path)
  expect reply.status() == 200
  json.decode<Pool>(reply.body).photos
}

fn Party.photos(self) -> List<Picture> { list(@parents, "/photos") }

fn Party.sent_by(self, id: Str) -> List<Picture> { list(@parents, "/photos?sender={id}") }

fn Party.only_photo(self) -> Picture {
  [photo] = @photos() else panic("there should be one photo")
  photo
}

test "a copy with no real date leaves a photo in its key moment, whichever comes first" {
  order = each([0, 1], [1, 0])
  with_party(party => {
    statuses = order.map(sender => if sender == 0 {
      party.kim.send("A", "2027-01-02T03:35:00Z", rating: 5).status()
    } else {
      party.lee.send("A", "1970-01-01T00:00:00Z", more: "&household={party.lee.id}").status()
    })

    expect statuses == [201, 200]

    photo = party.only_photo()
    expect photo.taken_at == at("2027-01-02T03:35:00Z") and photo.moment == party.doljabi
    expect photo.households.keys() == [party.lee.id] and photo.rating == 4.00 and photo.senders == 2

    selections = json.decode<Selections>(party.parents.get("/selections").body).selections
    expect selections.size == 2
    for thanks in selections {
      expect thanks.unmet is some(wishes) and not wishes.any(unmet => unmet.wish is :moment)
    }
  })
}

test "a photo has its earliest time from 2010 on, or else the earliest of all" {
  with_party(party => {
    for (sent, listed) in [
      ("2009-12-31T23:59:59Z", "2009-12-31T23:59:59Z"),
      ("1970-01-01T00:00:00Z", "1970-01-01T00:00:00Z"),
      ("2027-01-02T03:05:00Z", "2027-01-02T03:05:00Z"),
      ("2010-01-01T08:59:59+09:00", "2027-01-02T03:05:00Z"),
      ("2010-01-01T00:00:00Z", "2010-01-01T00:00:00Z"),
    ] {
      expect party.kim.send("A", sent).status() is 200 | 201
      expect party.only_photo().taken_at == at(listed)
    }
  })
}

test "copies that arrive at once give the same time, whichever is saved first" {
  with_party(party => {
    times = ["1970-01-01T00:00:00Z", "2027-01-02T03:35:00Z", "2027-01-02T04:00:00Z"]
    families = [party.kim, party.lee]
    _ = simulate(only: [], () => tasks.map_index(3, i => families[i % 2].send("A", times[i])))
    expect party.only_photo().taken_at == at("2027-01-02T03:35:00Z")
  })
}

test "a correction outweighs every sender, whatever its year" {
  with_party(party => {
    path = "/photos/{party.kim.send("A", "1970-01-01T00:00:00Z").text_at("id")}/correction"
    expect party.parents.put(path, `{"taken_at":"1992-05-01T00:00:00Z"}`).status() == 204
    expect party.lee.send("A", "2027-01-02T03:35:00Z").status() == 200
    expect party.only_photo().taken_at == at("1992-05-01T00:00:00Z")

    expect party.parents.put(path, `{}`).status() == 204
    photo = party.only_photo()
    expect photo.taken_at == at("2027-01-02T03:35:00Z") and photo.moment == party.doljabi
  })
}

fn is_unknown_name(reply: Reply, field: Str) -> Bool {
  reply.status() == 400
    and reply.text_at("error") == "unknown_name"
    and reply.text_at("field") == field
}

test "an upload with a misspelt field is refused, and works once it's spelt right" {
  with_party(party => {
    misspelt = party.kim.send("A", "2027-01-02T03:05:00Z", more: "&households={party.kim.id}")
    expect is_unknown_name(misspelt, "households")
    expect party.photos().is_empty()

    mended = party.kim.send("A", "2027-01-02T03:05:00Z", more: "&household={party.kim.id}")
    expect mended.status() == 201
    expect party.only_photo().households.keys() == [party.kim.id]
  })
}

test "a copy with an unknown field leaves its photo as it was" {
  with_party(party => {
    expect party.kim.send("A", "2027-01-02T03:35:00Z", rating: 5).status() == 201
    more = "&household={party.lee.id}&caption=hi"
    expect is_unknown_name(party.lee.send("A", "2027-01-02T03:05:00Z", 1, more), "caption")

    photo = party.only_photo()
    expect photo.taken_at == at("2027-01-02T03:35:00Z") and photo.households.is_empty()
    expect photo.rating == 5.00 and photo.senders == 1
  })
}

type Field = taken_at | rating | household
type Spelling = any_other(Text) | lengthened(Field, Text) | cut_short(Field) | capitals(Field)

fn Spelling.written(self) -> Text {
  match self {
    :any_other(name) => name
    :lengthened(field, ending) => "{field.name}{ending}"
    :cut_short(field) => field.name.first_bytes(field.name.size - 1)
    :capitals(field) => field.name.upper_ascii()
  }
}

// The stray field comes before `next`, or else last, and may be there in place of a real one.
data Stray { spelling: Spelling, value: Text?, next: Field?, replaces: Field? }

fn Stray.in_upload(self, household: Str) -> Text {
  var pairs: List<Text> = ["taken_at=2027-01-02T03:05:00Z", "rating=3", "household={household}"]
  if @replaces is some(field) { pairs[Int(field)] = "" }
  value = @value.map(text => "={text.percent_encode()}") else ""
  place = @next.map(field => Int(field)) else pairs.size
  pairs.insert(place, "{@spelling.written().percent_encode()}{value}")
  pairs.filter(pair => not pair.is_empty()).join("&")
}

test "no field of an upload is passed over in silence" (strays: List<Stray>) {
  with_party(party => {
    for stray in strays {
      name = stray.spelling.written()
      if name.is_empty() or Field.from_name(name) is not none { continue }
      path = "/photos?{stray.in_upload(party.kim.id)}"
      expect is_unknown_name(party.kim.client.call_with_bytes("POST", path, "A"), name)
    }

    expect party.photos().is_empty()
  })
}

test "a value with no name is refused, but not an escaped name or a spare &" {
  with_party(party => {
    nameless = party.kim.send("A", "2027-01-02T03:05:00Z", more: "&={party.kim.id}")
    expect nameless.status() == 400 and nameless.text_at("error") == "unknown_name"
    escaped = party.kim.send("A", "2027-01-02T03:05:00Z", more: "&&h%6Fusehold={party.kim.id}&")
    expect escaped.status() == 201
    expect party.only_photo().households.keys() == [party.kim.id]
  })
}

test "the parents see what one household sent, even if it's hidden or they're removed" {
  with_party(party => {
    a = party.kim.send("A", "2027-01-02T03:00:00Z").text_at("id")
    b = party.lee.send("B", "2027-01-02T03:00:10Z").text_at("id")
    c = party.kim.send("C", "2027-01-02T03:00:20Z").text_at("id")
    expect party.lee.send("C", "2027-01-02T03:00:20Z").status() == 200
    expect party.parents.put("/photos/{b}/hidden", "").status() == 204

    whole = party.photos()
    expect whole.map(photo => (photo.id, photo.burst, photo.is_hidden, photo.senders))
      == [(a, 1, false, 1), (b, 2, true, 1), (c, 3, false, 2)]
    expect party.sent_by(party.lee.id) == [whole[1], whole[2]]
    expect party.sent_by(party.kim.id) == [whole[0], whole[2]]

    expect party.parents.delete("/households/{party.lee.id}").status() == 204
    expect party.sent_by(party.lee.id) == [whole[1], whole[2]]
  })
}

test "a slip in asking what a household sent never lists the whole pool" {
  with_party(party => {
    expect party.kim.send("A", "2027-01-02T03:00:00Z").status() == 201
    for id in ["nobody", ""] { expect party.sent_by(id).is_empty() }
    expect is_unknown_name(party.parents.get("/photos?senders={party.kim.id}"), "senders")
    expect party.parents.get("/photos?sender={party.kim.id}&sender={party.lee.id}").status() == 400
  })
}

test "only a party's own parents can list what a household sent" {
  with_party(party => {
    expect party.kim.send("A", "2027-01-02T03:00:00Z").status() == 201
    path = "/photos?sender={party.kim.id}"
    expect party.kim.client.get(path).status() == 401

    others = sign_up("bo")
    expect list(others, path).is_empty()
    expect scenes.upload(others, "A").status() == 201
    expect list(others, path).is_empty()
  })
}
