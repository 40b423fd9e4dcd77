// The party that scenes of picks, keeping and the cover start from, and the steps that they take.
// It has the Kims and the Lees, who each have a count of 2 and wish for one picture of themselves,
// and no key moments. At first the Kims get A and D.
//
// A photo's file is one letter, so "AD" stands for two photos. A letter is the same photo in every
// scene. For anything that isn't here, use scenes.tests.
import json
import server/scenarios { Reply, TestClient }
import ./pool { Picture }
import ./scenes {
  id_of, invite, list_photos, list_selections, selection_of, sign_up, upload_dated, with_server,
}
import ./thanks { ThankYou }

type Pictured = nobody | kims | lees

// The photos, in order of time. The party starts with those in `first_photos`.
table Photo | time: Str  | stars: Int | shows: Pictured {
  a         | "03:05:00" | 3          | :kims
  f         | "03:05:01" | 3          | :nobody  // in A's burst
  b         | "03:05:03" | 2          | :nobody  // joined to A's burst by F
  l         | "03:10:00" | 4          | :lees
  k         | "03:12:00" | 2          | :kims  // worse than A
  m         | "03:14:00" | 5          | :kims  // better than A
  c         | "03:15:00" | 1          | :nobody
  g         | "03:20:00" | 1          | :nobody
  d         | "03:35:00" | 5          | :nobody  // during the doljabi
  e         | "03:36:00" | 4          | :nobody  // during the doljabi
  p         | "03:37:00" | 1          | :nobody  // during the doljabi
  h         | "03:50:00" | 1          | :nobody
  j         | "03:50:01" | 5          | :nobody  // in H's burst
}

const first_photos = "AFGDEH"

pub data Family { id: Text, client: TestClient }
pub data Party { parents: TestClient, kim: Family, lee: Family }

pub fn ids_of(letters: Str) -> List<Text> { letters.char_list().map(letter => id_of("{letter}")) }

fn letter_of(id: Str) -> Text {
  letters = Photo.all.map(photo => photo.name.upper_ascii())
  letters.first_where(letter => id_of(letter) == id) else panic("the id is a letter's")
}

fn household_form(name: Str, count: Int) -> Text {
  json.object().put("name", "the {name}s").put("count", count).put("own_pictures", 1).finish()
}

pub fn add_family(parents: TestClient, name: Str) -> Family {
  id = parents.post("/households", household_form(name, 2)).text_at("id")
  Family { id, client: invite(parents, id, name) }
}

pub fn with_party(scene: fn(Party)) {
  with_empty_party(party => {
    party.send(first_photos)
    scene(party)
  })
}

// The same party, before any photo has arrived.
pub fn with_empty_party(scene: fn(Party)) {
  with_server(() => {
    parents = sign_up("ann")
    scene(Party { parents, kim: add_family(parents, "Kim"), lee: add_family(parents, "Lee") })
  })
}

// Returns the new key moment's id.
pub fn Party.add_doljabi(self) -> Text {
  form = `{"name":"the doljabi","starts":"2027-01-02T03:30:00Z","ends":"2027-01-02T03:40:00Z"}`
  reply = @parents.post("/moments", form)
  expect reply.status() == 201
  reply.text_at("id")
}

pub fn Party.send_as(self, sender: Family, letter: Str) -> Reply {
  photo = Photo.from_name(letter.lower_ascii()) else panic("the letter is a photo's")
  pictured: List<Text> = match photo.shows {
    :nobody => []
    :kims => [@kim.id]
    :lees => [@lee.id]
  }

  upload_dated(sender.client, letter, "2027-01-02T{photo.time}Z", photo.stars, pictured)
}

// The Lees send these photos, which aren't in the pool yet.
pub fn Party.send(self, letters: Str) {
  for letter in letters.chars { expect @send_as(@lee, "{letter}").status() == 201 }
}

// The photo's entry in `GET /photos`.
pub fn Party.listed(self, letter: Str) -> Picture {
  list_photos(@parents).first_where(photo => photo.id == id_of(letter)) else panic("it's listed")
}

pub fn Family.picks_path(self) -> Text { "/households/{@id}/picks" }

pub fn lists(pin: Str = "", veto: Str = "") -> Text {
  json.object().put("pinned", ids_of(pin)).put("vetoed", ids_of(veto)).finish()
}

// Replaces the Kims' picks.
pub fn Party.pick(self, pin: Str = "", veto: Str = "") {
  reply = @parents.put(@kim.picks_path(), lists(pin, veto))
  expect reply.status() == 200 and reply.body == lists(pin, veto)
}

// Sends just one of the Kims' two lists.
pub fn Party.put_only(self, list: Str, letters: Str) -> Reply {
  @parents.put(@kim.picks_path(), json.object().put(list, ids_of(letters)).finish())
}

pub fn Party.picks(self) -> Text { @parents.get(@kim.picks_path()).body }

pub fn Party.keep(self) -> Text {
  reply = @parents.post("{@kim.picks_path()}/keep", "")
  expect reply.status() == 200
  reply.body
}

// The selection, as the household's own key gets it. "BF, cover F" is one that names a cover.
pub fn Family.gets(self) -> Text {
  selection = selection_of(@client, @id)
  expect selection.unmet is none
  letters = selection.pictures.map(picture => letter_of(picture.id)).join("")
  if selection.cover is some(id) { "{letters}, cover {letter_of(id)}" } else { letters }
}

pub fn Party.unmet(self) -> List<Text> { @unmet_of(@kim) }

// Each wish that the household misses, as in "pin D selection_full". One for several pictures also
// says how many it got, as in "count 5/8 same_burst".
pub fn Party.unmet_of(self, family: Family) -> List<Text> {
  selection = selection_of(@parents, family.id)
  expect ThankYou { ..selection, unmet: none } == selection_of(family.client, family.id)
  expect list_selections(@parents).filter(listed => listed.household == family.id) == [selection]
  (selection.unmet else panic("the parents are told what's unmet")).map(entry => {
    of = if entry.photo is some(id) { " {letter_of(id)}" } else { "" }
    how_far = if entry.wanted == 1 and entry.got == 0 { "" } else { " {entry.got}/{entry.wanted}" }
    "{entry.wish.name}{of}{how_far} {entry.reason.name}"
  })
}

pub fn Party.hide(self, file: Str) {
  expect @parents.put("/photos/{id_of(file)}/hidden", "").status() == 204
}

pub fn Party.show(self, file: Str) {
  expect @parents.delete("/photos/{id_of(file)}/hidden").status() == 204
}

pub fn Party.delete(self, file: Str) {
  expect @parents.delete("/photos/{id_of(file)}").status() == 204
}

pub fn Party.set_count(self, count: Int) {
  expect @parents.put("/households/{@kim.id}", household_form("Kim", count)).status() == 200
}

pub fn cover_form(file: Str) -> Text { json.object().put("photo", id_of(file)).finish() }

pub fn Party.set_cover(self, file: Str) {
  reply = @parents.put("/cover", cover_form(file))
  expect reply.status() == 200 and reply.body == cover_form(file)
}

pub fn Party.clear_cover(self) { expect @parents.delete("/cover").status() == 204 }
