// Steps for scenes of a party with the Kims and the Lees. A photo's file is one letter, so "AD"
// stands for the ids of two photos.
import json
import server/scenarios { Reply, TestClient }
import ./scenes { id_of, invite, list_selections, selection_of, sign_up, upload_dated }
import ./thanks { ThankYou }

pub data Family { id: Text, client: TestClient }
pub data Party { parents: TestClient, kim: Family, lee: Family }

pub fn ids_of(letters: Str) -> List<Text> { letters.char_list().map(letter => id_of("{letter}")) }

fn letter_of(id: Str) -> Text {
  "{"ABCDEFGH".char_list().first_where(letter => id_of("{letter}") == id) else panic("it's a letter's")}"
}

fn household_form(name: Str, count: Int) -> Text {
  json.object().put("name", "the {name}s").put("count", count).put("own_pictures", 1).finish()
}

pub fn add_family(parents: TestClient, name: Str, count: Int) -> Family {
  id = parents.post("/households", household_form(name, count)).text_at("id")
  Family { id, client: invite(parents, id, name) }
}

// The party has no photos or key moments yet.
pub fn hold_party(kim_count: Int, lee_count: Int) -> Party {
  parents = sign_up("ann")
  (kim, lee) = (add_family(parents, "Kim", kim_count), add_family(parents, "Lee", lee_count))
  Party { parents, kim, lee }
}

// Returns the new key moment's id.
pub fn Party.add_doljabi(self) -> Text {
  form = `{"name":"the doljabi","starts":"2027-01-02T03:30:00Z","ends":"2027-01-02T03:40:00Z"}`
  reply = @parents.post("/moments", form)
  expect reply.status() == 201
  reply.text_at("id")
}

pub fn Family.send(self, file: Str, time: Str, rating: Int, shows: [Text] = []) -> Reply {
  upload_dated(@client, file, "2027-01-02T{time}Z", rating, shows)
}

pub fn Family.picks_path(self) -> Text { "/households/{@id}/picks" }

pub fn lists(pin: Str = "", veto: Str = "") -> Text {
  json.object().put("pinned", ids_of(pin)).put("vetoed", ids_of(veto)).finish()
}

// Replaces the Kims' picks.
pub fn Party.pick(self, pin: Str = "", veto: Str = "") {
  reply = @parents.put(@kim.picks_path(), lists(pin, veto))
  expect reply.status() == 200 and reply.body == lists(pin, veto)
}

// Sends just one of the Kims' two lists.
pub fn Party.put_only(self, list: Str, letters: Str) -> Reply {
  @parents.put(@kim.picks_path(), json.object().put(list, ids_of(letters)).finish())
}

pub fn Party.picks(self) -> Text { @parents.get(@kim.picks_path()).body }

pub fn Party.keep(self) -> Text {
  reply = @parents.post("{@kim.picks_path()}/keep", "")
  expect reply.status() == 200
  reply.body
}

// The selection, as the household's own key gets it. "BF, cover F" is one that names a cover.
pub fn Family.gets(self) -> Text {
  selection = selection_of(@client, @id)
  expect selection.unmet is none
  letters = selection.pictures.map(picture => letter_of(picture.id)).join("")
  if selection.cover is some(id) { "{letters}, cover {letter_of(id)}" } else { letters }
}

pub fn Party.unmet(self) -> List<Text> { @unmet_of(@kim) }

// Each wish that the household misses, with the reason.
pub fn Party.unmet_of(self, family: Family) -> List<Text> {
  selection = selection_of(@parents, family.id)
  expect ThankYou { ..selection, unmet: none } == selection_of(family.client, family.id)
  expect list_selections(@parents).filter(listed => listed.household == family.id) == [selection]
  (selection.unmet else panic("the parents are told what's unmet")).map(entry => {
    expect entry.wanted == 1 and entry.got == 0
    of = if entry.photo is some(id) { " {letter_of(id)}" } else { "" }
    "{entry.wish.name}{of} {entry.reason.name}"
  })
}

pub fn Party.hide(self, file: Str) {
  expect @parents.put("/photos/{id_of(file)}/hidden", "").status() == 204
}

pub fn Party.show(self, file: Str) {
  expect @parents.delete("/photos/{id_of(file)}/hidden").status() == 204
}

pub fn Party.delete(self, file: Str) {
  expect @parents.delete("/photos/{id_of(file)}").status() == 204
}

pub fn Party.set_count(self, count: Int) {
  expect @parents.put("/households/{@kim.id}", household_form("Kim", count)).status() == 200
}

pub fn cover_form(file: Str) -> Text { json.object().put("photo", id_of(file)).finish() }

pub fn Party.set_cover(self, file: Str) {
  reply = @parents.put("/cover", cover_form(file))
  expect reply.status() == 200 and reply.body == cover_form(file)
}

pub fn Party.clear_cover(self) { expect @parents.delete("/cover").status() == 204 }
