// The steps that any scene may take, on a party of its own. lettered.tests builds a ready-made
// party on these, which scenes of picks, keeping and the cover start from.
import codec
import json { Json }
import sha256
import server/scenarios { Reply, TestClient, anonymous, as_user }
import ./main
import ./pool { Picture }
import ./thanks { ThankYou }

pub fn with_server(scene: fn()) { scenarios.run(main.main, scene) }

pub fn sign_up(name: Str) -> TestClient {
  as_user(name).with_login(anonymous().post("/join", "name={name}&password={name}+password", :form))
}

// Returns the new household's id.
pub fn add_household(parents: TestClient, name: Str, count: Int = 8) -> Text {
  parents.post("/households", json.object().put("name", name).put("count", count).finish())
    .text_at("id")
}

// Issues the household's key, and returns a guest who uses it.
pub fn invite(parents: TestClient, household: Str, name: Str = "guest") -> TestClient {
  key = parents.post("/households/{household}/key", "").text_at("key")
  as_user(name).with_header("authorization", "Bearer {key}")
}

// The time this many seconds into the party.
pub fn party_time(seconds: Int) -> Moment { Moment.from_seconds(1_800_000_000 + seconds) }

pub fn upload(
  client: TestClient,
  file: Str,
  seconds: Int = 0,
  stars: Int = 3,
  households: [Text] = [],
  more_query: Str = "",
) -> Reply {
  upload_dated(client, file, "{party_time(seconds)}", stars, households, more_query)
}

// Like `upload`, with the time written as the sender would write it.
pub fn upload_dated(
  client: TestClient,
  file: Str,
  taken_at: Str,
  stars: Int = 3,
  households: [Text] = [],
  more_query: Str = "",
) -> Reply {
  pictured = households.map(id => "&household={id}").join("")
  query = "taken_at={taken_at.percent_encode()}&rating={stars}{pictured}{more_query}"
  client.call_with_bytes("POST", "/photos?{query}", file)
}

pub fn id_of(file: Str) -> Text { codec.hex(sha256.sha256(file)) }

pub fn download(client: TestClient, file: Str) -> Reply { client.get("/photos/{id_of(file)}") }

data Pool is Json { photos: List<Picture> }

// The pool, or just what one household sent.
pub fn list_photos(parents: TestClient, sender: Str? = none) -> List<Picture> {
  reply = parents.get(if sender is some(id) { "/photos?sender={id}" } else { "/photos" })
  expect reply.status() == 200
  json.decode<Pool>(reply.body).photos
}

pub fn only_photo(parents: TestClient) -> Picture {
  [photo] = list_photos(parents) else panic("there should be one photo")
  photo
}

pub fn burst_numbers(parents: TestClient) -> List<Int> {
  list_photos(parents).map(picture => picture.burst)
}

pub fn selection_of(client: TestClient, household: Str) -> ThankYou {
  json.decode<ThankYou>(client.get("/households/{household}/selection").body)
}

data Selections is Json { selections: List<ThankYou> }

pub fn list_selections(parents: TestClient) -> List<ThankYou> {
  json.decode<Selections>(parents.get("/selections").body).selections
}

pub fn moment_form(name: Str, starts: Int, ends: Int, importance: Int = 3) -> Text {
  json.object()
    .put("name", name)
    .put("starts", party_time(starts))
    .put("ends", party_time(ends))
    .put("importance", importance)
    .finish()
}

// Returns the new moment's id.
pub fn add_moment(
  parents: TestClient,
  name: Str,
  starts: Int,
  ends: Int,
  importance: Int = 3,
) -> Text {
  parents.post("/moments", moment_form(name, starts, ends, importance)).text_at("id")
}
