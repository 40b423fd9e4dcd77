// Steps that the tests of the routes share.
import json
import server/scenarios { Reply, TestClient, anonymous, as_user }
import ./main

pub fn with_server(scene: fn()) { scenarios.run(main.main, scene) }

pub fn sign_up(name: Str) -> TestClient {
  as_user(name).with_login(anonymous().post("/join", "name={name}&password={name}+password", :form))
}

// Returns the new household's id.
pub fn add_household(parents: TestClient, name: Str, count: Int = 8) -> Text {
  parents.post("/households", json.object().put("name", name).put("count", count).finish())
    .text_at("id")
}

// Issues the household's key, and returns a guest who uses it.
pub fn invite(parents: TestClient, household: Str, name: Str = "guest") -> TestClient {
  key = parents.post("/households/{household}/key", "").text_at("key")
  as_user(name).with_header("authorization", "Bearer {key}")
}

// The time this many seconds into the party.
pub fn party_time(seconds: Int) -> Moment { Moment.from_seconds(1_800_000_000 + seconds) }

pub fn upload(
  client: TestClient,
  file: Str,
  seconds: Int = 0,
  stars: Int = 3,
  households: [Text] = [],
  more_query: Str = "",
) -> Reply {
  pictured = households.map(id => "&household={id}").join("")
  client.call_with_bytes(
    "POST",
    "/photos?taken_at={party_time(seconds)}&rating={stars}{pictured}{more_query}",
    file,
  )
}

pub fn moment_form(name: Str, starts: Int, ends: Int, importance: Int = 3) -> Text {
  json.object()
    .put("name", name)
    .put("starts", party_time(starts))
    .put("ends", party_time(ends))
    .put("importance", importance)
    .finish()
}

// Returns the new moment's id.
pub fn add_moment(
  parents: TestClient,
  name: Str,
  starts: Int,
  ends: Int,
  importance: Int = 3,
) -> Text {
  parents.post("/moments", moment_form(name, starts, ends, importance)).text_at("id")
}
