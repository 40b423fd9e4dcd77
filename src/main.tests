// Tests of the whole server, on a simulated network, disk and clock. Each feature's own scenes are
// beside its routes.
import json
import server/access_test { Customer }
import server/request_search
import server/scenarios { TestClient, anonymous, as_user }
import server/two_worlds
import ./scenes { add_household, add_moment, invite, sign_up, upload, with_server }

fn log_in(name: Str) -> TestClient {
  as_user(name)
    .with_login(anonymous().post("/login", "name={name}&password={name}+password", :form))
}

fn set_up_party(name: Str) -> Customer {
  (parents, spare) = (sign_up(name), log_in(name))
  (kim, lee) = (add_household(parents, "{name} Kim"), add_household(parents, "{name} Lee"))
  (guest, leaver) = (invite(parents, kim, "{name}-kim"), invite(parents, lee, "{name}-lee"))
  _ = add_moment(parents, "{name}'s doljabi", 0, 60)
  photo = upload(guest, "{name}'s cake", households: [kim]).text_at("id")
  _ = leaver.get("/photos/{photo}")
  _ = parents.get("/photos?sender={kim}")
  shots = List.filled_by(4, i => upload(parents, "{name}'s shot {i}", i * 60).text_at("id"))
  lists = json.object().put("pinned", shots[..2]).put("vetoed", shots[2..]).finish()
  _ = parents.put("/households/{kim}/picks", lists)
  _ = parents.put("/cover", json.object().put("photo", photo).finish())
  _ = sign_up("{name}-gone").call("DELETE", "/me", `{}`)
  Customer {
    people: [parents, guest],
    refused: [(guest, "POST PUT DELETE /* except /join /login /photos")],
    leavers: [
      (spare, spare.new_request("POST", "/logout", "")),
      (leaver, parents.new_request("DELETE", "/households/{lee}", "")),
    ],
  }
}

test "each route keeps parties apart" with scenarios {
  set_time_limit(5m)
  access_test.run(with_server, set_up_party)
}

test "no sequence of requests breaks a rule" (seed: request_search.Seed) with scenarios {
  request_search.run(with_server, seed, set_up_party)
}

// two_worlds can't make up these requests by itself.
fn edit_own_party(parents: TestClient) {
  (household, moment) = (add_household(parents, "Choi"), add_moment(parents, "Cake", 100, 200))
  expect parents.put("/households/{household}", `{"name":"Hwang"}`).status() == 200
  expect parents.put("/moments/{moment}", scenes.moment_form("Cake", 100, 300)).status() == 200
}

test "nobody else can tell whom Ann invited" with scenarios {
  two_worlds.run(with_server, worlds => {
    (ann, bo) = (set_up_party("ann").people[0], set_up_party("bo").people[0])
    _ = worlds.secretly(
      owner: ann,
      outsiders: [bo, anonymous()],
      () => ann.post("/households", `{"name":"Hwang"}`),
    )

    edit_own_party(bo)
  })
}

test "nobody else can tell which files Ann has" with scenarios {
  two_worlds.run(with_server, worlds => {
    (ann, bo) = (sign_up("ann"), sign_up("bo"))

    // A server's first upload takes longer than the rest. It has to be the same one in both worlds,
    // or their clocks would differ, and so would the ids that are made from them.
    _ = upload(bo, "rice cakes")
    _ = worlds.secretly(owner: ann, outsiders: [bo, anonymous()], () => upload(ann, "cake"))
    _ = upload(bo, "cake")
    edit_own_party(bo)
  })
}

test "a guest can't tell how large another household's share is" with scenarios {
  two_worlds.run(with_server, worlds => {
    ann = sign_up("ann")
    (kim, lee) = (add_household(ann, "Kim"), add_household(ann, "Lee"))
    guest = invite(ann, kim)
    for seconds in [0, 60] {
      _ = upload(guest, "shot {seconds}", seconds, households: [kim, lee])
    }

    _ = worlds.secretly_either(
      owner: ann,
      outsiders: [guest],
      () => ann.put("/households/{lee}", `{"name":"Lee","count":1}`),
      () => ann.put("/households/{lee}", `{"name":"Lee","count":20}`),
    )
  })
}
