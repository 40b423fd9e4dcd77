import tasks
import server/scenarios { kill, start }
import ./scenes { add_household, invite, sign_up, with_server }

with scenarios

test "a forwarded copy joins the first, and the file comes back after a crash" {
  with_server(() => {
    parents = sign_up("ann")
    guest = invite(parents, add_household(parents, "Kim"))
    first = scenes.upload(guest, "abc")
    expect first.status() == 201
    id = first.text_at("id")
    expect id == "ba7816bf8f01cfea414140de5dae2223b00361a396177a9cb410ff61f20015ad"

    again = scenes.upload(parents, "abc", seconds: 900)
    expect again.status() == 200
      and again.text_at("id") == id
      and again.json_at("is_copy") == "true"
    expect scenes.upload(parents, "abd").status() == 201
    expect scenes.upload(sign_up("bo"), "abc").status() == 201

    kill()
    start([])
    expect guest.get("/photos/{id}").body == "abc"
  })
}

test "an upload that makes no sense is refused" {
  with_server(() => {
    parents = sign_up("ann")
    stranger = add_household(sign_up("bo"), "Lee")
    expect scenes.upload(parents, "").text_at("error") == "empty_file"
    expect scenes.upload(parents, "a", households: [stranger]).text_at("error")
      == "unknown_household"
    for stars in [0, 6] {
      expect scenes.upload(parents, "a", stars: stars).status() == 400
    }

    expect parents.call_with_bytes("POST", "/photos?rating=3&taken_at=noon", "a").status() == 400
    expect scenes.upload(parents, "a").status() == 201
  })
}

test "when several guests send one file at once, just one is the first" {
  with_server(() => {
    parents = sign_up("ann")
    guests = ["Kim", "Lee", "Park"].map(name => invite(parents, add_household(parents, name), name))
    statuses =
      simulate(only: [], () => tasks.map_index(3, i => scenes.upload(guests[i], "cake").status()))
    expect statuses.sorted() == [200, 200, 201]
  })
}

test "whatever fails, an acknowledged photo is kept" {
  with_server(() => {
    parents = sign_up("ann")
    files = ["cake", "cake", "thread"]
    replies = simulate(() => tasks.map_index(3, i => scenes.upload(parents, files[i])))
    for i, reply in replies {
      if reply.end is :status(200 | 201) {
        expect parents.get("/photos/{reply.text_at("id")}").body == files[i]
      }
    }
  })
}
