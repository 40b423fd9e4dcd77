import server/scenarios { TestClient }
import ./lettered { with_empty_party }
import ./scenes { add_household, invite, only_photo, party_time, sign_up, upload, with_server }

with scenarios

fn burst_numbers(parents: TestClient) -> List<Int> {
  scenes.list_photos(parents).map(picture => picture.burst)
}

test "the pool lists a forwarded photo once, with what all of its senders said" {
  with_server(() => {
    parents = sign_up("ann")
    (kim, lee) = (add_household(parents, "Kim"), add_household(parents, "Lee"))
    guest = invite(parents, kim)
    _ = upload(guest, "cake", seconds: 900, stars: 5, households: [kim, kim])
    _ = upload(invite(parents, lee), "cake", seconds: 10, stars: 4, households: [lee])
    cake = only_photo(parents)
    expect cake.taken_at == party_time(10) and cake.rating == 4.50 and cake.senders == 2
    expect cake.households.keys() == [kim, lee]
    expect guest.get("/photos").status() == 401

    expect parents.delete("/households/{kim}").status() == 204
    expect only_photo(parents).households.keys() == [lee]
    expect only_photo(parents).rating == 4.50
  })
}

test "a correction outweighs every copy until it's withdrawn" {
  with_server(() => {
    parents = sign_up("ann")
    (kim, lee) = (add_household(parents, "Kim"), add_household(parents, "Lee"))
    guest = invite(parents, kim)
    path =
      "/photos/{upload(guest, "cake", seconds: 20, households: [kim]).text_at("id")}/correction"
    expect parents.put(path, `{"households":["nobody"]}`).status() == 400

    correction = "\{\"taken_at\":\"{party_time(500)}\",\"households\":[\"{lee}\"]}"
    expect parents.put(path, correction).status() == 204
    _ = upload(guest, "cake", seconds: 10, households: [kim])
    corrected = only_photo(parents)
    expect corrected.taken_at == party_time(500) and corrected.households.keys() == [lee]

    expect parents.put(path, `{}`).status() == 204
    restored = only_photo(parents)
    expect restored.taken_at == party_time(10) and restored.households.keys() == [kim]
  })
}

test "a late upload joins two bursts, and hiding it doesn't part them" {
  with_server(() => {
    parents = sign_up("ann")
    for seconds in [30, 4, 0] { _ = upload(parents, "shot {seconds}", seconds) }
    expect burst_numbers(parents) == [1, 2, 3]
    middle = upload(parents, "late", seconds: 2).text_at("id")
    expect burst_numbers(parents) == [1, 1, 1, 2]
    expect parents.put("/photos/{middle}/hidden", "").status() == 204
    expect burst_numbers(parents) == [1, 1, 1, 2]
    expect scenes.list_photos(parents).map(picture => picture.is_hidden)
      == [false, true, false, false]
  })
}

test "the parents choose how rapid a burst is" {
  with_server(() => {
    parents = sign_up("ann")
    for seconds in [0, 5] { _ = upload(parents, "shot {seconds}", seconds) }
    expect parents.put("/settings", `{"burst_seconds":-1}`).status() == 400
    expect parents.get("/settings").int_at("burst_seconds") == 2
    expect parents.put("/settings", `{"burst_seconds":5}`).status() == 200
    expect burst_numbers(parents) == [1, 1]
  })
}

test "the parents see what one household sent, even if it's hidden or they're removed" {
  with_empty_party(party => {
    a = upload(party.kim.client, "cake").text_at("id")
    b = upload(party.lee.client, "thread", seconds: 10).text_at("id")
    c = upload(party.kim.client, "bow", seconds: 20).text_at("id")
    expect upload(party.lee.client, "bow", seconds: 20).status() == 200
    expect party.parents.put("/photos/{b}/hidden", "").status() == 204

    whole = scenes.list_photos(party.parents)
    expect whole.map(photo => (photo.id, photo.burst, photo.is_hidden, photo.senders))
      == [(a, 1, false, 1), (b, 2, true, 1), (c, 3, false, 2)]
    expect scenes.list_photos(party.parents, sender: party.lee.id) == [whole[1], whole[2]]
    expect scenes.list_photos(party.parents, sender: party.kim.id) == [whole[0], whole[2]]

    expect party.parents.delete("/households/{party.lee.id}").status() == 204
    expect scenes.list_photos(party.parents, sender: party.lee.id) == [whole[1], whole[2]]
  })
}

test "a slip in asking what a household sent never lists the whole pool" {
  with_empty_party(party => {
    expect upload(party.kim.client, "cake").status() == 201
    for id in ["nobody", ""] {
      expect scenes.list_photos(party.parents, sender: id).is_empty()
    }

    expect party.parents.get("/photos?sender={party.kim.id}&sender={party.lee.id}").status() == 400
  })
}

test "only a party's own parents can list what a household sent" {
  with_empty_party(party => {
    expect upload(party.kim.client, "cake").status() == 201
    expect party.kim.client.get("/photos?sender={party.kim.id}").status() == 401

    others = sign_up("bo")
    expect scenes.list_photos(others, sender: party.kim.id).is_empty()
    expect upload(others, "cake").status() == 201
    expect scenes.list_photos(others, sender: party.kim.id).is_empty()
  })
}
