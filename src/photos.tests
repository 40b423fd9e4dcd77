import json
import tasks
import time
import server/scenarios { kill, start }
import ./lettered { with_empty_party, with_party }
import ./scenes {
  add_household, id_of, invite, list_photos, only_photo, party_time, sign_up, with_server,
}

with scenarios

test "a forwarded copy joins the first, and the file comes back after a crash" {
  with_server(() => {
    parents = sign_up("ann")
    guest = invite(parents, add_household(parents, "Kim"))
    first = scenes.upload(guest, "abc")
    expect first.status() == 201
    id = first.text_at("id")
    expect id == "ba7816bf8f01cfea414140de5dae2223b00361a396177a9cb410ff61f20015ad"

    again = scenes.upload(parents, "abc", seconds: 900)
    expect again.status() == 200
      and again.text_at("id") == id
      and again.json_at("is_copy") == "true"
    expect scenes.upload(parents, "abd").status() == 201
    expect scenes.upload(sign_up("bo"), "abc").status() == 201

    kill()
    start([])
    expect guest.get("/photos/{id}").body == "abc"
  })
}

test "an upload that makes no sense is refused" {
  with_server(() => {
    parents = sign_up("ann")
    stranger = add_household(sign_up("bo"), "Lee")
    expect scenes.upload(parents, "").text_at("error") == "empty_file"
    expect scenes.upload(parents, "a", households: [stranger]).text_at("error")
      == "unknown_household"
    for stars in [0, 6] {
      expect scenes.upload(parents, "a", stars: stars).status() == 400
    }

    expect parents.call_with_bytes("POST", "/photos?rating=3&taken_at=noon", "a").status() == 400
    expect scenes.upload(parents, "a").status() == 201
  })
}

test "a time that no reply could write is refused" {
  with_server(() => {
    parents = sign_up("ann")
    for (time, status) in [
      ("0000-01-01T00:00:00%2B09:00", 400),
      ("9999-12-31T23:59:59-09:00", 400),
      ("0000-01-01T00:00:00Z", 201),
      ("9999-12-31T23:59:59Z", 201),
    ] {
      expect parents.call_with_bytes("POST", "/photos?rating=3&taken_at={time}", time).status()
        == status
    }
  })
}

test "when several guests send one file at once, just one is the first" {
  with_server(() => {
    parents = sign_up("ann")
    guests = ["Kim", "Lee", "Park"].map(name => invite(parents, add_household(parents, name), name))
    statuses =
      simulate(only: [], () => tasks.map_index(3, i => scenes.upload(guests[i], "cake").status()))
    expect statuses.sorted() == [200, 200, 201]
  })
}

test "whatever fails, an acknowledged photo is kept" {
  with_server(() => {
    parents = sign_up("ann")
    files = ["cake", "cake", "thread"]
    replies = simulate(() => tasks.map_index(3, i => scenes.upload(parents, files[i])))
    for i, reply in replies {
      if reply.end is :status(200 | 201) {
        expect parents.get("/photos/{reply.text_at("id")}").body == files[i]
      }
    }
  })
}

test "a hidden file stays hidden when it's sent again, even after it was deleted" {
  is_deleted = each(false, true)
  with_server(() => {
    parents = sign_up("ann")
    guest = invite(parents, add_household(parents, "Kim"))
    id = scenes.upload(guest, "tears").text_at("id")
    expect parents.put("/photos/{id}/hidden", "").status() == 204
    if is_deleted { expect parents.delete("/photos/{id}").status() == 204 }
    kill()
    start([])

    for sender in [guest, parents] {
      expect scenes.upload(sender, "tears", seconds: 60).json_at("is_hidden") == "true"
    }

    expect guest.delete("/photos/{id}/hidden").status() == 401
    expect guest.get("/photos/{id}").status() == 404
    expect parents.get("/photos/{id}").body == "tears"

    expect parents.delete("/photos/{id}/hidden").status() == 204
    expect guest.get("/photos/{id}").body == "tears"
  })
}

test "a photo that was only deleted can't be hidden, and comes back as a new one" {
  with_party(party => {
    party.delete("D")
    expect party.kim.gets() == "AE"
    expect party.parents.put("/photos/{id_of("D")}/hidden", "").status() == 404

    again = party.send_as(party.lee, "D")
    expect again.status() == 201
    expect again.json_at("is_copy") == "false" and again.json_at("is_hidden") == "false"
    expect party.kim.gets() == "AD"
  })
}

test "a copy that arrives while its photo is being hidden is hidden too" {
  with_server(() => {
    parents = sign_up("ann")
    guest = invite(parents, add_household(parents, "Kim"))
    id = scenes.upload(parents, "tears").text_at("id")
    statuses = simulate(only: [], () => tasks.map_index(2, i => {
      if i == 0 {
        scenes.upload(guest, "tears").status()
      } else {
        parents.put("/photos/{id}/hidden", "").status()
      }
    }))

    expect statuses == [200, 204]
    expect guest.get("/photos/{id}").status() == 404
  })
}

test "hiding a file at one party doesn't hide it at another" {
  with_server(() => {
    parents = sign_up("ann")
    id = scenes.upload(parents, "tears").text_at("id")
    expect parents.put("/photos/{id}/hidden", "").status() == 204
    expect scenes.upload(sign_up("bo"), "tears").json_at("is_hidden") == "false"
  })
}

test "a file is served as a picture only if one of its senders said that it is one" {
  with_server(() => {
    parents = sign_up("ann")
    guest = invite(parents, add_household(parents, "Kim"))
    for (sent_as, served_as) in [
      ("text/html", "application/octet-stream"),
      ("IMAGE/PNG", "image/png"),
      ("image/gif", "image/png"),
      ("text/html", "image/png"),
    ] {
      id = scenes.upload(guest.with_header("content-type", sent_as), "cake").text_at("id")
      expect guest.get("/photos/{id}").header("content-type") == served_as
    }
  })
}

test "a file's type counts even if it's sent with a parameter" {
  with_server(() => {
    parents = sign_up("ann")
    for sent_as in ["image/jpeg; charset=binary", `Image/JPEG;name="cake.jpg"`] {
      id = scenes.upload(parents.with_header("content-type", sent_as), sent_as).text_at("id")
      download = parents.get("/photos/{id}")
      expect download.header("content-type") == "image/jpeg"
      expect download.header("content-disposition").contains("{id}.jpg")
    }
  })
}

test "a file is served with the type that it was sent as, and named by its id and that type" {
  with_party(party => {
    for kind in ["heic", "webp", "gif"] {
      sender = party.lee.client.with_header("content-type", "image/{kind}")
      expect scenes.upload(sender, kind).status() == 201
      reply = scenes.download(party.kim.client, kind)
      expect reply.body == kind and reply.header("content-type") == "image/{kind}"
      expect reply.header("content-disposition").contains("filename=\"{id_of(kind)}.{kind}\"")
    }
  })
}

test "an upload that races the end of its key is saved just if it's acknowledged" {
  with_server(() => {
    parents = sign_up("ann")
    kim = add_household(parents, "Kim")
    guest = invite(parents, kim)
    statuses = simulate(only: [], () => tasks.map_index(2, i => {
      if i == 0 {
        scenes.upload(guest, "cake").status()
      } else {
        parents.delete("/households/{kim}").status()
      }
    }))

    saved = parents.get("/photos").int_at("photos.size")
    expect (statuses, saved) == ([201, 204], 1) or (statuses, saved) == ([401, 204], 0)
  })
}

test "no vote is lost when several guests rate one file at once" {
  with_server(() => {
    parents = sign_up("ann")
    ids = ["Kim", "Lee", "Park"].map(name => add_household(parents, name))
    guests = ids.map(id => invite(parents, id, id))
    _ = simulate(
      only: [],
      () => tasks.map_index(3, i => scenes.upload(guests[i], "cake", stars: 1 + i * 2, households: [
        ids[i],
      ])),
    )
    pool = parents.get("/photos")
    expect pool.int_at("photos.0.senders") == 3 and pool.int_at("photos.0.households.size") == 3
  })
}

test "a correction outweighs every copy until it's withdrawn" {
  with_server(() => {
    parents = sign_up("ann")
    (kim, lee) = (add_household(parents, "Kim"), add_household(parents, "Lee"))
    guest = invite(parents, kim)
    path = "/photos/{scenes.upload(guest, "cake", seconds: 20, households: [kim]).text_at("id")}/correction"
    expect parents.put(path, `{"households":["nobody"]}`).status() == 400

    correction = "\{\"taken_at\":\"{party_time(500)}\",\"households\":[\"{lee}\"]}"
    expect parents.put(path, correction).status() == 204
    _ = scenes.upload(guest, "cake", seconds: 10, households: [kim])
    corrected = only_photo(parents)
    expect corrected.taken_at == party_time(500) and corrected.households.keys() == [lee]

    expect parents.put(path, `{}`).status() == 204
    restored = only_photo(parents)
    expect restored.taken_at == party_time(10) and restored.households.keys() == [kim]
  })
}

test "a correction of just a photo's households withdraws the earlier one of its time" {
  with_party(party => {
    path = "/photos/{id_of("D")}/correction"
    expect party.parents.put(path, `{"taken_at":"2027-01-02T03:05:02Z"}`).status() == 204
    expect party.kim.gets() == "AE"

    form = json.object().put("households", [party.lee.id]).finish()
    expect party.parents.put(path, form).status() == 204
    photo = party.listed("D")
    expect photo.taken_at == time.parse("2027-01-02T03:35:00Z")
    expect photo.households.keys() == [party.lee.id]
    expect party.kim.gets() == "AD"
  })
}

test "the pool lists a forwarded photo once, with what all of its senders said" {
  with_server(() => {
    parents = sign_up("ann")
    (kim, lee) = (add_household(parents, "Kim"), add_household(parents, "Lee"))
    guest = invite(parents, kim)
    _ = scenes.upload(guest, "cake", seconds: 900, stars: 5, households: [kim, kim])
    _ = scenes.upload(invite(parents, lee), "cake", seconds: 10, stars: 4, households: [lee])
    cake = only_photo(parents)
    expect cake.taken_at == party_time(10) and cake.rating == 4.50 and cake.senders == 2
    expect cake.households.keys() == [kim, lee]
    expect guest.get("/photos").status() == 401

    expect parents.delete("/households/{kim}").status() == 204
    expect only_photo(parents).households.keys() == [lee]
    expect only_photo(parents).rating == 4.50
  })
}

test "the parents see what one household sent, even if it's hidden or they're removed" {
  with_empty_party(party => {
    a = scenes.upload(party.kim.client, "cake").text_at("id")
    b = scenes.upload(party.lee.client, "thread", seconds: 10).text_at("id")
    c = scenes.upload(party.kim.client, "bow", seconds: 20).text_at("id")
    expect scenes.upload(party.lee.client, "bow", seconds: 20).status() == 200
    expect party.parents.put("/photos/{b}/hidden", "").status() == 204

    whole = list_photos(party.parents)
    expect whole.map(photo => (photo.id, photo.burst, photo.is_hidden, photo.senders))
      == [(a, 1, false, 1), (b, 2, true, 1), (c, 3, false, 2)]
    expect list_photos(party.parents, sender: party.lee.id) == [whole[1], whole[2]]
    expect list_photos(party.parents, sender: party.kim.id) == [whole[0], whole[2]]

    expect party.parents.delete("/households/{party.lee.id}").status() == 204
    expect list_photos(party.parents, sender: party.lee.id) == [whole[1], whole[2]]
  })
}

test "a slip in asking what a household sent never lists the whole pool" {
  with_empty_party(party => {
    expect scenes.upload(party.kim.client, "cake").status() == 201
    for id in ["nobody", ""] { expect list_photos(party.parents, sender: id).is_empty() }

    expect party.parents.get("/photos?sender={party.kim.id}&sender={party.lee.id}").status() == 400
  })
}

test "only a party's own parents can list what a household sent" {
  with_empty_party(party => {
    expect scenes.upload(party.kim.client, "cake").status() == 201
    expect party.kim.client.get("/photos?sender={party.kim.id}").status() == 401

    others = sign_up("bo")
    expect list_photos(others, sender: party.kim.id).is_empty()
    expect scenes.upload(others, "cake").status() == 201
    expect list_photos(others, sender: party.kim.id).is_empty()
  })
}
