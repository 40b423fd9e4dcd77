// These scenes start from the party in lettered.tests.
import tasks
import server/scenarios { kill, start }
import ./lettered { Party, ids_of, lists, with_party }
import ./scenes { download, id_of, invite, sign_up }

with scenarios

test "picks are empty at first, and a PUT replaces just the lists that it has, for one household" {
  with_party(party => {
    expect party.picks() == `{"pinned":[],"vetoed":[]}`
    party.hide("E")
    party.pick(pin: "HEG", veto: "DA")
    expect party.picks() == lists(pin: "HEG", veto: "DA")
    expect party.parents.get(party.lee.picks_path()).body == lists()

    expect party.put_only("vetoed", "AD").body == lists(pin: "HEG", veto: "AD")
    expect party.parents.put(party.kim.picks_path(), `{}`).body == lists(pin: "HEG", veto: "AD")
    expect party.picks() == lists(pin: "HEG", veto: "AD")
    party.pick()
    expect party.picks() == lists()
  })
}

test "a list that a PUT leaves out stays as it is, and is checked with the other" {
  with_party(party => {
    expect party.put_only("vetoed", "D").body == lists(veto: "D")
    expect party.put_only("pinned", "A").body == lists(pin: "A", veto: "D")
    expect party.kim.gets() == "AE" and download(party.kim.client, "D").status() == 404
    expect party.parents.put(party.kim.picks_path(), `{}`).body == lists(pin: "A", veto: "D")

    for reply in [party.put_only("pinned", "D"), party.put_only("vetoed", "A")] {
      expect reply.status() == 400 and reply.text_at("error") == "repeated_photo"
    }

    expect party.picks() == lists(pin: "A", veto: "D")
    expect party.put_only("vetoed", "").body == lists(pin: "A") and party.kim.gets() == "AD"
  })
}

test "picks that make no sense are refused, and change nothing" {
  with_party(party => {
    expect scenes.upload(sign_up("bo"), "Z").status() == 201
    party.pick(pin: "E")
    for (body, code) in [
      (lists(pin: "AA"), "repeated_photo"),
      (lists(veto: "AFA"), "repeated_photo"),
      (lists(pin: "A", veto: "A"), "repeated_photo"),
      (lists(pin: "ZZ"), "repeated_photo"),
      (lists(veto: "Z"), "unknown_photo"),
      (lists(pin: "AZ"), "unknown_photo"),
      (json.object().put("pins", ids_of("A")).finish(), "unknown_name"),
      (`{"vetoed":null}`, "bad_request"),
    ] {
      reply = party.parents.put(party.kim.picks_path(), body)
      expect reply.status() == 400 and reply.text_at("error") == code
      expect party.picks() == lists(pin: "E")
    }
  })
}

test "a PUT is refused for an unreadable body, then an unknown household, then a repeated photo" {
  with_party(party => {
    unreadable = party.parents.put("/households/nobody/picks", `{"pinned":null}`)
    expect unreadable.status() == 400 and unreadable.text_at("error") == "bad_request"
    repeated = json.object().put("pinned", ids_of("AA")).finish()
    expect party.parents.put("/households/nobody/picks", repeated).status() == 404
  })
}

test "a PUT's body may have 1 MiB" {
  with_party(party => {
    for (size, status) in [(1_048_576, 200), (1_048_577, 413)] {
      expect party.parents.put(party.kim.picks_path(), `{}`.pad_end(size)).status() == status
    }
  })
}

test "a list may have 200 ids, whatever the household's count" {
  with_party(party => {
    ids = List.filled_by(5_000, i => id_of("{i}"))
    for i in 0..201 { _ = scenes.upload(party.lee.client, "{i}") }
    for name in ["pinned", "vetoed"] {
      party.pick()
      for (size, status) in [(200, 200), (201, 400), (5_000, 400)] {
        body = json.object().put(name, ids[..size]).finish()
        expect party.parents.put(party.kim.picks_path(), body).status() == status
        expect party.parents.get(party.kim.picks_path()).int_at("{name}.size") == 200
      }
    }
  })
}

test "only the party's own parents read or change picks" {
  with_party(party => {
    party.pick(pin: "E")
    path = party.kim.picks_path()
    for (client, status) in [(party.kim.client, 401), (sign_up("bo"), 404)] {
      expect client.get(path).status() == status
      expect client.put(path, lists(pin: "A")).status() == status
      expect client.put(path, `{}`).status() == status
      expect client.post("{path}/keep", "").status() == status
    }

    expect party.picks() == lists(pin: "E")
  })
}

test "picks outlast their photos, an edit, a new key and a crash, but not their household" {
  with_party(party => {
    party.pick(pin: "HE", veto: "GD")
    party.pick(pin: "HE", veto: "DG")
    for file in ["H", "D"] { party.hide(file) }
    for file in ["H", "E", "D", "G"] { party.delete(file) }
    party.send("EG")
    party.set_count(1)
    _ = invite(party.parents, party.kim.id)
    kill()
    start([])
    expect party.picks() == lists(pin: "HE", veto: "DG")

    expect party.parents.delete("/households/{party.kim.id}").status() == 204
    expect party.parents.get(party.kim.picks_path()).status() == 404
  })
}

test "a deleted photo can be picked only while it's among that household's picks" {
  with_party(party => {
    party.pick(pin: "H")
    party.delete("H")
    party.pick(pin: "H")
    expect party.parents.put(party.lee.picks_path(), lists(pin: "H")).text_at("error")
      == "unknown_photo"

    party.pick(veto: "H")
    party.pick(pin: "H")
    party.pick()
    expect party.parents.put(party.kim.picks_path(), lists(pin: "H")).text_at("error")
      == "unknown_photo"
  })
}

test "a veto keeps a photo from one household alone, even if they upload it again" {
  with_party(party => {
    _ = party.add_doljabi()
    Party { parents, kim, lee } = party
    expect kim.gets() == "AD" and lee.gets() == "DE"
    party.pick(veto: "D")
    expect kim.gets() == "AE" and party.unmet() == [] and lee.gets() == "DE"
    expect download(kim.client, "D").status() == 404
    expect download(kim.client, "D").body == download(kim.client, "Z").body
    expect download(lee.client, "D").body == "D" and download(parents, "D").body == "D"

    party.delete("D")
    again = party.send_as(kim, "D")
    expect again.status() == 201 and again.json_at("is_hidden") == "false"
    expect kim.gets() == "AE" and download(kim.client, "D").status() == 404

    party.pick()
    expect kim.gets() == "AD" and download(kim.client, "D").body == "D"
  })
}

test "a moment is missed as vetoed until all of its pictures are hidden" {
  with_party(party => {
    _ = party.add_doljabi()
    party.send("K")
    party.pick(veto: "DE")
    expect party.kim.gets() == "AK" and party.unmet() == ["moment vetoed"]
    party.hide("D")
    expect party.unmet() == ["moment vetoed"]
    party.hide("E")
    expect party.unmet() == ["moment hidden"]
  })
}

test "a veto outweighs a household's only pictures" {
  with_party(party => {
    _ = party.add_doljabi()
    party.send("K")
    party.pick(veto: "AK")
    expect party.kim.gets() == "DE" and party.unmet() == ["own_pictures vetoed"]
  })
}

test "a vetoed photo still holds its burst together" {
  with_party(party => {
    party.send("B")
    party.set_count(8)
    party.pick(veto: "F")
    expect party.kim.gets() == "AGDEH"
  })
}

test "a pin counts for its moment, and gives way only to the household's first picture" {
  with_party(party => {
    _ = party.add_doljabi()
    party.send("K")
    party.pick(pin: "E")
    expect party.kim.gets() == "AE" and party.unmet() == [] and party.lee.gets() == "DE"
    party.pick(pin: "F")
    expect party.kim.gets() == "FK" and party.unmet() == ["moment selection_full"]
    party.pick(pin: "F", veto: "K")
    expect party.kim.gets() == "AD" and party.unmet() == ["pin F same_burst"]
  })
}

test "pins are granted in the order listed, as far as the count allows" {
  with_party(party => {
    _ = party.add_doljabi()
    party.send("K")
    party.pick(pin: "HEK")
    expect party.kim.gets() == "KH"
    expect party.unmet() == ["pin E selection_full", "moment selection_full"]

    party.set_count(1)
    expect party.picks() == lists(pin: "HEK") and party.kim.gets() == "K"
    expect party.unmet()
      == ["pin H selection_full", "pin E selection_full", "moment selection_full"]
  })
}

test "a pin is missed while its photo is hidden or deleted" {
  with_party(party => {
    _ = party.add_doljabi()
    party.pick(pin: "H")
    expect party.kim.gets() == "AH"
    party.hide("H")
    expect party.kim.gets() == "AD" and party.unmet() == ["pin H hidden"]
    party.delete("H")
    expect party.kim.gets() == "AD" and party.unmet() == ["pin H not_enough_photos"]

    party.send("H")
    party.show("H")
    expect party.kim.gets() == "AH"
  })
}

test "a pin and a veto that are sent at the same time are both saved" {
  with_party(party => {
    lists_sent = [("pinned", "E"), ("vetoed", "D")]
    _ = simulate(only: [], () => tasks.map_index(2, i => {
      (list, file) = lists_sent[i]
      expect party.put_only(list, file).status() == 200
    }))

    expect party.picks() == lists(pin: "E", veto: "D")
  })
}
