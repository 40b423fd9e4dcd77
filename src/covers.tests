// Each scene is a party with the Kims, whose count is 3, the Lees, whose count is 2, the doljabi
// and six photos. With no cover the Kims get A, C and D, and the Lees get B and D.
import tasks
import server/scenarios { kill, start }
import ./lettered { add_family, cover_form, hold_party, lists, Party }
import ./scenes { download, id_of, sign_up, with_server }

with scenarios

fn with_party(scene: fn(Party)) {
  with_server(() => {
    party = hold_party(kim_count: 3, lee_count: 2)
    Party { kim, lee, .. } = party
    _ = party.add_doljabi()
    _ = lee.send("A", "03:05:00", 5, [kim.id])
    _ = lee.send("B", "03:10:00", 4, [lee.id])
    _ = lee.send("C", "03:15:00", 3, [kim.id])
    _ = lee.send("D", "03:35:00", 5)
    _ = lee.send("E", "03:36:00", 2)
    _ = lee.send("F", "03:50:00", 1)
    scene(party)
  })
}

fn Party.has_cover(self, file: Str) -> Bool {
  reply = @parents.get("/cover")
  reply.status() == 200 and reply.body == cover_form(file)
}

fn Party.has_no_cover(self) -> Bool { @parents.get("/cover").status() == 404 }

fn Party.expect_first_selections(self) {
  expect @kim.gets() == "ACD" and @unmet() == []
  expect @lee.gets() == "BD" and @unmet_of(@lee) == []
  expect not @parents.get("/selections").body.contains("cover")
}

test "a party has no cover at first, and the parents set, replace and clear one" {
  with_party(party => {
    expect party.has_no_cover()
    for file in ["F", "E", "E"] {
      party.set_cover(file)
      expect party.has_cover(file)
    }

    for _ in 0..2 {
      party.clear_cover()
      expect party.has_no_cover()
    }
  })
}

test "a cover that isn't a photo of the pool is refused, and changes nothing" {
  with_party(party => {
    expect scenes.upload(sign_up("bo"), "Z").status() == 201
    party.pick(pin: "E")
    party.hide("E")
    party.delete("E")
    party.set_cover("F")
    for id in [id_of("Z"), id_of("E"), "", "f".repeat(60_000)] {
      reply = party.parents.put("/cover", json.object().put("photo", id).finish())
      expect reply.status() == 400 and reply.text_at("error") == "unknown_photo"
    }

    for body in [`{}`, `{"photo":null}`, cover_form("A").replace("photo", "cover")] {
      expect party.parents.put("/cover", body).status() == 400
    }

    expect party.has_cover("F")
  })
}

test "only the party's own parents read, set or clear its cover" {
  with_party(party => {
    party.set_cover("F")
    (guest, bo) = (party.kim.client, sign_up("bo"))
    expect guest.get("/cover").status() == 401
    expect guest.put("/cover", cover_form("A")).status() == 401
    expect guest.delete("/cover").status() == 401
    expect bo.get("/cover").status() == 404
    expect bo.put("/cover", cover_form("A")).status() == 400
    expect bo.delete("/cover").status() == 204

    expect scenes.upload(bo, "F").status() == 201
    expect bo.delete("/photos/{id_of("F")}").status() == 204
    expect party.has_cover("F")
  })
}

test "the cover outlasts new settings, a copy and a crash, but not its photo" {
  with_party(party => {
    party.set_cover("F")
    expect party.parents.put("/settings", `{"burst_seconds":1}`).status() == 200
    expect party.kim.send("F", "03:50:00", 1).status() == 200
    _ = party.lee.send("G", "04:00:00", 1)
    party.delete("G")
    kill()
    start([])
    expect party.has_cover("F")

    party.delete("F")
    expect party.lee.send("F", "03:50:00", 1).status() == 201
    expect party.has_no_cover()
    party.expect_first_selections()
  })
}

test "a cover that races the deletion of its photo isn't left behind" {
  with_party(party => {
    _ = simulate(only: [], () => tasks.map_index(2, i => match i {
      0 => {
        expect party.parents.put("/cover", cover_form("F")).status() is 200 | 400
      }
      else => party.delete("F")
    }))

    expect party.has_no_cover()
  })
}

test "the cover takes a place in each selection, whatever its rating" {
  with_party(party => {
    party.expect_first_selections()
    party.set_cover("F")
    if each(false, true) {
      kill()
      start([])
    }

    expect party.kim.gets() == "ADF, cover F" and party.unmet() == []
    expect party.lee.gets() == "BF, cover F"
      and party.unmet_of(party.lee) == ["moment selection_full"]
  })
}

test "the cover counts toward every wish that it meets" {
  with_party(party => {
    party.set_cover("F")
    party.set_cover("E")
    expect party.kim.gets() == "ADE, cover E" and party.unmet() == []
    expect party.lee.gets() == "BE, cover E" and party.unmet_of(party.lee) == []

    party.set_cover("A")
    expect party.kim.gets() == "ACD, cover A" and party.unmet() == []
    expect party.lee.gets() == "AB, cover A"
      and party.unmet_of(party.lee) == ["moment selection_full"]
  })
}

test "a cover that's pinned takes one place, and a new household gets it without a pin" {
  with_party(party => {
    party.pick(pin: "F")
    party.set_cover("F")
    park = add_family(party.parents, "Park", 2)
    expect party.kim.gets() == "ADF, cover F" and party.unmet() == []
    expect park.gets() == "DF, cover F" and party.parents.get(park.picks_path()).body == lists()

    party.clear_cover()
    expect party.picks() == lists(pin: "F") and party.kim.gets() == "ADF"
  })
}

test "the cover goes ahead of the pins, which stay as they were" {
  with_party(party => {
    expect party.keep() == lists(pin: "ACD")
    party.set_cover("F")
    expect party.kim.gets() == "ACF, cover F" and party.picks() == lists(pin: "ACD")
    expect party.unmet() == ["pin D selection_full", "moment selection_full"]

    for _ in 0..2 { party.clear_cover() }
    party.expect_first_selections()
  })
}

test "a pin loses its burst to the cover" {
  with_party(party => {
    _ = party.lee.send("G", "03:50:01", 5)
    party.pick(pin: "G")
    party.set_cover("F")
    expect party.kim.gets() == "ADF, cover F" and party.unmet() == ["pin G same_burst"]
  })
}

test "keeping a selection pins all but its cover, whose place is free once it's cleared" {
  with_party(party => {
    party.set_cover("F")
    expect party.keep() == lists(pin: "AD") and party.kim.gets() == "ADF, cover F"
    party.set_cover("E")
    expect party.kim.gets() == "ADE, cover E" and party.unmet() == []
    party.clear_cover()
    expect party.kim.gets() == "ACD" and party.picks() == lists(pin: "AD")
  })
}

test "a household isn't given a cover that's vetoed for it, or told its id" {
  with_party(party => {
    party.set_cover("F")
    party.pick(veto: "F")
    expect party.kim.gets() == "ACD" and party.unmet() == ["cover F vetoed"]
    expect download(party.kim.client, "F").status() == 404
    expect party.lee.gets() == "BF, cover F" and download(party.lee.client, "F").body == "F"

    party.pick()
    expect party.kim.gets() == "ADF, cover F"
  })
}

test "a hidden cover is in no selection until it's shown again" {
  with_party(party => {
    hides_first = each(false, true)
    if hides_first { party.hide("F") }
    party.set_cover("F")
    if not hides_first { party.hide("F") }
    expect party.has_cover("F") and download(party.kim.client, "F").status() == 404
    expect party.kim.gets() == "ACD" and party.unmet() == ["cover F hidden"]
    expect party.lee.gets() == "BD" and party.unmet_of(party.lee) == ["cover F hidden"]

    party.show("F")
    expect party.kim.gets() == "ADF, cover F"
  })
}

test "a household's only place goes to the cover only if that costs it no picture of itself" {
  with_party(party => {
    party.set_count(1)
    party.set_cover("F")
    expect party.kim.gets() == "A"
      and party.unmet() == ["cover F selection_full", "moment selection_full"]
    party.pick(pin: "C")
    expect party.kim.gets() == "C"
    party.pick(veto: "AC")
    expect party.kim.gets() == "F, cover F"
    party.pick(pin: "A")
    party.set_cover("C")
    expect party.kim.gets() == "C, cover C"
  })
}

test "the cover takes a burst from a picture of the household only if they have another" {
  with_party(party => {
    _ = party.lee.send("G", "03:05:01", 1)
    party.set_cover("G")
    expect party.kim.gets() == "GCD, cover G" and party.unmet() == []
    party.pick(veto: "C")
    expect party.kim.gets() == "ADE" and party.unmet() == ["cover G same_burst"]
  })
}
