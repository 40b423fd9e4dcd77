// These scenes start from the party in lettered.tests.
import tasks
import server/scenarios { kill, start }
import ./lettered { add_family, cover_form, lists, Party, with_party }
import ./scenes { download, id_of, sign_up }

with scenarios

fn Party.has_cover(self, file: Str) -> Bool {
  reply = @parents.get("/cover")
  reply.status() == 200 and reply.body == cover_form(file)
}

fn Party.has_no_cover(self) -> Bool { @parents.get("/cover").status() == 404 }

// Gives the cover other wishes to compete with: the doljabi, a picture of the Lees, and a second
// picture and a third place for the Kims.
fn Party.add_rival_wishes(self) {
  _ = @add_doljabi()
  @send("LK")
  @set_count(3)
}

// What the households get after `add_rival_wishes`, while there's no cover.
fn Party.expect_selections_without_cover(self) {
  expect @kim.gets() == "ADE" and @unmet() == []
  expect @lee.gets() == "LD" and @unmet_of(@lee) == []
  expect not @parents.get("/selections").body.contains("cover")
}

test "a party has no cover at first, and the parents set, replace and clear one" {
  with_party(party => {
    expect party.has_no_cover()
    for file in ["H", "E", "E"] {
      party.set_cover(file)
      expect party.has_cover(file)
    }

    for _ in 0..2 {
      party.clear_cover()
      expect party.has_no_cover()
    }
  })
}

test "a cover that isn't a photo of the pool is refused, and changes nothing" {
  with_party(party => {
    expect scenes.upload(sign_up("bo"), "Z").status() == 201
    party.pick(pin: "E")
    party.hide("E")
    party.delete("E")
    party.set_cover("H")
    for id in [id_of("Z"), id_of("E"), "", "f".repeat(60_000)] {
      reply = party.parents.put("/cover", json.object().put("photo", id).finish())
      expect reply.status() == 400 and reply.text_at("error") == "unknown_photo"
    }

    for body in [`{}`, `{"photo":null}`, cover_form("A").replace("photo", "cover")] {
      expect party.parents.put("/cover", body).status() == 400
    }

    expect party.has_cover("H")
  })
}

test "only the party's own parents read, set or clear its cover" {
  with_party(party => {
    party.set_cover("H")
    (guest, bo) = (party.kim.client, sign_up("bo"))
    expect guest.get("/cover").status() == 401
    expect guest.put("/cover", cover_form("A")).status() == 401
    expect guest.delete("/cover").status() == 401
    expect bo.get("/cover").status() == 404
    expect bo.put("/cover", cover_form("A")).status() == 400
    expect bo.delete("/cover").status() == 204

    expect scenes.upload(bo, "H").status() == 201
    expect bo.delete("/photos/{id_of("H")}").status() == 204
    expect party.has_cover("H")
  })
}

test "the cover outlasts new settings, a copy and a crash, but not its photo" {
  with_party(party => {
    party.add_rival_wishes()
    party.set_cover("H")
    expect party.parents.put("/settings", `{"burst_seconds":1}`).status() == 200
    expect party.send_as(party.kim, "H").status() == 200
    party.delete("G")
    kill()
    start([])
    expect party.has_cover("H")

    party.delete("H")
    party.send("H")
    expect party.has_no_cover()
    party.expect_selections_without_cover()
  })
}

test "a cover that races the deletion of its photo isn't left behind" {
  with_party(party => {
    _ = simulate(only: [], () => tasks.map_index(2, i => match i {
      0 => {
        expect party.parents.put("/cover", cover_form("H")).status() is 200 | 400
      }
      else => party.delete("H")
    }))

    expect party.has_no_cover()
  })
}

test "the cover takes a place in each selection, whatever its rating" {
  with_party(party => {
    party.add_rival_wishes()
    party.expect_selections_without_cover()
    party.set_cover("H")
    if each(false, true) {
      kill()
      start([])
    }

    expect party.kim.gets() == "ADH, cover H" and party.unmet() == []
    expect party.lee.gets() == "LH, cover H"
      and party.unmet_of(party.lee) == ["moment selection_full"]
  })
}

test "the cover counts toward every wish that it meets" {
  with_party(party => {
    party.add_rival_wishes()
    party.send("P")
    party.set_cover("H")
    party.set_cover("P")
    expect party.kim.gets() == "ADP, cover P" and party.unmet() == []
    expect party.lee.gets() == "LP, cover P" and party.unmet_of(party.lee) == []

    party.set_cover("A")
    expect party.kim.gets() == "ADE, cover A" and party.unmet() == []
    expect party.lee.gets() == "AL, cover A"
      and party.unmet_of(party.lee) == ["moment selection_full"]
  })
}

test "a cover that's pinned takes one place, and a new household gets it without a pin" {
  with_party(party => {
    party.add_rival_wishes()
    party.pick(pin: "H")
    party.set_cover("H")
    park = add_family(party.parents, "Park")
    expect party.kim.gets() == "ADH, cover H" and party.unmet() == []
    expect park.gets() == "DH, cover H" and party.parents.get(park.picks_path()).body == lists()

    party.clear_cover()
    expect party.picks() == lists(pin: "H") and party.kim.gets() == "ADH"
  })
}

test "the cover goes ahead of the pins, which stay as they were" {
  with_party(party => {
    party.add_rival_wishes()
    expect party.keep() == lists(pin: "ADE")
    party.set_cover("H")
    expect party.kim.gets() == "ADH, cover H" and party.picks() == lists(pin: "ADE")
    expect party.unmet() == ["pin E selection_full"]
    party.set_count(2)
    expect party.kim.gets() == "AH, cover H"
    expect party.unmet()
      == ["pin D selection_full", "pin E selection_full", "moment selection_full"]

    party.set_count(3)
    for _ in 0..2 { party.clear_cover() }
    party.expect_selections_without_cover()
  })
}

test "a pin loses its burst to the cover" {
  with_party(party => {
    party.add_rival_wishes()
    party.send("J")
    party.pick(pin: "J")
    party.set_cover("H")
    expect party.kim.gets() == "ADH, cover H" and party.unmet() == ["pin J same_burst"]
  })
}

test "a household isn't given a cover that's vetoed for it, or told its id" {
  with_party(party => {
    party.add_rival_wishes()
    party.set_cover("H")
    party.pick(veto: "H")
    expect party.kim.gets() == "ADE" and party.unmet() == ["cover H vetoed"]
    expect download(party.kim.client, "H").status() == 404
    expect party.lee.gets() == "LH, cover H" and download(party.lee.client, "H").body == "H"

    party.pick()
    expect party.kim.gets() == "ADH, cover H"
  })
}

test "a hidden cover is in no selection until it's shown again" {
  with_party(party => {
    party.add_rival_wishes()
    hides_first = each(false, true)
    if hides_first { party.hide("H") }
    party.set_cover("H")
    if not hides_first { party.hide("H") }
    expect party.has_cover("H") and download(party.kim.client, "H").status() == 404
    expect party.kim.gets() == "ADE" and party.unmet() == ["cover H hidden"]
    expect party.lee.gets() == "LD" and party.unmet_of(party.lee) == ["cover H hidden"]

    party.show("H")
    expect party.kim.gets() == "ADH, cover H"
  })
}

test "a household's only place goes to the cover only if that costs it no picture of itself" {
  with_party(party => {
    party.add_rival_wishes()
    party.set_count(1)
    party.set_cover("H")
    expect party.kim.gets() == "A"
      and party.unmet() == ["cover H selection_full", "moment selection_full"]
    party.pick(pin: "K")
    expect party.kim.gets() == "K"
    party.pick(veto: "AK")
    expect party.kim.gets() == "H, cover H"
    party.pick(pin: "A")
    party.set_cover("K")
    expect party.kim.gets() == "K, cover K"
  })
}

test "the cover takes a burst from a picture of the household only if they have another" {
  with_party(party => {
    party.add_rival_wishes()
    party.set_cover("F")
    expect party.kim.gets() == "FKD, cover F" and party.unmet() == []
    party.pick(veto: "K")
    expect party.kim.gets() == "ADE" and party.unmet() == ["cover F same_burst"]
  })
}

test "the parents are told why a card has no cover" {
  with_party(party => {
    party.set_cover("H")
    party.hide("H")
    expect party.kim.gets() == "AD" and party.unmet() == ["cover H hidden"]
    party.show("H")
    party.pick(veto: "H")
    expect party.kim.gets() == "AD" and party.unmet() == ["cover H vetoed"]
    party.pick()
    party.set_count(1)
    expect party.kim.gets() == "A" and party.unmet() == ["cover H selection_full"]
    party.clear_cover()
    expect party.unmet() == []
  })
}
