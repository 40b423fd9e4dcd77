// Each scene is a party with the Kims, whose count is 3, the Lees, whose count is 2, the doljabi
// and six photos. With no cover the Kims get A, C and D, and the Lees get B and D.
import tasks
import server/scenarios { kill, start }
import ./lettered { hold_party, id_of, Party }
import ./scenes { sign_up, with_server }

with scenarios

fn with_party(scene: fn(Party)) {
  with_server(() => {
    party = hold_party(kim_count: 3, lee_count: 2)
    Party { kim, lee, .. } = party
    _ = lee.send("A", "03:05:00", 5, [kim.id])
    _ = lee.send("B", "03:10:00", 4, [lee.id])
    _ = lee.send("C", "03:15:00", 3, [kim.id])
    _ = lee.send("D", "03:35:00", 5)
    _ = lee.send("E", "03:36:00", 2)
    _ = lee.send("F", "03:50:00", 1)
    scene(party)
  })
}

fn form_of(file: Str) -> Text { json.object().put("photo", id_of(file)).finish() }

fn Party.set_cover(self, file: Str) {
  reply = @parents.put("/cover", form_of(file))
  expect reply.status() == 200 and reply.body == form_of(file)
}

fn Party.clear_cover(self) { expect @parents.delete("/cover").status() == 204 }

fn Party.has_cover(self, file: Str) -> Bool {
  reply = @parents.get("/cover")
  reply.status() == 200 and reply.body == form_of(file)
}

fn Party.has_no_cover(self) -> Bool { @parents.get("/cover").status() == 404 }

test "a party has no cover at first, and the parents set, replace and clear one" {
  with_party(party => {
    expect party.has_no_cover()
    for file in ["F", "E", "E"] {
      party.set_cover(file)
      expect party.has_cover(file)
    }

    for _ in 0..2 {
      party.clear_cover()
      expect party.has_no_cover()
    }
  })
}

test "a cover that isn't a photo of the pool is refused, and changes nothing" {
  with_party(party => {
    expect scenes.upload(sign_up("bo"), "Z").status() == 201
    party.pick(pin: "E")
    party.hide("E")
    party.delete("E")
    party.set_cover("F")
    for id in [id_of("Z"), id_of("E"), "", "f".repeat(60_000)] {
      reply = party.parents.put("/cover", json.object().put("photo", id).finish())
      expect reply.status() == 400 and reply.text_at("error") == "unknown_photo"
    }

    for body in [`{}`, `{"photo":null}`, form_of("A").replace("photo", "cover")] {
      expect party.parents.put("/cover", body).status() == 400
    }

    expect party.has_cover("F")
  })
}

test "only the party's own parents read, set or clear its cover" {
  with_party(party => {
    party.set_cover("F")
    (guest, bo) = (party.kim.client, sign_up("bo"))
    expect guest.get("/cover").status() == 401
    expect guest.put("/cover", form_of("A")).status() == 401
    expect guest.delete("/cover").status() == 401
    expect bo.get("/cover").status() == 404
    expect bo.put("/cover", form_of("A")).status() == 400
    expect bo.delete("/cover").status() == 204

    expect scenes.upload(bo, "F").status() == 201
    expect bo.delete("/photos/{id_of("F")}").status() == 204
    expect party.has_cover("F")
  })
}

test "the cover outlasts new settings, a copy and a crash, but not its photo" {
  with_party(party => {
    party.set_cover("F")
    expect party.parents.put("/settings", `{"burst_seconds":1}`).status() == 200
    expect party.kim.send("F", "03:50:00", 1).status() == 200
    _ = party.lee.send("G", "04:00:00", 1)
    party.delete("G")
    kill()
    start([])
    expect party.has_cover("F")

    party.delete("F")
    expect party.lee.send("F", "03:50:00", 1).status() == 201
    expect party.has_no_cover()
  })
}

test "a cover that races the deletion of its photo isn't left behind" {
  with_party(party => {
    _ = simulate(only: [], () => tasks.map_index(2, i => match i {
      0 => {
        expect party.parents.put("/cover", form_of("F")).status() is 200 | 400
      }
      else => party.delete("F")
    }))

    expect party.has_no_cover()
  })
}
