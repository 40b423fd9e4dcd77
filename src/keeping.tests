// Tests of keeping a selection, with and without a cover. The scenes start from the party in
// lettered.tests.
import random
import tasks
import server/saved_state
import server/scenarios { kill, start }
import ./drawn_states { add_random_photo, random_party, rearrange }
import ./lettered { lists, Party, with_party }
import ./pool
import ./scenes { download }

with scenarios

test "a selection that's kept outlasts a better upload and a restart" {
  with_party(party => {
    _ = party.add_doljabi()
    party.send("K")
    party.pick(pin: "EH", veto: "K")
    expect party.kim.gets() == "AE" and party.unmet() == ["pin H selection_full"]
    expect party.keep() == lists(pin: "EA", veto: "K")

    party.send("M")
    expect party.kim.gets() == "AE" and party.unmet() == []
    kill()
    start([])
    expect party.kim.gets() == "AE" and party.unmet() == []

    party.pick()
    expect party.kim.gets() == "MD"
  })
}

test "keeping lists the pins first, in their order, and then the rest in order of time" {
  with_party(party => {
    party.set_count(8)
    party.pick(pin: "HD")
    for _ in 0..2 { expect party.keep() == lists(pin: "HDAGE") }
  })
}

test "a kept selection grows when a PUT of just its household's name resets the count" {
  with_party(party => {
    _ = party.keep()
    reply = party.parents.put("/households/{party.kim.id}", `{"name":"the Kim family"}`)
    expect reply.int_at("count") == 8 and reply.int_at("own_pictures") == 4
    expect party.kim.gets() == "AGDEH" and party.picks() == lists(pin: "AD")
    expect party.unmet() == ["own_pictures 1/4 not_enough_photos", "count 5/8 same_burst"]
  })
}

test "a kept selection with room to spare takes a new photo, without pinning it" {
  with_party(party => {
    party.set_count(6)
    expect party.keep() == lists(pin: "AGDEH")
    party.send("C")
    expect party.kim.gets() == "ACGDEH" and party.unmet() == []
    expect party.picks() == lists(pin: "AGDEH")
  })
}

test "a veto that races a keep and a copy of its photo isn't lost" {
  with_party(party => {
    _ = party.add_doljabi()
    _ = simulate(only: [], () => tasks.map_index(3, i => match i {
      0 => { _ = party.keep() }
      1 => party.pick(veto: "D")
      else => { expect party.send_as(party.kim, "D").status() == 200 }
    }))

    expect [lists(veto: "D"), lists(pin: "AE", veto: "D")].has(party.picks())
    expect party.kim.gets() == "AE" and download(party.kim.client, "D").status() == 404
  })
}

test "keeping a selection pins all but its cover, whose place is free once it's cleared" {
  with_party(party => {
    _ = party.add_doljabi()
    party.send("KP")
    party.set_count(3)
    party.set_cover("H")
    expect party.keep() == lists(pin: "AD") and party.kim.gets() == "ADH, cover H"
    party.set_cover("P")
    expect party.kim.gets() == "ADP, cover P" and party.unmet() == []
    party.clear_cover()
    expect party.kim.gets() == "ADE" and party.picks() == lists(pin: "AD")
  })
}

test "a new cover takes the old one's place in a selection that was kept" {
  with_party(party => {
    party.set_count(3)
    party.set_cover("G")
    expect party.kim.gets() == "AGD, cover G"
    kept = party.keep()
    expect party.kim.gets() == "AGD, cover G"

    party.set_cover("H")
    expect party.kim.gets() == "ADH, cover H" and party.unmet() == []
    expect kept == lists(pin: "AD")
    party.clear_cover()
    expect party.kim.gets() == "ADE"
  })
}

test "a cover that was already pinned stays pinned when its selection is kept" {
  with_party(party => {
    party.set_count(3)
    party.pick(pin: "G")
    party.set_cover("G")
    expect party.keep() == lists(pin: "GAD")
    party.set_cover("H")
    expect party.kim.gets() == "AGH, cover H" and party.unmet() == ["pin D selection_full"]
  })
}

test "a hidden cover is missed before its pin, and once it's shown it goes ahead of what was kept" {
  with_party(party => {
    party.pick(pin: "H")
    party.set_cover("H")
    party.hide("H")
    expect party.kim.gets() == "AD" and party.unmet() == ["cover H hidden", "pin H hidden"]
    expect party.keep() == lists(pin: "AD")
    party.show("H")
    expect party.kim.gets() == "AH, cover H" and party.unmet() == ["pin D selection_full"]
  })
}

fn Party.gets_a_and_d_without_cover_f(self) -> Bool {
  @kim.gets() == "AD" and @unmet() == ["cover F same_burst"]
}

test "an upload doesn't let in a cover that the selection was kept without" {
  with_party(party => {
    party.set_cover("F")
    expect party.gets_a_and_d_without_cover_f()
    expect party.keep() == lists(pin: "AD")
    party.send("M")
    expect party.gets_a_and_d_without_cover_f()

    kill()
    start([])
    expect party.gets_a_and_d_without_cover_f()
    expect party.keep() == lists(pin: "AD") and party.gets_a_and_d_without_cover_f()
    expect party.put_only("vetoed", "E").status() == 200 and party.gets_a_and_d_without_cover_f()
    expect party.put_only("pinned", "E").status() == 400 and party.gets_a_and_d_without_cover_f()

    expect party.put_only("pinned", "AD").status() == 200 and party.kim.gets() == "FM, cover F"
    expect party.unmet() == ["pin A same_burst", "pin D selection_full"]
  })
}

test "only the cover that a selection was kept without goes after its pins" {
  with_party(party => {
    party.set_cover("F")
    _ = party.keep()
    party.send("M")
    party.set_cover("H")
    expect party.kim.gets() == "AH, cover H" and party.unmet() == ["pin D selection_full"]
    expect party.picks() == lists(pin: "AD")
    party.set_cover("F")
    expect party.gets_a_and_d_without_cover_f() and party.picks() == lists(pin: "AD")
  })
}

test "a cover that goes after the pins still goes ahead of the key moments" {
  with_party(party => {
    party.set_count(1)
    party.set_cover("H")
    expect party.keep() == lists(pin: "A")
    _ = party.add_doljabi()
    party.set_count(2)
    expect party.kim.gets() == "AH, cover H" and party.unmet() == ["moment selection_full"]
  })
}

type Interlude = another_cover | no_cover | hidden | vetoed | deleted

test "a cover goes after the pins whatever happens to it, until the selection is kept again" {
  (interlude, keeps_again) = (each(Interlude.all), each(false, true))
  with_party(party => {
    party.set_cover("F")
    _ = party.keep()
    party.send("M")
    match interlude {
      :another_cover => party.set_cover("D")
      :no_cover => party.clear_cover()
      :hidden => party.hide("F")
      :vetoed => expect party.put_only("vetoed", "F").status() == 200
      :deleted => party.delete("F")
    }

    if keeps_again { _ = party.keep() }
    _ = party.send_as(party.lee, "F")
    party.show("F")
    expect party.put_only("vetoed", "").body == lists(pin: "AD")
    party.set_cover("F")
    expect party.kim.gets() == if keeps_again { "FM, cover F" } else { "AD" }
  })
}

// This takes too many parties for scenes, so it draws them as States.
test "new photos displace no kept picture, unless they join two or are the household's first" {
  viewer = access.writer_for(State {}, saved_state.fake_tx("ann", Moment.epoch()))
  var rng = random.new(1)
  for _ in 0..5_000 {
    var state = random_party(edit rng, viewer)
    for _ in 0..3 {
      for _ in 0..rng.below(3) { rearrange(edit rng, edit state, viewer) }
      kept = thanks.selection_for(state, viewer, "kim").pictures
      state.picks.put(viewer.key("kim"), viewer.own(picks_after_keeping(state, viewer, "kim")))
      expect thanks.selection_for(state, viewer, "kim").pictures == kept

      for _ in 0..=rng.below(3) { add_random_photo(edit rng, edit state, viewer) }
      now = thanks.selection_for(state, viewer, "kim").pictures
      ids = Set.of(kept.map(picture => picture.id))
      in_pool = pool.load(state, viewer).filter(picture => ids.has(picture.id))
      joins_bursts = Set.of(in_pool.map(picture => picture.burst)).size < kept.size
      brings_first = now.any(picture => picture.shows_household)
        and not kept.any(picture => picture.shows_household)
      expect Set.of(now.map(picture => picture.id)).has_all(ids) or joins_bursts or brings_first
    }
  }
}
