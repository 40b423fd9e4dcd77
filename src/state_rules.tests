// These tests break each rule in `State.rules` on purpose. The routes never do, so nothing else
// would notice if a rule were weakened or removed.
import ./sample_states {
  add_household, add_moment, add_party, add_photo, cake, cake_id, hide, kim, photo_of, put_moment,
  put_photo, report_by, set_cover, veto_cake,
}

// Whether the rules let `user_id` make this edit to a State that has Ann's party.
fn is_allowed(user_id: Str, make_edit: fn(edit State)) -> Bool {
  var before = State {}
  add_party(edit before, "ann")
  is_allowed_from(before, user_id, make_edit)
}

fn is_allowed_from(before: State, user_id: Str, make_edit: fn(edit State)) -> Bool {
  var after = copy before, tx = saved_state.fake_tx(user_id, Moment.epoch())
  make_edit(edit after)
  saved_state.run_rules(before, after, edit tx)
  tx.broken_rule is none
}

test "only its parents hide a party's photos, or show them again" {
  user = each("ann", "bo", "key:ann", "")
  expect is_allowed(user, state => hide(edit state, "ann", 1)) == (user == "ann")
  expect is_allowed(user, state => state.hidden.remove(("ann", "0"))) == (user == "ann")
}

test "a party has at most 20,000 hidden files" {
  expect is_allowed("ann", state => for i in 1..20_000 { hide(edit state, "ann", i) })
  expect not is_allowed("ann", state => for i in 1..20_001 { hide(edit state, "ann", i) })
}

test "a party's guests may add photos, and only its parents remove them" {
  user = each("ann", "bo", "key:ann", "")
  expect is_allowed(user, state => add_photo(edit state, "ann", 1)) == user.ends_with("ann")
  expect is_allowed(user, state => state.photos.remove(("ann", cake_id()))) == (user == "ann")
}

test "a guest's copy may add a vote, a household and an earlier time to a photo" {
  var photo = cake()
  photo.details.merge(report_by("0", 10, ["kim"]))
  expect is_allowed("key:ann", state => put_photo(edit state, "ann", photo))
}

const new_year_2010 = Moment.from_seconds(1_262_304_000)

// Whether the rules let `user_id` move the time that a photo's senders gave it.
fn may_redate(user_id: Str, from: Moment, to: Moment) -> Bool {
  var before = State {}, photo = cake()
  add_party(edit before, "ann")
  photo.details.taken_at = from
  put_photo(edit before, "ann", photo)
  photo.details.taken_at = to
  is_allowed_from(before, user_id, state => put_photo(edit state, "ann", photo))
}

test "nobody's copy takes a photo's real date away" {
  user = each("ann", "key:ann")
  expect may_redate(user, new_year_2010 + 1s, new_year_2010)
  expect not may_redate(user, new_year_2010, each(new_year_2010 - 1us, Moment.epoch()))
}

test "a guest's copy makes a time later only from before 2010 to 2010 or after" {
  expect may_redate("key:ann", new_year_2010 - 1us, new_year_2010)
  expect not may_redate("key:ann", Moment.epoch(), new_year_2010 - 1us)
  expect not may_redate("key:ann", new_year_2010, new_year_2010 + 1us)
}

type Rewrite =
  | format
  | corrected_time
  | corrected_households
  | later_time
  | dropped_household
  | changed_vote
  | forged_vote
  | dropped_vote

test "a guest can't rewrite what the parents or another household said of a photo" {
  var photo = cake()
  match each(Rewrite.all) {
    :format => photo.format = :gif
    :corrected_time => photo.correction.taken_at = none
    :corrected_households => photo.correction.households = Set<Text>()
    :later_time => photo.details.taken_at += 1s
    :dropped_household => photo.details.households = Set<Text>()
    :changed_vote => photo.details.stars["lee"] = 1
    :forged_vote => photo.details.stars["park"] = 5
    :dropped_vote => photo.details.stars = photo_of("cake").details.stars
  }

  user = each("ann", "key:ann")
  expect is_allowed(user, state => put_photo(edit state, "ann", photo)) == (user == "ann")
}

test "a guest's new photo has no correction, and no vote but their own" {
  photo = each(
    Photo { ..photo_of("thread"), correction: cake().correction },
    Photo { ..photo_of("thread"), details: cake().details },
  )
  expect not is_allowed("key:ann", state => put_photo(edit state, "ann", photo))
}

test "nobody can swap a photo's file, or keep a second copy under another id" {
  user = each("ann", "key:ann")
  swapped = Photo { ..cake(), file: attachments.fake_file("thread") }
  expect not is_allowed(
    user,
    state => state.photos.put(("ann", cake_id()), Private("ann", swapped)),
  )
  expect not is_allowed(
    user,
    state => state.photos.put(("ann", "copy"), Private("ann", photo_of("cake"))),
  )
}

test "a party has at most 5,000 photos" {
  expect is_allowed("key:ann", state => for i in 1..5_000 { add_photo(edit state, "ann", i) })
  expect not is_allowed("key:ann", state => for i in 1..5_001 { add_photo(edit state, "ann", i) })
}

test "only its parents change a party's households" {
  var before = State {}
  add_household(edit before, "ann", 0)
  expect is_allowed_from(before, "ann", state => state.households.remove(("ann", "0")))
  expect not is_allowed_from(before, "bo", state => state.households.remove(("ann", "0")))
  expect not is_allowed("bo", state => add_household(edit state, "ann", 1))
}

test "only its parents change a party's picks" {
  user = each("ann", "bo", "key:ann", "")
  expect is_allowed(user, state => state.picks.put(("ann", "0"), Private("ann", Picks {})))
    == (user == "ann")
}

test "picks need a household, and are removed just when it is" {
  expect not is_allowed("ann", state => veto_cake(edit state, "ann", "1"))

  (drops_household, drops_picks) = (each(false, true), each(false, true))
  expect is_allowed("ann", state => {
    if drops_household { state.households.remove(("ann", "0")) }
    if drops_picks { state.picks.remove(("ann", "0")) }
  }) == (drops_household == drops_picks)
}

fn with_cake_as_cover() -> State {
  var state = State {}
  add_party(edit state, "ann")
  set_cover(edit state, "ann", cake_id())
  state
}

test "only its parents set or clear a party's cover" {
  user = each("ann", "bo", "key:ann", "")
  expect is_allowed(user, state => set_cover(edit state, "ann", cake_id())) == (user == "ann")
  expect is_allowed_from(with_cake_as_cover(), user, state => state.covers.remove("ann"))
    == (user == "ann")
}

test "a cover needs a photo, which can't be removed from under it" {
  expect not is_allowed("ann", state => set_cover(edit state, "ann", "unknown"))

  drops_cover = each(false, true)
  expect is_allowed_from(with_cake_as_cover(), "ann", state => {
    state.photos.remove(("ann", cake_id()))
    if drops_cover { state.covers.remove("ann") }
  }) == drops_cover
}

test "setting or clearing the cover can't change picks" {
  expect not is_allowed("ann", state => {
    set_cover(edit state, "ann", cake_id())
    state.picks.put(("ann", "0"), Private("ann", Picks { pinned: [cake_id()] }))
  })

  expect not is_allowed_from(with_cake_as_cover(), "ann", state => {
    state.covers.remove("ann")
    state.picks.put(("ann", "0"), Private("ann", Picks {}))
  })
}

test "only its parents issue and revoke a party's keys" {
  guest = Guest { party: "ann", household: "1" }
  user = each("ann", "bo", "key:ann")
  expect is_allowed(user, state => state.guests.insert("key:new", guest)) == (user == "ann")
  expect is_allowed(user, state => state.guests.remove("key:ann")) == (user == "ann")
}

test "only its parents change a party's settings" {
  user = each("ann", "bo", "key:ann", "")
  expect is_allowed(user, state => state.settings.remove("ann")) == (user == "ann")
}

test "only its parents change a party's key moments" {
  user = each("ann", "bo", "key:ann", "")
  expect is_allowed(user, state => add_moment(edit state, "ann", 1)) == (user == "ann")
}

test "a key moment may touch another, but not overlap it" {
  // The party's moment "0" is from 0 to 10.
  (from, to, is_apart) = each(
    (-5, 0, true),
    (10, 15, true),
    (-5, 1, false),
    (9, 15, false),
    (0, 10, false),
    (2, 3, false),
    (-5, 15, false),
  )
  expect is_allowed("ann", state => put_moment(edit state, "ann", "new", from, to)) == is_apart
  expect is_allowed("ann", state => put_moment(edit state, "ann", "0", from, to))
}

test "two key moments that are added together can't overlap either" {
  expect not is_allowed(
    "ann",
    state => for id in ["a", "b"] { put_moment(edit state, "ann", id, 20, 30) },
  )
}

test "a party has at most 50 key moments" {
  expect is_allowed("ann", state => for i in 1..50 { add_moment(edit state, "ann", i) })
  expect not is_allowed("ann", state => for i in 1..51 { add_moment(edit state, "ann", i) })
}

test "a row belongs to the party in its key" {
  expect not is_allowed("bo", state => state.households.insert(("bo", "1"), Private("ann", kim)))
}

test "a party has at most 200 households" {
  expect is_allowed("ann", state => for i in 1..200 { add_household(edit state, "ann", i) })
  expect not is_allowed("ann", state => for i in 1..201 { add_household(edit state, "ann", i) })
}
