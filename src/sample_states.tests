// Builds a party's rows by hand, for tests that work on a State and not through the routes.
import server/attachments
import server/private_rows { Private }
import ./details { Details, Report }
import ./state {
  Correction, Cover, Guest, Hidden, Household, KeyMoment, Photo, Picks, Settings, State,
}

// Gives the party one row in each table, but no cover.
pub fn add_party(edit state: State, party: Str) {
  state.settings.put(party, Private(party, Settings {}))
  add_household(edit state, party, 0)
  veto_cake(edit state, party, "0")
  add_moment(edit state, party, 0)
  put_photo(edit state, party, cake())
  hide(edit state, party, 0)
  state.guests.put("key:{party}", Guest { party, household: "0" })
}

pub const kim = Household { name: "Kim", count: 2, own_pictures: 1 }

pub fn add_household(edit state: State, party: Str, number: Int) {
  state.households.put((party, "{number}"), Private(party, kim))
}

pub fn veto_cake(edit state: State, party: Str, household: Str) {
  state.picks.put((party, household), Private(party, Picks { vetoed: Set.of([cake_id()]) }))
}

pub fn add_moment(edit state: State, party: Str, number: Int) {
  put_moment(edit state, party, "{number}", number * 10, number * 10 + 10)
}

pub fn put_moment(edit state: State, party: Str, id: Str, from: Int, to: Int) {
  (starts, ends) = (Moment.from_seconds(from), Moment.from_seconds(to))
  state.moments.put((party, id), Private(party, KeyMoment {
    name: "Cake",
    starts,
    ends,
    importance: 3,
  }))
}

pub fn report_by(sender: Str, seconds: Int = 60, households: [Text] = []) -> Report {
  Report { sender, taken_at: Moment.from_seconds(seconds), stars: 3, households }
}

// A photo as the guests of household "0" would send it.
pub fn photo_of(contents: Str) -> Photo {
  Photo { file: attachments.fake_file(contents), format: :jpeg, details: Details(report_by("0")) }
}

// The photo that each party starts with. The Lees sent it, and the parents have corrected it.
pub fn cake() -> Photo {
  Photo {
    ..photo_of("cake"),
    details: Details(report_by("lee", households: ["lee"])),
    correction: Correction { taken_at: Moment.epoch() },
  }
}

pub fn cake_id() -> Text { cake().file.sha256 }

pub fn put_photo(edit state: State, party: Str, photo: Photo) {
  state.photos.put((party, photo.file.sha256), Private(party, photo))
}

pub fn add_photo(edit state: State, party: Str, number: Int) {
  put_photo(edit state, party, photo_of("{number}"))
}

pub fn set_cover(edit state: State, party: Str, photo: Str) {
  state.covers.put(party, Private(party, Cover { photo }))
}

pub fn hide(edit state: State, party: Str, number: Int) {
  state.hidden.put((party, "{number}"), Private(party, Hidden {}))
}
