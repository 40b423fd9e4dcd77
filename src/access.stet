// Who may see what. Handlers look inside rows only through these functions.
import error
import server/api_keys
import server/http
import server/private_rows { Private, Reader }
import server/saved_state { Tx }
import server/store
import ./state { Household, KeyMoment, PartyTable, Photo, Picks, Settings, State }

// The options of the routes that guests may use too. Any other route gives a guest's key 401.
pub const open_to_guests = http.Options { caller_kinds: ["_", "team_key"] }

// server/api_keys signs a key in as the caller whose id is this and then the key's own id. The ids
// that server/members gives to accounts never begin with it.
const key_caller_prefix = "key:"

pub fn caller_id_of(key: api_keys.Key) -> Text { "{key_caller_prefix}{key.id}" }

// Who is asking: the parents, or a guest from `household`. The fields are private, so that handlers
// can't test a role or read a row themselves.
pub check Viewer { reader: Reader, household: Text? }

// Whether this is the Viewer of whoever signs in as `caller_id`. Other claims rely on its methods,
// so this says what they return too.
spec fn Viewer.is_for(self, state: State, caller_id: Str) -> Bool {
  guest = state.guests.row(caller_id)
  party = guest?.party else caller_id
  @reader.owner == party
    and @household == guest?.household
    and @party() == party
    and @is_guest() == (guest is not none)
    and @sender() == (guest?.household else party)
}

pub fn viewer_for(state: State, caller: http.SignedIn<Text>) -> Viewer {
  claim if succeeds { result.is_for(state, caller.id) }

  look_up(state, caller.id)
}

// Who a change is for, which a handler can't set. Use this or `parents_for` inside a change, so
// that the proofs of `State.rules` know it too.
pub fn writer_for(state: State, tx: Tx) -> Viewer {
  claim if succeeds { result.is_for(state, tx.user_id) }

  look_up(state, tx.user_id)
}

// Like `writer_for`, for a change that guests may not make.
pub fn parents_for(state: State, tx: Tx) -> Viewer {
  viewer = writer_for(state, tx)
  refuse_guests(viewer)
  viewer
}

// The router has turned them away already, unless the route was opened to them by mistake.
pub fn refuse_guests(viewer: Viewer) {
  if viewer.is_guest() { fail error.forbidden(code: "parents_only") }
}

fn look_up(state: State, caller_id: Str) -> Viewer {
  if state.guests.get(caller_id) is some(guest) {
    return Viewer { reader: private_rows.read_as(guest.party), household: guest.household }
  }

  // A key can be revoked after its request has signed in.
  if caller_id.starts_with(key_caller_prefix) { fail error.new(401, code: "key_revoked") }
  Viewer { reader: private_rows.read_as(caller_id), household: none }
}

pub fn Viewer.is_guest(self) -> Bool { @household is not none }

pub fn Viewer.party(self) -> Str { @reader.owner }

// Whose vote a rating is. The people of a household share one.
pub fn Viewer.sender(self) -> Str { @household else @party() }

// The key of one of the party's rows.
pub fn Viewer.key(self, id: Str) -> (Text, Text) { (@party(), id) }

// Makes a row that belongs to the party.
pub fn Viewer.own<T>(self, take row: T) -> Private<T> { Private(@party(), row) }

fn Viewer.open<T>(self, stored: Private<T>) -> read T {
  stored.read(@reader) else panic("a row under a party's key belongs to that party")
}

spec fn is_in_order_of_id<T: Exact>(rows: [(Text, T)]) -> Bool {
  rows.strictly_sorted((one, other) => one.0 < other.0)
}

// Each of the party's rows, once, with its id.
fn Viewer.rows<T: store.Row + Copy + Owned>(self, rows: PartyTable<T>) -> List<(Text, T)> {
  claim every (id, row) in result {
    rows.row((@reader.owner, id)) is some(stored)
      and stored.read(@reader) is some(own)
      and identical(own, row)
  }

  claim every id: Text {
    if rows.row((@reader.owner, id)) is not none {
      any found in result { found.0 == id }
    }
  }

  claim is_in_order_of_id(result)

  listed = rows.all().under(@party()).to_list()
  prove every (key, row) in listed {
    key.0 == @reader.owner and identical(rows.row((@reader.owner, key.1)), some(row))
  }

  listed.map((((_, id), stored)) => (id, @open(stored)))
}

// What the viewer's party has stored. Claims read rows through these, and share no helper with the
// code.
pub spec fn stored_settings(state: State, viewer: Viewer) -> Settings? {
  (try state.settings.row(viewer.reader.owner)).read(viewer.reader)
}

pub spec fn stored_cover(state: State, viewer: Viewer) -> Text? {
  (try state.covers.row(viewer.reader.owner)).read(viewer.reader)?.photo
}

pub spec fn stored_household(state: State, viewer: Viewer, id: Str) -> Household? {
  (try state.households.row((viewer.reader.owner, id))).read(viewer.reader)
}

pub spec fn stored_picks(state: State, viewer: Viewer, id: Str) -> Picks {
  stored = state.picks.row((viewer.reader.owner, id)) else return Picks {}
  stored.read(viewer.reader) else Picks {}
}

pub spec fn stored_moment(state: State, viewer: Viewer, id: Str) -> KeyMoment? {
  (try state.moments.row((viewer.reader.owner, id))).read(viewer.reader)
}

pub spec fn stored_photo(state: State, viewer: Viewer, id: Str) -> Photo? {
  (try state.photos.row((viewer.reader.owner, id))).read(viewer.reader)
}

pub spec fn is_stored_as_hidden(state: State, viewer: Viewer, id: Str) -> Bool {
  state.hidden.row((viewer.reader.owner, id)) is not none
}

pub spec fn is_stored_as_vetoed(state: State, viewer: Viewer, id: Str, household_id: Str) -> Bool {
  stored_picks(state, viewer, household_id).vetoed.has(id)
}

pub spec fn may_get(state: State, viewer: Viewer, photo_id: Str, household_id: Str) -> Bool {
  not is_stored_as_hidden(state, viewer, photo_id)
    and not is_stored_as_vetoed(state, viewer, photo_id, household_id)
}

pub fn settings(state: State, viewer: Viewer) -> Settings {
  claim result == (stored_settings(state, viewer) else Settings {})

  viewer.open(state.settings.get(viewer.party()) else return Settings {})
}

// The id of the party's cover. A guest may be told it only if it's in their selection.
pub fn cover(state: State, viewer: Viewer) -> Text? {
  claim result == stored_cover(state, viewer)

  viewer.open(try state.covers.get(viewer.party())).photo
}

// A guest may ask only about their own household. Any other gets 404, as if it didn't exist.
pub fn household(state: State, viewer: Viewer, id: Str) -> Household {
  claim if viewer.household is some(own) and own != id { fails }

  if viewer.household is some(own) and own != id { fail error.not_found() }
  viewer.open(error.found(state.households.get(viewer.key(id))))
}

// The party's households and their ids, oldest first. Guests need them to say who is in a photo.
pub fn households(state: State, viewer: Viewer) -> List<(Text, Household)> {
  claim is_in_order_of_id(result)
  claim every (id, household) in result { stored_household(state, viewer, id) == household }
  claim every id: Text {
    if state.households.row(viewer.key(id)) is not none {
      any found in result { found.0 == id }
    }
  }

  viewer.rows(state.households)
}

// A guest's own picks decide what they get, but mustn't be shown to them.
pub fn picks(state: State, viewer: Viewer, id: Str) -> Picks {
  claim identical(result, stored_picks(state, viewer, id))

  viewer.open(state.picks.get(viewer.key(id)) else return Picks {})
}

pub fn moments(state: State, viewer: Viewer) -> List<(Text, KeyMoment)> {
  claim is_in_order_of_id(result)
  claim every (id, moment) in result { stored_moment(state, viewer, id) == moment }
  claim every id: Text {
    if state.moments.row(viewer.key(id)) is not none {
      any found in result {
        found.0 == id and stored_moment(state, viewer, id) == found.1
      }
    }
  }

  viewer.rows(state.moments)
}

pub fn photo(state: State, viewer: Viewer, id: Str) -> Photo? {
  viewer.open(try state.photos.get(viewer.key(id)))
}

// The ids of the party's photos, including those that are hidden. Read the photos one at a time,
// since together they can be larger than a request's memory.
pub fn photo_ids(state: State, viewer: Viewer) -> List<Text> {
  claim result.strictly_sorted((one, other) => one < other)
  claim every id in result { state.photos.row(viewer.key(id)) is not none }
  claim every id: Text {
    if state.photos.row(viewer.key(id)) is not none { result.has(id) }
  }

  state.photos.all().under(viewer.party()).keys().map(((_, id)) => id)
}

pub fn is_hidden(state: State, viewer: Viewer, id: Str) -> Bool { state.hidden.has(viewer.key(id)) }

// Whether the photo may go to this household. `Picture.is_eligible` answers the same for the pool.
pub fn is_eligible(state: State, viewer: Viewer, photo_id: Str, household_id: Str) -> Bool {
  claim result == may_get(state, viewer, photo_id, household_id)

  not is_hidden(state, viewer, photo_id)
    and not picks(state, viewer, household_id).vetoed.has(photo_id)
}

// A photo whose file the viewer may have. To a guest, one that isn't eligible for their household
// doesn't exist.
pub fn photo_to_send(state: State, viewer: Viewer, id: Str) -> Photo {
  claim fails
    == (stored_photo(state, viewer, id) is none
      or (viewer.household is some(own)
        and (is_stored_as_hidden(state, viewer, id)
          or is_stored_as_vetoed(state, viewer, id, own))))
  claim if succeeds { identical(stored_photo(state, viewer, id), some(result)) }

  if viewer.household is some(own) and not is_eligible(state, viewer, id, own) {
    fail error.not_found()
  }

  error.found(photo(state, viewer, id))
}
