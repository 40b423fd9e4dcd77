// The routes for the households that came to the party.
import error
import json { Json }
import server/api_keys
import server/auth
import server/http { Created, Reply, Request, Response, SignedIn }
import server/saved_state { Tx }
import server/verbs { Verbs }
import ./access { Viewer }
import ./state { database, Count, Guest, Household, Name, State }

pub fn add_routes(edit router: http.Router<Text>) {
  router.with(access.open_to_guests, group => group.read("GET /households", list))
  router.write("POST /households", create)
  router.write("PUT /households/:id", update)
  router.write("DELETE /households/:id", delete)
  router.write("POST /households/:id/key", issue_key)
}

data HouseholdForm is Json { name: Name, count: Count = 8, own_pictures: Count? = none }

fn HouseholdForm.household(self) -> Household {
  own_pictures = @own_pictures else @count.ceil_div(2)
  if own_pictures > @count {
    fail error.bad_request("own_pictures can't be more than count.", code: "over_count")
  }

  Household { name: @name, count: @count, own_pictures }
}

// Guests are shown only the id and the name, so that none can compare their share with another's.
pub data HouseholdView is Json {
  id: Text,
  name: Text,
  count: Int? = none,
  own_pictures: Int? = none,
}

pub data HouseholdList is Json { households: List<HouseholdView> }

fn view(viewer: Viewer, id: Str, household: Household) -> HouseholdView {
  Household { name, count, own_pictures } = household
  if viewer.is_guest() { return HouseholdView { id, name } }
  HouseholdView { id, name, count, own_pictures }
}

fn list(caller: SignedIn<Text>, request: Request) -> HouseholdList {
  database.read(request, state => list_for(state, access.viewer_for(state, caller)))
}

pub fn list_for(state: State, viewer: Viewer) -> HouseholdList {
  households = access.households(state, viewer)
  HouseholdList { households: households.map(((id, household)) => view(viewer, id, household)) }
}

fn create(caller: SignedIn<Text>, request: Request, form: HouseholdForm) -> Response {
  household = form.household()
  database.write(request, caller, (state, tx) => {
    viewer = access.parents_for(state, tx)
    id = tx.new_id()
    state.households.insert(viewer.key(id), viewer.own(household))
    Created(view(viewer, id, household)).respond()
  })
}

fn update(caller: SignedIn<Text>, request: Request, id: Str, form: HouseholdForm) -> Response {
  household = form.household()
  database.write(request, caller, (state, tx) => {
    viewer = access.parents_for(state, tx)
    _ = access.household(state, viewer, id)
    state.households.put(viewer.key(id), viewer.own(household))
    http.json_of(200, view(viewer, id, household))
  })
}

fn delete(caller: SignedIn<Text>, request: Request, id: Str) -> Response {
  database.write(request, caller, (state, tx) => {
    viewer = access.parents_for(state, tx)
    _ = access.household(state, viewer, id)
    revoke_key(edit state, edit tx, viewer.party(), id)
    state.households.remove(viewer.key(id))
    state.picks.remove(viewer.key(id))
    http.empty(204)
  })
}

// Gives a household the key that its people sign in with, in place of any that it had.
fn issue_key(caller: SignedIn<Text>, request: Request, id: Str) -> Response {
  database.write(request, caller, (state, tx) => {
    viewer = access.parents_for(state, tx)
    _ = access.household(state, viewer, id)
    revoke_key(edit state, edit tx, viewer.party(), id)
    token = auth.new_token()
    key = api_keys.add(edit tx, caller, "guests", token, rights: :team(id))
    state.guests.insert(access.caller_id_of(key), Guest { party: viewer.party(), household: id })
    http.json(201, json.object().put("household", id).finish()).with_token("key", token)
  })
}

// Ends a household's key, if it has one. To server/api_keys, each household is a team.
pub fn revoke_key(edit state: State, edit tx: Tx, party: Str, household_id: Str) {
  (caller_id, _) = state.guests.find(it => it.household, (party, household_id)) else return
  state.guests.remove(caller_id)
  api_keys.revoke_team_keys(edit tx, household_id)
}
