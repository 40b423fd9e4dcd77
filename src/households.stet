// The routes for the households that came to the party.
import error
import json { Json }
import server/http { Created, Reply, Request, Response, SignedIn }
import server/verbs { Verbs }
import ./access
import ./state { database, Count, Household, Name }

pub fn add_routes(edit router: http.Router<Text>) {
  router.read("GET /households", list)
  router.write("POST /households", create)
}

data HouseholdForm is Json { name: Name, count: Count = 8, own_pictures: Count? = none }

fn HouseholdForm.household(self) -> Household {
  own_pictures = @own_pictures else @count.ceil_div(2)
  if own_pictures > @count {
    fail error.bad_request("own_pictures can't be more than count.", code: "over_count")
  }

  Household { name: @name, count: @count, own_pictures }
}

data HouseholdView is Json { id: Text, name: Text, count: Int, own_pictures: Int }
data HouseholdList is Json { households: List<HouseholdView> }

fn view(id: Str, household: Household) -> HouseholdView {
  Household { name, count, own_pictures } = household
  HouseholdView { id, name, count, own_pictures }
}

fn list(caller: SignedIn<Text>, request: Request) -> HouseholdList {
  database.read(request, state => {
    households = access.households(state, access.viewer_for(caller))
    HouseholdList { households: households.map(((id, household)) => view(id, household)) }
  })
}

fn create(caller: SignedIn<Text>, request: Request, form: HouseholdForm) -> Response {
  household = form.household()
  database.write(request, caller, (state, tx) => {
    viewer = access.viewer_for(caller)
    id = tx.new_id()
    state.households.insert(viewer.key(id), viewer.own(household))
    Created(view(id, household)).respond()
  })
}
