// The routes for the party's key moments, such as the doljabi, when the baby chooses an object.
import error
import json { Json }
import server/http { Created, Reply, Request, Response, SignedIn }
import server/verbs { Verbs }
import ./access { Viewer }
import ./state { database, Importance, KeyMoment, Name, SentTime, State }

pub fn add_routes(edit router: http.Router<Text>) {
  router.with(access.open_to_guests, group => group.read("GET /moments", list))
  router.write("POST /moments", create)
  router.write("PUT /moments/:id", update)
  router.write("DELETE /moments/:id", delete)
}

data MomentForm is Json { name: Name, starts: SentTime, ends: SentTime, importance: Importance = 3 }

fn MomentForm.key_moment(self) -> KeyMoment {
  if @ends <= @starts {
    fail error.bad_request("A moment has to end after it starts.", code: "empty_moment")
  }

  KeyMoment { name: @name, starts: @starts, ends: @ends, importance: @importance }
}

pub data MomentView is Json { id: Text, name: Text, starts: Moment, ends: Moment, importance: Int }
pub data MomentList is Json { moments: List<MomentView> }

fn view(id: Str, moment: KeyMoment) -> MomentView {
  KeyMoment { name, starts, ends, importance } = moment
  MomentView { id, name, starts, ends, importance }
}

fn list(caller: SignedIn<Text>, request: Request) -> MomentList {
  database.read(request, state => list_for(state, access.viewer_for(state, caller)))
}

pub fn list_for(state: State, viewer: Viewer) -> MomentList {
  moments = access.moments(state, viewer).map(((id, moment)) => view(id, moment))
  MomentList { moments: moments.sorted_by(moment => moment.starts) }
}

fn create(caller: SignedIn<Text>, request: Request, form: MomentForm) -> Response {
  moment = form.key_moment()
  database.write(request, caller, (state, tx) => {
    viewer = access.parents_for(state, tx)
    id = tx.new_id()
    save(edit state, viewer, id, moment)
    Created(view(id, moment)).respond()
  })
}

fn update(caller: SignedIn<Text>, request: Request, id: Str, form: MomentForm) -> Response {
  moment = form.key_moment()
  database.write(request, caller, (state, tx) => {
    viewer = access.parents_for(state, tx)
    if not state.moments.has(viewer.key(id)) { fail error.not_found() }
    save(edit state, viewer, id, moment)
    http.json_of(200, view(id, moment))
  })
}

// Moments may not overlap, so that a photo is of one moment at most.
fn save(edit state: State, viewer: Viewer, id: Str, moment: KeyMoment) {
  claim if succeeds {
    every other_id: Text {
      if other_id != id and state.moments.row(viewer.key(other_id)) is not none {
        access.stored_moment(state, viewer, other_id) is some(other)
          and (other.ends <= moment.starts or moment.ends <= other.starts)
      }
    }
  }

  overlaps = access.moments(state, viewer).any(
    ((other_id, other)) => other_id != id
      and other.starts < moment.ends
      and moment.starts < other.ends
  )
  if overlaps {
    fail error.conflict("Another key moment takes up part of that time.", code: "overlap")
  }

  state.moments.put(viewer.key(id), viewer.own(moment))
}

fn delete(caller: SignedIn<Text>, request: Request, id: Str) -> Response {
  database.write(request, caller, (state, tx) => {
    key = access.parents_for(state, tx).key(id)
    if not state.moments.has(key) { fail error.not_found() }
    state.moments.remove(key)
    http.empty(204)
  })
}
