// The routes by which the parents name one photo for the front of every thank-you card.
import error
import json { Json }
import server/http { Request, Response, SignedIn }
import server/verbs { Verbs }
import ./access { Viewer }
import ./photos { unknown_photo }
import ./state { Cover, database, State }

pub fn add_routes(edit router: http.Router<Text>) {
  router.read("GET /cover", show)
  router.write("PUT /cover", update)
  router.write("DELETE /cover", clear)
}

data CoverForm is Json { photo: Text }

fn show(caller: SignedIn<Text>, request: Request) -> CoverForm {
  database.read(request, state => CoverForm {
    photo: cover_for(state, access.viewer_for(state, caller)),
  })
}

pub fn cover_for(state: State, viewer: Viewer) -> Text {
  claim fails == (viewer.is_guest() or access.stored_cover(state, viewer) is none)
  claim if succeeds { access.stored_cover(state, viewer) == result }

  access.refuse_guests(viewer)
  error.found(access.cover(state, viewer))
}

fn update(caller: SignedIn<Text>, request: Request, form: CoverForm) -> Response {
  database.write(request, caller, (state, tx) => {
    viewer = access.parents_for(state, tx)
    save(edit state, viewer, form.photo)
    http.json_of(200, form)
  })
}

fn save(edit state: State, viewer: Viewer, photo: Str) {
  claim succeeds == state.photos.has(viewer.key(photo))
  claim if succeeds { access.stored_cover(state, viewer) == photo }
  claim if fails { identical(state, old state) }
  claim state.covers.differs_only_at(old state.covers, viewer.party())
  claim identical(state, State { ..old state, covers: state.covers })

  if not state.photos.has(viewer.key(photo)) { fail unknown_photo() }

  state.covers.put(viewer.party(), viewer.own(Cover { photo }))
}

fn clear(caller: SignedIn<Text>, request: Request) -> Response {
  database.write(request, caller, (state, tx) => {
    viewer = access.parents_for(state, tx)
    state.covers.remove(viewer.party())
    http.empty(204)
  })
}
