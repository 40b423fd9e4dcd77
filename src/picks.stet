// The routes by which the parents pin and veto pictures for one household.
import error
import json { Json }
import server/http { Request, Response, SignedIn }
import server/verbs { Verbs }
import ./access { Viewer }
import ./photos { unknown_photo }
import ./state { database, max_picks, Picks, State }

// Room for every id in the largest pool, twice, so that too long a list gets 400 and not 413.
const max_form_bytes = 1 << 20

pub fn add_routes(edit router: http.Router<Text>) {
  router.read("GET /households/:id/picks", show)
  router.with(http.Options { max_body: max_form_bytes }, group => {
    group.write("PUT /households/:id/picks", update)
  })
}

pub type PhotoIds = List<Text> where it.size <= max_picks

// A list that's left out stays as it is.
pub data PicksForm { pinned: PhotoIds?, vetoed: PhotoIds? }
PicksForm is Json { null_is_none = false }

pub data PicksView is Json { pinned: List<Text>, vetoed: List<Text> }

pub fn view(picks: Picks) -> PicksView {
  PicksView { pinned: picks.pinned, vetoed: picks.vetoed.keys() }
}

fn show(caller: SignedIn<Text>, request: Request, id: Str) -> PicksView {
  database.read(request, state => view(picks_for(state, access.viewer_for(state, caller), id)))
}

pub fn picks_for(state: State, viewer: Viewer, id: Str) -> Picks {
  claim fails == (viewer.is_guest() or not state.households.has(viewer.key(id)))
  claim if succeeds { identical(result, access.stored_picks(state, viewer, id)) }

  access.refuse_guests(viewer)
  _ = access.household(state, viewer, id)
  access.picks(state, viewer, id)
}

fn update(caller: SignedIn<Text>, request: Request, id: Str, form: PicksForm) -> Response {
  database.write(request, caller, (state, tx) => {
    viewer = access.parents_for(state, tx)
    tx.allow_when_full()  // Guests who have filled the disk mustn't keep a photo from being vetoed.
    save(edit state, viewer, id, form)
    http.json_of(200, view(access.picks(state, viewer, id)))
  })
}

spec fn may_pick(state: State, viewer: Viewer, household_id: Str, photo: Text) -> Bool {
  state.photos.row(viewer.key(photo)) is not none
    or access.stored_picks(state, viewer, household_id).pinned.has(photo)
    or access.is_stored_as_vetoed(state, viewer, photo, household_id)
}

pub fn save(edit state: State, viewer: Viewer, id: Str, form: PicksForm) {
  spec was = access.stored_picks(old state, viewer, id)
  spec picked = (form.pinned else was.pinned) + (form.vetoed else was.vetoed.keys())
  claim succeeds
    == (not viewer.is_guest()
      and state.households.has(viewer.key(id))
      and picked.all_distinct(photo => photo)
      and every photo in picked { may_pick(old state, viewer, id, photo) })
  claim if succeeds {
    access.stored_picks(state, viewer, id).pinned == (form.pinned else was.pinned)
      and access.stored_picks(state, viewer, id).deferred_cover
        == if form.pinned is none { was.deferred_cover } else { none }
  }

  claim if succeeds {
    every photo: Text {
      access.is_stored_as_vetoed(state, viewer, photo, id) == match form.vetoed {
        some(sent) => sent.has(photo)
        none => was.vetoed.has(photo)
      }
    }
  }

  claim if fails { identical(state, old state) }
  claim state.picks.differs_only_at(old state.picks, viewer.key(id))
  claim identical(state, State { ..old state, picks: state.picks })

  earlier = picks_for(state, viewer, id)
  pinned = form.pinned else earlier.pinned
  vetoed = form.vetoed else earlier.vetoed.keys()
  ids = pinned + vetoed
  if Set.of(ids).size < ids.size {
    fail error.bad_request("A photo can be picked only once.", code: "repeated_photo")
  }

  // A deleted photo can stay picked, or changing any other pick would lift its veto.
  were_picked = Set.of(earlier.pinned + earlier.vetoed.keys())
  if not ids.all(photo => state.photos.has(viewer.key(photo)) or were_picked.has(photo)) {
    fail unknown_photo()
  }

  deferred_cover = if form.pinned is none { earlier.deferred_cover } else { none }
  picks = Picks { pinned, vetoed: Set.of(vetoed), deferred_cover }
  state.picks.put(viewer.key(id), viewer.own(picks))
}
