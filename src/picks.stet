// The routes by which the parents pin and veto pictures for one household.
import error
import json { Json }
import server/http { Request, Response, SignedIn }
import server/verbs { Verbs }
import ./access { Viewer }
import ./photos { unknown_photo }
import ./state { database, max_picks, Picks, State }
import ./thanks

// Room for every id in the largest pool, twice, so that too long a list gets 400 and not 413.
const max_form_bytes = 1 << 20

pub fn add_routes(edit router: http.Router<Text>) {
  router.read("GET /households/:id/picks", show)
  router.with(http.Options { max_body: max_form_bytes }, group => {
    group.write("PUT /households/:id/picks", update)
  })

  router.write("POST /households/:id/picks/keep", keep)
}

type PhotoIds = List<Text> where it.size <= max_picks

// A list that's left out stays as it is.
data PicksForm { pinned: PhotoIds?, vetoed: PhotoIds? }
PicksForm is Json { null_is_none = false }

data PicksView is Json { pinned: List<Text>, vetoed: List<Text> }

fn view(picks: Picks) -> PicksView {
  PicksView { pinned: picks.pinned, vetoed: picks.vetoed.keys() }
}

fn show(caller: SignedIn<Text>, request: Request, id: Str) -> PicksView {
  database.read(request, state => view(picks_for(state, access.viewer_for(state, caller), id)))
}

pub fn picks_for(state: State, viewer: Viewer, id: Str) -> Picks {
  claim fails == (viewer.is_guest() or not state.households.has(viewer.key(id)))
  claim if succeeds { identical(result, access.stored_picks(state, viewer, id)) }

  access.refuse_guests(viewer)
  _ = access.household(state, viewer, id)
  access.picks(state, viewer, id)
}

fn update(caller: SignedIn<Text>, request: Request, id: Str, form: PicksForm) -> Response {
  database.write(request, caller, (state, tx) => {
    viewer = access.parents_for(state, tx)
    tx.allow_when_full()  // Guests who have filled the disk mustn't keep a photo from being vetoed.
    save(edit state, viewer, id, form)
    http.json_of(200, view(access.picks(state, viewer, id)))
  })
}

spec fn may_pick(state: State, viewer: Viewer, household: Str, photo: Text) -> Bool {
  state.photos.row(viewer.key(photo)) is not none
    or access.stored_picks(state, viewer, household).pinned.has(photo)
    or access.is_stored_as_vetoed(state, viewer, photo, household)
}

fn save(edit state: State, viewer: Viewer, id: Str, form: PicksForm) {
  spec was = access.stored_picks(old state, viewer, id)
  spec picked = (form.pinned else was.pinned) + (form.vetoed else was.vetoed.keys())
  claim succeeds
    == (not viewer.is_guest()
      and state.households.has(viewer.key(id))
      and picked.all_distinct(photo => photo)
      and every photo in picked { may_pick(old state, viewer, id, photo) })
  claim if succeeds {
    access.stored_picks(state, viewer, id).pinned == (form.pinned else was.pinned)
      and access.stored_picks(state, viewer, id).deferred_cover
        == if form.pinned is none { was.deferred_cover } else { none }
  }

  claim if succeeds {
    every photo: Text {
      access.is_stored_as_vetoed(state, viewer, photo, id) == match form.vetoed {
        some(sent) => sent.has(photo)
        none => was.vetoed.has(photo)
      }
    }
  }

  claim if fails { identical(state, old state) }
  claim state.picks.differs_only_at(old state.picks, viewer.key(id))
  claim identical(state, State { ..old state, picks: state.picks })

  earlier = picks_for(state, viewer, id)
  pinned = form.pinned else earlier.pinned
  vetoed = form.vetoed else earlier.vetoed.keys()
  photos = pinned + vetoed
  if Set.of(photos).size < photos.size {
    fail error.bad_request("A photo can be picked only once.", code: "repeated_photo")
  }

  // A deleted photo can stay picked, or changing any other pick would lift its veto.
  were_picked = Set.of(earlier.pinned + earlier.vetoed.keys())
  if not photos.all(photo => state.photos.has(viewer.key(photo)) or were_picked.has(photo)) {
    fail unknown_photo()
  }

  deferred_cover = if form.pinned is none { earlier.deferred_cover } else { none }
  picks = Picks { pinned, vetoed: Set.of(vetoed), deferred_cover }
  state.picks.put(viewer.key(id), viewer.own(picks))
}

// The selection is worked out inside the change, so that no upload or veto can come in between.
fn keep(caller: SignedIn<Text>, request: Request, id: Str) -> Response {
  database.write(request, caller, (state, tx) => {
    viewer = access.parents_for(state, tx)
    picks = with_selection_pinned(state, viewer, id)
    state.picks.put(viewer.key(id), viewer.own(picks))
    http.json_of(200, view(picks))
  })
}

fn with_selection_pinned(state: State, viewer: Viewer, id: Str) -> Picks {
  claim fails == (viewer.is_guest() or not state.households.has(viewer.key(id)))
  claim if succeeds {
    identical(result.vetoed, access.stored_picks(state, viewer, id).vetoed)
  }

  claim if succeeds {
    is_permutation(
      result.pinned,
      thanks.selection_for(state, viewer, id).pictures.map(sent => sent.id).filter(photo => {
        access.stored_cover(state, viewer) != photo
          or access.stored_picks(state, viewer, id).pinned.has(photo)
      }),
    )
  }

  // Being the cover never earns a photo a pin, which would keep it on the card once it's replaced.
  claim if succeeds and access.stored_cover(state, viewer) is some(cover) {
    not result.pinned.has(cover) or access.stored_picks(state, viewer, id).pinned.has(cover)
  }

  claim if succeeds {
    result.deferred_cover
      == if access.stored_cover(state, viewer) is some(cover)
          and thanks.may_get(state, viewer, cover, id)
          and thanks.selection_for(state, viewer, id).cover is none {
            some(cover)
          } else {
            none
          }
  }

  Picks { pinned, vetoed, .. } = picks_for(state, viewer, id)
  cover = access.cover(state, viewer)
  selected = thanks.selection_for(state, viewer, id).pictures.map(picture => picture.id)
  to_pin = selected.filter(photo => cover != photo or pinned.has(photo))
  lacks_eligible_cover = cover is some(photo)
    and not selected.has(photo)
    and not access.is_hidden(state, viewer, photo)
    and not vetoed.has(photo)
  Picks {
    pinned: to_pin.sorted_by(photo => pinned.find(photo) else pinned.size),
    vetoed,
    deferred_cover: if lacks_eligible_cover { cover } else { none },
  }
}
