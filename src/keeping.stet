// The route by which the parents keep a household's selection, so that later uploads don't displace
// its pictures.
import server/http { Request, Response, SignedIn }
import server/verbs { Verbs }
import ./access { Viewer }
import ./picks
import ./state { database, Picks, State }
import ./thanks

pub fn add_routes(edit router: http.Router<Text>) {
  router.write("POST /households/:id/picks/keep", keep)
}

// The selection is worked out inside the change, so that no upload or veto can come in between.
fn keep(caller: SignedIn<Text>, request: Request, id: Str) -> Response {
  database.write(request, caller, (state, tx) => {
    viewer = access.parents_for(state, tx)
    kept = picks_after_keeping(state, viewer, id)
    state.picks.put(viewer.key(id), viewer.own(kept))
    http.json_of(200, picks.view(kept))
  })
}

fn picks_after_keeping(state: State, viewer: Viewer, id: Str) -> Picks {
  claim fails == (viewer.is_guest() or not state.households.has(viewer.key(id)))
  claim if succeeds {
    identical(result.vetoed, access.stored_picks(state, viewer, id).vetoed)
  }

  claim if succeeds {
    is_permutation(
      result.pinned,
      thanks.selection_for(state, viewer, id).pictures.map(sent => sent.id).filter(photo => {
        access.stored_cover(state, viewer) != photo
          or access.stored_picks(state, viewer, id).pinned.has(photo)
      }),
    )
  }

  // Being the cover never earns a photo a pin, which would keep it on the card once it's replaced.
  claim if succeeds and access.stored_cover(state, viewer) is some(cover) {
    not result.pinned.has(cover) or access.stored_picks(state, viewer, id).pinned.has(cover)
  }

  claim if succeeds {
    result.deferred_cover
      == if access.stored_cover(state, viewer) is some(cover)
          and access.may_get(state, viewer, cover, id)
          and thanks.selection_for(state, viewer, id).cover is none {
            some(cover)
          } else {
            none
          }
  }

  Picks { pinned, vetoed, .. } = picks.picks_for(state, viewer, id)
  selected = thanks.selection_for(state, viewer, id).pictures.map(picture => picture.id)
  Picks {
    pinned: pins_to_keep(selected, pinned, access.cover(state, viewer)),
    vetoed,
    deferred_cover: cover_to_defer(state, viewer, id, selected),
  }
}

// The selected photos that were already pinned, in the pins' order, and then the others except the
// cover.
fn pins_to_keep(selected: [Text], pinned: [Text], cover: Text?) -> List<Text> {
  selected
    .filter(photo => cover != photo or pinned.has(photo))
    .sorted_by(photo => pinned.find(photo) else pinned.size)
}

// The party's cover, if it's eligible for the household and their selection lacks it.
fn cover_to_defer(state: State, viewer: Viewer, household_id: Str, selected: [Text]) -> Text? {
  cover = try access.cover(state, viewer)
  if selected.has(cover) or not access.is_eligible(state, viewer, cover, household_id) {
    return none
  }

  cover
}
