// Proves that no GET gives away what its caller may not see: anything of another party, or to a
// guest, another household's share. Nor does what a household gets depend on another's picks.
// Nothing calls this code.
//
// Each function makes one route's reply from two States that differ only in such secrets, and
// claims that the replies are the same. Add one for each new GET.
import error
import ./access { Viewer }
import ./covers { cover_for }
import ./households
import ./moments
import ./photos { photos_for }
import ./picks { picks_for }
import ./pool
import ./state { State }
import ./thanks

// Whether the States agree on all that the viewer may learn of, apart from picks. They may differ
// in anything else.
spec fn look_alike(a: State, b: State, viewer: Viewer) -> Bool {
  party = viewer.party()
  identical(a.settings.row(party), b.settings.row(party))
    and identical(a.covers.row(party), b.covers.row(party))
    and (every id: Text {
      identical(a.photos.row((party, id)), b.photos.row((party, id)))
    })
    and (every id: Text {
      identical(a.hidden.row((party, id)), b.hidden.row((party, id)))
    })
    and (every id: Text {
      identical(a.moments.row((party, id)), b.moments.row((party, id)))
    })
    and every id: Text {
      if viewer.is_guest() and viewer.sender() != id {
        a.households.has((party, id)) == b.households.has((party, id))
          and access.stored_household(a, viewer, id)?.name
            == access.stored_household(b, viewer, id)?.name
      } else {
        identical(a.households.row((party, id)), b.households.row((party, id)))
      }
    }
}

spec fn picks_alike(a: State, b: State, viewer: Viewer, household: Str) -> Bool {
  identical(a.picks.row((viewer.party(), household)), b.picks.row((viewer.party(), household)))
}

type Outcome<T> = replied(T) | refused(error.Error)

fn outcome<T>(reply: fn() -> T fails error.Error) -> Outcome<T> {
  :replied(reply() catch refusal { return :refused(refusal) })
}

pub fn get_settings(a: State, b: State, viewer: Viewer) -> ProofOnly<Bool> fails nothing {
  proved require look_alike(a, b, viewer)
  claim result

  (one, other) = (access.settings(a, viewer), access.settings(b, viewer))
  proof_only(identical(one, other))
}

pub fn get_cover(a: State, b: State, viewer: Viewer) -> ProofOnly<Bool> fails nothing {
  proved require look_alike(a, b, viewer)
  claim result

  one = outcome(() => cover_for(a, viewer))
  other = outcome(() => cover_for(b, viewer))
  proof_only(identical(one, other))
}

pub fn get_photo(a: State, b: State, viewer: Viewer, id: Str) -> ProofOnly<Bool> fails nothing {
  proved require look_alike(a, b, viewer)
  proved require if viewer.is_guest() { picks_alike(a, b, viewer, viewer.sender()) }
  claim result

  one = outcome(() => access.photo_to_send(a, viewer, id))
  other = outcome(() => access.photo_to_send(b, viewer, id))
  proof_only(identical(one, other))
}

pub fn get_moments(a: State, b: State, viewer: Viewer) -> ProofOnly<Bool> fails nothing {
  proved require look_alike(a, b, viewer)
  claim result

  rows_agree(a, b, viewer)
  (one, other) = (moments.list_for(a, viewer), moments.list_for(b, viewer))
  proof_only(identical(one, other))
}

pub fn get_households(a: State, b: State, viewer: Viewer) -> ProofOnly<Bool> fails nothing {
  proved require look_alike(a, b, viewer)
  claim result

  rows_agree(a, b, viewer)
  (one, other) = (households.list_for(a, viewer), households.list_for(b, viewer))
  proof_only(identical(one, other))
}

pub fn get_picks(a: State, b: State, viewer: Viewer, id: Str) -> ProofOnly<Bool> fails nothing {
  proved require look_alike(a, b, viewer) and (viewer.is_guest() or picks_alike(a, b, viewer, id))
  claim result

  one = outcome(() => picks_for(a, viewer, id))
  other = outcome(() => picks_for(b, viewer, id))
  proof_only(identical(one, other))
}

pub fn get_photos(a: State, b: State, viewer: Viewer, sender: Text?) -> ProofOnly<Bool>
    fails nothing {
  proved require look_alike(a, b, viewer)
  claim result

  rows_agree(a, b, viewer)
  one = outcome(() => photos_for(a, viewer, sender))
  other = outcome(() => photos_for(b, viewer, sender))
  proof_only(identical(one, other))
}

pub fn get_selection(a: State, b: State, viewer: Viewer, id: Str) -> ProofOnly<Bool> fails nothing {
  proved require look_alike(a, b, viewer)
  proved require if not viewer.is_guest() or viewer.sender() == id { picks_alike(a, b, viewer, id) }
  claim result

  rows_agree(a, b, viewer)
  one = outcome(() => thanks.selection_for(a, viewer, id))
  other = outcome(() => thanks.selection_for(b, viewer, id))

  // Whoever gets a reply may ask about this household, so its picks agree too. The proof takes a
  // long search without this step.
  prove if one is :replied(_) {
    identical(access.stored_picks(a, viewer, id), access.stored_picks(b, viewer, id))
  }

  proof_only(identical(one, other))
}

// Guests can't use this route.
pub fn get_selections(a: State, b: State, viewer: Viewer) -> ProofOnly<Bool> fails nothing {
  proved require look_alike(a, b, viewer) and not viewer.is_guest()
  proved require every id: Text { picks_alike(a, b, viewer, id) }
  claim result

  rows_agree(a, b, viewer)
  (one, other) = (thanks.all_selections(a, viewer), thanks.all_selections(b, viewer))

  // Each household's wishes agree, and so its selection does.
  prove one.size == other.size
  prove every id: Text {
    identical(access.stored_picks(a, viewer, id), access.stored_picks(b, viewer, id))
  }

  prove identical(access.stored_cover(a, viewer), access.stored_cover(b, viewer))
  prove every at in 0..one.size { identical(one[at], other[at]) }
  proof_only(identical(one, other))
}

// A walk of either State finds the same rows in the same order.
fn rows_agree(a: State, b: State, viewer: Viewer) {
  proved require look_alike(a, b, viewer)
  claim identical(access.cover(a, viewer), access.cover(b, viewer))
  claim identical(access.moments(a, viewer), access.moments(b, viewer))
  claim identical(
    access.households(a, viewer).map(found => found.0),
    access.households(b, viewer).map(found => found.0),
  )
  claim viewer.is_guest() or identical(access.households(a, viewer), access.households(b, viewer))
  claim identical(pool.load(a, viewer), pool.load(b, viewer))

  (photos_a, photos_b) = (access.photo_ids(a, viewer), access.photo_ids(b, viewer))
  proof same_members_sorted(photos_a, photos_b, (one, other) => one < other)
  (moments_a, moments_b) = (access.moments(a, viewer), access.moments(b, viewer))
  proof same_members_sorted(moments_a, moments_b, (one, other) => one.0 < other.0)
  ids_a = access.households(a, viewer).map(found => found.0)
  ids_b = access.households(b, viewer).map(found => found.0)
  proof same_members_sorted(ids_a, ids_b, (one, other) => one < other)

  // The pools agree because all that they're made from does.
  (described_a, described_b) = (pool.describe_all(a, viewer), pool.describe_all(b, viewer))
  prove every at in 0..described_a.size { identical(described_a[at], described_b[at]) }
  prove identical(described_a, described_b)
  _ = (pool.load(a, viewer), pool.load(b, viewer))
}
