// The routes that show each household's thank-you selection.
import json { Json }
import server/http { Request, SignedIn }
import server/verbs { Verbs }
import ./access { Viewer }
import ./balance
import ./details { Rating }
import ./pool { Picture }
import ./selection
import ./state { database, Household, KeyMoment, Picks, State }
import ./unmet { UnmetWish }

pub fn add_routes(edit router: http.Router<Text>) {
  router.with(access.open_to_guests, group => group.read("GET /households/:id/selection", show))
  router.read("GET /selections", list)
}

pub data ThankYou is Json {
  household: Text,
  name: Text,
  cover: Text?,
  pictures: List<Chosen>,
  unmet: List<UnmetWish>?,
}

pub data Chosen {
  id: Text,
  taken_at: Moment,
  rating: Rating,
  burst: Int,
  shows_household: Bool,
  moment: Text?,
}

// Whether the selection keeps the spec's rules for the stored rows. `pictures` is the party's pool.
spec fn keeps_rules(state: State, viewer: Viewer, thanks: ThankYou, pictures: [Picture]) -> Bool {
  household = access.stored_household(state, viewer, thanks.household) else return false
  thanks.pictures.size <= household.count
    and (every sent in thanks.pictures {
      access.stored_photo(state, viewer, sent.id) is not none
        and access.may_get(state, viewer, sent.id, thanks.household)
        and any picture in pictures {
          picture.id == sent.id
            and picture.taken_at == sent.taken_at
            and picture.burst == sent.burst
        }
    })
    and (every j in 0..thanks.pictures.size {
      every i in 0..j {
        are_apart(state, viewer, thanks.pictures[i], thanks.pictures[j])
      }
    })
    and if any id: Text {
      shows(state, viewer, id, thanks.household)
        and access.may_get(state, viewer, id, thanks.household)
    } {
      any sent in thanks.pictures { shows(state, viewer, sent.id, thanks.household) }
    }
}

// Whether the selection names the party's cover if it has that picture, and otherwise names none.
spec fn names_cover(thanks: ThankYou, cover: Text?) -> Bool {
  if any sent in thanks.pictures { cover == sent.id } {
    thanks.cover == cover
  } else {
    thanks.cover is none
  }
}

spec fn shows(state: State, viewer: Viewer, photo_id: Str, household: Str) -> Bool {
  access.stored_photo(state, viewer, photo_id) is some(photo) and pool.is_pictured(photo, household)
}

// Two pictures of a selection are of different bursts, so they're never the same photo, or two
// rapid shots.
spec fn are_apart(state: State, viewer: Viewer, one: Chosen, other: Chosen) -> Bool {
  one.burst != other.burst
    and one.id != other.id
    and not pool.is_rapid(
      state,
      viewer,
      min(one.taken_at, other.taken_at),
      max(one.taken_at, other.taken_at),
    )
}

// Whether it has every wish that the household misses among the party's photos, and only those.
spec fn is_explained(
  state: State,
  viewer: Viewer,
  thanks: ThankYou,
  pictures: [Picture],
  moments: [(Text, KeyMoment)],
) -> Bool {
  household = access.stored_household(state, viewer, thanks.household) else return false
  listed = thanks.unmet else return false
  unmet.is_full_account(
    listed,
    pictures,
    positions(thanks.pictures, pictures),
    access.stored_cover(state, viewer),
    thanks.household,
    household,
    access.stored_picks(state, viewer, thanks.household),
    moments,
  )
    and every entry in listed {
      if entry.reason is :selection_full { thanks.pictures.size == household.count }
    }
}

fn show(caller: SignedIn<Text>, request: Request, id: Str) -> ThankYou {
  database.read(request, state => selection_for(state, access.viewer_for(state, caller), id))
}

pub fn selection_for(state: State, viewer: Viewer, id: Str) -> ThankYou {
  claim fails
    == (not state.households.has(viewer.key(id)) or (viewer.is_guest() and viewer.sender() != id))
  claim if succeeds {
    result.household == id and keeps_rules(state, viewer, result, pool.load(state, viewer))
  }

  claim if succeeds { names_cover(result, access.stored_cover(state, viewer)) }
  claim if succeeds {
    if viewer.is_guest() {
      result.unmet is none
    } else {
      is_explained(state, viewer, result, pool.load(state, viewer), ranked_moments(state, viewer))
    }
  }

  household = access.household(state, viewer, id)
  (picks, cover) = (access.picks(state, viewer, id), access.cover(state, viewer))
  var thanks =
    thank(pool.load(state, viewer), ranked_moments(state, viewer), cover, id, household, picks)

  // The explanations would tell a guest that the parents hid or vetoed the pictures of them.
  if viewer.is_guest() { thanks.unmet = none }
  thanks
}

data ThankYouList is Json { selections: List<ThankYou> }

fn list(caller: SignedIn<Text>, request: Request) -> ThankYouList {
  database.read(request, state => ThankYouList {
    selections: all_selections(state, access.viewer_for(state, caller)),
  })
}

pub fn all_selections(state: State, viewer: Viewer) -> List<ThankYou> {
  claim every thanks in result { keeps_rules(state, viewer, thanks, pool.load(state, viewer)) }
  claim every thanks in result { names_cover(thanks, access.stored_cover(state, viewer)) }
  claim every thanks in result {
    is_explained(state, viewer, thanks, pool.load(state, viewer), ranked_moments(state, viewer))
  }

  claim every id: Text {
    if state.households.row(viewer.key(id)) is not none {
      any thanks in result { thanks.household == id }
    }
  }

  (pictures, moments) = (pool.load(state, viewer), ranked_moments(state, viewer))
  cover = access.cover(state, viewer)
  access.households(state, viewer).map(((id, household)) => {
    thanks = thank(pictures, moments, cover, id, household, access.picks(state, viewer, id))
    prove every j in 0..thanks.pictures.size {
      every i in 0..j {
        are_apart(state, viewer, thanks.pictures[i], thanks.pictures[j])
      }
    }

    prove keeps_rules(state, viewer, thanks, pictures)
    thanks
  })
}

// The most important first, and then the earliest.
fn ranked_moments(state: State, viewer: Viewer) -> List<(Text, KeyMoment)> {
  claim is_permutation(result, access.moments(state, viewer))
  claim every j in 0..result.size {
    every i in 0..j {
      result[i].1.importance > result[j].1.importance
        or (result[i].1.importance == result[j].1.importance
          and result[i].1.starts <= result[j].1.starts)
    }
  }

  access.moments(state, viewer).sorted_by(((_, moment)) => (-moment.importance, moment.starts))
}

// Where in the pool each picture that's sent is.
spec fn positions(sent: [Chosen], pictures: [Picture]) -> [Int] {
  sent.map(one => pictures.find_where(picture => picture.id == one.id) else 0)
}

fn thank(
  pictures: [Picture],
  moments: [(Text, KeyMoment)],
  cover: Text?,
  id: Str,
  household: Household,
  picks: Picks,
) -> ThankYou {
  proved require pictures.all_distinct(picture => picture.id)
  claim result.household == id
  claim names_cover(result, cover)

  // These carry the selection's rules through to the reply.
  claim result.pictures.size <= household.count
  claim every j in 0..result.pictures.size {
    every i in 0..j { result.pictures[i].burst != result.pictures[j].burst }
  }

  claim every sent in result.pictures {
    any picture in pictures {
      picture.id == sent.id
        and picture.taken_at == sent.taken_at
        and picture.burst == sent.burst
        and picture.moment == sent.moment
        and picture.is_eligible(picks.vetoed)
        and picture.households.has(id) == sent.shows_household
    }
  }

  claim if any picture in pictures {
    picture.is_eligible(picks.vetoed) and picture.households.has(id)
  } {
    any sent in result.pictures { sent.shows_household }
  }

  claim result.unmet is some(listed)
    and unmet.is_full_account(
      listed,
      pictures,
      positions(result.pictures, pictures),
      cover,
      id,
      household,
      picks,
      moments,
    )
  claim result.unmet is some(listed) and every entry in listed {
    if entry.reason is :selection_full { result.pictures.size == household.count }
  }

  Household { name, count, own_pictures } = household
  wishes = balance.Wishes {
    household: id,
    count,
    own_pictures,
    moments: moments.map(moment => moment.0),
    picks,
    cover,
  }

  proposal = balance.propose(pictures, wishes)
  chosen = selection.assemble(pictures, id, count, picks.vetoed, proposal).sorted()
  sent = chosen.map(at => view(pictures[at], id))
  prove positions(sent, pictures) == chosen
  ThankYou {
    household: id,
    name,
    cover: if sent.any(picture => cover == picture.id) { cover } else { none },
    pictures: sent,
    unmet: unmet.list(pictures, chosen, cover, id, household, picks, moments),
  }
}

fn view(picture: Picture, household: Str) -> Chosen {
  Picture { id, taken_at, rating, burst, moment, households, .. } = picture
  Chosen { id, taken_at, rating, burst, moment, shows_household: households.has(household) }
}
