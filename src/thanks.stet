// The routes that show each household's thank-you selection.
import json { Json }
import server/http { Request, SignedIn }
import server/verbs { Verbs }
import ./access { Viewer }
import ./balance
import ./details { Rating }
import ./pool { Picture }
import ./selection
import ./state { database, Household, KeyMoment, State }
import ./unmet { UnmetWish }
import ./wishes { Wishes }

pub fn add_routes(edit router: http.Router<Text>) {
  router.with(access.open_to_guests, group => group.read("GET /households/:id/selection", show))
  router.read("GET /selections", list)
}

pub data ThankYou is Json {
  household: Text,
  name: Text,
  cover: Text?,
  pictures: List<Chosen>,
  unmet: List<UnmetWish>?,
}

pub data Chosen {
  id: Text,
  taken_at: Moment,
  rating: Rating,
  burst: Int,
  shows_household: Bool,
  moment: Text?,
}

// Whether the selection keeps the spec's rules for the stored rows.
spec fn keeps_rules(state: State, viewer: Viewer, thanks: ThankYou, pool: [Picture]) -> Bool {
  household = access.stored_household(state, viewer, thanks.household) else return false
  thanks.pictures.size <= household.count
    and (every sent in thanks.pictures {
      access.stored_photo(state, viewer, sent.id) is not none
        and access.may_get(state, viewer, sent.id, thanks.household)
        and any picture in pool {
          picture.id == sent.id
            and picture.taken_at == sent.taken_at
            and picture.burst == sent.burst
        }
    })
    and (every j in 0..thanks.pictures.size {
      every i in 0..j {
        are_apart(state, viewer, thanks.pictures[i], thanks.pictures[j])
      }
    })
    and if any id: Text {
      shows(state, viewer, id, thanks.household)
        and access.may_get(state, viewer, id, thanks.household)
    } {
      any sent in thanks.pictures { shows(state, viewer, sent.id, thanks.household) }
    }
}

// Whether the selection names the party's cover if it has that picture, and otherwise names none.
spec fn names_cover(thanks: ThankYou, cover: Text?) -> Bool {
  if any sent in thanks.pictures { cover == sent.id } {
    thanks.cover == cover
  } else {
    thanks.cover is none
  }
}

spec fn shows(state: State, viewer: Viewer, photo_id: Str, household_id: Str) -> Bool {
  access.stored_photo(state, viewer, photo_id) is some(photo)
    and pool.is_pictured(photo, household_id)
}

// Two pictures of a selection are of different bursts, so they're never the same photo, or two
// rapid shots.
spec fn are_apart(state: State, viewer: Viewer, one: Chosen, other: Chosen) -> Bool {
  one.burst != other.burst
    and one.id != other.id
    and not pool.is_rapid(
      state,
      viewer,
      min(one.taken_at, other.taken_at),
      max(one.taken_at, other.taken_at),
    )
}

spec fn stored_wishes(
  state: State,
  viewer: Viewer,
  household_id: Str,
  household: Household,
  moments: [(Text, KeyMoment)],
) -> Wishes {
  Wishes {
    household_id,
    household,
    moments,
    picks: access.stored_picks(state, viewer, household_id),
    cover: access.stored_cover(state, viewer),
  }
}

// Whether it has every wish that the household misses among the party's photos, and only those.
spec fn is_explained(
  state: State,
  viewer: Viewer,
  thanks: ThankYou,
  pool: [Picture],
  moments: [(Text, KeyMoment)],
) -> Bool {
  household = access.stored_household(state, viewer, thanks.household) else return false
  listed = thanks.unmet else return false
  wishes = stored_wishes(state, viewer, thanks.household, household, moments)
  unmet.is_full_account(listed, pool, wishes, positions(thanks.pictures, pool))
    and every entry in listed {
      if entry.reason is :selection_full { thanks.pictures.size == household.count }
    }
}

fn show(caller: SignedIn<Text>, request: Request, id: Str) -> ThankYou {
  database.read(request, state => selection_for(state, access.viewer_for(state, caller), id))
}

pub fn selection_for(state: State, viewer: Viewer, id: Str) -> ThankYou {
  claim fails
    == (not state.households.has(viewer.key(id)) or (viewer.is_guest() and viewer.sender() != id))
  claim if succeeds {
    result.household == id and keeps_rules(state, viewer, result, pool.load(state, viewer))
  }

  claim if succeeds { names_cover(result, access.stored_cover(state, viewer)) }
  claim if succeeds {
    if viewer.is_guest() {
      result.unmet is none
    } else {
      is_explained(state, viewer, result, pool.load(state, viewer), ranked_moments(state, viewer))
    }
  }

  household = access.household(state, viewer, id)
  wishes = wishes_of(state, viewer, id, household, ranked_moments(state, viewer))
  var thanks = thank(pool.load(state, viewer), wishes)

  // The explanations would tell a guest that the parents hid or vetoed the pictures of them.
  if viewer.is_guest() { thanks.unmet = none }
  thanks
}

data ThankYouList is Json { selections: List<ThankYou> }

fn list(caller: SignedIn<Text>, request: Request) -> ThankYouList {
  database.read(request, state => ThankYouList {
    selections: all_selections(state, access.viewer_for(state, caller)),
  })
}

pub fn all_selections(state: State, viewer: Viewer) -> List<ThankYou> {
  claim every thanks in result { keeps_rules(state, viewer, thanks, pool.load(state, viewer)) }
  claim every thanks in result { names_cover(thanks, access.stored_cover(state, viewer)) }
  claim every thanks in result {
    is_explained(state, viewer, thanks, pool.load(state, viewer), ranked_moments(state, viewer))
  }

  claim every id: Text {
    if state.households.row(viewer.key(id)) is not none {
      any thanks in result { thanks.household == id }
    }
  }

  (pool, moments) = (pool.load(state, viewer), ranked_moments(state, viewer))
  access.households(state, viewer).map(((id, household)) => {
    thanks = thank(pool, wishes_of(state, viewer, id, household, moments))
    prove every j in 0..thanks.pictures.size {
      every i in 0..j {
        are_apart(state, viewer, thanks.pictures[i], thanks.pictures[j])
      }
    }

    prove keeps_rules(state, viewer, thanks, pool)
    thanks
  })
}

// `moments` is passed in so that they're ranked once for all of a party's households.
fn wishes_of(
  state: State,
  viewer: Viewer,
  household_id: Str,
  household: Household,
  moments: [(Text, KeyMoment)],
) -> Wishes {
  claim identical(result, stored_wishes(state, viewer, household_id, household, moments))

  Wishes {
    household_id,
    household,
    moments,
    picks: access.picks(state, viewer, household_id),
    cover: access.cover(state, viewer),
  }
}

// The most important first, and then the earliest.
fn ranked_moments(state: State, viewer: Viewer) -> List<(Text, KeyMoment)> {
  claim is_permutation(result, access.moments(state, viewer))
  claim every j in 0..result.size {
    every i in 0..j {
      result[i].1.importance > result[j].1.importance
        or (result[i].1.importance == result[j].1.importance
          and result[i].1.starts <= result[j].1.starts)
    }
  }

  access.moments(state, viewer).sorted_by(((_, moment)) => (-moment.importance, moment.starts))
}

// Where in the pool each picture that's sent is.
spec fn positions(sent: [Chosen], pool: [Picture]) -> [Int] {
  sent.map(one => pool.find_where(picture => picture.id == one.id) else 0)
}

fn thank(pool: [Picture], wishes: Wishes) -> ThankYou {
  proved require pool.all_distinct(picture => picture.id)
  claim result.household == wishes.household_id
  claim names_cover(result, wishes.cover)

  // These carry the selection's rules through to the reply.
  claim result.pictures.size <= wishes.household.count
  claim every j in 0..result.pictures.size {
    every i in 0..j { result.pictures[i].burst != result.pictures[j].burst }
  }

  claim every sent in result.pictures {
    any picture in pool {
      picture.id == sent.id
        and picture.taken_at == sent.taken_at
        and picture.burst == sent.burst
        and picture.moment == sent.moment
        and picture.is_eligible(wishes.picks.vetoed)
        and picture.households.has(wishes.household_id) == sent.shows_household
    }
  }

  claim if any picture in pool {
    picture.is_eligible(wishes.picks.vetoed) and picture.households.has(wishes.household_id)
  } {
    any sent in result.pictures { sent.shows_household }
  }

  claim result.unmet is some(listed)
    and unmet.is_full_account(listed, pool, wishes, positions(result.pictures, pool))
  claim result.unmet is some(listed) and every entry in listed {
    if entry.reason is :selection_full { result.pictures.size == wishes.household.count }
  }

  chosen = selection.assemble(pool, wishes, balance.propose(pool, wishes)).sorted()
  sent = chosen.map(at => view(pool[at], wishes.household_id))
  prove positions(sent, pool) == chosen
  ThankYou {
    household: wishes.household_id,
    name: wishes.household.name,
    cover: if sent.any(picture => wishes.cover == picture.id) { wishes.cover } else { none },
    pictures: sent,
    unmet: unmet.list(pool, wishes, chosen),
  }
}

fn view(picture: Picture, household_id: Str) -> Chosen {
  Picture { id, taken_at, rating, burst, moment, households, .. } = picture
  Chosen { id, taken_at, rating, burst, moment, shows_household: households.has(household_id) }
}
