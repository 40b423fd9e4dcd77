// The routes that show each household's thank-you selection.
import json { Json }
import server/http { Request, SignedIn }
import server/verbs { Verbs }
import ./access { Viewer }
import ./balance
import ./details { Rating }
import ./pool { Picture }
import ./selection
import ./state { database, Household, KeyMoment, State }
import ./unmet { UnmetWish }

pub fn add_routes(edit router: http.Router<Text>) {
  router.with(access.open_to_guests, group => group.read("GET /households/:id/selection", show))
  router.read("GET /selections", list)
}

data ThankYou is Json {
  household: Text,
  name: Text,
  pictures: List<Chosen>,
  unmet: List<UnmetWish>?,
}

data Chosen {
  id: Text,
  taken_at: Moment,
  rating: Rating,
  burst: Int,
  shows_household: Bool,
  moment: Text?,
}

fn show(caller: SignedIn<Text>, request: Request, id: Str) -> ThankYou {
  database.read(request, state => {
    viewer = access.viewer_for(state, caller)
    household = access.household(state, viewer, id)
    var thanks = thank(pool.load(state, viewer), ranked_moments(state, viewer), id, household)

    // The explanations would tell a guest that the parents hid the pictures of them.
    if viewer.is_guest() { thanks.unmet = none }
    thanks
  })
}

data ThankYouList is Json { selections: List<ThankYou> }

fn list(caller: SignedIn<Text>, request: Request) -> ThankYouList {
  database.read(request, state => {
    viewer = access.viewer_for(state, caller)
    (pictures, moments) = (pool.load(state, viewer), ranked_moments(state, viewer))
    selections = access.households(state, viewer)
      .map(((id, household)) => thank(pictures, moments, id, household))
    ThankYouList { selections }
  })
}

// The most important first, and then the earliest.
fn ranked_moments(state: State, viewer: Viewer) -> List<(Text, KeyMoment)> {
  claim is_permutation(result, access.moments(state, viewer))
  claim every j in 0..result.size {
    every i in 0..j {
      result[i].1.importance > result[j].1.importance
        or (result[i].1.importance == result[j].1.importance
          and result[i].1.starts <= result[j].1.starts)
    }
  }

  access.moments(state, viewer).sorted_by(((_, moment)) => (-moment.importance, moment.starts))
}

// Where in the pool each picture that's sent is.
spec fn positions(sent: [Chosen], pictures: [Picture]) -> [Int] {
  sent.map(one => pictures.find_where(picture => picture.id == one.id) else 0)
}

fn thank(
  pictures: [Picture],
  moments: [(Text, KeyMoment)],
  id: Str,
  household: Household,
) -> ThankYou {
  proved require pictures.all_distinct(picture => picture.id)
  claim result.household == id

  // These carry the selection's rules through to the reply.
  claim result.pictures.size <= household.count
  claim every j in 0..result.pictures.size {
    every i in 0..j { result.pictures[i].burst != result.pictures[j].burst }
  }

  claim every sent in result.pictures {
    any picture in pictures {
      picture.id == sent.id
        and picture.burst == sent.burst
        and picture.moment == sent.moment
        and not picture.is_hidden
        and picture.households.has(id) == sent.shows_household
    }
  }

  claim if any picture in pictures { not picture.is_hidden and picture.households.has(id) } {
    any sent in result.pictures { sent.shows_household }
  }

  claim result.unmet is some(listed)
    and unmet.is_full_account(
      listed,
      pictures,
      positions(result.pictures, pictures),
      id,
      household,
      moments,
    )
  claim result.unmet is some(listed) and every entry in listed {
    if entry.reason is :selection_full { result.pictures.size == household.count }
  }

  Household { name, count, own_pictures } = household
  wishes = balance.Wishes {
    household: id,
    count,
    own_pictures,
    moments: moments.map(moment => moment.0),
  }

  chosen = selection.assemble(pictures, id, count, balance.propose(pictures, wishes)).sorted()
  sent = chosen.map(at => view(pictures[at], id))
  prove positions(sent, pictures) == chosen
  ThankYou {
    household: id,
    name,
    pictures: sent,
    unmet: unmet.list(pictures, chosen, id, household, moments),
  }
}

fn view(picture: Picture, household: Str) -> Chosen {
  Picture { id, taken_at, rating, burst, moment, households, .. } = picture
  Chosen { id, taken_at, rating, burst, moment, shows_household: households.has(household) }
}
