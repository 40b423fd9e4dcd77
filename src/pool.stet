// A party's pool: its photos in order of time, each in its burst. It's worked out for each request,
// because one late upload can join two bursts.
import json { Json }
import ./access { Viewer }
import ./bursts
import ./details { Rating }
import ./state { BurstSeconds, KeyMoment, Photo, State }

// `senders` is how many households sent a copy, counting the parents as one.
pub data Picture is Json {
  id: Text,
  taken_at: Moment,
  rating: Rating,
  households: Set<Text>,
  senders: Int,
  burst: Int,
  moment: Text?,
  is_hidden: Bool,
}

// Whether it may go to a household that has these vetoes.
pub fn Picture.is_eligible(self, vetoed: Set<Text>) -> Bool {
  claim result == not (@is_hidden or vetoed.has(@id))

  // Most households have no vetoes, and even an empty Set would hash the id.
  not @is_hidden and (vetoed.is_empty() or not vetoed.has(@id))
}

// The parents' correction outweighs what the senders said.
pub spec fn is_pictured(photo: Photo, household_id: Str) -> Bool {
  match photo.correction.households {
    some(corrected) => corrected.has(household_id)
    none => photo.details.households.has(household_id)
  }
}

spec fn is_during(state: State, viewer: Viewer, time: Moment, moment_id: Str) -> Bool {
  access.stored_moment(state, viewer, moment_id) is some(moment)
    and moment.starts <= time < moment.ends
}

// Whether the picture says just what's stored about the photo with its id.
pub spec fn is_as_stored(state: State, viewer: Viewer, picture: Picture) -> Bool {
  photo = access.stored_photo(state, viewer, picture.id) else return false
  picture.taken_at == (photo.correction.taken_at else photo.details.taken_at)
    and picture.is_hidden == access.is_stored_as_hidden(state, viewer, picture.id)
    and (every id: Text {
      picture.households.has(id)
        == (is_pictured(photo, id) and access.stored_household(state, viewer, id) is not none)
    })
    and match picture.moment {
      some(id) => is_during(state, viewer, picture.taken_at, id)
      none => every id: Text { not is_during(state, viewer, picture.taken_at, id) }
    }
}

pub spec fn is_rapid(state: State, viewer: Viewer, earlier: Moment, later: Moment) -> Bool {
  seconds = access.stored_settings(state, viewer)?.burst_seconds else 2
  later.micros() - earlier.micros() <= seconds * 1_000_000
}

// Hidden photos count toward bursts, so hiding the middle of one doesn't make two of it.
pub fn load(state: State, viewer: Viewer) -> List<Picture> {
  // It has each stored photo once, and nothing else.
  claim every picture in result { is_as_stored(state, viewer, picture) }
  claim result.all_distinct(picture => picture.id)
  claim every id: Text {
    if state.photos.row(viewer.key(id)) is not none {
      any picture in result { picture.id == id }
    }
  }

  // A burst ends just where there's a longer pause than the parents allow.
  claim every i in 1..result.size {
    result[i].burst
      == result[i - 1].burst
        + if is_rapid(state, viewer, result[i - 1].taken_at, result[i].taken_at) { 0 } else { 1 }
  }

  claim every j in 0..result.size {
    every i in 0..j {
      result[i].taken_at <= result[j].taken_at
        and if is_rapid(state, viewer, result[i].taken_at, result[j].taken_at) {
          result[i].burst == result[j].burst
        }
    }
  }

  in_bursts(describe_all(state, viewer), access.settings(state, viewer).burst_seconds)
}

// All of a Picture but its burst, which depends on the photos around it.
pub data Description {
  id: Text,
  taken_at: Moment,
  rating: Rating,
  households: Set<Text>,
  senders: Int,
  moment: Text?,
  is_hidden: Bool,
}

fn Description.in_burst(take self, burst: Int) -> Picture {
  Description { id, taken_at, rating, households, senders, moment, is_hidden } = take self
  Picture { id, taken_at, rating, households, senders, burst, moment, is_hidden }
}

// The party's photos, in order of id.
pub fn describe_all(state: State, viewer: Viewer) -> List<Description> {
  // Any burst will do here, since none is stored.
  claim every photo in result { is_as_stored(state, viewer, photo.in_burst(1)) }
  claim result.all_distinct(photo => photo.id)
  claim every id: Text {
    if state.photos.row(viewer.key(id)) is not none {
      any photo in result { photo.id == id }
    }
  }

  invited = Set.of(access.households(state, viewer).map(((id, _)) => id))
  moments = access.moments(state, viewer)
  access.photo_ids(state, viewer).map(id => {
    photo = access.photo(state, viewer, id) else panic("a photo that was just listed is stored")
    describe(id, photo, access.is_hidden(state, viewer, id), invited, moments)
  })
}

fn describe(
  id: Str,
  photo: Photo,
  is_hidden: Bool,
  invited: Set<Text>,
  moments: [(Text, KeyMoment)],
) -> Description {
  taken_at = photo.taken_at()
  Description {
    id,
    taken_at,
    rating: photo.details.rating(),
    households: photo.households().intersection(invited),
    senders: photo.details.stars.size,
    moment: moments
      .first_where(((_, moment)) => moment.starts <= taken_at < moment.ends)
      .map(found => found.0),
    is_hidden,
  }
}

// Puts the photos in order of time, and numbers their bursts.
fn in_bursts(take photos: List<Description>, burst_seconds: BurstSeconds) -> List<Picture> {
  claim if (old photos).all_distinct(photo => photo.id) {
    result.all_distinct(picture => picture.id)
  }

  photos.sort_by(photo => photo.taken_at)
  numbers = bursts.number(photos.map(photo => photo.taken_at), Duration.from_seconds(burst_seconds))

  // Each description is moved, since a copy would double the memory that the pool takes.
  var pool = List<Picture>()
  pool.reserve(photos.size)
  spec sorted = photos
  for at, photo in take photos {
    invariant pool.size == at
    invariant every i in 0..at { identical(pool[i], sorted[i].in_burst(numbers[i])) }

    pool.push(photo.in_burst(numbers[at]))
  }

  pool
}
