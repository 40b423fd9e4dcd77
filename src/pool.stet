// A party's pool: its photos in order of time, each in its burst. It's worked out for each request,
// because one late upload can join two bursts.
import json { Json }
import ./access { Viewer }
import ./bursts
import ./details { Rating }
import ./state { State }

// `senders` is how many households sent a copy, counting the parents as one.
pub data Picture is Json {
  id: Text,
  taken_at: Moment,
  rating: Rating,
  households: Set<Text>,
  senders: Int,
  burst: Int,
  moment: Text?,
  is_hidden: Bool,
}

// Hidden photos count toward bursts, so hiding the middle of one doesn't make two of it.
pub fn load(state: State, viewer: Viewer) -> List<Picture> {
  claim every picture in result {
    picture.is_hidden == (state.hidden.row(viewer.key(picture.id)) is not none)
  }

  claim every j in 0..result.size {
    every i in 0..j {
      result[i].taken_at <= result[j].taken_at
        and if result[j].taken_at - result[i].taken_at <= burst_gap(state, viewer) {
          result[i].burst == result[j].burst
        }
    }
  }

  claim every id: Text {
    if state.photos.row(viewer.key(id)) is not none {
      any picture in result { picture.id == id }
    }
  }

  var photos = access.photos(state, viewer)
  photos.sort_by(((_, photo)) => photo.taken_at())
  times = photos.map(((_, photo)) => photo.taken_at())
  numbers = bursts.number(times, burst_gap(state, viewer))
  invited = Set.of(access.households(state, viewer).map(((id, _)) => id))
  moments = access.moments(state, viewer)
  var pictures = List<Picture>()
  for at, (id, photo) in photos {
    invariant pictures.size == at and every i in 0..at {
      pictures[i].id == photos[i].0
        and pictures[i].taken_at == times[i]
        and pictures[i].burst == numbers[i]
    }

    pictures.push(Picture {
      id,
      taken_at: times[at],
      rating: photo.details.rating(),
      households: photo.households().intersection(invited),
      senders: photo.details.stars.size,
      burst: numbers[at],
      moment: moments
        .first_where(((_, moment)) => moment.starts <= times[at] < moment.ends)
        .map(found => found.0),
      is_hidden: access.is_hidden(state, viewer, id),
    })
  }

  pictures
}

fn burst_gap(state: State, viewer: Viewer) -> Duration {
  Duration.from_seconds(access.settings(state, viewer).burst_seconds)
}
