// Draws small parties as States, for a test that needs thousands of them. Each has one household,
// "kim". A photo's id is its place in the order of arrival, and the party is short, so that photos
// often share a burst.
import random
import server/attachments
import ./access { Viewer }
import ./details { Details, Report }
import ./picks { PicksForm }
import ./state { Cover, Hidden, Household, KeyMoment, Photo, State }

pub fn add_random_photo(edit rng: random.Rng, edit state: State, viewer: Viewer) {
  id = "{state.photos.count_under(viewer.party())}"
  details = Details(Report {
    sender: "lee",
    taken_at: Moment.from_seconds(rng.below(40)),
    stars: 1 + rng.below(5),
    households: [if rng.below(3) == 0 { "kim" } else { "lee" }],
  })

  photo = Photo { file: attachments.fake_file(id), format: :jpeg, details }
  state.photos.put(viewer.key(id), viewer.own(photo))
}

fn random_household(edit rng: random.Rng) -> Household {
  count = 1 + rng.below(4)
  Household { name: "Kim", count, own_pictures: 1 + rng.below(count) }
}

pub fn random_party(edit rng: random.Rng, viewer: Viewer) -> State {
  var state = State {}
  state.households.put(viewer.key("kim"), viewer.own(random_household(edit rng)))
  for i in 0..rng.below(3) {
    starts = Moment.from_seconds(i * 10)
    moment = KeyMoment { name: "Cake", starts, ends: starts + 10s, importance: 1 + rng.below(5) }
    state.moments.put(viewer.key("{i}"), viewer.own(moment))
  }

  for _ in 0..=rng.below(6) { add_random_photo(edit rng, edit state, viewer) }
  state.covers.put(viewer.party(), viewer.own(Cover { photo: "0" }))
  state
}

// Makes one of the changes that the parents can.
pub fn rearrange(edit rng: random.Rng, edit state: State, viewer: Viewer) {
  photo = "{rng.below(state.photos.count_under(viewer.party()))}"
  match rng.below(8) {
    0 | 1 => state.covers.put(viewer.party(), viewer.own(Cover { photo }))
    2 => state.covers.remove(viewer.party())
    3 => state.hidden.put(viewer.key(photo), viewer.own(Hidden {}))
    4 => state.hidden.remove(viewer.key(photo))
    5 => picks.save(edit state, viewer, "kim", PicksForm { pinned: [photo], vetoed: [] })
    6 => picks.save(edit state, viewer, "kim", PicksForm { pinned: [], vetoed: [photo] })
    else => state.households.put(viewer.key("kim"), viewer.own(random_household(edit rng)))
  }
}
