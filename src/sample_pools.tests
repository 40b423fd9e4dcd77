// Small pools, for the tests of how pictures are chosen. The household that's chosen for is "kim".
import ./details { Rating, Stars }
import ./pool { Picture }
import ./state { Count, Household, KeyMoment, Picks }
import ./wishes { Wishes }

pub data Shot {
  burst: Int,
  stars: Stars = 3,
  shows_kim: Bool = false,
  moment: Text? = none,
  is_hidden: Bool = false,
}

pub fn pool_of(shots: [Shot]) -> List<Picture> {
  List.filled_by(shots.size, at => Picture {
    id: "{at}",
    taken_at: Moment.from_seconds(at),
    rating: Rating.units(shots[at].stars * 100),
    households: Set.of<Text>([if shots[at].shows_kim { "kim" } else { "lee" }]),
    senders: 1,
    burst: shots[at].burst,
    moment: shots[at].moment,
    is_hidden: shots[at].is_hidden,
  })
}

// The Kims' wishes, with no cover. A moment's name is its id. Its times play no part, since each
// shot says which moment it's of.
pub fn kim_wishes(
  count: Count,
  own_pictures: Count = 1,
  moments: [Text] = [],
  picks: Picks = Picks {},
) -> Wishes {
  (starts, ends) = (Moment.epoch(), Moment.epoch() + 1s)
  Wishes {
    household_id: "kim",
    household: Household { name: "Kim", count, own_pictures },
    moments: moments.map(id => (id, KeyMoment { name: id, starts, ends, importance: 3 })),
    picks,
    cover: none,
  }
}

// One value in four hides a photo, so that most are left to choose from.
pub type Luck = Int where 0 <= it <= 3

// One photo of a generated party, and whether a new burst or a new stretch of time begins with it.
pub data Step {
  starts_burst: Bool,
  starts_stretch: Bool,
  shows_kim: Bool,
  stars: Stars,
  luck: Luck,
}

// The key moment of each stretch. The last stretch lasts to the end of the party.
const stretches: List<Text?> = ["a", "b", "c", none, "d", none]

pub fn party_of(steps: [Step]) -> List<Picture> {
  var shots = List<Shot>(), burst = 1, stretch = 0
  for step in steps {
    if step.starts_burst { burst += 1 }
    if step.starts_stretch and stretch < stretches.size - 1 { stretch += 1 }
    shots.push(Shot {
      burst,
      stars: step.stars,
      shows_kim: step.shows_kim,
      moment: stretches[stretch],
      is_hidden: step.luck == 3,
    })
  }

  pool_of(shots)
}
