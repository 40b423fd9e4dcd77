import ./sample_pools { kim_wishes, pool_of, Shot }
import ./state { Picks }

const of_kim = Subject.household("kim", "Kim")

// Why a selection of just the first shot has no picture of the cake.
fn why_no_cake(shots: [Shot], vetoed: [Text] = []) -> Text? {
  cake = Subject.moment("cake", "the cake")
  shortfall(pool_of(shots), Set.of(vetoed), [0], cake, 1)?.message(cake)
}

test "a missed moment is explained by the picture that came closest to going in" {
  kim = Shot { burst: 1, shows_kim: true }
  hidden = Shot { burst: 2, moment: "cake", is_hidden: true }
  (beside_kim, later) = (Shot { burst: 1, moment: "cake" }, Shot { burst: 3, moment: "cake" })
  expect why_no_cake([later]) is none
  expect why_no_cake([kim]) == "The pool has no picture of the cake."
  expect why_no_cake([kim, hidden]) == "Every picture of the cake is hidden."
  expect why_no_cake([kim, beside_kim, hidden])
    == "Every picture of the cake that isn't hidden shares a burst with one that was chosen."
  expect why_no_cake([kim, beside_kim, hidden, later])
    == "The selection is full, with no room for a picture of the cake."
}

test "a veto is mentioned only if it kept out a picture that could have met the wish" {
  kim = Shot { burst: 1, shows_kim: true }
  hidden = Shot { burst: 2, moment: "cake", is_hidden: true }
  (beside_kim, later) = (Shot { burst: 1, moment: "cake" }, Shot { burst: 3, moment: "cake" })
  expect why_no_cake([kim, hidden], ["1"]) == "Every picture of the cake is hidden."
  expect why_no_cake([kim, beside_kim, hidden], ["1"])
    == "Every picture of the cake is hidden or vetoed."
  expect why_no_cake([kim, beside_kim, later], ["2"])
    == "Every picture of the cake that isn't hidden or vetoed shares a burst with one that was chosen."
  expect why_no_cake([kim, beside_kim, Shot { burst: 2 }], ["2"]) == why_no_cake([kim, beside_kim])
  expect why_no_cake([kim, beside_kim, later], ["1"]) == why_no_cake([kim, later])
}

test "a wish that's partly met says how far" {
  pool = pool_of([Shot { burst: 1, shows_kim: true }, Shot { burst: 2 }])
  short = shortfall(pool, Set(), [0, 1], of_kim, 3)
  expect short == Shortfall { wanted: 3, got: 1, reason: :not_enough_photos }
  expect short?.message(of_kim) == "The pool has no other picture of Kim."
  expect shortfall(pool, Set(), [0, 1], :anything, 2) is none
}

test "the household's wish is listed first, then each moment's, and the count's last" {
  pool = pool_of([Shot { burst: 1, shows_kim: true }, Shot { burst: 2, shows_kim: true }])
  expect list(pool, kim_wishes(3, 3, ["cake"]), [0, 1])
      .map(entry => (entry.wish, entry.wanted, entry.got))
    == [(:own_pictures, 3, 2), (:moment, 1, 0), (:count, 3, 2)]
}

test "a full selection that has some pictures of the household has no room for another" {
  pool = pool_of([
    Shot { burst: 1, shows_kim: true },
    Shot { burst: 2, moment: "cake" },
    Shot { burst: 3, shows_kim: true },
  ])
  expect shortfall(pool, Set(), [0, 1], of_kim, 2)?.message(of_kim)
    == "The selection is full, with no room for another picture of Kim."
}

test "missed pins are listed before the other wishes, in their own order" {
  pool = pool_of([
    Shot { burst: 1 },
    Shot { burst: 1 },
    Shot { burst: 2, is_hidden: true },
    Shot { burst: 3 },
  ])
  picks = Picks { pinned: ["0", "3", "deleted", "1", "2"] }
  expect list(pool, kim_wishes(count: 1, picks: picks), [0]).map(entry => entry.message) == [
    "The selection is full, with no room for the pinned picture.",
    "The pinned picture is no longer in the pool.",
    "The pinned picture shares a burst with one that was chosen.",
    "The pinned picture is hidden.",
    "The pool has no picture of Kim.",
  ]
}

test "a missed cover's message speaks of the cover" {
  pool = pool_of([
    Shot { burst: 1, shows_kim: true },
    Shot { burst: 1 },
    Shot { burst: 2, is_hidden: true },
    Shot { burst: 3 },
    Shot { burst: 4 },
  ])
  wishes = kim_wishes(count: 1, picks: Picks { vetoed: Set.of<Text>(["3"]) })
  missed = pool.flat_map(cover => list(pool, Wishes { ..wishes, cover: cover.id }, [0]))
  expect missed.map(entry => entry.message) == [
    "The cover shares a burst with one that was chosen.",
    "The cover is hidden.",
    "The cover is vetoed.",
    "The selection is full, with no room for the cover.",
  ]
}
