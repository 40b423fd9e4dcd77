import ./sample_pools { kim_wishes, pool_of, Shot }
import ./state { Picks }

expect assemble([], kim_wishes(count: 3), []) == []

test "a burst gives its best picture that isn't hidden" {
  pool = pool_of([
    Shot { burst: 1, stars: 2 },
    Shot { burst: 1, stars: 5, is_hidden: true },
    Shot { burst: 1, stars: 4 },
    Shot { burst: 1, stars: 4 },
  ])

  expect assemble(pool, kim_wishes(count: 3), []) == [2]
}

test "a bad proposal breaks no rule" {
  pool = pool_of([
    Shot { burst: 1, stars: 5 },
    Shot { burst: 1, stars: 1, shows_kim: true },
    Shot { burst: 2, shows_kim: true, is_hidden: true },
    Shot { burst: 3 },
    Shot { burst: 4 },
  ])

  expect assemble(pool, kim_wishes(count: 2), [0, 2, 4, 4, 3]) == [1, 4]
  picks = Picks { vetoed: Set.of<Text>(["1", "4"]) }
  expect assemble(pool, kim_wishes(count: 2, picks: picks), [1, 0, 2, 4, 3]) == [0, 3]
}

test "pictures of other households fill a selection last" {
  pool = pool_of([
    Shot { burst: 1, stars: 5 },
    Shot { burst: 2, stars: 1, shows_kim: true },
    Shot { burst: 3, stars: 2, moment: "cake" },
    Shot { burst: 4, stars: 3, shows_kim: true },
  ])

  expect assemble(pool, kim_wishes(count: 9), []) == [3, 2, 1, 0]
}
