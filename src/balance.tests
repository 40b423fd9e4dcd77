import random
import ./sample_pools { kim_wishes, party_of, pool_of, Shot, Step }
import ./selection

fn selected(pool: [Picture], wishes: Wishes) -> List<Size> {
  selection.assemble(pool, wishes, propose(pool, wishes)).sorted()
}

test "the household and the moments take turns" {
  pool = pool_of([
    Shot { burst: 1, moment: "song" },
    Shot { burst: 2, moment: "doljabi" },
    Shot { burst: 3, shows_kim: true, stars: 4 },
    Shot { burst: 4, shows_kim: true, stars: 5 },
    Shot { burst: 5, shows_kim: true, stars: 4 },
  ])

  moments: List<Text> = ["never photographed", "doljabi", "song"]
  expect selected(pool, kim_wishes(1, 1, moments)) == [3]
  expect selected(pool, kim_wishes(2, 2, moments)) == [1, 3]
  expect selected(pool, kim_wishes(3, 3, moments)) == [1, 2, 3]
  expect selected(pool, kim_wishes(3, 1, moments)) == [0, 1, 3]
  expect selected(pool, kim_wishes(4, 4, moments)) == [0, 1, 2, 3]
}

test "the household's best picture gives way if it would use up a moment's only burst" {
  pool = pool_of([
    Shot { burst: 1, shows_kim: true, stars: 5 },
    Shot { burst: 1, moment: "doljabi" },
    Shot { burst: 2, shows_kim: true, stars: 2 },
  ])

  expect selected(pool, kim_wishes(2, 1, ["doljabi"])) == [1, 2]
}

test "a moment gets its best picture, unless one with the household in it is needed to save room" {
  pool = pool_of([
    Shot { burst: 1, moment: "doljabi", stars: 5 },
    Shot { burst: 2, moment: "doljabi", stars: 1, shows_kim: true },
    Shot { burst: 3, shows_kim: true, stars: 4 },
  ])

  expect selected(pool, kim_wishes(2, 1, ["doljabi"])) == [0, 2]
  expect selected(pool, kim_wishes(1, 1, ["doljabi"])) == [1]
}

test "a moment leaves its first and last bursts to its neighbors" {
  pool = pool_of([
    Shot { burst: 1, moment: "song" },
    Shot { burst: 1, moment: "doljabi", stars: 5 },
    Shot { burst: 2, moment: "doljabi", stars: 1 },
    Shot { burst: 3, moment: "doljabi", stars: 5 },
    Shot { burst: 3, moment: "cake" },
  ])

  expect selected(pool, kim_wishes(3, 1, ["doljabi", "cake", "song"])) == [0, 2, 4]
}

test "a moment gets its best picture if its neighbor can do without the burst they share" {
  pool = pool_of([
    Shot { burst: 1, moment: "doljabi", stars: 1 },
    Shot { burst: 2, moment: "doljabi", stars: 5 },
    Shot { burst: 2, moment: "cake", stars: 1, shows_kim: true },
    Shot { burst: 3, moment: "cake", stars: 5 },
    Shot { burst: 4, stars: 5, shows_kim: true },
  ])

  expect selected(pool, kim_wishes(3, 1, ["doljabi", "cake"])) == [1, 3, 4]
}

test "a moment that a pin has met still takes its turn" {
  pool = pool_of([
    Shot { burst: 1, moment: "doljabi" },
    Shot { burst: 2, moment: "song" },
    Shot { burst: 3, shows_kim: true },
    Shot { burst: 4, shows_kim: true },
  ])

  wishes = kim_wishes(3, 2, ["doljabi", "song"], Picks { pinned: ["0"] })
  expect selected(pool, wishes) == [0, 2, 3]
}

test "a moment that the cover has met still takes its turn" {
  pool = pool_of([
    Shot { burst: 1, moment: "doljabi" },
    Shot { burst: 2, moment: "song" },
    Shot { burst: 3, shows_kim: true },
    Shot { burst: 4, shows_kim: true },
  ])

  expect selected(pool, Wishes { ..kim_wishes(3, 2, ["doljabi", "song"]), cover: "0" }) == [0, 2, 3]
}

test "a pinned cover is named once, at the earlier of its turns" {
  picks = Picks { pinned: ["a", "cover", "b"] }
  wishes = Wishes { ..kim_wishes(count: 3, picks: picks), cover: "cover" }
  expect named_photos(wishes).keys() == ["cover", "a", "b"]

  deferred = Wishes { ..wishes, picks: Picks { ..picks, deferred_cover: "cover" } }
  expect named_photos(deferred).keys() == ["a", "cover", "b"]
}

// The model lists every selection that the rules allow. Then each wish in turn throws out those
// that miss it, unless they all do.
fn best_selections(pool: [Picture], wishes: Wishes) -> List<List<Size>> {
  var left: List<List<Size>> = [[]]
  for at, picture in pool {
    if is_ruled_out(picture, wishes) { continue }
    with_room = left.filter(
      chosen => chosen.size < wishes.household.count
        and chosen.all(other => pool[other].burst != picture.burst)
    )
    for chosen in with_room { left.push(chosen + [at]) }
  }

  moments = wishes.moments
    .map(((id, _)) => id)
    .filter(id => pool.any(picture => picture.moment == id and not is_ruled_out(picture, wishes)))
  for turn in 0..wishes.household.own_pictures + moments.size {
    if turn < wishes.household.own_pictures {
      prefer(edit left, chosen => chosen.count(at => pool[at].households.has("kim")) > turn)
    }

    if turn == 0 {
      if wishes.picks.deferred_cover != wishes.cover {
        prefer(edit left, chosen => chosen.any(at => wishes.cover == pool[at].id))
      }

      for id in wishes.picks.pinned {
        prefer(edit left, chosen => chosen.any(at => pool[at].id == id))
      }

      // This changes nothing for a cover that has had its turn.
      prefer(edit left, chosen => chosen.any(at => wishes.cover == pool[at].id))
    }

    if turn < moments.size {
      prefer(edit left, chosen => chosen.any(at => pool[at].moment == moments[turn]))
    }
  }

  left
}

fn is_ruled_out(picture: Picture, wishes: Wishes) -> Bool {
  picture.is_hidden or wishes.picks.vetoed.has(picture.id)
}

fn prefer(edit left: List<List<Size>>, meets: fn([Size]) -> Bool) {
  if left.any(chosen => meets(chosen)) { left.retain(chosen => meets(chosen)) }
}

// Of the selections that meet the wishes best, the one that the ratings choose. Each moment that
// has neither a pin nor the cover picks a picture in turn, then the household picks its own, and
// the rest fill the room that's left.
fn best_rated_selection(pool: [Picture], wishes: Wishes) -> List<Size> {
  var left = best_selections(pool, wishes)
  var picked = Set.of(
    left[0].filter(at => wishes.picks.pinned.has(pool[at].id) or wishes.cover == pool[at].id)
  )
  by_rating = List.filled_by(pool.size, at => Size(at)).sorted_by(at => -pool[at].rating)
  of_kim = by_rating.filter(at => pool[at].households.has("kim"))
  for (id, _) in wishes.moments {
    if picked.any(at => pool[at].moment == id) { continue }
    for at in by_rating.filter(at => pool[at].moment == id) {
      prefer(edit left, chosen => chosen.has(at))
      if left[0].has(at) {
        picked.add(at)
        break
      }
    }
  }

  for at in of_kim {
    if of_kim.count(own => picked.has(own)) >= wishes.household.own_pictures { break }
    prefer(edit left, chosen => chosen.has(at))
    if left[0].has(at) { picked.add(at) }
  }

  wished_for = by_rating.filter(at => of_kim.has(at) or pool[at].moment is not none)
  for at in wished_for + by_rating { prefer(edit left, chosen => chosen.has(at)) }

  expect left.size == 1
  left[0]
}

fn random_party(edit rng: random.Rng) -> (List<Picture>, Wishes) {
  steps = List.filled_by(rng.below(13), _ => Step {
    starts_burst: rng.below(2) == 0,
    starts_stretch: rng.below(3) == 0,
    shows_kim: rng.below(3) == 0,
    stars: 1 + rng.below(5),
    luck: rng.below(4),
  })

  var moments: List<Text> = ["a", "b", "c", "d"]
  rng.shuffle(edit moments)
  count = 1 + rng.below(6)
  (party_of(steps), kim_wishes(count, 1 + rng.below(count), moments))
}

// The id after the pool's last stands for a deleted photo.
fn random_picks(edit rng: random.Rng, pool: [Picture]) -> Picks {
  var ids = List.filled_by(pool.size + 1, at => "{at}")
  rng.shuffle(edit ids)
  vetoed = ids.first_items(rng.below(4))
  Picks { pinned: ids[vetoed.size..].first_items(rng.below(5)), vetoed: Set.of(vetoed) }
}

// It may be hidden, pinned or vetoed.
fn random_cover(edit rng: random.Rng, pool: [Picture]) -> Text? { rng.choice(pool)?.id }

test "no allowed selection meets the wishes better, or as well with better rated pictures" {
  (has_picks, has_cover) = (each(false, true), each(false, true))
  var rng = random.new(1)
  for _ in 0..20_000 {
    (pool, plain) = random_party(edit rng)
    var wishes = if has_picks {
      Wishes { ..plain, picks: random_picks(edit rng, pool) }
    } else {
      plain
    }

    if has_cover { wishes.cover = random_cover(edit rng, pool) }
    expect selected(pool, wishes) == best_rated_selection(pool, wishes)
  }
}

test "no allowed selection is better when a cover has been deferred" {
  var rng = random.new(3)
  for _ in 0..20_000 {
    (pool, plain) = random_party(edit rng)
    cover = random_cover(edit rng, pool)
    deferred_cover = if rng.below(4) == 0 { random_cover(edit rng, pool) } else { cover }
    picks = Picks { ..random_picks(edit rng, pool), deferred_cover }
    wishes = Wishes { ..plain, picks, cover }
    expect selected(pool, wishes) == best_rated_selection(pool, wishes)
  }
}

test "pinning all of a selection, in any order, leaves it as it is" {
  has_cover = each(false, true)
  var rng = random.new(2)
  for _ in 0..20_000 {
    (pool, plain) = random_party(edit rng)
    var wishes = Wishes { ..plain, picks: random_picks(edit rng, pool) }
    if has_cover { wishes.cover = random_cover(edit rng, pool) }
    chosen = selected(pool, wishes)
    var pinned = chosen.map(at => pool[at].id)
    rng.shuffle(edit pinned)
    wishes.picks = Picks { ..wishes.picks, pinned }
    expect selected(pool, wishes) == chosen
  }
}
