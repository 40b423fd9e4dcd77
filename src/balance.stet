// Balances pictures of a household against the party's key moments.
//
// Wishes take turns: a picture of the household, each named photo, the most important moment,
// another picture of the household, the next moment, and so on. A wish is granted if any selection
// could meet it along with those granted before it. Pictures other than named ones are settled only
// afterward, since settling on one early could use up the only burst that has a later moment.
//
// A named photo is one that the parents ask for by its id: the party's cover, or a household's pin.
import ./pool { Picture }
import ./state { Picks }
import ./wishes { Wishes }

// The named photos' ids, in the order of their turns. The cover goes before the pins, or after them
// if it's deferred. A pinned cover has just the earlier of its two turns, since a Set keeps the
// first.
fn named_photos(wishes: Wishes) -> Set<Text> {
  Picks { pinned, deferred_cover, .. } = wishes.picks
  cover = wishes.cover else return Set.of(pinned)
  Set.of(if deferred_cover == cover { pinned + [cover] } else { [cover] + pinned })
}

// What choosing a picture does for the household's wish to be pictured, from best to worst. It
// blocks the wish if it doesn't show them and another of its burst does.
type Effect = helps | neutral | blocks

// An eligible picture. `at` is its position in the pool.
data Candidate { at: Size, burst: Int, effect: Effect }

// A lineup is one picture for each of some moments, with no two from one burst.
type Lineup = List<Candidate>

// What a selection has to fit in, beside the named photos that it has. `own_bursts` is how many
// free bursts have a picture of the household, and `own_named` is how many of those photos show it.
data Room { count: Int, own_bursts: Int, own_named: Int = 0 }

// Whether some selection has this lineup and `own` pictures of the household, counting the
// lineup's and the named ones.
fn Room.fits(self, lineup: [Candidate], own: Int) -> Bool {
  helping = lineup.count(candidate => candidate.effect is :helps)
  blocking = lineup.count(candidate => candidate.effect is :blocks)
  still_needed = own - @own_named
  still_needed <= @own_bursts - blocking and lineup.size + max(still_needed - helping, 0) <= @count
}

// Returns the named photos that are granted, and takes up their room. Only the household's first
// picture goes before them, and any picture of the household will do for that.
fn Room.grant_named(edit self, named: [Candidate]) -> List<Candidate> {
  own = min(@own_bursts, 1)
  var granted = List<Candidate>()
  for photo in named {
    if granted.any(other => other.burst == photo.burst) or not @fits([photo], own) { continue }
    granted.push(photo)
    @count -= 1
    if photo.effect is not :neutral { @own_bursts -= 1 }
    if photo.effect is :helps { @own_named += 1 }
  }

  granted
}

// Returns the positions of the pictures that meet the granted wishes. The pool has to be in order
// of time, so that each burst's pictures are together, and so are each moment's.
pub fn propose(pool: [Picture], wishes: Wishes) -> List<Size> {
  candidates = best_rated_first(pool, wishes.household_id, wishes.picks.vetoed)
  of_household = candidates.filter(candidate => candidate.effect is :helps)
  of_moments = wishes.moments
    .map(
      ((id, _)) => candidates.filter(
        candidate => pool[candidate.at].moment is some(moment) and moment == id
      )
    )
    .filter(of_moment => not of_moment.is_empty())

  own_bursts = Set.of(of_household.map(candidate => candidate.burst)).size
  var room = Room { count: wishes.household.count, own_bursts }
  named = room.grant_named(with_ids(pool, candidates, named_photos(wishes)))
  granted = take_turns(
    room,
    wishes.household.own_pictures,
    of_moments.map(of_moment => still_open(of_moment, named)),
  )
  var chosen = named + with_better_ratings(room, granted)
  for candidate in of_household {
    if chosen.count(other => other.effect is :helps) >= granted.own { break }
    if chosen.all(other => other.burst != candidate.burst) { chosen.push(candidate) }
  }

  chosen.map(candidate => candidate.at)
}

fn best_rated_first(pool: [Picture], household_id: Str, vetoed: Set<Text>) -> List<Candidate> {
  var own_bursts = Set<Int>(), candidates = List<Candidate>()
  for picture in pool {
    if picture.is_eligible(vetoed) and picture.households.has(household_id) {
      own_bursts.add(picture.burst)
    }
  }

  for at, picture in pool {
    if not picture.is_eligible(vetoed) { continue }
    effect: Effect = if picture.households.has(household_id) {
      :helps
    } else if own_bursts.has(picture.burst) {
      :blocks
    } else {
      :neutral
    }

    candidates.push(Candidate { at, burst: picture.burst, effect })
  }

  candidates.sorted_by(candidate => -pool[candidate.at].rating)
}

// The candidates that have these ids, in the order of the ids.
fn with_ids(pool: [Picture], candidates: [Candidate], ids: Set<Text>) -> List<Candidate> {
  if ids.is_empty() { return [] }  // This saves hashing every id in the pool.
  found = candidates.filter(candidate => ids.has(pool[candidate.at].id))
  ids.filter_map(id => found.first_where(candidate => pool[candidate.at].id == id))
}

// The candidates that a moment still has to choose from, once these named photos are granted. There
// are none if one of those is of that moment.
fn still_open(of_moment: [Candidate], named: [Candidate]) -> List<Candidate> {
  if named.any(photo => of_moment.has(photo)) { return [] }
  of_moment.filter(candidate => named.all(photo => photo.burst != candidate.burst))
}

// How many pictures of the household were granted, and the candidates of each moment that was.
data Granted { own: Int = 0, moments: List<List<Candidate>> = [] }

fn take_turns(room: Room, own_wanted: Int, of_moments: [List<Candidate>]) -> Granted {
  var granted = Granted {}, shortlists = List<List<Candidate>>(), so_far: Lineup = []
  for turn in 0..max(own_wanted, of_moments.size) {
    if turn < own_wanted and room.fits(so_far, granted.own + 1) { granted.own += 1 }

    of_moment = of_moments.get(turn) else continue
    if of_moment.is_empty() { continue }  // A named photo has met it or shut it out.
    with_this = shortlists + [shortlist(of_moment)]
    if cheapest_lineup(with_this) is some(lineup) and room.fits(lineup, granted.own) {
      so_far = lineup
      granted.moments.push(of_moment)
      shortlists = with_this
    }
  }

  granted
}

// A moment's most helpful candidates.
fn shortlist(of_moment: [Candidate]) -> List<Candidate> {
  first_three_bursts(of_moment.sorted_by(candidate => Int(candidate.effect)))
}

// The first three of a moment's candidates that are from different bursts. Other moments can share
// only its first burst and its last, so one of three is always free, and a fourth is never needed.
fn first_three_bursts(candidates: [Candidate]) -> List<Candidate> {
  var listed = List<Candidate>()
  for candidate in candidates {
    if listed.size == 3 { break }
    if listed.all(other => other.burst != candidate.burst) { listed.push(candidate) }
  }

  listed
}

// The lineup that helps most, and then blocks least. No other lineup blocks less: swapping pictures
// along a run of neighboring moments frees just one burst, so giving up a picture that helps can't
// also save one that blocks. So if this lineup doesn't fit, none does.
fn cheapest_lineup(shortlists: [List<Candidate>]) -> Lineup? {
  // In order of time, a picture can clash only with the one before it. So it's enough to keep the
  // cheapest lineup that ends with each candidate.
  var lineups: List<Lineup> = [[]]
  for listed in shortlists.sorted_by(listed => listed[0].at) {
    lineups = listed.filter_map(candidate => {
      usable = lineups.filter(lineup => lineup.last()?.burst != candidate.burst)
      (try usable.min_by(cost)) + [candidate]
    })
  }

  lineups.min_by(cost)
}

fn cost(lineup: Lineup) -> (Int, Int) {
  (
    lineup.count(candidate => candidate.effect is not :helps),
    lineup.count(candidate => candidate.effect is :blocks),
  )
}

// Gives each moment in turn its best rated picture that leaves every granted wish possible. The
// moments after it aren't settled yet, so they can still give way.
fn with_better_ratings(room: Room, granted: Granted) -> Lineup {
  var shortlists = granted.moments.map(of_moment => shortlist(of_moment))
  for turn, of_moment in granted.moments {
    best = contenders(of_moment).first_where(candidate => {
      var with_this = copy shortlists
      with_this[turn] = [candidate]
      cheapest_lineup(with_this) is some(lineup) and room.fits(lineup, granted.own)
    })

    shortlists[turn] = [best else panic("a moment that was granted has a picture that fits")]
  }

  shortlists.map(settled => settled[0])
}

// The few of a moment's candidates that could be the best rated one that fits, in the same order.
fn contenders(of_moment: [Candidate]) -> List<Candidate> {
  listed = Effect.all.flat_map(
    effect => first_three_bursts(of_moment.filter(candidate => candidate.effect == effect))
  )
  of_moment.filter(candidate => listed.has(candidate))
}
