// Puts a selection together. A selection is a list of positions in the pool.
//
// The rules that a selection must keep are all proved here, for any pool and any proposal. So the
// way that pictures are proposed can change freely.
import ./pool { Picture }
import ./state { Count }
import ./wishes { Wishes }

// Takes the proposed pictures in order, leaving out any that would break a rule, and then fills
// the room that's left from the rest of the pool.
pub fn assemble(pool: [Picture], wishes: Wishes, proposal: [Size]) -> List<Size> {
  require proposal.all(at => at < pool.size)
  claim result.size <= wishes.household.count
  claim every at in result { at < pool.size and pool[at].is_eligible(wishes.picks.vetoed) }
  claim every j in 0..result.size {
    every i in 0..j { pool[result[i]].burst != pool[result[j]].burst }
  }

  claim if any picture in pool {
    picture.is_eligible(wishes.picks.vetoed) and picture.households.has(wishes.household_id)
  } {
    any at in result { pool[at].households.has(wishes.household_id) }
  }

  // It's short only if nothing more could go in.
  claim result.size == wishes.household.count or every picture in pool {
    not picture.is_eligible(wishes.picks.vetoed)
      or any at in result { pool[at].burst == picture.burst }
  }

  household_id = wishes.household_id
  vetoed = wishes.picks.vetoed
  var order = (proposal + fillers(pool, household_id)).filter(at => pool[at].is_eligible(vetoed))
  if order.first_where(at => pool[at].households.has(household_id)) is some(own) {
    order = [own] + order
  }

  prove every at, picture in pool { not picture.is_eligible(vetoed) or order.has(at) }
  one_per_burst(pool, order, wishes.household.count)
}

// The first picture of each burst in `order`, up to `count` of them.
fn one_per_burst(pool: [Picture], order: [Size], count: Count) -> List<Size> {
  require order.all(at => at < pool.size)
  claim result.size <= count and every at in result { order.has(at) }
  claim result.first() == order.first()
  claim every j in 0..result.size {
    every i in 0..j { pool[result[i]].burst != pool[result[j]].burst }
  }

  claim result.size == count or every offered in order {
    any at in result { pool[at].burst == pool[offered].burst }
  }

  var chosen = List<Size>(), used_bursts = Set<Int>()
  for done, next in order {
    invariant every at in chosen { order.has(at) and used_bursts.has(pool[at].burst) }
    invariant every burst in used_bursts {
      any at in chosen { pool[at].burst == burst }
    }

    invariant every at in order[..done] { used_bursts.has(pool[at].burst) }

    if chosen.size == count { break }
    if used_bursts.has(pool[next].burst) { continue }
    chosen.push(next)
    used_bursts.add(pool[next].burst)
  }

  chosen
}

// The whole pool, best rated first, with pictures of the household or of a key moment ahead of all
// the others.
fn fillers(pool: [Picture], household_id: Str) -> List<Size> {
  claim every at in result { at < pool.size }
  claim every at in 0..pool.size { result.has(at) }

  List.filled_by(pool.size, at => Size(at)).sorted_by(at => {
    picture = pool[at]
    (picture.moment is none and not picture.households.has(household_id), -picture.rating)
  })
}
