// Finds the wishes that a selection doesn't meet, and why.
import ./pool { Picture }

// What a wish asks for pictures of.
pub type Subject = household(Text) | moment(Text) | anything

fn Subject.is_in(self, picture: Picture) -> Bool {
  match self {
    :household(id) => picture.households.has(id)
    :moment(id) => picture.moment is some(moment) and moment == id
    :anything => true
  }
}

pub type Reason = not_enough_photos | hidden | same_burst | selection_full

pub data Shortfall { wanted: Int, got: Int, reason: Reason }

spec fn shows(picture: Picture, subject: Subject) -> Bool {
  subject is :anything
    or (subject is :household(household) and picture.households.has(household))
    or (subject is :moment(moment) and picture.moment == moment)
}

spec fn is_left_out(pool: [Picture], chosen: [Size], subject: Subject, at: Int) -> Bool {
  0 <= at < pool.size and shows(pool[at], subject) and not chosen.has(at)
}

spec fn is_spare(pool: [Picture], chosen: [Size], subject: Subject, at: Int) -> Bool {
  is_left_out(pool, chosen, subject, at) and not pool[at].is_hidden
}

spec fn uses_burst(pool: [Picture], chosen: [Size], burst: Int) -> Bool {
  any at in chosen { at < pool.size and pool[at].burst == burst }
}

// Returns none if `chosen` has the wanted number of pictures of the subject. Each reason is about
// the subject's pictures that were left out. If one of those could have gone in, the selection is
// full, as `selection.assemble` claims.
pub fn shortfall(pool: [Picture], chosen: [Size], subject: Subject, wanted: Int) -> Shortfall? {
  require chosen.all(at => at < pool.size)
  claim (result is none) == (chosen.count(at => shows(pool[at], subject)) >= wanted)
  claim if result is some(short) {
    match short.reason {
      :not_enough_photos => every at in 0..pool.size { not is_left_out(pool, chosen, subject, at) }
      :hidden => (any at in 0..pool.size { is_left_out(pool, chosen, subject, at) })
        and every at in 0..pool.size {
          if is_left_out(pool, chosen, subject, at) { pool[at].is_hidden }
        }
      :same_burst => (any at in 0..pool.size { is_spare(pool, chosen, subject, at) })
        and every at in 0..pool.size {
          if is_spare(pool, chosen, subject, at) { uses_burst(pool, chosen, pool[at].burst) }
        }
      :selection_full => any at in 0..pool.size {
        is_spare(pool, chosen, subject, at) and not uses_burst(pool, chosen, pool[at].burst)
      }
    }
  }

  got = chosen.count(at => subject.is_in(pool[at]))
  if got >= wanted { return none }

  var reason = Reason.not_enough_photos
  for at, picture in pool {
    if not subject.is_in(picture) or chosen.has(at) { continue }
    if picture.is_hidden {
      if reason is :not_enough_photos { reason = :hidden }
    } else if chosen.any(other => pool[other].burst == picture.burst) {
      reason = :same_burst
    } else {
      return Shortfall { wanted, got, reason: :selection_full }
    }
  }

  Shortfall { wanted, got, reason }
}

// `of` names the subject, as in "of Doljabi".
pub fn Shortfall.sentence(self, of: Str) -> Text {
  other = if @got == 0 { "" } else { " other" }
  match @reason {
    :not_enough_photos => "The pool has no{other} picture {of}."
    :hidden => "Every{other} picture {of} is hidden."
    :same_burst =>
      "Every{other} picture {of} that isn't hidden shares a burst with one that was chosen."
    :selection_full => "The selection is full, with no room for {if @got == 0 { "a" } else { "another" }} picture {of}."
  }
}
