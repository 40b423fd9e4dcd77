// Finds the wishes that a selection doesn't meet, and why.
import ./pool { Picture }
import ./wishes { Wishes }

// What a wish asks for pictures of. A household or a moment has the name that messages call it by.
type Subject =
  | cover(id: Text)
  | pin(id: Text)
  | household(id: Text, name: Text)
  | moment(id: Text, name: Text)
  | anything

fn Subject.is_in(self, picture: Picture) -> Bool {
  match self {
    :cover(id) | :pin(id) => picture.id == id
    :household(id, _) => picture.households.has(id)
    :moment(id, _) => picture.moment is some(moment) and moment == id
    :anything => true
  }
}

pub type Reason = not_enough_photos | hidden | vetoed | same_burst | selection_full

// `has_vetoes` is whether a veto is part of the reason.
data Shortfall { wanted: Int, got: Int, reason: Reason, has_vetoes: Bool = false }

spec fn shows(picture: Picture, subject: Subject) -> Bool {
  subject is :anything
    or (subject is :cover(cover) and picture.id == cover)
    or (subject is :pin(pin) and picture.id == pin)
    or (subject is :household(household_id, _) and picture.households.has(household_id))
    or (subject is :moment(moment_id, _) and picture.moment == moment_id)
}

spec fn pictures_of(pool: [Picture], chosen: [Int], subject: Subject) -> Int {
  chosen.count(at => 0 <= at < pool.size and shows(pool[at], subject))
}

spec fn is_left_out(pool: [Picture], chosen: [Int], subject: Subject, at: Int) -> Bool {
  0 <= at < pool.size and shows(pool[at], subject) and not chosen.has(at)
}

spec fn is_spare(
  pool: [Picture],
  vetoed: Set<Text>,
  chosen: [Int],
  subject: Subject,
  at: Int,
) -> Bool {
  is_left_out(pool, chosen, subject, at) and not pool[at].is_hidden and not vetoed.has(pool[at].id)
}

spec fn uses_burst(pool: [Picture], chosen: [Int], burst: Int) -> Bool {
  any at in chosen { 0 <= at < pool.size and pool[at].burst == burst }
}

// Each reason is about the subject's pictures that were left out. If one of those could have gone
// in, the selection is full, as `thanks.thank` claims.
spec fn is_true(
  reason: Reason,
  pool: [Picture],
  vetoed: Set<Text>,
  chosen: [Int],
  subject: Subject,
) -> Bool {
  match reason {
    :not_enough_photos => every at in 0..pool.size { not is_left_out(pool, chosen, subject, at) }
    :hidden => (any at in 0..pool.size { is_left_out(pool, chosen, subject, at) })
      and every at in 0..pool.size {
        if is_left_out(pool, chosen, subject, at) { pool[at].is_hidden }
      }
    :vetoed => (any at in 0..pool.size {
      is_left_out(pool, chosen, subject, at) and not pool[at].is_hidden
    })
      and every at in 0..pool.size {
        if is_left_out(pool, chosen, subject, at) { pool[at].is_hidden or vetoed.has(pool[at].id) }
      }
    :same_burst => (any at in 0..pool.size { is_spare(pool, vetoed, chosen, subject, at) })
      and every at in 0..pool.size {
        if is_spare(pool, vetoed, chosen, subject, at) { uses_burst(pool, chosen, pool[at].burst) }
      }
    :selection_full => any at in 0..pool.size {
      is_spare(pool, vetoed, chosen, subject, at) and not uses_burst(pool, chosen, pool[at].burst)
    }
  }
}

// Returns none if `chosen` has the wanted number of pictures of the subject.
fn shortfall(
  pool: [Picture],
  vetoed: Set<Text>,
  chosen: [Size],
  subject: Subject,
  wanted: Int,
) -> Shortfall? {
  require chosen.all(at => at < pool.size)
  claim (result is none) == (pictures_of(pool, chosen, subject) >= wanted)
  claim if result is some(short) {
    short.wanted == wanted
      and short.got == pictures_of(pool, chosen, subject)
      and is_true(short.reason, pool, vetoed, chosen, subject)
  }

  got = chosen.count(at => subject.is_in(pool[at]))
  if got >= wanted { return none }

  var reason = Reason.not_enough_photos, has_vetoes = false
  for at, picture in pool {
    invariant match reason {
      :not_enough_photos => every i in 0..at { not is_left_out(pool, chosen, subject, i) }
      :hidden => (any i in 0..at { is_left_out(pool, chosen, subject, i) }) and every i in 0..at {
        if is_left_out(pool, chosen, subject, i) { pool[i].is_hidden }
      }
      :vetoed => any i in 0..at {
        is_left_out(pool, chosen, subject, i) and not pool[i].is_hidden
      }
      :same_burst => any i in 0..at { is_spare(pool, vetoed, chosen, subject, i) }
      :selection_full => false
    }

    invariant every i in 0..at {
      if is_spare(pool, vetoed, chosen, subject, i) {
        reason is :same_burst and uses_burst(pool, chosen, pool[i].burst)
      }
    }

    if not subject.is_in(picture) or chosen.has(at) { continue }
    if picture.is_hidden {
      if reason is :not_enough_photos { reason = :hidden }
    } else if vetoed.has(picture.id) {
      has_vetoes = true
      if reason is not :same_burst { reason = :vetoed }
    } else if chosen.any(other => pool[other].burst == picture.burst) {
      reason = :same_burst
    } else {
      return Shortfall { wanted, got, reason: :selection_full }
    }
  }

  Shortfall { wanted, got, reason, has_vetoes }
}

fn Shortfall.message(self, subject: Subject) -> Text {
  match subject {
    :cover(_) => photo_sentence(@reason, "cover")
    :pin(_) => photo_sentence(@reason, "pinned picture")
    :household(_, name) | :moment(_, name) => @sentence("of {name}")
    :anything => @sentence("of the party")
  }
}

// `of` names the subject, as in "of Doljabi".
fn Shortfall.sentence(self, of: Str) -> Text {
  other = if @got == 0 { "" } else { " other" }
  ruled_out = if @has_vetoes { "hidden or vetoed" } else { "hidden" }
  match @reason {
    :not_enough_photos => "The pool has no{other} picture {of}."
    :hidden | :vetoed => "Every{other} picture {of} is {ruled_out}."
    :same_burst =>
      "Every{other} picture {of} that isn't {ruled_out} shares a burst with one that was chosen."
    :selection_full => "The selection is full, with no room for {if @got == 0 { "a" } else { "another" }} picture {of}."
  }
}

// For a wish that only one photo can meet. `name` is what to call it, as in "cover".
fn photo_sentence(reason: Reason, name: Str) -> Text {
  match reason {
    :not_enough_photos => "The {name} is no longer in the pool."
    :hidden => "The {name} is hidden."
    :vetoed => "The {name} is vetoed."
    :same_burst => "The {name} shares a burst with one that was chosen."
    :selection_full => "The selection is full, with no room for the {name}."
  }
}

pub type WishKind = cover | pin | own_pictures | moment | count

pub data UnmetWish {
  wish: WishKind,
  photo: Text?,
  moment: Text?,
  wanted: Int,
  got: Int,
  reason: Reason,
  message: Text,
}

// Whether the entry names a wish for pictures of the subject.
spec fn UnmetWish.is_about(self, subject: Subject) -> Bool {
  match subject {
    :cover(id) => @wish is :cover and @photo == id and @moment is none
    :pin(id) => @wish is :pin and @photo == id and @moment is none
    :household(_, _) => @wish is :own_pictures and @photo is none and @moment is none
    :moment(id, _) => @wish is :moment and @photo is none and @moment == id
    :anything => @wish is :count and @photo is none and @moment is none
  }
}

// Whether this wish was missed, by as much as the entry says and for its reason.
spec fn UnmetWish.tells_of(
  self,
  pool: [Picture],
  vetoed: Set<Text>,
  chosen: [Int],
  subject: Subject,
  wanted: Int,
) -> Bool {
  @is_about(subject)
    and @wanted == wanted
    and @got == pictures_of(pool, chosen, subject)
    and @got < wanted
    and is_true(@reason, pool, vetoed, chosen, subject)
}

spec fn is_met_or_listed(
  listed: [UnmetWish],
  pool: [Picture],
  chosen: [Int],
  subject: Subject,
  wanted: Int,
) -> Bool {
  pictures_of(pool, chosen, subject) >= wanted or any entry in listed { entry.is_about(subject) }
}

// Whether every wish that `chosen` misses is listed, and all that's listed is true.
pub spec fn is_full_account(
  listed: [UnmetWish],
  pool: [Picture],
  wishes: Wishes,
  chosen: [Int],
) -> Bool {
  Wishes { household_id, household, moments, picks, cover } = wishes
  vetoed = picks.vetoed
  themselves = Subject.household(household_id, household.name)
  (if cover is some(photo) { is_met_or_listed(listed, pool, chosen, :cover(photo), 1) })
    and (every pin in picks.pinned { is_met_or_listed(listed, pool, chosen, :pin(pin), 1) })
    and is_met_or_listed(listed, pool, chosen, themselves, household.own_pictures)
    and (every (id, moment) in moments {
      is_met_or_listed(listed, pool, chosen, :moment(id, moment.name), 1)
    })
    and is_met_or_listed(listed, pool, chosen, :anything, household.count)
    and every entry in listed {
      (cover is some(photo) and entry.tells_of(pool, vetoed, chosen, :cover(photo), 1))
        or (any pin in picks.pinned { entry.tells_of(pool, vetoed, chosen, :pin(pin), 1) })
        or entry.tells_of(pool, vetoed, chosen, themselves, household.own_pictures)
        or (any (id, moment) in moments {
          entry.tells_of(pool, vetoed, chosen, :moment(id, moment.name), 1)
        })
        or entry.tells_of(pool, vetoed, chosen, :anything, household.count)
    }
}

// The wishes that a household's selection misses: for the cover, for each pin, for its own
// pictures, for each moment in the order given, and for its count.
pub fn list(pool: [Picture], wishes: Wishes, chosen: [Size]) -> List<UnmetWish> {
  require chosen.all(at => at < pool.size)
  claim is_full_account(result, pool, wishes, chosen)

  Wishes { household_id, household, moments, picks, cover } = wishes
  vetoed = picks.vetoed
  var listed = List<UnmetWish>()
  if cover is some(photo) and explain(pool, vetoed, chosen, :cover(photo), 1) is some(entry) {
    listed.push(entry)
  }

  listed.extend(picks.pinned.filter_map(pin => explain(pool, vetoed, chosen, :pin(pin), 1)))
  themselves = Subject.household(household_id, household.name)
  if explain(pool, vetoed, chosen, themselves, household.own_pictures) is some(entry) {
    listed.push(entry)
  }

  listed.extend(
    moments.filter_map(((id, moment)) => explain(pool, vetoed, chosen, :moment(id, moment.name), 1))
  )
  if explain(pool, vetoed, chosen, :anything, household.count) is some(entry) { listed.push(entry) }

  listed
}

fn explain(
  pool: [Picture],
  vetoed: Set<Text>,
  chosen: [Size],
  subject: Subject,
  wanted: Int,
) -> UnmetWish? {
  require chosen.all(at => at < pool.size)
  claim match result {
    some(entry) => entry.tells_of(pool, vetoed, chosen, subject, wanted)
    none => pictures_of(pool, chosen, subject) >= wanted
  }

  short = try shortfall(pool, vetoed, chosen, subject, wanted)
  UnmetWish {
    wish: match subject {
      :cover(_) => :cover
      :pin(_) => :pin
      :household(_, _) => :own_pictures
      :moment(_, _) => :moment
      :anything => :count
    },
    photo: if subject is :cover(id) | :pin(id) { id } else { none },
    moment: if subject is :moment(id, _) { id } else { none },
    wanted: short.wanted,
    got: short.got,
    reason: short.reason,
    message: short.message(subject),
  }
}
