// The rules that every change to the stored data follows. Each compares the State before the change
// with the one after it, and reads only the rows that changed.
part of state

pub State is saved_state.Stored {
  keeps_members = true
  keeps_files = true

  fn rules(before: State, after: State, edit tx: Tx) {
    guest = before.guests.get(tx.user_id)
    party = guest?.party else tx.user_id
    reader = private_rows.read_as(party)

    by_parents =
      tx.keeps_rule("only its parents arrange a party", is_arranged_by(tx.user_id, before, after))
    proved require by_parents

    with_household = tx.keeps_rule(
      "picks last just as long as their household",
      picks_last_with_households(before, after),
    )
    proved require with_household

    by_members = tx.keeps_rule(
      "only its parents and guests change a party's photos",
      changed_within(party, before.photos, after.photos, key => key.0),
    )
    proved require by_members

    only_uploads =
      tx.keeps_rule("a guest can only add photos", guest_only_uploads(reader, guest, before, after))
    proved require only_uploads

    by_hash = tx.keeps_rule(
      "a photo is added under the hash of its file, and keeps that file",
      photos_keep_their_files(reader, before, after),
    )
    proved require by_hash

    dated = tx.keeps_rule(
      "a photo that was sent with a real date keeps one",
      photos_stay_dated(reader, before, after),
    )
    proved require dated

    in_pool =
      tx.keeps_rule("a party's cover is in its pool", cover_stays_in_pool(reader, before, after))
    proved require in_pool

    spares_picks =
      tx.keeps_rule("a change of cover leaves picks alone", cover_spares_picks(before, after))
    proved require spares_picks

    apart = tx.keeps_rule(
      "a party's key moments don't overlap",
      moments_stay_apart(reader, before, after),
    )
    proved require apart

    guard_limits(party, after, edit tx)
  }
}

// Whether all that changed, apart from photos, belongs to the party of these parents.
fn is_arranged_by(parents: Str, before: State, after: State) -> Bool {
  // A new table won't compile until it's listed here. Guests add photos, so those have their own
  // rule.
  State { settings, covers, households, picks, moments, photos: _, hidden, guests } = after

  changed_within(parents, before.households, households, key => key.0)
    and changed_within(parents, before.picks, picks, key => key.0)
    and changed_within(parents, before.moments, moments, key => key.0)
    and changed_within(parents, before.hidden, hidden, key => key.0)
    and changed_within(parents, before.settings, settings, key => key)
    and changed_within(parents, before.covers, covers, key => key)
    and guests.all_old_rows(before.guests, guest => guest.party == parents)
    and guests.all_new_values(before.guests, guest => guest.party, party => party == parents)
}

// Whether every row that was added, edited or removed is this party's, by its key and by its owner.
fn changed_within<K: store.SavedKey, T: Copy + Owned + Equal>(
  party: Str,
  before: store.Table<K, Private<T>>,
  after: store.Table<K, Private<T>>,
  party_in_key: fn(K) -> Str,
) -> Bool {
  after.all_changes(before, (key, _, _) => party_in_key(key) == party)
    and after.all_new_values(before, row => row.owner, owner => owner == party)
}

// So no change lifts a household's vetoes by dropping their row, or leaves them behind.
fn picks_last_with_households(before: State, after: State) -> Bool {
  State { households, picks, .. } = after
  picks.all_changes(before.picks, (key, _, _) => picks.has(key) == households.has(key))
    and households.all_changes(
      before.households,
      (key, _, _) => households.has(key) or not picks.has(key),
    )
}

// `guest` is who made the change, or none if it wasn't a guest.
fn guest_only_uploads(reader: Reader, guest: Guest?, before: State, after: State) -> Bool {
  sender = guest else return true
  after.photos.all_changes(
    before.photos,
    (_, was, now) => is_upload(reader, sender.household, was, now),
  )
}

// Whether a change to a photo is no more than an upload by this household could make. The photo is
// new if `before` is none.
fn is_upload(
  reader: Reader,
  household_id: Str,
  before: Private<Photo>?,
  after: Private<Photo>?,
) -> Bool {
  photo = (after else return false).read(reader) else return false
  stored = before else return photo.correction == Correction {}
    and photo.details.stars.all((voter, _) => voter == household_id)

  earlier = stored.read(reader) else return false
  photo.correction == earlier.correction
    and (photo.format == earlier.format or earlier.format is :other)
    and photo.details.adds_to(earlier.details, household_id)
}

// Merging and hiding both go by the key, so a copy under any other would escape them.
fn photos_keep_their_files(reader: Reader, before: State, after: State) -> Bool {
  after.photos.all_changes(before.photos, ((_, id), was, now) => {
    photo = (now else return true).read(reader) else return false
    match was {
      some(stored) => stored.read(reader) is some(earlier) and photo.file == earlier.file
      none => photo.file.sha256 == id
    }
  })
}

// This is about what the senders said, so a correction may have any year.
fn photos_stay_dated(reader: Reader, before: State, after: State) -> Bool {
  after.photos.all_changes(before.photos, (_, was, now) => {
    photo = (now else return true).read(reader) else return false
    earlier = (was else return true).read(reader) else return false
    is_real_date(photo.details.taken_at) or not is_real_date(earlier.details.taken_at)
  })
}

fn cover_stays_in_pool(reader: Reader, before: State, after: State) -> Bool {
  State { covers, photos, .. } = after
  covers.all_changes(before.covers, (party, _, now) => {
    (now else return true).read(reader) is some(cover) and photos.has((party, cover.photo))
  })
    and photos.all_changes(before.photos, ((party, id), _, now) => {
      now is not none or (covers.get(party) else return true).read(reader)?.photo != id
    })
}

// Picks may change along with a cover only if their household is gone, as when a party is deleted.
fn cover_spares_picks(before: State, after: State) -> Bool {
  // A test that no changed row can pass holds just if no row changed.
  covers_are_unchanged = after.covers.all_changes(before.covers, (_, _, _) => false)
  covers_are_unchanged
    or after.picks.all_changes(before.picks, (key, _, _) => not after.households.has(key))
}

// The balancing needs each moment's pictures to be together in the pool.
fn moments_stay_apart(reader: Reader, before: State, after: State) -> Bool {
  after.moments.all_changes(before.moments, ((_, id), _, now) => {
    stands_apart(reader, after.moments, id, now else return true)
  })
}

// Whether no other key moment of the reader's party takes up any of this one's time.
fn stands_apart(
  reader: Reader,
  moments: PartyTable<KeyMoment>,
  id: Str,
  stored: Private<KeyMoment>,
) -> Bool {
  claim if stored.read(reader) is some(moment) and every other_id: Text {
    if other_id != id and moments.row((reader.owner, other_id)) is some(row) {
      row.read(reader) is some(other)
        and (other.ends <= moment.starts or moment.ends <= other.starts)
    }
  } {
    result
  }

  moment = stored.read(reader) else return false
  rows = moments.all().under(reader.owner).to_list()
  prove every (key, row) in rows { identical(moments.row((reader.owner, key.1)), some(row)) }
  rows.all((((_, other_id), row)) => {
    other_id == id
      or (row.read(reader) is some(other)
        and (other.ends <= moment.starts or moment.ends <= other.starts))
  })
}

// No route tests these limits, so they aren't proved. A change that's over one gets 409.
fn guard_limits(party: Str, after: State, edit tx: Tx) {
  tx.guard_rule(
    "a party's photos are limited",
    after.photos.count_under(party) <= max_photos,
    message: "This party has too many photos.",
  )

  tx.guard_rule(
    "a party's hidden files are limited",
    after.hidden.count_under(tx.user_id) <= max_hidden,
    message: "This party has too many hidden files.",
  )

  tx.guard_rule(
    "a party's key moments are limited",
    after.moments.count_under(tx.user_id) <= max_moments,
    message: "This party has too many key moments.",
  )

  tx.guard_rule(
    "a party's households are limited",
    after.households.count_under(tx.user_id) <= max_households,
    message: "This party has too many households.",
  )
}
