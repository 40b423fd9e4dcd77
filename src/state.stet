// The stored data, and the rules that every change to it follows.
//
// An account is one party, so a party's id is its parents' member id. That id begins the key of
// each of the party's rows, and is the row's owner.
import server/attachments
import server/private_rows { Private, Reader }
import server/saved_state { Tx }
import server/store
import ./details { Details, is_real_date }

pub const max_households = 200
pub const max_moments = 50
pub const max_photos = 5_000
pub const max_hidden = 20_000
pub const max_picks = 200

pub type Name = Text
  where not it.is_blank() and it.char_count() <= 100, "must be 1 to 100 characters, and not blank"

// A time that a client sends. An offset can carry one out of the years that RFC 3339 can write, and
// other clients then couldn't read the replies that have it.
pub type SentTime = Moment
  where -62_167_219_200_000_000 <= it.micros() < 253_402_300_800_000_000,
    "must be in the years 0000 to 9999, in UTC"

// A count of 0 would leave no room for the picture of itself that a household is promised.
pub type Count = Int where 1 <= it <= 200

// `count` is the most pictures that its selection may have, and `own_pictures` is how many of them
// should show the household.
pub data Household { name: Name, count: Count, own_pictures: Count } where own_pictures <= count

// The photos that the parents want in a household's selection, the most wanted first, and those
// that it mustn't get. An id stays here when its photo is deleted.
//
// `deferred_cover` is an eligible cover that the selection was kept without. Whenever that photo is
// the cover it goes after the pins, or an upload that made room for it could displace them.
pub data Picks { pinned: List<Text> = [], vetoed: Set<Text> = Set(), deferred_cover: Text? = none }
  where pinned.size <= max_picks and vetoed.size <= max_picks

pub type Importance = Int where 1 <= it <= 5

// The photos of a key moment are those taken from `starts` up to, but not at, `ends`.
pub data KeyMoment { name: Name, starts: Moment, ends: Moment, importance: Importance }
  where starts < ends

// What a file's sender said it is. Nothing looks inside a file.
pub table Format | media_type: Str            | extension: Str {
  jpeg           | "image/jpeg"               | ".jpg"
  heic           | "image/heic"               | ".heic"
  png            | "image/png"                | ".png"
  webp           | "image/webp"               | ".webp"
  gif            | "image/gif"                | ".gif"
  other          | "application/octet-stream" | ""
}

// What the parents have said in place of the senders. No later copy changes it.
pub data Correction { taken_at: Moment? = none, households: Set<Text>? = none }

pub data Photo {
  file: attachments.File,
  format: Format,
  details: Details,
  correction: Correction = Correction {},
}

pub fn Photo.taken_at(self) -> Moment { @correction.taken_at else @details.taken_at }

pub fn Photo.households(self) -> read Set<Text> { @correction.households else @details.households }

pub data Hidden {}

pub type BurstSeconds = Int where 0 <= it <= 600

// `burst_seconds` is the longest pause between two shots of one burst.
pub data Settings { burst_seconds: BurstSeconds = 2 }

// The photo that the parents want on the front of every card.
pub data Cover { photo: Text }

pub type PartyTable<T: Copy + Owned> = store.Table<(Text, Text), Private<T>>

// The household that a guest key was issued to.
pub data Guest { party: Text, household: Text }
pub data GuestIndexes { household: store.Index<(Text, Text)> }

pub GuestIndexes is store.Indexes<Text, Guest> {
  fn add_keys(edit self, _caller_id: Text, guest: Guest) {
    @household.add_unique((guest.party, guest.household))
  }
}

pub type State {
  pub settings: store.Table<Text, Private<Settings>> = store.Table(),
  pub covers: store.Table<Text, Private<Cover>> = store.Table(),
  pub households: PartyTable<Household> = store.Table(),
  // By the household's id. One that has no row has no picks.
  pub picks: PartyTable<Picks> = store.Table(),
  pub moments: PartyTable<KeyMoment> = store.Table(),
  // By the SHA-256 of the file, so identical copies share a row.
  pub photos: PartyTable<Photo> = store.Table(),
  // Also by SHA-256. It's apart from the photos so that a file stays hidden after it's deleted.
  pub hidden: PartyTable<Hidden> = store.Table(),
  // By the caller's id that the key signs in with, which is `access.caller_id_of` it.
  pub guests: store.Table<Text, Guest, store.InMemory, GuestIndexes> = store.Table(),
}

pub State is store.Tables

pub const database = saved_state.Database<State>.new()

// Whether every row that was added, edited or removed is this party's.
fn changed_within<T: Copy + Owned + Equal>(
  party: Str,
  before: PartyTable<T>,
  after: PartyTable<T>,
) -> Bool {
  after.all_changes(before, ((owner, _), _, _) => owner == party)
    and after.all_new_values(before, row => row.owner, owner => owner == party)
}

// Whether a change to a photo is no more than an upload by this household could make. The photo is
// new if `before` is none.
fn is_upload(
  reader: Reader,
  household: Str,
  before: Private<Photo>?,
  after: Private<Photo>?,
) -> Bool {
  photo = (after else return false).read(reader) else return false
  stored = before else return photo.correction == Correction {}
    and photo.details.stars.all((voter, _) => voter == household)

  earlier = stored.read(reader) else return false
  photo.correction == earlier.correction
    and (photo.format == earlier.format or earlier.format is :other)
    and photo.details.adds_to(earlier.details, household)
}

// Whether no other key moment of the reader's party takes up any of this one's time.
fn stands_apart(
  reader: Reader,
  moments: PartyTable<KeyMoment>,
  id: Str,
  stored: Private<KeyMoment>,
) -> Bool {
  claim if stored.read(reader) is some(moment) and every other_id: Text {
    if other_id != id and moments.row((reader.owner, other_id)) is some(row) {
      row.read(reader) is some(other)
        and (other.ends <= moment.starts or moment.ends <= other.starts)
    }
  } {
    result
  }

  moment = stored.read(reader) else return false
  rows = moments.all().under(reader.owner).to_list()
  prove every (key, row) in rows { identical(moments.row((reader.owner, key.1)), some(row)) }
  rows.all((((_, other_id), row)) => {
    other_id == id
      or (row.read(reader) is some(other)
        and (other.ends <= moment.starts or moment.ends <= other.starts))
  })
}

pub State is saved_state.Stored {
  keeps_members = true
  keeps_files = true

  fn rules(before: State, after: State, edit tx: Tx) {
    // A new table won't compile until it's listed here.
    State { settings, covers, households, picks, moments, photos, hidden, guests } = after

    by_parents = changed_within(tx.user_id, before.households, households)
      and changed_within(tx.user_id, before.picks, picks)
      and changed_within(tx.user_id, before.moments, moments)
      and changed_within(tx.user_id, before.hidden, hidden)
      and settings.all_changes(before.settings, (owner, _, _) => owner == tx.user_id)
      and settings.all_new_values(before.settings, row => row.owner, owner => owner == tx.user_id)
      and covers.all_changes(before.covers, (owner, _, _) => owner == tx.user_id)
      and covers.all_new_values(before.covers, row => row.owner, owner => owner == tx.user_id)
      and guests.all_old_rows(before.guests, guest => guest.party == tx.user_id)
      and guests.all_new_values(before.guests, guest => guest.party, owner => owner == tx.user_id)
    kept_by_parents = tx.keeps_rule("only its parents arrange a party", by_parents)
    proved require kept_by_parents

    // So no change lifts a household's vetoes by dropping their row, or leaves them behind.
    with_household = picks.all_changes(
      before.picks,
      (key, _, _) => picks.has(key) == households.has(key),
    )
      and households.all_changes(
        before.households,
        (key, _, _) => households.has(key) or not picks.has(key),
      )
    kept_with_household =
      tx.keeps_rule("picks last just as long as their household", with_household)
    proved require kept_with_household

    party = before.guests.get(tx.user_id)?.party else tx.user_id
    by_members = changed_within(party, before.photos, photos)
    kept_by_members =
      tx.keeps_rule("only its parents and guests change a party's photos", by_members)
    proved require kept_by_members

    reader = private_rows.read_as(party)
    only_uploads = match before.guests.get(tx.user_id) {
      some(guest) => photos.all_changes(
        before.photos,
        (_, was, now) => is_upload(reader, guest.household, was, now),
      )
      none => true
    }

    kept_only_uploads = tx.keeps_rule("a guest can only add photos", only_uploads)
    proved require kept_only_uploads

    // Merging and hiding both go by the key, so a copy under any other would escape them.
    by_hash = photos.all_changes(before.photos, ((_, id), was, now) => {
      photo = (now else return true).read(reader) else return false
      match was {
        some(stored) => stored.read(reader) is some(earlier) and photo.file == earlier.file
        none => photo.file.sha256 == id
      }
    })

    kept_by_hash =
      tx.keeps_rule("a photo is added under the hash of its file, and keeps that file", by_hash)
    proved require kept_by_hash

    // This is about what the senders said, so a correction may have any year.
    stays_dated = photos.all_changes(before.photos, (_, was, now) => {
      photo = (now else return true).read(reader) else return false
      earlier = (was else return true).read(reader) else return false
      is_real_date(photo.details.taken_at) or not is_real_date(earlier.details.taken_at)
    })

    kept_dated = tx.keeps_rule("a photo that was sent with a real date keeps one", stays_dated)
    proved require kept_dated

    in_pool = covers.all_changes(before.covers, (owner, _, now) => {
      (now else return true).read(reader) is some(cover) and photos.has((owner, cover.photo))
    })
      and photos.all_changes(before.photos, ((owner, id), _, now) => {
        now is not none or (covers.get(owner) else return true).read(reader)?.photo != id
      })

    kept_in_pool = tx.keeps_rule("a party's cover is in its pool", in_pool)
    proved require kept_in_pool

    // Deleting a party removes its cover, its picks and its households together.
    spares_picks = covers.all_changes(before.covers, (_, _, _) => false)
      or picks.all_changes(before.picks, (key, _, _) => not households.has(key))
    kept_spares_picks = tx.keeps_rule("a change of cover leaves picks alone", spares_picks)
    proved require kept_spares_picks

    // The balancing needs each moment's pictures to be together in the pool.
    apart = moments.all_changes(before.moments, ((_, id), _, now) => {
      stands_apart(reader, moments, id, now else return true)
    })

    kept_apart = tx.keeps_rule("a party's key moments don't overlap", apart)
    proved require kept_apart

    tx.guard_rule(
      "a party's photos are limited",
      photos.count_under(party) <= max_photos,
      message: "This party has too many photos.",
    )

    tx.guard_rule(
      "a party's hidden files are limited",
      hidden.count_under(tx.user_id) <= max_hidden,
      message: "This party has too many hidden files.",
    )

    tx.guard_rule(
      "a party's key moments are limited",
      moments.count_under(tx.user_id) <= max_moments,
      message: "This party has too many key moments.",
    )

    tx.guard_rule(
      "a party's households are limited",
      households.count_under(tx.user_id) <= max_households,
      message: "This party has too many households.",
    )
  }
}
