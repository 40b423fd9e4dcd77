// The stored data. state_rules.stet has the rules that every change to it follows.
//
// An account is one party, so a party's id is its parents' member id. That id begins the key of
// each of the party's rows, and is the row's owner.
part state_rules

import server/attachments
import server/private_rows { Private, Reader }
import server/saved_state { Tx }
import server/store
import ./details { Details, is_real_date }

pub const max_households = 200
pub const max_moments = 50
pub const max_photos = 5_000
pub const max_hidden = 20_000
pub const max_picks = 200

pub type Name = Text
  where not it.is_blank() and it.char_count() <= 100, "must be 1 to 100 characters, and not blank"

// A time that a client sends. An offset can carry one out of the years that RFC 3339 can write, and
// other clients then couldn't read the replies that have it.
pub type SentTime = Moment
  where -62_167_219_200_000_000 <= it.micros() < 253_402_300_800_000_000,
    "must be in the years 0000 to 9999, in UTC"

// A count of 0 would leave no room for the picture of itself that a household is promised.
pub type Count = Int where 1 <= it <= 200

// `count` is the most pictures that its selection may have, and `own_pictures` is how many of them
// should show the household.
pub data Household { name: Name, count: Count, own_pictures: Count } where own_pictures <= count

// The photos that the parents want in a household's selection, the most wanted first, and those
// that it mustn't get. An id stays here when its photo is deleted.
//
// `deferred_cover` is an eligible cover that the selection was kept without. Whenever that photo is
// the cover it goes after the pins, or an upload that made room for it could displace them.
pub data Picks { pinned: List<Text> = [], vetoed: Set<Text> = Set(), deferred_cover: Text? = none }
  where pinned.size <= max_picks and vetoed.size <= max_picks

pub type Importance = Int where 1 <= it <= 5

// The photos of a key moment are those taken from `starts` up to, but not at, `ends`.
pub data KeyMoment { name: Name, starts: Moment, ends: Moment, importance: Importance }
  where starts < ends

// What a file's sender said it is. Nothing looks inside a file.
pub table Format | media_type: Str            | extension: Str {
  jpeg           | "image/jpeg"               | ".jpg"
  heic           | "image/heic"               | ".heic"
  png            | "image/png"                | ".png"
  webp           | "image/webp"               | ".webp"
  gif            | "image/gif"                | ".gif"
  other          | "application/octet-stream" | ""
}

// What the parents have said in place of the senders. No later copy changes it.
pub data Correction { taken_at: Moment? = none, households: Set<Text>? = none }

pub data Photo {
  file: attachments.File,
  format: Format,
  details: Details,
  correction: Correction = Correction {},
}

pub fn Photo.taken_at(self) -> Moment { @correction.taken_at else @details.taken_at }

pub fn Photo.households(self) -> read Set<Text> { @correction.households else @details.households }

pub data Hidden {}

pub type BurstSeconds = Int where 0 <= it <= 600

// `burst_seconds` is the longest pause between two shots of one burst.
pub data Settings { burst_seconds: BurstSeconds = 2 }

// The photo that the parents want on the front of every card.
pub data Cover { photo: Text }

pub type PartyTable<T: Copy + Owned> = store.Table<(Text, Text), Private<T>>

// The household that a guest key was issued to.
pub data Guest { party: Text, household: Text }
pub data GuestIndexes { household: store.Index<(Text, Text)> }

pub GuestIndexes is store.Indexes<Text, Guest> {
  fn add_keys(edit self, _caller_id: Text, guest: Guest) {
    @household.add_unique((guest.party, guest.household))
  }
}

pub type State {
  pub settings: store.Table<Text, Private<Settings>> = store.Table(),
  pub covers: store.Table<Text, Private<Cover>> = store.Table(),
  pub households: PartyTable<Household> = store.Table(),
  // By the household's id. One that has no row has no picks.
  pub picks: PartyTable<Picks> = store.Table(),
  pub moments: PartyTable<KeyMoment> = store.Table(),
  // By the SHA-256 of the file, so identical copies share a row.
  pub photos: PartyTable<Photo> = store.Table(),
  // Also by SHA-256. It's apart from the photos so that a file stays hidden after it's deleted.
  pub hidden: PartyTable<Hidden> = store.Table(),
  // By the caller's id that the key signs in with, which is `access.caller_id_of` it.
  pub guests: store.Table<Text, Guest, store.InMemory, GuestIndexes> = store.Table(),
}

pub State is store.Tables

pub const database = saved_state.Database<State>.new()
