// The stored data, and the rules that every change to it follows.
//
// An account is one party, so a party's id is its parents' member id. That id begins the key of
// each of the party's rows, and is the row's owner.
import server/api_keys
import server/private_rows { Private }
import server/saved_state { Tx }
import server/store

pub const max_households = 200

pub type Name = Text
  where not it.is_blank() and it.char_count() <= 100, "must be 1 to 100 characters, and not blank"

// A count of 0 would leave no room for the picture of itself that a household is promised.
pub type Count = Int where 1 <= it <= 200

// `count` is the most pictures that its selection may have, and `own_pictures` is how many of them
// should show the household.
pub data Household { name: Name, count: Count, own_pictures: Count } where own_pictures <= count

pub type PartyTable<T: Copy + Owned> = store.Table<(Text, Text), Private<T>>

// The household that a guest key was issued to.
pub data Guest { party: Text, household: Text }
pub data GuestIndexes { household: store.Index<(Text, Text)> }

pub GuestIndexes is store.Indexes<Text, Guest> {
  fn add_keys(edit self, _caller_id: Text, guest: Guest) {
    @household.add_unique((guest.party, guest.household))
  }
}

pub type State {
  pub households: PartyTable<Household> = store.Table(),
  // By the caller's id that the key signs in with.
  pub guests: store.Table<Text, Guest, store.InMemory, GuestIndexes> = store.Table(),
}

pub State is store.Tables

pub const database = saved_state.Database<State>.new()

// Ends a household's key, if it has one. To server/api_keys, each household is a team.
pub fn State.revoke_key(edit self, edit tx: Tx, party: Str, household: Str) {
  (caller_id, _) = @guests.find(it => it.household, (party, household)) else return
  @guests.remove(caller_id)
  api_keys.revoke_team_keys(edit tx, household)
}

// Deletes the party of an account that was closed. The library calls it as that member.
pub fn State.remove_member(edit self, edit tx: Tx, party: Str) {
  State { households: _, guests: _ } = self  // A new table won't compile until it's listed here.
  for ((_, household), _) in @households.remove_range(:under(party)) {
    @revoke_key(edit tx, party, household)
  }
}

// Whether every row that was added, edited or removed is this party's.
fn changed_within<T: Copy + Owned + Equal>(
  party: Str,
  before: PartyTable<T>,
  after: PartyTable<T>,
) -> Bool {
  after.all_changes(before, ((owner, _), _, _) => owner == party)
    and after.all_new_values(before, row => row.owner, owner => owner == party)
}

pub State is saved_state.Stored {
  keeps_members = true

  fn rules(before: State, after: State, edit tx: Tx) {
    State { households, guests } = after  // A new table won't compile until it's listed here.

    by_parents = changed_within(tx.user_id, before.households, households)
      and guests.all_old_rows(before.guests, guest => guest.party == tx.user_id)
      and guests.all_new_values(before.guests, guest => guest.party, party => party == tx.user_id)
    tx.guard_rule("only its parents arrange a party", by_parents)

    tx.guard_rule(
      "a party's households are limited",
      households.count_under(tx.user_id) <= max_households,
      message: "This party has too many households.",
    )
  }
}
