// The stored data, and the rules that every change to it follows.
//
// An account is one party, so a party's id is its parents' member id. That id begins the key of
// each of the party's rows, and is the row's owner.
import server/private_rows { Private }
import server/saved_state { Tx }
import server/store

pub const max_households = 200

pub type Name = Text
  where not it.is_blank() and it.char_count() <= 100, "must be 1 to 100 characters, and not blank"

// A count of 0 would leave no room for the picture of itself that a household is promised.
pub type Count = Int where 1 <= it <= 200

// `count` is the most pictures that its selection may have, and `own_pictures` is how many of them
// should show the household.
pub data Household { name: Name, count: Count, own_pictures: Count } where own_pictures <= count

pub type PartyTable<T: Copy + Owned> = store.Table<(Text, Text), Private<T>>

pub type State { pub households: PartyTable<Household> = store.Table() }
pub State is store.Tables

pub const database = saved_state.Database<State>.new()

// Deletes the party of an account that was closed. The library calls it as that member.
pub fn State.remove_member(edit self, edit tx: Tx, _member_id: Str) {
  State { households: _ } = self  // A new table won't compile until it's listed here.
  _ = @households.remove_range(:under(tx.user_id))
}

// Whether every row that was added, edited or removed is this party's.
fn changed_within<T: Copy + Owned + Equal>(
  party: Str,
  before: PartyTable<T>,
  after: PartyTable<T>,
) -> Bool {
  after.all_changes(before, ((owner, _), _, _) => owner == party)
    and after.all_new_values(before, row => row.owner, owner => owner == party)
}

pub State is saved_state.Stored {
  keeps_members = true

  fn rules(before: State, after: State, edit tx: Tx) {
    State { households } = after  // A new table won't compile until it's listed here.

    by_parents = changed_within(tx.user_id, before.households, households)
    tx.guard_rule("only its parents arrange a party", by_parents)

    tx.guard_rule(
      "a party's households are limited",
      households.count_under(tx.user_id) <= max_households,
      message: "This party has too many households.",
    )
  }
}
