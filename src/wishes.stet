// What one household's selection should have. balance.stet weighs these wishes against each other,
// selection.stet puts the pictures together, and unmet.stet explains the wishes that they miss.
import ./state { Household, KeyMoment, Picks }

// `moments` has the party's key moments and their ids, the most important first. `cover` is the id
// of the party's cover.
pub data Wishes {
  household_id: Text,
  household: Household,
  moments: List<(Text, KeyMoment)>,
  picks: Picks,
  cover: Text?,
}
