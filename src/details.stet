// What is known about a photo, merged from what was said of each of its copies.

pub type Stars = Int where 1 <= it <= 5
pub type Rating = Decimal(2)

// What came with one upload. `sender` is the id of a household, or of the parents.
pub data Report { sender: Text, taken_at: Moment, stars: Stars, households: List<Text> }

pub data Details { taken_at: Moment, households: Set<Text>, stars: Map<Text, Stars> }
  where stars.size > 0

pub fn Details.new(report: Report) -> Details {
  var stars = Map<Text, Stars>()
  stars[report.sender] = report.stars
  Details { taken_at: report.taken_at, households: Set.of(report.households), stars }
}

// The earliest time wins, because a forwarded copy is often dated by when it was saved. Each sender
// has one vote, so sending a photo again can change a rating but can't add weight to it.
pub fn Details.merge(edit self, report: Report) {
  claim @taken_at == min(old @taken_at, report.taken_at)
  claim every id: Text {
    @households.has(id) == ((old @households).has(id) or report.households.has(id))
  }

  @taken_at = min(@taken_at, report.taken_at)
  @households.extend(report.households)
  @stars[report.sender] = report.stars
}

// Whether these details keep all that was known `earlier`, and differ in no vote but `sender`'s.
pub fn Details.adds_to(self, earlier: Details, sender: Str) -> Bool {
  @taken_at <= earlier.taken_at
    and @households.has_all(earlier.households)
    and @stars.all((voter, stars) => voter == sender or earlier.stars.get(voter) == stars)
    and earlier.stars.all((voter, _) => @stars.has(voter))
}

pub fn Details.rating(self) -> Rating {
  Rating.from_ratio(@stars.values().sum(), @stars.size, :half_even)
    else panic("an average of 1 to 5 stars fits")
}
