// What is known about a photo, merged from what was said of each of its copies.

pub type Stars = Int where 1 <= it <= 5
pub type Rating = Decimal(2)

// What came with one upload. `sender` is the id of a household, or of the parents.
pub data Report { sender: Text, taken_at: Moment, stars: Stars, households: List<Text> }

pub data Details { taken_at: Moment, households: Set<Text>, stars: Map<Text, Stars> }
  where stars.size > 0

const start_of_2010 = Moment.from_seconds(1_262_304_000)

// An older time is taken to come from a clock that was reset, or from a file that lost its date.
pub fn is_real_date(time: Moment) -> Bool { time >= start_of_2010 }

pub fn Details.new(report: Report) -> Details {
  var stars = Map<Text, Stars>()
  stars[report.sender] = report.stars
  Details { taken_at: report.taken_at, households: Set.of(report.households), stars }
}

// A real date wins over one that isn't. Otherwise the earlier time does, because a forwarded copy
// is often dated by when it was saved.
fn better_time(one: Moment, other: Moment) -> Moment {
  if is_real_date(one) == is_real_date(other) { return min(one, other) }
  if is_real_date(one) { one } else { other }
}

// Each sender has one vote, so a second copy can change their rating but can't add weight to it.
pub fn Details.merge(edit self, report: Report) {
  claim is_time_of(@taken_at, [old @taken_at, report.taken_at])
  claim every id: Text {
    @households.has(id) == ((old @households).has(id) or report.households.has(id))
  }

  @taken_at = better_time(@taken_at, report.taken_at)
  @households.extend(report.households)
  @stars[report.sender] = report.stars
}

// Whether these details keep all that was known `earlier`, and differ in no vote but `sender`'s.
pub fn Details.adds_to(self, earlier: Details, sender: Str) -> Bool {
  gains_real_date = is_real_date(@taken_at) and not is_real_date(earlier.taken_at)
  (@taken_at <= earlier.taken_at or gains_real_date)
    and @households.has_all(earlier.households)
    and @stars.all((voter, stars) => voter == sender or earlier.stars.get(voter) == stars)
    and earlier.stars.all((voter, _) => @stars.has(voter))
}

// Every copy comes with a vote, which stays even if its household is removed.
pub fn Details.was_sent_by(self, sender: Str) -> Bool { @stars.has(sender) }

pub fn Details.rating(self) -> Rating {
  Rating.from_ratio(@stars.values().sum(), @stars.size, :half_even)
    else panic("an average of 1 to 5 stars fits")
}

spec fn is_from_2010(time: Moment) -> Bool { time.micros() >= 1_262_304_000_000_000 }

// Whether `time` is the earliest that was sent from 2010 on, or the earliest of all if none was.
pub spec fn is_time_of(time: Moment, sent: [Moment]) -> Bool {
  sent.has(time) and every other in sent {
    if is_from_2010(other) == is_from_2010(time) { time <= other } else { is_from_2010(time) }
  }
}

// A photo's time once these copies have arrived, in this order. Only the proof below calls it.
fn time_after(copies: [Report]) -> Moment {
  require not copies.is_empty()
  claim is_time_of(result, copies.map(report => report.taken_at))

  var details = Details(copies[0])
  for at in 1..copies.size { details.merge(copies[at]) }

  details.taken_at
}

pub proof fn order_never_changes_the_time(one: [Report], other: [Report]) {
  require not one.is_empty(), is_permutation(one, other)
  claim time_after(one) == time_after(other)
}
