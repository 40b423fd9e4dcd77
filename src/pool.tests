import tasks
import server/attachments
import server/saved_state
import ./details { Details, Report }
import ./state { Correction, Household, max_households, max_photos }

// What a request may use, by default.
const request_bytes = 256 << 20

// Ids as long as the store's.
fn household_ids(from: Int, count: Int) -> List<Text> {
  List.filled_by(count, i => (from + i).zero_pad(32))
}

// Rows keep growing as households vote, the parents correct, and households are removed and others
// invited. The pool shows little of that, and mustn't need room for it.
test "a tenth of the largest pool takes a tenth of a request's memory, whatever was said of it" {
  var state = State {}
  viewer = access.writer_for(state, saved_state.fake_tx("ann", Moment.epoch()))
  invited = household_ids(0, max_households)
  for id in invited {
    household = Household { name: "Kim", count: 2, own_pictures: 1 }
    state.households.put(viewer.key(id), viewer.own(household))
  }

  removed = household_ids(max_households, 3 * max_households)
  named = invited + each(List<Text>(), removed)
  first = Report { sender: "ann", taken_at: Moment.epoch(), stars: 3, households: named }
  var details = Details(first)
  for sender in each(List<Text>(), invited + removed) {
    details.merge(Report { ..first, sender, households: [] })
  }

  correction = each(Correction {}, Correction { households: Set.of(invited) })
  photo = Photo { file: attachments.fake_file("cake"), format: :jpeg, details, correction }
  for i in 0..max_photos / 10 { state.photos.put(viewer.key("{i}"), viewer.own(photo)) }

  limits = tasks.Limits { memory: request_bytes / 10 }
  expect tasks.isolated(limits: limits, () => load(state, viewer).size) == max_photos / 10
}
