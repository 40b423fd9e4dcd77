import server/saved_state
import ./state { Guest }

fn ann_with_a_guest() -> State {
  var state = State {}
  state.guests.put("key:kim", Guest { party: "ann", household: "kim" })
  state
}

fn change_by(user_id: Str) -> Tx { saved_state.fake_tx(user_id, Moment.epoch()) }

test "a guest writes for their household, and never for the parents" {
  state = ann_with_a_guest()
  guest = writer_for(state, change_by("key:kim"))
  expect guest.party() == "ann" and guest.sender() == "kim"
  expect parents_for(state, change_by("key:kim")) fails error.Error { status: 403, .. }
  expect parents_for(state, change_by("ann")).sender() == "ann"
}

test "a key that was revoked after its request signed in gets no party of its own" {
  expect writer_for(ann_with_a_guest(), change_by("key:lee")) fails error.Error { status: 401, .. }
}
