// Signing up, logging in and leaving, which deletes the party.
import json
import server/account
import server/http { Anyone, NoLimit, Request, Response, SignedIn }
import server/members
import server/saved_state { Tx }
import server/verbs { Verbs }
import ./households
import ./state { database, State }

pub fn add_routes(edit router: http.Router<Text>) {
  router.write("POST /logout", log_out)

  // These hash a password, so they get a longer time limit.
  router.with(members.slow, group => {
    group.write("POST /join", join)
    group.write("POST /login", log_in)
    group.write("DELETE /me", leave)
  })

  members.on_removed(edit router, database, delete_party)
}

// server/members limits these two itself. Give any other route that lets anyone write a rate limit
// (`stet doc http.Limit`).
fn join(_: Anyone<NoLimit>, request: Request) -> Response {
  members.sign_up_by_name(request, database)
}

fn log_in(_: Anyone<NoLimit>, request: Request) -> Response {
  members.log_in_by_name(request, database)
}

fn log_out(caller: SignedIn<Text>, request: Request) -> Response {
  members.log_out(request, caller, database)
}

// For ten minutes after logging in, a member may leave out their password. The library checks none
// during its grace, so a request that sends one gets no grace.
fn leave(caller: SignedIn<Text>, request: Request, body: http.Body) -> Response {
  password = account.password_if_sent(request)
  password_grace = if password is none and not has_json_password(body) { 600s } else { 0s }
  members.delete_account(request, caller, password, database, password_grace)
}

// `password_if_sent` returns none for a password that isn't text, such as a number.
fn has_json_password(body: http.Body) -> Bool {
  sent = json.parse(body.bytes) catch _ { return false }
  sent.at("password").has_value()
}

// Deletes the party of an account that was closed. The library calls it as that member.
fn delete_party(edit state: State, edit tx: Tx, _member_id: Str) {
  party = copy tx.user_id
  if state.guests.has(party) { panic("a guest's key has no account to close") }

  // A new table won't compile until it's listed here.
  State {
    settings: _,
    covers: _,
    households: _,
    picks: _,
    moments: _,
    photos: _,
    hidden: _,
    guests: _,
  } = state

  state.settings.remove(party)
  state.covers.remove(party)
  _ = state.picks.remove_range(:under(party))
  _ = state.moments.remove_range(:under(party))
  _ = state.photos.remove_range(:under(party))
  _ = state.hidden.remove_range(:under(party))
  for ((_, household_id), _) in state.households.remove_range(:under(party)) {
    households.revoke_key(edit state, edit tx, party, household_id)
  }
}
