// Signing up, logging in and leaving.
import json
import server/account
import server/http { Anyone, NoLimit, Request, Response, SignedIn }
import server/members
import server/verbs { Verbs }
import ./state { database, State }

pub fn add_routes(edit router: http.Router<Text>) {
  router.write("POST /logout", log_out)

  // These hash a password, so they get a longer time limit.
  router.with(members.slow, group => {
    group.write("POST /join", join)
    group.write("POST /login", log_in)
    group.write("DELETE /me", leave)
  })

  members.on_removed(edit router, database, State.remove_member)
}

// server/members limits these two itself. Give any other route that lets anyone write a rate limit
// (`stet doc http.Limit`).
fn join(_: Anyone<NoLimit>, request: Request) -> Response {
  members.sign_up_by_name(request, database)
}

fn log_in(_: Anyone<NoLimit>, request: Request) -> Response {
  members.log_in_by_name(request, database)
}

fn log_out(caller: SignedIn<Text>, request: Request) -> Response {
  members.log_out(request, caller, database)
}

// For ten minutes after logging in, a member may leave out their password. The library checks none
// during its grace, so a request that sends one gets no grace.
fn leave(caller: SignedIn<Text>, request: Request, body: http.Body) -> Response {
  password = account.password_if_sent(request)
  password_grace = if password is none and not has_json_password(body) { 600s } else { 0s }
  members.delete_account(request, caller, password, database, password_grace)
}

// `password_if_sent` returns none for a password that isn't text, such as a number.
fn has_json_password(body: http.Body) -> Bool {
  sent = json.parse(body.bytes) catch _ { return false }
  sent.at("password").has_value()
}
