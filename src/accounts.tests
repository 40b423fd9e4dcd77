import json
import server/saved_state
import server/scenarios { day, wait }
import ./sample_states { add_party, cake_id, set_cover }
import ./scenes { add_household, invite, sign_up, upload, with_server }

with scenarios

test "a wrong password doesn't delete the party, even just after signing in" {
  with_server(() => {
    ann = sign_up("ann")
    kim = invite(ann, add_household(ann, "Kim"))
    for file in ["A", "F", "G", "D", "E", "H"] { _ = upload(kim, file) }
    reply = ann.call("DELETE", "/me", `{"password":"not the password"}`)
    expect reply.status() == 403 and reply.text_at("error") == "bad_password"

    wait(1m)  // A party is deleted in the background.
    expect ann.get("/photos").int_at("photos.size") == 6 and kim.get("/households").status() == 200
    expect ann.call("DELETE", "/me", `{"password":"ann password"}`).status() == 204
    expect sign_up("bo").delete("/me").status() == 204
  })
}

// Sends `DELETE /me` from a session of this age, and returns whether the party is gone.
fn closes_party(age: Duration, body: Str) -> Bool {
  ann = sign_up("ann")
  kim = invite(ann, add_household(ann, "Kim"))
  photo = "/photos/{upload(kim, "cake").text_at("id")}"
  wait(age)
  reply = ann.call("DELETE", "/me", body, if body.contains("=") { :form } else { :json })
  wait(1m)
  if reply.status() == 204 {
    expect ann.get(photo).status() == 401 and kim.get(photo).status() == 401
    return true
  }

  expect reply.status() == 403 and reply.text_at("error") == "bad_password"
  expect ann.get(photo).body == "cake" and kim.get(photo).body == "cake"
  false
}

test "nothing that's sent as the password closes a party, except the password" {
  age = each(0s, 9m, 11m)
  (body, is_right) = each(
    (`{"password":"ann password"}`, true),
    ("password=ann+password", true),
    (`{"password":"Ann password"}`, false),
    (`{"password":""}`, false),
    (`{"password":20270102}`, false),
    (`{"password":false}`, false),
    (`{"password":["ann password"]}`, false),
    (`{"password":{}}`, false),
    ("password=bo+password", false),
    ("password=", false),
  )

  with_server(() => { expect closes_party(age, body) == is_right })
}

test "no JSON value passes for the password" (sent: json.Sample) {
  password = json.encode_deep(sent.tree())
  with_server(() => {
    expect closes_party(0s, "\{\"password\":{password}}") == (password == "null")
  })
}

test "a party can be closed with no password for just ten minutes after signing in" {
  (age, body) = (each(0s, 9m, 11m), each("", `{}`, `{"password":null}`, "sure=yes"))
  with_server(() => { expect closes_party(age, body) == (age < 10m) })
}

test "an old session needs the password to delete the account" {
  with_server(() => {
    ann = sign_up("ann")
    wait(day)
    expect ann.delete("/me").status() == 403
    expect ann.call("DELETE", "/me", `{"password":"ann password"}`).status() == 204
  })
}

test "a closed account's party is deleted, and no other is" {
  var state = State {}, tx = saved_state.fake_tx("ann", Moment.epoch())
  for party in ["ann", "bo"] {
    add_party(edit state, party)
    set_cover(edit state, party, cake_id())
  }

  delete_party(edit state, edit tx, "ann")
  expect state.covers.all().keys() == ["bo"]
  expect state.households.all().keys() == [("bo", "0")]
  expect state.picks.all().keys() == [("bo", "0")]
  expect state.photos.all().keys() == [("bo", cake_id())]
  expect state.hidden.all().keys() == [("bo", "0")]
  expect state.settings.all().keys() == ["bo"]
  expect state.moments.all().keys() == [("bo", "0")]
  expect state.guests.all().keys() == ["key:bo"]
}
