import server/scenarios { wait }
import ./scenes { add_household, invite, sign_up, upload, with_server }

with scenarios

test "a wrong password doesn't delete the party, even just after signing in" {
  with_server(() => {
    ann = sign_up("ann")
    kim = invite(ann, add_household(ann, "Kim"))
    for file in ["A", "F", "G", "D", "E", "H"] { _ = upload(kim, file) }
    reply = ann.call("DELETE", "/me", `{"password":"not the password"}`)
    expect reply.status() == 403 and reply.text_at("error") == "bad_password"

    wait(1m)  // A party is deleted in the background.
    expect ann.get("/photos").int_at("photos.size") == 6 and kim.get("/households").status() == 200
    expect ann.call("DELETE", "/me", `{"password":"ann password"}`).status() == 204
    expect sign_up("bo").delete("/me").status() == 204
  })
}
