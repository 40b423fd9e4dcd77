import server/scenarios { kill, start }
import ./scenes { add_household, sign_up, with_server }

with scenarios

test "a household wishes to be in half of its pictures, and outlasts a crash" {
  with_server(() => {
    parents = sign_up("ann")
    _ = add_household(parents, "김씨네", count: 5)
    kill()
    start([])
    listed = parents.get("/households")
    expect listed.text_at("households.0.name") == "김씨네"
    expect listed.int_at("households.0.own_pictures") == 3
  })
}

test "a household that makes no sense is refused" {
  with_server(() => {
    parents = sign_up("ann")
    for body in [
      `{"name":" "}`,
      `{"name":"Kim","count":0}`,
      `{"name":"Kim","count":201}`,
      `{"name":"Kim","own_pictures":0}`,
      `{"name":"Kim","count":2,"own_pictures":3}`,
    ] {
      expect parents.post("/households", body).status() == 400
    }
  })
}
