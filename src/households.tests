import server/scenarios { kill, start }
import ./scenes { add_household, invite, sign_up, with_server }

with scenarios

test "a household wishes to be in half of its pictures, and outlasts a crash" {
  with_server(() => {
    parents = sign_up("ann")
    _ = add_household(parents, "김씨네", count: 5)
    kill()
    start([])
    listed = parents.get("/households")
    expect listed.text_at("households.0.name") == "김씨네"
    expect listed.int_at("households.0.own_pictures") == 3
  })
}

test "a household that makes no sense is refused" {
  with_server(() => {
    parents = sign_up("ann")
    for body in [
      `{"name":" "}`,
      `{"name":"Kim","count":0}`,
      `{"name":"Kim","count":201}`,
      `{"name":"Kim","own_pictures":0}`,
      `{"name":"Kim","count":2,"own_pictures":3}`,
    ] {
      expect parents.post("/households", body).status() == 400
    }
  })
}

test "a guest sees the households' names, and can't arrange the party" {
  with_server(() => {
    parents = sign_up("ann")
    kim = add_household(parents, "Kim")
    guest = invite(parents, kim)
    expect parents.put("/households/{kim}", `{"name":"Kims","count":3}`).int_at("count") == 3
    expect guest.get("/households").json_at("households.0")
      == json.object().put("id", kim).put("name", "Kims").finish()
    expect guest.put("/households/{kim}", `{"name":"Kim","count":99}`).status() == 401
    expect guest.post("/households/{kim}/key", "").status() == 401
  })
}

type Ending = new_key | household_removed | account_closed

test "a key ends with its replacement, its household or its party" {
  ending = each(Ending.all)
  with_server(() => {
    parents = sign_up("ann")
    kim = add_household(parents, "Kim")
    guest = invite(parents, kim)
    expect guest.get("/households").status() == 200
    match ending {
      :new_key => expect invite(parents, kim).get("/households").status() == 200
      :household_removed => expect parents.delete("/households/{kim}").status() == 204
      :account_closed => {
        expect parents.delete("/me").status() == 204
        scenarios.wait(1m)  // The party is deleted in the background.
      }
    }

    expect guest.get("/households").status() == 401
  })
}
