import server/scenarios
import ./scenes { burst_numbers, sign_up, upload, with_server }

with scenarios

test "the parents choose how rapid a burst is" {
  with_server(() => {
    parents = sign_up("ann")
    for seconds in [0, 5] { _ = upload(parents, "shot {seconds}", seconds) }
    expect parents.put("/settings", `{"burst_seconds":-1}`).status() == 400
    expect parents.get("/settings").int_at("burst_seconds") == 2
    expect parents.put("/settings", `{"burst_seconds":5}`).status() == 200
    expect burst_numbers(parents) == [1, 1]
  })
}
