import tasks
import server/scenarios
import ./scenes { add_moment, moment_form, sign_up, upload, with_server }

with scenarios

test "a photo is of the moment in which it was taken, from its start up to its end" {
  with_server(() => {
    parents = sign_up("ann")
    for seconds in [99, 100, 199, 200, 300] { _ = upload(parents, "shot {seconds}", seconds) }
    (cake, doljabi) =
      (add_moment(parents, "Cake", 200, 300), add_moment(parents, "Doljabi", 100, 200))
    expect parents.get("/moments").text_at("moments.0.name") == "Doljabi"
    pool = parents.get("/photos")
    expect [1, 2, 3].map(i => pool.text_at("photos.{i}.moment")) == [doljabi, doljabi, cake]
    for i in [0, 4] { expect not pool.json_at("photos.{i}").contains("moment") }

    expect parents.delete("/moments/{cake}").status() == 204
    expect not parents.get("/photos").contains(cake)
  })
}

test "a moment can't be empty, or overlap any but itself" {
  with_server(() => {
    parents = sign_up("ann")
    (cake, _) = (add_moment(parents, "Cake", 200, 300), add_moment(parents, "Doljabi", 100, 200))
    expect parents.post("/moments", moment_form("Toast", 5, 5)).status() == 400
    expect parents.post("/moments", moment_form("Toast", 0, 101)).status() == 409
    expect parents.post("/moments", moment_form("Toast", 0, 999)).status() == 409
    expect parents.put("/moments/{cake}", moment_form("Cake", 199, 300)).status() == 409
    expect parents.put("/moments/{cake}", moment_form("Cake", 250, 400)).status() == 200
  })
}

test "of two overlapping moments that are sent at once, one is saved" {
  with_server(() => {
    parents = sign_up("ann")
    form = moment_form("Cake", 0, 9)
    statuses =
      simulate(only: [], () => tasks.map_index(2, _ => parents.post("/moments", form).status()))
    expect statuses.sorted() == [201, 409]
  })
}
