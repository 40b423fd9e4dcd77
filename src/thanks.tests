import server/scenarios { TestClient }
import ./scenes {
  add_household, add_moment, invite, list_selections, selection_of, sign_up, upload, with_server,
}

with scenarios

// What the selection's files hold, as this client downloads them.
fn files_of(client: TestClient, household: Str) -> List<Text> {
  selection_of(client, household).pictures.map(picture => client.get("/photos/{picture.id}").body)
}

fn messages_of(parents: TestClient, household: Str) -> List<Text> {
  wishes = selection_of(parents, household).unmet else panic("the parents are told what's unmet")
  wishes.map(wish => wish.message)
}

test "each household is thanked with itself and the key moments, and what's missing is explained" {
  with_server(() => {
    parents = sign_up("ann")
    kim = add_household(parents, "Kim", count: 3)
    lee = add_household(parents, "Lee", count: 1)
    park = add_household(parents, "Park", count: 6)
    _ = add_moment(parents, "Cake", 100, 200)
    _ = add_moment(parents, "Doljabi", 300, 400, importance: 5)
    guest = invite(parents, kim)
    _ = upload(guest, "kims arrive", 0, households: [kim])
    _ = upload(guest, "cake", 150, stars: 5)
    _ = upload(guest, "reaching", 310, stars: 2)
    _ = upload(guest, "the thread", 311, stars: 4)
    _ = upload(guest, "lees cheer", 312, stars: 1, households: [lee])
    _ = upload(guest, "kims leave", 900, households: [kim])
    _ = upload(parents, "the thread", 86_400, stars: 4)

    expect files_of(guest, kim) == ["kims arrive", "the thread", "kims leave"]
    expect messages_of(parents, kim)
      == ["The selection is full, with no room for a picture of Cake."]
    expect files_of(parents, lee) == ["lees cheer"]
    expect files_of(parents, park) == ["kims arrive", "cake", "the thread", "kims leave"]
    expect messages_of(parents, park) == [
      "The pool has no picture of Park.",
      "Every other picture of the party that isn't hidden shares a burst with one that was chosen.",
    ]

    expect list_selections(parents) == [kim, lee, park].map(id => selection_of(parents, id))
  })
}

test "a household's wish to be pictured sets how much room is left for key moments" {
  with_server(() => {
    parents = sign_up("ann")
    kim = add_household(parents, "Kim")
    _ = add_moment(parents, "Doljabi", 100, 200, importance: 5)
    _ = add_moment(parents, "Cake", 300, 400)
    _ = upload(parents, "kims arrive", 0, households: [kim])
    _ = upload(parents, "the thread", 150)
    _ = upload(parents, "cake", 350)
    _ = upload(parents, "kims leave", 900, households: [kim])

    _ = parents.put("/households/{kim}", `{"name":"Kim","count":3,"own_pictures":1}`)
    expect files_of(parents, kim) == ["kims arrive", "the thread", "cake"]
    _ = parents.put("/households/{kim}", `{"name":"Kim","count":3,"own_pictures":2}`)
    expect files_of(parents, kim) == ["kims arrive", "the thread", "kims leave"]
  })
}

test "a selection has its household's name, and each picture's average rating" {
  with_server(() => {
    parents = sign_up("ann")
    kim = add_household(parents, "the Kims")
    guest = invite(parents, kim)
    _ = upload(parents, "cake", stars: 4)
    _ = upload(guest, "cake", stars: 5)
    thanks = selection_of(guest, kim)
    expect thanks.name == "the Kims"
    expect thanks.pictures.map(picture => picture.rating) == [Rating.units(450)]
  })
}

test "a household's only picture wins its burst from a key moment" {
  with_server(() => {
    parents = sign_up("ann")
    kim = add_household(parents, "Kim", count: 2)
    doljabi = add_moment(parents, "Doljabi", 100, 200, importance: 5)
    _ = upload(parents, "kims", 99, stars: 1, households: [kim])
    _ = upload(parents, "the thread", 100, stars: 5)
    _ = upload(parents, "rice cakes", 500)
    expect files_of(parents, kim) == ["kims", "rice cakes"]
    expect selection_of(parents, kim).unmet is some([wish])
      and wish.wish is :moment
      and wish.moment == doljabi
      and wish.reason is :same_burst
  })
}

test "of two equally important moments the earlier goes first, whichever was added first" {
  starts = each([100, 300], [300, 100])
  with_server(() => {
    parents = sign_up("ann")
    kim = add_household(parents, "Kim", count: 1)
    for start in starts {
      _ = add_moment(parents, "moment {start}", start, start + 100)
    }

    _ = upload(parents, "earlier", 150, stars: 1)
    _ = upload(parents, "later", 350, stars: 5)
    expect files_of(parents, kim) == ["earlier"]

    _ = add_moment(parents, "Doljabi", 500, 600, importance: 4)
    _ = upload(parents, "more important", 550, stars: 1)
    expect files_of(parents, kim) == ["more important"]
  })
}

test "a hidden photo stays out of selections, whoever a later copy says is in it" {
  with_server(() => {
    parents = sign_up("ann")
    kim = add_household(parents, "Kim", count: 1)
    guest = invite(parents, kim)
    _ = upload(guest, "rice cakes", 500, stars: 1)
    id = upload(guest, "tears").text_at("id")
    expect parents.put("/photos/{id}/hidden", "").status() == 204
    _ = upload(guest, "tears", 60, stars: 5, households: [kim])
    expect files_of(guest, kim) == ["rice cakes"]
    expect messages_of(parents, kim) == ["Every picture of Kim is hidden."]

    expect parents.delete("/photos/{id}/hidden").status() == 204
    expect files_of(guest, kim) == ["tears"] and messages_of(parents, kim) == []
  })
}

test "a guest sees only their own selection, without the explanations" {
  with_server(() => {
    parents = sign_up("ann")
    (kim, lee) = (add_household(parents, "Kim"), add_household(parents, "Lee"))
    guest = invite(parents, kim)
    expect selection_of(guest, kim).unmet is none
    expect guest.get("/households/{lee}/selection").status() == 404
    expect guest.get("/selections").status() == 401
  })
}
