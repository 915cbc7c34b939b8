import keys
import server/scenarios
import ./scene { fake_keys, hire, with_server }

with scenarios
with Keys, keys.KeyChecks = fake_keys()

test "a buyer replaces the endings, and the back room can only read them" {
  with_server(() => {
    (buyer, back_room) = (hire("bea", "buyer"), hire("rob", "back_room"))
    expect buyer.put("/endings", `{"endings":[95,0,49,95]}`).body == `{"endings":[0,49,95]}`
    expect back_room.put("/endings", `{"endings":[99]}`).status() == 403
    for bad in ["[]", "[100]", "[-1]", "[0.5]"] {
      expect buyer.put("/endings", "\{\"endings\":{bad}}").status() == 400
    }

    expect back_room.get("/endings").body == `{"endings":[0,49,95]}`
  })
}
