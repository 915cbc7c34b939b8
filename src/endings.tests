import keys { KeyChecks }
import server/scenarios
import ./scene { add_item, admin, fake_keys, hire, refusal, with_server }

with scenarios
with Keys, KeyChecks = fake_keys()

test "a buyer replaces the endings, and the back room can only read them" {
  with_server(() => {
    (buyer, back_room) = (hire("bea", "buyer"), hire("rob", "back_room"))
    expect buyer.put("/endings", `{"endings":[95,0,49,95]}`).body == `{"endings":[0,49,95]}`
    expect back_room.put("/endings", `{"endings":[99]}`).status() == 403
    for bad in ["[]", "[100]", "[-1]", "[0.5]"] {
      expect buyer.put("/endings", "\{\"endings\":{bad}}").status() == 400
    }

    expect back_room.get("/endings").body == `{"endings":[0,49,95]}`
  })
}

test "an ending can't be dropped while a price has it" {
  with_server(() => {
    _ = add_item("pan", 4999)
    reply = admin().put("/endings", `{"endings":[95]}`)
    expect refusal(reply) == "409 ending_in_use" and reply.text_at("sku") == "pan"
    expect admin().get("/endings").body == `{"endings":[99]}`
  })
}
