import keys { KeyChecks }
import server/scenarios
import ./scene {
  add_item, admin, fake_keys, hire, mark_down, price_of, propose, refusal, reprice, with_server,
  with_store,
}

with scenarios
with Keys, KeyChecks = fake_keys()

test "items are added, listed, revised and removed" {
  with_server(() => {
    expect add_item("pan", 4999).status() == 201 and add_item("lid", 999).status() == 201
    first = admin().get("/items?limit=1")
    expect first.text_at("items.0.sku") == "lid"
    expect admin().get("/items?after={first.text_at("next")}").text_at("items.0.sku") == "pan"

    expect admin().patch("/items/pan", `{"shelf":"B2","on_hand":7}`).status() == 200
    expect admin().get("/items/pan").body
      == `{"sku":"pan","name":"The pan","shelf":"B2","price_cents":4999,"floor_cents":1,"on_hand":7}`

    expect admin().delete("/items/lid").status() == 204
    expect admin().get("/items/lid").status() == 404
  })
}

test "a new item needs a free SKU, an allowed ending and a price at or above its floor" {
  with_server(() => {
    expect add_item("pan", 4999, floor: 4999).status() == 201
    expect refusal(add_item("pan", 999)) == "409 sku_taken"
    expect refusal(add_item("lid", 998)) == "422 ending_not_allowed"
    expect refusal(add_item("lid", 999, floor: 1000)) == "422 below_floor"
    expect add_item("a/b", 999).status() == 400
    expect add_item("lid", 999, shelf: "A1 ").status() == 400
    expect add_item("lid", 999, floor: 0).status() == 400
    expect add_item("lid", 999, on_hand: -1).status() == 400
    expect add_item("lid", 100_000_099).status() == 400
    expect admin().get("/items").int_at("items.size") == 1
  })
}

test "a revision can raise a price, but can't lower it or leave it invalid" {
  with_server(() => {
    _ = add_item("pan", 4999)
    expect refusal(admin().patch("/items/pan", `{"price_cents":3999}`)) == "409 needs_markdown"
    expect refusal(reprice(admin(), "pan", 5000, replaces: 4999)) == "422 ending_not_allowed"
    expect refusal(admin().patch("/items/pan", `{"floor_cents":5000}`)) == "422 below_floor"
    expect admin().patch("/items/pan", `{"sku":"pot"}`).status() == 400
    expect reprice(admin(), "pan", 5999, replaces: 4999).status() == 200
    expect price_of("pan") == 5999
  })
}

fn mark_down_large() {
  _ = mark_down("large", 3000)
  expect [price_of("large"), price_of("small"), price_of("set")] == [2999, 2949, 5899]
}

test "sending back an item that was read before a markdown doesn't undo the markdown" {
  with_store(() => {
    buyer = hire("bea", "buyer")
    moved = buyer.get("/items/large").body.replace("B2", "C1")
    mark_down_large()

    marked = buyer.get("/items/large").body
    for caller in [buyer, hire("ann", "manager"), admin()] {
      reply = caller.patch("/items/large", moved)
      expect buyer.get("/items/large").body == marked
      expect refusal(reply) == "409 unconfirmed_raise"
    }
  })
}

test "a revision that names an outdated price saves nothing, even if it has no price" {
  with_store(() => {
    mark_down_large()
    buyer = hire("bea", "buyer")
    marked = buyer.get("/items/large").body
    for price in [`"price_cents":4999,`, `"price_cents":2999,`, ""] {
      body = `{"shelf":"C1",` + price + `"replaces_price_cents":4999}`
      expect refusal(buyer.patch("/items/large", body)) == "409 price_changed"
      expect buyer.get("/items/large").body == marked
    }

    // Repeating today's price needs nothing more.
    moved = marked.replace("B2", "C1")
    expect buyer.patch("/items/large", moved).status() == 200
    expect buyer.get("/items/large").body == moved
    expect buyer.patch("/items/large", `{"replaces_price_cents":2999}`).body == moved
  })
}

test "a raise has to name today's price, and still to keep the rules and the endings" {
  with_store(() => {
    mark_down_large()
    buyer = hire("bea", "buyer")
    expect refusal(buyer.patch("/items/small", `{"price_cents":3499}`)) == "409 unconfirmed_raise"
    broken = reprice(buyer, "small", 3499, replaces: 2949)
    expect refusal(broken) == "409 rule_broken" and broken.text_at("rule") == "small-under-large"
    expect refusal(reprice(buyer, "small", 2950, replaces: 2949)) == "422 ending_not_allowed"
    expect price_of("small") == 2949

    raised = reprice(buyer, "large", 4999, replaces: 2999)
    expect raised.status() == 200
      and raised.body
        == `{"sku":"large","name":"The large","shelf":"B2","price_cents":4999,"floor_cents":1500,"on_hand":10}`
    expect refusal(reprice(buyer, "large", 4999, replaces: 2999)) == "409 price_changed"
    expect buyer.get("/items/large").body == raised.body
  })
}

test "the price that's named is judged after 400, 403 and 404, and before other refusals" {
  with_store(() => {
    buyer = hire("bea", "buyer")
    expect refusal(reprice(buyer, "large", 3999, replaces: 4999)) == "409 needs_markdown"
    expect refusal(reprice(buyer, "large", 3999, replaces: 2999)) == "409 price_changed"
    expect reprice(buyer, "wok", 5999, replaces: 4999).status() == 404
    expect reprice(hire("rob", "back_room"), "large", 5999, replaces: 2999).status() == 403

    for (fields, code) in [
      (`"price_cents":5999`, "unconfirmed_raise"),
      (`"replaces_price_cents":2999`, "price_changed"),
    ] {
      for bad in [
        `"sku":"pot"`,
        `"on_hand":-1`,
        `"color":"red"`,
        `"name":"a\u0000b"`,
        `"shelf":"A\u00001"`,
      ] {
        expect buyer.patch("/items/large", "\{{fields},{bad}}").status() == 400
      }

      expect refusal(buyer.patch("/items/large", "\{{fields},\"floor_cents\":9999}"))
        == "409 {code}"
    }
  })
}

test "the price that's named has to be a price, and a new item can't name one" {
  with_store(() => {
    buyer = hire("bea", "buyer")
    for bad in ["0", "null", `"4999"`, "-1", "4999.5", "100000001", "true"] {
      expect buyer.patch("/items/large", "\{\"replaces_price_cents\":{bad}}").status() == 400
    }

    for limit in [1, 100_000_000] {
      expect refusal(reprice(buyer, "large", 5999, replaces: limit)) == "409 price_changed"
    }

    wok = buyer.get("/items/large").body.replace("large", "wok")
    expect buyer.post("/items", wok.replace("}", `,"replaces_price_cents":4999}`)).status() == 400
    expect buyer.post("/items", wok).status() == 201
  })
}

// Leaves the wok with a floor of 1000, and 10 on hand on A1.
fn add_wok() {
  expect add_item("wok", 4999, floor: 1000, on_hand: 10).status() == 201
}

test "sending back an item that was read before its floor was raised doesn't undo the floor" {
  with_store(() => {
    add_wok()
    (buyer, manager) = (hire("bea", "buyer"), hire("ann", "manager"))
    moved = buyer.get("/items/wok").body.replace("A1", "C1")
    expect manager.patch("/items/wok", `{"floor_cents":4000,"on_hand":50}`).status() == 200

    for (caller, added, code) in [
      (buyer, "", "unconfirmed_floor"),
      (admin(), "", "unconfirmed_floor"),
      (buyer, `,"replaces_price_cents":4999`, "unconfirmed_floor"),
      (buyer, `,"replaces_floor_cents":1000`, "floor_changed"),
    ] {
      reply = caller.patch("/items/wok", moved.replace("}", added + "}"))
      expect buyer.get("/items/wok").body
        == `{"sku":"wok","name":"The wok","shelf":"A1","price_cents":4999,"floor_cents":4000,"on_hand":50}`
      expect refusal(reply) == "409 {code}"
    }

    expect refusal(propose("wok", 1999)) == "422 below_floor"
  })
}

test "lowering a floor has to name today's, and raising or repeating it doesn't" {
  with_store(() => {
    add_wok()
    buyer = hire("bea", "buyer")
    lowering = `{"floor_cents":800,"replaces_floor_cents":1000}`
    lowered = buyer.patch("/items/wok", lowering)
    expect lowered.status() == 200
      and lowered.body
        == `{"sku":"wok","name":"The wok","shelf":"A1","price_cents":4999,"floor_cents":800,"on_hand":10}`
    expect refusal(buyer.patch("/items/wok", lowering)) == "409 floor_changed"
    for body in [`{"on_hand":7}`, `{"floor_cents":800}`, `{"floor_cents":3500}`] {
      expect buyer.patch("/items/wok", body).status() == 200
    }

    raised = buyer.get("/items/wok").body
    for (body, code) in [
      (`{"shelf":"C1","replaces_floor_cents":800}`, "floor_changed"),
      (`{"price_cents":5499,"floor_cents":1}`, "unconfirmed_raise"),
      (`{"price_cents":5499,"replaces_floor_cents":800}`, "unconfirmed_raise"),
      (`{"replaces_price_cents":1,"replaces_floor_cents":800}`, "price_changed"),
      (`{"price_cents":3999,"floor_cents":1}`, "unconfirmed_floor"),
      (`{"price_cents":3999,"replaces_floor_cents":800}`, "floor_changed"),
    ] {
      expect refusal(buyer.patch("/items/wok", body)) == "409 {code}"
      expect buyer.get("/items/wok").body == raised
    }
  })
}

test "the floor that's named has to be a floor, and a new item can't name one" {
  with_store(() => {
    add_wok()
    buyer = hire("bea", "buyer")
    for bad in ["0", "null", `"3500"`, "-1", "1000.5", "100000001"] {
      expect buyer.patch("/items/wok", "\{\"replaces_floor_cents\":{bad}}").status() == 400
    }

    for limit in [1, 100_000_000] {
      reply = buyer.patch("/items/wok", "\{\"replaces_floor_cents\":{limit}}")
      expect refusal(reply) == "409 floor_changed"
    }

    pot = buyer.get("/items/wok").body.replace("wok", "pot")
    expect buyer.post("/items", pot.replace("}", `,"replaces_floor_cents":1000}`)).status() == 400
    expect buyer.post("/items", pot).status() == 201
  })
}

const cheap_kettle: Str =
  `{"sku":"kettle","name":"Kettle","shelf":"A1","price_cents":999,"floor_cents":1,"on_hand":1}`

test "a buyer can't remove an item, and so can't add it again for less" {
  with_store(() => {
    buyer = hire("bea", "buyer")
    for sku in ["kettle", "large", "wok", "not.a.sku"] {
      expect buyer.delete("/items/{sku}").status() == 403
    }

    expect refusal(buyer.post("/items", cheap_kettle)) == "409 sku_taken"
    expect price_of("kettle") == 4999
  })
}

// This is where rules 7, 9 and 10 in NOTES.md stop.
test "a manager can remove an item while nothing names it, and a buyer can then start it afresh" {
  with_store(() => {
    (buyer, manager) = (hire("bea", "buyer"), hire("ann", "manager"))
    expect manager.delete("/items/wok").status() == 404

    // A rule, a proposal and an accepted markdown each keep an item.
    expect manager.delete("/items/large").status() == 409
    waiting = propose("kettle", 2999).int_at("id")
    expect manager.delete("/items/kettle").status() == 409
    expect manager.delete("/markdowns/{waiting}").status() == 204

    expect manager.delete("/items/kettle").status() == 204
    expect buyer.post("/items", cheap_kettle).status() == 201 and price_of("kettle") == 999
    expect admin().get("/retag-lists").int_at("items.size") == 0

    mark_down_large()
    expect buyer.delete("/rules/set-under-pieces").status() == 204
    expect manager.delete("/items/set").status() == 409
  })
}
