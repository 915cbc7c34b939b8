import keys { KeyChecks }
import server/scenarios
import ./scene { add_item, admin, fake_keys, price_of, refusal, with_server }

with scenarios
with Keys, KeyChecks = fake_keys()

test "items are added, listed, revised and removed" {
  with_server(() => {
    expect add_item("pan", 4999).status() == 201 and add_item("lid", 999).status() == 201
    first = admin().get("/items?limit=1")
    expect first.text_at("items.0.sku") == "lid"
    expect admin().get("/items?after={first.text_at("next")}").text_at("items.0.sku") == "pan"

    expect admin().patch("/items/pan", `{"shelf":"B2","on_hand":7}`).status() == 200
    expect admin().get("/items/pan").body
      == `{"sku":"pan","name":"The pan","shelf":"B2","price_cents":4999,"floor_cents":1,"on_hand":7}`

    expect admin().delete("/items/lid").status() == 204
    expect admin().get("/items/lid").status() == 404
  })
}

test "a new item needs a free SKU, an allowed ending and a price at or above its floor" {
  with_server(() => {
    expect add_item("pan", 4999, floor: 4999).status() == 201
    expect refusal(add_item("pan", 999)) == "409 sku_taken"
    expect refusal(add_item("lid", 998)) == "422 ending_not_allowed"
    expect refusal(add_item("lid", 999, floor: 1000)) == "422 below_floor"
    expect add_item("a/b", 999).status() == 400
    expect add_item("lid", 999, shelf: "A1 ").status() == 400
    expect add_item("lid", 999, floor: 0).status() == 400
    expect add_item("lid", 999, on_hand: -1).status() == 400
    expect add_item("lid", 100_000_099).status() == 400
    expect admin().get("/items").int_at("items.size") == 1
  })
}

test "a revision can raise a price, but can't lower it or leave it invalid" {
  with_server(() => {
    _ = add_item("pan", 4999)
    expect refusal(admin().patch("/items/pan", `{"price_cents":3999}`)) == "409 needs_markdown"
    expect refusal(admin().patch("/items/pan", `{"price_cents":5000}`)) == "422 ending_not_allowed"
    expect refusal(admin().patch("/items/pan", `{"floor_cents":5000}`)) == "422 below_floor"
    expect admin().patch("/items/pan", `{"sku":"pot"}`).status() == 400
    expect admin().patch("/items/pan", `{"price_cents":5999}`).status() == 200
    expect price_of("pan") == 5999
  })
}
