import keys { KeyChecks }
import server/scenarios
import ./scene { accept, admin, fake_keys, hire, propose, stock_pans, with_server }

with scenarios
with Keys, KeyChecks = fake_keys()

test "an accepted markdown has a list of just its changes, grouped by shelf" {
  with_server(() => {
    stock_pans()
    (rob, id) = (hire("rob", "back_room"), propose("large", 3000).int_at("id"))
    expect rob.get("/retag-lists/{id}").status() == 404
    expect rob.get("/retag-lists").int_at("items.size") == 0

    _ = accept(id)
    expect rob.get("/retag-lists").int_at("items.0.id") == id
    expect rob.get("/retag-lists/{id}").json_at("shelves")
      == `[{"shelf":"A1","items":[`
        + `{"sku":"small","name":"The small","old_price_cents":3499,"price_cents":2899,"on_hand":20}]},`
        + `{"shelf":"B2","items":[`
        + `{"sku":"large","name":"The large","old_price_cents":4999,"price_cents":2999,"on_hand":10},`
        + `{"sku":"set","name":"The set","old_price_cents":7999,"price_cents":5799,"on_hand":3}]}]`
  })
}

test "an older list follows an item to its new shelf and its new price" {
  with_server(() => {
    stock_pans()
    first = accept(propose("kettle", 2499).int_at("id")).int_at("id")
    second = accept(propose("kettle", 1999).int_at("id")).int_at("id")
    _ = admin().patch("/items/kettle", `{"shelf":"Clearance"}`)

    older = admin().get("/retag-lists/{first}")
    expect older.text_at("shelves.0.shelf") == "Clearance"
    expect older.int_at("shelves.0.items.0.price_cents") == 1999
    expect admin().get("/retag-lists").int_at("items.0.id") == second
  })
}
