import keys { KeyChecks }
import server/scenarios
import ./scene {
  add_item, add_rule, admin, fake_keys, price_of, propose, refusal, stock_pans, with_server,
}

with scenarios
with Keys, KeyChecks = fake_keys()

test "a proposal shows every change and the total cost, and moves no price" {
  with_server(() => {
    stock_pans()
    reply = propose("large", 3000)
    expect reply.status() == 201 and reply.json_at("accepted_at") == "null"
    expect reply.json_at("changes")
      == "["
        + `{"sku":"large","old_price_cents":4999,"new_price_cents":2999,"on_hand":10},`
        + `{"sku":"set","old_price_cents":7999,"new_price_cents":5799,"on_hand":3},`
        + `{"sku":"small","old_price_cents":3499,"new_price_cents":2899,"on_hand":20}]`
    expect reply.int_at("total_cost_cents") == 2000 * 10 + 2200 * 3 + 600 * 20

    expect admin().get("/markdowns/{reply.int_at("id")}").body == reply.body
    expect admin().get("/markdowns").int_at("items.0.total_cost_cents") == 38_600
    expect price_of("large") == 4999
  })
}

test "a proposal that would break a floor shows the chain, and isn't kept" {
  with_server(() => {
    stock_pans()
    reply = propose("large", 1999)
    expect refusal(reply) == "422 below_floor"
    expect reply.json_at("chain")
      == "["
        + `{"sku":"large","rule":null,"old_price_cents":4999,"at_most_cents":1999,"new_price_cents":1999,"floor_cents":1000},`
        + `{"sku":"small","rule":"small-under-large","old_price_cents":3499,"at_most_cents":1998,"new_price_cents":1899,"floor_cents":1000},`
        + `{"sku":"set","rule":"set-under-pieces","old_price_cents":7999,"at_most_cents":3897,"new_price_cents":3799,"floor_cents":4000}]`
    expect admin().get("/markdowns").int_at("items.size") == 0
  })
}

test "a proposal has to lower the price of a real item" {
  with_server(() => {
    stock_pans()
    expect refusal(propose("wok", 999)) == "422 unknown_item"
    expect refusal(propose("large", 4999)) == "409 not_lower"
    expect propose("large", 0).status() == 400

    reply = propose("kettle", 98)
    expect refusal(reply) == "422 below_floor"
      and reply.json_at("chain.0.new_price_cents") == "null"
  })
}

test "a loop that would run for fifty million rounds is stopped and shown" {
  with_server(() => {
    _ = admin().put("/endings", json.object().put("endings", List.filled_by(100, n => n)).finish())
    _ = [add_item("ring", 99_999_998), add_item("boxed", 99_999_999), add_item("box", 500)]
    _ = [add_rule("dearer", "ring", ["boxed"]), add_rule("cheaper", "boxed", ["ring", "box"])]
    reply = propose("box", 1)
    expect refusal(reply) == "422 unsettled" and reply.int_at("chain.size") == 5
  })
}
