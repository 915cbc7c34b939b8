import keys { KeyChecks }
import server/scenarios { Reply }
import ./scene {
  add_item, add_rule, admin, fake_keys, mark_down, price_of, propose, propose_ending, refusal,
  reprice, with_dictionary_order, with_server,
}

with scenarios
with Keys, KeyChecks = fake_keys()

// README.md's store, and a kettle that no rule names.
fn with_store(scene: fn()) {
  with_server(() => {
    set_endings([49, 99])
    replies = [
      add_item("large", 4999, floor: 1500, shelf: "B2", on_hand: 10),
      add_item("small", 3499, floor: 1000, shelf: "A1", on_hand: 20),
      add_item("set", 7999, floor: 4000, shelf: "B2", on_hand: 3),
      add_item("kettle", 4999, on_hand: 5),
      add_rule("small-under-large", "small", ["large"]),
      add_rule("set-under-pieces", "set", ["large", "small"]),
    ]

    expect replies.all(each => each.status() == 201)
    scene()
  })
}

fn set_endings(endings: [Int]) {
  expect admin().put("/endings", json.object().put("endings", endings).finish()).status() == 200
}

fn raise(sku: Str, price: Int) {
  expect reprice(admin(), sku, price, replaces: price_of(sku)).status() == 200
}

fn rises(shown: Reply) -> List<Text> {
  changes = json.decode<List<Change>>(shown.json_at("changes"))
  changes.map(change => "{change.sku} {change.old_price_cents} to {change.new_price_cents}")
}

fn reductions(shown: Reply) -> List<Text> {
  reduced = json.decode<List<Reduced>>(shown.json_at("still_reduced"))
  reduced.map(item => "{item.sku} {item.price_cents} of {item.regular_price_cents}")
}

test "a proposal shows every rise and the value, and moves no price" {
  with_store(() => {
    sale = mark_down("large", 3000)
    shown = propose_ending(sale)
    expect shown.status() == 201 and shown.json_at("accepted_at") == "null"
    expect shown.int_at("markdown_id") == sale and shown.int_at("id") != sale
    expect shown.json_at("changes")
      == "["
        + `{"sku":"large","old_price_cents":2999,"new_price_cents":4999,"on_hand":10},`
        + `{"sku":"set","old_price_cents":5899,"new_price_cents":7999,"on_hand":3},`
        + `{"sku":"small","old_price_cents":2949,"new_price_cents":3499,"on_hand":20}]`
    expect shown.int_at("value_restored_cents") == 37_300 and shown.json_at("still_reduced") == "[]"
    expect price_of("large") == 2999
  })
}

test "only a markdown that has been accepted can be restored" {
  with_store(() => {
    expect refusal(propose_ending(propose("large", 3000).int_at("id"))) == "409 not_running"
    other = propose_ending(mark_down("kettle", 3999)).int_at("id")
    for id in [9999, 0, -1, other] { expect refusal(propose_ending(id)) == "422 unknown_markdown" }
    expect admin().post("/restorations", "\{}").status() == 400
  })
}

test "a hold is the highest that revisions gave an item, even after later markdowns" {
  with_store(() => {
    _ = mark_down("kettle", 1999)
    raise("kettle", 3499)
    _ = mark_down("kettle", 2999)
    raise("kettle", 3999)
    last = mark_down("kettle", 999)

    // Neither of these was accepted, so they hold nothing.
    _ = [propose("kettle", 499), propose("kettle", 99)]
    expect propose_ending(last).json_at("still_reduced")
      == `[{"sku":"kettle","price_cents":3999,"regular_price_cents":4999}]`
  })
}

test "a restoration covers what its markdown changed, and what today's rules lead to from there" {
  with_store(() => {
    sale = mark_down("large", 3000)
    _ = admin().delete("/rules/small-under-large")
    _ = mark_down("kettle", 1999)
    expect rises(propose_ending(sale)).has("small 2949 to 3499")
    expect reductions(propose_ending(sale)) == []

    _ = add_rule("kettle-under-set", "kettle", ["set"])
    expect reductions(propose_ending(sale)) == ["kettle 1999 of 4999"]
  })
}

test "proposals are listed latest first without their lists, until they're withdrawn" {
  with_store(() => {
    sale = mark_down("large", 3000)
    (first, second) = (propose_ending(sale).int_at("id"), propose_ending(sale).int_at("id"))
    page = admin().get("/restorations")
    expect page.int_at("items.0.id") == second and page.int_at("items.1.id") == first
    expect page.json_at("items.0")
      == "\{\"id\":{second},\"markdown_id\":{sale},\"value_restored_cents\":37300,"
        + "\"proposed_at\":{page.json_at("items.0.proposed_at")},\"accepted_at\":null}"

    expect admin().delete("/restorations/{second}").status() == 204
    expect admin().get("/restorations").int_at("items.size") == 1
    for id in [second, sale] {
      expect admin().get("/restorations/{id}").status() == 404
      expect admin().delete("/restorations/{id}").status() == 404
    }
  })
}

test "a proposal is shown as it was made, with its SKUs sorted by bytes" {
  with_dictionary_order(() => {
    _ = [add_item("a", 4999), add_item("B", 3999), add_rule("B-under-a", "B", ["a"])]
    _ = mark_down("a", 2999)
    shown = propose_ending(mark_down("a", 1999))
    expect rises(shown) == ["B 1899 to 2899", "a 1999 to 2999"]
    expect reductions(shown) == ["B 2899 of 3999", "a 2999 of 4999"]
    expect admin().get("/restorations/{shown.int_at("id")}").body == shown.body
  })
}
