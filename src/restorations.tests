import keys { KeyChecks }
import tasks
import server/scenarios { Reply }
import ./scene {
  accept, accept_restoration, add_item, add_rule, admin, end, fake_keys, hire, mark_down, price_of,
  propose, propose_restoration, raise, refusal, reprice, set_endings, store_prices,
  with_data_from_before, with_dictionary_order, with_store,
}

with scenarios
with Keys, KeyChecks = fake_keys()

fn rises(shown: Reply) -> List<Text> {
  changes = json.decode<List<Change>>(shown.json_at("changes"))
  changes.map(change => "{change.sku} {change.old_price_cents} to {change.new_price_cents}")
}

fn reductions(shown: Reply) -> List<Text> {
  reduced = json.decode<List<Reduced>>(shown.json_at("still_reduced"))
  reduced.map(item => "{item.sku} {item.price_cents} of {item.regular_price_cents}")
}

test "a proposal shows every rise and the value, and moves no price" {
  with_store(() => {
    sale = mark_down("large", 3000)
    shown = propose_restoration(sale)
    expect shown.status() == 201 and shown.json_at("accepted_at") == "null"
    expect shown.int_at("markdown_id") == sale and shown.int_at("id") != sale
    expect shown.json_at("changes")
      == "["
        + `{"sku":"large","old_price_cents":2999,"new_price_cents":4999,"on_hand":10},`
        + `{"sku":"set","old_price_cents":5899,"new_price_cents":7999,"on_hand":3},`
        + `{"sku":"small","old_price_cents":2949,"new_price_cents":3499,"on_hand":20}]`
    expect shown.int_at("value_restored_cents") == 37_300 and shown.json_at("still_reduced") == "[]"
    expect price_of("large") == 2999
  })
}

test "only a markdown that has been accepted can be restored" {
  with_store(() => {
    expect refusal(propose_restoration(propose("large", 3000).int_at("id"))) == "409 not_running"
    other = propose_restoration(mark_down("kettle", 3999)).int_at("id")
    for id in [9999, 0, -1, other] {
      expect refusal(propose_restoration(id)) == "422 unknown_markdown"
    }

    expect admin().post("/restorations", "\{}").status() == 400
  })
}

test "a hold is the highest that revisions gave an item, even after later markdowns" {
  with_store(() => {
    _ = mark_down("kettle", 1999)
    raise("kettle", 3499)
    _ = mark_down("kettle", 2999)
    raise("kettle", 3999)
    last = mark_down("kettle", 999)

    // Neither of these was accepted, so they hold nothing.
    _ = [propose("kettle", 499), propose("kettle", 99)]
    expect propose_restoration(last).json_at("still_reduced")
      == `[{"sku":"kettle","price_cents":3999,"regular_price_cents":4999}]`
  })
}

test "a restoration covers what its markdown changed, and what today's rules lead to from there" {
  with_store(() => {
    sale = mark_down("large", 3000)
    _ = admin().delete("/rules/small-under-large")
    _ = mark_down("kettle", 1999)
    expect rises(propose_restoration(sale)).has("small 2949 to 3499")
    expect reductions(propose_restoration(sale)) == []

    _ = add_rule("kettle-under-set", "kettle", ["set"])
    expect reductions(propose_restoration(sale)) == ["kettle 1999 of 4999"]
  })
}

test "proposals are listed latest first without their lists, until they're withdrawn" {
  with_store(() => {
    sale = mark_down("large", 3000)
    (first, second) =
      (propose_restoration(sale).int_at("id"), propose_restoration(sale).int_at("id"))
    page = admin().get("/restorations")
    expect page.int_at("items.0.id") == second and page.int_at("items.1.id") == first
    expect page.json_at("items.0")
      == "\{\"id\":{second},\"markdown_id\":{sale},\"value_restored_cents\":37300,"
        + "\"proposed_at\":{page.json_at("items.0.proposed_at")},\"accepted_at\":null}"

    expect admin().delete("/restorations/{second}").status() == 204
    expect admin().get("/restorations").int_at("items.size") == 1
    for id in [second, sale] {
      expect admin().get("/restorations/{id}").status() == 404
      expect admin().delete("/restorations/{id}").status() == 404
    }
  })
}

test "a proposal is shown as it was made, with its SKUs sorted by bytes" {
  with_dictionary_order(() => {
    _ = [add_item("a", 4999), add_item("B", 3999), add_rule("B-under-a", "B", ["a"])]
    _ = mark_down("a", 2999)
    shown = propose_restoration(mark_down("a", 1999))
    expect rises(shown) == ["B 1899 to 2899", "a 1999 to 2999"]
    expect reductions(shown) == ["B 2899 of 3999", "a 2999 of 4999"]
    expect admin().get("/restorations/{shown.int_at("id")}").body == shown.body
  })
}

// ## Accepting one

fn ended_at(markdown_id: Int) -> Text {
  admin().get("/markdowns/{markdown_id}").json_at("ended_at")
}

test "accepting puts the prices back and ends the markdown, once" {
  with_store(() => {
    sale = mark_down("large", 3000)
    id = propose_restoration(sale).int_at("id")
    expect ended_at(sale) == "null"

    accepted = accept_restoration(id)
    expect accepted.status() == 200 and store_prices() == [4999, 3499, 7999, 4999]
    expect ended_at(sale) != "null" and ended_at(sale) == accepted.json_at("accepted_at")
    expect admin().get("/markdowns").json_at("items.0.ended_at") == ended_at(sale)
    expect accept(sale).json_at("ended_at") == ended_at(sale)
      and store_prices() == [4999, 3499, 7999, 4999]
    expect refusal(propose_restoration(sale)) == "409 not_running"

    _ = mark_down("large", 3000)
    repeat = accept_restoration(id)
    expect repeat.status() == 200 and repeat.body == accepted.body
    expect store_prices() == [2999, 2949, 5899, 4999]
  })
}

test "an accepted restoration has a retagging list of its own, at the top" {
  with_store(() => {
    (rob, sale) = (hire("rob", "back_room"), mark_down("large", 3000))
    id = propose_restoration(sale).int_at("id")
    expect rob.get("/retag-lists/{id}").status() == 404
    expect rob.get("/retag-lists").int_at("items.size") == 1

    accepted_at = accept_restoration(id).json_at("accepted_at")
    expect rob.get("/retag-lists").json_at("items.0")
      == "\{\"id\":{id},\"kind\":\"restoration\",\"sku\":\"large\",\"accepted_at\":{accepted_at}}"
    expect rob.get("/retag-lists").text_at("items.1.kind") == "markdown"
    expect rob.get("/retag-lists/{id}").text_at("kind") == "restoration"
    expect rob.get("/retag-lists/{id}").json_at("shelves")
      == `[{"shelf":"A1","items":[`
        + `{"sku":"small","name":"The small","old_price_cents":2949,"price_cents":3499,"on_hand":20}]},`
        + `{"shelf":"B2","items":[`
        + `{"sku":"large","name":"The large","old_price_cents":2999,"price_cents":4999,"on_hand":10},`
        + `{"sku":"set","name":"The set","old_price_cents":5899,"price_cents":7999,"on_hand":3}]}]`

    // The markdown's list stays, but no longer has a sale price put on a tag.
    older = rob.get("/retag-lists/{sale}")
    expect older.text_at("kind") == "markdown"
      and older.int_at("shelves.0.items.0.price_cents") == 3499
  })
}

test "of two sales that share a set, ending the first leaves what the second needs" {
  with_store(() => {
    (a, b) = (mark_down("large", 3999), mark_down("small", 2499))
    first = end(a)
    expect rises(first) == ["large 3999 to 4999", "set 6449 to 7449"]
    expect first.int_at("value_restored_cents") == 13_000
    expect reductions(first) == ["set 7449 of 7999", "small 2499 of 3499"]
    expect end(b).int_at("value_restored_cents") == 21_650
      and store_prices() == [4999, 3499, 7999, 4999]
  })
}

test "of two sales that share a set, the second can be ended first" {
  with_store(() => {
    (a, b) = (mark_down("large", 3999), mark_down("small", 2499))
    expect rises(end(b)) == ["set 6449 to 7449", "small 2499 to 3499"]
    expect rises(end(a)) == ["large 3999 to 4999", "set 7449 to 7999"]
  })
}

test "a sale that a deeper one has overtaken ends with no changes" {
  with_store(() => {
    (a, b) = (mark_down("kettle", 3999), mark_down("kettle", 2999))
    first = end(a)
    expect rises(first) == [] and first.int_at("value_restored_cents") == 0
    expect reductions(first) == ["kettle 2999 of 4999"] and ended_at(a) != "null"
    expect admin().get("/retag-lists").int_at("items.size") == 2
    expect admin().get("/retag-lists/{first.int_at("id")}").status() == 404
    expect rises(end(b)) == ["kettle 2999 to 4999"]
  })
}

test "ending the deeper of two sales goes back to the other's price" {
  with_store(() => {
    _ = mark_down("kettle", 3999)
    expect rises(end(mark_down("kettle", 2999))) == ["kettle 2999 to 3999"]
  })
}

test "a buyer's raise lifts a hold, and the regular price too" {
  with_store(() => {
    a = mark_down("large", 3000)
    raise("large", 3499)
    _ = end(mark_down("large", 3199))
    expect store_prices() == [3499, 3449, 6899, 4999]

    raise("large", 5499)
    expect rises(end(a)) == ["set 6899 to 7999", "small 3449 to 3499"]
    expect rises(end(mark_down("large", 4999))) == ["large 4999 to 5499"]
  })
}

test "a hold goes by the price that was asked, so a new ending can let its item rise" {
  with_store(() => {
    (a, b) = (mark_down("kettle", 3999), mark_down("kettle", 3048))
    set_endings([29, 49, 99])
    first = end(a)
    expect rises(first) == ["kettle 2999 to 3029"] and first.int_at("value_restored_cents") == 150
    expect reductions(first) == ["kettle 3029 of 4999"]

    second = end(b)
    expect rises(second) == ["kettle 3029 to 4999"]
    expect second.int_at("value_restored_cents") == 9850
  })
}

test "a restoration keeps today's endings and rules" {
  with_store(() => {
    _ = add_item("lid", 1249)
    a = mark_down("lid", 999)
    set_endings([99])
    expect reductions(end(a)) == ["lid 1199 of 1249"]

    set_endings([49, 99])
    b = mark_down("large", 3000)
    _ = add_rule("large-under-kettle", "large", ["kettle"])
    expect reductions(end(b)) == ["large 4949 of 4999"]
    expect store_prices() == [4949, 3499, 7999, 4999] and price_of("lid") == 1199
  })
}

test "prices that can only rise together are restored" {
  with_store(() => {
    _ = [add_item("pot", 2999), add_item("pan", 2949), add_item("spoon", 99)]
    _ = [add_rule("pan", "pan", ["pot"]), add_rule("pot", "pot", ["pan", "spoon"])]
    sale = mark_down("pot", 1999)
    expect refusal(reprice(admin(), "pot", 2049, replaces: 1999)) == "409 rule_broken"
    expect refusal(reprice(admin(), "pan", 1999, replaces: 1949)) == "409 rule_broken"
    expect rises(end(sale)) == ["pan 1949 to 2949", "pot 1999 to 2999"]
  })
}

test "other prices make a proposal stale, but other stock doesn't" {
  with_store(() => {
    a = mark_down("large", 3000)
    r = propose_restoration(a).int_at("id")
    _ = mark_down("set", 4999)
    expect refusal(accept_restoration(r)) == "409 stale" and ended_at(a) == "null"

    (s, t) = (propose_restoration(a).int_at("id"), propose_restoration(a).int_at("id"))
    _ = admin().patch("/items/large", `{"on_hand":12}`)
    accepted = accept_restoration(s)
    expect accepted.status() == 200 and store_prices() == [4999, 3499, 4999, 4999]
    expect accepted.int_at("value_restored_cents") == 35_000
    expect admin().get("/restorations/{s}").body == accepted.body

    expect refusal(accept_restoration(t)) == "409 not_running"
    expect admin().delete("/restorations/{t}").status() == 204
      and accept_restoration(t).status() == 404
    expect refusal(admin().delete("/restorations/{s}")) == "409 already_accepted"
  })
}

test "each kind's routes only know its own ids, and neither can be withdrawn once it's accepted" {
  with_store(() => {
    a = mark_down("large", 3000)
    r = propose_restoration(a).int_at("id")
    replies = [
      admin().get("/markdowns/{r}"),
      accept(r),
      admin().delete("/markdowns/{r}"),
      accept_restoration(a),
    ]
    expect replies.all(each => each.status() == 404) and price_of("large") == 2999

    expect accept_restoration(r).status() == 200
    for withdrawal in [admin().delete("/markdowns/{a}"), admin().delete("/restorations/{r}")] {
      expect withdrawal.status() == 409
      expect withdrawal.body == `{"error":"It has been accepted.","code":"already_accepted"}`
    }
  })
}

test "a buyer and the back room can't reach a restoration" {
  with_store(() => {
    id = propose_restoration(mark_down("large", 3000)).int_at("id")
    for caller in [hire("bea", "buyer"), hire("rob", "back_room")] {
      replies = [
        caller.post("/restorations", `{"markdown_id":1}`),
        caller.get("/restorations"),
        caller.get("/restorations/{id}"),
        caller.post("/restorations/{id}/accept", ""),
        caller.delete("/restorations/{id}"),
      ]

      expect replies.all(each => each.status() == 403)
    }

    expect hire("ann", "manager").post("/restorations/{id}/accept", "").status() == 200
  })
}

// What the release before restorations stored after large was marked down to 3000, a buyer raised
// all three prices back, and large was marked down to 3999.
const older_rows: Sql = """
  insert into ending (cents) values (49);
  insert into item (sku, name, shelf, price_cents, floor_cents, on_hand) values
    ('large', 'Large', 'B2', 3999, 1500, 10), ('small', 'Small', 'A1', 3499, 1000, 20),
    ('set', 'Set', 'B2', 7449, 4000, 3);
  with added as (insert into rule (name, sku) values ('small', 'small'), ('set', 'set'))
  insert into rule_part (rule_name, sku, count) values
    ('small', 'large', 1), ('set', 'large', 1), ('set', 'small', 1);
  insert into markdown (sku, asked_cents, total_cost_cents, accepted_at) values
    ('large', 3000, 37300, now()), ('large', 3999, 11650, now() + interval '1 minute');
  insert into price_change (markdown_id, sku, old_price_cents, new_price_cents, on_hand) values
    (1, 'large', 4999, 2999, 10), (1, 'set', 7999, 5899, 3), (1, 'small', 3499, 2949, 20),
    (2, 'large', 4999, 3999, 10), (2, 'set', 7999, 7449, 3)
  """

test "markdowns from before there were restorations can be ended" {
  with_data_from_before("restoration", older_rows, () => {
    expect admin().get("/markdowns?running=true").int_at("items.size") == 2
    lists = admin().get("/retag-lists")
    expect lists.int_at("items.0.id") == 2 and lists.int_at("items.1.id") == 1

    first = end(2)
    expect rises(first) == ["large 3999 to 4999", "set 7449 to 7999"] and first.int_at("id") == 3
    expect rises(end(1)) == []
  })
}

// ## Races and failures

test "two managers who end one markdown together end it once" {
  is_one_proposal = each(true, false)
  with_store(() => {
    sale = mark_down("large", 3000)
    first = propose_restoration(sale).int_at("id")
    ids = [first, if is_one_proposal { first } else { propose_restoration(sale).int_at("id") }]
    replies = simulate(only: [], () => tasks.map_index(2, at => accept_restoration(ids[at])))
    if is_one_proposal {
      expect replies[0].status() == 200 and replies[0].body == replies[1].body
    } else {
      winner = replies.find_where(each => each.status() == 200) else panic("both were refused")
      expect refusal(replies[1 - winner]) == "409 not_running"
    }

    expect store_prices() == [4999, 3499, 7999, 4999]
    expect admin().get("/retag-lists").int_at("items.size") == 2
  })
}

test "of a restoration and a change that would alter it, only one gets in" {
  rival = each(0..3)
  with_store(() => {
    id = propose_restoration(mark_down("large", 3000)).int_at("id")
    deeper = propose("set", 4999).int_at("id")
    replies = simulate(only: [], () => tasks.map_index(2, at => match (at, rival) {
      (0, _) => accept_restoration(id)
      (_, 0) => accept(deeper)
      (_, 1) => reprice(admin(), "large", 5499, replaces: 2999)
      else => add_rule("large-under-kettle", "large", ["kettle"])
    }))

    if replies[0].status() == 200 {
      expect refusal(replies[1]) == ["409 stale", "409 price_changed", "409 rule_broken"][rival]
      expect store_prices() == [4999, 3499, 7999, 4999]
    } else {
      expect refusal(replies[0]) == "409 stale" and replies[1].status() == [200, 200, 201][rival]
      expect store_prices()
        == [[2999, 2949, 4999, 4999], [5499, 2949, 5899, 4999], [2999, 2949, 5899, 4999]][rival]
    }
  })
}

test "whatever fails during a restoration, it's applied whole or not at all" {
  set_time_limit(120s)
  with_store(() => {
    sale = mark_down("large", 3000)
    id = propose_restoration(sale).int_at("id")
    _ = simulate(() => accept_restoration(id))
    has_ended = ended_at(sale) != "null"
    expect store_prices()
      == if has_ended { [4999, 3499, 7999, 4999] } else { [2999, 2949, 5899, 4999] }
    expect (admin().get("/retag-lists/{id}").status() == 200) == has_ended
    expect accept_restoration(id).status() == 200 and store_prices() == [4999, 3499, 7999, 4999]
  })
}
