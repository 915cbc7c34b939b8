import keys { KeyChecks }
import tasks
import server/scenarios { kill, start }
import ./scene {
  accept, add_counted_rule, add_item, add_rule, admin, end, fake_keys, listed_ids, mark_down,
  price_of, propose, propose_restoration, refusal, reprice, store_prices, with_server, with_store,
}

with scenarios
with Keys, KeyChecks = fake_keys()

test "a proposal shows every change and the total cost, and moves no price" {
  with_store(() => {
    reply = propose("large", 3000)
    expect reply.status() == 201 and reply.json_at("accepted_at") == "null"
    expect reply.json_at("changes")
      == "["
        + `{"sku":"large","old_price_cents":4999,"new_price_cents":2999,"on_hand":10},`
        + `{"sku":"set","old_price_cents":7999,"new_price_cents":5899,"on_hand":3},`
        + `{"sku":"small","old_price_cents":3499,"new_price_cents":2949,"on_hand":20}]`
    expect reply.int_at("total_cost_cents") == 2000 * 10 + 2100 * 3 + 550 * 20

    expect admin().get("/markdowns/{reply.int_at("id")}").body == reply.body
    expect admin().get("/markdowns").int_at("items.0.total_cost_cents") == 37_300
    expect price_of("large") == 4999
  })
}

test "a proposal that would break a floor shows the chain, and isn't kept" {
  with_store(() => {
    reply = propose("large", 1999)
    expect refusal(reply) == "422 below_floor"
    expect reply.json_at("chain")
      == "["
        + `{"sku":"large","rule":null,"old_price_cents":4999,"at_most_cents":1999,"new_price_cents":1999,"floor_cents":1500},`
        + `{"sku":"small","rule":"small-under-large","old_price_cents":3499,"at_most_cents":1998,"new_price_cents":1949,"floor_cents":1000},`
        + `{"sku":"set","rule":"set-under-pieces","old_price_cents":7999,"at_most_cents":3947,"new_price_cents":3899,"floor_cents":4000}]`
    expect admin().get("/markdowns").int_at("items.size") == 0
  })
}

test "each part of a saved rule keeps its own count" {
  with_server(() => {
    _ = [add_item("bowl", 599), add_item("plate", 999), add_item("platter", 2499)]
    _ = add_item("set", 7599)

    // The parts are in neither the order of their SKUs nor that of their counts.
    _ = add_counted_rule("set-under-pieces", "set", [("plate", 4), ("platter", 1), ("bowl", 2)])
    expect admin().get("/rules").json_at("items.0.below")
      == `[{"sku":"bowl","count":2},{"sku":"plate","count":4},{"sku":"platter","count":1}]`

    // A dollar off a piece takes a dollar off the set for each time that the set holds it.
    for (sku, asked, set) in [("plate", 899, 7199), ("platter", 2399, 7099), ("bowl", 499, 6899)] {
      _ = mark_down(sku, asked)
      expect price_of("set") == set
    }
  })
}

test "a proposal has to lower the price of a real item" {
  with_store(() => {
    expect refusal(propose("wok", 999)) == "422 unknown_item"
    expect refusal(propose("large", 4999)) == "409 not_lower"
    expect propose("large", 0).status() == 400

    reply = propose("kettle", 48)
    expect refusal(reply) == "422 below_floor"
      and reply.json_at("chain.0.new_price_cents") == "null"
  })
}

test "a loop that would run for fifty million rounds is stopped and shown" {
  with_server(() => {
    _ = admin().put("/endings", json.object().put("endings", List.filled_by(100, n => n)).finish())
    _ = [add_item("ring", 99_999_998), add_item("boxed", 99_999_999), add_item("box", 500)]
    _ = [add_rule("dearer", "ring", ["boxed"]), add_rule("cheaper", "boxed", ["ring", "box"])]
    reply = propose("box", 1)
    expect refusal(reply) == "422 unsettled" and reply.int_at("chain.size") == 5
  })
}

test "accepting moves every price once, and that outlasts a kill" {
  with_store(() => {
    id = propose("large", 3000).int_at("id")
    reply = accept(id)
    expect reply.status() == 200 and reply.json_at("accepted_at") != "null"
    kill()
    start([])
    expect store_prices() == [2999, 2949, 5899, 4999]

    _ = reprice(admin(), "large", 4999, replaces: 2999)
    expect accept(id).body == reply.body and price_of("large") == 4999
    expect refusal(admin().delete("/markdowns/{id}")) == "409 already_accepted"
  })
}

test "a withdrawn proposal can't be accepted" {
  with_store(() => {
    id = propose("large", 3000).int_at("id")
    expect admin().delete("/markdowns/{id}").status() == 204
    expect accept(id).status() == 404 and price_of("large") == 4999
  })
}

test "a proposal isn't accepted once it would do something else" {
  with_store(() => {
    _ = mark_down("kettle", 2999)
    id = propose("large", 3000).int_at("id")

    expect add_rule("kettle-under-large", "kettle", ["large"]).status() == 201
    expect refusal(accept(id)) == "409 stale"
    _ = admin().delete("/rules/kettle-under-large")

    _ = admin().patch("/items/small", `{"floor_cents":2950}`)
    reply = accept(id)
    expect refusal(reply) == "422 below_floor" and reply.text_at("chain.1.sku") == "small"

    _ = admin()
      .patch("/items/small", `{"floor_cents":2949,"replaces_floor_cents":2950,"on_hand":21}`)
    expect refusal(accept(id)) == "409 stale"
    expect store_prices() == [4999, 3499, 7999, 2999]

    // Sales only make it cheaper.
    _ = admin().patch("/items/small", `{"on_hand":19}`)
    expect accept(id).int_at("total_cost_cents") == 36_750
    expect admin().get("/markdowns/{id}").int_at("changes.2.on_hand") == 19
  })
}

test "two markdowns that are each safe alone can't together break a sum" {
  with_store(() => {
    ids = [propose("large", 4599).int_at("id"), propose("small", 3099).int_at("id")]
    replies = tasks.map_index(2, at => accept(ids[at]))
    expect replies.map(reply => reply.status()).sorted() == [200, 409]
    expect store_prices() == [4599, 3499, 7999, 4999] or store_prices() == [4999, 3099, 7999, 4999]
  })
}

test "of a markdown and a new rule that it would break, only one gets in" {
  with_store(() => {
    _ = mark_down("kettle", 2999)
    id = propose("large", 3000).int_at("id")
    replies = tasks.map_index(2, at => {
      if at == 0 { accept(id) } else { add_rule("kettle-under-large", "kettle", ["large"]) }
    })

    statuses = replies.map(reply => reply.status())
    expect statuses == [200, 409] or statuses == [409, 201]
  })
}

test "two managers who accept one proposal together apply it once" {
  with_store(() => {
    id = propose("large", 3000).int_at("id")
    replies = simulate(only: [], () => tasks.map_index(2, _ => accept(id)))
    expect replies.all(reply => reply.status() == 200) and replies[0].body == replies[1].body
    expect store_prices() == [2999, 2949, 5899, 4999]
  })
}

test "of an acceptance and a withdrawal or a higher floor, only one gets in" {
  is_withdrawal = each(true, false)
  with_store(() => {
    id = propose("large", 3000).int_at("id")
    replies = simulate(only: [], () => tasks.map_index(2, at => {
      if at == 0 {
        accept(id)
      } else if is_withdrawal {
        admin().delete("/markdowns/{id}")
      } else {
        admin().patch("/items/small", `{"floor_cents":2950}`)
      }
    }))

    statuses = replies.map(reply => reply.status())
    if statuses[0] == 200 {
      expect statuses[1] == if is_withdrawal { 409 } else { 422 }
      expect store_prices() == [2999, 2949, 5899, 4999]
    } else {
      expect statuses == if is_withdrawal { [404, 204] } else { [422, 200] }
      expect store_prices() == [4999, 3499, 7999, 4999]
    }
  })
}

test "whatever fails during an acceptance, it's applied whole or not at all" {
  set_time_limit(120s)
  with_store(() => {
    id = propose("large", 3000).int_at("id")
    _ = simulate(() => accept(id))
    was_saved = admin().get("/markdowns/{id}").json_at("accepted_at") != "null"
    expect store_prices()
      == if was_saved { [2999, 2949, 5899, 4999] } else { [4999, 3499, 7999, 4999] }
    expect accept(id).status() == 200 and store_prices() == [2999, 2949, 5899, 4999]
  })
}

test "markdowns can be listed by whether they're running" {
  with_store(() => {
    (first, ended, last) =
      (mark_down("set", 6999), mark_down("large", 3000), mark_down("kettle", 1999))
    proposed = propose("small", 2499).int_at("id")
    _ = [end(ended), propose_restoration(last), propose_restoration(last)]
    expect listed_ids("/markdowns") == [proposed, last, ended, first]
    expect listed_ids("/markdowns?running=true") == [last, first]
    expect listed_ids("/markdowns?running=false") == [proposed, ended]

    next = admin().get("/markdowns?running=true&limit=1").text_at("next")
    expect listed_ids("/markdowns?running=true&after={next}") == [first]
    for value in ["", "1", "0", "on", "yes", "TRUE", "null"] {
      expect admin().get("/markdowns?running={value}").status() == 400
    }
  })
}
