import keys { KeyChecks }
import sql
import tasks
import server/scenarios { TestClient, anonymous, kill, start }
import ./scene {
  accept, accept_restoration, add_item, add_rule, admin, correct, end, fake_keys, hire, mark_down,
  price_of, propose, propose_restoration, raise, refusal, reprice, store_prices,
  with_data_from_before, with_store,
}

with scenarios
with Keys, KeyChecks = fake_keys()

// The price and the regular price, and then each entry.
fn checked(caller: TestClient, sku: Str) -> List<Text> {
  reply = caller.get("/items/{sku}/price-check")
  entries = json.decode<List<OpenMarkdown>>(reply.json_at("markdowns"))
  var lines: List<Text> = ["{reply.int_at("price_cents")} of {reply.int_at("regular_price_cents")}"]
  for entry in entries {
    lines.push("{entry.id} {entry.sku}: {entry.old_price_cents} to {entry.new_price_cents}")
  }

  lines
}

test "the back room can check an item, though it can't read the item itself" {
  with_store(() => {
    rob = hire("rob", "back_room")
    _ = admin().patch("/items/large", `{"name":"Large saucepan"}`)
    reply = rob.get("/items/large/price-check")
    expect reply.status() == 200
    expect reply.body
      == `{"sku":"large","name":"Large saucepan","shelf":"B2",`
        + `"price_cents":4999,"regular_price_cents":4999,"markdowns":[]}`
    expect rob.get("/items/large").status() == 403
    expect anonymous().get("/items/large/price-check").status() == 401
    for sku in ["wok", "Large", "a%20b"] {
      expect rob.get("/items/{sku}/price-check").status() == 404
    }

    // The library refuses a control byte in any path, before it picks a route.
    expect refusal(rob.get("/items/%00/price-check")) == "400 odd_path"
  })
}

test "a markdown that spread to an item is listed until it has ended" {
  with_store(() => {
    (rob, a) = (hire("rob", "back_room"), mark_down("large", 3000))
    accepted_at = admin().get("/markdowns/{a}").json_at("accepted_at")
    expect rob.get("/items/small/price-check").json_at("markdowns")
      == "[\{\"id\":{a},\"sku\":\"large\",\"accepted_at\":{accepted_at},"
        + `"old_price_cents":3499,"new_price_cents":2949}]`
    expect checked(rob, "kettle") == ["4999 of 4999"]

    // A restoration that's only proposed ends nothing.
    _ = propose_restoration(a)
    expect checked(rob, "small") == ["2949 of 3499", "{a} large: 3499 to 2949"]
    _ = end(a)
    expect checked(rob, "small") == ["3499 of 3499"]
  })
}

test "a set lists both of its pieces' sales, and ending one leaves the other's entry as it was" {
  with_store(() => {
    (bea, a, b) = (hire("bea", "buyer"), mark_down("large", 3999), mark_down("small", 2499))
    expect checked(bea, "set")
      == ["6449 of 7999", "{b} small: 7449 to 6449", "{a} large: 7999 to 7449"]
    expect checked(bea, "small") == ["2499 of 3499", "{b} small: 3499 to 2499"]
    _ = end(a)
    expect checked(bea, "set") == ["7449 of 7999", "{b} small: 7449 to 6449"]
  })
}

test "a raise leaves an entry as it was, and can lift the regular price" {
  with_store(() => {
    (bea, a) = (hire("bea", "buyer"), mark_down("large", 3000))
    _ = reprice(bea, "large", 3499, replaces: 2999)
    expect checked(bea, "large") == ["3499 of 4999", "{a} large: 4999 to 2999"]
    _ = reprice(bea, "large", 5499, replaces: 3499)
    expect checked(bea, "large") == ["5499 of 5499", "{a} large: 4999 to 2999"]
  })
}

test "a manager's check lists a proposal until it's withdrawn" {
  with_store(() => {
    ann = hire("ann", "manager")
    id = ann.post("/markdowns", `{"sku":"large","price_cents":3000}`).int_at("id")
    for caller in [ann, admin()] {
      expect checked(caller, "set") == ["7999 of 7999", "{id} large: 7999 to 5899"]
      expect caller.get("/items/set/price-check").json_at("markdowns.0.accepted_at") == "null"
    }

    _ = ann.delete("/markdowns/{id}")
    expect checked(ann, "set") == ["7999 of 7999"]
  })
}

test "a buyer's or the back room's check doesn't list a proposal until it's accepted" {
  role = each("buyer", "back_room")
  with_store(() => {
    (caller, id) = (hire("pat", role), propose("large", 3000).int_at("id"))
    expect checked(caller, "large") == ["4999 of 4999"]
    expect checked(caller, "set") == ["7999 of 7999"]
    _ = accept(id)
    expect checked(caller, "set") == ["5899 of 7999", "{id} large: 7999 to 5899"]
  })
}

test "sales of one item drop off its list in the order that they're ended" {
  with_store(() => {
    rob = hire("rob", "back_room")
    (a, b, c) = (mark_down("kettle", 3999), mark_down("kettle", 3499), mark_down("kettle", 2999))
    _ = end(b)
    expect checked(rob, "kettle")
      == ["2999 of 4999", "{c} kettle: 3499 to 2999", "{a} kettle: 4999 to 3999"]
    _ = end(c)
    expect checked(rob, "kettle") == ["3999 of 4999", "{a} kettle: 4999 to 3999"]
    _ = end(a)
    expect checked(rob, "kettle") == ["4999 of 4999"]
  })
}

test "an item that a restoration left reduced has no entry, and the regular price that it showed" {
  with_store(() => {
    a = mark_down("set", 4999)
    _ = mark_down("large", 3000)
    expect end(a).json_at("still_reduced")
      == `[{"sku":"set","price_cents":5899,"regular_price_cents":7999}]`
    expect checked(hire("rob", "back_room"), "set") == ["5899 of 7999"]
  })
}

test "an item that a rule kept down stays so once the rule has gone, until another sale is ended" {
  with_store(() => {
    a = mark_down("kettle", 2999)
    expect add_rule("kettle-under-small", "kettle", ["small"]).status() == 201
    expect end(a).int_at("value_restored_cents") == 2250 and price_of("kettle") == 3449

    expect admin().delete("/rules/kettle-under-small").status() == 204
    expect checked(admin(), "kettle") == ["3449 of 4999"]
    expect end(mark_down("kettle", 1999)).int_at("value_restored_cents") == 15_000
    expect price_of("kettle") == 4999
  })
}

test "a raise makes both kinds of proposal stale, and one accepted late is still listed by its id" {
  with_store(() => {
    a = mark_down("kettle", 3999)
    (r, p) = (propose_restoration(a).int_at("id"), propose("kettle", 2999).int_at("id"))
    raise("kettle", 4499)
    for (reply, message) in [
      (accept(p), "Its prices would now differ, or it would cost more."),
      (accept_restoration(r), "Its prices would now differ."),
    ] {
      expect refusal(reply) == "409 stale" and reply.text_at("error") == message
    }

    b = mark_down("kettle", 3999)
    late = accept(p)
    expect late.status() == 200 and late.int_at("total_cost_cents") == 5000
    expect checked(admin(), "kettle") == [
      "2999 of 4999",
      "{b} kettle: 4499 to 3999",
      "{p} kettle: 3999 to 2999",
      "{a} kettle: 4999 to 3999",
    ]
  })
}

test "a SKU that's added again doesn't inherit the removed item's regular price" {
  with_store(() => {
    (ann, bea) = (hire("ann", "manager"), hire("bea", "buyer"))
    _ = [add_item("lid", 1249), reprice(bea, "lid", 1499, replaces: 1249)]
    expect checked(bea, "lid") == ["1499 of 1499"]
    _ = ann.delete("/items/lid")
    expect bea.get("/items/lid/price-check").status() == 404
    _ = add_item("lid", 999)
    expect checked(bea, "lid") == ["999 of 999"]
  })
}

test "a check during an acceptance shows all of it or none" {
  set_time_limit(120s)
  is_restoration = each(false, true)
  with_store(() => {
    (rob, sale) = (hire("rob", "back_room"), propose("large", 3000).int_at("id"))
    id = if is_restoration {
      propose_restoration(accept(sale).int_at("id")).int_at("id")
    } else {
      sale
    }

    regular: List<Text> = ["7999 of 7999"]
    reduced: List<Text> = ["5899 of 7999", "{sale} large: 7999 to 5899"]

    // The readers keep checking until they've seen the acceptance.
    (before, after) = if is_restoration { (reduced, regular) } else { (regular, reduced) }
    _ = simulate(only: [], () => tasks.map_index(3, at => {
      if at == 0 {
        reply = if is_restoration { accept_restoration(id) } else { accept(id) }
        expect reply.status() == 200
      } else {
        var seen = checked(rob, "set")
        while seen == before { seen = checked(rob, "set") }
        expect seen == after
      }
    }))
  })
}

// ## Correcting a regular price

test "a mistyped raise doesn't stay the regular price once a manager has corrected it" {
  with_store(() => {
    (ann, rob) = (hire("ann", "manager"), hire("rob", "back_room"))
    raise("kettle", 49_999)
    _ = propose("kettle", 3999)
    a = mark_down("kettle", 4999)
    r = propose_restoration(a).int_at("id")

    corrected = correct(ann, "kettle", 4999)
    expect checked(rob, "kettle") == ["4999 of 4999", "{a} kettle: 49999 to 4999"]
    expect corrected.status() == 200 and corrected.body == ann.get("/items/kettle/price-check").body
    expect refusal(accept_restoration(r)) == "409 stale"
    ended = end(a)
    expect ended.json_at("changes") == "[]" and ended.json_at("still_reduced") == "[]"

    raise("kettle", 5499)
    b = mark_down("kettle", 2999)
    expect checked(rob, "kettle") == ["2999 of 5499", "{b} kettle: 5499 to 2999"]
    _ = end(b)
    expect checked(rob, "kettle") == ["5499 of 5499"]
  })
}

test "a correction has to be a manager's, in range and with an allowed ending, and moves nothing" {
  with_store(() => {
    ann = hire("ann", "manager")
    raise("large", 49_999)
    a = mark_down("large", 3000)
    paths = ["/items", "/retag-lists", "/markdowns/{a}"]
    before = paths.map(path => ann.get(path).body)

    for cents in [2949, 2950, 50_099, 100_000_000] {
      expect refusal(correct(ann, "large", cents)) == "422 out_of_range"
    }

    expect refusal(correct(ann, "large", 5000)) == "422 ending_not_allowed"
    for bad in ["0", "null", `"4999"`, "100000001", `4999,"price_cents":4999`] {
      expect ann.put("/items/large/regular-price", "\{\"regular_price_cents\":{bad}}").status()
        == 400
    }

    for caller in [hire("bea", "buyer"), hire("rob", "back_room")] {
      expect correct(caller, "large", 4999).status() == 403
    }

    expect correct(ann, "wok", 4999).status() == 404
    expect checked(ann, "large")[0] == "2999 of 49999"

    for caller in [ann, admin()] { expect correct(caller, "large", 4999).status() == 200 }
    expect refusal(correct(ann, "large", 5499)) == "422 out_of_range"
    expect paths.map(path => ann.get(path).body) == before

    expect end(a).int_at("value_restored_cents") == 37_300
    expect store_prices() == [4999, 3499, 7999, 4999]
  })
}

test "a corrected regular price keeps down the items that are below it" {
  with_store(() => {
    raise("large", 49_999)
    a = mark_down("large", 3000)
    expect correct(hire("ann", "manager"), "large", 3499).status() == 200
    ended = end(a)
    expect store_prices() == [3499, 3449, 6899, 4999]
    expect ended.int_at("value_restored_cents") == 18_000
    expect ended.json_at("still_reduced")
      == `[{"sku":"set","price_cents":6899,"regular_price_cents":7999},`
        + `{"sku":"small","price_cents":3449,"regular_price_cents":3499}]`
  })
}

test "a restoration stops at a corrected regular price that's below another sale's hold" {
  with_store(() => {
    (a, b) = (mark_down("kettle", 3999), mark_down("kettle", 2999))
    expect correct(hire("ann", "manager"), "kettle", 3499).status() == 200
    ended = end(b)
    expect ended.int_at("value_restored_cents") == 2500 and ended.json_at("still_reduced") == "[]"
    expect checked(admin(), "kettle") == ["3499 of 3499", "{a} kettle: 4999 to 3999"]
    expect end(a).json_at("changes") == "[]"
  })
}

// What the release before corrections stored after a buyer raised the kettle to 49999, and it was
// marked down to 4999. The clock has since been set back.
const mistyped_kettle: Sql = """
  insert into ending (cents) values (49);
  insert into item (sku, name, shelf, price_cents, floor_cents, on_hand)
    values ('kettle', 'Kettle', 'A1', 4999, 1, 1);
  insert into markdown (sku, asked_cents, total_cost_cents, accepted_at)
    values ('kettle', 4999, 45000, now() + interval '1 day');
  insert into price_change (markdown_id, sku, old_price_cents, new_price_cents, on_hand)
    values (1, 'kettle', 49999, 4999, 1)
  """

test "a regular price from before there were corrections can be corrected, whatever the clock says" {
  with_data_from_before("correction", mistyped_kettle, () => {
    expect checked(admin(), "kettle")[0] == "4999 of 49999"
    expect correct(admin(), "kettle", 4999).status() == 200
    kill()
    start([])
    expect checked(admin(), "kettle")[0] == "4999 of 4999"

    raise("kettle", 5499)
    _ = mark_down("kettle", 2999)
    expect checked(admin(), "kettle")[0] == "2999 of 5499"
  })
}

test "a correction doesn't keep its item from being removed, and goes with it" {
  with_store(() => {
    ann = hire("ann", "manager")
    _ = add_item("lid", 1249)
    expect correct(ann, "lid", 1249).status() == 200
    expect ann.delete("/items/lid").status() == 204
    _ = add_item("lid", 999)
    expect checked(ann, "lid") == ["999 of 999"]
  })
}

test "of a correction and a restoration to the price that it corrects, only one gets in" {
  with_store(() => {
    raise("kettle", 49_999)
    id = propose_restoration(mark_down("kettle", 4999)).int_at("id")
    replies = simulate(only: [], () => tasks.map_index(2, at => {
      if at == 0 { accept_restoration(id) } else { correct(admin(), "kettle", 4999) }
    }))

    if replies[0].status() == 200 {
      expect refusal(replies[1]) == "422 out_of_range"
      expect checked(admin(), "kettle")[0] == "49999 of 49999"
    } else {
      expect refusal(replies[0]) == "409 stale" and replies[1].status() == 200
      expect checked(admin(), "kettle")[0] == "4999 of 4999"
    }
  })
}
