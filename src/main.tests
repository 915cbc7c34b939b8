// Who may call what.
import json
import server/access_test { Customer }
import server/scenarios { Reply, anonymous }
import server/two_worlds
import ./scene {
  add_item, add_rule, admin, fake_keys, hire, mark_down, propose, propose_restoration, with_server,
  with_store,
}

with scenarios
with Keys, KeyChecks = fake_keys()

test "only the admin hands out tokens, and a new token ends the last one" {
  with_server(() => {
    ann = hire("ann", "manager")
    expect ann.get("/endings").body == `{"endings":[99]}`
    expect anonymous().get("/endings").status() == 401
    expect ann.post("/accounts/2/token", "").status() == 403
    expect admin().post("/accounts/2/token", "").status() == 201
    expect ann.get("/endings").status() == 401
  })
}

fn set_up_staff(name: Str) -> Customer {
  manager = hire("{name} manager", "manager")
  (buyer, back_room) = (hire("{name} buyer", "buyer"), hire("{name} packer", "back_room"))
  (large, small) = ("{name}-large", "{name}-small")
  _ = [add_item(large, 4999), add_item(small, 3499), add_item("{name}-spare", 999)]
  _ = add_rule(name, small, [large])
  _ = propose_restoration(mark_down(large, 3999))
  _ = propose(large, 2999)
  Customer {
    people: [admin(), manager, buyer, back_room],
    refused: [
      (manager, "/accounts/*"),
      (buyer, "/accounts/*"),
      (buyer, "/markdowns/*"),
      (buyer, "/restorations/*"),
      (buyer, "DELETE /items/*"),
      (buyer, "/items/:sku/regular-price"),
      (back_room, "/* except /retag-lists/* /items/:sku/price-check /endings /healthz"),
      (back_room, "POST PUT PATCH DELETE /*"),
    ],
  }
}

// This finds each route by itself, including any that's added later.
test "each role is kept to its own routes" {
  set_time_limit(5m)
  access_test.run(with_server, set_up_staff, [:shared("/*")])
}

test "only a manager can tell that a markdown has been proposed" {
  set_time_limit(5m)
  two_worlds.run(with_store, worlds => {
    ann = hire("ann", "manager")
    outsiders = [hire("bea", "buyer"), hire("rob", "back_room"), anonymous()]
    _ = mark_down("kettle", 2499)
    _ = worlds.secretly(owner: ann, outsiders: outsiders, () => {
      ann.post("/markdowns", `{"sku":"large","price_cents":3000}`)
    })

    for outsider in outsiders { _ = outsider.delete("/items/large") }
    worlds.also_get(["/retag-lists/2", "/markdowns/2", "/items/set/price-check"])
  })
}

test "only a manager can tell that a restoration has been proposed" {
  set_time_limit(5m)
  two_worlds.run(with_store, worlds => {
    outsiders = [hire("bea", "buyer"), hire("rob", "back_room"), anonymous()]
    sale = mark_down("large", 3000)
    _ = worlds.secretly(owner: admin(), outsiders: outsiders, () => propose_restoration(sale))
    worlds.also_get([
      "/retag-lists/1", "/retag-lists/2", "/restorations/2", "/items/set/price-check",
    ])
  })
}

// Leaves the items the same whatever it's given, with one markdown accepted and one waiting.
fn mark_down_pans(on_hand: Int, asked: Int) -> Reply {
  _ = admin().patch("/items/small", json.object().int("on_hand", on_hand).finish())
  _ = mark_down("large", 3000)
  _ = admin().patch("/items/small", `{"on_hand":1}`)
  propose("kettle", asked)
}

test "only a manager can tell what a markdown cost, or what price is proposed" {
  set_time_limit(5m)
  two_worlds.run(with_store, worlds => {
    outsiders = [hire("bea", "buyer"), hire("rob", "back_room"), anonymous()]
    _ = worlds.secretly_either(
      owner: admin(),
      outsiders: outsiders,
      () => mark_down_pans(20, 2499),
      () => mark_down_pans(35, 1999),
    )

    for outsider in outsiders { _ = outsider.delete("/items/kettle") }
    worlds.also_get([
      "/retag-lists/1", "/retag-lists/2", "/markdowns/1", "/markdowns/2",
      "/items/kettle/price-check",
    ])
  })
}
