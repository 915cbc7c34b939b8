// Who may call what.
import server/access_test { Customer }
import server/scenarios { anonymous }
import ./scene { accept, add_item, add_rule, admin, fake_keys, hire, propose, with_server }

with scenarios
with Keys, KeyChecks = fake_keys()

test "only the admin hands out tokens, and a new token ends the last one" {
  with_server(() => {
    ann = hire("ann", "manager")
    expect ann.get("/endings").body == `{"endings":[99]}`
    expect anonymous().get("/endings").status() == 401
    expect ann.post("/accounts/2/token", "").status() == 403
    expect admin().post("/accounts/2/token", "").status() == 201
    expect ann.get("/endings").status() == 401
  })
}

fn set_up_staff(name: Str) -> Customer {
  manager = hire("{name} manager", "manager")
  (buyer, back_room) = (hire("{name} buyer", "buyer"), hire("{name} packer", "back_room"))
  (large, small) = ("{name}-large", "{name}-small")
  _ = [add_item(large, 4999), add_item(small, 3499), add_item("{name}-spare", 999)]
  _ = add_rule(name, small, [large])
  _ = accept(propose(large, 3999).int_at("id"))
  _ = propose(large, 2999)
  Customer {
    people: [admin(), manager, buyer, back_room],
    refused: [
      (manager, "/accounts/*"),
      (buyer, "/accounts/*"),
      (buyer, "/markdowns/*"),
      (back_room, "/* except /retag-lists/* /endings /healthz"),
      (back_room, "PUT /endings"),
    ],
  }
}

// This finds each route by itself, including any that's added later.
test "each role is kept to its own routes" {
  set_time_limit(5m)
  access_test.run(with_server, set_up_staff, [:shared("/*")])
}
