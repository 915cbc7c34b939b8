import keys { KeyChecks }
import server/scenarios
import ./scene {
  add_item, add_rule, admin, all_pages, fake_keys, price_of, refusal, reprice, with_server,
  with_store,
}

with scenarios
with Keys, KeyChecks = fake_keys()

test "rules are listed by item, and keep their items from being removed" {
  with_store(() => {
    expect admin().get("/rules?sku=set").json_at("items")
      == `[{"name":"set-under-pieces","sku":"set","below":[{"sku":"large","count":1},{"sku":"small","count":1}]}]`
    expect admin().get("/rules?sku=small").int_at("items.size") == 2
    expect admin().get("/rules?sku=kettle").int_at("items.size") == 0

    expect admin().delete("/items/set").status() == 409
    expect admin().delete("/rules/set-under-pieces").status() == 204
    expect admin().delete("/rules/set-under-pieces").status() == 404
    expect admin().delete("/items/set").status() == 204
  })
}

test "a new rule has to make sense, and to hold already" {
  with_store(() => {
    _ = add_item("twin", 3499)
    expect refusal(add_rule("r", "large", ["small"])) == "409 rule_broken"
    expect refusal(add_rule("r", "twin", ["small"])) == "409 rule_broken"
    expect refusal(add_rule("r", "small", ["wok"])) == "422 unknown_item"
    expect refusal(add_rule("r", "small", ["small", "large"])) == "422 repeated_item"
    expect refusal(add_rule("small-under-large", "kettle", ["large"])) == "409 name_taken"
    expect add_rule("r", "small", []).status() == 400
    expect add_rule("r", "small", ["large"], count: 0).status() == 400
    expect admin().get("/rules").int_at("items.size") == 2

    expect add_rule("r", "large", ["small"], count: 2).status() == 201
  })
}

test "a new rule's items are judged first, then its name, and then whether it holds" {
  with_store(() => {
    unknown = add_rule("small-under-large", "small", ["wok"])
    expect refusal(unknown) == "422 unknown_item" and unknown.text_at("sku") == "wok"
    repeated = add_rule("small-under-large", "small", ["small"])
    expect refusal(repeated) == "422 repeated_item" and repeated.text_at("sku") == "small"
    expect refusal(add_rule("small-under-large", "large", ["small"])) == "409 name_taken"
    broken = add_rule("r", "large", ["small"])
    expect refusal(broken) == "409 rule_broken" and broken.text_at("rule") == "r"
  })
}

test "an unknown SKU has no rules, and one that's malformed is refused" {
  with_store(() => {
    listed = admin().get("/rules?sku=wok")
    expect listed.status() == 200 and listed.body == `{"items":[]}`
    expect admin().get("/rules?sku=a.b").status() == 400
  })
}

test "a price can't be raised past a rule" {
  with_store(() => {
    reply = reprice(admin(), "small", 4999, replaces: 3499)
    expect refusal(reply) == "409 rule_broken" and reply.text_at("rule") == "small-under-large"
    expect price_of("small") == 3499
    expect reprice(admin(), "small", 4949, replaces: 3499).status() == 200
  })
}

type Few = Int where 0 <= it < 4
type Number = Int where 0 <= it < 30

test "an item's pages have just the rules that name it, in the order of all the rules" (
  drawn: [(Number, Few, Few, Few); 12],
  limit: Few,
) {
  with_server(() => {
    for n in 0..4 { _ = add_item("i{n}", 199 + 100 * n) }
    for (number, limited, a, b) in drawn {
      parts: List<Text> = if a == b { ["i{a}"] } else { ["i{a}", "i{b}"] }
      _ = add_rule("r{number}", "i{limited}", parts.map(part => part[..]), count: 3)
    }

    all = all_pages<Rule>("/rules?limit=100")
    expect all.map(rule => rule.name).is_sorted()
    for n in 0..4 {
      sku: Text = "i{n}"
      expect all_pages<Rule>("/rules?sku={sku}&limit={limit + 1}")
        == all.filter(rule => rule.sku == sku or rule.below.any(part => part.sku == sku))
    }
  })
}
