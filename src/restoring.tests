import ./cover { Bounds }
import ./reach { Shop }

fn up_to(regular_price_cents: Cents, hold: Cents? = none) -> Bounds {
  Bounds { regular_price_cents, hold_cents: hold }
}

fn restore(shop: Shop, bounds: [(Code, Bounds)]) -> Plan {
  judge(Cover { reached: shop.reached(), bounds: Map.of_pairs(bounds) })
}

fn rises(plan: Plan) -> List<Text> {
  plan.changes.map(change => "{change.sku} {change.new_price_cents}")
}

fn pans_on_sale() -> Shop {
  var shop = Shop {}
  shop.add_item("large", 2999)
  shop.add_item("set", 5799)
  shop.add_item("small", 2899)
  shop.add_rule("small", ["large"])
  shop.add_rule("set", ["large", "small"])
  shop
}

test "a hold keeps its item down, and the items that have to be below it" {
  held = up_to(4999, hold: 3250)
  plan = restore(pans_on_sale(), [("large", held), ("set", up_to(7999)), ("small", up_to(3499))])
  expect rises(plan) == ["large 3199", "set 6199", "small 3099"]
  expect plan.value_restored_cents == 200 + 400 + 200
  expect plan.still_reduced.map(item => item.regular_price_cents) == [4999, 7999, 3499]
}

test "a hold above the regular price doesn't lift an item past that" {
  expect rises(restore(pans_on_sale(), [("large", up_to(4999, hold: 5999))])) == ["large 4999"]
}

test "an item that isn't covered stays where it is, and isn't listed" {
  plan = restore(pans_on_sale(), [("large", up_to(4999)), ("set", up_to(7999))])
  expect rises(plan) == ["large 4999", "set 7799"]
  expect plan.still_reduced
    == [Reduced { sku: "set", price_cents: 7799, regular_price_cents: 7999 }]
}

// Each rung is below the one before it, and above that one less the gap. A hold on the last climbs
// one rung in each round.
fn restore_tight_ladder(size: Int) -> Plan {
  var shop = Shop {}, bounds = List<(Code, Bounds)>()
  shop.add_item("gap", 199)
  for n in 0..size {
    price = (size - n) * 100 + 99
    shop.add_item("rung-{n}", price)
    if n > 0 { shop.add_rule("rung-{n}", ["rung-{n - 1}"]) }
    if n < size - 1 { shop.add_rule("rung-{n}", ["rung-{n + 1}", "gap"]) }
    bounds.push(("rung-{n}", up_to(price + 500, hold: if n == size - 1 { 399 } else { none })))
  }

  restore(shop, bounds)
}

test "prices in a loop rise together, unless that takes more than the work limit" {
  set_time_limit(120s)
  expect rises(restore_tight_ladder(3)) == ["rung-0 599", "rung-1 499", "rung-2 399"]
  expect restore_tight_ladder(9000) fails error.Error { status: 422, code: "unsettled", .. }
}

test "a value that doesn't fit in 64 bits is refused" {
  stock = List.filled_by(93_000, n => {
    Stock { sku: "item-{n}", price_cents: 99, floor_cents: 1, on_hand: 1_000_000 }
  })

  bounds = stock.map(item => (item.sku, up_to(99_999_999)))
  expect restore(Shop { stock }, bounds[..92_000]).value_restored_cents == 9_199_990_800_000_000_000
  expect restore(Shop { stock }, bounds) fails error.Error {
    status: 422,
    code: "cost_too_large",
    ..,
  }
}
