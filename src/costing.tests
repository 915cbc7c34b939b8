fn stock(sku: Code, price_cents: Cents, on_hand: Units) -> Stock {
  Stock { sku, price_cents, floor_cents: 1, on_hand }
}

test "an item with no stock is still a change, and costs nothing" {
  listed = changes([stock("a", 999, 3), stock("b", 599, 7), stock("c", 299, 0)], [799, 599, 199])
  expect listed.map(change => change.sku) == ["a", "c"]
  expect total_cost(listed) == 600
}

test "a total that's too large isn't wrapped" {
  most = Change { sku: "a", old_price_cents: 100_000_000, new_price_cents: 1, on_hand: 1_000_000 }
  expect total_cost(List.filled(92_000, most)) == 9_199_999_908_000_000_000
  expect total_cost(List.filled(93_000, most)) is none
}
