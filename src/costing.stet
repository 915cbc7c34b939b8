// What a markdown or a restoration changes, and what that does to the stock's value.
import json { Json }
import sql { Row }
import ./fields { Code, Units }
import ./money { Cents }

pub data Stock is Row { sku: Code, price_cents: Cents, floor_cents: Cents, on_hand: Units }
pub data Change { sku: Code, old_price_cents: Cents, new_price_cents: Cents, on_hand: Units }
pub Change is Json, Row

pub spec fn describes(change: Change, item: Stock, price: Cents) -> Bool {
  change.sku == item.sku
    and change.on_hand == item.on_hand
    and change.old_price_cents == item.price_cents
    and change.new_price_cents == price
}

pub spec fn has_distinct_skus(items: [Stock]) -> Bool {
  every later in 0..items.size {
    every at in 0..later { items[at].sku != items[later].sku }
  }
}

// `prices` has each item's new price, at the item's position.
pub fn changes(items: [Stock], prices: [Cents]) -> List<Change> {
  require prices.size == items.size

  // Every price that moved is listed, and nothing else is.
  claim every at in 0..items.size {
    if prices[at] != items[at].price_cents {
      any change in result { describes(change, items[at], prices[at]) }
    }
  }

  claim every change in result {
    change.new_price_cents != change.old_price_cents
      and any at in 0..items.size { describes(change, items[at], prices[at]) }
  }

  // They account for exactly the value that the stock loses, so none is counted twice.
  claim cost_of(result) == value_lost(items, prices, items.size)

  var found = List<Change>()
  for at, item in items {
    invariant cost_of(found) == value_lost(items, prices, at)

    if prices[at] == item.price_cents { continue }
    found.push(Change {
      sku: item.sku,
      old_price_cents: item.price_cents,
      new_price_cents: prices[at],
      on_hand: item.on_hand,
    })
  }

  found
}

// What the first `count` items' stock was worth, less what it's worth at the new prices.
pub spec fn value_lost(items: [Stock], prices: [Cents], count: Int) -> Int {
  item = items.get(count - 1) else return 0
  price = prices.get(count - 1) else return 0
  value_lost(items, prices, count - 1) + item.price_cents * item.on_hand - price * item.on_hand
}

pub spec fn cost_of(listed: [Change]) -> Int {
  listed.sum(change => (change.old_price_cents - change.new_price_cents) * change.on_hand)
}

// Returns none if the total doesn't fit in 64 bits.
pub fn total_cost(listed: [Change]) -> Int? {
  claim if result is some(cents) { cents == cost_of(listed) }
  claim if 0 <= cost_of(listed) <= Int.max_value() { result is not none }

  Int.of(
    listed.sum(change => i128((change.old_price_cents - change.new_price_cents) * change.on_hand))
  )
}

// Returns none if the total doesn't fit in 64 bits.
pub fn value_restored(listed: [Change]) -> Int? {
  claim if result is some(cents) { cents == -cost_of(listed) }
  claim if 0 <= -cost_of(listed) <= Int.max_value() { result is not none }

  (try total_cost(listed)).checked_mul(-1)
}

pub spec fn has_same_prices(now: [Change], shown: [Change]) -> Bool {
  now.size == shown.size and every at in 0..now.size {
    now[at].sku == shown[at].sku
      and now[at].old_price_cents == shown[at].old_price_cents
      and now[at].new_price_cents == shown[at].new_price_cents
  }
}

// Whether the same items would go from the same prices to the same prices, whatever their stock.
pub fn moves_as_shown(now: [Change], shown: [Change]) -> Bool {
  claim result == has_same_prices(now, shown)

  if now.size != shown.size { return false }
  for at, change in now {
    if change != (Change { ..shown[at], on_hand: change.on_hand }) { return false }
  }

  true
}

// Whether a manager who agreed to `shown` has agreed to `now`. Sales since then only lower the
// cost, so they don't count against it.
pub fn is_as_promised(now: [Change], shown: [Change]) -> Bool {
  claim if result {
    has_same_prices(now, shown) and cost_of(now) <= cost_of(shown)
  }

  // It refuses nothing else.
  claim if has_same_prices(now, shown) and 0 <= cost_of(now) <= cost_of(shown) <= Int.max_value() {
    result
  }

  if not moves_as_shown(now, shown) { return false }
  total_cost(now) is some(cost) and total_cost(shown) is some(promised) and cost <= promised
}
