// Works out what ending a markdown would do to today's prices, and saves nothing.
//
// Prices in a loop of rules may only be able to rise together. So each covered item starts at the
// most that it may cost, and is then lowered until the rules hold, as after a markdown.
import error
import json { Json }
import sql { Row }
import ./catalog
import ./costing { Change, Stock }
import ./cover { Cover }
import ./fields { Code }
import ./money { Cents }
import ./planning
import ./spread { Item, Store }

pub data Reduced { sku: Code, price_cents: Cents, regular_price_cents: Cents }
pub Reduced is Json, Row

pub data Plan { changes: List<Change>, still_reduced: List<Reduced>, value_restored_cents: Int }

pub fn judge(covered: Cover) -> Plan {
  // Afterwards every rule in the whole store holds, every ending is allowed, and each price is
  // within its bounds. No other such prices leave anything dearer.
  claim if succeeds { catalog.is_best_restoration(result.changes, covered) }

  // Whatever state the store is in, a change only raises a covered item, and never too far.
  claim if succeeds {
    every change in result.changes {
      covered.bounds.get(change.sku) is some(bounds)
        and change.old_price_cents < change.new_price_cents <= bounds.regular_price_cents
        and (if bounds.hold_cents is some(hold) { change.new_price_cents <= hold })
    }
  }

  claim if succeeds {
    any prices: List<Cents> { reports(result, prices, covered) }
  }

  // It's only refused for a loop, or if its value could be too large for 64 bits.
  claim if spread.rules_hold(covered.reached.store)
      and spread.is_in_dependency_order(covered.reached.store.rules)
      and covered.reached.stock.size <= 92_000 {
    succeeds
  }

  store = at_ceilings(covered)
  prices = match spread.follow(store, none, planning.effort) {
    :settled(found) => found
    :unsettled(_) => {
      fail error.new(422, "A loop of rules didn't settle within the work limit.", code: "unsettled")
    }
    :below_floor(_) => fail error.other("today's prices break a rule")
  }

  changes = costing.changes(covered.reached.stock, prices)
  proof catalog.restored_prices_carry_over(covered, store, prices, changes)
  value_restored_cents = costing.value_restored(changes)
    else fail error.new(422, "The value is too large to record.", code: "cost_too_large")
  Plan { changes, still_reduced: still_reduced(covered, prices), value_restored_cents }
}

// Whether the plan's changes lead to these prices, and its other figures are true of them.
spec fn reports(plan: Plan, prices: [Cents], covered: Cover) -> Bool {
  catalog.lists(plan.changes, prices, covered.reached)
    and plan.value_restored_cents == -costing.value_lost(covered.reached.stock, prices, prices.size)
    and lists_reduced(plan.still_reduced, prices, covered)
}

spec fn lists_reduced(listed: [Reduced], prices: [Cents], covered: Cover) -> Bool {
  (every at, item in covered.reached.stock {
    if covered.bounds.get(item.sku) is some(bounds)
        and prices.get(at) is some(price)
        and price < bounds.regular_price_cents {
      any reduced in listed { describes(reduced, at, prices, covered) }
    }
  })
    and every reduced in listed {
      reduced.price_cents < reduced.regular_price_cents
        and any at in 0..prices.size { describes(reduced, at, prices, covered) }
    }
}

spec fn describes(reduced: Reduced, at: Int, prices: [Cents], covered: Cover) -> Bool {
  covered.reached.stock.get(at)?.sku == reduced.sku
    and prices.get(at) == reduced.price_cents
    and covered.bounds.get(reduced.sku)?.regular_price_cents == reduced.regular_price_cents
}

// Today's prices are the floors, since a restoration never lowers one.
fn at_ceilings(covered: Cover) -> Store {
  claim catalog.is_at_ceilings(result, covered)

  store = covered.reached.store
  items = covered.reached.stock.map(item => {
    price = money.round_down(ceiling(item, covered), store.endings)
      else panic("no price is above its regular price or a hold")
    Item { price, floor: item.price_cents }
  })

  Store { ..store, items }
}

fn ceiling(item: Stock, covered: Cover) -> Cents {
  bounds = covered.bounds.get(item.sku) else return item.price_cents
  min(bounds.regular_price_cents, bounds.hold_cents else return bounds.regular_price_cents)
}

fn still_reduced(covered: Cover, prices: [Cents]) -> List<Reduced> {
  require prices.size == covered.reached.stock.size
  claim lists_reduced(result, prices, covered)

  var found = List<Reduced>()
  for at, item in covered.reached.stock {
    regular_price_cents = covered.bounds.get(item.sku)?.regular_price_cents else continue
    if prices[at] < regular_price_cents {
      found.push(Reduced { sku: item.sku, price_cents: prices[at], regular_price_cents })
    }
  }

  found
}
