// Works out what ending a markdown would do to today's prices, and saves nothing.
//
// Prices in a loop of rules may only be able to rise together. So each covered item starts at the
// most that it may cost, and is then lowered until the rules hold, as after a markdown.
import error
import json { Json }
import sql { Row }
import ./costing { Change, Stock }
import ./cover { Cover }
import ./fields { Code }
import ./money { Cents }
import ./planning { Obstacle }
import ./spread { Item, Store }

pub data Reduced { sku: Code, price_cents: Cents, regular_price_cents: Cents }
pub Reduced is Json, Row

pub data Plan { changes: List<Change>, still_reduced: List<Reduced>, value_restored_cents: Int }

pub fn judge(covered: Cover) -> Plan {
  prices = match spread.follow(at_ceilings(covered), none, planning.effort) {
    :settled(found) => found
    :unsettled(_) => {
      fail error.new(422, "A loop of rules didn't settle within the work limit.", code: "unsettled")
    }
    :below_floor(_) => fail error.other("today's prices break a rule")
  }

  changes = costing.changes(covered.reached.stock, prices)
  value_restored_cents = costing.value_restored(changes)
    else fail error.new(422, "The value is too large to record.", code: "cost_too_large")
  Plan { changes, still_reduced: still_reduced(covered, prices), value_restored_cents }
}

// Today's prices are the floors, since a restoration never lowers one.
fn at_ceilings(covered: Cover) -> Store {
  store = covered.reached.store
  items = covered.reached.stock.map(item => {
    price = money.round_down(ceiling(item, covered), store.endings)
      else panic("no price is above its regular price or a hold")
    Item { price, floor: item.price_cents }
  })

  Store { ..store, items }
}

fn ceiling(item: Stock, covered: Cover) -> Cents {
  bounds = covered.bounds.get(item.sku) else return item.price_cents
  min(bounds.regular_price_cents, bounds.hold_cents else return bounds.regular_price_cents)
}

fn still_reduced(covered: Cover, prices: [Cents]) -> List<Reduced> {
  require prices.size == covered.reached.stock.size

  var found = List<Reduced>()
  for at, item in covered.reached.stock {
    regular_price_cents = covered.bounds.get(item.sku)?.regular_price_cents else continue
    if prices[at] < regular_price_cents {
      found.push(Reduced { sku: item.sku, price_cents: prices[at], regular_price_cents })
    }
  }

  found
}
