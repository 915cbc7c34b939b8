part of catalog

// The loaded items' prices after these changes.
spec fn by_position(changes: [Change], reached: Reach) -> [Cents] {
  reached.stock.map(item => new_price(item, changes))
}

// A loaded rule means the same by position as it does by SKU.
proof fn rule_agrees(catalog: Catalog, reached: Reach, at: Int, changes: [Change]) {
  require catalog.includes(reached) and 0 <= at < reached.rules.size
  claim spread.holds(reached.store.rules[at], by_position(changes, reached))
    == catalog.keeps(reached.rules[at], changes)

  (rule, stored) = (reached.store.rules[at], reached.rules[at])
  prices = by_position(changes, reached)
  prove every place, part in rule.parts {
    prices.get(part.item) is some(price)
      and price == catalog.price(stored.part_skus[place], changes)
  }
}

// So the calculation's "highest prices" and "no such prices" cover every way to price the store.
proof fn restrict(catalog: Catalog, reached: Reach, asked: Cents, changes: [Change]) {
  require catalog.includes(reached)
  require catalog.is_marked_down(reached.marked_sku(), asked, changes)
  claim spread.is_acceptable(by_position(changes, reached), reached.store, Markdown {
    item: reached.marked,
    asked,
  })

  prove every at, rule in reached.store.rules {
    spread.holds(rule, by_position(changes, reached))
  } by {
    rule_agrees(catalog, reached, at, changes)
  }
}

// A rule that wasn't loaded still holds, since none of its parts has moved and its item hasn't
// risen.
proof fn other_rule_holds(catalog: Catalog, rule: StoredRule, changes: [Change]) {
  require catalog.keeps(rule, [])
  require catalog.price(rule.sku, changes) <= catalog.price(rule.sku, [])
  require every sku in rule.part_skus { catalog.price(sku, changes) == catalog.price(sku, []) }
  claim catalog.keeps(rule, changes)
}

spec fn moves_only_downstream(changes: [Change], reached: Reach) -> Bool {
  every change in changes {
    is_downstream(change.sku, reached) and any item in reached.stock { item.sku == change.sku }
  }
}

// Changes that suit the loaded rows suit the whole store.
proof fn extend(catalog: Catalog, reached: Reach, asked: Cents, changes: [Change]) {
  require catalog.includes(reached) and catalog.is_covered_by(reached) and catalog.allows([])
  require moves_only_downstream(changes, reached)
  require spread.is_acceptable(by_position(changes, reached), reached.store, Markdown {
    item: reached.marked,
    asked,
  })

  claim catalog.is_marked_down(reached.marked_sku(), asked, changes)

  prove every item in reached.stock {
    item.floor_cents <= new_price(item, changes) <= item.price_cents
      and catalog.endings.has(new_price(item, changes) % 100)
  }

  prove every at, rule in reached.rules { catalog.keeps(rule, changes) } by {
    rule_agrees(catalog, reached, at, changes)
  }

  prove every rule in catalog.rules {
    if not reached.rules.has(rule) { catalog.keeps(rule, changes) }
  } by {
    other_rule_holds(catalog, rule, changes)
  }
}

// Whether these are the changes that take the loaded items to these prices.
pub spec fn lists(changes: [Change], prices: [Cents], reached: Reach) -> Bool {
  prices.size == reached.stock.size
    and (every at, item in reached.stock {
      if prices[at] != item.price_cents {
        any change in changes { costing.describes(change, item, prices[at]) }
      }
    })
    and every change in changes {
      change.new_price_cents != change.old_price_cents and any at in 0..reached.stock.size {
        costing.describes(change, reached.stock[at], prices[at])
      }
    }
}

proof fn changes_give_prices(changes: [Change], prices: [Cents], reached: Reach) {
  require costing.has_distinct_skus(reached.stock) and lists(changes, prices, reached)
  claim by_position(changes, reached) == prices
}

proof fn changes_are_downstream(changes: [Change], prices: [Cents], reached: Reach) {
  require lists(changes, prices, reached)
  require spread.moves_only_limited(prices, reached.store, reached.marked)
  claim moves_only_downstream(changes, reached)
}

// An item that wasn't loaded keeps its price, and none may rise.
proof fn stays_highest(catalog: Catalog, reached: Reach, other: [Change], changes: [Change]) {
  require catalog.includes(reached)
    and catalog.allows(other)
    and moves_only_downstream(changes, reached)
  require spread.is_at_most(by_position(other, reached), by_position(changes, reached))
  claim catalog.is_no_dearer(other, changes)
}

pub proof fn settled_prices_carry_over(
  reached: Reach,
  asked: Cents,
  prices: [Cents],
  changes: [Change],
) {
  require lists(changes, prices, reached)
  require spread.is_acceptable(prices, reached.store, Markdown { item: reached.marked, asked })
  require spread.is_forced(prices, reached.store, Markdown { item: reached.marked, asked })
  require spread.moves_only_limited(prices, reached.store, reached.marked)
  claim is_valid_for_store(changes, reached, asked)
  claim is_highest_for_store(changes, reached, asked)

  changes_are_downstream(changes, prices, reached)
  if costing.has_distinct_skus(reached.stock) { changes_give_prices(changes, prices, reached) }
  prove every catalog: Catalog {
    if catalog.includes(reached) and catalog.is_covered_by(reached) and catalog.allows([]) {
      catalog.is_marked_down(reached.marked_sku(), asked, changes)
    }
  } by {
    extend(catalog, reached, asked, changes)
  }

  prove every catalog: Catalog, other: List<Change> {
    if catalog.includes(reached) and catalog.is_marked_down(reached.marked_sku(), asked, other) {
      catalog.is_no_dearer(other, changes)
    }
  } by {
    restrict(catalog, reached, asked, other)
    stays_highest(catalog, reached, other, changes)
  }
}

proof fn rules_hold_by_position(catalog: Catalog, reached: Reach) {
  require catalog.includes(reached) and catalog.allows([])
  claim spread.rules_hold(reached.store)

  prove every at, rule in reached.store.rules { spread.holds(rule, by_position([], reached)) } by {
    rule_agrees(catalog, reached, at, [])
  }
}

pub proof fn loaded_rules_hold(reached: Reach) {
  claim if was_in_order(reached) { spread.rules_hold(reached.store) }

  prove every catalog: Catalog {
    if catalog.includes(reached) and catalog.allows([]) { spread.rules_hold(reached.store) }
  } by {
    rules_hold_by_position(catalog, reached)
  }
}

pub proof fn cost_carries_over(reached: Reach, prices: [Cents], changes: [Change]) {
  require lists(changes, prices, reached)
  require every at, item in reached.stock { prices[at] <= item.price_cents }
  require costing.cost_of(changes) == costing.value_lost(reached.stock, prices, prices.size)
  claim is_true_account(changes, costing.cost_of(changes), reached)

  if costing.has_distinct_skus(reached.stock) { changes_give_prices(changes, prices, reached) }
}
