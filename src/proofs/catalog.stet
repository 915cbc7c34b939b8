part of catalog

// The loaded items' prices after these changes.
spec fn by_position(changes: [Change], reached: Reach) -> [Cents] {
  reached.stock.map(item => new_price(item, changes))
}

// A loaded rule means the same by position as it does by SKU.
proof fn rule_agrees(catalog: Catalog, reached: Reach, at: Int, changes: [Change]) {
  require catalog.includes(reached) and 0 <= at < reached.rules.size
  claim spread.holds(reached.store.rules[at], by_position(changes, reached))
    == catalog.keeps(reached.rules[at], changes)

  (rule, stored) = (reached.store.rules[at], reached.rules[at])
  prices = by_position(changes, reached)
  prove every place, part in rule.parts {
    prices.get(part.item) is some(price)
      and price == catalog.price(stored.part_skus[place], changes)
  }
}

// So the calculation's "highest prices" and "no such prices" cover every way to price the store.
proof fn restrict(catalog: Catalog, marked: Marked, asked: Cents, changes: [Change]) {
  require catalog.includes(marked.reached)
  require catalog.is_marked_down(marked.sku(), asked, changes)
  claim spread.is_acceptable(by_position(changes, marked.reached), marked.reached.store, Markdown {
    item: marked.item,
    asked,
  })

  prove every at, rule in marked.reached.store.rules {
    spread.holds(rule, by_position(changes, marked.reached))
  } by {
    rule_agrees(catalog, marked.reached, at, changes)
  }
}

// A rule that wasn't loaded still holds, since none of its parts has moved and its item hasn't
// risen.
proof fn other_rule_holds(catalog: Catalog, rule: StoredRule, changes: [Change]) {
  require catalog.keeps(rule, [])
  require catalog.price(rule.sku, changes) <= catalog.price(rule.sku, [])
  require every sku in rule.part_skus { catalog.price(sku, changes) == catalog.price(sku, []) }
  claim catalog.keeps(rule, changes)
}

spec fn moves_only_downstream(changes: [Change], marked: Marked) -> Bool {
  every change in changes {
    is_downstream(change.sku, marked)
      and any item in marked.reached.stock { item.sku == change.sku }
  }
}

// Changes that suit the loaded rows suit the whole store.
proof fn extend(catalog: Catalog, marked: Marked, asked: Cents, changes: [Change]) {
  require catalog.includes(marked.reached) and catalog.is_covered_by(marked) and catalog.allows([])
  require moves_only_downstream(changes, marked)
  require spread.is_acceptable(
    by_position(changes, marked.reached),
    marked.reached.store,
    Markdown { item: marked.item, asked },
  )

  claim catalog.is_marked_down(marked.sku(), asked, changes)

  prove every item in marked.reached.stock {
    item.floor_cents <= new_price(item, changes) <= item.price_cents
      and catalog.endings.has(new_price(item, changes) % 100)
  }

  prove every at, rule in marked.reached.rules { catalog.keeps(rule, changes) } by {
    rule_agrees(catalog, marked.reached, at, changes)
  }

  prove every rule in catalog.rules {
    if not marked.reached.rules.has(rule) { catalog.keeps(rule, changes) }
  } by {
    other_rule_holds(catalog, rule, changes)
  }
}

// Whether these are the changes that take the loaded items to these prices.
pub spec fn lists(changes: [Change], prices: [Cents], reached: Reach) -> Bool {
  prices.size == reached.stock.size
    and (every at, item in reached.stock {
      if prices[at] != item.price_cents {
        any change in changes { costing.describes(change, item, prices[at]) }
      }
    })
    and every change in changes {
      change.new_price_cents != change.old_price_cents and any at in 0..reached.stock.size {
        costing.describes(change, reached.stock[at], prices[at])
      }
    }
}

proof fn changes_give_prices(changes: [Change], prices: [Cents], reached: Reach) {
  require costing.has_distinct_skus(reached.stock) and lists(changes, prices, reached)
  claim by_position(changes, reached) == prices
}

proof fn changes_are_downstream(changes: [Change], prices: [Cents], marked: Marked) {
  require lists(changes, prices, marked.reached)
  require spread.moves_only_limited(prices, marked.reached.store, marked.item)
  claim moves_only_downstream(changes, marked)
}

// An item that wasn't loaded keeps its price, and none may rise.
proof fn stays_highest(catalog: Catalog, marked: Marked, other: [Change], changes: [Change]) {
  require catalog.includes(marked.reached)
    and catalog.allows(other)
    and moves_only_downstream(changes, marked)
  require spread.is_at_most(
    by_position(other, marked.reached),
    by_position(changes, marked.reached),
  )
  claim catalog.is_no_dearer(other, changes)
}

pub proof fn settled_prices_carry_over(
  marked: Marked,
  asked: Cents,
  prices: [Cents],
  changes: [Change],
) {
  require lists(changes, prices, marked.reached)
  require spread.is_acceptable(prices, marked.reached.store, Markdown { item: marked.item, asked })
  require spread.is_forced(prices, marked.reached.store, Markdown { item: marked.item, asked })
  require spread.moves_only_limited(prices, marked.reached.store, marked.item)
  claim is_valid_for_store(changes, marked, asked)
  claim is_highest_for_store(changes, marked, asked)

  changes_are_downstream(changes, prices, marked)
  if costing.has_distinct_skus(marked.reached.stock) {
    changes_give_prices(changes, prices, marked.reached)
  }

  prove every catalog: Catalog {
    if catalog.includes(marked.reached) and catalog.is_covered_by(marked) and catalog.allows([]) {
      catalog.is_marked_down(marked.sku(), asked, changes)
    }
  } by {
    extend(catalog, marked, asked, changes)
  }

  prove every catalog: Catalog, other: List<Change> {
    if catalog.includes(marked.reached) and catalog.is_marked_down(marked.sku(), asked, other) {
      catalog.is_no_dearer(other, changes)
    }
  } by {
    restrict(catalog, marked, asked, other)
    stays_highest(catalog, marked, other, changes)
  }
}

proof fn rules_hold_by_position(catalog: Catalog, reached: Reach) {
  require catalog.includes(reached) and catalog.allows([])
  claim spread.rules_hold(reached.store)

  prove every at, rule in reached.store.rules { spread.holds(rule, by_position([], reached)) } by {
    rule_agrees(catalog, reached, at, [])
  }
}

pub proof fn loaded_rules_hold(reached: Reach) {
  claim if was_in_order(reached) { spread.rules_hold(reached.store) }

  prove every catalog: Catalog {
    if catalog.includes(reached) and catalog.allows([]) { spread.rules_hold(reached.store) }
  } by {
    rules_hold_by_position(catalog, reached)
  }
}

pub proof fn cost_carries_over(reached: Reach, prices: [Cents], changes: [Change]) {
  require lists(changes, prices, reached)
  require every at, item in reached.stock { prices[at] <= item.price_cents }
  require costing.cost_of(changes) == costing.value_lost(reached.stock, prices, prices.size)
  claim is_true_account(changes, costing.cost_of(changes), reached)

  if costing.has_distinct_skus(reached.stock) { changes_give_prices(changes, prices, reached) }
}
