part of catalog

// So the calculation's "highest prices" covers every way to restore the store.
proof fn restrict_restored(catalog: Catalog, covered: Cover, store: Store, changes: [Change]) {
  require catalog.includes(covered.reached) and is_at_ceilings(store, covered)
  require catalog.is_restored(covered, changes)
  claim spread.is_acceptable(by_position(changes, covered.reached), store, none)

  prove every at, rule in covered.reached.store.rules {
    spread.holds(rule, by_position(changes, covered.reached))
  } by {
    rule_agrees(catalog, covered.reached, at, changes)
  }
}

// A rule that wasn't loaded still holds, since its item hasn't moved and none of its parts has
// fallen.
proof fn unlimited_rule_holds(catalog: Catalog, rule: StoredRule, changes: [Change]) {
  require catalog.keeps(rule, [])
  require catalog.price(rule.sku, changes) == catalog.price(rule.sku, [])
  require every sku in rule.part_skus { catalog.price(sku, changes) >= catalog.price(sku, []) }
  claim catalog.keeps(rule, changes)
}

spec fn changes_only_loaded(changes: [Change], reached: Reach) -> Bool {
  every change in changes {
    any item in reached.stock { item.sku == change.sku }
  }
}

// Changes that suit the loaded rows suit the whole store.
proof fn extend_restored(catalog: Catalog, covered: Cover, store: Store, changes: [Change]) {
  require catalog.has_given(covered) and catalog.is_restored(covered, [])
  require is_at_ceilings(store, covered) and changes_only_loaded(changes, covered.reached)
  require spread.is_acceptable(by_position(changes, covered.reached), store, none)
  claim catalog.is_restored(covered, changes)

  prove every _, item in catalog.items {
    may_cost(item, new_price(item, changes), covered)
      and catalog.endings.has(new_price(item, changes) % 100)
  }

  prove every at, rule in covered.reached.rules { catalog.keeps(rule, changes) } by {
    rule_agrees(catalog, covered.reached, at, changes)
  }

  prove every rule in catalog.rules {
    if not covered.reached.rules.has(rule) { catalog.keeps(rule, changes) }
  } by {
    unlimited_rule_holds(catalog, rule, changes)
  }
}

// An item that wasn't loaded isn't covered, so it can't be any dearer.
proof fn none_is_dearer(catalog: Catalog, covered: Cover, other: [Change], changes: [Change]) {
  require catalog.has_given(covered) and catalog.is_restored(covered, other)
  require changes_only_loaded(changes, covered.reached)
  require spread.is_at_most(
    by_position(other, covered.reached),
    by_position(changes, covered.reached),
  )
  claim catalog.is_no_dearer(other, changes)
}

pub proof fn restored_prices_carry_over(
  covered: Cover,
  store: Store,
  prices: [Cents],
  changes: [Change],
) {
  require is_at_ceilings(store, covered) and lists(changes, prices, covered.reached)
  require spread.is_acceptable(prices, store, none) and spread.is_forced(prices, store, none)
  claim is_best_restoration(changes, covered)

  if costing.has_distinct_skus(covered.reached.stock) {
    changes_give_prices(changes, prices, covered.reached)
  }

  prove every catalog: Catalog {
    if catalog.has_given(covered) and catalog.is_restored(covered, []) {
      catalog.is_restored(covered, changes)
    }
  } by {
    extend_restored(catalog, covered, store, changes)
  }

  prove every catalog: Catalog, other: List<Change> {
    if catalog.has_given(covered) and catalog.is_restored(covered, other) {
      catalog.is_no_dearer(other, changes)
    }
  } by {
    restrict_restored(catalog, covered, store, other)
    none_is_dearer(catalog, covered, other, changes)
  }
}
