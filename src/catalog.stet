// The brief's rules, stated for the whole store and by SKU, and what it takes for the rows that one
// markdown or restoration loads to stand in for all of it. Only claims use this module.
part proofs/catalog, proofs/restoration

import ./costing { Change, Stock }
import ./cover { Cover }
import ./fields { Code }
import ./money { Cents, Ending }
import ./reach { Marked, Reach, StoredRule, stands_for }
import ./spread { Markdown, Store }

// ## The whole store

data Catalog { items: Map<Code, Stock>, rules: List<StoredRule>, endings: List<Ending> }

// Any way to price the store can be written as a list of changes.
spec fn new_price(item: Stock, changes: [Change]) -> Cents {
  changes.first_where(change => change.sku == item.sku)?.new_price_cents else item.price_cents
}

spec fn Catalog.price(self, sku: Code, changes: [Change]) -> Int {
  item = @items.get(sku) else return 0
  new_price(item, changes)
}

spec fn Catalog.keeps(self, rule: StoredRule, changes: [Change]) -> Bool {
  @price(rule.sku, changes) < range_list(0, rule.part_skus.size).sum(at => {
    (rule.counts.get(at) else 0) * @price(rule.part_skus[at], changes)
  })
}

// Whether every rule holds after these changes, and every price is allowed, and between its floor
// and what it was.
spec fn Catalog.allows(self, changes: [Change]) -> Bool {
  (every rule in @rules { @keeps(rule, changes) }) and every sku, item in @items {
    item.sku == sku
      and item.floor_cents <= new_price(item, changes) <= item.price_cents
      and @endings.has(new_price(item, changes) % 100)
  }
}

// Whether these changes are a way to mark the item down to at most what was asked.
spec fn Catalog.is_marked_down(self, sku: Code, asked: Cents, changes: [Change]) -> Bool {
  @allows(changes) and @price(sku, changes) <= asked
}

spec fn Catalog.is_no_dearer(self, lower: [Change], higher: [Change]) -> Bool {
  every _, item in @items { new_price(item, lower) <= new_price(item, higher) }
}

// ## What the queries are trusted to load

// Whether what was loaded is really in the store, with no item twice.
spec fn Catalog.includes(self, reached: Reach) -> Bool {
  reached.store.endings == @endings
    and (every item in reached.stock { @items.get(item.sku) == item })
    and costing.has_distinct_skus(reached.stock)
    and every rule in reached.rules { @rules.has(rule) }
}

// Whether each rule was loaded that has the marked item, or a loaded rule's item, as a part.
spec fn Catalog.is_covered_by(self, marked: Marked) -> Bool {
  every rule in @rules {
    if any sku in rule.part_skus { is_downstream(sku, marked) } { marked.reached.rules.has(rule) }
  }
}

spec fn is_downstream(sku: Code, marked: Marked) -> Bool {
  sku == marked.sku() or any rule in marked.reached.rules { rule.sku == sku }
}

// ## What a verdict means for any store that these rows could have come from

pub spec fn was_in_order(reached: Reach) -> Bool {
  any catalog: Catalog { catalog.includes(reached) and catalog.allows([]) }
}

// `allows([])` says that the store was in order to begin with, as the database makes sure.
pub spec fn is_valid_for_store(changes: [Change], marked: Marked, asked: Cents) -> Bool {
  every catalog: Catalog {
    if catalog.includes(marked.reached) and catalog.is_covered_by(marked) and catalog.allows([]) {
      catalog.is_marked_down(marked.sku(), asked, changes)
    }
  }
}

// This and the next don't depend on every rule downstream having been found.
pub spec fn is_highest_for_store(changes: [Change], marked: Marked, asked: Cents) -> Bool {
  every catalog: Catalog, other: List<Change> {
    if catalog.includes(marked.reached) and catalog.is_marked_down(marked.sku(), asked, other) {
      catalog.is_no_dearer(other, changes)
    }
  }
}

pub spec fn is_impossible_for_store(marked: Marked, asked: Cents) -> Bool {
  every catalog: Catalog, other: List<Change> {
    not (catalog.includes(marked.reached) and catalog.is_marked_down(marked.sku(), asked, other))
  }
}

// Whether each change lowers a loaded item from its real price, and the total is what the stock
// loses by them.
pub spec fn is_true_account(changes: [Change], total_cents: Int, reached: Reach) -> Bool {
  (every change in changes {
    change.new_price_cents < change.old_price_cents
      and any item in reached.stock { costing.describes(change, item, change.new_price_cents) }
  })
    and total_cents == costing.cost_of(changes)
    and if costing.has_distinct_skus(reached.stock) {
      total_cents
        == reached.stock.sum(item => (item.price_cents - new_price(item, changes)) * item.on_hand)
    }
}

// ## The same for a restoration

// A covered item may rise as far as its regular price and any hold. No other may move.
pub spec fn may_cost(item: Stock, price: Int, covered: Cover) -> Bool {
  bounds = covered.bounds.get(item.sku) else return price == item.price_cents
  item.price_cents <= price <= bounds.regular_price_cents
    and if bounds.hold_cents is some(hold) { price <= hold }
}

spec fn Catalog.is_restored(self, covered: Cover, changes: [Change]) -> Bool {
  (every rule in @rules { @keeps(rule, changes) }) and every sku, item in @items {
    item.sku == sku
      and may_cost(item, new_price(item, changes), covered)
      and @endings.has(new_price(item, changes) % 100)
  }
}

// Whether each covered item was loaded, with every rule that limits it.
spec fn Catalog.has_given(self, covered: Cover) -> Bool {
  @includes(covered.reached)
    and (every sku, _ in covered.bounds {
      any item in covered.reached.stock { item.sku == sku }
    })
    and every rule in @rules {
      if covered.bounds.has(rule.sku) { covered.reached.rules.has(rule) }
    }
}

// `is_restored(covered, [])` says that the store was in order, with no price above its bounds.
pub spec fn is_best_restoration(changes: [Change], covered: Cover) -> Bool {
  every catalog: Catalog {
    if catalog.has_given(covered) and catalog.is_restored(covered, []) {
      catalog.is_restored(covered, changes) and every other: List<Change> {
        if catalog.is_restored(covered, other) { catalog.is_no_dearer(other, changes) }
      }
    }
  }
}

// Whether these are a store's items at the highest allowed prices within their bounds, with today's
// prices as their floors.
pub spec fn is_at_ceilings(store: Store, covered: Cover) -> Bool {
  store.rules == covered.reached.store.rules
    and store.endings == covered.reached.store.endings
    and store.items.size == covered.reached.stock.size
    and every at, item in covered.reached.stock {
      store.items[at].floor == item.price_cents
        and may_cost(item, store.items[at].price, covered)
        and every other: Cents {
          if may_cost(item, other, covered) and store.endings.has(other % 100) {
            other <= store.items[at].price
          }
        }
    }
}
