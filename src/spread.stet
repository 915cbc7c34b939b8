// Follows one markdown through the rules. Items and rules are known here by their positions.
//
// Lowering a price only ever tightens the other rules. So if each broken rule is mended by the
// smallest drop that satisfies it, in any order, the prices settle at the highest that are
// possible.

import ./money { Cents, Ending, has_allowed_ending, round_down }

pub data Item { price: Cents, floor: Cents } where floor <= price

pub type Count = Int where 1 <= it <= 1_000
pub data Part { item: Size, count: Count }

// The price of `item` has to be below the sum of the parts. Rules may form loops, as when a set has
// to cost less than its pieces and more than any one of them.
pub data Rule { item: Size, parts: List<Part> } where parts.size <= 100

pub data Store { items: List<Item>, rules: List<Rule>, endings: List<Ending> }
  where every item in items { has_allowed_ending(item.price, endings) },
    every rule in rules {
      rule.item < items.size and every part in rule.parts { part.item < items.size }
    }

pub data Markdown { item: Size, asked: Cents }

// One lowering of a price. `rule` is none for the markdown itself. `limit` is the most that the
// item could cost, and `price` is that rounded down, if any allowed price is so low.
pub data Drop { item: Size, rule: Size?, limit: Int, price: Cents? }

pub type Outcome =
  | settled(List<Cents>)
  | below_floor(List<Drop>)  // Every drop so far. The last is the one that broke a floor.
  | unsettled(List<Drop>)    // The effort ran out.

// Rules in a loop can take a cent off each other for millions of rounds, so the work is bounded.
pub data Effort { rounds: Size, drops: Size }

spec fn worth(parts: [Part], prices: [Cents]) -> Int {
  parts.sum(part => part.count * (prices.get(part.item) else 0))
}

pub spec fn holds(rule: Rule, prices: [Cents]) -> Bool {
  prices.get(rule.item) is some(price) and price < worth(rule.parts, prices)
}

// The marked item is at most what was asked, and each price is allowed, and between its floor and
// what it was.
pub spec fn is_within_bounds(prices: [Cents], store: Store, markdown: Markdown) -> Bool {
  prices.size == store.items.size
    and prices.get(markdown.item) is some(marked)
    and marked <= markdown.asked
    and every at in 0..prices.size {
      store.items[at].floor <= prices[at] <= store.items[at].price
        and store.endings.has(prices[at] % 100)
    }
}

// Whether the store could charge these prices after the markdown.
pub spec fn is_acceptable(prices: [Cents], store: Store, markdown: Markdown) -> Bool {
  is_within_bounds(prices, store, markdown) and every rule in store.rules { holds(rule, prices) }
}

pub spec fn is_at_most(lower: [Cents], higher: [Cents]) -> Bool {
  lower.size == higher.size and every at in 0..lower.size { lower[at] <= higher[at] }
}

pub spec fn moves_only_limited(prices: [Cents], store: Store, marked: Size) -> Bool {
  every at, item in store.items {
    prices.get(at) == item.price or at == marked or any rule in store.rules { rule.item == at }
  }
}

// What an item costs after these drops, or 0 if no allowed price was low enough.
pub spec fn price_after(drops: [Drop], store: Store, item: Size) -> Int {
  last = drops.last() else return store.items.get(item)?.price else 0
  if last.item == item { return last.price else 0 }
  price_after(drops[..drops.size - 1], store, item)
}

// Whether the drop lowers its item, to the highest allowed price that's within its limit.
pub spec fn is_rounded(drop: Drop, store: Store) -> Bool {
  opaque
  store.items.get(drop.item) is some(item)
    and drop.limit < item.price
    and (if drop.price is some(price) { price <= drop.limit and store.endings.has(price % 100) })
    and every other: Cents {
      if other <= drop.limit and store.endings.has(other % 100) { other <= (drop.price else 0) }
    }
}

pub spec fn is_markdown(drop: Drop, markdown: Markdown) -> Bool {
  drop.rule is none and drop.item == markdown.item and drop.limit == markdown.asked
}

// Whether the drop's limit is what its rule allows at the prices that `earlier` left.
pub spec fn is_due_to_rule(drop: Drop, earlier: [Drop], store: Store) -> Bool {
  drop.rule is some(at)
    and store.rules.get(at) is some(rule)
    and rule.item == drop.item
    and drop.limit
      == rule.parts.sum(part => part.count * price_after(earlier, store, part.item)) - 1
}

// Whether each drop's numbers follow from the markdown and the drops before it.
pub spec fn adds_up(drops: [Drop], store: Store, markdown: Markdown) -> Bool {
  last = drops.last() else return true
  earlier = drops[..drops.size - 1]
  adds_up(earlier, store, markdown)
    and is_rounded(last, store)
    and ((earlier.is_empty() and is_markdown(last, markdown))
      or is_due_to_rule(last, earlier, store))
}

pub spec fn breaks_floor(drop: Drop, store: Store) -> Bool {
  store.items.get(drop.item) is some(item) and (drop.price else 0) < item.floor
}

pub spec fn ends_below_floor(drops: [Drop], store: Store, markdown: Markdown) -> Bool {
  drops.size > 0
    and adds_up(drops, store, markdown)
    and every at, drop in drops { breaks_floor(drop, store) == (at == drops.size - 1) }
}

// Whether every rule holds before the markdown, as the database makes sure.
pub spec fn rules_hold(store: Store) -> Bool {
  every rule in store.rules { holds(rule, store.items.map(item => item.price)) }
}

// Whether a rule's parts are only limited by earlier rules. Any rules with no loop have such an
// order.
pub spec fn is_in_dependency_order(rules: [Rule]) -> Bool {
  every at, rule in rules {
    every part in rule.parts {
      every later in at..rules.size { rules[later].item != part.item }
    }
  }
}

// Each round goes through the rules in order, so it takes fewest if the dearest items' come first.
pub fn follow(store: Store, markdown: Markdown, effort: Effort) -> Outcome {
  require markdown.item < store.items.size
  require markdown.asked < store.items[markdown.item].price

  // Every rule holds, every ending is allowed, and no price has risen or is under its floor.
  claim if result is :settled(prices) { is_acceptable(prices, store, markdown) }

  // No acceptable prices leave any item dearer, and a floor is only blamed if there are none at
  // all.
  claim every other: List<Cents> {
    if is_acceptable(other, store, markdown) {
      match result {
        :settled(prices) => is_at_most(other, prices)
        :below_floor(_) => false
        :unsettled(_) => true
      }
    }
  }

  // Only the marked item, and those that a rule limits, have moved.
  claim if result is :settled(prices) { moves_only_limited(prices, store, markdown.item) }

  // It doesn't give up on a markdown that takes only a few drops.
  claim if result is :unsettled(drops) { drops.size > min(effort.rounds, effort.drops) }

  // Nor on one whose rules have no loop and are in order, however many there are.
  claim if is_in_dependency_order(store.rules) { result is not :unsettled(_) }

  // A refusal has the drops that were really made, and it stops at the first to break a floor.
  claim if result is :below_floor(drops) { ends_below_floor(drops, store, markdown) }
  claim if result is :unsettled(drops) { adds_up(drops, store, markdown) }

  var prices = store.items.map(item => item.price)
  first = drop_to(store, markdown.item, none, markdown.asked)
  var drops: List<Drop> = [first]
  prices[markdown.item] = price_above_floor(store, first) else return :below_floor(drops)

  for round in 0..effort.rounds {
    invariant drops.size > round
    invariant is_within_bounds(prices, store, markdown)
    invariant is_forced(prices, store, markdown)
    invariant is_history(drops, prices, store, markdown)
    invariant moves_only_limited(prices, store, markdown.item)

    if drops.size > effort.drops { break }
    drops_before = drops.size
    for at, rule in store.rules {
      invariant drops.size >= drops_before
      invariant is_within_bounds(prices, store, markdown)
      invariant is_forced(prices, store, markdown)
      invariant is_history(drops, prices, store, markdown)
      invariant moves_only_limited(prices, store, markdown.item)
      invariant if drops.size == drops_before {
        every earlier in 0..at { holds(store.rules[earlier], prices) }
      }

      limit = limit_of(rule, prices)
      if prices[rule.item] <= limit { continue }
      drop = drop_to(store, rule.item, at, limit)
      drops.push(drop)
      prices[rule.item] = price_above_floor(store, drop) else return :below_floor(drops)
    }

    if drops.size == drops_before { return :settled(prices) }
  }

  :unsettled(drops)
}

// The most that a rule lets its item cost.
fn limit_of(rule: Rule, prices: [Cents]) -> Int {
  require every part in rule.parts { part.item < prices.size }
  claim result == worth(rule.parts, prices) - 1

  rule.parts.sum(part => part.count * prices[part.item]) - 1
}

fn drop_to(store: Store, item: Size, rule: Size?, limit: Int) -> Drop {
  claim if item < store.items.size and limit < store.items[item].price { is_rounded(result, store) }

  Drop { item, rule, limit, price: round_down(limit, store.endings) }
}

fn price_above_floor(store: Store, drop: Drop) -> Cents? {
  price = try drop.price
  if price < store.items[drop.item].floor { none } else { price }
}

// Whether all acceptable prices are at least this low.
pub spec fn is_forced(prices: [Cents], store: Store, markdown: Markdown) -> Bool {
  every other: List<Cents> {
    if is_acceptable(other, store, markdown) { is_at_most(other, prices) }
  }
}

// Whether these drops, none of which broke a floor, led to these prices.
spec fn is_history(drops: [Drop], prices: [Cents], store: Store, markdown: Markdown) -> Bool {
  adds_up(drops, store, markdown)
    and (every drop in drops { not breaks_floor(drop, store) })
    and every at in 0..prices.size { prices[at] == price_after(drops, store, at) }
}
