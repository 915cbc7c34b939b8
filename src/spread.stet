// Lowers prices until the rules hold, after a markdown or from prices that break some already.
// Items and rules are known here by their positions.
//
// Lowering a price only ever tightens the other rules. So if each broken rule is mended by the
// smallest drop that satisfies it, in any order, the prices settle at the highest that are
// possible.

import ./money { Cents, Ending, has_allowed_ending, round_down }

pub data Item { price: Cents, floor: Cents } where floor <= price

pub type Count = Int where 1 <= it <= 1_000
pub data Part { item: Size, count: Count }

// The price of `item` has to be below the sum of the parts. Rules may form loops, as when a set has
// to cost less than its pieces and more than any one of them.
pub data Rule { item: Size, parts: List<Part> } where parts.size <= 100

pub data Store { items: List<Item>, rules: List<Rule>, endings: List<Ending> }
  where every item in items { has_allowed_ending(item.price, endings) },
    every rule in rules {
      rule.item < items.size and every part in rule.parts { part.item < items.size }
    }

pub data Markdown { item: Size, asked: Cents }

// One lowering of a price. `rule` is none for the markdown itself. `limit` is the most that the
// item could cost, and `price` is that rounded down, if any allowed price is so low.
pub data Drop { item: Size, rule: Size?, limit: Int, price: Cents? }

pub type Outcome =
  | settled(List<Cents>)
  | below_floor(List<Drop>)  // Every drop so far. The last is the one that broke a floor.
  | unsettled(List<Drop>)    // The effort ran out.

// Rules in a loop can take a cent off each other for millions of rounds, so that work is bounded.
// `additions` counts the parts that are added up in going round again.
pub data Effort { additions: Size, drops: Size }

spec fn worth(parts: [Part], prices: [Cents]) -> Int {
  parts.sum(part => part.count * (prices.get(part.item) else 0))
}

pub spec fn holds(rule: Rule, prices: [Cents]) -> Bool {
  prices.get(rule.item) is some(price) and price < worth(rule.parts, prices)
}

// Any marked item is at most what was asked, and each price is allowed, and between its floor and
// what it was.
pub spec fn is_within_bounds(prices: [Cents], store: Store, markdown: Markdown?) -> Bool {
  prices.size == store.items.size
    and (if markdown is some(asking) {
      prices.get(asking.item) is some(marked) and marked <= asking.asked
    })
    and every at in 0..prices.size {
      store.items[at].floor <= prices[at] <= store.items[at].price
        and store.endings.has(prices[at] % 100)
    }
}

// Whether the store could charge these prices after the markdown.
pub spec fn is_acceptable(prices: [Cents], store: Store, markdown: Markdown?) -> Bool {
  is_within_bounds(prices, store, markdown) and every rule in store.rules { holds(rule, prices) }
}

pub spec fn is_at_most(lower: [Cents], higher: [Cents]) -> Bool {
  lower.size == higher.size and every at in 0..lower.size { lower[at] <= higher[at] }
}

pub spec fn moves_only_limited(prices: [Cents], store: Store, marked: Size?) -> Bool {
  every at, item in store.items {
    prices.get(at) == item.price or at == marked or any rule in store.rules { rule.item == at }
  }
}

// What an item costs after these drops, or 0 if no allowed price was low enough.
pub spec fn price_after(drops: [Drop], store: Store, item: Size) -> Int {
  last = drops.last() else return store.items.get(item)?.price else 0
  if last.item == item { return last.price else 0 }
  price_after(drops[..drops.size - 1], store, item)
}

// Whether the drop lowers its item, to the highest allowed price that's within its limit.
pub spec fn is_rounded(drop: Drop, store: Store) -> Bool {
  opaque
  store.items.get(drop.item) is some(item)
    and drop.limit < item.price
    and (if drop.price is some(price) { price <= drop.limit and store.endings.has(price % 100) })
    and every other: Cents {
      if other <= drop.limit and store.endings.has(other % 100) { other <= (drop.price else 0) }
    }
}

pub spec fn is_markdown(drop: Drop, markdown: Markdown?) -> Bool {
  drop.rule is none and drop.item == markdown?.item and drop.limit == markdown?.asked
}

// Whether the drop's limit is what its rule allows at the prices that `earlier` left.
pub spec fn is_due_to_rule(drop: Drop, earlier: [Drop], store: Store) -> Bool {
  drop.rule is some(at)
    and store.rules.get(at) is some(rule)
    and rule.item == drop.item
    and drop.limit
      == rule.parts.sum(part => part.count * price_after(earlier, store, part.item)) - 1
}

// Whether each drop's numbers follow from the markdown and the drops before it.
pub spec fn adds_up(drops: [Drop], store: Store, markdown: Markdown?) -> Bool {
  last = drops.last() else return true
  earlier = drops[..drops.size - 1]
  adds_up(earlier, store, markdown)
    and is_rounded(last, store)
    and ((earlier.is_empty() and is_markdown(last, markdown))
      or is_due_to_rule(last, earlier, store))
}

pub spec fn breaks_floor(drop: Drop, store: Store) -> Bool {
  store.items.get(drop.item) is some(item) and (drop.price else 0) < item.floor
}

pub spec fn ends_below_floor(drops: [Drop], store: Store, markdown: Markdown?) -> Bool {
  drops.size > 0
    and adds_up(drops, store, markdown)
    and every at, drop in drops { breaks_floor(drop, store) == (at == drops.size - 1) }
}

// Whether every rule holds before the markdown, as the database makes sure.
pub spec fn rules_hold(store: Store) -> Bool {
  every rule in store.rules { holds(rule, store.items.map(item => item.price)) }
}

// Whether a rule's parts are only limited by earlier rules. Any rules with no loop have such an
// order.
pub spec fn is_in_dependency_order(rules: [Rule]) -> Bool {
  every at, rule in rules {
    every part in rule.parts {
      every later in at..rules.size { rules[later].item != part.item }
    }
  }
}

// The rules are taken in stages, and each stage is gone round until it holds. Any order gives the
// same prices, but in dependency order a stage is one loop, or one rule that's on none.
pub fn follow(store: Store, markdown: Markdown?, effort: Effort) -> Outcome {
  require if markdown is some(asking) {
    asking.item < store.items.size and asking.asked < store.items[asking.item].price
  }

  // Every rule holds, every ending is allowed, and no price has risen or is under its floor.
  claim if result is :settled(prices) { is_acceptable(prices, store, markdown) }

  // No acceptable prices leave any item dearer, and a floor is only blamed if there are none at
  // all.
  claim every other: List<Cents> {
    if is_acceptable(other, store, markdown) {
      match result {
        :settled(prices) => is_at_most(other, prices)
        :below_floor(_) => false
        :unsettled(_) => true
      }
    }
  }

  // Only the marked item, and those that a rule limits, have moved.
  claim if result is :settled(prices) { moves_only_limited(prices, store, markdown?.item) }

  // It doesn't give up on a markdown that takes only a few drops.
  claim if result is :unsettled(drops) { is_beyond(effort, drops.size, store) }

  // Nor on one whose rules have no loop and are in order, however many there are.
  claim if is_in_dependency_order(store.rules) { result is not :unsettled(_) }

  // A refusal has the drops that were really made, and it stops at the first to break a floor.
  claim if result is :below_floor(drops) { ends_below_floor(drops, store, markdown) }
  claim if result is :unsettled(drops) { adds_up(drops, store, markdown) }

  var prices = store.items.map(item => item.price), drops = List<Drop>()
  if markdown is some(asking) {
    first = drop_to(store, asking.item, none, asking.asked)
    drops.push(first)
    prices[asking.item] = price_above_floor(store, first) else return :below_floor(drops)
  }

  final_from = positions_after_last_rules(store)
  var start = 0, additions = 0, given_up_at: Size? = none
  while start < store.rules.size {
    invariant is_progress(drops, prices, store, markdown)
    invariant 0 <= start <= store.rules.size
    invariant 0 <= additions <= drops.size * parts_in(store.rules)
    invariant is_closed(store.rules, start)
    invariant if given_up_at is some(count) {
      was_given_up(drops, count, store, markdown, effort)
    } else {
      all_hold(store, 0, start, prices)
    }

    end = end_of_stage(store.rules, start, final_from)
    var is_repeat = false
    loop {
      invariant is_progress(drops, prices, store, markdown)
      invariant 0 <= additions <= drops.size * parts_in(store.rules)
      invariant if given_up_at is some(count) {
        was_given_up(drops, count, store, markdown, effort)
      } else {
        all_hold(store, 0, start, prices)
      }

      invariant if is_repeat and is_in_dependency_order(store.rules) {
        all_hold(store, start, end, prices)
      }

      drops_before = drops.size
      keeps_floors = go_round(store, markdown, start, end, edit prices, edit drops)
      if not keeps_floors { return :below_floor(drops) }

      // Once the effort has run out, each later stage gets one round, in case a floor has broken.
      if drops.size == drops_before or given_up_at is not none { break }
      if is_repeat {
        additions += store.rules[start..end].sum(rule => rule.parts.size)
        if additions > effort.additions or drops.size > effort.drops {
          given_up_at = drops.size
          break
        }
      }

      is_repeat = true
    }

    start = end
  }

  drops.truncate(given_up_at else return :settled(prices))
  :unsettled(drops)
}

// Mends each broken rule of a stage in turn. It returns false as soon as a drop breaks a floor.
fn go_round(
  store: Store,
  markdown: Markdown?,
  start: Size,
  end: Size,
  edit prices: List<Cents>,
  edit drops: List<Drop>,
) -> Bool {
  proved require start < end <= store.rules.size and is_closed(store.rules, start)
  proved require is_progress(drops, prices, store, markdown)

  claim if result { is_progress(drops, prices, store, markdown) }
  claim if not result { ends_below_floor(drops, store, markdown) }
  claim every other: List<Cents> { result or not is_acceptable(other, store, markdown) }
  claim drops.starts_with(old drops)
  claim if result and all_hold(store, 0, start, old prices) { all_hold(store, 0, start, prices) }
  claim if result and drops.size == (old drops).size { all_hold(store, start, end, prices) }
  claim if all_hold(store, start, end, old prices) { drops.size == (old drops).size }
  claim if result and end == start + 1 and is_in_dependency_order(store.rules) {
    all_hold(store, start, end, prices)
  }

  for at in start..end {
    invariant is_within_bounds(prices, store, markdown)
    invariant is_forced(prices, store, markdown)
    invariant is_history(drops, prices, store, markdown)
    invariant moves_only_limited(prices, store, markdown?.item)
    invariant drops.starts_with(old drops)
    invariant if all_hold(store, 0, start, old prices) { all_hold(store, 0, start, prices) }
    invariant if drops.size == (old drops).size {
      prices == old prices and all_hold(store, start, at, prices)
    }

    invariant if all_hold(store, start, end, old prices) { drops.size == (old drops).size }
    invariant if at == start + 1 and is_in_dependency_order(store.rules) {
      all_hold(store, start, at, prices)
    }

    rule = store.rules[at]
    limit = limit_of(rule, prices)
    if prices[rule.item] <= limit { continue }
    prove every other: List<Cents> {
      if is_acceptable(other, store, markdown) { other[rule.item] <= limit }
    }

    drop = drop_to(store, rule.item, at, limit)
    drops.push(drop)
    prices[rule.item] = price_above_floor(store, drop) else return false
  }

  true
}

spec fn all_hold(store: Store, start: Int, end: Int, prices: [Cents]) -> Bool {
  every at, rule in store.rules {
    if start <= at < end { holds(rule, prices) }
  }
}

// For each item, the position from which no rule limits it.
fn positions_after_last_rules(store: Store) -> List<Size> {
  claim result.size == store.items.size
  claim every item, from in result { is_after_last_rule(from, item, store.rules) }

  var after = List.filled(store.items.size, Size(0))
  for at, rule in store.rules {
    invariant after.size == store.items.size
    invariant every item, from in after { is_after_last_rule(from, item, store.rules[..at]) }

    after[rule.item] = at + 1
  }

  after
}

spec fn is_after_last_rule(from: Size, item: Int, rules: [Rule]) -> Bool {
  (from == 0 or rules.get(from - 1)?.item == item)
    and every later in from..rules.size { rules[later].item != item }
}

// Whether no rule from `end` on can lower a part of an earlier rule.
spec fn is_closed(rules: [Rule], end: Int) -> Bool {
  every at, rule in rules {
    if at < end {
      every part in rule.parts {
        every later in max(end, 0)..rules.size { rules[later].item != part.item }
      }
    }
  }
}

// A stage takes in rules until no later one can lower any of its parts.
fn end_of_stage(rules: [Rule], start: Size, final_from: [Size]) -> Size {
  proved require start < rules.size and is_closed(rules, start)
  proved require every item, from in final_from { is_after_last_rule(from, item, rules) }
  proved require every rule in rules {
    every part in rule.parts { part.item < final_from.size }
  }

  claim start < result <= rules.size and is_closed(rules, result)
  claim if is_in_dependency_order(rules) { result == start + 1 }

  var at = start, end = start + 1
  while at < end {
    invariant every done in start..at {
      every part in rules[done].parts { final_from[part.item] <= end }
    }

    for part in rules[at].parts { end = max(end, final_from[part.item]) }
    at += 1
  }

  end
}

// The most that a rule lets its item cost.
fn limit_of(rule: Rule, prices: [Cents]) -> Int {
  require every part in rule.parts { part.item < prices.size }
  claim result == worth(rule.parts, prices) - 1

  rule.parts.sum(part => part.count * prices[part.item]) - 1
}

fn drop_to(store: Store, item: Size, rule: Size?, limit: Int) -> Drop {
  claim if item < store.items.size and limit < store.items[item].price { is_rounded(result, store) }

  Drop { item, rule, limit, price: round_down(limit, store.endings) }
}

fn price_above_floor(store: Store, drop: Drop) -> Cents? {
  price = try drop.price
  if price < store.items[drop.item].floor { none } else { price }
}

// Whether all acceptable prices are at least this low.
pub spec fn is_forced(prices: [Cents], store: Store, markdown: Markdown?) -> Bool {
  every other: List<Cents> {
    if is_acceptable(other, store, markdown) { is_at_most(other, prices) }
  }
}

// Whether these drops, none of which broke a floor, led to these prices.
spec fn is_history(drops: [Drop], prices: [Cents], store: Store, markdown: Markdown?) -> Bool {
  adds_up(drops, store, markdown)
    and (every drop in drops { not breaks_floor(drop, store) })
    and every at in 0..prices.size { prices[at] == price_after(drops, store, at) }
}

spec fn is_progress(drops: [Drop], prices: [Cents], store: Store, markdown: Markdown?) -> Bool {
  is_within_bounds(prices, store, markdown)
    and is_forced(prices, store, markdown)
    and is_history(drops, prices, store, markdown)
    and moves_only_limited(prices, store, markdown?.item)
}

spec fn parts_in(rules: [Rule]) -> Int { rules.sum(rule => rule.parts.size) }

// Whether this many drops could use up the effort, if each took a round of all the rules.
pub spec fn is_beyond(effort: Effort, drops: Int, store: Store) -> Bool {
  drops > effort.drops or drops * parts_in(store.rules) > effort.additions
}

spec fn was_given_up(
  drops: [Drop],
  count: Size,
  store: Store,
  markdown: Markdown?,
  effort: Effort,
) -> Bool {
  count <= drops.size
    and adds_up(drops[..count], store, markdown)
    and is_beyond(effort, count, store)
    and not is_in_dependency_order(store.rules)
}
