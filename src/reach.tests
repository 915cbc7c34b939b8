// The order in which rules are followed decides whether a markdown finishes within the work limit.
import ./money { Cents }
import ./planning { Verdict }
import ./spread { Effort, Markdown }

pub data Shop { stock: List<Stock> = [], rules: List<StoredRule> = [] }

pub fn Shop.add_item(edit self, sku: Str, price_cents: Cents, floor_cents: Cents = 1) {
  @stock.push(Stock { sku: copy sku, price_cents, floor_cents, on_hand: 1 })
}

pub fn Shop.add_rule(edit self, sku: Str, below: [Text]) {
  @rules.push(StoredRule {
    name: "rule-{@rules.size}",
    sku: copy sku,
    part_skus: below.map(part => part),
    counts: below.map(_ => 1),
  })
}

// Adds items that each have to cost less than `sku`.
fn Shop.add_followers(edit self, count: Int, sku: Str, price: Cents, floor: Cents = 1) {
  for n in 0..count {
    @add_item("follower-{n}", price, floor)
    @add_rule("follower-{n}", [copy sku])
  }
}

pub fn Shop.reached(self) -> Reach { arrange(@stock, @rules, [99]) }

fn Shop.mark_down(self, sku: Str, asked: Cents) -> Verdict {
  marked = mark(@reached(), copy sku) else panic("there's no such item")
  planning.judge(marked, asked)
}

test "a markdown that reaches many items through nested sets isn't given up on" {
  // Each set is the one before it and another pan.
  var shop = Shop {}
  shop.add_item("pan", 10_099)
  shop.add_item("set-0", 10_099)
  for n in 1..=110 {
    shop.add_item("set-{n}", 10_099 + 10_000 * n)
    shop.add_rule("set-{n}", ["set-{n - 1}", "pan"])
  }

  shop.add_followers(10_000, "set-110", 1_109_999)
  :possible(plan) = shop.mark_down("pan", 9_099) else panic("it should be possible")
  expect plan.changes.size == 10_111
  expect plan.changes.last()?.new_price_cents == 999_999
}

// Once the box costs 99 cents, no allowed price is between the ring's and the boxed ring's.
fn boxed_ring(price: Cents, floor: Cents) -> Shop {
  var shop = Shop {}
  shop.add_item("box", 999)
  shop.add_item("ring", price, floor)
  shop.add_item("boxed", price + 100, floor)
  shop.add_rule("ring", ["boxed"])
  shop.add_rule("boxed", ["ring", "box"])
  shop
}

// A refusal's code, and the item that its chain ends at.
fn summary_of(verdict: Verdict) -> Text {
  :refused(refusal) = verdict else panic("it should be refused")
  "{refusal.code.name} {refusal.chain.last()?.sku else ""}"
}

test "a loop is followed to its floor, however many items follow it" {
  var shop = boxed_ring(499_999, floor: 100_000)
  shop.add_followers(300, "ring", 499_899)
  expect summary_of(shop.mark_down("box", 99)) == "below_floor ring"
}

test "a loop that outlasts the work limit still shows a floor that it has broken further on" {
  var shop = boxed_ring(99_999_899, floor: 1)
  shop.add_followers(1, "ring", 99_999_799, floor: 99_000_000)
  expect summary_of(shop.mark_down("box", 99)) == "below_floor follower-0"
}

// Whether lowering the rule's item can come back to one of its parts.
fn is_on_loop(rule: Rule, store: Store) -> Bool {
  var lowered = Set.of([rule.item])
  for _ in store.rules {
    for other in store.rules {
      if other.parts.any(part => lowered.has(part.item)) { lowered.add(other.item) }
    }
  }

  rule.parts.any(part => lowered.has(part.item))
}

type Index = Int where 0 <= it < 7
type Dollars = Int where 0 <= it < 12

test "only a loop's rules are used twice, and only a loop reaches the work limit" (
  dollars: [Dollars; 7],
  drawn: [(Index, Index, Index); 14],
  rule_count: Index,
  asked: Dollars,
  max_drops: Dollars,
  has_loop: Bool,
) {
  prices: List<Cents> = [1399] + dollars[1..].map(each => each * 100 + 99)
  var shop = Shop {}
  for at, price in prices { shop.add_item("{at}", price) }
  for (item, a, b) in drawn.first_items(2 * rule_count + 2) {
    parts: List<Index> = if a == b { [a] } else { [a, b] }
    if not parts.has(item) and prices[item] < parts.sum(part => prices[part]) {
      shop.add_rule("{item}", parts.map(part => "{part}"))
    }
  }

  // Random rules seldom make a loop that runs for several laps.
  if has_loop {
    shop.add_item("ring", 1299)
    shop.add_item("boxed", 1399)
    shop.add_item("box", 199)
    for (sku, below) in [("ring", "boxed"), ("box", "0"), ("1", "ring")] {
      shop.add_rule(sku, [copy below])
    }

    shop.add_rule("boxed", ["ring", "box"])
  }

  store = shop.reached().store
  effort = Effort { additions: 1_000_000, drops: max_drops }
  outcome = spread.follow(store, Markdown { item: 0, asked: asked * 100 + 199 }, effort)
  drops = match outcome {
    :settled(_) => return
    :below_floor(made) | :unsettled(made) => made
  }

  for at, rule in store.rules {
    expect is_on_loop(rule, store) or drops.count(drop => drop.rule == at) <= 1
  }

  if outcome is :unsettled(_) {
    expect drops.last()?.rule is some(at) and is_on_loop(store.rules[at], store)
  }
}
