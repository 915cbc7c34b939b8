import ./money { Cents }
import ./spread { Item, Markdown, Part, Store, below, plenty }

fn store_of(prices_and_floors: [(Cents, Cents)], take rules: List<Rule>) -> Store {
  items = prices_and_floors.map(((price, floor)) => Item { price, floor })
  Store { items, rules, endings: [49, 99] }
}

fn refusal(store: Store, asked: Cents) -> Chain? {
  :below_floor(drops) = spread.follow(store, Markdown { item: 0, asked }, plenty) else return none
  leading_to_last(drops, store.rules)
}

test "the chain has each dropped part of a sum, and no bystander" {
  // Items 1 and 2 both follow item 0. Only item 1 is in the set, which is item 3.
  store = store_of(
    [(4999, 1), (3499, 1), (3999, 1), (7999, 6000)],
    [below(1, [0]), below(2, [0]), below(3, [0, 1])],
  )

  chain = refusal(store, 2999) else panic("it should be refused")
  expect chain.repeats_left_out == 0
  expect chain.links == [
    Drop { item: 0, rule: none, limit: 2999, price: 2999 },
    Drop { item: 1, rule: 0, limit: 2998, price: 2949 },
    Drop { item: 3, rule: 2, limit: 5947, price: 5899 },
  ]
}

test "a markdown that breaks its own floor is the whole chain" {
  chain = refusal(store_of([(4999, 3000)], []), 3000) else panic("it should be refused")
  expect chain.links == [Drop { item: 0, rule: none, limit: 3000, price: 2999 }]
}

test "a loop is shown by its first and last laps" {
  store = store_of([(499, 1), (4999, 1000), (5299, 1)], [below(2, [0, 1]), below(1, [2])])
  chain = refusal(store, 49) else panic("it should be refused")
  expect chain.links.map(link => link.price else 0) == [49, 4999, 4949, 1049, 999]
  expect chain.repeats_left_out == 156
}

type Index = Int where 0 <= it < 5
type Dollars = Int where 0 <= it < 8

test "the chain's rules are enough for the refusal" (
  dollars: [(Dollars, Dollars); 5],
  drawn: List<(Index, Index, Index?)>,
  asked: Dollars,
) {
  var items: List<(Cents, Cents)> =
    dollars.map(((a, b)) => (max(a, b) * 100 + 99, min(a, b) * 100 + 1))
  items[0] = (899, 1)

  // A store only has rules that hold.
  rules = drawn
    .map(((item, a, b)) => if b is some(other) {
      below(item, [a, other])
    } else {
      below(item, [a])
    })
    .filter(rule => items[rule.item].0 < rule.parts.sum(part => items[part.item].0))

  chain = refusal(store_of(items, rules), asked * 100 + 49) else return
  expect chain.links[0].rule is none
  last = chain.links[chain.links.size - 1]
  expect (last.price else 0) < items[last.item].1

  blamed = chain.links.filter_map(link => link.rule).map(at => rules[at])
  expect refusal(store_of(items, blamed), asked * 100 + 49) is not none
}

type Times = Int where 1 <= it <= 3

// Works each link out again from those before it, and checks that each but the last was needed.
fn expect_to_add_up(links: [Drop], store: Store, asked: Cents) {
  var prices: List<Int> = store.items.map(item => Int(item.price)), unused = Set<Size>()
  for place, link in links {
    if place == 0 {
      expect link.rule is none and link.item == 0 and link.limit == asked
    } else {
      rule = store.rules[link.rule else panic("only the markdown has no rule")]
      expect link.item == rule.item
      expect link.limit == rule.parts.sum(part => part.count * prices[part.item]) - 1
      for part in rule.parts { _ = unused.swap_remove(part.item) }
    }

    var price = link.limit
    while price > 0 and not store.endings.has(price % 100) { price -= 1 }
    expect (link.price else 0) == price and price < prices[link.item]
    expect (price < store.items[link.item].floor) == (place == links.size - 1)
    expect not unused.has(link.item)
    prices[link.item] = price
    unused.add(link.item)
  }

  expect unused.size == 1
}

test "each link follows from those before it, and none is a bystander" (
  dollars: [Dollars; 5],
  drawn: [(Index, Index, Times, Index?); 12],
  fragile: Index,
  asked: Dollars,
  has_loop: Bool,
) {
  // Just one item has a floor to speak of, so that the others drop a long way before it does.
  var items: List<(Cents, Cents)> = dollars.map(each => (each * 100 + 99, 1))
  items[0] = (899, 1)
  items[fragile].1 = max(items[fragile].0 - 100, 1)

  var rules = drawn
    .map(((item, first, count, second)) => {
      var parts: List<Part> = [Part { item: first, count }]
      if second is some(other) { parts.push(Part { item: other, count: 1 }) }
      Rule { item, parts }
    })
    .filter(rule => items[rule.item].0 < rule.parts.sum(part => part.count * items[part.item].0))

  // Random rules seldom make a loop that runs for several laps.
  if has_loop {
    (items[3], items[4]) = ((799, 1), (899, 1))
    rules = rules.filter(rule => rule.item < 3) + [below(4, [0, 3]), below(3, [4])]
  }

  (store, markdown) = (store_of(items, rules), Markdown { item: 0, asked: asked * 100 + 60 })
  :below_floor(drops) = spread.follow(store, markdown, plenty) else return
  (whole, chain) = (causes_of_last(drops, rules), leading_to_last(drops, rules))
  expect_to_add_up(whole, store, markdown.asked)

  expect chain.links.size + chain.repeats_left_out == whole.size
  for link in whole {
    uses = whole.filter(other => other.rule == link.rule)
    expect chain.links.has(link) == (uses.first() == link or uses.last() == link)
  }
}
