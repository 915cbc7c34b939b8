pub const plenty = Effort { additions: 1_000_000, drops: 10_000 }

pub fn below(item: Size, others: [Size]) -> Rule {
  Rule { item, parts: others.map(other => Part { item: other, count: 1 }) }
}

fn store_of(prices: [Cents], take rules: List<Rule>, floor: Cents = 1) -> Store {
  Store { items: prices.map(price => Item { price, floor }), rules, endings: [49, 99] }
}

fn settled(store: Store, item: Size, asked: Cents) -> List<Cents>? {
  :settled(prices) = follow(store, Markdown { item, asked }, plenty) else return none
  prices
}

// A large pan, a small one, their boxed set, and a kettle that no rule mentions.
fn pans(floor: Cents = 1) -> Store {
  store_of([4999, 3499, 7999, 2999], [below(2, [0, 1]), below(1, [0])], floor)
}

expect settled(pans(), 0, 3000) == [2999, 2949, 5899, 2999]
expect settled(pans(), 0, 4599) == [4599, 3499, 7999, 2999]
expect settled(pans(), 2, 1099) == [4999, 3499, 1099, 2999]

// A tie isn't below.
expect settled(pans(), 0, 3499) == [3499, 3449, 6899, 2999]

// A price may land on its floor, but not a cent under it.
expect settled(pans(floor: 2949), 0, 2999) == [2999, 2949, 5899, 2999]
expect settled(pans(floor: 2950), 0, 2999) is none

test "a part counts as many times as the set holds it" {
  four_plates = Rule { item: 1, parts: [Part { item: 0, count: 4 }] }
  expect settled(store_of([999, 3499], [four_plates]), 0, 799) == [799, 3149]
}

test "a loop can take the marked item lower than was asked" {
  // The set costs less than two pieces, and more than one.
  store = store_of([999, 1499], [below(1, [0, 0]), below(0, [1])])
  expect settled(store, 1, 599) == [549, 599]
  expect settled(store, 1, 99) is none
}

test "a loop that never settles reaches a floor, or runs out of effort" {
  // Once the lid costs 49 cents, no allowed price is between the pan's and the pan's with its lid.
  store = store_of([4999, 499, 5299], [below(2, [0, 1]), below(0, [2])])
  markdown = Markdown { item: 1, asked: 49 }
  expect follow(store, markdown, plenty) is :below_floor(_)
  expect follow(store, markdown, Effort { ..plenty, additions: 15 }) is :unsettled(_)
  expect follow(store, markdown, Effort { ..plenty, drops: 5 }) is :unsettled(_)
}

test "with no markdown, only the rules that are already broken lower a price" {
  expect follow(pans(), none, plenty) == :settled([4999, 3499, 7999, 2999])
  store = Store { ..pans(), rules: pans().rules + [below(0, [3])] }
  expect follow(store, none, plenty) == :settled([2949, 2899, 5799, 2999])
}

type Index = Int where 0 <= it < 3
type Few = Int where 1 <= it <= 2
type Rung = Int where 0 <= it < 6
type SmallRule { item: Index, first: (Index, Few), second: (Index, Few)? }

const ladder: List<Cents> = [1, 50, 99, 101, 150, 199]

// Tries every way to price three items, and returns the dearest that obeys the brief.
fn best_by_search(store: Store, markdown: Markdown) -> List<Cents>? {
  var best: List<Cents>? = none
  for code in 0..216 {
    prices: List<Cents> = [ladder[code / 36], ladder[code / 6 % 6], ladder[code % 6]]
    fits = prices[markdown.item] <= markdown.asked
      and [0, 1, 2].all(at => store.items[at].floor <= prices[at] <= store.items[at].price)
      and store.rules.all(rule => {
        prices[rule.item] < rule.parts.sum(part => part.count * prices[part.item])
      })

    if fits and prices.sum() > (best?.sum() else 0) { best = prices }
  }

  best
}

test "agrees with a search of all prices" (drawn: List<SmallRule>, floors: [Rung; 3], asked: u8) {
  rules = drawn.first_items(4).map(rule => {
    var parts: List<Part> = [Part { item: rule.first.0, count: rule.first.1 }]
    if rule.second is some((item, count)) { parts.push(Part { item, count }) }
    Rule { item: rule.item, parts }
  })

  items = floors.map(rung => Item { price: 199, floor: ladder[rung / 2] })
  store = Store { items, rules, endings: [1, 50, 99] }
  markdown = Markdown { item: 0, asked: 198 - asked % 198 }
  expect settled(store, 0, markdown.asked) == best_by_search(store, markdown)
}
