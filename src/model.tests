// Runs generated days at the store on the real server and on a model, which is written from the
// brief and shares no code with it. It knows all the rules at once, and lowers a cent at a time.
import keys { KeyChecks }
import server/scenarios
import ./scene {
  accept, add_item, add_rule, admin, fake_keys, price_of, propose, refusal, with_server,
}

with scenarios
with Keys, KeyChecks = fake_keys()

type Index = Int where 0 <= it < 5
type Times = Int where 1 <= it <= 2
type Amount = Int where 1 <= it <= 400
type Action = record(Index, Index, Index, Times) | mark_down(Index, Amount)
type Actions = List<Action> where it.size <= 12

data ModelRule { item: Index, parts: List<Index>, times: Times }
data Model { prices: List<Int>, rules: List<ModelRule> }

const floors: List<Int> = [1, 150, 1, 400, 1]

fn Model.breaks(self, rule: ModelRule) -> Bool {
  @prices[rule.item] >= rule.times * rule.parts.sum(part => @prices[part])
}

fn Model.too_dear(self) -> Int? {
  @prices.find_where(price => price % 100 is not 49 | 99)
    else @rules.first_where(rule => @breaks(rule))?.item
}

fn Model.marked_down(self, item: Index, asked: Int) -> Model? {
  var next = copy self
  next.prices[item] = asked
  loop {
    if [0, 1, 2, 3, 4].any(at => next.prices[at] < floors[at]) { return none }
    next.prices[next.too_dear() else return next] -= 1
  }
}

fn record(edit model: Model, rule: ModelRule) {
  if rule.parts.has(rule.item) { return }
  skus = rule.parts.map(part => "i{part}")
  reply = add_rule("r{model.rules.size}", "i{rule.item}", skus.map(sku => sku[..]), rule.times)
  expect reply.status() == if model.breaks(rule) { 409 } else { 201 }
  if not model.breaks(rule) { model.rules.push(rule) }
}

fn mark_down(edit model: Model, item: Index, by: Amount) {
  asked = max(model.prices[item] - by, 1)
  reply = propose("i{item}", asked)
  next = model.marked_down(item, asked) else {
    expect refusal(reply) == "422 below_floor" and reply.text_at("chain.0.sku") == "i{item}"
    return
  }

  // Item n has n units on hand, and a shelf of its own.
  cost = [0, 1, 2, 3, 4].sum(at => (model.prices[at] - next.prices[at]) * at)
  expect reply.int_at("total_cost_cents") == cost
  expect accept(reply.int_at("id")).int_at("total_cost_cents") == cost

  changed = [0, 1, 2, 3, 4].filter(at => model.prices[at] != next.prices[at])
  list = admin().get("/retag-lists/{reply.int_at("id")}")
  expect list.int_at("shelves.size") == changed.size
  for place, at in changed {
    expect list.text_at("shelves.{place}.items.0.sku") == "i{at}"
    expect list.int_at("shelves.{place}.items.0.price_cents") == next.prices[at]
  }

  model = next
}

test "the server agrees with a model" (actions: Actions) {
  set_time_limit(120s)
  with_server(() => {
    var model = Model { prices: [499, 549, 649, 699, 999], rules: [] }
    _ = admin().put("/endings", `{"endings":[49,99]}`)
    for at, price in model.prices { _ = add_item("i{at}", price, floors[at], "S{at}", at) }

    // A set between one piece and both, so that even a short day has something to spread through.
    record(edit model, ModelRule { item: 4, parts: [1, 2], times: 1 })
    record(edit model, ModelRule { item: 3, parts: [4], times: 1 })
    for action in actions {
      match action {
        :record(item, a, b, times) => {
          record(edit model, ModelRule { item, parts: if a == b { [a] } else { [a, b] }, times })
        }
        :mark_down(item, by) => mark_down(edit model, item, by)
      }
    }

    for at, price in model.prices { expect price_of("i{at}") == price }
  })
}
