// Runs generated days at the store on the real server and on a model, which is written from the
// brief and NOTES.md and shares no code with it. It knows all the rules at once, and lowers a cent
// at a time.
import format
import json { Json }
import keys { KeyChecks }
import server/scenarios { Reply, TestClient }
import ./scene {
  accept, add_counted_rule, admin, correct, fake_keys, hire, propose, propose_restoration, refusal,
  with_server,
}

with scenarios
with Keys, KeyChecks = fake_keys()

// ## The model

// Both lists are sorted by bytes.
const skus: List<Text> = ["B", "D", "a", "c", "e"]
const shelves: List<Text> = ["A1", "A10", "a1"]

type Index = Int where 0 <= it < 5
type Times = Int where 1 <= it <= 3

data Item { sku: Text, name: Text, shelf: Text, price_cents: Int, floor_cents: Int, on_hand: Int }
Item is Json
data Change is Json { sku: Text, old_price_cents: Int, new_price_cents: Int, on_hand: Int }
data Rule { name: Text, item: Index, parts: List<(Index, Times)> }

type Stage = proposed | accepted | withdrawn

// It has a `hold` while it's running.
data Markdown {
  id: Int,
  item: Index,
  asked: Int,
  changes: List<Change>,
  stage: Stage = :proposed,
  hold: Int? = none,
}

data Reduced is Json { sku: Text, price_cents: Int, regular_price_cents: Int }

// `of` is its markdown's position.
data Restoration {
  id: Int,
  of: Int,
  changes: List<Change>,
  still_reduced: List<Reduced>,
  stage: Stage = :proposed,
}

data Model {
  items: List<Item> = [],
  endings: List<Int> = [],
  rules: List<Rule> = [],
  markdowns: List<Markdown> = [],
  restorations: List<Restoration> = [],
  regular_prices: List<Int> = [],
}

fn Model.worth(self, rule: Rule) -> Int {
  rule.parts.sum(((part, times)) => times * @items[part].price_cents)
}

fn Model.broken_rule(self) -> Rule? {
  @rules.first_where(rule => @items[rule.item].price_cents >= @worth(rule))
}

fn Model.odd_ending(self) -> Int? {
  @items.find_where(item => not @endings.has(item.price_cents % 100))
}

fn Model.is_under_a_floor(self) -> Bool { @items.any(item => item.price_cents < item.floor_cents) }

fn Model.marked_down(self, item: Index, asked: Int) -> Model? {
  var next = copy self
  next.items[item].price_cents = asked
  next.settled()
}

fn Model.settled(self) -> Model? {
  var next = copy self
  while not next.is_under_a_floor() {
    too_dear = next.odd_ending() else next.broken_rule()?.item
    next.items[too_dear else return next].price_cents -= 1
  }

  none
}

fn Model.covered_by(self, markdown: Markdown) -> List<Bool> {
  var covered = skus.map(sku => markdown.changes.any(change => change.sku == sku))
  for _ in skus {
    for rule in @rules {
      if rule.parts.any(((part, _)) => covered[part]) { covered[rule.item] = true }
    }
  }

  covered
}

// Returns the store once the markdown at this position has ended, and what's still reduced there.
fn Model.restored(self, of: Int) -> (Model, List<Reduced>) {
  var next = copy self
  next.markdowns[of].hold = none
  is_covered = @covered_by(@markdowns[of])
  covered = [0, 1, 2, 3, 4].filter(at => is_covered[at])
  for at in covered {
    holds = next.markdowns.filter(other => other.item == at).filter_map(other => other.hold)
    next.items[at].price_cents = min(@regular_prices[at], holds.min() else Int.max_value())
  }

  next = next.settled() else panic("today's prices would do")
  reduced = covered.map(at => Reduced {
    sku: skus[at],
    price_cents: next.items[at].price_cents,
    regular_price_cents: @regular_prices[at],
  })

  (next, reduced.filter(item => item.price_cents < item.regular_price_cents))
}

fn Model.changes_in(self, next: Model) -> List<Change> {
  var changes = List<Change>()
  for at, item in @items {
    (old_price_cents, new_price_cents) = (item.price_cents, next.items[at].price_cents)
    if new_price_cents == old_price_cents { continue }
    changes.push(Change { sku: item.sku, old_price_cents, new_price_cents, on_hand: item.on_hand })
  }

  changes
}

fn cost(changes: [Change]) -> Int {
  changes.sum(change => (change.old_price_cents - change.new_price_cents) * change.on_hand)
}

// ## What the server has to show

fn expect_markdown(reply: Reply, markdown: Markdown) {
  expect reply.json_at("changes") == json.encode(markdown.changes)
  expect reply.int_at("total_cost_cents") == cost(markdown.changes)
  expect (reply.json_at("accepted_at") != "null") == (markdown.stage == :accepted)
  expect (reply.json_at("ended_at") != "null")
    == (markdown.stage == :accepted and markdown.hold is none)
}

fn expect_restoration(reply: Reply, restoration: Restoration) {
  expect restoration.changes.all(change => change.new_price_cents > change.old_price_cents)
  expect reply.json_at("changes") == json.encode(restoration.changes)
  expect reply.json_at("still_reduced") == json.encode(restoration.still_reduced)
  expect reply.int_at("value_restored_cents") == -cost(restoration.changes)
  expect (reply.json_at("accepted_at") != "null") == (restoration.stage == :accepted)
}

data Link is Json {
  sku: Text,
  rule: Text?,
  old_price_cents: Int,
  at_most_cents: Int,
  new_price_cents: Int?,
  floor_cents: Int,
}

// Replays the chain on the model. Where repeats are left out, the links that remain don't add up.
fn expect_chain(reply: Reply, model: Model, marked: Index, asked: Int) {
  expect refusal(reply) == "422 below_floor"
  links = json.decode<List<Link>>(reply.json_at("chain"))
  expect links[0].sku == skus[marked] and links[0].rule is none and links[0].at_most_cents == asked

  var replayed = copy model
  for place, link in links {
    at = skus.find(link.sku) else panic("there's no such item")
    expect link.old_price_cents == model.items[at].price_cents
    expect link.floor_cents == model.items[at].floor_cents
    if place > 0 {
      rule = model.rules.first_where(rule => rule.name == link.rule) else panic("no such rule")
      expect rule.item == at
      expect reply.int_at("repeats_left_out") > 0 or link.at_most_cents == replayed.worth(rule) - 1
    }

    var price = link.at_most_cents
    while price > 0 and not model.endings.has(price % 100) { price -= 1 }
    expect (link.new_price_cents else 0) == price
    expect (price < link.floor_cents) == (place == links.size - 1)
    replayed.items[at].price_cents = price
  }
}

data Tag is Json { sku: Text, name: Text, old_price_cents: Int, price_cents: Int, on_hand: Int }
data Shelf is Json { shelf: Text, items: List<Tag> }

fn Model.tags_on(self, shelf: Str, changes: [Change]) -> List<Tag> {
  @items.filter(item => item.shelf == shelf).filter_map(item => {
    change = try changes.first_where(change => change.sku == item.sku)
    Tag {
      sku: item.sku,
      name: item.name,
      old_price_cents: change.old_price_cents,
      price_cents: item.price_cents,
      on_hand: item.on_hand,
    }
  })
}

fn expect_records(model: Model, markdown: Markdown) {
  saved = admin().get("/markdowns/{markdown.id}")
  if markdown.stage == :withdrawn {
    expect saved.status() == 404
  } else {
    expect_markdown(saved, markdown)
  }

  expect_list(model, markdown.id, markdown.stage, markdown.changes)
}

fn expect_list(model: Model, id: Int, stage: Stage, changes: [Change]) {
  list = admin().get("/retag-lists/{id}")
  if stage == :accepted and not changes.is_empty() {
    all = shelves.map(shelf => Shelf { shelf, items: model.tags_on(shelf, changes) })
    expect list.json_at("shelves") == json.encode(all.filter(shelf => not shelf.items.is_empty()))
  } else {
    expect list.status() == 404
  }
}

data Entry is Json { id: Int, sku: Text, old_price_cents: Int, new_price_cents: Int }

fn expect_price_check(caller: TestClient, is_manager: Bool, model: Model, at: Index) {
  (item, reply) = (model.items[at], caller.get("/items/{skus[at]}/price-check"))
  expect reply.text_at("shelf") == item.shelf and reply.int_at("price_cents") == item.price_cents
  expect reply.int_at("regular_price_cents") == model.regular_prices[at]

  var entries = List<Entry>()
  for markdown in reverse model.markdowns {
    is_listed = markdown.hold is not none or (is_manager and markdown.stage == :proposed)
    if is_listed and markdown.changes.first_where(change => change.sku == item.sku) is some(own) {
      accepted_at = reply.json_at("markdowns.{entries.size}.accepted_at")
      expect (accepted_at == "null") == (markdown.stage == :proposed)
      entries.push(Entry {
        id: markdown.id,
        sku: skus[markdown.item],
        old_price_cents: own.old_price_cents,
        new_price_cents: own.new_price_cents,
      })
    }
  }

  expect json.decode<List<Entry>>(reply.json_at("markdowns")) == entries
}

// ## What buyers do

fn set_endings(edit model: Model, endings: [Int]) {
  reply = admin().put("/endings", json.object().put("endings", endings).finish())
  next = Model { ..model, endings: copy endings }
  if next.odd_ending() is not none {
    expect refusal(reply) == "409 ending_in_use"
  } else {
    expect reply.status() == 200
    model = next
  }
}

fn record(edit model: Model, rule: Rule) {
  if rule.parts.any(((part, _)) => part == rule.item) { return }
  below = rule.parts.map(((part, times)) => (skus[part][..], Int(times)))
  reply = add_counted_rule(rule.name, skus[rule.item], below)
  if model.items[rule.item].price_cents >= model.worth(rule) {
    expect refusal(reply) == "409 rule_broken"
  } else {
    expect reply.status() == 201
    model.rules.push(rule)
  }
}

data Revision { item: format.Flat<Item>, replaces_price_cents: Int?, replaces_floor_cents: Int? }
Revision is Json

fn revise(
  edit model: Model,
  at: Index,
  change: fn(edit Item),
  replaces: Int? = none,
  replaces_floor: Int? = none,
) {
  var next = copy model
  change(edit next.items[at])
  sent = Revision {
    item: format.Flat(next.items[at]),
    replaces_price_cents: replaces,
    replaces_floor_cents: replaces_floor,
  }

  reply = admin().patch("/items/{skus[at]}", json.encode(sent))
  if replaces is some(named) and named != model.items[at].price_cents {
    expect refusal(reply) == "409 price_changed"
  } else if replaces is none and next.items[at].price_cents > model.items[at].price_cents {
    expect refusal(reply) == "409 unconfirmed_raise"
  } else if replaces_floor is some(named) and named != model.items[at].floor_cents {
    expect refusal(reply) == "409 floor_changed"
  } else if replaces_floor is none and next.items[at].floor_cents < model.items[at].floor_cents {
    expect refusal(reply) == "409 unconfirmed_floor"
  } else if next.items[at].price_cents < model.items[at].price_cents {
    expect refusal(reply) == "409 needs_markdown"
  } else if next.is_under_a_floor() {
    expect refusal(reply) == "422 below_floor"
  } else if next.odd_ending() is not none {
    expect refusal(reply) == "422 ending_not_allowed"
  } else if next.broken_rule() is not none {
    expect refusal(reply) == "409 rule_broken"
  } else {
    expect reply.status() == 200
    model = next
    price = model.items[at].price_cents
    model.regular_prices[at] = max(model.regular_prices[at], price)
    for edit markdown in model.markdowns {
      if markdown.item == at { markdown.hold = markdown.hold.map(hold => max(hold, price)) }
    }
  }
}

// Both prices are in steps of 50 cents from today's.
fn reprice(edit model: Model, at: Index, steps: Int, named: Int?) {
  today = model.items[at].price_cents
  replaces = named.map(off => max(today + 50 * off, 1))
  revise(edit model, at, item => item.price_cents = max(today + 50 * steps, 1), replaces)
}

// The floor that's named is this many cents from today's.
fn set_floor(edit model: Model, at: Index, cents: Int, named: Int?) {
  replaces_floor = named.map(off => max(model.items[at].floor_cents + off, 1))
  revise(edit model, at, item => item.floor_cents = cents, replaces_floor: replaces_floor)
}

// ## What managers do

// Returns the store as the markdown would leave it, or else checks that the reply refused it.
fn outcome(reply: Reply, model: Model, item: Index, asked: Int) -> Model? {
  if asked >= model.items[item].price_cents {
    expect refusal(reply) == "409 not_lower"
    return none
  }

  next = model.marked_down(item, asked)
  if next is none { expect_chain(reply, model, item, asked) }
  next
}

fn add_proposal(edit model: Model, item: Index, less: Int) -> Bool {
  asked = max(model.items[item].price_cents - less, 1)
  reply = propose(skus[item], asked)
  next = outcome(reply, model, item, asked) else return false
  markdown = Markdown { id: reply.int_at("id"), item, asked, changes: model.changes_in(next) }
  expect_markdown(reply, markdown)
  model.markdowns.push(markdown)
  true
}

fn accept_proposal(edit model: Model, at: Int) {
  shown = copy model.markdowns[at]
  reply = accept(shown.id)
  match shown.stage {
    :withdrawn => expect reply.status() == 404
    :accepted => expect_markdown(reply, shown)
    :proposed => {
      next = outcome(reply, model, shown.item, shown.asked) else return
      changes = model.changes_in(next)
      if prices_in(changes) != prices_in(shown.changes) or cost(changes) > cost(shown.changes) {
        expect refusal(reply) == "409 stale"
        return
      }

      model = next
      model.markdowns[at] = Markdown { ..shown, changes, stage: :accepted, hold: shown.asked }
      expect_markdown(reply, model.markdowns[at])
    }
  }
}

fn prices_in(changes: [Change]) -> List<Change> {
  changes.map(change => Change { ..change, on_hand: 0 })
}

fn withdraw(edit markdown: Markdown) {
  status = admin().delete("/markdowns/{markdown.id}").status()
  expect status == match markdown.stage {
    :proposed => 204
    :accepted => 409
    :withdrawn => 404
  }

  if markdown.stage == :proposed { markdown.stage = :withdrawn }
}

fn add_restoration(edit model: Model, of: Int) -> Bool {
  reply = propose_restoration(model.markdowns[of].id)
  if model.markdowns[of].hold is none {
    is_gone = model.markdowns[of].stage == :withdrawn
    expect refusal(reply) == if is_gone { "422 unknown_markdown" } else { "409 not_running" }
    return false
  }

  (next, still_reduced) = model.restored(of)
  restoration = Restoration {
    id: reply.int_at("id"),
    of,
    changes: model.changes_in(next),
    still_reduced,
  }

  expect_restoration(reply, restoration)
  model.restorations.push(restoration)
  true
}

fn accept_restoration(edit model: Model, at: Int) {
  shown = copy model.restorations[at]
  reply = scene.accept_restoration(shown.id)
  if shown.stage == :accepted { return expect_restoration(reply, shown) }
  if model.markdowns[shown.of].hold is none {
    expect refusal(reply) == "409 not_running"
    return
  }

  (next, still_reduced) = model.restored(shown.of)
  changes = model.changes_in(next)
  if prices_in(changes) != prices_in(shown.changes) {
    expect refusal(reply) == "409 stale"
    return
  }

  model = next
  model.restorations[at] = Restoration { ..shown, changes, still_reduced, stage: :accepted }
  expect_restoration(reply, model.restorations[at])
}

fn end(edit model: Model, of: Int) {
  if add_restoration(edit model, of) { accept_restoration(edit model, model.restorations.size - 1) }
}

// Ends one of the running markdowns, and returns false if there are none.
fn end_one(edit model: Model, pick: Index) -> Bool {
  running = List
    .filled_by(model.markdowns.size, at => at)
    .filter(at => model.markdowns[at].hold is not none)
  if running.is_empty() { return false }
  end(edit model, running[pick % running.size])
  true
}

// The value is in steps of 50 cents from today's price.
fn correct_regular_price(edit model: Model, at: Index, steps: Int) {
  today = model.items[at].price_cents
  value = max(today + 50 * steps, 1)
  reply = correct(admin(), skus[at], value)
  if value < today or value > model.regular_prices[at] {
    expect refusal(reply) == "422 out_of_range"
  } else if not model.endings.has(value % 100) {
    expect refusal(reply) == "422 ending_not_allowed"
  } else {
    expect reply.status() == 200 and reply.int_at("regular_price_cents") == value
    model.regular_prices[at] = value
  }

  expect_price_check(admin(), is_manager: true, model, at)
}

// ## A day

type Amount = Int where 1 <= it <= 400
type Few = Int where 0 <= it < 3
type Steps = Int where -1 <= it <= 6

// A rule, a markdown or a restoration is picked by counting back from the latest.
type Action =
  | mark_down(Index, Amount)
  | propose(Index, Amount)
  | accept(Index)
  | withdraw(Index)
  | end(Index)
  | propose_restoration(Index)
  | accept_restoration(Few)
  | correct(Index, Steps)
  | record(Index, (Index, Times), (Index, Times))
  | remove_rule(Index)
  | reprice(Index, Steps)
  | reprice_from_memory(Index, Steps, Steps?)
  | set_floor(Index, Amount)
  | set_floor_from_memory(Index, Amount, Steps?)
  | restock(Index, Index)
  | move(Index, Few)
  | set_endings([Bool; 4])

fn act(edit model: Model, action: Action, step: Int) {
  latest = model.markdowns.size - 1
  match action {
    :mark_down(item, less) => if add_proposal(edit model, item, less) {
      accept_proposal(edit model, latest + 1)
    }
    :propose(item, less) => _ = add_proposal(edit model, item, less)
    :accept(back) => accept_proposal(edit model, max(latest - back, 0))
    :withdraw(back) => withdraw(edit model.markdowns[max(latest - back, 0)])
    :end(pick) => _ = end_one(edit model, pick)
    :propose_restoration(back) => _ = add_restoration(edit model, max(latest - back, 0))
    :accept_restoration(back) => if not model.restorations.is_empty() {
      accept_restoration(edit model, max(model.restorations.size - 1 - back, 0))
    }
    :correct(at, steps) => correct_regular_price(edit model, at, steps)
    :record(item, a, b) => {
      record(edit model, Rule {
        name: "r{step}",
        item,
        parts: if a.0 == b.0 { [a] } else { [a, b] },
      })
    }
    :remove_rule(back) => if not model.rules.is_empty() {
      rule = model.rules.remove(max(model.rules.size - 1 - back, 0))
      expect admin().delete("/rules/{rule.name}").status() == 204
    }
    :reprice(at, steps) => reprice(edit model, at, steps, 0)
    :reprice_from_memory(at, steps, named) => reprice(edit model, at, steps, named)
    :set_floor(at, cents) => set_floor(edit model, at, 2 * cents, 0)
    :set_floor_from_memory(at, cents, named) => set_floor(edit model, at, 2 * cents, named)
    :restock(at, units) => revise(edit model, at, item => item.on_hand = units)
    :move(at, shelf) => revise(edit model, at, item => item.shelf = shelves[shelf])
    :set_endings(is_dropped) => {
      kept = [0, 1, 2, 3].filter(at => not is_dropped[at]).map(at => [0, 49, 95, 99][at])
      if not kept.is_empty() { set_endings(edit model, kept) }
    }
  }
}

// It has a set between one piece and all of them, and two proposals that are waiting, so that even
// a short day has something to spread through and something to accept.
fn open_store() -> Model {
  var model = Model {}
  set_endings(edit model, [49, 99])
  for at, (price_cents, floor_cents) in [(499, 1), (549, 150), (649, 1), (1549, 1000), (1599, 1)] {
    (sku, shelf) = (skus[at], shelves[at % 3])
    item = Item { sku, name: "The {sku}", shelf, price_cents, floor_cents, on_hand: at }
    expect admin().post("/items", json.encode(item)).status() == 201
    model.items.push(item)
    model.regular_prices.push(price_cents)
  }

  record(edit model, Rule { name: "set", item: 4, parts: [(1, 2), (2, 1)] })
  record(edit model, Rule { name: "piece", item: 3, parts: [(4, 1)] })
  expect add_proposal(edit model, 1, 200) and add_proposal(edit model, 2, 300)
  model
}

fn run_day(actions: [Action]) {
  with_server(() => {
    var model = open_store()
    rob = hire("rob", "back_room")
    for step, action in actions {
      act(edit model, action, step)
      expect admin().get("/items").json_at("items") == json.encode(model.items)
      expect_price_check(admin(), is_manager: true, model, step % 5)
    }

    for at in 0..5 {
      expect_price_check(admin(), is_manager: true, model, at)
      expect_price_check(rob, is_manager: false, model, at)
    }

    for markdown in model.markdowns { expect_records(model, markdown) }
    for restoration in model.restorations {
      expect_restoration(admin().get("/restorations/{restoration.id}"), restoration)
      expect_list(model, restoration.id, restoration.stage, restoration.changes)
    }
  })
}

type Actions = List<Action> where it.size <= 12

test "the server agrees with a model" (actions: Actions) {
  set_time_limit(120s)
  run_day(actions)
}

// Generated lists tend to be short, and it takes several steps to make a proposal stale.
test "the server agrees with a model through a long day" (actions: [Action; 40]) {
  set_time_limit(120s)
  run_day(actions)
}

// A long day seldom has several sales running on one item, with raises between them.
test "the server agrees with a model through overlapping sales" (
  rounds: [(Few, Amount, Steps, Index?); 10],
) {
  set_time_limit(120s)
  run_day(rounds.flat_map(((item, less, steps, ended)) => {
    var actions: List<Action> = [:mark_down(item, less / 4 + 1), :reprice(item, steps / 2)]
    if ended is some(pick) { actions.push(:end(pick)) }
    actions
  }))
}

// Nor does it often correct an item that has sales and proposals from both before and after.
test "the server agrees with a model through corrections" (
  rounds: [(Few, Steps, (Amount, Amount), Steps, Index, Index?); 8],
) {
  set_time_limit(120s)
  run_day(rounds.flat_map(((item, raised, (waiting, less), corrected, late, ended)) => {
    var actions: List<Action> = [
      :reprice(item, raised),
      :propose(item, waiting / 4 + 1),
      :mark_down(item, less / 2 + 1),
      :correct(item, corrected / 2),
      :accept(late),
    ]

    if ended is some(pick) { actions.push(:end(pick)) }
    actions
  }))
}

test "ending every markdown, in any order, puts every price back" (
  rules: [(Index, (Index, Times), (Index, Times)); 4],
  sales: [(Index, Amount, Index?); 8],
  order: [Index; 8],
) {
  set_time_limit(120s)
  with_server(() => {
    var model = open_store()
    for step, (item, a, b) in rules { act(edit model, :record(item, a, b), step) }
    regular = admin().get("/items").body
    for step, (item, less, ended) in sales {
      act(edit model, :mark_down(item, less), step)
      if ended is some(pick) { _ = end_one(edit model, pick) }
    }

    for pick in order { _ = end_one(edit model, pick) }
    expect admin().get("/markdowns?running=true").int_at("items.size") == 0
    expect admin().get("/items").body == regular
  })
}
