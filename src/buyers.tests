// Whatever a buyer sends, and however it's answered, this is all that may happen to a price.
import json
import keys { KeyChecks }
import server/scenarios { Reply, TestClient }
import ./scene {
  add_item, admin, correct, fake_keys, hire, mark_down, price_of, propose, propose_restoration,
  with_server,
}

with scenarios
with Keys, KeyChecks = fake_keys()

type Sku = pan | lid | wok
type Dollars = Int where 1 <= it <= 5

fn cents(dollars: Dollars) -> Int { dollars * 100 + 99 }

data Revision { sku: Sku, new_sku: Sku?, price: Dollars, replaces: Dollars? }

// It has a case for each route that changes the store, including those that a buyer is refused.
type Call =
  | add(Sku, Dollars)
  | revise(Revision)
  | remove(Sku)
  | add_rule(Sku, Sku)
  | remove_rule(Sku)
  | set_endings(Bool)
  | propose(Sku, Dollars)
  | accept
  | withdraw
  | propose_restoration
  | accept_restoration
  | withdraw_restoration
  | correct(Sku, Dollars)
  | add_account
  | replace_token

// What the admin has left for a buyer to try to accept, withdraw or end.
data Ids { proposal: Int, sale: Int, restoration: Int }

fn send(buyer: TestClient, call: Call, ids: Ids) -> Reply {
  match call {
    :add(sku, price) => {
      item = json.object().text("sku", sku.name).text("name", "New").text("shelf", "A1")
      body = item.int("price_cents", cents(price)).int("floor_cents", 1).int("on_hand", 1)
      buyer.post("/items", body.finish())
    }
    :revise(revision) => {
      var body = json.object().int("price_cents", cents(revision.price))
      if revision.new_sku is some(sku) { body = body.text("sku", sku.name) }
      if revision.replaces is some(price) { body = body.int("replaces_price_cents", cents(price)) }
      buyer.patch("/items/{revision.sku}", body.finish())
    }
    :remove(sku) => buyer.delete("/items/{sku}")
    :add_rule(sku, part) => {
      buyer.post(
        "/rules",
        "\{\"name\":\"{sku}\",\"sku\":\"{sku}\",\"below\":[\{\"sku\":\"{part}\"}]}",
      )
    }
    :remove_rule(sku) => buyer.delete("/rules/{sku}")
    :set_endings(has_99) => {
      buyer.put("/endings", if has_99 { `{"endings":[49,99]}` } else { `{"endings":[49]}` })
    }
    :propose(sku, price) => {
      body = json.object().text("sku", sku.name).int("price_cents", cents(price))
      buyer.post("/markdowns", body.finish())
    }
    :accept => buyer.post("/markdowns/{ids.proposal}/accept", "")
    :withdraw => buyer.delete("/markdowns/{ids.proposal}")
    :propose_restoration => {
      buyer.post("/restorations", json.object().int("markdown_id", ids.sale).finish())
    }
    :accept_restoration => buyer.post("/restorations/{ids.restoration}/accept", "")
    :withdraw_restoration => buyer.delete("/restorations/{ids.restoration}")
    :correct(sku, price) => correct(buyer, sku.name, cents(price))
    :add_account => buyer.post("/accounts", `{"name":"pat","role":"manager"}`)
    :replace_token => buyer.post("/accounts/1/token", "")
  }
}

fn Call.names(self, sku: Sku, price: Int) -> Bool {
  self is :revise(revision) and revision.sku == sku and revision.replaces.map(cents) == price
}

test "buyers never leave a SKU cheaper, or dearer without naming its price" (calls: [Call; 100]) {
  set_time_limit(120s)
  with_server(() => {
    _ = [add_item("pan", 399), add_item("lid", 299), add_item("kettle", 499)]
    (proposal, sale) = (propose("lid", 199).int_at("id"), mark_down("kettle", 399))
    ids = Ids { proposal, sale, restoration: propose_restoration(sale).int_at("id") }
    buyer = hire("bea", "buyer")

    // A SKU's last price is remembered even if its item goes.
    var last_prices = Map.of_pairs([(Sku.pan, 399), (Sku.lid, 299)])
    for call in calls {
      expect send(buyer, call, ids).status() < 500
      for sku in Sku.all {
        item = admin().get("/items/{sku}")
        if item.status() == 404 { continue }
        price = item.int_at("price_cents")
        if last_prices.get(sku) is some(before) {
          expect price >= before
          expect price == before or call.names(sku, before)
        }

        last_prices[sku] = price
      }
    }

    expect price_of("kettle") == 399
  })
}
