// The store's allowed price endings.
import error
import json { Json }
import server/db { Tx }
import server/http
import server/verbs { Verbs }
import ./access { Buyer, Employee }
import ./money { Cents, Ending }
import ./refusals
import ./turns

pub fn add_routes(edit router: http.Router<Text>) {
  router.query("GET /endings", show)
  turns.change(edit router, "PUT /endings", replace_all)
}

pub fn load(edit tx: Tx) -> List<Ending> {
  tx.all<Ending>("select cents from {access.endings()} order by cents")
}

pub fn check_allows(edit tx: Tx, price: Cents) {
  if not money.has_allowed_ending(price, load(edit tx)) {
    fail error.new(422, "The price doesn't have an allowed ending.", code: "ending_not_allowed")
  }
}

type Endings = List<Ending> where 1 <= it.size <= 100, "must have 1 to 100 endings"
data Allowed is Json { endings: Endings }

fn show(_: Employee, edit tx: Tx) -> Allowed { Allowed { endings: load(edit tx) } }

fn replace_all(buyer: Buyer, edit tx: Tx, allowed: Allowed) -> Allowed {
  stranded = tx.one<Text>("""
    select sku from {access.items_to_read(buyer)} where ending <> all({allowed.endings})
    order by sku limit 1
    """)
  if stranded is some(sku) {
    refusal =
      error.conflict("An item's price has an ending that's left out.", code: "ending_in_use")
    fail refusals.naming(refusal, "sku", sku)
  }

  rows = access.endings_for(buyer)
  tx.execute("delete from {rows} where cents <> all({allowed.endings})")
  for cents in allowed.endings {
    tx.execute("insert into {rows} (cents) values ({cents}) on conflict do nothing")
  }

  Allowed { endings: load(edit tx) }
}
