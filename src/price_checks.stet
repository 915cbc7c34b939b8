// Any employee can look up an item's regular price, and the markdowns that touch it. A manager can
// correct that price.
import error
import format
import json { Json }
import server/db { Db, Tx }
import server/http
import server/verbs { Verbs }
import ./access { Employee, Manager, OpenMarkdown, PricedItem }
import ./endings
import ./fields { Code }
import ./limits
import ./money { Cents }
import ./turns

pub fn add_routes(edit router: http.Router<Text>) {
  router.with(limits.whole_store, group => {
    group.query("GET /items/:sku/price-check", show)
    turns.change(edit group, "PUT /items/:sku/regular-price", add_correction)
  })
}

data PriceCheck { item: format.Flat<PricedItem>, markdowns: List<OpenMarkdown> }
PriceCheck is Json { writes_null = true }

// Both statements read one snapshot, so an acceptance shows in both or in neither.
fn show(employee: Employee, edit tx: Tx, sku: Code) -> PriceCheck {
  item = find(employee, edit tx, sku)
  markdowns = tx.all<OpenMarkdown>(
    "select * from {access.open_markdowns(employee, sku)} markdown order by id desc"
  )

  PriceCheck { item: format.Flat(item), markdowns }
}

fn find(employee: Employee, edit tx: Tx, sku: Code) -> PricedItem {
  // If one item has most of the changes, a plan that's kept for any SKU would read them all. And
  // compiling a query for thousands of them costs more than it saves. Both settings last for the
  // rest of the transaction.
  _ = tx.one<Text>("""
    select set_config('plan_cache_mode', 'force_custom_plan', true) || set_config('jit', 'off', true)
    """)

  error.found(
    tx.one<PricedItem>("select * from {access.priced_items(employee)} item where sku = {sku}")
  )
}

data Correction is Json { regular_price_cents: Cents }

fn add_correction(manager: Manager, edit tx: Tx, sku: Code, correction: Correction) -> PriceCheck {
  // It never raises a regular price, or takes one below the item's price.
  claim never uses Db.write except [access.save_correction]
  claim before access.save_correction(_, _, corrected, cents) {
    last find(_, _, corrected) returned item
      and item.price_cents <= cents <= item.regular_price_cents
  }

  item = find(manager.caller, edit tx, sku)
  cents = correction.regular_price_cents
  if cents < item.price_cents or cents > item.regular_price_cents {
    fail error.new(422, "It has to be from today's price to the regular one.", code: "out_of_range")
  }

  endings.check_allows(edit tx, cents)
  access.save_correction(manager, edit tx, sku, cents)
  show(manager.caller, edit tx, sku)
}
