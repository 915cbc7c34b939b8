// Any employee can look up an item's regular price, and the markdowns that touch it.
import error
import format
import json { Json }
import server/db { Tx }
import server/http
import server/verbs { Verbs }
import ./access { Employee, OpenMarkdown, PricedItem }
import ./fields { Code }
import ./limits

pub fn add_routes(edit router: http.Router<Text>) {
  router.with(limits.whole_store, group => group.query("GET /items/:sku/price-check", show))
}

data PriceCheck { item: format.Flat<PricedItem>, markdowns: List<OpenMarkdown> }
PriceCheck is Json { writes_null = true }

// Both statements read one snapshot, so an acceptance shows in both or in neither.
fn show(employee: Employee, edit tx: Tx, sku: Code) -> PriceCheck {
  // If one item has most of the changes, a plan that's kept for any SKU would read them all.
  _ = tx.one<Text>("select set_config('plan_cache_mode', 'force_custom_plan', true)")

  item = error.found(
    tx.one<PricedItem>("select * from {access.priced_items(employee)} item where sku = {sku}")
  )

  markdowns = tx.all<OpenMarkdown>(
    "select * from {access.open_markdowns(employee, sku)} markdown order by id desc"
  )

  PriceCheck { item: format.Flat(item), markdowns }
}
