// Loads the part of the store that a restoration could touch, and how far each price in it may
// rise.
//
// Two things bound a covered item. One is its regular price, which a manager may have corrected, as
// src/views/regular_prices.stet explains. The other is the lowest hold that another running
// markdown has on it. A correction alters no hold, so either may be the lower.
import sql { Row }
import server/db { Tx }
import ./access { Manager }
import ./fields { Code }
import ./money { Cents }
import ./reach { Reach, Reached }

// `hold_cents` is the lowest hold that another running markdown has on the item.
pub data Bounds { regular_price_cents: Cents, hold_cents: Cents? }

// `bounds` has just the covered items. `reached` has those, the rules that limit them, and those
// rules' other parts.
pub data Cover { reached: Reach, bounds: Map<Code, Bounds> }

pub fn load(manager: Manager, edit tx: Tx, markdown_id: Int) -> Cover {
  turn_off_jit(edit tx)
  covered = covered_items(manager, edit tx, markdown_id)

  var bounds = Map<Code, Bounds>()
  for item in regular_prices(manager, edit tx, covered) {
    bounds[item.sku] = Bounds { regular_price_cents: item.regular_price_cents, hold_cents: none }
  }

  skus = bounds.keys()
  for hold in lowest_holds(manager, edit tx, skus, markdown_id) {
    edit held = bounds.get(hold.sku) else panic("only these items' holds were asked for")
    held.hold_cents = hold.hold_cents
  }

  // No other rule's item can rise, so no other rule can break.
  rules = reach.rules_where(manager, edit tx, "sku = any({skus})")
  Cover { reached: reach.load(manager, edit tx, skus, rules), bounds }
}

// For thousands of items, Postgres would take longer to compile these queries than to run them.
// This lasts for the rest of the transaction, so it also applies to saving the restoration.
fn turn_off_jit(edit tx: Tx) { _ = tx.one<Text>("select set_config('jit', 'off', true)") }

// The items that the markdown changed, and those that today's rules lead to from there.
fn covered_items(manager: Manager, edit tx: Tx, markdown_id: Int) -> sql.Rows<Reached> {
  changes = access.changes_for(manager)
  changed = tx.all<Code>("select sku from {changes} where markdown_id = {markdown_id}")
  reach.downstream(manager, changed)
}

data RegularPrice is Row { sku: Code, regular_price_cents: Cents }

fn regular_prices(manager: Manager, edit tx: Tx, items: sql.Rows<Reached>) -> List<RegularPrice> {
  tx.all<RegularPrice>("""
    select item.sku, item.regular_price_cents from {access.priced_items(manager.caller)} item
    join {items} wanted on wanted.sku = item.sku
    """)
}

data Hold is Row { sku: Code, hold_cents: Cents }

// Returns the lowest hold on each of these items that has one, leaving out the markdown
// `except_id`.
//
// Only a revision takes a price past a hold. So a hold is the price asked, or the highest that the
// item has had since, if that's more. That's today's price or `later_peak`, which is the highest
// that a later markdown lowered it from.
fn lowest_holds(manager: Manager, edit tx: Tx, skus: [Code], except_id: Int) -> List<Hold> {
  markdowns = access.statuses_for(manager)
  held = tx.all<Code>("""
    select distinct sku from {markdowns} markdown
    where sku = any({skus}) and is_running and id <> {except_id}
    """)

  tx.all<Hold>("""
    select history.sku, greatest(
      min(greatest(history.asked_cents, history.later_peak)),
      (select item.price_cents from {access.items_to_manage(manager)} item where item.sku = history.sku)
    ) as hold_cents
    from (
      select change.sku, markdown.asked_cents,
        markdown.sku = change.sku and markdown.is_running and markdown.id <> {except_id} as holds,
        max(change.old_price_cents) over (
          partition by change.sku order by markdown.accepted_at desc, markdown.id desc
          rows between unbounded preceding and 1 preceding) as later_peak
      from {access.changes_for(manager)} change
      join {markdowns} markdown on markdown.id = change.markdown_id
      where markdown.accepted_at is not null and change.sku = any({held})) history
    where history.holds group by history.sku
    """)
}
