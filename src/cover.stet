// Loads the part of the store that a restoration could touch, and how far each price in it may
// rise.
//
// Regular prices and holds are worked out as they're needed. A price only falls by a markdown,
// which records what it fell from, so the highest that an item has had since any moment is today's
// or one of those.
import sql { Row }
import server/db { Tx }
import ./access { Manager }
import ./fields { Code }
import ./money { Cents }
import ./reach { Reach, StoredRule }

// `hold_cents` is the lowest hold that another running markdown has on the item.
pub data Bounds { regular_price_cents: Cents, hold_cents: Cents? }

// `bounds` has just the covered items. `reached` has those, the rules that limit them, and those
// rules' other parts.
pub data Cover { reached: Reach, bounds: Map<Code, Bounds> }

data ItemPrice is Row { sku: Code, price_cents: Cents }

pub fn load(manager: Manager, edit tx: Tx, markdown_id: Int, marked: Code) -> Cover {
  var bounds = Map<Code, Bounds>()
  for item in regular_prices(manager, edit tx, markdown_id) {
    bounds[item.sku] = Bounds { regular_price_cents: item.price_cents, hold_cents: none }
  }

  skus = bounds.keys()
  for hold in lowest_holds(manager, edit tx, skus, markdown_id) {
    edit held = bounds.get(hold.sku) else panic("only these items' holds were asked for")
    held.hold_cents = hold.price_cents
  }

  reached = reach.load_named(manager, edit tx, marked, skus, rules_limiting(manager, edit tx, skus))
    else panic("a foreign key keeps a markdown's item")
  Cover { reached, bounds }
}

// Returns each covered item's regular price.
fn regular_prices(manager: Manager, edit tx: Tx, markdown_id: Int) -> List<ItemPrice> {
  // For thousands of items, Postgres would take longer to compile the last query than to run it.
  _ = tx.one<Text>("select set_config('jit', 'off', true)")

  changes = access.changes_for(manager)
  changed = tx.all<Code>("select sku from {changes} where markdown_id = {markdown_id}")
  tx.all<ItemPrice>("""
    select item.sku, item.regular_price_cents as price_cents
    from {access.priced_items(manager.caller)} item
    join {reach.downstream(manager, changed)} reached on reached.sku = item.sku
    """)
}

// Returns the lowest hold on each of these items that has one, apart from that of the markdown
// `except_id`.
//
// Only a revision takes a price past a hold. So a hold is the price asked, or the highest that the
// item has had since, if that's more.
fn lowest_holds(manager: Manager, edit tx: Tx, skus: [Code], except_id: Int) -> List<ItemPrice> {
  all = access.statuses_for(manager)
  held = tx.all<Code>("""
    select distinct sku from {all} markdown
    where sku = any({skus}) and is_running and id <> {except_id}
    """)

  tx.all<ItemPrice>("""
    select history.sku, greatest(
      min(greatest(history.asked_cents, history.later_peak)),
      (select item.price_cents from {access.items_to_manage(manager)} item where item.sku = history.sku)
    ) as price_cents
    from (
      select change.sku, markdown.asked_cents,
        markdown.sku = change.sku and markdown.is_running and markdown.id <> {except_id} as holds,
        max(change.old_price_cents) over (
          partition by change.sku order by markdown.accepted_at desc, markdown.id desc
          rows between unbounded preceding and 1 preceding) as later_peak
      from {access.changes_for(manager)} change
      join {all} markdown on markdown.id = change.markdown_id
      where markdown.accepted_at is not null and change.sku = any({held})) history
    where history.holds group by history.sku
    """)
}

// No other rule's item can rise, so no other rule can break.
fn rules_limiting(manager: Manager, edit tx: Tx, skus: [Code]) -> List<StoredRule> {
  (rules, parts) = access.rules_to_follow(manager)
  tx.all<StoredRule>("""
    select rule.name, rule.sku,
      coalesce(array_agg(part.sku order by part.sku), '\{}') as part_skus,
      coalesce(array_agg(part.count order by part.sku), '\{}') as counts
    from {rules} rule join {parts} part on part.rule_name = rule.name
    where rule.sku = any({skus})
    group by rule.name, rule.sku order by rule.name
    """)
}
