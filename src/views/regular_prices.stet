// An item's regular price is the highest that it has had. Once a manager has corrected it, it's the
// highest of the corrected value and the prices that the item has had since.
//
// Only the latest correction is stored, and the rest is worked out. A price only falls by a
// markdown, which records what it fell from, so the highest since any moment is today's price or
// one of those former prices.
part of access

pub data PricedItem is Json, Row {
  sku: Text,
  name: Text,
  shelf: Text,
  price_cents: Int,
  regular_price_cents: Int,
}

// The subquery finds the highest former price that counts, by reading an index from the top. After
// a correction, one only counts if its markdown was accepted later. Without one they all do, even a
// proposal's, since that was a real price too and so never alters the answer.
pub fn priced_items(_: Employee) -> sql.Rows<PricedItem> {
  """
    select item.sku, item.name, item.shelf, item.price_cents,
      greatest(item.price_cents, correction.regular_price_cents, (
        select change.old_price_cents from {Changes.rows()} change
        where change.sku = item.sku
          and change.old_price_cents > coalesce(correction.regular_price_cents, 0)
          and (correction.sku is null or correction.last_accepted_at < (
            select own.accepted_at from {Markdowns.rows()} own where own.id = change.markdown_id))
        order by change.old_price_cents desc limit 1
      )) as regular_price_cents
    from {Items.rows()} item left join {Corrections.rows()} correction on correction.sku = item.sku
    """
}

// A correction is dated by the last markdown that was accepted before it, and not by the clock,
// which may go back. `repricing.next_date` dates every later one after that. If no markdown has
// been accepted yet, all of them will be later, so the date is '-infinity'.
pub fn save_correction(manager: Manager, edit tx: db.Tx, sku: Code, cents: Cents) {
  corrections = corrections_for(manager)
  tx.execute("delete from {corrections} where sku = {sku}")
  tx.execute("""
    insert into {corrections} (sku, regular_price_cents, last_accepted_at)
    values ({sku}, {cents}, coalesce(
      (select max(earlier.accepted_at) from {markdowns_for(manager)} earlier), '-infinity'))
    """)
}
