// An item's regular price is the highest that it has had. Once a manager has corrected it, it's the
// highest of the corrected value and the prices that the item has had since.
//
// Only the latest correction is stored, and the rest is worked out. A price only falls by a
// markdown, which records what it fell from, so the highest since any moment is today's price or
// one of those former prices.
part of access

pub data PricedItem is Json, Row {
  sku: Text,
  name: Text,
  shelf: Text,
  price_cents: Int,
  regular_price_cents: Int,
}

// An item with no correction counts even the former prices that proposals recorded. They were real
// too, so they never alter the answer, and an index can then find it at once.
pub fn priced_items(_: Employee) -> sql.Rows<PricedItem> {
  """
    select sku, name, shelf, price_cents, greatest(price_cents, coalesce(
      (select peak.cents from {corrected_peaks()} peak where peak.sku = item.sku),
      (select max(former.cents) from {former_prices()} former where former.sku = item.sku)
    )) as regular_price_cents
    from {Items.rows()} item
    """
}

// `fell_at` is none if the markdown is only a proposal.
data FormerPrice is Row { sku: Text, cents: Int, fell_at: Moment? }

fn former_prices() -> sql.Rows<FormerPrice> {
  """
    select sku, old_price_cents as cents,
      (select own.accepted_at from {Markdowns.rows()} own where own.id = change.markdown_id) as fell_at
    from {Changes.rows()} change
    """
}

data Peak is Row { sku: Text, cents: Int }

// Each corrected item's corrected value, or a higher price that it has fallen from since.
fn corrected_peaks() -> sql.Rows<Peak> {
  """
    select sku, greatest(regular_price_cents, (
      select max(former.cents) from {former_prices()} former
      where former.sku = correction.sku and former.cents > correction.regular_price_cents
        and former.fell_at > correction.last_accepted_at)) as cents
    from {Corrections.rows()} correction
    """
}

// A correction is dated by the last markdown that was accepted before it, and not by the clock,
// which may go back. `repricing.next_date` dates every later one after that. If no markdown has
// been accepted yet, all of them will be later, so the date is '-infinity'.
pub fn save_correction(manager: Manager, edit tx: db.Tx, sku: Code, cents: Cents) {
  corrections = corrections_for(manager)
  tx.execute("delete from {corrections} where sku = {sku}")
  tx.execute("""
    insert into {corrections} (sku, regular_price_cents, last_accepted_at)
    values ({sku}, {cents}, coalesce(
      (select max(earlier.accepted_at) from {markdowns_for(manager)} earlier), '-infinity'))
    """)
}
