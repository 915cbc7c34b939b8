// An item's regular price.
part of access

pub data PricedItem is Json, Row {
  sku: Text,
  name: Text,
  shelf: Text,
  price_cents: Int,
  regular_price_cents: Int,
}

// A price only falls by a markdown, which records what it fell from, so the highest that an item
// has had is today's or one of those. After a correction, only the markdowns that were accepted
// since then count. Without one, proposals needn't be left out, since their old prices were real
// too, and so never alter the answer.
pub fn priced_items(_: Employee) -> sql.Rows<PricedItem> {
  """
    select sku, name, shelf, price_cents, greatest(price_cents, coalesce(
      (select greatest(correction.regular_price_cents, (
          select max(change.old_price_cents) from {Changes.rows()} change
          where change.sku = correction.sku
            and change.old_price_cents > correction.regular_price_cents
            and correction.last_accepted_at < (
              select own.accepted_at from {Markdowns.rows()} own where own.id = change.markdown_id)))
        from {Corrections.rows()} correction where correction.sku = item.sku),
      (select max(change.old_price_cents) from {Changes.rows()} change where change.sku = item.sku)
    )) as regular_price_cents
    from {Items.rows()} item
    """
}
