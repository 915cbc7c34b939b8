// The markdowns that haven't ended.
part of access

// What a price check may show of a markdown that hasn't ended. The prices are the checked item's,
// and the SKU is the marked item's.
pub data OpenMarkdown is Row {
  id: Int,
  sku: Text,
  accepted_at: Moment?,
  old_price_cents: Int,
  new_price_cents: Int,
}

pub OpenMarkdown is Json { writes_null = true }

// Only a manager is shown those that are still proposals.
//
// Each change looks up its own markdown and ending. Given a plain join or `exists`, Postgres may
// read every other item's too.
pub fn open_markdowns(employee: Employee, sku: Str) -> sql.Rows<OpenMarkdown> {
  sees_proposals = employee.role >= manager_rank
  """
    select own.id, own.sku, own.accepted_at, change.old_price_cents, change.new_price_cents
    from {Changes.rows()} change cross join lateral (
      select * from {Markdowns.rows()} markdown where markdown.id = change.markdown_id limit 1) own
    where change.sku = {sku} and (own.accepted_at is not null or {sees_proposals}) and (
      select ending.id from {Restorations.rows()} ending
      where ending.markdown_id = own.id and ending.accepted_at is not null
    ) is null
    """
}
