// How each markdown stands. It's a proposal until it's accepted, and is then running until a
// restoration of it is accepted, which ends it.
part of access

// The `where` checks the query below as a row is read, and lets a proof rely on `is_running`.
pub data MarkdownStatus is Row {
  id: Int,
  sku: Code,
  asked_cents: Cents,
  total_cost_cents: Int,
  proposed_at: Moment,
  accepted_at: Moment?,
  ended_at: Moment?,
  is_running: Bool,
} where is_running == (accepted_at is not none and ended_at is none)

// An accepted markdown's own row never changes, so it has neither of the last two columns.
fn statuses() -> sql.Rows<MarkdownStatus> {
  """
    select markdown.*, restoration.accepted_at as ended_at,
      markdown.accepted_at is not null and restoration.accepted_at is null as is_running
    from {Markdowns.rows()} markdown
    left join {Restorations.rows()} restoration
      on restoration.markdown_id = markdown.id and restoration.accepted_at is not null
    """
}

pub fn statuses_for(_: Manager) -> sql.Rows<MarkdownStatus> { statuses() }

// What a price check may show of a markdown that hasn't ended. The prices are the checked item's,
// and the SKU is the marked item's.
pub data OpenMarkdown is Row {
  id: Int,
  sku: Text,
  accepted_at: Moment?,
  old_price_cents: Int,
  new_price_cents: Int,
}

pub OpenMarkdown is Json { writes_null = true }

// Only a manager is shown those that are still proposals.
//
// The `limit` has each change look up its own markdown. Given a plain join or `exists`, Postgres
// may read every other item's too.
pub fn open_markdowns(employee: Employee, sku: Str) -> sql.Rows<OpenMarkdown> {
  sees_proposals = employee.role >= manager_rank
  """
    select own.id, own.sku, own.accepted_at, change.old_price_cents, change.new_price_cents
    from {Changes.rows()} change cross join lateral (
      select * from {statuses()} markdown where markdown.id = change.markdown_id limit 1) own
    where change.sku = {sku} and (own.is_running or (own.accepted_at is null and {sees_proposals}))
    """
}
