// What any employee may read of an acceptance, to retag its items.
part of access

// What the back room may know of a markdown or a restoration: not its cost or its value, and
// nothing until it's accepted.
pub data Heading is Json, Row { id: Int, kind: Kind, sku: Text, accepted_at: Moment }

// Each side is sorted as a page is, or Postgres would sort the whole union for each page. With
// `exists` in place of `min`, it may read every rise too.
pub fn list_headings(_: Employee) -> sql.Rows<Heading> {
  """
    select * from (
      (select id, 'markdown' as kind, sku, accepted_at from {Markdowns.rows()}
        where accepted_at is not null order by accepted_at desc, id desc)
      union all
      (select id, 'restoration',
          (select own.sku from {Markdowns.rows()} own where own.id = restoration.markdown_id),
          accepted_at
        from {Restorations.rows()} restoration
        where accepted_at is not null and (
          select min(rise.sku) from {Rises.rows()} rise where rise.restoration_id = restoration.id
        ) is not null
        order by accepted_at desc, id desc)) either
    """
}

pub data Retagged is Row { sku: Text, old_price_cents: Int }

pub fn changes_and_items(_: Employee, list: Heading) -> (sql.Rows<Retagged>, sql.Rows<Items>) {
  changes: sql.Rows<Retagged> = match list.kind {
    :markdown => "select sku, old_price_cents from {Changes.rows()} where markdown_id = {list.id}"
    :restoration =>
      "select sku, old_price_cents from {Rises.rows()} where restoration_id = {list.id}"
  }

  (changes, Items.rows().read_only())
}
