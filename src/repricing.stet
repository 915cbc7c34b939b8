// The steps that markdowns and restorations have in common, once they've been proposed.
import error
import sql { Row }
import server/db { Tx }
import ./access { Manager }
import ./costing { Change }
import ./fields { Code, Kind }
import ./money { Cents }

fn saved_changes(manager: Manager, kind: Kind, id: Int) -> sql.Rows<Change> {
  match kind {
    :markdown => "select * from {access.changes_for(manager)} where markdown_id = {id}"
    :restoration => "select * from {access.rises_for(manager)} where restoration_id = {id}"
  }
}

// These are in the order that a plan's are.
pub fn load_changes(manager: Manager, edit tx: Tx, kind: Kind, id: Int) -> List<Change> {
  tx.all<Change>("""
    select * from {saved_changes(manager, kind, id)} change order by sku collate "C"
    """)
}

pub fn check_can_withdraw(accepted_at: Moment?) {
  if accepted_at is not none {
    fail error.conflict("It has been accepted.", code: "already_accepted")
  }
}

data Repriced is Row { sku: Code, price_cents: Cents }

// Gives the items their new prices. The caller has just saved `changes` under this kind and id.
pub fn set_prices(manager: Manager, edit tx: Tx, kind: Kind, id: Int, changes: [Change]) {
  // It only succeeds if the database says that just these items now have just these prices.
  claim if succeeds {
    any db.Tx.execute_all<Repriced>(_, _) returned rows {
      rows.size == changes.size and every change in changes {
        any item in rows {
          item.sku == change.sku and item.price_cents == change.new_price_cents
        }
      }
    }
  }

  saved = saved_changes(manager, kind, id)
  var repriced = tx.execute_all<Repriced>("""
    update {access.items_to_manage(manager)} set price_cents = (
      select change.new_price_cents from {saved} change where change.sku = item.sku)
    where sku in (select change.sku from {saved} change)
    returning sku, price_cents
    """)

  // A proof can't see what a statement does, and a price that's too low breaks no constraint.
  repriced.sort_by(item => item.sku[..])
  if not is_exactly(repriced, changes) {
    fail error.other("the prices that were saved aren't those that were worked out")
  }
}

fn is_exactly(repriced: [Repriced], changes: [Change]) -> Bool {
  claim result
    == (repriced.size == changes.size and every at, item in repriced {
      item.sku == changes[at].sku and item.price_cents == changes[at].new_price_cents
    })

  repriced
    == changes.map(change => Repriced { sku: change.sku, price_cents: change.new_price_cents })
}

pub data Dated is Row { at: Moment }

// An acceptance is dated at its turn, and not its request, and after every other even if the clock
// has gone back. So a new retagging list is always first.
pub fn next_date(manager: Manager) -> sql.Rows<Dated> {
  """
    select greatest(statement_timestamp(), interval '1 microsecond' + greatest(
      (select max(earlier.accepted_at) from {access.markdowns_for(manager)} earlier),
      (select max(earlier.accepted_at) from {access.restorations_for(manager)} earlier))) as at
    """
}
