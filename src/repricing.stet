// The steps that accepting a markdown and accepting a restoration have in common.
import error
import sql { Row }
import server/db { Tx }
import ./access { Manager }
import ./costing { Change }
import ./fields { Code }
import ./money { Cents }

pub data Repriced is Row { sku: Code, price_cents: Cents }

// `saved` is the changes' new prices, as the database already has them.
pub fn set_prices(manager: Manager, edit tx: Tx, saved: sql.Rows<Repriced>, changes: [Change]) {
  // It only succeeds if the database says that just these items now have just these prices.
  claim if succeeds {
    any db.Tx.execute_all<Repriced>(_, _) returned rows {
      rows.size == changes.size and every change in changes {
        any item in rows {
          item.sku == change.sku and item.price_cents == change.new_price_cents
        }
      }
    }
  }

  var repriced = tx.execute_all<Repriced>("""
    update {access.items_to_manage(manager)} set price_cents = (
      select change.price_cents from {saved} change where change.sku = item.sku)
    where sku in (select change.sku from {saved} change)
    returning sku, price_cents
    """)

  // A proof can't see what a statement does, and a price that's too low breaks no constraint.
  repriced.sort_by(item => item.sku[..])
  if not is_exactly(repriced, changes) {
    fail error.other("the prices that were saved aren't those that were worked out")
  }
}

fn is_exactly(repriced: [Repriced], changes: [Change]) -> Bool {
  claim result
    == (repriced.size == changes.size and every at, item in repriced {
      item.sku == changes[at].sku and item.price_cents == changes[at].new_price_cents
    })

  repriced
    == changes.map(change => Repriced { sku: change.sku, price_cents: change.new_price_cents })
}

pub data Dated is Row { at: Moment }

// An acceptance is dated at its turn, and not its request, and after every other even if the clock
// has gone back. So a new retagging list is always first.
pub fn next_date(manager: Manager) -> sql.Rows<Dated> {
  """
    select greatest(statement_timestamp(), interval '1 microsecond' + greatest(
      (select max(earlier.accepted_at) from {access.markdowns_for(manager)} earlier),
      (select max(earlier.accepted_at) from {access.restorations_for(manager)} earlier))) as at
    """
}
