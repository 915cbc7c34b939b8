// The back room's lists. Each accepted markdown has one, under the same id, and so does each
// accepted restoration that changed a price.
import error
import json { Json }
import sql { Row }
import server/db { Page, Tx }
import server/http
import server/owned
import server/verbs { Verbs }
import ./access { Employee, Heading }
import ./fields { Kind }
import ./limits

pub fn add_routes(edit router: http.Router<Text>) {
  router.read("GET /retag-lists", list)
  router.with(limits.whole_store, group => group.query("GET /retag-lists/:id", show))
}

fn list(employee: Employee, paging: owned.Wanted<100>) -> Page<Heading> {
  db.page<Heading>(access.list_headings(employee), "accepted_at desc, id desc", paging.page())
}

data Tag { sku: Text, name: Text, old_price_cents: Int, price_cents: Int, on_hand: Int }
Tag is Json, Row
data ShelvedTag is Row { shelf: Text, tag: Tag }

data Shelf is Json { shelf: Text, items: List<Tag> }
data RetagList is Json { id: Int, kind: Kind, accepted_at: Moment, shelves: List<Shelf> }

// The price, the shelf and the stock are today's, and not those at the time of the change. So
// lists can be worked through late or out of order, and no tag gets an outdated price.
fn show(employee: Employee, edit tx: Tx, id: Int) -> RetagList {
  heading = error.found(tx.find<Heading>(access.list_headings(employee), id))
  (changes, items) = access.changes_and_items(employee, heading)
  tags = tx.all<ShelvedTag>("""
    select item.shelf, item.sku, item.name, change.old_price_cents, item.price_cents, item.on_hand
    from {changes} change join {items} item on item.sku = change.sku
    order by item.shelf collate "C", item.sku collate "C"
    """)

  var shelves = List<Shelf>()
  for together in tags.chunks_by(each => each.shelf[..]) {
    shelves.push(Shelf { shelf: together[0].shelf, items: together.map(each => each.tag) })
  }

  RetagList { id, kind: heading.kind, accepted_at: heading.accepted_at, shelves }
}
