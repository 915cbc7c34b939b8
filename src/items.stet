// Buyers add and revise items, and managers remove them.
import error
import format
import json { Json }
import sql { Row }
import server/db { Db, Page, Tx }
import server/http { Created }
import server/owned
import server/verbs { Verbs }
import ./access { Buyer, Manager }
import ./endings
import ./fields { Code, Label, Units }
import ./money { Cents }
import ./rules
import ./turns

pub fn add_routes(edit router: http.Router<Text>) {
  turns.change(edit router, "POST /items", add)
  router.read("GET /items", list)
  router.query("GET /items/:sku", show)
  turns.change(edit router, "PATCH /items/:sku", revise)
  turns.change(edit router, "DELETE /items/:sku", remove)
}

data Item is Json {
  sku: Code,
  name: Label,
  shelf: Label,
  price_cents: Cents,
  floor_cents: Cents,
  on_hand: Units,
}

Item is Row { keyed_by = ["sku"] }

fn find(buyer: Buyer, edit tx: Tx, sku: Code) -> Item? {
  tx.find<Item>(access.items_to_read(buyer), sku)
}

fn add(buyer: Buyer, edit tx: Tx, item: Item) -> Created<Item> {
  // It can't overwrite or remove an item.
  claim never uses Db.write except [db.Tx.insert]

  if find(buyer, edit tx, item.sku) is not none {
    fail error.conflict("Another item has that SKU.", code: "sku_taken")
  }

  check_price(edit tx, item)
  tx.insert(access.items_to_edit(buyer), item)
  Created(item)
}

fn list(buyer: Buyer, paging: owned.Wanted<500>) -> Page<Item> {
  db.page<Item>(access.items_to_read(buyer), "sku", paging.page())
}

fn show(buyer: Buyer, edit tx: Tx, sku: Code) -> Item { error.found(find(buyer, edit tx, sku)) }

// The item as it's to be saved, and the price and the floor that the caller takes it to have now.
data Revision {
  item: format.Flat<Item>,
  replaces_price_cents: Cents? = none,
  replaces_floor_cents: Cents? = none,
}

Revision is Json { null_is_none = false }

fn revise(buyer: Buyer, edit tx: Tx, sku: Code, patch: http.Patch<Revision>) -> Item {
  // A revision never lowers a price.
  claim never uses Db.write except [db.Tx.save]
  claim before db.Tx.save<access.Items, sql.Everyone, Item>(_, _, _, saved) {
    any find(_, _, _) returned some(stored) {
      saved.sku == stored.sku and saved.price_cents >= stored.price_cents
    }
  }

  // It only changes a price that the caller named, and saves nothing if they named another.
  claim before db.Tx.save<access.Items, sql.Everyone, Item>(_, _, _, saved) {
    last find(_, _, _) returned some(stored)
      and stored.sku == saved.sku
      and last http.Patch<Revision>.applied_to(_, defaults) returned sent
      and defaults.replaces_price_cents is none
      and match sent.replaces_price_cents {
        some(named) => named == stored.price_cents
        none => saved.price_cents == stored.price_cents
      }
  }

  // It only lowers a floor that the caller named, and saves nothing if they named another.
  claim before db.Tx.save<access.Items, sql.Everyone, Item>(_, _, _, saved) {
    last find(_, _, _) returned some(stored)
      and stored.sku == saved.sku
      and last http.Patch<Revision>.applied_to(_, defaults) returned sent
      and defaults.replaces_floor_cents is none
      and match sent.replaces_floor_cents {
        some(named) => named == stored.floor_cents
        none => saved.floor_cents >= stored.floor_cents
      }
  }

  before = error.found(find(buyer, edit tx, sku))
  revision = patch.applied_to(Revision { item: format.Flat(before) })
  after = revision.item.value
  if after.sku != before.sku {
    fail error.with_field(error.bad_request("can't be changed"), "sku")
  }

  if revision.replaces_price_cents is some(named) {
    if named != before.price_cents {
      fail error.conflict("That isn't the item's price now. Read it again.", code: "price_changed")
    }
  } else if after.price_cents > before.price_cents {
    fail error.conflict("A raise needs replaces_price_cents.", code: "unconfirmed_raise")
  }

  if revision.replaces_floor_cents is some(named) {
    if named != before.floor_cents {
      fail error.conflict("That isn't the item's floor now. Read it again.", code: "floor_changed")
    }
  } else if after.floor_cents < before.floor_cents {
    fail error.conflict("A lower floor needs replaces_floor_cents.", code: "unconfirmed_floor")
  }

  if after.price_cents < before.price_cents {
    fail error.conflict("Only a markdown can lower a price.", code: "needs_markdown")
  }

  check_price(edit tx, after)
  rules.check_limits_on(buyer, edit tx, sku, after.price_cents)
  tx.save(access.items_to_edit(buyer), before, after)
  after
}

// This takes a manager, since a buyer may then add the SKU again at any price. A foreign key
// refuses it with 409 while anything refers to the item.
fn remove(manager: Manager, edit tx: Tx, sku: Code) {
  tx.must_change("delete from {access.items_to_manage(manager)} where sku = {sku}")
}

fn check_price(edit tx: Tx, item: Item) {
  if item.price_cents < item.floor_cents {
    fail error.new(422, "The price is below the floor.", code: "below_floor")
  }

  endings.check_allows(edit tx, item.price_cents)
}
