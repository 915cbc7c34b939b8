import error
import keys { KeyChecks }
import sql
import server/scenarios
import server/test_db
import ./scene { accept, admin, fake_keys, price_of, propose, stock_pans, with_server }

with scenarios
with Keys, KeyChecks = fake_keys()

fn send(statement: sql.Statement) {
  with db.Pool = db.new_pool(), db.Db = test_db.of_scene() {
    db.transaction(tx => tx.execute(statement))
  }
}

fn set_price(sku: Str, cents: Int) {
  send("update item set price_cents = {cents} where sku = {sku}")
}

test "the database refuses a price that breaks a rule, an ending or a floor" {
  with_server(() => {
    stock_pans()
    expect set_price("large", 3999) fails error.Error { status: 500, .. }
    expect set_price("small", 4999) fails error.Error { status: 500, .. }
    expect set_price("set", 7998) fails error.Error { cause: :foreign_key(_), .. }
    expect set_price("set", 3999) fails error.Error { cause: :constraint("keeps_floor"), .. }
    set_price("set", 4099)
    expect price_of("set") == 4099
  })
}

test "the database refuses to raise a markdown's cost, or to change or remove an accepted one" {
  with_server(() => {
    stock_pans()
    id = propose("large", 3000).int_at("id")
    expect send("update markdown set total_cost_cents = 38601") fails error.Error {
      status: 500,
      ..,
    }

    accepted = accept(id)
    expect send("update markdown set accepted_at = null") fails error.Error { status: 500, .. }
    expect send("update markdown set accepted_at = now()") fails error.Error { status: 500, .. }
    expect send("delete from markdown") fails error.Error { status: 500, .. }
    expect accepted.status() == 200 and admin().get("/markdowns/{id}").body == accepted.body
  })
}

test "an acceptance is undone if the database saves other prices than were worked out" {
  with_server(() => {
    stock_pans()
    id = propose("large", 3000).int_at("id")

    // This takes a dollar too much off the set, which breaks no rule, ending or floor.
    send("""
      create function slip() returns trigger language plpgsql
      as 'begin new.price_cents = new.price_cents - 100; return new; end'
      """)
    send("""
      create trigger slip before update on item for each row when (new.sku = 'set')
      execute function slip()
      """)
    expect accept(id).status() == 500
    expect price_of("large") == 4999 and price_of("set") == 7999

    send("drop trigger slip on item")
    expect accept(id).status() == 200 and price_of("set") == 5799
  })
}
