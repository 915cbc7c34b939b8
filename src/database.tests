import error
import keys { KeyChecks }
import server/scenarios
import server/test_db
import ./scene { fake_keys, price_of, stock_pans, with_server }

with scenarios
with Keys, KeyChecks = fake_keys()

fn set_price(sku: Str, cents: Int) {
  with db.Pool = db.new_pool(), db.Db = test_db.of_scene() {
    db.transaction(tx => tx.execute("update item set price_cents = {cents} where sku = {sku}"))
  }
}

test "the database refuses a price that breaks a rule, an ending or a floor" {
  with_server(() => {
    stock_pans()
    expect set_price("large", 3999) fails error.Error { status: 500, .. }
    expect set_price("small", 4999) fails error.Error { status: 500, .. }
    expect set_price("set", 7998) fails error.Error { cause: :foreign_key(_), .. }
    expect set_price("set", 3999) fails error.Error { cause: :constraint("keeps_floor"), .. }
    set_price("set", 4099)
    expect price_of("set") == 4099
  })
}
