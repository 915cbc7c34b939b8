// Helpers for tests that run the real server beside an empty database, on a simulated network.
import json
import keys { FakeKeys }
import sql
import server/db { Schema }
import server/scenarios { Reply, TestClient, as_user }
import server/test_db
import ./database
import ./main

const admin_token: Str = "the admin's token for tests"

// The test database accepts any client, so its password is empty.
pub fn fake_keys() -> FakeKeys {
  FakeKeys.with_keys([("DATABASE_URL", "".bytes), ("ADMIN_TOKEN", admin_token.bytes)])
}

pub fn with_server(scene: fn()) { test_db.run(main.main, database.Migrations.steps, scene) }

// Upgrades a database that has these rows, from the release before the one that added `new_table`.
pub fn with_data_from_before(new_table: Str, rows: Sql, scene: fn()) {
  steps = database.Migrations.steps
  at = steps.find_where(step => step.statement().opening().contains("create table {new_table} ("))
    else panic("no migration creates that table")
  test_db.run(main.main, steps[..at], inserts: [rows], scene)
}

// The test database sorts text by bytes. Most real ones sort it as a dictionary does, like this
// one.
pub fn with_dictionary_order(scene: fn()) {
  recollate: Sql = """
    alter table item alter shelf type text collate "en-x-icu";
    alter table price_change alter sku type text collate "en-x-icu";
    alter table price_rise alter sku type text collate "en-x-icu";
    alter table still_reduced alter sku type text collate "en-x-icu"
    """
  test_db.run(main.main, database.Migrations.steps, inserts: [recollate], scene)
}

pub fn with_token(name: Str, token: Str) -> TestClient {
  as_user(name).with_header("authorization", "Bearer {token}")
}

pub fn admin() -> TestClient { with_token("admin", admin_token) }

pub fn hire(name: Str, role: Str) -> TestClient {
  body = json.object().text("name", name).text("role", role).finish()
  id = admin().post("/accounts", body).int_at("id")
  with_token(name, admin().post("/accounts/{id}/token", "").text_at("token"))
}

// Reads every page of a list. `path` has a query already.
pub fn all_pages<T: json.Json + Owned>(path: Str) -> List<T> {
  var items = List<T>(), after = ""
  loop {
    reply = admin().get("{path}&after={after}")
    expect reply.status() == 200
    items.append(json.decode<List<T>>(reply.json_at("items")))
    after = json.parse(reply.body).at("next").opt_text() else return items
  }
}

// The ids on one page of a list.
pub fn listed_ids(path: Str) -> List<Int> {
  page = admin().get(path)
  List.filled_by(page.int_at("items.size"), at => page.int_at("items.{at}.id"))
}

pub fn add_item(
  sku: Str,
  price: Int,
  floor: Int = 1,
  shelf: Str = "A1",
  on_hand: Int = 1,
) -> Reply {
  item = json.object().text("sku", sku).text("name", "The {sku}").text("shelf", shelf)
  body = item.int("price_cents", price).int("floor_cents", floor).int("on_hand", on_hand)
  admin().post("/items", body.finish())
}

pub fn reprice(caller: TestClient, sku: Str, price: Int, replaces: Int) -> Reply {
  body = json.object().int("price_cents", price).int("replaces_price_cents", replaces)
  caller.patch("/items/{sku}", body.finish())
}

pub fn price_of(sku: Str) -> Int { admin().get("/items/{sku}").int_at("price_cents") }

// A reply's status and its error's code, as in "409 sku_taken".
pub fn refusal(reply: Reply) -> Text { "{reply.status()} {reply.text_at("code")}" }

pub fn add_rule(name: Str, sku: Str, below: [Str], count: Int = 1) -> Reply {
  add_counted_rule(name, sku, below.map(part => (part, count)))
}

pub fn add_counted_rule(name: Str, sku: Str, below: [(Str, Int)]) -> Reply {
  parts = below.map(((part, count)) => json.object().text("sku", part).int("count", count).finish())
  admin().post("/rules", "\{\"name\":\"{name}\",\"sku\":\"{sku}\",\"below\":[{parts.join(",")}]}")
}

// README.md's store, and a kettle that no rule names.
pub fn with_store(scene: fn()) {
  with_server(() => {
    set_endings([49, 99])
    replies = [
      add_item("large", 4999, floor: 1500, shelf: "B2", on_hand: 10),
      add_item("small", 3499, floor: 1000, shelf: "A1", on_hand: 20),
      add_item("set", 7999, floor: 4000, shelf: "B2", on_hand: 3),
      add_item("kettle", 4999, on_hand: 5),
      add_rule("small-under-large", "small", ["large"]),
      add_rule("set-under-pieces", "set", ["large", "small"]),
    ]

    expect replies.all(each => each.status() == 201)
    scene()
  })
}

// The prices of that store's large pan, small pan, set and kettle.
pub fn store_prices() -> List<Int> {
  ["large", "small", "set", "kettle"].map(sku => price_of(sku)).list()
}

pub fn set_endings(endings: [Int]) {
  expect admin().put("/endings", json.object().put("endings", endings).finish()).status() == 200
}

pub fn raise(sku: Str, price: Int) {
  expect reprice(admin(), sku, price, replaces: price_of(sku)).status() == 200
}

pub fn propose(sku: Str, price: Int) -> Reply {
  admin().post("/markdowns", json.object().text("sku", sku).int("price_cents", price).finish())
}

pub fn accept(id: Int) -> Reply { admin().post("/markdowns/{id}/accept", "") }

// Proposes and accepts a markdown, and returns its id.
pub fn mark_down(sku: Str, price: Int) -> Int {
  reply = accept(propose(sku, price).int_at("id"))
  expect reply.status() == 200
  reply.int_at("id")
}

pub fn propose_restoration(markdown_id: Int) -> Reply {
  admin().post("/restorations", json.object().int("markdown_id", markdown_id).finish())
}

pub fn accept_restoration(id: Int) -> Reply { admin().post("/restorations/{id}/accept", "") }

// Proposes and accepts the markdown's restoration.
pub fn end(markdown_id: Int) -> Reply {
  reply = accept_restoration(propose_restoration(markdown_id).int_at("id"))
  expect reply.status() == 200
  reply
}

pub fn correct(caller: TestClient, sku: Str, regular_price: Int) -> Reply {
  body = json.object().int("regular_price_cents", regular_price).finish()
  caller.put("/items/{sku}/regular-price", body)
}
