import error
import keys { KeyChecks }
import sql
import tasks
import server/row
import server/scenarios
import server/test_db
import ./scene {
  accept, admin, end, fake_keys, mark_down, price_of, propose, propose_restoration, with_store,
  with_server,
}

with scenarios
with Keys, KeyChecks = fake_keys()

fn send(statement: sql.Statement) {
  with db.Pool = db.new_pool(), db.Db = test_db.of_scene() {
    db.transaction(tx => tx.execute(statement))
  }
}

fn set_price(sku: Str, cents: Int) {
  send("update item set price_cents = {cents} where sku = {sku}")
}

test "the triggers on items and rules are those that src/database.stet lists" {
  with_server(() => {
    rows = test_db.rows("""
      select tgname from pg_trigger
      where not tgisinternal and tgrelid::regclass::text in ('item', 'rule', 'rule_part')
      order by tgname
      """)
    expect rows.filter_map(columns => columns[0])
      == ["lost_part", "new_item", "new_prices", "new_rule", "new_sku", "no_parts"]
  })
}

test "the database refuses a price that breaks a rule, an ending or a floor" {
  with_store(() => {
    expect set_price("large", 3999) fails error.Error { status: 500, .. }
    expect set_price("small", 4999) fails error.Error { status: 500, .. }
    expect set_price("set", 7998) fails error.Error { cause: :foreign_key(_), .. }
    expect set_price("set", 3999) fails error.Error { cause: :constraint("keeps_floor"), .. }
    set_price("set", 4099)
    expect price_of("set") == 4099
  })
}

test "the database refuses any other write that would leave a rule broken" {
  with_store(() => {
    set_price("kettle", 2999)  // So it can't stand in for the small pan in the set.
    expect send("update rule set sku = 'set' where sku = 'small'") fails error.Error {
      status: 500,
      ..,
    }

    expect send("insert into rule (name, sku) values ('bare', 'kettle')") fails error.Error {
      status: 500,
      ..,
    }

    expect send("delete from rule_part where sku = 'small'") fails error.Error { status: 500, .. }
    expect send("update rule_part set sku = 'kettle' where sku = 'small'") fails error.Error {
      status: 500,
      ..,
    }

    expect send(
      "update rule_part set rule_name = 'small-under-large' where sku = 'small'"
    ) fails error.Error { status: 500, .. }
    expect send("truncate rule_part") fails error.Error { status: 500, .. }

    send("update rule_part set count = 2 where sku = 'large'")
    send("delete from rule_part where sku = 'small'")
    expect send("update rule_part set count = 1") fails error.Error { status: 500, .. }
  })
}

test "two programs that don't wait for a turn can't break a rule between them" {
  with_store(() => {
    // The set has room for either piece to drop $4, but not for both.
    were_saved = simulate(only: [], () => tasks.map_index(2, at => {
      (sku, cents) = [("large", 4599), ("small", 3099)][at]
      with db.Pool = db.new_pool(), db.Db = test_db.of_scene() {
        db.read_committed(tx => {
          tx.execute("update item set price_cents = {cents} where sku = {sku}")
          _ = tx.one<Int>("select 1")  // The other can start before this one commits.
          true
        }) catch error.Error { status: 500, .. } {
          false
        }
      }
    }))

    expect were_saved[0] != were_saved[1]
  })
}

type Dollars = Int where 40 <= it <= 110

test "the database takes new prices just if every rule holds at them" (tries: [[Dollars?; 3]; 6]) {
  with_store(() => {
    var prices = [4999, 3499, 7999]
    for dollars in tries {
      [large, small, set] = [0, 1, 2].map(at => dollars[at].map(n => n * 100 + 99) else prices[at])
        else panic("there are three")
      is_saved = {
        send("""
          update item set price_cents = case sku
            when 'large' then {large} when 'small' then {small} else {set} end
          where sku <> 'kettle'
          """)
        true
      } catch error.Error { status: 500, .. } {
        false
      }

      expect is_saved == (small < large and set < large + small)
      if is_saved { prices = [large, small, set] }
    }
  })
}

fn rows_read(edit tx: db.Tx) -> Int {
  row.required(tx.one<Int>("""
    select coalesce(sum(seq_tup_read + idx_tup_fetch), 0)::bigint from pg_stat_xact_user_tables
    where relname in ('item', 'rule', 'rule_part')
    """))
}

type UpTo100 = Int where 1 <= it <= 100

test "checking new prices reads each row a few times, however wide the rules are" (
  pieces: UpTo100,
  sets: UpTo100,
  moved: UpTo100,
) {
  set_time_limit(120s)
  is_rise = each(false, true)
  with_server(() => with db.Pool = db.new_pool(), db.Db = test_db.of_scene() {
    db.transaction(tx => {
      tx.execute("""
        insert into item (sku, name, shelf, price_cents, floor_cents, on_hand)
        select n::text, 'Item', 'A1', case when n = 0 then 99 else 999 end, 1, 1
        from generate_series(0, {pieces}::int) n
        """)
      tx.execute(
        "insert into rule (name, sku) select n::text, '0' from generate_series(1, {sets}::int) n"
      )
      tx.execute("""
        insert into rule_part (rule_name, sku, count)
        select rule.name, item.sku, 1 from rule, item where item.sku <> '0'
        """)
    })

    rows = db.transaction(tx => {
      before = rows_read(edit tx)
      tx.execute("set constraints all immediate")
      tx.execute(
        if is_rise {
          "update item set price_cents = price_cents + 100 where sku::int <= {moved}"
        } else {
          "update item set price_cents = 899 where sku::int between 1 and {moved}"
        }
      )

      rows_read(edit tx) - before
    })

    expect sets * pieces <= rows <= 10 * (sets + 1) * (pieces + 1)
  })
}

test "the database refuses to raise a markdown's cost, or to change or remove an accepted one" {
  with_store(() => {
    id = propose("large", 3000).int_at("id")
    expect send("update markdown set total_cost_cents = 37301") fails error.Error {
      status: 500,
      ..,
    }

    accepted = accept(id)
    expect send("update markdown set accepted_at = null") fails error.Error { status: 500, .. }
    expect send("update markdown set accepted_at = now()") fails error.Error { status: 500, .. }
    expect send("delete from markdown") fails error.Error { status: 500, .. }
    expect accepted.status() == 200 and admin().get("/markdowns/{id}").body == accepted.body
  })
}

test "the database refuses to end a markdown twice, or to change or remove its restoration" {
  with_store(() => {
    sale = mark_down("large", 3000)
    (spare, id) = (propose_restoration(sale).int_at("id"), end(sale).int_at("id"))
    expect send("update restoration set accepted_at = now() where id = {spare}") fails error.Error {
      status: 409,
      ..,
    }

    expect send("update restoration set accepted_at = null where id = {id}") fails error.Error {
      status: 500,
      ..,
    }

    expect send("delete from restoration where id = {id}") fails error.Error { status: 500, .. }
  })
}

test "an acceptance is undone if the database saves other prices than were worked out" {
  with_store(() => {
    id = propose("large", 3000).int_at("id")

    // This takes a dollar too much off the set, which breaks no rule, ending or floor.
    send("""
      create function slip() returns trigger language plpgsql
      as 'begin new.price_cents = new.price_cents - 100; return new; end'
      """)
    send("""
      create trigger slip before update on item for each row when (new.sku = 'set')
      execute function slip()
      """)
    expect accept(id).status() == 500
    expect price_of("large") == 4999 and price_of("set") == 7999

    send("drop trigger slip on item")
    expect accept(id).status() == 200 and price_of("set") == 5899
  })
}
