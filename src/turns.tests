// No constraint keeps these changes apart, so only their turns do.
import keys { KeyChecks }
import tasks
import server/scenarios { anonymous, wait }
import server/test_db
import ./scene {
  accept, add_item, admin, fake_keys, hire, mark_down, price_of, propose, propose_restoration,
  correct, add_rule, refusal, reprice, with_server, with_store,
}

with scenarios
with Keys, KeyChecks = fake_keys()

test "of two raises that name the same price, only one is saved" {
  with_server(() => {
    _ = add_item("kettle", 4999, floor: 2500)
    (buyers, prices) = ([hire("bea", "buyer"), hire("ben", "buyer")], [5499, 5999])
    replies = simulate(only: [], () => tasks.map_index(2, at => {
      reprice(buyers[at], "kettle", prices[at], replaces: 4999)
    }))

    winner = replies.find_where(reply => reply.status() == 200) else panic("both were refused")
    expect refusal(replies[1 - winner]) == "409 price_changed"
    expect price_of("kettle") == prices[winner]
  })
}

test "a floor that's being raised isn't lowered by someone who named the old one" {
  with_server(() => {
    _ = add_item("wok", 4999, floor: 1000)
    bodies = [`{"floor_cents":4000}`, `{"floor_cents":800,"replaces_floor_cents":1000}`]
    replies = simulate(only: [], () => tasks.map_index(2, at => {
      admin().patch("/items/wok", bodies[at])
    }))

    expect replies[1].status() == 200 or refusal(replies[1]) == "409 floor_changed"
    expect replies[0].status() == 200 and admin().get("/items/wok").int_at("floor_cents") == 4000
  })
}

test "a revision isn't saved over a price that moved after it was read" {
  is_raise = each(true, false)
  with_store(() => {
    id = propose("large", 3000).int_at("id")
    replies = simulate(only: [], () => tasks.map_index(2, at => {
      if at == 0 {
        accept(id)
      } else if is_raise {
        reprice(admin(), "large", 5999, replaces: 4999)
      } else {
        admin().patch("/items/large", `{"shelf":"C1","price_cents":4999}`)
      }
    }))

    if not is_raise {
      expect replies[1].status() == 200 or refusal(replies[1]) == "409 unconfirmed_raise"
      expect replies[0].status() == 200 and price_of("large") == 2999
    } else if replies[0].status() == 200 {
      expect refusal(replies[1]) == "409 price_changed" and price_of("large") == 2999
    } else {
      expect refusal(replies[0]) == "409 stale"
      expect replies[1].status() == 200 and price_of("large") == 5999
    }
  })
}

test "a delivery can't slip in between an acceptance's costing and its commit" {
  with_store(() => {
    id = propose("large", 3000).int_at("id")
    replies = simulate(only: [], () => tasks.map_index(2, at => {
      if at == 0 { accept(id) } else { admin().patch("/items/small", `{"on_hand":21}`) }
    }))

    // The delivery's reply tells which came first.
    if replies[1].int_at("price_cents") == 3499 {
      expect refusal(replies[0]) == "409 stale" and price_of("small") == 3499
    } else {
      expect replies[0].int_at("total_cost_cents") == 37_300 and price_of("small") == 2949
    }
  })
}

// ## While a change takes long

// Takes the turn and keeps it, as a large acceptance in another copy of the server would.
fn hold_turn(time: Duration) {
  with db.Pool = db.new_pool(), db.Db = test_db.of_scene() {
    db.transaction_no_retry(tx => {
      _ = tx.one<Int>("select set_config('idle_in_transaction_session_timeout', '0', true)::int")
      _ = tx.one<Int>("select taken from turn for update")
      wait(time)
    })
  }
}

// A method, a path and a body.
type Request = (Text, Text, Text)

const stock_update: Request = ("PATCH", "/items/small", `{"on_hand":1}`)

// A call of each route that changes the store.
const changes: List<Request> = [
  ("POST", "/accounts", `{"name":"pat","role":"buyer"}`),
  ("POST", "/accounts/1/token", ""),
  ("PUT", "/endings", `{"endings":[49,95,99]}`),
  (
    "POST",
    "/items",
    `{"sku":"lid","name":"Lid","shelf":"A1","price_cents":999,"floor_cents":1,"on_hand":1}`,
  ),
  stock_update,
  ("DELETE", "/items/lid", ""),
  ("PUT", "/items/large/regular-price", `{"regular_price_cents":4999}`),
  ("POST", "/rules", `{"name":"r","sku":"kettle","below":[{"sku":"set"}]}`),
  ("DELETE", "/rules/r", ""),
  ("POST", "/markdowns", `{"sku":"kettle","price_cents":1999}`),
  ("POST", "/markdowns/1/accept", ""),
  ("DELETE", "/markdowns/3", ""),
  ("POST", "/restorations", `{"markdown_id":1}`),
  ("POST", "/restorations/3/accept", ""),
  ("DELETE", "/restorations/3", ""),
]

const reads: List<Text> = [
  "/accounts", "/endings", "/items", "/items/kettle", "/items/set/price-check", "/rules",
  "/rules?sku=set", "/markdowns", "/markdowns/1", "/restorations", "/restorations/2",
  "/retag-lists", "/retag-lists/1", "/healthz",
]

// The larger crowd is more than the requests that the server runs at once.
test "no read waits, however many changes of whatever kind are waiting" {
  set_time_limit(120s)
  (per_route, kinds) = each((20, changes), (700, [stock_update].list()))
  with_store(() => {
    _ = propose_restoration(mark_down("large", 3000))
    reader = hire("ada", "admin")
    _ = tasks.all(
      () => hold_turn(10s),
      () => {
        wait(1s)
        tasks.map_index(per_route * kinds.size, at => {
          (method, path, body) = kinds[at % kinds.size]
          expect admin().call(method, path, body).status() < 500
        })
      },
      () => {
        wait(2s)
        for path in reads {
          began = Clock.now()
          expect reader.get(path).status() == 200
          expect Clock.now() - began < 100ms
        }
      },
    )
  })
}

test "a change waits 30 seconds for its turn, and is then refused for good" {
  is_in_time = each(true, false)
  with_store(() => {
    (_, replies) = tasks.all(
      () => hold_turn(if is_in_time { 30s } else { 40s }),
      () => {
        wait(1s)
        tasks.map_index(20, _ => {
          began = Clock.now()
          reply = admin().patch("/items/small", `{"on_hand":7}`)
          expect 28s < Clock.now() - began < 32s
          reply
        })
      },
    )

    expect replies.all(reply => reply.status() == if is_in_time { 200 } else { 503 })
    wait(1m)
    expect admin().get("/items/small").int_at("on_hand") == if is_in_time { 7 } else { 20 }
  })
}

test "a change from the wrong caller, or with a bad body, is refused without waiting for a turn" {
  with_server(() => {
    rob = hire("rob", "back_room")
    _ = tasks.all(
      () => hold_turn(10s),
      () => {
        wait(1s)
        tasks.map_index(3, at => expect add_item("pan{at}", 999).status() == 201)
      },
      () => {
        wait(2s)
        began = Clock.now()
        expect anonymous().delete("/rules/r").status() == 401
        expect rob.delete("/rules/r").status() == 403 and add_item("pan", 0).status() == 400
        expect Clock.now() - began < 100ms
      },
    )
  })
}
