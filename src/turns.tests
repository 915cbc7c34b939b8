// No constraint keeps these changes apart, so only their turns do.
import keys { KeyChecks }
import tasks
import server/scenarios
import ./scene {
  accept, add_item, admin, fake_keys, hire, price_of, propose, refusal, reprice, stock_pans,
  with_server,
}

with scenarios
with Keys, KeyChecks = fake_keys()

test "of two raises that name the same price, only one is saved" {
  with_server(() => {
    _ = add_item("kettle", 4999, floor: 2500)
    (buyers, prices) = ([hire("bea", "buyer"), hire("ben", "buyer")], [5499, 5999])
    replies = simulate(only: [], () => tasks.map_index(2, at => {
      reprice(buyers[at], "kettle", prices[at], replaces: 4999)
    }))

    winner = replies.find_where(reply => reply.status() == 200) else panic("both were refused")
    expect refusal(replies[1 - winner]) == "409 price_changed"
    expect price_of("kettle") == prices[winner]
  })
}

test "a floor that's being raised isn't lowered by someone who named the old one" {
  with_server(() => {
    _ = add_item("wok", 4999, floor: 1000)
    bodies = [`{"floor_cents":4000}`, `{"floor_cents":800,"replaces_floor_cents":1000}`]
    replies = simulate(only: [], () => tasks.map_index(2, at => {
      admin().patch("/items/wok", bodies[at])
    }))

    expect replies[1].status() == 200 or refusal(replies[1]) == "409 floor_changed"
    expect replies[0].status() == 200 and admin().get("/items/wok").int_at("floor_cents") == 4000
  })
}

test "a revision isn't saved over a price that moved after it was read" {
  is_raise = each(true, false)
  with_server(() => {
    stock_pans()
    id = propose("large", 3000).int_at("id")
    replies = simulate(only: [], () => tasks.map_index(2, at => {
      if at == 0 {
        accept(id)
      } else if is_raise {
        reprice(admin(), "large", 5999, replaces: 4999)
      } else {
        admin().patch("/items/large", `{"shelf":"C1","price_cents":4999}`)
      }
    }))

    if not is_raise {
      expect replies[1].status() == 200 or refusal(replies[1]) == "409 unconfirmed_raise"
      expect replies[0].status() == 200 and price_of("large") == 2999
    } else if replies[0].status() == 200 {
      expect refusal(replies[1]) == "409 price_changed" and price_of("large") == 2999
    } else {
      expect refusal(replies[0]) == "409 stale"
      expect replies[1].status() == 200 and price_of("large") == 5999
    }
  })
}

test "a delivery can't slip in between an acceptance's costing and its commit" {
  with_server(() => {
    stock_pans()
    id = propose("large", 3000).int_at("id")
    replies = simulate(only: [], () => tasks.map_index(2, at => {
      if at == 0 { accept(id) } else { admin().patch("/items/small", `{"on_hand":21}`) }
    }))

    // The delivery's reply tells which came first.
    if replies[1].int_at("price_cents") == 3499 {
      expect refusal(replies[0]) == "409 stale" and price_of("small") == 3499
    } else {
      expect replies[0].int_at("total_cost_cents") == 38_600 and price_of("small") == 2899
    }
  })
}
