// No constraint keeps these changes apart, so only their turns do.
import keys { KeyChecks }
import tasks
import server/scenarios
import ./scene { accept, admin, fake_keys, price_of, propose, refusal, stock_pans, with_server }

with scenarios
with Keys, KeyChecks = fake_keys()

test "a revision isn't saved over a price that moved after it was read" {
  with_server(() => {
    stock_pans()
    replies = simulate(only: [], () => tasks.map_index(2, at => {
      admin().patch("/items/kettle", [`{"price_cents":3999}`, `{"price_cents":4999}`][at])
    }))

    expect replies[0].status() == 200 or refusal(replies[0]) == "409 needs_markdown"
    expect replies[1].status() == 200 and price_of("kettle") == 4999
  })
}

test "a delivery can't slip in between an acceptance's costing and its commit" {
  with_server(() => {
    stock_pans()
    id = propose("large", 3000).int_at("id")
    replies = simulate(only: [], () => tasks.map_index(2, at => {
      if at == 0 { accept(id) } else { admin().patch("/items/small", `{"on_hand":21}`) }
    }))

    // The delivery's reply tells which came first.
    if replies[1].int_at("price_cents") == 3499 {
      expect refusal(replies[0]) == "409 stale" and price_of("small") == 3499
    } else {
      expect replies[0].int_at("total_cost_cents") == 38_600 and price_of("small") == 2899
    }
  })
}
