import keys { KeyChecks }
import tasks
import time
import server/db
import server/scenarios { move_clock }
import server/test_db
import ./scene {
  accept, accept_restoration, add_item, add_rule, admin, fake_keys, hire, listed_ids, mark_down,
  propose, propose_restoration, with_dictionary_order, with_server, with_store,
}

with scenarios
with Keys, KeyChecks = fake_keys()

test "an accepted markdown has a list of just its changes, grouped by shelf" {
  with_store(() => {
    (rob, id) = (hire("rob", "back_room"), propose("large", 3000).int_at("id"))
    expect rob.get("/retag-lists/{id}").status() == 404
    expect rob.get("/retag-lists").int_at("items.size") == 0

    _ = accept(id)
    expect rob.get("/retag-lists").int_at("items.0.id") == id
    expect rob.get("/retag-lists/{id}").json_at("shelves")
      == `[{"shelf":"A1","items":[`
        + `{"sku":"small","name":"The small","old_price_cents":3499,"price_cents":2949,"on_hand":20}]},`
        + `{"shelf":"B2","items":[`
        + `{"sku":"large","name":"The large","old_price_cents":4999,"price_cents":2999,"on_hand":10},`
        + `{"sku":"set","name":"The set","old_price_cents":7999,"price_cents":5899,"on_hand":3}]}]`
  })
}

test "an older list follows an item to its new shelf and its new price" {
  with_store(() => {
    first = mark_down("kettle", 2499)
    second = mark_down("kettle", 1999)
    _ = admin().patch("/items/kettle", `{"shelf":"Clearance"}`)

    older = admin().get("/retag-lists/{first}")
    expect older.text_at("shelves.0.shelf") == "Clearance"
    expect older.int_at("shelves.0.items.0.price_cents") == 1999
    expect admin().get("/retag-lists").int_at("items.0.id") == second
  })
}

test "a list shows today's stock and name, and keeps an item that has sold out" {
  with_store(() => {
    id = mark_down("kettle", 2499)
    for on_hand in [12, 0] {
      body = json.object().text("name", "Red kettle").int("on_hand", on_hand).finish()
      _ = admin().patch("/items/kettle", body)
      expect admin().get("/retag-lists/{id}").json_at("shelves.0.items")
        == `[{"sku":"kettle","name":"Red kettle","old_price_cents":4999,"price_cents":2499,`
          + "\"on_hand\":{on_hand}}]"
    }

    // The markdown itself keeps the stock that it was costed with.
    expect admin().get("/markdowns/{id}").int_at("changes.0.on_hand") == 5
  })
}

// Each shelf of a list with its SKUs, as in "A1: lid pan".
fn layout(id: Int) -> List<Text> {
  list = admin().get("/retag-lists/{id}")
  List.filled_by(list.int_at("shelves.size"), at => {
    size = list.int_at("shelves.{at}.items.size")
    skus = List.filled_by(size, place => list.text_at("shelves.{at}.items.{place}.sku"))
    "{list.text_at("shelves.{at}.shelf")}: {skus.join(" ")}"
  })
}

test "shelves and SKUs are sorted by bytes, and shelves that differ in case are each listed once" {
  with_dictionary_order(() => {
    _ = add_item("top", 4999, shelf: "B1")

    // In the order of their SKUs, these go back and forth between A1 and a1.
    shelved = [("b", "A1"), ("c", "a1"), ("d", "A1"), ("E", "a1"), ("f", "A2"), ("g", "A10")]
    for (sku, shelf) in shelved {
      _ = [add_item(sku, 3999, shelf: shelf), add_rule("{sku}-under-top", sku, ["top"])]
    }

    id = mark_down("top", 2999)
    expect layout(id) == ["A1: b d", "A10: g", "A2: f", "B1: top", "a1: E c"]
  })
}

// Stands in for a large acceptance, which is dated partway through its turn. Returns the last
// moment at which it had the turn.
fn accept_slowly(id: Int) -> Moment {
  with db.Pool = db.new_pool(), db.Db = test_db.of_scene() {
    db.read_committed(tx => {
      _ = tx.one<Int>("select taken from turn for update")
      keep_busy(edit tx, 500ms)
      tx.execute("update markdown set accepted_at = statement_timestamp() where id = {id}")
      keep_busy(edit tx, 500ms)
      Clock.now()
    })
  }
}

// A transaction can't sleep, but each trip to the database takes a little of the test's time.
fn keep_busy(edit tx: db.Tx, duration: Duration) {
  until = Clock.now() + duration
  while Clock.now() < until { _ = tx.one<Int>("select 1") }
}

test "a list that had to wait is dated at its turn, above one that was made meanwhile" {
  with_store(() => {
    (waiting, ahead) = (propose("large", 3000).int_at("id"), propose("kettle", 2499).int_at("id"))
    (turn_ended, reply) = tasks.all(
      () => accept_slowly(ahead),
      () => {
        _ = tasks.sleep(250ms)
        accept(waiting)
      },
    )

    expect listed_ids("/retag-lists") == [waiting, ahead]
    expect time.parse(reply.text_at("accepted_at")) is some(dated)
      and turn_ended <= dated <= Clock.now()
  })
}

test "a new list is still first after the clock is set back" {
  with_store(() => {
    first = mark_down("kettle", 2499)
    move_clock(-1m)
    second = mark_down("large", 3000)
    expect listed_ids("/retag-lists") == [second, first]
  })
}

type Minutes = Int where -600 <= it <= 600
type Place = Int where 0 <= it < 4

test "lists are in the order they were accepted in, whatever their ids and the clock say" (
  acceptances: [(Place, Minutes); 4],
  is_restoration: [Bool; 4],
) {
  with_server(() => {
    var accepted = List<Int>()
    var waiting = List.filled_by(4, at => {
      _ = add_item("item{at}", 999)
      if not is_restoration[at] { return (propose("item{at}", 799).int_at("id"), false) }
      accepted.insert(0, mark_down("item{at}", 799))
      (propose_restoration(accepted[0]).int_at("id"), true)
    })

    for (place, minutes) in acceptances {
      move_clock(1m * minutes)
      (id, ends) = waiting.remove(place % waiting.size)
      accepted.insert(0, (if ends { accept_restoration(id) } else { accept(id) }).int_at("id"))
      expect listed_ids("/retag-lists") == accepted
    }

    // Paging finds the same order, however close their dates are.
    var page = admin().get("/retag-lists?limit=1")
    for at, id in accepted {
      if at > 0 {
        page = admin().get("/retag-lists?limit=1&after={page.text_at("next")}")
      }

      expect page.int_at("items.0.id") == id
    }
  })
}
