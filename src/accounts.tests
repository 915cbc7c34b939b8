import keys { KeyChecks }
import server/scenarios { anonymous }
import ./scene { admin, fake_keys, hire, with_server }

with scenarios
with Keys, KeyChecks = fake_keys()

test "the admin can find a manager who has left, and shut them out" {
  with_server(() => {
    (rob, ann) = (hire("rob", "back_room"), hire("ann", "manager"))
    listed = admin().get("/accounts")
    expect listed.status() == 200
    expect listed.body
      == `{"items":[{"id":1,"name":"admin","role":"admin"},`
        + `{"id":2,"name":"rob","role":"back_room"},{"id":3,"name":"ann","role":"manager"}]}`
    expect ann.get("/accounts").status() == 403 and rob.get("/accounts").status() == 403
    expect anonymous().get("/accounts").status() == 401

    next = admin().get("/accounts?limit=2").text_at("next")
    second = admin().get("/accounts?limit=2&after={next}")
    expect second.text_at("items.0.name") == "ann"
    expect admin().post("/accounts/{second.int_at("items.0.id")}/token", "").status() == 201
    expect ann.get("/endings").status() == 401 and rob.get("/endings").status() == 200
  })
}
