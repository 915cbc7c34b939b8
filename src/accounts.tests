import keys { KeyChecks }
import server/scenarios { anonymous, kill, run_command, start }
import ./scene { admin, all_pages, fake_keys, hire, with_server, with_token }

with scenarios
with Keys, KeyChecks = fake_keys()

test "the admin can find a manager who has left, and shut them out" {
  with_server(() => {
    (rob, ann) = (hire("rob", "back_room"), hire("ann", "manager"))
    listed = admin().get("/accounts")
    expect listed.status() == 200
    expect listed.body
      == `{"items":[{"id":1,"name":"admin","role":"admin"},`
        + `{"id":2,"name":"rob","role":"back_room"},{"id":3,"name":"ann","role":"manager"}]}`
    expect ann.get("/accounts").status() == 403 and rob.get("/accounts").status() == 403
    expect anonymous().get("/accounts").status() == 401

    next = admin().get("/accounts?limit=2").text_at("next")
    second = admin().get("/accounts?limit=2&after={next}")
    expect second.text_at("items.0.name") == "ann"
    expect admin().post("/accounts/{second.int_at("items.0.id")}/token", "").status() == 201
    expect ann.get("/endings").status() == 401 and rob.get("/endings").status() == 200
  })
}

test "a new account needs a free name and a real role, and a new token needs an account" {
  with_server(() => {
    _ = hire("rob", "back_room")
    for (name, role, status) in [
      ("rob", "buyer", 409),
      ("pat", "clerk", 400),
      ("", "buyer", 400),
      ("x".repeat(101)[..], "buyer", 400),
    ] {
      body = json.object().text("name", name).text("role", role).finish()
      expect admin().post("/accounts", body).status() == status
    }

    expect admin().post("/accounts/99/token", "").status() == 404
    expect admin().get("/accounts").json_at("items")
      == `[{"id":1,"name":"admin","role":"admin"},{"id":2,"name":"rob","role":"back_room"}]`
  })
}

type Few = Int where 1 <= it <= 12
data Entry is Json { id: Int, name: Text, role: Role }

// A name may come up twice, and an account may never be given a token.
test "every account can be found and shut out by going through the list" (
  hires: [(Few, Role, Bool); 12],
  limit: Few,
) {
  with_server(() => {
    var added: List<Entry> = [Entry { id: 1, name: "admin", role: :admin }]
    var tokens = [admin().post("/accounts/1/token", "").text_at("token")].list()
    for (number, role, has_token) in hires {
      name: Text = "pat {number}"
      reply = admin().post("/accounts", json.encode(NewAccount { name, role }))
      if reply.status() == 409 { continue }
      id = reply.int_at("id")
      added.push(Entry { id, name, role })
      if has_token {
        tokens.push(admin().post("/accounts/{id}/token", "").text_at("token"))
      }
    }

    expect tokens.all(token => with_token("pat", token).get("/endings").status() == 200)
    listed = all_pages<Entry>("/accounts?limit={limit}")
    expect listed == added
    for entry in listed { _ = admin().post("/accounts/{entry.id}/token", "") }
    expect tokens.all(token => with_token("pat", token).get("/endings").status() == 401)
  })
}

test "changing ADMIN_TOKEN ends no account's token, not even account 1's" {
  with_server(() => {
    ann = hire("ann", "manager")
    first = with_token("first", admin().post("/accounts/1/token", "").text_at("token"))
    Keys.put("ADMIN_TOKEN", "another token for the admin")
    start([])
    expect admin().get("/endings").status() == 401
    expect ann.get("/endings").status() == 200 and first.get("/accounts").status() == 200

    new_admin = with_token("new admin", "another token for the admin")
    expect new_admin.post("/accounts/1/token", "").status() == 201
    expect first.get("/endings").status() == 401
  })
}

fn expect_not_to_start() {
  refused = run_command("")
  expect refused.exit_code == 2 and refused.stderr.contains("ADMIN_TOKEN")
}

test "the server only starts with an ADMIN_TOKEN of at least 16 bytes" {
  with_server(() => {
    kill()
    _ = Keys.known.swap_remove("ADMIN_TOKEN")
    expect_not_to_start()
    Keys.put("ADMIN_TOKEN", "x".repeat(15))
    expect_not_to_start()

    Keys.put("ADMIN_TOKEN", "x".repeat(16))
    start([])
    expect with_token("admin", "x".repeat(16)).get("/accounts").status() == 200
  })
}
