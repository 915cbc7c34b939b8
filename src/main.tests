// Who may call what.
import server/scenarios { anonymous }
import ./scene { admin, fake_keys, hire, with_server }

with scenarios
with Keys, KeyChecks = fake_keys()

test "only the admin hands out tokens, and a new token ends the last one" {
  with_server(() => {
    ann = hire("ann", "manager")
    expect ann.get("/endings").body == `{"endings":[99]}`
    expect anonymous().get("/endings").status() == 401
    expect ann.post("/accounts/2/token", "").status() == 403
    expect admin().post("/accounts/2/token", "").status() == 201
    expect ann.get("/endings").status() == 401
  })
}
