import keys { KeyChecks }
import server/scenarios { anonymous }
import ./helpers { sign_up, coordinator, test_keys, with_server }

with scenarios, Keys, KeyChecks = test_keys()

test "only a coordinator hands out tokens, and a new token ends the last one" {
  with_server(() => {
    account = sign_up("ann", each("workshop", "inspector"))
    path = "/accounts/{account.id}/token"
    expect anonymous().post(path, "").status() == 401
    expect account.client.post(path, "").status() == 403
    expect coordinator().post(path, "").status() == 201
    expect account.client.post(path, "").status() == 401
  })
}

test "an inspector can list the accounts, and a workshop can't" {
  with_server(() => {
    (ann, ika) = (sign_up("ann", "workshop"), sign_up("ika", "inspector"))
    listed = ika.client.get("/accounts").json_at("items.1")
    expect listed == `{"id":2,"name":"ann","role":"workshop"}`
    expect ann.client.get("/accounts").status() == 403
  })
}
