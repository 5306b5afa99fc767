import keys { KeyChecks }
import tasks
import server/scenarios { anonymous, start, wait }
import ./helpers { sign_up, coordinator, test_keys, with_server, with_token }

with scenarios, Keys, KeyChecks = test_keys()

test "only a coordinator hands out tokens, and a new token ends the last one" {
  with_server(() => {
    account = sign_up("ann", each("workshop", "inspector"))
    path = "/accounts/{account.id}/token"
    expect anonymous().post(path, "").status() == 401
    expect account.client.post(path, "").status() == 403
    expect coordinator().post(path, "").status() == 201
    expect account.client.post(path, "").status() == 401
  })
}

test "a coordinator who's shut out gets no new token from a request that was under way" {
  with_server(() => {
    dismissed = sign_up("dewi", "coordinator")
    path = "/accounts/{dismissed.id}/token"
    (held, shut_out) = tasks.all(
      () => dismissed.client.with_slow_body(400ms).post(path, `{    }`),
      () => {
        wait(100ms)
        coordinator().post(path, "")
      },
    )

    expect shut_out.status() == 201 and held.status() == 401
  })
}

test "a coordinator can't undo being shut out by renewing their own token at that moment" {
  with_server(() => {
    dismissed = sign_up("dewi", "coordinator")
    path = "/accounts/{dismissed.id}/token"
    head_start = 4ms * each(0..12)
    (_, shut_out) = tasks.all(
      () => dismissed.client.post(path, ""),
      () => {
        wait(head_start)
        coordinator().post(path, "")
      },
    )

    expect with_token("successor", shut_out.text_at("token")).get("/shortages").status() == 200
  })
}

test "ADMIN_TOKEN outlasts a new token for its account, and ends when the setting is changed" {
  with_server(() => {
    issued = ["first", "second"].map(name => {
      with_token(name, coordinator().post("/accounts/1/token", "").text_at("token"))
    })

    expect issued.map(client => client.get("/shortages").status()) == [401, 200]
    expect coordinator().get("/shortages").status() == 200

    replacement = "another token for the admin"
    Keys.put("ADMIN_TOKEN", replacement)
    start([])
    expect coordinator().get("/shortages").status() == 401
    expect with_token("admin", replacement).get("/shortages").status() == 200
    expect issued[1].get("/shortages").status() == 200
  })
}

test "an inspector can list the accounts, and a workshop can't" {
  with_server(() => {
    (ann, ika) = (sign_up("ann", "workshop"), sign_up("ika", "inspector"))
    listed = ika.client.get("/accounts").json_at("items.1")
    expect listed == `{"id":2,"name":"ann","role":"workshop"}`
    expect ann.client.get("/accounts").status() == 403
  })
}
