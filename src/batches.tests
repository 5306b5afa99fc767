import keys { KeyChecks }
import server/scenarios
import ./helpers { register, sign_up, test_keys, with_server }

with scenarios, Keys, KeyChecks = test_keys()

test "a batch is registered once, however it's spelled" {
  with_server(() => {
    expect register("timber", "Blora-7").text_at("code") == "Blora-7"
    expect register("timber", " BLORA-7").text_at("code") == "code_taken"
    expect register("finish", "Blora-7").status() == 201
    expect register("finish", "  ").status() == 400
    expect register("glue", "G1").status() == 400
  })
}

test "a workshop can look up the batches, a page at a time" {
  with_server(() => {
    for code in ["T1", "T2"] { _ = register("timber", code) }
    workshop = sign_up("ann", "workshop").client
    first = workshop.get("/batches?limit=1")
    expect first.text_at("items.0.code") == "T1"
    expect workshop.get("/batches?after={first.text_at("next")}").text_at("items.0.code") == "T2"
  })
}
