import keys { KeyChecks }
import server/scenarios
import ./helpers { register, test_keys, with_server }

with scenarios, Keys, KeyChecks = test_keys()

test "a batch is registered once, however it's spelled" {
  with_server(() => {
    expect register("timber", "Blora-7").text_at("code") == "Blora-7"
    expect register("timber", " BLORA-7").text_at("code") == "code_taken"
    expect register("finish", "Blora-7").status() == 201
    expect register("finish", "  ").status() == 400
    expect register("glue", "G1").status() == 400
  })
}
