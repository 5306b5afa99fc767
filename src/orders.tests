import keys { KeyChecks }
import server/scenarios
import ./helpers { coordinator, place_order, sign_up, test_keys, with_server }

with scenarios, Keys, KeyChecks = test_keys()

test "an order keeps its list of pieces, which staff can read" {
  with_server(() => {
    id = place_order(10).int_at("id")
    ika = sign_up("ika", "inspector").client
    shown = ika.get("/orders/{id}")
    expect shown.int_at("sets") == 10 and shown.int_at("released") == 0
    expect shown.json_at("parts") == `[{"kind":"table","per_set":1},{"kind":"chair","per_set":6}]`
    expect ika.get("/orders").text_at("items.0.buyer") == "Teak Huis"
    expect ika.get("/orders/{id + 1}").status() == 404
    expect sign_up("ann", "workshop").client.get("/orders/{id}").status() == 403
  })
}

test "an order needs some sets, and has to list each kind of piece once" {
  with_server(() => {
    expect place_order(0).status() == 400
    expect place_order(1, "[]").status() == 400
    expect place_order(1, `[{"kind":"chair","per_set":0}]`).status() == 400
    twice = `[{"kind":"chair","per_set":4},{"kind":"Chair","per_set":2}]`
    expect place_order(1, twice).status() == 400
  })
}

test "an order can be resized, within the limit on its pieces" {
  with_server(() => {
    expect place_order(2_858).text_at("code") == "too_many_pieces"
    path = "/orders/{place_order(2_857).int_at("id")}"
    expect coordinator().patch(path, `{"sets":2858}`).text_at("code") == "too_many_pieces"
    expect coordinator().patch(path, `{"sets":0}`).status() == 200
    expect coordinator().get(path).int_at("sets") == 0
  })
}
