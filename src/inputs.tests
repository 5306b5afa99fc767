import keys { KeyChecks }
import server/scenarios { anonymous }
import ./helpers {
  Coop, Work, coordinator, give_out, hand_in, ids_in, place_order, prepare_statement, test_keys,
  with_server,
}

with scenarios, Keys, KeyChecks = test_keys()

test "a limit that's sent in the wrong place is refused, and changes nothing" {
  with_server(() => {
    coop = Coop(3, has_one_maker: true)
    coop.inspect(coop.honey, coop.tables + coop.chairs)
    chairs = Work { kind: "chair", workshop_ids: [coop.bo.id] }
    late = give_out(place_order(2).int_at("id"), chairs).int_at("assignments.0.id")
    chair = ids_in(coop.bo.client.get("/pieces"))[0]

    before = coordinator().get("/pieces").body
    (path, body) = each(
      (Text("/orders/1/releases?at_most=1"), `{}`),
      ("/assignments/{late}/withdrawal?piece_ids={chair}", `{}`),
      ("/workshops/{coop.ann.id}/statements", `{"order_id":1}`),
    )
    expect coordinator().post(path, body).status() == 400
    expect coordinator().get("/pieces").body == before

    expect coop.release(`{"at_most":1}`).int_at("sets.size") == 1
    expect prepare_statement(coop.ann).int_at("total") == 5_400_000
  })
}

test "stray input is refused after the caller, and before a row is looked for" {
  with_server(() => {
    coop = Coop(1)
    coop.inspect(coop.honey, coop.chairs)
    path = "/statements/{prepare_statement(coop.bo).int_at("id")}/cancellation"
    clients = [anonymous(), coop.bo.client, coop.inspector, coordinator()]
    expect clients.map(client => client.post("{path}?x=1", "").status()) == [401, 403, 403, 400]
    expect coordinator().post("/statements/999/cancellation", `{"x": 1}`).status() == 400
    expect coordinator().post("{path}?", "").status() == 200
  })
}

test "a write that takes no input accepts an empty object, however it's labeled, or no body" {
  with_server(() => {
    coop = Coop(1)
    coop.inspect(coop.honey, coop.tables)
    (body, body_type) = (each("", `{}`, "\{ }\n"), each(scenarios.BodyType.json, :form))
    for path in ["/workshops/2/statements", "/accounts/2/token"] {
      expect coordinator().post(path, body, body_type).status() == 201
    }
  })
}

test "a read ignores a query parameter that it doesn't take" {
  with_server(() => {
    _ = Coop(1)
    path = each("/pieces", "/orders/1", "/workshops/2/earnings")
    expect coordinator().get("{path}?at_most=1").body == coordinator().get(path).body
  })
}

test "a field that isn't taken is refused inside a list too" {
  with_server(() => {
    coop = Coop(1)
    expect place_order(1, `[{"kind":"stool","per_set":1,"rate":7}]`).status() == 400

    id = hand_in(coop.ann.client, coop.tables, coop.honey).int_at("id")
    verdicts = `{"rework":[{"piece_id":1,"reason":"loose joint","due_on":"2027-05-01"}]}`
    expect coop.inspector.post("/deliveries/{id}/inspection", verdicts).status() == 400
  })
}
