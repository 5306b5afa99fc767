import keys { KeyChecks }
import server/scenarios
import ./helpers {
  Coop, Work, coordinator, give_out, ids_in, place_order, prepare_statement, test_keys, with_server,
}

with scenarios, Keys, KeyChecks = test_keys()

test "a limit that's sent in the wrong place is refused, and changes nothing" {
  with_server(() => {
    coop = Coop(3, has_one_maker: true)
    coop.inspect(coop.honey, coop.tables + coop.chairs)
    chairs = Work { kind: "chair", workshop_ids: [coop.bo.id] }
    late = give_out(place_order(2).int_at("id"), chairs).int_at("assignments.0.id")
    chair = ids_in(coop.bo.client.get("/pieces"))[0]

    before = coordinator().get("/pieces").body
    (path, body) = each(
      (Text("/orders/1/releases?at_most=1"), `{}`),
      ("/assignments/{late}/withdrawal?piece_ids={chair}", `{}`),
      ("/workshops/{coop.ann.id}/statements", `{"order_id":1}`),
    )
    expect coordinator().post(path, body).status() == 400
    expect coordinator().get("/pieces").body == before

    expect coop.release(`{"at_most":1}`).int_at("sets.size") == 1
    expect prepare_statement(coop.ann).int_at("total") == 5_400_000
  })
}
