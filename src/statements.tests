import keys { KeyChecks }
import tasks
import server/scenarios
import ./helpers {
  Coop, chair_rate, coordinator, give_out, hand_in, ids_in, prepare_statement, table_rate,
  test_keys, with_server,
}

with scenarios, Keys, KeyChecks = test_keys()

test "a piece is paid for once, when it's accepted, however often it was reworked" {
  with_server(() => {
    coop = Coop(1)
    (chairs, stubborn) = (coop.chairs, coop.chairs[4..5])
    coop.inspect(coop.honey, chairs[..4], rework: stubborn)
    _ = hand_in(coop.bo.client, chairs[5..], coop.honey)
    first = prepare_statement(coop.bo)
    expect first.int_at("total") == 4 * chair_rate

    for _ in 0..3 { coop.inspect(coop.honey, [], rework: stubborn) }
    expect prepare_statement(coop.bo).text_at("code") == "nothing_to_pay"

    coop.inspect(coop.dark, stubborn)
    expect coop.bo.client.get("/workshops/{coop.bo.id}/earnings").int_at("total") == chair_rate
    second = prepare_statement(coop.bo)
    expect second.int_at("total") == chair_rate
    expect ids_in(coop.bo.client.get("/pieces?statement_id={second.int_at("id")}")) == stubborn
    expect coop.bo.client.get("/statements/{first.int_at("id")}").body == first.body
  })
}

test "a workshop is paid at each assignment's rate, though the rest of its sets is late" {
  with_server(() => {
    coop = Coop(2)
    extra = helpers.Work {
      kind: "chair",
      workshop_ids: [coop.ann.id],
      quantity: 3,
      rate: 7,
      is_extra: true,
    }

    _ = give_out(coop.order, extra)
    coop.inspect(coop.honey, ids_in(coop.ann.client.get("/pieces")))
    expect coop.release().text_at("code") == "no_complete_set"

    statement = prepare_statement(coop.ann)
    expect statement.int_at("total") == 2 * table_rate + 21
    expect statement.int_at("lines.1.pieces") == 3 and statement.int_at("lines.1.amount") == 21

    expect coop.bo.client.get("/statements/{statement.int_at("id")}").status() == 404
    expect coop.bo.client.get("/workshops/{coop.ann.id}/earnings").status() == 404
    expect coop.inspector.get("/statements").status() == 403
  })
}

test "coordinators who act at the same time prepare one statement, and pay it once" {
  with_server(() => {
    coop = Coop(1)
    coop.inspect(coop.honey, coop.chairs)
    expect tasks.map_index(3, _ => prepare_statement(coop.bo).status()).sorted() == [201, 409, 409]

    [id] = ids_in(coordinator().get("/statements?is_paid=false")) else panic("there's one")
    pay = "/statements/{id}/payment"
    statuses = tasks.map_index(2, _ => coordinator().post(pay, `{"reference":"BRI 1"}`).status())
    expect statuses.sorted() == [201, 409]
    expect coop.bo.client.get("/statements?is_paid=true").text_at("items.0.payment_reference")
      == "BRI 1"
  })
}

test "whatever fails, a retry finds the one statement" {
  set_time_limit(5m)
  with_server(() => {
    coop = Coop(1)
    coop.inspect(coop.honey, coop.chairs)
    client = coordinator().with_header("idempotency-key", "week 9")
    path = "/workshops/{coop.bo.id}/statements"
    _ = simulate(() => client.post(path, ""))
    expect client.post(path, "").int_at("total") == 6 * chair_rate
    expect ids_in(coop.bo.client.get("/statements")).size == 1
  })
}

test "a piece that's accepted while a statement is prepared is on that one or the next" {
  with_server(() => {
    coop = Coop(1)
    coop.inspect(coop.honey, coop.chairs[..2])
    id = hand_in(coop.bo.client, coop.chairs[2..], coop.honey).int_at("id")
    [inspection, statement] = simulate(only: [], () => tasks.map_index(2, i => {
      if i == 0 {
        helpers.judge(coop.inspector, id, coop.chairs[2..])
      } else {
        prepare_statement(coop.bo)
      }
    })) else panic("there are two")

    expect inspection.status() == 201
    owed = coop.bo.client.get("/workshops/{coop.bo.id}/earnings").int_at("total")
    expect [(2 * chair_rate, 4 * chair_rate), (6 * chair_rate, 0)].has(
      (statement.int_at("total"), owed)
    )
  })
}
