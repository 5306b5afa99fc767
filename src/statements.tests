import keys { KeyChecks }
import tasks
import server/scenarios { wait }
import ./helpers {
  Coop, Work, cancel_statement, chair_rate, coordinator, correct, earnings, give_out, hand_in,
  ids_in, is_refused, judge, pay, prepare_statement, record_reversal, sign_up, table_rate,
  test_keys, with_server, write_off_pieces,
}

with scenarios, Keys, KeyChecks = test_keys()

test "a piece is paid for once, when it's accepted, however often it was reworked" {
  with_server(() => {
    coop = Coop(1)
    (chairs, stubborn) = (coop.chairs, coop.chairs[4..5])
    coop.inspect(coop.honey, chairs[..4], rework: stubborn)
    _ = hand_in(coop.bo.client, chairs[5..], coop.honey)
    first = prepare_statement(coop.bo)
    expect first.int_at("total") == 4 * chair_rate

    for _ in 0..3 { coop.inspect(coop.honey, [], rework: stubborn) }
    expect prepare_statement(coop.bo).text_at("code") == "nothing_to_pay"

    coop.inspect(coop.dark, stubborn)
    expect earnings(coop.bo).int_at("total") == chair_rate
    second = prepare_statement(coop.bo)
    expect second.int_at("total") == chair_rate
    expect ids_in(coop.bo.client.get("/pieces?statement_id={second.int_at("id")}")) == stubborn
    expect coop.bo.client.get("/statements/{first.int_at("id")}").body == first.body
  })
}

test "a workshop is paid at each assignment's rate, though the rest of its sets is late" {
  with_server(() => {
    coop = Coop(2)
    extra = helpers.Work {
      kind: "chair",
      workshop_ids: [coop.ann.id],
      quantity: 3,
      rate: 7,
      is_extra: true,
    }

    _ = give_out(coop.order, extra)
    coop.inspect(coop.honey, ids_in(coop.ann.client.get("/pieces")))
    expect coop.release().text_at("code") == "no_complete_set"

    statement = prepare_statement(coop.ann)
    expect statement.int_at("total") == 2 * table_rate + 21
    expect statement.int_at("lines.1.pieces") == 3 and statement.int_at("lines.1.amount") == 21

    expect coop.bo.client.get("/statements/{statement.int_at("id")}").status() == 404
    expect coop.bo.client.get("/workshops/{coop.ann.id}/earnings").status() == 404
    expect coop.inspector.get("/statements").status() == 403
  })
}

test "only a workshop has earnings and statements, or is given work" {
  with_server(() => {
    (coop, joko) = (Coop.without_work(1), sign_up("joko", "inspector"))
    for id in [joko.id, 1, 999] {
      expect coordinator().get("/workshops/{id}/earnings").status() == 404
      expect coordinator().post("/workshops/{id}/statements", "").status() == 404
    }

    expect is_refused(prepare_statement(coop.ann), "nothing_to_pay")
    given = give_out(coop.order, Work { kind: "table", workshop_ids: [coop.ann.id, joko.id] })
    expect given.status() == 400 and given.text_at("code") == "not_a_workshop"
  })
}

test "coordinators who act at the same time prepare one statement, and pay it once" {
  with_server(() => {
    coop = Coop(1)
    coop.inspect(coop.honey, coop.chairs)
    expect tasks.map_index(3, _ => prepare_statement(coop.bo).status()).sorted() == [201, 409, 409]

    [id] = ids_in(coordinator().get("/statements?is_paid=false")) else panic("there's one")
    expect tasks.map_index(2, _ => pay(id, "BRI 1").status()).sorted() == [201, 409]
    expect coop.bo.client.get("/statements?is_paid=true").text_at("items.0.payment_reference")
      == "BRI 1"
  })
}

test "whatever fails, a retry finds the one statement" {
  set_time_limit(5m)
  with_server(() => {
    coop = Coop(1)
    coop.inspect(coop.honey, coop.chairs)
    client = coordinator().with_header("idempotency-key", "week 9")
    path = "/workshops/{coop.bo.id}/statements"
    _ = simulate(() => client.post(path, ""))
    expect client.post(path, "").int_at("total") == 6 * chair_rate
    expect ids_in(coop.bo.client.get("/statements")).size == 1
  })
}

test "a piece that's accepted while a statement is prepared is on that one or the next" {
  with_server(() => {
    coop = Coop(1)
    coop.inspect(coop.honey, coop.chairs[..2])
    id = hand_in(coop.bo.client, coop.chairs[2..], coop.honey).int_at("id")
    [inspection, statement] = simulate(only: [], () => tasks.map_index(2, i => {
      if i == 0 { judge(coop.inspector, id, coop.chairs[2..]) } else { prepare_statement(coop.bo) }
    })) else panic("there are two")

    expect inspection.status() == 201
    owed = earnings(coop.bo).int_at("total")
    expect [(2 * chair_rate, 4 * chair_rate), (6 * chair_rate, 0)].has(
      (statement.int_at("total"), owed)
    )
  })
}

// ## Reversing a payment

// Statement 1 is Ann's, for a table.
fn one_statement() -> Coop {
  coop = Coop(1)
  coop.inspect(coop.honey, coop.tables)
  expect prepare_statement(coop.ann).int_at("id") == 1
  coop
}

test "a payment on the wrong statement is reversed, and the right one can then be recorded" {
  with_server(() => {
    ann = one_statement().ann
    paid_at = pay(1, "BRI 1").text_at("paid_at")
    expect not ann.client.get("/statements/1").body.contains("reversed_payments")
    for other in ["BRI 2", "bri 1", "BRI 1 "] {
      expect is_refused(record_reversal(1, other), "no_such_payment")
    }

    wait(1h)
    reply = record_reversal(1, "BRI 1", "X's transfer")
    expect reply.status() == 200 and reply.body == ann.client.get("/statements/1").body
    expect reply.int_at("total") == 900_000 and reply.int_at("reversed_payments.size") == 1
    expect reply.body.count("paid_at") == 1 and not reply.body.contains("payment_reference")
    expect ["reference", "paid_at", "reason"].map(
      name => reply.text_at("reversed_payments.0.{name}")
    ) == ["BRI 1", paid_at, "X's transfer"]
    expect reply.is_time_near("reversed_payments.0.reversed_at", 0s)

    expect ids_in(ann.client.get("/statements?is_paid=false")) == [1]
    expect ids_in(ann.client.get("/pieces?statement_id=1")) == [1]
    expect earnings(ann).int_at("total") == 0

    expect pay(1, "BRI 2").status() == 201
    expect is_refused(record_reversal(1, "BRI 1"), "no_such_payment")
    shown = ann.client.get("/statements/1")
    expect shown.text_at("payment_reference") == "BRI 2"
    expect shown.json_at("reversed_payments") == reply.json_at("reversed_payments")
  })
}

test "a reversal needs a statement that's paid, and a reason of up to 300 characters" {
  with_server(() => {
    _ = one_statement()
    expect record_reversal(999, "BRI 1").status() == 404
    expect is_refused(record_reversal(1, "BRI 1"), "no_such_payment")

    expect pay(1, "BRI 1").status() == 201
    expect coordinator().post("/statements/1/reversal", `{"reference":"BRI 1"}`).status() == 400
    for reason in ["", " ", "é".repeat(301)] {
      expect record_reversal(1, "BRI 1", reason).status() == 400
    }

    expect record_reversal(1, "BRI 1", "é".repeat(300)).status() == 200
  })
}

test "a reversal that's repeated with its key doesn't take back a later payment" {
  with_server(() => {
    _ = one_statement()
    client = coordinator().with_header("idempotency-key", "the slip")
    body = `{"reference":"BRI 1","reason":"too early"}`
    for _ in 0..2 {
      expect pay(1, "BRI 1").status() == 201
      expect client.post("/statements/1/reversal", body).int_at("reversed_payments.size") == 1
    }

    expect ids_in(coordinator().get("/statements?is_paid=true")) == [1]
  })
}

test "of two reversals and a payment at once, one reversal stands, and no payment is lost" {
  with_server(() => {
    _ = one_statement()
    expect pay(1, "BRI 1").status() == 201
    [one, other, payment] = simulate(only: [], () => tasks.map_index(3, i => {
      if i < 2 { record_reversal(1, "BRI 1") } else { pay(1, "BRI 2") }
    })) else panic("there are three")

    expect [one.status(), other.status()].sorted() == [200, 409]
    shown = json.decode<Payments>(coordinator().get("/statements/1").body)
    [reversed] = shown.reversed_payments else panic("there's one")
    expect reversed.reference == "BRI 1"
    if payment.status() == 201 {
      expect shown.payment_reference == some("BRI 2")
      expect shown.paid_at is some(paid_at) and paid_at >= reversed.reversed_at
    } else {
      expect is_refused(payment, "already_paid") and shown.payment_reference is none
    }
  })
}

data Payments is Json {
  paid_at: Moment?,
  payment_reference: Text?,
  reversed_payments: List<ReversedPayment>,
}

// ## Canceling a statement

test "a canceled statement reads as it was prepared, and its pieces are paid at the corrected rate" {
  with_server(() => {
    coop = Coop(2)
    ann = coop.ann
    coop.inspect(coop.honey, coop.tables)
    expect correct(1, 9_000_000).status() == 200
    first = prepare_statement(ann)
    expect correct(1, 900_000).status() == 200
    expect ann.client.get("/statements/1").int_at("total") == 18_000_000

    reply = cancel_statement(1)
    expect reply.status() == 200 and reply.is_time_near("canceled_at", 0s)
    expect reply.body.replace(",\"canceled_at\":{reply.json_at("canceled_at")}", "") == first.body
    expect reply.json_at("lines")
      == `[{"assignment_id":1,"order_id":1,"kind":"table","pieces":2,"rate":9000000,"amount":18000000}]`
    expect earnings(ann).int_at("total") == 1_800_000
    expect prepare_statement(ann).int_at("total") == 1_800_000

    expect is_refused(pay(1, "BRI 1"), "canceled")
    expect is_refused(cancel_statement(1), "canceled")
    expect is_refused(record_reversal(1, "BRI 1"), "no_such_payment")
    for client in [ann.client, coordinator()] {
      expect client.get("/statements/1").body == reply.body
      expect ids_in(client.get("/pieces?statement_id=1")).is_empty()
      expect ids_in(client.get("/statements")) == [1, 2]
      expect ids_in(client.get("/statements?is_paid=false")) == [2]
      expect ids_in(client.get("/statements?is_paid=true")).is_empty()
    }

    expect coop.bo.client.get("/statements/1").status() == 404
    expect cancel_statement(999).status() == 404
  })
}

test "a paid statement is only canceled after a reversal, and its set and write-off stand" {
  with_server(() => {
    coop = Coop(1)
    coop.inspect(coop.honey, coop.tables)
    coop.inspect(coop.honey, coop.chairs)
    expect write_off_pieces(coop.chairs[..1]).status() == 201
    again = Work { kind: "chair", workshop_ids: [coop.bo.id], rate: chair_rate }
    expect give_out(coop.order, again).status() == 201
    coop.inspect(coop.honey, [8])
    expect coop.release().status() == 201
    expect prepare_statement(coop.ann).int_at("total") == 900_000

    paths = ["/pieces", "/orders/1/sets", "/statements/1"]
    before = paths.map(path => coordinator().get(path).body)
    expect prepare_statement(coop.bo).int_at("total") == 1_050_000
    expect pay(2, "BRI 3").status() == 201
    expect is_refused(cancel_statement(2), "already_paid")

    reversed = record_reversal(2, "BRI 3").json_at("reversed_payments")
    reply = cancel_statement(2)
    expect reply.status() == 200 and reply.json_at("reversed_payments") == reversed
    expect earnings(coop.bo).int_at("total") == 1_050_000
    expect paths.map(path => coordinator().get(path).body) == before
  })
}

test "of a payment and two cancellations at once, just one stands" {
  with_server(() => {
    ann = one_statement().ann
    replies = simulate(only: [], () => {
      tasks.map_index(3, i => if i == 0 { pay(1, "BRI 1") } else { cancel_statement(1) })
    })

    is_paid = replies[0].status() == 201
    code = if is_paid { "already_paid" } else { "canceled" }
    expect replies.count(reply => reply.status() < 300) == 1
    expect replies.count(reply => is_refused(reply, code)) == 2

    shown = ann.client.get("/statements/1").body
    expect shown.contains("paid_at") == is_paid and shown.contains("canceled_at") != is_paid
    expect earnings(ann).int_at("total") == if is_paid { 0 } else { table_rate }
  })
}

test "of a cancellation and a statement at once, the answers are as if one came first" {
  set_time_limit(5m)
  with_server(() => {
    coop = Coop(1)
    coop.inspect(coop.honey, coop.chairs[..4])
    expect prepare_statement(coop.bo).status() == 201
    coop.inspect(coop.honey, coop.chairs[4..])

    // The statement is begun at each point of the cancellation's transaction, and just before it.
    lead = each(-10..40)
    (shown, next) = tasks.all(
      () => {
        wait(1ms * max(-lead, 0))
        expect cancel_statement(1).status() == 200
        earnings(coop.bo).int_at("total")
      },
      () => {
        wait(1ms * max(lead, 0))
        prepare_statement(coop.bo).int_at("total")
      },
    )

    // In chairs: what the workshop was shown, what's on the statement, and what's left. Once it has
    // been shown all six as earned, the statement can't have just two.
    chairs = (shown / chair_rate, next / chair_rate, earnings(coop.bo).int_at("total") / chair_rate)
    expect [(4, 2, 4), (6, 6, 0), (0, 6, 0)].has(chairs)
  })
}

test "a release, a write-off and a cancellation of the same pieces at once all stand" {
  with_server(() => {
    coop = Coop(2, has_one_maker: true)
    coop.inspect(coop.honey, coop.tables[..1] + coop.chairs[..7])
    total = prepare_statement(coop.ann).int_at("total")
    statuses = simulate(only: [], () => tasks.map_index(3, i => match i {
      0 => coop.release().status()
      1 => write_off_pieces(coop.chairs[6..7]).status()
      else => cancel_statement(1).status()
    }))

    expect statuses == [201, 201, 200] and earnings(coop.ann).int_at("total") == total
    pieces = coop.ann.client.get("/pieces").body
    expect ["set_number", "write_off_reason", "statement_id"].map(name => pieces.count(name))
      == [7, 1, 0]
  })
}
