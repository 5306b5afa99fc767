import keys { KeyChecks }
import tasks
import server/scenarios { Reply, wait }
import ./helpers {
  Coop, chair_rate, coordinator, correct, earnings, give_out, hand_in, ids_in, is_refused, judge,
  pay, place_order, prepare_statement, sign_up, test_keys, with_server, withdraw_pieces,
  withdraw_rest, write_off_pieces,
}
import ./model

with scenarios, Keys, KeyChecks = test_keys()

test "an order's chairs are divided in whole sets, and each workshop sees its own" {
  with_server(() => {
    (ann, bo) = (sign_up("ann", "workshop"), sign_up("bo", "workshop"))
    order = place_order(3).int_at("id")
    given = give_out(order, helpers.Work { kind: "chair", workshop_ids: [ann.id, bo.id] })
    expect given.int_at("assignments.0.quantity") == 12
    expect given.int_at("assignments.1.quantity") == 6

    expect ids_in(bo.client.get("/assignments")) == [given.int_at("assignments.1.id")]
    expect ids_in(bo.client.get("/pieces?status=assigned")).size == 6
    expect ids_in(bo.client.get("/pieces?workshop_id={ann.id}")).is_empty()
    expect ids_in(coordinator().get("/pieces?order_id={order}")).size == 18
    expect sign_up("ika", "inspector").client.get("/assignments").status() == 403
  })
}

test "assignments are listed by workshop, by order or by both" {
  with_server(() => {
    (ann, other) = (Coop(1).ann.id, place_order(1).int_at("id"))
    expect give_out(other, helpers.Work { kind: "chair", workshop_ids: [ann] }).status() == 201

    expect ids_in(coordinator().get("/assignments?workshop_id={ann}")) == [1, 3]
    expect ids_in(coordinator().get("/assignments?order_id=1")) == [1, 2]
    expect ids_in(coordinator().get("/assignments?workshop_id={ann}&order_id=1")) == [1]
    unknown = coordinator().get("/assignments?order_id=999")
    expect unknown.status() == 200 and ids_in(unknown).is_empty()
  })
}

test "more than was ordered is only given out as extra, even by two requests at once" {
  with_server(() => {
    order = place_order(2).int_at("id")
    tables = helpers.Work { kind: "table", workshop_ids: [sign_up("ann", "workshop").id] }
    expect tasks.map_index(2, _ => give_out(order, tables).status()).sorted() == [201, 409]

    one_more = helpers.Work { ..copy tables, quantity: 1 }
    expect give_out(order, one_more).text_at("code") == "over_ordered"
    expect give_out(order, helpers.Work { ..one_more, is_extra: true }).status() == 201
    expect ids_in(coordinator().get("/pieces")).size == 3
  })
}

test "work has to be one of the order's parts, and go to workshops" {
  with_server(() => {
    (ann, ika) = (sign_up("ann", "workshop").id, sign_up("ika", "inspector").id)
    order = place_order(2).int_at("id")
    expect give_out(order, helpers.Work { kind: "bench", workshop_ids: [ann] }).status() == 400
    wrong: List<List<Int>> = [[], [ann, ann], [ann, ika], [99]]
    for workshop_ids in wrong {
      expect give_out(order, helpers.Work { kind: "table", workshop_ids }).status() == 400
    }
  })
}

test "a kind is given out whatever its capitals and spaces, and shows the order's spelling" {
  with_server(() => {
    ann = sign_up("ann", "workshop")
    order = place_order(1, `[{"kind":"Chair ","per_set":6}]`).int_at("id")
    two = helpers.Work { kind: "chair", workshop_ids: [ann.id], quantity: 2 }
    rest = helpers.Work { kind: "Chair", workshop_ids: [ann.id] }
    for work in [two, helpers.Work { ..copy two, kind: " CHAIR" }, rest] {
      given = give_out(order, work)
      expect given.status() == 201 and given.int_at("assignments.0.quantity") == 2
      expect given.text_at("assignments.0.kind") == "Chair "
    }

    expect ann.client.get("/pieces").body.count(`"kind":"Chair "`) == 6
    one = helpers.Work { ..copy two, quantity: 1 }
    expect give_out(order, one).text_at("code") == "over_ordered"
    expect give_out(order, helpers.Work { ..one, kind: "chairs" }).status() == 400
  })
}

// Some differ only in case, in the spaces around them or in how an accent was typed.
const spellings: List<Text> = [
  "chair",
  "Chair ",
  "\u{a0}CHAIR\t",
  "chairs",
  "ch air",
  "étagère",
  "E\u{301}TAGE\u{300}RE",
  "etagere",
  "Fußbank",
  "FUSSBANK",
]

fn parts_named(kinds: [Text]) -> Text {
  json.encode(kinds.map(kind => model.Part { kind, per_set: 1 }))
}

test "work is for one of an order's parts just when the order would count the two as one kind" {
  with_server(() => {
    (ann, listed) = (sign_up("ann", "workshop").id, each(spellings))
    order = place_order(1, parts_named(["table", listed])).int_at("id")
    for kind in spellings {
      is_one_kind = place_order(1, parts_named([listed, kind])).status() == 400
      given =
        give_out(order, helpers.Work { kind, workshop_ids: [ann], quantity: 1, is_extra: true })
      expect given.status() == if is_one_kind { 201 } else { 400 }
      if is_one_kind { expect given.text_at("assignments.0.kind") == listed }
    }
  })
}

test "a null quantity is refused, and gives out nothing" {
  with_server(() => {
    (ann, order) = (sign_up("ann", "workshop").id, place_order(1).int_at("id"))
    path = "/orders/{order}/assignments"
    work = `"kind":"chair","rate":150000,"due_on":"2027-05-01","workshop_ids":` + "[{ann}]"
    expect coordinator().post(path, "\{{work},\"quantity\":null}").status() == 400
    expect ids_in(coordinator().get("/pieces")).is_empty()
    expect coordinator().post(path, "\{{work}}").int_at("assignments.0.quantity") == 6
  })
}

test "each assignment of a request shows the batches that it names, and its pieces don't" {
  with_server(() => {
    coop = Coop(1)
    workshop_ids: List<Int> = [coop.ann.id, coop.bo.id]
    extra = helpers.Work { kind: "chair", workshop_ids, quantity: 12, is_extra: true }
    given = give_out(coop.order, extra.in_batches(coop.dark))
    for at, workshop in [coop.ann, coop.bo] {
      expect given.int_at("assignments.{at}.timber_batch_id") == coop.dark.timber
      expect given.int_at("assignments.{at}.finish_batch_id") == coop.dark.finish

      listed = workshop.client.get("/assignments")
      expect not listed.json_at("items.0").contains("batch")
      expect listed.json_at("items.1") == given.json_at("assignments.{at}")
      expect not workshop.client.get("/pieces").body.contains("batch")
    }

    expect not give_out(coop.order, extra).body.contains("batch")
  })
}

test "work names a batch of each kind or none, and named work is held to what was ordered" {
  with_server(() => {
    coop = Coop(1)  // Batch 1 is a timber, and 2 is a finish.
    path = "/orders/{coop.order}/assignments"
    work = `"kind":"chair","rate":1,"due_on":"2027-05-01","workshop_ids":[2],"quantity":1`
    for named in [
      `"timber_batch_id":1`,
      `"finish_batch_id":2`,
      `"timber_batch_id":null`,
      `"timber_batch_id":1,"finish_batch_id":null`,
      `"timber_batch_id":null,"finish_batch_id":2`,
      `"timber_batch_id":null,"finish_batch_id":null`,
      `"timber_batch_id":1,"finish_batch_id":1`,
      `"timber_batch_id":2,"finish_batch_id":2`,
      `"timber_batch_id":99,"finish_batch_id":2`,
      `"timber_batch_id":1,"finish_batch_id":99`,
    ] {
      expect coordinator().post(path, "\{{work},{named},\"is_extra\":true}").status() == 400
    }

    named = `"timber_batch_id":1,"finish_batch_id":2`
    expect coordinator().post(path, "\{{work},{named}}").text_at("code") == "over_ordered"
    expect ids_in(coordinator().get("/pieces")).size == 7
  })
}

test "extras have a limit too" {
  extra = Work {
    kind: "chair",
    workshop_ids: [2],
    rate: 1,
    due_on: Date { year: 2027, month: 5, day: 1 },
    quantity: 10,
    is_extra: true,
  }

  expect quantity_to_give(extra, 6, Given { of_kind: 6, in_all: 39_990 }) == 10
  expect quantity_to_give(extra, 6, Given { of_kind: 6, in_all: 39_991 }) fails error.Error {
    status: 409,
    ..,
  }
}

test "late work is withdrawn and given to another workshop, but not work that was handed in" {
  with_server(() => {
    coop = Coop(1)
    chairs = coop.chairs
    coop.inspect(coop.honey, chairs[..1], rework: chairs[1..2])
    _ = hand_in(coop.bo.client, chairs[2..3], coop.honey)

    assignment = ids_in(coop.bo.client.get("/assignments"))[0]
    for (id, status) in [
      (chairs[0], 409),
      (chairs[2], 409),
      (coop.tables[0], 404),
      (chairs[5], 200),
    ] {
      expect withdraw_pieces(assignment, [id]).status() == status
    }

    path = "/assignments/{assignment}/withdrawal"
    expect coordinator().post(path, `{"piece_ids":null}`).status() == 400
    rest = withdraw_rest(assignment)
    expect rest.json_at("piece_ids") == json.encode([chairs[1], chairs[3], chairs[4]])
    expect hand_in(coop.bo.client, chairs[1..2], coop.honey).status() == 409

    again = give_out(coop.order, helpers.Work { kind: "chair", workshop_ids: [coop.ann.id] })
    expect again.int_at("assignments.0.quantity") == 4
  })
}

test "the work of an order that's called off stands, and is paid for, until it's withdrawn" {
  with_server(() => {
    coop = Coop.without_work(1)
    chairs = coop.give(coop.bo, 6, "chair")
    coop.inspect(coop.honey, chairs[..2])
    before = coop.bo.client.get("/assignments").body
    expect coordinator().patch("/orders/{coop.order}", `{"sets":0}`).status() == 200
    expect coop.bo.client.get("/assignments").body == before
    coop.inspect(coop.honey, chairs[2..3])

    expect withdraw_rest(1).json_at("piece_ids") == json.encode(chairs[3..])
    again = withdraw_rest(1)
    expect again.status() == 200 and again.json_at("piece_ids") == "[]"
    expect coop.bo.client.get("/assignments").int_at("items.0.quantity") == 6
    expect is_refused(coop.release(), "order_complete")
    expect prepare_statement(coop.bo).int_at("total") == 450_000
  })
}

test "of a withdrawal and a delivery at once, one stands, and what was delivered is paid for" {
  with_server(() => {
    coop = Coop(1)
    [withdrawal, delivery] = simulate(only: [], () => tasks.map_index(2, i => {
      if i == 0 { withdraw_rest(2) } else { hand_in(coop.bo.client, coop.chairs, coop.honey) }
    })) else panic("there are two")

    withdrawn = ids_in(coop.bo.client.get("/pieces?status=withdrawn"))
    expect withdrawal.json_at("piece_ids") == json.encode(withdrawn)
    if delivery.status() == 201 {
      expect withdrawn.is_empty()
      expect judge(coop.inspector, delivery.int_at("id"), coop.chairs).status() == 201
      expect prepare_statement(coop.bo).int_at("total") == 6 * chair_rate
    } else {
      expect delivery.text_at("code") == "not_at_workshop" and withdrawn == coop.chairs
    }
  })
}

// ## Correcting a rate

// Order 1 is for two sets, and its chairs went out at 15,000 in one request. Ann has assignment 1
// and pieces 1 to 6, and Bo has assignment 2 and pieces 7 to 12.
fn chairs_at_wrong_rate() -> Coop {
  coop = Coop.without_work(2)
  chairs = helpers.Work { kind: "chair", workshop_ids: [coop.ann.id, coop.bo.id], rate: 15_000 }
  expect give_out(coop.order, chairs).status() == 201
  coop
}

fn accept_all_chairs(coop: Coop) {
  coop.inspect(coop.honey, [1, 2, 3, 4, 5, 6])
  coop.inspect(coop.honey, [7, 8, 9, 10, 11, 12])
}

fn is_one_line(reply: Reply, count: Int, rate: Int) -> Bool {
  ["lines.size", "lines.0.pieces", "lines.0.rate", "lines.0.amount", "total"].map(
    path => reply.int_at(path)
  ) == [1, count, rate, count * rate, count * rate]
}

test "a correction shows both rates, and leaves the request's other assignment as it was" {
  with_server(() => {
    coop = chairs_at_wrong_rate()
    before = coordinator().get("/assignments")
    reply = correct(1, 150_000)
    expect reply.status() == 200
    expect reply.body
      == before.json_at("items.0").replace(`"rate":15000,`, `"rate":150000,"first_rate":15000,`)
    expect coop.ann.client.get("/assignments").json_at("items") == "[{reply.body}]"

    other = coop.bo.client.get("/assignments")
    expect other.json_at("items.0") == before.json_at("items.1")
    expect other.int_at("items.0.rate") == 15_000 and not other.body.contains("first_rate")

    accept_all_chairs(coop)
    expect [coop.ann, coop.bo].map(maker => earnings(maker).int_at("total")) == [900_000, 90_000]
  })
}

test "pieces that were accepted before a correction are paid at the corrected rate" {
  with_server(() => {
    coop = chairs_at_wrong_rate()
    coop.inspect(coop.honey, [1, 2, 3, 4], rework: [5])
    expect earnings(coop.ann).int_at("total") == 60_000
    expect correct(1, 150_000).status() == 200
    expect is_one_line(earnings(coop.ann), 4, 150_000)

    coop.inspect(coop.honey, [5, 6])
    expect is_one_line(prepare_statement(coop.ann), 6, 150_000)
  })
}

test "a correction reaches pieces in a set or written off, and changes nothing of the order's" {
  with_server(() => {
    (coop, cy) = (chairs_at_wrong_rate(), sign_up("cy", "workshop"))
    top = helpers.Work { kind: "table", workshop_ids: [cy.id], quantity: 1, rate: 9_000_000 }
    expect give_out(1, top).status() == 201
    accept_all_chairs(coop)
    coop.inspect(coop.honey, [13])
    expect coop.release().int_at("sets.size") == 1
    expect write_off_pieces([12]).status() == 201

    paths = ["/pieces?order_id=1", "/orders/1/sets", "/orders/1/outlook"]
    before = paths.map(path => coordinator().get(path).body)
    for at, rate in [150_000, 140_000, 900_000] { expect correct(at + 1, rate).status() == 200 }
    expect [coop.ann, coop.bo, cy].map(maker => earnings(maker).int_at("total"))
      == [900_000, 840_000, 900_000]
    expect paths.map(path => coordinator().get(path).body) == before
  })
}

test "the first rate outlasts any corrections, and is only shown while it differs" {
  with_server(() => {
    _ = chairs_at_wrong_rate()
    before = coordinator().get("/assignments").json_at("items.0")
    expect correct(1, 15_000).body == before
    for rate in [150_000, 160_000, 160_000] {
      reply = correct(1, rate)
      expect reply.status() == 200
      expect reply.int_at("rate") == rate and reply.int_at("first_rate") == 15_000
    }

    expect correct(1, 15_000).body == before
    expect coordinator().get("/assignments").json_at("items.0") == before
  })
}

test "a correction takes a rate within the limits and nothing else, from a coordinator alone" {
  with_server(() => {
    coop = chairs_at_wrong_rate()
    before = coordinator().get("/assignments").body
    for body in [
      `{"rate":0}`,
      `{"rate":1000000001}`,
      `{"rate":1.5}`,
      `{"rate":null}`,
      `{}`,
      `{"rate":150000,"due_on":"2027-05-01"}`,
      `{"rate":150000,"first_rate":15000}`,
    ] {
      expect coordinator().patch("/assignments/1", body).status() == 400
    }

    for client in [coop.ann.client, coop.bo.client, coop.inspector] {
      expect client.patch("/assignments/1", `{"rate":150000}`).status() == 403
    }

    expect correct(999, 150_000).status() == 404
    expect coordinator().get("/assignments").body == before
    for rate in [1, 1_000_000_000] {
      reply = correct(1, rate)
      expect reply.status() == 200 and reply.int_at("rate") == rate
    }
  })
}

test "a statement reads as before after a correction, paid or not, and the next has the new rate" {
  with_server(() => {
    (coop, is_paid, rate) = (chairs_at_wrong_rate(), each(false, true), each(150_000, 1_500))
    coop.inspect(coop.honey, [1, 2])
    expect is_one_line(prepare_statement(coop.ann), 2, 15_000)
    if is_paid { expect pay(1, "BRI 1").status() == 201 }

    first = coop.ann.client.get("/statements/1").body
    coop.inspect(coop.honey, [3])
    expect correct(1, rate).status() == 200
    expect is_one_line(earnings(coop.ann), 1, rate)
    coop.inspect(coop.honey, [4, 5, 6])
    second = prepare_statement(coop.ann)
    expect is_one_line(second, 4, rate)

    // Now every piece is on a statement.
    expect correct(1, 7).int_at("rate") == 7
    expect coop.ann.client.get("/statements/1").body == first
    expect coop.ann.client.get("/statements/2").body == second.body
    expect earnings(coop.ann).body == `{"total":0,"lines":[]}`
    expect prepare_statement(coop.ann).text_at("code") == "nothing_to_pay"
  })
}

test "of a correction and a statement at once, the answers are as if one came first" {
  set_time_limit(5m)
  with_server(() => {
    coop = chairs_at_wrong_rate()
    coop.inspect(coop.honey, [1, 2, 3, 4])

    // The correction is tried at each point of the statement's transaction.
    delay = 1ms * each(0..60)
    (shown, statement) = tasks.all(
      () => {
        wait(delay)
        expect correct(1, 150_000).status() == 200
        earnings(coop.ann)
      },
      () => prepare_statement(coop.ann),
    )

    // Once the workshop has been shown the corrected pay, it can't get the old.
    if shown.int_at("total") == 0 {
      expect is_one_line(statement, 4, 15_000) or is_one_line(statement, 4, 150_000)
    } else {
      expect is_one_line(shown, 4, 150_000) and is_one_line(statement, 4, 150_000)
    }

    expect coop.ann.client.get("/statements/1").body == statement.body
  })
}

test "of two corrections at once, one stands, and both show the first rate" {
  with_server(() => {
    _ = chairs_at_wrong_rate()
    (one, other) = simulate(only: [], () => {
      tasks.all(() => correct(1, 150_000), () => correct(1, 160_000))
    })

    expect one.int_at("rate") == 150_000 and other.int_at("rate") == 160_000
    expect [one, other].all(reply => reply.int_at("first_rate") == 15_000)
    expect [one.body, other.body].has(coordinator().get("/assignments").json_at("items.0"))
  })
}

test "a correction that's repeated with its key doesn't undo a later one" {
  with_server(() => {
    _ = chairs_at_wrong_rate()
    client = coordinator().with_header("idempotency-key", "the slip")
    first = client.patch("/assignments/1", `{"rate":150000}`)
    expect correct(1, 160_000).status() == 200
    expect client.patch("/assignments/1", `{"rate":150000}`).body == first.body
    expect coordinator().get("/assignments").int_at("items.0.rate") == 160_000
  })
}
