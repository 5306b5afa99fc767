import keys { KeyChecks }
import tasks
import server/scenarios
import ./helpers {
  Coop, coordinator, give_out, hand_in, ids_in, place_order, sign_up, test_keys, with_server,
}

with scenarios, Keys, KeyChecks = test_keys()

test "an order's chairs are divided in whole sets, and each workshop sees its own" {
  with_server(() => {
    (ann, bo) = (sign_up("ann", "workshop"), sign_up("bo", "workshop"))
    order = place_order(3).int_at("id")
    given = give_out(order, helpers.Work { kind: "chair", workshop_ids: [ann.id, bo.id] })
    expect given.int_at("assignments.0.quantity") == 12
    expect given.int_at("assignments.1.quantity") == 6

    expect ids_in(bo.client.get("/assignments")) == [given.int_at("assignments.1.id")]
    expect ids_in(bo.client.get("/pieces?status=assigned")).size == 6
    expect ids_in(bo.client.get("/pieces?workshop_id={ann.id}")).is_empty()
    expect ids_in(coordinator().get("/pieces?order_id={order}")).size == 18
    expect sign_up("ika", "inspector").client.get("/assignments").status() == 403
  })
}

test "more than was ordered is only given out as extra, even by two requests at once" {
  with_server(() => {
    order = place_order(2).int_at("id")
    tables = helpers.Work { kind: "table", workshop_ids: [sign_up("ann", "workshop").id] }
    expect tasks.map_index(2, _ => give_out(order, tables).status()).sorted() == [201, 409]

    one_more = helpers.Work { ..copy tables, quantity: 1 }
    expect give_out(order, one_more).text_at("code") == "over_ordered"
    expect give_out(order, helpers.Work { ..one_more, is_extra: true }).status() == 201
    expect ids_in(coordinator().get("/pieces")).size == 3
  })
}

test "work has to be one of the order's parts, and go to workshops" {
  with_server(() => {
    (ann, ika) = (sign_up("ann", "workshop").id, sign_up("ika", "inspector").id)
    order = place_order(2).int_at("id")
    expect give_out(order, helpers.Work { kind: "bench", workshop_ids: [ann] }).status() == 400
    wrong: List<List<Int>> = [[], [ann, ann], [ann, ika], [99]]
    for workshop_ids in wrong {
      expect give_out(order, helpers.Work { kind: "table", workshop_ids }).status() == 400
    }
  })
}

test "a null quantity is refused, and gives out nothing" {
  with_server(() => {
    (ann, order) = (sign_up("ann", "workshop").id, place_order(1).int_at("id"))
    path = "/orders/{order}/assignments"
    work = `"kind":"chair","rate":150000,"due_on":"2027-05-01","workshop_ids":` + "[{ann}]"
    expect coordinator().post(path, "\{{work},\"quantity\":null}").status() == 400
    expect ids_in(coordinator().get("/pieces")).is_empty()
    expect coordinator().post(path, "\{{work}}").int_at("assignments.0.quantity") == 6
  })
}

test "each assignment of a request shows the batches that it names, and its pieces don't" {
  with_server(() => {
    coop = Coop(1)
    workshop_ids: List<Int> = [coop.ann.id, coop.bo.id]
    extra = helpers.Work { kind: "chair", workshop_ids, quantity: 12, is_extra: true }
    given = give_out(coop.order, extra.in_batches(coop.dark))
    for at, workshop in [coop.ann, coop.bo] {
      expect given.int_at("assignments.{at}.timber_batch_id") == coop.dark.timber
      expect given.int_at("assignments.{at}.finish_batch_id") == coop.dark.finish

      listed = workshop.client.get("/assignments")
      expect not listed.json_at("items.0").contains("batch")
      expect listed.json_at("items.1") == given.json_at("assignments.{at}")
      expect not workshop.client.get("/pieces").body.contains("batch")
    }

    expect not give_out(coop.order, extra).body.contains("batch")
  })
}

test "work names a batch of each kind or none, and named work is held to what was ordered" {
  with_server(() => {
    coop = Coop(1)  // Batch 1 is a timber, and 2 is a finish.
    path = "/orders/{coop.order}/assignments"
    work = `"kind":"chair","rate":1,"due_on":"2027-05-01","workshop_ids":[2],"quantity":1`
    for named in [
      `"timber_batch_id":1`,
      `"finish_batch_id":2`,
      `"timber_batch_id":null`,
      `"timber_batch_id":1,"finish_batch_id":null`,
      `"timber_batch_id":null,"finish_batch_id":2`,
      `"timber_batch_id":null,"finish_batch_id":null`,
      `"timber_batch_id":1,"finish_batch_id":1`,
      `"timber_batch_id":2,"finish_batch_id":2`,
      `"timber_batch_id":99,"finish_batch_id":2`,
      `"timber_batch_id":1,"finish_batch_id":99`,
    ] {
      expect coordinator().post(path, "\{{work},{named},\"is_extra\":true}").status() == 400
    }

    named = `"timber_batch_id":1,"finish_batch_id":2`
    expect coordinator().post(path, "\{{work},{named}}").text_at("code") == "over_ordered"
    expect ids_in(coordinator().get("/pieces")).size == 7
  })
}

test "extras have a limit too" {
  extra = Work {
    kind: "chair",
    workshop_ids: [2],
    rate: 1,
    due_on: Date { year: 2027, month: 5, day: 1 },
    quantity: 10,
    is_extra: true,
  }

  expect quantity_to_give(extra, 6, Given { of_kind: 6, in_all: 39_990 }) == 10
  expect quantity_to_give(extra, 6, Given { of_kind: 6, in_all: 39_991 }) fails error.Error {
    status: 409,
    ..,
  }
}

test "late work is withdrawn and given to another workshop, but not work that was handed in" {
  with_server(() => {
    coop = Coop(1)
    chairs = coop.chairs
    coop.inspect(coop.honey, chairs[..1], rework: chairs[1..2])
    _ = hand_in(coop.bo.client, chairs[2..3], coop.honey)

    path = "/assignments/{ids_in(coop.bo.client.get("/assignments"))[0]}/withdrawal"
    for (id, status) in [
      (chairs[0], 409),
      (chairs[2], 409),
      (coop.tables[0], 404),
      (chairs[5], 200),
    ] {
      expect coordinator().post(path, "\{\"piece_ids\":[{id}]}").status() == status
    }

    expect coordinator().post(path, `{"piece_ids":null}`).status() == 400
    rest = coordinator().post(path, `{}`)
    expect rest.json_at("piece_ids") == json.encode([chairs[1], chairs[3], chairs[4]])
    expect hand_in(coop.bo.client, chairs[1..2], coop.honey).status() == 409

    again = give_out(coop.order, helpers.Work { kind: "chair", workshop_ids: [coop.ann.id] })
    expect again.int_at("assignments.0.quantity") == 4
  })
}

test "of a withdrawal and a delivery at once, one stands, and what was delivered is paid for" {
  with_server(() => {
    coop = Coop(1)
    [withdrawal, delivery] = simulate(only: [], () => tasks.map_index(2, i => {
      if i == 0 {
        coordinator().post("/assignments/2/withdrawal", `{}`)
      } else {
        hand_in(coop.bo.client, coop.chairs, coop.honey)
      }
    })) else panic("there are two")

    withdrawn = ids_in(coop.bo.client.get("/pieces?status=withdrawn"))
    expect withdrawal.json_at("piece_ids") == json.encode(withdrawn)
    if delivery.status() == 201 {
      expect withdrawn.is_empty()
      expect helpers.judge(coop.inspector, delivery.int_at("id"), coop.chairs).status() == 201
      expect helpers.prepare_statement(coop.bo).int_at("total") == 6 * helpers.chair_rate
    } else {
      expect delivery.text_at("code") == "not_at_workshop" and withdrawn == coop.chairs
    }
  })
}
