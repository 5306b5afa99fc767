import keys { KeyChecks }
import tasks
import server/scenarios
import ./helpers {
  Coop, Pair, Work, coordinator, give_out, hand_in, ids_in, is_refused, judge, place_order, sign_up,
  test_keys, with_server, withdraw_pieces, write_off_pieces,
}

with scenarios, Keys, KeyChecks = test_keys()

fn ask(order_id: Int = 1) -> Outlook {
  json.decode_strict<Outlook>(coordinator().get("/orders/{order_id}/outlook").body)
}

fn supply(batches: Pair, kind: Str, in_stock: Size, coming: Size) -> Supply {
  Supply { lot: format.Flat(batches.lot()), kind, in_stock, coming }
}

fn needed(count: Size, kind: Str, batches: Pair?) -> Needed {
  Needed { lot: lots.shown(batches.map(pair => pair.lot())), kind, count }
}

test "a new order has to be made whole, and only the coordinator is shown that" {
  with_server(() => {
    coop = Coop.without_work(3)
    expect coordinator().get("/orders/1/outlook").body
      == `{"pieces":[],"undecided":[],"sets_expected":0,`
        + `"to_give_out":[{"kind":"table","count":3},{"kind":"chair","count":18}]}`

    for client in [coop.ann.client, coop.inspector] {
      for id in [1, 999] { expect client.get("/orders/{id}/outlook").status() == 403 }
    }

    expect coordinator().get("/orders/999/outlook").status() == 404
  })
}

test "the outlook follows named and undecided work through deliveries and rework" {
  with_server(() => {
    (coop, cy) = (Coop.without_work(3), sign_up("cy", "workshop"))
    tables = `"kind":"table","rate":1,"due_on":"2027-05-01","workshop_ids":` + "[{coop.ann.id}]"
    for named in [
      `"timber_batch_id":1`,
      `"timber_batch_id":null,"finish_batch_id":null`,
      `"timber_batch_id":2,"finish_batch_id":1`,  // Batch 1 is a timber, and 2 is a finish.
    ] {
      expect coordinator().post("/orders/1/assignments", "\{{tables},{named}}").status() == 400
    }

    expect ids_in(coordinator().get("/pieces")).is_empty()
    _ = coop.give(coop.ann, 3, "table", coop.honey)
    chairs = Work { kind: "chair", workshop_ids: [coop.bo.id, cy.id], quantity: 12 }
    expect give_out(1, chairs.in_batches(coop.honey)).status() == 201
    own = coop.bo.client.get("/assignments")
    expect own.int_at("items.0.timber_batch_id") == coop.honey.timber
    expect own.int_at("items.0.finish_batch_id") == coop.honey.finish
    expect not coop.bo.client.get("/pieces").body.contains("batch")

    var shown = Outlook {
      pieces: [supply(coop.honey, "table", 0, 3), supply(coop.honey, "chair", 0, 12)],
      undecided: [],
      sets_expected: 2,
      to_give_out: [needed(6, "chair", coop.honey)],
    }

    expect ask() == shown

    // Bo delivers its six chairs, and one goes back.
    first = ids_in(coop.bo.client.get("/pieces"))
    for client in [coop.bo.client, coordinator()] {
      refused = hand_in(client, first, coop.pale)
      expect is_refused(refused, "wrong_batches")
    }

    expect hand_in(cy.client, first, coop.pale).status() == 404
    delivery = hand_in(coop.bo.client, first, coop.honey)
    expect delivery.status() == 201
    reworked = first[5..]
    expect judge(coordinator(), delivery.int_at("id"), first[..5], reworked).status() == 201
    expect hand_in(coop.bo.client, reworked, coop.dark).text_at("code") == "wrong_batches"
    expect ids_in(coop.bo.client.get("/pieces?status=rework")) == reworked
    shown.pieces[1] = supply(coop.honey, "chair", 5, 7)
    expect ask() == shown

    // The last six go out with no batches.
    last = coop.give(coop.bo, 6, "chair")
    shown.undecided = [Undecided { kind: "chair", count: 6 }]
    expect ask() == shown
    expect hand_in(coop.bo.client, last + reworked, coop.pale).text_at("code") == "wrong_batches"
    expect ids_in(coop.bo.client.get("/pieces?status=delivered")).is_empty() and ask() == shown

    unnamed = hand_in(coop.bo.client, last, coop.pale)
    expect unnamed.status() == 201
    shown.pieces.push(supply(coop.pale, "chair", 0, 6))
    shown.undecided = []
    shown.to_give_out = [needed(1, "table", coop.pale)]
    expect ask() == shown

    expect judge(coordinator(), unnamed.int_at("id"), last[..4], last[4..]).status() == 201
    shown.pieces[2] = supply(coop.pale, "chair", 4, 0)
    shown.undecided = [Undecided { kind: "chair", count: 2 }]
    shown.to_give_out.push(needed(2, "chair", coop.pale))
    expect ask() == shown
  })
}

test "the nearest sets are completed first, and their lines go by their batches" {
  with_server(() => {
    coop = Coop.without_work(4)
    coop.inspect(coop.pale, coop.give(coop.ann, 6, "chair"))
    coop.inspect(coop.dark, coop.give(coop.ann, 6, "chair"))
    coop.inspect(coop.honey, coop.give(coop.ann, 1, "table"))
    var shown = Outlook {
      pieces: [
        supply(coop.honey, "table", 1, 0),
        supply(coop.dark, "chair", 6, 0),
        supply(coop.pale, "chair", 6, 0),
      ],
      undecided: [],
      sets_expected: 0,
      to_give_out: [
        needed(6, "chair", coop.honey),
        needed(1, "table", coop.dark),
        needed(1, "table", coop.pale),
        needed(1, "table", none),
        needed(6, "chair", none),
      ],
    }

    expect ask() == shown

    expect coordinator().patch("/orders/1", `{"sets":1}`).status() == 200
    shown.to_give_out = [needed(1, "table", coop.dark)]
    expect ask() == shown

    expect coordinator().patch("/orders/1", `{"sets":0}`).status() == 200
    shown.to_give_out = []
    expect ask() == shown
  })
}

test "a set whose last chair is coming is expected, and is still a shortage" {
  with_server(() => {
    coop = Coop.without_work(1)
    coop.inspect(coop.honey, coop.give(coop.ann, 1, "table") + coop.give(coop.ann, 5, "chair"))
    _ = coop.give(coop.ann, 1, "chair", coop.honey)
    _ = coop.give(coop.ann, 1, "chair", is_extra: true)
    _ = coop.give(coop.ann, 1, "chair", coop.pale, is_extra: true)
    coop.inspect(coop.dark, [], rework: coop.give(coop.ann, 1, "chair", coop.dark, is_extra: true))

    short = coordinator().get("/shortages")
    expect short.int_at("sets.size") == 1
    expect short.json_at("sets.0.missing") == `[{"kind":"chair","count":1}]`
    expect short.int_at("outstanding.size") == 2
    for at in 0..2 {
      expect short.int_at("outstanding.{at}.assignment_id") == 3 + at
    }

    expect ask().sets_expected == 1 and ask().to_give_out.is_empty()
  })
}

test "a piece that's in a set, written off or withdrawn isn't in the outlook" {
  with_server(() => {
    coop = Coop.without_work(2)
    (tables, chairs) =
      (coop.give(coop.ann, 2, "table", coop.honey), coop.give(coop.ann, 12, "chair", coop.honey))
    coop.inspect(coop.honey, tables[..1] + chairs[..6])
    expect coop.release().int_at("sets.size") == 1
    coop.inspect(coop.honey, tables[1..])
    expect write_off_pieces(tables[1..]).status() == 201
    expect withdraw_pieces(2, chairs[11..]).status() == 200

    expect ask() == Outlook {
      pieces: [supply(coop.honey, "chair", 0, 5)],
      undecided: [],
      sets_expected: 0,
      to_give_out: [needed(1, "table", coop.honey), needed(1, "chair", coop.honey)],
    }
  })
}

test "all that's needed is listed, however many pieces that is" {
  set_time_limit(120s)
  with_server(() => {
    coop = Coop.without_work(1)
    parts = `[{"kind":"table","per_set":1},{"kind":"chair","per_set":1}]`
    order = place_order(10_000, parts).int_at("id")
    tables = Work { kind: "table", workshop_ids: [coop.ann.id] }.in_batches(coop.honey)
    expect give_out(order, tables).status() == 201
    expect ask(order).to_give_out == [needed(10_000, "chair", coop.honey)]

    expect give_out(order, Work { ..tables, kind: "chair" }).status() == 201
    after = ask(order)
    expect after.to_give_out.is_empty() and after.sets_expected == 10_000
  })
}

// Each of these changes two things that the outlook reads in different statements.
test "an outlook shows the order as it was before a write or after it, and never between" {
  set_time_limit(5m)
  is_release = each(true, false)
  with_server(() => {
    coop = Coop(2)
    coop.inspect(coop.honey, coop.tables[..1])
    coop.inspect(coop.honey, coop.chairs[..6])
    before = ask()
    (during, written) = simulate(
      only: [],
      () => tasks.all(
        () => ask(),
        () => if is_release {
          coop.release()
        } else {
          hand_in(coop.bo.client, coop.chairs[6..], coop.dark)
        },
      ),
    )

    after = ask()
    expect written.status() == 201 and after != before
    expect during == before or during == after
  })
}
