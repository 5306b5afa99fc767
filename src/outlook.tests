import keys { KeyChecks }
import tasks
import server/scenarios
import ./helpers {
  Account, Coop, Pair, Work, coordinator, give_out, hand_in, ids_in, is_refused, judge, place_order,
  register, sign_up, test_keys, with_server, withdraw_pieces, write_off_pieces,
}

with scenarios, Keys, KeyChecks = test_keys()

// Batches 1 and 2 are timbers, and 3 and 4 are finishes. Returns three workshops.
fn set_up(sets: Int) -> [Account; 3] {
  for at, kind in ["timber", "timber", "finish", "finish"] {
    expect register(kind, "B{at}").int_at("id") == at + 1
  }

  expect place_order(sets).int_at("id") == 1
  [sign_up("x", "workshop"), sign_up("y", "workshop"), sign_up("z", "workshop")]
}

fn pair(timber: Int, finish: Int) -> Pair { Pair { timber, finish } }

// Returns the new pieces' ids.
fn give(
  workshop: Account,
  quantity: Int,
  kind: Str,
  named: Pair?,
  is_extra: Bool = false,
) -> List<Int> {
  work = Work { kind, workshop_ids: [workshop.id], quantity, is_extra }
  given = give_out(1, if named is some(batches) { work.in_batches(batches) } else { work })
  ids_in(workshop.client.get("/pieces?assignment_id={given.int_at("assignments.0.id")}"))
}

fn inspect(batches: Pair, accepted: [Int], rework: [Int] = []) {
  delivery = hand_in(coordinator(), accepted + rework, batches).int_at("id")
  expect judge(coordinator(), delivery, accepted, rework).status() == 201
}

fn ask(order_id: Int = 1) -> Outlook {
  json.decode_strict<Outlook>(coordinator().get("/orders/{order_id}/outlook").body)
}

fn supply(batches: Pair, kind: Str, in_stock: Size, coming: Size) -> Supply {
  Supply {
    timber_batch_id: batches.timber,
    finish_batch_id: batches.finish,
    kind,
    in_stock,
    coming,
  }
}

fn needed(count: Size, kind: Str, batches: Pair?) -> Needed {
  Needed { timber_batch_id: batches?.timber, finish_batch_id: batches?.finish, kind, count }
}

test "a new order has to be made whole, and only the coordinator is shown that" {
  with_server(() => {
    [x, _, _] = set_up(3)
    expect coordinator().get("/orders/1/outlook").body
      == `{"pieces":[],"undecided":[],"sets_expected":0,`
        + `"to_give_out":[{"kind":"table","count":3},{"kind":"chair","count":18}]}`

    for client in [x.client, sign_up("ika", "inspector").client] {
      for id in [1, 999] { expect client.get("/orders/{id}/outlook").status() == 403 }
    }

    expect coordinator().get("/orders/999/outlook").status() == 404
  })
}

test "the outlook follows named and undecided work through deliveries and rework" {
  with_server(() => {
    [x, y, z] = set_up(3)
    tables = `"kind":"table","rate":1,"due_on":"2027-05-01","workshop_ids":` + "[{x.id}]"
    for named in [
      `"timber_batch_id":1`,
      `"timber_batch_id":null,"finish_batch_id":null`,
      `"timber_batch_id":3,"finish_batch_id":1`,
    ] {
      expect coordinator().post("/orders/1/assignments", "\{{tables},{named}}").status() == 400
    }

    expect ids_in(coordinator().get("/pieces")).is_empty()
    _ = give(x, 3, "table", pair(1, 3))
    chairs = Work { kind: "chair", workshop_ids: [y.id, z.id], quantity: 12 }
    expect give_out(1, chairs.in_batches(pair(1, 3))).status() == 201
    own = y.client.get("/assignments")
    expect own.int_at("items.0.timber_batch_id") == 1 and own.int_at("items.0.finish_batch_id") == 3
    expect not y.client.get("/pieces").body.contains("batch")

    var shown = Outlook {
      pieces: [supply(pair(1, 3), "table", 0, 3), supply(pair(1, 3), "chair", 0, 12)],
      undecided: [],
      sets_expected: 2,
      to_give_out: [needed(6, "chair", pair(1, 3))],
    }

    expect ask() == shown

    // Y delivers its six chairs, and one goes back.
    first = ids_in(y.client.get("/pieces"))
    for client in [y.client, coordinator()] {
      refused = hand_in(client, first, pair(2, 3))
      expect is_refused(refused, "wrong_batches")
    }

    expect hand_in(z.client, first, pair(2, 3)).status() == 404
    delivery = hand_in(y.client, first, pair(1, 3))
    expect delivery.status() == 201
    reworked = first[5..]
    expect judge(coordinator(), delivery.int_at("id"), first[..5], reworked).status() == 201
    expect hand_in(y.client, reworked, pair(1, 4)).text_at("code") == "wrong_batches"
    expect ids_in(y.client.get("/pieces?status=rework")) == reworked
    shown.pieces[1] = supply(pair(1, 3), "chair", 5, 7)
    expect ask() == shown

    // The last six go out with no batches.
    last = give(y, 6, "chair", none)
    shown.undecided = [Undecided { kind: "chair", count: 6 }]
    expect ask() == shown
    expect hand_in(y.client, last + reworked, pair(2, 3)).text_at("code") == "wrong_batches"
    expect ids_in(y.client.get("/pieces?status=delivered")).is_empty() and ask() == shown

    unnamed = hand_in(y.client, last, pair(2, 3))
    expect unnamed.status() == 201
    shown.pieces.push(supply(pair(2, 3), "chair", 0, 6))
    shown.undecided = []
    shown.to_give_out = [needed(1, "table", pair(2, 3))]
    expect ask() == shown

    expect judge(coordinator(), unnamed.int_at("id"), last[..4], last[4..]).status() == 201
    shown.pieces[2] = supply(pair(2, 3), "chair", 4, 0)
    shown.undecided = [Undecided { kind: "chair", count: 2 }]
    shown.to_give_out.push(needed(2, "chair", pair(2, 3)))
    expect ask() == shown
  })
}

test "the nearest sets are completed first, and their lines go by their batches" {
  with_server(() => {
    [x, _, _] = set_up(4)
    inspect(pair(2, 3), give(x, 6, "chair", none))
    inspect(pair(1, 4), give(x, 6, "chair", none))
    inspect(pair(1, 3), give(x, 1, "table", none))
    var shown = Outlook {
      pieces: [
        supply(pair(1, 3), "table", 1, 0),
        supply(pair(1, 4), "chair", 6, 0),
        supply(pair(2, 3), "chair", 6, 0),
      ],
      undecided: [],
      sets_expected: 0,
      to_give_out: [
        needed(6, "chair", pair(1, 3)),
        needed(1, "table", pair(1, 4)),
        needed(1, "table", pair(2, 3)),
        needed(1, "table", none),
        needed(6, "chair", none),
      ],
    }

    expect ask() == shown

    expect coordinator().patch("/orders/1", `{"sets":1}`).status() == 200
    shown.to_give_out = [needed(1, "table", pair(1, 4))]
    expect ask() == shown

    expect coordinator().patch("/orders/1", `{"sets":0}`).status() == 200
    shown.to_give_out = []
    expect ask() == shown
  })
}

test "a set whose last chair is coming is expected, and is still a shortage" {
  with_server(() => {
    [x, _, _] = set_up(1)
    inspect(pair(1, 3), give(x, 1, "table", none) + give(x, 5, "chair", none))
    _ = give(x, 1, "chair", pair(1, 3))
    _ = give(x, 1, "chair", none, is_extra: true)
    _ = give(x, 1, "chair", pair(2, 3), is_extra: true)
    inspect(pair(1, 4), [], rework: give(x, 1, "chair", pair(1, 4), is_extra: true))

    short = coordinator().get("/shortages")
    expect short.int_at("sets.size") == 1
    expect short.json_at("sets.0.missing") == `[{"kind":"chair","count":1}]`
    expect short.int_at("outstanding.size") == 2
    for at in 0..2 {
      expect short.int_at("outstanding.{at}.assignment_id") == 3 + at
    }

    expect ask().sets_expected == 1 and ask().to_give_out.is_empty()
  })
}

test "a piece that's in a set, written off or withdrawn isn't in the outlook" {
  with_server(() => {
    [x, _, _] = set_up(2)
    (tables, chairs) = (give(x, 2, "table", pair(1, 3)), give(x, 12, "chair", pair(1, 3)))
    inspect(pair(1, 3), tables[..1] + chairs[..6])
    expect coordinator().post("/orders/1/releases", `{}`).int_at("sets.size") == 1
    inspect(pair(1, 3), tables[1..])
    expect write_off_pieces(tables[1..]).status() == 201
    expect withdraw_pieces(2, chairs[11..]).status() == 200

    expect ask() == Outlook {
      pieces: [supply(pair(1, 3), "chair", 0, 5)],
      undecided: [],
      sets_expected: 0,
      to_give_out: [needed(1, "table", pair(1, 3)), needed(1, "chair", pair(1, 3))],
    }
  })
}

test "all that's needed is listed, however many pieces that is" {
  set_time_limit(120s)
  with_server(() => {
    [x, _, _] = set_up(1)
    parts = `[{"kind":"table","per_set":1},{"kind":"chair","per_set":1}]`
    order = place_order(10_000, parts).int_at("id")
    tables = Work { kind: "table", workshop_ids: [x.id] }.in_batches(pair(1, 3))
    expect give_out(order, tables).status() == 201
    expect ask(order).to_give_out == [needed(10_000, "chair", pair(1, 3))]

    expect give_out(order, Work { ..tables, kind: "chair" }).status() == 201
    after = ask(order)
    expect after.to_give_out.is_empty() and after.sets_expected == 10_000
  })
}

// Each of these changes two things that the outlook reads in different statements.
test "an outlook shows the order as it was before a write or after it, and never between" {
  set_time_limit(5m)
  is_release = each(true, false)
  with_server(() => {
    coop = Coop(2)
    coop.inspect(coop.honey, coop.tables[..1])
    coop.inspect(coop.honey, coop.chairs[..6])
    before = ask()
    (during, written) = simulate(
      only: [],
      () => tasks.all(
        () => ask(),
        () => if is_release {
          coop.release()
        } else {
          hand_in(coop.bo.client, coop.chairs[6..], coop.dark)
        },
      ),
    )

    after = ask()
    expect written.status() == 201 and after != before
    expect during == before or during == after
  })
}
