import keys { KeyChecks }
import server/scenarios
import ./helpers {
  Coop, coordinator, give_out, hand_in, place_order, test_keys, with_server, withdraw_pieces,
}

with scenarios, Keys, KeyChecks = test_keys()

fn ask(query: Str) -> Shortages {
  json.decode<Shortages>(coordinator().get("/shortages?{query}").body)
}

test "the nearest set comes first, with who could complete it, and its pieces do free it" {
  with_server(() => {
    coop = Coop(3)
    (tables, chairs) = (coop.tables, coop.chairs)
    coop.inspect(coop.honey, tables[..1])
    coop.inspect(coop.honey, chairs[..3])
    coop.inspect(coop.dark, tables[1..2])
    coop.inspect(coop.dark, chairs[3..8])
    coop.inspect(coop.honey, [], rework: chairs[8..9])
    coop.inspect(coop.pale, [], rework: chairs[9..10])
    _ = hand_in(coop.bo.client, chairs[10..11], coop.honey)

    one = ask("pieces=3")
    expect one.ready.is_empty() and one.sets_freed == 1 and one.pieces_missing == 1
    expect one.sets == [
      NearlySet {
        order_id: coop.order,
        lot: lots.shown(coop.dark.lot()),
        missing: [Missing { kind: "chair", count: 1 }],
      },
    ]
    expect one.outstanding.map(work => (work.status, work.count))
      == [(Status.assigned, 7), (Status.rework, 1)]
    expect one.outstanding.all(work => work.workshop_id == coop.bo.id)

    all_three = ask("")
    expect all_three.sets_freed == 3 and all_three.pieces_missing == 1 + 3 + 7
    expect all_three.sets[2].lot == lots.shown(none)

    coop.inspect(coop.dark, chairs[8..9])
    expect ask("pieces=2").ready == [Ready { order_id: coop.order, sets: 1 }]
    expect coop.release().int_at("sets.size") == 1
    after = ask("pieces=3")
    expect after.ready.is_empty()
      and after.sets.map(set => set.lot) == [lots.shown(coop.honey.lot())]
  })
}

// Of six chairs, Bo has three waiting for an inspector, one in each pair of batches, and has one in
// rework and one not begun. The last was withdrawn.
fn scatter_chairs(coop: Coop) {
  for at, pair in [coop.honey, coop.dark, coop.pale] {
    expect hand_in(coop.bo.client, coop.chairs[at..at + 1], pair).status() == 201
  }

  coop.inspect(coop.pale, [], rework: coop.chairs[3..4])
  expect withdraw_pieces(2, coop.chairs[5..]).status() == 200
}

test "a delivered piece is outstanding only if it has both of the set's batches" {
  with_server(() => {
    coop = Coop(1)
    scatter_chairs(coop)
    coop.inspect(coop.honey, coop.tables)

    unmade = Outstanding {
      order_id: coop.order,
      kind: "chair",
      workshop_id: coop.bo.id,
      assignment_id: 2,
      due_on: Date { year: 2027, month: 5, day: 1 },
      status: :assigned,
      lot: lots.shown(none),
      count: 1,
    }

    delivered = Outstanding { ..copy unmade, status: :delivered, lot: lots.shown(coop.honey.lot()) }

    expect ask("pieces=6").outstanding == [unmade, delivered]
  })
}

test "for a set that has no batches, all of its order's work in hand is outstanding" {
  with_server(() => {
    coop = Coop(1)
    scatter_chairs(coop)
    expect ask("pieces=6").outstanding.is_empty()

    whole = ask("pieces=7")
    expect whole.sets == [
      NearlySet {
        order_id: coop.order,
        lot: lots.shown(none),
        missing: [Missing { kind: "table", count: 1 }, Missing { kind: "chair", count: 6 }],
      },
    ]
    expect whole.outstanding.map(work => "{work.count} {work.kind} {work.status}") == [
      "1 table assigned",
      "1 chair assigned",
      "1 chair delivered",
      "1 chair delivered",
      "1 chair delivered",
      "1 chair rework",
    ]
  })
}

test "named work is outstanding only for a set in that very pair, or one with no batches" {
  with_server(() => {
    coop = Coop(2)
    coop.inspect(coop.honey, coop.tables[..1])
    for pair in [coop.honey, coop.dark, coop.pale] {
      coop.inspect(pair, [], rework: coop.give(coop.bo, 2, "chair", pair, is_extra: true)[..1])
    }

    in_honey = ask("pieces=6").outstanding
    expect in_honey.map(work => "{work.assignment_id} {work.status}")
      == ["2 assigned", "3 assigned", "3 rework"]
    expect in_honey.map(work => work.lot.value.get()) == [none, none, some(coop.honey.lot())]
    expect ask("pieces=13").outstanding.map(work => work.assignment_id) == [1, 2, 3, 3, 4, 4, 5, 5]
  })
}

test "outstanding work that's due first is listed first" {
  with_server(() => {
    coop = Coop(1)
    soon = helpers.Work {
      kind: "chair",
      workshop_ids: [coop.ann.id],
      quantity: 1,
      due_on: "2027-04-01",
      is_extra: true,
    }

    expect give_out(coop.order, soon).status() == 201
    expect ask("").outstanding.map(work => work.assignment_id) == [3, 1, 2]
  })
}

test "a tie goes to the order that's due first, and one that was called off is left out" {
  with_server(() => {
    (late, soon) = (place_order(1).int_at("id"), place_order(1, due_on: "2027-04-01").int_at("id"))
    expect ask("pieces=14").sets.map(set => set.order_id) == [soon, late]
    expect ask("order_id={late}").sets.map(set => set.order_id) == [late]
    expect ask("pieces=6").sets.is_empty()
    expect coordinator().get("/shortages?order_id=99").status() == 404

    _ = coordinator().patch("/orders/{soon}", `{"sets":0}`)
    expect ask("pieces=14").sets.map(set => set.order_id) == [late]
  })
}

test "the shortages are for 1 to 2,000 pieces" {
  with_server(() => {
    _ = Coop(1)
    for count in [0, 2_001] {
      expect coordinator().get("/shortages?pieces={count}").status() == 400
    }

    (fewest, most) = (ask("pieces=1"), ask("pieces=2000"))
    expect fewest.sets_freed == 0 and most.sets_freed == 1 and most.pieces_missing == 7
  })
}
