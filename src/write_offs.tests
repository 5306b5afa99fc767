import keys { KeyChecks }
import tasks
import server/scenarios
import ./helpers {
  Coop, Work, chair_rate, coordinator, earnings, give_out, hand_in, is_refused, pay, place_order,
  prepare_statement, test_keys, with_server, withdraw_pieces, write_off_pieces,
}

with scenarios, Keys, KeyChecks = test_keys()

// An order for one set, whose table is piece 1 and whose chairs are 2 to 7. Ann made them all, and
// all are accepted in the same batches.
fn one_set_in_stock() -> Coop {
  coop = Coop(1, has_one_maker: true)
  coop.inspect(coop.honey, [1, 2, 3, 4, 5, 6, 7])
  coop
}

fn written_off() -> List<Int> {
  json.decode<List<pieces.Piece>>(coordinator().get("/pieces").json_at("items"))
    .filter(piece => piece.write_off_reason is not none)
    .map(piece => piece.id)
}

test "a piece that's written off is paid for but isn't stock, and its replacement is paid for too" {
  with_server(() => {
    coop = one_set_in_stock()
    reply = write_off_pieces([3], "cracked leg")
    expect reply.status() == 201 and reply.body == `{"piece_ids":[3]}`
    for client in [coop.ann.client, coop.inspector, coordinator()] {
      shown = client.get("/pieces")
      expect shown.text_at("items.2.status") == "accepted"
      expect shown.text_at("items.2.write_off_reason") == "cracked leg"
      expect shown.body.count("write_off_reason") == 1
    }

    shortages = coordinator().get("/shortages")
    expect shortages.int_at("ready.size") == 0 and shortages.int_at("sets.size") == 1
    expect shortages.json_at("sets.0.missing") == `[{"kind":"chair","count":1}]`
    expect coop.release().text_at("code") == "no_complete_set"
    expect prepare_statement(coop.ann).int_at("total") == 1_800_000

    again = Work { kind: "chair", workshop_ids: [coop.ann.id], rate: chair_rate }
    expect give_out(coop.order, again).int_at("assignments.0.quantity") == 1
    coop.inspect(coop.honey, [8])
    expect coop.release().json_at("sets.0.piece_ids") == "[1,2,4,5,6,7,8]"
    expect prepare_statement(coop.ann).int_at("total") == 150_000
  })
}

test "a statement that has been paid reads as before, once its pieces are written off" {
  with_server(() => {
    coop = one_set_in_stock()
    expect prepare_statement(coop.ann).int_at("total") == 1_800_000
    expect pay(1, "BRI 1").status() == 201
    before = coop.ann.client.get("/statements/1").body

    reply = write_off_pieces([7, 1])
    expect reply.status() == 201 and reply.json_at("piece_ids") == "[1,7]"
    expect coop.ann.client.get("/statements/1").body == before
    expect earnings(coop.ann).int_at("total") == 0
  })
}

test "a write-off that's refused changes no piece" {
  with_server(() => {
    coop = one_set_in_stock()
    for client in [coop.ann.client, coop.inspector] {
      expect client.post("/write-offs", `{"piece_ids":[2],"reason":"cracked"}`).status() == 403
    }

    for reason in [Text(""), " \n", "é".repeat(301)] {
      expect write_off_pieces([2], reason).status() == 400
    }

    wrong: List<List<Int>> = [[], [2, 2], List.filled_by(1_001, at => at + 1)]
    for ids in wrong { expect write_off_pieces(ids).status() == 400 }
    expect write_off_pieces([2, 999]).status() == 404

    expect write_off_pieces([3], "é".repeat(300)).status() == 201
    expect is_refused(write_off_pieces([2, 3]), "not_in_stock")
    expect write_off_pieces([3, 999]).status() == 404

    // Piece 8 is assigned, 9 is delivered, 10 is in rework and 11 is withdrawn.
    expect coop.give(coop.ann, 4, "chair", is_extra: true) == [8, 9, 10, 11]
    expect hand_in(coop.ann.client, [9], coop.honey).status() == 201
    coop.inspect(coop.honey, [], rework: [10])
    expect withdraw_pieces(3, [11]).status() == 200
    for id in 8..=11 {
      expect is_refused(write_off_pieces([id]), "not_in_stock")
        and is_refused(write_off_pieces([2, id]), "not_in_stock")
    }

    expect written_off() == [3]
    expect write_off_pieces([2]).status() == 201
  })
}

test "a piece that's in a set can't be written off" {
  with_server(() => {
    expect one_set_in_stock().release().status() == 201
    expect is_refused(write_off_pieces([2]), "not_in_stock") and written_off().is_empty()
  })
}

test "of a write-off and a release at once, the answers are as if one came first" {
  set_time_limit(5m)
  with_server(() => {
    (coop, has_a_spare) = (one_set_in_stock(), each(false, true))
    if has_a_spare {
      coop.inspect(coop.honey, coop.give(coop.bo, 1, "chair", is_extra: true))
    }

    (writing_off, released) =
      simulate(only: [], () => { tasks.all(() => write_off_pieces([2]), () => coop.release()) })

    if writing_off.status() != 201 {
      expect is_refused(writing_off, "not_in_stock") and written_off().is_empty()
      expect released.json_at("sets.0.piece_ids") == "[1,2,3,4,5,6,7]"
    } else if has_a_spare {
      expect written_off() == [2] and released.json_at("sets.0.piece_ids") == "[1,3,4,5,6,7,8]"
    } else {
      expect written_off() == [2] and released.text_at("code") == "no_complete_set"
    }
  })
}

test "of two write-offs at once that share a piece, just one stands, across orders and workshops" {
  with_server(() => {
    coop = one_set_in_stock()
    other = place_order(1).int_at("id")
    expect give_out(other, Work { kind: "chair", workshop_ids: [coop.bo.id] }).status() == 201
    coop.inspect(coop.dark, [8, 9])

    (first, second) = simulate(only: [], () => {
      tasks.all(() => write_off_pieces([2, 3, 8]), () => write_off_pieces([9, 4, 3]))
    })

    if first.status() == 201 {
      expect is_refused(second, "not_in_stock") and written_off() == [2, 3, 8]
    } else {
      expect is_refused(first, "not_in_stock")
        and second.status() == 201
        and written_off() == [3, 4, 9]
    }
  })
}

test "a piece that's written off while a statement is prepared is on that statement" {
  with_server(() => {
    coop = one_set_in_stock()
    (writing_off, statement) = simulate(only: [], () => {
      tasks.all(() => write_off_pieces([7, 1]), () => prepare_statement(coop.ann))
    })

    expect writing_off.status() == 201 and written_off() == [1, 7]
    expect statement.int_at("total") == 1_800_000
    expect prepare_statement(coop.ann).text_at("code") == "nothing_to_pay"
  })
}

test "a replacement needs is_extra where earlier extras already fill the order" {
  with_server(() => {
    coop = one_set_in_stock()
    chair = Work { kind: "chair", workshop_ids: [coop.ann.id], quantity: 1 }
    extra = Work { ..copy chair, is_extra: true }
    expect give_out(coop.order, extra).status() == 201
    coop.inspect(coop.honey, [8])
    expect write_off_pieces([3]).status() == 201

    refusal = give_out(coop.order, chair)
    expect is_refused(refusal, "over_ordered")
    expect give_out(coop.order, extra).status() == 201
  })
}
