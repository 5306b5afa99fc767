import keys { KeyChecks }
import tasks
import server/scenarios
import ./helpers {
  Coop, coordinator, give_out, hand_in, ids_in, is_refused, place_order, test_keys, with_server,
}

with scenarios, Keys, KeyChecks = test_keys()

test "a set waits until its last chair is accepted, in the same batches" {
  with_server(() => {
    coop = Coop(2)
    chairs = coop.chairs
    coop.inspect(coop.honey, coop.tables)
    coop.inspect(coop.honey, chairs[..5], rework: chairs[5..6])
    coop.inspect(coop.dark, chairs[6..7])
    coop.inspect(coop.pale, chairs[7..8])
    _ = hand_in(coop.bo.client, chairs[8..], coop.honey)
    expect coop.release().text_at("code") == "no_complete_set"

    coop.inspect(coop.honey, chairs[5..6])
    released = coop.release()
    expect released.int_at("sets.size") == 1
    expect released.json_at("sets.0.piece_ids") == json.encode(coop.tables[..1] + chairs[..6])
    expect released.int_at("sets.0.finish_batch_id") == coop.honey.finish
    expect coop.inspector.get("/orders/{coop.order}/sets").json_at("items")
      == released.json_at("sets")
    expect coop.release().text_at("code") == "no_complete_set"
  })
}

test "sets go a few at a time if asked, and never more than were ordered" {
  with_server(() => {
    coop = Coop(4)
    coop.inspect(coop.honey, coop.tables)
    coop.inspect(coop.honey, coop.chairs)
    expect coop.release(`{"at_most":2}`).int_at("sets.size") == 2

    path = "/orders/{coop.order}"
    expect coordinator().patch(path, `{"sets":1}`).text_at("code") == "already_released"
    expect coordinator().patch(path, `{"sets":3}`).status() == 200
    rest = coop.release(`{"at_most":2}`)
    expect rest.int_at("sets.size") == 1 and rest.int_at("sets.0.number") == 3
    expect coop.release().text_at("code") == "order_complete"
  })
}

test "a release is for at most 1 to 20,000 sets" {
  with_server(() => {
    coop = Coop(1)
    for body in [`{"at_most":0}`, `{"at_most":null}`, `{"at_most":20001}`] {
      expect coop.release(body).status() == 400
    }

    expect is_refused(coop.release(`{"at_most":20000}`), "no_complete_set")
  })
}

test "the batches with the lowest piece number go first, and sets are listed a page at a time" {
  with_server(() => {
    coop = Coop(2, has_one_maker: true)
    coop.inspect(coop.pale, coop.tables[..1] + coop.chairs[..6])
    coop.inspect(coop.honey, coop.tables[1..] + coop.chairs[6..])
    (first, second) = (coop.release(`{"at_most":1}`), coop.release(`{"at_most":1}`))
    expect first.int_at("sets.0.number") == 1 and second.int_at("sets.0.number") == 2
    expect first.int_at("sets.0.timber_batch_id") == coop.pale.timber
    expect second.int_at("sets.0.timber_batch_id") == coop.honey.timber

    path = "/orders/{coop.order}/sets?limit=1"
    page = coop.inspector.get(path)
    expect page.json_at("items") == first.json_at("sets")
    last = coop.inspector.get("{path}&after={page.text_at("next")}")
    expect last.json_at("items") == second.json_at("sets") and not last.body.contains("next")
  })
}

test "pieces of another order don't fill a set" {
  with_server(() => {
    coop = Coop(1)
    other = place_order(1).int_at("id")
    _ = give_out(other, helpers.Work { kind: "table", workshop_ids: [coop.ann.id] })
    coop.inspect(coop.honey, ids_in(coop.inspector.get("/pieces?order_id={other}")))
    coop.inspect(coop.honey, coop.chairs)
    expect coop.release().text_at("code") == "no_complete_set"
  })
}

test "releases at the same time don't share a piece" {
  with_server(() => {
    coop = Coop(2)
    coop.inspect(coop.honey, coop.tables)
    coop.inspect(coop.honey, coop.chairs)
    replies = tasks.map_index(3, _ => coop.release(`{"at_most":1}`))
    expect replies.map(reply => reply.status()).sorted() == [201, 201, 409]

    shipped = replies
      .filter(reply => reply.status() == 201)
      .flat_map(reply => json.decode<Released>(reply.body).sets[0].piece_ids)
    expect shipped.sorted() == coop.tables + coop.chairs
  })
}

test "an order that's lowered during a release gets no more sets than it's left with" {
  with_server(() => {
    coop = Coop(2)
    coop.inspect(coop.honey, coop.tables)
    coop.inspect(coop.honey, coop.chairs)
    path = "/orders/{coop.order}"
    [resize, released] = simulate(only: [], () => tasks.map_index(2, i => {
      if i == 0 { coordinator().patch(path, `{"sets":1}`) } else { coop.release() }
    })) else panic("there are two")

    sets = released.int_at("sets.size")
    expect [(200, 1), (409, 2)].has((resize.status(), sets))
    order = coordinator().get(path)
    expect order.int_at("sets") == sets and order.int_at("released") == sets
  })
}
