import keys { KeyChecks }
import tasks
import server/scenarios
import ./helpers { Coop, Pair, coordinator, hand_in, ids_in, is_refused, test_keys, with_server }

with scenarios, Keys, KeyChecks = test_keys()

test "a delivery gives its pieces their batches, and only its workshop and staff see it" {
  with_server(() => {
    coop = Coop(1)
    id = hand_in(coop.bo.client, coop.chairs[..4], coop.dark).int_at("id")
    delivered = coop.bo.client.get("/pieces?status=delivered")
    expect ids_in(delivered) == coop.chairs[..4]
    expect delivered.int_at("items.0.finish_batch_id") == coop.dark.finish

    expect coop.inspector.get("/deliveries/{id}").int_at("pieces.size") == 4
    expect coop.ann.client.get("/deliveries/{id}").status() == 404
    expect ids_in(coop.ann.client.get("/deliveries")).is_empty()
  })
}

test "a delivery needs one workshop's own pieces, and a batch of each kind" {
  with_server(() => {
    coop = Coop(1)
    mixed = coop.tables + coop.chairs
    expect hand_in(coop.ann.client, mixed, coop.honey).status() == 404
    expect hand_in(coop.inspector, mixed, coop.honey).text_at("code") == "mixed_workshops"
    expect hand_in(coop.ann.client, coop.tables + coop.tables, coop.honey).status() == 400

    for batch in [coop.honey.timber, coop.honey.finish, 99] {
      expect hand_in(coop.ann.client, coop.tables, Pair { timber: batch, finish: batch }).status()
        == 400
    }

    expect hand_in(coop.inspector, coop.tables, coop.honey).int_at("workshop_id") == coop.ann.id
  })
}

test "when a workshop and an inspector both record a delivery, it counts once" {
  with_server(() => {
    coop = Coop(1)
    clients = [coop.bo.client, coop.inspector]
    statuses = tasks.map_index(2, i => hand_in(clients[i], coop.chairs, coop.honey).status())
    expect statuses.sorted() == [201, 409]
    expect ids_in(coop.inspector.get("/deliveries")).size == 1
  })
}

test "named work is only taken in its batches, new or reworked, whoever records it" {
  with_server(() => {
    coop = Coop(1)
    named = coop.give(coop.bo, 2, "chair", coop.honey, is_extra: true)
    with_others = coop.chairs + named
    for _ in 0..2 {
      before = coop.bo.client.get("/pieces").body
      for client in [coop.bo.client, coop.inspector, coordinator()] {
        for pair in [coop.dark, coop.pale] {
          refused = hand_in(client, with_others, pair)
          expect is_refused(refused, "wrong_batches")
        }
      }

      expect coop.bo.client.get("/pieces").body == before
      coop.inspect(coop.honey, [], rework: with_others)
    }

    expect ids_in(coop.inspector.get("/deliveries")).size == 2
    coop.inspect(coop.pale, coop.chairs)
  })
}

test "a delivery in the wrong batches gets any other refusal first, even for a later piece" {
  with_server(() => {
    coop = Coop(1)
    [named, waiting] =
      coop.give(coop.bo, 2, "chair", coop.honey, is_extra: true) else panic("there are two")
    expect hand_in(coop.bo.client, [waiting], coop.honey).status() == 201
    others = coop.give(coop.ann, 1, "table", is_extra: true)

    expect hand_in(coop.ann.client, [named], coop.dark).status() == 404
    expect hand_in(coop.bo.client, [named, 99], coop.dark).status() == 404
    expect hand_in(coop.bo.client, [named], Pair { timber: 99, finish: 99 }).status() == 400
    expect hand_in(coop.inspector, [named, others[0]], coop.dark).text_at("code")
      == "mixed_workshops"
    expect hand_in(coop.bo.client, [named, waiting], coop.dark).text_at("code") == "not_at_workshop"
  })
}

test "of two deliveries of named work at once, the one in its batches stands" {
  with_server(() => {
    coop = Coop(1)
    named = coop.give(coop.bo, 2, "chair", coop.honey, is_extra: true)
    (wrong, right) = simulate(
      only: [],
      () => tasks.all(
        () => hand_in(coop.inspector, named, coop.dark),
        () => hand_in(coop.bo.client, named, coop.honey),
      ),
    )

    expect wrong.status() == 409 and right.status() == 201
    expect ids_in(coop.inspector.get("/deliveries")) == [right.int_at("id")]
  })
}
