import keys { KeyChecks }
import tasks
import server/scenarios
import ./helpers { Coop, Pair, hand_in, ids_in, test_keys, with_server }

with scenarios, Keys, KeyChecks = test_keys()

test "a delivery gives its pieces their batches, and only its workshop and staff see it" {
  with_server(() => {
    coop = Coop(1)
    id = hand_in(coop.bo.client, coop.chairs[..4], coop.dark).int_at("id")
    delivered = coop.bo.client.get("/pieces?status=delivered")
    expect ids_in(delivered) == coop.chairs[..4]
    expect delivered.int_at("items.0.finish_batch_id") == coop.dark.finish

    expect coop.inspector.get("/deliveries/{id}").int_at("pieces.size") == 4
    expect coop.ann.client.get("/deliveries/{id}").status() == 404
    expect ids_in(coop.ann.client.get("/deliveries")).is_empty()
  })
}

test "a delivery needs one workshop's own pieces, and a batch of each kind" {
  with_server(() => {
    coop = Coop(1)
    mixed = coop.tables + coop.chairs
    expect hand_in(coop.ann.client, mixed, coop.honey).status() == 404
    expect hand_in(coop.inspector, mixed, coop.honey).text_at("code") == "mixed_workshops"
    expect hand_in(coop.ann.client, coop.tables + coop.tables, coop.honey).status() == 400

    for batch in [coop.honey.timber, coop.honey.finish, 99] {
      expect hand_in(coop.ann.client, coop.tables, Pair { timber: batch, finish: batch }).status()
        == 400
    }

    expect hand_in(coop.inspector, coop.tables, coop.honey).int_at("workshop_id") == coop.ann.id
  })
}

test "when a workshop and an inspector both record a delivery, it counts once" {
  with_server(() => {
    coop = Coop(1)
    clients = [coop.bo.client, coop.inspector]
    statuses = tasks.map_index(2, i => hand_in(clients[i], coop.chairs, coop.honey).status())
    expect statuses.sorted() == [201, 409]
    expect ids_in(coop.inspector.get("/deliveries")).size == 1
  })
}
