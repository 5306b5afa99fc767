import keys { KeyChecks }
import tasks
import server/scenarios
import ./helpers { Coop, hand_in, ids_in, is_refused, judge, sign_up, test_keys, with_server }

with scenarios, Keys, KeyChecks = test_keys()

test "a delivery is accepted in part, and only the rest can be delivered again" {
  with_server(() => {
    coop = Coop(1)
    (bo, good, bad) = (coop.bo.client, coop.chairs[..4], coop.chairs[4..])
    id = hand_in(bo, coop.chairs, coop.honey).int_at("id")
    expect ids_in(coop.inspector.get("/deliveries?is_inspected=false")) == [id]
    expect judge(bo, id, coop.chairs).status() == 403
    expect judge(coop.inspector, id, good, bad.reversed()).status() == 201
    expect ids_in(coop.inspector.get("/deliveries?is_inspected=false")).is_empty()

    expect ids_in(bo.get("/pieces?status=accepted")) == good
    expect ids_in(bo.get("/pieces?status=rework")) == bad
    shown = bo.get("/deliveries/{id}")
    expect shown.json_at("pieces.0") == "\{\"piece_id\":{good[0]},\"verdict\":\"accepted\"}"
    expect shown.text_at("pieces.4.reason") == "loose joint on {bad[0]}"

    expect hand_in(bo, coop.chairs, coop.honey).text_at("code") == "not_at_workshop"
    coop.inspect(coop.dark, bad)
    expect bo.get("/pieces?status=accepted").int_at("items.5.finish_batch_id") == coop.dark.finish
  })
}

test "deliveries are listed by whether they've been inspected, and none is inspected again" {
  with_server(() => {
    coop = Coop(1)
    judged = hand_in(coop.ann.client, coop.tables, coop.honey).int_at("id")
    expect judge(coop.inspector, judged, coop.tables).status() == 201
    waiting = hand_in(coop.bo.client, coop.chairs[..2], coop.honey).int_at("id")

    expect ids_in(coop.inspector.get("/deliveries?is_inspected=true")) == [judged]
    expect ids_in(coop.inspector.get("/deliveries?is_inspected=false")) == [waiting]
    expect ids_in(coop.ann.client.get("/deliveries?is_inspected=true")) == [judged]
    expect ids_in(coop.ann.client.get("/deliveries?is_inspected=false")).is_empty()
    expect is_refused(judge(coop.inspector, judged, coop.tables), "already_inspected")
  })
}

test "an inspection has to judge each of the delivery's pieces once, and no other" {
  with_server(() => {
    coop = Coop(1)
    chairs = coop.chairs
    id = hand_in(coop.bo.client, chairs[..2], coop.honey).int_at("id")
    _ = hand_in(coop.bo.client, chairs[2..], coop.honey)
    refused = [
      judge(coop.inspector, id, []),
      judge(coop.inspector, id, chairs[..1]),
      judge(coop.inspector, id, chairs[..3]),
      judge(coop.inspector, id, chairs[..1], chairs[..1]),
      judge(coop.inspector, id, chairs[..2], chairs[..1]),
    ]

    for reply in refused { expect reply.text_at("code") == "pieces_differ" }
  })
}

test "of two inspections at once, one stands" {
  with_server(() => {
    coop = Coop(1)
    id = hand_in(coop.bo.client, coop.chairs, coop.honey).int_at("id")
    clients = [coop.inspector, each(coop.inspector, sign_up("joko", "inspector").client)]
    statuses = simulate(only: [], () => tasks.map_index(2, i => {
      judge(clients[i], id, coop.chairs[..2 + i], coop.chairs[2 + i..]).status()
    }))

    expect statuses.sorted() == [201, 409]
    accepted = ids_in(coop.bo.client.get("/pieces?status=accepted"))
    expect accepted.size == if statuses[0] == 201 { 2 } else { 3 }
  })
}
