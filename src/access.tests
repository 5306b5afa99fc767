import keys { KeyChecks }
import tasks
import server/access_test { Customer }
import server/request_search
import server/scenarios { served_routes, wait }
import server/test_db
import server/two_worlds
import ./helpers {
  Account, Coop, Pair, Work, cancel_statement, coordinator, correct, earnings, give_out, hand_in,
  ids_in, judge, pay, place_order, prepare_statement, record_reversal, register, sign_up, test_keys,
  with_server, withdraw_pieces, write_off_pieces,
}

with scenarios, Keys, KeyChecks = test_keys()

// Takes a workshop's pieces to each stage, so that every route has something to work on.
fn set_up_workshop(name: Str) -> Customer {
  workshop = sign_up(name, "workshop")
  (own, inspector) = (workshop.client, sign_up("inspector of {name}", "inspector").client)
  pair = Pair {
    timber: register("timber", name).int_at("id"),
    finish: register("finish", name).int_at("id"),
  }

  kind = "stool by {name}"
  order = place_order(8, "[\{\"kind\":\"{kind}\",\"per_set\":1}]").int_at("id")
  for quantity in [6, 1] {
    _ = give_out(order, Work { kind, workshop_ids: [workshop.id], quantity })
  }

  stools = ids_in(own.get("/pieces"))
  for at in 0..3 {
    _ = judge(inspector, hand_in(own, stools[at..at + 1], pair).int_at("id"), stools[at..at + 1])
    if at < 2 { _ = prepare_statement(workshop) }
  }

  _ = hand_in(own, stools[3..4], pair)
  _ = coordinator().post("/orders/{order}/releases", `{"at_most":1}`)
  spare = sign_up("spare of {name}", "workshop")
  extra = give_out(order, Work {
    kind,
    workshop_ids: [workshop.id, spare.id],
    quantity: 4,
    is_extra: true,
    timber_batch_id: pair.timber,
    finish_batch_id: pair.finish,
  })

  assignment = extra.int_at("assignments.0.id")
  late = ids_in(own.get("/pieces?assignment_id={assignment}"))[..1]
  _ = withdraw_pieces(assignment, late)

  paid = ids_in(own.get("/statements"))[0]
  _ = pay(paid, "slip for {name}")
  _ = record_reversal(paid, "slip for {name}", "not for {name}")
  _ = pay(paid, "transfer to {name}")

  _ = cancel_statement(prepare_statement(workshop).int_at("id"))

  _ = correct(assignment, 150_000)
  _ = write_off_pieces(stools[1..2], "cracked by {name}")
  _ = earnings(workshop)
  for list in ["/pieces", "/assignments", "/deliveries", "/statements"] {
    _ = own.get("{list}?after={own.get("{list}?limit=1").text_at("next")}")
  }

  Customer {
    people: [own],
    staff: [coordinator(), inspector],
    staff_only: [
      "/accounts/*",
      "POST /batches",
      "/orders/*",
      "PATCH /assignments/:id",
      "POST /assignments/:id/withdrawal",
      "POST /deliveries/:id/inspection",
      "POST /write-offs",
      "POST /workshops/:id/statements",
      "POST /statements/:id/payment",
      "POST /statements/:id/reversal",
      "POST /statements/:id/cancellation",
      "/shortages",
    ],
    refused: [
      (inspector, "POST PATCH /* except /deliveries/*"),
      (inspector, "/assignments/*"),
      (inspector, "/workshops/*"),
      (inspector, "/statements/*"),
      (inspector, "/shortages"),
      (inspector, "/orders/:id/outlook"),
    ],
    never_changes: [
      ([own], "select id from piece where status = 'accepted' order by id"),
      ([own, inspector], "select * from statement order by id"),
      ([own, inspector], "select * from reversed_payment order by id"),
    ],
    never_sees: [([own], "select buyer from export_order")],
  }
}

// This finds each route by itself, including any that's added later.
test "each route keeps workshops apart, and each role to its own work" {
  set_time_limit(10m)
  access_test.run(
    with_server,
    set_up_workshop,
    [
      :shared("/batches"),
      :shared_input("POST /deliveries", "timber_batch_id"),
      :shared_input("POST /deliveries", "finish_batch_id"),
    ],
    read_rows: test_db.rows,
  )
}

// One value in the database. Its row is named by its table and its key, as in "piece 7".
data Cell { row: Text, column: Text, value: Text? }

// This finds each table by itself, including the library's and any that's added later.
fn snapshot() -> Set<Cell> {
  cells = test_db.rows("""
    with keyed as materialized (
      select relname, array(
          select attname from pg_index join pg_attribute on attrelid = indrelid and attnum = any(indkey)
          where indrelid = pg_class.oid and indisprimary order by attnum) as key_columns
      from pg_class where relnamespace = 'public'::regnamespace and relkind = 'r')
    select relname || ' ' || array_to_string(array(select fields ->> unnest(key_columns)), '/'), key, value
    from keyed,
      xmltable('//row'
        passing query_to_xml(format('select to_jsonb(t) as fields from %I t', relname), false, false, '')
        columns fields jsonb),
      jsonb_each_text(fields)
    """)
  Set.of(cells.map(cell => {
    [some(row), some(column), value] = cell else panic("a cell has a row and a column")
    Cell { row, column, value }
  }))
}

// Lists each row that differs now, as in "piece 7: rate statement_id" or "statement 3: added". It
// leaves out the counters by which the library has checks of a rule take turns.
fn changes_since(before: Set<Cell>) -> Set<Text> {
  after = snapshot()
  differing = before.difference(after)
    .union(after.difference(before))
    .keys()
    .filter(cell => not cell.row.starts_with("st_rule_turns "))
  Set.of(differing.group_by(cell => cell.row).map((row, cells) => {
    if not before.any(cell => cell.row == row) { return "{row}: added" }
    "{row}: {Set.of(cells.map(cell => cell.column)).keys().sorted().join(" ")}"
  }))
}

// Each workshop has a piece on a statement and one that's waiting for an inspector, and the rest in
// hand. Returns Bo's waiting delivery.
fn start_work(coop: Coop) -> Int {
  coop.inspect(coop.honey, coop.tables[..1])
  coop.inspect(coop.honey, coop.chairs[..1], rework: coop.chairs[1..2])
  for workshop in [coop.ann, coop.bo] { expect prepare_statement(workshop).status() == 201 }
  expect hand_in(coop.ann.client, coop.tables[1..2], coop.honey).status() == 201
  hand_in(coop.bo.client, coop.chairs[2..4], coop.honey).int_at("id")
}

// The test above can't run its queries around this route or the next two, since each only works
// once.
test "no workshop can inspect, and an inspection changes no other piece and no pay" {
  with_server(() => {
    coop = Coop(3)
    (delivery, good, bad) = (start_work(coop), coop.chairs[2..3], coop.chairs[3..4])
    before = snapshot()
    for workshop in [coop.bo, coop.ann] {
      expect judge(workshop.client, delivery, good, bad).status() == 403
      expect snapshot() == before
    }

    expect judge(each(coop.inspector, coordinator()), delivery, good, bad).status() == 201
    expect changes_since(before) == Set.of([
      "delivery {delivery}: inspected_at inspector_id",
      "delivery_line {delivery}/{good[0]}: accepted_id verdict",
      "delivery_line {delivery}/{bad[0]}: reason verdict",
      "piece {good[0]}: accepted_id status",
      "piece {bad[0]}: status",
    ])

    // Nor can a verdict be changed afterward.
    judged = snapshot()
    expect judge(coop.inspector, delivery, bad, good).status() == 409
    expect snapshot() == judged
  })
}

test "only a coordinator can withdraw, and that changes no other piece and no pay" {
  with_server(() => {
    coop = Coop(3)
    _ = start_work(coop)
    (path, in_hand) = ("/assignments/2/withdrawal", coop.chairs[1..2] + coop.chairs[4..])
    body = each(Text(`{}`), json.object().put("piece_ids", in_hand).finish())
    before = snapshot()
    for client in [coop.bo.client, coop.ann.client, coop.inspector] {
      expect client.post(path, body).status() == 403
      expect snapshot() == before
    }

    expect coordinator().post(path, body).json_at("piece_ids") == json.encode(in_hand)
    expect changes_since(before) == Set.of(in_hand.map(id => "piece {id}: status"))
  })
}

test "only a coordinator can write off, and that changes no other piece and no pay" {
  with_server(() => {
    coop = Coop(3)
    _ = start_work(coop)
    spoiled = coop.chairs[..1]
    body = json.object().put("piece_ids", spoiled).put("reason", "cracked leg").finish()
    before = snapshot()
    for client in [coop.bo.client, coop.ann.client, coop.inspector] {
      expect client.post("/write-offs", body).status() == 403
      expect snapshot() == before
    }

    expect coordinator().post("/write-offs", body).status() == 201
    expect changes_since(before) == Set.of(spoiled.map(id => "piece {id}: write_off_reason"))
  })
}

test "only a coordinator can correct a rate, and that changes no piece and no other pay" {
  with_server(() => {
    coop = Coop(3)
    _ = start_work(coop)
    (dewi, before) = (sign_up("dewi", "coordinator").client, snapshot())
    for client in [coop.bo.client, coop.ann.client, coop.inspector] {
      expect client.patch("/assignments/2", `{"rate":7}`).status() == 403
      expect snapshot() == before
    }

    expect dewi.patch("/assignments/2", `{"rate":7}`).status() == 200
    expect changes_since(before).keys() == ["assignment 2: first_rate rate"]
  })
}

test "only a coordinator can reverse or cancel, and that changes no work and no other statement" {
  with_server(() => {
    coop = ready_for_writes()
    expect coop.release().status() == 201
    expect prepare_statement(coop.bo).int_at("id") == 3

    // Statement 2 is Bo's too, and has piece 4 of assignment 2.
    reversal: List<Text> = ["statement 2: paid_at payment_reference", "reversed_payment 1: added"]
    cancellation: List<Text> = [
      "statement 2: canceled_at",
      "canceled_line 2/2: added",
      "piece 4: rate statement_id",
    ]
    for (path, body, changes) in [
      ("/statements/2/reversal", `{"reference":"BRI 1","reason":"slip"}`, reversal),
      ("/statements/2/cancellation", `{}`, cancellation),
    ] {
      before = snapshot()
      for client in [coop.bo.client, coop.ann.client, coop.inspector] {
        expect client.post(path, body).status() == 403
        expect snapshot() == before
      }

      expect coordinator().post(path, body).status() == 200
      expect changes_since(before) == Set.of(changes)
    }
  })
}

// Each of these would succeed after `ready_for_writes`.
table Write   | role: Str     | route: Str                        | body: Str {
  add_account | "coordinator" | "POST /accounts"                  | `{"name":"eko","role":"coordinator"}`
  new_token   | "coordinator" | "POST /accounts/1/token"          | `{    }`
  add_batch   | "coordinator" | "POST /batches"                   | `{"kind":"timber","code":"T9"}`
  add_order   | "coordinator" | "POST /orders"                    | one_stool
  resize      | "coordinator" | "PATCH /orders/1"                 | `{"sets":2}`
  assign      | "coordinator" | "POST /orders/1/assignments"      | one_more_table
  correct     | "coordinator" | "PATCH /assignments/2"            | `{"rate":7}`
  withdraw    | "coordinator" | "POST /assignments/2/withdrawal"  | `{"piece_ids":[21]}`
  deliver     | "workshop"    | "POST /deliveries"                | last_chair
  inspect     | "inspector"   | "POST /deliveries/4/inspection"   | `{"accepted":[6,7]}`
  write_off   | "coordinator" | "POST /write-offs"                | `{"piece_ids":[4],"reason":"cracked"}`
  release     | "coordinator" | "POST /orders/1/releases"         | `{"at_most":1}`
  prepare     | "coordinator" | "POST /workshops/3/statements"    | `{    }`
  pay         | "coordinator" | "POST /statements/1/payment"      | `{"reference":"cash"}`
  reverse     | "coordinator" | "POST /statements/2/reversal"     | `{"reference":"BRI 1","reason":"slip"}`
  cancel      | "coordinator" | "POST /statements/1/cancellation" | `{    }`
}

const one_stool: Str =
  `{"buyer":"B","due_on":"2027-06-01","sets":1,"parts":[{"kind":"stool","per_set":1}]}`

const one_more_table: Str =
  `{"kind":"table","workshop_ids":[2],"rate":1,"due_on":"2027-05-01","quantity":1,"is_extra":true}`

const last_chair: Str = `{"piece_ids":[21],"timber_batch_id":1,"finish_batch_id":2}`

fn ready_for_writes() -> Coop {
  coop = Coop(3)
  _ = start_work(coop)
  coop.inspect(coop.honey, coop.chairs[4..9])
  expect pay(2, "BRI 1").status() == 201
  coop
}

fn Write.sender(self, coop: Coop) -> Account {
  if @role == "workshop" { coop.bo } else { sign_up("dewi", @role) }
}

fn Write.method_and_path(self) -> (Text, Text) {
  [method, path] = @route.words().list() else panic("a route is a method and a path")
  (method, path)
}

test "the table of writes has every route that writes" {
  with_server(() => {
    listed = Write.all.map(write => {
      (method, path) = write.method_and_path()
      (
        method,
        path.split('/').map(part => if part.to_int() is none { part } else { ":id" }).join("/"),
      )
    })

    expect listed.sorted() == served_routes().filter(((method, _)) => method != "GET").sorted()
  })
}

test "a write with anything that it doesn't take gets 400, and changes nothing" {
  set_time_limit(5m)
  with_server(() => {
    write = each(Write.all)
    (client, (method, path)) = (write.sender(ready_for_writes()).client, write.method_and_path())
    before = snapshot()
    for query in ["at_most=1", "limit=", "piece_ids", "id=1&rate=7", "=1"] {
      expect client.call(method, "{path}?{query}", write.body).status() == 400
    }

    rest = if write.body.contains(":") { ",{write.body[1..]}" } else { "}" }
    for field in [`"order_id":1`, `"id":1`, `"note":null`, `"":{}`] {
      expect client.call(method, path, "\{{field}{rest}").status() == 400
    }

    for body in ["[1]", "1", "order_id=1", `{}{"order_id":1}`] {
      expect client.call(method, path, body).status() == 400
    }

    expect snapshot() == before
    expect client.call(method, path, write.body).status() < 300
    expect snapshot() != before
  })
}

test "a write that's under way is refused once its token has been replaced, and only then" {
  set_time_limit(5m)
  with_server(() => {
    (write, is_shut_out) = (each(Write.all), each(true, false))
    coop = ready_for_writes()
    (writer, (method, path)) = (write.sender(coop), write.method_and_path())
    (held, replaced) = tasks.all(
      () => writer.client.with_slow_body(400ms).call(method, path, write.body),
      () => {
        wait(100ms)
        id = if is_shut_out { writer.id } else { coop.ann.id }
        coordinator().post("/accounts/{id}/token", "")
      },
    )

    expect replaced.status() == 201
    expect if is_shut_out { held.status() == 401 } else { held.status() < 300 }
  })
}

// Ids come from one counter, so Bo may tell that something was assigned or delivered, but not what.
test "neither another workshop nor an inspector can tell a workshop's rate or pay" {
  set_time_limit(10m)
  two_worlds.run(with_server, worlds => {
    coop = Coop(3)
    _ = start_work(coop)
    (ann, outsiders) = (coop.ann, [coop.bo.client, coop.inspector])
    extra = Work { kind: "chair", workshop_ids: [ann.id], quantity: 1, is_extra: true }
    _ = worlds.secretly_either(
      owner: ann.client,
      outsiders,
      () => give_out(coop.order, Work { ..copy extra, rate: 111_111 }),
      () => give_out(coop.order, Work { ..copy extra, rate: 222_222 }),
    )
    coop.inspect(coop.dark, ids_in(ann.client.get("/pieces?assignment_id=3")))
    expect prepare_statement(ann).status() == 201
    _ = worlds.secretly(owner: ann.client, outsiders, () => pay(1, "BRI 1"))
  })
}

test "neither another workshop nor an inspector can tell that a rate was corrected" {
  set_time_limit(10m)
  two_worlds.run(with_server, worlds => {
    coop = Coop(1)
    coop.inspect(coop.honey, coop.tables)
    _ = worlds.secretly(
      owner: coop.ann.client,
      [coop.bo.client, coop.inspector],
      () => correct(1, 111_111),
    )
    expect prepare_statement(coop.ann).status() == 201
  })
}

test "neither another workshop nor an inspector can tell that a payment was reversed" {
  set_time_limit(10m)
  two_worlds.run(with_server, worlds => {
    coop = Coop(1)
    coop.inspect(coop.honey, coop.tables)
    expect pay(prepare_statement(coop.ann).int_at("id"), "BRI 1").status() == 201
    _ = worlds.secretly(
      owner: coop.ann.client,
      [coop.bo.client, coop.inspector],
      () => record_reversal(1, "BRI 1"),
    )
  })
}

test "a workshop can't tell how another's piece was judged" {
  set_time_limit(10m)
  two_worlds.run(with_server, worlds => {
    coop = Coop(1)
    coop.inspect(coop.honey, coop.chairs[..5])
    delivery = hand_in(coop.ann.client, coop.tables, coop.honey).int_at("id")
    _ = worlds.secretly_either(
      owner: coop.ann.client,
      outsiders: [coop.bo.client],
      () => judge(coop.inspector, delivery, coop.tables),
      () => judge(coop.inspector, delivery, [], coop.tables),
    )

    // Handing in another's piece is refused in the same words, whatever has become of it.
    expect hand_in(coop.bo.client, coop.tables, coop.honey).status() == 404
  })
}

test "a workshop can't tell that another's piece was written off" {
  set_time_limit(10m)
  two_worlds.run(with_server, worlds => {
    coop = Coop(1)
    coop.inspect(coop.honey, coop.chairs)
    coop.inspect(coop.honey, coop.tables)
    _ = worlds.secretly(
      owner: coop.ann.client,
      [coop.bo.client],
      () => write_off_pieces(coop.tables),
    )
  })
}

// Only a customer's people send the search's requests.
fn set_up_everyone(name: Str) -> Customer {
  customer = set_up_workshop(name)
  Customer { people: customer.staff + customer.people }
}

test "no request breaks a rule of the database's, or gets a 500" (seed: request_search.Seed) {
  set_time_limit(10m)
  request_search.run(with_server, seed, set_up_everyone, requests: 300)
}
