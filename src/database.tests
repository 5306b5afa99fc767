// No route sends these statements. They show that a route with a bug couldn't break a rule either.
import keys { KeyChecks }
import sql
import server/db { Db }
import server/scenarios
import server/test_db
import ./helpers {
  Coop, Pair, Work, cancel_statement, coordinator, correct, give_out, hand_in, ids_in, pay,
  place_order, prepare_statement, record_reversal, test_keys, with_server,
}
import ./main as server

with scenarios, Keys, KeyChecks = test_keys()

// Tables 1 and 2 and chairs 3 to 12 are accepted, chair 13 is in rework, and chair 14 is accepted
// in another finish. Set 1 has pieces 1 and 3 to 8. Statement 1 has chairs 3 to 11, and is paid.
fn set_up() -> Coop {
  coop = Coop(2)
  coop.inspect(coop.honey, coop.tables)
  coop.inspect(coop.honey, coop.chairs[..9])
  expect coop.release().status() == 201
  expect prepare_statement(coop.bo).status() == 201
  expect pay(1, "cash").status() == 201
  coop.inspect(coop.honey, coop.chairs[9..10], rework: coop.chairs[10..11])
  coop.inspect(coop.dark, coop.chairs[11..])
  coop
}

const between_names = ascii_set_where(c => not c.is_letter() and c != '_')

// It takes the rule's whole name, since a newer rule's may begin with that of one that was dropped.
fn expect_refusal(by_rule: Str, write: sql.Statement) {
  _ = db.execute(write) catch e {
    expect "{e.detail()}".split_in(between_names).has(by_rule)
    return
  }

  panic("{by_rule} let a write through")
}

test "the database refuses a set that's short, too large, mismatched or not ordered" {
  with_server(() => {
    _ = set_up()
    with db.Pool = db.new_pool(), Db = test_db.of_scene() {
      expect_refusal("set_has_its_pieces", "update piece set set_number = 1 where id = 9")
      expect_refusal("only_accepted_in_set", "update piece set set_number = 1 where id = 13")
      expect_refusal("matches_its_set", "update piece set set_number = 1 where id = 14")
      expect_refusal(
        "piece_stays_in_its_set",
        """
          update piece set set_number = case when id = 9 then 1 end where id in (8, 9)
          """,
      )
      expect_refusal(
        "set_has_its_pieces",
        """
          with counted as (update export_order set released = 2)
          insert into teak_set (order_id, number, timber_batch_id, finish_batch_id) values (1, 2, 1, 2)
          """,
      )
      expect_refusal("released_within_order", "update export_order set sets = 0")
      expect_refusal("released_counts_sets", "update export_order set released = 0")
      expect_refusal("piece_moves_in_order", "update piece set finish_batch_id = 2 where id = 14")
    }
  })
}

test "the database refuses to move a piece to another order's set, or to another rate" {
  with_server(() => {
    coop = Coop(1)
    other = place_order(1).int_at("id")
    for kind in ["table", "chair"] {
      _ = give_out(other, Work { kind, workshop_ids: [coop.bo.id] })
    }

    coop.inspect(coop.honey, coop.tables)
    coop.inspect(coop.honey, ids_in(coop.bo.client.get("/pieces")))
    for id in [coop.order, other] {
      expect coordinator().post("/orders/{id}/releases", `{}`).status() == 201
    }

    // Chair 7 is of order 1 and assignment 2, and chair 14 is of order 2 and assignment 4.
    with db.Pool = db.new_pool(), Db = test_db.of_scene() {
      expect_refusal(
        "piece_keeps_its_assignment",
        """
          update piece set order_id = 3 - order_id, assignment_id = 6 - assignment_id
          where id in (7, 14)
          """,
      )
    }
  })
}

fn add_to_statement_1(piece_id: Int, rate: Int?) -> sql.Statement {
  "update piece set statement_id = 1, rate = {rate} where id = {piece_id}"
}

test "the database refuses to pay twice, for another's piece or for one that wasn't accepted" {
  with_server(() => {
    _ = set_up()
    with db.Pool = db.new_pool(), Db = test_db.of_scene() {
      expect_refusal("only_accepted_is_paid", add_to_statement_1(13, 150_000))
      expect_refusal("pays_its_maker", add_to_statement_1(2, 900_000))
      expect_refusal("statement_adds_up_unless_canceled", add_to_statement_1(12, 150_000))
      expect_refusal(
        "statement_adds_up_unless_canceled",
        "insert into statement (workshop_id, total) values (3, 5)",
      )
      expect_refusal(
        "piece_stays_until_canceled",
        """
          update piece set statement_id = case when id = 12 then 1 end,
            rate = case when id = 12 then 150000 end
          where id in (11, 12)
          """,
      )
      expect_refusal("payment_is_kept", "update statement set paid_at = null")
      expect_refusal("piece_moves_in_order", "update piece set status = 'rework' where id = 12")
      expect_refusal("accepted_has_verdict", "update piece set status = 'accepted' where id = 13")
      expect_refusal(
        "piece_moves_in_order",
        """
          with judged as (update delivery_line set verdict = 'accepted' where piece_id = 13)
          update piece set status = 'accepted' where id = 13
          """,
      )
    }
  })
}

// Takes the payment off statement 1, with a record that has this reference and is this much later.
fn reverse_as(reference: Str, later: Duration) -> sql.Statement {
  """
    with kept as (
      insert into reversed_payment (statement_id, reference, paid_at, reason, reversed_at)
      select id, {reference}, paid_at + {later}, 'slip', now() from statement where id = 1)
    update statement set paid_at = null, payment_reference = null where id = 1
    """
}

test "the database only takes a payment off its statement if it's kept, for good" {
  with_server(() => {
    _ = set_up()
    with db.Pool = db.new_pool(), Db = test_db.of_scene() {
      expect_refusal("payment_is_kept", "update statement set payment_reference = 'BRI 1'")
      expect_refusal("payment_is_kept", "update statement set paid_at = now()")
      expect_refusal("payment_is_kept", reverse_as("BRI 1", 0s))
      expect_refusal("payment_is_kept", reverse_as("cash", 1s))
      _ = db.execute(reverse_as("cash", 0s))

      expect_refusal("reversal_is_final", "update reversed_payment set reference = 'BRI 1'")
      expect_refusal("reversal_is_kept", "delete from reversed_payment")
      expect_refusal(
        "total_is_final",
        """
          with added as (update piece set statement_id = 1, rate = 150000 where id = 12)
          update statement set total = total + 150000
          """,
      )
    }
  })
}

// Cancels statement 1 with a line of this amount, and takes off its pieces up to this one.
fn cancel_with(amount: Int, last_piece_id: Int) -> sql.Statement {
  """
    with saved as (insert into canceled_line values (1, 2, 1, 'chair', 9, 150000, {amount})),
      freed as (update piece set statement_id = null, rate = null where id <= {last_piece_id})
    update statement set canceled_at = now() where id = 1
    """
}

test "the database only cancels a statement that's unpaid, with its lines and none of its pieces" {
  with_server(() => {
    _ = set_up()
    with db.Pool = db.new_pool(), Db = test_db.of_scene() {
      expect_refusal("paid_or_canceled", cancel_with(1_350_000, 11))
      _ = db.execute(reverse_as("cash", 0s))
      expect_refusal("statement_adds_up_unless_canceled", cancel_with(1_350_000, 10))
      expect_refusal("canceled_lines_add_up", cancel_with(150_000, 11))
      expect_refusal(
        "statement_adds_up_unless_canceled",
        "update piece set statement_id = null, rate = null",
      )
      _ = db.execute(cancel_with(1_350_000, 11))

      expect_refusal("paid_or_canceled", "update statement set paid_at = now()")
      expect_refusal("cancellation_is_final", "update statement set canceled_at = now()")
      expect_refusal("statement_adds_up_unless_canceled", add_to_statement_1(3, 150_000))
      expect_refusal("canceled_lines_add_up", "delete from canceled_line")
    }
  })
}

// Puts chair 12 on a statement of its own, which adds up.
fn pay_for_chair_12(rate: Int) -> sql.Statement {
  """
    with prepared as (insert into statement (workshop_id, total) values (3, {rate}) returning id)
    update piece set statement_id = (select id from prepared), rate = {rate} where id = 12
    """
}

test "the database only puts a piece on a statement at its assignment's rate, which it then keeps" {
  with_server(() => {
    _ = set_up()
    with db.Pool = db.new_pool(), Db = test_db.of_scene() {
      expect_refusal("rated_on_statement", add_to_statement_1(12, none))
      expect_refusal("rated_on_statement", "update piece set rate = 150000 where id = 12")
      expect_refusal("piece_gets_agreed_rate", pay_for_chair_12(1))
      expect_refusal(
        "piece_gets_agreed_rate",
        """
          with prepared as (insert into statement (workshop_id, total) values (3, 1) returning id),
            judged as (insert into delivery_line (delivery_id, piece_id, verdict) values (4, 15, 'accepted'))
          insert into piece (
            assignment_id, order_id, workshop_id, kind, status, timber_batch_id, finish_batch_id,
            statement_id, rate)
          select 2, 1, 3, 'chair', 'accepted', 1, 2, id, 1 from prepared
          """,
      )
      _ = db.execute(pay_for_chair_12(150_000))

      expect_refusal("piece_gets_agreed_rate", "update piece set rate = 1 where id = 12")
      expect_refusal(
        "statement_adds_up_unless_canceled",
        """
          with dropped as (delete from assignment where id = 2 returning *),
            added as (
              insert into assignment (id, order_id, workshop_id, kind, quantity, rate, due_on)
              select id, order_id, workshop_id, kind, quantity, 1, due_on from dropped)
          update piece set rate = 1 where statement_id is not null
          """,
      )
    }
  })
}

test "the database refuses to change the rates on a statement, even if it would still add up" {
  with_server(() => {
    coop = Coop(1, has_one_maker: true)
    coop.inspect(coop.honey, coop.tables[..1] + coop.chairs[..1])
    expect prepare_statement(coop.ann).status() == 201
    with db.Pool = db.new_pool(), Db = test_db.of_scene() {
      expect_refusal(
        "piece_keeps_its_rate_on_statement",
        """
          with dropped as (delete from assignment returning *),
            added as (
              insert into assignment (id, order_id, workshop_id, kind, quantity, rate, due_on)
              select id, order_id, workshop_id, kind, quantity, 1050000 - rate, due_on from dropped)
          update piece set rate = 1050000 - rate where statement_id = 1
          """,
      )
    }
  })
}

test "the database keeps the rate that work was given out at, and pays only the corrected one" {
  with_server(() => {
    _ = set_up()
    with db.Pool = db.new_pool(), Db = test_db.of_scene() {
      expect_refusal("first_rate_is_final", "update assignment set rate = 1 where kind = 'table'")
      expect_refusal("first_rate_differs", "update assignment set first_rate = rate")
      _ = db.execute("update assignment set rate = 1, first_rate = rate where kind = 'chair'")
      expect_refusal("first_rate_is_final", "update assignment set first_rate = null")
      expect_refusal("first_rate_is_final", "update assignment set first_rate = 2")

      expect_refusal("piece_gets_agreed_rate", pay_for_chair_12(150_000))
      _ = db.execute(pay_for_chair_12(1))
    }
  })
}

test "the database keeps a piece that's written off out of every set, for good" {
  with_server(() => {
    coop = set_up()
    coop.inspect(coop.honey, [13])
    expect coop.give(coop.bo, 2, "chair", is_extra: true) == [15, 16]
    coop.inspect(coop.honey, [15])

    with db.Pool = db.new_pool(), Db = test_db.of_scene() {
      for id in [8, 16] {
        expect_refusal(
          "only_stock_is_written_off",
          "update piece set write_off_reason = 'cracked' where id = {id}",
        )
      }

      // But for chair 9, this would be a complete set.
      _ = db.execute("update piece set write_off_reason = 'cracked' where id = 9")
      expect_refusal(
        "only_stock_is_written_off",
        """
          with counted as (update export_order set released = 2),
            added as (
              insert into teak_set (order_id, number, timber_batch_id, finish_batch_id)
              values (1, 2, 1, 2))
          update piece set set_number = 2 where id in (2, 9, 10, 11, 12, 13, 15)
          """,
      )
      expect_refusal("write_off_is_final", "update piece set write_off_reason = null")
      expect_refusal("write_off_is_final", "update piece set write_off_reason = 'wet' where id = 9")
    }
  })
}

// Chair 13 comes back from rework in delivery 5, which gets this verdict from this account.
fn accept_chair_13(verdict: Str?, inspector_id: Int?) -> sql.Statement {
  """
    with judged as (update delivery_line set verdict = {verdict} where delivery_id = 5),
      signed as (update delivery set inspector_id = {inspector_id} where id = 5)
    update piece set status = 'accepted' where id = 13
    """
}

test "the database only takes a piece as accepted on the verdict of one who isn't a workshop" {
  with_server(() => {
    coop = set_up()
    expect hand_in(coop.bo.client, [13], coop.honey).int_at("id") == 5
    with db.Pool = db.new_pool(), Db = test_db.of_scene() {
      inspector_id = 4
      expect_refusal("accepted_has_verdict", accept_chair_13(none, inspector_id))
      expect_refusal("accepted_has_verdict", accept_chair_13("rework", inspector_id))
      expect_refusal("judged_by_staff", accept_chair_13("accepted", none))
      expect_refusal("judged_by_staff", accept_chair_13("accepted", coop.bo.id))
      expect_refusal(
        "accepted_has_verdict",
        """
          insert into piece
            (assignment_id, order_id, workshop_id, kind, status, timber_batch_id, finish_batch_id)
          values (2, 1, 3, 'chair', 'accepted', 1, 2)
          """,
      )
      _ = db.execute(accept_chair_13("accepted", inspector_id))
      expect_refusal(
        "accepted_has_verdict",
        "update delivery_line set verdict = 'rework' where piece_id = 13",
      )
    }
  })
}

test "the database refuses to lose a piece, or to take one in twice or without its batches" {
  with_server(() => {
    coop = set_up()
    expect coop.give(coop.bo, 1, "chair", is_extra: true) == [15]

    with db.Pool = db.new_pool(), Db = test_db.of_scene() {
      expect_refusal(
        "piece_is_kept",
        """
          with forgotten as (delete from delivery_line where piece_id = 12)
          delete from piece where id = 12
          """,
      )
      expect_refusal(
        "piece_accepted_once",
        "insert into delivery_line (delivery_id, piece_id) values (4, 12)",
      )
      expect_refusal("delivered_has_batches", "update piece set status = 'delivered' where id = 15")
    }
  })
}

// Assignment 3 is for a chair in timber 1 and finish 2.
const named_assignment: Sql = """
  insert into assignment
    (order_id, workshop_id, kind, quantity, rate, due_on, timber_batch_id, finish_batch_id)
  values (1, 3, 'chair', 1, 70, '2027-05-01', 1, 2)
  """

fn add_named_chair(timber: Int?, finish: Int?) -> sql.Statement {
  """
    insert into piece
      (id, assignment_id, order_id, workshop_id, kind, named_timber_batch_id, named_finish_batch_id)
    values (8, 3, 1, 3, 'chair', {timber}, {finish})
    """
}

fn deliver_named_chair(pair: Pair) -> sql.Statement {
  """
    update piece set status = 'delivered', timber_batch_id = {pair.timber}, finish_batch_id = {pair.finish}
    where id = 8
    """
}

test "the database holds a piece to the batches that its assignment names, for good" {
  with_server(() => {
    coop = Coop(1)
    with db.Pool = db.new_pool(), Db = test_db.of_scene() {
      _ = db.execute("{named_assignment}")
      expect_refusal("matches_its_assignment", add_named_chair(none, none))
      expect_refusal("matches_its_assignment", add_named_chair(1, none))
      expect_refusal("matches_its_assignment", add_named_chair(1, coop.dark.finish))
      _ = db.execute(add_named_chair(1, 2))

      // It's tried when it's new, and again in rework.
      for _ in 0..2 {
        expect_refusal("delivered_as_named", deliver_named_chair(coop.dark))
        expect_refusal("delivered_as_named", deliver_named_chair(coop.pale))
        _ = db.execute(deliver_named_chair(coop.honey))
        _ = db.execute("update piece set status = 'rework' where id = 8")
      }

      expect_refusal(
        "names_both_or_neither",
        "update assignment set finish_batch_id = null where id = 3",
      )
      expect_refusal(
        "named_batches_are_final",
        """
          with freed as (update assignment set timber_batch_id = null, finish_batch_id = null)
          update piece set named_timber_batch_id = null, named_finish_batch_id = null
          """,
      )
    }
  })
}

// Ann's two stools have different rates. Both are accepted, and the first is on a statement.
const rows_without_rates: Sql = """
  insert into account (name, role) values ('ann', 'workshop');
  insert into batch (kind, code, code_key) values ('timber', 't', 't'), ('finish', 'f', 'f');
  insert into export_order (buyer, due_on, sets) values ('Teak Huis', '2027-06-01', 2);
  insert into order_part values (1, 0, 'stool', 1);
  insert into assignment (order_id, workshop_id, kind, quantity, rate, due_on)
    values (1, 2, 'stool', 1, 70, '2027-05-01'), (1, 2, 'stool', 1, 90, '2027-05-01');
  insert into delivery (workshop_id, timber_batch_id, finish_batch_id, inspected_at, inspector_id)
    values (2, 1, 2, now(), 1);
  with prepared as (insert into statement (workshop_id, total) values (2, 70)),
    judged as (
      insert into delivery_line (delivery_id, piece_id, verdict)
      values (1, 1, 'accepted'), (1, 2, 'accepted'))
  insert into piece (
    assignment_id, order_id, workshop_id, kind, status, timber_batch_id, finish_batch_id, statement_id)
  values (1, 1, 2, 'stool', 'accepted', 1, 2, 1), (2, 1, 2, 'stool', 'accepted', 1, 2, null)
  """

// These rows fit the tables as they were before `add_piece_rate`, the first step that had to
// convert what was saved. Its place in the list is fixed, since steps are only added at the end.
const steps_before_piece_rates = 22

// The server finds an older build's database, and runs the rest of the steps as it starts.
fn with_upgraded_server(scene: fn()) {
  old_steps = Migrations.steps[..steps_before_piece_rates]
  test_db.run(server.main, old_steps, inserts: [rows_without_rates], scene)
}

test "pieces that were saved without a rate get their assignments', and are paid as before" {
  with_upgraded_server(() => {
    expect coordinator().get("/statements/1").int_at("lines.0.amount") == 70
    expect coordinator().post("/workshops/2/statements", "").int_at("total") == 90
    expect coordinator().post("/orders/1/releases", `{}`).int_at("sets.size") == 2
  })
}

test "work that an older build saved can be corrected, and its statements read as before" {
  with_upgraded_server(() => {
    expect not coordinator().get("/assignments").body.contains("first_rate")
    expect correct(1, 700).int_at("first_rate") == 70
    expect correct(2, 900).int_at("first_rate") == 90
    expect coordinator().get("/statements/1").int_at("lines.0.amount") == 70
    expect coordinator().post("/workshops/2/statements", "").int_at("total") == 900
  })
}

test "a statement that an older build saved can be paid, reversed and canceled" {
  with_upgraded_server(() => {
    expect pay(1, "BRI 1").status() == 201
    expect record_reversal(1, "BRI 1").status() == 200
    expect correct(1, 700).status() == 200
    expect cancel_statement(1).int_at("lines.0.amount") == 70
    expect coordinator().post("/workshops/2/statements", "").int_at("total") == 790
  })
}

// ## TABLES.md

const tables_page: Str = embed "../TABLES.md"

fn names_in_database(query: Sql) -> Set<Text> {
  Set.of(test_db.rows(query).map(row => row[0] else panic("a name isn't null")))
}

test "TABLES.md lists just the columns and the rules that the database has" {
  var columns = Set<Text>(), rules = Set<Text>(), table_name = ""
  for line in tables_page.lines() {
    if line.strip_prefix("## ") is some(name) { table_name = name }
    if line.strip_prefix("- `") is some(rest) { rules.add(rest.cut('`').0) }
    if line.strip_prefix("Columns: ") is some(names) {
      for name in names.split_text(", ") { columns.add("{table_name}.{name}") }
    }
  }

  with_server(() => {
    expect columns == names_in_database("""
      select table_name || '.' || column_name from information_schema.columns
      where table_schema = 'public' and table_name !~ '^(st_|acted_once)'
      """)

    // A rule is a constraint, a unique index or a trigger. Postgres names the plain ones itself.
    expect rules == names_in_database("""
      select name from (
        select conrelid, conname::text from pg_constraint where contype in ('c', 'f', 'u')
        union select indrelid, indexrelid::regclass::text from pg_index where indisunique
        union select tgrelid, regexp_replace(tgname, '^st_rule_(.*)_[0-9]+$', '\\1') from pg_trigger
          where not tgisinternal) as rule (table_id, name)
      join pg_class on pg_class.oid = table_id
      where relnamespace = 'public'::regnamespace and relname !~ '^(st_|acted_once)'
        and name !~ '_(pkey|fkey|key|check)$'
      """)
  })
}
