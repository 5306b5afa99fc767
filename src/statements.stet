// A workshop's pay. A piece is earned when it's accepted, and goes on the workshop's next
// statement. Nothing here reads sets, orders or another workshop's pieces, so pay can't wait on
// them.
import error
import format
import json { Json }
import sql { Everyone, Row, Rows, Writable }
import server/db { Page, Tx }
import server/http { Created }
import server/row
import server/row_ids { Id }
import server/verbs { Verbs }
import ./access { Bearer, Coordinator, Pieces, Statements, User }
import ./inputs { Name, Paging, Reason }

pub fn add_routes(edit router: http.Router<Bearer>) {
  router.query("GET /workshops/:id/earnings", show_earnings)
  router.change("POST /workshops/:id/statements", prepare)
  router.read("GET /statements", list_statements)
  router.query("GET /statements/:id", show_statement)
  router.change("POST /statements/:id/payment", record_payment)
  router.change("POST /statements/:id/reversal", reverse_payment)
  router.change("POST /statements/:id/cancellation", cancel)
}

// Amounts are in rupiah.
data Statement is Json, Row {
  id: Id<Statements>,
  workshop_id: Int,
  total: Int,
  prepared_at: Moment,
  paid_at: Moment?,
  payment_reference: Text?,
  canceled_at: Moment?,
}

fn Statement.refuse_if_paid_or_canceled(self) {
  if @paid_at is not none {
    fail error.conflict("That statement has been paid.", code: "already_paid")
  }

  if @canceled_at is not none {
    fail error.conflict("That statement has been canceled.", code: "canceled")
  }
}

data Line is Json, Row {
  assignment_id: Int,
  order_id: Int,
  kind: Text,
  pieces: Int,
  rate: Int,
  amount: Int,
}

data ReversedPayment is Json, Row {
  reference: Text,
  paid_at: Moment,
  reason: Text,
  reversed_at: Moment,
}

data StatementView is Json {
  statement: format.Flat<Statement>,
  lines: List<Line>,
  reversed_payments: List<ReversedPayment>? = none,  // It's left out until there's one.
}

StatementView is row_ids.Searchable {
  skip lines
  skip reversed_payments
}

// Returns the pay for these pieces, with a line for each assignment. A piece that's on a statement
// has a rate of its own, and the others' is looked up for each line. In a join, Postgres may take a
// workshop that's new to it to have few rows, and compare each piece with each assignment.
fn lines_for(edit tx: Tx, user: User, pieces: Rows<Pieces>) -> List<Line> {
  assignments = access.readable_assignments(user)
  tx.all<Line>("""
    select *, pieces * rate as amount from (
      select assignment_id, order_id, kind, count(*) as pieces,
        coalesce(rate, (select rate from {assignments} where id = piece.assignment_id)) as rate
      from {pieces} group by assignment_id, order_id, kind, piece.rate) line
    order by assignment_id
    """)
}

// The pieces that a workshop has earned, and that no statement has yet.
fn earned_by(workshop_id: Int) -> sql.Where<Pieces> {
  "workshop_id = {workshop_id} and status = 'accepted' and statement_id is null"
}

data Earnings is Json { total: Int, lines: List<Line> }

fn earnings_for(edit tx: Tx, user: User, pieces: Rows<Pieces>) -> Earnings {
  lines = lines_for(edit tx, user, pieces)
  Earnings { total: lines.sum(line => line.amount), lines }
}

// It's 404 unless the id is a workshop's whose pay the caller may see, and 403 for an inspector.
fn refuse_unknown_workshop(edit tx: Tx, user: User, id: Int) {
  _ = error.found(tx.one<Int>("select id from {access.readable_payees(user)} where id = {id}"))
}

// What a statement would say, if it were prepared now.
fn show_earnings(user: User, edit tx: Tx, id: Int) -> Earnings {
  refuse_unknown_workshop(edit tx, user, id)
  earnings_for(edit tx, user, access.readable_pieces(user).where(earned_by(id)))
}

// A workshop's statements are prepared and canceled in turn, so that a new one can't miss pieces
// that have just come back. Its account isn't the lock, since its own deliveries hold that.
fn lock_pay(edit tx: Tx, workshop_id: Int) {
  key = "pay of {workshop_id}"
  tx.execute("select pg_advisory_xact_lock(hashtextextended({key}, 0))")
}

// Returns the pieces that a workshop has earned, and holds them and their rates until the commit.
// It takes three locks, and their order matters:
// 1. The workshop's pay. `cancel` also takes that before any piece, so neither can wait for the
//    other while holding what it needs, and the pieces are only chosen once a cancellation is over.
// 2. The pieces.
// 3. Their assignments, which are only known once the pieces are. This holds off a correction of
//    their rates, and nothing that records work. A correction locks no piece, so it can't deadlock.
fn lock_earnings(
  edit tx: Tx,
  coordinator: Coordinator,
  workshop_id: Int,
) -> Writable<Pieces, Everyone> {
  lock_pay(edit tx, workshop_id)
  earned = access.lock_pieces(edit tx, coordinator.user, earned_by(workshop_id))
  _ = tx.all<Int>("""
    select id from {access.writable_assignments(coordinator)}
    where id = any(array(select assignment_id from {earned})) for share
    """)
  earned
}

fn prepare(
  coordinator: Coordinator,
  edit tx: Tx,
  id: Int,
  body: http.Body,
) -> Created<StatementView> {
  inputs.check_empty(body)
  refuse_unknown_workshop(edit tx, coordinator.user, id)

  earned = lock_earnings(edit tx, coordinator, id)
  Earnings { total, lines } = earnings_for(edit tx, coordinator.user, earned.read_only())
  if lines.is_empty() {
    fail error.conflict("Every accepted piece is on a statement.", code: "nothing_to_pay")
  }

  statement = row.required(tx.execute_one<Statement>("""
    insert into {access.writable_statements(coordinator)} (workshop_id, total) values ({id}, {total})
    returning *
    """))
  assignments = access.readable_assignments(coordinator.user)
  tx.execute("""
    update {earned} set statement_id = {statement.id},
      rate = (select rate from {assignments} where id = piece.assignment_id)
    """)
  Created(StatementView { statement: format.Flat(statement), lines })
}

data Filter is http.Query { workshop_id: Int? = none, is_paid: Bool? = none }

fn list_statements(user: User, filter: Filter, paging: Paging) -> Page<Statement> {
  var rows = access.readable_statements(user)
  if filter.workshop_id is some(id) { rows = rows.where("workshop_id = {id}") }
  if filter.is_paid is some(is_paid) {
    rows = rows.where("(paid_at is not null) = {is_paid} and canceled_at is null")
  }

  db.page<Statement>(rows, "id", paging.page())
}

fn show_statement(user: User, edit tx: Tx, id: Int) -> StatementView {
  statement = error.found(tx.find<Statement>(access.readable_statements(user), id))
  lines = if statement.canceled_at is none {
    lines_for(edit tx, user, access.readable_pieces(user).where("statement_id = {id}"))
  } else {
    tx.all<Line>("""
      select * from {access.readable_canceled_lines(user)} where statement_id = {id}
      order by assignment_id
      """)
  }

  reversed = tx.all<ReversedPayment>(
    "select * from {access.readable_reversed_payments(user)} where statement_id = {id} order by id"
  )
  StatementView {
    statement: format.Flat(statement),
    lines,
    reversed_payments: if reversed.is_empty() { none } else { reversed },
  }
}

// The reference is the bank transfer's or the receipt's. The service itself moves no money.
data Payment is Json { reference: Name }

// Its time is taken once it holds the statement, as a reversal's is. Otherwise one that had waited
// for the other could show as the earlier.
fn record_payment(
  coordinator: Coordinator,
  edit tx: Tx,
  id: Int,
  payment: Payment,
) -> Created<Statement> {
  rows = access.writable_statements(coordinator)
  error.found(tx.find_for_update<Statement>(rows, id)).refuse_if_paid_or_canceled()
  Created(row.required(tx.execute_one<Statement>("""
    update {rows} set paid_at = statement_timestamp(), payment_reference = {payment.reference}
    where id = {id} returning *
    """)))
}

data Reversal is Json { reference: Name, reason: Reason }

// It names the payment, so that a request that's late or repeated can't take back another.
fn reverse_payment(
  coordinator: Coordinator,
  edit tx: Tx,
  id: Int,
  wanted: Reversal,
) -> StatementView {
  rows = access.writable_statements(coordinator)
  statement = error.found(tx.find_for_update<Statement>(rows, id))
  if statement.payment_reference != some(wanted.reference) {
    fail error.conflict(
      "That statement has no payment with that reference.",
      code: "no_such_payment",
    )
  }

  tx.execute("""
    insert into {access.writable_reversed_payments(coordinator).under_parent(id)}
      (reference, paid_at, reason, reversed_at)
    values ({wanted.reference}, {statement.paid_at}, {wanted.reason}, statement_timestamp())
    """)
  tx.execute("update {rows} set paid_at = null, payment_reference = null where id = {id}")
  show_statement(coordinator.user, edit tx, id)
}

// Its pieces give up their rates with their statement, and so are earned at their assignments'.
fn cancel(coordinator: Coordinator, edit tx: Tx, id: Int, body: http.Body) -> StatementView {
  inputs.check_empty(body)
  rows = access.writable_statements(coordinator)
  statement = error.found(tx.find_for_update<Statement>(rows, id))
  statement.refuse_if_paid_or_canceled()

  lock_pay(edit tx, statement.workshop_id)
  pieces = access.lock_pieces(edit tx, coordinator.user, "statement_id = {id}")
  lines = lines_for(edit tx, coordinator.user, pieces.read_only())
  _ = tx.insert_all(access.writable_canceled_lines(coordinator).under_parent(id), lines)
  tx.execute("update {pieces} set statement_id = null, rate = null")
  tx.execute("update {rows} set canceled_at = statement_timestamp() where id = {id}")
  show_statement(coordinator.user, edit tx, id)
}
