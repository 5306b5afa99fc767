// Work that's given to a workshop: some pieces of one kind for one order, at an agreed rate.
import error
import format
import json { Json }
import sql { Row }
import time { Date }
import server/db { Page, Tx }
import server/http { Created }
import server/row
import server/row_ids { Id }
import server/verbs { Verbs }
import ./access { Assignments, Bearer, Coordinator, User }
import ./batches
import ./division
import ./inputs { Ids, Name, Paging }
import ./lots { Lot, OptionalLot }
import ./orders { Order, Part, max_pieces }
import ./pieces { Piece }

pub fn add_routes(edit router: http.Router<Bearer>) {
  router.read("GET /assignments", list_assignments)
  router.change("POST /orders/:id/assignments", assign)
  router.change("PATCH /assignments/:id", correct_rate)
  router.change("POST /assignments/:id/withdrawal", withdraw)
}

// Rupiah for each accepted piece.
type Rate = Int where 1 <= it <= 1_000_000_000

data Assignment is Json, Row {
  id: Id<Assignments>,
  order_id: Int,
  workshop_id: Int,
  kind: Text,
  quantity: Int,
  rate: Int,
  first_rate: Int?,  // The rate that it was given out at, if that differs.
  due_on: Date,
  lot: format.Flat<OptionalLot>,  // If it names none, it can be delivered in any.
}

data Filter is http.Query { order_id: Int? = none, workshop_id: Int? = none }

fn list_assignments(user: User, filter: Filter, paging: Paging) -> Page<Assignment> {
  var rows = access.readable_assignments(user)
  if filter.order_id is some(id) { rows = rows.where("order_id = {id}") }
  if filter.workshop_id is some(id) { rows = rows.where("workshop_id = {id}") }
  db.page<Assignment>(rows, "id", paging.page())
}

type Quantity = Int where 1 <= it <= max_pieces

data Work {
  kind: Name,
  workshop_ids: Ids,
  rate: Rate,
  due_on: Date,
  quantity: Quantity? = none,  // If it's left out, all that the order still has to give out.
  is_extra: Bool = false,  // Allows more than that, to replace pieces whose batches don't match.
  timber_batch_id: Int? = none,
  finish_batch_id: Int? = none,
}

// A blank in a form mustn't give out all that's left, or leave the batches to the workshop.
Work is Json { null_is_none = false }

// Refuses work that names just one of the two batches.
fn Work.named_lot(self) -> Lot? {
  if @timber_batch_id is none and @finish_batch_id is none { return none }
  Lot {
    timber_batch_id: error.check_field(
      "timber_batch_id",
      @timber_batch_id,
      "is needed with a finish",
    ),
    finish_batch_id: error.check_field(
      "finish_batch_id",
      @finish_batch_id,
      "is needed with a timber",
    ),
  }
}

data Assigned is Json { assignments: List<Assignment> }

fn assign(coordinator: Coordinator, edit tx: Tx, id: Int, work: Work) -> Created<Assigned> {
  order = error.found(tx.find_for_update<Order>(access.writable_orders(coordinator), id))
  parts = orders.parts_of(edit tx, coordinator.as_inspector(), id)
  found = orders.part_named(parts, work.kind)
  part = error.check_field("kind", found, "isn't one of the order's parts")
  check_workshops(edit tx, coordinator, work.workshop_ids)
  if work.named_lot() is some(lot) { batches.check_lot(edit tx, coordinator.user, lot) }

  quantity =
    quantity_to_give(work, order.sets * part.per_set, given_out(edit tx, coordinator, id, part))
  var assignments = List<Assignment>()
  for turn, share in division.divide(quantity, part.per_set, work.workshop_ids.size) {
    if share == 0 { continue }
    assignments.push(give(edit tx, coordinator, id, part, work, work.workshop_ids[turn], share))
  }

  Created(Assigned { assignments })
}

fn check_workshops(edit tx: Tx, coordinator: Coordinator, ids: [Int]) {
  known = row.required(tx.one<Int>("""
    select count(*) from {access.readable_accounts(coordinator.as_inspector())}
    where id = any({ids}) and role = 'workshop'
    """))
  if known != ids.size {
    fail error.bad_request("Each of workshop_ids has to be a workshop's.", code: "not_a_workshop")
  }
}

// How many of an order's pieces are with workshops, or were accepted and haven't been written off.
data Given is Row { of_kind: Size, in_all: Size }

fn given_out(edit tx: Tx, coordinator: Coordinator, order_id: Int, part: Part) -> Given {
  row.required(tx.one<Given>("""
    select count(*) filter (where kind = {part.kind}) as of_kind, count(*) as in_all
    from {access.readable_pieces(coordinator.user)}
    where order_id = {order_id} and status <> 'withdrawn' and write_off_reason is null
    """))
}

// The largest order has room for as many extra pieces again.
const max_with_extras = 2 * max_pieces

fn quantity_to_give(work: Work, ordered: Int, given: Given) -> Size {
  left = max(ordered - given.of_kind, 0)
  quantity = work.quantity else left
  if quantity == 0 or (quantity > left and not work.is_extra) {
    fail error.conflict(
      "{left} are left to give out. For more, send a quantity and is_extra.",
      code: "over_ordered",
    )
  }

  if given.in_all + quantity > max_with_extras {
    fail error.conflict(
      "An order may have up to {max_with_extras} pieces with its extras.",
      code: "too_many_pieces",
    )
  }

  quantity
}

// Each piece gets its row now, and keeps it through any rework.
fn give(
  edit tx: Tx,
  coordinator: Coordinator,
  order_id: Int,
  part: Part,
  work: Work,
  workshop_id: Int,
  quantity: Int,
) -> Assignment {
  assignment = row.required(tx.execute_one<Assignment>("""
    insert into {access.writable_assignments(coordinator)}
      (order_id, workshop_id, kind, quantity, rate, due_on, timber_batch_id, finish_batch_id)
    values ({order_id}, {workshop_id}, {part.kind}, {quantity}, {work.rate}, {work.due_on},
      {work.timber_batch_id}, {work.finish_batch_id})
    returning *
    """))
  tx.execute("""
    insert into {access.addable_pieces(coordinator)}
      (assignment_id, order_id, workshop_id, kind, named_timber_batch_id, named_finish_batch_id)
    select {assignment.id}, {order_id}, {workshop_id}, {part.kind},
      {work.timber_batch_id}, {work.finish_batch_id}
    from generate_series(1, {quantity}::int)
    """)
  assignment
}

data Correction is Json { rate: Rate }

// It touches no piece. Those on a statement have their own rates, and the rest go by this one.
fn correct_rate(coordinator: Coordinator, edit tx: Tx, id: Int, wanted: Correction) -> Assignment {
  error.found(tx.execute_one<Assignment>("""
    update {access.writable_assignments(coordinator)}
    set rate = {wanted.rate}, first_rate = nullif(coalesce(first_rate, rate), {wanted.rate})
    where id = {id} returning *
    """))
}

// With no ids, it's for every piece that's still at the workshop. A null isn't taken to mean that.
data Withdrawal { piece_ids: Ids? = none }
Withdrawal is Json { null_is_none = false }

data Withdrawn is Json { piece_ids: List<Int> }

// Takes back late or spoiled work, so that it can be given to another workshop. A piece that's
// waiting for an inspector can't be withdrawn, since its workshop may have earned its pay.
fn withdraw(coordinator: Coordinator, edit tx: Tx, id: Int, wanted: Withdrawal) -> Withdrawn {
  _ = error.found(tx.find<Assignment>(access.readable_assignments(coordinator.user), id))
  which: sql.Where<access.Pieces> = match wanted.piece_ids {
    some(ids) => "assignment_id = {id} and id = any({ids})"
    none => "assignment_id = {id} and {pieces.at_workshop()}"
  }

  locked = access.lock_pieces(edit tx, coordinator.user, which)
  found = tx.all<Piece>("select * from {locked} order by id")
  if wanted.piece_ids is some(ids) and found.size != ids.size { fail error.not_found() }
  for piece in found { pieces.check_at_workshop(piece) }

  tx.execute("update {locked} set status = 'withdrawn'")
  Withdrawn { piece_ids: found.map(piece => piece.id) }
}
