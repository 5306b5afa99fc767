// Each piece of furniture has one row, from when it's assigned. Its id is its number on the floor.
import error
import format
import json { Json }
import sql { Row }
import server/db { Page }
import server/http
import server/verbs { Verbs }
import ./access { Bearer, Pieces, User }
import ./inputs { Paging }
import ./lots { Lot, OptionalLot }

pub fn add_routes(edit router: http.Router<Bearer>) { router.read("GET /pieces", list_pieces) }

// A piece goes between `delivered` and `rework` any number of times. The last two are final.
pub type Status = assigned | delivered | rework | accepted | withdrawn
pub Status is Json
pub Status is Row

pub data Piece is Json, Row {
  id: Int,
  order_id: Int,
  assignment_id: Int,
  workshop_id: Int,
  kind: Text,
  status: Status,
  lot: format.Flat<OptionalLot>,  // It's that of its latest delivery.
  set_number: Int?,
  statement_id: Int?,
  write_off_reason: Text?,  // A piece that's written off is still accepted.
}

// The batches that a piece's assignment names, if any. A piece doesn't show them.
pub data Named is Row { named_timber_batch_id: Int?, named_finish_batch_id: Int? }

pub fn Named.lot(self) -> Lot? {
  Lot { timber_batch_id: try @named_timber_batch_id, finish_batch_id: try @named_finish_batch_id }
}

// The pieces that a set could be made from.
pub fn in_stock() -> sql.Fragment<Pieces> {
  "status = 'accepted' and set_number is null and write_off_reason is null"
}

// A piece is at its workshop while it's new or in rework.
const at_workshop_statuses: List<Status> = [:assigned, :rework]

pub fn at_workshop() -> sql.Fragment<Pieces> { "status = any({at_workshop_statuses})" }

pub fn check_at_workshop(piece: Piece) {
  if not at_workshop_statuses.has(piece.status) {
    fail error.conflict("Piece {piece.id} is {piece.status}.", code: "not_at_workshop")
  }
}

data Filter is http.Query {
  order_id: Int? = none,
  assignment_id: Int? = none,
  workshop_id: Int? = none,
  statement_id: Int? = none,
  status: Status? = none,
}

fn list_pieces(user: User, filter: Filter, paging: Paging) -> Page<Piece> {
  var rows = access.readable_pieces(user)
  if filter.order_id is some(id) { rows = rows.where("order_id = {id}") }
  if filter.assignment_id is some(id) { rows = rows.where("assignment_id = {id}") }
  if filter.workshop_id is some(id) { rows = rows.where("workshop_id = {id}") }
  if filter.statement_id is some(id) { rows = rows.where("statement_id = {id}") }
  if filter.status is some(status) { rows = rows.where("status = {status}") }
  db.page<Piece>(rows, "id", paging.page())
}
