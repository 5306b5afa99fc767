// A workshop hands in pieces, new or reworked, that share a timber batch and a finish batch.
import error
import format
import json { Json }
import sql { Row, Rows }
import server/db { Page, Tx }
import server/http { Created }
import server/row
import server/row_ids { Id }
import server/verbs { Verbs }
import ./access { Bearer, Deliveries, DeliveryLines, User }
import ./batches
import ./inputs { Ids, Paging }
import ./lots { Lot }
import ./pieces { Named, Piece }

pub fn add_routes(edit router: http.Router<Bearer>) {
  router.read("GET /deliveries", list_deliveries)
  router.query("GET /deliveries/:id", show_delivery)
  router.change("POST /deliveries", deliver)
}

pub data Delivery is Json, Row {
  id: Id<Deliveries>,
  workshop_id: Int,
  lot: format.Flat<Lot>,
  delivered_at: Moment,
  inspected_at: Moment?,
  inspector_id: Int?,
}

pub type Verdict = accepted | rework
pub Verdict is Json
pub Verdict is Row

// What became of a piece in one delivery. A piece that's reworked has a line in each of several.
pub data Line is Json, Row { piece_id: Int, verdict: Verdict?, reason: Text? }

pub data DeliveryView is Json { delivery: format.Flat<Delivery>, pieces: List<Line> }
pub DeliveryView is row_ids.Searchable { skip pieces }

pub fn view(edit tx: Tx, lines: Rows<DeliveryLines>, take delivery: Delivery) -> DeliveryView {
  DeliveryView {
    pieces: tx.all<Line>(
      "select * from {lines} where delivery_id = {delivery.id} order by piece_id"
    ),
    delivery: format.Flat(delivery),
  }
}

data Filter is http.Query { is_inspected: Bool? = none }

fn list_deliveries(user: User, filter: Filter, paging: Paging) -> Page<Delivery> {
  var rows = access.readable_deliveries(user)
  if filter.is_inspected is some(is_inspected) {
    rows =
      rows.where(if is_inspected { "inspected_at is not null" } else { "inspected_at is null" })
  }

  db.page<Delivery>(rows, "id", paging.page())
}

fn show_delivery(user: User, edit tx: Tx, id: Int) -> DeliveryView {
  delivery = error.found(tx.find<Delivery>(access.readable_deliveries(user), id))
  view(edit tx, access.readable_delivery_lines(user), delivery)
}

data NewDelivery is Json { piece_ids: Ids, timber_batch_id: Int, finish_batch_id: Int }
data NewLine is Row { piece_id: Int }
data HandedIn is Row { piece: Piece, named: Named }

// Staff may record it for a workshop that brings its pieces in person.
fn deliver(user: User, edit tx: Tx, new: NewDelivery) -> Created<DeliveryView> {
  lot = Lot { timber_batch_id: new.timber_batch_id, finish_batch_id: new.finish_batch_id }
  batches.check_lot(edit tx, user, lot)

  locked = access.lock_pieces(edit tx, user, "id = any({new.piece_ids})")
  found = tx.all<HandedIn>("select * from {locked} order by id")
  if found.size != new.piece_ids.size { fail error.not_found() }
  workshop_id = found[0].piece.workshop_id
  for HandedIn { piece, .. } in found {
    if piece.workshop_id != workshop_id {
      fail error.bad_request("A delivery comes from one workshop.", code: "mixed_workshops")
    }

    pieces.check_at_workshop(piece)
  }

  // This comes after the other refusals, whichever pieces those are for.
  for HandedIn { piece, named } in found {
    if named.lot() is some(named_lot) and named_lot != lot {
      fail error.conflict("Piece {piece.id} was given out in other batches.", code: "wrong_batches")
    }
  }

  delivery = row.required(tx.execute_one<Delivery>("""
    insert into {access.writable_deliveries(user)} (workshop_id, timber_batch_id, finish_batch_id)
    values ({workshop_id}, {lot.timber_batch_id}, {lot.finish_batch_id}) returning *
    """))
  lines = access.writable_delivery_lines(user)
  _ = tx.insert_all(
    lines.under_parent(delivery.id),
    found.map(handed_in => NewLine { piece_id: handed_in.piece.id }),
  )
  tx.execute("""
    update {locked} set status = 'delivered',
      timber_batch_id = {lot.timber_batch_id}, finish_batch_id = {lot.finish_batch_id}
    """)
  Created(view(edit tx, lines.read_only(), delivery))
}
