// An inspector accepts some of a delivery's pieces, and sends the others back for rework.
import error
import json { Json }
import server/db { Tx }
import server/http { Created }
import server/row
import server/verbs { Verbs }
import ./access { Bearer, Inspector }
import ./deliveries { Delivery, DeliveryView }
import ./inputs { Reason }

pub fn add_routes(edit router: http.Router<Bearer>) {
  // There's room for the longest reason on each piece of the largest delivery.
  router.with(http.Options { max_body: 4 << 20 }, group => {
    group.change("POST /deliveries/:id/inspection", inspect)
  })
}

data Rework is Json { piece_id: Int, reason: Reason }

// Both lists name their pieces, so that one which the inspector overlooked isn't accepted for that.
data Inspection is Json { accepted: List<Int> = [], rework: List<Rework> = [] }

fn Inspection.judges_each_once(self, piece_ids: [Int]) -> Bool {
  (@accepted + @rework.map(sent_back => sent_back.piece_id)).sorted() == piece_ids.sorted()
}

fn inspect(
  inspector: Inspector,
  edit tx: Tx,
  id: Int,
  inspection: Inspection,
) -> Created<DeliveryView> {
  rows = access.writable_deliveries(inspector.user)
  if error.found(tx.find_for_update<Delivery>(rows, id)).inspected_at is not none {
    fail error.conflict("That delivery has been inspected.", code: "already_inspected")
  }

  lines = access.writable_delivery_lines(inspector.user)
  piece_ids = tx.all<Int>("select piece_id from {lines} where delivery_id = {id}")
  if not inspection.judges_each_once(piece_ids) {
    fail error.bad_request(
      "List each of the delivery's pieces once, under accepted or rework.",
      code: "pieces_differ",
    )
  }

  rework_ids = inspection.rework.map(sent_back => sent_back.piece_id)
  reasons = inspection.rework.map(sent_back => Text(sent_back.reason))
  tx.execute("""
    update {lines} set
      verdict = case when piece_id = any({inspection.accepted}) then 'accepted' else 'rework' end,
      reason = ({reasons}::text[])[array_position({rework_ids}::bigint[], piece_id)]
    where delivery_id = {id}
    """)

  pieces = access.lock_pieces(edit tx, inspector.user, "id = any({piece_ids})")
  tx.execute("update {pieces} set status = 'accepted' where id = any({inspection.accepted})")
  tx.execute("update {pieces} set status = 'rework' where id = any({rework_ids})")

  inspected = row.required(tx.execute_one<Delivery>("""
    update {rows} set inspected_at = now(), inspector_id = {inspector.user.account_id}
    where id = {id} returning *
    """))
  Created(deliveries.view(edit tx, lines.read_only(), inspected))
}
