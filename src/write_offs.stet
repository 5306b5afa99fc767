// Takes pieces that were spoiled after they were accepted out of stock. Their pay is untouched.
import error
import json { Json }
import server/db { Tx }
import server/http { Created }
import server/verbs { Verbs }
import ./access { Bearer, Coordinator }
import ./inputs { Ids, Reason }
import ./pieces

pub fn add_routes(edit router: http.Router<Bearer>) { router.change("POST /write-offs", write_off) }

data WriteOff is Json { piece_ids: Ids, reason: Reason }
data WrittenOff is Json { piece_ids: List<Int> }

fn write_off(coordinator: Coordinator, edit tx: Tx, wanted: WriteOff) -> Created<WrittenOff> {
  ids = wanted.piece_ids.sorted()
  order_ids = tx.all<Int>(
    "select order_id from {access.readable_pieces(coordinator.user)} where id = any({ids})"
  )
  if order_ids.size != ids.size { fail error.not_found() }

  // A release counts on an order's stock for as long as it holds the order.
  _ = tx.all<Int>("""
    select id from {access.writable_orders(coordinator)} where id = any({order_ids})
    order by id for no key update
    """)

  // It locks no piece that's still being worked on, or pay could wait on that one's delivery.
  locked = access.lock_pieces(edit tx, coordinator.user, "id = any({ids}) and {pieces.in_stock()}")
  in_stock = Set.of(tx.all<Int>("select id from {locked}"))
  if ids.first_where(id => not in_stock.has(id)) is some(id) {
    fail error.conflict("Piece {id} isn't in stock.", code: "not_in_stock")
  }

  tx.execute("update {locked} set write_off_reason = {wanted.reason}")
  Created(WrittenOff { piece_ids: ids })
}
