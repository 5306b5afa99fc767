// Shows the coordinator how an order will come out, and what's still to give out.
import error
import format
import json { Json }
import sql { Row }
import server/db { Tx }
import server/http
import server/verbs { Verbs }
import ./access { Bearer, Coordinator }
import ./gaps { OpenOrder, Plan }
import ./lots { Lot, OptionalLot }
import ./orders { Order, Part }
import ./pieces
import ./tallies { Tally, holdings_of }

pub fn add_routes(edit router: http.Router<Bearer>) {
  // The largest answer has some 60,000 lines, and takes about all of the usual limit.
  router.with(http.Options { cpu: 2s }, group => {
    group.query("GET /orders/:id/outlook", show_outlook)
  })
}

data Supply is Json, Row { lot: format.Flat<Lot>, kind: Text, in_stock: Size, coming: Size }
data Undecided is Json, Row { kind: Text, count: Size }

// A line with no batches is for sets that have to be made whole.
data Needed is Json { lot: format.Flat<OptionalLot>, kind: Text, count: Size }

data Outlook is Json {
  pieces: List<Supply>,
  undecided: List<Undecided>,
  sets_expected: Int,
  to_give_out: List<Needed>,
}

fn show_outlook(coordinator: Coordinator, edit tx: Tx, id: Int) -> Outlook {
  order = error.found(tx.find<Order>(access.readable_orders(coordinator.as_inspector()), id))
  parts = orders.parts_of(edit tx, coordinator.as_inspector(), id)
  supplies = supplies_of(edit tx, coordinator, id)

  // The order as it would be if all that's coming were accepted.
  holdings = holdings_of(parts, supplies.map(supply => Tally {
    lot: supply.lot.value,
    kind: supply.kind,
    count: supply.in_stock + supply.coming,
  }))

  expected = OpenOrder { id, parts, unreleased: order.sets - order.released, holdings }
  Outlook {
    pieces: supplies,
    undecided: undecided_of(edit tx, coordinator, id),
    sets_expected: expected.ready(),
    to_give_out: lines_of(expected.plan(), expected.parts),
  }
}

// A piece that names its batches has no others once it's delivered. The lots' order here also
// breaks the plan's ties.
fn supplies_of(edit tx: Tx, coordinator: Coordinator, order_id: Int) -> List<Supply> {
  tx.all<Supply>("""
    select coalesce(named_timber_batch_id, timber_batch_id) as timber_batch_id,
      coalesce(named_finish_batch_id, finish_batch_id) as finish_batch_id, kind,
      count(*) filter (where status = 'accepted') as in_stock,
      count(*) filter (where status <> 'accepted') as coming
    from {access.readable_pieces(coordinator.user)}
      join {access.readable_order_parts(coordinator.as_inspector())} using (order_id, kind)
    where order_id = {order_id} and ({pieces.in_stock()} or status = 'delivered'
      or ({pieces.at_workshop()} and named_timber_batch_id is not null))
    group by 1, 2, position, kind
    order by 1, 2, position
    """)
}

fn undecided_of(edit tx: Tx, coordinator: Coordinator, order_id: Int) -> List<Undecided> {
  tx.all<Undecided>("""
    select kind, count(*) as count
    from {access.readable_pieces(coordinator.user)}
      join {access.readable_order_parts(coordinator.as_inspector())} using (order_id, kind)
    where order_id = {order_id} and {pieces.at_workshop()} and named_timber_batch_id is null
    group by position, kind
    order by position
    """)
}

fn lines_of(plan: Plan, parts: [Part]) -> List<Needed> {
  plan.top_ups.flat_map(top_up => lines_in(top_up.lot, parts, top_up.counts))
    + lines_in(none, parts, parts.map(part => plan.whole_sets * part.per_set))
}

fn lines_in(lot: Lot?, parts: [Part], counts: [Size]) -> List<Needed> {
  var lines = List<Needed>()
  for at, part in parts {
    if counts[at] == 0 { continue }
    lines.push(Needed { lot: lots.shown(lot), kind: part.kind, count: counts[at] })
  }

  lines
}
