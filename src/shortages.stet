// Shows the coordinator which few pieces would free the most sets, and who has such pieces in hand.
import error
import format
import json { Json }
import sql { Row, Rows }
import time { Date }
import server/db { Tx }
import server/http
import server/verbs { Verbs }
import ./access { Bearer, Coordinator, Orders }
import ./gaps { Gap, OpenOrder }
import ./lots { Lot, OptionalLot }
import ./orders { Order, Part, SetCount }
import ./pieces { Named, Status }
import ./tallies { Tally, holdings_of }

pub fn add_routes(edit router: http.Router<Bearer>) {
  // On a busy machine, an order with the most stock takes about all of the usual limit.
  router.with(http.Options { cpu: 2s }, group => { group.query("GET /shortages", show_shortages) })
}

// The largest is enough for a whole set of the largest design.
type Budget = Int where 1 <= it <= 2_000

data Question is http.Query { pieces: Budget = 20, order_id: Int? = none }

data Ready is Json { order_id: Int, sets: Int }

data Missing is Json { kind: Text, count: Size }

data NearlySet is Json { order_id: Int, lot: format.Flat<OptionalLot>, missing: List<Missing> }

// Some pieces of one assignment that haven't been accepted yet.
data Outstanding is Json, Row {
  order_id: Int,
  kind: Text,
  workshop_id: Int,
  assignment_id: Int,
  due_on: Date,
  status: Status,
  lot: format.Flat<OptionalLot>,  // It's that of their latest delivery.
  count: Int,
}

data Shortages is Json {
  ready: List<Ready>,
  pieces_missing: Int,
  sets_freed: Int,
  sets: List<NearlySet>,
  outstanding: List<Outstanding>,
}

fn show_shortages(coordinator: Coordinator, edit tx: Tx, question: Question) -> Shortages {
  var rows = access.readable_orders(coordinator.as_inspector())
  if question.order_id is some(id) {
    _ = error.found(tx.find<Order>(rows, id))
    rows = rows.where("id = {id}")
  }

  open = open_orders(edit tx, coordinator, rows)
  best = gaps.best(open, question.pieces)
  Shortages {
    ready: open
      .map(order => Ready { order_id: order.id, sets: order.ready() })
      .filter(ready => ready.sets > 0),
    pieces_missing: best.sum(gap => gap.pieces()),
    sets_freed: best.size,
    sets: best.map(gap => NearlySet {
      order_id: gap.order_id,
      lot: lots.shown(gap.lot),
      missing: gap.missing.map(missing => Missing { kind: missing.kind, count: missing.count }),
    }),
    outstanding: outstanding_for(edit tx, coordinator, best),
  }
}

data Unfilled is Row { id: Int, unreleased: SetCount }
data ListedPart is Row { order_id: Int, part: Part }
data InStock is Row { order_id: Int, tally: Tally }

// Returns those of `rows` that still want sets, with the soonest due first.
fn open_orders(edit tx: Tx, coordinator: Coordinator, rows: Rows<Orders>) -> List<OpenOrder> {
  unfilled = tx.all<Unfilled>(
    "select id, sets - released as unreleased from {rows} where released < sets order by due_on, id"
  )
  ids = unfilled.map(order => order.id)
  listed = tx.all<ListedPart>("""
    select * from {access.readable_order_parts(coordinator.as_inspector())}
    where order_id = any({ids}) order by position
    """)
    .group_by(row => row.order_id)
  counted = tx.all<InStock>("""
    select order_id, timber_batch_id, finish_batch_id, kind, count(*) as count
    from {access.readable_pieces(coordinator.user)}
    where order_id = any({ids}) and {pieces.in_stock()}
    group by order_id, timber_batch_id, finish_batch_id, kind
    order by timber_batch_id, finish_batch_id
    """)
  var stock = Map<Int, List<Tally>>()
  for row in take counted { stock.get_or_insert(row.order_id, []).push(take row.tally) }

  unfilled.map(order => {
    parts = (listed.get(order.id) else panic("an order has a part")).map(row => row.part)
    holdings = if stock.get(order.id) is some(own) { holdings_of(parts, own) } else { [] }
    OpenOrder { id: order.id, parts, unreleased: order.unreleased, holdings }
  })
}

data InHand is Row { work: Outstanding, named: Named }

// Returns the work in hand that could fill these gaps, with the soonest due first.
fn outstanding_for(edit tx: Tx, coordinator: Coordinator, best: [Gap]) -> List<Outstanding> {
  order_ids = best.map(gap => gap.order_id)
  in_hand = tx.all<InHand>("""
    select piece.order_id, piece.kind, piece.workshop_id, piece.assignment_id, assignment.due_on,
      piece.status, piece.timber_batch_id, piece.finish_batch_id,
      piece.named_timber_batch_id, piece.named_finish_batch_id, count(*) as count
    from {access.readable_pieces(coordinator.user)}
      join {access.readable_assignments(coordinator.user)} on assignment.id = piece.assignment_id
    where piece.order_id = any({order_ids}) and piece.status in ('assigned', 'delivered', 'rework')
    group by 1, 2, 3, 4, 5, 6, 7, 8, 9, 10
    order by due_on, assignment_id, status, timber_batch_id, finish_batch_id
    """)

  var wanted = Map<(Int, Text), Wanted>()
  for gap in best {
    for missing in gap.missing {
      wanted.get_or_insert((gap.order_id, missing.kind), Wanted {}).add(gap.lot)
    }
  }

  in_hand
    .filter(held => {
      wanted.get((held.work.order_id, held.work.kind)) is some(batches) and held.could_fill(batches)
    })
    .map(held => held.work)
}

// The batches in which an order lacks one kind of piece.
data Wanted { in_any: Bool = false, timbers: Set<Int> = Set(), lots: Set<Lot> = Set() }

fn Wanted.add(edit self, lot: Lot?) {
  if lot is some(batches) {
    @timbers.add(batches.timber_batch_id)
    @lots.add(batches)
  } else {
    @in_any = true
  }
}

// Unless its batches are named, a piece that was never delivered can still be made in any. One
// that's in rework keeps its timber, but can be refinished.
fn InHand.could_fill(self, wanted: Wanted) -> Bool {
  if @named.lot() is some(lot) { return wanted.in_any or wanted.lots.has(lot) }
  match (@work.status, @work.lot.value.get()) {
    (:assigned, _) => true
    (:rework, some(lot)) => wanted.in_any or wanted.timbers.has(lot.timber_batch_id)
    (:delivered, some(lot)) => wanted.in_any or wanted.lots.has(lot)
    (:rework | :delivered, none) => panic("a piece that has been delivered has its batches")
    (:accepted | :withdrawn, _) => false
  }
}
