// Releases an order's complete sets for shipping.
import error
import format
import json { Json }
import sql { Row, Rows }
import server/db { Page, Tx }
import server/http { Created }
import server/verbs { Verbs }
import ./access { Bearer, Coordinator, Inspector }
import ./inputs { Paging }
import ./lots { Lot }
import ./matching { Stocked, TeakSet }
import ./orders { Order, OrderedSets }
import ./pieces

pub fn add_routes(edit router: http.Router<Bearer>) {
  router.query("GET /orders/:id/sets", list_sets)
  router.change("POST /orders/:id/releases", release)
}

// An order's sets are numbered from 1.
data SavedSet is Row { order_id: Int, number: Int, lot: Lot }
data ReleasedSet is Json { number: Int, lot: format.Flat<Lot>, piece_ids: List<Int> }
data InSet is Row { id: Int, set_number: Int? }

// The page's pieces are read all at once. In a subquery, Postgres may read the whole order for each
// set.
fn list_sets(inspector: Inspector, edit tx: Tx, id: Int, paging: Paging) -> Page<ReleasedSet> {
  _ = error.found(tx.find<Order>(access.readable_orders(inspector), id))
  page = tx.page<SavedSet>(
    access.readable_sets(inspector).where("order_id = {id}"),
    "number",
    paging.page(),
  )
  numbers = page.items.map(set => set.number)
  by_set = tx.all<InSet>("""
    select id, set_number from {access.readable_pieces(inspector.user)}
    where order_id = {id} and set_number = any({numbers}) order by id
    """)
    .group_by(piece => piece.set_number)

  items = page.items.map(set => ReleasedSet {
    number: set.number,
    lot: format.Flat(set.lot),
    piece_ids: (by_set.get(set.number) else panic("a set has its pieces")).map(piece => piece.id),
  })

  Page { items, next: page.next }
}

// A container may have room for only some of the sets. A null isn't taken to mean all of them.
data Release { at_most: OrderedSets? = none }
Release is Json { null_is_none = false }

data Released is Json { sets: List<ReleasedSet> }

fn release(coordinator: Coordinator, edit tx: Tx, id: Int, wanted: Release) -> Created<Released> {
  order = error.found(tx.find_for_update<Order>(access.writable_orders(coordinator), id))
  if order.released >= order.sets {
    fail error.conflict("The order has all of its sets.", code: "order_complete")
  }

  parts = orders.parts_of(edit tx, coordinator.as_inspector(), id)

  // Only a release or a write-off takes from the stock, and each locks the order first.
  stock = tx.all<Stocked>("""
    select id, kind, timber_batch_id, finish_batch_id from {access.readable_pieces(coordinator.user)}
    where order_id = {id} and {pieces.in_stock()} order by id
    """)

  unreleased = order.sets - order.released
  sets = matching.assemble(parts, stock, min(unreleased, wanted.at_most else unreleased))
  if sets.is_empty() {
    fail error.conflict("The accepted pieces don't make a matching set.", code: "no_complete_set")
  }

  released = List.filled_by(sets.size, at => numbered(sets[at], order.released + at + 1))
  save(edit tx, coordinator, id, released)
  Created(Released { sets: released })
}

fn numbered(set: TeakSet, number: Int) -> ReleasedSet {
  ReleasedSet {
    number,
    lot: format.Flat(set.lot),
    piece_ids: set.piles.flat_map(pile => pile.map(piece => piece.id)).sorted(),
  }
}

fn save(edit tx: Tx, coordinator: Coordinator, order_id: Int, sets: [ReleasedSet]) {
  _ = tx.insert_all(
    access.writable_sets(coordinator),
    sets.map(set => SavedSet { order_id, number: set.number, lot: set.lot.value }),
  )

  // width_bucket finds an id's place among the sorted ids.
  placed = sets.flat_map(set => set.piece_ids.map(id => (id, set.number))).sorted()
  (ids, numbers) = (placed.map(((id, _)) => id), placed.map(((_, number)) => number))
  locked = access.lock_pieces(edit tx, coordinator.user, "id = any({ids})")
  tx.execute(
    "update {locked} set set_number = ({numbers}::bigint[])[width_bucket(id, {ids}::bigint[])]"
  )
  tx.execute("""
    update {access.writable_orders(coordinator)} set released = released + {sets.size}
    where id = {order_id}
    """)
}
