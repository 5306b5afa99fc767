// Export orders. An order is for a number of sets of one design, which its parts list.
import error
import format
import json { Json }
import sql { Row }
import time { Date }
import unicode
import server/db { Page, Tx }
import server/http { Created }
import server/row
import server/row_ids { Id }
import server/verbs { Verbs }
import ./access { Bearer, Coordinator, Inspector, Orders }
import ./inputs { Name, Paging }

pub fn add_routes(edit router: http.Router<Bearer>) {
  router.read("GET /orders", list_orders)
  router.query("GET /orders/:id", show_order)
  router.change("POST /orders", add_order)
  router.change("PATCH /orders/:id", resize_order)
}

// A release handles an order's pieces in one transaction, so their number has a limit.
pub const max_pieces = 20_000

pub type SetCount = Int where 0 <= it <= max_pieces
pub type PerSet = Int where 1 <= it <= 100

// One line of a set's list of pieces, such as six chairs.
pub data Part is Json, Row { kind: Name, per_set: PerSet }

pub spec fn lists_each_kind_once(parts: [Part]) -> Bool { parts.all_distinct(part => part.kind) }

pub data Order is Json, Row {
  id: Id<Orders>,
  buyer: Text,
  due_on: Date,
  sets: SetCount,
  released: SetCount,
}

data OrderView is Json { order: format.Flat<Order>, parts: List<Part> }
OrderView is row_ids.Searchable { skip parts }

pub fn parts_of(edit tx: Tx, inspector: Inspector, order_id: Int) -> List<Part> {
  parts = access.readable_order_parts(inspector)
  tx.all<Part>("select * from {parts} where order_id = {order_id} order by position")
}

fn list_orders(inspector: Inspector, paging: Paging) -> Page<Order> {
  db.page<Order>(access.readable_orders(inspector), "id", paging.page())
}

fn show_order(inspector: Inspector, edit tx: Tx, id: Int) -> OrderView {
  order = error.found(tx.find<Order>(access.readable_orders(inspector), id))
  OrderView { order: format.Flat(order), parts: parts_of(edit tx, inspector, id) }
}

// Spellings that have the same key are one kind.
fn kind_key(kind: Str) -> Text { unicode.name_key(kind) }

fn has_distinct_kinds(parts: [Part]) -> Bool {
  Set.of(parts.map(part => kind_key(part.kind))).size == parts.size
}

pub fn part_named(parts: [Part], kind: Str) -> Part? {
  parts.first_where(part => kind_key(part.kind) == kind_key(kind))
}

type Parts = List<Part>
  where 1 <= it.size <= 20 and has_distinct_kinds(it), "must list 1 to 20 kinds of piece, each once"

fn check_size(parts: [Part], sets: SetCount) {
  if sets * parts.sum(part => part.per_set) > max_pieces {
    fail error.bad_request("An order may have up to {max_pieces} pieces.", code: "too_many_pieces")
  }
}

pub type OrderedSets = Int where 1 <= it <= max_pieces

data NewOrder is Json { buyer: Name, due_on: Date, sets: OrderedSets, parts: Parts }

fn add_order(coordinator: Coordinator, edit tx: Tx, new: NewOrder) -> Created<OrderView> {
  check_size(new.parts, new.sets)
  order = row.required(tx.execute_one<Order>("""
    insert into {access.writable_orders(coordinator)} (buyer, due_on, sets)
    values ({new.buyer}, {new.due_on}, {new.sets}) returning *
    """))

  for position, part in new.parts {
    tx.execute("""
      insert into {access.writable_order_parts(coordinator)} (order_id, position, kind, per_set)
      values ({order.id}, {position}, {part.kind}, {part.per_set})
      """)
  }

  Created(OrderView { order: format.Flat(order), parts: new.parts })
}

data Resize is Json { sets: SetCount }

// To call off the rest of an order, the coordinator lowers it to the sets that were released.
fn resize_order(coordinator: Coordinator, edit tx: Tx, id: Int, wanted: Resize) -> Order {
  orders = access.writable_orders(coordinator)
  order = error.found(tx.find_for_update<Order>(orders, id))
  check_size(parts_of(edit tx, coordinator.as_inspector(), id), wanted.sets)
  if wanted.sets < order.released {
    fail error.conflict("{order.released} sets have been released.", code: "already_released")
  }

  resized = Order { ..copy order, sets: wanted.sets }
  tx.save(orders, order, resized)
  resized
}
