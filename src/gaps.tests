type Held = Int where 0 <= it <= 7
type OneToThree = Int where 1 <= it <= 3
type Unreleased = Int where 0 <= it <= 6
type Budget = Int where 0 <= it <= 5

// An order for sets of desks and chairs. `held` has the desks and then the chairs of each of two
// lots.
data Drawn { desks: OneToThree, chairs: OneToThree, unreleased: Unreleased, held: [Held; 4] }

fn Drawn.open_order(self, id: Int) -> OpenOrder {
  OpenOrder {
    id,
    parts: [Part { kind: "desk", per_set: @desks }, Part { kind: "chair", per_set: @chairs }],
    unreleased: @unreleased,
    holdings: List.filled_by(2, lot => Holding {
      lot: Lot { timber_batch_id: lot, finish_batch_id: 9 },
      counts: [@held[2 * lot], @held[2 * lot + 1]],
    }),
  }
}

// `added` has six counts for each order: four like `held`, and two for a lot that's new.
fn sets_with(orders: [Drawn], added: [Int]) -> Int {
  var total = 0
  for id, order in orders {
    var sets = 0
    for lot in 0..3 {
      desks = (order.held.get(2 * lot) else 0) + added[6 * id + 2 * lot]
      chairs = (order.held.get(2 * lot + 1) else 0) + added[6 * id + 2 * lot + 1]
      sets += min(desks / order.desks, chairs / order.chairs)
    }

    total += min(sets, order.unreleased)
  }

  total
}

// Tries every way to add `budget` pieces.
fn most_sets(orders: [Drawn], edit added: List<Int>, from: Int, budget: Int) -> Int {
  if budget == 0 { return sets_with(orders, added) }
  var most = 0
  for at in from..added.size {
    added[at] += 1
    most = max(most, most_sets(orders, edit added, at, budget - 1))
    added[at] -= 1
  }

  most
}

test "each gap frees one more set, and no other pieces would free more" (
  a: Drawn,
  b: Drawn,
  budget: Budget,
) {
  (drawn, open) = ([a, b], [a.open_order(0), b.open_order(1)])
  var added = List.filled(12, 0)
  ready = sets_with(drawn, added)
  expect open.sum(order => order.ready()) == ready

  found = best(open, budget)
  expect ready + found.size == most_sets(drawn, edit added, 0, budget)
  for at, gap in found {
    for missing in gap.missing {
      lot = gap.lot?.timber_batch_id else 2
      added[
        6 * gap.order_id + 2 * lot + if missing.kind == "desk" { 0 } else { 1 }
      ] += missing.count
    }

    expect sets_with(drawn, added) == ready + at + 1
  }
}

test "a tie goes to the order that's listed first" {
  order = Drawn { desks: 1, chairs: 2, unreleased: 1, held: [0, 2, 0, 0] }
  expect best([order.open_order(7), order.open_order(3)], 1).map(gap => gap.order_id) == [7]
}

expect best([], 5).is_empty()
