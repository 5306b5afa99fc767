import random
import tasks
import ./plain_search { Stock }

type Held = Int where 0 <= it <= 7
type OneToThree = Int where 1 <= it <= 3
type Unreleased = Int where 0 <= it <= 6
type Budget = Int where 0 <= it <= 5

// An order for sets of desks and chairs. `held` has the desks and then the chairs of each of two
// lots.
data Drawn { desks: OneToThree, chairs: OneToThree, unreleased: Unreleased, held: [Held; 4] }

fn Drawn.open_order(self, id: Int) -> OpenOrder {
  OpenOrder {
    id,
    parts: [Part { kind: "desk", per_set: @desks }, Part { kind: "chair", per_set: @chairs }],
    unreleased: @unreleased,
    holdings: List.filled_by(2, lot => Holding {
      lot: Lot { timber_batch_id: lot, finish_batch_id: 9 },
      counts: [@held[2 * lot], @held[2 * lot + 1]],
    }),
  }
}

// `added` has six counts for each order: four like `held`, and two for a lot that's new.
fn sets_with(orders: [Drawn], added: [Int]) -> Int {
  var total = 0
  for id, order in orders {
    var sets = 0
    for lot in 0..3 {
      desks = (order.held.get(2 * lot) else 0) + added[6 * id + 2 * lot]
      chairs = (order.held.get(2 * lot + 1) else 0) + added[6 * id + 2 * lot + 1]
      sets += min(desks / order.desks, chairs / order.chairs)
    }

    total += min(sets, order.unreleased)
  }

  total
}

// Tries every way to add `budget` pieces.
fn most_sets(orders: [Drawn], edit added: List<Int>, from: Int, budget: Int) -> Int {
  if budget == 0 { return sets_with(orders, added) }
  var most = 0
  for at in from..added.size {
    added[at] += 1
    most = max(most, most_sets(orders, edit added, at, budget - 1))
    added[at] -= 1
  }

  most
}

test "each gap frees one more set, and no other pieces would free more" (
  a: Drawn,
  b: Drawn,
  budget: Budget,
) {
  (drawn, open) = ([a, b], [a.open_order(0), b.open_order(1)])
  var added = List.filled(12, 0)
  ready = sets_with(drawn, added)
  expect open.sum(order => order.ready()) == ready

  found = best(open, budget)
  expect ready + found.size == most_sets(drawn, edit added, 0, budget)
  expect ready + found.size == plain_search.most_sets(open.map(order => stock_of(order)), budget)
  for at, gap in found {
    for missing in gap.missing {
      lot = gap.lot?.timber_batch_id else 2
      added[
        6 * gap.order_id + 2 * lot + if missing.kind == "desk" { 0 } else { 1 }
      ] += missing.count
    }

    expect sets_with(drawn, added) == ready + at + 1
  }
}

fn stock_of(order: OpenOrder) -> Stock {
  Stock {
    per_set: order.parts.map(part => Int(part.per_set)),
    wanted: order.unreleased,
    lots: order.holdings.map(holding => holding.counts.map(count => Int(count))),
  }
}

// An order of up to 20 kinds, named by their places. Each lot has about as much of one as another,
// give or take a few pieces, so that some sets are near and some are far.
fn large_order(edit rng: random.Rng, id: Int) -> OpenOrder {
  most_per_set = [1, 6, 100][rng.below(3)]
  parts = List.filled_by(1 + rng.below([4, 20][rng.below(2)]), at => Part {
    kind: "{at}",
    per_set: 1 + rng.below(most_per_set),
  })

  holdings = List.filled_by(rng.below(5), timber_batch_id => {
    sets = rng.below(6)
    Holding {
      lot: Lot { timber_batch_id, finish_batch_id: 9 },
      counts: parts.map(part => max(sets * part.per_set + rng.below(15) - 7, 0)),
    }
  })

  OpenOrder { id, parts, unreleased: rng.below(30), holdings }
}

type LargeBudget = Int where 1 <= it <= 2_000

test "on large designs and budgets, the gaps free the most sets with the fewest pieces" (
  seed: u32,
  budget: LargeBudget,
) {
  var rng = random.new(seed)
  open = List.filled_by(1 + rng.below(4), id => large_order(edit rng, id))
  var stocks = open.map(order => stock_of(order))
  (ready, fewest) = (stocks.sum(stock => stock.sets()), plain_search.fewest_pieces(stocks))
  expect open.sum(order => order.ready()) == ready

  found = best(open, budget)
  expect ready + found.size == plain_search.most_sets(stocks, budget)
  for at, gap in found {
    edit lots = stocks[gap.order_id].lots
    if gap.lot is none { lots.push(List.filled(open[gap.order_id].parts.size, 0)) }
    edit lot = lots[gap.lot?.timber_batch_id else lots.size - 1]
    for missing in gap.missing {
      lot[missing.kind.to_int() else panic("a kind is its place")] += missing.count
    }

    expect stocks.sum(stock => stock.sets()) == ready + at + 1
    expect found[..=at].sum(each => each.pieces()) == fewest[ready + at + 1]
  }
}

// Its sets can all be made whole, or else from a heap of its first kind.
fn order_of_many_sets(edit rng: random.Rng, id: Int) -> OpenOrder {
  parts = List.filled_by(1 + rng.below(4), at => Part { kind: "{at}", per_set: 1 + rng.below(3) })
  holdings = List.filled_by(rng.below(3), timber_batch_id => Holding {
    lot: Lot { timber_batch_id, finish_batch_id: 9 },
    counts: List.filled_by(parts.size, at => rng.below(if at == 0 { 2_000 } else { 5 })),
  })

  OpenOrder { id, parts, unreleased: 1_500, holdings }
}

test "the memory that the gaps take goes by the budget, however many orders there are" (
  seed: u32,
  budget: LargeBudget,
) {
  var rng = random.new(seed)
  open = List.filled_by(1_000, id => order_of_many_sets(edit rng, id))
  limits = tasks.Limits { memory: 8 << 20 }
  expect tasks.isolated(limits, () => best(open, budget).sum(gap => gap.pieces())) == budget
}

// It has the longest names, and all the sets and stock that an order may have. Each lot has pieces
// of one kind, so none has a complete set.
fn order_at_the_limits(edit rng: random.Rng, id: Int, lots: Int) -> OpenOrder {
  most_per_set = [1, 6, 100][rng.below(3)]
  parts = List.filled_by(20 - rng.below([1, 19][rng.below(2)]), at => Part {
    kind: "🪑".repeat(98) + at.zero_pad(2),
    per_set: 1 + rng.below(most_per_set),
  })

  holdings = List.filled_by(lots, timber_batch_id => {
    held = rng.below(parts.size)
    Holding {
      lot: Lot { timber_batch_id, finish_batch_id: 9 },
      counts: List.filled_by(parts.size, at => if at == held { 40_000 / lots } else { 0 }),
    }
  })

  OpenOrder { id, parts, unreleased: 20_000 / parts.sum(part => part.per_set), holdings }
}

test "the gaps of any orders within the limits take under a quarter of a request's memory" (
  seed: u32,
) {
  set_time_limit(120s)
  var rng = random.new(seed)
  open = List.filled_by(1 + rng.below(3), id => {
    order_at_the_limits(edit rng, id, [1, 40, 1_000, 40_000][rng.below(4)])
  })

  limits = tasks.Limits { memory: 64 << 20 }
  expect tasks.isolated(limits, () => best(open, 2_000).size) > 0
}

test "a tie goes to the order that's listed first" {
  order = Drawn { desks: 1, chairs: 2, unreleased: 1, held: [0, 2, 0, 0] }
  expect best([order.open_order(7), order.open_order(3)], 1).map(gap => gap.order_id) == [7]
}

expect best([], 5).is_empty()

test "a plan completes the order, and no fewer pieces would" (seed: u32) {
  var rng = random.new(seed)
  order = large_order(edit rng, 0)
  (plan, before) = (order.plan(), stock_of(order))
  expect plan.top_ups.map(added => added.lot) == order.holdings.map(holding => holding.lot)

  var after = copy before
  for lot, added in plan.top_ups {
    for at, count in added.counts { after.lots[lot][at] += count }
  }

  // Each whole set is made in any one lot, which may be a new one.
  after.lots.push(List.filled(order.parts.size, 0))
  for _ in 0..plan.whole_sets {
    edit lot = after.lots[rng.below(after.lots.size)]
    for at, part in order.parts { lot[at] += part.per_set }
  }

  expect after.sets() == order.unreleased
  expect after.lots.sum(lot => lot.sum()) - before.lots.sum(lot => lot.sum())
    == plain_search.fewest_pieces([before])[order.unreleased]
}

test "a plan completes the nearest sets first, and in a tie those of the lot that's listed first" {
  tied = Drawn { desks: 1, chairs: 2, unreleased: 1, held: [0, 2, 1, 1] }
  expect tied.open_order(0).plan().top_ups.map(added => added.counts) == [[1, 0], [0, 0]]

  nearer = Drawn { ..tied, held: [1, 0, 1, 1] }
  expect nearer.open_order(0).plan().top_ups.map(added => added.counts) == [[0, 0], [0, 1]]
}

test "the plan for any order within the limits takes under a quarter of a request's memory" (
  seed: u32,
) {
  set_time_limit(120s)
  var rng = random.new(seed)
  order = order_at_the_limits(edit rng, 0, [1, 40, 1_000, 40_000][rng.below(4)])
  limits = tasks.Limits { memory: 64 << 20 }
  expect tasks.isolated(limits, () => order.plan().top_ups.size) == order.holdings.size
}
