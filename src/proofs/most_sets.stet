// Why no other choice of pieces frees more sets than `best` does. None of this runs.
//
// Suppose that each freed set paid some price, in pieces. A gap's profit is that price less its
// cost, if that's more than nothing. No choice of pieces makes more than all of the gaps' profits,
// which is shown for a lot, then an order, and then all orders. At the price of the first gap that
// `best` can't afford, its own choice makes all of that profit, and has less than the price left.
// So no choice frees even one more set.
part of gaps

spec fn profit(gaps: [Gap], price: Int) -> Int {
  claim result >= 0

  gaps.sum(gap => max(price - cost(gap.missing), 0))
}

spec fn size_of_set(parts: [Part]) -> Int {
  claim result >= parts.size

  parts.sum(part => part.per_set)
}

spec fn is_cheapest_first(gaps: [Gap]) -> Bool {
  every i in 0..gaps.size {
    every j in 0..i { cost(gaps[j].missing) <= cost(gaps[i].missing) }
  }
}

// ## One lot

// What the set that's numbered `nth` lacks, once the earlier ones are full.
spec fn lack(parts: [Part], counts: [Size], nth: Int) -> Int {
  require counts.size == parts.size

  range_list(0, parts.size).sum(at => shortfall(parts[at], counts[at], nth))
}

// What the lot needs, to have this many complete sets.
spec fn need(parts: [Part], counts: [Size], sets: Int) -> Int {
  require counts.size == parts.size

  range_list(0, parts.size).sum(at => max(sets * parts[at].per_set - counts[at], 0))
}

// True if the gaps are those of the lot's next sets, and stop only where the order has enough, or
// a set lacks everything or costs too much.
spec fn are_nearest(
  gaps: [Gap],
  parts: [Part],
  counts: [Size],
  unfilled: Int,
  too_many: Int,
) -> Bool {
  if parts.size == 0 or counts.size != parts.size { return false }
  first = sets_in(parts, counts)
  next = lack(parts, counts, first + gaps.size)
  (gaps.size == unfilled or next == size_of_set(parts) or next >= too_many)
    and every k, gap in gaps { cost(gap.missing) == lack(parts, counts, first + k) }
}

proof fn need_grows_by_lack(parts: [Part], counts: [Size], nth: Int) {
  require counts.size == parts.size
  claim need(parts, counts, nth + 1) == need(parts, counts, nth) + lack(parts, counts, nth)
}

proof fn lack_never_falls(parts: [Part], counts: [Size], nth: Int, later: Int) {
  require counts.size == parts.size, nth <= later
  claim lack(parts, counts, nth) <= lack(parts, counts, later) <= size_of_set(parts)
}

proof fn next_set_lacks_something(parts: [Part], counts: [Size]) {
  require parts.size >= 1, counts.size == parts.size
  claim need(parts, counts, sets_in(parts, counts)) == 0
  claim lack(parts, counts, sets_in(parts, counts)) >= 1
}

// The sets past the listed gaps each cost a whole set's pieces, or else make no profit.
proof fn next_sets_profit(
  gaps: [Gap],
  parts: [Part],
  counts: [Size],
  unfilled: Int,
  too_many: Int,
  price: Int,
  sets: Int,
) {
  require are_nearest(gaps, parts, counts, unfilled, too_many), 0 <= sets <= unfilled
  require price <= too_many

  spec spent = need(parts, counts, sets_in(parts, counts) + sets)
  spec wholes = if size_of_set(parts) < too_many { max(sets - gaps.size, 0) } else { 0 }
  claim sets <= spent and wholes * size_of_set(parts) <= spent
  claim price * sets - spent
    <= profit(gaps[..min(sets, gaps.size)], price) + wholes * (price - size_of_set(parts))

  first = sets_in(parts, counts)
  next_set_lacks_something(parts, counts)
  if sets == 0 { return }
  next_sets_profit(gaps, parts, counts, unfilled, too_many, price, sets - 1)
  need_grows_by_lack(parts, counts, first + sets - 1)
  lack_never_falls(parts, counts, first, first + sets - 1)
  if sets > gaps.size {
    lack_never_falls(parts, counts, first + gaps.size, first + sets - 1)
  }
}

// True if `added` pieces that free `sets` make no more than `listed`, plus the profit of as many
// whole sets as they could be.
spec fn is_within(sets: Int, added: Int, price: Int, listed: Int, set_size: Int) -> Bool {
  set_size >= 1
    and 0 <= sets <= added
    and price * sets - added <= listed + min(sets, added / set_size) * max(price - set_size, 0)
}

proof fn wholes_are_within(
  sets: Int,
  added: Int,
  price: Int,
  listed: Int,
  set_size: Int,
  wholes: Int,
) {
  require set_size >= 1, 0 <= sets <= added, 0 <= wholes <= sets, wholes * set_size <= added
  require price * sets - added <= listed + wholes * (price - set_size)
  claim is_within(sets, added, price, listed, set_size)
}

proof fn pieces_meet_need(parts: [Part], counts: [Size], later: [Size], sets: Int) {
  require parts.size >= 1, counts.size == parts.size, later.size == parts.size
  require every at, count in counts { count <= later[at] }
  require sets <= sets_in(parts, later)
  claim need(parts, counts, sets) <= later.sum() - counts.sum()

  prove every at in 0..parts.size { sets * parts[at].per_set <= later[at] }
}

proof fn lot_is_within(
  gaps: [Gap],
  parts: [Part],
  counts: [Size],
  later: [Size],
  unfilled: Int,
  too_many: Int,
  price: Int,
  sets: Int,
) {
  require are_nearest(gaps, parts, counts, unfilled, too_many), later.size == parts.size
  require every at, count in counts { count <= later[at] }
  require 0 <= sets <= unfilled, sets <= sets_in(parts, later) - sets_in(parts, counts)

  spec added = later.sum() - counts.sum()

  require price <= too_many

  claim is_within(sets, added, price, profit(gaps, price), size_of_set(parts))

  next_sets_profit(gaps, parts, counts, unfilled, too_many, price, sets)
  pieces_meet_need(parts, counts, later, sets_in(parts, counts) + sets)
  wholes_are_within(
    sets,
    added,
    price,
    profit(gaps, price),
    size_of_set(parts),
    if size_of_set(parts) < too_many { max(sets - gaps.size, 0) } else { 0 },
  )
}

proof fn sets_take_their_pieces(parts: [Part], counts: [Size], sets: Int) {
  require counts.size == parts.size
  require every at, part in parts { sets * part.per_set <= counts[at] }
  claim sets * size_of_set(parts) <= counts.sum()

  if parts.size == 0 { return }
  last = parts.size - 1
  sets_take_their_pieces(parts[..last], counts[..last], sets)
}

proof fn new_lot_is_within(parts: [Part], counts: [Size], price: Int, sets: Int) {
  require parts.size >= 1, counts.size == parts.size, 0 <= sets <= sets_in(parts, counts)
  claim is_within(sets, counts.sum(), price, 0, size_of_set(parts))

  sets_take_their_pieces(parts, counts, sets)
}

// ## One order

proof fn within_adds_up(a: (Int, Int, Int), b: (Int, Int, Int), price: Int, set_size: Int) {
  require is_within(a.0, a.1, price, a.2, set_size), is_within(b.0, b.1, price, b.2, set_size)
  claim is_within(a.0 + b.0, a.1 + b.1, price, a.2 + b.2, set_size)

  prove a.1 / set_size + b.1 / set_size <= (a.1 + b.1) / set_size
}

spec fn sets_held(parts: [Part], holdings: [Holding]) -> Int {
  require parts.size >= 1, every holding in holdings { holding.counts.size == parts.size }

  holdings.sum(holding => sets_in(parts, holding.counts))
}

proof fn more_pieces_lose_no_set(parts: [Part], counts: [Size], later: [Size]) {
  require parts.size >= 1, counts.size == parts.size, later.size == parts.size
  require every at, count in counts { count <= later[at] }
  claim sets_in(parts, counts) <= sets_in(parts, later) and counts.sum() <= later.sum()
}

proof fn growth_loses_nothing(parts: [Part], holdings: [Holding], later: [Holding]) {
  require parts.size >= 1, every holding in later { holding.counts.size == parts.size }
  require grow_into(holdings, later)
  claim sets_held(parts, holdings) <= sets_held(parts, later)
  claim pieces_in(holdings) <= pieces_in(later)
  decreases later.size

  if later.size == 0 { return }
  last = later.size - 1
  growth_loses_nothing(parts, holdings[..min(holdings.size, last)], later[..last])
  if last < holdings.size {
    more_pieces_lose_no_set(parts, holdings[last].counts, later[last].counts)
  }
}

proof fn lots_are_within(
  by_lot: [List<Gap>],
  parts: [Part],
  holdings: [Holding],
  later: [Holding],
  unfilled: Int,
  too_many: Int,
  price: Int,
  sets: Int,
) {
  require parts.size >= 1, every holding in later { holding.counts.size == parts.size }
  require grow_into(holdings, later), by_lot.size == holdings.size
  require every h, holding in holdings {
    are_nearest(by_lot[h], parts, holding.counts, unfilled, too_many)
  }

  require 0 <= sets <= unfilled, sets <= sets_held(parts, later) - sets_held(parts, holdings)

  spec added = pieces_in(later) - pieces_in(holdings)

  require price <= too_many

  claim is_within(
    sets,
    added,
    price,
    profit(by_lot.flat_map(gaps => gaps), price),
    size_of_set(parts),
  )

  decreases later.size

  if later.size == 0 { return }
  last = later.size - 1
  rest = min(holdings.size, last)
  growth_loses_nothing(parts, holdings[..rest], later[..last])
  rest_sets = min(sets, sets_held(parts, later[..last]) - sets_held(parts, holdings[..rest]))
  rest_added = pieces_in(later[..last]) - pieces_in(holdings[..rest])
  rest_profit = profit(by_lot[..rest].flat_map(gaps => gaps), price)
  if last < holdings.size {
    more_pieces_lose_no_set(parts, holdings[last].counts, later[last].counts)
    lot_is_within(
      by_lot[last],
      parts,
      holdings[last].counts,
      later[last].counts,
      unfilled,
      too_many,
      price,
      sets - rest_sets,
    )
  } else {
    new_lot_is_within(parts, later[last].counts, price, sets - rest_sets)
  }

  lots_are_within(
    by_lot[..rest],
    parts,
    holdings[..rest],
    later[..last],
    unfilled,
    too_many,
    price,
    rest_sets,
  )
  last_profit = if last < holdings.size { profit(by_lot[last], price) } else { 0 }
  within_adds_up(
    (rest_sets, rest_added, rest_profit),
    (sets - rest_sets, added - rest_added, last_profit),
    price,
    size_of_set(parts),
  )
}

// The first gaps are the ones that cost no more than some price, and have all of its profit.
proof fn profit_of_first(gaps: [Gap], kept: Int, price: Int) {
  require 0 <= kept <= gaps.size
  require every k, gap in gaps {
    if k < kept { cost(gap.missing) <= price } else { cost(gap.missing) >= price }
  }

  claim profit(gaps, price) == price * kept - gaps[..kept].sum(gap => cost(gap.missing))
  decreases gaps.size

  if gaps.size > 0 {
    profit_of_first(gaps[..gaps.size - 1], min(kept, gaps.size - 1), price)
  }
}

// True if no pieces within the budget make more than these gaps do, at any price up to `too_many`.
spec fn OpenOrder.has_no_better(self, gaps: [Gap], budget: Int, too_many: Int) -> Bool {
  every later: OpenOrder {
    every price in 0..=too_many { @gains_no_more(later, gaps, budget, price) }
  }
}

spec fn OpenOrder.gains_no_more(
  self,
  later: OpenOrder,
  gaps: [Gap],
  budget: Int,
  price: Int,
) -> Bool {
  opaque
  added = pieces_in(later.holdings) - pieces_in(@holdings)
  if @grows_into(later) and added <= budget {
    price * (later.releasable() - @releasable()) - added <= profit(gaps, price)
  } else {
    true
  }
}

spec fn OpenOrder.has_gaps(
  self,
  by_lot: [List<Gap>],
  wholes: [Gap],
  budget: Int,
  too_many: Int,
) -> Bool {
  affordable = if size_of_set(@parts) < too_many { budget / size_of_set(@parts) } else { 0 }
  by_lot.size == @holdings.size
    and wholes.size == min(@unreleased - @releasable(), affordable)
    and (every gap in wholes { cost(gap.missing) == size_of_set(@parts) })
    and every h, holding in @holdings {
      are_nearest(by_lot[h], @parts, holding.counts, @unreleased - @releasable(), too_many)
    }
}

proof fn order_is_within(
  order: OpenOrder,
  later: OpenOrder,
  by_lot: [List<Gap>],
  wholes: [Gap],
  sorted: [Gap],
  budget: Int,
  too_many: Int,
  price: Int,
) {
  require order.has_gaps(by_lot, wholes, budget, too_many), order.grows_into(later)
  require is_permutation(sorted, by_lot.flat_map(gaps => gaps) + wholes)

  spec sets = later.releasable() - order.releasable()
  spec added = pieces_in(later.holdings) - pieces_in(order.holdings)

  require added <= budget, price <= too_many

  claim 0 <= sets <= added and price * sets - added <= profit(sorted, price)

  set_size = size_of_set(order.parts)
  growth_loses_nothing(order.parts, order.holdings, later.holdings)
  lots_are_within(
    by_lot,
    order.parts,
    order.holdings,
    later.holdings,
    order.unreleased - order.releasable(),
    too_many,
    price,
    sets,
  )
  sum_bounds(
    wholes,
    gap => max(price - cost(gap.missing), 0),
    max(price - set_size, 0),
    max(price - set_size, 0),
  )
}

// No choice frees more sets than there are gaps kept, so the dearer ones aren't missed.
proof fn kept_gaps_have_no_better(
  order: OpenOrder,
  by_lot: [List<Gap>],
  wholes: [Gap],
  sorted: [Gap],
  kept: Int,
  budget: Int,
  too_many: Int,
) {
  require budget >= 0, order.has_gaps(by_lot, wholes, budget, too_many)
  require is_permutation(sorted, by_lot.flat_map(gaps => gaps) + wholes), is_cheapest_first(sorted)
  require kept == min(sorted.size, min(order.unreleased - order.releasable(), budget))
  claim order.has_no_better(sorted[..kept], budget, too_many)

  prove every later: OpenOrder {
    every price in 0..=too_many { order.gains_no_more(later, sorted[..kept], budget, price) }
  } by {
    sets = later.releasable() - order.releasable()
    if order.grows_into(later) and pieces_in(later.holdings) - pieces_in(order.holdings) <= budget {
      lower = if kept < sorted.size { min(price, cost(sorted[kept].missing)) } else { price }
      order_is_within(order, later, by_lot, wholes, sorted, budget, too_many, lower)
      if lower == price {
        prove profit(sorted[kept..], price) == 0
      } else {
        profit_of_first(sorted, kept, lower)
        profit_of_first(sorted[..kept], kept, price)
        prove (price - lower) * sets <= (price - lower) * kept
      }
    }
  }
}

// ## All orders
// The price is never over the shortlist's `too_many`, so the gaps that it left out make no profit.

// What the gaps that lack fewer than `size` pieces lack in all.
spec fn cost_under(gaps: [Gap], size: Int) -> Int {
  gaps.sum(gap => if cost(gap.missing) < size { cost(gap.missing) } else { 0 })
}

// True if the budget runs out before one more gap of this size would have its turn.
spec fn is_out_of_reach(gaps: [Gap], size: Int, budget: Int) -> Bool {
  size > budget or cost_under(gaps, size + 1) > budget
}

spec fn Shortlist.is_for(self, budget: Int) -> Bool {
  @too_many <= @pieces_by_size.size
    and is_out_of_reach(@gaps, @too_many, budget)
    and every size in 0..=@too_many { @pieces_by_size[..size].sum() == cost_under(@gaps, size) }
}

proof fn orders_are_within(
  orders: [OpenOrder],
  later: [OpenOrder],
  by_order: [List<Gap>],
  budget: Int,
  too_many: Int,
  price: Int,
) {
  require later.size == orders.size, by_order.size == orders.size, 0 <= price <= too_many
  require every o, order in orders {
    order.grows_into(later[o]) and order.has_no_better(by_order[o], budget, too_many)
  }

  spec added =
    later.sum(order => pieces_in(order.holdings)) - orders.sum(order => pieces_in(order.holdings))
  claim added >= 0
  claim if added <= budget {
    price * (releasable_in(later) - releasable_in(orders)) - added
      <= profit(by_order.flat_map(gaps => gaps), price)
  }

  if orders.size == 0 { return }
  last = orders.size - 1
  orders_are_within(orders[..last], later[..last], by_order[..last], budget, too_many, price)
  growth_loses_nothing(orders[last].parts, orders[last].holdings, later[last].holdings)
  prove orders[last].gains_no_more(later[last], by_order[last], budget, price)
  prove releasable_in(later) == releasable_in(later[..last]) + later[last].releasable()
  prove releasable_in(orders) == releasable_in(orders[..last]) + orders[last].releasable()
}

proof fn no_choice_frees_more(
  orders: [OpenOrder],
  later: [OpenOrder],
  by_order: [List<Gap>],
  sorted: [Gap],
  kept: Int,
  budget: Int,
  too_many: Int,
) {
  require can_become(orders, later, budget), by_order.size == orders.size
  require every o, order in orders { order.has_no_better(by_order[o], budget, too_many) }
  require is_permutation(sorted, by_order.flat_map(gaps => gaps)), is_cheapest_first(sorted)
  require 0 <= kept <= sorted.size, is_out_of_reach(sorted, too_many, budget)

  spec left = budget - sorted[..kept].sum(gap => cost(gap.missing))

  require left >= 0, kept == sorted.size or cost(sorted[kept].missing) > left

  claim releasable_in(later) <= releasable_in(orders) + kept

  price = if kept < sorted.size { min(cost(sorted[kept].missing), budget + 1) } else { budget + 1 }
  prove left <= budget
  prove price <= too_many by {
    prove cost_under(sorted[..kept], too_many + 1) <= sorted[..kept].sum(gap => cost(gap.missing))
  }

  orders_are_within(orders, later, by_order, budget, too_many, price)
  profit_of_first(sorted, kept, price)

  // Since less than the price is left, no choice earns the price of one more set.
  prove price * (releasable_in(later) - releasable_in(orders)) < price * (kept + 1)
}
