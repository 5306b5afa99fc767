// Why the claims of `best` hold. None of this runs.
part of gaps

// ## Each gap frees a set
// A gap counts on the lot's stock for whatever it doesn't ask for. A lot's gaps together count on
// no more than its complete sets leave over, and that stays true when some of them are dropped.

// How many of a part the set that's numbered `nth` lacks, if the lot has `count` of them.
spec fn shortfall(part: Part, count: Int, nth: Int) -> Int {
  min(max((nth + 1) * part.per_set - count, 0), part.per_set)
}

spec fn lists_shortfall(missing: [Missing], parts: [Part], counts: [Size], nth: Int) -> Bool {
  counts.size == parts.size and every at in 0..parts.size {
    lacking(missing, parts[at].kind) >= shortfall(parts[at], counts[at], nth)
  }
}

// True if these are the gaps of the sets that come after the lot's complete ones.
spec fn OpenOrder.follow_on(self, holding: Holding, gaps: [Gap]) -> Bool {
  holding.counts.size == @parts.size and every k in 0..gaps.size {
    gaps[k].is_in(@id, holding.lot)
      and lists_shortfall(
        gaps[k].missing,
        @parts,
        holding.counts,
        sets_in(@parts, holding.counts) + k,
      )
  }
}

spec fn Gap.counts_on(self, order_id: Int, lot: Lot, part: Part) -> Int {
  claim result >= 0

  if @is_in(order_id, lot) { max(part.per_set - lacking(@missing, part.kind), 0) } else { 0 }
}

spec fn counted_on(gaps: [Gap], order_id: Int, lot: Lot, part: Part) -> Int {
  gaps.sum(gap => gap.counts_on(order_id, lot, part))
}

spec fn OpenOrder.can_spare(self, gaps: [Gap]) -> Bool {
  every holding in @holdings {
    every at, part in @parts {
      counted_on(gaps, @id, holding.lot, part)
        <= holding.counts[at] - sets_in(@parts, holding.counts) * part.per_set
    }
  }
}

proof fn lacks_everything(parts: [Part], missing: [Missing]) {
  require missing.size == parts.size
  require every at, part in parts {
    missing[at].kind == part.kind and missing[at].count == part.per_set
  }

  claim every part in parts { lacking(missing, part.kind) >= part.per_set }
}

proof fn lot_can_spare(order: OpenOrder, holding: Holding, gaps: [Gap], at: Int) {
  require order.follow_on(holding, gaps), 0 <= at < order.parts.size

  spec part = order.parts[at]
  spec first = sets_in(order.parts, holding.counts)
  claim counted_on(gaps, order.id, holding.lot, part)
    <= min(holding.counts[at] - first * part.per_set, gaps.size * part.per_set)

  if gaps.size > 0 { lot_can_spare(order, holding, gaps[..gaps.size - 1], at) }
}

// A sum over some joined lists, if only the one at `only` adds anything.
proof fn sum_of_one(lists: [List<Gap>], only: Int, f: fn(Gap) -> Int) {
  require every i, list in lists {
    i == only or every gap in list { f(gap) == 0 }
  }

  claim lists.flat_map(list => list).sum(f)
    == if 0 <= only < lists.size { lists[only].sum(f) } else { 0 }

  if lists.size > 0 { sum_of_one(lists[..lists.size - 1], only, f) }
}

proof fn first_sum_to_less(all_gaps: [Gap], sorted: [Gap], kept: Int, f: fn(Gap) -> Int) {
  require is_permutation(sorted, all_gaps), 0 <= kept <= sorted.size
  require every gap in sorted { f(gap) >= 0 }
  claim sorted[..kept].sum(f) <= all_gaps.sum(f)
}

proof fn kept_gaps_are_spared(
  order: OpenOrder,
  by_lot: [List<Gap>],
  wholes: [Gap],
  sorted: [Gap],
  kept: Int,
) {
  require by_lot.size == order.holdings.size
  require every h, holding in order.holdings { order.follow_on(holding, by_lot[h]) }
  require every gap in wholes { gap.lot is none and gap.belongs_to(order) }
  require is_permutation(sorted, by_lot.flat_map(gaps => gaps) + wholes), 0 <= kept <= sorted.size
  claim every gap in sorted[..kept] { gap.belongs_to(order) }
  claim if order.has_no_repeats() { order.can_spare(sorted[..kept]) }

  if not order.has_no_repeats() { return }
  prove every h, holding in order.holdings {
    every at, part in order.parts {
      counted_on(sorted[..kept], order.id, holding.lot, part)
        <= holding.counts[at] - sets_in(order.parts, holding.counts) * part.per_set
    }
  } by {
    lot_can_spare(order, holding, by_lot[h], at)
    sum_of_one(by_lot, h, gap => gap.counts_on(order.id, holding.lot, part))
  }
}

proof fn asked_or_counted_on(gaps: [Gap], order_id: Int, lot: Lot, part: Part) {
  spec in_lot = gaps.filter(gap => gap.is_in(order_id, lot))
  claim in_lot.sum(gap => lacking(gap.missing, part.kind)) + counted_on(gaps, order_id, lot, part)
    >= in_lot.size * part.per_set

  if gaps.size > 0 {
    asked_or_counted_on(gaps[..gaps.size - 1], order_id, lot, part)
  }
}

spec fn OpenOrder.offers(self, gaps: [Gap]) -> Bool {
  @can_spare(gaps)
    and gaps.size <= @unreleased - @releasable()
    and every gap in gaps { gap.belongs_to(self) }
}

proof fn order_is_freed(
  orders: [OpenOrder],
  by_order: [List<Gap>],
  sorted: [Gap],
  kept: Int,
  o: Int,
) {
  require orders.all_distinct(order => order.id), by_order.size == orders.size, 0 <= o < orders.size
  require every i, order in orders { order.offers(by_order[i]) }
  require is_permutation(sorted, by_order.flat_map(gaps => gaps)), 0 <= kept <= sorted.size
  claim orders[o].is_freed_by(sorted[..kept])

  order = orders[o]
  all_gaps = by_order.flat_map(gaps => gaps)

  prove sorted[..kept].count(gap => gap.order_id == order.id) <= by_order[o].size by {
    sum_of_one(by_order, o, gap => Int(gap.order_id == order.id))
  }

  prove every holding in order.holdings {
    every at, part in order.parts {
      holding.counts[at] + sorted[..kept]
          .filter(gap => gap.is_in(order.id, holding.lot))
          .sum(gap => lacking(gap.missing, part.kind))
        >= (
          sets_in(order.parts, holding.counts)
            + sorted[..kept].filter(gap => gap.is_in(order.id, holding.lot)).size
        ) * part.per_set
    }
  } by {
    sum_of_one(by_order, o, gap => gap.counts_on(order.id, holding.lot, part))
    first_sum_to_less(all_gaps, sorted, kept, gap => gap.counts_on(order.id, holding.lot, part))
    asked_or_counted_on(sorted[..kept], order.id, holding.lot, part)
  }
}

proof fn chosen_gaps_free_sets(
  orders: [OpenOrder],
  by_order: [List<Gap>],
  sorted: [Gap],
  kept: Int,
) {
  require by_order.size == orders.size
  require if have_no_repeats(orders) {
    every i, order in orders { order.offers(by_order[i]) }
  }

  require is_permutation(sorted, by_order.flat_map(gaps => gaps)), 0 <= kept <= sorted.size
  claim if have_no_repeats(orders) {
    (every gap in sorted[..kept] {
      any order in orders { gap.belongs_to(order) }
    }) and every order in orders { order.is_freed_by(sorted[..kept]) }
  }

  if not have_no_repeats(orders) { return }
  prove every o in 0..orders.size { orders[o].is_freed_by(sorted[..kept]) } by {
    order_is_freed(orders, by_order, sorted, kept, o)
  }
}
