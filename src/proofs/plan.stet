// Why the claims of `plan` hold. None of this runs.
//
// A plan has a gap for each set that the order lacks, and adds them up by lot. So it completes as
// many sets as there are gaps, and has no more pieces than they do.
part of gaps

spec fn gaps_of(gaps: [Gap], lot: Lot?) -> [Gap] { gaps.filter(gap => gap.lot == lot) }

spec fn tops_up(added: Holding, parts: [Part], holding: Holding, more_sets: Int) -> Bool {
  parts.size >= 1
    and holding.counts.size == parts.size
    and added.counts.size == parts.size
    and added.lot == holding.lot
    and every at, part in parts {
      added.counts[at]
        == max((sets_in(parts, holding.counts) + more_sets) * part.per_set - holding.counts[at], 0)
    }
}

spec fn Plan.fills(self, order: OpenOrder, gaps: [Gap]) -> Bool {
  @whole_sets == gaps_of(gaps, none).size
    and @top_ups.size == order.holdings.size
    and every h, holding in order.holdings {
      tops_up(@top_ups[h], order.parts, holding, gaps_of(gaps, holding.lot).size)
    }
}

// A sum over some gaps can be taken lot by lot.
proof fn sum_by_lots(holdings: [Holding], gaps: [Gap], f: fn(Gap) -> Int) {
  require holdings.all_distinct(holding => holding.lot)
  claim holdings.sum(holding => gaps_of(gaps, holding.lot).sum(f))
    == gaps.sum(gap => if holdings.any(holding => gap.lot == some(holding.lot)) {
      f(gap)
    } else {
      0
    })

  if holdings.size > 0 { sum_by_lots(holdings[..holdings.size - 1], gaps, f) }
}

proof fn gaps_are_shared_out(order: OpenOrder, gaps: [Gap], f: fn(Gap) -> Int) {
  require order.has_no_repeats(), every gap in gaps { gap.belongs_to(order) }
  claim order.holdings.sum(holding => gaps_of(gaps, holding.lot).sum(f))
      + gaps_of(gaps, none).sum(f)
    == gaps.sum(f)

  sum_by_lots(order.holdings, gaps, f)
}

// ## It completes the order

proof fn has_sets(parts: [Part], counts: [Size], sets: Int) {
  require parts.size >= 1, counts.size == parts.size
  require every at, part in parts { sets * part.per_set <= counts[at] }
  claim sets <= sets_in(parts, counts)
}

proof fn lots_gain_their_sets(
  order: OpenOrder,
  gaps: [Gap],
  plan: Plan,
  wholes: [Size],
  later: OpenOrder,
  lots: Int,
) {
  require plan.fills(order, gaps), order.follows(plan, wholes, later), 0 <= lots <= wholes.size

  spec held = order.holdings[..min(lots, order.holdings.size)]
  claim sets_held(order.parts, later.holdings[..lots])
    >= sets_held(order.parts, held)
      + held.sum(holding => gaps_of(gaps, holding.lot).size)
      + wholes[..lots].sum()

  decreases lots

  if lots == 0 { return }
  h = lots - 1
  lots_gain_their_sets(order, gaps, plan, wholes, later, h)
  if h < order.holdings.size {
    holding = order.holdings[h]
    sets = sets_in(order.parts, holding.counts) + gaps_of(gaps, holding.lot).size
    has_sets(order.parts, later.holdings[h].counts, sets + wholes[h])
  }
}

proof fn plan_completes(
  order: OpenOrder,
  gaps: [Gap],
  plan: Plan,
  wholes: [Size],
  later: OpenOrder,
) {
  require order.has_no_repeats(), every gap in gaps { gap.belongs_to(order) }
  require gaps.size == order.unreleased - order.releasable()
  require plan.fills(order, gaps), order.follows(plan, wholes, later)
  claim later.releasable() == order.unreleased

  lots_gain_their_sets(order, gaps, plan, wholes, later, wholes.size)
  gaps_are_shared_out(order, gaps, _ => 1)
}

// ## No fewer pieces would

proof fn kinds_count_once(parts: [Part], missing: [Missing]) {
  require lists_each_kind_once(parts)
  claim parts.sum(part => lacking(missing, part.kind))
    == missing.sum(each => if parts.any(part => part.kind == each.kind) { each.count } else { 0 })

  if parts.size > 0 { kinds_count_once(parts[..parts.size - 1], missing) }
}

proof fn kinds_are_within_cost(parts: [Part], gaps: [Gap]) {
  require lists_each_kind_once(parts)
  claim parts.sum(part => gaps.sum(gap => lacking(gap.missing, part.kind)))
    <= gaps.sum(gap => cost(gap.missing))

  sum_by_rows_or_columns(
    parts,
    gaps,
    (part, gap) => lacking(gap.missing, part.kind),
    part => gaps.sum(gap => lacking(gap.missing, part.kind)),
    gap => parts.sum(part => lacking(gap.missing, part.kind)),
  )
  prove every gap in gaps {
    parts.sum(part => lacking(gap.missing, part.kind)) <= cost(gap.missing)
  } by {
    kinds_count_once(parts, gap.missing)
  }
}

proof fn top_up_costs_its_gaps(order: OpenOrder, gaps: [Gap], h: Int, added: Holding) {
  require order.has_no_repeats(), order.offers(gaps), 0 <= h < order.holdings.size

  spec holding = order.holdings[h]
  spec in_lot = gaps_of(gaps, holding.lot)

  require tops_up(added, order.parts, holding, in_lot.size)

  claim added.counts.sum() <= in_lot.sum(gap => cost(gap.missing))

  prove identical(in_lot, gaps.filter(gap => gap.is_in(order.id, holding.lot)))
  prove every at, part in order.parts {
    added.counts[at] <= in_lot.sum(gap => lacking(gap.missing, part.kind))
  } by {
    asked_or_counted_on(gaps, order.id, holding.lot, part)
  }

  kinds_are_within_cost(order.parts, in_lot)
}

proof fn plan_costs_its_gaps(order: OpenOrder, gaps: [Gap], plan: Plan) {
  require order.has_no_repeats(), order.offers(gaps), plan.fills(order, gaps)
  claim plan.pieces(order.parts) <= gaps.sum(gap => cost(gap.missing))

  prove every h, holding in order.holdings {
    plan.top_ups[h].counts.sum() <= gaps_of(gaps, holding.lot).sum(gap => cost(gap.missing))
  } by {
    top_up_costs_its_gaps(order, gaps, h, plan.top_ups[h])
  }

  wholes = gaps_of(gaps, none)
  prove every gap in wholes { size_of_set(order.parts) <= cost(gap.missing) } by {
    kinds_count_once(order.parts, gap.missing)
  }

  prove wholes.size * size_of_set(order.parts) <= wholes.sum(gap => cost(gap.missing))
  gaps_are_shared_out(order, gaps, gap => cost(gap.missing))
}

// At a whole set's price, every gap is worth filling (see most_sets.stet).
proof fn no_fewer_complete(order: OpenOrder, gaps: [Gap], later: OpenOrder) {
  spec price = size_of_set(order.parts)

  require gaps.size == order.unreleased - order.releasable()
  require order.has_no_better(gaps, gaps.size * price, price + 1)
  require every gap in gaps { cost(gap.missing) <= price }
  require order.grows_into(later), later.releasable() == order.unreleased

  claim pieces_in(later.holdings) - pieces_in(order.holdings) >= gaps.sum(gap => cost(gap.missing))

  profit_of_first(gaps, gaps.size, price)
  prove order.gains_no_more(later, gaps, gaps.size * price, price)
}
