// Which few missing pieces would free the most sets.
//
// Think of each lot's stock as dealt into sets, filling the first before the second. No set then
// lacks fewer pieces than the one before it, and completing one changes no other. So the most sets
// are freed by completing those that lack the fewest.
part proofs/gaps, proofs/most_sets, proofs/plan

import ./lots { Lot }
import ./orders { Part, lists_each_kind_once }

// An order's stock in one lot. It has a count for each of the order's parts.
pub data Holding { lot: Lot, counts: List<Size> }

pub data OpenOrder { id: Int, parts: List<Part>, unreleased: Size, holdings: List<Holding> }
  where parts.size >= 1 and every holding in holdings { holding.counts.size == parts.size }

// It borrows the kind's name, since an order can have a gap for each of its pieces in stock.
pub data Missing { kind: Str, count: Size }

// What one set lacks. If it has no lot, it lacks everything, and can be made in any one lot.
pub data Gap { order_id: Int, lot: Lot?, missing: List<Missing> }

pub fn Gap.pieces(self) -> Int {
  claim result == cost(@missing)

  @missing.sum(missing => missing.count)
}

// ## What the claims mean

// The complete sets that these counts make.
spec fn sets_in(parts: [Part], counts: [Size]) -> Int {
  require parts.size >= 1 and counts.size == parts.size
  claim result >= 0 and every at in 0..parts.size { result * parts[at].per_set <= counts[at] }
  claim any at in 0..parts.size { counts[at] < (result + 1) * parts[at].per_set }

  last = parts.size - 1
  of_last = counts[last] / parts[last].per_set
  if last == 0 { of_last } else { min(sets_in(parts[..last], counts[..last]), of_last) }
}

spec fn OpenOrder.releasable(self) -> Int {
  min(@unreleased, @holdings.sum(holding => sets_in(@parts, holding.counts)))
}

spec fn OpenOrder.has_no_repeats(self) -> Bool {
  lists_each_kind_once(@parts) and @holdings.all_distinct(holding => holding.lot)
}

spec fn have_no_repeats(orders: [OpenOrder]) -> Bool {
  orders.all_distinct(order => order.id) and every order in orders { order.has_no_repeats() }
}

spec fn lacking(missing: [Missing], kind: Str) -> Int {
  missing.sum(each => if each.kind == kind { each.count } else { 0 })
}

spec fn cost(missing: [Missing]) -> Int {
  claim result >= 0

  missing.sum(each => each.count)
}

spec fn Gap.is_in(self, order_id: Int, lot: Lot) -> Bool {
  @order_id == order_id and @lot == some(lot)
}

// True if the gap is in one of the order's lots, or else asks for a whole set.
spec fn Gap.belongs_to(self, order: OpenOrder) -> Bool {
  @order_id == order.id
    and if @lot is some(lot) {
      any holding in order.holdings { holding.lot == lot }
    } else {
      every part in order.parts { lacking(@missing, part.kind) >= part.per_set }
    }
}

// True if the order wants a set for each of its gaps, and each lot has one more set for each gap in
// it once their missing pieces have come.
spec fn OpenOrder.is_freed_by(self, gaps: [Gap]) -> Bool {
  @releasable() + gaps.count(gap => gap.order_id == @id) <= @unreleased
    and every holding in @holdings {
      in_lot = gaps.filter(gap => gap.is_in(@id, holding.lot))
      every at, part in @parts {
        holding.counts[at] + in_lot.sum(gap => lacking(gap.missing, part.kind))
          >= (sets_in(@parts, holding.counts) + in_lot.size) * part.per_set
      }
    }
}

spec fn pieces_in(holdings: [Holding]) -> Int { holdings.sum(holding => holding.counts.sum()) }

// True if `later` has at least the same pieces in each lot. Any lots after those are new.
spec fn grow_into(holdings: [Holding], later: [Holding]) -> Bool {
  holdings.size <= later.size and every h, holding in holdings {
    holding.counts.size == later[h].counts.size
      and every at, count in holding.counts { count <= later[h].counts[at] }
  }
}

spec fn OpenOrder.grows_into(self, later: OpenOrder) -> Bool {
  identical(later.parts, @parts)
    and later.unreleased == @unreleased
    and grow_into(@holdings, later.holdings)
}

// True if `later` is these orders with up to `budget` more pieces, of any kinds and in any lots.
spec fn can_become(orders: [OpenOrder], later: [OpenOrder], budget: Int) -> Bool {
  later.size == orders.size
    and (every o, order in orders { order.grows_into(later[o]) })
    and later.sum(order => pieces_in(order.holdings))
      <= orders.sum(order => pieces_in(order.holdings)) + budget
}

spec fn releasable_in(orders: [OpenOrder]) -> Int { orders.sum(order => order.releasable()) }

// ## The search

// Returns the most gaps that `budget` pieces can fill, smallest first. In a tie, the order that's
// listed first wins.
pub fn best(orders: [OpenOrder], budget: Size) -> List<Gap> {
  claim result.sum(gap => cost(gap.missing)) <= budget

  // Each gap frees a set. The tables' keys see to it that no order, kind or lot is listed twice.
  claim if have_no_repeats(orders) {
    (every gap in result {
      any order in orders { gap.belongs_to(order) }
    }) and every order in orders { order.is_freed_by(result) }
  }

  // No other choice of as many pieces frees more.
  claim every later: List<OpenOrder> {
    if can_become(orders, later, budget) {
      releasable_in(later) <= releasable_in(orders) + result.size
    }
  }

  var shortlist = Shortlist(budget)
  spec var by_order = List<List<Gap>>()
  for done, order in orders {
    invariant by_order.size == done and identical(shortlist.gaps, by_order.flat_map(gaps => gaps))
    invariant shortlist.is_for(budget)
    invariant every o in 0..done {
      orders[o].has_no_better(by_order[o], budget, shortlist.too_many)
    }

    invariant every o in 0..done {
      if orders[o].has_no_repeats() { orders[o].offers(by_order[o]) }
    }

    gaps = order.gaps(budget, shortlist.too_many)
    spec by_order = by_order + [gaps]
    shortlist.add(gaps, budget)
  }

  spec too_many = shortlist.too_many
  sorted = shortlist.gaps.sorted_by(gap => gap.pieces())
  var chosen = List<Gap>(), left = budget
  for gap in sorted {
    invariant left == budget - chosen.sum(each => cost(each.missing))

    if gap.pieces() > left { break }
    left -= gap.pieces()
    chosen.push(gap)
  }

  proof chosen_gaps_free_sets(orders, by_order, sorted, chosen.size)
  prove every later: List<OpenOrder> {
    if can_become(orders, later, budget) {
      releasable_in(later) <= releasable_in(orders) + chosen.size
    }
  } by {
    no_choice_frees_more(orders, later, by_order, sorted, chosen.size, budget, too_many)
  }

  chosen
}

// The gaps that may be chosen. Those that lack up to `too_many` pieces use up the budget, so a
// later order needn't list any that lacks as many. That keeps the list short, however many orders
// there are.
type Shortlist {
  gaps: List<Gap> = [],
  pieces_by_size: List<Int>,  // For each size of gap, what those of that size lack in all.
  too_many: Size,
}

fn Shortlist.new(budget: Size) -> Shortlist {
  claim result.is_for(budget) and result.gaps.is_empty()

  Shortlist { pieces_by_size: List.filled(budget + 1, 0), too_many: budget + 1 }
}

fn Shortlist.add(edit self, gaps: [Gap], budget: Size) {
  from gaps

  proved require @is_for(budget) and every gap in gaps { cost(gap.missing) < @too_many }
  claim @is_for(budget) and @too_many <= old @too_many and identical(@gaps, old @gaps + gaps)

  for at, gap in gaps {
    invariant @is_for(budget) and identical(@gaps, old @gaps + gaps[..at])

    @pieces_by_size[gap.pieces()] += gap.pieces()
    @gaps.push(copy gap)
  }

  while @pieces_by_size[..@too_many].sum() > budget { @too_many -= 1 }
}

// Returns how many sets could be released now.
pub fn OpenOrder.ready(self) -> Size {
  claim result == @releasable()

  min(@unreleased, @holdings.sum(holding => complete_sets(@parts, holding)))
}

fn complete_sets(parts: [Part], holding: Holding) -> Size {
  require parts.size >= 1 and holding.counts.size == parts.size
  claim result == sets_in(parts, holding.counts)

  List.filled_by(parts.size, at => holding.counts[at] / parts[at].per_set).min()
    else panic("an order has a part")
}

fn OpenOrder.set_size(self) -> Int {
  claim result == size_of_set(@parts)

  @parts.sum(part => part.per_set)
}

// Returns the order's smallest gaps, and no more than it has sets to fill. None lacks `too_many`
// pieces.
fn OpenOrder.gaps(self, budget: Size, too_many: Size) -> List<Gap> {
  claim if @has_no_repeats() {
    @can_spare(result) and every gap in result { gap.belongs_to(self) }
  }

  claim result.size <= @unreleased - @releasable()
  claim if size_of_set(@parts) < too_many {
    result.size >= min(@unreleased - @releasable(), budget / size_of_set(@parts))
  }

  claim every gap in result { cost(gap.missing) < too_many }
  claim @has_no_better(result, budget, too_many)

  unfilled = @unreleased - @ready()
  var gaps = @holdings.flat_map(holding => @gaps_in(holding, unfilled, too_many))
  spec by_lot = @holdings.map(holding => @gaps_in(holding, unfilled, too_many))
  prove identical(gaps, by_lot.flat_map(each => each))

  everything = @parts.map(part => Missing { kind: part.kind, count: part.per_set })
  proof lacks_everything(@parts, everything)
  whole = Gap { order_id: @id, lot: none, missing: everything }
  affordable = if @set_size() < too_many { budget / @set_size() } else { 0 }
  whole_sets = List.filled(min(unfilled, affordable), whole)
  spec wholes = whole_sets
  gaps.append(whole_sets)
  gaps.sort_by(gap => gap.pieces())
  spec sorted = gaps
  gaps.truncate(min(unfilled, budget))

  proof kept_gaps_are_spared(self, by_lot, wholes, sorted, gaps.size)
  proof kept_gaps_have_no_better(self, by_lot, wholes, sorted, gaps.size, budget, too_many)
  gaps
}

// Returns the gaps of the sets that a lot has some pieces for, nearest first.
fn OpenOrder.gaps_in(self, holding: Holding, unfilled: Size, too_many: Size) -> List<Gap> {
  require holding.counts.size == @parts.size
  claim @follow_on(holding, result)
  claim are_nearest(result, @parts, holding.counts, unfilled, too_many)
  claim every gap in result { cost(gap.missing) < too_many }

  first = complete_sets(@parts, holding)
  set_size = @set_size()
  var gaps = List<Gap>()
  for nth in first..first + unfilled {
    invariant gaps.size == nth - first and @follow_on(holding, gaps)

    gap = Gap { order_id: @id, lot: holding.lot, missing: missing_from(@parts, holding, nth) }
    if gap.pieces() == set_size or gap.pieces() >= too_many { break }
    gaps.push(gap)
  }

  gaps
}

// Returns what the lot's set that's numbered `nth`, from 0, lacks once the earlier ones are full.
fn missing_from(parts: [Part], holding: Holding, nth: Size) -> List<Missing> {
  require holding.counts.size == parts.size
  claim lists_shortfall(result, parts, holding.counts, nth)
  claim cost(result) == lack(parts, holding.counts, nth)

  var missing = List<Missing>()
  for at, part in parts {
    invariant every i in 0..at {
      lacking(missing, parts[i].kind) >= shortfall(parts[i], holding.counts[i], nth)
    }

    invariant cost(missing)
      == range_list(0, at).sum(i => shortfall(parts[i], holding.counts[i], nth))

    left_over = max(holding.counts[at] - nth * part.per_set, 0)
    if left_over < part.per_set {
      missing.push(Missing { kind: part.kind, count: part.per_set - left_over })
    }
  }

  missing
}

// ## Completing an order

// New pieces for an order. It has a top-up for each of the order's holdings, in the same lot. Each
// whole set can be made in any one lot.
pub data Plan { top_ups: List<Holding>, whole_sets: Size }

spec fn Plan.is_for(self, order: OpenOrder) -> Bool {
  @top_ups.size == order.holdings.size and every h, top_up in @top_ups {
    top_up.lot == order.holdings[h].lot and top_up.counts.size == order.parts.size
  }
}

spec fn Plan.pieces(self, parts: [Part]) -> Int {
  pieces_in(@top_ups) + @whole_sets * size_of_set(parts)
}

// True if `later` has the order's pieces and the plan's. `wholes` says how many of the whole sets
// were made in each of its lots.
spec fn OpenOrder.follows(self, plan: Plan, wholes: [Size], later: OpenOrder) -> Bool {
  plan.is_for(self)
    and @grows_into(later)
    and wholes.size == later.holdings.size
    and wholes.sum() == plan.whole_sets
    and every h, holding in later.holdings {
      every at, part in @parts {
        topped_up = if h < @holdings.size {
          @holdings[h].counts[at] + plan.top_ups[h].counts[at]
        } else {
          0
        }

        holding.counts[at] >= topped_up + wholes[h] * part.per_set
      }
    }
}

// Returns the fewest pieces that complete every set that the order wants. In a tie, the lot that's
// listed first wins.
pub fn OpenOrder.plan(self) -> Plan {
  claim result.is_for(self)

  // With these pieces, every set can be released, wherever the whole ones are made.
  claim every later: OpenOrder {
    every wholes: List<Size> {
      if @has_no_repeats() and @follows(result, wholes, later) { later.releasable() == @unreleased }
    }
  }

  // No fewer would do that, in any lots.
  claim every later: OpenOrder {
    if @has_no_repeats() and @grows_into(later) and later.releasable() == @unreleased {
      pieces_in(later.holdings) - pieces_in(@holdings) >= result.pieces(@parts)
    }
  }

  // That's enough to make every set whole, so no gap is left out for its cost.
  budget = (@unreleased - @ready()) * @set_size()
  gaps = @gaps(budget, @set_size() + 1)
  by_lot = gaps.group_by(gap => gap.lot)
  plan = Plan {
    top_ups: @holdings.map(holding => {
      top_up(@parts, holding, by_lot.get(holding.lot)?.size else 0)
    }),
    whole_sets: by_lot.get(none)?.size else 0,
  }

  prove every lot: Lot? { (by_lot.get(lot)?.size else 0) == gaps_of(gaps, lot).size }
  prove plan.fills(self, gaps)
  prove every later: OpenOrder {
    every wholes: List<Size> {
      if @has_no_repeats() and @follows(plan, wholes, later) { later.releasable() == @unreleased }
    }
  } by {
    if @has_no_repeats() and @follows(plan, wholes, later) {
      plan_completes(self, gaps, plan, wholes, later)
    }
  }

  prove every later: OpenOrder {
    if @has_no_repeats() and @grows_into(later) and later.releasable() == @unreleased {
      pieces_in(later.holdings) - pieces_in(@holdings) >= plan.pieces(@parts)
    }
  } by {
    if @has_no_repeats() and @grows_into(later) and later.releasable() == @unreleased {
      plan_costs_its_gaps(self, gaps, plan)
      no_fewer_complete(self, gaps, later)
    }
  }

  plan
}

// Returns what a lot lacks for this many sets beyond its complete ones.
fn top_up(parts: [Part], holding: Holding, more_sets: Size) -> Holding {
  require parts.size >= 1 and holding.counts.size == parts.size
  claim tops_up(result, parts, holding, more_sets)

  sets = complete_sets(parts, holding) + more_sets
  Holding {
    lot: holding.lot,
    counts: List.filled_by(parts.size, at => max(sets * parts[at].per_set - holding.counts[at], 0)),
  }
}
