// Which few missing pieces would free the most sets.
//
// Think of each lot's stock as dealt into sets, filling the first before the second. No set then
// lacks fewer pieces than the one before it, and completing one changes no other. So the most sets
// are freed by completing those that lack the fewest.
import json { Json }
import ./matching { Lot }
import ./orders { Part }

// An order's stock in one lot. It has a count for each of the order's parts.
pub data Holding { lot: Lot, counts: List<Size> }

pub data OpenOrder { id: Int, parts: List<Part>, unreleased: Size, holdings: List<Holding> }

pub data Missing is Json { kind: Text, count: Size }

// What one set lacks. If it has no lot, it lacks everything, and can be made in any one lot.
pub data Gap { order_id: Int, lot: Lot?, missing: List<Missing> }

pub fn Gap.pieces(self) -> Int { @missing.sum(missing => missing.count) }

// Returns the most gaps that `budget` pieces can fill, smallest first. In a tie, the order that's
// listed first wins.
pub fn best(orders: [OpenOrder], budget: Size) -> List<Gap> {
  claim result.sum(gap => gap.pieces()) <= budget

  var chosen = List<Gap>(), left = budget
  for gap in orders.flat_map(order => order.gaps(budget)).sorted_by(gap => gap.pieces()) {
    if gap.pieces() > left { break }
    left -= gap.pieces()
    chosen.push(gap)
  }

  chosen
}

// Returns how many sets could be released now.
pub fn OpenOrder.ready(self) -> Size {
  min(@unreleased, @holdings.sum(holding => complete_sets(@parts, holding)))
}

fn complete_sets(parts: [Part], holding: Holding) -> Size {
  List.filled_by(parts.size, at => holding.counts[at] / parts[at].per_set).min()
    else panic("an order has a part")
}

// Returns the order's smallest gaps, and no more than it has sets to fill.
fn OpenOrder.gaps(self, budget: Size) -> List<Gap> {
  unfilled = @unreleased - @ready()
  set_size = @parts.sum(part => part.per_set)
  var gaps = List<Gap>()
  for holding in @holdings {
    first = complete_sets(@parts, holding)
    for nth in first..first + unfilled {
      gap = Gap { order_id: @id, lot: holding.lot, missing: missing_from(@parts, holding, nth) }
      if gap.pieces() == set_size or gap.pieces() > budget { break }
      gaps.push(gap)
    }
  }

  everything = @parts.map(part => Missing { kind: part.kind, count: part.per_set })
  for _ in 0..budget / set_size {
    gaps.push(Gap { order_id: @id, lot: none, missing: everything })
  }

  gaps.sort_by(gap => gap.pieces())
  gaps.truncate(min(unfilled, budget))
  gaps
}

// Returns what the lot's set that's numbered `nth`, from 0, lacks once the earlier ones are full.
fn missing_from(parts: [Part], holding: Holding, nth: Size) -> List<Missing> {
  var missing = List<Missing>()
  for at, part in parts {
    left_over = max(holding.counts[at] - nth * part.per_set, 0)
    if left_over < part.per_set {
      missing.push(Missing { kind: part.kind, count: part.per_set - left_over })
    }
  }

  missing
}
