// Turns counts of an order's pieces into the holdings that gaps.stet works on.
import sql { Row }
import ./gaps { Holding }
import ./lots { Lot }
import ./orders { Part }

pub data Tally is Row { lot: Lot, kind: Text, count: Size }

// The holdings are in the order of the tallies.
pub fn holdings_of(parts: [Part], tallies: [Tally]) -> List<Holding> {
  tallies.group_by(tally => tally.lot).map((lot, of_lot) => Holding {
    lot,
    counts: parts.map(part => of_lot.first_where(tally => tally.kind == part.kind)?.count else 0),
  })
}
