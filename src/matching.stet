// Which accepted pieces make up complete sets.
import sql { Row }
import ./orders { Part }

// Two pieces match if they're of the same lot.
pub data Lot is Row { timber_batch_id: Int, finish_batch_id: Int }

// A piece that has been accepted, and isn't in a set yet.
pub data Stocked is Row { id: Int, kind: Text, lot: Lot }

// It has a pile for each of the order's parts, such as one of a table and one of six chairs.
pub data TeakSet { lot: Lot, piles: List<List<Stocked>> }

spec fn is_complete(set: TeakSet, parts: [Part]) -> Bool {
  set.piles.size == parts.size and every at in 0..parts.size {
    set.piles[at].size == parts[at].per_set
      and every piece in set.piles[at] { piece.kind == parts[at].kind }
  }
}

spec fn all_match(set: TeakSet) -> Bool {
  every pile in set.piles {
    every piece in pile { piece.lot == set.lot }
  }
}

spec fn comes_from(set: TeakSet, stock: [Stocked]) -> Bool {
  every pile in set.piles {
    every piece in pile { stock.has(piece) }
  }
}

// Returns as many sets as the stock has, up to `wanted`. Earlier pieces are used first.
pub fn assemble(parts: [Part], stock: [Stocked], wanted: Size) -> List<TeakSet> {
  claim result.size <= wanted
  claim every set in result {
    is_complete(set, parts) and all_match(set) and comes_from(set, stock)
  }

  var sets = List<TeakSet>()
  for lot, of_lot in stock.group_by(piece => piece.lot) {
    sets.append(assemble_lot(parts, lot, of_lot, wanted - sets.size))
  }

  sets
}

fn assemble_lot(parts: [Part], lot: Lot, stock: [Stocked], wanted: Size) -> List<TeakSet> {
  claim result.size <= wanted
  claim every set in result {
    is_complete(set, parts) and all_match(set) and comes_from(set, stock)
  }

  // It only stops short if some part has too few pieces for one more set.
  claim result.size == wanted or any part in parts {
    stock.count(piece => piece.lot == lot and piece.kind == part.kind)
      < (result.size + 1) * part.per_set
  }

  piles = parts.map(part => stock.filter(piece => piece.lot == lot and piece.kind == part.kind))
  List.filled_by(complete_sets(parts, piles, wanted), nth => TeakSet {
    lot,
    piles: List.filled_by(parts.size, at => share_of(piles[at], parts[at], nth)),
  })
}

fn complete_sets(parts: [Part], piles: [List<Stocked>], wanted: Size) -> Size {
  require piles.size == parts.size
  claim result <= wanted
  claim every at in 0..parts.size { result * parts[at].per_set <= piles[at].size }
  claim result == wanted
    or any at in 0..parts.size { piles[at].size < (result + 1) * parts[at].per_set }

  var sets = wanted
  for at, part in parts { sets = min(sets, piles[at].size / part.per_set) }
  sets
}

// Returns the pieces of a pile that go in the set that's numbered `nth`, from 0.
fn share_of(pile: [Stocked], part: Part, nth: Size) -> List<Stocked> {
  claim result.size == part.per_set
  claim every piece in result { pile.has(piece) }

  start = nth * part.per_set
  copy pile[start..start + part.per_set]
}
