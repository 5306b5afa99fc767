// Which accepted pieces make up complete sets.
import sql { Row }
import ./lots { Lot }
import ./orders { Part, lists_each_kind_once }

// A piece that has been accepted, and is neither in a set nor written off.
pub data Stocked is Row { id: Int, kind: Text, lot: Lot }

// It has a pile for each of the order's parts, such as one of a table and one of six chairs.
pub data TeakSet { lot: Lot, piles: List<List<Stocked>> }

spec fn is_complete(set: TeakSet, parts: [Part]) -> Bool {
  set.piles.size == parts.size and every at in 0..parts.size {
    set.piles[at].size == parts[at].per_set
      and every piece in set.piles[at] { piece.kind == parts[at].kind }
  }
}

spec fn all_match(set: TeakSet) -> Bool {
  every pile in set.piles {
    every piece in pile { piece.lot == set.lot }
  }
}

spec fn comes_from(set: TeakSet, stock: [Stocked]) -> Bool {
  every pile in set.piles {
    every piece in pile { stock.has(piece) }
  }
}

spec fn has_distinct_ids(pieces: [Stocked]) -> Bool { pieces.all_distinct(piece => piece.id) }

spec fn are_apart(a: [Stocked], b: [Stocked]) -> Bool {
  every one in a {
    every other in b { one.id != other.id }
  }
}

spec fn has_no_piece_twice(set: TeakSet) -> Bool {
  every i in 0..set.piles.size {
    has_distinct_ids(set.piles[i]) and every j in 0..i { are_apart(set.piles[i], set.piles[j]) }
  }
}

spec fn share_no_piece(a: TeakSet, b: TeakSet) -> Bool {
  every one in a.piles {
    every other in b.piles { are_apart(one, other) }
  }
}

spec fn use_each_piece_once(sets: [TeakSet]) -> Bool {
  every i in 0..sets.size {
    has_no_piece_twice(sets[i]) and every j in 0..i { share_no_piece(sets[i], sets[j]) }
  }
}

// True if some part has too few pieces in this lot for one more set than `sets`.
spec fn runs_out(parts: [Part], stock: [Stocked], lot: Lot, sets: Int) -> Bool {
  any part in parts {
    stock.count(piece => piece.lot == lot and piece.kind == part.kind) < (sets + 1) * part.per_set
  }
}

// Returns as many sets as the stock has, up to `wanted`. Earlier pieces are used first.
pub fn assemble(parts: [Part], stock: [Stocked], wanted: Size) -> List<TeakSet> {
  claim result.size <= wanted
  claim every set in result {
    is_complete(set, parts) and all_match(set) and comes_from(set, stock)
  }

  // The tables' keys see to it that no kind and no id is listed twice.
  claim if lists_each_kind_once(parts) and has_distinct_ids(stock) { use_each_piece_once(result) }

  // No complete set is held back while one is wanted.
  claim result.size == wanted or every piece in stock {
    runs_out(parts, stock, piece.lot, result.count(set => set.lot == piece.lot))
  }

  spec are_distinct = lists_each_kind_once(parts) and has_distinct_ids(stock)
  var sets = List<TeakSet>()
  by_lot = stock.group_by(piece => piece.lot)
  for lot, of_lot in by_lot {
    invariant every set in sets { not _rest.has(set.lot) }
    invariant if are_distinct { use_each_piece_once(sets) }
    invariant sets.size == wanted or every piece in stock {
      _rest.has(piece.lot)
        or runs_out(parts, stock, piece.lot, sets.count(set => set.lot == piece.lot))
    }

    more = assemble_lot(parts, lot, of_lot, wanted - sets.size)
    proof filter_keeps_ids_distinct(stock, piece => piece.lot == lot)
    proof other_lots_share_no_piece(stock, more, sets)
    prove every part in parts {
      of_lot.count(piece => piece.lot == lot and piece.kind == part.kind)
        == stock.count(piece => piece.lot == lot and piece.kind == part.kind)
    }

    prove more.count(set => set.lot == lot) == more.size
    prove every other: Lot { other == lot or more.count(set => set.lot == other) == 0 }
    sets.append(more)
  }

  sets
}

fn assemble_lot(parts: [Part], lot: Lot, stock: [Stocked], wanted: Size) -> List<TeakSet> {
  claim result.size <= wanted
  claim every set in result {
    is_complete(set, parts) and all_match(set) and comes_from(set, stock)
  }

  claim every set in result { set.lot == lot }
  claim if lists_each_kind_once(parts) and has_distinct_ids(stock) { use_each_piece_once(result) }
  claim result.size == wanted or runs_out(parts, stock, lot, result.size)

  piles = parts.map(part => stock.filter(piece => piece.lot == lot and piece.kind == part.kind))
  prove if has_distinct_ids(stock) {
    every pile in piles { has_distinct_ids(pile) }
  }

  List.filled_by(complete_sets(parts, piles, wanted), nth => TeakSet {
    lot,
    piles: List.filled_by(parts.size, at => share_of(piles[at], parts[at], nth)),
  })
}

fn complete_sets(parts: [Part], piles: [List<Stocked>], wanted: Size) -> Size {
  require piles.size == parts.size
  claim result <= wanted
  claim every at in 0..parts.size { result * parts[at].per_set <= piles[at].size }
  claim result == wanted
    or any at in 0..parts.size { piles[at].size < (result + 1) * parts[at].per_set }

  var sets = wanted
  for at, part in parts { sets = min(sets, piles[at].size / part.per_set) }
  sets
}

// Returns the pieces of a pile that go in the set that's numbered `nth`, from 0.
fn share_of(pile: [Stocked], part: Part, nth: Size) -> List<Stocked> {
  claim result.size == part.per_set
  claim every piece in result { pile.has(piece) }

  start = nth * part.per_set
  copy pile[start..start + part.per_set]
}

proof fn filter_keeps_ids_distinct(pieces: [Stocked], keeps: fn(Stocked) -> Bool) {
  claim if has_distinct_ids(pieces) { has_distinct_ids(pieces.filter(keeps)) }
}

proof fn other_lots_share_no_piece(stock: [Stocked], some_sets: [TeakSet], others: [TeakSet]) {
  require every set in some_sets { all_match(set) and comes_from(set, stock) }
  require every set in others { all_match(set) and comes_from(set, stock) }
  claim if has_distinct_ids(stock) {
    every a in some_sets {
      every b in others { a.lot == b.lot or share_no_piece(a, b) }
    }
  }
}
