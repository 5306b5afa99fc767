// How some pieces of one kind are shared among workshops.

// Returns each workshop's share. Pieces are dealt out a set's worth at a time, because chairs that
// one workshop makes together are the likeliest to match. What's left of a set goes to the workshop
// whose turn is next.
pub fn divide(pieces: Size, per_set: Int, workshops: Size) -> List<Int> {
  require per_set >= 1 and workshops >= 1

  // No piece is left out or given twice.
  claim result.size == workshops and result.sum() == pieces
  claim every share in result { share >= 0 }

  // No workshop gets more than one set's worth over another.
  claim every a in result {
    every b in result { a - b <= per_set }
  }

  // No set's worth is split between two workshops.
  claim result.count(share => share % per_set != 0) <= 1

  // Those that are listed earlier get the larger shares.
  claim every turn in 1..result.size { result[turn - 1] >= result[turn] }

  even_share = pieces / per_set / workshops * per_set
  var left = pieces - even_share * workshops

  var shares = List<Int>()
  for turn in 0..workshops {
    invariant shares.size == turn
      and shares.sum() + left == pieces - even_share * (workshops - turn)
    invariant 0 <= left <= (workshops - turn) * per_set
    invariant every share in shares { even_share <= share <= even_share + per_set }
    invariant shares.count(share => share % per_set != 0) <= if left == 0 { 1 } else { 0 }

    extra = min(left, per_set)
    shares.push(even_share + extra)
    left -= extra
  }

  shares
}

expect divide(60, 6, 3) == [24, 18, 18]
expect divide(62, 6, 3) == [24, 20, 18]
expect divide(6, 6, 2) == [6, 0]
expect divide(5, 1, 2) == [3, 2]

test "at most one workshop gets part of a set" {
  per_set = each(1, 4, 6)
  expect divide(each(0..40), per_set, each(1..5)).count(share => share % per_set != 0) <= 1
}
