// A plain answer to "how few pieces would free this many sets?", to check the shortages against.
// It tries every split of the sets among lots and orders, and shares no code with gaps.stet.

// `per_set` and each of `lots` have a number for each kind of piece.
pub data Stock { per_set: List<Int>, wanted: Int, lots: List<List<Int>> }

fn Stock.pieces_short(self, lot: [Int], sets: Int) -> Int {
  var short = 0
  for kind, per_set in @per_set { short += max(sets * per_set - lot[kind], 0) }
  short
}

// Returns the sets that could go now.
pub fn Stock.sets(self) -> Int {
  var sets = 0
  for lot in @lots {
    var of_lot = 0
    while @pieces_short(lot, of_lot + 1) == 0 { of_lot += 1 }
    sets += of_lot
  }

  min(sets, @wanted)
}

// Each list has the fewest pieces that make no sets, one set, two sets and so on.
fn together(a: [Int], b: [Int]) -> List<Int> {
  var fewest = List.filled(a.size + b.size - 1, Int.max_value())
  for i, in_a in a {
    for j, in_b in b { fewest[i + j] = min(fewest[i + j], in_a + in_b) }
  }

  fewest
}

// Returns the fewest pieces to add for each number of sets, from none up to all that are wanted.
pub fn fewest_pieces(orders: [Stock]) -> List<Int> {
  var fewest: List<Int> = [0]
  for order in orders {
    var of_order: List<Int> = [0]
    for lot in order.lots + [List.filled(order.per_set.size, 0)] {
      of_lot = List.filled_by(order.wanted + 1, sets => order.pieces_short(lot, sets))
      of_order = together(of_order, of_lot)
      of_order.truncate(order.wanted + 1)
    }

    fewest = together(fewest, of_order)
  }

  fewest
}

// Returns the most sets that could go with `budget` more pieces.
pub fn most_sets(orders: [Stock], budget: Int) -> Int {
  fewest_pieces(orders).count(pieces => pieces <= budget) - 1
}

expect fewest_pieces([Stock { per_set: [1, 6], wanted: 4, lots: [[2, 9], [0, 5]] }])
  == [0, 0, 2, 5, 12]
