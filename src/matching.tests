type Kind = desk | chair | stool
data Drawn { kind: Kind, is_old_timber: Bool, is_dark: Bool }
type Few = Int where 0 <= it <= 6

fn stock_of(drawn: [Drawn]) -> List<Stocked> {
  List.filled_by(drawn.size, id => Stocked {
    id,
    kind: drawn[id].kind.name,
    lot: Lot {
      timber_batch_id: if drawn[id].is_old_timber { 1 } else { 2 },
      finish_batch_id: if drawn[id].is_dark { 3 } else { 4 },
    },
  })
}

const desk_and_chairs: List<Part> = [
  Part { kind: "desk", per_set: 1 },
  Part { kind: "chair", per_set: 2 },
]

test "no piece is used twice, and no set is left in stock while one is wanted" (
  drawn: List<Drawn>,
  wanted: Few,
) {
  var stock = stock_of(drawn)
  sets = assemble(desk_and_chairs, stock, wanted)
  for set in sets {
    for piece in set.piles.flat_map(pile => pile) {
      stock.remove(stock.find(piece) else panic("a piece was used twice"))
    }
  }

  if sets.size == wanted { return }
  for left in stock.filter(piece => piece.kind == "desk") {
    expect stock.count(piece => piece.kind == "chair" and piece.lot == left.lot) < 2
  }
}

test "a chair that differs in either batch doesn't complete a set" {
  chair = Drawn { kind: :chair, is_old_timber: true, is_dark: true }
  top = Drawn { ..chair, kind: :desk }
  odd = each(Drawn { ..chair, is_dark: false }, Drawn { ..chair, is_old_timber: false })
  expect assemble(desk_and_chairs, stock_of([top, chair, odd]), 1).is_empty()

  [set] = assemble(desk_and_chairs, stock_of([top, chair, odd, chair, chair]), 5)
    else panic("there's one set")
  expect set.piles.map(pile => pile.map(piece => piece.id)) == [[0], [1, 3]]
}
