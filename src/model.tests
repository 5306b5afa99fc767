// A plain model of SPEC.md, README.md and NOTES.md, which shares no code with the server. It
// numbers its orders, assignments, pieces and statements from 1, as an empty database does.
import json { Json }
import ./helpers { Pair, Work }

pub data Part is Json { kind: Text, per_set: Int }
pub data Order { id: Int, parts: List<Part>, sets: Int, released: Int = 0 }
pub data Assignment { id: Int, rate: Int, given_at: Int, named: Pair? }

pub type Status = assigned | delivered | rework | accepted | withdrawn

// It has the fields that `GET /pieces` shows.
pub data Piece is Json {
  id: Int,
  order_id: Int,
  assignment_id: Int,
  workshop_id: Int,
  kind: Text,
  status: Status = :assigned,
  timber_batch_id: Int? = none,
  finish_batch_id: Int? = none,
  set_number: Int? = none,
  statement_id: Int? = none,
  write_off_reason: Text? = none,
}

pub fn Piece.is_at_workshop(self) -> Bool { @status is :assigned | :rework }

pub fn Piece.is_in_stock(self) -> Bool {
  @status == :accepted and @set_number is none and @write_off_reason is none
}

pub fn Piece.is_of(self, pair: Pair) -> Bool {
  @timber_batch_id == some(pair.timber) and @finish_batch_id == some(pair.finish)
}

pub data Line is Json { assignment_id: Int, pieces: Int, rate: Int, amount: Int }
pub data Reversed is Json { reference: Text, reason: Text }

pub data Statement {
  id: Int,
  workshop_id: Int,
  total: Int,
  lines: List<Line>,  // as it was prepared
  payment_reference: Text? = none,
  reversed_payments: List<Reversed> = [],  // oldest first
  is_canceled: Bool = false,
}

pub fn Statement.is_unpaid(self) -> Bool { @payment_reference is none and not @is_canceled }

pub data Model {
  pairs: List<Pair>,
  orders: List<Order> = [],
  assignments: List<Assignment> = [],
  pieces: List<Piece> = [],
  statements: List<Statement> = [],
}

// ## Work
// Each change returns false if it has to be refused.

pub fn Model.resize(edit self, order_id: Int, sets: Int) -> Bool {
  edit order = @orders[order_id - 1]
  if sets < order.released { return false }
  order.sets = sets
  true
}

pub fn Model.give_out(edit self, order_id: Int, work: Work) -> Bool {
  order = @orders[order_id - 1]
  per_set = order.parts.sum(part => if part.kind == work.kind { part.per_set } else { 0 })
  left = order.sets * per_set - @pieces.count(piece => {
    is_gone = piece.status == :withdrawn or piece.write_off_reason is not none
    piece.order_id == order_id and piece.kind == work.kind and not is_gone
  })

  quantity = work.quantity else left
  if quantity <= 0 or (quantity > left and not work.is_extra) { return false }

  var shares = List.filled(work.workshop_ids.size, 0)
  for nth in 0..quantity { shares[nth / per_set % shares.size] += 1 }
  named = @pairs.first_where(pair => {
    work.timber_batch_id == some(pair.timber) and work.finish_batch_id == some(pair.finish)
  })

  for turn, share in shares {
    if share > 0 {
      @assignments.push(Assignment {
        id: @assignments.size + 1,
        rate: work.rate,
        given_at: work.rate,
        named,
      })
    }

    for _ in 0..share {
      @pieces.push(Piece {
        id: @pieces.size + 1,
        order_id,
        assignment_id: @assignments.size,
        workshop_id: work.workshop_ids[turn],
        kind: work.kind,
      })
    }
  }

  true
}

pub fn Model.withdraw(edit self, ids: [Int]) -> Bool {
  if not ids.all(id => @pieces[id - 1].is_at_workshop()) { return false }
  for id in ids { @pieces[id - 1].status = :withdrawn }
  true
}

pub fn Model.named(self, piece: Piece) -> Pair? { @assignments[piece.assignment_id - 1].named }

pub fn Model.can_deliver(self, piece: Piece, pair: Pair) -> Bool {
  piece.is_at_workshop() and (@named(piece) else pair) == pair
}

pub fn Model.deliver(edit self, ids: [Int], pair: Pair) -> Bool {
  if not ids.all(id => @can_deliver(@pieces[id - 1], pair)) { return false }
  for id in ids {
    edit piece = @pieces[id - 1]
    piece.status = :delivered
    piece.timber_batch_id = pair.timber
    piece.finish_batch_id = pair.finish
  }

  true
}

pub fn Model.inspect(edit self, accepted: [Int], rework: [Int]) {
  for id in accepted { @pieces[id - 1].status = :accepted }
  for id in rework { @pieces[id - 1].status = :rework }
}

pub fn Model.write_off(edit self, ids: [Int], reason: Str) -> Bool {
  if not ids.all(id => @pieces[id - 1].is_in_stock()) { return false }
  for id in ids { @pieces[id - 1].write_off_reason = Text(reason) }
  true
}

// ## Sets

// Returns the ids of the order's pieces in stock, lowest first.
pub fn Model.stock(self, order_id: Int, pair: Pair, kind: Str) -> List<Int> {
  @pieces
    .filter(piece => piece.is_in_stock())
    .filter(piece => piece.order_id == order_id and piece.kind == kind and piece.is_of(pair))
    .map(piece => piece.id)
}

// Releases one set in these batches, and returns its pieces.
pub fn Model.release_one(edit self, order_id: Int, pair: Pair) -> List<Int>? {
  order = @orders[order_id - 1]
  if order.released == order.sets { return none }

  var ids = List<Int>()
  for part in order.parts {
    stock = @stock(order_id, pair, part.kind)
    if stock.size < part.per_set { return none }
    ids.extend(stock[..part.per_set])
  }

  for id in ids { @pieces[id - 1].set_number = order.released + 1 }
  @orders[order_id - 1].released += 1
  ids.sorted()
}

pub fn Model.ready(self, order_id: Int) -> Int {
  var trial = copy self, sets = 0
  for pair in @pairs {
    while trial.release_one(order_id, pair) is not none { sets += 1 }
  }

  sets
}

// ## The outlook

pub data Supply {
  timber_batch_id: Int,
  finish_batch_id: Int,
  kind: Text,
  in_stock: Int,
  coming: Int,
}

pub data Undecided { kind: Text, count: Int }
pub data Needed { timber_batch_id: Int?, finish_batch_id: Int?, kind: Text, count: Int }

pub data Outlook is Json {
  pieces: List<Supply> = [],
  undecided: List<Undecided> = [],
  sets_expected: Int = 0,
  to_give_out: List<Needed> = [],
}

pub fn Model.is_coming(self, piece: Piece, pair: Pair) -> Bool {
  (piece.status == :delivered and piece.is_of(pair))
    or (piece.is_at_workshop() and @named(piece) == some(pair))
}

// What one pair, or else no pair, has left and has to be given, of each of an order's parts.
data Pile { pair: Pair?, left: List<Int>, needed: List<Int> }

fn Pile.lacks(self, parts: [Part]) -> List<Int> {
  List.filled_by(parts.size, at => max(parts[at].per_set - @left[at], 0))
}

pub fn Model.outlook(self, order: Order) -> Outlook {
  var outlook = Outlook {}
  own = order.parts.map(part => {
    @pieces.filter(piece => piece.order_id == order.id and piece.kind == part.kind)
  })

  for at, part in order.parts {
    count = own[at].count(piece => piece.is_at_workshop() and @named(piece) is none)
    if count > 0 { outlook.undecided.push(Undecided { kind: part.kind, count }) }
  }

  var piles = List<Pile>()
  nothing: List<Int> = List.filled(order.parts.size, 0)
  for pair in @pairs.sorted_by(each => (each.timber, each.finish)) {
    supplies = List.filled_by(order.parts.size, at => Supply {
      timber_batch_id: pair.timber,
      finish_batch_id: pair.finish,
      kind: order.parts[at].kind,
      in_stock: @stock(order.id, pair, order.parts[at].kind).size,
      coming: own[at].count(piece => @is_coming(piece, pair)),
    })

    outlook.pieces.append(supplies.filter(line => line.in_stock + line.coming > 0))
    piles.push(Pile {
      pair,
      left: supplies.map(line => line.in_stock + line.coming),
      needed: nothing,
    })
  }

  // Each set in turn comes from the first pile that lacks the least for one.
  piles.push(Pile { pair: none, left: nothing, needed: nothing })
  for _ in order.released..order.sets {
    var nearest = piles.size - 1
    for at, pile in reverse piles {
      is_as_near = pile.lacks(order.parts).sum() <= piles[nearest].lacks(order.parts).sum()
      if pile.left != nothing and is_as_near { nearest = at }
    }

    edit pile = piles[nearest]
    lacks = pile.lacks(order.parts)
    if lacks == nothing { outlook.sets_expected += 1 }
    for at, part in order.parts {
      pile.needed[at] += lacks[at]
      pile.left[at] -= part.per_set - lacks[at]
    }
  }

  for Pile { pair, needed, .. } in piles {
    lines = List.filled_by(needed.size, at => Needed {
      timber_batch_id: pair?.timber,
      finish_batch_id: pair?.finish,
      kind: order.parts[at].kind,
      count: needed[at],
    })

    outlook.to_give_out.append(lines.filter(line => line.count > 0))
  }

  outlook
}

// ## Pay

pub fn Model.correct(edit self, assignment_id: Int, rate: Int) {
  @assignments[assignment_id - 1].rate = rate
}

// The workshop's accepted pieces that no statement has, at the rates that they have now.
pub fn Model.earnings(self, workshop_id: Int) -> List<Line> {
  earned = @pieces.filter(piece => {
    piece.workshop_id == workshop_id and piece.status == :accepted and piece.statement_id is none
  })

  lines = @assignments.map(work => {
    pieces = earned.count(piece => piece.assignment_id == work.id)
    Line { assignment_id: work.id, pieces, rate: work.rate, amount: pieces * work.rate }
  })

  lines.filter(line => line.pieces > 0)
}

pub fn Model.owed(self, workshop_id: Int) -> Int { @earnings(workshop_id).sum(line => line.amount) }

pub fn Model.prepare(edit self, workshop_id: Int) -> Bool {
  total = @owed(workshop_id)
  if total == 0 { return false }
  id = @statements.size + 1
  @statements.push(Statement { id, workshop_id, total, lines: @earnings(workshop_id) })
  for edit piece in @pieces {
    is_earned = piece.workshop_id == workshop_id and piece.status == :accepted
    if is_earned and piece.statement_id is none { piece.statement_id = id }
  }

  true
}

pub fn Model.pay(edit self, statement_id: Int, reference: Str) -> Bool {
  edit statement = @statements[statement_id - 1]
  if not statement.is_unpaid() { return false }
  statement.payment_reference = Text(reference)
  true
}

pub fn Model.reverse_payment(edit self, statement_id: Int, reference: Text, reason: Str) -> Bool {
  edit statement = @statements[statement_id - 1]
  if statement.payment_reference != some(reference) { return false }
  statement.payment_reference = none
  statement.reversed_payments.push(Reversed { reference, reason })
  true
}

pub fn Model.cancel(edit self, statement_id: Int) -> Bool {
  edit statement = @statements[statement_id - 1]
  if not statement.is_unpaid() { return false }
  statement.is_canceled = true
  for edit piece in @pieces {
    if piece.statement_id == some(statement_id) { piece.statement_id = none }
  }

  true
}
