// Runs generated days at the cooperative on both the server and the plain model in model.tests.
import json { Json }
import keys { KeyChecks }
import random { Rng }
import server/scenarios { Reply, TestClient, kill, start }
import ./helpers {
  Account, Pair, Work, cancel_statement, coordinator, correct, earnings, give_out, hand_in, ids_in,
  judge, pay, place_order, prepare_statement, record_reversal, register, sign_up, test_keys,
  with_server, withdraw_pieces, withdraw_rest, write_off_pieces,
}
import ./model { Line, Model, Order, Outlook, Part, Piece, Reversed, Statement, Status }
import ./plain_search { Stock }

with scenarios, Keys, KeyChecks = test_keys()

// A delivery that hasn't been inspected.
data Waiting { id: Int, piece_ids: List<Int> }

data Day {
  rng: Rng,
  model: Model,
  workshops: List<Account>,
  inspector: TestClient,
  waiting: List<Waiting> = [],
}

fn pick<T: Copy>(edit rng: Rng, choices: [T]) -> T { choices[rng.below(choices.size)] }

fn expect_outcome(reply: Reply, is_allowed: Bool, status: Int) {
  expect reply.status() == if is_allowed { status } else { 409 }
}

fn items_of<T: Json + Owned>(client: TestClient, path: Str) -> List<T> {
  json.decode<List<T>>(client.get("{path}?limit=1000").json_at("items"))
}

// Two orders have tables and chairs in common, and two of the three workshops share each kind.
fn Day.new(seed: u32) -> Day {
  timbers = ["T1", "T2"].map(code => register("timber", code).int_at("id"))
  finishes = ["F1", "F2"].map(code => register("finish", code).int_at("id"))
  var day = Day {
    rng: random.new(seed),
    model: Model {
      pairs: timbers.flat_map(timber => finishes.map(finish => Pair { timber, finish })),
    },
    workshops: ["ann", "bo", "cy"].map(name => sign_up(name, "workshop")),
    inspector: sign_up("ika", "inspector").client,
  }

  top = Part { kind: "table", per_set: 1 }
  day.place([top, Part { kind: "chair", per_set: 6 }], "2027-06-01")
  day.place(
    [Part { kind: "chair", per_set: 2 }, Part { kind: "bench", per_set: 1 }, top],
    "2027-04-01",
  )
  day
}

fn Day.place(edit self, parts: [Part], due_on: Str) {
  id = place_order(3, json.encode(parts), due_on).int_at("id")
  @model.orders.push(Order { id, parts, sets: 3 })
  for part in parts { @give(id, @work_on(part.kind)) }
}

// ## Actions

fn Day.any_order(edit self) -> Order { pick(edit @rng, @model.orders) }

// One pair is the usual one, so that sets do come together.
fn Day.any_pair(edit self) -> Pair { @model.pairs[max(@rng.below(7) - 3, 0)] }

fn Day.work_on(edit self, kind: Str) -> Work {
  var ids = @workshops.map(workshop => workshop.id)
  @rng.shuffle(edit ids)
  work = Work { kind, workshop_ids: copy ids[..2], rate: 1 + @rng.below(1_000_000) }
  if @rng.below(3) == 0 { work.in_batches(@any_pair()) } else { work }
}

fn Day.give(edit self, order_id: Int, work: Work) {
  expect_outcome(give_out(order_id, work), @model.give_out(order_id, work), 201)
}

fn Day.give_more(edit self) {
  order = @any_order()
  var work = @work_on(pick(edit @rng, order.parts).kind)
  if @rng.below(3) > 0 { work.quantity = 1 + @rng.below(7) }
  work.is_extra = @rng.below(2) == 0
  @give(order.id, work)
}

fn Day.resize(edit self) {
  (id, sets) = (@any_order().id, @rng.below(6))
  reply = coordinator().patch("/orders/{id}", json.object().put("sets", sets).finish())
  expect_outcome(reply, @model.resize(id, sets), 200)
}

// Withdraws one piece, whatever has become of it, or else all that's left of its assignment.
fn Day.withdraw(edit self) {
  chosen = pick(edit @rng, @model.pieces)
  if @rng.below(3) > 0 {
    reply = withdraw_pieces(chosen.assignment_id, [chosen.id])
    return expect_outcome(reply, @model.withdraw([chosen.id]), 200)
  }

  rest = @model.pieces
    .filter(piece => piece.assignment_id == chosen.assignment_id and piece.is_at_workshop())
    .map(piece => piece.id)
  expect_outcome(withdraw_rest(chosen.assignment_id), @model.withdraw(rest), 200)
}

fn Day.deliver(edit self, workshop: Account, piece_ids: [Int], pair: Pair) {
  if piece_ids.is_empty() { return }
  reply = hand_in(workshop.client, piece_ids, pair)
  is_allowed = @model.deliver(piece_ids, pair)
  expect_outcome(reply, is_allowed, 201)
  if is_allowed { @waiting.push(Waiting { id: reply.int_at("id"), piece_ids }) }
}

// A workshop hands in a few pieces of either order. Now and then, one isn't at the workshop, or
// has other batches named.
fn Day.deliver_some(edit self) {
  (workshop, is_careless) = (pick(edit @rng, @workshops), @rng.below(4) == 0)
  (pair, is_unheeding) = (@any_pair(), @rng.below(2) == 0)
  var own = @model.pieces.filter(piece => {
    fits = if is_unheeding { piece.is_at_workshop() } else { @model.can_deliver(piece, pair) }
    piece.workshop_id == workshop.id and (is_careless or fits)
  })

  @rng.shuffle(edit own)
  @deliver(workshop, own.first_items(1 + @rng.below(4)).map(piece => piece.id), pair)
}

// Each workshop hands in its share of a set's worth of pieces, in the same batches.
fn Day.deliver_a_set(edit self, order: Order, pair: Pair) {
  var in_hand = @model.pieces.filter(piece => {
    piece.order_id == order.id and @model.can_deliver(piece, pair)
  })

  @rng.shuffle(edit in_hand)
  chosen = order.parts.flat_map(part => {
    copy in_hand.filter(piece => piece.kind == part.kind).first_items(part.per_set)
  })

  for workshop in copy @workshops {
    own = chosen.filter(piece => piece.workshop_id == workshop.id)
    @deliver(workshop, own.map(piece => piece.id), pair)
  }
}

fn Day.inspect_all(edit self, rework_percent: Int) {
  for delivery in replace(edit @waiting, []) {
    var accepted = List<Int>(), rework = List<Int>()
    for id in delivery.piece_ids {
      if @rng.below(100) < rework_percent { rework.push(id) } else { accepted.push(id) }
    }

    expect judge(@inspector, delivery.id, accepted, rework).status() == 201
    @model.inspect(accepted, rework)
  }
}

// Writes off a few pieces of any orders and workshops. Now and then, one isn't in stock.
fn Day.write_off(edit self) {
  var chosen = @model.pieces.filter(piece => piece.is_in_stock())
  @rng.shuffle(edit chosen)
  var ids = chosen.first_items(1 + @rng.below(3)).map(piece => piece.id)
  if ids.is_empty() or @rng.below(4) == 0 { ids.push_unique(pick(edit @rng, @model.pieces).id) }

  reason = "crack {@rng.below(1_000)}"
  expect_outcome(write_off_pieces(ids, reason), @model.write_off(ids, reason), 201)
}

data Shipped is Json {
  number: Int,
  timber_batch_id: Int,
  finish_batch_id: Int,
  piece_ids: List<Int>,
}

// The server may choose which batches go first.
fn Day.release(edit self, order_id: Int, at_most: Int? = none) {
  ready = @model.ready(order_id)
  body = if at_most is some(sets) { "\{\"at_most\":{sets}}" } else { `{}` }
  reply = coordinator().post("/orders/{order_id}/releases", body)
  expect_outcome(reply, ready > 0, 201)
  if ready == 0 { return }

  sets = json.decode<List<Shipped>>(reply.json_at("sets"))
  expect sets.size == min(ready, at_most else ready)
  for set in sets {
    pair = Pair { timber: set.timber_batch_id, finish: set.finish_batch_id }
    expect @model.release_one(order_id, pair) == some(set.piece_ids)
    expect set.number == @model.orders[order_id - 1].released
  }
}

data Rates is Json { rate: Int, first_rate: Int? }

// The rate may be a new one, the one that it has, or the one that it was given out at.
fn Day.correct_rate(edit self) {
  work = pick(edit @rng, @model.assignments)
  rate = pick(edit @rng, [
    1 + @rng.below(1_000),
    1 + @rng.below(1_000_000_000),
    work.rate,
    work.given_at,
  ])
  first_rate: Int? = if rate == work.given_at { none } else { work.given_at }
  expect json.decode<Rates>(correct(work.id, rate).body) == Rates { rate, first_rate }
  @model.correct(work.id, rate)
}

fn Day.prepare(edit self, workshop: Account) {
  expect_outcome(prepare_statement(workshop), @model.prepare(workshop.id), 201)
}

fn Day.pay(edit self) {
  if @model.statements.is_empty() { return }
  (id, reference) = (pick(edit @rng, @model.statements).id, "BRI {@rng.below(1_000)}")
  expect_outcome(pay(id, reference), @model.pay(id, reference), 201)
}

// It mostly names the statement's own payment, if it has one, and otherwise some statement's.
fn Day.reverse_payment(edit self) {
  if @model.statements.is_empty() { return }
  chosen = pick(edit @rng, @model.statements)
  named = if @rng.below(4) == 0 { pick(edit @rng, @model.statements) } else { copy chosen }
  (reference, reason) = (named.payment_reference else "cash", "slip {@rng.below(1_000)}")
  reply = record_reversal(chosen.id, reference, reason)
  expect_outcome(reply, @model.reverse_payment(chosen.id, reference, reason), 200)
}

fn Day.cancel(edit self) {
  if @model.statements.is_empty() { return }
  id = pick(edit @rng, @model.statements).id
  expect_outcome(cancel_statement(id), @model.cancel(id), 200)
}

table Action      | weight: Int {
  give_more       | 3
  resize          | 2
  withdraw        | 2
  deliver_some    | 3
  deliver_a_set   | 6
  inspect_all     | 6
  write_off       | 3
  release         | 3
  correct_rate    | 4
  prepare         | 3
  pay             | 2
  reverse_payment | 2
  cancel          | 1
  crash           | 1
}

fn Day.act(edit self) {
  @perform(pick(edit @rng, Action.all.flat_map(action => List.filled(action.weight, action))))
}

fn Day.perform(edit self, action: Action) {
  match action {
    :give_more => @give_more()
    :resize => @resize()
    :withdraw => @withdraw()
    :deliver_some => @deliver_some()
    :deliver_a_set => @deliver_a_set(@any_order(), @any_pair())
    :inspect_all => @inspect_all(pick(edit @rng, [0, 15, 50]))
    :write_off => @write_off()
    :release => @release(@any_order().id, pick(edit @rng, [none, some(1), some(2)]))
    :correct_rate => @correct_rate()
    :prepare => @prepare(pick(edit @rng, @workshops))
    :pay => @pay()
    :reverse_payment => @reverse_payment()
    :cancel => @cancel()
    :crash => {
      kill()
      start([])
    }
  }
}

// ## Checks

fn lines_in(reply: Reply) -> List<Line> { json.decode<List<Line>>(reply.json_at("lines")) }

// A list of statements leaves out their lines and reversals.
data ShownStatement is Json {
  id: Int,
  workshop_id: Int,
  total: Int,
  lines: List<Line> = [],
  payment_reference: Text?,
  reversed_payments: List<Reversed> = [],
  canceled_at: Moment?,
}

fn ShownStatement.in_model(self) -> Statement {
  Statement {
    id: @id,
    workshop_id: @workshop_id,
    total: @total,
    lines: @lines,
    payment_reference: @payment_reference,
    reversed_payments: @reversed_payments,
    is_canceled: @canceled_at is not none,
  }
}

// A workshop is shown just its own pieces and pay, and they're as the model has them.
fn Day.check_workshop(self, workshop: Account) {
  (id, client) = (workshop.id, workshop.client)
  expect items_of<Piece>(client, "/pieces")
    == @model.pieces.filter(piece => piece.workshop_id == id)
  earned = earnings(workshop)
  expect earned.int_at("total") == @model.owed(id) and lines_in(earned) == @model.earnings(id)

  own = @model.statements.filter(statement => statement.workshop_id == id)
  expect items_of<ShownStatement>(client, "/statements").map(listed => listed.in_model())
    == own.map(statement => Statement { ..copy statement, lines: [], reversed_payments: [] })
  paid = own.filter(statement => statement.payment_reference is not none)
  unpaid = own.filter(statement => statement.is_unpaid())
  expect ids_in(client.get("/statements?is_paid=true")) == paid.map(statement => statement.id)
  expect ids_in(client.get("/statements?is_paid=false")) == unpaid.map(statement => statement.id)

  var pieces_in_pay = lines_in(earned).sum(line => line.pieces)
  for statement in own {
    shown = json.decode<ShownStatement>(client.get("/statements/{statement.id}").body).in_model()
    expect shown == statement
    if not shown.is_canceled { pieces_in_pay += shown.lines.sum(line => line.pieces) }
  }

  // Whatever the model says, no piece goes unpaid or is paid for twice.
  expect pieces_in_pay == ids_in(client.get("/pieces?status=accepted&limit=1000")).size
}

data Ready is Json { order_id: Int, sets: Int }
data Missing is Json { kind: Text, count: Int }

data NearlySet is Json {
  order_id: Int,
  timber_batch_id: Int?,
  finish_batch_id: Int?,
  missing: List<Missing>,
}

data Outstanding is Json {
  assignment_id: Int,
  workshop_id: Int,
  status: Status,
  timber_batch_id: Int?,
  finish_batch_id: Int?,
  count: Int,
}

data Shortages is Json {
  ready: List<Ready>,
  pieces_missing: Int,
  sets_freed: Int,
  sets: List<NearlySet>,
  outstanding: List<Outstanding>,
}

fn Model.stock_of(self, order: Order) -> Stock {
  Stock {
    per_set: order.parts.map(part => part.per_set),
    wanted: order.sets - order.released,
    lots: @pairs.map(pair => order.parts.map(part => Int(@stock(order.id, pair, part.kind).size))),
  }
}

fn NearlySet.pair(self) -> Pair? {
  Pair { timber: try @timber_batch_id, finish: try @finish_batch_id }
}

// Returns the batches that a piece could still be accepted in, without being made again.
fn Model.prospects(self, piece: Piece) -> List<Pair> {
  if piece.is_at_workshop() and @named(piece) is some(pair) { return [pair] }
  @pairs.filter(pair => match piece.status {
    :assigned => true
    :rework => piece.timber_batch_id == some(pair.timber)
    :delivered => piece.is_of(pair)
    :accepted | :withdrawn => false
  })
}

fn Model.could_use(self, set: NearlySet, piece: Piece) -> Bool {
  piece.order_id == set.order_id
    and set.missing.any(missing => missing.kind == piece.kind)
    and @prospects(piece).any(pair => (set.pair() else pair) == pair)
}

fn Outstanding.counts(self, piece: Piece) -> Bool {
  (@assignment_id, @workshop_id, @status, @timber_batch_id, @finish_batch_id)
    == (
      piece.assignment_id,
      piece.workshop_id,
      piece.status,
      piece.timber_batch_id,
      piece.finish_batch_id,
    )
}

// Asks about one order or both, and checks the whole answer.
fn Day.check_shortages(edit self) -> Shortages {
  budget = 1 + @rng.below(pick(edit @rng, [6, 20, 60]))
  var orders = @model.orders.reversed(), path = "/shortages?pieces={budget}"  // soonest due first
  if @rng.below(3) == 0 {
    orders = [@any_order()]
    path += "&order_id={orders[0].id}"
  }

  shown = json.decode<Shortages>(coordinator().get(path).body)
  ready = orders.map(order => Ready { order_id: order.id, sets: @model.ready(order.id) })
  expect shown.ready == ready.filter(each => each.sets > 0)

  stocks = orders.map(order => @model.stock_of(order))
  most = plain_search.most_sets(stocks, budget)
  expect shown.sets_freed == most - ready.sum(each => each.sets)
  expect shown.sets_freed == shown.sets.size
  expect shown.pieces_missing == plain_search.fewest_pieces(stocks)[most]

  sizes = shown.sets.map(set => set.missing.sum(missing => missing.count))
  expect shown.pieces_missing == sizes.sum()
  expect List.filled_by(sizes.size, at => (sizes[at], -shown.sets[at].order_id)).is_sorted()

  useful = @model.pieces.filter(piece => shown.sets.any(set => @model.could_use(set, piece)))
  expect shown.outstanding.sum(work => work.count) == useful.size
  expect useful.all(piece => shown.outstanding.any(work => work.counts(piece)))
  expect shown.outstanding.all(work => work.count == useful.count(piece => work.counts(piece)))
  shown
}

// Has just the missing pieces made and accepted, and expects that to free the set.
fn Day.fill(edit self, set: NearlySet) {
  (before, first_new) = (@model.ready(set.order_id), @model.pieces.size)
  (workshop, pair) = (pick(edit @rng, @workshops), set.pair() else @any_pair())
  for Missing { kind, count } in set.missing {
    @give(set.order_id, Work { kind, workshop_ids: [workshop.id], quantity: count, is_extra: true })
  }

  @deliver(workshop, @model.pieces[first_new..].map(piece => piece.id), pair)
  @inspect_all(0)
  expect @model.ready(set.order_id) == before + 1
}

fn Day.check_outlook(self, order: Order) -> Outlook {
  shown = json.decode_strict<Outlook>(coordinator().get("/orders/{order.id}/outlook").body)
  expect shown == @model.outlook(order)
  shown
}

// Has just what's coming and what's to give out accepted, and expects that to complete the order.
fn Day.complete(edit self, order: Order) {
  for_whole_sets = @any_pair()
  for line in @check_outlook(order).to_give_out {
    @give(order.id, Work {
      ..@work_on(line.kind),
      quantity: line.count,
      is_extra: true,
      timber_batch_id: line.timber_batch_id else for_whole_sets.timber,
      finish_batch_id: line.finish_batch_id else for_whole_sets.finish,
    })
  }

  for workshop in copy @workshops {
    for pair in copy @model.pairs {
      coming = @model.pieces.filter(piece => {
        is_own = piece.order_id == order.id and piece.workshop_id == workshop.id
        is_own and piece.is_at_workshop() and @model.is_coming(piece, pair)
      })

      @deliver(workshop, coming.map(piece => piece.id), pair)
    }
  }

  @inspect_all(0)
  @release(order.id)
  expect coordinator().get("/orders/{order.id}").int_at("released") == order.sets
}

// A generated list of actions is seldom long enough to reach a set, so a seed chooses them.
test "work, sets, shortages, outlooks and pay agree with a plain model" (seed: u32) {
  set_time_limit(5m)
  with_server(() => {
    var day = Day(seed)
    for _ in 0..49 {
      day.act()
      _ = day.check_outlook(day.any_order())
      if day.rng.below(2) == 0 {
        _ = day.check_shortages()
      } else {
        day.check_workshop(pick(edit day.rng, day.workshops))
      }
    }

    day.inspect_all(0)
    for set in day.check_shortages().sets { day.fill(set) }
    for order in copy day.model.orders { day.release(order.id) }
    for workshop in copy day.workshops {
      day.prepare(workshop)
      day.check_workshop(workshop)
    }

    expect coordinator().get("/shortages").int_at("ready.size") == 0
    expect items_of<Piece>(coordinator(), "/pieces")
      .all(piece => piece.write_off_reason is none or piece.set_number is none)
  })
}

test "following its outlook completes an order, whatever the day has brought" (seed: u32) {
  set_time_limit(5m)
  with_server(() => {
    var day = Day(seed)
    for _ in 0..day.rng.below(37) { day.act() }
    for order in copy day.model.orders { day.complete(order) }
  })
}

// An ordinary day seldom takes one statement through several payments and reversals.
const pay_day: List<Action> = [
  :prepare,
  :prepare,
  :pay,
  :pay,
  :pay,
  :reverse_payment,
  :reverse_payment,
  :reverse_payment,
  :cancel,
  :correct_rate,
  :release,
  :write_off,
]

test "a day of slips in pay agrees with the plain model" (seed: u32) {
  set_time_limit(5m)
  with_server(() => {
    var day = Day(seed)
    for _ in 0..3 {
      day.deliver_a_set(day.any_order(), day.any_pair())
      day.inspect_all(15)
      for _ in 0..15 { day.perform(pick(edit day.rng, pay_day)) }
      for workshop in day.workshops { day.check_workshop(workshop) }
    }
  })
}
