// Runs generated days at the cooperative on both the server and a plain model of SPEC.md.
import json
import keys { KeyChecks }
import server/scenarios { kill, start }
import ./helpers {
  Coop, chair_rate, coordinator, prepare_statement, table_rate, test_keys, with_server,
}

with scenarios, Keys, KeyChecks = test_keys()

type Look = honey | dark | pale
type Few = Int where 0 <= it <= 2

// Each visit takes its pieces from the front of a workshop's queue, where rework is put back.
data Visit { look: Look, tables: Few, chairs: Few, reworked: Few }
type Action = visit(Visit) | release | pay_ann | pay_bo | crash
type Actions = List<Action> where it.size <= 14

const ordered_sets = 3

data ModelPiece { id: Int, look: Look, is_shipped: Bool = false, is_paid: Bool = false }
data Maker { queue: List<Int>, accepted: List<ModelPiece> = [] }

fn Maker.visit(edit self, coop: Coop, look: Look, good: Int, bad: Int) {
  accepted = copy @queue.first_items(good)
  @queue.remove_range(0, accepted.size)
  rework = @queue.first_items(bad)
  if accepted.is_empty() and rework.is_empty() { return }
  coop.inspect([coop.honey, coop.dark, coop.pale][Int(look)], accepted, rework)
  for id in accepted { @accepted.push(ModelPiece { id, look }) }
}

fn Maker.in_stock(self, look: Look) -> Int {
  @accepted.count(piece => piece.look == look and not piece.is_shipped)
}

// Ships those of `ids` that this workshop has in stock with that look, and returns how many.
fn Maker.ship(edit self, ids: [Int], look: Look) -> Int {
  before = @in_stock(look)
  for edit piece in @accepted {
    if ids.has(piece.id) { piece.is_shipped = true }
  }

  before - @in_stock(look)
}

fn Maker.pay(edit self, account: helpers.Account, rate: Int) {
  owed = @accepted.count(piece => not piece.is_paid) * rate
  reply = prepare_statement(account)
  expect if owed == 0 { reply.status() == 409 } else { reply.int_at("total") == owed }
  for edit piece in @accepted { piece.is_paid = true }
}

fn complete_sets(ann: Maker, bo: Maker) -> Int {
  Look.all.sum(look => min(ann.in_stock(look), bo.in_stock(look) / 6))
}

data Shipped is json.Json { piece_ids: List<Int> }

fn release(coop: Coop, edit ann: Maker, edit bo: Maker) {
  expected = complete_sets(ann, bo)
  reply = coop.release()
  if expected == 0 {
    expect reply.status() == 409
    return
  }

  sets = json.decode<List<Shipped>>(reply.json_at("sets"))
  expect sets.size == expected
  for set in sets {
    look =
      (ann.accepted.first_where(piece => set.piece_ids.has(piece.id)) else panic("no table")).look
    expect set.piece_ids.size == 7
    expect ann.ship(set.piece_ids, look) == 1 and bo.ship(set.piece_ids, look) == 6
  }
}

test "sets and pay agree with a plain model" (first: Visit, actions: Actions) {
  set_time_limit(5m)
  with_server(() => {
    coop = Coop(ordered_sets)
    var ann = Maker { queue: coop.tables }, bo = Maker { queue: coop.chairs }
    for action in [Action.visit(first)] + actions + [Action.release, :pay_ann, :pay_bo] {
      match action {
        :visit(visit) => {
          ann.visit(coop, visit.look, visit.tables, visit.reworked)
          bo.visit(coop, visit.look, visit.chairs * 4, visit.reworked)
        }
        :release => release(coop, edit ann, edit bo)
        :pay_ann => ann.pay(coop.ann, table_rate)
        :pay_bo => bo.pay(coop.bo, chair_rate)
        :crash => {
          kill()
          start([])
        }
      }
    }

    expect coordinator().get("/shortages").int_at("ready.size") == 0
  })
}
